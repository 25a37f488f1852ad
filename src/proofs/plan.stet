// Why the legs' totals add up to the segments', and why the shed gives what the cutting line keeps.
part of plan

spec fn is_need(need: Need, work: Work, s: Int) -> Bool {
  need.salt == work.full_usage_of(s, :salt) and need.brine == work.full_usage_of(s, :brine)
}

spec fn are_needs(needs: [Need], work: Work) -> Bool {
  needs.size == work.roads.segments.size and every s, need in needs { is_need(need, work, s) }
}

spec fn LegTotals.is_for(self, work: Work, leg: Leg) -> Bool {
  @sanded == sanded_on(work, leg.from, leg.to)
    and every material: Material { @usage.amount(material) == leg.total(work.usages(material)) }
}

spec fn are_leg_totals(totals: [LegTotals], work: Work) -> Bool {
  totals.size == work.roads.legs.size
    and every i, leg in work.roads.legs { totals[i].is_for(work, leg) }
}

proof fn legs_add_up(work: Work, totals: [LegTotals]) {
  require are_leg_totals(totals, work)
  claim totals.sum(each => each.sanded) == sanded_on(work, 0, work.roads.segments.size)

  prove every i, leg in work.roads.legs {
    totals[..i + 1].sum(each => each.sanded) == sanded_on(work, 0, leg.to)
  }
}

proof fn shed_gives(work: Work, needs: [Need], loads: [Load]) {
  spec segments = work.roads.segments

  require are_needs(needs, work), are_route_loads(loads, work)
  require if work.cutting_line is some(line) {
    0 <= -line.earliness < segments.size and rationing.rank(segments, -line.earliness) == line
  }

  claim every material: Material {
    material is :sand
      or (work.full_usages(material) == rationing.kept(segments, needs, none, material)
        and work.usages(material) == rationing.kept(segments, needs, work.cutting_line, material))
  } by {
    prove every s in 0..needs.size {
      material is :sand
        or work.usage_of(s, material)
          == if work.is_cut_back(s) { 0 } else { needs[s].amount(material) }
    } by {
      if material is not :sand { takes_all_or_nothing(work, s, material) }
    }
  }

  claim loads.sum(load => load.salt) + loads.sum(load => load.dissolved)
    == salt_for(work.county, work.roads, work.usages(:salt), work.usages(:brine))

  claim if work.cutting_line is some(line) {
    every s in 0..segments.size {
      work.is_cut_back(s) == (s == -line.earliness or goes_before(segments, s, -line.earliness))
    }
  }
}
