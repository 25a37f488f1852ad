// Why the legs' totals add up to the segments', and why the shed gives what the cutting line keeps.
part of plan

spec fn LegTotals.is_for(self, work: Work, leg: Leg) -> Bool {
  @sanded == sanded_on(work, leg.from, leg.to) and every material: Material {
    @load.amount(material) == amount_on(work, leg.from, leg.to, material)
  }
}

spec fn are_leg_totals(totals: [LegTotals], work: Work) -> Bool {
  totals.size == work.roads.legs.size
    and every i, leg in work.roads.legs { totals[i].is_for(work, leg) }
}

proof fn legs_add_up(work: Work, totals: [LegTotals]) {
  require are_leg_totals(totals, work)

  spec count = work.roads.segments.size
  claim totals.sum(each => each.sanded) == sanded_on(work, 0, count)
  claim every material: Material {
    totals.sum(each => each.load.amount(material)) == amount_on(work, 0, count, material)
  } by {
    prove every i, leg in work.roads.legs {
      totals[..i + 1].sum(each => each.load.amount(material))
        == amount_on(work, 0, leg.to, material)
    }
  }

  prove every i, leg in work.roads.legs {
    totals[..i + 1].sum(each => each.sanded) == sanded_on(work, 0, leg.to)
  }
}

proof fn shed_gives(work: Work, needs: [Size]) {
  spec segments = work.roads.segments

  require needs.size == segments.size, every s, salt in needs { salt == work.salt_wanted(s) }
  require if work.cutting_line is some(line) {
    0 <= -line.earliness < segments.size and rationing.rank(segments, -line.earliness) == line
  }

  claim wanted_on(work, 0, needs.size) == needs.sum()
  claim amount_on(work, 0, needs.size, :salt) + amount_on(work, 0, needs.size, :dissolved)
    == if work.cutting_line is some(line) {
      rationing.salt_kept(segments, needs, -line.earliness)
    } else {
      needs.sum()
    }

  claim if work.cutting_line is some(line) {
    every s in 0..segments.size {
      work.is_cut_back(s) == (s == -line.earliness or goes_before(segments, s, -line.earliness))
    }
  }

  prove every s in 0..needs.size {
    work.amount(s, :salt) + work.amount(s, :dissolved)
      == if work.is_cut_back(s) { 0 } else { needs[s] }
  } by {
    takes_all_or_nothing(work, s)
  }

  if work.cutting_line is some(line) {
    last = -line.earliness
    prove every s in 0..needs.size {
      work.amount(s, :salt) + work.amount(s, :dissolved) == rationing.kept(segments, needs, last, s)
    }
  }
}
