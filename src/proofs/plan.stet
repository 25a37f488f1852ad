// Why the shed gives what the cutting line keeps.
part of plan

spec fn are_full_usages(full: [SegmentUsage], work: Work) -> Bool {
  full.size == work.roads.segments.size and every s, usage in full {
    every material: Material { usage.amount(material) == work.full_usage_of(s, material) }
  }
}

spec fn are_usages(usages: [SegmentUsage], work: Work) -> Bool {
  usages.size == work.roads.segments.size and every s, usage in usages {
    every material: Material { usage.amount(material) == work.usage_of(s, material) }
  }
}

proof fn shed_gives(work: Work, full: [SegmentUsage], loads: [Load]) {
  spec segments = work.roads.segments

  require are_full_usages(full, work), are_route_loads(loads, work)
  require if work.cutting_line is some(line) {
    0 <= -line.earliness < segments.size and rationing.rank(segments, -line.earliness) == line
  }

  claim every material: Material {
    material is :sand
      or (work.full_usages(material) == rationing.kept(segments, full, none, material)
        and work.usages(material) == rationing.kept(segments, full, work.cutting_line, material))
  } by {
    prove every s in 0..full.size {
      material is :sand
        or work.usage_of(s, material)
          == if work.is_cut_back(s) { 0 } else { full[s].amount(material) }
    } by {
      if material is not :sand { takes_all_or_nothing(work, s, material) }
    }
  }

  claim loads.sum(load => load.salt) + loads.sum(load => load.dissolved)
    == salt_for(work.county, work.roads, work.usages(:salt), work.usages(:brine))

  claim if work.cutting_line is some(line) {
    every s in 0..segments.size {
      work.is_cut_back(s) == (s == -line.earliness or goes_before(segments, s, -line.earliness))
    }
  }
}
