// Why sorting stretches cuts segments back in order, and why the routes' usages keep up with that.
part of rationing

spec fn are_tied(a: Segment, b: Segment) -> Bool {
  a.traffic == b.traffic and a.is_bridge == b.is_bridge
}

spec fn Stretch.is_right(self, roads: Roads) -> Bool {
  roads.legs.get(@leg) is some(leg)
    and leg.from <= @from < @to <= leg.to <= roads.segments.size
    and every s in @from..@to { are_tied(roads.segments[s], roads.segments[@from]) }
}

spec fn are_end_to_end(list: [Stretch], count: Int) -> Bool {
  (list.last()?.to else 0) == count
    and (every i, stretch in list {
      stretch.from == (if i == 0 { 0 } else { list[i - 1].to })
        and stretch.from < stretch.to <= count
    })
    and every j in 0..list.size {
      every i in 0..j { list[i].to <= list[j].from }
    }
}

spec fn is_ahead(segments: [Segment], a: Stretch, b: Stretch) -> Bool {
  a.from < segments.size
    and b.from < segments.size
    and goes_before(segments, a.from, b.from)
    and (b.to <= a.from or not are_tied(segments[a.from], segments[b.from]))
}

spec fn are_in_order(segments: [Segment], order: [Stretch]) -> Bool {
  every j in 0..order.size {
    every i in 0..j { is_ahead(segments, order[i], order[j]) }
  }
}

spec fn is_whole(roads: Roads, order: [Stretch]) -> Bool {
  (every stretch in order { stretch.is_right(roads) })
    and every s in 0..roads.segments.size { is_in(order, s) }
}

spec fn is_in(list: [Stretch], s: Int) -> Bool {
  any stretch in list { stretch.from <= s < stretch.to }
}

proof fn end_to_end_has(list: [Stretch], count: Int, s: Int) {
  require are_end_to_end(list, count), 0 <= s < count
  claim is_in(list, s)

  last = list[list.size - 1]
  if s < last.from { end_to_end_has(list[..list.size - 1], last.from, s) }
}

proof fn order_is_whole(roads: Roads, listed: [Stretch], order: [Stretch]) {
  require are_end_to_end(listed, roads.segments.size), is_permutation(order, listed)
  require every stretch in listed { stretch.is_right(roads) }
  claim is_whole(roads, order)

  prove every s in 0..roads.segments.size { is_in(order, s) } by {
    end_to_end_has(listed, roads.segments.size, s)
  }
}

// Whether the line cuts back the first `done` stretches and segments `from..to`, and no others.
spec fn is_at(
  segments: [Segment],
  line: Rank?,
  order: [Stretch],
  done: Int,
  from: Int,
  to: Int,
) -> Bool {
  0 <= done <= order.size and every s in 0..segments.size {
    is_cut_back(segments, line, s) == (is_in(order[..done], s) or from <= s < to)
  }
}

// Whether moving the line to `s` cuts back just that one more.
spec fn is_next(segments: [Segment], line: Rank?, s: Int) -> Bool {
  0 <= s < segments.size and not is_cut_back(segments, line, s) and every t in 0..segments.size {
    is_cut_back(segments, rank(segments, s), t) == (t == s or is_cut_back(segments, line, t))
  }
}

proof fn comes_next(roads: Roads, line: Rank?, order: [Stretch], done: Int, s: Int) {
  spec segments = roads.segments

  require is_whole(roads, order), are_in_order(segments, order)
  require 0 <= done < order.size, order[done].from <= s < order[done].to
  require is_at(segments, line, order, done, s + 1, order[done].to)

  claim is_next(segments, line, s)
  claim is_at(segments, rank(segments, s), order, done, s, order[done].to)

  // Those that go before `s` are in the earlier stretches, or come later in its own.
  prove every i in 0..order.size {
    every t in order[i].from..order[i].to {
      goes_before(segments, t, s) == (i < done or (i == done and t > s))
    }
  }
}

spec fn are_kept(usages: [Usage], roads: Roads, full: [SegmentUsage], line: Rank?) -> Bool {
  usages.size == roads.routes.size and every route, usage in usages {
    every material: Material {
      usage.amount(material)
        == route_total(roads.legs, route, kept(roads.segments, full, line, material))
    }
  }
}

spec fn salt_of(county: County, usage: Usage) -> Int {
  rounded(county, usage.salt, :salt) + rounded(county, usage.brine, :dissolved)
}

proof fn salt_is_kept(
  county: County,
  roads: Roads,
  full: [SegmentUsage],
  line: Rank?,
  usages: [Usage],
) {
  require are_kept(usages, roads, full, line)
  claim usages.sum(usage => salt_of(county, usage)) == salt_kept(county, roads, full, line)
}

proof fn legs_are_in_order(roads: Roads, i: Int, j: Int) {
  require 0 <= i < j < roads.legs.size
  claim roads.legs[i].to <= roads.legs[j].from

  if i < j - 1 { legs_are_in_order(roads, i, j - 1) }
}

proof fn one_is_added(roads: Roads, amounts: [Int], leg: Int, s: Int, amount: Int, route: Int) {
  spec legs = roads.legs

  require amounts.size == roads.segments.size, every each in amounts { each >= 0 }
  require 0 <= leg < legs.size, legs[leg].from <= s < legs[leg].to, amounts[s] == 0

  claim route_total(legs, route, amounts) >= 0
  claim route_total(legs, route, amounts.with_item_at(s, amount))
    == route_total(legs, route, amounts) + if route == legs[leg].route { amount } else { 0 }

  more = amounts.with_item_at(s, amount)
  prove every i, each in legs {
    each.total(more) == each.total(amounts) + if i == leg { amount } else { 0 }
  } by {
    if i != leg { legs_are_in_order(roads, min(i, leg), max(i, leg)) }
  }
}

proof fn one_is_cut(roads: Roads, full: [SegmentUsage], line: Rank?, leg: Int, s: Int) {
  spec segments = roads.segments

  require full.size == segments.size, is_next(segments, line, s)
  require 0 <= leg < roads.legs.size, roads.legs[leg].from <= s < roads.legs[leg].to

  claim every material: Material {
    before = kept(segments, full, line, material)
    after = kept(segments, full, rank(segments, s), material)
    before == after.with_item_at(s, full[s].amount(material))
      and every route in 0..roads.routes.size {
        saved = if route == roads.legs[leg].route { full[s].amount(material) } else { 0 }
        0 <= route_total(roads.legs, route, after) == route_total(roads.legs, route, before) - saved
      }
  } by {
    before = kept(segments, full, line, material)
    after = kept(segments, full, rank(segments, s), material)
    prove every route in 0..roads.routes.size {
      saved = if route == roads.legs[leg].route { full[s].amount(material) } else { 0 }
      0 <= route_total(roads.legs, route, after) == route_total(roads.legs, route, before) - saved
    } by {
      one_is_added(roads, after, leg, s, full[s].amount(material), route)
    }
  }
}

proof fn all_is_kept(roads: Roads, full: [SegmentUsage]) {
  require full.size == roads.segments.size
  claim every material: Material {
    kept(roads.segments, full, none, material) == each_amount(full, material)
  }
}

proof fn nothing_is_kept(county: County, roads: Roads, full: [SegmentUsage], line: Rank?) {
  require every s in 0..roads.segments.size { is_cut_back(roads.segments, line, s) }
  claim salt_kept(county, roads, full, line) == 0
}
