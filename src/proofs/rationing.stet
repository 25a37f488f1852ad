// Why working on stretches cuts back the same segments as working on them one at a time would.
part of rationing

spec fn are_tied(a: Segment, b: Segment) -> Bool {
  a.traffic == b.traffic and a.is_bridge == b.is_bridge
}

spec fn Stretch.is_right(self, segments: [Segment], needs: [Size]) -> Bool {
  @from < @to <= segments.size == needs.size
    and @salt == needs[@from..@to].sum()
    and every s in @from..@to { are_tied(segments[s], segments[@from]) }
}

spec fn are_end_to_end(list: [Stretch], count: Int) -> Bool {
  (list.last()?.to else 0) == count
    and (every i, stretch in list {
      stretch.from == (if i == 0 { 0 } else { list[i - 1].to })
        and stretch.from < stretch.to <= count
    })
    and every j in 0..list.size {
      every i in 0..j { list[i].to <= list[j].from }
    }
}

spec fn is_ahead(segments: [Segment], a: Stretch, b: Stretch) -> Bool {
  a.from < segments.size
    and b.from < segments.size
    and goes_before(segments, a.from, b.from)
    and (b.to <= a.from or not are_tied(segments[a.from], segments[b.from]))
}

spec fn are_in_order(segments: [Segment], order: [Stretch]) -> Bool {
  every j in 0..order.size {
    every i in 0..j { is_ahead(segments, order[i], order[j]) }
  }
}

spec fn kept_in(segments: [Segment], needs: [Size], last: Int, from: Int, to: Int) -> Int {
  require 0 <= last < segments.size == needs.size

  range_list(from, to).sum(s => kept(segments, needs, last, s))
}

proof fn salt_adds_up(segments: [Segment], needs: [Size], listed: [Stretch]) {
  require are_end_to_end(listed, needs.size)
  require every stretch in listed { stretch.is_right(segments, needs) }
  claim listed.sum(stretch => stretch.salt) == needs.sum()

  prove every i in 0..listed.size {
    listed[..i + 1].sum(stretch => stretch.salt) == needs[..listed[i].to].sum()
  }
}

proof fn kept_adds_up(segments: [Segment], needs: [Size], listed: [Stretch], last: Int) {
  require 0 <= last < segments.size == needs.size, are_end_to_end(listed, needs.size)
  claim listed.sum(each => kept_in(segments, needs, last, each.from, each.to))
    == salt_kept(segments, needs, last)

  prove every i in 0..listed.size {
    listed[..i + 1].sum(each => kept_in(segments, needs, last, each.from, each.to))
      == kept_in(segments, needs, last, 0, listed[i].to)
  }
}

proof fn none_kept(segments: [Segment], needs: [Size], last: Int, from: Int, to: Int) {
  require 0 <= last < segments.size == needs.size, 0 <= from <= to <= needs.size
  require every s in from..to { not goes_before(segments, last, s) }
  claim kept_in(segments, needs, last, from, to) == 0
}

proof fn all_kept(segments: [Segment], needs: [Size], last: Int, from: Int, to: Int) {
  require 0 <= last < segments.size == needs.size, 0 <= from <= to <= needs.size
  require every s in from..to { goes_before(segments, last, s) }
  claim kept_in(segments, needs, last, from, to) == needs[from..to].sum()
}

// What's kept once the first `done` stretches are cut back, and the next from its end down to
// `last`.
proof fn kept_after(
  segments: [Segment],
  needs: [Size],
  listed: [Stretch],
  order: [Stretch],
  done: Int,
  last: Int,
) {
  require segments.size == needs.size, are_end_to_end(listed, needs.size)
  require is_permutation(order, listed), are_in_order(segments, order)
  require every stretch in order { stretch.is_right(segments, needs) }
  require 0 <= done < order.size, order[done].from <= last < order[done].to
  claim salt_kept(segments, needs, last)
    == order.sum(each => each.salt)
      - order[..done].sum(each => each.salt)
      - needs[last..order[done].to].sum()

  here = order[done]
  kept_adds_up(segments, needs, listed, last)

  // Sorting didn't change the total, so it can be added up in the order that they're cut back in.
  permutation_sum(order, listed, each => kept_in(segments, needs, last, each.from, each.to))
  prove every i in 0..done {
    kept_in(segments, needs, last, order[i].from, order[i].to) == 0
  } by {
    none_kept(segments, needs, last, order[i].from, order[i].to)
  }

  prove every i in done + 1..order.size {
    kept_in(segments, needs, last, order[i].from, order[i].to) == order[i].salt
  } by {
    prove is_ahead(segments, here, order[i]) and order[i].is_right(segments, needs)
    all_kept(segments, needs, last, order[i].from, order[i].to)
  }

  all_kept(segments, needs, last, here.from, last)
  none_kept(segments, needs, last, last, here.to)
  prove kept_in(segments, needs, last, here.from, here.to) == here.salt - needs[last..here.to].sum()
  prove order[..done].sum(each => kept_in(segments, needs, last, each.from, each.to)) == 0
  prove order[done + 1..].sum(each => kept_in(segments, needs, last, each.from, each.to))
    == order[done + 1..].sum(each => each.salt)
}
