// Who is cut back when the shed can't cover everyone.
part proofs/rationing

import ./segments { Segment }

pub type Stock = Int where it >= 0

// Whether segment `a` has to lose its salt before `b` does. The quieter goes first. With equal
// traffic, a road goes before a bridge, and then the one that's listed later.
pub spec fn goes_before(segments: [Segment], a: Int, b: Int) -> Bool {
  require 0 <= a < segments.size, 0 <= b < segments.size

  if segments[a].traffic != segments[b].traffic { return segments[a].traffic < segments[b].traffic }
  if segments[a].is_bridge != segments[b].is_bridge { return segments[b].is_bridge }
  a > b
}

// Ranks compare in that order.
pub data Rank { traffic: Int, is_bridge: Bool, earliness: Int }

pub Rank is Ordered

pub inline fn rank(segments: [Segment], s: Size) -> Rank {
  require s < segments.size

  Rank { traffic: segments[s].traffic, is_bridge: segments[s].is_bridge, earliness: -s }
}

// `line` is the rank of the last segment to be cut back, if any is.
pub inline fn is_cut_back(segments: [Segment], line: Rank?, s: Size) -> Bool {
  require s < segments.size

  line is some(last) and rank(segments, s) <= last
}

// Wherever the line is, no segment is cut back while a quieter one gets salt.
pub proof fn quietest_go_first(segments: [Segment], line: Rank?, s: Size, other: Size) {
  require s < segments.size, other < segments.size, segments[other].traffic < segments[s].traffic
  claim if is_cut_back(segments, line, s) { is_cut_back(segments, line, other) }
}

// A line at `last` cuts back that segment and those that go before it, and no others.
pub proof fn cut_back_in_order(segments: [Segment], last: Size, s: Size) {
  require last < segments.size, s < segments.size
  claim is_cut_back(segments, rank(segments, last), s)
    == (s == last or goes_before(segments, s, last))
}

// The salt that's still needed if `last` is cut back, with all that go before it.
pub spec fn salt_kept(segments: [Segment], needs: [Size], last: Int) -> Int {
  require 0 <= last < segments.size == needs.size

  range_list(0, needs.size).sum(s => kept(segments, needs, last, s))
}

pub spec fn kept(segments: [Segment], needs: [Size], last: Int, s: Int) -> Int {
  require 0 <= last < segments.size == needs.size

  if 0 <= s < needs.size and goes_before(segments, last, s) { needs[s] } else { 0 }
}

// Neighbors usually rank next to each other, so they're sorted together.
data Stretch { from: Size, to: Size, salt: Int where it >= 0 }

// Takes salt away from the quietest segments until the shed covers the rest, and returns where that
// stops. `needs` has the pounds that each segment takes if it isn't cut back.
pub fn cutting_line(segments: [Segment], needs: [Size], stock: Stock) -> Rank? {
  require needs.size == segments.size
  proved require needs.sum() <= Int.max_value()
  claim never panics
  claim (result is none) == (needs.sum() <= stock)

  // The rest fit the stock, and the last segment that was cut back couldn't have kept its salt.
  claim if result is some(line) {
    last = -line.earliness
    0 <= last < segments.size
      and rank(segments, last) == line
      and salt_kept(segments, needs, last) <= stock < salt_kept(segments, needs, last) + needs[last]
  }

  var order = stretches(segments, needs)
  spec listed = order
  proof salt_adds_up(segments, needs, listed)
  var shortfall = order.sum(stretch => stretch.salt) - stock
  if shortfall <= 0 { return none }

  sort(segments, edit order)
  prove every stretch in order { stretch.is_right(segments, needs) }
  for done, stretch in order {
    invariant 0 < shortfall == needs.sum() - stock - order[..done].sum(each => each.salt)

    if shortfall > stretch.salt {
      shortfall -= stretch.salt
      continue
    }

    for s in reverse stretch.from..stretch.to {
      invariant shortfall
        == needs.sum() - stock - order[..done].sum(each => each.salt) - needs[s..stretch.to].sum()

      shortfall -= needs[s]
      proof kept_after(segments, needs, listed, order, done, s)
      if shortfall <= 0 { return rank(segments, s) }
    }
  }

  panic("cutting everyone back leaves no shortfall")
}

fn stretches(segments: [Segment], needs: [Size]) -> List<Stretch> {
  require needs.size == segments.size
  proved require needs.sum() <= Int.max_value()
  claim never panics
  claim are_end_to_end(result, segments.size)
  claim every stretch in result { stretch.is_right(segments, needs) }

  var found = List<Stretch>(), from: Size = 0, salt = 0
  for s, segment in segments {
    invariant from <= s and (s < segments.size or from == s) and salt == needs[from..s].sum()
    invariant are_end_to_end(found, from)
    invariant every t in from..min(s + 1, segments.size) { are_tied(segments[t], segments[from]) }

    salt += needs[s]
    if segments.get(s + 1) is some(next)
        and next.traffic == segment.traffic
        and next.is_bridge == segment.is_bridge {
      continue
    }

    found.push(Stretch { from, to: s + 1, salt })
    (from, salt) = (s + 1, 0)
  }

  found
}

// Puts the stretches in the order that they're cut back in.
fn sort(segments: [Segment], edit order: List<Stretch>) {
  proved require are_end_to_end(order, segments.size)
  claim never panics
  claim is_permutation(order, old order) and are_in_order(segments, order)

  // Each sort keeps the order of the one before among its ties.
  order.reverse()
  prove every stretch in order { stretch.from < stretch.to <= segments.size }
  prove every j in 0..order.size {
    every i in 0..j { order[j].to <= order[i].from }
  }

  order.sort_by_int(stretch => Int(segments[stretch.from].is_bridge))
  prove every stretch in order { stretch.from < stretch.to <= segments.size }
  prove every j in 0..order.size {
    every i in 0..j {
      (a, b) = (segments[order[i].from], segments[order[j].from])
      if a.is_bridge == b.is_bridge { order[j].to <= order[i].from } else { b.is_bridge }
    }
  }

  order.sort_by_int(stretch => segments[stretch.from].traffic)
}
