// Who is cut back when the shed can't cover everyone.
import ./segments { Segment }

pub type Stock = Int where it >= 0

// Segments are cut back in this order. So with equal traffic, a bridge keeps its salt longest, and
// then the segment that's listed first.
pub data Rank { traffic: Int, is_bridge: Bool, earliness: Int }

pub Rank is Ordered

inline fn rank(segments: [Segment], s: Size) -> Rank {
  Rank { traffic: segments[s].traffic, is_bridge: segments[s].is_bridge, earliness: -s }
}

// `line` is the rank of the last segment to be cut back, if any is.
pub inline fn is_cut_back(segments: [Segment], line: Rank?, s: Size) -> Bool {
  line is some(last) and rank(segments, s) <= last
}

// Wherever the line is, no segment is cut back while a quieter one gets salt.
pub proof fn quietest_go_first(segments: [Segment], line: Rank?, s: Size, other: Size) {
  require s < segments.size, other < segments.size, segments[other].traffic < segments[s].traffic
  claim if is_cut_back(segments, line, s) { is_cut_back(segments, line, other) }
}

spec fn salt_kept(segments: [Segment], needs: [Size], line: Rank?) -> Int {
  range_list(0, needs.size).sum(s => if is_cut_back(segments, line, s) { 0 } else { needs[s] })
}

// Neighbors usually rank next to each other, so they're sorted together.
data Stretch { from: Size, to: Size, salt: Int }

// Takes salt away from the quietest segments until the shed covers the rest, and returns where that
// stops. `needs` has the pounds that each segment takes if it isn't cut back.
pub fn cutting_line(segments: [Segment], needs: [Size], stock: Stock) -> Rank? {
  require needs.size == segments.size
  tested claim salt_kept(segments, needs, result) <= stock
  tested claim (result is none) == (needs.sum() <= stock)

  // The last segment that was cut back couldn't have kept its salt.
  tested claim if result is some(last) {
    any s in 0..segments.size {
      rank(segments, s) == last and salt_kept(segments, needs, result) + needs[s] > stock
    }
  }

  var order = stretches(segments, needs)
  var shortfall = order.sum(stretch => stretch.salt) - stock
  if shortfall <= 0 { return none }

  // Each sort keeps the order of the one before among its ties.
  order.reverse()
  order.sort_by_int(stretch => Int(segments[stretch.from].is_bridge))
  order.sort_by_int(stretch => segments[stretch.from].traffic)

  for stretch in order {
    if shortfall > stretch.salt {
      shortfall -= stretch.salt
      continue
    }

    for s in reverse stretch.from..stretch.to {
      shortfall -= needs[s]
      if shortfall <= 0 { return rank(segments, s) }
    }
  }

  panic("cutting everyone back leaves no shortfall")
}

fn stretches(segments: [Segment], needs: [Size]) -> List<Stretch> {
  require needs.size == segments.size

  var found = List<Stretch>(), from: Size = 0, salt = 0
  for s, segment in segments {
    salt += needs[s]
    if segments.get(s + 1) is some(next)
        and next.traffic == segment.traffic
        and next.is_bridge == segment.is_bridge {
      continue
    }

    found.push(Stretch { from, to: s + 1, salt })
    (from, salt) = (s + 1, 0)
  }

  found
}
