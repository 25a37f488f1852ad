// Who is cut back when the shed can't cover everyone.
part proofs/rationing

import ./county { County }
import ./load { Load, rounded, rounded_up }
import ./segments { Roads, Segment, route_total }
import ./usage { Material, SegmentUsage, Usage, each_amount, by_route }

pub type Stock = Int where it >= 0

// Whether segment `a` has to lose its salt before `b` does. The quieter goes first. With equal
// traffic, a road goes before a bridge, and then the one that's listed later.
pub spec fn goes_before(segments: [Segment], a: Int, b: Int) -> Bool {
  require 0 <= a < segments.size, 0 <= b < segments.size

  if segments[a].traffic != segments[b].traffic { return segments[a].traffic < segments[b].traffic }
  if segments[a].is_bridge != segments[b].is_bridge { return segments[b].is_bridge }
  a > b
}

// Ranks compare in that order.
pub data Rank { traffic: Int, is_bridge: Bool, earliness: Int }

pub Rank is Ordered

pub inline fn rank(segments: [Segment], s: Size) -> Rank {
  require s < segments.size

  Rank { traffic: segments[s].traffic, is_bridge: segments[s].is_bridge, earliness: -s }
}

// `line` is the rank of the last segment to be cut back, if any is.
pub inline fn is_cut_back(segments: [Segment], line: Rank?, s: Size) -> Bool {
  require s < segments.size

  line is some(last) and rank(segments, s) <= last
}

// Wherever the line is, no segment is cut back while a quieter one gets salt.
pub proof fn quietest_go_first(segments: [Segment], line: Rank?, s: Size, other: Size) {
  require s < segments.size, other < segments.size, segments[other].traffic < segments[s].traffic
  claim if is_cut_back(segments, line, s) { is_cut_back(segments, line, other) }
}

// A line at `last` cuts back that segment and those that go before it, and no others.
pub proof fn cut_back_in_order(segments: [Segment], last: Size, s: Size) {
  require last < segments.size, s < segments.size
  claim is_cut_back(segments, rank(segments, last), s)
    == (s == last or goes_before(segments, s, last))
}

// The pounds that the routes' loads take from the shed, if each segment has these usages.
pub spec fn salt_for(county: County, roads: Roads, salt: [Int], brine: [Int]) -> Int {
  range_list(0, roads.routes.size).sum(route => {
    rounded(county, route_total(roads.legs, route, salt), :salt)
      + rounded(county, route_total(roads.legs, route, brine), :dissolved)
  })
}

// Each segment's usage, with nothing for those up to the line. That's right for salt and brine, but
// leaves out the sand that they get instead.
pub spec fn kept(
  segments: [Segment],
  full: [SegmentUsage],
  line: Rank?,
  material: Material,
) -> [Int] {
  range_list(0, full.size).map(s => {
    if 0 <= s < min(full.size, segments.size) and not is_cut_back(segments, line, s) {
      full[s].amount(material)
    } else {
      0
    }
  })
}

pub spec fn salt_kept(county: County, roads: Roads, full: [SegmentUsage], line: Rank?) -> Int {
  salt_for(
    county,
    roads,
    kept(roads.segments, full, line, :salt),
    kept(roads.segments, full, line, :brine),
  )
}

// Neighbors in a leg usually rank next to each other, so they're sorted together.
data Stretch { leg: Size, from: Size, to: Size }

// Takes salt away from the quietest segments until the shed covers the routes' loads. `full` has
// each segment's usage if it isn't cut back. It returns the pounds that the loads would take with
// nobody cut back, and where the cutting stops.
pub fn ration(county: County, roads: Roads, full: [SegmentUsage], stock: Stock) -> (Int, Rank?) {
  require full.size == roads.segments.size
  claim never panics except [Usage.plus, load.divide_up, Load.from_shed, total_salt]
  claim result.0 == salt_kept(county, roads, full, none)
  claim (result.1 is none) == (result.0 <= stock)

  // The rest fit the stock, and the last segment that was cut back couldn't have kept its salt.
  claim salt_kept(county, roads, full, result.1) <= stock
  claim if result.1 is some(line) {
    last = -line.earliness
    0 <= last < full.size
      and rank(roads.segments, last) == line
      and stock < salt_for(
        county,
        roads,
        kept(roads.segments, full, line, :salt).with_item_at(last, full[last].salt),
        kept(roads.segments, full, line, :brine).with_item_at(last, full[last].brine),
      )
  }

  segments = roads.segments
  var usages = by_route(roads, full)
  proof all_is_kept(roads, full)
  wanted = total_salt(county, usages)
  if wanted <= stock { return (wanted, none) }

  var order = stretches(roads), shortfall = wanted - stock
  spec listed = order
  sort(segments, edit order)
  proof order_is_whole(roads, listed, order)
  spec var line: Rank? = none
  for done, stretch in order {
    // The line has passed the earlier stretches, and each route's usage is what that leaves it.
    invariant is_at(segments, line, order, done, 0, 0) and are_kept(usages, roads, full, line)
    invariant 0 < shortfall == salt_kept(county, roads, full, line) - stock

    // This order jumps about in memory.
    if order.get(done + 16) is some(later) { full.prefetch(later.to - 1) }

    route = roads.legs[stretch.leg].route
    for s in reverse stretch.from..stretch.to {
      invariant is_at(segments, line, order, done, s, stretch.to)
        and are_kept(usages, roads, full, line)
      invariant 0 < shortfall == salt_kept(county, roads, full, line) - stock

      proof comes_next(roads, line, order, done, s)
      proof one_is_cut(roads, full, line, stretch.leg, s)
      spec before = usages[..]
      shortfall -= give_up(county, edit usages[route], full[s])
      proof salt_is_kept(county, roads, full, line, before)
      spec line = rank(segments, s)
      proof salt_is_kept(county, roads, full, line, usages)
      if shortfall <= 0 { return (wanted, rank(segments, s)) }
    }
  }

  proof nothing_is_kept(county, roads, full, line)
  panic("cutting everyone back leaves no shortfall")
}

pub fn total_salt(county: County, usages: [Usage]) -> Int {
  claim result == usages.sum(usage => salt_of(county, usage))

  var pounds = 0
  for usage in usages { pounds += rounded_up(county, usage).from_shed() }
  pounds
}

// Takes a segment's usage off its route's, and returns the pounds that this saves the shed.
inline fn give_up(county: County, edit usage: Usage, cut: SegmentUsage) -> Int {
  proved require every material: Material { cut.amount(material) <= usage.amount(material) }
  claim every material: Material {
    usage.amount(material) == (old usage).amount(material) - cut.amount(material)
  }

  claim 0 <= result == salt_of(county, old usage) - salt_of(county, usage)

  before = rounded_up(county, usage).from_shed()
  usage.salt -= cut.salt
  usage.brine -= cut.brine
  usage.sand -= cut.sand
  before - rounded_up(county, usage).from_shed()
}

fn stretches(roads: Roads) -> List<Stretch> {
  claim never panics
  claim are_end_to_end(result, roads.segments.size)
  claim every stretch in result { stretch.is_right(roads) }

  segments = roads.segments
  var found = List<Stretch>()
  for number, leg in roads.legs {
    invariant every stretch in found { stretch.is_right(roads) }

    var from = leg.from
    for s in leg.from..leg.to {
      invariant leg.from <= from <= s and (s < leg.to or from == s) and are_end_to_end(found, from)
      invariant every t in from..min(s + 1, leg.to) { are_tied(segments[t], segments[from]) }

      if s + 1 < leg.to
          and segments[s + 1].traffic == segments[s].traffic
          and segments[s + 1].is_bridge == segments[s].is_bridge {
        continue
      }

      found.push(Stretch { leg: number, from, to: s + 1 })
      from = s + 1
    }
  }

  found
}

// Puts the stretches in the order that they're cut back in.
fn sort(segments: [Segment], edit order: List<Stretch>) {
  proved require are_end_to_end(order, segments.size)
  claim never panics
  claim is_permutation(order, old order) and are_in_order(segments, order)

  // Each sort keeps the order of the one before among its ties.
  order.reverse()
  prove every stretch in order { stretch.from < stretch.to <= segments.size }
  prove every j in 0..order.size {
    every i in 0..j { order[j].to <= order[i].from }
  }

  order.sort_by_int(stretch => Int(segments[stretch.from].is_bridge))
  prove every stretch in order { stretch.from < stretch.to <= segments.size }
  prove every j in 0..order.size {
    every i in 0..j {
      (a, b) = (segments[order[i].from], segments[order[j].from])
      if a.is_bridge == b.is_bridge { order[j].to <= order[i].from } else { b.is_bridge }
    }
  }

  order.sort_by_int(stretch => segments[stretch.from].traffic)
}
