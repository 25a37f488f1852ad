// The visits in each of a truck's passes over its route, and what has to be loaded for each.
part proofs/visits

import ./load { Figure, Load, rounded, rounded_up }
import ./schedule { hours_of, orders_of }
import ./usage { Material, SegmentUsage, Usage, hour_adds_its_item, rates_in, usage_on }
import ./work { Work, keeps_the_rules }

// Where and when a visit is. `elapsed` is the number of hours since the storm's first.
pub data Place { elapsed: u32, segment: u32 }

// A segment in an hour when it gets salt, brine or sand. Its share may be nothing, if the rounding
// at earlier visits has covered it.
pub data Visit { place: Place, share: Load }

// A route's visits in one hour, in driving order. `so_far` is what it has spread since the storm
// began, and gains this pass.
pub fn next_pass(edit stops: [Stop], edit so_far: Usage, work: Work, elapsed: Size) -> List<Visit> {
  proved require every stop in stops {
    stop.is_at(work, elapsed) and elapsed < work.choices(stop.segment).size
  }

  proved require every material: Material {
    so_far.amount(material) == route_usage_through(work, segments_of(stops), elapsed, material)
  }

  claim segments_of(stops) == segments_of(old stops)
  claim every stop in stops { stop.is_at(work, elapsed + 1) }
  claim is_pass(work, segments_of(stops), elapsed, result)
  claim every material: Material {
    so_far.amount(material)
      == route_usage_through(work, segments_of(stops), elapsed + 1, material)
      == (old so_far).amount(material) + usage_of(work, result, material)
  }

  spec segments = segments_of(stops)
  spec start = so_far
  var pass = List<Visit>(), before = rounded_up(work.county, so_far)
  pass.reserve(stops.size)
  for i in 0..stops.size {
    invariant is_pass_so_far(work, segments[..i], elapsed, pass, start, so_far, before)

    usage = stops[i].next_hour(work, elapsed) else continue
    spec earlier = so_far
    so_far = so_far.plus(usage)
    proof load.more_never_needs_less(work.county, earlier, so_far)
    through = rounded_up(work.county, so_far)
    place = Place { elapsed: u32(elapsed), segment: u32(stops[i].segment) }
    pass.push(Visit { place, share: through.minus(before) })
    before = through
  }

  proof hour_adds_up(work, segments, elapsed)
  pass
}

// Follows one segment through the storm. The run before `next_run` has these `orders`, and ends
// `until` hours into the storm.
pub type Stop { pub readonly segment: Size, next_run: Size = 0, orders: u16 = 0, until: Size = 0 }

pub fn Stop.new(work: Work, segment: Size, hours: Size) -> Stop {
  require segment < work.roads.segments.size
  claim result.segment == segment and result.is_at(work, 0) and has_hours(work, segment, hours)

  runs = work.schedule.of_segment(segment)
  if runs.hours() != hours { panic("all segments have the same hours") }

  proof runs_fill_the_storm(work, segment)
  Stop { segment }
}

// Returns what the segment gets in this hour, if it's visited.
inline fn Stop.next_hour(edit self, work: Work, elapsed: Size) -> Usage? {
  proved require @is_at(work, elapsed) and elapsed < work.choices(@segment).size
  claim @segment == old @segment and @is_at(work, elapsed + 1)
  claim (result is not none) == is_visited(work, @segment, elapsed)
  claim every material: Material {
    usage_in(work, @segment, elapsed, material)
      == if result is some(usage) { usage.amount(material) } else { 0 }
  }

  if elapsed == @until {
    proof next_run_begins(self, work, elapsed)
    runs = work.schedule.of_segment(@segment)
    @orders = runs.orders_at(@next_run)
    @until += runs.hours_at(@next_run)
    @next_run += 1
  }

  item = work.items(@segment)[@orders]
  proof hour_adds_its_item(work.choices(@segment), elapsed, item)
  if item.orders.treatment is :idle | :plow { return none }
  SegmentUsage.of_rates(work.roads.segments[@segment], item.salt, item.brine, item.sand).widened()
}

// ---- The terms that the claims use ----

// The whole pounds or gallons that are loaded for these visits. What they spread is `usage_of`.
pub spec fn loaded_for(visits: [Visit], figure: Figure) -> Int {
  visits.sum(visit => visit.share.amount(figure))
}

// Exactly what a segment's rates spread in the storm's first `hours`.
pub spec fn usage_through(work: Work, s: Int, hours: Int, material: Material) -> Int {
  if not 0 <= s < work.roads.segments.size or not 0 <= hours <= work.choices(s).size { return 0 }
  usage_on(work.roads.segments[s], rates_in(work.choices(s)[..hours]), material)
}

// The same, for just one hour.
pub spec fn usage_in(work: Work, s: Int, elapsed: Int, material: Material) -> Int {
  if not 0 <= s < work.roads.segments.size or not 0 <= elapsed < work.choices(s).size { return 0 }
  usage_through(work, s, elapsed + 1, material) - usage_through(work, s, elapsed, material)
}

// Exactly what these visits put on the road, whatever their shares are.
pub spec fn usage_of(work: Work, visits: [Visit], material: Material) -> Int {
  visits.sum(visit => usage_in(work, visit.place.segment, visit.place.elapsed, material))
}

// Whether each visit's share is the route's amount through that visit, rounded up, less the same
// for the visit before. The route had used `earlier` before the first of them.
pub spec fn are_shares(work: Work, visits: [Visit], earlier: Int, figure: Figure) -> Bool {
  visit = visits.last() else return true
  before = visits[..visits.size - 1]
  are_shares(work, before, earlier, figure)
    and visit.share.amount(figure)
      == rounded(work.county, earlier + usage_of(work, visits, figure.material), figure)
        - rounded(work.county, earlier + usage_of(work, before, figure.material), figure)
}

pub spec fn is_visited(work: Work, s: Int, elapsed: Int) -> Bool {
  0 <= s < work.roads.segments.size
    and work.choices(s).get(elapsed) is some(choice)
    and choice.treatment is :salt | :brine | :sand
}

// Whether these are all the visits to `segments` in one hour, in their order.
spec fn are_visits(work: Work, segments: [Int], elapsed: Int, pass: [Visit]) -> Bool {
  pass.map(visit => Int(visit.place.segment)) == segments.filter(s => is_visited(work, s, elapsed))
    and every visit in pass {
      visit.place.elapsed == elapsed and visit.share.is_never_negative()
    }
}

// Exactly what a route with these segments spreads in the storm's first `hours`.
pub spec fn route_usage_through(
  work: Work,
  segments: [Int],
  hours: Int,
  material: Material,
) -> Int {
  segments.sum(s => usage_through(work, s, hours, material))
}

// Whether these are a route's visits in one hour, with their shares.
pub spec fn is_pass(work: Work, segments: [Int], elapsed: Int, pass: [Visit]) -> Bool {
  are_visits(work, segments, elapsed, pass) and every figure: Figure {
    are_shares(work, pass, route_usage_through(work, segments, elapsed, figure.material), figure)
  }
}

// Whether it has passed its segment's first `elapsed` hours.
pub spec fn Stop.is_at(self, work: Work, elapsed: Int) -> Bool {
  if @segment >= work.roads.segments.size { return false }
  (runs, items) = (work.schedule.summaries(@segment), work.items(@segment))
  choices = work.choices(@segment)
  0 <= elapsed <= @until <= choices.size
    and @next_run <= runs.size
    and @until == hours_of(runs[..@next_run])
    and every hour in elapsed..@until {
      @orders < items.size and orders_of(choices[hour]) == items[@orders].orders
    }
}

pub spec fn segments_of(stops: [Stop]) -> [Int] { stops.map(stop => Int(stop.segment)) }

pub spec fn has_hours(work: Work, s: Int, hours: Int) -> Bool {
  0 <= s < work.roads.segments.size and work.choices(s).size == hours
}
