// The plan for a storm: what's done to each segment, and what each route's truck loads.
part proofs/plan

import parallel
import ./county { County }
import ./load { Figure, Load, rounded, rounded_up }
import ./rationing { Stock, goes_before, salt_for }
import ./schedule { Schedule }
import ./segments { Roads, route_total }
import ./usage { Material, SegmentUsage, Usage, each_amount, by_route }
import ./work { Work, keeps_the_rules, takes_all_or_nothing }

// The loads are rounded up, and are for what's left after cutting back. `stock` is the pounds of
// salt in the shed, and `wanted` is what the full plan's loads would take from it. `sanded` is the
// number of segments that lost salt by being cut back.
pub type Plan {
  pub readonly work: Work,
  pub readonly route_loads: List<Load>,
  pub readonly issued: Load,
  pub readonly stock: Stock,
  pub readonly wanted: Int,
  pub readonly sanded: Size,
}
  // Every segment gets the plain version's choices, with sand for salt and brine if it's cut back.
  // None of them breaks the cutoff or the streamside limit.
  claim every s in 0..@work.roads.segments.size { @work.follows_plain(s) and @work.is_safe(s) }

  // Every rate is a whole number of its dial's steps.
  claim every s in 0..@work.roads.segments.size { @work.is_on_dials(s) }

  // A route's load is enough for what its sheet spreads, with less than a pound or a gallon over.
  claim every route, load in @route_loads {
    every figure: Figure {
      used = route_total(@work.roads.legs, route, @work.usages(figure.material))
      load.covers(@work.county, used, figure)
    }
  }

  // The total is the sum of the routes' loads.
  claim @issued.is_sum_of(@route_loads)
  claim are_route_loads(@route_loads, @work)

  // The shed covers what's issued, and nobody is cut back unless it can't cover the routes' loads.
  claim @issued.salt + @issued.dissolved <= @stock
  claim @wanted
    == salt_for(@work.county, @work.roads, @work.full_usages(:salt), @work.full_usages(:brine))
  claim (@work.cutting_line is none) == (@wanted <= @stock)
  claim stops_in_time(@work, @stock)
  claim @sanded == sanded_among(@work, @work.roads.segments.size)

// How many of the first `count` segments lost salt by being cut back.
spec fn sanded_among(work: Work, count: Int) -> Int {
  range_list(0, count).count(s => work.loses_salt(s))
}

// Whether every route has a load, which is what its own segments spread, rounded up once.
spec fn are_route_loads(loads: [Load], work: Work) -> Bool {
  loads.size == work.roads.routes.size and every route, load in loads {
    every figure: Figure {
      used = route_total(work.roads.legs, route, work.usages(figure.material))
      load.amount(figure) == rounded(work.county, used, figure)
    }
  }
}

// What the routes' loads would take from the shed, if this one segment had kept its salt.
spec fn salt_if_spared(work: Work, s: Int) -> Int {
  require 0 <= s < work.roads.segments.size

  salt = work.usages(:salt).with_item_at(s, work.full_usage_of(s, :salt))
  brine = work.usages(:brine).with_item_at(s, work.full_usage_of(s, :brine))
  salt_for(work.county, work.roads, salt, brine)
}

// Whether segments were cut back in order, and the stock wouldn't do without cutting the last one.
// The line has that one's traffic.
spec fn stops_in_time(work: Work, stock: Int) -> Bool {
  segments = work.roads.segments
  line = work.cutting_line else return every s in 0..segments.size { not work.is_cut_back(s) }
  last = -line.earliness
  0 <= last < segments.size
    and line.traffic == segments[last].traffic
    and stock < salt_if_spared(work, last)
    and every s in 0..segments.size {
      work.is_cut_back(s) == (s == last or goes_before(segments, s, last))
    }
}

pub fn make(take county: County, take roads: Roads, take schedule: Schedule, stock: Stock) -> Plan {
  proved require schedule.is_for(county, roads.segments), county.has_dial_rates()
  claim identical(result.work.county, county) and identical(result.work.roads, roads)
  claim identical(result.work.schedule, schedule) and result.stock == stock

  // There's always a plan, unless a total is too large for 64 bits.
  claim never panics except [
    Usage.plus,
    load.divide_up,
    Load.plus,
    Load.from_shed,
    rationing.total_salt,
  ]
  claim terminates

  var work = Work(county, roads, schedule)
  var usages = full_usages(work)
  (wanted, line) = rationing.ration(work.county, work.roads, usages, stock)
  work.cut_back_to(line)
  sanded = count_sanded(work, usages)

  spec full = usages
  apply_cuts(edit usages, work)
  route_loads = load_routes(work, usages)
  proof {
    prove every s in 0..full.size { work.follows_plain(s) and work.is_safe(s) } by {
      keeps_the_rules(work, s)
    }

    shed_gives(work, full, route_loads)
  }

  Plan { issued: total(route_loads), route_loads, stock, wanted, sanded, work }
}

// Each segment's usage before any cutting back.
fn full_usages(work: Work) -> List<SegmentUsage> {
  proved require work.cutting_line is none
  claim are_full_usages(result, work)

  parallel.filled_by(work.roads.segments.size, s => work.usage(s))
}

// Turns the usages from before cutting back into those after it.
fn apply_cuts(edit usages: [SegmentUsage], work: Work) {
  proved require are_full_usages(usages, work)
  claim are_usages(usages, work)

  usages.parallel_each((s, edit usage) => {
    if work.is_cut_back(s) { usage = work.usage(s) }
  })
}

// Each route's usage, rounded up once.
fn load_routes(work: Work, usages: [SegmentUsage]) -> List<Load> {
  proved require are_usages(usages, work)
  claim are_route_loads(result, work)
  claim every route, load in result {
    every figure: Figure {
      used = route_total(work.roads.legs, route, work.usages(figure.material))
      load.covers(work.county, used, figure)
    }
  }

  prove every material: Material { each_amount(usages, material) == work.usages(material) }
  by_route(work.roads, usages).map(usage => rounded_up(work.county, usage))
}

fn count_sanded(work: Work, full: [SegmentUsage]) -> Size {
  proved require are_full_usages(full, work)
  claim result == sanded_among(work, full.size)
  claim never panics

  if work.cutting_line is none { return 0 }

  var count = 0
  for s, usage in full {
    invariant count == sanded_among(work, s) and 0 <= count <= s

    count += Int(work.is_cut_back(s) and usage.salt + usage.brine > 0)
  }

  count
}

fn total(loads: [Load]) -> Load {
  claim result.is_sum_of(loads)
  claim every figure: Figure {
    result.amount(figure) == loads.sum(load => load.amount(figure))
  }

  var sum = Load {}
  for load in loads { sum = sum.plus(load) }

  sum
}
