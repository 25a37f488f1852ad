// Exactly what some rates spread. Nothing is rounded until load.stet makes a load of it.
part proofs/usage

import ./choice { Choice }
import ./county { Treatment }
import ./forecast { max_hours }
import ./menu { Item }
import ./schedule { Runs, Summary, are_runs_of, orders_of }
import ./segments { Leg, Roads, Segment, route_total }
import ./units { max_rate }

pub type Material = salt | brine | sand

// 5,280ths of a pound or a gallon, which is a rate times lane-feet. A route's can pass 64 bits.
type Unrounded = i128 where it >= 0

// Exactly what's spread on any number of segments.
pub data Usage { salt: Unrounded = 0, brine: Unrounded = 0, sand: Unrounded = 0 }

pub inline fn Usage.plus(self, other: Usage) -> Usage {
  Usage { salt: @salt + other.salt, brine: @brine + other.brine, sand: @sand + other.sand }
}

// A Usage for one segment, in half the room, since a plan is made from a list of them. Its fields
// are Sizes because `parallel.filled_by` allocates a list twice if they have a range of their own.
pub data SegmentUsage { salt: Size = 0, brine: Size = 0, sand: Size = 0 }

pub inline fn SegmentUsage.widened(self) -> Usage {
  Usage { salt: @salt, brine: @brine, sand: @sand }
}

// A segment's rates, added up over some of a storm's hours.
type RateSum = Int where 0 <= it <= max_hours * max_rate

pub inline fn SegmentUsage.of_rates(
  segment: Segment,
  salt: RateSum,
  brine: RateSum,
  sand: RateSum,
) -> SegmentUsage {
  claim every material: Material {
    result.amount(material) == usage_on(segment, Rates { salt, brine, sand }, material)
  }

  lane_feet = Int(segment.lanes) * segment.feet
  SegmentUsage { salt: salt * lane_feet, brine: brine * lane_feet, sand: sand * lane_feet }
}

// What a segment's runs spread, if their orders are these `items`.
pub inline fn SegmentUsage.of_runs(segment: Segment, items: [Item], runs: Runs) -> SegmentUsage {
  spec rates = rates_in_runs(items, runs.summaries())
  proved require every run in runs.summaries() { 0 <= run.orders < min(items.size, 65_536) }
  proved require max(rates.salt, max(rates.brine, rates.sand)) <= max_hours * max_rate
  claim never panics
  claim every material: Material {
    result.amount(material) == usage_on(segment, rates, material)
  }

  var salt = 0, brine = 0, sand = 0
  for i in 0..runs.size() {
    invariant Rates { salt, brine, sand } == rates_in_runs(items, runs.summaries()[..i])

    proof rates_only_grow(items, runs.summaries(), i + 1)
    hours = runs.hours_at(i)
    item = items[runs.orders_at(i)]
    salt += hours * item.salt
    brine += hours * item.brine
    sand += hours * item.sand
  }

  SegmentUsage.of_rates(segment, salt, brine, sand)
}

// Adds up the segments' usages for each route.
pub fn by_route(roads: Roads, usages: [SegmentUsage]) -> List<Usage> {
  require usages.size == roads.segments.size
  claim result.size == roads.routes.size and every route, total in result {
    every material: Material {
      total.amount(material) == route_total(roads.legs, route, each_amount(usages, material))
    }
  }

  leg_totals = by_leg(roads, usages)
  var totals = List.filled(roads.routes.size, Usage {})
  for number, leg in roads.legs {
    invariant totals.size == roads.routes.size and every route, total in totals {
      every material: Material {
        total.amount(material)
          == route_total(roads.legs[..number], route, each_amount(usages, material))
      }
    }

    totals[leg.route] = totals[leg.route].plus(leg_totals[number])
  }

  totals
}

// This is a function of its own because a claim can't allow an overflow beside a parallel loop.
fn by_leg(roads: Roads, usages: [SegmentUsage]) -> List<Usage> {
  proved require usages.size == roads.segments.size
  claim result.size == roads.legs.size and every number, leg in roads.legs {
    every material: Material {
      result[number].amount(material) == leg.total(each_amount(usages, material))
    }
  }

  // `parallel.map` would allocate this twice, which shows if there are many routes.
  var totals = List.filled(roads.legs.size, Usage {})
  totals.parallel_each((number, edit total) => { total = on_leg(roads.legs[number], usages) })
  totals
}

fn on_leg(leg: Leg, usages: [SegmentUsage]) -> Usage {
  proved require leg.from <= leg.to <= usages.size
  claim never panics
  claim every material: Material {
    result.amount(material) == leg.total(each_amount(usages, material))
  }

  var total = Usage {}
  for s in leg.from..leg.to { total = total.plus(usages[s].widened()) }

  total
}

// ---- The terms that the claims use ----

pub spec fn Usage.amount(self, material: Material) -> Int {
  match material {
    :salt => @salt
    :brine => @brine
    :sand => @sand
  }
}

pub spec fn SegmentUsage.amount(self, material: Material) -> Int { @widened().amount(material) }

// Each treatment's rates, added up over some hours.
pub spec data Rates { salt: Int, brine: Int, sand: Int }

pub spec fn rates_in(choices: [Choice]) -> Rates {
  Rates {
    salt: choices.sum(choice => rate_of(choice, :salt)),
    brine: choices.sum(choice => rate_of(choice, :brine)),
    sand: choices.sum(choice => rate_of(choice, :sand)),
  }
}

spec fn rate_of(choice: Choice, treatment: Treatment) -> Int {
  if choice.treatment == treatment { choice.rate } else { 0 }
}

pub spec fn rates_in_runs(items: [Item], runs: [Summary]) -> Rates {
  run = runs.last() else return Rates { salt: 0, brine: 0, sand: 0 }
  before = rates_in_runs(items, runs[..runs.size - 1])
  item = items.get(run.orders) else return before
  Rates {
    salt: before.salt + run.hours * item.salt,
    brine: before.brine + run.hours * item.brine,
    sand: before.sand + run.hours * item.sand,
  }
}

// Exactly what these rates spread on a segment, in 5,280ths of a pound or a gallon.
pub spec fn usage_on(segment: Segment, rates: Rates, material: Material) -> Int {
  rate = match material {
    :salt => rates.salt
    :brine => rates.brine
    :sand => rates.sand
  }

  rate * (Int(segment.lanes) * segment.feet)
}

// Each segment's usage of one material.
pub spec fn each_amount(usages: [SegmentUsage], material: Material) -> [Int] {
  usages.map(usage => usage.amount(material))
}
