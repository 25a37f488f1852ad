// The plan for a storm: what's done to each segment, and what each route's truck loads.
part proofs/plan

import parallel
import ./county { County }
import ./load { Figure, Load, rounded, rounded_up }
import ./rationing { Need, Stock, goes_before, salt_for }
import ./schedule { Schedule }
import ./segments { Leg, Roads, route_total }
import ./usage { Material, Usage, most_usage }
import ./work { Work, keeps_the_rules, takes_all_or_nothing }

// `stock` is the pounds of salt in the shed, and `wanted` is what it would take to cut nobody back.
// `sanded` is the number of segments that lost salt by being cut back.
pub type Plan {
  pub readonly work: Work,
  pub readonly route_loads: List<Load>,
  pub readonly issued: Load,
  pub readonly stock: Stock,
  pub readonly wanted: Int,
  pub readonly sanded: Size,
}
  // Every segment gets the plain version's choices, with sand for salt and brine if it's cut back.
  // None of them breaks the cutoff or the streamside limit.
  claim every s in 0..@work.roads.segments.size { @work.follows_plain(s) and @work.is_safe(s) }

  // Every rate is a whole number of its dial's steps.
  claim every s in 0..@work.roads.segments.size { @work.is_on_dials(s) }

  // A route's load is enough for what its sheet spreads, with less than a pound or a gallon over.
  claim every route, load in @route_loads {
    every figure: Figure {
      used = route_total(@work.roads.legs, route, @work.usages(figure.material))
      load.covers(@work.county, used, figure)
    }
  }

  // The total is the sum of the routes' loads.
  claim @issued.is_sum_of(@route_loads)
  claim are_route_loads(@route_loads, @work)

  // The shed covers what's issued, and nobody is cut back unless it can't cover the routes' loads.
  claim @issued.salt + @issued.dissolved <= @stock
  claim @wanted
    == salt_for(@work.county, @work.roads, @work.full_usages(:salt), @work.full_usages(:brine))
  claim (@work.cutting_line is none) == (@wanted <= @stock)
  claim stops_in_time(@work, @stock)
  claim @sanded == sanded_on(@work, 0, @work.roads.segments.size)

spec fn sanded_on(work: Work, from: Int, to: Int) -> Int {
  range_list(from, to).count(s => work.loses_salt(s))
}

// Whether every route has a load, which is what its own segments spread, rounded up once.
spec fn are_route_loads(loads: [Load], work: Work) -> Bool {
  loads.size == work.roads.routes.size and every route, load in loads {
    every figure: Figure {
      used = route_total(work.roads.legs, route, work.usages(figure.material))
      load.amount(figure) == rounded(work.county, used, figure)
    }
  }
}

// What the routes' loads would take from the shed, if this one segment had kept its salt.
spec fn salt_if_spared(work: Work, s: Int) -> Int {
  require 0 <= s < work.roads.segments.size

  salt = work.usages(:salt).with_item_at(s, work.full_usage_of(s, :salt))
  brine = work.usages(:brine).with_item_at(s, work.full_usage_of(s, :brine))
  salt_for(work.county, work.roads, salt, brine)
}

// Whether segments were cut back in order, and the stock wouldn't do without cutting the last one.
// The line has that one's traffic.
spec fn stops_in_time(work: Work, stock: Int) -> Bool {
  segments = work.roads.segments
  line = work.cutting_line else return every s in 0..segments.size { not work.is_cut_back(s) }
  last = -line.earliness
  0 <= last < segments.size
    and line.traffic == segments[last].traffic
    and stock < salt_if_spared(work, last)
    and every s in 0..segments.size {
      work.is_cut_back(s) == (s == last or goes_before(segments, s, last))
    }
}

pub fn make(take county: County, take roads: Roads, take schedule: Schedule, stock: Stock) -> Plan {
  proved require schedule.is_for(county, roads.segments), county.has_dial_rates()
  claim identical(result.work.county, county) and identical(result.work.roads, roads)
  claim identical(result.work.schedule, schedule) and result.stock == stock

  // There's always a plan, unless a total is too large for 64 bits.
  claim never panics except [
    Usage.plus,
    load.divide_up,
    Load.plus,
    Load.from_shed,
    rationing.total_salt,
  ]
  claim terminates

  var work = Work(county, roads, schedule)
  needs = needs_of(work)
  (wanted, line) = rationing.ration(work.county, work.roads, needs, stock)
  work.cut_back_to(line)

  leg_totals = totals_by_leg(work, needs)
  route_loads = load_routes(work, leg_totals)
  proof {
    prove every s in 0..needs.size { work.follows_plain(s) and work.is_safe(s) } by {
      keeps_the_rules(work, s)
    }

    legs_add_up(work, leg_totals)
    shed_gives(work, needs, route_loads)
  }

  sanded = leg_totals.sum(totals => totals.sanded)
  Plan { issued: total(route_loads), route_loads, stock, wanted, sanded, work }
}

fn needs_of(work: Work) -> List<Need> {
  proved require work.cutting_line is none
  claim are_needs(result, work)

  parallel.filled_by(work.roads.segments.size, s => need_of(work, s))
}

inline fn need_of(work: Work, segment: Size) -> Need {
  require segment < work.roads.segments.size
  claim work.cutting_line is not none or is_need(result, work, segment)

  usage = work.usage(segment)
  Need { salt: Size(usage.salt), brine: Size(usage.brine) }
}

data LegTotals { usage: Usage = Usage {}, sanded: Size = 0 }

fn totals_by_leg(work: Work, needs: [Need]) -> List<LegTotals> {
  proved require are_needs(needs, work)
  claim are_leg_totals(result, work)

  parallel.map(work.roads.legs, leg => total_on(work, leg, needs))
}

fn total_on(work: Work, leg: Leg, needs: [Need]) -> LegTotals {
  proved require leg.from <= leg.to <= needs.size, are_needs(needs, work)
  claim result.is_for(work, leg)
  claim never panics

  var totals = LegTotals {}
  for segment in leg.from..leg.to {
    invariant totals.is_for(work, Leg { ..leg, to: segment })
    invariant totals.sanded <= segment and every material: Material {
      totals.usage.amount(material) <= (segment - leg.from) * most_usage
    }

    totals.usage = totals.usage.plus(work.usage(segment))
    totals.sanded += Int(work.is_cut_back(segment) and needs[segment] != Need {})
  }

  totals
}

fn load_routes(work: Work, leg_totals: [LegTotals]) -> List<Load> {
  proved require are_leg_totals(leg_totals, work)
  claim are_route_loads(result, work)
  claim every route, load in result {
    every figure: Figure {
      used = route_total(work.roads.legs, route, work.usages(figure.material))
      load.covers(work.county, used, figure)
    }
  }

  legs = work.roads.legs
  var usages = List.filled(work.roads.routes.size, Usage {})
  for number, leg in legs {
    invariant usages.size == work.roads.routes.size and every route, usage in usages {
      every material: Material {
        usage.amount(material) == route_total(legs[..number], route, work.usages(material))
      }
    }

    usages[leg.route] = usages[leg.route].plus(leg_totals[number].usage)
  }

  usages.map(usage => rounded_up(work.county, usage))
}

fn total(loads: [Load]) -> Load {
  claim result.is_sum_of(loads)
  claim every figure: Figure {
    result.amount(figure) == loads.sum(load => load.amount(figure))
  }

  var sum = Load {}
  for load in loads { sum = sum.plus(load) }

  sum
}
