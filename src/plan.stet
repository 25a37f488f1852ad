// The plan for a storm: what's done to each segment, and what each route's truck loads.
part proofs/plan

import parallel
import ./county { County }
import ./load { Load, Material }
import ./rationing { Stock, goes_before }
import ./schedule { Schedule }
import ./segments { Leg, Roads, route_total }
import ./work { Work, keeps_the_rules, takes_all_or_nothing }

// `stock` is the pounds of salt in the shed, and `wanted` is what it would take to cut nobody back.
// `sanded` is the number of segments that lost salt by being cut back.
pub type Plan {
  pub readonly work: Work,
  pub readonly route_loads: List<Load>,
  pub readonly issued: Load,
  pub readonly stock: Stock,
  pub readonly wanted: Int,
  pub readonly sanded: Size,
}
  // Every segment gets the plain version's choices, with sand for salt and brine if it's cut back.
  // None of them breaks the cutoff or the streamside limit.
  claim every s in 0..@work.roads.segments.size { @work.follows_plain(s) and @work.is_safe(s) }

  // Every rate is a whole number of its dial's steps.
  claim every s in 0..@work.roads.segments.size { @work.is_on_dials(s) }

  // A route's load is enough for what its sheet spreads, with less than a pound or a gallon over.
  claim every route, load in @route_loads {
    every material: Material {
      used = route_total(@work.roads.legs, route, @work.usages(material))
      load.covers(@work.county, used, material)
    }
  }

  // The total is the sum of the routes' loads, and of the segments'.
  claim @issued.is_sum_of(@route_loads)
  claim are_route_loads(@route_loads, @work)
  claim every material: Material {
    @issued.amount(material) == amount_on(@work, 0, @work.roads.segments.size, material)
  }

  // The shed covers what's issued, and nobody is cut back unless it can't cover everyone.
  claim @issued.salt + @issued.dissolved <= @stock
  claim @wanted == wanted_on(@work, 0, @work.roads.segments.size)
  claim (@work.cutting_line is none) == (@wanted <= @stock)
  claim stops_in_time(@work, @stock - @issued.salt - @issued.dissolved)
  claim @sanded == sanded_on(@work, 0, @work.roads.segments.size)

// These three are for the segments numbered `from..to`.
pub spec fn amount_on(work: Work, from: Int, to: Int, material: Material) -> Int {
  range_list(from, to).sum(s => work.amount(s, material))
}

spec fn wanted_on(work: Work, from: Int, to: Int) -> Int {
  range_list(from, to).sum(s => work.salt_wanted(s))
}

spec fn sanded_on(work: Work, from: Int, to: Int) -> Int {
  range_list(from, to).count(s => work.loses_salt(s))
}

// Whether every route has a load, which is that of its own segments.
spec fn are_route_loads(loads: [Load], work: Work) -> Bool {
  loads.size == work.roads.routes.size and every route, load in loads {
    every material: Material {
      load.amount(material) == amount_for(work, work.roads.legs, route, material)
    }
  }
}

pub spec fn amount_for(work: Work, legs: [Leg], route: Int, material: Material) -> Int {
  legs.sum(leg => if leg.route == route { amount_on(work, leg.from, leg.to, material) } else { 0 })
}

// Whether segments were cut back in order, and the salt that's `left` couldn't cover the last one.
// The line has that one's traffic.
spec fn stops_in_time(work: Work, left: Int) -> Bool {
  segments = work.roads.segments
  line = work.cutting_line else return every s in 0..segments.size { not work.is_cut_back(s) }
  last = -line.earliness
  0 <= last < segments.size
    and line.traffic == segments[last].traffic
    and left < work.salt_wanted(last)
    and every s in 0..segments.size {
      work.is_cut_back(s) == (s == last or goes_before(segments, s, last))
    }
}

pub fn make(take county: County, take roads: Roads, take schedule: Schedule, stock: Stock) -> Plan {
  proved require schedule.is_for(county, roads.segments), county.has_dial_rates()
  claim identical(result.work.county, county) and identical(result.work.roads, roads)
  claim identical(result.work.schedule, schedule) and result.stock == stock

  // There's always a plan, unless a total is too large for 64 bits.
  claim never panics except [total_wanted, Load.plus]
  claim terminates

  var work = Work(county, roads, schedule)
  needs = needs_of(work)
  wanted = total_wanted(needs)
  work.cut_back_to(rationing.cutting_line(work.roads.segments, needs, stock))

  leg_totals = totals_by_leg(work, needs)
  route_loads = load_routes(work, leg_totals)
  proof {
    prove every s in 0..needs.size { work.follows_plain(s) and work.is_safe(s) } by {
      keeps_the_rules(work, s)
    }

    legs_add_up(work, leg_totals)
    shed_gives(work, needs)
  }

  sanded = leg_totals.sum(totals => totals.sanded)
  Plan { issued: total(route_loads), route_loads, stock, wanted, sanded, work }
}

// The pounds of salt that each segment takes from the shed.
fn needs_of(work: Work) -> List<Size> {
  proved require work.cutting_line is none
  claim result.size == work.roads.segments.size
  claim every s, salt in result { salt == work.salt_wanted(s) }

  parallel.filled_by(work.roads.segments.size, s => need(work, s))
}

fn total_wanted(needs: [Size]) -> Int {
  claim result == needs.sum()

  var pounds = 0
  for salt in needs { pounds += salt }
  pounds
}

inline fn need(work: Work, segment: Size) -> Size {
  require segment < work.roads.segments.size
  claim work.cutting_line is not none or result == work.salt_wanted(segment)

  Size(work.load(segment).from_shed())
}

data LegTotals { load: Load = Load {}, sanded: Size = 0 }

fn totals_by_leg(work: Work, needs: [Size]) -> List<LegTotals> {
  proved require needs.size == work.roads.segments.size
  proved require every s, salt in needs { salt == work.salt_wanted(s) }
  claim are_leg_totals(result, work)

  parallel.map(work.roads.legs, leg => total_on(work, leg, needs))
}

fn total_on(work: Work, leg: Leg, needs: [Size]) -> LegTotals {
  proved require leg.from <= leg.to <= needs.size == work.roads.segments.size
  proved require every s, salt in needs { salt == work.salt_wanted(s) }
  claim result.is_for(work, leg)
  claim never panics

  var totals = LegTotals {}
  for segment in leg.from..leg.to {
    invariant totals.is_for(work, Leg { ..leg, to: segment })
    invariant totals.load.is_within((segment - leg.from) * load.most) and totals.sanded <= segment

    totals.load = totals.load.plus(work.load(segment))
    totals.sanded += Int(work.is_cut_back(segment) and needs[segment] > 0)
  }

  totals
}

fn load_routes(work: Work, leg_totals: [LegTotals]) -> List<Load> {
  proved require are_leg_totals(leg_totals, work)
  claim are_route_loads(result, work)
  claim every material: Material {
    result.sum(load => load.amount(material)) == leg_totals.sum(each => each.load.amount(material))
  }

  legs = work.roads.legs
  var loads = List.filled(work.roads.routes.size, Load {})
  for number, leg in legs {
    invariant loads.size == work.roads.routes.size and every route, load in loads {
      every material: Material {
        load.amount(material) == amount_for(work, legs[..number], route, material)
      }
    }

    loads[leg.route] = loads[leg.route].plus(leg_totals[number].load)
  }

  loads
}

fn total(loads: [Load]) -> Load {
  claim result.is_sum_of(loads)
  claim every material: Material {
    result.amount(material) == loads.sum(load => load.amount(material))
  }

  var sum = Load {}
  for load in loads { sum = sum.plus(load) }

  sum
}
