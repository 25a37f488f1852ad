// The plan for a storm: what's done to each segment, and what each route's truck loads.
import parallel
import ./county { County }
import ./load { Load }
import ./rationing { Stock }
import ./schedule { Schedule }
import ./segments { Leg, Roads }
import ./work { Work, keeps_the_rules }

// `stock` is the pounds of salt in the shed, and `wanted` is what it would take to cut nobody back.
// `sanded` is the number of segments that lost salt by being cut back.
pub data Plan {
  work: Work,
  route_loads: List<Load>,
  issued: Load,
  stock: Stock,
  wanted: Int,
  sanded: Size,
}

spec fn loads_on(work: Work, leg: Leg) -> [Load] {
  range_list(leg.from, leg.to).map(segment => work.load(segment))
}

// Whether every route has a load, which is that of its own segments.
spec fn are_route_loads(loads: [Load], work: Work) -> Bool {
  loads.size == work.roads.routes.size and every route, load in loads {
    legs = work.roads.legs.filter(leg => leg.route == route)
    load.is_sum_of(legs.flat_map(leg => loads_on(work, leg)))
  }
}

pub fn make(take county: County, take roads: Roads, take schedule: Schedule, stock: Stock) -> Plan {
  proved require schedule.is_for(county, roads.segments)
  claim every s in 0..roads.segments.size {
    result.work.follows_plain(s) and result.work.is_safe(s)
  } by {
    keeps_the_rules(result.work, s)
  }

  claim result.issued.salt + result.issued.dissolved <= stock
  claim result.issued.is_sum_of(result.route_loads)
  tested claim are_route_loads(result.route_loads, result.work)
  tested claim result.issued.is_sum_of(
    range_list(0, result.work.roads.segments.size).map(segment => result.work.load(segment))
  )

  var work = Work(county, roads, schedule)
  needs = parallel.filled_by(work.roads.segments.size, s => Size(work.load(s).from_shed()))
  work.cut_back_to(rationing.cutting_line(work.roads.segments, needs, stock))
  leg_totals = parallel.map(work.roads.legs, leg => total_on(work, leg, needs))

  var route_loads = List.filled(work.roads.routes.size, Load {})
  for number, leg in work.roads.legs {
    route_loads[leg.route] = route_loads[leg.route].plus(leg_totals[number].load)
  }

  // That the cutting line leaves no more than the stock is only tested, so it's checked here too.
  issued = total(route_loads)
  if issued.from_shed() > stock { panic("the plan takes more salt than the shed holds") }

  Plan {
    issued,
    route_loads,
    stock,
    wanted: leg_totals.sum(totals => totals.wanted),
    sanded: leg_totals.sum(totals => totals.sanded),
    work,
  }
}

data LegTotals { load: Load = Load {}, wanted: Int = 0, sanded: Int = 0 }

fn total_on(work: Work, leg: Leg, needs: [Size]) -> LegTotals {
  var totals = LegTotals {}
  for segment in leg.from..leg.to {
    totals.load = totals.load.plus(work.load(segment))
    totals.wanted += needs[segment]
    totals.sanded += Int(work.is_cut_back(segment) and needs[segment] > 0)
  }

  totals
}

fn total(loads: [Load]) -> Load {
  claim result.is_sum_of(loads)

  var sum = Load {}
  for load in loads { sum = sum.plus(load) }

  sum
}
