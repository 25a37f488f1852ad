// Every truck's trips for a plan, and what they take from the shed in each hour.
part proofs/dispatch

import parallel
import ./load { Figure, rounded }
import ./plan { Plan }
import ./segments { Leg, Roads, route_total }
import ./trips {
  TooBig, Trip, Trips, can_carry, carried, joined, trips_carry_their_visits, visits_in,
}
import ./trucks { Truck }
import ./usage { Material, Usage }
import ./visits {
  Stop, Visit, are_shares, has_hours, is_pass, route_usage_through, segments_of, usage_of,
}
import ./work { Work }

// The trips that are loaded in one hour, and the pounds of salt that they take, with that in brine.
pub data Loading { trips: Int = 0, salt: Int = 0 }

// `routes` is in the plan's order, and `loadings` has each hour of the storm.
pub type Dispatch { pub readonly routes: List<Trips>, pub readonly loadings: List<Loading> }
  claim are_loadings(@loadings, @routes)

// `trucks` has one for each route. It fails with the first visit that's too big for its truck.
pub fn make(plan: Plan, trucks: [Truck]) -> Dispatch {
  spec legs = plan.work.roads.legs
  require trucks.size == plan.work.roads.routes.size
  claim if succeeds {
    result.routes.size == trucks.size and every route, trips in result.routes {
      trips.truck == trucks[route] and are_trips_on(trips, plan.work, segments_on(legs, route))
    }
  }

  claim if succeeds {
    every trips in result.routes {
      every figure: Figure { loads_match_usage(plan.work, trips.list, figure) }
    }
  }

  // A route's trips add up to its load, and the hours' salt to the total issued.
  claim if succeeds {
    every route, trips in result.routes {
      every figure: Figure {
        carried(trips.list, figure) == plan.route_loads[route].amount(figure)
      }
    }
  }

  claim if succeeds {
    result.loadings.sum(loading => loading.salt) == plan.issued.salt + plan.issued.dissolved
  }

  claim if fails TooBig(error) {
    any route, truck in trucks {
      is_too_big(error, plan.work, segments_on(legs, route), truck)
    }
  }

  hours = plan.work.schedule.hours()
  segments = segments_by_route(plan.work.roads)
  outcomes = parallel.filled_by(trucks.size, route => {
    drive(plan.work, segments[route], hours, trucks[route])
  })

  prove every route, outcome in outcomes {
    outcome.serves_route_or_refuses(plan.work, segments_on(legs, route), trucks[route])
  }

  spec all = outcomes
  var routes = List<Trips>()
  for route, outcome in take outcomes {
    invariant routes.size == route and every earlier, trips in routes {
      all[earlier] is :done(driven) and identical(driven, trips)
    }

    match take outcome {
      :done(trips) => routes.push(trips)
      :refused(too_big) => fail too_big
    }
  }

  proof trips_add_up(plan, routes)
  Dispatch { loadings: loadings_for(routes, hours), routes }
}

// A refusal is a value and not a failure, since proofs can't follow a parallel loop that may fail.
type Outcome = done(Trips) | refused(TooBig)

// Drives a route through the storm, with a pass in each hour, and splits the passes into trips.
fn drive(work: Work, segments: [Size], hours: Size, truck: Truck) -> Outcome {
  claim result.serves_route_or_refuses(work, segments, truck)

  var stops = segments.map(s => Stop(work, s, hours)), trips = Trips(truck), so_far = Usage {}
  for elapsed in 0..hours {
    invariant trips.passes.size == elapsed and trips.truck == truck
    invariant segments_of(stops) == segments and every stop in stops { stop.is_at(work, elapsed) }
    invariant are_first_passes(work, segments, trips.passes, so_far)

    pass = visits.next_pass(edit stops, edit so_far, work, elapsed)
    proof pass_follows_on(work, joined(trips.passes), pass)
    trips.add_pass(pass) catch e { return :refused(e) }
  }

  proof all_passes_serve_route(work, segments, trips, so_far)
  :done(trips)
}

fn segments_by_route(roads: Roads) -> List<List<Size>> {
  claim result.size == roads.routes.size
  claim every route, listed in result { listed == segments_on(roads.legs, route) }

  var segments = List.filled(roads.routes.size, List<Size>())
  for leg in roads.legs {
    edit listed = segments[leg.route]
    spec before = listed
    for s in leg.from..leg.to {
      invariant listed == before + range_list(leg.from, s)

      listed.push(s)
    }
  }

  segments
}

fn loadings_for(routes: [Trips], hours: Size) -> List<Loading> {
  claim are_loadings(result, routes)
  claim result.sum(loading => loading.salt) == routes.sum(trips => salt_in(trips.list))

  var loadings = List.filled(hours, Loading {})
  for trips in routes { add_loadings(edit loadings, trips.list) }

  loadings
}

fn add_loadings(edit loadings: [Loading], trips: [Trip]) {
  claim are_added(loadings, old loadings, trips)

  for trip in trips {
    edit loading = loadings[trip.first.elapsed]
    loading.trips += 1
    loading.salt += trip.load.from_shed()
  }
}

// ---- The terms that the claims use ----

spec fn are_loadings(loadings: [Loading], routes: [Trips]) -> Bool {
  every elapsed, loading in loadings {
    loading.trips == routes.sum(trips => count_at(trips.list, elapsed))
      and loading.salt == routes.sum(trips => salt_at(trips.list, elapsed))
  }
}

// These two are for the trips whose first visit is in this hour.
spec fn count_at(trips: [Trip], elapsed: Int) -> Int {
  trips.count(trip => trip.first.elapsed == elapsed)
}

spec fn salt_at(trips: [Trip], elapsed: Int) -> Int {
  trips.sum(trip => if trip.first.elapsed == elapsed {
    trip.load.salt + trip.load.dissolved
  } else {
    0
  })
}

// A route's segments, in driving order.
spec fn segments_on(legs: [Leg], route: Int) -> [Int] {
  leg = legs.last() else return []
  before = segments_on(legs[..legs.size - 1], route)
  if leg.route == route { before + range_list(leg.from, leg.to) } else { before }
}

// Whether the trips are for all the visits to these segments, in every hour that they have.
spec fn are_trips_on(trips: Trips, work: Work, segments: [Int]) -> Bool {
  (every s in segments { has_hours(work, s, trips.passes.size) })
    and every elapsed, pass in trips.passes { is_pass(work, segments, elapsed, pass) }
}

// Whether each trip's load is less than a pound or a gallon from what it spreads, and the truck has
// always loaded as much as it has spread, with less than that left over. These are in 5,280ths.
spec fn loads_match_usage(work: Work, trips: [Trip], figure: Figure) -> Bool {
  figure is :dissolved or every i, trip in trips {
    over = 5280 * trip.load.amount(figure) - usage_of(work, trip.visits, figure.material)
    left = 5280 * carried(trips[..i + 1], figure)
      - usage_of(work, visits_in(trips[..i + 1]), figure.material)
    -5280 < over < 5280 and 0 <= left < 5280
  }
}

// Whether it's a real visit to one of these segments, and the truck can't hold it.
spec fn is_too_big(error: TooBig, work: Work, segments: [Int], truck: Truck) -> Bool {
  error.truck == truck and not can_carry(truck, [error.visit]) and any pass: List<Visit> {
    is_pass(work, segments, error.visit.place.elapsed, pass) and pass.has(error.visit)
  }
}
