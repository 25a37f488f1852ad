// Every truck's trips for a plan, and what they take from the shed in each hour.
import parallel
import ./load { Figure, rounded }
import ./plan { Plan }
import ./segments { Leg, Roads, route_total }
import ./trips {
  TooBig, Trip, Trips, can_carry, carried, joined, trips_carry_their_visits, visits_in,
}
import ./trucks { Truck }
import ./usage { Material, Usage }
import ./visits {
  Stop, Visit, are_shares, has_hours, is_pass, segments_of, loaded_for, usage_of,
  route_usage_through,
}
import ./work { Work }

// The trips that are loaded in one hour, and the pounds of salt that they take, with that in brine.
pub data Loading { trips: Int = 0, salt: Int = 0 }

// `routes` is in the plan's order, and `loadings` has each hour of the storm.
pub type Dispatch { pub readonly routes: List<Trips>, pub readonly loadings: List<Loading> }
  claim are_loadings(@loadings, @routes)

spec fn are_loadings(loadings: [Loading], routes: [Trips]) -> Bool {
  every elapsed, loading in loadings {
    loading.trips == routes.sum(trips => count_at(trips.list, elapsed))
      and loading.salt == routes.sum(trips => salt_at(trips.list, elapsed))
  }
}

// These two are for the trips whose first visit is in this hour.
spec fn count_at(trips: [Trip], elapsed: Int) -> Int {
  trips.count(trip => trip.first.elapsed == elapsed)
}

spec fn salt_at(trips: [Trip], elapsed: Int) -> Int {
  trips.sum(trip => if trip.first.elapsed == elapsed {
    trip.load.salt + trip.load.dissolved
  } else {
    0
  })
}

spec fn salt_in(trips: [Trip]) -> Int { carried(trips, :salt) + carried(trips, :dissolved) }

// A route's segments, in driving order.
spec fn segments_on(legs: [Leg], route: Int) -> [Int] {
  leg = legs.last() else return []
  before = segments_on(legs[..legs.size - 1], route)
  if leg.route == route { before + range_list(leg.from, leg.to) } else { before }
}

// Whether the trips are for all the visits to these segments, in every hour that they have.
spec fn are_trips_on(trips: Trips, work: Work, segments: [Int]) -> Bool {
  (every s in segments { has_hours(work, s, trips.passes.size) })
    and every elapsed, pass in trips.passes { is_pass(work, segments, elapsed, pass) }
}

// Whether each trip's load is less than a pound or a gallon from what it spreads, and the truck has
// always loaded as much as it has spread, with less than that left over. These are in 5,280ths.
spec fn can_be_followed(work: Work, trips: [Trip], figure: Figure) -> Bool {
  figure is :dissolved or every i, trip in trips {
    over = 5280 * trip.load.amount(figure) - usage_of(work, trip.visits, figure.material)
    left = 5280 * carried(trips[..i + 1], figure)
      - usage_of(work, visits_in(trips[..i + 1]), figure.material)
    -5280 < over < 5280 and 0 <= left < 5280
  }
}

// Whether it's a real visit to one of these segments, and the truck can't hold it.
spec fn is_too_big(error: TooBig, work: Work, segments: [Int], truck: Truck) -> Bool {
  error.truck == truck and not can_carry(truck, [error.visit]) and any pass: List<Visit> {
    is_pass(work, segments, error.visit.place.elapsed, pass) and pass.has(error.visit)
  }
}

// `trucks` has one for each route. It fails with the first visit that's too big for its truck.
pub fn make(plan: Plan, trucks: [Truck]) -> Dispatch {
  spec legs = plan.work.roads.legs
  require trucks.size == plan.work.roads.routes.size
  claim if succeeds {
    result.routes.size == trucks.size and every route, trips in result.routes {
      trips.truck == trucks[route] and are_trips_on(trips, plan.work, segments_on(legs, route))
    }
  }

  claim if succeeds {
    every trips in result.routes {
      every figure: Figure { can_be_followed(plan.work, trips.list, figure) }
    }
  }

  // A route's trips add up to its load, and the hours' salt to the total issued.
  claim if succeeds {
    every route, trips in result.routes {
      every figure: Figure {
        carried(trips.list, figure) == plan.route_loads[route].amount(figure)
      }
    }
  }

  claim if succeeds {
    result.loadings.sum(loading => loading.salt) == plan.issued.salt + plan.issued.dissolved
  }

  claim if fails TooBig(error) {
    any route, truck in trucks {
      is_too_big(error, plan.work, segments_on(legs, route), truck)
    }
  }

  hours = plan.work.schedule.hours()
  segments = segments_by_route(plan.work.roads)
  outcomes = parallel.filled_by(trucks.size, route => {
    drive(plan.work, segments[route], hours, trucks[route])
  })

  prove every route, outcome in outcomes {
    outcome.is_for(plan.work, segments_on(legs, route), trucks[route])
  }

  spec all = outcomes
  var routes = List<Trips>()
  for route, outcome in take outcomes {
    invariant routes.size == route and every earlier, trips in routes {
      all[earlier] is :done(driven) and identical(driven, trips)
    }

    match take outcome {
      :done(trips) => routes.push(trips)
      :refused(too_big) => fail too_big
    }
  }

  prove every route, trips in routes {
    every figure: Figure {
      carried(trips.list, figure) == plan.route_loads[route].amount(figure)
    }
  } by {
    segments_add_up(plan.work, legs, route, figure.material)
  }

  prove routes.map(trips => salt_in(trips.list))
    == plan.route_loads.map(load => load.salt + load.dissolved)
  Dispatch { loadings: loadings_for(routes, hours), routes }
}

proof fn segments_add_up(work: Work, legs: [Leg], route: Int, material: Material) {
  require every leg in legs { leg.from <= leg.to <= work.roads.segments.size }
  claim segments_on(legs, route).sum(s => work.usage_of(s, material))
    == route_total(legs, route, work.usages(material))

  if legs.size > 0 {
    segments_add_up(work, legs[..legs.size - 1], route, material)
  }
}

fn segments_by_route(roads: Roads) -> List<List<Size>> {
  claim result.size == roads.routes.size
  claim every route, listed in result { listed == segments_on(roads.legs, route) }

  var segments = List.filled(roads.routes.size, List<Size>())
  for leg in roads.legs {
    edit listed = segments[leg.route]
    spec before = listed
    for s in leg.from..leg.to {
      invariant listed == before + range_list(leg.from, s)

      listed.push(s)
    }
  }

  segments
}

// A refusal is a value and not a failure, since proofs can't follow a parallel loop that may fail.
type Outcome = done(Trips) | refused(TooBig)

spec fn Outcome.is_for(self, work: Work, segments: [Int], truck: Truck) -> Bool {
  match self {
    :done(trips) => trips.truck == truck
      and are_trips_on(trips, work, segments)
      and every figure: Figure {
        used = segments.sum(s => work.usage_of(s, figure.material))
        carried(trips.list, figure) == rounded(work.county, used, figure)
          and can_be_followed(work, trips.list, figure)
      }
    :refused(too_big) => is_too_big(too_big, work, segments, truck)
  }
}

fn drive(work: Work, segments: [Size], hours: Size, truck: Truck) -> Outcome {
  claim result.is_for(work, segments, truck)

  var stops = segments.map(s => Stop(work, s, hours)), trips = Trips(truck), so_far = Usage {}
  prove segments_of(stops) == segments
  prove every s in segments { has_hours(work, s, hours) }
  for elapsed in 0..hours {
    invariant trips.passes.size == elapsed and trips.truck == truck
    invariant segments_of(stops) == segments and every stop in stops { stop.is_at(work, elapsed) }
    invariant every earlier, pass in trips.passes { is_pass(work, segments, earlier, pass) }
    invariant every material: Material {
      so_far.amount(material)
        == route_usage_through(work, segments, elapsed, material)
        == usage_of(work, joined(trips.passes), material)
    }

    invariant every figure: Figure { are_shares(work, joined(trips.passes), 0, figure) }

    pass = visits.next_pass(edit stops, edit so_far, work, elapsed)
    prove every figure: Figure { are_shares(work, joined(trips.passes) + pass, 0, figure) } by {
      visits.shares_go_on(work, joined(trips.passes), pass, figure)
    }

    trips.add_pass(pass) catch e { return :refused(e) }
  }

  prove every figure: Figure {
    carried(trips.list, figure) == rounded(work.county, so_far.amount(figure.material), figure)
      and can_be_followed(work, trips.list, figure)
  } by {
    trips_follow_shares(work, trips.list, figure)
  }

  prove every material: Material {
    every s in segments {
      visits.usage_through(work, s, hours, material) == work.usage_of(s, material)
    }
  }

  :done(trips)
}

proof fn trips_follow_shares(work: Work, trips: [Trip], figure: Figure) {
  require are_shares(work, visits_in(trips), 0, figure)
  claim carried(trips, figure)
    == rounded(work.county, usage_of(work, visits_in(trips), figure.material), figure)
  claim can_be_followed(work, trips, figure)

  all = visits_in(trips)
  trips_carry_their_visits(trips, figure)
  visits.shares_add_up(work, all, figure)
  if trips.size > 0 {
    (earlier, trip) = (trips[..trips.size - 1], trips[trips.size - 1])
    visits.first_shares_stand(work, visits_in(earlier), trip.visits, figure)
    trips_follow_shares(work, earlier, figure)
    visits.none_is_negative(work, all, figure.material)
  }
}

fn loadings_for(routes: [Trips], hours: Size) -> List<Loading> {
  claim are_loadings(result, routes)
  claim result.sum(loading => loading.salt) == routes.sum(trips => salt_in(trips.list))

  var loadings = List.filled(hours, Loading {})
  for trips in routes { add_loadings(edit loadings, trips.list) }

  loadings
}

fn add_loadings(edit loadings: [Loading], trips: [Trip]) {
  claim are_added(loadings, old loadings, trips)

  for trip in trips {
    edit loading = loadings[trip.first.elapsed]
    loading.trips += 1
    loading.salt += trip.load.from_shed()
  }
}

spec fn are_added(after: [Loading], before: [Loading], trips: [Trip]) -> Bool {
  after.size == before.size
    and after.sum(loading => loading.salt) == before.sum(loading => loading.salt) + salt_in(trips)
    and every elapsed, loading in after {
      loading.trips == before[elapsed].trips + count_at(trips, elapsed)
        and loading.salt == before[elapsed].salt + salt_at(trips, elapsed)
    }
}
