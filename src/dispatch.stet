// Every truck's trips for a plan, and what they take from the shed in each hour.
import parallel
import ./plan { Plan }
import ./segments { Roads }
import ./trips { Trips }
import ./trucks { Truck }
import ./visits { Stop, has_hours, segments_of }
import ./work { Work }

// The trips that are loaded in one hour, and the pounds of salt that they take, with that in brine.
pub data Loading { trips: Int = 0, salt: Int = 0 }

// `routes` is in the plan's order, and `loadings` has each hour of the storm.
pub type Dispatch { pub readonly routes: List<Trips>, pub readonly loadings: List<Loading> }

// `trucks` has one for each route. It fails with the first visit that's too big for its truck.
pub fn make(plan: Plan, trucks: [Truck]) -> Dispatch {
  require trucks.size == plan.work.roads.routes.size

  hours = plan.work.schedule.hours()
  segments = segments_by_route(plan.work.roads)
  routes = parallel.filled_by(trucks.size, route => {
    drive(plan.work, segments[route], hours, trucks[route])
  })

  Dispatch { loadings: loadings_for(routes, hours), routes }
}

// Each route's segments, in driving order.
fn segments_by_route(roads: Roads) -> List<List<Size>> {
  var segments = List.filled(roads.routes.size, List<Size>())
  for leg in roads.legs {
    for s in leg.from..leg.to { segments[leg.route].push(s) }
  }

  segments
}

fn drive(work: Work, segments: [Size], hours: Size, truck: Truck) -> Trips {
  var stops = segments.map(s => Stop(work, s, hours)), trips = Trips(truck)
  prove segments_of(stops) == segments
  prove every s in segments { has_hours(work, s, hours) }
  for step in 0..hours {
    invariant trips.passes.size == step
    invariant segments_of(stops) == segments and every stop in stops { stop.is_at(work, step) }

    trips.add_pass(visits.next_pass(edit stops, work, step))
  }

  trips
}

fn loadings_for(routes: [Trips], hours: Size) -> List<Loading> {
  var loadings = List.filled(hours, Loading {})
  for trips in routes {
    for trip in trips.list {
      edit loading = loadings[trip.first.step]
      loading.trips += 1
      loading.salt += trip.load.from_shed()
    }
  }

  loadings
}
