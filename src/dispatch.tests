import ./samples { dry, frost, plan_for, road, roads_named, roads_of, snow }
import ./segments { longest_leg }
import ./visits { Place }

// In an hour, each segment takes 120 lb of salt for snow, or 60 gallons of brine for frost.
fn two_routes() -> Plan {
  roads = roads_of([("a", "North", road), ("b", "South", road), ("c", "North", road)])
  plan_for(roads, [dry, snow, frost, snow], 10_000)
}

fn trucks_with(sizes: [(Int, Int)]) -> List<Truck> {
  sizes.map(((hopper, tank)) => Truck { name: "{hopper}", hopper, tank })
}

fn at(elapsed: u32, segment: u32) -> Place { Place { elapsed, segment } }

test "a truck drives its own route's segments, wherever they're listed" {
  made = make(two_routes(), trucks_with([(120, 120), (240, 60)]))
  expect made.routes.map(trips => trips.list.map(trip => (trip.first, trip.last))) == [
    [(at(1, 0), at(1, 0)), (at(1, 2), at(2, 2)), (at(3, 0), at(3, 0)), (at(3, 2), at(3, 2))],
    [(at(1, 1), at(3, 1))],
  ]
}

test "a trip's salt leaves the shed in the hour of its first visit" {
  expect make(two_routes(), trucks_with([(120, 120), (240, 60)])).loadings == [
    Loading {},
    Loading { trips: 3, salt: 480 + 275 + 138 },
    Loading {},
    Loading { trips: 2, salt: 240 },
  ]
}

test "a route that's too long for one leg is still one pass" {
  count = longest_leg + 1
  plan = plan_for(roads_named(List.filled_by(count, s => "s{s}")), [snow, snow], 1_000_000)
  made = make(plan, trucks_with([(240 * count - 1, 0)]))
  expect made.routes[0].list.map(trip => trip.load.salt) == [120 * count, 120 * count]
}

test "the first route with a visit that's too big is refused, though another's comes sooner" {
  _ = make(two_routes(), trucks_with([(120, 59), (119, 60)])) catch e {
    expect (e.truck.name, e.visit.place) == ("120", at(2, 0))
    return
  }

  panic("the trucks were accepted")
}
