const truck = Truck { name: "T1", hopper: 10, tank: 5 }

fn trips_for(passes: [List<Load>]) -> List<Trip> {
  var trips = Trips(truck)
  for elapsed, shares in passes {
    trips.add_pass(List.filled_by(shares.size, s => Visit {
      place: Place { elapsed: u32(elapsed), segment: u32(s) },
      share: shares[s],
    }))
  }

  trips.list
}

// Each pass lists its visits' salt. A trip is written as "FIRST-LAST SALT", and 1b is the second
// visit in the second hour.
fn split(passes: List<List<Int>>) -> List<Text> {
  trips = trips_for(passes.map(pass => pass.map(salt => Load { salt })))
  trips.map(trip => "{label(trip.first)}-{label(trip.last)} {trip.load.salt}")
}

fn label(place: Place) -> Text { "{place.elapsed}{Char(u8('a') + u8(place.segment))}" }

test "a route with no visits has no trips" { expect split([[], []]) == [] }

test "a pass joins the trip if all of it fits, even exactly" {
  expect split([[], [2, 3], [], [4, 1], [0]]) == ["1a-4a 10"]
  expect split([[2, 3], [4, 2]]) == ["0a-0b 5", "1a-1b 6"]
  expect split([[10], [0, 1]]) == ["0a-0a 10", "1a-1b 1"]
}

test "a pass that's too big starts with an empty truck, and later ones may join its last trip" {
  expect split([[1], [4, 6, 0, 1, 10, 3], [3, 4]])
    == ["0a-0a 1", "1a-1c 10", "1d-1d 1", "1e-1e 10", "1f-2b 10"]
  expect split([[6, 6], [6, 6]]) == ["0a-0a 6", "0b-0b 6", "1a-1a 6", "1b-1b 6"]
}

test "salt and sand share the hopper, and brine has the tank" {
  full = [Load { salt: 4 }, Load { sand: 6 }, Load { brine: 5, dissolved: 12 }]
  expect trips_for([full]).size == 1

  more = each(Load { salt: 1 }, Load { sand: 1 }, Load { brine: 1 })
  expect trips_for([full, [more]]).map(trip => trip.load)
    == [Load { salt: 4, sand: 6, brine: 5, dissolved: 12 }, more]
}

test "the first visit that can't fit the empty truck is refused" {
  share = each(Load { salt: 11 }, Load { sand: 11 }, Load { brine: 6 })
  _ = trips_for([[Load { salt: 10 }], [Load {}, share, Load { salt: 99 }]]) catch e {
    expect e == TooBig { truck, visit: Visit { place: Place { elapsed: 1, segment: 1 }, share } }
    return
  }

  panic("the visit was accepted")
}
