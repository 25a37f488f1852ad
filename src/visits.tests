import ./county { Weather }
import ./rationing { Stock }
import ./samples { dry, frost, plan_for, road, roads_of, snow }
import ./segments { Segment }

// The share in each hour, for one lane of this length. Snow takes 120 lb, and frost 60 gallons.
fn shares(feet: u32, weathers: [Weather], stock: Stock = 1_000_000) -> List<Load?> {
  work = plan_for(roads_of([("a", "North", Segment { ..road, feet })]), weathers, stock).work
  var stops = [Stop(work, 0, weathers.size)], so_far = Usage {}, found = List<Load?>()
  for elapsed in 0..weathers.size {
    found.push(next_pass(edit stops, edit so_far, work, elapsed).first()?.share)
  }

  found
}

fn salt(pounds: Int) -> Load? { Load { salt: pounds } }

test "22.7 lb an hour is shared as 23, 23, 23 and 22" {
  expect shares(1000, [snow, snow, dry, snow, snow])
    == [salt(23), salt(23), none, salt(23), salt(22)]
}

test "a visit whose share is 0 still counts" {
  expect shares(20, [dry, snow, snow, snow]) == [none, salt(1), salt(0), salt(1)]
}

test "the salt in brine is shared by the gallons so far" {
  expect shares(100, [frost, frost, snow, frost]) == [
    Load { brine: 2, dissolved: 5 },
    Load { brine: 1, dissolved: 2 },
    salt(3),
    Load { brine: 1, dissolved: 3 },
  ]
}

test "a segment that's cut back has shares of sand" {
  expect shares(100, [frost, dry, snow], stock: 0) == [Load { sand: 10 }, none, Load { sand: 9 }]
}

test "a long storm's shares add up to the route's load" {
  found = shares(1000, List.filled(300, snow))
  expect found.all(share => share == salt(22) or share == salt(23))
  expect found.sum(share => share?.salt else 0) == 6819
}
