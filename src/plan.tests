import ./county { Band, any_temperature }
import ./forecast { Forecast, SkyLanes, max_hours, width }
import ./samples { dry, frost, plan_for, road, roads_named, roads_of, sample_county, snow }
import ./segments { Segment, longest_leg }

test "a route's load is for all that its segments spread, wherever they're listed" {
  segments = roads_of([
    ("a", "North", road),
    ("b", "South", Segment { ..road, lanes: 3 }),
    ("c", "North", road),
  ])
  plan = plan_for(segments, [frost, snow], 10_000)
  expect plan.work.roads.routes == ["North", "South"]
  expect plan.route_loads == [
    Load { salt: 240, brine: 120, dissolved: 275 },
    Load { salt: 360, brine: 180, dissolved: 413 },
  ]
  expect plan.issued == Load { salt: 600, brine: 300, dissolved: 688 }
}

test "a route that's too long for one leg still has one load" {
  count = longest_leg + 1
  plan = plan_for(roads_named(List.filled_by(count, s => "s{s}")), [snow], 1_000_000)
  expect plan.work.roads.legs.size == 2 and plan.route_loads == [Load { salt: 120 * count }]
}

test "a route is rounded once, even if it has several legs" {
  foot = Segment { ..road, feet: 1 }
  rows = List.filled_by(longest_leg + 1, s => ("s{s}", Text("North"), foot))
  plan = plan_for(roads_of(rows + [("other", "South", foot), ("last", "North", foot)]), [snow], 99)
  expect plan.route_loads == [Load { salt: 94 }, Load { salt: 1 }]
}

test "a route's rates times its lane-feet may pass 64 bits" {
  county = County {
    ..sample_county(),
    chart: [Band { weather: dry, from: any_temperature, treatment: :salt, rate: 10_000 }],
  }

  widest = Segment { ..road, feet: 1_000_000, lanes: 100 }
  roads = roads_of(List.filled_by(5 * width, s => ("s{s}", Text("North"), widest)))
  hours = List.filled(max_hours, SkyLanes { air: [280; width] })
  schedule =
    Schedule.of(county, roads.segments, Forecast { first_hour: 0, blocks: List.filled(5, hours) })
  plan = make(county, roads, schedule, 1_985_939_393_939_393)
  expect (plan.wanted, plan.sanded) == (1_985_939_393_939_394, 1)
  expect plan.issued == Load { salt: 1_973_527_272_727_273, sand: 620_606_060_607 }
}

fn road_with(name: Str, traffic: Int) -> (Text, Text, Segment) {
  (name, "North", Segment { ..road, traffic })
}

// Each of these takes 120 pounds.
fn cut_back_with(stock: Stock) -> List<Text> {
  segments = roads_of([
    road_with("first", 500),
    road_with("highway", 9000),
    road_with("second", 500),
    ("bridge", "North", Segment { ..road, traffic: 500, is_bridge: true }),
    road_with("lane", 20),
  ])

  plan = plan_for(segments, [snow], stock)
  List
    .filled_by(5, s => s)
    .filter(s => plan.work.is_cut_back(s))
    .map(s => plan.work.roads.names.text(s))
}

test cut_back_with {
  600 => []
  599 => ["lane"]
  480 => ["lane"]
  479 => ["second", "lane"]
  240 => ["first", "second", "lane"]
  120 => ["first", "second", "bridge", "lane"]
  119 => ["first", "highway", "second", "bridge", "lane"]
  0   => ["first", "highway", "second", "bridge", "lane"]
}

test "a segment that's cut back gets sand in place of both salt and brine" {
  segments = roads_named(["a"])
  plan = plan_for(segments, [dry, frost, snow], 257)
  runs = plan.work.schedule.of_segment(0).list()
  expect runs.map(run => Int(run.hours)) == [1, 1, 1]
  expect runs
      .map(run => plan.work.items(0)[run.orders].orders)
      .map(orders => (orders.treatment, Int(orders.rate)))
    == [(:idle, 0), (:sand, 500), (:sand, 500)]
  expect (plan.wanted, plan.issued) == (258, Load { sand: 1000 })
}
