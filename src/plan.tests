import ./samples { dry, frost, plan_for, road, roads_named, roads_of, snow }
import ./segments { Segment, longest_leg }

test "a route's load is that of its segments, wherever they're listed" {
  segments = roads_of([
    ("a", "North", road),
    ("b", "South", Segment { ..road, lanes: 3 }),
    ("c", "North", road),
  ])
  plan = plan_for(segments, [frost, snow], 10_000)
  expect plan.work.roads.routes == ["North", "South"]
  expect plan.route_loads == [
    Load { salt: 240, brine: 120, dissolved: 276 },
    Load { salt: 360, brine: 180, dissolved: 413 },
  ]
  expect plan.issued == Load { salt: 600, brine: 300, dissolved: 689 }
}

test "so is that of a route that's too long for one leg" {
  count = longest_leg + 1
  plan = plan_for(roads_named(List.filled_by(count, s => "s{s}")), [snow], 1_000_000)
  expect plan.work.roads.legs.size == 2 and plan.route_loads == [Load { salt: 120 * count }]
}

fn road_with(name: Str, traffic: Int) -> (Text, Text, Segment) {
  (name, "North", Segment { ..road, traffic })
}

// Each of these takes 120 pounds.
fn cut_back_with(stock: Stock) -> List<Text> {
  segments = roads_of([
    road_with("first", 500),
    road_with("highway", 9000),
    road_with("second", 500),
    ("bridge", "North", Segment { ..road, traffic: 500, is_bridge: true }),
    road_with("lane", 20),
  ])

  plan = plan_for(segments, [snow], stock)
  List
    .filled_by(5, s => s)
    .filter(s => plan.work.is_cut_back(s))
    .map(s => plan.work.roads.names.text(s))
}

test cut_back_with {
  600 => []
  599 => ["lane"]
  480 => ["lane"]
  479 => ["second", "lane"]
  240 => ["first", "second", "lane"]
  120 => ["first", "second", "bridge", "lane"]
  119 => ["first", "highway", "second", "bridge", "lane"]
  0   => ["first", "highway", "second", "bridge", "lane"]
}

test "a segment that's cut back gets sand in place of both salt and brine" {
  segments = roads_named(["a"])
  plan = plan_for(segments, [dry, frost, snow], 257)
  runs = plan.work.schedule.of_segment(0).list()
  expect runs.map(run => Int(run.hours)) == [1, 1, 1]
  expect runs
      .map(run => plan.work.items(0)[run.orders].orders)
      .map(orders => (orders.treatment, Int(orders.rate)))
    == [(:idle, 0), (:sand, 500), (:sand, 500)]
  expect (plan.wanted, plan.issued) == (258, Load { sand: 1000 })
}
