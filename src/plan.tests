import ./county { Weather }
import ./forecast { SkyLanes, width }
import ./samples { dry, frost, road, roads_named, roads_of, sample_county, snow }

// Each segment has these weathers in turn, at 28 degrees.
fn storm(segments: Roads, weathers: [Weather]) -> Forecast {
  hours = weathers.map(weather => SkyLanes { air: [280; width], weather: [weather; width] })
  Forecast { first_hour: 0, blocks: List.filled(segments.segments.size.ceil_div(width), hours) }
}

test "a route's load is that of its segments, wherever they're listed" {
  segments = roads_of([
    ("a", "North", road),
    ("b", "South", Segment { ..road, lanes: 3 }),
    ("c", "North", road),
  ])
  plan = make(sample_county(), segments, storm(segments, [frost, snow]), 10_000)
  expect plan.route_loads == Map.of_pairs([
    ("North", Load { salt: 240, brine: 120, dissolved: 276 }),
    ("South", Load { salt: 360, brine: 180, dissolved: 413 }),
  ])
  expect plan.issued == Load { salt: 600, brine: 300, dissolved: 689 }
}

fn road_with(name: Str, traffic: Int) -> (Text, Text, Segment) {
  (name, "North", Segment { ..road, traffic })
}

// Each of these takes 120 pounds.
fn cut_back_with(stock: Stock) -> List<Text> {
  segments = roads_of([
    road_with("first", 500),
    road_with("highway", 9000),
    road_with("second", 500),
    ("bridge", "North", Segment { ..road, traffic: 500, is_bridge: true }),
    road_with("lane", 20),
  ])

  plan = make(sample_county(), segments, storm(segments, [snow]), stock)
  List
    .filled_by(5, s => s)
    .filter(s => plan.stops[s].is_cut_back())
    .map(s => plan.roads.names.text(s))
}

test cut_back_with {
  600 => []
  599 => ["lane"]
  480 => ["lane"]
  479 => ["second", "lane"]
  240 => ["first", "second", "lane"]
  120 => ["first", "second", "bridge", "lane"]
  119 => ["first", "highway", "second", "bridge", "lane"]
  0   => ["first", "highway", "second", "bridge", "lane"]
}

test "a segment that's cut back gets sand in place of both salt and brine" {
  segments = roads_named(["a"])
  plan = make(sample_county(), segments, storm(segments, [dry, frost, snow]), 257)
  expect plan.stops[0].choices.map(choice => (choice.treatment, Int(choice.rate)))
    == [(:idle, 0), (:sand, 500), (:sand, 500)]
  expect (plan.wanted, plan.issued) == (258, Load { sand: 1000 })
}
