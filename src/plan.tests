import ./county { Weather }
import ./forecast { SkyLanes, width }
import ./samples { dry, frost, road, sample_county, snow }

// Each segment has these weathers in turn, at 28 degrees.
fn storm(segments: [Segment], weathers: [Weather]) -> Forecast {
  hours = weathers.map(weather => SkyLanes { air: [280; width], weather: [weather; width] })
  Forecast { first_hour: 0, blocks: List.filled(segments.size.ceil_div(width), hours) }
}

test "a route's load is that of its segments, wherever they're listed" {
  segments = [road("a"), Segment { ..road("b"), route: "South", lanes: 3 }, road("c")]
  plan = make(sample_county(), segments, storm(segments, [frost, snow]), 10_000)
  expect plan.route_loads == Map.of_pairs([
    ("North", Load { salt: 240, brine: 120, dissolved: 276 }),
    ("South", Load { salt: 360, brine: 180, dissolved: 413 }),
  ])
  expect plan.issued == Load { salt: 600, brine: 300, dissolved: 689 }
}

fn road_with(name: Str, traffic: Int) -> Segment { Segment { ..road(name), traffic } }

// Each of these takes 120 pounds.
fn cut_back_with(stock: Stock) -> List<Text> {
  segments = [
    road_with("first", 500),
    road_with("highway", 9000),
    road_with("second", 500),
    Segment { ..road_with("bridge", 500), is_bridge: true },
    road_with("lane", 20),
  ]

  plan = make(sample_county(), segments, storm(segments, [snow]), stock)
  plan.stops.filter(stop => stop.is_cut_back()).map(stop => Text(stop.segment.name))
}

test cut_back_with {
  600 => []
  599 => ["lane"]
  480 => ["lane"]
  479 => ["second", "lane"]
  240 => ["first", "second", "lane"]
  120 => ["first", "second", "bridge", "lane"]
  119 => ["first", "highway", "second", "bridge", "lane"]
  0   => ["first", "highway", "second", "bridge", "lane"]
}

test "a segment that's cut back gets sand in place of both salt and brine" {
  segments = [road("a")]
  plan = make(sample_county(), segments, storm(segments, [dry, frost, snow]), 257)
  expect plan.stops[0].choices.map(choice => (choice.treatment, Int(choice.rate)))
    == [(:idle, 0), (:sand, 500), (:sand, 500)]
  expect (plan.wanted, plan.issued) == (258, Load { sand: 1000 })
}
