import ./county { Weather }
import ./forecast { SkyLanes, width }
import ./samples { frost, road, sample_county, snow }

// Each segment has these weathers in turn, at 28 degrees.
fn storm(segments: [Segment], weathers: [Weather]) -> Forecast {
  hours = weathers.map(weather => SkyLanes { air: [280; width], weather: [weather; width] })
  Forecast { first_hour: 0, blocks: List.filled(segments.size.ceil_div(width), hours) }
}

test "a route's load is that of its segments, wherever they're listed" {
  segments = [road("a"), Segment { ..road("b"), route: "South", lanes: 3 }, road("c")]
  plan = make(sample_county(), segments, storm(segments, [frost, snow]))
  expect plan.route_loads == Map.of_pairs([
    ("North", Load { salt: 240, brine: 120, dissolved: 276 }),
    ("South", Load { salt: 360, brine: 180, dissolved: 413 }),
  ])
  expect plan.issued == Load { salt: 600, brine: 300, dissolved: 689 }
}
