import random
import ./forecast
import ./model
import ./samples
import ./schedule { Schedule }
import ./storms

test clock {
  0  => "00:00"
  23 => "23:00"
  24 => "00:00+1"
  49 => "01:00+2"
}

fn written(write: fn(edit Pen)) -> Text {
  var out = Pen {}
  out.make_room(1000)
  write(edit out)
  out.written().utf8_lossy()
}

fn amounts_text(load: Load) -> Text { written((edit out) => amounts(edit out, load)) }

test amounts_text {
  Load {}                                => "nothing"
  Load { brine: 5, dissolved: 12 }       => "5 gal brine"
  Load { salt: 1200, brine: 5, sand: 7 } => "1,200 lb salt, 5 gal brine, 7 lb sand"
}

test "a line covers the hours with the same treatment, rate and reason" {
  salt = Run { hours: 1, low: 4, high: 4, treatment: :salt, rate: 120, reason: :chart }
  runs: List<Run> = [
    salt,
    Run { ..salt, low: -5, high: -5 },
    Run { ..salt, reason: :streamside },
    Run { ..salt, rate: 90, reason: :streamside },
    Run { ..salt, treatment: :plow, rate: 0 },
  ]

  lines = written((edit out) => {
    out.add("a")
    heading(edit out, samples.road, Load { salt: 450 })
    run_lines(edit out, clocks(22, 5), runs.size, i => runs[i])
  })

  expect lines.lines() == [
    "a (5,280 ft, 1 lane): 450 lb salt",
    "  22:00    00:00+1  -0.5 to 0.4     salt 120 lb",
    "  00:00+1  01:00+1  0.4             salt 120 lb (streamside limit)",
    "  01:00+1  02:00+1  0.4             salt 90 lb (streamside limit)",
    "  02:00+1  03:00+1  0.4             plow",
  ]
}

test "the sheets are the same, however they're cut into pieces" (seed: u32, lines: u8) {
  var rng = random.new(seed), printed = List<u8>()
  storm = storms.generate(edit rng, 1 + rng.below(30), 1 + rng.below(5))
  roads = segments.read(storm.segments_file())
  skies = forecast.read(storm.forecast_file(:by_hour), roads, storm.county.weathers)
  stock = model.wanted(storm) / 2
  made = plan.make(storm.county, roads, Schedule.of(storm.county, roads.segments, skies), stock)

  route_sheets(made, piece => printed.extend(piece), lines % 16)
  expect printed.utf8_lossy() + truck_loads(made) == model.printed_plan(storm, stock)
}
