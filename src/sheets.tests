import random
import ./county { County, Weather }
import ./forecast { SkyLanes, width }
import ./menu { Menu }
import ./model
import ./samples { frost, snow }
import ./schedule { Block, Schedule }
import ./storms
import ./truck_loads
import ./units { Reading }

fn written(write: fn(edit Pen)) -> Text {
  var out = Pen {}
  out.make_room(1000)
  write(edit out)
  out.written().utf8_lossy()
}

// The lines for a streamside segment, in a storm with these temperatures and weathers.
fn lines_for(hours: [(Reading, Weather)], is_cut_back: Bool) -> List<Text> {
  county = County { ..samples.sample_county(), salt_cutoff: -500 }
  menu = Menu.of(county)
  skies = hours.map(((air, weather)) => SkyLanes { air: [air; width], weather: [weather; width] })
  block = Block.of(county, menu, [Segment { ..samples.road, is_streamside: true }], skies)
  text = written((edit out) => {
    run_lines(
      edit out,
      Columns.of(menu, 22, hours.size),
      menu.as_issued(is_cut_back),
      block.of_lane(0),
    )
  })

  text.lines().map(line => Text(line))
}

test "a line covers the hours with the same treatment, rate and reason" {
  hours: List<(Reading, Weather)> = [(4, snow), (-14, snow), (505, snow), (250, frost), (390, snow)]
  expect lines_for(hours, false) == [
    "  22:00    00:00+1  -0.5 to 0.4     salt 120 lb (streamside limit)",
    "  00:00+1  01:00+1  25.0            salt 120 lb",
    "  01:00+1  02:00+1  25.0            brine 52 gal (streamside limit)",
    "  02:00+1  03:00+1  32.0            plow",
  ]

  expect lines_for(hours, true) == [
    "  22:00    02:00+1  -0.5 to 25.0    sand 500 lb (shed is short)",
    "  02:00+1  03:00+1  32.0            plow",
  ]
}

test "a heading has the segment's size and its load" {
  expect written((edit out) => heading(edit out, samples.road, Load { salt: 450 }))
    == " (5,280 ft, 1 lane): 450 lb salt\n"
}

test "the sheets are the same, however they're cut into pieces" (seed: u32, lines: u8) {
  var rng = random.new(seed), printed = List<u8>()
  storm = storms.generate(edit rng, 1 + rng.below(30), 1 + rng.below(5))
  roads = segments.read(storm.segments_file())
  skies = forecast.read(storm.forecast_file(:by_hour), roads, storm.county.weathers)
  stock = model.wanted(storm) / 2
  made = plan.make(storm.county, roads, Schedule.of(storm.county, roads.segments, skies), stock)

  route_sheets(made, piece => printed.extend(piece), lines % 16)
  expect printed.utf8_lossy() + truck_loads.text(made) == model.printed_plan(storm, stock)
}
