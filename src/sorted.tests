import random
import ./storms { Layout, Storm }

fn any_layout() -> Layout { each(Layout.by_segment, Layout.by_hour) }

// This cuts even a small storm into several jobs and tiles.
fn in_jobs(jobs: Size, tile_blocks: Size = 1) -> Tuning {
  Tuning { jobs_by_segment: jobs, jobs_by_hour: jobs, tile_blocks, fewest_by_hour: 0 }
}

fn read_in_full(text: Str, county: County, roads: Roads) -> Schedule {
  Schedule.of(county, roads.segments, forecast.read(text, roads, county.weathers))
}

// A block's spare lanes may differ.
fn expect_same(a: Schedule, b: Schedule, roads: Roads) {
  expect a.first_hour == b.first_hour
  for s in 0..roads.segments.size { expect a.of_segment(s).list() == b.of_segment(s).list() }
}

test "it reads any sorted forecast itself, on any number of cores" (seed: u32, jobs: u8) {
  set_time_limit(120s)
  var rng = random.new(seed)
  storm =
    storms.generate(edit rng, 1 + rng.below(70), 1 + rng.below(if seed % 8 == 0 { 20 } else { 4 }))
  roads = segments.read(storm.segments_file())
  var text = storm.forecast_file(any_layout())
  if rng.below(3) == 0 { _ = text.pop() }
  if rng.below(3) == 0 { text = "\u{feff}" + text.replace("\n", "\r\n") }

  schedule = scan(:text(text), storm.county, roads, in_jobs(1 + jobs % 6, 1 + rng.below(3)))
    else panic("it gave up")
  expect_same(schedule, read_in_full(text, storm.county, roads), roads)
}

// What a row means is proved of the quick readers, but only a test can ask the CSV library.
test "whatever a quick reader accepts of a damaged forecast, the library reads alike" (seed: u32) {
  set_time_limit(120s)
  var rng = random.new(seed)
  storm = storms.generate(edit rng, width + rng.below(4), 2)
  (county, roads) = (storm.county, segments.read(storm.segments_file()))
  whole = storm.forecast_file(any_layout())
  for _ in 0..8 {
    text = storms.damaged(edit rng, whole)
    if scan(:text(text), county, roads, in_jobs(2)) is some(schedule) {
      expect_same(schedule, read_in_full(text, county, roads), roads)
    }

    // This reader may refuse a gap or a repeat itself, and then has to give the same reason.
    scanned = forecast.scan(:text(text), roads, county.weathers) catch forecast.ForecastError(e) {
      expect refusal(text, county, roads) == "{e}"
      continue
    }

    if scanned is some(skies) { expect skies == forecast.read(text, roads, county.weathers) }
  }
}

fn refusal(text: Str, county: County, roads: Roads) -> Text? {
  _ = forecast.read(text, roads, county.weathers) catch e { return "{e}" }
  none
}

// Three blocks, whose rows are all for the vector code.
fn small_storm(stem: Str) -> Storm {
  var rng = random.new(1)
  var storm = storms.generate(edit rng, 3 * width, 2)
  for number, edit road in storm.roads {
    road.name = "{stem}{number}"
    road.skies.fill(forecast.Sky { air: 200, sun: 5, weather: 1 })
  }

  storm
}

test "a row that's missing, repeated or out of place is noticed, wherever it is" {
  storm = small_storm("s")
  roads = segments.read(storm.segments_file())
  rows = storm.forecast_file(any_layout()).lines().map(line => "{line}\n")
  mistake = each("missing", "repeated", "overwritten", "swapped")
  for at in 1..rows.size {
    other = if at == 1 { 2 } else { at - 1 }
    var changed = copy rows
    match mistake {
      "missing" => changed.remove(at)
      "repeated" => changed.insert(at, rows[at])
      "overwritten" => changed[at] = rows[other]
      else => changed.swap(at, other)
    }

    expect scan(:text(changed.join("")), storm.county, roads, in_jobs(3)) is none
  }
}

test "so is a change to any byte of a name, however long" {
  stem = "x".repeat(each(1, 29, 30, 31, 60))
  storm = small_storm(stem)
  roads = segments.read(storm.segments_file())
  text = storm.forecast_file(any_layout())
  expect scan(:text(text), storm.county, roads, in_jobs(1)) is not none

  start = text.find_last_bytes("{stem}20,") else panic("it has that segment")
  for at in start..start + stem.size + 3 {
    expect scan(:text(text[..at] + "y" + text[at + 1..]), storm.county, roads, in_jobs(1)) is none
  }
}

test "a name that's too long for a label is left to the other readers" {
  (size, is_read) = each((252, true), (253, false))
  storm = small_storm("x".repeat(size))
  roads = segments.read(storm.segments_file())
  expect (scan(:text(storm.forecast_file(any_layout())), storm.county, roads, in_jobs(1))
      is not none)
    == is_read
}
