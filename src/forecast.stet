// The forecast for every segment and hour, laid out for vector code.
import csv
import ./county { Weather }
import ./segments { Segment }
import ./units { Degrees, Percent, Reading }

// The number of segments in a block. Sixteen 16-bit lanes fill an AVX2 vector.
pub const width = 16

// Hours since the midnight before the storm, so 25 is 1 a.m. on its second day.
pub type Hour = u16

// One segment's forecast for one hour.
pub data Sky { air: Reading, sun: Percent, weather: Weather }

// The same for a block of segments, with one in each lane.
pub data SkyLanes {
  air: [Reading; width] = [0; width],
  sun: [Percent; width] = [0; width],
  weather: [Weather; width] = [0; width],
}

pub fn SkyLanes.at(self, lane: Size) -> Sky {
  require lane < width

  Sky { air: @air[lane], sun: @sun[lane], weather: @weather[lane] }
}

fn SkyLanes.set(edit self, lane: Size, sky: Sky) {
  require lane < width

  @air[lane] = sky.air
  @sun[lane] = sky.sun
  @weather[lane] = sky.weather
}

// Segment number s is in lane s % width of block s / width. A block has an item for each hour.
pub data Forecast { first_hour: Hour, blocks: List<List<SkyLanes>> }

pub fn Forecast.of_segment(self, segment: Size) -> List<Sky> {
  require segment / width < @blocks.size

  @blocks[segment / width].map(lanes => lanes.at(segment % width))
}

pub type ForecastError =
  | empty
  | unknown_segment(name: Text, line: Int)
  | unknown_weather(name: Text, line: Int)
  | missing(segment: Text, hour: Int)
  | repeated(segment: Text, hour: Int)

pub ForecastError is Shown {
  fn text(self) -> LogLine {
    match self {
      :empty => "the forecast has no rows"
      :unknown_segment(name, line) => "there's no segment called {name}, on line {line}"
      :unknown_weather(name, line) => "the chart has no weather called {name}, on line {line}"
      :missing(segment, hour) => "segment {segment} has no forecast for hour {hour}"
      :repeated(segment, hour) => "segment {segment} has two forecasts for hour {hour}"
    }
  }
}

type WrittenAir = Degrees where -100 <= it <= 150

data WrittenRow { segment: Text, hour: Hour, air: WrittenAir, sun: Percent, weather: Text }

WrittenRow is csv.Csv

data Entry { segment: Size, hour: Hour, sky: Sky }

// Reads a forecast whose rows are in any order. Each segment needs exactly one row for every hour
// from the earliest in the file to the latest.
pub fn read(text: Str, segments: [Segment], weathers: [Text]) -> Forecast {
  entries = read_entries(text, positions(segments.map(s => s.name)), positions(weathers))
  arrange(entries, segments)
}

fn positions(names: [Text]) -> Map<Text, Size> {
  var found = Map<Text, Size>()
  for position, name in names { found[name] = position }
  found
}

fn read_entries(text: Str, segments: Map<Text, Size>, weathers: Map<Text, Size>) -> List<Entry> {
  var rows = csv.named_reader(text, ','), entries = List<Entry>()
  while rows.next() {
    if rows.row.all(cell => cell.is_blank()) { continue }

    row = rows.decode<WrittenRow>(csv.RecordOptions { trim_cells: true })
    segment =
      segments.get(row.segment) else fail ForecastError.unknown_segment(row.segment, rows.line)
    weather =
      weathers.get(row.weather) else fail ForecastError.unknown_weather(row.weather, rows.line)
    sky = Sky { air: Reading(row.air.units), sun: row.sun, weather: Weather(weather) }
    entries.push(Entry { segment, hour: row.hour, sky })
  }

  entries
}

fn arrange(entries: [Entry], segments: [Segment]) -> Forecast {
  earliest = entries.min_by(entry => entry.hour) else fail ForecastError.empty
  latest = entries.max_by(entry => entry.hour) else fail ForecastError.empty
  hours = Int(latest.hour) - earliest.hour + 1

  // This comes first, so that a mistyped hour can't make the blocks larger than the file warrants.
  if entries.size < segments.size * hours { fail find_gap(entries, segments, earliest.hour, hours) }

  var blocks = List.filled(segments.size.ceil_div(width), List.filled(hours, SkyLanes {}))
  var is_filled = List.filled(segments.size * hours, false)
  for entry in entries {
    step = Int(entry.hour) - earliest.hour
    if replace(edit is_filled[entry.segment * hours + step], true) {
      fail ForecastError.repeated(segments[entry.segment].name, entry.hour)
    }

    blocks[entry.segment / width][step].set(entry.segment % width, entry.sky)
  }

  Forecast { first_hour: earliest.hour, blocks }
}

fn find_gap(entries: [Entry], segments: [Segment], first_hour: Int, hours: Int) -> ForecastError {
  present = Set.of(entries.map(entry => (Int(entry.segment), Int(entry.hour))))
  for number, segment in segments {
    for hour in first_hour..first_hour + hours {
      if not present.has((number, hour)) { return :missing(segment.name, hour) }
    }
  }

  panic("with fewer rows than places, a place is empty")
}
