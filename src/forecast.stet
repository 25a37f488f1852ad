// The forecast for every segment and hour, laid out for vector code.
import csv
import ./county { Weather }
import ./segments { Segment }
import ./units { Degrees, Percent, Reading }

// The number of segments in a block. Sixteen 16-bit lanes fill an AVX2 vector.
pub const width = 16

// Hours since the midnight before the storm, so 25 is 1 a.m. on its second day.
pub type Hour = u16

// One segment's forecast for one hour.
pub data Sky { air: Reading, sun: Percent, weather: Weather }

// The same for a block of segments, with one in each lane.
pub data SkyLanes {
  air: [Reading; width] = [0; width],
  sun: [Percent; width] = [0; width],
  weather: [Weather; width] = [0; width],
}

pub fn SkyLanes.at(self, lane: Size) -> Sky {
  require lane < width

  Sky { air: @air[lane], sun: @sun[lane], weather: @weather[lane] }
}

fn SkyLanes.set(edit self, lane: Size, sky: Sky) {
  require lane < width

  @air[lane] = sky.air
  @sun[lane] = sky.sun
  @weather[lane] = sky.weather
}

// Segment number s is in lane s % width of block s / width. A block has an item for each hour.
pub data Forecast { first_hour: Hour, blocks: List<List<SkyLanes>> }

pub fn Forecast.of_segment(self, segment: Size) -> List<Sky> {
  require segment / width < @blocks.size

  @blocks[segment / width].map(lanes => lanes.at(segment % width))
}

pub type ForecastError =
  | empty
  | unknown_segment(name: Text, line: Int)
  | unknown_weather(name: Text, line: Int)
  | missing(segment: Text, hour: Int)
  | repeated(segment: Text, hour: Int)

pub ForecastError is Shown {
  fn text(self) -> LogLine {
    match self {
      :empty => "the forecast has no rows"
      :unknown_segment(name, line) => "there's no segment called {name}, on line {line}"
      :unknown_weather(name, line) => "the chart has no weather called {name}, on line {line}"
      :missing(segment, hour) => "segment {segment} has no forecast for hour {hour}"
      :repeated(segment, hour) => "segment {segment} has two forecasts for hour {hour}"
    }
  }
}

type WrittenAir = Degrees where -100 <= it <= 150

data WrittenRow { segment: Text, hour: Hour, air: WrittenAir, sun: Percent, weather: Text }

WrittenRow is csv.Csv

data Entry { segment: Size, hour: Hour, sky: Sky }

// Reads a forecast whose rows are in any order. Each segment needs exactly one row for every hour
// from the earliest in the file to the latest.
pub fn read(text: Str, segments: [Segment], weathers: [Text]) -> Forecast {
  entries = read_entries(text, positions(segments.map(s => s.name)), positions(weathers))
  arrange(entries, segments)
}

fn positions(names: [Text]) -> Map<Text, Size> {
  var found = Map<Text, Size>()
  for position, name in names { found[name] = position }
  found
}

// Reading takes most of a run's time, so the usual kind of file has a scanner of its own.
fn read_entries(text: Str, segments: Map<Text, Size>, weathers: Map<Text, Size>) -> List<Entry> {
  tested claim same as decode_entries

  scan_entries(text, segments, weathers) else decode_entries(text, segments, weathers)
}

// Returns none unless the columns are in the usual order, and every row is valid and has no quotes
// or padding. So it never has to explain a mistake.
fn scan_entries(text: Str, segments: Map<Text, Size>, weathers: Map<Text, Size>) -> List<Entry>? {
  if not (segments.all((name, _) => is_bare(name)) and weathers.all((name, _) => is_bare(name))) {
    return none
  }

  var rest = text.trim_prefix("\u{feff}"), entries = List<Entry>()
  if next_line(edit rest) != "segment,hour,air,sun,weather" { return none }

  var segment = Recent {}, weather = Recent {}
  while not rest.is_empty() {
    name = try next_cell(edit rest)
    hour = try Hour.of(try (try next_cell(edit rest)).parse_digits(10))
    air = try Reading.of(try parse_tenths(try next_cell(edit rest)))
    sun = try Percent.of(try (try next_cell(edit rest)).parse_digits(10))
    kind = try Weather.of(try weather.find(next_line(edit rest), weathers))
    entries.push(Entry {
      segment: try segment.find(name, segments),
      hour,
      sky: Sky { air, sun, weather: kind },
    })
  }

  entries
}

const needs_quotes = ascii_set(",\"\r\n")

// Whether a cell that's spelled just like this name is read as this name.
fn is_bare(name: Str) -> Bool {
  not name.is_empty() and name == name.trim() and name.find_in(needs_quotes) is none
}

inline fn next_cell(edit rest: Str) -> Str? {
  (cell, after) = rest.cut(',')
  rest = try after
  cell
}

inline fn next_line(edit rest: Str) -> Str {
  (line, after) = rest.cut('\n')
  rest = after else ""
  if after is none { line } else { line.trim_suffix("\r") }
}

// Reads a number such as 28 or -3.5, with up to three digits before the point.
inline fn parse_tenths(cell: [u8]) -> Int? {
  is_negative = cell.starts_with("-")
  var digits = cell[Int(is_negative)..], tenths = 0
  if digits.size >= 2 and digits[digits.size - 2] == '.' {
    tenths = try digits[digits.size - 1].to_digit(10)
    digits = digits[..digits.size - 2]
  }

  if digits.size > 3 { return none }
  tenths += 10 * try digits.parse_digits(10)
  if is_negative { -tenths } else { tenths }
}

// The last name that was looked up, since a row usually repeats the one above.
type Recent { name: Text = "", position: Size? = none }

inline fn Recent.find(edit self, name: Str, positions: Map<Text, Size>) -> Size? {
  if name != @name {
    @name.clear()
    @name.add(name)
    @position = positions.get(name)
  }

  @position
}

fn decode_entries(text: Str, segments: Map<Text, Size>, weathers: Map<Text, Size>) -> List<Entry> {
  var rows = csv.named_reader(text, ','), entries = List<Entry>()
  while rows.next() {
    if rows.row.all(cell => cell.is_blank()) { continue }

    row = rows.decode<WrittenRow>(csv.RecordOptions { trim_cells: true })
    segment =
      segments.get(row.segment) else fail ForecastError.unknown_segment(row.segment, rows.line)
    weather =
      weathers.get(row.weather) else fail ForecastError.unknown_weather(row.weather, rows.line)
    sky = Sky { air: Reading(row.air.units), sun: row.sun, weather: Weather(weather) }
    entries.push(Entry { segment, hour: row.hour, sky })
  }

  entries
}

fn arrange(entries: [Entry], segments: [Segment]) -> Forecast {
  earliest = entries.min_by(entry => entry.hour) else fail ForecastError.empty
  latest = entries.max_by(entry => entry.hour) else fail ForecastError.empty
  hours = Int(latest.hour) - earliest.hour + 1

  // This comes first, so that a mistyped hour can't make the blocks larger than the file warrants.
  if entries.size < segments.size * hours { fail find_gap(entries, segments, earliest.hour, hours) }

  var blocks = List.filled(segments.size.ceil_div(width), List.filled(hours, SkyLanes {}))
  var is_filled = List.filled(segments.size * hours, false)
  for entry in entries {
    step = Int(entry.hour) - earliest.hour
    if replace(edit is_filled[entry.segment * hours + step], true) {
      fail ForecastError.repeated(segments[entry.segment].name, entry.hour)
    }

    blocks[entry.segment / width][step].set(entry.segment % width, entry.sky)
  }

  Forecast { first_hour: earliest.hour, blocks }
}

fn find_gap(entries: [Entry], segments: [Segment], first_hour: Int, hours: Int) -> ForecastError {
  present = Set.of(entries.map(entry => (Int(entry.segment), Int(entry.hour))))
  for number, segment in segments {
    for hour in first_hour..first_hour + hours {
      if not present.has((number, hour)) { return :missing(segment.name, hour) }
    }
  }

  panic("with fewer rows than places, a place is empty")
}
