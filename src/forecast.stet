// The forecast for every segment and hour, laid out for vector code. These readers take the rows in
// any order. sorted.stet has a quicker one, for the two usual orders.
part proofs/forecast

import csv
import parallel
import ./cells { Cells, is_bare, trimmed }
import ./county { Weather }
import ./records
import ./segments { Roads }
import ./source { Source }
import ./spelling { Written, has_row, is_row, is_weather }
import ./units { Percent, Reading, WrittenDegrees }

// The number of segments in a block. Their 16-bit lanes fill one AVX-512 vector, or two of AVX2's.
pub const width = 32

// Hours since the midnight before the storm, so 25 is 1 a.m. on its second day.
pub type Hour = u16

pub const max_hours = 65_536
pub const hours_per_day = 24

// One segment's forecast for one hour.
pub data Sky { air: Reading, sun: Percent, weather: Weather }

// The same for a block of segments, with one in each lane.
pub data SkyLanes {
  air: [Reading; width] = [0; width],
  sun: [Percent; width] = [0; width],
  weather: [Weather; width] = [0; width],
}

pub fn SkyLanes.at(self, lane: Size) -> Sky {
  require lane < width

  Sky { air: @air[lane], sun: @sun[lane], weather: @weather[lane] }
}

pub fn SkyLanes.set(edit self, lane: Size, sky: Sky) {
  require lane < width

  @air[lane] = sky.air
  @sun[lane] = sky.sun
  @weather[lane] = sky.weather
}

// Segment number s is in lane s % width of block s / width. A block has an item for each hour.
pub data Forecast { first_hour: Hour, blocks: List<List<SkyLanes>> }

pub fn Forecast.of_segment(self, segment: Size) -> List<Sky> {
  require segment / width < @blocks.size

  @blocks[segment / width].map(lanes => lanes.at(segment % width))
}

pub type ForecastError =
  | empty
  | unknown_segment(name: Text, line: Int)
  | unknown_weather(name: Text, line: Int)
  | missing(segment: Text, hour: Int)
  | repeated(segment: Text, hour: Int)
  | clock_hours(segment: Text)

pub ForecastError is Shown {
  fn text(self) -> LogLine {
    match self {
      :empty => "the forecast has no rows"
      :unknown_segment(name, line) => "there's no segment called {name}, on line {line}"
      :unknown_weather(name, line) => "the chart has no weather called {name}, on line {line}"
      :missing(segment, hour) => "segment {segment} has no forecast for hour {hour}"
      :repeated(segment, hour) => "segment {segment} has two forecasts for hour {hour}"
      :clock_hours(segment) => {
        var line: LogLine = "segment {segment} goes from hour 23 back to 0, but hours count from "
        line.add("midnight on the first day, so the next day starts at 24")
        line
      }
    }
  }
}

data WrittenRow { segment: Text, hour: Hour, air: WrittenDegrees, sun: Percent, weather: Text }

WrittenRow is csv.Csv

data Entry { segment: u32, hour: Hour, sky: Sky }

pub const header = "segment,hour,air,sun,weather"

// Reads a forecast whose rows are in any order. Each segment needs exactly one row for every hour
// from the earliest in the file to the latest, and a day that's numbered by the clock is refused.
pub fn read(text: Str, roads: Roads, weathers: [Text]) -> Forecast {
  assemble([decode_entries(text, roads, positions(weathers))], roads)
}

// A quicker `read`, which works on all cores. It returns none unless the columns are in the usual
// order, and every row is valid and has no quotes or padding. So it never has to explain a bad row.
pub fn scan(input: Source, roads: Roads, weathers: [Text]) -> Forecast? {
  assemble(try scan_entries(input, roads, positions(weathers), 1 << 18), roads)
}

// Names are kept as bytes, so that the scanner needn't decode a row to look one up.
pub type Weathers { pub readonly names: List<Text>, pub readonly by_name: Map<List<u8>, Weather> }
  claim every name, weather in @by_name { is_weather(name, weather, @names) }

pub fn positions(names: [Text]) -> Weathers {
  claim result.names == names

  var by_name = Map<List<u8>, Weather>()
  for position, name in names { by_name[copy name.bytes] = Weather(position) }
  Weathers { names, by_name }
}

// Whether every name can be written without quotes.
pub fn can_scan(roads: Roads, weathers: Weathers) -> Bool {
  roads.are_names_bare and weathers.names.all(name => is_bare(name))
}

fn scan_entries(
  input: Source,
  roads: Roads,
  weathers: Weathers,
  piece_bytes: Size,
) -> List<List<Entry>>? {
  if not can_scan(roads, weathers) { return none }

  start = try input.after_header(header)
  input.scan_lines(
    start,
    piece_bytes,
    List<List<Entry>>(),
    lines => scan_rows(lines, roads, weathers),
    (edit pieces, take entries) => pieces.push(entries),
  )
}

simd fn scan_rows(lines: [u8], roads: Roads, weathers: Weathers) -> List<Entry>? {
  claim if result is some(entries) {
    every entry in entries {
      entry.segment < roads.names.size()
        and has_row(lines, roads.names.at(entry.segment), entry.hour, entry.sky, weathers.names)
    }
  }

  var cells = Cells.new(lines), entries = List<Entry>(), segment: Size = 0
  entries.reserve_exact(lines.count(byte => byte == '\n') + 1)
  while not cells.is_at_end() {
    spec from = lines.size - cells.rest.size

    invariant from >= 0 and cells.rest == lines[from..]
    invariant cells.rest == "" or spelling.starts_line(lines, from)

    spec start = lines.size - cells.rest.size
    row = try scan_row(edit cells, weathers)
    proof {
      end = lines.size - cells.rest.size
      spelling.found_row(lines, start, end, row.segment, row.hour, row.sky, weathers.names)
    }

    // A row is often for the same segment as the one above.
    if not roads.names.is_named(segment, row.segment) { segment = try roads.find(row.segment) }
    entries.push(Entry { segment: u32(segment), hour: row.hour, sky: row.sky })
  }

  entries
}

pub data Row { segment: [u8], hour: Hour, sky: Sky }

pub inline fn scan_row(edit cells: Cells, weathers: Weathers) -> Row? {
  claim if result is some(row) {
    size = (old cells.rest).size - cells.rest.size
    size > 0
      and cells.rest == (old cells.rest)[size..]
      and (cells.rest == "" or (old cells.rest)[size - 1] == '\n')
      and is_row((old cells.rest)[..size], row.segment, row.hour, row.sky, weathers.names)
  }

  spec text = cells.rest
  segment = try cells.next()
  hour_cell = try cells.next()
  hour = try Hour.of(try hour_cell.parse_digits(10))
  air_cell = try cells.next()
  air = try Reading.of(try parse_tenths(air_cell))
  sun_cell = try cells.next()
  sun = try Percent.of(try sun_cell.parse_digits(10))
  spec left = cells.rest
  weather_cell = cells.last()
  sky = Sky { air, sun, weather: try weathers.by_name.get(weather_cell) }
  proof {
    ending = left[weather_cell.size..left.size - cells.rest.size]
    row = Written { hour: hour_cell, air: air_cell, sun: sun_cell, weather: weather_cell, ending }
    prove text == row.line(segment) + cells.rest
    prove text[..text.size - cells.rest.size] == row.line(segment)
    spelling.is_a_row(row, segment, hour, sky, weathers.names)
  }

  Row { segment, hour, sky }
}

// Reads a number such as 28 or -3.5, with up to three digits before the point.
inline fn parse_tenths(cell: [u8]) -> Int? {
  claim result is none or result == spelling.tenths_in(cell)

  is_negative = cell.starts_with("-")
  var digits = cell[Int(is_negative)..], tenths = 0
  if digits.size >= 2 and digits[digits.size - 2] == '.' {
    tenths = try digits[digits.size - 1].to_digit(10)
    digits = digits[..digits.size - 2]
  }

  if digits.size > 3 { return none }
  tenths += 10 * try digits.parse_digits(10)
  if is_negative { -tenths } else { tenths }
}

fn decode_entries(text: Str, roads: Roads, weathers: Weathers) -> List<Entry> {
  var entries = List<Entry>()
  records.for_each(text, (row: WrittenRow, line: Int) => {
    segment =
      roads.find(trimmed(row.segment)) else fail ForecastError.unknown_segment(row.segment, line)
    weather = weathers.by_name.get(trimmed(row.weather).bytes)
      else fail ForecastError.unknown_weather(row.weather, line)
    sky = Sky { air: Reading(row.air.units), sun: row.sun, weather }
    entries.push(Entry { segment: u32(segment), hour: row.hour, sky })
  })

  entries
}

// A missing or repeated row is refused before clock hours are, so that check only sees whole
// storms.
fn assemble(pieces: [List<Entry>], roads: Roads) -> Forecast {
  forecast = arrange(pieces, roads)
  if is_in_clock_hours(forecast, pieces) { fail ForecastError.clock_hours(roads.names.text(0)) }
  forecast
}

// Whether the storm is exactly the first day, and the first segment's rows go up to its last hour
// and then on from 0. sorted.stet needs no such check, since it only takes hours that keep going
// up.
fn is_in_clock_hours(forecast: Forecast, pieces: [List<Entry>]) -> Bool {
  if forecast.first_hour != 0 or forecast.blocks[0].size != hours_per_day { return false }

  rows = pieces.flat_map(entries => entries.filter(entry => entry.segment == 0))
  start = Int(rows[0].hour)
  by_the_clock = List.filled_by(hours_per_day, i => (start + i) % hours_per_day)
  start != 0 and rows.map(row => Int(row.hour)) == by_the_clock
}

spec fn Forecast.has(self, entry: Entry) -> Bool {
  block = @blocks.get(entry.segment / width) else return false
  block.get(entry.hour - @first_hour) is some(lanes)
    and lanes.at(entry.segment % width) == entry.sky
}

// Whether each of `count` segments has an entry in each of these hours.
spec fn fill(entries: [Entry], count: Int, first_hour: Int, hours: Int) -> Bool {
  every segment in 0..count {
    every hour in first_hour..first_hour + hours {
      any entry in entries { entry.segment == segment and entry.hour == hour }
    }
  }
}

// Whether no two are for the same segment and hour.
spec fn are_apart(entries: [Entry]) -> Bool {
  every j in 0..entries.size {
    every i in 0..j {
      entries[i].segment != entries[j].segment or entries[i].hour != entries[j].hour
    }
  }
}

// Puts each entry in its place, and fails if any is missing or repeated.
fn arrange(pieces: [List<Entry>], roads: Roads) -> Forecast {
  spec all = pieces.flat_map(piece => piece)

  // Every entry goes to its own segment and hour, and there's one for each of those.
  claim if succeeds {
    are_apart(all) and every entry in all { result.has(entry) }
  }

  claim if succeeds and (every entry in all { entry.segment < roads.segments.size }) {
    every block in result.blocks {
      fill(all, roads.segments.size, result.first_hour, block.size)
    }
  }

  var earliest = Hour.max_value(), latest: Hour = 0
  for entries in pieces {
    for entry in entries {
      (earliest, latest) = (min(earliest, entry.hour), max(latest, entry.hour))
    }
  }

  count = pieces.sum(entries => Int(entries.size))
  if count == 0 { fail ForecastError.empty }
  hours = Int(latest) - earliest + 1

  // This comes first, so that a mistyped hour can't make the blocks larger than the file warrants.
  if count < roads.segments.size * hours { fail find_gap(pieces.flatten(), roads, earliest, hours) }

  block_count = roads.segments.size.ceil_div(width)
  var blocks = parallel.filled_by(block_count, _ => List.filled(hours, SkyLanes {}))
  var is_filled = List.filled(block_count * hours, [false; width])
  for piece, entries in pieces {
    spec earlier = pieces[..piece].flat_map(each => each)

    invariant are_placed(earlier, blocks, is_filled, earliest, hours)

    for done, entry in entries {
      invariant are_placed(earlier + entries[..done], blocks, is_filled, earliest, hours)

      (block, lane) = (Int(entry.segment) / width, Int(entry.segment) % width)
      elapsed = Int(entry.hour) - earliest
      if replace(edit is_filled[block * hours + elapsed][lane], true) {
        fail ForecastError.repeated(roads.names.text(entry.segment), entry.hour)
      }

      blocks[block][elapsed].set(lane, entry.sky)
    }
  }

  prove count == all.size and hours > 0
  proof if every entry in all { entry.segment < roads.segments.size } {
    enough_fill(all, roads.segments.size, earliest, hours)
  }

  Forecast { first_hour: earliest, blocks }
}

fn find_gap(entries: [Entry], roads: Roads, first_hour: Int, hours: Int) -> ForecastError {
  present = Set.of(entries.map(entry => (Int(entry.segment), Int(entry.hour))))
  for number in 0..roads.segments.size {
    for hour in first_hour..first_hour + hours {
      if not present.has((number, hour)) { return :missing(roads.names.text(number), hour) }
    }
  }

  panic("with fewer rows than places, a place is empty")
}
