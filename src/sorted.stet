// Makes the schedule straight from a forecast that's sorted, either segment by segment or hour by
// hour, with the segments in the same order as in their own file. Each core finds the rows for some
// of the segments, and keeps only their runs, so the forecast is never held in memory.
part proofs/sorted

import cores
import ./cells { Cells }
import ./county { County }
import ./forecast { Hour, SkyLanes, Weathers, width }
import ./lines { Lines, is_between_lines }
import ./menu { Menu }
import ./names { Names }
import ./rows { Format, Labels }
import ./schedule { Block, Schedule, are_blocks_for }
import ./segments { Roads }
import ./source { Source }
import ./spelling { has_row }

// A row's place, by the names in it, and where it starts.
data Landmark { at: Size, segment: Size, hour: Hour }

// What the forecast's first and last rows suggest about it. Every row is checked as it's read.
type Shape { start: Size, first_hour: Hour, hours: Size, segments: Size, is_by_hour: Bool }

// The blocks that a job made, and the bytes that it read them from. By hour there's a span for each
// hour, and otherwise just one.
data Portion { blocks: List<Block>, spans: List<Span> }
data Span { from: Size, to: Size }

// By hour, a job reads up to `tile_blocks` at a time from each hour in turn. With fewer segments
// than `fewest_by_hour`, finding the hours would take longer than `forecast.scan` does.
pub data Tuning {
  jobs_by_segment: Size = 64,
  jobs_by_hour: Size? = none,  // Each has to find every hour, so there's usually one for each core.
  tile_blocks: Size = 32,
  fewest_by_hour: Size = 256,
}

data Unsorted {}

spec fn is_read_from(contents: [u8], made: Schedule, county: County, roads: Roads) -> Bool {
  roads.segments.size <= made.blocks.size * width and every s in 0..roads.segments.size {
    made.skies_of(s).size == made.skies_of(0).size and every elapsed, sky in made.skies_of(s) {
      has_row(contents, roads.names.at(s), made.first_hour + elapsed, sky, county.weathers)
    }
  }
}

// Returns none unless the forecast is sorted in that way, is complete, and is one that
// `forecast.scan` would read.
//
// It needs no check for clock hours. Each of a segment's rows has to be for the hour after the one
// before, so it gives up on a forecast that goes from 23 back to 0, and the next reader refuses it.
pub fn scan(input: Source, county: County, roads: Roads, tuning: Tuning = Tuning {}) -> Schedule? {
  claim if succeeds and result is some(made) { made.is_for(county, roads.segments) }

  // Unless the file changes meanwhile, each segment's forecast for each hour is what a row says
  // that has its name and that hour. That the file has no other rows is only tested.
  claim never uses files except [files.read]
  claim every contents: List<u8> {
    if succeeds and result is some(made) and input.holds(contents) {
      is_read_from(contents, made, county, roads)
    }
  }

  weathers = forecast.positions(county.weathers)
  if not forecast.can_scan(roads, weathers) or roads.names.longest > rows.longest_name {
    return none
  }

  start = try input.after_header(forecast.header)
  finder = Finder { input, roads, weathers }
  shape = try finder.guess_shape(start)
  if shape.is_by_hour and shape.segments < tuning.fewest_by_hour { return none }

  var ending = [u8(0); 2]
  _ = input.read_at(start - 2, edit ending)
  format = Format.new(weathers, shape.first_hour, shape.hours, ending[0] == '\r')

  menu = Menu.of(county)
  block_count = roads.segments.size.ceil_div(width)
  per_job = if shape.is_by_hour {
    max(block_count.ceil_div(tuning.jobs_by_hour else cores.count()), tuning.tile_blocks)
  } else {
    block_count.ceil_div(tuning.jobs_by_segment)
  }

  portions = read_portions(finder, shape, format, county, menu, per_job, tuning) catch Unsorted(_) {
    return none
  }

  if not cover(portions, start, input.size()) { return none }

  var blocks = List<Block>()
  blocks.reserve_exact(block_count)
  for job, portion in take portions {
    invariant blocks.size == min(job * per_job, block_count)
    invariant every contents: List<u8> {
      if input.holds(contents) { are_from(contents, blocks, 0, roads.names, format) }
    }

    blocks.append(take portion.blocks)
  }

  made = Schedule { menu, first_hour: shape.first_hour, blocks }
  proof schedule.right_blocks_suffice(made, county, roads.segments)
  made
}

// Whether a job made the `count` blocks that start at `from`, or all that were left.
spec fn Portion.is_for(
  self,
  from: Int,
  count: Int,
  county: County,
  menu: Menu,
  roads: Roads,
) -> Bool {
  @blocks.size == min(count, roads.segments.size.ceil_div(width) - from)
    and are_blocks_for(@blocks, from, county, menu, roads.segments)
}

fn read_portions(
  finder: Finder,
  shape: Shape,
  format: Format,
  county: County,
  menu: Menu,
  per_job: Size,
  tuning: Tuning,
) -> List<Portion> {
  proved require format.hours() == shape.hours
  claim if succeeds {
    result.size * per_job >= finder.roads.segments.size.ceil_div(width)
      and every job, portion in result {
        portion.is_for(job * per_job, per_job, county, menu, finder.roads)
      }
  }

  claim every contents: List<u8> {
    if succeeds and finder.input.holds(contents) {
      every job, portion in result {
        are_from(contents, portion.blocks, job * per_job, finder.roads.names, format)
      }
    }
  }

  jobs = finder.roads.segments.size.ceil_div(width).ceil_div(per_job)
  cores.map(List.filled_by(jobs, job => job * per_job), from => {
    read_portion(finder, shape, format, county, menu, from, per_job, tuning) else fail Unsorted {}
  })
}

fn read_portion(
  finder: Finder,
  shape: Shape,
  format: Format,
  county: County,
  menu: Menu,
  from: Size,
  count: Size,
  tuning: Tuning,
) -> Portion? {
  proved require from <= finder.roads.segments.size.ceil_div(width), format.hours() == shape.hours
  claim if succeeds and result is some(portion) {
    portion.is_for(from, count, county, menu, finder.roads)
  }

  claim every contents: List<u8> {
    if succeeds and result is some(portion) and finder.input.holds(contents) {
      are_from(contents, portion.blocks, from, finder.roads.names, format)
    }
  }

  Finder { input, roads, weathers } = finder
  to = min(from + count, roads.segments.size.ceil_div(width))
  reopened = input.reopened()
  own = Finder { input: if reopened is some(file) { file } else { input }, roads, weathers }
  if shape.is_by_hour {
    by_hour(own, shape, format, county, menu, from, to, tuning.tile_blocks)
  } else {
    by_segment(own, shape, format, county, menu, from, to)
  }
}

// Whether the jobs read each byte once, so that no row was passed over.
fn cover(portions: [Portion], start: Size, end: Size) -> Bool {
  var at = start
  for number in 0..portions[0].spans.size {
    for portion in portions {
      if portion.spans[number].from != at { return false }
      at = portion.spans[number].to
    }
  }

  at == end
}

// Reads blocks `from..to` of a forecast that's listed segment by segment.
fn by_segment(
  finder: Finder,
  shape: Shape,
  format: Format,
  county: County,
  menu: Menu,
  from: Size,
  to: Size,
) -> Portion? {
  proved require from <= to <= finder.roads.segments.size.ceil_div(width)
  proved require format.hours() == shape.hours
  claim if succeeds and result is some(portion) {
    portion.blocks.size == to - from
      and are_blocks_for(portion.blocks, from, county, menu, finder.roads.segments)
  }

  claim every contents: List<u8> {
    if succeeds and result is some(portion) and finder.input.holds(contents) {
      are_from(contents, portion.blocks, from, finder.roads.names, format)
    }
  }

  roads = finder.roads
  var cursor = try finder.cursor(shape, from * width, 0)
  var lines = Lines.new()
  var blocks = List<Block>()
  var skies = List.filled(shape.hours, SkyLanes {})
  blocks.reserve_exact(to - from)
  for block in from..to {
    invariant blocks.size == block - from
      and are_blocks_for(blocks, from, county, menu, roads.segments)
    invariant skies.size == shape.hours and every contents: List<u8> {
      if finder.input.holds(contents) {
        is_between_lines(contents, cursor.span.to)
          and are_from(contents, blocks, from, roads.names, format)
      }
    }

    spec at = cursor.span.to
    labels = Labels.of(roads.names, block)
    count = labels.count * shape.hours
    if not cursor.load(finder.input, edit lines, count, labels.total_size() * shape.hours) {
      return none
    }

    if not format.read_by_segment(lines, roads.names, labels, edit skies) { return none }
    prove every contents: List<u8> {
      if finder.input.holds(contents) {
        every elapsed, sky in skies { is_from(contents, sky, block, elapsed, roads.names, format) }
      }
    } by {
      if finder.input.holds(contents) {
        hours_are_in_file(contents, at, lines, labels, block, skies, roads.names, format)
      }
    }

    blocks.push(Block.of(county, menu, roads.segments.chunk_up_to(block, width), skies))
  }

  Portion { blocks, spans: [cursor.span] }
}

// Reads blocks `from..to` of a forecast that's listed hour by hour.
fn by_hour(
  finder: Finder,
  shape: Shape,
  format: Format,
  county: County,
  menu: Menu,
  from: Size,
  to: Size,
  tile_blocks: Size,
) -> Portion? {
  proved require from <= to <= finder.roads.segments.size.ceil_div(width)
  proved require format.hours() == shape.hours
  claim if succeeds and result is some(portion) {
    portion.blocks.size == to - from
      and are_blocks_for(portion.blocks, from, county, menu, finder.roads.segments)
  }

  claim every contents: List<u8> {
    if succeeds and result is some(portion) and finder.input.holds(contents) {
      are_from(contents, portion.blocks, from, finder.roads.names, format)
    }
  }

  roads = finder.roads
  var cursors = List<Cursor>()
  for elapsed in 0..shape.hours {
    cursors.push(try finder.cursor(shape, from * width, elapsed))
  }

  // However long the names are, a tile's rows should fit in the buffer.
  tile = min(min(tile_blocks, to - from), lines.capacity / (width * (roads.names.longest + 64)))
  var text = Lines.new(), blocks = List<Block>()
  var skies = List.filled(tile * shape.hours, SkyLanes {})
  blocks.reserve_exact(to - from)
  for first in from..to by tile {
    invariant blocks.size == min(first, to) - from
    invariant cursors.size == shape.hours and every contents: List<u8> {
      if finder.input.holds(contents) {
        are_between_lines(contents, cursors)
          and are_from(contents, blocks, from, roads.names, format)
      }
    }

    labels = List.filled_by(min(tile, to - first), i => Labels.of(roads.names, first + i))
    if not read_tile(
      finder,
      format,
      labels,
      edit cursors,
      edit text,
      edit skies,
      proof_only(first),
    ) {
      return none
    }

    for i in 0..labels.size {
      invariant blocks.size == first + i - from

      segments = roads.segments.chunk_up_to(first + i, width)
      blocks.push(Block.of(county, menu, segments, skies.chunk(i, shape.hours)))
    }
  }

  Portion { blocks, spans: cursors.map(cursor => cursor.span) }
}

// Reads every hour of some consecutive blocks. `skies` gets all the hours of the first, then of the
// second, and so on.
fn read_tile(
  finder: Finder,
  format: Format,
  labels: [Labels],
  edit cursors: List<Cursor>,
  edit text: Lines,
  edit skies: [SkyLanes],
  first: ProofOnly<Int>,
) -> Bool {
  proved require cursors.size == format.hours(), are_labels_from(labels, first, finder.roads.names)
  claim cursors.size == old cursors.size
  claim every contents: List<u8> {
    if succeeds
        and result
        and finder.input.holds(contents)
        and are_between_lines(contents, old cursors) {
      are_between_lines(contents, cursors)
        and is_tile_from(
          contents,
          skies,
          first,
          labels.size,
          format.hours(),
          finder.roads.names,
          format,
        )
    }
  }

  names = finder.roads.names
  count = labels.sum(block => Int(block.count))
  label_bytes = labels.sum(block => Int(block.total_size()))
  proof lines_in_tile(labels, first, names)
  for elapsed in 0..cursors.size {
    invariant cursors.size == format.hours() and every contents: List<u8> {
      if finder.input.holds(contents) and are_between_lines(contents, old cursors) {
        are_between_lines(contents, cursors)
          and is_tile_from(contents, skies, first, labels.size, elapsed, names, format)
      }
    }

    spec (at, before) = (cursors[elapsed].span.to, skies[..])
    if not cursors[elapsed].load(finder.input, edit text, count, label_bytes) { return false }
    if not format.read_by_hour(text, names, labels, elapsed, edit skies) { return false }
    prove every contents: List<u8> {
      if finder.input.holds(contents) and are_between_lines(contents, old cursors) {
        is_tile_from(contents, skies, first, labels.size, elapsed + 1, names, format)
      }
    } by {
      if finder.input.holds(contents) and are_between_lines(contents, old cursors) {
        hour_is_in_file(
          contents, at, count, text, labels, first, elapsed, before, skies, names, format,
        )
      }
    }
  }

  true
}

// Reads on from the end of `span`. What's read past the last line is wasted, so this remembers how
// long its rows have been after their labels, in sixteenths of a byte.
type Cursor { span: Span, rest_of_row: Int = 20 * 16 }

fn Cursor.load(
  edit self,
  input: Source,
  edit lines: Lines,
  count: Size,
  label_bytes: Size,
) -> Bool {
  claim every contents: List<u8> {
    if succeeds and result and input.holds(contents) {
      lines.are_from(contents, old @span.to, count) and is_between_lines(contents, @span.to)
    }
  }

  guess = label_bytes + count * (@rest_of_row + 4) / 16
  end = lines.load(input, @span.to, count, guess) else return false
  @rest_of_row = max(end - @span.to - label_bytes, 0) * 16 / count
  @span.to = end
  true
}

// Looks for rows without reading the rest of the file. What it finds is only a guess.
type Finder { input: read Source, roads: read Roads, weathers: read Weathers }

// Two rows usually fit in this.
const window = 1024

fn Finder.guess_shape(self, start: Size) -> Shape? {
  first = try @row_from(start)
  hours = try Size.of(Int((try @last_row(start)).hour) - first.hour + 1)
  segments = @roads.segments.size
  if not 0 < hours * segments <= @input.size() { return none }

  is_by_hour = hours > 1 and @row_from(start + 1)?.hour == first.hour
  Shape { start, first_hour: first.hour, hours, segments, is_by_hour }
}

// Starts at a segment's row, `elapsed` hours into the storm.
fn Finder.cursor(self, shape: Shape, segment: Size, elapsed: Size) -> Cursor? {
  claim every contents: List<u8> {
    if succeeds and result is some(cursor) and @input.holds(contents) {
      is_between_lines(contents, cursor.span.to)
    }
  }

  at = try @seek(shape, shape.row_number(segment, elapsed))
  Cursor { span: Span { from: at, to: at } }
}

// Returns the first row that starts at or after `at`.
fn Finder.row_from(self, at: Size) -> Landmark? {
  claim every contents: List<u8> {
    if succeeds and result is some(mark) and @input.holds(contents) {
      is_between_lines(contents, mark.at)
    }
  }

  var bytes = [u8(0); window]
  read = bytes[..@input.read_at(at - 1, edit bytes)]
  skipped = try read.find('\n')
  @landmark(at + skipped, read[skipped + 1..])
}

fn Finder.last_row(self, start: Size) -> Landmark? {
  var bytes = [u8(0); window]
  from = max(@input.size() - window, start - 1)
  read = bytes[..@input.read_at(from, edit bytes)]
  skipped = try read[..max(read.size - 1, 0)].find_last('\n')
  @landmark(from + skipped + 1, read[skipped + 1..])
}

fn Finder.landmark(self, at: Size, text: [u8]) -> Landmark? {
  var cells = Cells.new(text)
  row = try forecast.scan_row(edit cells, @weathers)
  Landmark { at, segment: try @roads.find(row.segment), hour: row.hour }
}

// Returns where row number `wanted` starts, by an interpolation search. The rows of a sorted file
// are so alike in size that it takes only a few tries.
fn Finder.seek(self, shape: Shape, wanted: Size) -> Size? {
  claim every contents: List<u8> {
    if succeeds and result is some(at) and @input.holds(contents) { is_between_lines(contents, at) }
  }

  // The first row from `low` on is `low_row`, and the first after `high` is `high_row` or earlier.
  var low = shape.start, low_row = 0
  var high = @input.size() - 1, high_row = shape.hours * shape.segments
  for tries in 0..128 {
    if low > high { return none }

    // After the first few tries, every other one halves the range.
    at = if tries >= 8 and tries % 2 == 0 {
      low + (high - low) / 2
    } else {
      low + try (high - low).mul_div(wanted - low_row, high_row - low_row, :down)
    }

    found = @row_from(at)
    row = if found is some(mark) {
      shape.row_number(mark.segment, Int(mark.hour) - shape.first_hour)
    } else {
      high_row
    }

    if row == wanted { return found?.at }
    if row < wanted and found is some(mark) {
      (low, low_row) = (mark.at + 1, row + 1)
    } else {
      (high, high_row) = (at - 1, row)
    }
  }

  none
}

fn Shape.row_number(self, segment: Int, elapsed: Int) -> Int {
  if @is_by_hour { elapsed * @segments + segment } else { segment * @hours + elapsed }
}
