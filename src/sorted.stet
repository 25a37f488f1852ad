// Makes the schedule straight from a forecast that's sorted, either segment by segment or hour by
// hour, with the segments in the same order as in their own file. Each core finds the rows for some
// of the segments, and keeps only their runs, so the forecast is never held in memory.
import cores
import ./cells { Cells }
import ./county { County }
import ./forecast { Hour, SkyLanes, Weathers, width }
import ./lines { Lines }
import ./menu { Menu }
import ./rows { Format, Labels }
import ./schedule { Block, Schedule, are_blocks_for }
import ./segments { Roads }
import ./source { Source }

// A row's place, by the names in it, and where it starts.
data Landmark { at: Size, segment: Size, hour: Hour }

// What the forecast's first and last rows suggest about it. Every row is checked as it's read.
type Shape { start: Size, first_hour: Hour, hours: Size, segments: Size, is_by_hour: Bool }

// The blocks that a job made, and the bytes that it read them from. By hour there's a span for each
// hour, and otherwise just one.
data Share { blocks: List<Block>, spans: List<Span> }
data Span { from: Size, to: Size }

// By hour, a job reads up to `tile_blocks` at a time from each hour in turn. With fewer segments
// than `fewest_by_hour`, finding the hours would take longer than `forecast.scan` does.
pub data Tuning {
  jobs_by_segment: Size = 64,
  jobs_by_hour: Size? = none,  // Each has to find every hour, so there's usually one for each core.
  tile_blocks: Size = 32,
  fewest_by_hour: Size = 256,
}

data Unsorted {}

// Returns none unless the forecast is sorted in that way, is complete, and is one that
// `forecast.scan` would read.
pub fn scan(input: Source, county: County, roads: Roads, tuning: Tuning = Tuning {}) -> Schedule? {
  claim if succeeds and result is some(made) { made.is_for(county, roads.segments) }

  weathers = forecast.positions(county.weathers)
  if not forecast.can_scan(roads, weathers) or roads.names.longest > rows.longest_name {
    return none
  }

  start = try input.after_header(forecast.header)
  finder = Finder { input, roads, weathers }
  shape = try finder.guess_shape(start)
  if shape.is_by_hour and shape.segments < tuning.fewest_by_hour { return none }

  var ending = [u8(0); 2]
  _ = input.read_at(start - 2, edit ending)
  format = Format.new(weathers, shape.first_hour, shape.hours, ending[0] == '\r')

  menu = Menu.of(county)
  block_count = roads.segments.size.ceil_div(width)
  per_job = if shape.is_by_hour {
    max(block_count.ceil_div(tuning.jobs_by_hour else cores.count()), tuning.tile_blocks)
  } else {
    block_count.ceil_div(tuning.jobs_by_segment)
  }

  shares = read_shares(finder, shape, format, county, menu, per_job, tuning) catch Unsorted(_) {
    return none
  }

  if not cover(shares, start, input.size()) { return none }

  var blocks = List<Block>()
  blocks.reserve_exact(block_count)
  for job, share in take shares {
    invariant blocks.size == min(job * per_job, block_count)
    invariant are_blocks_for(blocks, 0, county, menu, roads.segments)

    blocks.append(take share.blocks)
  }

  made = Schedule { menu, first_hour: shape.first_hour, blocks }
  proof schedule.right_blocks_suffice(made, county, roads.segments)
  made
}

// Whether a job made the `count` blocks that start at `from`, or all that were left.
spec fn Share.is_for(
  self,
  from: Int,
  count: Int,
  county: County,
  menu: Menu,
  roads: Roads,
) -> Bool {
  @blocks.size == min(count, roads.segments.size.ceil_div(width) - from)
    and are_blocks_for(@blocks, from, county, menu, roads.segments)
}

fn read_shares(
  finder: Finder,
  shape: Shape,
  format: Format,
  county: County,
  menu: Menu,
  per_job: Size,
  tuning: Tuning,
) -> List<Share> {
  claim if succeeds {
    result.size * per_job >= finder.roads.segments.size.ceil_div(width)
      and every job, share in result {
        share.is_for(job * per_job, per_job, county, menu, finder.roads)
      }
  }

  Finder { input, roads, weathers } = finder
  block_count = roads.segments.size.ceil_div(width)
  cores.map(List.filled_by(block_count.ceil_div(per_job), job => job * per_job), from => {
    to = min(from + per_job, block_count)
    reopened = input.reopened()
    own = Finder { input: if reopened is some(file) { file } else { input }, roads, weathers }
    share = if shape.is_by_hour {
      by_hour(own, shape, format, county, menu, from, to, tuning.tile_blocks)
    } else {
      by_segment(own, shape, format, county, menu, from, to)
    }

    made = share else fail Unsorted {}
    prove made.is_for(from, per_job, county, menu, roads)
    made
  })
}

// Whether the jobs read each byte once, so that no row was passed over.
fn cover(shares: [Share], start: Size, end: Size) -> Bool {
  var at = start
  for number in 0..shares[0].spans.size {
    for share in shares {
      if share.spans[number].from != at { return false }
      at = share.spans[number].to
    }
  }

  at == end
}

// Reads blocks `from..to` of a forecast that's listed segment by segment.
fn by_segment(
  finder: Finder,
  shape: Shape,
  format: Format,
  county: County,
  menu: Menu,
  from: Size,
  to: Size,
) -> Share? {
  proved require from <= to <= finder.roads.segments.size.ceil_div(width)
  claim if succeeds and result is some(share) {
    share.blocks.size == to - from
      and are_blocks_for(share.blocks, from, county, menu, finder.roads.segments)
  }

  roads = finder.roads
  var cursor = try finder.cursor(shape, from * width, 0)
  var lines = Lines.new()
  var blocks = List<Block>()
  var skies = List.filled(shape.hours, SkyLanes {})
  blocks.reserve_exact(to - from)
  for block in from..to {
    invariant blocks.size == block - from
      and are_blocks_for(blocks, from, county, menu, roads.segments)

    labels = Labels.of(roads.names, block)
    count = labels.count * shape.hours
    if not cursor.load(finder.input, edit lines, count, labels.total_size() * shape.hours) {
      return none
    }

    if not format.read_by_segment(lines, roads.names, labels, edit skies) { return none }
    blocks.push(Block.of(county, menu, roads.segments.chunk_up_to(block, width), skies))
  }

  Share { blocks, spans: [cursor.span] }
}

// Reads blocks `from..to` of a forecast that's listed hour by hour.
fn by_hour(
  finder: Finder,
  shape: Shape,
  format: Format,
  county: County,
  menu: Menu,
  from: Size,
  to: Size,
  tile_blocks: Size,
) -> Share? {
  proved require from <= to <= finder.roads.segments.size.ceil_div(width)
  claim if succeeds and result is some(share) {
    share.blocks.size == to - from
      and are_blocks_for(share.blocks, from, county, menu, finder.roads.segments)
  }

  roads = finder.roads
  var cursors = List<Cursor>()
  for step in 0..shape.hours { cursors.push(try finder.cursor(shape, from * width, step)) }

  // However long the names are, a tile's rows should fit in the buffer.
  tile = min(min(tile_blocks, to - from), lines.capacity / (width * (roads.names.longest + 64)))
  var text = Lines.new(), blocks = List<Block>()
  var skies = List.filled(tile * shape.hours, SkyLanes {})
  blocks.reserve_exact(to - from)
  for first in from..to by tile {
    invariant blocks.size == min(first, to) - from
    invariant are_blocks_for(blocks, from, county, menu, roads.segments)

    labels = List.filled_by(min(tile, to - first), i => Labels.of(roads.names, first + i))
    count = labels.sum(block => Int(block.count))
    label_bytes = labels.sum(block => Int(block.total_size()))
    for step, edit cursor in cursors {
      if not cursor.load(finder.input, edit text, count, label_bytes) { return none }
      if not format.read_by_hour(text, roads.names, labels, step, edit skies) { return none }
    }

    for i in 0..labels.size {
      invariant blocks.size == first + i - from
      invariant are_blocks_for(blocks, from, county, menu, roads.segments)

      segments = roads.segments.chunk_up_to(first + i, width)
      blocks.push(Block.of(county, menu, segments, skies.chunk(i, shape.hours)))
    }
  }

  Share { blocks, spans: cursors.map(cursor => cursor.span) }
}

// Reads on from the end of `span`. What's read past the last line is wasted, so this remembers how
// long its rows have been after their labels, in sixteenths of a byte.
type Cursor { span: Span, rest_of_row: Int = 20 * 16 }

fn Cursor.load(
  edit self,
  input: Source,
  edit lines: Lines,
  count: Size,
  label_bytes: Size,
) -> Bool {
  guess = label_bytes + count * (@rest_of_row + 4) / 16
  end = lines.load(input, @span.to, count, guess) else return false
  @rest_of_row = max(end - @span.to - label_bytes, 0) * 16 / count
  @span.to = end
  true
}

// Looks for rows without reading the rest of the file. What it finds is only a guess.
type Finder { input: read Source, roads: read Roads, weathers: read Weathers }

// Two rows usually fit in this.
const window = 1024

fn Finder.guess_shape(self, start: Size) -> Shape? {
  first = try @row_from(start)
  hours = try Size.of(Int((try @last_row(start)).hour) - first.hour + 1)
  segments = @roads.segments.size
  if not 0 < hours * segments <= @input.size() { return none }

  is_by_hour = hours > 1 and @row_from(start + 1)?.hour == first.hour
  Shape { start, first_hour: first.hour, hours, segments, is_by_hour }
}

// Starts at a segment's row, `step` hours into the storm.
fn Finder.cursor(self, shape: Shape, segment: Size, step: Size) -> Cursor? {
  at = try @seek(shape, shape.row_number(segment, step))
  Cursor { span: Span { from: at, to: at } }
}

// Returns the first row that starts at or after `at`.
fn Finder.row_from(self, at: Size) -> Landmark? {
  var bytes = [u8(0); window]
  read = bytes[..@input.read_at(at - 1, edit bytes)]
  skipped = try read.find('\n')
  @landmark(at + skipped, read[skipped + 1..])
}

fn Finder.last_row(self, start: Size) -> Landmark? {
  var bytes = [u8(0); window]
  from = max(@input.size() - window, start - 1)
  read = bytes[..@input.read_at(from, edit bytes)]
  skipped = try read[..max(read.size - 1, 0)].find_last('\n')
  @landmark(from + skipped + 1, read[skipped + 1..])
}

fn Finder.landmark(self, at: Size, text: [u8]) -> Landmark? {
  var cells = Cells.new(text)
  row = try forecast.scan_row(edit cells, @weathers)
  Landmark { at, segment: try @roads.find(row.segment), hour: row.hour }
}

// Returns where row number `wanted` starts, by an interpolation search. The rows of a sorted file
// are so alike in size that it takes only a few tries.
fn Finder.seek(self, shape: Shape, wanted: Size) -> Size? {
  // The first row from `low` on is `low_row`, and the first after `high` is `high_row` or earlier.
  var low = shape.start, low_row = 0
  var high = @input.size() - 1, high_row = shape.hours * shape.segments
  for tries in 0..128 {
    if low > high { return none }

    // After the first few tries, every other one halves the range.
    at = if tries >= 8 and tries % 2 == 0 {
      low + (high - low) / 2
    } else {
      low + try (high - low).mul_div(wanted - low_row, high_row - low_row, :down)
    }

    found = @row_from(at)
    row = if found is some(mark) {
      shape.row_number(mark.segment, Int(mark.hour) - shape.first_hour)
    } else {
      high_row
    }

    if row == wanted { return found?.at }
    if row < wanted and found is some(mark) {
      (low, low_row) = (mark.at + 1, row + 1)
    } else {
      (high, high_row) = (at - 1, row)
    }
  }

  none
}

fn Shape.row_number(self, segment: Int, step: Int) -> Int {
  if @is_by_hour { step * @segments + segment } else { segment * @hours + step }
}
