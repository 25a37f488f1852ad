// Makes the schedule straight from a forecast that lists the segments in the same order as their
// own file does, and each one's hours in order. Each core finds the rows for some of the segments,
// and keeps only their runs, so the forecast is never held in memory.
import cores
import ./cells { Cells }
import ./county { County }
import ./forecast { Hour, SkyLanes, Weathers, width }
import ./lines { Lines }
import ./rows { Format, Labels }
import ./schedule { Block, Schedule }
import ./segments { Roads }
import ./source { Source }

// A row's place, by the names in it, and where it starts.
data Landmark { at: Size, segment: Size, hour: Hour }

// What the forecast's first and last rows suggest about it. Every row is checked as it's read.
type Shape { start: Size, first_hour: Hour, hours: Size }

// The blocks that a job made, and the bytes that it read them from.
data Share { blocks: List<Block>, from: Size, to: Size }

data Unsorted {}

// Returns none unless the forecast is sorted in that way, is complete, and is one that
// `forecast.scan` would read. The work is cut into at most `jobs` parts.
pub fn scan(input: Source, county: County, roads: Roads, jobs: Size = 64) -> Schedule? {
  weathers = forecast.positions(county.weathers)
  if not forecast.can_scan(roads, weathers) or roads.names.longest > rows.longest_name {
    return none
  }

  start = try input.after_header(forecast.header)
  finder = Finder { input, roads, weathers }
  first = try finder.row_from(start)
  last = try finder.last_row(start)
  hours = try Size.of(Int(last.hour) - first.hour + 1)
  if not 0 < hours * roads.segments.size <= input.size() { return none }

  shape = Shape { start, first_hour: first.hour, hours }
  var ending = [u8(0); 2]
  _ = input.read_at(start - 2, edit ending)
  format = Format.new(weathers, first.hour, hours, ending[0] == '\r')

  block_count = roads.segments.size.ceil_div(width)
  per_job = max(block_count.ceil_div(jobs), 1)
  shares = cores.map(List.filled_by(block_count.ceil_div(per_job), job => job * per_job), from => {
    by_segment(finder, shape, format, county, from, min(from + per_job, block_count))
      else fail Unsorted {}
  }) catch Unsorted(_) {
    return none
  }

  // Between them, the jobs have to have read the whole file.
  var blocks = List<Block>(), at = start
  blocks.reserve_exact(block_count)
  for share in take shares {
    if share.from != at { return none }
    at = share.to
    blocks.append(take share.blocks)
  }

  if at == input.size() { Schedule { first_hour: first.hour, blocks } } else { none }
}

// Reads blocks `from..to` of a forecast that's listed segment by segment.
fn by_segment(
  finder: Finder,
  shape: Shape,
  format: Format,
  county: County,
  from: Size,
  to: Size,
) -> Share? {
  roads = finder.roads
  start = try finder.seek(shape, from * width * shape.hours)
  var cursor = Cursor { at: start }, lines = Lines.new(), blocks = List<Block>()
  var skies = List.filled(shape.hours, SkyLanes {})
  blocks.reserve_exact(to - from)
  for block in from..to {
    labels = Labels.of(roads.names, block)
    count = labels.count * shape.hours
    if not cursor.load(finder.input, edit lines, count, labels.total_size() * shape.hours) {
      return none
    }

    if not format.read_by_segment(lines, roads.names, labels, edit skies) { return none }
    blocks.push(Block.of(county, roads.segments.chunk_up_to(block, width), skies))
  }

  Share { blocks, from: start, to: cursor.at }
}

// A place in the file. What's read past the last line is wasted, so this remembers how long its
// rows have been after their labels, in sixteenths of a byte.
type Cursor { at: Size, rest_of_row: Int = 20 * 16 }

fn Cursor.load(
  edit self,
  input: Source,
  edit lines: Lines,
  count: Size,
  label_bytes: Size,
) -> Bool {
  guess = label_bytes + count * (@rest_of_row + 4) / 16
  end = lines.load(input, @at, count, guess) else return false
  @rest_of_row = max(end - @at - label_bytes, 0) * 16 / count
  @at = end
  true
}

// Looks for rows without reading the rest of the file. What it finds is only a guess.
type Finder { input: read Source, roads: read Roads, weathers: read Weathers }

// Two rows usually fit in this.
const window = 1024

// Returns the first row that starts at or after `at`.
fn Finder.row_from(self, at: Size) -> Landmark? {
  var bytes = [u8(0); window]
  read = bytes[..@input.read_at(at - 1, edit bytes)]
  skipped = try read.find('\n')
  @landmark(at + skipped, read[skipped + 1..])
}

fn Finder.last_row(self, start: Size) -> Landmark? {
  var bytes = [u8(0); window]
  from = max(@input.size() - window, start - 1)
  read = bytes[..@input.read_at(from, edit bytes)]
  skipped = try read[..max(read.size - 1, 0)].find_last('\n')
  @landmark(from + skipped + 1, read[skipped + 1..])
}

fn Finder.landmark(self, at: Size, text: [u8]) -> Landmark? {
  var cells = Cells { rest: text }
  row = try forecast.scan_row(edit cells, @weathers)
  Landmark { at, segment: try @roads.find(row.segment), hour: row.hour }
}

// Returns where row number `wanted` starts, by an interpolation search. The rows of a sorted file
// are so alike in size that it takes only a few tries.
fn Finder.seek(self, shape: Shape, wanted: Size) -> Size? {
  // The first row from `low` on is `low_row`, and the first after `high` is `high_row` or earlier.
  var low = shape.start, low_row = 0
  var high = @input.size() - 1, high_row = shape.hours * @roads.segments.size
  for tries in 0..128 {
    if low > high { return none }

    // After the first few tries, every other one halves the range.
    at = if tries >= 8 and tries % 2 == 0 {
      low + (high - low) / 2
    } else {
      low + try (high - low).mul_div(wanted - low_row, high_row - low_row, :down)
    }

    found = @row_from(at)
    row = if found is some(mark) { shape.number_of(mark) } else { high_row }
    if row == wanted { return found?.at }
    if row < wanted and found is some(mark) {
      (low, low_row) = (mark.at + 1, row + 1)
    } else {
      (high, high_row) = (at - 1, row)
    }
  }

  none
}

fn Shape.number_of(self, row: Landmark) -> Int { row.segment * @hours + row.hour - @first_hour }
