// What's to be done to each segment if the shed covers everything. It's kept as runs of hours with
// the same orders, which take far less room than the hours do, and are what the sheets print.
part proofs/schedule

import masks
import parallel
import ./choice { Choice, is_safe }
import ./county { County }
import ./forecast { Forecast, Hour, Sky, SkyLanes, max_hours, width }
import ./menu { Item, Menu, Orders }
import ./plain
import ./segments { Segment }
import ./units { Temperature, coldest, warmest }
import ./vector { ChoiceLanes }

// Every run ends at a multiple of this many hours into the storm, even if its orders go on.
const max_run_hours = 128

// Some hours with the same orders. `low` and `high` are the pavement's coldest and warmest in them,
// and `orders` is a number on the menu.
pub data Run {
  hours: Int where 1 <= it <= max_run_hours,
  low: Temperature,
  high: Temperature,
  orders: u16,
}

// A run, as claims see it.
pub spec data Summary { hours: Int, low: Int, high: Int, orders: Int }

pub spec fn Run.summary(self) -> Summary {
  Summary { hours: @hours, low: @low, high: @high, orders: @orders }
}

// A run usually fits in 32 bits. From the lowest, they have 12 for its low, 7 for its hours, 8 for
// its spread of temperatures and 5 for its orders. Any higher bits of those last two are its
// excess.
inline fn Run.pack(self) -> (u32, u16) {
  claim summary_in(result.0, result.1) == @summary()

  spread = u32(@high - @low)
  bits = u32(@low - coldest)
    | (u32(@hours - 1) << 12)
    | ((spread & 255) << 19)
    | (u32(@orders & 31) << 27)
  (bits, u16(spread >> 8) | ((@orders >> 5) << 4))
}

inline fn unpack(bits: u32, excess: u16) -> Run {
  claim result.summary() == summary_in(bits, excess)

  low = Int(bits & 4095) + coldest
  spread = Int((bits >> 19) & 255) | (Int(excess & 15) << 8)
  Run {
    hours: hours_in(bits),
    low: Temperature(low),
    high: Temperature(low + spread),
    orders: orders_in(bits, excess),
  }
}

inline fn hours_in(bits: u32) -> Int { Int((bits >> 12) & 127) + 1 }
inline fn orders_in(bits: u32, excess: u16) -> u16 { u16(bits >> 27) | ((excess >> 4) << 5) }

// The runs for a block of segments. Lane k's are at `starts[k]..starts[k + 1]`. `excess` stops
// after the last one that has any, so it's usually empty. `skies` is the forecast that they're for.
pub type Block {
  runs: List<u32>,
  excess: List<u16>,
  starts: [u32; width + 1],
  pub readonly skies: ProofOnly<List<SkyLanes>>,
}
  claim @skies.size <= max_hours
  claim every k in 0..width { @starts[k] <= @starts[k + 1] <= @runs.size }

// One segment's runs.
pub type Runs { bits: [u32], excess: [u16] }

pub inline fn Runs.size(self) -> Size { @bits.size }

pub spec fn Runs.summaries(self) -> [Summary] {
  claim result.size == @size() and every run in result { run.hours >= 1 }

  stored_in(@bits, @excess, 0, @bits.size)
}

pub inline fn Runs.at(self, i: Int) -> Run {
  claim result.summary() == @summaries()[i]

  unpack(@bits[i], @excess.get(i) else 0)
}

// These save unpacking a whole run.
pub inline fn Runs.hours_at(self, i: Int) -> Int {
  require 0 <= i < @size()
  claim result == @summaries()[i].hours

  hours_in(@bits[i])
}

pub inline fn Runs.orders_at(self, i: Int) -> u16 {
  require 0 <= i < @size()
  claim result == @summaries()[i].orders

  orders_in(@bits[i], @excess.get(i) else 0)
}

pub fn Runs.hours(self) -> Size {
  claim result == hours_of(@summaries())

  var hours: Size = 0
  for i in 0..@size() { hours += @hours_at(i) }

  hours
}

pub spec fn hours_of(runs: [Summary]) -> Int { runs.sum(run => run.hours) }

pub fn Runs.list(self) -> List<Run> { List.filled_by(@size(), i => @at(i)) }

pub spec fn Block.summaries(self, lane: Int) -> [Summary] {
  require 0 <= lane < width

  stored_in(@runs, @excess, @starts[lane], @starts[lane + 1])
}

pub inline fn Block.of_lane(self, lane: Int) -> Runs {
  claim 0 <= lane < width and result.summaries() == @summaries(lane)

  from = Int(@starts[lane])
  Runs { bits: @runs[from..@starts[lane + 1]], excess: @excess[min(from, @excess.size)..] }
}

// Whether the runs cover these choices in order, and have their orders and temperatures.
pub spec fn are_runs_of(items: [Item], runs: [Summary], choices: [Choice]) -> Bool {
  run = runs.last() else return choices.is_empty()
  start = choices.size - run.hours
  0 <= start < choices.size
    and is_run_of(items, run, choices[start..])
    and are_runs_of(items, runs[..runs.size - 1], choices[..start])
}

pub spec fn is_run_of(items: [Item], run: Summary, choices: [Choice]) -> Bool {
  item = items.get(run.orders) else return false
  (every choice in choices { orders_of(choice) == item.orders })
    and is_range_of(run.low, run.high, choices)
}

// Whether `low` and `high` are the pavement's coldest and warmest in these hours.
pub spec fn is_range_of(low: Int, high: Int, choices: [Choice]) -> Bool {
  (every choice in choices { low <= choice.pavement <= high })
    and (any choice in choices { choice.pavement == low })
    and (any choice in choices { choice.pavement == high })
}

pub spec fn orders_of(choice: Choice) -> Orders {
  Orders { treatment: choice.treatment, rate: choice.rate, reason: choice.reason }
}

// Whether a run's orders are within the cutoff and the streamside limit, in its coldest hour.
pub spec fn Summary.is_safe(self, county: County, segment: Segment, items: [Item]) -> Bool {
  pavement = Temperature.of(@low) else return false
  item = items.get(@orders) else return false
  Orders { treatment, rate, reason } = item.orders
  is_safe(county, segment, Choice { pavement, treatment, rate, reason })
}

pub proof fn runs_are_safe(
  county: County,
  segment: Segment,
  items: [Item],
  runs: [Summary],
  choices: [Choice],
) {
  require are_runs_of(items, runs, choices)
  require every choice in choices { is_safe(county, segment, choice) }
  claim every run in runs { run.is_safe(county, segment, items) }

  if runs.last() is some(run) {
    start = choices.size - run.hours
    runs_are_safe(county, segment, items, runs[..runs.size - 1], choices[..start])
  }
}

pub proof fn runs_fill_the_hours(items: [Item], runs: [Summary], choices: [Choice]) {
  require are_runs_of(items, runs, choices)
  claim hours_of(runs) == choices.size

  if runs.last() is some(run) {
    runs_fill_the_hours(items, runs[..runs.size - 1], choices[..choices.size - run.hours])
  }
}

pub proof fn run_has_its_hours(items: [Item], runs: [Summary], choices: [Choice], i: Int) {
  require are_runs_of(items, runs, choices), 0 <= i < runs.size

  spec from = hours_of(runs[..i])
  claim 0 <= from < from + runs[i].hours <= choices.size
  claim 0 <= runs[i].orders < items.size and every hour in from..from + runs[i].hours {
    orders_of(choices[hour]) == items[runs[i].orders].orders
  }

  start = choices.size - runs[runs.size - 1].hours
  if i == runs.size - 1 {
    runs_fill_the_hours(items, runs[..i], choices[..start])
  } else {
    run_has_its_hours(items, runs[..runs.size - 1], choices[..start], i)
  }
}

// Whether each segment's lane has the plain version's choices for that lane's forecast.
pub spec fn Block.is_for(self, county: County, menu: Menu, segments: [Segment]) -> Bool {
  segments.size <= width and every k, segment in segments {
    are_runs_of(
      menu.items,
      @summaries(k),
      plain.hourly(county, segment, @skies.map(sky => sky.at(k))),
    )
  }
}

// It panics if any orders aren't on the menu, so that has to be the county's.
pub fn Block.of(county: County, menu: Menu, segments: [Segment], skies: [SkyLanes]) -> Block {
  require segments.size <= width, skies.size <= max_hours
  claim result.skies == skies and result.is_for(county, menu, segments)

  hours = vector.choose_block(county, segments, skies)
  starts = count_runs(hours)
  (runs, excess) = place_runs(menu, hours, starts)
  Block { runs, excess, starts, skies: proof_only(skies) }
}

// Has 1 in each lane whose run ends just before `hour`.
inline fn run_ends(hours: [ChoiceLanes], hour: Size) -> [i16; width] {
  proved require 0 < hour <= hours.size
  claim every k in 0..width { result[k] == Int(is_end(hours, k, hour)) }

  if hour == hours.size or hour % max_run_hours == 0 { return [1; width] }

  before = hours[hour - 1]
  now = hours[hour]
  var ends = [i16(0); width]
  for k in 0..width {
    differences = (now.treatment[k] ^ before.treatment[k])
      | (now.rate[k] ^ before.rate[k])
      | (now.reason[k] ^ before.reason[k])
    ends[k] = if differences != 0 { 1 } else { 0 }
  }

  ends
}

// Counts each lane's runs first, so that each can be put in its place as it ends.
simd fn count_runs(hours: [ChoiceLanes]) -> [u32; width + 1] {
  claim are_starts(result, hours)

  var starts = [u32(0); width + 1]
  for first in 0..hours.size by max_run_hours {
    invariant starts[0] == 0
      and every k in 0..width { starts[k + 1] == ends_by(hours, k, min(first, hours.size)) }

    var counts = [i16(0); width]
    for hour in first..min(first + max_run_hours, hours.size) {
      invariant every k in 0..width { starts[k + 1] + counts[k] == ends_by(hours, k, hour) }

      ends = run_ends(hours, hour + 1)
      for k in 0..width { counts[k] += ends[k] }
    }

    for k in 0..width { starts[k + 1] += u32(counts[k]) }
  }

  for k in 0..width {
    invariant starts[0] == 0 and every j in 0..width {
      starts[j + 1] == ends_by(hours, j, hours.size) + if j < k { starts[j] } else { 0 }
    }

    starts[k + 1] += starts[k]
  }

  starts
}

simd fn place_runs(
  menu: Menu,
  hours: [ChoiceLanes],
  starts: [u32; width + 1],
) -> (List<u32>, List<u16>) {
  proved require are_starts(starts, hours)
  claim result.0.size == starts[width]
  claim every k in 0..width {
    are_runs_of(
      menu.items,
      stored_in(result.0, result.1, starts[k], starts[k + 1]),
      hours.map(lanes => lanes.at(k)),
    )
  } by {
    all_stored(menu, hours, result.0, result.1, starts, k)
  }

  var runs = List.filled(starts[width], u32(0)), excess = List<u16>(), next = copy starts
  var low: [Temperature; width] = [warmest; width], high: [Temperature; width] = [coldest; width]
  var began = [0; width]
  for hour, now in hours {
    invariant runs.size == starts[width]
    invariant every k in 0..width {
      has_placed(runs, excess, starts, k, next[k], progress(menu, hours, k, hour).runs)
    }

    invariant every k in 0..width {
      so_far = progress(menu, hours, k, hour)
      began[k] == so_far.began and low[k] == so_far.low and high[k] == so_far.high
    }

    for k in 0..width {
      low[k] = min(low[k], now.pavement[k])
      high[k] = max(high[k], now.pavement[k])
    }

    ends = run_ends(hours, hour + 1)
    var lanes = u64(masks.bitmask_x32(k => ends[k] != 0))
    while lanes != 0 {
      invariant runs.size == starts[width]
      invariant every k in 0..64 {
        if has_bit(lanes, k) { k < width and ends[k] != 0 }
      }

      invariant every k in 0..width {
        so_far = progress(menu, hours, k, if has_bit(lanes, k) { hour } else { hour + 1 })
        began[k] == so_far.began and has_placed(runs, excess, starts, k, next[k], so_far.runs)
      }

      k = masks.first_set_bit(lanes)
      orders = menu.number_of(now.treatment[k], now.rate[k], now.reason[k])
      prove orders == menu.position(orders_of(now.at(k)))
      run = Run { hours: hour + 1 - began[k], low: low[k], high: high[k], orders }
      prove progress(menu, hours, k, hour + 1).runs
        == progress(menu, hours, k, hour).runs + [run.summary()]
      proof ends_only_grow(hours, k, hour + 1, hours.size)
      prove starts[k] <= next[k] < starts[k + 1]
      put(edit runs, edit excess, next[k], run)
      next[k] += 1
      began[k] = hour + 1
      lanes = masks.clear_first_set_bit(lanes)
    }

    for k in 0..width {
      low[k] = if ends[k] != 0 { warmest } else { low[k] }
      high[k] = if ends[k] != 0 { coldest } else { high[k] }
    }
  }

  (runs, excess)
}

inline fn put(edit runs: List<u32>, edit excess: List<u16>, at: u32, run: Run) {
  proved require (excess.get(at) else 0) == 0
  claim runs.size == old runs.size and stored_at(runs, excess, at) == run.summary()
  claim every i in 0..runs.size {
    i == at
      or (stored_at(runs, excess, i) == stored_at(old runs, old excess, i)
        and (excess.get(i) else 0) == ((old excess).get(i) else 0))
  }

  (bits, more) = run.pack()
  runs[at] = bits
  if more != 0 {
    excess.grow_to(at + 1, 0)
    excess[at] = more
  }
}

// Segment number s is in lane s % width of block s / width.
pub data Schedule { menu: Menu, first_hour: Hour, blocks: List<Block> }

// The forecast that a segment's runs were made from.
pub spec fn Schedule.skies_of(self, segment: Int) -> [Sky] {
  require 0 <= segment < @blocks.size * width

  @blocks[segment / width].skies.map(sky => sky.at(segment % width))
}

pub spec fn Schedule.summaries(self, segment: Int) -> [Summary] {
  require 0 <= segment < @blocks.size * width

  @blocks[segment / width].summaries(segment % width)
}

// Whether every segment has the plain version's choices, in every hour.
pub spec fn Schedule.is_for(self, county: County, segments: [Segment]) -> Bool {
  @menu.is_for(county)
    and @blocks.size == segments.size.ceil_div(width)
    and every s, segment in segments {
      are_runs_of(@menu.items, @summaries(s), plain.hourly(county, segment, @skies_of(s)))
    }
}

// Whether these are the blocks from number `first` on.
pub spec fn are_blocks_for(
  blocks: [Block],
  first: Int,
  county: County,
  menu: Menu,
  segments: [Segment],
) -> Bool {
  every i, block in blocks {
    from = (first + i) * width
    0 <= from < segments.size
      and block.is_for(county, menu, segments[from..min(from + width, segments.size)])
  }
}

pub proof fn right_blocks_suffice(schedule: Schedule, county: County, segments: [Segment]) {
  require schedule.menu.is_for(county), schedule.blocks.size == segments.size.ceil_div(width)
  require are_blocks_for(schedule.blocks, 0, county, schedule.menu, segments)
  claim schedule.is_for(county, segments)

  prove every s, segment in segments {
    from = s / width * width
    segments[from..min(from + width, segments.size)][s % width] == segment
      and are_runs_of(
        schedule.menu.items,
        schedule.summaries(s),
        plain.hourly(county, segment, schedule.skies_of(s)),
      )
  }
}

pub inline fn Schedule.of_segment(self, segment: Size) -> Runs {
  claim segment < @blocks.size * width and result.summaries() == @summaries(segment)

  @blocks[segment / width].of_lane(segment % width)
}

// The length of the storm. Every segment has the same hours.
pub fn Schedule.hours(self) -> Size { @of_segment(0).hours() }

pub fn Schedule.run_count(self) -> Int { @blocks.sum(block => Int(block.runs.size)) }

pub fn Schedule.of(county: County, segments: [Segment], forecast: Forecast) -> Schedule {
  require forecast.blocks.size == segments.size.ceil_div(width)
  claim result.is_for(county, segments) by { right_blocks_suffice(result, county, segments) }
  claim result.first_hour == forecast.first_hour
  claim every s in 0..segments.size { result.skies_of(s) == forecast.of_segment(s) }

  menu = Menu.of(county)
  blocks = parallel.filled_by(forecast.blocks.size, number => {
    Block.of(county, menu, segments.chunk_up_to(number, width), forecast.blocks[number])
  })

  Schedule { menu, first_hour: forecast.first_hour, blocks }
}
