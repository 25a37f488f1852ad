// What's to be done to each segment if the shed covers everything. It's kept as runs of hours with
// the same orders, which take far less room than the hours do, and are what the sheets print.
import masks
import parallel
import ./choice { Choice, is_safe }
import ./county { County }
import ./forecast { Forecast, Hour, SkyLanes, width }
import ./menu { Menu, Orders }
import ./plain
import ./segments { Segment }
import ./units { Temperature }
import ./vector { ChoiceLanes }

// Every run ends at a multiple of this many hours into the storm, even if its orders go on.
const max_run_hours = 128

// Some hours with the same orders. `low` and `high` are the pavement's coldest and warmest in them,
// and `orders` is a number on the menu.
pub data Run {
  hours: Int where 1 <= it <= max_run_hours,
  low: Temperature,
  high: Temperature,
  orders: u16,
}

const coldest = -2000
const warmest = 2000

// A run usually fits in 32 bits. From the lowest, they have 12 for its low, 7 for its hours, 8 for
// its spread of temperatures and 5 for its orders. Any higher bits of those last two are its
// excess.
inline fn Run.pack(self) -> (u32, u16) {
  spread = u32(@high - @low)
  bits = u32(@low - coldest)
    | (u32(@hours - 1) << 12)
    | ((spread & 255) << 19)
    | (u32(@orders & 31) << 27)
  (bits, u16(spread >> 8) | ((@orders >> 5) << 4))
}

inline fn unpack(bits: u32, excess: u16) -> Run {
  low = Int(bits & 4095) + coldest
  spread = Int((bits >> 19) & 255) | (Int(excess & 15) << 8)
  Run {
    hours: hours_in(bits),
    low: Temperature(low),
    high: Temperature(low + spread),
    orders: orders_in(bits, excess),
  }
}

inline fn hours_in(bits: u32) -> Int { Int((bits >> 12) & 127) + 1 }
inline fn orders_in(bits: u32, excess: u16) -> u16 { u16(bits >> 27) | ((excess >> 4) << 5) }

// The runs for a block of segments. Lane k's are at `starts[k]..starts[k + 1]`. `excess` stops
// after the last one that has any, so it's usually empty.
pub type Block { runs: List<u32>, excess: List<u16>, starts: [u32; width + 1] }

// One segment's runs.
pub type Runs { bits: [u32], excess: [u16] }

pub inline fn Runs.size(self) -> Size { @bits.size }

pub inline fn Runs.at(self, i: Int) -> Run { unpack(@bits[i], @excess.get(i) else 0) }

// These save unpacking a whole run.
pub inline fn Runs.hours_at(self, i: Int) -> Int {
  require 0 <= i < @size()

  hours_in(@bits[i])
}

pub inline fn Runs.orders_at(self, i: Int) -> u16 {
  require 0 <= i < @size()

  orders_in(@bits[i], @excess.get(i) else 0)
}

pub fn Runs.list(self) -> List<Run> { List.filled_by(@size(), i => @at(i)) }

pub inline fn Block.of_lane(self, lane: Int) -> Runs {
  from = Int(@starts[lane])
  Runs { bits: @runs[from..@starts[lane + 1]], excess: @excess[min(from, @excess.size)..] }
}

// Whether the runs cover these choices in order, and have their orders and temperatures.
spec fn are_runs_of(menu: Menu, runs: [Run], choices: [Choice]) -> Bool {
  run = runs.first() else return choices.is_empty()
  covered = choices.first_items(run.hours)
  covered.size == run.hours
    and (every choice in covered {
      choice == choice_at(choice.pavement, menu.items[run.orders].orders)
        and run.low <= choice.pavement <= run.high
    })
    and (any choice in covered { choice.pavement == run.low })
    and (any choice in covered { choice.pavement == run.high })
    and are_runs_of(menu, runs[1..], choices[run.hours..])
}

spec fn choice_at(pavement: Temperature, orders: Orders) -> Choice {
  Choice { pavement, treatment: orders.treatment, rate: orders.rate, reason: orders.reason }
}

// `menu` has to be the county's.
pub fn Block.of(county: County, menu: Menu, segments: [Segment], skies: [SkyLanes]) -> Block {
  require segments.size <= width
  tested claim menu != Menu.of(county) or every k, segment in segments {
    are_runs_of(
      menu,
      result.of_lane(k).list(),
      plain.choose(county, segment, skies.map(sky => sky.at(k))),
    )
  }

  tested claim menu != Menu.of(county) or every k, segment in segments {
    every run in result.of_lane(k).list() {
      is_safe(county, segment, choice_at(run.low, menu.items[run.orders].orders))
    }
  }

  runs_of(menu, vector.choose_block(county, segments, skies))
}

// Has 1 in each lane whose run ends just before `hour`.
inline fn run_ends(hours: [ChoiceLanes], hour: Size) -> [i16; width] {
  if hour == hours.size or hour % max_run_hours == 0 { return [1; width] }

  before = hours[hour - 1]
  now = hours[hour]
  var ends = [i16(0); width]
  for k in 0..width {
    differences = (now.treatment[k] ^ before.treatment[k])
      | (now.rate[k] ^ before.rate[k])
      | (now.reason[k] ^ before.reason[k])
    ends[k] = if differences != 0 { 1 } else { 0 }
  }

  ends
}

// Counts each lane's runs first, so that each can be put in its place as it ends.
simd fn runs_of(menu: Menu, hours: [ChoiceLanes]) -> Block {
  var starts = [u32(0); width + 1]
  for first in 0..hours.size by max_run_hours {
    var counts = [i16(0); width]
    for hour in first..min(first + max_run_hours, hours.size) {
      ends = run_ends(hours, hour + 1)
      for k in 0..width { counts[k] += ends[k] }
    }

    for k in 0..width { starts[k + 1] += u32(counts[k]) }
  }

  for k in 0..width { starts[k + 1] += starts[k] }

  var runs = List.filled(starts[width], u32(0)), excess = List<u16>(), next = copy starts
  var low: [Temperature; width] = [warmest; width], high: [Temperature; width] = [coldest; width]
  var began = [0; width]
  for hour, now in hours {
    for k in 0..width {
      low[k] = min(low[k], now.pavement[k])
      high[k] = max(high[k], now.pavement[k])
    }

    ends = run_ends(hours, hour + 1)
    var lanes = u64(masks.bitmask_x32(k => ends[k] != 0))
    while lanes != 0 {
      k = masks.first_set_bit(lanes)
      orders = menu.number_of(now.treatment[k], now.rate[k], now.reason[k])
      (bits, more) = Run { hours: hour + 1 - began[k], low: low[k], high: high[k], orders }.pack()
      runs[next[k]] = bits
      if more != 0 {
        excess.grow_to(next[k] + 1, 0)
        excess[next[k]] = more
      }

      next[k] += 1
      began[k] = hour + 1
      lanes = masks.clear_first_set_bit(lanes)
    }

    for k in 0..width {
      low[k] = if ends[k] != 0 { warmest } else { low[k] }
      high[k] = if ends[k] != 0 { coldest } else { high[k] }
    }
  }

  Block { runs, excess, starts }
}

// Segment number s is in lane s % width of block s / width.
pub data Schedule { menu: Menu, first_hour: Hour, blocks: List<Block> }

pub inline fn Schedule.of_segment(self, segment: Size) -> Runs {
  @blocks[segment / width].of_lane(segment % width)
}

pub fn Schedule.run_count(self) -> Int { @blocks.sum(block => Int(block.runs.size)) }

pub fn Schedule.of(county: County, segments: [Segment], forecast: Forecast) -> Schedule {
  require forecast.blocks.size == segments.size.ceil_div(width)

  menu = Menu.of(county)
  blocks = parallel.filled_by(forecast.blocks.size, number => {
    Block.of(county, menu, segments.chunk_up_to(number, width), forecast.blocks[number])
  })

  Schedule { menu, first_hour: forecast.first_hour, blocks }
}
