// What's to be done to each segment if the shed covers everything. It's kept as runs of hours with
// the same orders, which take far less room than the hours do, and are what the sheets print.
import masks
import parallel
import ./choice { Choice, is_safe }
import ./county { County }
import ./forecast { Forecast, Hour, SkyLanes, width }
import ./menu { Menu, Orders }
import ./plain
import ./segments { Segment }
import ./units { Temperature }
import ./vector { ChoiceLanes }

// Every run ends at a multiple of this many hours into the storm, even if its orders go on.
const max_run_hours = 256

// Some hours with the same orders, in 48 bits. From the lowest, it has 12 each for its low and its
// high, 8 for its hours and 16 for its orders.
pub type Run { bytes: [u8; 6] }

const coldest = -2000
const warmest = 2000

inline fn pack(low: Temperature, high: Temperature, hours: Int, orders: u16) -> Run {
  require 1 <= hours <= max_run_hours

  var bytes = [u8(0); 6]
  bytes.store_le32(0, u32(low - coldest) | (u32(high - coldest) << 12) | (u32(hours - 1) << 24))
  bytes.store_le16(4, orders)
  Run { bytes }
}

// The pavement's coldest and warmest in those hours.
pub inline fn Run.low(self) -> Temperature {
  Temperature(Int(@bytes.load_le16(0) & 4095) + coldest)
}

pub inline fn Run.high(self) -> Temperature { Temperature(Int(@bytes.load_le16(1) >> 4) + coldest) }

pub inline fn Run.hours(self) -> Int { Int(@bytes[3]) + 1 }

// Its number on the menu.
pub inline fn Run.orders(self) -> u16 { @bytes.load_le16(4) }

// The runs for a block of segments. Lane k's are at `starts[k]..starts[k + 1]`.
pub type Block { runs: List<Run>, starts: [u32; width + 1] }

pub inline fn Block.of_lane(self, lane: Int) -> [Run] { @runs[@starts[lane]..@starts[lane + 1]] }

// Whether the runs cover these choices in order, and have their orders and temperatures.
spec fn are_runs_of(menu: Menu, runs: [Run], choices: [Choice]) -> Bool {
  run = runs.first() else return choices.is_empty()
  covered = choices.first_items(run.hours())
  covered.size == run.hours()
    and (every choice in covered {
      choice == choice_at(choice.pavement, menu.items[run.orders()].orders)
        and run.low() <= choice.pavement <= run.high()
    })
    and (any choice in covered { choice.pavement == run.low() })
    and (any choice in covered { choice.pavement == run.high() })
    and are_runs_of(menu, runs[1..], choices[run.hours()..])
}

spec fn choice_at(pavement: Temperature, orders: Orders) -> Choice {
  Choice { pavement, treatment: orders.treatment, rate: orders.rate, reason: orders.reason }
}

// `menu` has to be the county's.
pub fn Block.of(county: County, menu: Menu, segments: [Segment], skies: [SkyLanes]) -> Block {
  require segments.size <= width
  tested claim menu != Menu.of(county) or every k, segment in segments {
    are_runs_of(menu, result.of_lane(k), plain.choose(county, segment, skies.map(sky => sky.at(k))))
  }

  tested claim menu != Menu.of(county) or every k, segment in segments {
    every run in result.of_lane(k) {
      is_safe(county, segment, choice_at(run.low(), menu.items[run.orders()].orders))
    }
  }

  runs_of(menu, vector.choose_block(county, segments, skies))
}

// Has 1 in each lane whose run ends just before `hour`.
inline fn run_ends(hours: [ChoiceLanes], hour: Size) -> [i16; width] {
  if hour == hours.size or hour % max_run_hours == 0 { return [1; width] }

  before = hours[hour - 1]
  now = hours[hour]
  var ends = [i16(0); width]
  for k in 0..width {
    differences = (now.treatment[k] ^ before.treatment[k])
      | (now.rate[k] ^ before.rate[k])
      | (now.reason[k] ^ before.reason[k])
    ends[k] = if differences != 0 { 1 } else { 0 }
  }

  ends
}

// Counts each lane's runs first, so that each can be put in its place as it ends.
simd fn runs_of(menu: Menu, hours: [ChoiceLanes]) -> Block {
  var starts = [u32(0); width + 1]
  for first in 0..hours.size by max_run_hours {
    var counts = [i16(0); width]
    for hour in first..min(first + max_run_hours, hours.size) {
      ends = run_ends(hours, hour + 1)
      for k in 0..width { counts[k] += ends[k] }
    }

    for k in 0..width { starts[k + 1] += u32(counts[k]) }
  }

  for k in 0..width { starts[k + 1] += starts[k] }

  var runs = List.filled(starts[width], Run { bytes: [0; 6] }), next = copy starts
  var low: [Temperature; width] = [warmest; width], high: [Temperature; width] = [coldest; width]
  var began = [0; width]
  for hour, now in hours {
    for k in 0..width {
      low[k] = min(low[k], now.pavement[k])
      high[k] = max(high[k], now.pavement[k])
    }

    ends = run_ends(hours, hour + 1)
    var lanes = u64(masks.bitmask_x32(k => ends[k] != 0))
    while lanes != 0 {
      k = masks.first_set_bit(lanes)
      orders = menu.number_of(now.treatment[k], now.rate[k], now.reason[k])
      runs[next[k]] = pack(low[k], high[k], hour + 1 - began[k], orders)
      next[k] += 1
      began[k] = hour + 1
      lanes = masks.clear_first_set_bit(lanes)
    }

    for k in 0..width {
      low[k] = if ends[k] != 0 { warmest } else { low[k] }
      high[k] = if ends[k] != 0 { coldest } else { high[k] }
    }
  }

  Block { runs, starts }
}

// Segment number s is in lane s % width of block s / width.
pub data Schedule { menu: Menu, first_hour: Hour, blocks: List<Block> }

pub inline fn Schedule.of_segment(self, segment: Size) -> [Run] {
  @blocks[segment / width].of_lane(segment % width)
}

pub fn Schedule.run_count(self) -> Int { @blocks.sum(block => Int(block.runs.size)) }

pub fn Schedule.of(county: County, segments: [Segment], forecast: Forecast) -> Schedule {
  require forecast.blocks.size == segments.size.ceil_div(width)

  menu = Menu.of(county)
  blocks = parallel.filled_by(forecast.blocks.size, number => {
    Block.of(county, menu, segments.chunk_up_to(number, width), forecast.blocks[number])
  })

  Schedule { menu, first_hour: forecast.first_hour, blocks }
}
