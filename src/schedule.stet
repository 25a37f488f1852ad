// What's to be done to each segment if the shed covers everything. It's kept as runs of hours with
// the same orders, which take far less room than the hours do, and are what the sheets print.
import masks
import parallel
import ./choice { Choice, is_safe }
import ./county { County }
import ./forecast { Forecast, Hour, SkyLanes, width }
import ./menu { Menu, Orders }
import ./plain
import ./segments { Segment }
import ./units { Temperature }
import ./vector { ChoiceLanes }

// A longer stretch with the same orders is kept as several runs.
const max_run_hours = 256

// Some hours with the same orders, in 48 bits. From the lowest, it has 12 each for its low and its
// high, 8 for its hours and 16 for its orders.
pub type Run { bytes: [u8; 6] }

const coldest = -2000

inline fn pack(low: Temperature, high: Temperature, hours: i16, orders: u16) -> u64 {
  u64(low - coldest) | (u64(high - coldest) << 12) | (u64(hours - 1) << 24) | (u64(orders) << 32)
}

// The pavement's coldest and warmest in those hours.
pub inline fn Run.low(self) -> Temperature {
  Temperature(Int(@bytes.load_le16(0) & 4095) + coldest)
}

pub inline fn Run.high(self) -> Temperature { Temperature(Int(@bytes.load_le16(1) >> 4) + coldest) }

pub inline fn Run.hours(self) -> Int { Int(@bytes[3]) + 1 }

// Its number on the menu.
pub inline fn Run.orders(self) -> u16 { @bytes.load_le16(4) }

// The runs for a block of segments. Lane k's are at `starts[k]..starts[k + 1]`.
pub type Block { runs: List<Run>, starts: [u32; width + 1] }

pub inline fn Block.of_lane(self, lane: Int) -> [Run] { @runs[@starts[lane]..@starts[lane + 1]] }

// Whether the runs cover these choices in order, and have their orders and temperatures.
spec fn are_runs_of(menu: Menu, runs: [Run], choices: [Choice]) -> Bool {
  run = runs.first() else return choices.is_empty()
  covered = choices.first_items(run.hours())
  covered.size == run.hours()
    and (every choice in covered {
      choice == choice_at(choice.pavement, menu.items[run.orders()].orders)
        and run.low() <= choice.pavement <= run.high()
    })
    and (any choice in covered { choice.pavement == run.low() })
    and (any choice in covered { choice.pavement == run.high() })
    and are_runs_of(menu, runs[1..], choices[run.hours()..])
}

spec fn choice_at(pavement: Temperature, orders: Orders) -> Choice {
  Choice { pavement, treatment: orders.treatment, rate: orders.rate, reason: orders.reason }
}

// `menu` has to be the county's.
pub fn Block.of(county: County, menu: Menu, segments: [Segment], skies: [SkyLanes]) -> Block {
  require segments.size <= width
  tested claim menu != Menu.of(county) or every k, segment in segments {
    are_runs_of(menu, result.of_lane(k), plain.choose(county, segment, skies.map(sky => sky.at(k))))
  }

  tested claim menu != Menu.of(county) or every k, segment in segments {
    every run in result.of_lane(k) {
      is_safe(county, segment, choice_at(run.low(), menu.items[run.orders()].orders))
    }
  }

  in_lanes(ended_runs(menu, vector.choose_block(county, segments, skies)))
}

// Returns the runs in the order that they end, each packed, with its lane above its 48 bits.
simd fn ended_runs(menu: Menu, hours: [ChoiceLanes]) -> List<u64> {
  var ended = List<u64>()
  first = hours.first() else return ended
  ended.reserve(16 * width)

  var low = first.pavement, high = first.pavement, length = [i16(1); width]
  for hour in 1..hours.size {
    before = hours[hour - 1]
    now = hours[hour]
    var ends = [i16(0); width]
    for k in 0..width {
      differences = (now.treatment[k] ^ before.treatment[k])
        | (now.rate[k] ^ before.rate[k])
        | (now.reason[k] ^ before.reason[k])
      ends[k] = if (differences != 0) | (length[k] == max_run_hours) { -1 } else { 0 }
    }

    var lanes = u64(masks.bitmask_x32(k => ends[k] != 0))
    while lanes != 0 {
      k = masks.first_set_bit(lanes)
      ended.push(pack(low[k], high[k], length[k], orders_in(menu, before, k)) | (u64(k) << 48))
      lanes = masks.clear_first_set_bit(lanes)
    }

    for k in 0..width {
      low[k] = if ends[k] != 0 { now.pavement[k] } else { min(low[k], now.pavement[k]) }
      high[k] = if ends[k] != 0 { now.pavement[k] } else { max(high[k], now.pavement[k]) }
      length[k] = if ends[k] != 0 { 1 } else { length[k] + 1 }
    }
  }

  last = hours[hours.size - 1]
  for k in 0..width {
    ended.push(pack(low[k], high[k], length[k], orders_in(menu, last, k)) | (u64(k) << 48))
  }

  ended
}

inline fn orders_in(menu: Menu, choices: ChoiceLanes, k: Int) -> u16 {
  menu.number_of(choices.treatment[k], choices.rate[k], choices.reason[k])
}

// A counting sort by lane.
fn in_lanes(ended: [u64]) -> Block {
  var starts = [u32(0); width + 1]
  for bits in ended { starts[Int(bits >> 48) + 1] += 1 }
  for k in 0..width { starts[k + 1] += starts[k] }

  var runs = List.filled(ended.size, Run { bytes: [0; 6] }), next = copy starts
  for bits in ended {
    edit at = next[Int(bits >> 48)]
    runs[at].bytes.copy_from(bits.le_bytes()[..6])
    at += 1
  }

  Block { runs, starts }
}

// Segment number s is in lane s % width of block s / width.
pub data Schedule { menu: Menu, first_hour: Hour, blocks: List<Block> }

pub inline fn Schedule.of_segment(self, segment: Size) -> [Run] {
  @blocks[segment / width].of_lane(segment % width)
}

pub fn Schedule.run_count(self) -> Int { @blocks.sum(block => Int(block.runs.size)) }

pub fn Schedule.of(county: County, segments: [Segment], forecast: Forecast) -> Schedule {
  require forecast.blocks.size == segments.size.ceil_div(width)

  menu = Menu.of(county)
  blocks = parallel.filled_by(forecast.blocks.size, number => {
    Block.of(county, menu, segments.chunk_up_to(number, width), forecast.blocks[number])
  })

  Schedule { menu, first_hour: forecast.first_hour, blocks }
}
