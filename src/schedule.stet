// What's to be done to each segment if the shed covers everything. It's kept as runs of hours with
// the same orders, which take far less room than the hours do, and are what the sheets print.
import masks
import parallel
import ./choice { Choice, Reason, is_safe }
import ./county { County, Treatment }
import ./forecast { Forecast, Hour, SkyLanes, width }
import ./plain
import ./segments { Segment }
import ./units { Rate, Temperature }
import ./vector { ChoiceLanes }

// A longer stretch with the same orders is kept as several runs.
const max_run_hours = 64

// `low` and `high` are the pavement's coldest and warmest in those hours.
pub data Run {
  hours: Int where 1 <= it <= max_run_hours,
  low: Temperature,
  high: Temperature,
  treatment: Treatment,
  rate: Rate,
  reason: Reason,
}

// A run in 48 bits. From the lowest, it has 12 each for its low and its high, 14 for its rate, 4
// for its treatment and reason, and 6 for its hours.
pub type PackedRun { bytes: [u8; 6] }

const reasons = 3  // The shed isn't a reason until the plan is cut back.
const coldest = -2000

inline fn pack(
  choices: ChoiceLanes,
  k: Int,
  hours: i16,
  low: Temperature,
  high: Temperature,
) -> u64 {
  orders = Int(choices.treatment[k]) * reasons + choices.reason[k]
  u64(low - coldest)
    | (u64(high - coldest) << 12)
    | (u64(choices.rate[k]) << 24)
    | (u64(orders) << 38)
    | (u64(hours - 1) << 42)
}

pub inline fn PackedRun.unpack(self) -> Run {
  bits = Int(@bytes.load_le32(0)) | (Int(@bytes.load_le16(4)) << 32)
  orders = (bits >> 38) & 15
  Run {
    low: Temperature((bits & 4095) + coldest),
    high: Temperature(((bits >> 12) & 4095) + coldest),
    rate: Rate((bits >> 24) & 16_383),
    treatment: Treatment.all[orders / reasons],
    reason: Reason.all[orders % reasons],
    hours: (bits >> 42) + 1,
  }
}

// A segment that's cut back gets sand wherever it would have had salt or brine.
pub inline fn PackedRun.as_issued(self, county: County, is_cut_back: Bool) -> Run {
  run = @unpack()
  if is_cut_back and run.treatment is :salt | :brine {
    Run { ..run, treatment: :sand, rate: county.sand_rate, reason: :shed_short }
  } else {
    run
  }
}

// The runs for a block of segments. Lane k's are at `starts[k]..starts[k + 1]`.
pub type Block { runs: List<PackedRun>, starts: [u32; width + 1] }

pub inline fn Block.of_lane(self, lane: Int) -> [PackedRun] {
  @runs[@starts[lane]..@starts[lane + 1]]
}

// Whether the runs cover these choices in order, and have their orders and temperatures.
spec fn are_runs_of(runs: [PackedRun], choices: [Choice]) -> Bool {
  first = runs.first() else return choices.is_empty()
  run = first.unpack()
  covered = choices.first_items(run.hours)
  covered.size == run.hours
    and (every choice in covered {
      choice.treatment == run.treatment
        and choice.rate == run.rate
        and choice.reason == run.reason
        and run.low <= choice.pavement <= run.high
    })
    and (any choice in covered { choice.pavement == run.low })
    and (any choice in covered { choice.pavement == run.high })
    and are_runs_of(runs[1..], choices[run.hours..])
}

spec fn Run.is_safe(self, county: County, segment: Segment) -> Bool {
  at_coldest = Choice { pavement: @low, treatment: @treatment, rate: @rate, reason: @reason }
  is_safe(county, segment, at_coldest)
}

pub fn Block.of(county: County, segments: [Segment], skies: [SkyLanes]) -> Block {
  require segments.size <= width
  tested claim every k, segment in segments {
    are_runs_of(result.of_lane(k), plain.choose(county, segment, skies.map(sky => sky.at(k))))
  }

  tested claim every k, segment in segments {
    every run in result.of_lane(k) { run.unpack().is_safe(county, segment) }
  }

  in_lanes(ended_runs(vector.choose_block(county, segments, skies)))
}

// Returns the runs in the order that they end, each packed, with its lane above its 48 bits.
simd fn ended_runs(hours: [ChoiceLanes]) -> List<u64> {
  var ended = List<u64>()
  first = hours.first() else return ended
  ended.reserve(16 * width)

  var low = first.pavement, high = first.pavement, length = [i16(1); width]
  for hour in 1..hours.size {
    before = hours[hour - 1]
    now = hours[hour]
    var ends = [i16(0); width]
    for k in 0..width {
      differences = (now.treatment[k] ^ before.treatment[k])
        | (now.rate[k] ^ before.rate[k])
        | (now.reason[k] ^ before.reason[k])
      ends[k] = if (differences != 0) | (length[k] == max_run_hours) { -1 } else { 0 }
    }

    var lanes = u64(masks.bitmask_x32(k => ends[k] != 0))
    while lanes != 0 {
      k = masks.first_set_bit(lanes)
      ended.push(pack(before, k, length[k], low[k], high[k]) | (u64(k) << 48))
      lanes = masks.clear_first_set_bit(lanes)
    }

    for k in 0..width {
      low[k] = if ends[k] != 0 { now.pavement[k] } else { min(low[k], now.pavement[k]) }
      high[k] = if ends[k] != 0 { now.pavement[k] } else { max(high[k], now.pavement[k]) }
      length[k] = if ends[k] != 0 { 1 } else { length[k] + 1 }
    }
  }

  for k in 0..width {
    ended.push(pack(hours[hours.size - 1], k, length[k], low[k], high[k]) | (u64(k) << 48))
  }

  ended
}

// A counting sort by lane.
fn in_lanes(ended: [u64]) -> Block {
  var starts = [u32(0); width + 1]
  for bits in ended { starts[Int(bits >> 48) + 1] += 1 }
  for k in 0..width { starts[k + 1] += starts[k] }

  var runs = List.filled(ended.size, PackedRun { bytes: [0; 6] }), next = copy starts
  for bits in ended {
    edit at = next[Int(bits >> 48)]
    runs[at].bytes.copy_from(bits.le_bytes()[..6])
    at += 1
  }

  Block { runs, starts }
}

// Segment number s is in lane s % width of block s / width.
pub data Schedule { first_hour: Hour, blocks: List<Block> }

pub inline fn Schedule.of_segment(self, segment: Size) -> [PackedRun] {
  @blocks[segment / width].of_lane(segment % width)
}

pub fn Schedule.run_count(self) -> Int { @blocks.sum(block => Int(block.runs.size)) }

pub fn Schedule.of(county: County, segments: [Segment], forecast: Forecast) -> Schedule {
  require forecast.blocks.size == segments.size.ceil_div(width)

  blocks = parallel.filled_by(forecast.blocks.size, number => {
    Block.of(county, segments.chunk_up_to(number, width), forecast.blocks[number])
  })

  Schedule { first_hour: forecast.first_hour, blocks }
}
