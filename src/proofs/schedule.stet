// Why the packed runs are the choices. `progress` sums up one lane in the plain way. The vector
// code is proved to store what that does, and that is proved to be right.
part of schedule

spec fn summary_in(bits: u32, excess: u16) -> Summary {
  opaque

  low = Int(bits & 4095) + coldest
  Summary {
    hours: Int((bits >> 12) & 127) + 1,
    low,
    high: low + Int((bits >> 19) & 255) + 256 * Int(excess & 15),
    orders: Int(bits >> 27) + 32 * Int(excess >> 4),
  }
}

spec fn stored_at(runs: [u32], excess: [u16], i: Int) -> Summary {
  summary_in(runs.get(i) else 0, excess.get(i) else 0)
}

spec fn stored_in(runs: [u32], excess: [u16], from: Int, to: Int) -> [Summary] {
  claim result.size == max(to - from, 0)
  claim every i, run in result { run == stored_at(runs, excess, from + i) }

  range_list(from, to).map(i => stored_at(runs, excess, i))
}

// Whether a run ends just before `hour`, in lane k.
spec fn is_end(hours: [ChoiceLanes], k: Int, hour: Int) -> Bool {
  require 0 <= k < width, 0 < hour <= hours.size

  hour == hours.size
    or hour % max_run_hours == 0
    or hours[hour].treatment[k] != hours[hour - 1].treatment[k]
    or hours[hour].rate[k] != hours[hour - 1].rate[k]
    or hours[hour].reason[k] != hours[hour - 1].reason[k]
}

spec fn ends_by(hours: [ChoiceLanes], k: Int, hour: Int) -> Int {
  require 0 <= k < width, 0 <= hour <= hours.size
  claim result >= 0

  if hour == 0 { 0 } else { ends_by(hours, k, hour - 1) + Int(is_end(hours, k, hour)) }
}

proof fn ends_only_grow(hours: [ChoiceLanes], k: Int, hour: Int, later: Int) {
  require 0 <= k < width, 0 <= hour <= later <= hours.size
  claim ends_by(hours, k, hour) <= ends_by(hours, k, later)
}

spec fn are_starts(starts: [u32; width + 1], hours: [ChoiceLanes]) -> Bool {
  (every k in 0..width { starts[k + 1] == starts[k] + ends_by(hours, k, hours.size) })
    and every k in 0..=width {
      every j in 0..k { starts[j + 1] <= starts[k] }
    }
}

// The runs that have ended, and the first hour and the temperatures of the one that hasn't.
spec data Progress { runs: List<Summary>, began: Int, low: Int, high: Int }

spec fn progress(menu: Menu, hours: [ChoiceLanes], k: Int, hour: Int) -> Progress {
  require 0 <= k < width, 0 <= hour <= hours.size
  claim result.runs.size == ends_by(hours, k, hour) and 0 <= result.began <= hour

  if hour == 0 {
    return Progress { runs: [], began: 0, low: warmest, high: coldest }
  }

  was = progress(menu, hours, k, hour - 1)
  choice = hours[hour - 1].at(k)
  (low, high) = (min(was.low, choice.pavement), max(was.high, choice.pavement))
  if not is_end(hours, k, hour) { return Progress { ..was, low, high } }

  run = Summary { hours: hour - was.began, low, high, orders: menu.position(orders_of(choice)) }
  Progress { runs: was.runs + [run], began: hour, low: warmest, high: coldest }
}

// Whether lane k's part of the block has these runs, up to `next`, and no excess after them.
spec fn has_placed(
  runs: [u32],
  excess: [u16],
  starts: [u32; width + 1],
  k: Int,
  next: Int,
  placed: [Summary],
) -> Bool {
  require 0 <= k < width

  next == starts[k] + placed.size
    and next <= starts[k + 1]
    and (every i in Int(starts[k])..next { stored_at(runs, excess, i) == placed[i - starts[k]] })
    and every i in next..Int(starts[k + 1]) { (excess.get(i) else 0) == 0 }
}

proof fn progress_is_right(menu: Menu, hours: [ChoiceLanes], choices: [Choice], k: Int, hour: Int) {
  require 0 <= k < width, 0 <= hour <= hours.size, choices.size == hours.size
  require every h in 0..hours.size { choices[h] == hours[h].at(k) }
  require every run in progress(menu, hours, k, hour).runs { run.orders >= 0 }
  decreases hour

  spec now = progress(menu, hours, k, hour)
  claim are_runs_of(menu.items, now.runs, choices[..now.began])
  claim if now.began == hour {
    now.low == warmest and now.high == coldest
  } else {
    hour < hours.size
      and is_range_of(now.low, now.high, choices[now.began..hour])
      and every h in now.began..hour { orders_of(choices[h]) == orders_of(choices[hour]) }
  }

  if hour > 0 { progress_is_right(menu, hours, choices, k, hour - 1) }
}

proof fn all_stored(
  menu: Menu,
  hours: [ChoiceLanes],
  runs: [u32],
  excess: [u16],
  starts: [u32; width + 1],
  k: Int,
) {
  require 0 <= k < width
  require has_placed(
    runs,
    excess,
    starts,
    k,
    starts[k + 1],
    progress(menu, hours, k, hours.size).runs,
  )
  claim are_runs_of(
    menu.items,
    stored_in(runs, excess, starts[k], starts[k + 1]),
    hours.map(lanes => lanes.at(k)),
  )

  // What was stored is what the plain way gives.
  prove stored_in(runs, excess, starts[k], starts[k + 1])
    == progress(menu, hours, k, hours.size).runs

  progress_is_right(menu, hours, hours.map(lanes => lanes.at(k)), k, hours.size)
}
