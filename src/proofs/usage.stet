// Why a segment's runs add up to the rates of its hours, and why those sums can't overflow.
part of usage

pub proof fn runs_add_up(items: [Item], runs: [Summary], choices: [Choice]) {
  require are_runs_of(items, runs, choices)
  claim rates_in_runs(items, runs) == rates_in(choices)

  if runs.last() is some(run) {
    (start, item) = (choices.size - run.hours, items[run.orders])
    runs_add_up(items, runs[..runs.size - 1], choices[..start])
    sum_bounds(choices[start..], choice => rate_of(choice, :salt), item.salt, item.salt)
    sum_bounds(choices[start..], choice => rate_of(choice, :brine), item.brine, item.brine)
    sum_bounds(choices[start..], choice => rate_of(choice, :sand), item.sand, item.sand)
  }
}

pub proof fn hour_adds_its_item(choices: [Choice], hour: Int, item: Item) {
  require 0 <= hour < choices.size, orders_of(choices[hour]) == item.orders

  spec before = rates_in(choices[..hour])
  claim rates_in(choices[..hour + 1]) == Rates {
    salt: before.salt + item.salt,
    brine: before.brine + item.brine,
    sand: before.sand + item.sand,
  }
}

pub proof fn rates_are_limited(choices: [Choice]) {
  require choices.size <= max_hours

  spec rates = rates_in(choices)
  claim max(rates.salt, max(rates.brine, rates.sand)) <= max_hours * max_rate
}

proof fn rates_only_grow(items: [Item], runs: [Summary], count: Int) {
  require 0 <= count <= runs.size, every run in runs { run.hours >= 0 }

  spec part = rates_in_runs(items, runs[..count])
  spec whole = rates_in_runs(items, runs)
  claim 0 <= part.salt <= whole.salt
    and 0 <= part.brine <= whole.brine
    and 0 <= part.sand <= whole.sand

  if runs.size > 0 {
    rates_only_grow(items, runs[..runs.size - 1], min(count, runs.size - 1))
  }
}
