// Why a segment's runs are still the plain version's choices once it's cut back, and what they use.
part of work

pub proof fn keeps_the_rules(work: Work, s: Int) {
  require 0 <= s < work.roads.segments.size
  claim work.follows_plain(s) and work.is_safe(s)

  (county, segment, runs) = (work.county, work.roads.segments[s], work.schedule.summaries(s))
  menu = work.schedule.menu
  sanding_keeps_runs(county, menu.items, menu.as_issued(true), runs, work.full_choices(s))
  schedule.runs_are_safe(county, segment, work.items(s), runs, work.choices(s))
}

proof fn sanding_keeps_runs(
  county: County,
  full: [Item],
  cut: [Item],
  runs: [Summary],
  choices: [Choice],
) {
  require are_runs_of(full, runs, choices), cut.size == full.size
  require every number, item in full { cut[number].orders == item.orders.cut_back(county) }
  claim are_runs_of(cut, runs, sanded(county, choices))

  if runs.last() is some(run) {
    start = choices.size - run.hours
    sanding_keeps_runs(county, full, cut, runs[..runs.size - 1], choices[..start])
    prove sanded(county, choices)[..start] == sanded(county, choices[..start])
  }
}

pub proof fn takes_all_or_nothing(work: Work, s: Int, material: Material) {
  require 0 <= s < work.roads.segments.size, material is not :sand
  claim work.usage_of(s, material)
    == if work.is_cut_back(s) { 0 } else { work.full_usage_of(s, material) }

  rates = rates_in(sanded(work.county, work.full_choices(s)))
  prove rates.salt == 0 and rates.brine == 0
}

proof fn runs_give_the_usage(work: Work, s: Int) {
  require 0 <= s < work.roads.segments.size

  spec rates = rates_in_runs(work.items(s), work.schedule.summaries(s))
  claim rates == rates_in(work.choices(s))
  claim max(rates.salt, max(rates.brine, rates.sand)) <= max_hours * max_rate
  claim every run in work.schedule.summaries(s) {
    0 <= run.orders < min(work.items(s).size, 65_536)
  }

  keeps_the_rules(work, s)
  usage.runs_add_up(work.items(s), work.schedule.summaries(s), work.choices(s))
  usage.rates_are_limited(work.choices(s))
}
