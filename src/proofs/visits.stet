// Why a pass has every visit in its hour, and why the visits' shares add up to the route's load.
part of visits

pub proof fn shares_go_on(work: Work, first: [Visit], more: [Visit], figure: Figure) {
  require are_shares(work, first, 0, figure),
    are_shares(work, more, usage_of(work, first, figure.material), figure)
  claim are_shares(work, first + more, 0, figure)

  if more.size > 0 { shares_go_on(work, first, more[..more.size - 1], figure) }
}

pub proof fn first_shares_stand(work: Work, first: [Visit], more: [Visit], figure: Figure) {
  require are_shares(work, first + more, 0, figure)
  claim are_shares(work, first, 0, figure)

  if more.size > 0 {
    first_shares_stand(work, first, more[..more.size - 1], figure)
  }
}

pub proof fn shares_add_up(work: Work, visits: [Visit], figure: Figure) {
  require are_shares(work, visits, 0, figure)
  claim loaded_for(visits, figure)
    == rounded(work.county, usage_of(work, visits, figure.material), figure)

  if visits.size > 0 { shares_add_up(work, visits[..visits.size - 1], figure) }
}

pub proof fn none_is_negative(work: Work, visits: [Visit], material: Material) {
  claim usage_of(work, visits, material) >= 0

  prove every visit in visits {
    usage_in(work, visit.place.segment, visit.place.elapsed, material) >= 0
  }
}

// Whether `pass` has the visits to these segments, with their shares. The route's usage was `start`
// before them and is `so_far` after them, and `loaded` is that rounded up.
spec fn is_pass_so_far(
  work: Work,
  segments: [Int],
  elapsed: Int,
  pass: [Visit],
  start: Usage,
  so_far: Usage,
  loaded: Load,
) -> Bool {
  are_visits(work, segments, elapsed, pass)
    and (every material: Material {
      usage_of(work, pass, material) == segments.sum(s => usage_in(work, s, elapsed, material))
        and so_far.amount(material) == start.amount(material) + usage_of(work, pass, material)
    })
    and every figure: Figure {
      loaded.amount(figure) == rounded(work.county, so_far.amount(figure.material), figure)
        and are_shares(work, pass, start.amount(figure.material), figure)
    }
}

proof fn hour_adds_up(work: Work, segments: [Int], elapsed: Int) {
  require every s in segments {
    0 <= s < work.roads.segments.size and 0 <= elapsed < work.choices(s).size
  }

  claim every material: Material {
    route_usage_through(work, segments, elapsed + 1, material)
      == route_usage_through(work, segments, elapsed, material)
        + segments.sum(s => usage_in(work, s, elapsed, material))
  } by {
    prove every s in segments {
      usage_through(work, s, elapsed + 1, material)
        == usage_through(work, s, elapsed, material) + usage_in(work, s, elapsed, material)
    }
  }
}

proof fn runs_fill_the_storm(work: Work, s: Int) {
  require 0 <= s < work.roads.segments.size
  claim hours_of(work.schedule.summaries(s)) == work.choices(s).size

  keeps_the_rules(work, s)
  schedule.runs_fill_the_hours(work.items(s), work.schedule.summaries(s), work.choices(s))
}

proof fn next_run_begins(stop: Stop, work: Work, elapsed: Int) {
  require stop.is_at(work, elapsed), elapsed == stop.until < work.choices(stop.segment).size

  spec runs = work.schedule.summaries(stop.segment)
  spec items = work.items(stop.segment)
  spec choices = work.choices(stop.segment)
  claim runs.get(stop.next_run) is some(run)
    and 0 <= run.orders < items.size
    and elapsed < elapsed + run.hours <= choices.size
    and every hour in elapsed..elapsed + run.hours {
      orders_of(choices[hour]) == items[run.orders].orders
    }

  keeps_the_rules(work, stop.segment)
  runs_fill_the_storm(work, stop.segment)
  schedule.run_has_its_hours(items, runs, choices, stop.next_run)
}
