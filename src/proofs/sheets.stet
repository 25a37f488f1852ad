// Why a segment's lines say what it gets in each hour.
part of sheets

spec fn lines_of(work: Work, s: Size) -> [Summary] {
  require s < work.roads.segments.size

  merged(work.items(s), work.schedule.summaries(s))
}

spec fn number_in(items: [Item], run: Summary) -> Int { items.get(run.orders)?.number else -1 }

// The runs as they're printed, with any neighbors that have the same orders joined.
spec fn merged(items: [Item], runs: [Summary]) -> [Summary] {
  run = runs.last() else return []
  lines = merged(items, runs[..runs.size - 1])
  orders = number_in(items, run)
  if lines.last() is some(line) and line.orders == orders {
    (low, high) = (min(line.low, run.low), max(line.high, run.high))
    lines[..lines.size - 1] + [Summary { hours: line.hours + run.hours, low, high, orders }]
  } else {
    lines + [Summary { ..run, orders }]
  }
}

proof fn merging_keeps_runs(all: [Item], items: [Item], runs: [Summary], choices: [Choice]) {
  require are_runs_of(items, runs, choices), every item in items { all.get(item.number) == item }
  claim are_runs_of(all, merged(items, runs), choices)

  if runs.last() is some(run) {
    start = choices.size - run.hours
    merging_keeps_runs(all, items, runs[..runs.size - 1], choices[..start])
  }
}
