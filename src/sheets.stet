// The printed route sheets.
part proofs/sheets

import ./batches
import ./choice { Choice }
import ./columns { Columns, longest_run_line, run_line }
import ./layout
import ./load { Load }
import ./menu { Item }
import ./pen { Pen }
import ./plan { Plan }
import ./schedule { Runs, Summary, are_runs_of }
import ./segments { Leg, Segment }
import ./wording { amounts, longest_load_line }
import ./work { Work, keeps_the_rules }

// A core formats about this many lines at a time.
const piece_lines = 8192

// Passes `print` a sheet for each route, a piece at a time.
pub fn route_sheets<E>(plan: Plan, print: nonblocking fn([u8]) fails E, lines: Size = piece_lines) {
  sheets = Sheets.of(plan)
  count = plan.work.roads.segments.size
  per_piece = max(count * lines / (count + plan.work.schedule.run_count()), 1)
  batches.print_in_order(
    count,
    per_piece,
    (from, to, take bytes) => sheets.piece(plan, from, to, bytes),
    print,
  )
}

// `legs` is in the order that they're printed, and `before` has the number of segments that are
// printed before each.
type Sheets { legs: List<Leg>, before: List<Size>, columns: Columns }

fn Sheets.of(plan: Plan) -> Sheets {
  claim result.columns.are_for(plan.work.schedule.menu.items, plan.work.schedule.first_hour)

  var legs = plan.work.roads.legs, before: List<Size> = [0]
  legs.sort_by_int(leg => leg.route)
  for number, leg in legs { before.push(before[number] + leg.to - leg.from) }

  schedule = plan.work.schedule
  Sheets { legs, before, columns: Columns.of(schedule.menu, schedule.first_hour, schedule.hours()) }
}

// Formats the segments that are printed in places `from..to`, in a buffer that's being reused.
simd fn Sheets.piece(self, plan: Plan, from: Size, to: Size, take bytes: List<u8>) -> Pen {
  proved require @columns.are_for(plan.work.schedule.menu.items, plan.work.schedule.first_hour)

  work = plan.work
  var out = Pen { bytes }
  for number in @before.partition_point(count => count <= from) - 1..@legs.size {
    (leg, start) = (@legs[number], @before[number])
    if start >= to { break }

    if start >= from and (number == 0 or @legs[number - 1].route != leg.route) {
      route_heading(edit out, work.roads.routes[leg.route], plan.route_loads[leg.route])
    }

    for s in leg.from + max(from - start, 0)..min(leg.to, leg.from + to - start) {
      segment_lines(edit out, @columns, work, s)
    }

    if @before[number + 1] <= to and @legs.get(number + 1)?.route != leg.route {
      out.make_room(1)
      out.add("\n")
    }
  }

  out
}

// Writes a segment's name and its load, and then lines that give what it gets in every hour.
inline fn segment_lines(edit out: Pen, columns: Columns, work: Work, s: Size) {
  spec items = work.schedule.menu.items
  spec first_hour = work.schedule.first_hour
  require s < work.roads.segments.size
  proved require columns.are_for(items, first_hour)
  claim are_runs_of(items, lines_of(work, s), work.choices(s))
  claim out.adds(
    old out,
    work.roads.names.at(s)
      + layout.heading_text(work.roads.segments[s], work.load(s))
      + layout.lines_text(items, first_hour, lines_of(work, s)),
  )

  proof keeps_the_rules(work, s)
  proof merging_keeps_runs(items, work.items(s), work.schedule.summaries(s), work.choices(s))
  runs = work.schedule.of_segment(s)
  out.make_room(work.roads.names.longest + longest_load_line + runs.size() * longest_run_line)
  out.at += work.roads.names.write(s, edit out.bytes[out.at..])
  heading(edit out, work.roads.segments[s], work.load(s))
  run_lines(edit out, columns, work.items(s), runs)
}

inline fn route_heading(edit out: Pen, name: Str, load: Load) {
  claim out.adds(old out, layout.route_text(name, load))

  out.make_room(name.size + 2 * longest_load_line)
  out.add("ROUTE ")
  out.add(name)
  out.add("\nLoad: ")
  amounts(edit out, load)
  out.add("\n\n  From     Until    Pavement °F     Treatment per lane-mile\n")
}

// What follows a segment's name.
inline fn heading(edit out: Pen, segment: Segment, load: Load) {
  claim out.adds(old out, layout.heading_text(segment, load))

  out.add(" (")
  out.add_with_commas(segment.feet)
  out.add(" ft, ")
  out.add_with_commas(segment.lanes)
  if segment.lanes == 1 { out.add(" lane") } else { out.add(" lanes") }
  if segment.is_bridge { out.add(", bridge") }
  if segment.is_streamside { out.add(", stream") }
  out.add("): ")
  amounts(edit out, load)
  out.add("\n")
}

// Writes a line for each stretch of hours with the same orders.
inline fn run_lines(edit out: Pen, columns: Columns, items: [Item], runs: Runs) {
  spec lines = merged(items, runs.summaries())
  claim out.adds(old out, layout.lines_text(columns.items, columns.first_hour, lines))

  var from = 0, i = 0
  while i < runs.size() {
    spec done = merged(items, runs.summaries()[..i])

    invariant 0 <= i <= runs.size() and from == done.sum(each => each.hours)
    invariant i == runs.size() or done.last()?.orders != number_in(items, runs.summaries()[i])
    invariant out.adds(old out, layout.lines_text(columns.items, columns.first_hour, done))

    spec above = merged(items, runs.summaries()[..i])
    first = runs.at(i)
    orders = items[first.orders].number
    var low = first.low, high = first.high, until = from + first.hours
    i += 1
    while i < runs.size() {
      invariant merged(items, runs.summaries()[..i])
        == above + [Summary { hours: until - from, low, high, orders }]

      run = runs.at(i)
      if items[run.orders].number != orders { break }
      (low, high, until) = (min(low, run.low), max(high, run.high), until + run.hours)
      i += 1
    }

    run_line(edit out, columns, from, until, low, high, orders)
    from = until
  }
}
