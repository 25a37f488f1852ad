// The printed route sheets, and the table of truck loads.
import parallel
import unicode
import ./choice { Reason }
import ./county { Treatment }
import ./load { Load }
import ./pen { Pen, Snippet, digits, snippet, temperature }
import ./plan { Plan }
import ./schedule { Run }
import ./segments { Leg, Segment }

// A piece has about this many lines, and a batch this many pieces.
const piece_lines = 4096
const batch_pieces = 6

// Passes `print` a sheet for each route, a piece at a time. The other cores format the next batch
// of pieces while this one prints.
pub fn route_sheets<E>(plan: Plan, print: nonblocking fn([u8]) fails E, lines: Size = piece_lines) {
  sheets = Sheets.of(plan)
  count = plan.work.roads.segments.size
  per_piece = max(count * lines / (count + plan.work.schedule.run_count()), 1)

  var ready = List.filled(batch_pieces, Pen {}), next = List.filled(batch_pieces, Pen {})
  for first in 0..count by per_piece * batch_pieces {
    _ = parallel.both_complete(
      () => print_batch(ready, print),
      () => {
        next.parallel_each((k, edit out) => {
          from = first + k * per_piece
          out = sheets.piece(plan, from, min(from + per_piece, count), out.bytes.take())
        })
      },
    )

    swap(edit ready, edit next)
  }

  print_batch(ready, print)
}

fn print_batch<E>(batch: [Pen], print: nonblocking fn([u8]) fails E) {
  for piece in batch { print(piece.written()) }
}

// `legs` is in the order that they're printed, and `places` has the number of segments that are
// printed before each. `clocks` has a column for each hour from the storm's start to its end.
type Sheets { legs: List<Leg>, places: List<Size>, clocks: List<Snippet<16>> }

fn Sheets.of(plan: Plan) -> Sheets {
  var legs = plan.work.roads.legs, places: List<Size> = [0]
  legs.sort_by_int(leg => leg.route)
  for number, leg in legs { places.push(places[number] + leg.to - leg.from) }

  schedule = plan.work.schedule
  hours = schedule.of_segment(0).sum(run => Int(run.unpack().hours))
  Sheets { legs, places, clocks: clocks(schedule.first_hour, hours) }
}

fn clocks(first_hour: Int, hours: Int) -> List<Snippet<16>> {
  List.filled_by(hours + 1, step => snippet<16>("{clock(first_hour + step).pad_end(8)} "))
}

// Writes hour 25 as 01:00+1.
fn clock(hour: Int) -> Text {
  time = "{(hour % 24).zero_pad(2)}:00"
  if hour < 24 { time } else { "{time}+{hour / 24}" }
}

// No line is longer than these, apart from any name in it.
const longest_heading = 200
const longest_run_line = 100

// Formats the segments that are printed in places `from..to`, in a buffer that's being reused.
simd fn Sheets.piece(self, plan: Plan, from: Size, to: Size, take bytes: List<u8>) -> Pen {
  work = plan.work
  var out = Pen { bytes }
  for number in @places.partition_point(place => place <= from) - 1..@legs.size {
    (leg, place) = (@legs[number], @places[number])
    if place >= to { break }

    if place >= from and (number == 0 or @legs[number - 1].route != leg.route) {
      route_heading(edit out, work.roads.routes[leg.route], plan.route_loads[leg.route])
    }

    for s in leg.from + max(from - place, 0)..min(leg.to, leg.from + to - place) {
      runs = work.schedule.of_segment(s)
      is_cut_back = work.is_cut_back(s)
      out.make_room(work.roads.names.longest + longest_heading + runs.size * longest_run_line)
      out.at += work.roads.names.write(s, edit out.bytes[out.at..])
      heading(edit out, work.roads.segments[s], work.load(s))
      run_lines(edit out, @clocks, runs.size, i => runs[i].as_issued(work.county, is_cut_back))
    }

    if @places[number + 1] <= to and @legs.get(number + 1)?.route != leg.route {
      out.make_room(1)
      out.add("\n")
    }
  }

  out
}

inline fn route_heading(edit out: Pen, name: Str, load: Load) {
  out.make_room(name.size + 2 * longest_heading)
  out.add("ROUTE ")
  out.add(name)
  out.add("\nLoad: ")
  amounts(edit out, load)
  out.add("\n\n  From     Until    Pavement °F     Treatment per lane-mile\n")
}

// What follows a segment's name.
inline fn heading(edit out: Pen, segment: Segment, load: Load) {
  out.add(" (")
  out.add_with_commas(segment.feet)
  out.add(" ft, ")
  out.put(digits(segment.lanes))
  if segment.lanes == 1 { out.add(" lane") } else { out.add(" lanes") }
  if segment.is_bridge { out.add(", bridge") }
  if segment.is_streamside { out.add(", stream") }
  out.add("): ")
  amounts(edit out, load)
  out.add("\n")
}

inline fn amounts(edit out: Pen, load: Load) {
  start = out.at
  amount(edit out, load.salt, " lb salt, ")
  amount(edit out, load.brine, " gal brine, ")
  amount(edit out, load.sand, " lb sand, ")
  if out.at == start { out.add("nothing") } else { out.at -= ", ".size }
}

inline fn amount(edit out: Pen, number: Int, material: Str) {
  if number > 0 {
    out.add_with_commas(number)
    out.add(material)
  }
}

// Writes a line for each stretch of hours with the same orders.
inline fn run_lines(edit out: Pen, clocks: [Snippet<16>], count: Size, run_at: fn(Size) -> Run) {
  first = run_at(0)
  var orders = first, low = first.low, high = first.high, from = 0, until = Int(first.hours)
  for i in 1..count {
    run = run_at(i)
    if run.treatment == orders.treatment
        and run.rate == orders.rate
        and run.reason == orders.reason {
      (low, high) = (min(low, run.low), max(high, run.high))
    } else {
      run_line(edit out, clocks[from], clocks[until], Run { ..orders, low, high })
      (orders, low, high, from) = (run, run.low, run.high, until)
    }

    until += run.hours
  }

  run_line(edit out, clocks[from], clocks[until], Run { ..orders, low, high })
}

const range_width = 15

// This has no branches, since the processor couldn't predict them. It writes the parts that a line
// may not have anyway, and then moves back over them.
inline fn run_line(edit out: Pen, from: Snippet<16>, until: Snippet<16>, run: Run) {
  out.add("  ")
  out.put(from)
  out.put(until)

  column = out.at
  out.put(temperature(run.low))
  out.add(" to ")
  out.put(temperature(run.high))
  out.at -= Int(run.low == run.high) * (" to ".size + temperature(run.high).size)
  out.put(padding)
  out.at = max(out.at, column + range_width) + 1

  wording = wordings[Int(run.treatment) * Reason.all.size + Int(run.reason)]
  out.put(wording.before_rate)
  out.put(digits(run.rate))
  out.at -= Int(not wording.has_rate) * digits(run.rate).size
  out.put(wording.after_rate)
}

const padding = snippet<16>("")

data Wording { before_rate: Snippet<8>, has_rate: Bool, after_rate: Snippet<32> }

const wordings: List<Wording> =
  Treatment.all.flat_map(treatment => Reason.all.map(reason => wording_for(treatment, reason)))

fn wording_for(treatment: Treatment, reason: Reason) -> Wording {
  note = if reason.note is some(text) { " ({text})" } else { "" }
  (space, unit) = if treatment.unit is some(name) { (" ", " {name}") } else { ("", "") }
  Wording {
    before_rate: snippet<8>("{treatment.label}{space}"),
    has_rate: treatment.unit is not none,
    after_rate: snippet<32>("{unit}{note}\n"),
  }
}

pub fn truck_loads(plan: Plan) -> Text {
  var rows: List<List<Text>> = [
    ["Route", "Salt lb", "Brine gal", "Sand lb", "Salt in brine lb", "From shed lb"],
  ]

  for route, load in plan.route_loads { rows.push(load_row(plan.work.roads.routes[route], load)) }
  rows.push(load_row("Total issued", plan.issued))

  table = unicode.format_table(rows, [:left, :right, :right, :right, :right, :right])
  "TRUCK LOADS\n{table}\n{shed_lines(plan)}"
}

fn load_row(name: Str, load: Load) -> List<Text> {
  var row: List<Text> = [name]
  for amount in [load.salt, load.brine, load.sand, load.dissolved, load.from_shed()] {
    row.push(amount.with_commas())
  }

  row
}

fn shed_lines(plan: Plan) -> Text {
  issued = plan.issued.from_shed()
  var out = "Salt shed: {plan.stock.with_commas()} lb in stock, {issued.with_commas()} lb issued, "
  out.add("{(plan.stock - issued).with_commas()} lb left.\n")

  if plan.work.cutting_line is some(busiest) {
    out.add("SHORT: the full plan needs {plan.wanted.with_commas()} lb. ")
    out.add("Sand replaces salt on {plan.sanded.with_noun("segment")}, ")
    out.add("with up to {busiest.traffic.with_noun("vehicle")} a day.\n")
  }

  out
}
