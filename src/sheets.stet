// The printed route sheets, and the table of truck loads.
import unicode
import ./load { Load }
import ./plan { Plan }
import ./schedule { Run }
import ./segments { Segment }
import ./units { Degrees }

// Passes `print` a sheet for each route, a piece at a time.
pub fn route_sheets<E>(plan: Plan, print: fn(Str) fails E) {
  work = plan.work
  for route, legs in work.roads.legs.group_by(leg => leg.route) {
    print("ROUTE {work.roads.routes[route]}\nLoad: {amounts(plan.route_loads[route])}\n\n")
    print("  From     Until    Pavement °F     Treatment per lane-mile\n")
    for leg in legs {
      for s in leg.from..leg.to {
        runs =
          work.schedule.of_segment(s).map(run => run.as_issued(work.county, work.is_cut_back(s)))
        print(heading(work.roads.names.text(s), work.roads.segments[s], work.load(s)))
        print(run_lines(runs, work.schedule.first_hour))
      }
    }

    print("\n")
  }
}

fn amounts(load: Load) -> Text {
  var parts = List<Text>()
  if load.salt > 0 { parts.push("{load.salt.with_commas()} lb salt") }
  if load.brine > 0 { parts.push("{load.brine.with_commas()} gal brine") }
  if load.sand > 0 { parts.push("{load.sand.with_commas()} lb sand") }
  if parts.is_empty() { "nothing" } else { parts.join(", ") }
}

fn heading(name: Str, segment: Segment, load: Load) -> Text {
  var out = "{name} ({Int(segment.feet).with_commas()} ft, {Int(segment.lanes).with_noun("lane")}"
  if segment.is_bridge { out.add(", bridge") }
  if segment.is_streamside { out.add(", stream") }
  out + "): {amounts(load)}\n"
}

// A line for each stretch of hours with the same orders.
fn run_lines(runs: [Run], first_hour: Int) -> Text {
  var out = "", hour = first_hour
  for alike in runs.chunks_by(run => (run.treatment, run.rate, run.reason)) {
    until = hour + alike.sum(run => Int(run.hours))
    out.add("  {clock(hour).pad_end(8)} {clock(until).pad_end(8)} ")
    out.add("{temperatures(alike).pad_end(15)} {orders(alike[0])}\n")
    hour = until
  }

  out
}

// Writes hour 25 as 01:00+1.
fn clock(hour: Int) -> Text {
  time = "{(hour % 24).zero_pad(2)}:00"
  if hour < 24 { time } else { "{time}+{hour / 24}" }
}

// The lowest and the highest.
fn temperatures(runs: [Run]) -> Text {
  var low = runs[0].low, high = runs[0].high
  for run in runs { (low, high) = (min(low, run.low), max(high, run.high)) }

  if low == high { "{Degrees.units(low)}" } else { "{Degrees.units(low)} to {Degrees.units(high)}" }
}

fn orders(run: Run) -> Text {
  var out = Text(run.treatment.label)
  if run.treatment.unit is some(unit) { out.add(" {run.rate} {unit}") }
  if run.reason.note is some(note) { out.add(" ({note})") }
  out
}

pub fn truck_loads(plan: Plan) -> Text {
  var rows: List<List<Text>> = [
    ["Route", "Salt lb", "Brine gal", "Sand lb", "Salt in brine lb", "From shed lb"],
  ]

  for route, load in plan.route_loads { rows.push(load_row(plan.work.roads.routes[route], load)) }
  rows.push(load_row("Total issued", plan.issued))

  table = unicode.format_table(rows, [:left, :right, :right, :right, :right, :right])
  "TRUCK LOADS\n{table}\n{shed_lines(plan)}"
}

fn load_row(name: Str, load: Load) -> List<Text> {
  var row: List<Text> = [name]
  for amount in [load.salt, load.brine, load.sand, load.dissolved, load.from_shed()] {
    row.push(amount.with_commas())
  }

  row
}

fn shed_lines(plan: Plan) -> Text {
  issued = plan.issued.from_shed()
  var out = "Salt shed: {plan.stock.with_commas()} lb in stock, {issued.with_commas()} lb issued, "
  out.add("{(plan.stock - issued).with_commas()} lb left.\n")

  if plan.work.cutting_line is some(busiest) {
    out.add("SHORT: the full plan needs {plan.wanted.with_commas()} lb. ")
    out.add("Sand replaces salt on {plan.sanded.with_noun("segment")}, ")
    out.add("with up to {busiest.traffic.with_noun("vehicle")} a day.\n")
  }

  out
}
