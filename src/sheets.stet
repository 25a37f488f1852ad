// The printed route sheets, and the table of truck loads.
import unicode
import ./choice { Choice }
import ./load { Load }
import ./plan { Plan, Stop }
import ./units { Degrees }

// Passes `print` a sheet for each route, a piece at a time.
pub fn route_sheets<E>(plan: Plan, print: fn(Str) fails E) {
  routes = List.filled_by(plan.stops.size, i => i).group_by(i => plan.stops[i].route)
  for route, load in plan.route_loads {
    print("ROUTE {route}\nLoad: {amounts(load)}\n\n")
    print("  From     Until    Pavement °F     Treatment per lane-mile\n")
    for number in routes.get(route) else panic("a route has a segment") {
      print(stop_lines(plan.roads.names.text(number), plan.stops[number], plan.first_hour))
    }

    print("\n")
  }
}

fn amounts(load: Load) -> Text {
  var parts = List<Text>()
  if load.salt > 0 { parts.push("{load.salt.with_commas()} lb salt") }
  if load.brine > 0 { parts.push("{load.brine.with_commas()} gal brine") }
  if load.sand > 0 { parts.push("{load.sand.with_commas()} lb sand") }
  if parts.is_empty() { "nothing" } else { parts.join(", ") }
}

// A heading, and then a line for each run of hours with the same orders.
fn stop_lines(name: Str, stop: Stop, first_hour: Int) -> Text {
  segment = stop.segment
  var out = "{name} ({Int(segment.feet).with_commas()} ft, {Int(segment.lanes).with_noun("lane")}"
  if segment.is_bridge { out.add(", bridge") }
  if segment.is_streamside { out.add(", stream") }
  out.add("): {amounts(stop.load)}\n")

  var hour = first_hour
  for run in stop.choices.chunks_by(choice => (choice.treatment, choice.rate, choice.reason)) {
    out.add("  {clock(hour).pad_end(8)} {clock(hour + run.size).pad_end(8)} ")
    out.add("{temperatures(run).pad_end(15)} {orders(run[0])}\n")
    hour += run.size
  }

  out
}

// Writes hour 25 as 01:00+1.
fn clock(hour: Int) -> Text {
  time = "{(hour % 24).zero_pad(2)}:00"
  if hour < 24 { time } else { "{time}+{hour / 24}" }
}

// The lowest and the highest.
fn temperatures(run: [Choice]) -> Text {
  var low = run[0].pavement, high = low
  for choice in run {
    (low, high) = (min(low, choice.pavement), max(high, choice.pavement))
  }

  if low == high { "{Degrees.units(low)}" } else { "{Degrees.units(low)} to {Degrees.units(high)}" }
}

fn orders(choice: Choice) -> Text {
  var out = Text(choice.treatment.label)
  if choice.treatment.unit is some(unit) { out.add(" {choice.rate} {unit}") }
  if choice.reason.note is some(note) { out.add(" ({note})") }
  out
}

pub fn truck_loads(plan: Plan) -> Text {
  var rows: List<List<Text>> = [
    ["Route", "Salt lb", "Brine gal", "Sand lb", "Salt in brine lb", "From shed lb"],
  ]

  for route, load in plan.route_loads { rows.push(load_row(route, load)) }
  rows.push(load_row("Total issued", plan.issued))

  table = unicode.format_table(rows, [:left, :right, :right, :right, :right, :right])
  "TRUCK LOADS\n{table}\n{shed_lines(plan)}"
}

fn load_row(name: Str, load: Load) -> List<Text> {
  var row: List<Text> = [name]
  for amount in [load.salt, load.brine, load.sand, load.dissolved, load.from_shed()] {
    row.push(amount.with_commas())
  }

  row
}

fn shed_lines(plan: Plan) -> Text {
  issued = plan.issued.from_shed()
  var out = "Salt shed: {plan.stock.with_commas()} lb in stock, {issued.with_commas()} lb issued, "
  out.add("{(plan.stock - issued).with_commas()} lb left.\n")

  cut = plan.stops.filter_map(stop => if stop.is_cut_back() { stop.segment.traffic } else { none })
  if cut.max() is some(busiest) {
    out.add("SHORT: the full plan needs {plan.wanted.with_commas()} lb. ")
    out.add("Sand replaces salt on {cut.size.with_noun("segment")}, ")
    out.add("with up to {busiest.with_noun("vehicle")} a day.\n")
  }

  out
}
