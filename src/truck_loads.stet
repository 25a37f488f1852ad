// The printed table of truck loads, and the lines about the shed.
import unicode
import ./load { Load }
import ./plan { Plan }

pub fn text(plan: Plan) -> Text {
  var rows: List<List<Text>> = [
    ["Route", "Salt lb", "Brine gal", "Sand lb", "Salt in brine lb", "From shed lb"],
  ]

  for route, load in plan.route_loads { rows.push(load_row(plan.work.roads.routes[route], load)) }
  rows.push(load_row("Total issued", plan.issued))

  table = unicode.format_table(rows, [:left, :right, :right, :right, :right, :right])
  "TRUCK LOADS\n{table}\n{shed_lines(plan)}"
}

fn load_row(name: Str, load: Load) -> List<Text> {
  var row: List<Text> = [name]
  for amount in [load.salt, load.brine, load.sand, load.dissolved, load.from_shed()] {
    row.push(amount.with_commas())
  }

  row
}

fn shed_lines(plan: Plan) -> Text {
  issued = plan.issued.from_shed()
  var out = "Salt shed: {plan.stock.with_commas()} lb in stock, {issued.with_commas()} lb issued, "
  out.add("{(plan.stock - issued).with_commas()} lb left.\n")

  if plan.work.cutting_line is some(busiest) {
    out.add("SHORT: the full plan needs {plan.wanted.with_commas()} lb. ")
    out.add("Sand replaces salt on {plan.sanded.with_noun("segment")}, ")
    out.add("with up to {busiest.traffic.with_noun("vehicle")} a day.\n")
  }

  out
}
