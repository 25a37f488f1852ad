// The whole plan, worked out and printed in the plainest way, for tests to compare the program
// with.
import unicode
import ./choice { Choice }
import ./county { County, Treatment }
import ./load { Load }
import ./plain
import ./segments { Segment }
import ./storms { Road, Storm }
import ./units { Degrees }

data Stop { road: Road, choices: List<Choice> }

fn segment_of(road: Road) -> Segment {
  Segment {
    feet: u32(road.feet),
    lanes: u8(road.lanes),
    traffic: road.traffic,
    shade: u8(road.shade),
    is_bridge: road.is_bridge,
    is_streamside: road.is_streamside,
  }
}

fn full_stops(storm: Storm) -> List<Stop> {
  storm.roads.map(road => Stop {
    road,
    choices: plain.choose(storm.county, segment_of(road), road.skies),
  })
}

fn Stop.amount(self, treatment: Treatment) -> Int {
  rates = @choices.sum(choice => if choice.treatment == treatment { Int(choice.rate) } else { 0 })
  (rates * @road.lanes * @road.feet).ceil_div(5280)
}

fn load_of(county: County, stops: [Stop]) -> Load {
  Load {
    salt: stops.sum(stop => stop.amount(:salt)),
    brine: stops.sum(stop => stop.amount(:brine)),
    dissolved: stops.sum(stop => (stop.amount(:brine) * county.brine_strength).ceil_div(100)),
    sand: stops.sum(stop => stop.amount(:sand)),
  }
}

fn salt_for(county: County, stops: [Stop]) -> Int {
  load = load_of(county, stops)
  load.salt + load.dissolved
}

// The pounds of salt that it would take to cut nobody back.
pub fn wanted(storm: Storm) -> Int { salt_for(storm.county, full_stops(storm)) }

fn ration(county: County, edit stops: List<Stop>, stock: Int) {
  ranks = List.filled_by(stops.size, s => (stops[s].road.traffic, stops[s].road.is_bridge, -s))
  var shortfall = salt_for(county, stops) - stock
  for s in ranks.sorted_indexes((a, b) => a < b) {
    if shortfall <= 0 { break }
    shortfall -= salt_for(county, stops[s..s + 1])
    for edit choice in stops[s].choices {
      if choice.treatment is :salt | :brine {
        choice = Choice { ..choice, treatment: :sand, rate: county.sand_rate, reason: :shed_short }
      }
    }
  }
}

pub fn printed_plan(storm: Storm, stock: Int) -> Text {
  var stops = full_stops(storm), out = ""
  ration(storm.county, edit stops, stock)

  var rows: List<List<Text>> = [
    ["Route", "Salt lb", "Brine gal", "Sand lb", "Salt in brine lb", "From shed lb"],
  ]

  for route, on_route in stops.group_by(stop => stop.road.route) {
    load = load_of(storm.county, on_route)
    rows.push(load_row(route, load))
    out.add("ROUTE {route}\nLoad: {amounts(load)}\n\n")
    out.add("  From     Until    Pavement °F     Treatment per lane-mile\n")
    for stop in on_route { out.add(stop_lines(storm, stop)) }
    out.add("\n")
  }

  rows.push(load_row("Total issued", load_of(storm.county, stops)))
  table = unicode.format_table(rows, [:left, :right, :right, :right, :right, :right])
  "{out}TRUCK LOADS\n{table}\n{shed_lines(storm, stops, stock)}"
}

fn amounts(load: Load) -> Text {
  var parts = List<Text>()
  if load.salt > 0 { parts.push("{load.salt.with_commas()} lb salt") }
  if load.brine > 0 { parts.push("{load.brine.with_commas()} gal brine") }
  if load.sand > 0 { parts.push("{load.sand.with_commas()} lb sand") }
  if parts.is_empty() { "nothing" } else { parts.join(", ") }
}

fn stop_lines(storm: Storm, stop: Stop) -> Text {
  road = stop.road
  var out = "{road.name} ({road.feet.with_commas()} ft, {road.lanes.with_noun("lane")}"
  if road.is_bridge { out.add(", bridge") }
  if road.is_streamside { out.add(", stream") }
  out.add("): {amounts(load_of(storm.county, [stop]))}\n")

  var hour = storm.first_hour
  for run in stop.choices.chunks_by(choice => (choice.treatment, choice.rate, choice.reason)) {
    out.add("  {clock(hour).pad_end(8)} {clock(hour + run.size).pad_end(8)} ")
    out.add("{temperatures(run).pad_end(15)} {orders(run[0])}\n")
    hour += run.size
  }

  out
}

fn clock(hour: Int) -> Text {
  time = "{(hour % 24).zero_pad(2)}:00"
  if hour < 24 { time } else { "{time}+{hour / 24}" }
}

fn temperatures(run: [Choice]) -> Text {
  var low = run[0].pavement, high = low
  for choice in run {
    (low, high) = (min(low, choice.pavement), max(high, choice.pavement))
  }

  if low == high { "{Degrees.units(low)}" } else { "{Degrees.units(low)} to {Degrees.units(high)}" }
}

fn orders(choice: Choice) -> Text {
  var out = Text(choice.treatment.label)
  if choice.treatment.unit is some(unit) { out.add(" {choice.rate} {unit}") }
  if choice.reason.note is some(note) { out.add(" ({note})") }
  out
}

fn load_row(name: Str, load: Load) -> List<Text> {
  var row: List<Text> = [name]
  for amount in [load.salt, load.brine, load.sand, load.dissolved, load.salt + load.dissolved] {
    row.push(amount.with_commas())
  }

  row
}

fn shed_lines(storm: Storm, stops: [Stop], stock: Int) -> Text {
  issued = salt_for(storm.county, stops)
  var out = "Salt shed: {stock.with_commas()} lb in stock, {issued.with_commas()} lb issued, "
  out.add("{(stock - issued).with_commas()} lb left.\n")

  cut = stops.filter(stop => stop.choices.any(choice => choice.reason is :shed_short))
  if cut.map(stop => stop.road.traffic).max() is some(busiest) {
    out.add("SHORT: the full plan needs {wanted(storm).with_commas()} lb. ")
    out.add("Sand replaces salt on {cut.size.with_noun("segment")}, ")
    out.add("with up to {busiest.with_noun("vehicle")} a day.\n")
  }

  out
}
