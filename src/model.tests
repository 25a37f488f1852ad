// The whole plan, worked out and printed in the plainest way, for tests to compare the program
// with.
import random
import unicode
import ./choice { Choice }
import ./county { County, Step, Treatment }
import ./load { Load }
import ./plain
import ./segments { Segment }
import ./storms { Road, Storm }
import ./trucks { Truck }
import ./units { Degrees, Rate }

data Stop { road: Road, choices: List<Choice> }

fn segment_of(road: Road) -> Segment {
  Segment {
    feet: u32(road.feet),
    lanes: u8(road.lanes),
    traffic: road.traffic,
    shade: u8(road.shade),
    is_bridge: road.is_bridge,
    is_streamside: road.is_streamside,
  }
}

// Turns a dial up from 0, until it spreads enough.
fn setting_for(rate: Rate, step: Step) -> Rate {
  var setting = 0
  while setting < rate { setting += step }
  Rate(setting)
}

// The same storm, in a county whose dials have these steps.
pub fn with_dials(take storm: Storm, spreader_step: Step, brine_step: Step) -> Storm {
  edit county = storm.county
  (county.spreader_step, county.brine_step) = (spreader_step, brine_step)
  county.sand_rate = setting_for(county.sand_rate, spreader_step)
  for edit band in county.chart {
    match band.treatment {
      :salt | :sand => band.rate = setting_for(band.rate, spreader_step)
      :brine => band.rate = setting_for(band.rate, brine_step)
      :idle | :plow => {}
    }
  }

  storm
}

fn full_stops(storm: Storm) -> List<Stop> {
  storm.roads.map(road => Stop {
    road,
    choices: plain.choose(storm.county, segment_of(road), road.skies),
  })
}

// Rates times lane-feet.
data Used { salt: Int = 0, brine: Int = 0, sand: Int = 0 }

fn Used.add(edit self, road: Road, choice: Choice) {
  amount = Int(choice.rate) * road.lanes * road.feet
  match choice.treatment {
    :salt => @salt += amount
    :brine => @brine += amount
    :sand => @sand += amount
    :idle | :plow => {}
  }
}

fn Used.load(self, county: County) -> Load {
  gallons = @brine.ceil_div(5280)
  Load {
    salt: @salt.ceil_div(5280),
    brine: gallons,
    dissolved: (gallons * county.brine_strength).ceil_div(100),
    sand: @sand.ceil_div(5280),
  }
}

// What these stops spread, rounded up once.
fn load_of(county: County, stops: [Stop]) -> Load {
  var used = Used {}
  for stop in stops {
    for choice in stop.choices { used.add(stop.road, choice) }
  }

  used.load(county)
}

fn sum_of(loads: [Load]) -> Load {
  Load {
    salt: loads.sum(load => load.salt),
    brine: loads.sum(load => load.brine),
    dissolved: loads.sum(load => load.dissolved),
    sand: loads.sum(load => load.sand),
  }
}

fn issued_for(county: County, stops: [Stop]) -> Load {
  sum_of(stops.group_by(stop => stop.road.route).map((_, on_route) => load_of(county, on_route)))
}

fn salt_for(county: County, stops: [Stop]) -> Int {
  load = issued_for(county, stops)
  load.salt + load.dissolved
}

// The pounds of salt that it would take to cut nobody back.
pub fn wanted(storm: Storm) -> Int { salt_for(storm.county, full_stops(storm)) }

fn ration(county: County, edit stops: List<Stop>, stock: Int) {
  ranks = List.filled_by(stops.size, s => (stops[s].road.traffic, stops[s].road.is_bridge, -s))
  for s in ranks.sorted_indexes((a, b) => a < b) {
    if salt_for(county, stops) <= stock { break }
    for edit choice in stops[s].choices {
      if choice.treatment is :salt | :brine {
        choice = Choice { ..choice, treatment: :sand, rate: county.sand_rate, reason: :shed_short }
      }
    }
  }
}

pub fn printed_plan(storm: Storm, stock: Int) -> Text {
  var stops = full_stops(storm), out = ""
  ration(storm.county, edit stops, stock)

  var rows: List<List<Text>> = [
    ["Route", "Salt lb", "Brine gal", "Sand lb", "Salt in brine lb", "From shed lb"],
  ]

  for route, on_route in stops.group_by(stop => stop.road.route) {
    load = load_of(storm.county, on_route)
    rows.push(load_row(route, load))
    out.add("ROUTE {route}\nLoad: {amounts(load)}\n\n")
    out.add("  From     Until    Pavement °F     Treatment per lane-mile\n")
    for stop in on_route { out.add(stop_lines(storm, stop)) }
    out.add("\n")
  }

  rows.push(load_row("Total issued", issued_for(storm.county, stops)))
  table = unicode.format_table(rows, [:left, :right, :right, :right, :right, :right])
  "{out}TRUCK LOADS\n{table}\n{shed_lines(storm, stops, stock)}"
}

fn amounts(load: Load) -> Text {
  var parts = List<Text>()
  if load.salt > 0 { parts.push("{load.salt.with_commas()} lb salt") }
  if load.brine > 0 { parts.push("{load.brine.with_commas()} gal brine") }
  if load.sand > 0 { parts.push("{load.sand.with_commas()} lb sand") }
  if parts.is_empty() { "nothing" } else { parts.join(", ") }
}

fn stop_lines(storm: Storm, stop: Stop) -> Text {
  road = stop.road
  var out = "{road.name} ({road.feet.with_commas()} ft, {road.lanes.with_noun("lane")}"
  if road.is_bridge { out.add(", bridge") }
  if road.is_streamside { out.add(", stream") }
  out.add("): {amounts(load_of(storm.county, [stop]))}\n")

  var hour = storm.first_hour
  for run in stop.choices.chunks_by(choice => (choice.treatment, choice.rate, choice.reason)) {
    out.add("  {clock(hour).pad_end(8)} {clock(hour + run.size).pad_end(8)} ")
    out.add("{temperatures(run).pad_end(15)} {orders(run[0])}\n")
    hour += run.size
  }

  out
}

fn clock(hour: Int) -> Text {
  time = "{(hour % 24).zero_pad(2)}:00"
  if hour < 24 { time } else { "{time}+{hour / 24}" }
}

fn temperatures(run: [Choice]) -> Text {
  var low = run[0].pavement, high = low
  for choice in run {
    (low, high) = (min(low, choice.pavement), max(high, choice.pavement))
  }

  if low == high { "{Degrees.units(low)}" } else { "{Degrees.units(low)} to {Degrees.units(high)}" }
}

fn orders(choice: Choice) -> Text {
  var out = Text(choice.treatment.label)
  if choice.treatment.unit is some(unit) { out.add(" {choice.rate} {unit}") }
  if choice.reason.note is some(note) { out.add(" ({note})") }
  out
}

fn load_row(name: Str, load: Load) -> List<Text> {
  var row: List<Text> = [name]
  for amount in [load.salt, load.brine, load.sand, load.dissolved, load.salt + load.dissolved] {
    row.push(amount.with_commas())
  }

  row
}

fn shed_lines(storm: Storm, stops: [Stop], stock: Int) -> Text {
  issued = salt_for(storm.county, stops)
  var out = "Salt shed: {stock.with_commas()} lb in stock, {issued.with_commas()} lb issued, "
  out.add("{(stock - issued).with_commas()} lb left.\n")

  cut = stops.filter(stop => stop.choices.any(choice => choice.reason is :shed_short))
  if cut.map(stop => stop.road.traffic).max() is some(busiest) {
    out.add("SHORT: the full plan needs {wanted(storm).with_commas()} lb. ")
    out.add("Sand replaces salt on {cut.size.with_noun("segment")}, ")
    out.add("with up to {busiest.with_noun("vehicle")} a day.\n")
  }

  out
}

data Visit { hour: Int, segment: Text, choice: Choice, share: Load }

// Each route's visits, in order.
fn visits_by_route(storm: Storm, stock: Int) -> Map<Text, List<Visit>> {
  var stops = full_stops(storm), routes = Map<Text, List<Visit>>(), so_far = Map<Text, Used>()
  ration(storm.county, edit stops, stock)
  for elapsed in 0..stops[0].choices.size {
    for stop in stops {
      edit visits = routes.get_or_insert(stop.road.route, [])
      if stop.choices[elapsed].treatment is not :salt | :brine | :sand { continue }

      edit used = so_far.get_or_insert(stop.road.route, Used {})
      before = used.load(storm.county)
      used.add(stop.road, stop.choices[elapsed])
      after = used.load(storm.county)
      share = Load {
        salt: after.salt - before.salt,
        brine: after.brine - before.brine,
        dissolved: after.dissolved - before.dissolved,
        sand: after.sand - before.sand,
      }

      visits.push(Visit {
        hour: storm.first_hour + elapsed,
        segment: stop.road.name,
        choice: stop.choices[elapsed],
        share,
      })
    }
  }

  routes
}

fn total(visits: [Visit]) -> Load { sum_of(visits.map(visit => visit.share)) }

fn can_carry(truck: Truck, visits: [Visit]) -> Bool {
  load = total(visits)
  load.salt + load.sand <= truck.hopper and load.brine <= truck.tank
}

fn split(truck: Truck, visits: [Visit]) -> List<List<Visit>> {
  var trips = List<List<Visit>>()
  for pass in visits.chunks_by(visit => visit.hour) {
    if trips.size > 0 and can_carry(truck, trips[trips.size - 1] + pass) {
      trips[trips.size - 1].extend(pass)
      continue
    }

    trips.push([])
    for visit in pass {
      if not can_carry(truck, trips[trips.size - 1] + [visit]) { trips.push([]) }
      trips[trips.size - 1].push(visit)
    }
  }

  trips
}

// A truck for each route. Most are just at, or just under, what some stretch of its visits needs.
pub fn tight_trucks(edit rng: random.Rng, storm: Storm, stock: Int) -> Map<Text, Truck> {
  var fleet = Map<Text, Truck>()
  for route, visits in visits_by_route(storm, stock) {
    hopper = tight_size(edit rng, visits.map(visit => visit.share.salt + visit.share.sand))
    tank = tight_size(edit rng, visits.map(visit => visit.share.brine))
    fleet[route] = Truck { name: "Plow n°{fleet.size}", hopper: max(hopper, 1), tank }
  }

  fleet
}

fn tight_size(edit rng: random.Rng, shares: [Int]) -> Int {
  stretch = shares[rng.below(shares.size / 2 + 1)..].first_items(rng.below(30))
  size = max(stretch.sum(), shares.max() else 0) - Int(rng.below(8) == 0)
  if rng.below(4) == 0 { 1_000_000 } else { size.clamp(0, 1_000_000) }
}

pub data Overfull { message: Text }

fn overfull(truck: Truck, visit: Visit) -> Overfull {
  holds = "{truck.hopper.with_commas()} lb and {truck.tank.with_commas()} gal"
  pounds = visit.share.salt + visit.share.sand
  needs = "{pounds.with_commas()} lb and {visit.share.brine.with_commas()} gal"
  Overfull {
    message: "truck {truck.name} holds {holds}, but {visit.segment} at {clock(visit.hour)} "
      + "needs {needs} for {orders(visit.choice)}",
  }
}

pub fn printed_trips(storm: Storm, stock: Int, fleet: Map<Text, Truck>) -> Text {
  var out = "TRIPS\n", all = List<List<Visit>>()
  for route, visits in visits_by_route(storm, stock) {
    truck = fleet.get(route) else panic("every route has a truck")
    if visits.first_where(visit => not can_carry(truck, [visit])) is some(visit) {
      fail overfull(truck, visit)
    }

    trips = split(truck, visits)
    out.add("{truck.name} on {route}: {trips.size.with_noun("trip")}\n")
    for number, trip in trips {
      (first, last) = (trip[0], trip[trip.size - 1])
      out.add("  {(number + 1).with_commas()}. {clock(first.hour)} {first.segment} to ")
      out.add("{clock(last.hour)} {last.segment}: {amounts(total(trip))}")
      if number > 0 and trips[number - 1].last()?.hour == first.hour { out.add(" (mid-pass)") }
      out.add("\n")
    }

    all.extend(trips)
  }

  out.add("\nSHED BY HOUR\n")
  var left = stock
  for loaded in all.sorted_by(trip => trip[0].hour).chunks_by(trip => trip[0].hour) {
    salt = loaded.sum(trip => total(trip).salt + total(trip).dissolved)
    left -= salt
    out.add("  {clock(loaded[0][0].hour)} {loaded.size.with_noun("load")}, ")
    out.add("{salt.with_commas()} lb issued, {left.with_commas()} lb left\n")
  }

  out + "\n"
}
