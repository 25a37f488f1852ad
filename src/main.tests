// These tests run the real main on a simulated machine. After the setup that they share, they're
// grouped by subject.
import random
import server/scenarios { CommandResult, run_command }
import ./model
import ./storms { Layout, Storm }
import ./trucks { Truck }
import ./untidy

const county_file: Str = embed "../example/county.json"
const segments_file: Str = embed "../example/segments.csv"
const forecast_file: Str = embed "../example/forecast.csv"
const trucks_file: Str = embed "../example/trucks.csv"
const example_trips: Str = embed "../example/trips.txt"
const example_plan: Str = embed "../example/plan.txt"

// ---- Setting up a run ----

// One run of the command: what its files hold, and its options. A test usually starts from
// `example`, `generated` or `written`, and changes the fields that it's about.
data Run {
  county: Text,
  segments: Text,
  forecast: Text,
  stock: Text,
  trucks: Text? = none,
  loads_only: Bool = false,
  missing_file: Text? = none,  // The command line names this one, but it isn't there.
}

fn Run.result(self) -> CommandResult {
  var arguments = "c.json s.csv f.csv --stock {@stock}"
  var files: List<(Str, [u8])> = [("c.json", @county), ("s.csv", @segments), ("f.csv", @forecast)]
  if @trucks is some(rows) {
    arguments.add(" --trucks t.csv")
    files.push(("t.csv", rows))
  }

  if @loads_only { arguments.add(" --loads-only") }
  files.retain(file => @missing_file != Text(file.0))

  var result = CommandResult {}
  scenarios.run(main, autostart: false, files: files, () => { result = run_command(arguments) })
  result
}

fn Run.use_crlf(edit self) {
  @segments = @segments.replace("\n", "\r\n")
  @forecast = @forecast.replace("\n", "\r\n")
}

const example = Run {
  county: county_file,
  segments: segments_file,
  forecast: forecast_file,
  stock: "1.5",
}

// A run for a generated storm, whose shed has this percent of the salt that the full plan needs.
fn generated(storm: Storm, layout: Layout, percent_in_stock: Int) -> Run {
  Run {
    county: storm.county_file(),
    segments: storm.segments_file(),
    forecast: storm.forecast_file(layout),
    stock: "{Thousandths.units(pounds_in_stock(storm, percent_in_stock) / 2)}",
  }
}

// A stock is an even number of pounds.
fn pounds_in_stock(storm: Storm, percent: Int) -> Int { 2 * (model.wanted(storm) * percent / 200) }

fn any_layout(edit rng: random.Rng) -> Layout { Layout.all[rng.below(Layout.all.size)] }

// No truck could serve the longest roads, so most storms have them shortened.
fn with_short_roads(take storm: Storm) -> Storm {
  for edit road in storm.roads { road.feet = min(road.feet, 1200) }
  storm
}

fn shuffled_trucks_file(edit rng: random.Rng, fleet: Map<Text, Truck>) -> Text {
  var rows = fleet.map((route, truck) => "{truck.name},{route},{truck.hopper},{truck.tank}\n")
  rng.shuffle(edit rows)
  "truck,route,hopper,tank\n" + rows.join("")
}

// A row of the segments file, and the air, sun and weather cells of its forecast in each hour.
type Road = (Text, List<Text>)

// A run for a storm that's written out in the test.
fn written(
  county: Str,
  first_hour: Int,
  roads: [Road],
  stock: Str,
  trucks: Text? = none,
  loads_only: Bool = false,
) -> Run {
  var segments = "segment,route,feet,lanes,traffic,shade,bridge,stream\n"
  var forecast = "segment,hour,air,sun,weather\n"
  for (row, skies) in roads {
    segments.add("{row}\n")
    for elapsed, sky in skies {
      forecast.add("{row.cut(',').0},{first_hour + elapsed},{sky}\n")
    }
  }

  Run { county, segments, forecast, stock, trucks, loads_only }
}

// An hour for each of these weathers, at one temperature and with no sun.
fn skies_at(air: Int, weathers: Str) -> List<Text> {
  weathers.words().map(weather => "{air},0,{weather}")
}

const flat_county = """
  \{ "salt_cutoff": 15, "streamside_limit": 150, "sand_rate": 500, "salt_per_gallon": 2.29,
    "chart": [
      \{ "weather": "dry", "treatment": "none" },
      \{ "weather": "frost", "treatment": "brine", "rate": 40 },
      \{ "weather": "snow", "treatment": "salt", "rate": 100 },
      \{ "weather": "slush", "treatment": "plow" } ] }
  """

const banded_county = """
  \{ "salt_cutoff": 15, "streamside_limit": 150, "sand_rate": 500, "salt_per_gallon": 2.29,
    "chart": [
      \{ "weather": "dry", "treatment": "none" },
      \{ "weather": "frost", "treatment": "brine", "rate": 40 },
      \{ "weather": "snow", "from": 33, "treatment": "plow" },
      \{ "weather": "snow", "from": 25, "treatment": "salt", "rate": 110 },
      \{ "weather": "snow", "treatment": "salt", "rate": 200 } ] }
  """

// 200 segments of 100 ft and two lanes. A pass of brine spreads 303.03 gal.
fn town(weathers: Str) -> List<Road> {
  List.filled_by(200, s => ("S{s + 1},Town,100,2,100,0,no,no", skies_at(28, weathers)))
}

// ---- What a run should give ----

fn printed(lines: Str) -> CommandResult { CommandResult { stdout: "{lines}\n" } }

fn refusal(message: Str) -> CommandResult {
  CommandResult { exit_code: 2, stderr: "saltplan: {message}\n" }
}

// The plain model's answer for a storm. `fleet` has each route's truck, if there are to be trips.
fn modeled(storm: Storm, percent_in_stock: Int, fleet: Map<Text, Truck>? = none) -> CommandResult {
  stock = pounds_in_stock(storm, percent_in_stock)
  whole = model.printed_plan(storm, stock)
  by_route = fleet else return CommandResult { stdout: whole }
  sections = model.printed_trips(storm, stock, by_route) catch e {
    return refusal("t.csv: {e.message}")
  }

  CommandResult { stdout: whole.replace("TRUCK LOADS", "{sections}TRUCK LOADS") }
}

// ---- Route sheets and truck loads ----

test "the example gets its plan, with or without the sheets" with scenarios {
  expect example.result() == CommandResult { stdout: example_plan }

  loads = example_plan.cut_text("TRUCK LOADS").1 else panic("the plan has loads")
  expect Run { ..example, loads_only: true }.result()
    == CommandResult { stdout: "TRUCK LOADS{loads}" }
}

test "the cutoff goes by the pavement, which sun, traffic and bridges change" with scenarios {
  run = written(
    banded_county,
    first_hour: 23,
    roads: [
      ("Dip,Valley,5280,1,500,0,no,no", ["14.9,0,snow", "15.0,0,snow"]),
      ("Grove,Valley,5280,1,7999,75,no,no", ["20.0,85,snow", "20.0,100,snow"]),
      ("Span,Valley,5280,1,25000,0,yes,no", ["-3.5,0,snow", "-10.0,0,snow"]),
    ],
    stock: "1",
  )

  expect run.result() == printed("""
    ROUTE Valley
    Load: 600 lb salt, 1,500 lb sand

      From     Until    Pavement °F     Treatment per lane-mile
    Dip (5,280 ft, 1 lane): 200 lb salt, 500 lb sand
      23:00    00:00+1  14.9            sand 500 lb (too cold for salt)
      00:00+1  01:00+1  15.0            salt 200 lb
    Grove (5,280 ft, 1 lane): 400 lb salt
      23:00    01:00+1  22.8 to 23.0    salt 200 lb
    Span (5,280 ft, 1 lane, bridge): 1,000 lb sand
      23:00    01:00+1  -8.4 to -3.5    sand 500 lb (too cold for salt)

    TRUCK LOADS
    Route         Salt lb  Brine gal  Sand lb  Salt in brine lb  From shed lb
    Valley            600          0    1,500                 0           600
    Total issued      600          0    1,500                 0           600

    Salt shed: 2,000 lb in stock, 600 lb issued, 1,400 lb left.
    """)
}

test "a generated storm gets the plain model's plan" (seed: u32, layout: Layout) with scenarios {
  var rng = random.new(seed)
  storm = storms.generate(edit rng, 1 + rng.below(40), 1 + rng.below(12))
  percent = rng.below(120)
  var run = generated(storm, layout, percent)
  if seed % 3 == 0 { run.use_crlf() }
  expect run.result() == modeled(storm, percent)
}

test "a long storm, and one over many segments, get the plain model's plan" with scenarios {
  (count, hours) = each((3, 300), (1100, 2))
  var rng = random.new(count)
  storm = storms.generate(edit rng, count, hours)
  expect generated(storm, each(Layout.all), 66).result() == modeled(storm, 66)
}

// ---- Cutting back ----

test "a shed with just enough is emptied, and an empty one issues nothing" with scenarios {
  var run = Run { ..example, stock: "0" }
  expect run.result().stdout.contains("0 lb in stock, 0 lb issued, 0 lb left.\nSHORT")

  run.stock = "1.511"
  expect run.result().stdout.ends_with("3,022 lb in stock, 3,021 lb issued, 1 lb left.\n")

  // A stock is an even number of pounds, so this makes the need one too.
  run.segments = segments_file.replace("Valley,2640", "Valley,2641")
  expect run.result().stdout.ends_with("3,022 lb in stock, 3,022 lb issued, 0 lb left.\n")
}

test "short segments aren't cut back while the shed covers their route's load" with scenarios {
  run = written(flat_county, first_hour: 0, roads: town("frost"), stock: "0.4", loads_only: true)

  expect run.result() == printed("""
    TRUCK LOADS
    Route         Salt lb  Brine gal  Sand lb  Salt in brine lb  From shed lb
    Town                0        304        0               697           697
    Total issued        0        304        0               697           697

    Salt shed: 800 lb in stock, 697 lb issued, 103 lb left.
    """)
}

test "cutting back stops as soon as the routes' loads fit" with scenarios {
  run = written(
    flat_county,
    first_hour: 6,
    roads: [
      ("Elm,Valley,100,2,900,0,no,no", skies_at(28, "frost snow")),
      ("Ash,Hills,100,2,700,0,no,no", skies_at(28, "frost snow")),
      ("Oak,Valley,100,2,500,0,no,no", skies_at(28, "frost snow")),
      ("Fir,Hills,100,2,50,0,no,no", skies_at(28, "frost snow")),
      ("Yew,Valley,100,2,100,0,no,no", skies_at(28, "frost snow")),
    ],
    stock: "0.017",
  )

  expect run.result() == printed("""
    ROUTE Valley
    Load: 12 lb salt, 5 gal brine

      From     Until    Pavement °F     Treatment per lane-mile
    Elm (100 ft, 2 lanes): 4 lb salt, 2 gal brine
      06:00    07:00    28.0            brine 40 gal
      07:00    08:00    28.0            salt 100 lb
    Oak (100 ft, 2 lanes): 4 lb salt, 2 gal brine
      06:00    07:00    28.0            brine 40 gal
      07:00    08:00    28.0            salt 100 lb
    Yew (100 ft, 2 lanes): 4 lb salt, 2 gal brine
      06:00    07:00    28.0            brine 40 gal
      07:00    08:00    28.0            salt 100 lb

    ROUTE Hills
    Load: 4 lb salt, 2 gal brine, 38 lb sand

      From     Until    Pavement °F     Treatment per lane-mile
    Ash (100 ft, 2 lanes): 4 lb salt, 2 gal brine
      06:00    07:00    28.0            brine 40 gal
      07:00    08:00    28.0            salt 100 lb
    Fir (100 ft, 2 lanes): 38 lb sand
      06:00    08:00    28.0            sand 500 lb (shed is short)

    TRUCK LOADS
    Route         Salt lb  Brine gal  Sand lb  Salt in brine lb  From shed lb
    Valley             12          5        0                12            24
    Hills               4          2       38                 5             9
    Total issued       16          7       38                17            33

    Salt shed: 34 lb in stock, 33 lb issued, 1 lb left.
    SHORT: the full plan needs 42 lb. Sand replaces salt on 1 segment, with up to 50 vehicles a day.
    """)
}

test "with equal traffic, later roads are cut back first, and a bridge last" with scenarios {
  snow = skies_at(30, "snow")
  run = written(
    banded_county,
    first_hour: 6,
    roads: [
      ("Elm,Valley,5280,1,500,0,no,no", snow),
      ("Span,Valley,5280,1,500,0,yes,no", snow),
      ("Oak,Valley,5280,1,500,0,no,no", snow),
      ("Ash,Valley,5280,1,500,0,no,no", snow),
    ],
    stock: "0.11",
  )

  expect run.result() == printed("""
    ROUTE Valley
    Load: 220 lb salt, 1,000 lb sand

      From     Until    Pavement °F     Treatment per lane-mile
    Elm (5,280 ft, 1 lane): 110 lb salt
      06:00    07:00    30.0            salt 110 lb
    Span (5,280 ft, 1 lane, bridge): 110 lb salt
      06:00    07:00    28.0            salt 110 lb
    Oak (5,280 ft, 1 lane): 500 lb sand
      06:00    07:00    30.0            sand 500 lb (shed is short)
    Ash (5,280 ft, 1 lane): 500 lb sand
      06:00    07:00    30.0            sand 500 lb (shed is short)

    TRUCK LOADS
    Route         Salt lb  Brine gal  Sand lb  Salt in brine lb  From shed lb
    Valley            220          0    1,000                 0           220
    Total issued      220          0    1,000                 0           220

    Salt shed: 220 lb in stock, 220 lb issued, 0 lb left.
    SHORT: the full plan needs 440 lb. Sand replaces salt on 2 segments, with up to 500 vehicles a day.
    """)
}

test "SHORT counts the segments that lost salt, even one that saved the shed none" with scenarios {
  run = written(
    banded_county,
    first_hour: 6,
    roads: [
      ("Elm,Valley,10,1,900,0,no,no", skies_at(30, "snow")),
      ("Oak,Valley,10,1,100,0,no,no", skies_at(30, "snow")),
      ("Ash,Valley,5280,1,50,0,no,no", skies_at(35, "snow")),
      ("Pine,Hills,5280,1,300,0,no,no", skies_at(30, "snow")),
    ],
    stock: "0.055",
  )

  expect run.result() == printed("""
    ROUTE Valley
    Load: 1 lb salt, 1 lb sand

      From     Until    Pavement °F     Treatment per lane-mile
    Elm (10 ft, 1 lane): 1 lb salt
      06:00    07:00    30.0            salt 110 lb
    Oak (10 ft, 1 lane): 1 lb sand
      06:00    07:00    30.0            sand 500 lb (shed is short)
    Ash (5,280 ft, 1 lane): nothing
      06:00    07:00    35.0            plow

    ROUTE Hills
    Load: 500 lb sand

      From     Until    Pavement °F     Treatment per lane-mile
    Pine (5,280 ft, 1 lane): 500 lb sand
      06:00    07:00    30.0            sand 500 lb (shed is short)

    TRUCK LOADS
    Route         Salt lb  Brine gal  Sand lb  Salt in brine lb  From shed lb
    Valley              1          0        1                 0             1
    Hills               0          0      500                 0             0
    Total issued        1          0      501                 0             1

    Salt shed: 110 lb in stock, 1 lb issued, 109 lb left.
    SHORT: the full plan needs 111 lb. Sand replaces salt on 2 segments, with up to 300 vehicles a day.
    """)
}

// ---- Trips ----

test "the example's trips come just before its loads" with scenarios {
  (route_sheets, some(loads)) = example_plan.cut_text("TRUCK LOADS") else panic("it has loads")
  ending = "{example_trips}TRUCK LOADS{loads}"
  run = Run { ..example, trucks: trucks_file }
  expect run.result() == CommandResult { stdout: route_sheets + ending }
  expect Run { ..run, loads_only: true }.result() == CommandResult { stdout: ending }
}

test "a pass that's too big is split, and a route may have no trips" with scenarios {
  run = written(
    flat_county,
    first_hour: 22,
    roads: [
      ("Elm,Valley,5280,4,9000,0,no,no", skies_at(28, "snow snow dry snow")),
      ("Pine,Hills,5280,2,500,0,no,no", skies_at(28, "dry slush slush dry")),
      ("Oak,Valley,5280,4,5000,0,no,no", skies_at(28, "dry snow dry snow")),
      ("Ash,Valley,5280,3,300,0,no,no", skies_at(28, "dry snow snow dry")),
    ],
    stock: "2",
    trucks: "route,tank,truck,hopper\nHills,0,T2,1000\nValley,0,T1,1000\n",
    loads_only: true,
  )

  expect run.result() == printed("""
    TRIPS
    T1 on Valley: 4 trips
      1. 22:00 Elm to 22:00 Elm: 400 lb salt
      2. 23:00 Elm to 23:00 Oak: 800 lb salt
      3. 23:00 Ash to 00:00+1 Ash: 600 lb salt (mid-pass)
      4. 01:00+1 Elm to 01:00+1 Oak: 800 lb salt
    T2 on Hills: 0 trips

    SHED BY HOUR
      22:00 1 load, 400 lb issued, 3,600 lb left
      23:00 2 loads, 1,400 lb issued, 2,200 lb left
      01:00+1 1 load, 800 lb issued, 1,400 lb left

    TRUCK LOADS
    Route         Salt lb  Brine gal  Sand lb  Salt in brine lb  From shed lb
    Valley          2,600          0        0                 0         2,600
    Hills               0          0        0                 0             0
    Total issued    2,600          0        0                 0         2,600

    Salt shed: 4,000 lb in stock, 2,600 lb issued, 1,400 lb left.
    """)
}

test "the tank can start a trip, and the shed gives the salt in brine" with scenarios {
  run = written(
    flat_county,
    first_hour: 3,
    roads: [
      ("Spur,Town,1000,2,900,0,no,no", skies_at(28, "frost frost dry frost snow")),
      ("Main,Town,2640,2,900,0,no,no", skies_at(28, "frost frost dry frost snow")),
    ],
    stock: "0.5",
    trucks: "truck,route,hopper,tank\nT1,Town,138,110\n",
    loads_only: true,
  )

  expect run.result() == printed("""
    TRIPS
    T1 on Town: 2 trips
      1. 03:00 Spur to 03:00 Main: 56 gal brine
      2. 04:00 Spur to 07:00 Main: 138 lb salt, 110 gal brine

    SHED BY HOUR
      03:00 1 load, 129 lb issued, 871 lb left
      04:00 1 load, 390 lb issued, 481 lb left

    TRUCK LOADS
    Route         Salt lb  Brine gal  Sand lb  Salt in brine lb  From shed lb
    Town              138        166        0               381           519
    Total issued      138        166        0               381           519

    Salt shed: 1,000 lb in stock, 519 lb issued, 481 lb left.
    """)
}

test "trips carry what's left after cutting back" with scenarios {
  run = written(
    flat_county,
    first_hour: 22,
    roads: [
      ("Elm,Valley,5280,4,9000,0,no,no", skies_at(28, "snow snow dry snow")),
      ("Pine,Hills,5280,2,500,0,no,no", skies_at(28, "dry slush slush dry")),
      ("Oak,Valley,5280,4,5000,0,no,no", skies_at(28, "dry snow dry snow")),
      ("Ash,Valley,5280,3,300,0,no,no", skies_at(28, "dry snow snow dry")),
    ],
    stock: "1.2",
    trucks: "truck,route,hopper,tank\nT1,Valley,2000,0\nT2,Hills,1000,0\n",
    loads_only: true,
  )

  expect run.result() == printed("""
    TRIPS
    T1 on Valley: 5 trips
      1. 22:00 Elm to 22:00 Elm: 400 lb salt
      2. 23:00 Elm to 23:00 Oak: 800 lb salt
      3. 23:00 Ash to 23:00 Ash: 1,500 lb sand (mid-pass)
      4. 00:00+1 Ash to 00:00+1 Ash: 1,500 lb sand
      5. 01:00+1 Elm to 01:00+1 Oak: 800 lb salt
    T2 on Hills: 0 trips

    SHED BY HOUR
      22:00 1 load, 400 lb issued, 2,000 lb left
      23:00 2 loads, 800 lb issued, 1,200 lb left
      00:00+1 1 load, 0 lb issued, 1,200 lb left
      01:00+1 1 load, 800 lb issued, 400 lb left

    TRUCK LOADS
    Route         Salt lb  Brine gal  Sand lb  Salt in brine lb  From shed lb
    Valley          2,000          0    3,000                 0         2,000
    Hills               0          0        0                 0             0
    Total issued    2,000          0    3,000                 0         2,000

    Salt shed: 2,400 lb in stock, 2,000 lb issued, 400 lb left.
    SHORT: the full plan needs 2,600 lb. Sand replaces salt on 1 segment, with up to 300 vehicles a day.
    """)
}

test "shares follow the rounding, and one of 0 is still a visit" with scenarios {
  run = written(
    flat_county,
    first_hour: 6,
    roads: [
      ("Culvert,Creek,300,4,900,0,no,no", skies_at(28, "snow snow snow snow")),
      ("Apron,Yard,10,1,900,0,no,no", skies_at(28, "dry snow snow snow")),
    ],
    stock: "1",
    trucks: "truck,route,hopper,tank\nT1,Creek,46,0\nT2,Yard,1,0\n",
    loads_only: true,
  )

  expect run.result() == printed("""
    TRIPS
    T1 on Creek: 2 trips
      1. 06:00 Culvert to 07:00 Culvert: 46 lb salt
      2. 08:00 Culvert to 09:00 Culvert: 45 lb salt
    T2 on Yard: 1 trip
      1. 07:00 Apron to 09:00 Apron: 1 lb salt

    SHED BY HOUR
      06:00 1 load, 46 lb issued, 1,954 lb left
      07:00 1 load, 1 lb issued, 1,953 lb left
      08:00 1 load, 45 lb issued, 1,908 lb left

    TRUCK LOADS
    Route         Salt lb  Brine gal  Sand lb  Salt in brine lb  From shed lb
    Creek              91          0        0                 0            91
    Yard                1          0        0                 0             1
    Total issued       92          0        0                 0            92

    Salt shed: 2,000 lb in stock, 92 lb issued, 1,908 lb left.
    """)
}

test "a trip over short segments loads what it spreads" with scenarios {
  run = written(
    flat_county,
    first_hour: 0,
    roads: town("frost frost frost frost"),
    stock: "10",
    trucks: "truck,route,hopper,tank\nT1,Town,1000,400\n",
    loads_only: true,
  )

  expect run.result() == printed("""
    TRIPS
    T1 on Town: 4 trips
      1. 00:00 S1 to 00:00 S200: 304 gal brine
      2. 01:00 S1 to 01:00 S200: 303 gal brine
      3. 02:00 S1 to 02:00 S200: 303 gal brine
      4. 03:00 S1 to 03:00 S200: 303 gal brine

    SHED BY HOUR
      00:00 1 load, 697 lb issued, 19,303 lb left
      01:00 1 load, 694 lb issued, 18,609 lb left
      02:00 1 load, 693 lb issued, 17,916 lb left
      03:00 1 load, 694 lb issued, 17,222 lb left

    TRUCK LOADS
    Route         Salt lb  Brine gal  Sand lb  Salt in brine lb  From shed lb
    Town                0      1,213        0             2,778         2,778
    Total issued        0      1,213        0             2,778         2,778

    Salt shed: 20,000 lb in stock, 2,778 lb issued, 17,222 lb left.
    """)
}

test "the rounding carries on from one visit to the next, even mid-pass" with scenarios {
  run = written(
    flat_county,
    first_hour: 6,
    roads: [
      ("Elm,Valley,100,2,900,0,no,no", skies_at(28, "frost frost")),
      ("Oak,Valley,100,2,900,0,no,no", skies_at(28, "frost frost")),
      ("Ash,Valley,100,2,900,0,no,no", skies_at(28, "frost frost")),
    ],
    stock: "1",
    trucks: "truck,route,hopper,tank\nT1,Valley,1000,4\n",
    loads_only: true,
  )

  expect run.result() == printed("""
    TRIPS
    T1 on Valley: 4 trips
      1. 06:00 Elm to 06:00 Oak: 4 gal brine
      2. 06:00 Ash to 06:00 Ash: 1 gal brine (mid-pass)
      3. 07:00 Elm to 07:00 Oak: 3 gal brine
      4. 07:00 Ash to 07:00 Ash: 2 gal brine (mid-pass)

    SHED BY HOUR
      06:00 2 loads, 12 lb issued, 1,988 lb left
      07:00 2 loads, 11 lb issued, 1,977 lb left

    TRUCK LOADS
    Route         Salt lb  Brine gal  Sand lb  Salt in brine lb  From shed lb
    Valley              0         10        0                23            23
    Total issued        0         10        0                23            23

    Salt shed: 2,000 lb in stock, 23 lb issued, 1,977 lb left.
    """)
}

test "a load may fill the tank, though a fraction is left from the trip before" with scenarios {
  frost = skies_at(30, "frost frost frost")
  run = written(
    banded_county,
    first_hour: 6,
    roads: [
      ("Elm,Valley,100,2,500,0,no,no", frost),
      ("Oak,Valley,100,2,500,0,no,no", frost),
      ("Ash,Valley,100,2,500,0,no,no", frost),
    ],
    stock: "1",
    trucks: "truck,route,hopper,tank\nT1,Valley,1000,5\n",
    loads_only: true,
  )

  expect run.result() == printed("""
    TRIPS
    T1 on Valley: 3 trips
      1. 06:00 Elm to 06:00 Ash: 5 gal brine
      2. 07:00 Elm to 07:00 Ash: 5 gal brine
      3. 08:00 Elm to 08:00 Ash: 4 gal brine

    SHED BY HOUR
      06:00 1 load, 12 lb issued, 1,988 lb left
      07:00 1 load, 11 lb issued, 1,977 lb left
      08:00 1 load, 10 lb issued, 1,967 lb left

    TRUCK LOADS
    Route         Salt lb  Brine gal  Sand lb  Salt in brine lb  From shed lb
    Valley              0         14        0                33            33
    Total issued        0         14        0                33            33

    Salt shed: 2,000 lb in stock, 33 lb issued, 1,967 lb left.
    """)
}

test "the earliest visit that's too big is named" with scenarios {
  run = written(
    flat_county,
    first_hour: 5,
    roads: [
      ("Elm,Valley,5280,2,900,0,no,no", skies_at(28, "snow snow frost")),
      ("Oak,Valley,5280,2,900,0,no,no", skies_at(28, "snow frost frost")),
    ],
    stock: "1",
    trucks: "truck,route,hopper,tank\nT1,Valley,9000,0\n",
    loads_only: true,
  )

  expect run.result() == refusal(
    "t.csv: truck T1 holds 9,000 lb and 0 gal, but Oak at 06:00 needs 0 lb and 80 gal "
      + "for brine 40 gal"
  )
}

test "a visit that's too big because the shed is short says so" with scenarios {
  run = written(
    flat_county,
    first_hour: 0,
    roads: [("Elm,Valley,5280,2,100,0,no,no", skies_at(28, "snow"))],
    stock: "0.05",
    trucks: "truck,route,hopper,tank\nT1,Valley,800,0\n",
  )

  expect run.result() == refusal(
    "t.csv: truck T1 holds 800 lb and 0 gal, but Elm at 00:00 needs 1,000 lb and 0 gal "
      + "for sand 500 lb (shed is short)"
  )
}

test "a generated storm gets the plain model's trips, or its refusal" (seed: u32) with scenarios {
  var rng = random.new(seed), storm = storms.generate(edit rng, 1 + rng.below(20), 1 + rng.below(9))
  if rng.below(8) > 0 { storm = with_short_roads(storm) }
  percent = rng.below(120)
  fleet = model.tight_trucks(edit rng, storm, pounds_in_stock(storm, percent))
  trucks = shuffled_trucks_file(edit rng, fleet)
  expect Run { ..generated(storm, any_layout(edit rng), percent), trucks }.result()
    == modeled(storm, percent, fleet)
}

test "over a thousand trips on a route, or in an hour, match the plain model's" with scenarios {
  (count, hours) = each((5, 260), (1100, 2))
  var rng = random.new(count), storm = storms.generate(edit rng, count, hours)
  for edit road in storm.roads {
    (road.route, road.feet, road.lanes) = ("North", 5000, 1)
    for edit sky in road.skies { sky.weather = 2 }  // This is always sanded, at 500 lb.
  }

  fleet = Map.of_pairs([(Text("North"), Truck { name: "T1", hopper: 500, tank: 0 })])
  expect model.printed_trips(storm, 0, fleet).contains("\n  1,000. ")
  trucks = shuffled_trucks_file(edit rng, fleet)
  expect Run { ..generated(storm, any_layout(edit rng), 0), trucks }.result()
    == modeled(storm, 0, fleet)
}

// ---- Dials ----

const dial_county = """
  \{ "salt_cutoff": 15, "streamside_limit": 150, "sand_rate": 480, "salt_per_gallon": 2.29,
    "chart": [
      \{ "weather": "dry", "treatment": "none" },
      \{ "weather": "frost", "treatment": "brine", "rate": 42 },
      \{ "weather": "flurries", "treatment": "salt", "rate": 100 },
      \{ "weather": "snow", "from": 33, "treatment": "plow" },
      \{ "weather": "snow", "from": 25, "treatment": "salt", "rate": 110 },
      \{ "weather": "snow", "treatment": "salt", "rate": 120 },
      \{ "weather": "ice", "treatment": "sand", "rate": 301 } ] }
  """

fn county_with(steps: Str) -> Text { dial_county.replace(`"chart"`, "{steps}, \"chart\"") }

const elm = "Elm,Valley,5280,1,500,0,no,no"

const falling: List<Text> = [
  "30,0,frost", "30,0,flurries", "30,0,snow", "10,0,snow", "4,0,snow", "4,0,ice",
]

test "rates go up to the dial, and hours that come to the same share a line" with scenarios {
  county = county_with(`"spreader_step": 25, "brine_step": 10`)
  run = written(county, first_hour: 6, roads: [(elm, falling)], stock: "1")
  expect run.result() == printed("""
    ROUTE Valley
    Load: 350 lb salt, 50 gal brine, 825 lb sand

      From     Until    Pavement °F     Treatment per lane-mile
    Elm (5,280 ft, 1 lane): 350 lb salt, 50 gal brine, 825 lb sand
      06:00    07:00    30.0            brine 50 gal
      07:00    08:00    30.0            salt 100 lb
      08:00    10:00    20.0 to 30.0    salt 125 lb
      10:00    11:00    12.0            sand 500 lb (too cold for salt)
      11:00    12:00    8.0             sand 325 lb

    TRUCK LOADS
    Route         Salt lb  Brine gal  Sand lb  Salt in brine lb  From shed lb
    Valley            350         50      825               115           465
    Total issued      350         50      825               115           465

    Salt shed: 2,000 lb in stock, 465 lb issued, 1,535 lb left.
    """)
}

test "the brine's step leaves salt and sand alone" with scenarios {
  run = written(
    county_with(`"brine_step": 10`),
    first_hour: 6,
    roads: [("Elm,Valley,1000,2,500,0,no,no", falling)],
    stock: "1",
  )

  expect run.result() == printed("""
    ROUTE Valley
    Load: 125 lb salt, 19 gal brine, 296 lb sand

      From     Until    Pavement °F     Treatment per lane-mile
    Elm (1,000 ft, 2 lanes): 125 lb salt, 19 gal brine, 296 lb sand
      06:00    07:00    30.0            brine 50 gal
      07:00    08:00    30.0            salt 100 lb
      08:00    09:00    30.0            salt 110 lb
      09:00    10:00    20.0            salt 120 lb
      10:00    11:00    12.0            sand 480 lb (too cold for salt)
      11:00    12:00    8.0             sand 301 lb

    TRUCK LOADS
    Route         Salt lb  Brine gal  Sand lb  Salt in brine lb  From shed lb
    Valley            125         19      296                44           169
    Total issued      125         19      296                44           169

    Salt shed: 2,000 lb in stock, 169 lb issued, 1,831 lb left.
    """)
}

test "the spreader's step leaves brine alone" with scenarios {
  run = written(
    county_with(`"spreader_step": 1000`),
    first_hour: 6,
    roads: [("Elm,Valley,2640,1,500,0,no,no", falling)],
    stock: "1",
  )

  expect run.result() == printed("""
    ROUTE Valley
    Load: 1,500 lb salt, 21 gal brine, 1,000 lb sand

      From     Until    Pavement °F     Treatment per lane-mile
    Elm (2,640 ft, 1 lane): 1,500 lb salt, 21 gal brine, 1,000 lb sand
      06:00    07:00    30.0            brine 42 gal
      07:00    10:00    20.0 to 30.0    salt 1000 lb
      10:00    11:00    12.0            sand 1000 lb (too cold for salt)
      11:00    12:00    8.0             sand 1000 lb

    TRUCK LOADS
    Route         Salt lb  Brine gal  Sand lb  Salt in brine lb  From shed lb
    Valley          1,500         21    1,000                49         1,549
    Total issued    1,500         21    1,000                49         1,549

    Salt shed: 2,000 lb in stock, 1,549 lb issued, 451 lb left.
    """)
}

test "steps of 1 change no rate" with scenarios {
  county = county_with(`"spreader_step": 1, "brine_step": 1`)
  run = written(county, first_hour: 6, roads: [(elm, falling)], stock: "1")
  expect run.result() == printed("""
    ROUTE Valley
    Load: 330 lb salt, 42 gal brine, 781 lb sand

      From     Until    Pavement °F     Treatment per lane-mile
    Elm (5,280 ft, 1 lane): 330 lb salt, 42 gal brine, 781 lb sand
      06:00    07:00    30.0            brine 42 gal
      07:00    08:00    30.0            salt 100 lb
      08:00    09:00    30.0            salt 110 lb
      09:00    10:00    20.0            salt 120 lb
      10:00    11:00    12.0            sand 480 lb (too cold for salt)
      11:00    12:00    8.0             sand 301 lb

    TRUCK LOADS
    Route         Salt lb  Brine gal  Sand lb  Salt in brine lb  From shed lb
    Valley            330         42      781                97           427
    Total issued      330         42      781                97           427

    Salt shed: 2,000 lb in stock, 427 lb issued, 1,573 lb left.
    """)
}

// The chart's rates are all within this limit, but 125 lb isn't, and nor is one step of brine.
test "no rate is raised past the streamside limit" with scenarios {
  county = county_with(`"spreader_step": 25, "brine_step": 60`)
    .replace(`"streamside_limit": 150`, `"streamside_limit": 120`)
  run = written(
    county,
    first_hour: 6,
    roads: [("Elm,Valley,5280,1,500,0,no,yes", falling)],
    stock: "1",
  )

  expect run.result() == printed("""
    ROUTE Valley
    Load: 300 lb salt, 1,325 lb sand

      From     Until    Pavement °F     Treatment per lane-mile
    Elm (5,280 ft, 1 lane, stream): 300 lb salt, 1,325 lb sand
      06:00    07:00    30.0            sand 500 lb (streamside limit)
      07:00    08:00    30.0            salt 100 lb
      08:00    10:00    20.0 to 30.0    salt 100 lb (streamside limit)
      10:00    11:00    12.0            sand 500 lb (too cold for salt)
      11:00    12:00    8.0             sand 325 lb

    TRUCK LOADS
    Route         Salt lb  Brine gal  Sand lb  Salt in brine lb  From shed lb
    Valley            300          0    1,325                 0           300
    Total issued      300          0    1,325                 0           300

    Salt shed: 2,000 lb in stock, 300 lb issued, 1,700 lb left.
    """)
}

test "only the segment beside a stream has its rates lowered" with scenarios {
  skies = skies_at(30, "frost snow")
  run = written(
    banded_county.replace("150,", `120, "spreader_step": 25, "brine_step": 60,`),
    first_hour: 6,
    roads: [(elm, skies), ("Brook,Valley,5280,1,500,0,no,yes", skies)],
    stock: "1",
  )

  expect run.result() == printed("""
    ROUTE Valley
    Load: 225 lb salt, 60 gal brine, 500 lb sand

      From     Until    Pavement °F     Treatment per lane-mile
    Elm (5,280 ft, 1 lane): 125 lb salt, 60 gal brine
      06:00    07:00    30.0            brine 60 gal
      07:00    08:00    30.0            salt 125 lb
    Brook (5,280 ft, 1 lane, stream): 100 lb salt, 500 lb sand
      06:00    07:00    30.0            sand 500 lb (streamside limit)
      07:00    08:00    30.0            salt 100 lb (streamside limit)

    TRUCK LOADS
    Route         Salt lb  Brine gal  Sand lb  Salt in brine lb  From shed lb
    Valley            225         60      500               138           363
    Total issued      225         60      500               138           363

    Salt shed: 2,000 lb in stock, 363 lb issued, 1,637 lb left.
    """)
}

test "cutting back goes by the rates on the dial" with scenarios {
  skies = skies_at(30, "snow snow")
  run = written(
    county_with(`"spreader_step": 25`),
    first_hour: 6,
    roads: [("Elm,Valley,5280,1,900,0,no,no", skies), ("Oak,Hills,5280,1,200,0,no,no", skies)],
    stock: "0.22",
  )

  expect run.result() == printed("""
    ROUTE Valley
    Load: 250 lb salt

      From     Until    Pavement °F     Treatment per lane-mile
    Elm (5,280 ft, 1 lane): 250 lb salt
      06:00    08:00    30.0            salt 125 lb

    ROUTE Hills
    Load: 1,000 lb sand

      From     Until    Pavement °F     Treatment per lane-mile
    Oak (5,280 ft, 1 lane): 1,000 lb sand
      06:00    08:00    30.0            sand 500 lb (shed is short)

    TRUCK LOADS
    Route         Salt lb  Brine gal  Sand lb  Salt in brine lb  From shed lb
    Valley            250          0        0                 0           250
    Hills               0          0    1,000                 0             0
    Total issued      250          0    1,000                 0           250

    Salt shed: 440 lb in stock, 250 lb issued, 190 lb left.
    SHORT: the full plan needs 500 lb. Sand replaces salt on 1 segment, with up to 200 vehicles a day.
    """)
}

test "trips go by the rates on the dial" with scenarios {
  skies = skies_at(30, "frost snow snow")
  run = written(
    county_with(`"spreader_step": 25, "brine_step": 10`),
    first_hour: 6,
    roads: [(elm, skies), ("Oak,Valley,5280,1,500,0,no,no", skies)],
    stock: "1",
    trucks: "truck,route,hopper,tank\nT1,Valley,440,84\n",
    loads_only: true,
  )

  expect run.result() == printed("""
    TRIPS
    T1 on Valley: 3 trips
      1. 06:00 Elm to 06:00 Elm: 50 gal brine
      2. 06:00 Oak to 07:00 Oak: 250 lb salt, 50 gal brine (mid-pass)
      3. 08:00 Elm to 08:00 Oak: 250 lb salt

    SHED BY HOUR
      06:00 2 loads, 479 lb issued, 1,521 lb left
      08:00 1 load, 250 lb issued, 1,271 lb left

    TRUCK LOADS
    Route         Salt lb  Brine gal  Sand lb  Salt in brine lb  From shed lb
    Valley            500        100        0               229           729
    Total issued      500        100        0               229           729

    Salt shed: 2,000 lb in stock, 729 lb issued, 1,271 lb left.
    """)
}

test "a bad step is named, even if the storm never uses the rate that it spoils" with scenarios {
  var run = written(
    county_with(`"spreader_step": 0`),
    first_hour: 6,
    roads: [(elm, skies_at(30, "snow"))],
    stock: "1",
  )

  expect run.result() == refusal(`c.json: "spreader_step": must be 1 to 1000`)

  run.county = county_with(`"spreader_step": 25, "brine_step": 300`)
    .replace(" ] }", `, {"weather": "fog", "treatment": "brine", "rate": 9950}]}`)
  expect run.result()
    == refusal(`c.json: "brine_step" would raise a rate of 9950 to 10200, and the most is 10000`)
}

test "a storm with dials gets the plain model's sheets and trips" (seed: u32) with scenarios {
  var rng = random.new(seed)
  undialed = storms.generate(edit rng, 1 + rng.below(40), 1 + rng.below(6))

  // The chart has a rate of 10,000, which any other step would take too far.
  spreader_steps = List.filled_by(1000, n => n + 1).filter(step => 10_000 % step == 0)
  spreader_step = spreader_steps[rng.below(spreader_steps.size)]
  storm = model.with_dials(with_short_roads(undialed), spreader_step, 1 + rng.below(100))
  percent = rng.below(120)
  fleet = model.tight_trucks(edit rng, storm, pounds_in_stock(storm, percent))
  trucks = shuffled_trucks_file(edit rng, fleet)
  expect Run { ..generated(storm, any_layout(edit rng), percent), trucks }.result()
    == modeled(storm, percent, fleet)
}

// ---- Bad input ----

test "a bad stock is refused" with scenarios {
  result = Run { ..example, stock: each("-1", "lots", "0.0001", "1000000001") }.result()
  expect result.exit_code == 2 and result.stdout == "" and result.stderr.contains("--stock")
}

test "a bad file is named, and no plan is printed" with scenarios {
  var run = Run { ..example, stock: "1" }
  expect Run { ..run, missing_file: "c.json" }.result() == refusal("c.json: no such file or folder")

  run.forecast = forecast_file.replace("frost", "hail")
  expect run.result() == refusal("f.csv: the chart has no weather called hail, on line 2")

  run.segments = segments_file.replace(",90,", ",190,")
  expect run.result() == refusal("s.csv: shade: must be 0 to 100, on line 5")

  run.county = county_file.replace(`"from": 25`, `"from": 45`)
  expect run.result()
    == refusal("c.json: chart row 5 can never apply: list a weather's rows warmest first")
}

test "a chart row that's hidden by a colder one above it is named" with scenarios {
  (plow, salt) = (`33, "treatment": "plow"`, `25, "treatment": "salt", "rate": 110`)
  swapped = banded_county.split_text(plow).map(part => part.replace(salt, plow)).join(salt)
  snow = skies_at(30, "snow")
  run = written(
    swapped,
    first_hour: 6,
    roads: [("Elm,Valley,5280,1,500,0,no,no", snow), ("Oak,Valley,5280,1,500,0,no,no", snow)],
    stock: "1",
  )

  expect run.result()
    == refusal("c.json: chart row 4 can never apply: list a weather's rows warmest first")
}

test "a segment's missing hour is named" with scenarios {
  snow = skies_at(30, "snow snow snow")
  var run = written(
    banded_county,
    first_hour: 6,
    roads: [("Elm,Valley,5280,1,500,0,no,no", snow), ("Oak,Valley,5280,1,500,0,no,no", snow)],
    stock: "1",
  )

  run.forecast = run.forecast.replace("Oak,7,30,0,snow\n", "")
  expect run.result() == refusal("f.csv: segment Oak has no forecast for hour 7")
}

test "a length or a width that's out of range is told its own range" with scenarios {
  number = each("-1", "0", "4294967296")
  var run = Run { ..example, segments: segments_file.replace("1800,2", "{number},2") }
  expect run.result() == refusal("s.csv: feet: must be 1 to 1000000, on line 5")

  run.segments = segments_file.replace("1800,2", "1800,{number}")
  expect run.result() == refusal("s.csv: lanes: must be 1 to 100, on line 5")
}

test "a bad bridge or stream is told to be yes or no" with scenarios {
  run = Run { ..example, segments: segments_file.replace("yes,yes", "yes,maybe"), stock: "1" }
  expect run.result() == refusal("s.csv: stream: must be yes or no, on line 3")
}

test "a bad trucks file is named, and no plan is printed" with scenarios {
  expect Run { ..example, trucks: trucks_file, missing_file: "t.csv" }.result()
    == refusal("t.csv: no such file or folder")
  expect Run { ..example, trucks: trucks_file.replace("Hills", "hills") }.result()
    == refusal("t.csv: there's no route called hills, on line 2")
  expect Run { ..example, trucks: trucks_file.replace("Hills", "Valley") }.result()
    == refusal("t.csv: route Valley is listed again, on line 3")
  expect Run { ..example, trucks: trucks_file.replace("Valley,1000", "Valley,499") }.result()
    == refusal(
      "t.csv: truck Truck 12 holds 499 lb and 50 gal, but Highway 9 at 01:00+1 "
        + "needs 500 lb and 0 gal for salt 250 lb"
    )
}

test "a route that differs only by case needs its own truck" with scenarios {
  run = written(
    flat_county,
    first_hour: 5,
    roads: [
      ("Elm,Valley,5280,2,900,0,no,no", skies_at(28, "snow")),
      ("Oak,valley,5280,2,900,0,no,no", skies_at(28, "snow")),
    ],
    stock: "1",
    trucks: "truck,route,hopper,tank\nT1,Valley,9000,500\n",
    loads_only: true,
  )

  expect run.result() == refusal("t.csv: route valley has no truck")
}

test "a truck can't drive two routes" with scenarios {
  run = written(
    flat_county,
    first_hour: 5,
    roads: [
      ("Elm,Valley,5280,2,900,0,no,no", skies_at(28, "snow")),
      ("Oak,Hills,5280,2,900,0,no,no", skies_at(28, "snow")),
    ],
    stock: "1",
    trucks: "truck,route,hopper,tank\nBertha,Valley,9000,500\nBertha,Hills,9000,500\n",
    loads_only: true,
  )

  expect run.result() == refusal("t.csv: truck Bertha is listed again, on line 3")
}

// ---- Untidy files ----

// `change` is given the run for a small storm, which still has to get its plain plan.
fn expect_no_difference(seed: u32, change: fn(edit random.Rng, edit Run)) {
  var rng = random.new(seed)
  storm = storms.generate(edit rng, 1 + rng.below(6), 1 + rng.below(3))
  var run = generated(storm, any_layout(edit rng), 66)
  change(edit rng, edit run)
  if seed % 3 == 0 { run.use_crlf() }
  expect run.result() == modeled(storm, 66)
}

test "a no-break space after a route's name doesn't make a second truck" with scenarios {
  pasted = segments_file.replace("bridge,Valley", "bridge,Valley\u{a0}")
  expect Run { ..example, segments: pasted }.result() == CommandResult { stdout: example_plan }
}

test "a space after a weather in the chart doesn't hide its rows" with scenarios {
  expect Run { ..example, county: county_file.replace(`"frost"`, `"frost "`) }.result()
    == CommandResult { stdout: example_plan }
}

test "a space beside a cell's quotes is ignored" with scenarios {
  (before, after) = each((" ", ""), ("", " "))
  run = each(
    Run { ..example, segments: segments_file.replace("Hills", "{before}\"Hills\"{after}") },
    Run { ..example, forecast: forecast_file.replace("frost", "{before}\"frost\"{after}") },
  )

  expect run.result() == CommandResult { stdout: example_plan }
}

test "no kind of space around a name, in any file, changes the plan" (seed: u32) with scenarios {
  expect_no_difference(seed, (edit rng, edit run) => {
    space = untidy.spaces[rng.below(untidy.spaces.size)]
    if rng.below(2) == 0 {
      run.county = untidy.with_spaced_weathers(edit rng, run.county, space)
    }

    if rng.below(2) == 0 {
      run.segments = untidy.with_spaced_names(edit rng, run.segments, [0, 1], space)
    }

    if rng.below(2) == 0 {
      run.forecast = untidy.with_spaced_names(edit rng, run.forecast, [0, 4], space)
    }
  })
}

test "a blank row is ignored, even if it has spaces or is above the header" with scenarios {
  (above, below) = each(("", " \n"), ("", ",,\n"), (",,,,,,,\n", ""))
  run = each(
    Run { ..example, segments: above + segments_file + below },
    Run { ..example, forecast: above + forecast_file + below },
  )

  expect run.result() == CommandResult { stdout: example_plan }
}

test "no blank row changes the plan, wherever it is" (seed: u32) with scenarios {
  expect_no_difference(seed, (edit rng, edit run) => {
    run.segments = untidy.with_blank_rows(edit rng, run.segments)
    run.forecast = untidy.with_blank_rows(edit rng, run.forecast)
  })
}

test "two extra columns may have the same name" with scenarios {
  noted = segments_file.replace("\n", ",icy,\n").replace("stream,icy,", "stream,note,note")
  expect Run { ..example, segments: noted }.result() == CommandResult { stdout: example_plan }
}

test "no extra column changes the plan, in any order of columns" (seed: u32) with scenarios {
  expect_no_difference(seed, (edit rng, edit run) => {
    run.segments = untidy.with_extra_columns(edit rng, run.segments)
    run.forecast = untidy.with_extra_columns(edit rng, run.forecast)
  })
}

test "a spreadsheet's files are read, with their own columns, quotes and endings" with scenarios {
  run = Run {
    county: banded_county,
    segments: "\u{feff}route,segment,notes,stream,bridge,shade,traffic,lanes,feet\r\n"
      + "Valley ,\"Mill Rd, east\",icy,Y,0,0,500,2,5280\r\n"
      + ",,,,,,,,\r\n"
      + "Valley, Span,,FALSE,true,0,500,2,300\r\n",
    forecast: "hour,segment,weather,air,sun\r\n"
      + "7,Span,snow,20,0\r\n"
      + "6,\"Mill Rd, east\",snow,26,0\r\n"
      + "\r\n"
      + "7,\"Mill Rd, east\", snow,20.0,0\r\n"
      + "6,Span,snow,26,0",
    stock: "1",
  }

  expect run.result() == printed("""
    ROUTE Valley
    Load: 566 lb salt

      From     Until    Pavement °F     Treatment per lane-mile
    Mill Rd, east (5,280 ft, 2 lanes, stream): 520 lb salt
      06:00    07:00    26.0            salt 110 lb
      07:00    08:00    23.0            salt 150 lb (streamside limit)
    Span (300 ft, 2 lanes, bridge): 46 lb salt
      06:00    08:00    19.5 to 24.0    salt 200 lb

    TRUCK LOADS
    Route         Salt lb  Brine gal  Sand lb  Salt in brine lb  From shed lb
    Valley            566          0        0                 0           566
    Total issued      566          0        0                 0           566

    Salt shed: 2,000 lb in stock, 566 lb issued, 1,434 lb left.
    """)
}

// ---- The forecast's order, and clock hours ----

// Reorders a forecast that's listed segment by segment. `orders` has one for each segment. Their
// rows are one after another, or else take turns.
fn Run.reorder_forecast(edit self, orders: [List<Int>], takes_turns: Bool) {
  lines = @forecast.lines().map(line => "{line}\n")
  var rows = List<(Int, Text)>()
  for s, order in orders {
    for turn, elapsed in order { rows.push((turn, lines[1 + s * order.size + elapsed])) }
  }

  if takes_turns { rows.sort_by_int(row => row.0) }
  @forecast = lines[0] + rows.map(row => row.1).join("")
}

// A day of light snow. The air is at 34 degrees in hour `warmest`, and falls a degree an hour.
fn snowy_day(names: [Str], warmest: Int) -> Run {
  skies = List.filled_by(24, hour => "{34 - (hour - warmest).floor_mod(24)},0,light snow")
  roads = names.map(name => ("{name},Valley,5280,2,100,0,no,no", skies))
  written(county_file, first_hour: 0, roads: roads, stock: "10")
}

fn clock_refusal(segment: Str) -> CommandResult {
  refusal(
    "f.csv: segment {segment} goes from hour 23 back to 0, but hours count from midnight on the "
      + "first day, so the next day starts at 24"
  )
}

test "a day's forecast in clock hours is refused" with scenarios {
  var run = snowy_day(["Elm", "Oak"], warmest: 18)
  run.reorder_forecast(List.filled(2, List.filled_by(24, i => (18 + i) % 24)), takes_turns: true)
  expect run.result() == clock_refusal("Elm")
}

test "clock hours are refused in a large forecast that's otherwise sorted" with scenarios {
  var rng = random.new(1), storm = storms.generate(edit rng, 600, 24)
  (storm.first_hour, storm.roads[0].name) = (0, "Elm")
  var orders = List.filled(600, List.filled_by(24, elapsed => elapsed))
  orders[0] = List.filled_by(24, i => (23 + i) % 24)

  var run = generated(storm, :by_segment, 66)
  run.reorder_forecast(orders, takes_turns: each(false, true))
  expect run.result() == clock_refusal("Elm")
}

test "a day that's listed backward is planned" with scenarios {
  var run = snowy_day(["Elm"], warmest: 0)
  run.reorder_forecast([List.filled_by(24, i => 23 - i)], takes_turns: false)
  expect run.result() == printed("""
    ROUTE Valley
    Load: 5,600 lb salt, 4,000 lb sand

      From     Until    Pavement °F     Treatment per lane-mile
    Elm (5,280 ft, 2 lanes): 5,600 lb salt, 4,000 lb sand
      00:00    02:00    33.5 to 34.0    plow
      02:00    10:00    25.9 to 32.7    salt 100 lb
      10:00    20:00    15.9 to 24.9    salt 200 lb
      20:00    00:00+1  11.9 to 14.9    sand 500 lb (too cold for salt)

    TRUCK LOADS
    Route         Salt lb  Brine gal  Sand lb  Salt in brine lb  From shed lb
    Valley          5,600          0    4,000                 0         5,600
    Total issued    5,600          0    4,000                 0         5,600

    Salt shed: 20,000 lb in stock, 5,600 lb issued, 14,400 lb left.
    """)
}

// The order of one segment's rows. It often wraps around as a clock does, or very nearly.
fn row_order(edit rng: random.Rng, hours: Int) -> List<Int> {
  start = [0, 1, hours - 1, rng.below(hours), rng.below(hours)][rng.below(5)]
  var order = List.filled_by(hours, i => (start + i) % hours)
  match rng.below(8) {
    0 => order.swap(rng.below(hours), rng.below(hours))
    1 => order.reverse()
    2 => rng.shuffle(edit order)
    else => {}
  }

  order
}

test "clock hours are refused, and every other order gets its plan" (seed: u32) with scenarios {
  var rng = random.new(seed)
  hours = [23, 24, 24, 24, 24, 25][rng.below(6)]
  var storm = storms.generate(edit rng, 1 + rng.below(3), hours)
  (storm.first_hour, storm.roads[0].name) = ([0, 0, 0, 0, 1, 24][rng.below(6)], "Elm")
  orders = storm.roads.map(_ => row_order(edit rng, hours))

  var run = generated(storm, :by_segment, 66)
  run.reorder_forecast(orders, takes_turns: rng.below(2) == 0)
  if rng.below(3) == 0 {
    run.forecast = untidy.with_extra_columns(edit rng, run.forecast)
  }

  listed = orders[0].map(elapsed => storm.first_hour + elapsed)
  day = List.filled_by(24, hour => hour)
  if day[1..].any(start => listed == day[start..] + day[..start]) {
    expect run.result() == clock_refusal("Elm")
  } else {
    expect run.result() == modeled(storm, 66)
  }
}
