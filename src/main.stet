// saltplan COUNTY SEGMENTS FORECAST --stock TONS [--trucks FILE]
import cli
import io
import system
import ./county { County }
import ./dispatch { Dispatch }
import ./forecast
import ./plan { Plan }
import ./schedule { Schedule }
import ./segments { Roads }
import ./sheets
import ./sorted
import ./source { Source }
import ./trip_sheets
import ./truck_loads
import ./trucks

const pounds_per_ton = 2000

// Three places make a whole number of pounds.
type Thousandths = Decimal(3)
type Tons = Thousandths where 0 <= it <= 1_000_000_000

// Chooses a winter treatment for every road segment and forecast hour, and prints route sheets and
// truck loads.
data Options {
  county: cli.File,    // the county's chart and limits, as JSON
  segments: cli.File,  // CSV of segment,route,feet,lanes,traffic,shade,bridge,stream
  forecast: cli.File,  // CSV of segment,hour,air,sun,weather
  stock: Tons,         // tons of salt in the shed
  trucks: cli.File?,   // CSV of truck,route,hopper,tank, to split the loads into trips
  loads_only: Bool,    // leave out the route sheets
}

Options is cli.Cli {
  county as "COUNTY"
  segments as "SEGMENTS"
  forecast as "FORECAST"
  stock as "--stock TONS"
  trucks as "--trucks FILE"
}

data BadInput { message: Text }

// Tries `scan`, which is quick but only knows the usual kind of file, and then `parse`. If reading
// fails, it says which file it was.
fn read_file<T: Owned, E: Shown>(
  file: cli.File,
  scan: fn(Source) -> T? fails E | io.Error,
  parse: fn(Str) -> T fails E,
) -> T fails BadInput {
  input = source.open(file.path()) catch e { fail unreadable(e) }
  scanned = input.scan(() => scan(input)) catch e {
    fail match e {
      io.Error(error) => unreadable(error)
      else => mistake(file, e)
    }
  }

  if take scanned is some(contents) { return contents }
  text = input.whole_text() catch e { fail unreadable(e) }
  parse(text) catch e { fail mistake(file, e) }
}

fn unreadable(error: io.Error) -> BadInput { BadInput { message: error.unquoted() } }

fn mistake<E: Shown>(file: cli.File, error: E) -> BadInput {
  BadInput { message: "{file.text()}: {error}" }
}

fn make_plan(options: Options) -> Plan {
  rules = read_file(options.county, _ => none, text => county.read(text))
  roads = read_file(options.segments, input => segments.scan(input), text => segments.read(text))
  schedule = read_file(
    options.forecast,
    input => sorted.scan(input, rules, roads) else scan_any_order(input, rules, roads),
    text => Schedule.of(rules, roads.segments, forecast.read(text, roads, rules.weathers)),
  )

  plan.make(rules, roads, schedule, options.stock.units * (pounds_per_ton / 1000))
}

fn scan_any_order(input: Source, rules: County, roads: Roads) -> Schedule? {
  Schedule.of(rules, roads.segments, try forecast.scan(input, roads, rules.weathers))
}

fn make_dispatch(made: Plan, file: cli.File?) -> Dispatch? {
  named = try file
  fleet = read_file(named, _ => none, text => trucks.read(text, made.work.roads.routes))
  dispatch.make(made, fleet) catch e { fail mistake(named, trip_sheets.refusal(made, e)) }
}

fn refuse(error: BadInput) -> u8 {
  io.report(2, "saltplan: {system.unquoted_line(error.message)}")
}

fn print(text: [u8]) { io.with_stdout(add => add(text)) }

fn main() -> u8 {
  options = cli.read<Options>("saltplan") catch e { return cli.report(e) }
  made = make_plan(options) catch e { return refuse(e) }
  dispatched = make_dispatch(made, options.trucks) catch e { return refuse(e) }

  {
    if not options.loads_only { sheets.route_sheets(made, print) }
    if dispatched is some(trips) { trip_sheets.write(made, trips, print) }
    print(truck_loads.text(made))
  } catch e {
    return io.report(3, "saltplan: the output is incomplete: {e}")
  }

  0
}
