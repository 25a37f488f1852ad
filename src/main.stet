// saltplan COUNTY SEGMENTS FORECAST --stock TONS
import cli
import io
import system
import ./county
import ./forecast
import ./plan { Plan }
import ./segments
import ./sheets

const pounds_per_ton = 2000

// Three places make a whole number of pounds.
type Thousandths = Decimal(3)
type Tons = Thousandths where 0 <= it <= 1_000_000_000

// Chooses a winter treatment for every road segment and forecast hour, and prints route sheets and
// truck loads.
data Options {
  county: cli.File,    // the county's chart and limits, as JSON
  segments: cli.File,  // CSV of segment,route,feet,lanes,traffic,shade,bridge,stream
  forecast: cli.File,  // CSV of segment,hour,air,sun,weather
  stock: Tons,         // tons of salt in the shed
  loads_only: Bool,    // leave out the route sheets
}

Options is cli.Cli {
  county as "COUNTY"
  segments as "SEGMENTS"
  forecast as "FORECAST"
  stock as "--stock TONS"
}

data BadInput { message: Text }

// Reads a file, and says which it was if that fails.
fn read_file<T: Owned, E: Shown>(file: cli.File, parse: fn(Str) -> T fails E) -> T fails BadInput {
  text = io.read_text(file.path()) catch e { fail BadInput { message: e.unquoted() } }
  parse(text) catch e { fail BadInput { message: "{file.text()}: {e}" } }
}

fn make_plan(options: Options) -> Plan {
  rules = read_file(options.county, text => county.read(text))
  roads = read_file(options.segments, text => segments.read(text))
  storm = read_file(options.forecast, text => forecast.read(text, roads, rules.weathers))
  plan.make(rules, roads, storm, options.stock.units * (pounds_per_ton / 1000))
}

fn main() -> u8 {
  options = cli.read<Options>("saltplan") catch e { return cli.report(e) }
  made = make_plan(options) catch e {
    return io.report(2, "saltplan: {system.unquoted_line(e.message)}")
  }

  io.with_stdout(add => {
    if not options.loads_only { sheets.route_sheets(made, text => add(text)) }
    add(sheets.truck_loads(made))
  }) catch e {
    return io.report(3, "saltplan: the output is incomplete: {e}")
  }

  0
}
