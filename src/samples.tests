// Values that several modules' tests start from.
import ./county { Band, County, Weather, any_temperature }
import ./forecast { Forecast, SkyLanes, width }
import ./plan { Plan }
import ./rationing { Stock }
import ./schedule { Schedule }
import ./segments { Roads, Segment }

// One lane-mile of open road with no traffic.
pub const road = Segment {
  feet: 5280,
  lanes: 1,
  traffic: 0,
  shade: 0,
  is_bridge: false,
  is_streamside: false,
}

// Each row is a segment's name, its route and its notes.
pub fn roads_of(rows: [(Text, Text, Segment)]) -> Roads {
  var text = "segment,route,feet,lanes,traffic,shade,bridge,stream\n"
  for (name, route, notes) in rows {
    text.add("\"{name.replace("\"", "\"\"")}\",{route},{notes.feet},{notes.lanes},{notes.traffic},")
    text.add("{notes.shade},{notes.is_bridge},{notes.is_streamside}\n")
  }

  segments.read(text) catch e { panic("{e}") }
}

pub fn roads_named(names: [Text]) -> Roads {
  roads_of(names.map(name => (name, Text("North"), road)))
}

pub const dry: Weather = 0
pub const frost: Weather = 1
pub const snow: Weather = 2

// Its chart asks for salt and brine however cold it is, so that only the cutoff stops them.
pub fn sample_county() -> County {
  County {
    salt_cutoff: 150,
    streamside_limit: 120,
    sand_rate: 500,
    brine_strength: 229,
    spreader_step: 1,
    brine_step: 1,
    weathers: ["dry", "frost", "snow"],
    chart: [
      Band { weather: dry, from: any_temperature, treatment: :idle, rate: 0 },
      Band { weather: frost, from: any_temperature, treatment: :brine, rate: 60 },
      Band { weather: snow, from: 320, treatment: :plow, rate: 0 },
      Band { weather: snow, from: 250, treatment: :salt, rate: 120 },
      Band { weather: snow, from: any_temperature, treatment: :salt, rate: 200 },
    ],
  }
}

// Each segment has these weathers in turn, at 28 degrees.
pub fn plan_for(roads: Roads, weathers: [Weather], stock: Stock) -> Plan {
  hours = weathers.map(weather => SkyLanes { air: [280; width], weather: [weather; width] })
  storm = Forecast {
    first_hour: 0,
    blocks: List.filled(roads.segments.size.ceil_div(width), hours),
  }

  plan.make(sample_county(), roads, Schedule.of(sample_county(), roads.segments, storm), stock)
}
