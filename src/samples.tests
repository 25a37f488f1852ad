// Values that several modules' tests start from.
import ./county { Band, County, Weather, any_temperature }
import ./segments { Segment }

// One lane-mile of open road with no traffic.
pub fn road(name: Str) -> Segment {
  Segment {
    name,
    route: "North",
    feet: 5280,
    lanes: 1,
    traffic: 0,
    shade: 0,
    is_bridge: false,
    is_streamside: false,
  }
}

pub const dry: Weather = 0
pub const frost: Weather = 1
pub const snow: Weather = 2

// Its chart asks for salt and brine however cold it is, so that only the cutoff stops them.
pub fn sample_county() -> County {
  County {
    salt_cutoff: 150,
    streamside_limit: 120,
    sand_rate: 500,
    brine_strength: 229,
    weathers: ["dry", "frost", "snow"],
    chart: [
      Band { weather: dry, from: any_temperature, treatment: :idle, rate: 0 },
      Band { weather: frost, from: any_temperature, treatment: :brine, rate: 60 },
      Band { weather: snow, from: 320, treatment: :plow, rate: 0 },
      Band { weather: snow, from: 250, treatment: :salt, rate: 120 },
      Band { weather: snow, from: any_temperature, treatment: :salt, rate: 200 },
    ],
  }
}
