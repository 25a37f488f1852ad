// The plan for a storm: what's done to each segment, and what each route's truck loads.
import ./choice { Choice }
import ./county { County }
import ./forecast { Forecast, Hour }
import ./load { Load }
import ./segments { Segment }
import ./vector

// A segment, with a choice for each hour and the material that they take.
pub data Stop { segment: Segment, choices: List<Choice>, load: Load }

pub data Plan { first_hour: Hour, stops: List<Stop>, route_loads: Map<Text, Load>, issued: Load }

pub fn make(county: County, segments: [Segment], forecast: Forecast) -> Plan {
  stops = make_stops(county, segments, vector.choose(county, segments, forecast))
  Plan {
    first_hour: forecast.first_hour,
    route_loads: load_routes(stops),
    issued: total(stops),
    stops,
  }
}

fn make_stops(county: County, segments: [Segment], take chosen: List<List<Choice>>) -> List<Stop> {
  require chosen.size == segments.size

  var stops = List<Stop>()
  for number, choices in take chosen {
    segment = segments[number]
    stops.push(Stop { segment, load: load.needed(county, segment, choices), choices })
  }

  stops
}

fn total(stops: [Stop]) -> Load {
  var sum = Load {}
  for stop in stops { sum = sum.plus(stop.load) }
  sum
}

fn load_routes(stops: [Stop]) -> Map<Text, Load> {
  var loads = Map<Text, Load>()
  for stop in stops {
    edit truck = loads.get_or_insert(stop.segment.route, Load {})
    truck = truck.plus(stop.load)
  }

  loads
}
