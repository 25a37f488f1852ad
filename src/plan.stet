// The plan for a storm: what's done to each segment, and what each route's truck loads.
import ./choice { Choice }
import ./county { County }
import ./forecast { Forecast, Hour }
import ./load { Load }
import ./segments { Segment }
import ./vector

// A segment, with a choice for each hour and the material that they take.
pub data Stop { segment: Segment, choices: List<Choice>, load: Load }

// `stock` is the pounds of salt in the shed, and `wanted` is what it would take to cut nobody back.
pub data Plan {
  first_hour: Hour,
  stops: List<Stop>,
  route_loads: Map<Text, Load>,
  issued: Load,
  stock: Stock,
  wanted: Int,
}

pub type Stock = Int where it >= 0

spec fn loads_of(stops: [Stop]) -> [Load] { stops.map(stop => stop.load) }

spec fn on_route(stops: [Stop], route: Text) -> [Load] {
  stops.map(stop => if stop.segment.route == route { stop.load } else { Load {} })
}

// Whether every route has a load, which is that of its own segments.
spec fn are_route_loads(loads: Map<Text, Load>, stops: [Stop]) -> Bool {
  (every stop in stops { loads.has(stop.segment.route) }) and every route: Text {
    (loads.get(route) else Load {}).is_sum_of(on_route(stops, route))
  }
}

pub fn make(county: County, segments: [Segment], forecast: Forecast, stock: Stock) -> Plan {
  claim result.issued.is_sum_of(result.route_loads.values())
  claim result.issued.is_sum_of(loads_of(result.stops))
  claim are_route_loads(result.route_loads, result.stops)

  var stops = make_stops(county, segments, vector.choose(county, segments, forecast))
  wanted = total(stops).from_shed()
  ration(county, edit stops, stock)

  Plan {
    first_hour: forecast.first_hour,
    route_loads: load_routes(stops),
    issued: total(stops),
    stops,
    stock,
    wanted,
  }
}

fn make_stops(county: County, segments: [Segment], take chosen: List<List<Choice>>) -> List<Stop> {
  require chosen.size == segments.size

  var stops = List<Stop>()
  for number, choices in take chosen {
    segment = segments[number]
    stops.push(Stop { segment, load: load.needed(county, segment, choices), choices })
  }

  stops
}

// Takes salt away from the quietest segments, one at a time, until the shed covers the rest.
fn ration(county: County, edit stops: List<Stop>, stock: Stock) {
  var shortfall = total(stops).from_shed() - stock
  if shortfall <= 0 { return }

  for number in cutting_order(stops) {
    if shortfall <= 0 { break }
    shortfall -= stops[number].load.from_shed()
    stops[number].cut_back(county)
  }
}

// With equal traffic, a bridge keeps its salt longest, and then the segment that's listed first.
fn cutting_order(stops: [Stop]) -> List<Int> {
  var order = List.filled_by(stops.size, i => stops.size - 1 - i)
  order.sort_by(i => (stops[i].segment.traffic, stops[i].segment.is_bridge))
  order
}

fn Stop.cut_back(edit self, county: County) {
  for edit choice in @choices {
    if choice.uses_salt() {
      choice = Choice { ..choice, treatment: :sand, rate: county.sand_rate, reason: :shed_short }
    }
  }

  @load = load.needed(county, @segment, @choices)
}

pub fn Stop.is_cut_back(self) -> Bool { @choices.any(choice => choice.reason is :shed_short) }

fn total(stops: [Stop]) -> Load {
  claim result.is_sum_of(loads_of(stops))

  var sum = Load {}
  for number, stop in stops {
    invariant sum.is_sum_of(loads_of(stops[..number]))

    sum = sum.plus(stop.load)
  }

  sum
}

spec fn have_same_total(a: [Load], b: [Load]) -> Bool {
  a.sum(load => load.salt) == b.sum(load => load.salt)
    and a.sum(load => load.brine) == b.sum(load => load.brine)
    and a.sum(load => load.dissolved) == b.sum(load => load.dissolved)
    and a.sum(load => load.sand) == b.sum(load => load.sand)
}

fn load_routes(stops: [Stop]) -> Map<Text, Load> {
  claim are_route_loads(result, stops)
  claim have_same_total(result.values(), loads_of(stops))

  var loads = Map<Text, Load>()
  for number, stop in stops {
    invariant are_route_loads(loads, stops[..number])
    invariant have_same_total(loads.values(), loads_of(stops[..number]))

    edit truck = loads.get_or_insert(stop.segment.route, Load {})
    truck = truck.plus(stop.load)
  }

  loads
}
