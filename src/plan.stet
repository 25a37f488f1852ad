// The plan for a storm: what's done to each segment, and what each route's truck loads.
import ./choice { Choice, is_safe }
import ./county { County }
import ./forecast { Forecast, Hour }
import ./load { Load }
import ./plain
import ./segments { Roads, Segment }
import ./vector

// A segment, with a choice for each hour and the material that they take.
pub data Stop { route: Text, segment: Segment, choices: List<Choice>, load: Load }

// Whether every hour is within the cutoff and the streamside limit, and the load is right.
spec fn Stop.is_sound(self, county: County) -> Bool {
  (every choice in @choices { is_safe(county, @segment, choice) })
    and @load.covers(county, @segment, @choices)
}

// `stock` is the pounds of salt in the shed, and `wanted` is what it would take to cut nobody back.
pub data Plan {
  roads: Roads,
  first_hour: Hour,
  stops: List<Stop>,
  route_loads: Map<Text, Load>,
  issued: Load,
  stock: Stock,
  wanted: Int,
}

pub type Stock = Int where it >= 0

spec fn loads_of(stops: [Stop]) -> [Load] { stops.map(stop => stop.load) }

spec fn on_route(stops: [Stop], route: Text) -> [Load] {
  stops.map(stop => if stop.route == route { stop.load } else { Load {} })
}

// Whether every route has a load, which is that of its own segments.
spec fn are_route_loads(loads: Map<Text, Load>, stops: [Stop]) -> Bool {
  (every stop in stops { loads.has(stop.route) }) and every route: Text {
    (loads.get(route) else Load {}).is_sum_of(on_route(stops, route))
  }
}

pub fn make(county: County, take roads: Roads, forecast: Forecast, stock: Stock) -> Plan {
  claim result.issued.salt + result.issued.dissolved <= stock
  claim result.issued.is_sum_of(result.route_loads.values())
  claim result.issued.is_sum_of(loads_of(result.stops))
  claim are_route_loads(result.route_loads, result.stops)
  claim every stop in result.stops { stop.is_sound(county) }
  claim is_rationed(county, full_stops(county, old roads, forecast), result.stops, stock)

  var stops = full_stops(county, roads, forecast)
  wanted = total(stops).from_shed()
  ration(county, edit stops, stock)

  Plan {
    first_hour: forecast.first_hour,
    route_loads: load_routes(stops),
    issued: total(stops),
    stops,
    stock,
    wanted,
    roads,
  }
}

// The stops as they would be if the shed could cover everything.
fn full_stops(county: County, roads: Roads, forecast: Forecast) -> List<Stop> {
  claim result.size == roads.segments.size
  claim every s, stop in result {
    stop.segment == roads.segments[s]
      and stop.is_sound(county)
      and plain.agrees(county, roads.segments[s], forecast.of_segment(s), stop.choices)
  }

  var stops = List<Stop>()
  for number, choices in take vector.choose(county, roads.segments, forecast) {
    invariant stops.size == number

    segment = roads.segments[number]
    route = roads.routes[roads.legs[roads.legs.partition_point(leg => leg.to <= number)].route]
    stops.push(Stop { route, segment, load: load.needed(county, segment, choices), choices })
  }

  stops
}

spec fn salt_for(stops: [Stop]) -> Int { stops.sum(stop => stop.load.salt + stop.load.dissolved) }

// Whether `after` has sand wherever `before` has salt or brine, and is otherwise the same.
spec fn is_sanded(county: County, before: Stop, after: Stop) -> Bool {
  after.segment == before.segment
    and after.route == before.route
    and after.load.salt == 0
    and after.load.dissolved == 0
    and after.choices.size == before.choices.size
    and every hour, was in before.choices {
      after.choices[hour]
        == if was.uses_salt() {
          Choice { ..was, treatment: :sand, rate: county.sand_rate, reason: :shed_short }
        } else {
          was
        }
    }
}

// Whether `stops` is the `full` plan, cut back fairly and no further than the stock demands.
spec fn is_rationed(county: County, full: [Stop], stops: [Stop], stock: Int) -> Bool {
  stops.size == full.size
    and (every s, stop in stops { stop == full[s] or is_sanded(county, full[s], stop) })
    and (every s, stop in stops {
      stop == full[s] or every other in stops {
        other.segment.traffic >= stop.segment.traffic or other.load.salt + other.load.dissolved == 0
      }
    })
    and if salt_for(full) <= stock {
      stops == full
    } else {
      // The busiest segment that was cut back couldn't have kept its salt.
      any s, stop in stops {
        is_sanded(county, full[s], stop)
          and salt_for(stops) + full[s].load.salt + full[s].load.dissolved > stock
          and every t, other in stops {
            other == full[t] or other.segment.traffic <= stop.segment.traffic
          }
      }
    }
}

// Takes salt away from the quietest segments, one at a time, until the shed covers the rest.
fn ration(county: County, edit stops: List<Stop>, stock: Stock) {
  proved require every stop in stops { stop.is_sound(county) }
  claim every stop in stops { stop.is_sound(county) }
  claim salt_for(stops) <= stock
  claim is_rationed(county, old stops, stops, stock)

  var shortfall = total(stops).from_shed() - stock
  if shortfall <= 0 { return }

  spec full = stops
  order = cutting_order(stops)
  for done, number in order {
    invariant stops.size == full.size and shortfall == salt_for(stops) - stock
    invariant every stop in stops { stop.is_sound(county) }
    invariant every i in 0..done { is_sanded(county, full[order[i]], stops[order[i]]) }
    invariant every i in done..order.size { stops[order[i]] == full[order[i]] }
    invariant if done == 0 {
      shortfall > 0
    } else {
      shortfall + full[order[done - 1]].load.salt + full[order[done - 1]].load.dissolved > 0
    }

    if shortfall <= 0 { break }
    shortfall -= stops[number].load.from_shed()
    stops[number].cut_back(county)
  }
}

// With equal traffic, a bridge keeps its salt longest, and then the segment that's listed first.
fn cutting_order(stops: [Stop]) -> List<Int> {
  claim result.size == stops.size and result.all_distinct(s => s)
  claim every s in result { 0 <= s < stops.size }
  claim every s in 0..stops.size { result.has(s) }
  claim every i in 0..result.size {
    every j in 0..i {
      stops[result[j]].segment.traffic <= stops[result[i]].segment.traffic
    }
  }

  ranks =
    List.filled_by(stops.size, s => (stops[s].segment.traffic, stops[s].segment.is_bridge, -s))
  ranks.sorted_indexes((a, b) => a < b)
}

fn Stop.cut_back(edit self, county: County) {
  claim is_sanded(county, old self, self)
  claim if (old self).is_sound(county) { @is_sound(county) }

  for edit choice in @choices {
    if choice.uses_salt() {
      choice = Choice { ..choice, treatment: :sand, rate: county.sand_rate, reason: :shed_short }
    }
  }

  @load = load.needed(county, @segment, @choices)
}

pub fn Stop.is_cut_back(self) -> Bool { @choices.any(choice => choice.reason is :shed_short) }

fn total(stops: [Stop]) -> Load {
  claim result.is_sum_of(loads_of(stops))

  var sum = Load {}
  for stop in stops { sum = sum.plus(stop.load) }

  sum
}

spec fn have_same_total(a: [Load], b: [Load]) -> Bool {
  a.sum(load => load.salt) == b.sum(load => load.salt)
    and a.sum(load => load.brine) == b.sum(load => load.brine)
    and a.sum(load => load.dissolved) == b.sum(load => load.dissolved)
    and a.sum(load => load.sand) == b.sum(load => load.sand)
}

fn load_routes(stops: [Stop]) -> Map<Text, Load> {
  claim are_route_loads(result, stops)
  claim have_same_total(result.values(), loads_of(stops))

  var loads = Map<Text, Load>()
  for number, stop in stops {
    invariant are_route_loads(loads, stops[..number])
    invariant have_same_total(loads.values(), loads_of(stops[..number]))

    edit truck = loads.get_or_insert(stop.route, Load {})
    truck = truck.plus(stop.load)
  }

  loads
}
