// Splits a route's passes into trips that its truck can carry.
import ./load { Figure, Load }
import ./trucks { Truck }
import ./visits { Place, Visit, loaded_for }

// The visits between one loading and the next. `load` is what's loaded for them, in whole pounds
// and gallons, and may be a fraction more or less than they spread.
pub type Trip {
  pub readonly first: Place,
  pub readonly last: Place,
  pub readonly load: Load,
  pub readonly visits: ProofOnly<List<Visit>>,
}
  claim @visits.size > 0 and @visits[0].place == @first and @visits[@visits.size - 1].place == @last
  claim every figure: Figure { @load.amount(figure) == loaded_for(@visits, figure) }

fn Trip.new(visit: Visit) -> Trip {
  claim result.visits == [visit]

  Trip { first: visit.place, last: visit.place, load: visit.share, visits: proof_only([visit]) }
}

fn Trip.add(edit self, visit: Visit) {
  claim @visits == old @visits + [visit]

  @last = visit.place
  @load = @load.plus(visit.share)
  @visits = proof_only(@visits + [visit])
}

pub fn Trip.is_mid_pass(self, before: Trip) -> Bool { @first.elapsed == before.last.elapsed }

// A visit that can't fit the empty truck.
pub data TooBig { truck: Truck, visit: Visit }

// One truck's trips so far. `passes` has the visits in each hour.
pub type Trips {
  pub readonly truck: Truck,
  pub readonly list: List<Trip> = [],
  pub readonly passes: ProofOnly<List<List<Visit>>> = proof_only([]),
}
  // No trip overfills the truck, and every visit is in exactly one, in order.
  claim every trip in @list { can_carry(@truck, trip.visits) }
  claim visits_in(@list) == joined(@passes)
  claim every trip in @list { trip.last.elapsed < @passes.size }

  // The truck only reloads when it has to.
  claim every i in 1..@list.size { has_to_reload(@truck, @passes, @list[i - 1], @list[i]) }

pub spec fn can_carry(truck: Truck, visits: [Visit]) -> Bool {
  loaded_for(visits, :salt) + loaded_for(visits, :sand) <= truck.hopper
    and loaded_for(visits, :brine) <= truck.tank
}

pub spec fn visits_in(trips: [Trip]) -> [Visit] { trips.flat_map(trip => trip.visits) }
pub spec fn joined(passes: [List<Visit>]) -> [Visit] { passes.flat_map(pass => pass) }

// Between passes, it has to if the next one doesn't fit. In the middle of a pass, it only has to if
// even the empty truck can't hold that pass, it set out empty, and the next visit doesn't fit.
pub spec fn has_to_reload(truck: Truck, passes: [List<Visit>], before: Trip, trip: Trip) -> Bool {
  pass = passes.get(trip.first.elapsed) else return false
  if before.last.elapsed != trip.first.elapsed { return not can_carry(truck, before.visits + pass) }

  not can_carry(truck, pass)
    and before.first.elapsed == trip.first.elapsed
    and not can_carry(truck, before.visits + [trip.visits[0]])
}

pub spec fn carried(trips: [Trip], figure: Figure) -> Int {
  trips.sum(trip => trip.load.amount(figure))
}

pub proof fn trips_carry_their_visits(trips: [Trip], figure: Figure) {
  claim carried(trips, figure) == loaded_for(visits_in(trips), figure)

  if trips.size > 0 { trips_carry_their_visits(trips[..trips.size - 1], figure) }
}

pub fn Trips.new(take truck: Truck) -> Trips { Trips { truck } }

// The salt in brine is in the tank, so it takes no room in the hopper.
fn fits(truck: Truck, load: Load) -> Bool {
  load.salt + load.sand <= truck.hopper and load.brine <= truck.tank
}

pub fn Trips.add_pass(edit self, pass: [Visit]) {
  proved require every visit in pass {
    visit.place.elapsed == @passes.size and visit.share.is_never_negative()
  }

  claim @truck == old @truck
  claim if succeeds { @passes == old @passes + [pass] }
  claim succeeds == every visit in pass { can_carry(@truck, [visit]) }
  claim if fails TooBig(e) {
    e.truck == @truck and e.visit == pass.first_where(visit => not can_carry(@truck, [visit]))
  }

  var whole = Load {}
  for number, visit in pass {
    invariant every figure: Figure { whole.amount(figure) == loaded_for(pass[..number], figure) }

    invariant every earlier in pass[..number] { can_carry(@truck, [earlier]) }

    if not fits(@truck, visit.share) { fail TooBig { truck: @truck, visit } }
    whole = whole.plus(visit.share)
  }

  spec elapsed = @passes.size
  spec done = visits_in(@list)
  @passes = proof_only(@passes + [pass])
  for number, visit in pass {
    invariant every trip in @list {
      can_carry(@truck, trip.visits) and trip.last.elapsed <= elapsed
    }

    invariant visits_in(@list) == done + pass[..number]
    invariant every i in 1..@list.size { has_to_reload(@truck, @passes, @list[i - 1], @list[i]) }
    invariant if @list.last() is some(trip) {
      (trip.last.elapsed == elapsed) == (number > 0)
    } else {
      number == 0
    }

    // Either the rest of the pass fits, or it's being split.
    invariant if number > 0 and @list.last() is some(trip) {
      can_carry(@truck, trip.visits + pass[number..])
        or (not can_carry(@truck, pass) and trip.first.elapsed == elapsed)
    }

    prove every figure: Figure {
      loaded_for(pass[number..], figure)
          == visit.share.amount(figure) + loaded_for(pass[number + 1..], figure)
        and loaded_for(pass[number + 1..], figure) >= 0
    }

    // A trip only goes on to a new pass if it has room for all of it.
    needed = if number == 0 { whole } else { visit.share }
    if @list.last() is some(trip) and fits(@truck, trip.load.plus(needed)) {
      @list[@list.size - 1].add(visit)
    } else {
      @list.push(Trip(visit))
    }
  }
}
