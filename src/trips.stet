// Splits a route's passes into trips that its truck can carry.
import ./load { Load }
import ./trucks { Truck }
import ./visits { Place, Visit }

// What the truck spreads between one loading and the next.
pub type Trip { pub readonly first: Place, pub readonly last: Place, pub readonly load: Load }

fn Trip.new(visit: Visit) -> Trip {
  Trip { first: visit.place, last: visit.place, load: visit.share }
}

fn Trip.add(edit self, visit: Visit) {
  @last = visit.place
  @load = @load.plus(visit.share)
}

pub fn Trip.is_mid_pass(self, before: Trip) -> Bool { @first.step == before.last.step }

// A visit that can't fit the empty truck.
pub data TooBig { truck: Truck, visit: Visit }

// One truck's trips so far.
pub type Trips { pub readonly truck: Truck, pub readonly list: List<Trip> = [] }

pub fn Trips.new(take truck: Truck) -> Trips { Trips { truck } }

// The salt in brine is in the tank, so it takes no room in the hopper.
fn fits(truck: Truck, load: Load) -> Bool {
  load.salt + load.sand <= truck.hopper and load.brine <= truck.tank
}

pub fn Trips.add_pass(edit self, pass: [Visit]) {
  var whole = Load {}
  for visit in pass {
    if not fits(@truck, visit.share) { fail TooBig { truck: @truck, visit } }
    whole = whole.plus(visit.share)
  }

  for number, visit in pass {
    // A trip only goes on to a new pass if it has room for all of it.
    needed = if number == 0 { whole } else { visit.share }
    if @list.last() is some(trip) and fits(@truck, trip.load.plus(needed)) {
      @list[@list.size - 1].add(visit)
    } else {
      @list.push(Trip(visit))
    }
  }
}
