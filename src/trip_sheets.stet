// The printed list of trips, and the shed's hours.
import ./batches { block_bytes }
import ./dispatch { Dispatch }
import ./names { Names }
import ./pen { Pen }
import ./plan { Plan }
import ./trips { TooBig, Trip }
import ./visits { Place }
import ./wording { amounts, clock, longest_load_line, orders_text }

// Passes `print` both sections, a piece at a time.
pub fn write<E>(plan: Plan, dispatch: Dispatch, print: fn([u8]) fails E) {
  roads = plan.work.roads
  clocks = List.filled_by(dispatch.loadings.size, elapsed => clock_at(plan, elapsed))
  var out = Pen {}
  add_line(edit out, "TRIPS")
  for route, trips in dispatch.routes {
    count = trips.list.size.with_noun("trip")
    add_line(edit out, "{trips.truck.name} on {roads.routes[route]}: {count}")
    for number in 0..trips.list.size {
      trip_line(edit out, clocks, roads.names, trips.list, number)
      if out.at >= block_bytes {
        print(out.written())
        out.at = 0
      }
    }
  }

  add_line(edit out, "\nSHED BY HOUR\n{shed_lines(plan, dispatch)}")
  print(out.written())
}

fn clock_at(plan: Plan, elapsed: Int) -> Text { clock(plan.work.schedule.first_hour + elapsed) }

fn add_line(edit out: Pen, text: Str) {
  out.make_room(text.size + 1)
  out.add(text)
  out.add("\n")
}

fn trip_line(edit out: Pen, clocks: [Text], names: Names, trips: [Trip], number: Size) {
  trip = trips[number]
  out.make_room(2 * names.longest + longest_load_line)
  out.add("  ")
  out.add_with_commas(number + 1)
  out.add(". ")
  add_place(edit out, clocks, names, trip.first)
  out.add(" to ")
  add_place(edit out, clocks, names, trip.last)
  out.add(": ")
  amounts(edit out, trip.load)
  if number > 0 and trip.is_mid_pass(trips[number - 1]) { out.add(" (mid-pass)") }
  out.add("\n")
}

inline fn add_place(edit out: Pen, clocks: [Text], names: Names, place: Place) {
  out.add(clocks[place.elapsed])
  out.add(" ")
  out.at += names.write(place.segment, edit out.bytes[out.at..])
}

fn shed_lines(plan: Plan, dispatch: Dispatch) -> Text {
  var out = "", left = Int(plan.stock)
  for elapsed, loading in dispatch.loadings {
    if loading.trips == 0 { continue }
    left -= loading.salt
    out.add("  {clock_at(plan, elapsed)} {loading.trips.with_noun("load")}, ")
    out.add("{loading.salt.with_commas()} lb issued, {left.with_commas()} lb left\n")
  }

  out
}

// Why there's no plan.
pub fn refusal(plan: Plan, too_big: TooBig) -> Text {
  (truck, place, share) = (too_big.truck, too_big.visit.place, too_big.visit.share)
  var out = "truck {truck.name} holds {truck.hopper.with_commas()} lb "
  out.add("and {truck.tank.with_commas()} gal, ")
  out.add("but {plan.work.roads.names.text(place.segment)} at {clock_at(plan, place.elapsed)} ")
  out.add("needs {(share.salt + share.sand).with_commas()} lb and {share.brine.with_commas()} gal")
  out.add(" for {orders_text(plan.work.orders_at(place.segment, place.elapsed))}")
  out
}
