// What a truck spreads on each pass over its route.
import ./load { Load, RateSums }
import ./work { Work }

// `step` is the number of hours since the storm's first.
pub data Place { step: u32, segment: u32 }

// A segment in an hour when it gets salt, brine or sand. Its share may be nothing, if the rounding
// in earlier hours has covered it.
pub data Visit { place: Place, share: Load }

// Follows one segment through the storm. `rates` is for the hours that it has passed. The run
// before `next_run` has these `orders`, and ends at step `until`.
pub type Stop {
  segment: Size,
  rates: RateSums = RateSums {},
  next_run: Size = 0,
  orders: u16 = 0,
  until: Size = 0,
}

pub fn Stop.new(segment: Size) -> Stop { Stop { segment } }

// The visits in one hour, in driving order. It has to be called for each hour in turn.
pub fn next_pass(edit stops: [Stop], work: Work, step: Size) -> List<Visit> {
  var pass = List<Visit>()
  pass.reserve(stops.size)
  for edit stop in stops {
    if stop.next_hour(work, step) is some(visit) { pass.push(visit) }
  }

  pass
}

inline fn Stop.next_hour(edit self, work: Work, step: Size) -> Visit? {
  if step == @until {
    runs = work.schedule.of_segment(@segment)
    @orders = runs.orders_at(@next_run)
    @until += runs.hours_at(@next_run)
    @next_run += 1
  }

  item = work.items(@segment)[@orders]
  if item.orders.treatment is :idle | :plow { return none }

  notes = work.roads.segments[@segment]
  before = load.rounded_up(work.county, notes, @rates)
  @rates = @rates.plus(item)
  Visit {
    place: Place { step: u32(step), segment: u32(@segment) },
    share: load.rounded_up(work.county, notes, @rates).minus(before),
  }
}
