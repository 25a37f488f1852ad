// What a truck spreads on each pass over its route.
import ./load { Load, Material, RateSums }
import ./schedule { hours_of, orders_of }
import ./work { Work, keeps_the_rules }

// `step` is the number of hours since the storm's first.
pub data Place { step: u32, segment: u32 }

// A segment in an hour when it gets salt, brine or sand. Its share may be nothing, if the rounding
// in earlier hours has covered it.
pub data Visit { place: Place, share: Load }

pub spec fn spread(visits: [Visit], material: Material) -> Int {
  visits.sum(visit => visit.share.amount(material))
}

// Exactly what a segment's rates spread in the storm's first `hours`.
pub spec fn used_through(work: Work, s: Int, hours: Int, material: Material) -> Int {
  if not 0 <= s < work.roads.segments.size or not 0 <= hours <= work.choices(s).size { return 0 }
  load.used_on(work.roads.segments[s], load.rates_in(work.choices(s)[..hours]), material)
}

pub spec fn used_in(work: Work, s: Int, step: Int, material: Material) -> Int {
  used_through(work, s, step + 1, material) - used_through(work, s, step, material)
}

// Exactly what these visits put on the road, whatever their shares are.
pub spec fn used_by(work: Work, visits: [Visit], material: Material) -> Int {
  visits.sum(visit => used_in(work, visit.place.segment, visit.place.step, material))
}

// A segment's amount for the storm's first `hours`, rounded up.
pub spec fn amount_through(work: Work, s: Int, hours: Int, material: Material) -> Int {
  if not 0 <= s < work.roads.segments.size or not 0 <= hours <= work.choices(s).size { return 0 }
  load.exact(work.county, work.roads.segments[s], load.rates_in(work.choices(s)[..hours]), material)
}

pub spec fn share_of(work: Work, s: Int, step: Int, material: Material) -> Int {
  amount_through(work, s, step + 1, material) - amount_through(work, s, step, material)
}

pub spec fn is_visited(work: Work, s: Int, step: Int) -> Bool {
  0 <= s < work.roads.segments.size
    and work.choices(s).get(step) is some(choice)
    and choice.treatment is :salt | :brine | :sand
}

// Whether it's in this hour, and has its own segment's shares.
pub spec fn Visit.is_for(self, work: Work, step: Int) -> Bool {
  @place.step == step and @share.is_within(load.most) and every material: Material {
    @share.amount(material) == share_of(work, @place.segment, step, material)
  }
}

// Whether these are all the visits to `segments` in one hour, in their order.
pub spec fn is_pass(work: Work, segments: [Int], step: Int, pass: [Visit]) -> Bool {
  pass.map(visit => Int(visit.place.segment)) == segments.filter(s => is_visited(work, s, step))
    and every visit in pass { visit.is_for(work, step) }
}

// Follows one segment through the storm. `rates` is for the hours that it has passed. The run
// before `next_run` has these `orders`, and ends at step `until`.
pub type Stop {
  pub readonly segment: Size,
  rates: RateSums = RateSums {},
  next_run: Size = 0,
  orders: u16 = 0,
  until: Size = 0,
}

// Whether it has passed the first `step` of its segment's hours.
pub spec fn Stop.is_at(self, work: Work, step: Int) -> Bool {
  if @segment >= work.roads.segments.size { return false }
  (runs, items) = (work.schedule.summaries(@segment), work.items(@segment))
  choices = work.choices(@segment)
  0 <= step <= @until <= choices.size
    and @rates.exact() == load.rates_in(choices[..step])
    and @next_run <= runs.size
    and @until == hours_of(runs[..@next_run])
    and every hour in step..@until {
      @orders < items.size and orders_of(choices[hour]) == items[@orders].orders
    }
}

pub spec fn segments_of(stops: [Stop]) -> [Int] { stops.map(stop => Int(stop.segment)) }

pub spec fn has_hours(work: Work, s: Int, hours: Int) -> Bool {
  0 <= s < work.roads.segments.size and work.choices(s).size == hours
}

pub fn Stop.new(work: Work, segment: Size, hours: Size) -> Stop {
  require segment < work.roads.segments.size
  claim result.segment == segment and result.is_at(work, 0) and has_hours(work, segment, hours)

  runs = work.schedule.of_segment(segment)
  if runs.hours() != hours { panic("all segments have the same hours") }

  proof keeps_the_rules(work, segment)
  proof schedule.runs_fill_the_hours(work.items(segment), runs.summaries(), work.choices(segment))
  Stop { segment }
}

// The visits in one hour, in driving order.
pub fn next_pass(edit stops: [Stop], work: Work, step: Size) -> List<Visit> {
  proved require every stop in stops {
    stop.is_at(work, step) and step < work.choices(stop.segment).size
  }

  claim segments_of(stops) == segments_of(old stops)
  claim every stop in stops { stop.is_at(work, step + 1) }
  claim is_pass(work, segments_of(stops), step, result)
  claim every material: Material {
    spread(result, material) == segments_of(stops).sum(s => share_of(work, s, step, material))
  }

  spec segments = segments_of(stops)
  var pass = List<Visit>()
  pass.reserve(stops.size)
  for i in 0..stops.size {
    invariant is_pass(work, segments[..i], step, pass)
    invariant every material: Material {
      spread(pass, material) == segments[..i].sum(s => share_of(work, s, step, material))
    }

    if stops[i].next_hour(work, step) is some(visit) { pass.push(visit) }
  }

  pass
}

inline fn Stop.next_hour(edit self, work: Work, step: Size) -> Visit? {
  proved require @is_at(work, step) and step < work.choices(@segment).size
  claim @segment == old @segment and @is_at(work, step + 1)
  claim (result is not none) == is_visited(work, @segment, step)
  claim if result is some(visit) {
    visit.place.segment == @segment and visit.is_for(work, step)
  } else {
    every material: Material { share_of(work, @segment, step, material) == 0 }
  }

  spec choices = work.choices(@segment)
  if step == @until {
    runs = work.schedule.of_segment(@segment)
    proof keeps_the_rules(work, @segment)
    proof schedule.runs_fill_the_hours(work.items(@segment), runs.summaries(), choices)
    proof schedule.run_has_its_hours(work.items(@segment), runs.summaries(), choices, @next_run)
    @orders = runs.orders_at(@next_run)
    @until += runs.hours_at(@next_run)
    @next_run += 1
  }

  item = work.items(@segment)[@orders]
  proof load.hour_adds_its_item(choices, step, item)
  if item.orders.treatment is :idle | :plow { return none }

  notes = work.roads.segments[@segment]
  before = load.rounded_up(work.county, notes, @rates)
  proof load.more_never_needs_less(
    work.county,
    notes,
    @rates.exact(),
    load.rates_in(choices[..step + 1]),
  )
  @rates = @rates.plus(item)
  Visit {
    place: Place { step: u32(step), segment: u32(@segment) },
    share: load.rounded_up(work.county, notes, @rates).minus(before),
  }
}
