// The material that a segment needs for the whole storm.
import ./choice { Choice }
import ./county { County, Treatment }
import ./forecast { max_hours }
import ./menu { Item }
import ./schedule { Runs, Summary, are_runs_of, orders_of }
import ./segments { Segment }
import ./units { max_rate }

const feet_per_mile = 5280

// A segment's rates, added up over a storm's hours.
type RateSum = Int where 0 <= it <= max_hours * max_rate

pub data RateSums { salt: RateSum = 0, brine: RateSum = 0, sand: RateSum = 0 }

pub spec fn RateSums.exact(self) -> Rates { Rates { salt: @salt, brine: @brine, sand: @sand } }

// Adds an hour of this item.
pub inline fn RateSums.plus(self, item: Item) -> RateSums {
  RateSums { salt: @salt + item.salt, brine: @brine + item.brine, sand: @sand + item.sand }
}

// Brine is in gallons, and the rest are in pounds. `dissolved` is the salt that's in the brine.
pub data Load { salt: Int = 0, brine: Int = 0, dissolved: Int = 0, sand: Int = 0 }

pub type Material = salt | brine | dissolved | sand

pub spec fn Load.amount(self, material: Material) -> Int {
  match material {
    :salt => @salt
    :brine => @brine
    :dissolved => @dissolved
    :sand => @sand
  }
}

// No segment needs more of a material than this.
pub const most = 1 << 46

pub spec fn Load.is_within(self, limit: Int) -> Bool {
  0 <= @salt <= limit and 0 <= @brine <= limit and 0 <= @dissolved <= limit and 0 <= @sand <= limit
}

// The pounds of salt that have to come out of the shed.
pub fn Load.from_shed(self) -> Int { @salt + @dissolved }

pub spec fn Load.is_sum_of(self, loads: [Load]) -> Bool {
  @salt == loads.sum(load => load.salt)
    and @brine == loads.sum(load => load.brine)
    and @dissolved == loads.sum(load => load.dissolved)
    and @sand == loads.sum(load => load.sand)
}

pub fn Load.plus(self, other: Load) -> Load {
  Load {
    salt: @salt + other.salt,
    brine: @brine + other.brine,
    dissolved: @dissolved + other.dissolved,
    sand: @sand + other.sand,
  }
}

pub fn Load.minus(self, other: Load) -> Load {
  Load {
    salt: @salt - other.salt,
    brine: @brine - other.brine,
    dissolved: @dissolved - other.dissolved,
    sand: @sand - other.sand,
  }
}

// Each treatment's rates, added up over some hours.
pub spec data Rates { salt: Int, brine: Int, sand: Int }

pub spec fn rates_in(choices: [Choice]) -> Rates {
  Rates {
    salt: choices.sum(choice => rate_of(choice, :salt)),
    brine: choices.sum(choice => rate_of(choice, :brine)),
    sand: choices.sum(choice => rate_of(choice, :sand)),
  }
}

spec fn rate_of(choice: Choice, treatment: Treatment) -> Int {
  if choice.treatment == treatment { choice.rate } else { 0 }
}

spec fn rates_in_runs(items: [Item], runs: [Summary]) -> Rates {
  run = runs.last() else return Rates { salt: 0, brine: 0, sand: 0 }
  before = rates_in_runs(items, runs[..runs.size - 1])
  item = items.get(run.orders) else return before
  Rates {
    salt: before.salt + run.hours * item.salt,
    brine: before.brine + run.hours * item.brine,
    sand: before.sand + run.hours * item.sand,
  }
}

pub proof fn runs_add_up(items: [Item], runs: [Summary], choices: [Choice]) {
  require are_runs_of(items, runs, choices)
  claim rates_in_runs(items, runs) == rates_in(choices)

  if runs.last() is some(run) {
    (start, item) = (choices.size - run.hours, items[run.orders])
    runs_add_up(items, runs[..runs.size - 1], choices[..start])
    sum_bounds(choices[start..], choice => rate_of(choice, :salt), item.salt, item.salt)
    sum_bounds(choices[start..], choice => rate_of(choice, :brine), item.brine, item.brine)
    sum_bounds(choices[start..], choice => rate_of(choice, :sand), item.sand, item.sand)
  }
}

pub proof fn hour_adds_its_item(choices: [Choice], hour: Int, item: Item) {
  require 0 <= hour < choices.size, orders_of(choices[hour]) == item.orders

  spec before = rates_in(choices[..hour])
  claim rates_in(choices[..hour + 1]) == Rates {
    salt: before.salt + item.salt,
    brine: before.brine + item.brine,
    sand: before.sand + item.sand,
  }
}

pub proof fn rates_are_limited(choices: [Choice]) {
  require choices.size <= max_hours

  spec rates = rates_in(choices)
  claim max(rates.salt, max(rates.brine, rates.sand)) <= max_hours * max_rate
}

proof fn rates_only_grow(items: [Item], runs: [Summary], count: Int) {
  require 0 <= count <= runs.size, every run in runs { run.hours >= 0 }

  spec part = rates_in_runs(items, runs[..count])
  spec whole = rates_in_runs(items, runs)
  claim 0 <= part.salt <= whole.salt
    and 0 <= part.brine <= whole.brine
    and 0 <= part.sand <= whole.sand

  if runs.size > 0 {
    rates_only_grow(items, runs[..runs.size - 1], min(count, runs.size - 1))
  }
}

spec fn is_rounded_up(amount: Int, numerator: Int, denominator: Int) -> Bool {
  amount >= 0 and (amount - 1) * denominator < numerator <= amount * denominator
}

// Exactly what these rates spread on a segment, in 5,280ths of a pound or a gallon. The salt in
// brine goes by the brine's.
pub spec fn used_on(segment: Segment, rates: Rates, material: Material) -> Int {
  rate = match material {
    :salt => rates.salt
    :brine | :dissolved => rates.brine
    :sand => rates.sand
  }

  rate * (Int(segment.lanes) * segment.feet)
}

// Whether the load has enough of a material for this usage, with less than a pound or a gallon
// over.
pub spec fn Load.covers(self, county: County, used: Int, material: Material) -> Bool {
  if material is :dissolved {
    return is_rounded_up(@dissolved, @brine * county.brine_strength, 100)
  }

  is_rounded_up(@amount(material), used, 5280)
}

// The same amounts, as numbers that a claim can add up.
pub spec fn exact(county: County, segment: Segment, rates: Rates, material: Material) -> Int {
  lane_feet = Int(segment.lanes) * segment.feet
  gallons = (rates.brine * lane_feet + 5279) / 5280
  match material {
    :salt => (rates.salt * lane_feet + 5279) / 5280
    :brine => gallons
    :dissolved => (gallons * county.brine_strength + 99) / 100
    :sand => (rates.sand * lane_feet + 5279) / 5280
  }
}

pub proof fn more_never_needs_less(county: County, segment: Segment, less: Rates, more: Rates) {
  require 0 <= less.salt <= more.salt, 0 <= less.brine <= more.brine, 0 <= less.sand <= more.sand
  claim every material: Material {
    exact(county, segment, less, material) <= exact(county, segment, more, material)
  }
}

pub inline fn needed(county: County, segment: Segment, items: [Item], runs: Runs) -> Load {
  spec rates = rates_in_runs(items, runs.summaries())
  proved require every run in runs.summaries() { 0 <= run.orders < min(items.size, 65_536) }
  proved require max(rates.salt, max(rates.brine, rates.sand)) <= max_hours * max_rate
  claim never panics
  claim result.is_within(most)
  claim every material: Material {
    result.covers(county, used_on(segment, rates, material), material)
  }

  claim every material: Material {
    result.amount(material) == exact(county, segment, rates, material)
  }

  var salt = 0, brine = 0, sand = 0
  for i in 0..runs.size() {
    invariant Rates { salt, brine, sand } == rates_in_runs(items, runs.summaries()[..i])

    proof rates_only_grow(items, runs.summaries(), i + 1)
    hours = runs.hours_at(i)
    item = items[runs.orders_at(i)]
    salt += hours * item.salt
    brine += hours * item.brine
    sand += hours * item.sand
  }

  rounded_up(county, segment, RateSums { salt, brine, sand })
}

// This is the only place where amounts are rounded, so every total above it is exact. They're
// rounded up, so that a truck doesn't run out.
pub inline fn rounded_up(county: County, segment: Segment, rates: RateSums) -> Load {
  claim result.is_within(most) and every material: Material {
    result.covers(county, used_on(segment, rates.exact(), material), material)
  }

  claim every material: Material {
    result.amount(material) == exact(county, segment, rates.exact(), material)
  }

  lane_feet = Int(segment.lanes) * segment.feet
  gallons = (rates.brine * lane_feet).ceil_div(feet_per_mile)
  Load {
    salt: (rates.salt * lane_feet).ceil_div(feet_per_mile),
    brine: gallons,
    dissolved: (gallons * county.brine_strength).ceil_div(100),
    sand: (rates.sand * lane_feet).ceil_div(feet_per_mile),
  }
}
