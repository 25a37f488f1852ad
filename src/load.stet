// What some rates spread, and the whole pounds and gallons that have to be loaded for it.
import ./choice { Choice }
import ./county { County, Treatment }
import ./forecast { max_hours }
import ./menu { Item }
import ./schedule { Runs, Summary, are_runs_of, orders_of }
import ./segments { Segment }
import ./units { max_rate }

const feet_per_mile = 5280

// 5,280ths of a pound or a gallon, which is a rate times lane-feet. A route's can pass 64 bits.
type Parts = i128 where it >= 0

// Exactly what's spread, before any rounding.
pub data Usage { salt: Parts = 0, brine: Parts = 0, sand: Parts = 0 }

// The salt in brine goes by the brine's.
pub spec fn Usage.amount(self, material: Material) -> Int {
  match material {
    :salt => @salt
    :brine | :dissolved => @brine
    :sand => @sand
  }
}

pub inline fn Usage.plus(self, other: Usage) -> Usage {
  Usage { salt: @salt + other.salt, brine: @brine + other.brine, sand: @sand + other.sand }
}

// A segment's rates, added up over some of a storm's hours.
type RateSum = Int where 0 <= it <= max_hours * max_rate

// No segment's usage of a material is more than this.
pub const most_usage = max_hours * max_rate * 100_000_000

pub inline fn Usage.of(segment: Segment, salt: RateSum, brine: RateSum, sand: RateSum) -> Usage {
  claim every material: Material {
    result.amount(material) == used_on(segment, Rates { salt, brine, sand }, material)
      and result.amount(material) <= most_usage
  }

  lane_feet = Int(segment.lanes) * segment.feet
  Usage { salt: Int(salt * lane_feet), brine: Int(brine * lane_feet), sand: Int(sand * lane_feet) }
}

// Brine is in gallons, and the rest are in pounds. `dissolved` is the salt that's in the brine.
pub data Load { salt: Int = 0, brine: Int = 0, dissolved: Int = 0, sand: Int = 0 }

pub type Material = salt | brine | dissolved | sand

pub spec fn Load.amount(self, material: Material) -> Int {
  match material {
    :salt => @salt
    :brine => @brine
    :dissolved => @dissolved
    :sand => @sand
  }
}

pub spec fn Load.is_never_negative(self) -> Bool {
  @salt >= 0 and @brine >= 0 and @dissolved >= 0 and @sand >= 0
}

// The pounds of salt that have to come out of the shed.
pub fn Load.from_shed(self) -> Int { @salt + @dissolved }

pub spec fn Load.is_sum_of(self, loads: [Load]) -> Bool {
  @salt == loads.sum(load => load.salt)
    and @brine == loads.sum(load => load.brine)
    and @dissolved == loads.sum(load => load.dissolved)
    and @sand == loads.sum(load => load.sand)
}

pub fn Load.plus(self, other: Load) -> Load {
  Load {
    salt: @salt + other.salt,
    brine: @brine + other.brine,
    dissolved: @dissolved + other.dissolved,
    sand: @sand + other.sand,
  }
}

pub fn Load.minus(self, other: Load) -> Load {
  Load {
    salt: @salt - other.salt,
    brine: @brine - other.brine,
    dissolved: @dissolved - other.dissolved,
    sand: @sand - other.sand,
  }
}

// Each treatment's rates, added up over some hours.
pub spec data Rates { salt: Int, brine: Int, sand: Int }

pub spec fn rates_in(choices: [Choice]) -> Rates {
  Rates {
    salt: choices.sum(choice => rate_of(choice, :salt)),
    brine: choices.sum(choice => rate_of(choice, :brine)),
    sand: choices.sum(choice => rate_of(choice, :sand)),
  }
}

spec fn rate_of(choice: Choice, treatment: Treatment) -> Int {
  if choice.treatment == treatment { choice.rate } else { 0 }
}

spec fn rates_in_runs(items: [Item], runs: [Summary]) -> Rates {
  run = runs.last() else return Rates { salt: 0, brine: 0, sand: 0 }
  before = rates_in_runs(items, runs[..runs.size - 1])
  item = items.get(run.orders) else return before
  Rates {
    salt: before.salt + run.hours * item.salt,
    brine: before.brine + run.hours * item.brine,
    sand: before.sand + run.hours * item.sand,
  }
}

pub proof fn runs_add_up(items: [Item], runs: [Summary], choices: [Choice]) {
  require are_runs_of(items, runs, choices)
  claim rates_in_runs(items, runs) == rates_in(choices)

  if runs.last() is some(run) {
    (start, item) = (choices.size - run.hours, items[run.orders])
    runs_add_up(items, runs[..runs.size - 1], choices[..start])
    sum_bounds(choices[start..], choice => rate_of(choice, :salt), item.salt, item.salt)
    sum_bounds(choices[start..], choice => rate_of(choice, :brine), item.brine, item.brine)
    sum_bounds(choices[start..], choice => rate_of(choice, :sand), item.sand, item.sand)
  }
}

pub proof fn hour_adds_its_item(choices: [Choice], hour: Int, item: Item) {
  require 0 <= hour < choices.size, orders_of(choices[hour]) == item.orders

  spec before = rates_in(choices[..hour])
  claim rates_in(choices[..hour + 1]) == Rates {
    salt: before.salt + item.salt,
    brine: before.brine + item.brine,
    sand: before.sand + item.sand,
  }
}

pub proof fn rates_are_limited(choices: [Choice]) {
  require choices.size <= max_hours

  spec rates = rates_in(choices)
  claim max(rates.salt, max(rates.brine, rates.sand)) <= max_hours * max_rate
}

proof fn rates_only_grow(items: [Item], runs: [Summary], count: Int) {
  require 0 <= count <= runs.size, every run in runs { run.hours >= 0 }

  spec part = rates_in_runs(items, runs[..count])
  spec whole = rates_in_runs(items, runs)
  claim 0 <= part.salt <= whole.salt
    and 0 <= part.brine <= whole.brine
    and 0 <= part.sand <= whole.sand

  if runs.size > 0 {
    rates_only_grow(items, runs[..runs.size - 1], min(count, runs.size - 1))
  }
}

spec fn is_rounded_up(amount: Int, numerator: Int, denominator: Int) -> Bool {
  amount >= 0 and (amount - 1) * denominator < numerator <= amount * denominator
}

// Exactly what these rates spread on a segment, in 5,280ths of a pound or a gallon.
pub spec fn used_on(segment: Segment, rates: Rates, material: Material) -> Int {
  rate = match material {
    :salt => rates.salt
    :brine | :dissolved => rates.brine
    :sand => rates.sand
  }

  rate * (Int(segment.lanes) * segment.feet)
}

// Whether the load has enough of a material for this usage, with less than a pound or a gallon
// over.
pub spec fn Load.covers(self, county: County, used: Int, material: Material) -> Bool {
  if material is :dissolved {
    return is_rounded_up(@dissolved, @brine * county.brine_strength, 100)
  }

  is_rounded_up(@amount(material), used, 5280)
}

// The same amount, as a number that a claim can add up.
pub spec fn rounded(county: County, used: Int, material: Material) -> Int {
  whole = (used + 5279) / 5280
  if material is :dissolved { (whole * county.brine_strength + 99) / 100 } else { whole }
}

pub proof fn more_never_needs_less(county: County, less: Usage, more: Usage) {
  require every material: Material { less.amount(material) <= more.amount(material) }
  claim every material: Material {
    rounded(county, less.amount(material), material)
      <= rounded(county, more.amount(material), material)
  }
}

pub inline fn needed(segment: Segment, items: [Item], runs: Runs) -> Usage {
  spec rates = rates_in_runs(items, runs.summaries())
  proved require every run in runs.summaries() { 0 <= run.orders < min(items.size, 65_536) }
  proved require max(rates.salt, max(rates.brine, rates.sand)) <= max_hours * max_rate
  claim never panics
  claim every material: Material {
    result.amount(material) == used_on(segment, rates, material) <= most_usage
  }

  var salt = 0, brine = 0, sand = 0
  for i in 0..runs.size() {
    invariant Rates { salt, brine, sand } == rates_in_runs(items, runs.summaries()[..i])

    proof rates_only_grow(items, runs.summaries(), i + 1)
    hours = runs.hours_at(i)
    item = items[runs.orders_at(i)]
    salt += hours * item.salt
    brine += hours * item.brine
    sand += hours * item.sand
  }

  Usage.of(segment, salt, brine, sand)
}

// This is the only place where amounts are rounded. They're rounded up, so that a truck doesn't run
// out. Add up a route's usage first, or the excess adds up too.
pub inline fn Usage.rounded_up(self, county: County) -> Load {
  claim result.is_never_negative() and every material: Material {
    result.covers(county, @amount(material), material)
      and result.amount(material) == rounded(county, @amount(material), material)
  }

  gallons = divide_up(@brine, feet_per_mile)
  Load {
    salt: divide_up(@salt, feet_per_mile),
    brine: gallons,
    dissolved: divide_up(i128(gallons) * county.brine_strength, 100),
    sand: divide_up(@sand, feet_per_mile),
  }
}

// Dividing 128 bits is slow, and hardly ever needed.
pub inline fn divide_up(amount: i128, divisor: Int) -> Int {
  require amount >= 0, divisor > 0
  claim result == (amount + divisor - 1) / divisor

  raised = amount + (divisor - 1)
  if u64.of(raised) is some(small) { Int(small / u64(divisor)) } else { Int(raised / divisor) }
}
