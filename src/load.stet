// The material that a segment needs for the whole storm.
import ./county { County, Treatment }
import ./menu { Item }
import ./schedule { Runs }
import ./segments { Segment }
import ./units { max_rate }

const feet_per_mile = 5280

// A segment's rates, added up over a storm's hours.
type RateSum = Int where 0 <= it <= 65_536 * max_rate

// Brine is in gallons, and the rest are in pounds. `dissolved` is the salt that's in the brine.
pub data Load { salt: Int = 0, brine: Int = 0, dissolved: Int = 0, sand: Int = 0 }

// The pounds of salt that have to come out of the shed.
pub fn Load.from_shed(self) -> Int { @salt + @dissolved }

pub spec fn Load.is_sum_of(self, loads: [Load]) -> Bool {
  @salt == loads.sum(load => load.salt)
    and @brine == loads.sum(load => load.brine)
    and @dissolved == loads.sum(load => load.dissolved)
    and @sand == loads.sum(load => load.sand)
}

pub fn Load.plus(self, other: Load) -> Load {
  Load {
    salt: @salt + other.salt,
    brine: @brine + other.brine,
    dissolved: @dissolved + other.dissolved,
    sand: @sand + other.sand,
  }
}

// The rates of one treatment, added up over the hours of the first `count` runs.
spec fn rate_sum(items: [Item], runs: Runs, count: Int, treatment: Treatment) -> Int {
  require 0 <= count <= runs.size()
  claim result >= 0

  if count == 0 { return 0 }
  before = rate_sum(items, runs, count - 1, treatment)
  item = items.get(runs.orders_at(count - 1)) else return before
  before
    + if item.orders.treatment == treatment {
      runs.hours_at(count - 1) * item.orders.rate
    } else {
      0
    }
}

spec fn is_rounded_up(amount: Int, numerator: Int, denominator: Int) -> Bool {
  amount >= 0 and (amount - 1) * denominator < numerator <= amount * denominator
}

// Whether the load is enough for these runs, with less than a pound or a gallon over.
pub spec fn Load.covers(self, county: County, segment: Segment, items: [Item], runs: Runs) -> Bool {
  lane_feet = Int(segment.lanes) * segment.feet
  is_rounded_up(@salt, rate_sum(items, runs, runs.size(), :salt) * lane_feet, 5280)
    and is_rounded_up(@brine, rate_sum(items, runs, runs.size(), :brine) * lane_feet, 5280)
    and is_rounded_up(@sand, rate_sum(items, runs, runs.size(), :sand) * lane_feet, 5280)
    and is_rounded_up(@dissolved, @brine * county.brine_strength, 100)
}

// This is the only place where amounts are rounded, so every total above it is exact. They're
// rounded up, so that a truck doesn't run out.
pub inline fn needed(county: County, segment: Segment, items: [Item], runs: Runs) -> Load {
  claim result.covers(county, segment, items, runs)

  var salt = 0, brine = 0, sand = 0
  for i in 0..runs.size() {
    invariant salt == rate_sum(items, runs, i, :salt)
    invariant brine == rate_sum(items, runs, i, :brine)
    invariant sand == rate_sum(items, runs, i, :sand)

    hours = runs.hours_at(i)
    item = items[runs.orders_at(i)]
    salt += hours * item.salt
    brine += hours * item.brine
    sand += hours * item.sand
  }

  lane_feet = Int(segment.lanes) * segment.feet
  gallons = (RateSum(brine) * lane_feet).ceil_div(feet_per_mile)
  Load {
    salt: (RateSum(salt) * lane_feet).ceil_div(feet_per_mile),
    brine: gallons,
    dissolved: (gallons * county.brine_strength).ceil_div(100),
    sand: (RateSum(sand) * lane_feet).ceil_div(feet_per_mile),
  }
}
