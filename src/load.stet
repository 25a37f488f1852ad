// The whole pounds and gallons that have to be loaded for a usage.
part proofs/load

import ./county { County }
import ./usage { Material, Usage }

const feet_per_mile = 5280

// Brine is in gallons, and the rest are in pounds. `dissolved` is the salt that's in the brine.
pub data Load { salt: Int = 0, brine: Int = 0, dissolved: Int = 0, sand: Int = 0 }

// This is the only place where amounts are rounded. They're rounded up, so that a truck doesn't run
// out. Add up a route's usage first, or the excess adds up too.
pub inline fn rounded_up(county: County, usage: Usage) -> Load {
  claim result.is_never_negative() and every figure: Figure {
    result.covers(county, usage.amount(figure.material), figure)
      and result.amount(figure) == rounded(county, usage.amount(figure.material), figure)
  }

  gallons = divide_up(usage.brine, feet_per_mile)
  Load {
    salt: divide_up(usage.salt, feet_per_mile),
    brine: gallons,
    dissolved: divide_up(i128(gallons) * county.brine_strength, 100),
    sand: divide_up(usage.sand, feet_per_mile),
  }
}

// Dividing 128 bits is slow, and hardly ever needed.
pub inline fn divide_up(amount: i128, divisor: Int) -> Int {
  require amount >= 0, divisor > 0
  claim result == (amount + divisor - 1) / divisor

  raised = amount + (divisor - 1)
  if u64.of(raised) is some(small) { Int(small / u64(divisor)) } else { Int(raised / divisor) }
}

// The pounds of salt that have to come out of the shed.
pub fn Load.from_shed(self) -> Int { @salt + @dissolved }

pub fn Load.plus(self, other: Load) -> Load {
  Load {
    salt: @salt + other.salt,
    brine: @brine + other.brine,
    dissolved: @dissolved + other.dissolved,
    sand: @sand + other.sand,
  }
}

pub fn Load.minus(self, other: Load) -> Load {
  Load {
    salt: @salt - other.salt,
    brine: @brine - other.brine,
    dissolved: @dissolved - other.dissolved,
    sand: @sand - other.sand,
  }
}

// ---- The terms that the claims use ----

// A load's figures, for claims about all four, and the material that each is worked out from.
pub table Figure | material: Material {
  salt           | :salt
  brine          | :brine
  dissolved      | :brine
  sand           | :sand
}

pub spec fn Load.amount(self, figure: Figure) -> Int {
  match figure {
    :salt => @salt
    :brine => @brine
    :dissolved => @dissolved
    :sand => @sand
  }
}

pub spec fn Load.is_never_negative(self) -> Bool {
  @salt >= 0 and @brine >= 0 and @dissolved >= 0 and @sand >= 0
}

pub spec fn Load.is_sum_of(self, loads: [Load]) -> Bool {
  @salt == loads.sum(load => load.salt)
    and @brine == loads.sum(load => load.brine)
    and @dissolved == loads.sum(load => load.dissolved)
    and @sand == loads.sum(load => load.sand)
}

spec fn is_rounded_up(amount: Int, numerator: Int, denominator: Int) -> Bool {
  amount >= 0 and (amount - 1) * denominator < numerator <= amount * denominator
}

// Whether a figure is enough for this usage of its material, with less than a pound or a gallon
// over.
pub spec fn Load.covers(self, county: County, used: Int, figure: Figure) -> Bool {
  if figure is :dissolved {
    return is_rounded_up(@dissolved, @brine * county.brine_strength, 100)
  }

  is_rounded_up(@amount(figure), used, 5280)
}

// The same amount, as a number that a claim can add up.
pub spec fn rounded(county: County, used: Int, figure: Figure) -> Int {
  whole = (used + 5279) / 5280
  if figure is :dissolved { (whole * county.brine_strength + 99) / 100 } else { whole }
}
