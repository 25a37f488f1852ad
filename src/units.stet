// The quantities that go into vector lanes. Each is 16 bits wide, and has a range that keeps the
// arithmetic on it from overflowing.

pub const max_rate = 10_000

// Degrees Fahrenheit, as people write them.
pub type Degrees = Decimal(1)

// A temperature as a file has it.
pub type WrittenDegrees = Degrees where -100 <= it <= 150

// The same, in tenths of a degree.
pub type Reading = i16 where -1000 <= it <= 1500

// An estimate for the pavement, in tenths of a degree Fahrenheit. It can be beyond any Reading.
pub type Temperature = i16 where coldest <= it <= warmest

pub const coldest = -2000
pub const warmest = 2000

pub type Percent = i16 where 0 <= it <= 100

// Pounds of salt or sand, or gallons of brine, for each lane-mile.
pub type Rate = i16 where 0 <= it <= max_rate
