// The wording that the route sheets and the trips share.
import ./forecast { hours_per_day }
import ./layout
import ./load { Load }
import ./menu { Orders }
import ./pen { Pen }

// Writes orders as "salt 150 lb (streamside limit)".
pub fn orders_text(orders: Orders) -> Text {
  claim result == layout.orders_text(orders)

  var out = Text(orders.treatment.label)
  if orders.treatment.unit is some(unit) { out.add(" {orders.rate} {unit}") }
  if orders.reason.note is some(note) { out.add(" ({note})") }
  out
}

// Writes hour 25 as 01:00+1.
pub fn clock(hour: Int) -> Text {
  time = "{(hour % hours_per_day).zero_pad(2)}:00"
  if hour < hours_per_day { time } else { "{time}+{hour / hours_per_day}" }
}

// No line that has a load in it is longer than this, apart from any names.
pub const longest_load_line = 200

// Writes a load as "1,200 lb salt, 5 gal brine".
pub inline fn amounts(edit out: Pen, load: Load) {
  claim out.adds(old out, layout.load_text(load))

  start = out.at
  amount(edit out, load.salt, " lb salt, ")
  amount(edit out, load.brine, " gal brine, ")
  amount(edit out, load.sand, " lb sand, ")
  if out.at == start { out.add("nothing") } else { out.at -= ", ".size }
}

inline fn amount(edit out: Pen, number: Int, material: Str) {
  claim out.adds(old out, layout.amount_text(number, material))

  if number > 0 {
    out.add_with_commas(number)
    out.add(material)
  }
}
