// What a route sheet says, for claims about the code that prints it.
import ./load { Load }
import ./menu { Item, Orders }
import ./schedule { Summary }
import ./segments { Segment }

pub spec fn route_text(name: [u8], load: Load) -> [u8] {
  "ROUTE "
    + name
    + "\nLoad: "
    + load_text(load)
    + "\n\n  From     Until    Pavement °F     Treatment per lane-mile\n"
}

// What follows a segment's name.
pub spec fn heading_text(segment: Segment, load: Load) -> [u8] {
  " ("
    + decimal_with_commas(segment.feet)
    + " ft, "
    + decimal_with_commas(segment.lanes)
    + (if segment.lanes == 1 { " lane".bytes } else { " lanes".bytes })
    + (if segment.is_bridge { ", bridge".bytes } else { [] })
    + (if segment.is_streamside { ", stream".bytes } else { [] })
    + "): "
    + load_text(load)
    + "\n"
}

pub spec fn load_text(load: Load) -> [u8] {
  listed = amount_text(load.salt, " lb salt, ")
    + amount_text(load.brine, " gal brine, ")
    + amount_text(load.sand, " lb sand, ")
  if listed.size < 2 { "nothing" } else { listed[..listed.size - 2] }
}

pub spec fn amount_text(amount: Int, material: [u8]) -> [u8] {
  if amount > 0 { decimal_with_commas(amount) + material } else { [] }
}

// A line for each run. The first starts at `first_hour`, and each other where the one above ends.
pub spec fn lines_text(items: [Item], first_hour: Int, lines: [Summary]) -> [u8] {
  line = lines.last() else return []
  above = lines[..lines.size - 1]
  from = first_hour + above.sum(each => each.hours)
  lines_text(items, first_hour, above) + line_text(items, from, line)
}

pub spec fn line_text(items: [Item], from: Int, line: Summary) -> [u8] {
  item = items.get(line.orders) else return []
  " "
    + clock_text(from)
    + clock_text(from + line.hours)
    + range_text(line.low, line.high)
    + orders_text(item.orders)
    + "\n"
}

pub spec fn range_text(low: Int, high: Int) -> [u8] {
  range = low_text(low) + if high == low { [] } else { high_text(high) }
  range + repeated_byte(' ', 16 - range.size) + " "
}

pub spec fn clock_text(hour: Int) -> [u8] {
  day = if hour < 24 { [] } else { "+" + signed_decimal(hour / 24) }
  " " + (zero_padded(hour % 24, 2) + ":00" + day).pad_end(8, ' ')
}

pub spec fn low_text(tenths: Int) -> [u8] { " " + fixed_point_text(tenths, 1) }
pub spec fn high_text(tenths: Int) -> [u8] { " to " + fixed_point_text(tenths, 1) }

pub spec fn orders_text(orders: Orders) -> [u8] {
  rate = if orders.treatment.unit is some(unit) {
    " " + decimal(orders.rate) + " " + unit.bytes
  } else {
    []
  }

  note = if orders.reason.note is some(why) { " (" + why.bytes + ")" } else { [] }
  orders.treatment.label.bytes + rate + note
}
