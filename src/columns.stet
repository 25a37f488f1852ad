// Writes a sheet's line for some hours by copying each column from a table of ready-made snippets.
import ./layout
import ./menu { Item, Menu }
import ./pen { Pen, Snippet, place, snippet }
import ./schedule { Summary }
import ./units { Degrees, Temperature, coldest, warmest }
import ./wording { clock, orders_text }

// `clocks` has each hour from the storm's start to its end, and `orders` each item on the menu.
pub type Columns {
  pub readonly first_hour: Int,
  pub readonly items: ProofOnly<List<Item>>,
  clocks: List<Snippet<16>>,
  orders: List<Snippet<40>>,
}
  claim every elapsed, snippet in @clocks {
    snippet.text() == layout.clock_text(@first_hour + elapsed)
  }
  claim @orders.size == @items.size and every number, snippet in @orders {
    snippet.text() == layout.orders_text(@items[number].orders) + "\n"
  }

pub spec fn Columns.are_for(self, items: [Item], first_hour: Int) -> Bool {
  @items == items and @first_hour == first_hour
}

pub fn Columns.of(menu: Menu, first_hour: Int, hours: Int) -> Columns {
  claim result.are_for(menu.items, first_hour)

  Columns {
    first_hour,
    items: proof_only(menu.items),
    clocks: List.filled_by(
      hours + 1,
      elapsed => snippet<16>(" {clock(first_hour + elapsed).pad_end(8)}"),
    ),
    orders: menu.items.map(item => snippet<40>("{orders_text(item.orders)}\n")),
  }
}

// No line that gives some hours' orders is longer than this.
pub const longest_run_line = 100

pub inline fn run_line(
  edit out: Pen,
  columns: Columns,
  from: Int,
  until: Int,
  low: Temperature,
  high: Temperature,
  orders: u16,
) {
  spec summary = Summary { hours: until - from, low, high, orders }
  claim out.adds(old out, layout.line_text(columns.items, columns.first_hour + from, summary))

  edit line = out.bytes[out.at..out.at + pen.overrun]
  hours_end = place_hours(edit line, columns, from, until)
  range_end = place_range(edit line, hours_end, low, high)
  out.at += place(edit line, range_end, columns.orders[orders])
}

inline fn place_hours(edit line: [u8], columns: Columns, from: Int, until: Int) -> Int {
  spec first = columns.first_hour
  claim 0 <= result <= line.size
  claim line[..result] == " " + layout.clock_text(first + from) + layout.clock_text(first + until)

  line[0] = ' '
  from_end = place(edit line, 1, columns.clocks[from])
  place(edit line, from_end, columns.clocks[until])
}

inline fn place_range(edit line: [u8], at: Int, low: Temperature, high: Temperature) -> Int {
  claim 0 <= at <= result <= line.size
  claim line[..result] == (old line)[..at] + layout.range_text(low, high)

  low_end = place(edit line, at, ranges.lows[low - coldest])
  high_end = place(edit line, low_end, ranges.highs[Int(low != high) * (high - coldest + 1)])
  end = max(high_end, at + 16) + 1

  // The gap after the range is never written. It's the padding of the last snippet.
  prove line[high_end..end] == repeated_byte(' ', 16 - (high_end - at)) + " "
  end
}

// The two halves of a range of temperatures, from `coldest` up. `highs` starts with an empty one,
// and its padding fills the column.
type Ranges { lows: List<Snippet<8>>, highs: List<Snippet<16>> }
  claim every n, low in @lows { low.text() == layout.low_text(coldest + n) }
  claim every n, high in @highs {
    high.size < 16 and high.text() == if n == 0 { [] } else { layout.high_text(coldest + n - 1) }
  }

const ranges = Ranges.new()

fn Ranges.new() -> Ranges {
  count = warmest - coldest + 1
  Ranges {
    lows: List.filled_by(count, n => snippet<8>(" {Degrees.units(coldest + n)}")),
    highs: List.filled_by(count + 1, n => high_snippet(n)),
  }
}

fn high_snippet(n: Int) -> Snippet<16> {
  claim result.size < 16
    and result.text() == if n == 0 { [] } else { layout.high_text(coldest + n - 1) }

  text = if n == 0 { "" } else { " to {Degrees.units(coldest + n - 1)}" }
  if text.size >= 16 { panic("it needs some padding") }
  snippet<16>(text)
}
