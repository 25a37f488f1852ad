// The orders that a county's segments can get. There are usually only a dozen or so, so a run keeps
// just their number, and anything that follows from them is worked out once.
import ./choice { Reason }
import ./county { County, Treatment }
import ./units { Rate }

// What's done in an hour, and why.
pub data Orders { treatment: Treatment, rate: Rate, reason: Reason }

// A segment that's cut back gets sand wherever it would have had salt or brine.
pub fn Orders.cut_back(self, county: County) -> Orders {
  claim result.treatment is not :salt | :brine

  if @treatment is :salt | :brine {
    Orders { treatment: :sand, rate: county.sand_rate, reason: :shed_short }
  } else {
    self
  }
}

// `number` is the position of `orders` in `Menu.items`. The rest is its rate for each material.
pub type Item {
  pub readonly orders: Orders,
  pub readonly number: u16,
  pub readonly salt: Rate,
  pub readonly brine: Rate,
  pub readonly sand: Rate,
}
  claim @salt == (if @orders.treatment is :salt { @orders.rate } else { 0 })
  claim @brine == (if @orders.treatment is :brine { @orders.rate } else { 0 })
  claim @sand == (if @orders.treatment is :sand { @orders.rate } else { 0 })

fn item(orders: Orders, number: u16) -> Item {
  Item {
    orders,
    number,
    salt: if orders.treatment is :salt { orders.rate } else { 0 },
    brine: if orders.treatment is :brine { orders.rate } else { 0 },
    sand: if orders.treatment is :sand { orders.rate } else { 0 },
  }
}

// `when_cut_back` has what each item becomes. `numbers` has an item's number plus 1 at its `key`.
pub type Menu { pub readonly items: List<Item>, when_cut_back: List<Item>, numbers: List<u16> }
  claim every number, each in @items { each.number == number }
  claim every cut in @when_cut_back { @items.get(cut.number) == cut }
  claim are_numbered(@items, @numbers)

spec fn are_numbered(items: [Item], numbers: [u16]) -> Bool {
  every at, slot in numbers {
    slot == 0 or (items.get(slot - 1) is some(listed) and key_for(listed.orders) == at)
  }
}

spec fn key_for(orders: Orders) -> Int {
  orders.rate * kinds + Int(orders.treatment) * Reason.all.size + Int(orders.reason)
}

// Whether each item is cut back by this county's rule.
pub spec fn Menu.is_for(self, county: County) -> Bool {
  @when_cut_back.size == @items.size and every number, full in @items {
    @when_cut_back[number].orders == full.orders.cut_back(county)
  }
}

// The position of these orders in `items`, or -1 if they aren't there.
pub spec fn Menu.position(self, orders: Orders) -> Int {
  claim result == -1 or @items.get(result)?.orders == orders

  (@numbers.get(key_for(orders)) else 0) - 1
}

pub Menu is Equal

const kinds = Treatment.all.size * Reason.all.size

inline fn key(treatment: Int, rate: Int, reason: Int) -> Int {
  rate * kinds + treatment * Reason.all.size + reason
}

pub fn Menu.of(county: County) -> Menu {
  claim result.is_for(county)

  var all: List<Orders> = [
    Orders { treatment: :idle, rate: 0, reason: :chart },
    Orders { treatment: :salt, rate: county.streamside_salt(), reason: :streamside },
    Orders { treatment: :brine, rate: county.streamside_brine(), reason: :streamside },
    Orders { treatment: :sand, rate: county.sand_rate, reason: :streamside },
    Orders { treatment: :sand, rate: county.sand_rate, reason: :too_cold },
    Orders { treatment: :sand, rate: county.sand_rate, reason: :shed_short },
  ]

  for band in county.chart {
    all.push(Orders { treatment: band.treatment, rate: band.rate, reason: :chart })
  }

  highest = all.map(orders => orders.rate).max() else 0
  var menu = Menu {
    items: [],
    when_cut_back: [],
    numbers: List.filled((Int(highest) + 1) * kinds, 0),
  }

  for orders in all {
    edit slot = menu.numbers[key(Int(orders.treatment), orders.rate, Int(orders.reason))]
    if slot == 0 {
      menu.items.push(item(orders, u16(menu.items.size)))
      slot = u16(menu.items.size)
    }
  }

  menu.when_cut_back = menu.items.map(full => {
    cut = full.orders.cut_back(county)
    item(cut, menu.number_of(Int(cut.treatment), cut.rate, Int(cut.reason)))
  })

  menu
}

// The treatment and the reason are positions in `Treatment.all` and `Reason.all`.
pub inline fn Menu.number_of(self, treatment: Int, rate: Int, reason: Int) -> u16 {
  claim every orders: Orders {
    if (Int(orders.treatment), Int(orders.rate), Int(orders.reason)) == (treatment, rate, reason) {
      result == @position(orders)
    }
  }

  u16.of(Int(@numbers[key(treatment, rate, reason)]) - 1) else panic("all orders are on the menu")
}

// What a segment really gets, for each number in its runs.
pub inline fn Menu.as_issued(self, is_cut_back: Bool) -> [Item] {
  if is_cut_back { @when_cut_back } else { @items }
}
