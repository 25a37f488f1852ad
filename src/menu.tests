test "each item is listed once, and is cut back to sand if it has salt" (county: County) {
  menu = Menu.of(county)
  for number, full in menu.as_issued(false) {
    Orders { treatment, rate, reason } = full.orders
    expect full.number == number and menu.number_of(Int(treatment), rate, Int(reason)) == number

    cut = menu.as_issued(true)[number]
    expect cut == menu.items[cut.number]
    expect if treatment is :salt | :brine {
      cut.orders == Orders { treatment: :sand, rate: county.sand_rate, reason: :shed_short }
    } else {
      cut == full
    }
  }
}
