const top = "truck,route,hopper,tank\n"
const routes: List<Text> = ["Valley", "Hills"]

test "each route gets its own truck, whatever the order of the rows and columns" {
  text = each(
    top + "T1,Valley,1,0\nT2,Hills,1000000,1000000\n",
    "\u{feff}tank,note,route,truck,hopper\r\n1000000,,Hills\u{a0}, \"T2\",1000000\r\n,,\r\n"
      + "0,old, Valley,\u{200b}T1,1",
  )

  expect read(text, routes) == [
    Truck { name: "T1", hopper: 1, tank: 0 },
    Truck { name: "T2", hopper: 1_000_000, tank: 1_000_000 },
  ]
}

test "every route needs exactly one row" {
  expect read(each("", top), routes) fails TrucksError.missing_route("Valley")

  first = top + "T1,Valley,9,9\n"
  expect read(first, routes) fails TrucksError.missing_route("Hills")
  expect read(first + "T2,Valley,9,9\n", routes) fails TrucksError.repeated_route("Valley", 3)
  expect read(first + "T2,hills,9,9\n", routes) fails TrucksError.unknown_route("hills", 3)
}

test "a truck is listed once" {
  rows = "T1,Valley,9,9\nT1{each("", "\u{a0}")},Hills,9,9\n"
  expect read(top + rows, routes) fails TrucksError.repeated_truck("T1", 3)
  expect read(top + "T1,Valley,9,9\nt1,Hills,9,9\n", routes) succeeds
}

test "a bad cell is refused, and never given a default" {
  (row, column) = each(
    (" ,Valley,9,9", "truck"),
    ("\"T\n1\",Valley,9,9", "truck"),
    ("T1,,9,9", "route"),
    ("T1,Valley,0,9", "hopper"),
    ("T1,Valley,1000001,9", "hopper"),
    ("T1,Valley,9.5,9", "hopper"),
    ("T1,Valley,9,-1", "tank"),
    ("T1,Valley,9,1000001", "tank"),
    ("T1,Valley,9,", "tank"),
  )

  _ = read(top + row, ["Valley"]) catch csv.RecordError(e) {
    expect (e.column, e.line) == (column, 2)
    return
  }

  panic("the row was accepted")
}
