test "a number is written as the library writes it" (any_number: Int) {
  for number in [any_number, any_number % 1_000_000, 0, 999, 1000, 1001, 999_999, 1_000_000] {
    var out = Pen {}
    out.make_room(30)
    out.add_with_commas(number)
    expect out.written() == number.with_commas().bytes
  }
}

test "a snippet's padding is written over" {
  var out = Pen {}
  out.make_room(30)
  for word in ["one", "", "eight..."] { out.put(snippet<8>(word)) }
  expect out.written() == "oneeight...".bytes
}
