// Why the ready-made snippets spell a number as the library does.
part of pen

// The build works this out, so that a proof can rely on the tables.
const are_tables_right: Bool = check_tables(numbers, thousands)

fn check_tables(plain: [Snippet<4>], padded: [Snippet<4>]) -> Bool {
  claim if result { are_tables(plain, padded) }

  for n in 0..1000 {
    if not plain[n].spells("{n}") or not padded[n].spells(",{n.zero_pad(3)}") { return false }
  }

  true
}

spec fn are_tables(plain: [Snippet<4>], padded: [Snippet<4>]) -> Bool {
  every n in 0..1000 {
    plain.get(n) is some(a)
      and padded.get(n) is some(b)
      and a.text() == decimal(n)
      and b.text() == "," + zero_padded(n, 3)
  }
}

proof fn tables_are_right() {
  claim are_tables_right
  claim are_tables(numbers, thousands)
}

proof fn two_groups(number: Int) {
  require 1000 <= number < 1_000_000
  claim decimal_with_commas(number) == decimal(number / 1000) + "," + zero_padded(number % 1000, 3)

  (a, b, c) = (number / 100 % 10, number / 10 % 10, number % 10)
  prove decimal(number) == decimal(number / 1000) + [u8(48 + a), u8(48 + b), u8(48 + c)]

  prove zero_padded(number % 1000, 3) == [u8(48 + a), u8(48 + b), u8(48 + c)]

  prove 1 <= decimal(number / 1000).size <= 3
}
