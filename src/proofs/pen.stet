// Why the ready-made snippets spell a number as the library does.
part of pen

proof fn two_groups(number: Int) {
  require 1000 <= number < 1_000_000
  claim decimal_with_commas(number) == decimal(number / 1000) + "," + zero_padded(number % 1000, 3)

  (a, b, c) = (number / 100 % 10, number / 10 % 10, number % 10)
  prove decimal(number) == decimal(number / 1000) + [u8(48 + a), u8(48 + b), u8(48 + c)]

  prove zero_padded(number % 1000, 3) == [u8(48 + a), u8(48 + b), u8(48 + c)]

  prove 1 <= decimal(number / 1000).size <= 3
}
