test "it finds each cell, however long" (sizes: List<(u8, u8, u8)>) {
  rows = sizes.map(((a, b, c)) => ["a".repeat(a % 70), "b".repeat(b % 5), "c".repeat(c % 70)])
  text = rows.map(row => row.join(",")).join(each("\n", "\r\n"))

  var cells = Cells.new(text)
  for row in rows {
    expect cells.next() == row[0].bytes
    expect cells.next() == row[1].bytes
    expect cells.last() == row[2].bytes
  }

  expect cells.is_at_end() and cells.next() is none
}
