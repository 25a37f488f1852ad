import system { FakeDisk }

with Fs, Disk, FileInfo, FileControl = FakeDisk.new()

fn source_of(text: Str) -> Source { :text(text) }

test "the rows start after the header, however it ends" {
  expect source_of("a,b\nrow").after_header("a,b") == 4
  expect source_of("\u{feff}a,b\r\n").after_header("a,b") == 8
  expect source_of(each("", "a,b", "a,b\r", "a,b,c\n", " a,b\n")).after_header("a,b") is none
}

test "each line is in exactly one piece, wherever the pieces are cut" {
  rows = "one\n\ntwo\r\n{"long".repeat(200)}\n3\nlast{each("", "\n")}"
  pieces = source_of("h\n{rows}").scan_lines(
    2,
    each(1, 2, 3, 4, 5, 300, 9999),
    List<List<u8>>(),
    lines => some(lines.list()),
    (edit all, take piece) => all.push(piece),
  ) else []
  expect pieces.flatten() == rows.bytes
  expect pieces.all(piece => piece.is_empty() or piece.ends_with("\n") or piece.ends_with("last"))
}

// The claims about what's read are for a file that stays as it is. These two see to that.
test "a scan is thrown away if the file changes meanwhile" {
  io.save("f.csv", "a,b\n")
  input = open("f.csv")
  expect input.scan(() => some(input.size())) == 4

  scanned = input.scan(() => {
    io.open_to_write("f.csv").add("1,2\n")
    some(input.size())
  })

  expect scanned is none
}

test "a file that's replaced or removed isn't opened again" {
  io.save("f.csv", "old\n")
  input = open("f.csv")
  expect input.reopened() is not none

  if each(true, false) { io.save("f.csv", "new\n") } else { io.remove("f.csv") }
  expect input.reopened() is none
}
