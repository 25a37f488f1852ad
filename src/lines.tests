test "it finds the lines, whatever the guess" (sizes: List<u8>, skipped: u8, guess: u16) {
  texts = sizes.map(size => "x".repeat(if size % 2 == 0 { size } else { size % 4 }) + "\n")
  first = skipped % (texts.size + 1)
  at = texts[..first].join("").size
  input = Source.text(texts.join(""))

  // The buffer is reused, with more lines first.
  var lines = Lines.new()
  expect lines.load(input, at, texts.size - first + 1, guess) is none
  for count in [texts.size - first, (texts.size - first) / 2] {
    size = texts[first..first + count].join("").size
    if at % 64 + size > capacity {
      expect lines.load(input, at, count, guess) is none
      continue
    }

    expect lines.load(input, at, count, guess) == at + size
    for i in 0..count { expect lines.line(i) == texts[first + i].bytes }
  }
}

test "the last line gets an ending if it has none" {
  var lines = Lines.new()
  expect lines.load(:text("a\nb"), 0, 2, 0) == 3
  expect lines.line(1) == "b\r\n".bytes
  expect lines.load(:text("a\nb"), 0, 3, 0) is none
}

test "lines that don't fit are refused" {
  var lines = Lines.new()
  expect lines.load(:text("x".repeat(capacity - 1) + "\n"), 0, 1, 0) == capacity
  expect lines.load(:text("x".repeat(capacity) + "\n"), 0, 1, 0) is none
}
