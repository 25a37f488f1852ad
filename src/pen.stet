// Writes text into a buffer quickly, by copying snippets that were formatted beforehand.
part proofs/pen

// Text of up to n bytes. It's padded, since a copy of a fixed size takes just a move or two.
pub type Snippet<n> { bytes: [u8; n], pub readonly size: u8 } where size <= n
  claim every i in Int(@size)..n { @bytes[i] == ' ' }

pub spec fn Snippet.text<n>(self) -> [u8] { @bytes[..@size] }

pub fn snippet<n>(text: Str) -> Snippet<n> {
  claim result.text() == text.bytes

  var bytes = [u8(' '); n]
  bytes[..text.size].copy_from(text)
  Snippet { bytes, size: u8(text.size) }
}

// A pen writes a little past its end, so `bytes` needs this much more room than the text does.
pub const overrun = 128

pub data Pen { bytes: List<u8> = [], at: Size = 0 }

// Whether this is all that it has written.
pub spec fn Pen.has(self, text: [u8]) -> Bool { @at <= @bytes.size and @bytes[..@at] == text }

// Whether it has gone on from `before` with this text, and changed nothing else that it wrote.
pub spec fn Pen.adds(self, before: Pen, text: [u8]) -> Bool {
  before.at > before.bytes.size or @has(before.bytes[..before.at] + text)
}

pub inline fn Pen.make_room(edit self, size: Size) {
  claim @adds(old self, "") and @at <= @bytes.size

  if @bytes.size < @at + size + overrun { @bytes.grow_to(@at + size + overrun + 4096, 0) }
}

pub fn Pen.written(self) -> [u8] { @bytes[..@at] }

// Writes a snippet at `at`, and returns where it ends.
pub inline fn place<n>(edit line: [u8], at: Int, text: Snippet<n>) -> Int {
  claim 0 <= at <= line.size - n and result == at + text.size
  claim line[..result] == (old line)[..at] + text.text()
  claim every i in result..at + n { line[i] == ' ' }

  line[at..at + n].copy_from(text.bytes)
  at + text.size
}

pub inline fn Pen.put<n>(edit self, text: Snippet<n>) {
  claim @adds(old self, text.text()) and @at <= @bytes.size

  @at = place(edit @bytes, @at, text)
}

pub inline fn Pen.add(edit self, text: [u8]) {
  claim @adds(old self, text) and @at <= @bytes.size

  @bytes[@at..@at + text.size].copy_from(text)
  @at += text.size
}

// Each number below 1,000, as it's written at the start of a number and after a comma.
type Groups { first: List<Snippet<4>>, later: List<Snippet<4>> }
  claim every n, group in @first { group.text() == decimal(n) }
  claim every n, group in @later { group.text() == "," + zero_padded(n, 3) }

const groups = Groups.new()

fn Groups.new() -> Groups {
  Groups {
    first: List.filled_by(1000, n => snippet<4>("{n}")),
    later: List.filled_by(1000, n => snippet<4>(",{n.zero_pad(3)}")),
  }
}

pub inline fn Pen.add_with_commas(edit self, number: Int) {
  claim @adds(old self, decimal_with_commas(number)) and @at <= @bytes.size

  proof if 1000 <= number < 1_000_000 { two_groups(number) }
  if 0 <= number < 1000 {
    @put(groups.first[number])
  } else if 0 <= number < 1_000_000 {
    @put(groups.first[number / 1000])
    @put(groups.later[number % 1000])
  } else {
    @add(number.with_commas())
  }
}
