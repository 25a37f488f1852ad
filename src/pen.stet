// Writes text into a buffer quickly, by copying snippets that were formatted beforehand.
// Text of up to n bytes. It's padded, since a copy of a fixed size takes just a move or two.
pub type Snippet<n> { bytes: [u8; n], pub readonly size: u8 } where size <= n

pub fn snippet<n>(text: Str) -> Snippet<n> {
  var bytes = [u8(' '); n]
  bytes[..text.size].copy_from(text)
  Snippet { bytes, size: u8(text.size) }
}

// A pen writes a little past its end, so `bytes` needs this much more room than the text does.
pub const overrun = 128

pub data Pen { bytes: List<u8> = [], at: Size = 0 }

pub inline fn Pen.make_room(edit self, size: Size) {
  if @bytes.size < @at + size + overrun { @bytes.grow_to(@at + size + overrun + 4096, 0) }
}

pub fn Pen.written(self) -> [u8] { @bytes[..@at] }

// Writes a snippet at `at`, and returns where it ends.
pub inline fn place<n>(edit line: [u8], at: Int, text: Snippet<n>) -> Int {
  line[at..at + n].copy_from(text.bytes)
  at + text.size
}

pub inline fn Pen.put<n>(edit self, text: Snippet<n>) { @at = place(edit @bytes, @at, text) }

pub inline fn Pen.add(edit self, text: [u8]) {
  @bytes[@at..@at + text.size].copy_from(text)
  @at += text.size
}

const numbers: List<Snippet<4>> = List.filled_by(1000, n => snippet<4>("{n}"))
const thousands: List<Snippet<4>> = List.filled_by(1000, n => snippet<4>(",{n.zero_pad(3)}"))

pub inline fn Pen.add_with_commas(edit self, number: Int) {
  if 0 <= number < 1000 {
    @put(numbers[number])
  } else if 0 <= number < 1_000_000 {
    @put(numbers[number / 1000])
    @put(thousands[number % 1000])
  } else {
    @add(number.with_commas())
  }
}
