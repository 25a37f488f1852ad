// Writes text into a buffer quickly, by copying snippets that were formatted beforehand.
import ./units { Degrees, Temperature, max_rate }

// Text of up to n bytes. It's padded, since a copy of a fixed size takes just a move or two.
pub type Snippet<n> { bytes: [u8; n], pub readonly size: u8 }

pub fn snippet<n>(text: Str) -> Snippet<n> {
  var bytes = [u8(' '); n]
  bytes[..text.size].copy_from(text)
  Snippet { bytes, size: u8(text.size) }
}

// A pen writes a little past its end, so `bytes` needs this much more room than the text does.
pub const overrun = 64

pub data Pen { bytes: List<u8> = [], at: Size = 0 }

pub inline fn Pen.make_room(edit self, size: Size) {
  if @bytes.size < @at + size + overrun { @bytes.grow_to(@at + size + overrun + 4096, 0) }
}

pub fn Pen.written(self) -> [u8] { @bytes[..@at] }

pub inline fn Pen.put<n>(edit self, text: Snippet<n>) {
  @bytes[@at..@at + n].copy_from(text.bytes)
  @at += text.size
}

pub inline fn Pen.add(edit self, text: [u8]) {
  @bytes[@at..@at + text.size].copy_from(text)
  @at += text.size
}

const numbers: List<Snippet<8>> = List.filled_by(max_rate + 1, n => snippet<8>("{n}"))
const thousands: List<Snippet<4>> = List.filled_by(1000, n => snippet<4>(",{n.zero_pad(3)}"))
const degrees: List<Snippet<8>> = List.filled_by(4001, n => snippet<8>("{Degrees.units(n - 2000)}"))

pub inline fn digits(number: Int) -> read Snippet<8> {
  require 0 <= number <= max_rate

  numbers[number]
}

pub inline fn temperature(tenths: Temperature) -> read Snippet<8> { degrees[tenths + 2000] }

pub inline fn Pen.add_with_commas(edit self, number: Int) {
  if 0 <= number < 1000 {
    @put(digits(number))
  } else if 0 <= number < 1_000_000 {
    @put(digits(number / 1000))
    @put(thousands[number % 1000])
  } else {
    @add(number.with_commas())
  }
}
