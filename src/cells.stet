// A cursor over CSV rows that have no quotes or padding.

pub data Cells { rest: [u8] }

// Returns the bytes before the next comma, even if that's on a later line.
pub inline fn Cells.next(edit self) -> [u8]? {
  (cell, after) = @rest.cut(',')
  @rest = try after
  cell
}

// Reads a cell of up to 18 digits, and the comma after it.
pub inline fn Cells.number(edit self) -> Int? {
  var number = 0
  for at, byte in @rest.first_items(19) {
    if byte == ',' and at > 0 {
      @rest = @rest[at + 1..]
      return number
    }

    if at == 18 { break }
    number = 10 * number + try byte.to_digit(10)
  }

  none
}

// Returns the rest of the line, without its LF or CR LF.
pub inline fn Cells.last(edit self) -> [u8] {
  (line, after) = @rest.cut('\n')
  @rest = after else @rest[@rest.size..]
  if after is none { line } else { line.strip_suffix("\r") else line }
}

const needs_quotes = ascii_set(",\"\r\n")

// Whether a cell that's spelled just like this name is read as this name.
pub fn is_bare(name: [u8]) -> Bool {
  not name.is_empty() and name.size == name.trim().size and name.find_in(needs_quotes) is none
}
