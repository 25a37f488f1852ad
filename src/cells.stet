// A cursor over CSV rows that have no quotes or padding.
import masks
import unicode

// `commas` has a bit for each comma that's been seen so far in `rest`. One look usually finds all
// of a row's, so that a cell needn't wait for a search of the one before.
pub type Cells { pub readonly rest: [u8], commas: u64 = 0 }
  claim every k in 0..64 {
    if has_bit(@commas, k) { @rest.get(k) == ',' }
  }

pub inline fn Cells.new(rows: [u8]) -> Cells { Cells { rest: rows } }

pub inline fn Cells.is_at_end(self) -> Bool { @rest.is_empty() }

// Returns the bytes before the next comma, even if that's on a later line.
pub inline fn Cells.next(edit self) -> [u8]? {
  claim if result is some(cell) { old @rest == cell + "," + @rest }

  text = @rest
  if @commas == 0 { @commas = first_64(text, ',') }

  end = if @commas == 0 { try text.find(',') } else { @commas.trailing_zeros() }
  @commas = if end < 63 { @commas >> (end + 1) } else { 0 }
  @rest = text[end + 1..]
  text[..end]
}

pub inline fn Cells.number(edit self) -> Int? { (try @next()).parse_digits(10) }

// Returns the rest of the line, without its LF or CR LF.
pub inline fn Cells.last(edit self) -> [u8] {
  claim old @rest == result + "\n" + @rest
    or old @rest == result + "\r\n" + @rest
    or (old @rest == result and @rest == "")

  text = @rest
  newlines = first_64(text, '\n')
  end = if newlines == 0 { text.find_or_end('\n') } else { newlines.trailing_zeros() }
  @commas = 0
  @rest = text[min(end + 1, text.size)..]
  if end == text.size { text } else { text[..end].strip_suffix("\r") else text[..end] }
}

// Marks where `byte` is in the first 64 bytes of `text`, if it has that many.
inline fn first_64(text: [u8], byte: u8) -> u64 {
  if text.size < 64 { 0 } else { masks.bitmask_x64(k => text[k] == byte) }
}

// A name without the spaces around it. Pasted text often has no-break or zero-width ones, which
// would make two names of what looks like one.
pub fn trimmed(name: Str) -> Str {
  unicode.trim_where(
    name,
    c => c.is_space() or c is '\u{200b}'..='\u{200d}' | '\u{2060}' | '\u{feff}',
  )
}

const needs_quotes = ascii_set(",\"\r\n")

// Whether a cell that's spelled just like this name is read as this name.
pub fn is_bare(name: Str) -> Bool {
  not name.is_empty() and name.size == trimmed(name).size and name.find_in(needs_quotes) is none
}
