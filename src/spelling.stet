// What a row of the forecast says, for claims about the quick readers.
import ./county { Weather }
import ./forecast { Sky }

// A row's text, apart from its segment's name.
pub spec data Written {
  hour: List<u8>,
  air: List<u8>,
  sun: List<u8>,
  weather: List<u8>,
  ending: List<u8>,
}

pub spec fn Written.line(self, name: [u8]) -> [u8] {
  name + "," + @hour + "," + @air + "," + @sun + "," + @weather + @ending
}

pub spec fn Written.says(self, hour: Int, sky: Sky, weathers: [Text]) -> Bool {
  @hour.parse_digits(10) == hour
    and tenths_in(@air) == sky.air
    and @sun.parse_digits(10) == sky.sun
    and is_weather(@weather, sky.weather, weathers)
    and (@ending == "\n" or @ending == "\r\n" or @ending == "")
}

pub spec fn is_weather(cell: [u8], weather: Weather, weathers: [Text]) -> Bool {
  weathers.get(weather) is some(name) and name.bytes == cell
}

// The value of a cell such as 28 or -3.5.
pub spec fn tenths_in(cell: [u8]) -> Int? {
  is_negative = cell.first() == '-'
  digits = if is_negative { cell[1..] } else { cell }
  has_point = digits.size >= 2 and digits[digits.size - 2] == '.'
  whole =
    (if has_point { digits[..digits.size - 2] } else { digits }).parse_digits(10) else return none
  tenth = (if has_point { digits[digits.size - 1..].parse_digits(10) } else { 0 }) else return none
  if is_negative { -(10 * whole + tenth) } else { 10 * whole + tenth }
}

// Whether this line gives the segment called `name` this sky, in this hour.
pub spec fn is_row(line: [u8], name: [u8], hour: Int, sky: Sky, weathers: [Text]) -> Bool {
  any row: Written { line == row.line(name) and row.says(hour, sky, weathers) }
}

pub proof fn is_a_row(row: Written, name: [u8], hour: Int, sky: Sky, weathers: [Text]) {
  require row.says(hour, sky, weathers)
  claim is_row(row.line(name), name, hour, sky, weathers)
}

// A text's last line needn't have an ending, so a reader may give it one.
pub spec fn ended(text: [u8]) -> [u8] { text + "\r\n" }

pub spec fn starts_line(text: [u8], at: Int) -> Bool { at == 0 or text.get(at - 1) == '\n' }

pub spec fn has_row_at(
  text: [u8],
  from: Int,
  to: Int,
  name: [u8],
  hour: Int,
  sky: Sky,
  weathers: [Text],
) -> Bool {
  0 <= from < to <= ended(text).size
    and starts_line(text, from)
    and (to == text.size or ended(text)[to - 1] == '\n')
    and is_row(ended(text)[from..to], name, hour, sky, weathers)
}

// Whether a whole line of this text is such a row.
pub spec fn has_row(text: [u8], name: [u8], hour: Int, sky: Sky, weathers: [Text]) -> Bool {
  opaque

  any from in 0..=text.size {
    any to in 0..=ended(text).size { has_row_at(text, from, to, name, hour, sky, weathers) }
  }
}

pub proof fn found_row(
  text: [u8],
  from: Int,
  to: Int,
  name: [u8],
  hour: Int,
  sky: Sky,
  weathers: [Text],
) {
  require has_row_at(text, from, to, name, hour, sky, weathers)
  claim has_row(text, name, hour, sky, weathers)
}
