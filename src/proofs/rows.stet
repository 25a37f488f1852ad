// Why a row that the vector code accepts says what it's taken to.
part of rows

spec fn byte_of(word: u64, at: Int) -> u8 {
  if 0 <= at < 8 { u8.wrap(word >> (8 * at)) } else { 0 }
}

spec fn hour_cell(hour: Hour) -> [u8] { decimal(hour) + "," }

// The text that `word` came from, before its '0' bits were flipped.
spec fn bytes_in(word: u64) -> [u8] {
  claim result.size == 8 and every at in 0..8 { result[at] == byte_of(word, at) ^ '0' }

  range_list(0, 8).map(at => byte_of(word, at) ^ '0')
}

// Whether the first `size` bytes are the cells for this air and this sun.
spec fn are_numbers(bytes: [u8], size: Int, air: Int, sun: Int) -> Bool {
  size <= bytes.size and any at in 0..size {
    tenths_in(bytes[..at]) == air
      and bytes[at] == ','
      and bytes[at + 1..size].parse_digits(10) == sun
  }
}

// Whether a word has one, two or three digits at `at`, with this value.
spec fn has_digits(word: u64, at: Int, count: Int, value: Int) -> Bool {
  (a, b, c) = (Int(byte_of(word, at)), Int(byte_of(word, at + 1)), Int(byte_of(word, at + 2)))
  (count == 1 and a <= 9 and value == a)
    or (count == 2 and a <= 9 and b <= 9 and value == 10 * a + b)
    or (count == 3 and a <= 9 and b <= 9 and c <= 9 and value == 100 * a + 10 * b + c)
}

// Whether a word has an air temperature of `count` bytes at `at`, with no sign.
spec fn has_air(word: u64, at: Int, count: Int, tenths: Int) -> Bool {
  (a, b) = (Int(byte_of(word, at)), Int(byte_of(word, at + 1)))
  (c, d) = (Int(byte_of(word, at + 2)), Int(byte_of(word, at + 3)))
  (count == 1 and a <= 9 and tenths == 10 * a)
    or (count == 2 and a <= 9 and b <= 9 and tenths == 100 * a + 10 * b)
    or (count == 3 and a <= 9 and b == point and c <= 9 and tenths == 10 * a + c)
    or (count == 4
      and a <= 9
      and b <= 9
      and c == point
      and d <= 9
      and tenths == 100 * a + 10 * b + d)
}

proof fn back_bytes(word: u64, bits: u32) {
  require bits & 7 == 0, 8 <= bits <= 64

  spec back = u32((word <<% Int((0 -% bits) & 63)) >> 32)
  claim every j in 0..4 { byte_of(back, j) == byte_of(word, Int(bits >> 3) - 4 + j) } by bits
}

spec fn has_sun(word: u64, comma_at: Int, count: Int, sun: Int) -> Bool {
  byte_of(word, comma_at) == comma and has_digits(word, comma_at + 1, count, sun)
}

proof fn digits_parse(word: u64, at: Int, count: Int, value: Int) {
  require 0 <= at, at + count <= 8, has_digits(word, at, count, value)
  claim bytes_in(word)[at..at + count].parse_digits(10) == value
  claim every i in at..at + count { '0' <= bytes_in(word)[i] <= '9' }

  cell = bytes_in(word)[at..at + count]
  prove value_of_digits(cell, 10) == value by { unfold value_of_digits(cell, 10) 4 }
}

proof fn shape_is_numbers(
  word: u64,
  is_negative: Bool,
  air_size: Int,
  sun_digits: Int,
  size: Int,
  sun: Int,
) {
  spec sign = Int(is_negative)
  spec comma_at = sign + air_size

  require is_negative == (byte_of(word, 0) == minus), comma_at + 1 + sun_digits <= 8
  require has_air(word, sign, air_size, size), has_sun(word, comma_at, sun_digits, sun)

  claim are_numbers(
    bytes_in(word),
    comma_at + 1 + sun_digits,
    if is_negative { -size } else { size },
    sun,
  )

  has_point = air_size > 2
  degrees = if has_point { air_size - 2 } else { air_size }
  digits_parse(word, comma_at + 1, sun_digits, sun)
  digits_parse(word, sign, degrees, size / 10)
  if has_point { digits_parse(word, comma_at - 1, 1, size % 10) }
}

spec fn Parts.has_ending(self, k: Int, endings: [Ending], packed: u32) -> Bool {
  any end in endings {
    end.size_and_weather == packed and appears_at(@tails, end.text, 16 * k + 16 - end.text.size)
  }
}

// Whether lane k has the stamp's hour, one of the endings, and between them this sky's numbers.
spec fn Parts.says(self, k: Int, stamp: Stamp, endings: [Ending], sky: Sky) -> Bool {
  require 0 <= k < width

  appears_at(@heads, hour_cell(stamp.hour), 16 * k + 8 - stamp.size) and any end in endings {
    size = Int((@sizes[k] -% (end.size_and_weather & 255)) <<% 3) / 8
    end.size_and_weather >> 16 == sky.weather
      and appears_at(@tails, end.text, 16 * k + 16 - end.text.size)
      and are_numbers(@heads[16 * k + 8..16 * k + 16], size, sky.air, sky.sun)
  }
}

proof fn masked_bytes_match(bytes: [u8], at: Int, word: u64, mask: u64) {
  require 0 <= at, at + 8 <= bytes.size <= 16 * width, (bytes.load_le64(at) ^ word) & mask == 0
  claim every j in 0..8 {
    if byte_of(mask, j) == 255 { bytes[at + j] == byte_of(word, j) }
  }

  loaded = bytes.load_le64(at)
  prove every j in 0..8 {
    if byte_of(mask, j) == 255 { byte_of(loaded, j) == byte_of(word, j) }
  } by bits
}

proof fn ending_matches(parts: Parts, k: Int, end: Ending) {
  require 0 <= k < width
  require (parts.tails.load_le64(16 * k) ^ end.low) & end.low_mask == 0
  require (parts.tails.load_le64(16 * k + 8) ^ end.high) & end.high_mask == 0
  claim appears_at(parts.tails, end.text, 16 * k + 16 - end.text.size)

  masked_bytes_match(parts.tails, 16 * k, end.low, end.low_mask)
  masked_bytes_match(parts.tails, 16 * k + 8, end.high, end.high_mask)
}

proof fn lane_says(parts: Parts, k: Int, stamp: Stamp, endings: [Ending], packed: u32, sky: Sky) {
  require 0 <= k < width, (parts.heads.load_le64(16 * k) ^ stamp.text) & stamp.mask == 0
  require parts.has_ending(k, endings, packed), packed >> 16 == sky.weather

  spec word = parts.heads.load_le64(16 * k + 8) ^ 0x3030_3030_3030_3030

  require are_numbers(
    bytes_in(word),
    ((parts.sizes[k] -% (packed & 255)) <<% 3) / 8,
    sky.air,
    sky.sun,
  )

  claim parts.says(k, stamp, endings, sky)

  masked_bytes_match(parts.heads, 16 * k, stamp.text, stamp.mask)
  loaded = parts.heads.load_le64(16 * k + 8)
  prove every j in 0..8 { byte_of(loaded, j) == parts.heads[16 * k + 8 + j] }
  prove every j in 0..8 { byte_of(word, j) ^ '0' == byte_of(loaded, j) } by bits
  prove bytes_in(word) == parts.heads[16 * k + 8..16 * k + 16]
}

spec fn Labels.has(self, k: Int, name: [u8]) -> Bool {
  require 0 <= k < width

  @sizes[k] == name.size + 1
    and (not @are_whole
      or (name.size < 32
        and every j in 0..=name.size { @bytes[k][j] == (name + ",")[j] and @bytes[k][j] != 0 }))
}

spec fn Ending.is_for(self, weathers: [Text]) -> Bool {
  weathers.get(@size_and_weather >> 16) is some(name)
    and (@text == "," + name.bytes or @text == "," + name.bytes + "\r")
}

// Whether lane k has the parts of the row at `start..end`, whose numbers are `skipped` bytes in.
spec fn Parts.is_copy(self, k: Int, text: [u8], start: Int, end: Int, skipped: Int) -> Bool {
  require 0 <= k < width

  numbers = start + skipped
  8 <= numbers <= text.size - 8
    and 17 <= end <= text.size
    and (every j in 0..16 { @heads[16 * k + j] == text[numbers - 8 + j] })
    and (every j in 0..16 { @tails[16 * k + j] == text[end - 17 + j] })
    and @sizes[k] == if end >= numbers { end - numbers } else { end - numbers + (1 << 32) }
}

spec fn Parts.are_copies(
  self,
  lines: Lines,
  first: Int,
  stride: Int,
  names: Names,
  labels: Labels,
  stamp: Stamp,
) -> Bool {
  not @are_labels_right
    or (labels.count == width and every k in 0..width {
      label = names.at(labels.first_segment + k) + ","
      lines.starts.get(first + k * stride) is some(start)
        and lines.starts.get(first + k * stride + 1) is some(end)
        and appears_at(lines.text, label, start)
        and @is_copy(k, lines.text, start, end, label.size + stamp.size)
    })
}

spec fn Format.index_of(self, wanted: BlockHour) -> Int {
  wanted.block * @stamps.size + wanted.elapsed
}

spec fn Format.has_copied(
  self,
  lines: Lines,
  stride: Int,
  names: Names,
  labels: [Labels],
  wanted: BlockHour,
  parts: Parts,
) -> Bool {
  labels.get(wanted.block) is some(block)
    and @stamps.get(wanted.elapsed) is some(stamp)
    and parts.are_copies(lines, wanted.first_line, stride, names, block, stamp)
}

spec fn Format.has_filled(
  self,
  lines: Lines,
  stride: Int,
  names: Names,
  labels: [Labels],
  wanted: BlockHour,
  skies: [SkyLanes],
) -> Bool {
  labels.get(wanted.block) is some(block)
    and skies.get(@index_of(wanted)) is some(sky)
    and @has_read(lines, wanted.first_line, stride, names, block, wanted.elapsed, sky)
}

// A row is its label, its hour, its numbers and its ending, with nothing between them.
proof fn pieces_are_a_row(
  text: [u8],
  start: Int,
  size: Int,
  name: [u8],
  hour: Hour,
  end: Ending,
  sky: Sky,
  weathers: [Text],
) {
  spec numbers = start + name.size + 1 + hour_cell(hour).size
  spec newline = numbers + size + end.text.size

  require size >= 0, appears_at(text, name + ",", start), text.get(newline) == '\n'
  require appears_at(text, hour_cell(hour), start + name.size + 1)
  require are_numbers(text[numbers..numbers + size], size, sky.air, sky.sun)
  require appears_at(text, end.text, numbers + size)
  require end.is_for(weathers), end.size_and_weather >> 16 == sky.weather

  claim is_row(text[start..newline + 1], name, hour, sky, weathers)

  cells = text[numbers..numbers + size]
  weather = weathers[sky.weather].bytes
  ending = if end.text == "," + weather { "\n".bytes } else { "\r\n".bytes }
  decimal_back(hour)
  prove decimal(hour).parse_digits(10) == hour
  prove text[start..start + name.size + 1] == name + ","
  prove text[start + name.size + 1..numbers] == hour_cell(hour)
  prove text[numbers + size..newline] == end.text
  prove text[numbers + size..newline + 1] == "," + weather + ending
  prove text[start..newline + 1] == name + "," + hour_cell(hour) + cells + "," + weather + ending
  prove every at in 0..size {
    if tenths_in(cells[..at]) == sky.air
        and cells[at] == ','
        and cells[at + 1..size].parse_digits(10) == sky.sun {
      is_row(text[start..newline + 1], name, hour, sky, weathers)
    }
  } by {
    row = Written {
      hour: decimal(hour),
      air: cells[..at],
      sun: cells[at + 1..size],
      weather,
      ending,
    }

    prove cells == row.air + "," + row.sun
    prove text[start..newline + 1] == row.line(name)
    spelling.is_a_row(row, name, hour, sky, weathers)
  }
}

proof fn lane_is_a_row(
  format: Format,
  text: [u8],
  start: Int,
  end: Int,
  name: [u8],
  stamp: Stamp,
  parts: Parts,
  k: Int,
  sky: Sky,
) {
  require 0 <= k < width, text.size == buffer_size, appears_at(text, name + ",", start)
  require parts.is_copy(k, text, start, end, name.size + 1 + stamp.size), text[end - 1] == '\n'
  require parts.says(k, stamp, format.endings, sky)
  claim start < end and is_row(text[start..end], name, stamp.hour, sky, format.weathers.names)

  head = parts.heads[16 * k + 8..16 * k + 16]
  prove every each in format.endings {
    size = Int((parts.sizes[k] -% (each.size_and_weather & 255)) <<% 3) / 8
    if each.size_and_weather >> 16 == sky.weather
        and appears_at(parts.tails, each.text, 16 * k + 16 - each.text.size)
        and are_numbers(head, size, sky.air, sky.sun) {
      start < end and is_row(text[start..end], name, stamp.hour, sky, format.weathers.names)
    }
  } by {
    size = Int((parts.sizes[k] -% (each.size_and_weather & 255)) <<% 3) / 8

    pieces_are_a_row(text, start, size, name, stamp.hour, each, sky, format.weathers.names)
  }
}

proof fn parts_are_rows(
  format: Format,
  lines: Lines,
  first: Int,
  stride: Int,
  names: Names,
  labels: Labels,
  elapsed: Int,
  parts: Parts,
  sky: SkyLanes,
) {
  require 0 <= elapsed < format.stamps.size, parts.are_labels_right
  require parts.are_copies(lines, first, stride, names, labels, format.stamps[elapsed])
  require every k in 0..width {
    parts.says(k, format.stamps[elapsed], format.endings, sky.at(k))
  }

  claim format.has_read(lines, first, stride, names, labels, elapsed, sky)

  prove every k in 0..width {
    name = names.at(labels.first_segment + k)
    lines.has_row(
      first + k * stride,
      name,
      format.first_hour + elapsed,
      sky.at(k),
      format.weathers.names,
    )
  } by {
    name = names.at(labels.first_segment + k)
    (start, end) = (lines.starts[first + k * stride], lines.starts[first + k * stride + 1])
    if lines.text[end - 1] == '\n' {
      lane_is_a_row(
        format,
        lines.text,
        start,
        end,
        name,
        format.stamps[elapsed],
        parts,
        k,
        sky.at(k),
      )
    }
  }
}
