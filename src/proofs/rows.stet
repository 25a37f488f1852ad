// Why a row that the vector code accepts says what it's taken to.
part of rows

spec fn byte_of(word: u64, at: Int) -> u8 {
  if 0 <= at < 8 { u8.wrap(word >> (8 * at)) } else { 0 }
}

spec fn hour_cell(hour: Hour) -> [u8] { decimal(hour) + "," }

// The text that `word` came from, before its '0' bits were flipped.
spec fn bytes_in(word: u64) -> [u8] {
  claim result.size == 8 and every at in 0..8 { result[at] == byte_of(word, at) ^ '0' }

  range_list(0, 8).map(at => byte_of(word, at) ^ '0')
}

// Whether the first `size` bytes are the cells for this air and this sun.
spec fn are_numbers(bytes: [u8], size: Int, air: Int, sun: Int) -> Bool {
  size <= bytes.size and any at in 0..size {
    tenths_in(bytes[..at]) == air
      and bytes[at] == ','
      and bytes[at + 1..size].parse_digits(10) == sun
  }
}

// Whether a word has one, two or three digits at `at`, with this value.
spec fn has_digits(word: u64, at: Int, count: Int, value: Int) -> Bool {
  (a, b, c) = (Int(byte_of(word, at)), Int(byte_of(word, at + 1)), Int(byte_of(word, at + 2)))
  (count == 1 and a <= 9 and value == a)
    or (count == 2 and a <= 9 and b <= 9 and value == 10 * a + b)
    or (count == 3 and a <= 9 and b <= 9 and c <= 9 and value == 100 * a + 10 * b + c)
}

// Whether a word has an air temperature of `count` bytes at `at`, with no sign.
spec fn has_air(word: u64, at: Int, count: Int, tenths: Int) -> Bool {
  (a, b) = (Int(byte_of(word, at)), Int(byte_of(word, at + 1)))
  (c, d) = (Int(byte_of(word, at + 2)), Int(byte_of(word, at + 3)))
  (count == 1 and a <= 9 and tenths == 10 * a)
    or (count == 2 and a <= 9 and b <= 9 and tenths == 100 * a + 10 * b)
    or (count == 3 and a <= 9 and b == point and c <= 9 and tenths == 10 * a + c)
    or (count == 4
      and a <= 9
      and b <= 9
      and c == point
      and d <= 9
      and tenths == 100 * a + 10 * b + d)
}

proof fn back_bytes(word: u64, bits: u32) {
  require bits & 7 == 0, 8 <= bits <= 64

  spec back = u32((word <<% Int((0 -% bits) & 63)) >> 32)
  claim every j in 0..4 { byte_of(back, j) == byte_of(word, Int(bits >> 3) - 4 + j) } by bits
}

spec fn has_sun(word: u64, comma_at: Int, count: Int, sun: Int) -> Bool {
  byte_of(word, comma_at) == comma and has_digits(word, comma_at + 1, count, sun)
}

proof fn digits_parse(word: u64, at: Int, count: Int, value: Int) {
  require 0 <= at, at + count <= 8, has_digits(word, at, count, value)
  claim bytes_in(word)[at..at + count].parse_digits(10) == value
  claim every i in at..at + count { '0' <= bytes_in(word)[i] <= '9' }

  prove every i in at..at + count { bytes_in(word)[i] == byte_of(word, i) + '0' }

  cell = bytes_in(word)[at..at + count]
  prove value_of_digits(cell, 10) == value by {
    cases count
    unfold value_of_digits(cell, 10) 4
  }
}

proof fn shape_is_numbers(
  word: u64,
  is_negative: Bool,
  air_size: Int,
  sun_digits: Int,
  size: Int,
  sun: Int,
) {
  spec sign = Int(is_negative)
  spec comma_at = sign + air_size

  require is_negative == (byte_of(word, 0) == minus), comma_at + 1 + sun_digits <= 8
  require has_air(word, sign, air_size, size), has_sun(word, comma_at, sun_digits, sun)

  claim are_numbers(
    bytes_in(word),
    comma_at + 1 + sun_digits,
    if is_negative { -size } else { size },
    sun,
  )

  has_point = air_size > 2
  degrees = if has_point { air_size - 2 } else { air_size }
  bytes = bytes_in(word)
  digits_parse(word, comma_at + 1, sun_digits, sun)
  digits_parse(word, sign, degrees, size / 10)
  if has_point { digits_parse(word, comma_at - 1, 1, size % 10) }
  prove bytes[comma_at] == ',' and is_negative == (bytes[0] == '-')
  prove not has_point or bytes[comma_at - 2] == '.'
  digits = bytes[..comma_at][sign..]
  prove digits[..degrees] == bytes[sign..sign + degrees]
  prove if has_point {
    digits[digits.size - 1..] == bytes[comma_at - 1..comma_at]
  } else {
    digits == digits[..degrees]
  }

  prove tenths_in(bytes[..comma_at]) == if is_negative { -size } else { size }
}

spec fn Parts.has_ending(self, k: Int, endings: [Ending], packed: u32) -> Bool {
  any end in endings {
    end.size_and_weather == packed and appears_at(@tails, end.text, 16 * k + 16 - end.text.size)
  }
}

// Whether lane k has the stamp's hour, one of the endings, and between them this sky's numbers.
spec fn Parts.says(self, k: Int, stamp: Stamp, endings: [Ending], sky: Sky) -> Bool {
  require 0 <= k < width

  appears_at(@heads, hour_cell(stamp.hour), 16 * k + 8 - stamp.size) and any end in endings {
    size = Int((@sizes[k] -% (end.size_and_weather & 255)) <<% 3) / 8
    end.size_and_weather >> 16 == sky.weather
      and appears_at(@tails, end.text, 16 * k + 16 - end.text.size)
      and are_numbers(@heads[16 * k + 8..16 * k + 16], size, sky.air, sky.sun)
  }
}

proof fn masked_bytes_match(bytes: [u8], at: Int, word: u64, mask: u64) {
  require 0 <= at, at + 8 <= bytes.size <= 16 * width, (bytes.load_le64(at) ^ word) & mask == 0
  claim every j in 0..8 {
    if byte_of(mask, j) == 255 { bytes[at + j] == byte_of(word, j) }
  }

  loaded = bytes.load_le64(at)
  prove every j in 0..8 { byte_of(loaded, j) == bytes[at + j] }
  prove every j in 0..8 {
    if byte_of(mask, j) == 255 { byte_of(loaded, j) == byte_of(word, j) }
  } by bits
}

proof fn ending_matches(parts: Parts, k: Int, end: Ending) {
  require 0 <= k < width
  require (parts.tails.load_le64(16 * k) ^ end.low) & end.low_mask == 0
  require (parts.tails.load_le64(16 * k + 8) ^ end.high) & end.high_mask == 0
  claim appears_at(parts.tails, end.text, 16 * k + 16 - end.text.size)

  masked_bytes_match(parts.tails, 16 * k, end.low, end.low_mask)
  masked_bytes_match(parts.tails, 16 * k + 8, end.high, end.high_mask)
  prove every j in 16 - end.text.size..16 {
    parts.tails[16 * k + j] == end.text[j + end.text.size - 16]
  }
}

proof fn lane_says(parts: Parts, k: Int, stamp: Stamp, endings: [Ending], packed: u32, sky: Sky) {
  require 0 <= k < width, (parts.heads.load_le64(16 * k) ^ stamp.text) & stamp.mask == 0
  require parts.has_ending(k, endings, packed), packed >> 16 == sky.weather

  spec word = parts.heads.load_le64(16 * k + 8) ^ 0x3030_3030_3030_3030

  require are_numbers(
    bytes_in(word),
    ((parts.sizes[k] -% (packed & 255)) <<% 3) / 8,
    sky.air,
    sky.sun,
  )

  claim parts.says(k, stamp, endings, sky)

  masked_bytes_match(parts.heads, 16 * k, stamp.text, stamp.mask)
  loaded = parts.heads.load_le64(16 * k + 8)
  prove every j in 0..8 { byte_of(loaded, j) == parts.heads[16 * k + 8 + j] }
  prove every j in 0..8 { byte_of(word, j) ^ '0' == byte_of(loaded, j) } by bits
  prove bytes_in(word) == parts.heads[16 * k + 8..16 * k + 16]
}
