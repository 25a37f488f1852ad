// Reads the forecast's rows a block at a time, when it's known whose they should be and for which
// hour. The parts of each row are first copied to fixed places, and then checked and converted with
// a row in each lane. Any block that this can't make out is read again, a row at a time.
part proofs/rows

import masks
import ./cells { Cells }
import ./county { Weather }
import ./forecast { Hour, Sky, SkyLanes, Weathers, width }
import ./lines { Lines, Offset, buffer_size }
import ./names { Names }
import ./spelling { Written, is_row, tenths_in }
import ./units { Percent, Reading }

pub const longest_name = 254

// How the rows for a block of segments begin, which is with a name and a comma. `bytes` has as much
// of that as fits, and then zeros, which match anything. `are_whole` says if that's enough to tell.
pub type Labels {
  pub readonly first_segment: Size,
  pub readonly count: Size,
  bytes: [[u8; 32]; width] = [[0; 32]; width],
  sizes: [u8; width] = [0; width],
  are_whole: Bool = true,
}

pub spec fn Labels.are_for(self, names: Names) -> Bool {
  @count <= width and every k in 0..@count { @has(k, names.at(@first_segment + k)) }
}

pub spec fn Labels.are_of(self, block: Int, names: Names) -> Bool {
  @are_for(names)
    and @first_segment == block * width
    and @count == min(width, names.size() - block * width)
}

pub fn Labels.of(names: Names, block: Size) -> Labels {
  require names.longest <= longest_name
  claim result.are_of(block, names)

  first_segment = block * width
  var labels = Labels { first_segment, count: min(width, names.size() - first_segment) }
  var label = [u8(0); longest_name + 33]
  for k in 0..labels.count {
    invariant every j in 0..k { labels.has(j, names.at(first_segment + j)) }

    size = names.write(first_segment + k, edit label)
    label[size..size + 32].fill(0)
    label[size] = ','
    labels.bytes[k].copy_from(label[..32])
    labels.sizes[k] = u8(size + 1)
    if size >= 32 or label[..size].has(0) { labels.are_whole = false }
  }

  labels
}

pub fn Labels.total_size(self) -> Size { @sizes.sum(size => Int(size)) }

// The last 16 bytes before the newline of a row with this weather. The masks cover the weather and
// the comma before it. `size_and_weather` has their size with the newline, and then the weather.
type Ending {
  low: u64,
  low_mask: u64,
  high: u64,
  high_mask: u64,
  size_and_weather: Packed,
  text: ProofOnly<List<u8>>,
}
  claim @text.size <= 16 and (@size_and_weather & 255) == @text.size + 1
  claim every j in 16 - @text.size..16 {
    if j < 8 {
      byte_of(@low, j) == @text[j + @text.size - 16] and byte_of(@low_mask, j) == 255
    } else {
      byte_of(@high, j - 8) == @text[j + @text.size - 16] and byte_of(@high_mask, j - 8) == 255
    }
  }

type Packed = u32 where it < 1 << 31

fn ending(text: [u8], weather: Weather) -> Ending {
  claim result.text == text and result.size_and_weather >> 16 == weather

  var bytes = [u8(0); 16], mask = [u8(0); 16]
  bytes[16 - text.size..].copy_from(text)
  mask[16 - text.size..].fill(255)
  Ending {
    low: bytes.load_le64(0),
    low_mask: mask.load_le64(0),
    high: bytes.load_le64(8),
    high_mask: mask.load_le64(8),
    size_and_weather: u32(text.size + 1) | (u32(weather) << 16),
    text: proof_only(text),
  }
}

// An hour and a comma, in the top `size` bytes of `text`, which `mask` covers.
type Stamp { hour: Hour, text: u64, mask: u64, size: u32 where 2 <= it <= 6 }
  claim @size == hour_cell(@hour).size
  claim every j in 8 - Int(@size)..8 {
    byte_of(@text, j) == hour_cell(@hour)[j + @size - 8] and byte_of(@mask, j) == 255
  }

fn stamp_for(hour: Hour) -> Stamp {
  claim result.hour == hour

  text = "{hour},"
  spare_bits = 64 - 8 * text.size
  Stamp {
    hour,
    text: text.bytes.load_le64_padded() << spare_bits,
    mask: u64.max_value() <<% spare_bits,
    size: u32(text.size),
  }
}

// What every core needs to know to read the rows.
pub type Format {
  pub readonly weathers: Weathers,
  pub readonly first_hour: Hour,
  endings: List<Ending>,
  stamps: List<Stamp>,
}
  claim every end in @endings { end.is_for(@weathers.names) }
  claim every elapsed, stamp in @stamps { stamp.hour == @first_hour + elapsed }

pub spec fn Format.hours(self) -> Int { @stamps.size }

// Whether `sky` has what the lines say about these labels' segments, `elapsed` hours into the
// storm. Lane k's row is line `first + k * stride`.
pub spec fn Format.has_read(
  self,
  lines: Lines,
  first: Int,
  stride: Int,
  names: Names,
  labels: Labels,
  elapsed: Int,
  sky: SkyLanes,
) -> Bool {
  labels.count <= width and every k in 0..labels.count {
    name = names.at(labels.first_segment + k)
    lines.has_row(first + k * stride, name, @first_hour + elapsed, sky.at(k), @weathers.names)
  }
}

pub fn Format.new(take weathers: Weathers, first_hour: Hour, hours: Size, has_cr: Bool) -> Format {
  claim result.weathers.names == weathers.names
  claim result.first_hour == first_hour and result.hours() == hours

  var endings = List<Ending>()
  for name, weather in weathers.by_name {
    text = concat([",", name, if has_cr { "\r" } else { "" }])
    if text.size <= 16 { endings.push(ending(text, weather)) }
  }

  stamps = List.filled_by(hours, elapsed => stamp_for(Hour(first_hour + elapsed)))
  Format { weathers, first_hour, endings, stamps }
}

// A block's rows. `heads` has the 8 bytes on each side of where a row's numbers should start, and
// `tails` the 16 before its newline. `sizes` counts the bytes from its numbers on.
data Parts {
  heads: [u8; 16 * width] = [0; 16 * width],
  tails: [u8; 16 * width] = [0; 16 * width],
  sizes: [u32; width] = [0; width],
  are_labels_right: Bool = false,
}

// Copying runs this many blocks ahead, since a vector that's loaded just after its lanes were
// stored has to wait for them.
const batch = 8

// The lines have every hour of a block's first segment, then every hour of its second, and so on.
// Returns false if they don't. `skies` gets an item for each hour.
pub simd fn Format.read_by_segment(
  self,
  lines: Lines,
  names: Names,
  labels: Labels,
  edit skies: [SkyLanes],
) -> Bool {
  require skies.size == @stamps.size
  proved require labels.are_for(names)
  claim if result {
    every elapsed, sky in skies {
      @has_read(lines, elapsed, skies.size, names, labels, elapsed, sky)
    }
  }

  hours = skies.size
  @read_blocks(lines, names, [labels], hours, hours, edit skies, elapsed => {
    BlockHour { block: 0, elapsed, first_line: elapsed }
  })
}

// The lines have one hour, `elapsed` hours into the storm, for each segment of these blocks.
// Returns false if they don't. `skies` has all the hours of the first block, then of the second,
// and so on.
pub simd fn Format.read_by_hour(
  self,
  lines: Lines,
  names: Names,
  labels: [Labels],
  elapsed: Size,
  edit skies: [SkyLanes],
) -> Bool {
  require elapsed < @stamps.size
  proved require every block in labels { block.are_for(names) }
  claim if result {
    every i, block in labels {
      skies.get(i * @hours() + elapsed) is some(sky)
        and @has_read(lines, i * width, 1, names, block, elapsed, sky)
    }
  }

  // The other hours are left alone.
  claim every at, sky in skies { at % @hours() == elapsed or sky == (old skies)[at] }

  @read_blocks(lines, names, labels, labels.size, 1, edit skies, block => {
    BlockHour { block, elapsed, first_line: block * width }
  })
}

// One hour of one block, and the line that has its first lane.
data BlockHour { block: Int, elapsed: Int, first_line: Int }

inline fn Format.read_blocks(
  self,
  lines: Lines,
  names: Names,
  labels: [Labels],
  count: Size,
  stride: Size,
  edit skies: [SkyLanes],
  locate: fn(Int) -> BlockHour,
) -> Bool {
  proved require every block in labels { block.are_for(names) }
  proved require every j in 0..count {
    every i in 0..j { @index_of(locate(i)) != @index_of(locate(j)) }
  }

  claim if result {
    every i in 0..count { @has_filled(lines, stride, names, labels, locate(i), skies) }
  }

  claim every at, sky in skies {
    if every j in 0..count { @index_of(locate(j)) != at } { sky == (old skies)[at] }
  }

  var parts = [Parts {}; batch], recent: Size = 0
  for first in 0..count by batch {
    for i in 0..min(batch, count - first) {
      invariant every j in 0..i {
        @has_copied(lines, stride, names, labels, locate(first + j), parts[j])
      }

      BlockHour { block, elapsed, first_line } = locate(first + i)
      copy_parts(lines, first_line, stride, names, labels[block], @stamps[elapsed], edit parts[i])
    }

    for i in 0..min(batch, count - first) {
      invariant every j in 0..first + i {
        @has_filled(lines, stride, names, labels, locate(j), skies)
      }

      invariant every at, sky in skies {
        if every j in 0..count { @index_of(locate(j)) != at } { sky == (old skies)[at] }
      }

      BlockHour { block, elapsed, first_line } = locate(first + i)
      prove first + i < count and @index_of(locate(first + i)) == block * @stamps.size + elapsed
      edit sky = skies[block * @stamps.size + elapsed]
      if convert(parts[i], @stamps[elapsed], @endings, edit recent, edit sky) {
        proof parts_are_rows(
          self,
          lines,
          first_line,
          stride,
          names,
          labels[block],
          elapsed,
          parts[i],
          sky,
        )
        continue
      }

      if not @read_singly(lines, first_line, stride, names, labels[block], elapsed, edit sky) {
        return false
      }
    }
  }

  true
}

// Lane k's row is line `first + k * stride`.
inline fn copy_parts(
  lines: Lines,
  first: Size,
  stride: Size,
  names: Names,
  labels: Labels,
  stamp: Stamp,
  edit parts: Parts,
) {
  proved require labels.are_for(names)
  claim parts.are_copies(lines, first, stride, names, labels, stamp)

  if labels.count < width {
    parts.are_labels_right = false
    return
  }

  text = lines.text[..buffer_size]
  starts = lines.starts[first..first + (width - 1) * stride + 2]

  // The smaller of two bytes is 0 if the row has the label's byte, or the label has ended.
  var wrong = [u8(0); 32]
  for k in 0..width {
    invariant every i in 0..k {
      parts.is_copy(
        i,
        text,
        starts[i * stride],
        starts[i * stride + 1],
        labels.sizes[i] + stamp.size,
      )
    }

    invariant every i in 0..k {
      every j in 0..32 {
        wrong[j] != 0
          or labels.bytes[i][j] == 0
          or text[starts[i * stride] + j] == labels.bytes[i][j]
      }
    }

    (start, end) = (Int(starts[k * stride]), Int(starts[k * stride + 1]))
    for j in 0..32 {
      wrong[j] |= min(text[start + j] ^ labels.bytes[k][j], labels.bytes[k][j])
    }

    numbers = start + labels.sizes[k] + stamp.size
    parts.heads[16 * k..16 * k + 16].copy_from(text[numbers - 8..numbers + 8])
    parts.tails[16 * k..16 * k + 16].copy_from(text[end - 17..end - 1])

    parts.sizes[k] = u32.wrap(end - numbers)  // `convert` refuses one that's negative.
  }

  parts.are_labels_right = masks.bitmask_x32(j => wrong[j] != 0) == 0
    and (labels.are_whole or have_long_labels(text, starts, stride, names, labels))
}

fn have_long_labels(
  text: [u8],
  starts: [Offset],
  stride: Size,
  names: Names,
  labels: Labels,
) -> Bool {
  claim if result {
    every k in 0..width {
      starts.get(k * stride) is some(start)
        and appears_at(text, names.at(labels.first_segment + k) + ",", start)
    }
  }

  for k, size in labels.sizes {
    label = text[starts[k * stride]..Int(starts[k * stride]) + size]
    name = label.strip_suffix(",") else return false
    if not names.is_named(labels.first_segment + k, name) { return false }
  }

  true
}

// A Reading and a Percent, in lanes as wide as those that they're worked out in.
type Tenths = i32 where -999 <= it <= 999
type Sun = u32 where it <= 100

// `convert` flips the bits of '0' in each byte, which turns a digit into its value.
const comma: u32 = 0x1c
const minus: u32 = 0x1d
const point: u32 = 0x1e

// Returns false unless every row has the hour, a known weather, and between them at most eight
// bytes such as "-3.5,100", with one or two digits before the point. Until a lane has been checked,
// it may hold anything, so the arithmetic wraps.
inline fn convert(
  parts: Parts,
  stamp: Stamp,
  endings: [Ending],
  edit recent: Size,
  edit sky: SkyLanes,
) -> Bool {
  claim if result {
    parts.are_labels_right and every k in 0..width { parts.says(k, stamp, endings, sky.at(k)) }
  }

  ends = find_endings(parts, endings, edit recent)

  var hours = [u64(0); width], numbers = [u64(0); width]
  for k in 0..width {
    hours[k] = (parts.heads.load_le64(16 * k) ^ stamp.text) & stamp.mask
  }

  for k in 0..width {
    numbers[k] = parts.heads.load_le64(16 * k + 8) ^ 0x3030_3030_3030_3030
  }

  // The numbers take `bits`. These are their first four bytes, the next four, and the last four.
  var bits = [u32(0); width], first = [u32(0); width], second = [u32(0); width]
  for k in 0..width { bits[k] = (parts.sizes[k] -% (ends[k] & 255)) <<% 3 }

  for k in 0..width { first[k] = u32.wrap(numbers[k]) }
  for k in 0..width { second[k] = u32(numbers[k] >> 32) }

  var back = [u32(0); width]
  for k in 0..width {
    back[k] = u32((numbers[k] <<% Int((0 -% bits[k]) & 63)) >> 32)
  }

  // Where a lane of `wrong` isn't 0, its row is.
  var airs: [Tenths; width] = [0; width], suns: [Sun; width] = [0; width], wrong = [u32(0); width]
  for k in 0..width {
    invariant every j in 0..k {
      wrong[j] != 0
        or (ends[j] != 0 and are_numbers(bytes_in(numbers[j]), bits[j] / 8, airs[j], suns[j]))
    }

    lane = read_numbers(first[k], second[k], back[k], bits[k], proof_only(numbers[k]))
    wrong[k] = lane.wrong | ((ends[k] -% 1) >> 31)
    (airs[k], suns[k]) = (lane.air, lane.sun)
  }

  for k in 0..width {
    sky.air[k] = Reading(airs[k])
    sky.sun[k] = Percent(suns[k])
    sky.weather[k] = Weather(ends[k] >> 16)
  }

  var any_wrong: u64 = 0
  for k in 0..width {
    invariant if any_wrong == 0 {
      every j in 0..k { hours[j] == 0 and wrong[j] == 0 }
    }

    any_wrong |= hours[k] | wrong[k]
  }

  prove if any_wrong == 0 {
    every k in 0..width { parts.says(k, stamp, endings, sky.at(k)) }
  } by {
    prove every k in 0..width { parts.says(k, stamp, endings, sky.at(k)) } by {
      lane_says(parts, k, stamp, endings, ends[k], sky.at(k))
    }
  }

  any_wrong == 0 and parts.are_labels_right
}

data Numbers { air: Tenths, sun: Sun, wrong: u32 }

// One lane of `convert`. `wrong` is 0 only if the first `bits` of `word` are two such numbers.
inline fn read_numbers(
  first: u32,
  second: u32,
  back: u32,
  bits: u32,
  word: ProofOnly<u64>,
) -> Numbers {
  proved require first == u32.wrap(word) and second == word >> 32 and bits & 7 == 0
  proved require back == (word <<% Int((0 -% bits) & 63)) >> 32
  claim result.wrong != 0 or are_numbers(bytes_in(word), bits / 8, result.air, result.sun)

  (percent, sun_bits, wrong_sun) = read_sun(back)
  is_negative = (first & 255) == minus
  front = if is_negative { (first >> 8) | (second <<% 24) } else { first }
  air_bits = bits -% sun_bits -% if is_negative { 16 } else { 8 }
  (tenths, wrong_air) = read_air(front, air_bits)
  is_over = ((100 -% percent) | (64 -% bits)) >> 31
  wrong = wrong_sun | wrong_air | is_over
  size = if tenths <= 999 { tenths } else { 0 }

  proof if wrong == 0 {
    (sign, air_size, sun_size) = (Int(is_negative), Int(air_bits) / 8, Int(sun_bits) / 8)
    prove bits == 8 * (sign + air_size + 1 + sun_size) and bits <= 64 and percent <= 100
    back_bytes(word, bits)
    prove has_sun(word, sign + air_size, sun_size, percent)
    prove every j in 0..4 { byte_of(front, j) == byte_of(word, sign + j) } by bits
    shape_is_numbers(word, is_negative, air_size, sun_size, tenths, percent)
  }

  Numbers {
    air: if is_negative { -size } else { size },
    sun: if percent <= 100 { percent } else { 0 },
    wrong,
  }
}

// Returns the number after the last comma, the bits that it takes, and 0 if it's well formed.
inline fn read_sun(back: u32) -> (u32, u32, u32) {
  claim result.1 == 8 or result.1 == 16 or result.1 == 24
  claim result.2 != 0 or has_sun(back, 3 - Int(result.1 >> 3), result.1 >> 3, result.0) by bits

  bits: u32 = if (back & 0xff_0000) == comma << 16 {
    8
  } else if (back & 0xff00) == comma << 8 {
    16
  } else {
    24
  }

  // The top three bytes are the hundreds, the tens and the units.
  sun = back & ~(u32.max_value() >> Int(bits))
  before_sun = (back <<% Int(bits)) >> 24
  percent = ((sun >> 8) & 255) * 100 + ((sun >> 16) & 255) * 10 + (sun >> 24)
  (percent, bits, non_digits(sun) | (before_sun ^ comma))
}

// Returns the tenths in the first `bits` of `front`, and 0 if they're well formed.
inline fn read_air(front: u32, bits: u32) -> (i32, u32) {
  claim result.1 != 0 or (bits == 8 or bits == 16 or bits == 24 or bits == 32)
  claim result.1 != 0 or has_air(front, 0, bits >> 3, result.0) by bits

  // `air`'s bytes are the tens, the units, 0 and the tenths.
  written = front <<% Int((0 -% bits) & 31)
  has_point = (written & 0xff_0000) == point << 16
  air = if has_point { written ^ (point << 16) } else { written >> 16 }
  tens_bits = bits -% if has_point { 24 } else { 8 }
  tenths = i32((air & 255) * 100 + ((air >> 8) & 255) * 10 + (air >> 24))
  (tenths, non_digits(air) | (tens_bits & ~u32(8)))
}

// Has a bit set if any byte is above 9.
inline fn non_digits(bytes: u32) -> u32 { ((bytes +% 0x7676_7676) | bytes) & 0x8080_8080 }

// Returns each row's `size_and_weather`, or 0 if it has none of these endings. A block's rows often
// all have the same weather as the last block's, so it starts with the ending at `recent`.
inline fn find_endings(parts: Parts, endings: [Ending], edit recent: Size) -> [Packed; width] {
  claim every k in 0..width { result[k] == 0 or parts.has_ending(k, endings, result[k]) }

  var low = [u64(0); width], high = [u64(0); width], found = [Packed(0); width]
  for k in 0..width { low[k] = parts.tails.load_le64(16 * k) }
  for k in 0..width { high[k] = parts.tails.load_le64(16 * k + 8) }
  for _ in endings {
    // Whatever a lane has found so far is an ending that its row really has.
    invariant every k in 0..width { found[k] == 0 or parts.has_ending(k, endings, found[k]) }

    end = endings[recent]
    prove every k in 0..width {
      if (low[k] ^ end.low) & end.low_mask == 0 and (high[k] ^ end.high) & end.high_mask == 0 {
        parts.has_ending(k, endings, end.size_and_weather)
      }
    } by {
      ending_matches(parts, k, end)
    }

    for k in 0..width {
      differences = ((low[k] ^ end.low) & end.low_mask) | ((high[k] ^ end.high) & end.high_mask)
      found[k] = if differences == 0 { end.size_and_weather } else { found[k] }
    }

    if masks.bitmask_x32(k => found[k] == 0) == 0 { break }
    recent = if recent + 1 == endings.size { 0 } else { recent + 1 }
  }

  found
}

fn Format.read_singly(
  self,
  lines: Lines,
  first: Size,
  stride: Size,
  names: Names,
  labels: Labels,
  elapsed: Int,
  edit skies: SkyLanes,
) -> Bool {
  proved require labels.are_for(names)
  claim if result {
    @has_read(lines, first, stride, names, labels, elapsed, skies)
  }

  for k in 0..labels.count {
    invariant every j in 0..k {
      name = names.at(labels.first_segment + j)
      lines.has_row(first + j * stride, name, @first_hour + elapsed, skies.at(j), @weathers.names)
    }

    var cells = Cells.new(lines.line(first + k * stride))
    row = forecast.scan_row(edit cells, @weathers) else return false
    if not cells.is_at_end() or row.hour != @first_hour + elapsed { return false }
    if not names.is_named(labels.first_segment + k, row.segment) { return false }
    skies.set(k, row.sky)
  }

  true
}
