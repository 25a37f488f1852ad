// Reads the forecast's rows a block at a time, when it's known whose they should be and for which
// hour. The parts of each row are first copied to fixed places, and then checked and converted with
// a row in each lane. Any block that this can't make out is read again, a row at a time.
import masks
import ./cells { Cells }
import ./county { Weather }
import ./forecast { Hour, SkyLanes, Weathers, width }
import ./lines { Lines, Offset, buffer_size }
import ./names { Names }
import ./units { Percent, Reading }

pub const longest_name = 254

// How the rows for a block of segments begin, which is with a name and a comma. `bytes` has as much
// of that as fits, and then zeros, which no name has.
pub type Labels {
  first_segment: Size,
  pub readonly count: Size,
  bytes: [[u8; 32]; width] = [[0; 32]; width],
  sizes: [u8; width] = [0; width],
  are_whole: Bool = true,
}

pub fn Labels.of(names: Names, block: Size) -> Labels {
  require names.longest <= longest_name

  first_segment = block * width
  var labels = Labels { first_segment, count: min(width, names.size() - first_segment) }
  var label = [u8(0); longest_name + 33]
  for k in 0..labels.count {
    size = names.write(first_segment + k, edit label)
    label[size..size + 32].fill(0)
    label[size] = ','
    labels.bytes[k].copy_from(label[..32])
    labels.sizes[k] = u8(size + 1)
    if size >= 32 { labels.are_whole = false }
  }

  labels
}

pub fn Labels.total_size(self) -> Size { @sizes.sum(size => Int(size)) }

// The last 16 bytes before the newline of a row with this weather. The masks cover the weather and
// the comma before it. `size_and_weather` has their size with the newline, and then the weather.
data Ending { low: u64, low_mask: u64, high: u64, high_mask: u64, size_and_weather: Packed }

type Packed = u32 where it < 1 << 31

fn ending(text: [u8], weather: Weather) -> Ending {
  var bytes = [u8(0); 16], mask = [u8(0); 16]
  bytes[16 - text.size..].copy_from(text)
  mask[16 - text.size..].fill(255)
  Ending {
    low: bytes.load_le64(0),
    low_mask: mask.load_le64(0),
    high: bytes.load_le64(8),
    high_mask: mask.load_le64(8),
    size_and_weather: u32(text.size + 1) | (u32(weather) << 16),
  }
}

// An hour and a comma, in the top `size` bytes of `text`, which `mask` covers.
data Stamp { hour: Hour, text: u64, mask: u64, size: u32 where 2 <= it <= 6 }

fn stamp_for(hour: Hour) -> Stamp {
  text = "{hour},"
  spare_bits = 64 - 8 * text.size
  Stamp {
    hour,
    text: text.bytes.load_le64_padded() << spare_bits,
    mask: u64.max_value() <<% spare_bits,
    size: u32(text.size),
  }
}

// What every core needs to know to read the rows.
pub type Format { weathers: Weathers, endings: List<Ending>, stamps: List<Stamp> }

pub fn Format.new(take weathers: Weathers, first_hour: Hour, hours: Size, has_cr: Bool) -> Format {
  var endings = List<Ending>()
  for name, weather in weathers.by_name {
    text = concat([",", name, if has_cr { "\r" } else { "" }])
    if text.size <= 16 { endings.push(ending(text, weather)) }
  }

  stamps = List.filled_by(hours, step => stamp_for(Hour(first_hour + step)))
  Format { weathers, endings, stamps }
}

// A block's rows. `heads` has the 8 bytes on each side of where a row's numbers should start, and
// `tails` the 16 before its newline. `sizes` counts the bytes from its numbers on.
data Parts {
  heads: [u8; 16 * width] = [0; 16 * width],
  tails: [u8; 16 * width] = [0; 16 * width],
  sizes: [u32; width] = [0; width],
  are_labels_right: Bool = false,
}

// Copying runs this many blocks ahead, since a vector that's loaded just after its lanes were
// stored has to wait for them.
const batch = 8

// The lines have every hour of a block's first segment, then every hour of its second, and so on.
// Returns false if they don't. `skies` gets an item for each hour.
pub simd fn Format.read_by_segment(
  self,
  lines: Lines,
  names: Names,
  labels: Labels,
  edit skies: [SkyLanes],
) -> Bool {
  require skies.size == @stamps.size

  hours = skies.size
  @read_blocks(lines, names, [labels], hours, hours, edit skies, step => {
    Place { block: 0, step, first_line: step }
  })
}

// The lines have one hour, `step` hours into the storm, for each segment of these blocks. Returns
// false if they don't. `skies` has all the hours of the first block, then of the second, and so on.
pub simd fn Format.read_by_hour(
  self,
  lines: Lines,
  names: Names,
  labels: [Labels],
  step: Size,
  edit skies: [SkyLanes],
) -> Bool {
  @read_blocks(lines, names, labels, labels.size, 1, edit skies, block => {
    Place { block, step, first_line: block * width }
  })
}

// One hour of one block, and the line that has its first lane.
data Place { block: Int, step: Int, first_line: Int }

inline fn Format.read_blocks(
  self,
  lines: Lines,
  names: Names,
  labels: [Labels],
  count: Size,
  stride: Size,
  edit skies: [SkyLanes],
  place_of: fn(Int) -> Place,
) -> Bool {
  var parts = [Parts {}; batch], recent: Size = 0
  for first in 0..count by batch {
    for i in 0..min(batch, count - first) {
      Place { block, step, first_line } = place_of(first + i)
      copy_parts(lines, first_line, stride, names, labels[block], @stamps[step], edit parts[i])
    }

    for i in 0..min(batch, count - first) {
      Place { block, step, first_line } = place_of(first + i)
      stamp = @stamps[step]
      edit sky = skies[block * @stamps.size + step]
      if convert(parts[i], stamp, @endings, edit recent, edit sky) { continue }
      if not @read_singly(lines, first_line, stride, names, labels[block], stamp, edit sky) {
        return false
      }
    }
  }

  true
}

// Lane k's row is line `first + k * stride`.
inline fn copy_parts(
  lines: Lines,
  first: Size,
  stride: Size,
  names: Names,
  labels: Labels,
  stamp: Stamp,
  edit parts: Parts,
) {
  if labels.count < width {
    parts.are_labels_right = false
    return
  }

  text = lines.text[..buffer_size]
  starts = lines.starts[first..first + (width - 1) * stride + 2]

  // The smaller of two bytes is 0 if the row has the label's byte, or the label has ended.
  var wrong = [u8(0); 32]
  for k in 0..width {
    (start, end) = (Int(starts[k * stride]), Int(starts[k * stride + 1]))
    for j in 0..32 {
      wrong[j] |= min(text[start + j] ^ labels.bytes[k][j], labels.bytes[k][j])
    }

    numbers = start + labels.sizes[k] + stamp.size
    parts.heads[16 * k..16 * k + 16].copy_from(text[numbers - 8..numbers + 8])
    parts.tails[16 * k..16 * k + 16].copy_from(text[end - 17..end - 1])

    // `convert` refuses one that's negative.
    parts.sizes[k] = u32.wrap(end - numbers)  // `convert` refuses one that's negative.
  }

  parts.are_labels_right = masks.bitmask_x32(j => wrong[j] != 0) == 0
    and (labels.are_whole or have_long_labels(text, starts, stride, names, labels))
}

fn have_long_labels(
  text: [u8],
  starts: [Offset],
  stride: Size,
  names: Names,
  labels: Labels,
) -> Bool {
  for k, size in labels.sizes {
    label = text[starts[k * stride]..Int(starts[k * stride]) + size]
    name = label.strip_suffix(",") else return false
    if not names.is_named(labels.first_segment + k, name) { return false }
  }

  true
}

// A Reading and a Percent, in lanes as wide as those that they're worked out in.
type Tenths = i32 where -999 <= it <= 999
type Sun = u32 where it <= 100

// `convert` flips the bits of '0' in each byte, which turns a digit into its value.
const comma: u32 = 0x1c
const minus: u32 = 0x1d
const point: u32 = 0x1e

// Returns false unless every row has the hour, a known weather, and between them at most eight
// bytes such as "-3.5,100", with one or two digits before the point. Until a lane has been checked,
// it may hold anything, so the arithmetic wraps.
inline fn convert(
  parts: Parts,
  stamp: Stamp,
  endings: [Ending],
  edit recent: Size,
  edit sky: SkyLanes,
) -> Bool {
  ends = find_endings(parts, endings, edit recent)

  var hours = [u64(0); width], numbers = [u64(0); width]
  for k in 0..width {
    hours[k] = (parts.heads.load_le64(16 * k) ^ stamp.text) & stamp.mask
  }

  for k in 0..width {
    numbers[k] = parts.heads.load_le64(16 * k + 8) ^ 0x3030_3030_3030_3030
  }

  // The numbers take `bits`. These are their first four bytes, the next four, and the last four.
  var bits = [u32(0); width], first = [u32(0); width], second = [u32(0); width]
  for k in 0..width { bits[k] = (parts.sizes[k] -% (ends[k] & 255)) <<% 3 }

  for k in 0..width { first[k] = u32.wrap(numbers[k]) }
  for k in 0..width { second[k] = u32(numbers[k] >> 32) }

  var back = [u32(0); width]
  for k in 0..width {
    back[k] = u32((numbers[k] <<% Int((0 -% bits[k]) & 63)) >> 32)
  }

  // Where a lane of `wrong` isn't 0, its row is.
  var airs: [Tenths; width] = [0; width], suns: [Sun; width] = [0; width], wrong = [u32(0); width]
  for k in 0..width {
    sun_bits: u32 = if (back[k] & 0xff_0000) == comma << 16 {
      8
    } else if (back[k] & 0xff00) == comma << 8 {
      16
    } else {
      24
    }

    // `sun`'s top three bytes are the hundreds, the tens and the units.
    sun = back[k] & ~(u32.max_value() >> Int(sun_bits))
    before_sun = (back[k] <<% Int(sun_bits)) >> 24
    percent = ((sun >> 8) & 255) * 100 + ((sun >> 16) & 255) * 10 + (sun >> 24)

    // `air`'s bytes are the tens, the units, 0 and the tenths.
    is_negative = (first[k] & 255) == minus
    front = if is_negative { (first[k] >> 8) | (second[k] <<% 24) } else { first[k] }
    air_bits = bits[k] -% sun_bits -% if is_negative { 16 } else { 8 }
    written = front <<% Int((0 -% air_bits) & 31)
    has_point = (written & 0xff_0000) == point << 16
    air = if has_point { written ^ (point << 16) } else { written >> 16 }
    tens_bits = air_bits -% if has_point { 24 } else { 8 }
    tenths = i32((air & 255) * 100 + ((air >> 8) & 255) * 10 + (air >> 24))

    is_over = ((100 -% percent) | (64 -% bits[k]) | (ends[k] -% 1)) >> 31
    wrong[k] =
      non_digits(sun) | non_digits(air) | is_over | (tens_bits & ~u32(8)) | (before_sun ^ comma)
    size = if tenths <= 999 { tenths } else { 0 }
    airs[k] = if is_negative { -size } else { size }
    suns[k] = if percent <= 100 { percent } else { 0 }
  }

  for k in 0..width {
    sky.air[k] = Reading(airs[k])
    sky.sun[k] = Percent(suns[k])
    sky.weather[k] = Weather(ends[k] >> 16)
  }

  var any_wrong: u64 = 0
  for k in 0..width { any_wrong |= hours[k] | wrong[k] }
  any_wrong == 0 and parts.are_labels_right
}

// Has a bit set if any byte is above 9.
inline fn non_digits(bytes: u32) -> u32 { ((bytes +% 0x7676_7676) | bytes) & 0x8080_8080 }

// Returns each row's `size_and_weather`, or 0 if it has none of these endings. A block's rows often
// all have the same weather as the last block's, so it starts with the ending at `recent`.
inline fn find_endings(parts: Parts, endings: [Ending], edit recent: Size) -> [Packed; width] {
  var low = [u64(0); width], high = [u64(0); width], found = [Packed(0); width]
  for k in 0..width { low[k] = parts.tails.load_le64(16 * k) }
  for k in 0..width { high[k] = parts.tails.load_le64(16 * k + 8) }
  for _ in endings {
    end = endings[recent]
    for k in 0..width {
      differences = ((low[k] ^ end.low) & end.low_mask) | ((high[k] ^ end.high) & end.high_mask)
      found[k] = if differences == 0 { end.size_and_weather } else { found[k] }
    }

    if masks.bitmask_x32(k => found[k] == 0) == 0 { break }
    recent = if recent + 1 == endings.size { 0 } else { recent + 1 }
  }

  found
}

fn Format.read_singly(
  self,
  lines: Lines,
  first: Size,
  stride: Size,
  names: Names,
  labels: Labels,
  stamp: Stamp,
  edit skies: SkyLanes,
) -> Bool {
  for k in 0..labels.count {
    var cells = Cells.new(lines.line(first + k * stride))
    row = forecast.scan_row(edit cells, @weathers) else return false
    if row.hour != stamp.hour or not names.is_named(labels.first_segment + k, row.segment) {
      return false
    }

    skies.set(k, row.sky)
  }

  true
}
