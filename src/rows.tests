import ./forecast { Sky }

fn weathers() -> Weathers { forecast.positions(["snow", "1", "fifteen bytes.."]) }

// What the vector code makes of a block's rows that all have this after their labels.
fn converted(format: Format, rest: Str) -> Sky? {
  text = concat(["County Road 12 part 3,", rest, "\nCounty Road 12 part 4,"])
  end = 22 + rest.size
  numbers = 22 + format.stamps[0].size
  var parts = Parts { are_labels_right: true }, sky = SkyLanes {}, recent: Size = 0
  for k in 0..width {
    parts.heads[16 * k..16 * k + 16].copy_from(text[numbers - 8..numbers + 8])
    parts.sizes[k] = u32.wrap(end + 1 - numbers)
    parts.tails[16 * k..16 * k + 16].copy_from(text[end - 16..end])
  }

  if convert(parts, format.stamps[0], format.endings, edit recent, edit sky) {
    sky.at(width - 1)
  } else {
    none
  }
}

fn expect_same_as_singly(format: Format, rest: Str) {
  sky = converted(format, rest) else return
  line = "a,{rest}"
  var cells = Cells.new(line.bytes)
  row = forecast.scan_row(edit cells, format.weathers) else panic("it accepted {rest}")
  expect (row.hour, row.sky) == (format.stamps[0].hour, sky)
}

test "the vector code reads the usual numbers itself" {
  hour: Hour = each(0, 95, 65_535)
  format = Format.new(weathers(), hour, 1, false)
  (written, air) =
    each(("0", 0), ("-7", -70), ("34", 340), ("8.5", 85), ("99.9", 999), ("-0.1", -1))
  for sun in 0..=100 {
    expect converted(format, "{hour},{written},{sun},fifteen bytes..")
      == Sky { air: Reading(air), sun: Percent(sun), weather: 2 }
  }

  expect converted(format, "{hour},-99.9,99,1") == Sky { air: -999, sun: 99, weather: 1 }
}

test "it never disagrees with the scanner, for any short run of these bytes" {
  format = Format.new(weathers(), 7, 1, false)
  size = each(0..=6)
  for choice in 0..Int(5).pow(size) {
    numbers = List.filled_by(size, at => "09.-,"[choice / Int(5).pow(at) % 5])
    expect_same_as_singly(format, "7,{numbers.utf8_lossy()},1")
  }
}

test "nor if one byte of a row is changed, added or dropped" {
  format = Format.new(weathers(), 65_535, 1, false)
  rest = "65535,{each("-12.5,10", "-2.5,100", "12.5,100", "12,0")},{each("snow", "1")}"
  for at in 0..rest.size {
    for other in ["", ",", "-", ".", "/", "0", "1", "9", ":", " ", "\r", "\"", "é", "\u{0}"] {
      expect_same_as_singly(format, rest[..at] + other + rest[at..])
      expect_same_as_singly(format, rest[..at] + other + rest[at + 1..])
    }
  }
}
