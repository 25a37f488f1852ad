import ./samples { roads_named }

const top = "{header}\n"

// Reads the rows with the full reader, and in another run with the scanner if it can.
fn read_rows(rows: Str) -> Forecast {
  segments = roads()
  if each(false, true) and scan(:text(top + rows), segments, ["dry", "snow"]) is some(forecast) {
    return forecast
  }

  read(top + rows, segments, ["dry", "snow"])
}

test "rows may come in any order" {
  forecast = read_rows("b,24,-0.5,0,snow\na,23,30,10,dry\n,,,,\nb, 23 ,31.5,20,dry\na,24,29,0,snow")
  expect forecast.first_hour == 23
  expect forecast.of_segment(0)
    == [Sky { air: 300, sun: 10, weather: 0 }, Sky { air: 290, sun: 0, weather: 1 }]
  expect forecast.of_segment(1)
    == [Sky { air: 315, sun: 20, weather: 0 }, Sky { air: -5, sun: 0, weather: 1 }]
}

test "each segment keeps its own forecast, across blocks" {
  count = each(1, width - 1, width, width + 1, 3 * width)
  rows = List.filled_by(count, s => "s{s},0,{s},0,dry\ns{s},1,-{s},{s},dry\n").join("")
  forecast = read(top + rows, roads_named(List.filled_by(count, s => "s{s}")), ["dry"])
  for s in 0..count {
    expect forecast.of_segment(s).map(sky => (Int(sky.air), Int(sky.sun)))
      == [(10 * s, 0), (-10 * s, s)]
  }
}

test "every segment needs every hour, once" {
  expect read_rows("") fails ForecastError.empty
  expect read_rows("a,1,30,0,dry\n") fails ForecastError.missing("b", 1)
  expect read_rows("a,1,30,0,dry\nb,65535,30,0,dry\n") fails ForecastError.missing("a", 2)
  expect read_rows("a,1,30,0,dry\na,1,30,0,dry\n") fails ForecastError.repeated("a", 1)
  expect read_rows("a,1,30,0,dry\nb,1,30,0,dry\nb,1,9,0,dry\n") fails ForecastError.repeated("b", 1)
}

test "an unknown name is refused" {
  expect read_rows("a,1,30,0,dry\nc,1,30,0,dry\n") fails ForecastError.unknown_segment("c", 3)
  expect read_rows("a,1,30,0,hail\n") fails ForecastError.unknown_weather("hail", 2)
}

test "a bad number is refused" {
  cells = each("-1,30,0", "65536,30,0", "1,150.1,0", "1,-100.1,0", "1,30.25,0", "1,,0", "1,30,101")
  expect read_rows("a,{cells},dry\n") fails csv.RecordError { line: 2, .. }
}

fn roads() -> Roads { roads_named(["a", "b"]) }
fn weathers() -> Weathers { positions(["dry", "wet snow"]) }

// The pieces are small, so that there are several.
fn scanned(text: Str, segments: Roads, kinds: Weathers) -> List<Entry>? {
  (try scan_entries(:text(text), segments, kinds, 20)).flatten()
}

test "the scanner reads the usual kinds of file itself" {
  ending = each("\n", "\r\n")
  rows = "a,0,-100,0,dry\na,1,-0.5,100,wet snow\nb,65535,150.0,7,dry{each("", "\n")}"
  text = each("", "\u{feff}") + (top + rows).replace("\n", ending)
  expect scanned(text, roads(), weathers()) == decode_entries(text, roads(), weathers())
}

fn expect_same_entries(text: Str, segments: Roads, kinds: Weathers) {
  entries = scanned(text, segments, kinds) else return
  expect entries == decode_entries(text, segments, kinds)
}

test "the scanner never disagrees with the full reader, whichever byte is changed" {
  text = top + "a,0,-3.5,10,dry\r\nb,12,150,100,wet snow"
  for at in 0..text.size {
    for other in ["", ",", "\"", "\r", "\n", " ", "-", "+", ".", "0", "9", "a", "e"] {
      expect_same_entries(text[..at] + other + text[at..], roads(), weathers())
      expect_same_entries(text[..at] + other + text[at + 1..], roads(), weathers())
    }
  }
}

test "a name that needs quotes is left to the full reader" {
  name = each("", " a", "a\t", "a,b", "a\"b", "a\r", "a\nb")
  expect scanned(top + "a,0,1,0,{name}\n", roads(), positions([name])) is none

  // A segment can't have any of those other names.
  for quoted in ["a,b", "a\"b"] {
    expect scanned(top + "{quoted},0,1,0,dry\n", roads_named([quoted]), weathers()) is none
  }

  expect decode_entries(top + "\"a,b\",0,1,0,dry\n", roads_named(["a,b"]), weathers()).size == 1
}
