import random
import ./storms

const top = "{header}\n"

fn listed(roads: Roads) -> List<(Text, Text, Segment)> {
  var rows = List<(Text, Text, Segment)>()
  for leg in roads.legs {
    for s in leg.from..leg.to {
      rows.push((roads.names.text(s), roads.routes[leg.route], roads.segments[s]))
    }
  }

  rows
}

test "columns are found by name, in a file as a spreadsheet saves it" {
  text = "\u{feff}route,segment,remarks,stream,bridge,shade,traffic,lanes,feet\r\n"
    + "North ,\"Mill Rd, east\",icy,yes,no,40,1200,2,528\r\n,,,,,,,,\r\n"

  expect listed(read(text)) == [
    (
      "Mill Rd, east",
      "North",
      Segment {
        feet: 528,
        lanes: 2,
        traffic: 1200,
        shade: 40,
        is_bridge: false,
        is_streamside: true,
      },
    ),
  ]
}

test "there has to be a segment, and each is listed once" {
  expect read(top) fails SegmentsError.empty

  rows = "a,N,1,1,0,0,no,no\na{each(" ", "\u{a0}")},S,1,1,0,0,no,no\n"
  expect read(top + rows) fails SegmentsError.repeated("a", 3)
}

test "a bad cell is refused, and never given a default" {
  (row, column) = each(
    (" ,N,1,1,0,0,no,no", "segment"),
    ("a,\"N\nS\",1,1,0,0,no,no", "route"),
    ("a,N,0,1,0,0,no,no", "feet"),
    ("a,N,1,101,0,0,no,no", "lanes"),
    ("a,N,1,1,-1,0,no,no", "traffic"),
    ("a,N,1,1,0,101,no,no", "shade"),
    ("a,N,1,1,0,0,maybe,no", "bridge"),
    ("a,N,1,1,0,0,no,", "stream"),
  )

  _ = read(top + row) catch csv.RecordError(e) {
    expect (e.column, e.line) == (column, 2)
    return
  }

  panic("the row was accepted")
}

data Flag { flag: Bool, other: Text }

Flag is csv.Csv

// What the CSV library makes of a cell, as a Bool.
fn flag_in(cell: Str) -> Bool? {
  var found: Bool? = none
  records.for_each("flag,other\n{cell},x", (row: Flag, _line: Int) => {
    found = row.flag
  }) catch _ {
    return none
  }

  found
}

fn expect_flag_or_advice(text: Str) {
  cell = "\"{text.replace("\"", "\"\"")}\""
  for (column, cells) in [("bridge", "{cell},no"), ("stream", "no,{cell}")] {
    roads = read("{top}a,N,1,1,0,0,{cells}") catch csv.RecordError(e) {
      expect flag_in(cell) is none and (e.column, e.line) == (column, 2)
      expect "{e}".ends_with("must be yes or no, on line 2")
      continue
    }

    expect flag_in(cell) == (roads.segments[0].is_bridge or roads.segments[0].is_streamside)
  }
}

test "a bridge or stream cell is any spelling of a Bool, or is told to be yes or no" {
  for word in "yes no YES No y N true False t f on OFF 1 0 01 1.0 2 maybe null ".split(' ') {
    for space in ["", " ", "\t", "\n", "\r", "\u{b}", "\u{c}", "\u{a0}", "\u{200b}"] {
      expect_flag_or_advice(space + word)
      expect_flag_or_advice(word + space)
    }
  }
}

test "so is any other text" (text: Text) { expect_flag_or_advice(text) }

// The pieces are small, so that there are several.
fn scanned(text: Str) -> Roads? { scan(:text(text), 30) }

test "the scanner reads the usual kinds of file itself" {
  rows =
    "a,N,1,1,0,0,no,no\nCôte 1,N,1000000,100,123456789012,100,yes,no\nCôte 2,S,1,1,0,0,no,yes\n"
      + "d,N,1,1,0,0,no,no{each("", "\n")}"
  text = each("", "\u{feff}") + (top + rows).replace("\n", each("\n", "\r\n"))
  roads = scanned(text) else panic("the scanner gave up")
  expect listed(roads) == listed(read(text))
  expect roads.routes == read(text).routes
}

test "the scanner never disagrees with the full reader, whichever byte is changed" {
  text = top + "a,N,100000,10,5,10,yes,no\r\naa,N,1,1,0,0,no,yes"
  other =
    each("", ",", "\"", "\r", "\n", " ", "\t", "-", "0", "9", "a", "\u{7f}", "\u{a0}", "\u{202e}")
  for at in 0..text.size {
    for changed in [text[..at] + other + text[at..], text[..at] + other + text[at + 1..]] {
      if scanned(changed) is some(roads) { expect listed(roads) == listed(read(changed)) }
    }
  }

  expect scanned(top) is none
}

test "nor on a generated county's file, whole or damaged" (seed: u32, piece_bytes: u8) {
  var rng = random.new(seed)
  whole = storms.generate(edit rng, 1 + rng.below(20), 0).segments_file()
  roads = scan(:text(whole), 1 + Int(piece_bytes)) else panic("the scanner gave up")
  expect listed(roads) == listed(read(whole)) and roads.routes == read(whole).routes

  for _ in 0..8 {
    text = storms.damaged(edit rng, whole)
    if scan(:text(text), 1 + Int(piece_bytes)) is some(found) {
      expect listed(found) == listed(read(text))
    }
  }
}
