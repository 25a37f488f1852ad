const header = "segment,route,feet,lanes,traffic,shade,bridge,stream\n"

test "columns are found by name, in a file as a spreadsheet saves it" {
  text = "\u{feff}route,segment,remarks,stream,bridge,shade,traffic,lanes,feet\r\n"
    + "North ,\"Mill Rd, east\",icy,yes,no,40,1200,2,528\r\n,,,,,,,,\r\n"

  expect read(text) == [
    Segment {
      name: "Mill Rd, east",
      route: "North",
      feet: 528,
      lanes: 2,
      traffic: 1200,
      shade: 40,
      is_bridge: false,
      is_streamside: true,
    },
  ]
}

test "there has to be a segment, and each is listed once" {
  expect read(header) fails SegmentsError.empty
  expect read(header + "a,N,1,1,0,0,no,no\na ,S,1,1,0,0,no,no\n") fails SegmentsError.repeated(
    "a",
    3,
  )
}

test "a bad cell is refused, and never given a default" {
  (row, column) = each(
    (" ,N,1,1,0,0,no,no", "segment"),
    ("a,\"N\nS\",1,1,0,0,no,no", "route"),
    ("a,N,0,1,0,0,no,no", "feet"),
    ("a,N,1,101,0,0,no,no", "lanes"),
    ("a,N,1,1,-1,0,no,no", "traffic"),
    ("a,N,1,1,0,101,no,no", "shade"),
    ("a,N,1,1,0,0,maybe,no", "bridge"),
    ("a,N,1,1,0,0,no,", "stream"),
  )

  _ = read(header + row) catch csv.RecordError(e) {
    expect (e.column, e.line) == (column, 2)
    return
  }

  panic("the row was accepted")
}
