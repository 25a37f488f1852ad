data Pair { name: Text, size: Int }

Pair is csv.Csv

// Each row's name, size and line.
fn listed(text: Str) -> List<(Text, Int, Int)> {
  var found = List<(Text, Int, Int)>()
  for_each(text, (pair: Pair, line: Int) => found.push((pair.name, pair.size, line)))
  found
}

test "blank rows count as lines" {
  text = "\u{feff}" + " ,\nname,size\n\"\"\na,1\n\n \nb,2".replace("\n", each("\n", "\r\n"))
  expect listed(text) == [("a", 1, 4), ("b", 2, 7)]
}

test "what's between quotes isn't a blank row" {
  expect listed("name,size\n\"a\n,\n\nb\",1\nc,2\n") == [("a\n,\n\nb", 1, 2), ("c", 2, 6)]
  expect listed("name,size\n\",\"\n") fails csv.ParseError { line: 2, kind: :wrong_cell_count }
}

test "spaces and tabs around quotes are ignored, in the header too" {
  (before, after) = (each("", " ", "\t"), each("", " ", "\t"))
  rows = [["name", "size"], [`a,""b""c`, "1"]]
  text = rows.map(row => row.map(cell => "{before}\"{cell}\"{after}").join(",")).join("\r\n")
  expect listed(each("", "\u{feff}") + text) == [(`a,"b"c`, 1, 2)]
}

test "a column that's read can't be there twice, since the two might differ" {
  header = each("name,size,size", "size,name,size", "name,size, size", `name,size,"size"`)
  expect listed(" \n{header}\n1,2,3\n") fails csv.ParseError { line: 2, kind: :duplicate_column }
}

test "a row that may have been split or cut short is refused" {
  (row, expected) = each(
    ("a", csv.ErrorKind.wrong_cell_count),
    ("a,1,200", csv.ErrorKind.wrong_cell_count),
    ("\"a,1\nb,2", csv.ErrorKind.unclosed_quote),
    ("a\",1", csv.ErrorKind.bare_quote),
    ("a,1\r", csv.ErrorKind.bare_cr),
  )

  _ = listed("name,size\n \n{row}") catch csv.ParseError(e) {
    expect (e.line, e.kind) == (3, expected)
    return
  }

  panic("the row was accepted")
}
