// Ways to make a file untidy that mustn't change what it says.
import random

// The characters that show as a gap or as nothing, apart from control characters.
pub const spaces = all_spaces()

fn all_spaces() -> List<Text> {
  var found = List<Text>()
  for code in 0..65_536 {
    char = Char.of(u32(code)) else continue
    if "{char}".is_blank() and not char.is_unsafe_to_print() { found.push("{char}") }
  }

  found
}

// Often leaves the text as it is, so that a name is spelled in several ways.
fn padded(edit rng: random.Rng, text: Str, space: Str) -> Text {
  "{space.repeat(rng.below(7) / 5)}{text}{space.repeat(rng.below(8) / 3)}"
}

// Pads the cells in these columns, below the header.
pub fn with_spaced_names(edit rng: random.Rng, file: Str, columns: [Int], space: Str) -> Text {
  var rows = rows_of(file)
  for edit row in rows[1..] {
    for column in columns { row[column] = padded(edit rng, row[column], space) }
  }

  file_of(rows)
}

pub fn with_spaced_weathers(edit rng: random.Rng, county_file: Str, space: Str) -> Text {
  key = `"weather": "`
  var parts = county_file.split_text(key).map(part => Text(part))
  for edit part in parts[1..] {
    end = part.find('"') else panic("the name's quotes are closed")
    part = padded(edit rng, part[..end], space) + part[end..]
  }

  parts.join(key)
}

// Adds rows of any number of blank cells.
pub fn with_blank_rows(edit rng: random.Rng, file: Str) -> Text {
  blanks: List<Text> = ["", "", " ", "\t", `""`, `" "`, spaces[rng.below(spaces.size)]]
  var rows = rows_of(file)
  for _ in 0..rng.below(4) {
    var row = List<Text>()
    for _ in 0..=rng.below(10) { row.push(blanks[rng.below(blanks.size)]) }
    rows.insert(rng.below(rows.size + 1), row)
  }

  file_of(rows)
}

// Adds columns that neither file uses, which may share a name, and shuffles all the columns.
pub fn with_extra_columns(edit rng: random.Rng, file: Str) -> Text {
  cells: List<Text> = ["", "note", " note", "Segment", "7", `"wet, icy"`, "\"two\nlines\""]
  var rows = rows_of(file)
  for _ in 0..rng.below(6) {
    for edit row in rows { row.push(cells[rng.below(cells.size)]) }
  }

  var order = List.filled_by(rows[0].size, column => column)
  rng.shuffle(edit order)
  file_of(rows.map(row => order.map(column => row[column])))
}

fn rows_of(file: Str) -> List<List<Text>> {
  file.lines().map(line => line.split(',').map(cell => Text(cell)))
}

fn file_of(rows: [List<Text>]) -> Text { rows.map(row => row.join(",") + "\n").join("") }
