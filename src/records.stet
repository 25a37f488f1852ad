// Reads any CSV file that a person may have made, for when the quick readers give up.
import csv
import ./cells { trimmed }

// Calls `add` with each row below the header, and the line that it starts on.
pub fn for_each<T: csv.Csv + Owned, E>(text: Str, add: fn(T, Int) fails E) {
  var rows = csv.named_line_reader_with(options_for(text)), rest = text
  while not rest.is_empty() {
    line = rest[..min(rest.bytes.find_or_end('\n') + 1, rest.size)]
    rest = rest[line.size..]

    // The library only skips a line that's empty. It still has to count this one.
    is_skipped = not rows.is_mid_row() and is_blank_row(line)
    match rows.add_line(if is_skipped { "\n" } else { line }) {
      :row => add(rows.decode<T>(csv.RecordOptions { trim_cells: true }), rows.line)
      // This is also the answer to the header.
      :need_input => if repeats_a_column<T>(rows.names) {
        fail csv.ParseError { line: rows.line, kind: :duplicate_column }
      }
      :invalid(kind) => fail csv.ParseError { line: rows.error_line(), kind }
    }
  }

  if rows.end() is :invalid(kind) { fail csv.ParseError { line: rows.error_line(), kind } }
}

const padding = ascii_set(" \t")

fn options_for(text: Str) -> csv.Options {
  // Allowing for spaces around quotes almost doubles the time, so it's only done if there are any.
  has_spaced_quote = text.split('"').any(part => part.trim_chars(padding).size < part.size)
  csv.Options {
    leniency: csv.Leniency { trim_around_quotes: has_spaced_quote },
    header_rules: csv.HeaderRules { duplicate_names: :first },  // See `repeats_a_column`.
    max_row_bytes: Size.largest(),  // The whole file is in memory already.
  }
}

// Only the columns that are read need names of their own.
fn repeats_a_column<T: csv.Csv>(header: [Text]) -> Bool {
  csv.column_names<T>().any(column => header.count(name => name.trim_chars(padding) == column) > 1)
}

fn is_blank_row(line: Str) -> Bool {
  line.split(',').all(cell => unquoted(trimmed(cell)).is_blank())
}

fn unquoted(cell: Str) -> Str { cell.strip_prefix("\"")?.strip_suffix("\"") else cell }
