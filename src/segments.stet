// The stretches of road, and the dispatcher's notes on each.
import csv
import ./units { Percent }

// Names are printed on the sheets as they are, so one mustn't be able to forge a line.
pub type Name = Text where is_name(it), "can't be blank or have control characters"

fn is_name(text: Str) -> Bool {
  for char in text.chars {
    if char.is_unsafe_to_print() { return false }
  }

  not text.is_blank()
}

pub type Feet = Int where 1 <= it <= 1_000_000
pub type Lanes = Int where 1 <= it <= 100

// Vehicles a day.
pub type Traffic = Int where it >= 0

pub data Segment {
  name: Name,
  route: Name,
  feet: Feet,
  lanes: Lanes,
  traffic: Traffic,
  shade: Percent,
  is_bridge: Bool,
  is_streamside: Bool,
}

Segment is csv.Csv {
  name as "segment", is_bridge as "bridge", is_streamside as "stream"
}

pub type SegmentsError = empty | repeated(name: Text, line: Int)

pub SegmentsError is Shown {
  fn text(self) -> LogLine {
    match self {
      :empty => "there are no segments"
      :repeated(name, line) => "segment {name} is listed again, on line {line}"
    }
  }
}

// Returns the segments in the file's order, which is the order that each route is driven in.
pub fn read(text: Str) -> List<Segment> {
  var rows = csv.named_reader(text, ','), names = Set<Text>(), segments = List<Segment>()
  while rows.next() {
    if rows.row.all(cell => cell.is_blank()) { continue }

    segment = rows.decode<Segment>(csv.RecordOptions { trim_cells: true })
    if names.has(segment.name) { fail SegmentsError.repeated(segment.name, rows.line) }
    names.add(segment.name)
    segments.push(segment)
  }

  if segments.is_empty() { fail SegmentsError.empty }
  segments
}
