// The stretches of road, and the dispatcher's notes on each.
import csv
import ./cells { Cells, is_bare, trimmed }
import ./names { Index, Names }
import ./records
import ./source { Source }
import ./units { Percent }

// Names are printed on the sheets as they are, so one mustn't be able to forge a line.
pub type Name = Text where is_name(it), "can't be blank or have control characters"

fn is_name(text: Str) -> Bool {
  for char in text.chars {
    if char.is_unsafe_to_print() { return false }
  }

  not text.is_blank()
}

const max_feet = 1_000_000
const max_lanes = 100

// A cell is read as an Int, so that the message for a bad one gives this range. With a Segment's
// narrower types, it could give theirs.
type Feet = Int where 1 <= it <= max_feet
type Lanes = Int where 1 <= it <= max_lanes

// Vehicles a day.
pub type Traffic = Int where it >= 0

pub data Segment {
  traffic: Traffic,
  feet: u32 where 1 <= it <= max_feet,
  lanes: u8 where 1 <= it <= max_lanes,
  shade: u8 where it <= 100,
  is_bridge: Bool,
  is_streamside: Bool,
}

// The segments numbered `from..to`, which are all on one route.
pub data Leg { route: Size, from: Size, to: Size } where to <= from + longest_leg

// A longer stretch of one route is cut into several legs, so that several cores can add up its
// usage.
pub const longest_leg = 4096

// Segments are numbered in the file's order, which is the order that each route is driven in.
// Routes are numbered in the order that they first appear.
pub type Roads {
  pub readonly segments: List<Segment>,
  pub readonly names: Names,
  pub readonly routes: List<Text>,
  pub readonly legs: List<Leg>,
  pub readonly are_names_bare: Bool,
  index: Index,
}
  claim @names.size() == @segments.size
  claim are_end_to_end(@legs, @segments.size)
  claim every leg in @legs { leg.to <= @segments.size and leg.route < @routes.size }

// Whether each of `count` segments is in exactly one leg.
spec fn are_end_to_end(legs: [Leg], count: Int) -> Bool {
  (legs.last()?.to else 0) == count and every i, leg in legs {
    leg.from == (if i == 0 { 0 } else { legs[i - 1].to }) and leg.from <= leg.to
  }
}

// The total for a route, of a list that has an amount for each segment.
pub spec fn route_total(legs: [Leg], route: Int, amounts: [Int]) -> Int {
  legs.sum(leg => if leg.route == route { leg.total(amounts) } else { 0 })
}

pub spec fn Leg.total(self, amounts: [Int]) -> Int {
  if @from <= @to <= amounts.size { amounts[@from..@to].sum() } else { 0 }
}

pub fn Roads.find(self, name: [u8]) -> Size? { @index.find(@names, name) }

// Some consecutive rows of the file. A leg is its route's name and its number of segments.
type Part {
  segments: List<Segment> = [],
  names: Names = Names.new(),
  hashes: List<u32> = [],
  legs: List<(Text, Size)> = [],
}

inline fn Part.can_go_on(self, route: [u8]) -> Bool {
  @legs.last() is some((name, count)) and name.bytes == route and count < longest_leg
}

// Adds a segment to the last leg.
inline fn Part.push(edit self, name: [u8], segment: Segment) {
  @segments.push(segment)
  @names.push(name)
  @hashes.push(names.hash(name))
  @legs[@legs.size - 1].1 += 1
}

fn Part.reserve(edit self, more: Size) {
  @segments.reserve_exact(more)
  @names.reserve(more)
  @hashes.reserve_exact(more)
}

fn Part.append(edit self, take more: Part) {
  @segments.extend(more.segments)
  @names.extend(more.names)
  @hashes.extend(more.hashes)
  @legs.append(take more.legs)
}

// Returns none if a name is repeated.
fn Roads.of(take rows: Part, are_names_bare: Bool) -> Roads? {
  require rows.legs.sum(leg => Int(leg.1)) == rows.segments.size == rows.names.size()

  // The segments keep their notes and names, and each leg its size and its route's name.
  claim if result is some(roads) {
    roads.segments == rows.segments
      and roads.names == rows.names
      and roads.routes.all_distinct(name => name)
      and roads.legs.size == rows.legs.size
      and every i, leg in roads.legs {
        (roads.routes[leg.route], leg.to - leg.from) == rows.legs[i]
      }
  }

  var routes = Map<Text, Size>(), legs = List<Leg>()
  for done, (name, count) in rows.legs {
    invariant are_end_to_end(legs, rows.legs[..done].sum(leg => Int(leg.1)))
    invariant every leg in legs {
      leg.to <= (legs.last()?.to else 0) and leg.route < routes.size
    }

    invariant every i, entry in routes.entry_list() { entry.value == i }
    invariant legs.size == done and every i, leg in legs {
      routes.entry_list()[leg.route].key == rows.legs[i].0 and leg.to - leg.from == rows.legs[i].1
    }

    from = legs.last()?.to else 0
    legs.push(Leg { route: routes.get_or_insert(name, routes.size), from, to: from + count })
  }

  Part { segments, names, hashes, .. } = take rows
  index = try Index.of(names, hashes)
  Roads { segments, names, routes: routes.keys(), legs, are_names_bare, index }
}

// It's spelled in any way that a Bool is, but a bad one gets the advice that README.md gives.
data YesOrNo { is_yes: Bool }

YesOrNo is Shown {
  fn text(self) -> Text {
    if @is_yes { "yes" } else { "no" }
  }
}

YesOrNo is FromText {
  misfit = "must be yes or no"

  fn read(text: Str) -> YesOrNo? { YesOrNo { is_yes: try text.to_bool() } }
}

data WrittenRow {
  segment: Name,
  route: Name,
  feet: Feet,
  lanes: Lanes,
  traffic: Traffic,
  shade: Percent,
  bridge: YesOrNo,
  stream: YesOrNo,
}

WrittenRow is csv.Csv

pub type SegmentsError = empty | repeated(name: Text, line: Int)

pub SegmentsError is Shown {
  fn text(self) -> LogLine {
    match self {
      :empty => "there are no segments"
      :repeated(name, line) => "segment {name} is listed again, on line {line}"
    }
  }
}

pub fn read(text: Str) -> Roads {
  var seen = Set<Text>(), part = Part {}
  records.for_each(text, (row: WrittenRow, line: Int) => {
    (name, route) = (trimmed(row.segment), trimmed(row.route))
    if seen.has(name) { fail SegmentsError.repeated(name, line) }
    seen.add(name)

    if not part.can_go_on(route) { part.legs.push((route, 0)) }
    part.push(name, Segment {
      traffic: row.traffic,
      feet: u32(row.feet),
      lanes: u8(row.lanes),
      shade: u8(row.shade),
      is_bridge: row.bridge.is_yes,
      is_streamside: row.stream.is_yes,
    })
  })

  if seen.is_empty() { fail SegmentsError.empty }
  Roads.of(part, seen.all(name => is_bare(name))) else panic("no name is repeated")
}

const header = "segment,route,feet,lanes,traffic,shade,bridge,stream"

// A quicker `read`, which works on all cores. It returns none unless the columns are in the usual
// order, and the file is valid and has no quotes or padding.
pub fn scan(input: Source, piece_bytes: Size = 1 << 16) -> Roads? {
  start = try input.after_header(header)
  pieces = input.size() / piece_bytes + 1
  rows = try input.scan_lines(start, piece_bytes, Part {}, scan_rows, (edit all, take part) => {
    // Judging by the first piece, this is all the room that they'll need.
    if all.segments.is_empty() { all.reserve(part.segments.size * pieces) }
    all.append(part)
  })

  if rows.segments.is_empty() { none } else { Roads.of(rows, true) }
}

simd fn scan_rows(lines: [u8]) -> Part? {
  var row = Cells.new(lines), part = Part {}
  part.reserve(lines.count(byte => byte == '\n') + 1)
  while not row.is_at_end() {
    name = try row.next()
    route = try row.next()
    feet = try Feet.of(try row.number())
    lanes = try Lanes.of(try row.number())
    traffic = try Traffic.of(try row.number())
    shade = try Percent.of(try row.number())
    is_bridge = try yes_or_no(try row.next())
    is_streamside = try yes_or_no(row.last())

    if not is_bare_name(name) { return none }
    if not part.can_go_on(route) {
      if not is_bare_name(route) { return none }
      part.legs.push((try route.utf8(), 0))
    }

    part.push(name, Segment {
      traffic,
      feet: u32(feet),
      lanes: u8(lanes),
      shade: u8(shade),
      is_bridge,
      is_streamside,
    })
  }

  part
}

const ordinary = ascii_set_where(c => c is ' '..='~' and c != '"' and c != ',')

inline fn is_bare_name(name: [u8]) -> Bool {
  if name.size > 0 and name.skip(0, ordinary) == name.size {
    return name[0] != ' ' and name[name.size - 1] != ' '
  }

  name.utf8() is some(text) and is_bare(text) and is_name(text)
}

inline fn yes_or_no(cell: [u8]) -> Bool? {
  if cell == "no".bytes { false } else if cell == "yes".bytes { true } else { none }
}
