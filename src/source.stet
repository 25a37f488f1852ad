// An input file that several cores can read at once, a piece at a time.
import cores
import io

// A pipe can only be read once and in order, so it's held in memory.
pub type Source = file(io.File, Size, Path) | text(Text)

pub fn open(path: Path) -> Source {
  if io.stat(path)?.kind is not some(:file) { return :text(io.read_text(path)) }

  file = io.open(path)
  size = file.size()
  :file(file, size, path)
}

// Whether every read so far has agreed with `contents`.
pub spec fn Source.holds(self, contents: [u8]) -> Bool {
  match self {
    :file(file, _, _) => io.holds(file.name, contents)
    :text(text) => text.bytes == contents
  }
}

pub spec fn Source.is_like(self, other: Source) -> Bool {
  self is :file(a, _, _) and other is :file(b, _, _) and a.name == b.name
}

// Cores that share an open file slow each other's reads, so this opens it again for one of them.
// It returns none if there's no need, or if the path no longer leads to this file.
pub fn Source.reopened(self) -> Source? {
  claim if succeeds and result is some(again) { again.is_like(self) }

  :file(file, size, path) = self else return none
  again = io.open(path) catch io.Error { reason: :missing, .. } { return none }
  is_same = again.name == file.name and again.stat().is_same_file(file.stat())
  if is_same { :file(again, size, path) } else { none }
}

pub fn Source.size(self) -> Size {
  match self {
    :file(_, size, _) => size
    :text(text) => text.size
  }
}

// Returns the number of bytes read, which is less than `into.size` only at the end.
pub fn Source.read_at(self, at: Size, edit into: [u8]) -> Size {
  claim if succeeds { result <= into.size }
  claim every contents: List<u8> {
    if succeeds and @holds(contents) {
      result == min(into.size, max(contents.size - at, 0))
        and every i in 0..result { into[i] == contents[at + i] }
    }
  }

  match self {
    :file(file, _, _) => file.read_at(at, edit into)
    :text(text) => {
      bytes = text.bytes[min(at, text.size)..].first_items(into.size)
      into[..bytes.size].copy_from(bytes)
      bytes.size
    }
  }
}

// Returns none if `scan` does, or if the file changed while it was being scanned.
pub fn Source.scan<T: Owned, E>(self, scan: fn() -> T? fails E | io.Error) -> T? {
  :file(file, _, _) = self else return scan()
  file.fail_if_changed(() => scan()) catch io.Error { reason: :changed, .. } { none }
}

pub fn Source.whole_text(take self) -> Text {
  match take self {
    :file(_, _, path) => io.read_text(path)
    :text(text) => text
  }
}

// Returns where the rows start, if the first line is exactly `header`.
pub fn Source.after_header(self, header: Str) -> Size? {
  var first = List.filled(header.size + 5, u8(0))
  first.truncate(@read_at(0, edit first))

  rest = try (first.strip_prefix("\u{feff}") else first[..]).strip_prefix(header)
  first.size - (try (rest.strip_prefix("\n") else rest.strip_prefix("\r\n"))).size
}

data Unusual {}

// Calls `scan` with the lines from `start` on, about `piece_bytes` at a time and on all cores, and
// adds its results to `total` in order. If it returns none, this stops early and returns none too.
pub fn Source.scan_lines<R: Copy + Owned, S: Owned>(
  self,
  start: Size,
  piece_bytes: Size,
  take total: S,
  scan: concurrent fn([u8]) -> R?,
  add: concurrent fn(edit S, take R),
) -> S? {
  require start > 0, piece_bytes > 0

  count = max(@size() - start, 0).ceil_div(piece_bytes)
  cores.fold(
    List.filled_by(count, k => start + k * piece_bytes),
    :in_order,
    total,
    from => @with_lines(from, from + piece_bytes, lines => scan(lines)) else fail Unusual {},
    (edit sum, take piece) => add(edit sum, piece),
  ) catch Unusual(_) {
    return none
  }
}

// Calls `f` with the whole lines that start in `from..to`.
fn Source.with_lines<R: Owned, E>(self, from: Size, to: Size, f: fn([u8]) -> R fails E) -> R {
  require 0 < from < to

  // A line starts after a newline, so this begins a byte early.
  var bytes = List<u8>(), size: Size = 0, end: Int? = none
  while end is none {
    bytes.grow_by(max(min(to, @size()) - from, bytes.size) + 256, 0)
    size += @read_at(from - 1 + size, edit bytes[size..])
    if not bytes[..min(to - from, size)].has('\n') { return f([]) }

    end = bytes[min(to - from, size)..size].find('\n').map(at => to - from + at + 1)
    if size < bytes.size { break }
  }

  last = end else size
  f(bytes[min(bytes[..last].find_or_end('\n') + 1, last)..last])
}
