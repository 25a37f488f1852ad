// Reads a given number of lines into a buffer, and finds where each starts.
import masks
import ./forecast { Sky }
import ./source { Source }
import ./spelling { ended, is_row, starts_line }

pub const capacity = 1 << 19

// Vector code reads a little before a line and after it, so the buffer has a margin at each end.
pub const front_margin = 64
pub const buffer_size = front_margin + capacity + 512

// A position in the buffer.
pub type Offset = u32 where front_margin <= it <= front_margin + capacity + 128

// Line i is at `starts[i]..starts[i + 1]`, with its line ending.
pub type Lines {
  pub readonly text: List<u8> where it.size == buffer_size,
  pub readonly starts: List<Offset>,
}

pub fn Lines.new() -> Lines { Lines { text: List.filled(buffer_size, 0), starts: [] } }

// Whether line `number` is such a row, provided that it ends with a newline.
pub spec fn Lines.has_row(
  self,
  number: Int,
  name: [u8],
  hour: Int,
  sky: Sky,
  weathers: [Text],
) -> Bool {
  from = @starts.get(number) else return false
  to = @starts.get(number + 1) else return false
  @text[to - 1] != '\n' or (from < to and is_row(@text[from..to], name, hour, sky, weathers))
}

pub fn Lines.line(self, number: Size) -> [u8] { @text[@starts[number]..@starts[number + 1]] }

// Whether the first `count` lines are whole lines of `contents`, from `at` on.
pub spec fn Lines.are_from(self, contents: [u8], at: Int, count: Int) -> Bool {
  if not 0 < count < @starts.size { return false }
  shift = at - @starts[0]
  0 <= at < contents.size
    and @starts[count] + shift <= ended(contents).size
    and (every i in 1..=count {
      @starts[0] < @starts[i] <= @starts[count] and @text[@starts[i] - 1] == '\n'
    })
    and every p in Int(@starts[0])..Int(@starts[count]) { @text[p] == ended(contents)[p + shift] }
}

// Whether a line starts at `at`, or none is left.
pub spec fn is_between_lines(contents: [u8], at: Int) -> Bool {
  starts_line(contents, at) or at >= contents.size
}

// So a row that's in the buffer is in the file.
pub proof fn row_is_in_file(
  lines: Lines,
  contents: [u8],
  at: Int,
  count: Int,
  number: Int,
  name: [u8],
  hour: Int,
  sky: Sky,
  weathers: [Text],
) {
  require lines.are_from(contents, at, count), is_between_lines(contents, at), 0 <= number < count
  require lines.has_row(number, name, hour, sky, weathers)
  claim spelling.has_row(contents, name, hour, sky, weathers)

  (from, to, shift) = (lines.starts[number], lines.starts[number + 1], at - lines.starts[0])
  prove lines.text[from..to] == ended(contents)[from + shift..to + shift]
}

// Reads `count` lines from `at`, and returns where the next one starts. It returns none if the file
// has fewer, or they don't fit. `guess` is about how many bytes they take.
pub fn Lines.load(edit self, input: Source, at: Size, count: Size, guess: Size) -> Size? {
  claim every contents: List<u8> {
    if succeeds and result is some(next) and input.holds(contents) and count > 0 {
      @are_from(contents, at, count) and is_between_lines(contents, next)
    }
  }

  @starts.grow_to(count + 66, front_margin)

  // Reading and searching are both quicker from the start of a cache line.
  skipped = at % 64
  base = at - skipped
  @starts[0] = Offset(front_margin + skipped)

  var size: Size = 0, found: Size = 0, more = skipped + guess
  while found < count {
    invariant @starts[0] == front_margin + skipped
    invariant are_line_ends(@text, @starts, found, front_margin + skipped, front_margin + size)
    invariant every contents: List<u8> {
      if input.holds(contents) {
        (size == 0 or base + size <= contents.size)
          and every i in skipped..size { @text[front_margin + i] == contents[base + i] }
      }
    }

    wanted = min(more + 64, capacity - size)
    end = front_margin + size
    read = input.read_at(base + size, edit @text[end..end + wanted])
    size += read

    if read == 0 {
      // The last line of a file needn't have an ending.
      if wanted < 2 or size <= skipped or @text[end - 1] == '\n' or found + 1 < count {
        return none
      }

      @text[end..end + 2].copy_from("\r\n")
      @starts[count] = Offset(end + 2)
      return base + size
    }

    @text[front_margin..front_margin + skipped].fill(0)
    found = find_starts(@text, end, end + read, edit @starts[..count + 66], found)
    more = max(count - found, 0) * (size / (found + 1) + 1)
  }

  base + @starts[count] - front_margin
}

// Whether `starts[1..=count]` are in order, and each follows a newline in `text[from..to]`.
spec fn are_line_ends(text: [u8], starts: [Offset], count: Int, from: Int, to: Int) -> Bool {
  count < starts.size
    and (every i in 1..=count { from < starts[i] <= to and text.get(starts[i] - 1) == '\n' })
    and every j in 1..=count {
      every i in 1..j { starts[i] < starts[j] }
    }
}

// Notes a line's start after each newline in `text[from..to]`, until `starts` is nearly full.
// `found` newlines were noted before, and this returns how many have been in all.
simd fn find_starts(text: [u8], from: Size, to: Size, edit starts: [Offset], found: Size) -> Size {
  require text.size == buffer_size, front_margin <= from <= to <= front_margin + capacity
  proved require are_line_ends(text, starts, found, 0, from)
  claim result >= found and are_line_ends(text, starts, result, 0, to)
  claim starts[..=found] == (old starts)[..=found]
  claim every i in found + 1..=result { starts[i] > from }

  var count = found
  spec var scanned = Int(from)
  for at in from..to by 64 {
    invariant count >= found and scanned <= at and are_line_ends(text, starts, count, 0, scanned)

    if count + 65 > starts.size { break }

    // Few blocks have more than two newlines. So two are always noted, to save a branch that can't
    // be predicted, and any that isn't real is written over next time.
    var newlines = masks.bitmask_x64(k => text[at + k] == '\n')
    here = newlines.count_ones()
    proof one_bit_fewer(newlines)
    starts[count + 1] = Offset(at + 1 + masks.first_set_bit(newlines))
    newlines = masks.clear_first_set_bit(newlines)
    starts[count + 2] = Offset(at + 1 + masks.first_set_bit(newlines))
    prove are_line_ends(text, starts, count + min(here, 2), 0, at + 64)
    if here > 2 {
      for extra in 3..here + 1 {
        invariant newlines.count_ones() == here + 2 - extra
        invariant every k in 0..64 {
          if has_bit(newlines, k) { text[at + k] == '\n' }
        }

        invariant are_line_ends(
          text,
          starts,
          count + extra - 1,
          0,
          at + 1 + masks.first_set_bit(newlines),
        )
        invariant every i in found + 1..count + extra { starts[i] > from }

        proof one_bit_fewer(newlines)
        newlines = masks.clear_first_set_bit(newlines)
        prove newlines != 0 and text.get(at + masks.first_set_bit(newlines)) == '\n'
        starts[count + extra] = Offset(at + 1 + masks.first_set_bit(newlines))
      }
    }

    count += here
    spec scanned = at + 64
  }

  // The last block may have run on into what an earlier read left.
  while count > found and starts[count] > to { count -= 1 }

  count
}

proof fn one_bit_fewer(mask: u64) {
  spec rest = masks.clear_first_set_bit(mask)
  claim (mask == 0) == (mask.count_ones() == 0)
  claim mask == 0 or rest.count_ones() == mask.count_ones() - 1
  claim mask == 0 or masks.first_set_bit(rest) > masks.first_set_bit(mask)
}
