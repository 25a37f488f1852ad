// Reads a given number of lines into a buffer, and finds where each starts.
import masks
import ./forecast { Sky }
import ./source { Source }
import ./spelling { is_row }

pub const capacity = 1 << 19

// Vector code reads a little before a line and after it, so the buffer has a margin at each end.
pub const front_margin = 64
pub const buffer_size = front_margin + capacity + 512

// A position in the buffer.
pub type Offset = u32 where front_margin <= it <= front_margin + capacity + 128

// Line i is at `starts[i]..starts[i + 1]`, with its line ending.
pub type Lines {
  pub readonly text: List<u8> where it.size == buffer_size,
  pub readonly starts: List<Offset>,
}

pub fn Lines.new() -> Lines { Lines { text: List.filled(buffer_size, 0), starts: [] } }

// Whether line `number` is such a row, provided that it ends with a newline.
pub spec fn Lines.has_row(
  self,
  number: Int,
  name: [u8],
  hour: Int,
  sky: Sky,
  weathers: [Text],
) -> Bool {
  from = @starts.get(number) else return false
  to = @starts.get(number + 1) else return false
  @text[to - 1] != '\n' or (from < to and is_row(@text[from..to], name, hour, sky, weathers))
}

pub fn Lines.line(self, number: Size) -> [u8] { @text[@starts[number]..@starts[number + 1]] }

// Reads `count` lines from `at`, and returns where the next one starts. It returns none if the file
// has fewer, or they don't fit. `guess` is about how many bytes they take.
pub fn Lines.load(edit self, input: Source, at: Size, count: Size, guess: Size) -> Size? {
  @starts.grow_to(count + 66, front_margin)

  // Reading and searching are both quicker from the start of a cache line.
  skipped = at % 64
  base = at - skipped
  @starts[0] = Offset(front_margin + skipped)

  var size: Size = 0, found: Size = 0, more = skipped + guess
  while found < count {
    wanted = min(more + 64, capacity - size)
    end = front_margin + size
    read = input.read_at(base + size, edit @text[end..end + wanted])
    size += read

    if read == 0 {
      // The last line of a file needn't have an ending.
      if wanted < 2 or size <= skipped or @text[end - 1] == '\n' or found + 1 < count {
        return none
      }

      @text[end..end + 2].copy_from("\r\n")
      @starts[count] = Offset(end + 2)
      return base + size
    }

    @text[front_margin..front_margin + skipped].fill(0)
    found = find_starts(@text, end, end + read, edit @starts[..count + 66], found)
    more = max(count - found, 0) * (size / (found + 1) + 1)
  }

  base + @starts[count] - front_margin
}

// Notes a line's start after each newline in `text[from..to]`, until `starts` is nearly full.
// `found` newlines were noted before, and this returns how many have been in all.
simd fn find_starts(text: [u8], from: Size, to: Size, edit starts: [Offset], found: Size) -> Size {
  require text.size == buffer_size, front_margin <= from <= to <= front_margin + capacity

  var count = found
  for at in from..to by 64 {
    if count + 65 > starts.size { break }

    // Few blocks have more than two newlines. So two are always noted, to save a branch that can't
    // be predicted, and any that isn't real is written over next time.
    var newlines = masks.bitmask_x64(k => text[at + k] == '\n')
    here = newlines.count_ones()
    starts[count + 1] = Offset(at + 1 + masks.first_set_bit(newlines))
    newlines = masks.clear_first_set_bit(newlines)
    starts[count + 2] = Offset(at + 1 + masks.first_set_bit(newlines))
    if here > 2 {
      for extra in 3..here + 1 {
        newlines = masks.clear_first_set_bit(newlines)
        starts[count + extra] = Offset(at + 1 + masks.first_set_bit(newlines))
      }
    }

    count += here
  }

  // The last block may have run on into what an earlier read left.
  while count > found and starts[count] > to { count -= 1 }
  count
}
