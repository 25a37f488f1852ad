// The segments' names, and an index to find a segment by its name.
import parallel

// Neighbors' names usually differ only at the end. So a name is kept as the first `keep` bytes of
// a stem, which is an earlier name in full, and then a tail. If `keep` is 0, it's the whole stem.
data Spelling { stem: u32, keep: u8 = 0, tail: [u8; tail_size] = [0; tail_size] }

const tail_size = 3

pub type Names {
  spellings: List<Spelling> = [],
  stems: List<u8> = [],
  stem_starts: List<Size> = [0],  // This ends with the size of `stems`.
  pub readonly longest: Size = 0,
}
  claim @stem_starts.first() == 0 and @stem_starts.last() == @stems.size
  claim every start in @stem_starts { start <= @stems.size }
  claim every spelling in @spellings { spelling.stem + 1 < @stem_starts.size }

// The name with this number.
pub spec fn Names.at(self, number: Int) -> [u8] {
  spelling = @spellings.get(number) else return []
  (from, to) = (@stem_starts[spelling.stem], @stem_starts[spelling.stem + 1])
  stem = @stems[from..max(from, to)]
  if spelling.keep == 0 { stem } else { stem[..min(spelling.keep, stem.size)] + spelling.tail }
}

pub fn Names.new() -> Names { Names {} }

pub fn Names.size(self) -> Size { @spellings.size }

inline fn Names.stem(self, number: Int) -> [u8] {
  @stems[@stem_starts[number]..@stem_starts[number + 1]]
}

pub inline fn Names.push(edit self, name: [u8]) {
  claim @size() == old @size() + 1 and @at(old @size()) == name
  claim every number in 0..old @size() { @at(number) == (old self).at(number) }

  @longest = max(@longest, name.size)
  if @spellings.last()?.stem is some(stem) and u8.of(name.size - tail_size) is some(keep) {
    if keep > 0 and @stem(stem).starts_with(name[..keep]) {
      tail = name[keep..]
      @spellings.push(Spelling { stem, keep, tail: [tail[0], tail[1], tail[2]] })
      return
    }
  }

  @spellings.push(Spelling { stem: u32(@stem_starts.size - 1) })
  @stems.extend(name)
  @stem_starts.push(@stems.size)
}

pub fn Names.reserve(edit self, more: Size) { @spellings.reserve_exact(more) }

pub fn Names.extend(edit self, more: Names) {
  claim @size() == old @size() + more.size()
  claim every number in 0..old @size() { @at(number) == (old self).at(number) }
  claim every number in 0..more.size() { @at(old @size() + number) == more.at(number) }

  (stems, bytes) = (u32(@stem_starts.size - 1), @stems.size)
  for spelling in more.spellings {
    @spellings.push(Spelling { ..spelling, stem: stems + spelling.stem })
  }

  for start in more.stem_starts[1..] { @stem_starts.push(bytes + start) }
  @stems.extend(more.stems)
  @longest = max(@longest, more.longest)
}

// Writes a name at the start of `out`, and returns its size.
pub inline fn Names.write(self, number: Int, edit out: [u8]) -> Size {
  claim result <= out.size and out[..result] == @at(number) and out[result..] == (old out)[result..]

  spelling = @spellings[number]
  stem = @stem(spelling.stem)
  if spelling.keep == 0 {
    out[..stem.size].copy_from(stem)
    return stem.size
  }

  keep = Int(spelling.keep)
  out[..keep].copy_from(stem[..keep])
  out[keep..keep + tail_size].copy_from(spelling.tail)
  keep + tail_size
}

pub fn Names.text(self, number: Int) -> Text {
  var name = List.filled(@longest, u8(0))
  name.truncate(@write(number, edit name))
  name.into_text() else panic("a name is text")
}

pub inline fn Names.is_named(self, number: Int, name: [u8]) -> Bool {
  claim 0 <= number < @size() and result == (name == @at(number))

  spelling = @spellings[number]
  stem = @stem(spelling.stem)
  if spelling.keep == 0 { return name == stem }
  name.strip_prefix(stem[..spelling.keep]) is some(tail) and tail == spelling.tail[..]
}

// The names are divided by their hashes among several tables, so that cores can fill them at once.
pub type Index { tables: List<Table> }

const table_count = 4

// A hash table, in which 0 is an empty slot. Any other has a name's number plus 1 in its low
// `number_bits`, and part of the name's hash above that, so that few names have to be compared.
type Table { slots: List<u32>, number_bits: Int where 0 <= it <= 32 }

data Repeated {}

// `hashes` has each name's `hash`. Returns none if a name is repeated.
pub fn Index.of(names: Names, hashes: [u32]) -> Index? {
  tables = parallel.filled_by(
    table_count,
    number => Table.of(names, hashes, number),
  ) catch Repeated(_) {
    return none
  }

  Index { tables }
}

pub fn Index.find(self, names: Names, name: [u8]) -> Size? {
  claim if result is some(number) { number < names.size() and names.at(number) == name }

  code = hash(name)
  @tables[code % table_count].probe(code, number => names.is_named(number, name)).1
}

simd fn Table.of(names: Names, hashes: [u32], table_number: Int) -> Table {
  count = hashes.count(code => code % table_count == table_number)
  var table = Table {
    slots: List.filled(count * 3 / 2 + 1, 0),
    number_bits: u32(hashes.size).bit_width(),
  }

  // Picking out a batch first saves a branch that can't be predicted.
  var picked = [0; 256]
  for first in 0..hashes.size by picked.size {
    var size = 0
    for number in first..min(first + picked.size, hashes.size) {
      picked[size] = number
      size += Int(hashes[number] % table_count == table_number)
    }

    for number in picked[..size] {
      (at, found) = table.probe(hashes[number], other => names.text(other) == names.text(number))
      if found is not none { fail Repeated {} }
      table.slots[at] = table.tag(hashes[number]) | u32(number + 1)
    }
  }

  table
}

inline fn Table.tag(self, code: u32) -> u32 { u32.wrap(u64(code / table_count) << @number_bits) }

// Returns the slot where the search ends, and the number that's in it.
inline fn Table.probe(self, code: u32, is_wanted: fn(Size) -> Bool) -> (Size, Size?) {
  var at = Int((u64(code) << 32).mul_high(u64(@slots.size)))
  while @slots[at] != 0 {
    number = Int(@slots[at] ^ @tag(code)) - 1
    if 0 <= number < (1 << @number_bits) - 1 and is_wanted(number) { return (at, number) }
    at = if at + 1 == @slots.size { 0 } else { at + 1 }
  }

  (at, none)
}

pub inline fn hash(name: [u8]) -> u32 {
  var state = u64(name.size), at: Size = 0
  while at + 8 < name.size {
    state = mix(state ^ name.load_le64(at))
    at += 8
  }

  u32.wrap(mix(mix(state ^ name.last_items(8).load_le64_padded())))
}

inline fn mix(bits: u64) -> u64 {
  odd: u64 = 0x9e37_79b9_7f4a_7c15
  (bits *% odd) ^ bits.mul_high(odd)
}
