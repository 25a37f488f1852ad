// Why each lane of each block has the row with its own segment's name.
part of sorted

// Whether each of a block's segments has a row with its lane of `sky`, `elapsed` hours into the
// storm.
spec fn is_from(
  contents: [u8],
  sky: SkyLanes,
  block: Int,
  elapsed: Int,
  names: Names,
  format: Format,
) -> Bool {
  every k in 0..min(width, names.size() - block * width) {
    name = names.at(block * width + k)
    has_row(contents, name, format.first_hour + elapsed, sky.at(k), format.weathers.names)
  }
}

// The same for every hour of the blocks from number `first` on.
spec fn are_from(
  contents: [u8],
  blocks: [Block],
  first: Int,
  names: Names,
  format: Format,
) -> Bool {
  every i, block in blocks {
    block.skies.size == format.hours() and every elapsed, sky in block.skies {
      is_from(contents, sky, first + i, elapsed, names, format)
    }
  }
}

// The same for the first `hours_read` hours of a tile.
spec fn is_tile_from(
  contents: [u8],
  skies: [SkyLanes],
  first: Int,
  blocks: Int,
  hours_read: Int,
  names: Names,
  format: Format,
) -> Bool {
  every i in 0..blocks {
    every elapsed in 0..hours_read {
      skies.get(i * format.hours() + elapsed) is some(sky)
        and is_from(contents, sky, first + i, elapsed, names, format)
    }
  }
}

spec fn are_between_lines(contents: [u8], cursors: [Cursor]) -> Bool {
  every cursor in cursors { is_between_lines(contents, cursor.span.to) }
}

spec fn are_labels_from(labels: [Labels], first: Int, names: Names) -> Bool {
  every i, block in labels { block.are_of(first + i, names) }
}

proof fn lines_in_tile(labels: [Labels], first: Int, names: Names) {
  require are_labels_from(labels, first, names)
  claim every i, block in labels {
    i * width + block.count <= labels.sum(each => Int(each.count))
  }
}

proof fn lanes_are_in_file(
  contents: [u8],
  at: Int,
  count: Int,
  text: Lines,
  first_line: Int,
  stride: Int,
  labels: Labels,
  block: Int,
  elapsed: Int,
  sky: SkyLanes,
  names: Names,
  format: Format,
) {
  require text.are_from(contents, at, count),
    is_between_lines(contents, at),
    labels.are_of(block, names)
  require every k in 0..labels.count { 0 <= first_line + k * stride < count }
  require format.has_read(text, first_line, stride, names, labels, elapsed, sky)
  claim is_from(contents, sky, block, elapsed, names, format)

  (hour, weathers) = (format.first_hour + elapsed, format.weathers.names)
  prove every k in 0..labels.count {
    has_row(contents, names.at(block * width + k), hour, sky.at(k), weathers)
  } by {
    name = names.at(block * width + k)
    lines.row_is_in_file(
      text,
      contents,
      at,
      count,
      first_line + k * stride,
      name,
      hour,
      sky.at(k),
      weathers,
    )
  }
}

proof fn hours_are_in_file(
  contents: [u8],
  at: Int,
  text: Lines,
  labels: Labels,
  block: Int,
  skies: [SkyLanes],
  names: Names,
  format: Format,
) {
  spec count = labels.count * skies.size

  require text.are_from(contents, at, count),
    is_between_lines(contents, at),
    labels.are_of(block, names)
  require every elapsed, sky in skies {
    format.has_read(text, elapsed, skies.size, names, labels, elapsed, sky)
  }

  claim every elapsed, sky in skies { is_from(contents, sky, block, elapsed, names, format) } by {
    lanes_are_in_file(
      contents, at, count, text, elapsed, skies.size, labels, block, elapsed, sky, names, format,
    )
  }
}

proof fn hour_is_in_file(
  contents: [u8],
  at: Int,
  count: Int,
  text: Lines,
  labels: [Labels],
  first: Int,
  elapsed: Int,
  before: [SkyLanes],
  skies: [SkyLanes],
  names: Names,
  format: Format,
) {
  spec hours = format.hours()

  require text.are_from(contents, at, count), is_between_lines(contents, at), 0 <= elapsed < hours
  require are_labels_from(labels, first, names),
    every i, block in labels { i * width + block.count <= count }
  require before.size == skies.size,
    every i, sky in skies { i % hours == elapsed or sky == before[i] }
  require is_tile_from(contents, before, first, labels.size, elapsed, names, format)
  require every i, block in labels {
    skies.get(i * hours + elapsed) is some(sky)
      and format.has_read(text, i * width, 1, names, block, elapsed, sky)
  }

  claim is_tile_from(contents, skies, first, labels.size, elapsed + 1, names, format)

  prove every i, block in labels {
    is_from(contents, skies[i * hours + elapsed], first + i, elapsed, names, format)
  } by {
    sky = skies[i * hours + elapsed]
    lanes_are_in_file(
      contents,
      at,
      count,
      text,
      i * width,
      1,
      block,
      first + i,
      elapsed,
      sky,
      names,
      format,
    )
  }
}
