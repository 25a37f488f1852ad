test "output is printed in whole blocks, and none is lost" (sizes: List<u8>) {
  pieces = sizes.first_items(4)
    .map(size => Pen { bytes: List.filled(1000 * Int(size), size), at: 999 * Int(size) })
  var held = List<u8>(), printed = List<u8>()
  print_batch(pieces, edit held, bytes => {
    expect bytes.size % block_bytes == 0
    printed.extend(bytes)
  })

  expect printed + held == pieces.flat_map(piece => piece.written().list())
}
