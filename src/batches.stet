// Formats a long output on all cores, and prints it in order.
import parallel
import ./pen { Pen }

const batch_pieces = 3

// A file takes whole blocks of this size a fifth faster than it takes pieces of any size.
pub const block_bytes = 1 << 16

// Passes `print` the text for `count` items, which are formatted `per_piece` at a time. `format` is
// given a range of them, and a buffer to reuse. The other cores format the next batch of pieces
// while this one prints.
pub inline fn print_in_order<E>(
  count: Size,
  per_piece: Size,
  format: pure fn(Size, Size, take List<u8>) -> Pen,
  print: nonblocking fn([u8]) fails E,
) {
  var ready = List.filled(batch_pieces, Pen {}), next = List.filled(batch_pieces, Pen {})
  var held = List<u8>()
  for first in 0..count by per_piece * batch_pieces {
    _ = parallel.both_complete(
      () => print_batch(ready, edit held, print),
      () => {
        next.parallel_each((k, edit out) => {
          from = first + k * per_piece
          out = format(from, min(from + per_piece, count), out.bytes.take())
        })
      },
    )

    swap(edit ready, edit next)
  }

  print_batch(ready, edit held, print)
  print(held)
}

// Prints what's `held` and then the batch, in whole blocks, and holds what's left over.
fn print_batch<E>(batch: [Pen], edit held: List<u8>, print: nonblocking fn([u8]) fails E) {
  for piece in batch {
    top_up = piece.written().first_items(block_bytes - held.size)
    held.extend(top_up)
    if held.size < block_bytes { continue }

    rest = piece.written()[top_up.size..]
    whole = rest.size - rest.size % block_bytes
    print(held)
    print(rest[..whole])
    held.clear()
    held.extend(rest[whole..])
  }
}
