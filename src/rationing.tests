import ./samples { road }

// With so few kinds of road, most segments are tied with another.
type Kind = lane | street | bridge

test "segments are cut back one at a time, in order" (rows: List<(Kind, u8)>, stock: u16) {
  segments = rows.map(((kind, _)) => {
    Segment { ..road, traffic: if kind is :lane { 20 } else { 500 }, is_bridge: kind is :bridge }
  })

  needs = rows.map(((_, need)) => Size(need % 4))
  in_stock = stock % (needs.sum() + 2)
  line = cutting_line(segments, needs, in_stock)

  var shortfall = needs.sum() - in_stock
  for kind in Kind.all {
    for s in reverse 0..rows.size {
      if rows[s].0 != kind { continue }
      expect is_cut_back(segments, line, s) == (shortfall > 0)
      shortfall -= needs[s]
    }
  }
}
