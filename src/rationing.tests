import ./samples { road, roads_of, sample_county }

// With so few kinds of road, most segments are tied with another.
type Kind = lane | street | bridge

// A usage is up to 3 lb of salt and 3 gal of brine, in eighths.
data Row { kind: Kind, is_north: Bool, salt: u8, brine: u8 }

fn Row.usage(self) -> SegmentUsage {
  SegmentUsage { salt: 660 * Int(@salt % 25), brine: 660 * Int(@brine % 25) }
}

fn pounds_for(rows: [Row]) -> Int {
  [false, true].sum(is_north => {
    usages = rows.filter(row => row.is_north == is_north).map(row => row.usage())
    gallons = usages.sum(usage => Int(usage.brine)).ceil_div(5280)
    usages.sum(usage => Int(usage.salt)).ceil_div(5280) + (gallons * 229).ceil_div(100)
  })
}

test "segments are cut back one at a time, in order" (first: Row, more: List<Row>, stock: u16) {
  var rows = more + [first]
  roads = roads_of(List.filled_by(rows.size, s => {
    kind = rows[s].kind
    notes = Segment {
      ..road,
      traffic: if kind is :lane { 20 } else { 500 },
      is_bridge: kind is :bridge,
    }

    ("s{s}", Text(if rows[s].is_north { "North" } else { "South" }), notes)
  }))

  in_stock = stock % (pounds_for(rows) + 2)
  (wanted, line) = ration(sample_county(), roads, rows.map(row => row.usage()), in_stock)
  expect wanted == pounds_for(rows)

  for kind in Kind.all {
    for s in reverse 0..rows.size {
      if rows[s].kind != kind { continue }
      expect is_cut_back(roads.segments, line, s) == (pounds_for(rows) > in_stock)
      rows[s] = Row { ..rows[s], salt: 0, brine: 0 }
    }
  }
}
