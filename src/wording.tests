test clock {
  0  => "00:00"
  23 => "23:00"
  24 => "00:00+1"
  49 => "01:00+2"
}

fn amounts_text(load: Load) -> Text {
  var out = Pen {}
  out.make_room(1000)
  amounts(edit out, load)
  out.written().utf8_lossy()
}

test amounts_text {
  Load {}                                => "nothing"
  Load { brine: 5, dissolved: 12 }       => "5 gal brine"
  Load { salt: 1200, brine: 5, sand: 7 } => "1,200 lb salt, 5 gal brine, 7 lb sand"
}
