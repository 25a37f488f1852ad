import ./samples

test clock {
  0  => "00:00"
  23 => "23:00"
  24 => "00:00+1"
  49 => "01:00+2"
}

test amounts {
  Load {}                                => "nothing"
  Load { brine: 5, dissolved: 12 }       => "5 gal brine"
  Load { salt: 1200, brine: 5, sand: 7 } => "1,200 lb salt, 5 gal brine, 7 lb sand"
}

test "a line covers the hours with the same treatment, rate and reason" {
  salt = Run { hours: 1, low: 4, high: 4, treatment: :salt, rate: 120, reason: :chart }
  runs: List<Run> = [
    salt,
    Run { ..salt, low: -5, high: -5 },
    Run { ..salt, reason: :streamside },
    Run { ..salt, rate: 90, reason: :streamside },
    Run { ..salt, treatment: :plow, rate: 0 },
  ]

  expect (heading("a", samples.road, Load { salt: 450 }) + run_lines(runs, 22)).lines() == [
    "a (5,280 ft, 1 lane): 450 lb salt",
    "  22:00    00:00+1  -0.5 to 0.4     salt 120 lb",
    "  00:00+1  01:00+1  0.4             salt 120 lb (streamside limit)",
    "  01:00+1  02:00+1  0.4             salt 90 lb (streamside limit)",
    "  02:00+1  03:00+1  0.4             plow",
  ]
}
