import ./samples { road, sample_county, snow }
import ./units { Reading }

// Each run's hours, low, high and orders.
fn runs_in_snow(airs: [Reading]) -> List<(Int, Int, Int, Orders)> {
  menu = Menu.of(sample_county())
  skies = airs.map(air => SkyLanes { air: [air; width], weather: [snow; width] })
  Block.of(sample_county(), menu, [road], skies)
    .of_lane(0)
    .list()
    .map(run => (Int(run.hours), Int(run.low), Int(run.high), menu.items[run.orders].orders))
}

test "a run covers the hours with the same treatment, rate and reason" {
  expect runs_in_snow([300, 260, 280, 200, -1000]) == [
    (3, 280, 300, Orders { treatment: :salt, rate: 120, reason: :chart }),
    (1, 240, 240, Orders { treatment: :salt, rate: 200, reason: :chart }),
    (1, -380, -380, Orders { treatment: :sand, rate: 500, reason: :too_cold }),
  ]
}

test "a long stretch is kept as several runs" {
  expect runs_in_snow(List.filled(128, Reading(1500))).map(run => run.0) == [128]
  expect runs_in_snow(List.filled(257, Reading(1500))).map(run => run.0) == [128, 128, 1]
}

test "the runs are the plain version's, for any county" (
  county: County,
  segment: Segment,
  hours: List<(Reading, u8)>,
) {
  skies = hours.map(((air, row)) => {
    weather = county.chart.get(row % 8)?.weather else 0
    SkyLanes { air: [air; width], weather: [weather; width] }
  })

  menu = Menu.of(county)
  plain_choices = plain.choose(county, segment, skies.map(sky => sky.at(0)))
  var choices = plain_choices[..]
  for run in Block.of(county, menu, [segment], skies).of_lane(0).list() {
    for choice in choices[..run.hours] {
      Choice { treatment, rate, reason, .. } = choice
      expect menu.items[run.orders].orders == Orders { treatment, rate, reason }
    }

    choices = choices[run.hours..]
  }

  expect choices.is_empty()
}

test "any run can be packed" (run: Run) {
  if run.low <= run.high {
    (bits, excess) = run.pack()
    expect unpack(bits, excess) == run
  }
}

test "a run that needs more than 32 bits doesn't disturb its neighbors" {
  expect runs_in_snow([300, -1000, -1000, 1500, 1500, -1000]).map(run => (run.1, run.2))
    == [(300, 300), (-675, -350), (413, 957), (-22, -22)]
}
