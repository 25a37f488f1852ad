import ./samples { road, sample_county, snow }
import ./units { Reading }

fn runs_in_snow(airs: [Reading]) -> List<Run> {
  skies = airs.map(air => SkyLanes { air: [air; width], weather: [snow; width] })
  Block.of(sample_county(), [road], skies).of_lane(0).map(run => run.unpack())
}

test "a run covers the hours with the same treatment, rate and reason" {
  expect runs_in_snow([300, 260, 280, 200, -1000]) == [
    Run { hours: 3, low: 280, high: 300, treatment: :salt, rate: 120, reason: :chart },
    Run { hours: 1, low: 240, high: 240, treatment: :salt, rate: 200, reason: :chart },
    Run { hours: 1, low: -380, high: -380, treatment: :sand, rate: 500, reason: :too_cold },
  ]
}

test "a long stretch is kept as several runs" {
  expect runs_in_snow(List.filled(64, Reading(1500))).map(run => Int(run.hours)) == [64]
  expect runs_in_snow(List.filled(129, Reading(1500))).map(run => Int(run.hours)) == [64, 64, 1]
}
