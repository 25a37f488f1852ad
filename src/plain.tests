// These answers were worked out by hand, since the plain version is what says that the rest is
// right.
import ./choice { Reason }
import ./county { Treatment, Weather }
import ./samples { dry, frost, road, sample_county, snow }
import ./units { Percent, Reading }

fn estimates(segment: Segment, airs: [Reading], sun: Percent = 0) -> List<Int> {
  skies = airs.map(air => Sky { air, sun, weather: dry })
  choose(sample_county(), segment, skies).map(choice => Int(choice.pavement))
}

test "sun and traffic warm the pavement, and shade keeps the sun off" {
  expect estimates(road, [200]) == [200]
  expect estimates(road, [200], sun: 100) == [300]
  expect estimates(Segment { ..road, shade: 75 }, [200], sun: 80) == [220]
  expect estimates(Segment { ..road, traffic: 7999 }, [200]) == [207]
  expect estimates(Segment { ..road, traffic: 90_000 }, [200]) == [220]
}

test "a bridge is colder than a road, and follows the air sooner" {
  expect estimates(road, [360, 200, 200, 200]) == [360, 280, 240, 220]
  expect estimates(Segment { ..road, is_bridge: true }, [360, 200, 200, 200])
    == [340, 220, 190, 182]
}

test "an estimate settles exactly, from either side" {
  expect estimates(road, [-3, 0, 0]) == [-3, -1, 0]
  expect estimates(road, [3, 0, 0]) == [3, 1, 0]
}

// `limit` is the streamside limit, if the segment is beside a stream.
fn advice(weather: Weather, estimate: Temperature, limit: Rate?) -> (Treatment, Int, Reason) {
  county = County { ..sample_county(), streamside_limit: limit else 0 }
  segment = Segment { ..road, is_streamside: limit is not none }
  choice = treat(county, segment, estimate, Sky { air: 0, sun: 0, weather })
  (choice.treatment, Int(choice.rate), choice.reason)
}

test advice {
  snow, 320, none  => (:plow, 0, :chart)
  snow, 319, none  => (:salt, 120, :chart)
  snow, 250, none  => (:salt, 120, :chart)
  snow, 249, none  => (:salt, 200, :chart)
  snow, 150, none  => (:salt, 200, :chart)
  snow, 149, none  => (:sand, 500, :too_cold)
  frost, 149, none => (:sand, 500, :too_cold)
  dry, 149, none   => (:idle, 0, :chart)
  snow, 250, 120   => (:salt, 120, :chart)
  snow, 249, 120   => (:salt, 120, :streamside)
  snow, 149, 120   => (:sand, 500, :too_cold)
  snow, 249, 0     => (:sand, 500, :streamside)
  frost, 300, 138  => (:brine, 60, :chart)
  frost, 300, 137  => (:brine, 59, :streamside)
  frost, 300, 2    => (:sand, 500, :streamside)
}

// The chart has 200 lb of salt for this snow, and 60 gal of brine for frost.
fn streamside_advice(weather: Weather, streamside_limit: Rate) -> (Treatment, Int, Reason) {
  county = County { ..sample_county(), streamside_limit, spreader_step: 20, brine_step: 15 }
  segment = Segment { ..road, is_streamside: true }
  choice = treat(county, segment, 200, Sky { air: 0, sun: 0, weather })
  (choice.treatment, Int(choice.rate), choice.reason)
}

test streamside_advice {
  snow, 219  => (:salt, 200, :chart)
  snow, 200  => (:salt, 200, :chart)
  snow, 199  => (:salt, 180, :streamside)
  snow, 20   => (:salt, 20, :streamside)
  snow, 19   => (:sand, 500, :streamside)
  frost, 138 => (:brine, 60, :chart)
  frost, 137 => (:brine, 45, :streamside)
  frost, 35  => (:brine, 15, :streamside)
  frost, 34  => (:sand, 500, :streamside)
}
