import ./county { Band, Treatment, Weather, any_temperature }
import ./forecast { SkyLanes, width }
import ./menu { Menu }
import ./samples { road, sample_county }
import ./schedule { Block }
import ./segments { Segment }
import ./units { Rate }
import ./usage { SegmentUsage }

// Each pass is an hour with a weather of its own.
fn load_for(feet: u32, lanes: u8, passes: [(Treatment, Rate)]) -> Load {
  var chart = List<Band>(), skies = List<SkyLanes>()
  for hour, (treatment, rate) in passes {
    chart.push(Band { weather: Weather(hour), from: any_temperature, treatment, rate })
    skies.push(SkyLanes { air: [300; width], weather: [Weather(hour); width] })
  }

  county = County { ..sample_county(), chart }
  segment = Segment { ..road, feet, lanes }
  menu = Menu.of(county)
  block = Block.of(county, menu, [segment], skies)
  rounded_up(county, SegmentUsage.of_runs(segment, menu.items, block.of_lane(0)).widened())
}

test "a load is the rates times the lane-miles" {
  expect load_for(2640, 4, [(:salt, 100), (:brine, 50), (:plow, 0), (:salt, 20), (:sand, 500)])
    == Load { salt: 240, brine: 100, dissolved: 229, sand: 1000 }
  expect load_for(2640, 4, [(:idle, 0), (:plow, 0)]) == Load {}
}

test "a load is rounded up, once for the storm" {
  expect load_for(1, 1, [(:salt, 1), (:salt, 1), (:brine, 1), (:sand, 1)])
    == Load { salt: 1, brine: 1, dissolved: 3, sand: 1 }
  expect load_for(5281, 1, [(:salt, 100)]) == Load { salt: 101 }
}

test "it's rounded in the same way on both sides of 64 bits" {
  used = i128(Int.max_value()) + each(-6000..6000)
  salt = rounded_up(sample_county(), Usage { salt: used }).salt
  expect 0 <= i128(salt) * 5280 - used < 5280
}
