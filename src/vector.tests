import random
import ./county { Weather, any_temperature }
import ./forecast { Forecast }
import ./plain
import ./samples { road, sample_county }
import ./units { Reading }

fn expect_plain_answers(county: County, segments: [Segment], forecast: Forecast) {
  for number, segment in segments {
    block = number / width
    hours = choose_block(county, segments.chunk_up_to(block, width), forecast.blocks[block])
    expect hours.map(lanes => lanes.at(number % width))
      == plain.choose(county, segment, forecast.of_segment(number))
  }
}

fn random_road(edit rng: random.Rng) -> Segment {
  Segment {
    ..road,
    traffic: rng.below(30_000),
    shade: u8(rng.below(101)),
    is_bridge: rng.below(3) == 0,
    is_streamside: rng.below(2) == 0,
  }
}

// Most temperatures are near the sample county's bands, and a few are as far out as they can be.
fn random_skies(edit rng: random.Rng) -> SkyLanes {
  var sky = SkyLanes {}
  for k in 0..width {
    sky.air[k] = match rng.below(20) {
      0 => -1000
      1 => 1500
      else => Reading(100 + rng.below(250))
    }

    sky.sun[k] = Percent(rng.below(101))
    sky.weather[k] = Weather(rng.below(3))
  }

  sky
}

fn expect_plain_answers_in_a_storm(county: County, seed: u32) {
  var rng = random.new(seed), segments = List<Segment>(), blocks = List<List<SkyLanes>>()
  for _ in 0..rng.below(3 * width + 2) { segments.push(random_road(edit rng)) }

  hours = 1 + rng.below(8)
  for _ in 0..segments.size.ceil_div(width) {
    blocks.push(List.filled_by(hours, _ => random_skies(edit rng)))
  }

  expect_plain_answers(county, segments, Forecast { first_hour: 0, blocks })
}

test "it matches the plain version, in a random storm" (seed: u32, streamside_limit: u8) {
  expect_plain_answers_in_a_storm(County { ..sample_county(), streamside_limit }, seed)
}

test "it matches the plain version, for any county" (county: County, seed: u32) {
  expect_plain_answers_in_a_storm(county, seed)
}

test "it matches the plain version on both sides of every band and limit" {
  streamside_limit: Rate = each(0, 2, 120, 137, 138, max_rate)
  county = County {
    ..sample_county(),
    streamside_limit,
    spreader_step: each(1, 20),
    brine_step: each(1, 15),
  }

  segment = Segment { ..road, is_streamside: each(false, true) }
  edge: Reading = each(150, 250, 320)
  var sky = SkyLanes {}
  for k in 0..9 {
    (sky.air[k], sky.weather[k]) = (Reading(edge + k % 3 - 1), Weather(k / 3))
  }

  expect_plain_answers(county, List.filled(9, segment), Forecast { first_hour: 0, blocks: [[sky]] })
}
