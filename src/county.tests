const limits =
  `"salt_cutoff": 15.5, "streamside_limit": 150, "sand_rate": 500, "salt_per_gallon": 2.29`

fn file_with(rows: [Str]) -> Text { "\{{limits}, \"chart\": [{rows.join(", ")}]}" }

const warm_snow = `{"weather": "snow", "from": 32, "treatment": "plow"}`
const cool_snow = `{"weather": "snow", "from": -0.5, "treatment": "salt", "rate": 200}`
const cold_snow = `{"weather": "snow", "treatment": "sand", "rate": 600}`
const dry = `{"weather": "dry", "treatment": "none"}`

test "a chart is read in order, even if its weathers are mixed" {
  expect read(file_with([warm_snow, dry, cool_snow, cold_snow])) == County {
    salt_cutoff: 155,
    streamside_limit: 150,
    sand_rate: 500,
    brine_strength: 229,
    spreader_step: 1,
    brine_step: 1,
    weathers: ["snow", "dry"],
    chart: [
      Band { weather: 0, from: 320, treatment: :plow, rate: 0 },
      Band { weather: 1, from: any_temperature, treatment: :idle, rate: 0 },
      Band { weather: 0, from: -5, treatment: :salt, rate: 200 },
      Band { weather: 0, from: any_temperature, treatment: :sand, rate: 600 },
    ],
  }
}

test "a chart needs exactly one answer for each temperature" {
  expect read(file_with([])) fails ChartError.empty
  expect read(file_with([dry, warm_snow, cool_snow])) fails ChartError.has_gap("snow")
  expect read(file_with([cool_snow, warm_snow, cold_snow])) fails ChartError.never_used(2)
  expect read(file_with([warm_snow, warm_snow, cold_snow])) fails ChartError.never_used(2)
  expect read(file_with([dry, cold_snow, dry])) fails ChartError.never_used(3)
}

test "a row has a rate only if it spreads something" {
  expect read(file_with([`{"weather": "snow", "treatment": "brine"}`])) fails ChartError.needs_rate(
    1
  )
  expect read(file_with([
    `{"weather": "snow", "treatment": "plow", "rate": 5}`,
  ])) fails ChartError.takes_no_rate(1)
}

test "a misspelled name or a number out of range is refused" {
  (right, wrong) = each(
    ("from", "form"),
    ("15.5", "150.1"),
    ("15.5", "15.55"),
    ("150", "-1"),
    ("500", "0"),
    ("200", "10001"),
    ("2.29", "0"),
  )

  expect read(file_with([cool_snow, cold_snow]).replace(right, wrong)) fails json.Error { .. }
}
