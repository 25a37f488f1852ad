const limits =
  `"salt_cutoff": 15.5, "streamside_limit": 150, "sand_rate": 500, "salt_per_gallon": 2.29`

fn file_with(rows: [Str]) -> Text { "\{{limits}, \"chart\": [{rows.join(", ")}]}" }

const warm_snow = `{"weather": "snow", "from": 32, "treatment": "plow"}`
const cool_snow = `{"weather": "snow", "from": -0.5, "treatment": "salt", "rate": 200}`
const cold_snow = `{"weather": "snow", "treatment": "sand", "rate": 600}`
const dry = `{"weather": "dry", "treatment": "none"}`

test "a chart is read in order, even if its weathers are mixed" {
  expect read(file_with([warm_snow, dry, cool_snow, cold_snow])) == County {
    salt_cutoff: 155,
    streamside_limit: 150,
    sand_rate: 500,
    brine_strength: 229,
    spreader_step: 1,
    brine_step: 1,
    weathers: ["snow", "dry"],
    chart: [
      Band { weather: 0, from: 320, treatment: :plow, rate: 0 },
      Band { weather: 1, from: any_temperature, treatment: :idle, rate: 0 },
      Band { weather: 0, from: -5, treatment: :salt, rate: 200 },
      Band { weather: 0, from: any_temperature, treatment: :sand, rate: 600 },
    ],
  }
}

test "a chart needs exactly one answer for each temperature" {
  expect read(file_with([])) fails ChartError.empty
  expect read(file_with([dry, warm_snow, cool_snow])) fails ChartError.has_gap("snow")
  expect read(file_with([cool_snow, warm_snow, cold_snow])) fails ChartError.never_used(2)
  expect read(file_with([warm_snow, warm_snow, cold_snow])) fails ChartError.never_used(2)
  expect read(file_with([dry, cold_snow, dry])) fails ChartError.never_used(3)
}

test "a row has a rate only if it spreads something" {
  expect read(file_with([`{"weather": "snow", "treatment": "brine"}`])) fails ChartError.needs_rate(
    1
  )
  expect read(file_with([
    `{"weather": "snow", "treatment": "plow", "rate": 5}`,
  ])) fails ChartError.takes_no_rate(1)
}

test "a misspelled name or a number out of range is refused" {
  (right, wrong) = each(
    ("from", "form"),
    ("15.5", "150.1"),
    ("15.5", "15.55"),
    ("150", "-1"),
    ("500", "0"),
    ("200", "10001"),
    ("2.29", "0"),
  )

  expect read(file_with([cool_snow, cold_snow]).replace(right, wrong)) fails json.Error { .. }
}

fn with_steps(steps: Str, file: Str) -> Text { file.replace(`"chart"`, "{steps}, \"chart\"") }

const frost = `{"weather": "frost", "treatment": "brine", "rate": 42}`

// These are `sand_rate`, and then the rates for plowing, salt, sand and brine.
fn rates_with(steps: Str) -> List<Int> {
  county = read(with_steps(steps, file_with([warm_snow, cool_snow, cold_snow, frost])))
  [Int(county.sand_rate)] + county.chart.map(band => Int(band.rate))
}

test rates_with {
  `"spreader_step": 1, "brine_step": 1`       => [500, 0, 200, 600, 42]
  `"spreader_step": 25, "brine_step": 7`      => [500, 0, 200, 600, 42]
  `"spreader_step": 199`                      => [597, 0, 398, 796, 42]
  `"brine_step": 41`                          => [500, 0, 200, 600, 82]
  `"spreader_step": 1000, "brine_step": 1000` => [1000, 0, 1000, 1000, 1000]
}

test "a step that's out of range or not whole is refused by name" {
  name = each("spreader_step", "brine_step")
  step = each("0", "-25", "1001", "12.5", "0.5", "99999999999999999999", `"25"`, "null")
  _ = read(with_steps("\"{name}\": {step}", file_with([dry]))) catch e {
    expect "{e}".contains(name)
    return
  }

  panic("it was accepted")
}

test "a step may take a rate to 10,000, but not past it" {
  (name, rate) = each(
    ("spreader_step", "500"),
    ("spreader_step", "200"),
    ("spreader_step", "600"),
    ("brine_step", "42"),
  )

  file = file_with([cool_snow, cold_snow, frost]).replace(": {rate}", ": 9991")
  county = read(with_steps("\"{name}\": 1000", file))
  expect county.sand_rate == 10_000 or county.chart.any(band => band.rate == 10_000)
  expect read(with_steps("\"{name}\": 999", file)) fails ChartError.step_too_large(
    name,
    9991,
    10_989,
  )
}
