// The county's own rules: its treatment chart, and its limits on salt.
import json { Json }
import ./cells { trimmed }
import ./units { Rate, Reading, Temperature, WrittenDegrees, coldest, max_rate }

pub table Treatment | label: Str | unit: Str? {
  idle              | "none"     | none
  plow              | "plow"     | none
  brine             | "brine"    | "gal"
  salt              | "salt"     | "lb"
  sand              | "sand"     | "lb"
}

Treatment is Json { idle as "none" }

// A position in `County.weathers`.
pub type Weather = i16 where it >= 0

// Hundredths of a pound of salt in a gallon of brine. Water can't dissolve as much as 3 pounds.
pub type BrineStrength = Int where 1 <= it <= 300

// How far a dial moves at a time, in pounds or gallons for each lane-mile.
pub type Step = Int where 1 <= it <= 1000

// A row of the chart, for pavement at `from` or warmer. The first row that fits is used.
pub data Band { weather: Weather, from: Temperature, treatment: Treatment, rate: Rate }

// The `from` of a row that has none.
pub const any_temperature: Temperature = coldest

pub data County {
  salt_cutoff: Reading,
  streamside_limit: Rate,
  sand_rate: Rate,  // For sand that takes the place of salt or brine.
  brine_strength: BrineStrength,
  spreader_step: Step,  // For salt and sand.
  brine_step: Step,
  weathers: List<Text>,
  chart: List<Band>,
}

pub spec fn County.step_for(self, treatment: Treatment) -> Int {
  if treatment is :brine { @brine_step } else { @spreader_step }
}

pub spec fn County.is_on_dial(self, treatment: Treatment, rate: Int) -> Bool {
  rate % @step_for(treatment) == 0
}

pub spec fn County.has_dial_rates(self) -> Bool {
  @is_on_dial(:sand, @sand_rate) and every band in @chart { @is_on_dial(band.treatment, band.rate) }
}

// These two are the highest rates that a dial can be set to beside a stream.
pub fn County.streamside_salt(self) -> Rate {
  Rate(Int(@streamside_limit) / @spreader_step * @spreader_step)
}

pub fn County.streamside_brine(self) -> Rate {
  gallons = Int(@streamside_limit) * 100 / @brine_strength
  Rate(min(gallons / @brine_step * @brine_step, max_rate))
}

pub type ChartError =
  | empty
  | too_many_weathers
  | needs_rate(row: Int)
  | takes_no_rate(row: Int)
  | never_used(row: Int)
  | has_gap(weather: Text)
  | step_too_large(step: Text, rate: Int, raised: Int)

pub ChartError is Shown {
  fn text(self) -> LogLine {
    match self {
      :empty => "the chart has no rows"
      :too_many_weathers => "the chart has more than 32,768 kinds of weather"
      :needs_rate(row) => "chart row {row} needs a rate"
      :takes_no_rate(row) => "chart row {row} spreads nothing, so it can't have a rate"
      :never_used(row) => "chart row {row} can never apply: list a weather's rows warmest first"
      :has_gap(weather) => "the last chart row for {weather} must have no \"from\""
      :step_too_large(step, rate, raised) =>
        "{step} would raise a rate of {rate} to {raised}, and the most is {max_rate}"
    }
  }
}

type WrittenRate = Rate where it >= 1
type Pounds = Decimal(2)
type WrittenStrength = Pounds where 0.01 <= it <= 3

data WrittenRow is Json {
  weather: Text,
  from: WrittenDegrees?,
  treatment: Treatment,
  rate: WrittenRate?,
}

data WrittenCounty is Json {
  salt_cutoff: WrittenDegrees,
  streamside_limit: Rate,
  sand_rate: WrittenRate,
  salt_per_gallon: WrittenStrength,
  spreader_step: Step = 1,
  brine_step: Step = 1,
  chart: List<WrittenRow>,
}

// Reads a county's file. A chart is refused unless it has one answer for every temperature in each
// weather that it names. The rates that it returns are those to set on the dials.
pub fn read(source: [u8]) -> County {
  claim if succeeds { result.has_dial_rates() }

  written = json.decode_strict<WrittenCounty>(source)
  if written.chart.is_empty() { fail ChartError.empty }

  var latest = Map<Text, Band>(), chart = List<Band>()
  for index, row in written.chart {
    from = if row.from is some(degrees) { Temperature(degrees.units) } else { any_temperature }
    name = trimmed(row.weather)
    weather = if latest.get(name) is some(above) {
      if from >= above.from { fail ChartError.never_used(index + 1) }
      above.weather
    } else {
      Weather.of(latest.size) else fail ChartError.too_many_weathers
    }

    band = Band { weather, from, treatment: row.treatment, rate: rate_of(row, index + 1) }
    latest[name] = band
    chart.push(band)
  }

  for weather, last in latest {
    if last.from != any_temperature { fail ChartError.has_gap(weather) }
  }

  on_dials(County {
    salt_cutoff: Reading(written.salt_cutoff.units),
    streamside_limit: written.streamside_limit,
    sand_rate: written.sand_rate,
    brine_strength: written.salt_per_gallon.units,
    spreader_step: written.spreader_step,
    brine_step: written.brine_step,
    weathers: latest.keys(),
    chart,
  })
}

// Raises each rate that's between two steps of its dial to the next.
fn on_dials(county: County) -> County {
  claim succeeds
    == (can_raise(county, :sand, county.sand_rate)
      and every band in county.chart { can_raise(county, band.treatment, band.rate) })
  claim if succeeds {
    result.has_dial_rates()
      and identical(result, County { ..county, sand_rate: result.sand_rate, chart: result.chart })
  }

  // No rate goes down, or up by as much as a step.
  claim if succeeds {
    0 <= result.sand_rate - county.sand_rate < county.spreader_step
      and result.chart.size == county.chart.size
      and every row, band in county.chart {
        raised = result.chart[row]
        0 <= raised.rate - band.rate < county.step_for(band.treatment)
          and raised == Band { ..band, rate: raised.rate }
      }
  }

  County {
    ..county,
    sand_rate: dial_up(county, :sand, county.sand_rate),
    chart: county.chart.map(band => Band {
      ..band,
      rate: dial_up(county, band.treatment, band.rate),
    }),
  }
}

// Whether the dial has a step from `rate` to `max_rate`.
spec fn can_raise(county: County, treatment: Treatment, rate: Int) -> Bool {
  rate <= max_rate - max_rate % county.step_for(treatment)
}

fn dial_up(county: County, treatment: Treatment, rate: Rate) -> Rate {
  claim succeeds == can_raise(county, treatment, rate)
  claim if succeeds {
    county.is_on_dial(treatment, result) and 0 <= result - rate < county.step_for(treatment)
  }

  (name, step) = if treatment is :brine {
    ("brine_step", county.brine_step)
  } else {
    ("spreader_step", county.spreader_step)
  }

  raised = Int(rate).round_up(step)
  Rate.of(raised) else fail ChartError.step_too_large(name, rate, raised)
}

fn rate_of(row: WrittenRow, number: Int) -> Rate {
  if row.treatment.unit is not none { return row.rate else fail ChartError.needs_rate(number) }
  if row.rate is not none { fail ChartError.takes_no_rate(number) }
  0
}
