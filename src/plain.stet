// The plain version, which says what the treatment should be, one segment and hour at a time. It's
// for claims and tests to compare the vector code with, so the two must share no helpers.
import ./choice { Choice, is_safe }
import ./county { Band, County }
import ./forecast { Sky }
import ./segments { Segment }
import ./units { Rate, Temperature }

// `before` is the estimate for the hour before, and is none in the forecast's first hour.
pub fn pavement(segment: Segment, before: Temperature?, sky: Sky) -> Temperature {
  sunshine = Int(sky.sun) * (100 - Int(segment.shade)) / 100
  tires = min(segment.traffic / 1000, 20)
  exposure = if segment.is_bridge { 20 } else { 0 }
  settled = Int(sky.air) + sunshine + tires - exposure

  gap = Int(before else return Temperature(settled)) - settled
  Temperature(settled + if segment.is_bridge { gap / 4 } else { gap / 2 })
}

pub fn band_for(chart: [Band], pavement: Temperature, sky: Sky) -> Band? {
  chart.first_where(row => row.weather == sky.weather and pavement >= row.from)
}

pub fn treat(county: County, segment: Segment, pavement: Temperature, sky: Sky) -> Choice {
  claim result.pavement == pavement and is_safe(county, segment, result)
  claim if county.has_dial_rates() { county.is_on_dial(result.treatment, result.rate) }

  band = band_for(county.chart, pavement, sky)
    else return Choice { pavement, treatment: :idle, rate: 0, reason: :chart }
  charted = Choice { pavement, treatment: band.treatment, rate: band.rate, reason: :chart }
  sand = Choice { ..charted, treatment: :sand, rate: county.sand_rate }

  if band.treatment is :idle | :plow | :sand { return charted }
  if pavement < county.salt_cutoff { return Choice { ..sand, reason: :too_cold } }
  if not segment.is_streamside { return charted }

  (limit, step) = if band.treatment is :brine {
    (Int(county.streamside_limit) * 100 / county.brine_strength, county.brine_step)
  } else {
    (Int(county.streamside_limit), county.spreader_step)
  }

  most = limit - limit % step
  if band.rate <= most { return charted }
  if most == 0 { return Choice { ..sand, reason: :streamside } }
  Choice { ..charted, rate: Rate(most), reason: :streamside }
}

// Whether these are the plain version's choices for a segment, in every hour.
pub spec fn agrees(county: County, segment: Segment, skies: [Sky], choices: [Choice]) -> Bool {
  choices.size == skies.size and every hour in 0..skies.size {
    before = if hour == 0 { none } else { choices[hour - 1].pavement }
    choices[hour] == treat(county, segment, pavement(segment, before, skies[hour]), skies[hour])
  }
}

// What `choose` returns, for claims to use.
pub spec fn hourly(county: County, segment: Segment, skies: [Sky]) -> [Choice] {
  claim agrees(county, segment, skies, result)
  claim every choice in result { is_safe(county, segment, choice) }
  claim if county.has_dial_rates() {
    every choice in result { county.is_on_dial(choice.treatment, choice.rate) }
  }

  sky = skies.last() else return []
  before = hourly(county, segment, skies[..skies.size - 1])
  before + [treat(county, segment, pavement(segment, before.last()?.pavement, sky), sky)]
}

pub proof fn only_one_agrees(county: County, segment: Segment, skies: [Sky], choices: [Choice]) {
  require agrees(county, segment, skies, choices)
  claim choices == hourly(county, segment, skies)

  prove every hour in 0..skies.size { choices[hour] == hourly(county, segment, skies)[hour] }
}

pub fn choose(county: County, segment: Segment, skies: [Sky]) -> List<Choice> {
  claim agrees(county, segment, skies, result)
  claim result == hourly(county, segment, skies)

  var choices = List<Choice>()
  for sky in skies {
    estimate = pavement(segment, choices.last()?.pavement, sky)
    choices.push(treat(county, segment, estimate, sky))
  }

  choices
}
