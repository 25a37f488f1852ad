// Estimates the pavement's temperature and chooses treatments, for 32 segments at a time.
//
// Every lane is an i16, even for a treatment or a reason. A loop that mixes widths, or holds a
// variant, isn't vectorized.
import ./choice { Choice, Reason }
import ./county { Band, County, Treatment }
import ./forecast { Sky, SkyLanes, width }
import ./plain
import ./segments { Segment }
import ./units { Percent, Rate, Temperature, max_rate }

// Positions in `Treatment.all` and `Reason.all`.
pub type TreatmentCode = i16 where 0 <= it <= 4
pub type ReasonCode = i16 where 0 <= it <= 2

const brine = TreatmentCode(Int(Treatment.brine))
const salt = TreatmentCode(Int(Treatment.salt))
const sand = TreatmentCode(Int(Treatment.sand))
const charted = ReasonCode(Int(Reason.chart))
const too_cold = ReasonCode(Int(Reason.too_cold))
const streamside = ReasonCode(Int(Reason.streamside))

type Warmth = i16 where -20 <= it <= 20
type Quarters = i16 where 0 <= it <= 2

// What stays the same all storm, for a block of segments.
data SiteLanes {
  open_sky: [Percent; width] = [0; width],
  warmth: [Warmth; width] = [0; width],  // Tenths of a degree that traffic adds and a bridge loses.
  // How much of a change in temperature is left after an hour.
  lag: [Quarters; width] = [0; width],
  most_salt: [Rate; width] = [0; width],
  most_brine: [Rate; width] = [0; width],
}

spec fn SiteLanes.describes(self, k: Int, county: County, segment: Segment) -> Bool {
  0 <= k < width
    and @open_sky[k] == 100 - segment.shade
    and @warmth[k] == min(segment.traffic / 1000, 20) - (if segment.is_bridge { 20 } else { 0 })
    and @lag[k] == (if segment.is_bridge { 1 } else { 2 })
    and if segment.is_streamside {
      @most_salt[k] == county.streamside_salt() and @most_brine[k] == county.streamside_brine()
    } else {
      @most_salt[k] == max_rate and @most_brine[k] == max_rate
    }
}

pub data ChoiceLanes {
  pavement: [Temperature; width],
  treatment: [TreatmentCode; width] = [0; width],
  rate: [Rate; width] = [0; width],
  reason: [ReasonCode; width] = [0; width],
}

pub fn ChoiceLanes.at(self, lane: Size) -> Choice {
  require lane < width

  Choice {
    pavement: @pavement[lane],
    treatment: Treatment.all[@treatment[lane]],
    rate: @rate[lane],
    reason: Reason.all[@reason[lane]],
  }
}

fn site_lanes(county: County, block: [Segment]) -> SiteLanes {
  require block.size <= width
  claim every k in 0..block.size { result.describes(k, county, block[k]) }

  (salt_limit, brine_limit) = (county.streamside_salt(), county.streamside_brine())
  var sites = SiteLanes {}
  for lane, segment in block {
    sites.open_sky[lane] = 100 - i16(segment.shade)
    sites.warmth[lane] = Warmth(min(segment.traffic / 1000, 20) - 20 * Int(segment.is_bridge))
    sites.lag[lane] = if segment.is_bridge { 1 } else { 2 }
    sites.most_salt[lane] = if segment.is_streamside { salt_limit } else { max_rate }
    sites.most_brine[lane] = if segment.is_streamside { brine_limit } else { max_rate }
  }

  sites
}

// Whether lane k has the plain version's choice for its segment in this hour.
spec fn is_right(
  county: County,
  segment: Segment,
  skies: [SkyLanes],
  hours: [ChoiceLanes],
  hour: Int,
  k: Int,
) -> Bool {
  require 0 <= hour < hours.size <= skies.size, 0 <= k < width

  sky = skies[hour].at(k)
  before = if hour == 0 { none } else { hours[hour - 1].pavement[k] }
  hours[hour].at(k) == plain.treat(county, segment, plain.pavement(segment, before, sky), sky)
}

proof fn lane_is_plain(
  county: County,
  segment: Segment,
  skies: [SkyLanes],
  hours: [ChoiceLanes],
  k: Int,
) {
  require hours.size == skies.size, 0 <= k < width
  require every h in 0..skies.size { is_right(county, segment, skies, hours, h, k) }
  claim hours.map(lanes => lanes.at(k))
    == plain.hourly(county, segment, skies.map(sky => sky.at(k)))

  plain.only_one_agrees(
    county,
    segment,
    skies.map(sky => sky.at(k)),
    hours.map(lanes => lanes.at(k)),
  )
}

// Looking up the chart and then applying the limits is what the plain version does in one go.
proof fn lane_is_treated(
  county: County,
  segment: Segment,
  sites: SiteLanes,
  sky: Sky,
  wanted: ChoiceLanes,
  allowed: ChoiceLanes,
  k: Int,
) {
  require sites.describes(k, county, segment), allowed.pavement == wanted.pavement
  require is_charted(county.chart, wanted.pavement[k], sky, wanted.treatment[k], wanted.rate[k])
  require is_restricted(county, sites, wanted, allowed, k)
  claim allowed.at(k) == plain.treat(county, segment, wanted.pavement[k], sky)
}

pub simd fn choose_block(county: County, block: [Segment], skies: [SkyLanes]) -> List<ChoiceLanes> {
  require block.size <= width
  claim result.size == skies.size
  claim every h in 0..skies.size {
    every k in 0..block.size { is_right(county, block[k], skies, result, h, k) }
  }

  claim every k, segment in block {
    result.map(lanes => lanes.at(k)) == plain.hourly(county, segment, skies.map(sky => sky.at(k)))
  } by {
    lane_is_plain(county, segment, skies, result, k)
  }

  sites = site_lanes(county, block)
  var hours = List<ChoiceLanes>(), pavement: [Temperature; width] = [0; width]
  hours.reserve(skies.size)
  for hour, sky in skies {
    invariant hours.size == hour and (hour == 0 or hours[hour - 1].pavement == pavement)

    // The prover can find this itself, but it's the heart of the proof: each hour is right because
    // the one before was.
    invariant every h in 0..hour {
      every k in 0..block.size { is_right(county, block[k], skies, hours, h, k) }
    }

    pavement = estimate(sites, pavement, sky, hour == 0)
    wanted = look_up(county.chart, pavement, sky)
    allowed = restrict(county, sites, wanted)
    prove every k, segment in block {
      allowed.at(k) == plain.treat(county, segment, pavement[k], sky.at(k))
    } by {
      lane_is_treated(county, segment, sites, sky.at(k), wanted, allowed, k)
    }

    hours.push(allowed)
  }

  hours
}

inline fn estimate(
  sites: SiteLanes,
  before: [Temperature; width],
  sky: SkyLanes,
  is_first_hour: Bool,
) -> [Temperature; width] {
  var pavement = before
  for k in 0..width {
    settled = sky.air[k] + sky.sun[k] * sites.open_sky[k] / 100 + sites.warmth[k]
    lag = if is_first_hour { 0 } else { sites.lag[k] }
    pavement[k] = settled + (before[k] - settled) * lag / 4
  }

  pavement
}

spec fn is_charted(
  chart: [Band],
  pavement: Temperature,
  sky: Sky,
  treatment: Int,
  rate: Int,
) -> Bool {
  if plain.band_for(chart, pavement, sky) is some(band) {
    treatment == Int(band.treatment) and rate == band.rate
  } else {
    treatment == Int(Treatment.idle) and rate == 0
  }
}

// The chart is read from the bottom up, so that the first row that fits a lane is the last to
// overwrite it.
inline fn look_up(chart: [Band], pavement: [Temperature; width], sky: SkyLanes) -> ChoiceLanes {
  claim result.pavement == pavement
  claim every k in 0..width {
    is_charted(chart, pavement[k], sky.at(k), result.treatment[k], result.rate[k])
  }

  var treatment: [TreatmentCode; width] = [0; width], rate: [Rate; width] = [0; width]
  for band in reverse chart {
    code = TreatmentCode(Int(band.treatment))
    for k in 0..width {
      fits = (sky.weather[k] == band.weather) & (pavement[k] >= band.from)
      treatment[k] = if fits { code } else { treatment[k] }
      rate[k] = if fits { band.rate } else { rate[k] }
    }
  }

  ChoiceLanes { pavement, treatment, rate }
}

spec fn is_restricted(
  county: County,
  sites: SiteLanes,
  wanted: ChoiceLanes,
  allowed: ChoiceLanes,
  k: Int,
) -> Bool {
  require 0 <= k < width

  most = if wanted.treatment[k] == salt { sites.most_salt[k] } else { sites.most_brine[k] }
  has_salt = wanted.treatment[k] == salt or wanted.treatment[k] == brine
  is_sand = allowed.treatment[k] == sand and allowed.rate[k] == county.sand_rate
  is_same = allowed.treatment[k] == wanted.treatment[k]
  if has_salt and wanted.pavement[k] < county.salt_cutoff {
    is_sand and allowed.reason[k] == too_cold
  } else if has_salt and wanted.rate[k] > most {
    allowed.reason[k] == streamside
      and if most == 0 { is_sand } else { is_same and allowed.rate[k] == most }
  } else {
    is_same and allowed.rate[k] == wanted.rate[k] and allowed.reason[k] == charted
  }
}

// Applies the temperature cutoff and the streamside limit, which override the chart.
inline fn restrict(county: County, sites: SiteLanes, wanted: ChoiceLanes) -> ChoiceLanes {
  claim result.pavement == wanted.pavement
  claim every k in 0..width { is_restricted(county, sites, wanted, result, k) }

  var allowed = wanted
  for k in 0..width {
    treatment = wanted.treatment[k]
    most = if treatment == salt { sites.most_salt[k] } else { sites.most_brine[k] }
    has_salt = (treatment == salt) | (treatment == brine)
    is_cold = has_salt & (wanted.pavement[k] < county.salt_cutoff)
    is_over = has_salt & (wanted.rate[k] > most)
    is_barred = is_cold | (is_over & (most == 0))

    allowed.treatment[k] = if is_barred { sand } else { treatment }
    allowed.rate[k] = if is_barred {
      county.sand_rate
    } else if is_over {
      most
    } else {
      wanted.rate[k]
    }

    allowed.reason[k] = if is_cold { too_cold } else if is_over { streamside } else { charted }
  }

  allowed
}
