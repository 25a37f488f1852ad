// Generated storms, and the files that describe them.
import random
import ./county { County, Weather }
import ./forecast { Sky }
import ./units { Degrees, Percent, Reading }

// A row of the segments file, with its forecast.
pub data Road {
  name: Text,
  route: Text,
  feet: Int,
  lanes: Int,
  traffic: Int,
  shade: Percent,
  is_bridge: Bool,
  is_streamside: Bool,
  skies: List<Sky>,
}

pub data Storm { county: County, first_hour: Int, roads: List<Road> }

pub type Layout = by_segment | by_hour | shuffled

// Some weathers end like others, and one has a long name.
const county_file = """
  \{ "salt_cutoff": 15, "streamside_limit": 150, "sand_rate": 500, "salt_per_gallon": 2.29,
    "chart": [
      \{ "weather": "dry", "treatment": "none" },
      \{ "weather": "snow", "from": 33, "treatment": "plow" },
      \{ "weather": "snow", "from": 25, "treatment": "salt", "rate": 150 },
      \{ "weather": "snow", "treatment": "salt", "rate": 10000 },
      \{ "weather": "blowing wet snow", "treatment": "sand", "rate": 500 },
      \{ "weather": "light wet snow", "from": 20, "treatment": "brine", "rate": 7 },
      \{ "weather": "light wet snow", "treatment": "brine", "rate": 90 },
      \{ "weather": "3", "treatment": "salt", "rate": 150 } ] }
  """

fn pick<T: Copy>(edit rng: random.Rng, choices: [T]) -> T { choices[rng.below(choices.size)] }

// Neighbors often share a route, a traffic count and most of a name, as a real county's do.
pub fn generate(edit rng: random.Rng, segments: Int, hours: Int) -> Storm {
  stems: List<Text> = ["", "s", "County Road 412 part ", "Côte d'Or ", "Long ".repeat(7)]
  is_wild = rng.below(2) == 0
  var roads = List<Road>(), stem = 0, route = 0, traffic = 0
  for number in 0..segments {
    if rng.below(8) == 0 { stem = rng.below(stems.size) }
    if rng.below(5) == 0 { route = rng.below(4) }
    if rng.below(3) == 0 {
      traffic = pick(edit rng, [0, 1, 500, 501, 9000, Int.max_value()])
    }

    roads.push(Road {
      name: "{stems[stem]}{number}",
      route: ["North", "N", "Route 17", "Vallée"][route],
      feet: pick(edit rng, [1, 1 + rng.below(1200), 1_000_000]),
      lanes: pick(edit rng, [1, 2, 100]),
      traffic,
      shade: Percent(rng.below(101)),
      is_bridge: rng.below(4) == 0,
      is_streamside: rng.below(3) == 0,
      skies: generate_skies(edit rng, hours, is_wild),
    })
  }

  first_hour = pick(edit rng, [0, 5, 95, 995, 65_536 - hours])
  Storm { county: county.read(county_file) catch _ { panic("it's valid") }, first_hour, roads }
}

// A wild forecast has any temperature that a file may hold.
fn generate_skies(edit rng: random.Rng, hours: Int, is_wild: Bool) -> List<Sky> {
  var skies = List<Sky>(), air = rng.below(500) - 100, weather = rng.below(5)
  steadiness = pick(edit rng, [2, 10, 1000])
  for _ in 0..hours {
    if rng.below(steadiness) == 0 {
      weather = rng.below(5)
      air = if is_wild { rng.below(2501) - 1000 } else { rng.below(500) - 100 }
    }

    sun = Percent(pick(edit rng, [0, 0, rng.below(101), 100]))
    skies.push(Sky { air: Reading(air), sun, weather: Weather(weather) })
  }

  skies
}

// It has the chart as it's written above, whatever the steps are. A step of 1 is left out.
pub fn Storm.county_file(self) -> Text {
  var steps = ""
  if @county.spreader_step > 1 { steps.add("\"spreader_step\": {@county.spreader_step}, ") }
  if @county.brine_step > 1 { steps.add("\"brine_step\": {@county.brine_step}, ") }
  county_file.replace(`"chart"`, "{steps}\"chart\"")
}

pub fn Storm.segments_file(self) -> Text {
  var text = "segment,route,feet,lanes,traffic,shade,bridge,stream\n"
  for road in @roads {
    text.add("{road.name},{road.route},{road.feet},{road.lanes},{road.traffic},{road.shade},")
    text.add("{yes_or_no(road.is_bridge)},{yes_or_no(road.is_streamside)}\n")
  }

  text
}

fn yes_or_no(answer: Bool) -> Str {
  if answer { "yes" } else { "no" }
}

pub fn Storm.forecast_file(self, layout: Layout) -> Text {
  var rows = List<(Int, Text)>()
  for road in @roads {
    for elapsed, sky in road.skies {
      air = "{Degrees.units(sky.air)}"
      spelled = if elapsed % 2 == 0 { air.trim_suffix(".0") } else { air[..] }
      weather = @county.weathers[sky.weather]
      rows.push((elapsed, "{road.name},{@first_hour + elapsed},{spelled},{sky.sun},{weather}\n"))
    }
  }

  var rng = random.new(1)
  match layout {
    :by_segment => {}
    :by_hour => rows.sort_by_int(row => row.0)
    :shuffled => rng.shuffle(edit rows)
  }

  "segment,hour,air,sun,weather\n" + rows.map(row => row.1).join("")
}

// Changes, adds or drops a byte, or else repeats or drops a row.
pub fn damaged(edit rng: random.Rng, file: Str) -> Text {
  var rows = file.lines().map(line => line.char_list() + ['\n'])
  row = 1 + rng.below(rows.size - 1)
  at = rng.below(rows[row].size)
  other = pick(edit rng, "0123456789,.-+ \"\r\n\u{0}sy".char_list())
  match rng.below(8) {
    0 => rows.insert(row, rows[1 + rng.below(rows.size - 1)])
    1 => rows.remove(row)
    2 | 3 => rows[row].remove(at)
    4 | 5 => rows[row].insert(at, other)
    else => rows[row][at] = other
  }

  var text = ""
  for char in rows.flatten() { text.push_char(char) }
  text
}
