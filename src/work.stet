// What's done to each segment, once the schedule is cut back to fit the stock. A name that has
// "full" in it is for the full plan, in which nobody is cut back.
part proofs/work

import ./choice { Choice, is_safe }
import ./county { County }
import ./forecast { max_hours }
import ./load { Figure, Load, rounded_up }
import ./menu { Item, Orders }
import ./plain
import ./rationing { Rank }
import ./schedule { Schedule, Summary, are_runs_of, hours_of, orders_of }
import ./segments { Roads }
import ./units { max_rate }
import ./usage { Material, SegmentUsage, rates_in, rates_in_runs, usage_on }

pub type Work {
  pub readonly county: County,
  pub readonly roads: Roads,
  pub readonly schedule: Schedule,
  pub readonly cutting_line: Rank?,
}
  claim @schedule.is_for(@county, @roads.segments)
  claim @county.has_dial_rates()

// Nobody is cut back yet.
pub fn Work.new(take county: County, take roads: Roads, take schedule: Schedule) -> Work {
  proved require schedule.is_for(county, roads.segments), county.has_dial_rates()

  Work { county, roads, schedule, cutting_line: none }
}

pub fn Work.cut_back_to(edit self, line: Rank?) { @cutting_line = line }

pub inline fn Work.is_cut_back(self, segment: Size) -> Bool {
  require segment < @roads.segments.size

  rationing.is_cut_back(@roads.segments, @cutting_line, segment)
}

// What the segment gets, for each number in its runs.
pub inline fn Work.items(self, segment: Size) -> [Item] {
  require segment < @roads.segments.size

  @schedule.menu.as_issued(@is_cut_back(segment))
}

// What the segment gets, `elapsed` hours into the storm.
pub fn Work.orders_at(self, segment: Size, elapsed: Size) -> Orders {
  require segment < @roads.segments.size
  claim @choices(segment).get(elapsed) is some(choice) and result == orders_of(choice)

  runs = @schedule.of_segment(segment)
  var until = 0
  for i in 0..runs.size() {
    invariant until == hours_of(runs.summaries()[..i]) <= elapsed

    proof keeps_the_rules(self, segment)
    proof schedule.run_has_its_hours(@items(segment), runs.summaries(), @choices(segment), i)
    until += runs.hours_at(i)
    if elapsed < until { return @items(segment)[runs.orders_at(i)].orders }
  }

  panic("the hour is in the storm")
}

// Exactly what the segment gets in the whole storm, after any cutting back.
pub inline fn Work.usage(self, segment: Size) -> SegmentUsage {
  require segment < @roads.segments.size
  claim never panics
  claim every material: Material { result.amount(material) == @usage_of(segment, material) }

  proof runs_give_the_usage(self, segment)
  SegmentUsage.of_runs(@roads.segments[segment], @items(segment), @schedule.of_segment(segment))
}

// The amounts on a segment's own line. They're no part of its route's load.
pub inline fn Work.load(self, segment: Size) -> Load {
  require segment < @roads.segments.size
  claim never panics
  claim every figure: Figure {
    result.covers(@county, @usage_of(segment, figure.material), figure)
  }

  rounded_up(@county, @usage(segment).widened())
}

// ---- The terms that the claims use ----

// The plain version's choices for a segment, in each hour of its own forecast.
pub spec fn Work.full_choices(self, s: Int) -> [Choice] {
  require 0 <= s < @roads.segments.size

  plain.hourly(@county, @roads.segments[s], @schedule.skies_of(s))
}

// What a segment should get in each hour.
pub spec fn Work.choices(self, s: Int) -> [Choice] {
  require 0 <= s < @roads.segments.size

  if @is_cut_back(s) { sanded(@county, @full_choices(s)) } else { @full_choices(s) }
}

spec fn sanded(county: County, choices: [Choice]) -> [Choice] {
  choices.map(choice => if choice.treatment is :salt | :brine {
    Choice { ..choice, treatment: :sand, rate: county.sand_rate, reason: :shed_short }
  } else {
    choice
  })
}

// Whether a segment's runs, read with its `items`, are what it should get.
pub spec fn Work.follows_plain(self, s: Int) -> Bool {
  require 0 <= s < @roads.segments.size

  are_runs_of(@items(s), @schedule.summaries(s), @choices(s))
}

// Whether all of them are within the cutoff and the streamside limit.
pub spec fn Work.is_safe(self, s: Int) -> Bool {
  require 0 <= s < @roads.segments.size

  every run in @schedule.summaries(s) { run.is_safe(@county, @roads.segments[s], @items(s)) }
}

// Whether a dial can be set to its rate in every hour.
pub spec fn Work.is_on_dials(self, s: Int) -> Bool {
  require 0 <= s < @roads.segments.size

  every choice in @choices(s) { @county.is_on_dial(choice.treatment, choice.rate) }
}

// Exactly what a segment's rates spread in the whole storm, after any cutting back.
pub spec fn Work.usage_of(self, s: Int, material: Material) -> Int {
  if not 0 <= s < @roads.segments.size { return 0 }
  usage_on(@roads.segments[s], rates_in(@choices(s)), material)
}

pub spec fn Work.usages(self, material: Material) -> [Int] {
  range_list(0, @roads.segments.size).map(s => @usage_of(s, material))
}

// The same two, if nobody were cut back.
pub spec fn Work.full_usage_of(self, s: Int, material: Material) -> Int {
  if not 0 <= s < @roads.segments.size { return 0 }
  usage_on(@roads.segments[s], rates_in(@full_choices(s)), material)
}

pub spec fn Work.full_usages(self, material: Material) -> [Int] {
  range_list(0, @roads.segments.size).map(s => @full_usage_of(s, material))
}

pub spec fn Work.loses_salt(self, s: Int) -> Bool {
  0 <= s < @roads.segments.size
    and @is_cut_back(s)
    and @full_usage_of(s, :salt) + @full_usage_of(s, :brine) > 0
}
