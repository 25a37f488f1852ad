// What's done to one segment in one hour, and the safety rules that it has to meet.
import ./county { County, Treatment }
import ./segments { Segment }
import ./units { Rate, Temperature }

// Why a choice differs from the chart's.
pub table Reason | note: Str? {
  chart          | none
  too_cold       | "too cold for salt"
  streamside     | "streamside limit"
  shed_short     | "shed is short"
}

pub data Choice { pavement: Temperature, treatment: Treatment, rate: Rate, reason: Reason }

// Hundredths of a pound of salt that a choice leaves on a lane-mile.
spec fn salt_spread(county: County, choice: Choice) -> Int {
  match choice.treatment {
    :salt => 100 * Int(choice.rate)
    :brine => county.brine_strength * Int(choice.rate)
    :idle | :plow | :sand => 0
  }
}

pub spec fn is_safe(county: County, segment: Segment, choice: Choice) -> Bool {
  (choice.pavement >= county.salt_cutoff or choice.treatment is :idle | :plow | :sand)
    and (not segment.is_streamside
      or salt_spread(county, choice) <= 100 * Int(county.streamside_limit))
}
