// Values that several modules' tests start from.
import ./segments { Segment }

// One lane-mile of open road with no traffic.
pub fn road(name: Str) -> Segment {
  Segment {
    name,
    route: "North",
    feet: 5280,
    lanes: 1,
    traffic: 0,
    shade: 0,
    is_bridge: false,
    is_streamside: false,
  }
}
