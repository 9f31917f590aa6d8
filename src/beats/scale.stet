// Places on the two scales that a period can be measured in.
import ./timeline { Timeline }

// A beat keeps time, as a timer does, or counts runs, as a log does that's rotated when it's full.
pub type Scale = time | runs

internal fn Scale.place_of(self, index: Size, timeline: Timeline) -> F64 {
  match self {
    :time => timeline.starts.all[index]
    :runs => F64(index)
  }
}

// Counts the ticks from one run's to another's, including both.
internal fn Scale.ticks_between(
  self,
  first: Size,
  last: Size,
  period: F64,
  timeline: Timeline,
) -> Int {
  gaps = ((@place_of(last, timeline) - @place_of(first, timeline)) / period).round()
  1 + (gaps.to_int() else panic("a period is at least a microsecond or a run"))
}

// The runs that start to either side of a place.
internal data Pair { nearer: Size, farther: Size }

internal fn Scale.pair_at(self, place: F64, timeline: Timeline) -> Pair? {
  next = if self is :time {
    timeline.starts.count_before(place)
  } else {
    try place.to_int(1, Size.largest())
  }

  if not (0 < next < timeline.starts.all.size) { return none }
  if self is :time and timeline.starts.nearest(place) < next {
    Pair { nearer: next - 1, farther: next }
  } else {
    Pair { nearer: next, farther: next - 1 }
  }
}

// Rule: periods in time that are within this share of each other may be one beat's.
const period_margin = 0.02

internal fn is_near(period: F64, target: F64, scale: Scale) -> Bool {
  margin = if scale is :time { period_margin * target } else { 0.0 }
  (target - period).abs() <= margin
}
