// Joins a beat's faint stretches to it, which were found as beats at multiples of its period.
import ./beat { Beat, beats_with, is_light_enough }
import ./chains
import ./limits { is_light }
import ./timeline { Timeline }

// Trial: a faint stretch's period is a multiple of its beat's, to within this share of the shorter
// one. Twice this share of unrelated periods pass too, and with less, a stretch is listed by
// itself.
const faint_margin = 0.04

// Derived: a chain pairs each event with that many of the next, so it can find a beat again at up
// to that multiple of its period. With less, such a chain would be listed by itself. With more, a
// rare job of its own would be joined.
const greatest_multiple = F64(chains.partners)

// Rule: a faint stretch is at most this many times as heavy as its beat. A heavier one is a job.
const heaviest_part = 2

// Where a beat is faint, only every second or third tick may show, and where it keeps breaking up,
// a chain at a multiple of its period may outlast it. Such a stretch is about as light as the beat,
// and has its ticks to itself, which tells it from a second job with a longer period.
fn is_faint_part_of(part: Beat, whole: Beat, timeline: Timeline) -> Bool {
  multiple = (part.period / whole.period).round()
  part.scale is :time
    and 2 <= multiple <= greatest_multiple
    and whole.scale is :time
    and (part.period - multiple * whole.period).abs() <= faint_margin * whole.period
    and part.run_cost(timeline) <= heaviest_part * whole.run_cost(timeline)
    and 2 * part.members.count(index => whole.covers(index, timeline)) < part.members.size
}

fn absorb(edit beat: Beat, part: Beat, timeline: Timeline) {
  claim beat.peak_cost == old beat.peak_cost
  claim every index: Size {
    beat.members.has(index)
      == ((old beat.members).has(index)
        or (part.members.has(index) and (timeline.excess.get(index) else 0) <= 5 * beat.peak_cost))
  }

  for index in part.members {
    if is_light(timeline.excess[index], beat.peak_cost) { _ = beat.members.add(index) }
  }
}

// `parts` are in order of their periods, so that a whole beat comes before its faint stretches.
internal fn join_faint_parts(parts: [Beat], timeline: Timeline) -> List<Beat> {
  proved require every part in parts {
    not part.members.is_empty() and is_light_enough(part, timeline.excess)
  }

  claim every index: Size { beats_with(index, result) <= beats_with(index, parts) }
  claim every beat in result {
    not beat.members.is_empty() and is_light_enough(beat, timeline.excess)
  }

  var beats = List<Beat>()
  for at, part in parts {
    invariant every index: Size { beats_with(index, beats) <= beats_with(index, parts[..at]) }
    invariant every beat in beats {
      not beat.members.is_empty() and is_light_enough(beat, timeline.excess)
    }

    if edit beats.first_where(beat => is_faint_part_of(part, beat, timeline)) is some(whole) {
      absorb(edit whole, part, timeline)
    } else {
      beats.push(part)
    }
  }

  beats
}
