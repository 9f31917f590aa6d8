// Shares out the slow runs among the candidates. Other modules judge, and this one moves the runs.
import ./beat { Beat, beats_with, is_light_enough, shares_out }
import ./candidate { Candidate, is_in_piece }
import ./heavy
import ./judge { Role, standing_of }
import ./limits { Limits }
import ./scale { Scale, is_near }
import ./timeline { Timeline }

// Whether each run is where it was, or has gone from the unclaimed ones to the members.
spec fn is_moved(had: Set<Size>, was_free: Set<Size>, members: Set<Size>, free: Set<Size>) -> Bool {
  every index: Size {
    (members.has(index) == had.has(index) and free.has(index) == was_free.has(index))
      or (was_free.has(index) and not free.has(index) and members.has(index))
  }
}

// Moves the runs that the piece explains from `unclaimed` to the beat.
fn add_piece(
  edit beat: Beat,
  piece: Candidate,
  role: Role,
  edit unclaimed: Set<Size>,
  timeline: Timeline,
) {
  claim beat.scale == old beat.scale and identical(beat.period, old beat.period)
  claim is_moved(old beat.members, old unclaimed, beat.members, unclaimed)
  claim every index in beat.members { (old beat.members).has(index) or is_in_piece(index, piece) }
  claim every index: Size {
    if beat.left_out.has(index) { (old beat.left_out).has(index) or is_in_piece(index, piece) }
  }

  claim if is_light_enough(old beat, timeline.excess) { is_light_enough(beat, timeline.excess) }

  if piece.peak_cost > beat.peak_cost and beat.falls_with(piece.bursts) {
    beat.peak_cost = piece.peak_cost
  }

  limits = Limits {
    cost: min(piece.peak_cost, beat.peak_cost),
    length: timeline.usual_length(piece.bursts),
  }

  for burst in piece.bursts {
    if role is :filler and not beat.lacks_tick_at(burst.first, timeline) { continue }
    for index in burst.first..=burst.last {
      if limits.admit(index, burst, timeline) {
        if unclaimed.swap_remove(index) { _ = beat.members.add(index) }
      } else if unclaimed.has(index) {
        beat.left_out[index] = burst
      }
    }
  }
}

// Whether the beat is as it was, but for runs that it no longer has.
spec fn is_cut_down(beat: Beat, was: Beat) -> Bool {
  beat.scale == was.scale
    and identical(beat.period, was.period)
    and beat.peak_cost == was.peak_cost
    and identical(beat.left_out, was.left_out)
    and every index in beat.members { was.members.has(index) }
}

// Moves those of the runs that it has back to `unclaimed`.
fn give_up(edit beat: Beat, indexes: [Size], edit unclaimed: Set<Size>) {
  claim is_cut_down(beat, old beat)
  claim every index: Size {
    (beat.members.has(index) == (old beat.members).has(index)
        and unclaimed.has(index) == (old unclaimed).has(index))
      or ((old beat.members).has(index) and not beat.members.has(index) and unclaimed.has(index))
  }

  for index in indexes {
    if beat.members.swap_remove(index) { _ = unclaimed.add(index) }
  }
}

// Takes the runs off whichever beats have them.
fn take_back(indexes: [Size], edit beats: [Beat], edit unclaimed: Set<Size>) {
  claim every at in 0..beats.size { is_cut_down(beats[at], (old beats)[at]) }
  claim every index: Size {
    is_freed = unclaimed.has(index) and not (old unclaimed).has(index)
    beats_with(index, beats) <= beats_with(index, old beats) - if is_freed { 1 } else { 0 }
  }

  for at in 0..beats.size { give_up(edit beats[at], indexes, edit unclaimed) }
}

// Takes the runs that were left out, by the limits of the heavy ticks, for as long as those keep
// coming.
fn take_heavy_ticks(edit beat: Beat, edit unclaimed: Set<Size>, timeline: Timeline) {
  claim beat.scale == old beat.scale and identical(beat.period, old beat.period)
  claim identical(beat.left_out, old beat.left_out)
  claim is_moved(old beat.members, old unclaimed, beat.members, unclaimed)
  claim every index in beat.members {
    (old beat.members).has(index) or (old beat.left_out).has(index)
  }

  claim if is_light_enough(old beat, timeline.excess) { is_light_enough(beat, timeline.excess) }

  loop {
    bursts = heavy.recurring(beat, unclaimed, timeline) else return
    beat.peak_cost = max(beat.peak_cost, timeline.peak_cost(bursts))
    limits = Limits { cost: beat.peak_cost, length: timeline.usual_length(bursts) }
    had = beat.members.size
    for index, burst in beat.left_out {
      if limits.admit(index, burst, timeline) and unclaimed.swap_remove(index) {
        _ = beat.members.add(index)
      }
    }

    if beat.members.size == had { return }
  }
}

// Whether the run is on a tick of one of the candidates that have the beat's period.
spec fn is_on_tick(index: Size, scale: Scale, period: F64, found: [Candidate]) -> Bool {
  any piece in found {
    piece.scale == scale and is_near(piece.period, period, scale) and is_in_piece(index, piece)
  }
}

// Whether that's so of all the beat's runs, and of those that it may yet take.
spec fn keeps_to_ticks(beat: Beat, found: [Candidate]) -> Bool {
  every index: Size {
    if beat.members.has(index) or beat.left_out.has(index) {
      is_on_tick(index, beat.scale, beat.period, found)
    }
  }
}

// Returns the beats that the candidates make, when the strongest take their runs first.
internal fn choose(found: [Candidate], timeline: Timeline) -> List<Beat> {
  claim shares_out(result, timeline.slow.indexes)
  claim every beat in result { is_light_enough(beat, timeline.excess) }
  claim every beat in result {
    every index in beat.members { is_on_tick(index, beat.scale, beat.period, found) }
  }

  slow = timeline.slow.indexes
  var unclaimed = Set.of(slow)
  var beats = List<Beat>()
  for candidate in found.sorted_by(each => -each.rank) {
    invariant shares_out(beats, slow)
    invariant every index in unclaimed { slow.has(index) and beats_with(index, beats) == 0 }
    invariant every beat in beats { is_light_enough(beat, timeline.excess) }
    invariant every beat in beats { keeps_to_ticks(beat, found) }

    standing = standing_of(candidate, beats, unclaimed, timeline)
    if standing.role is :unused { continue }
    if standing.role is :founder { beats.push(Beat.founded_by(candidate, timeline)) }
    own = beats.find_where(each => each.has_piece(candidate)) else panic("it has a role")
    take_back(standing.won, edit beats, edit unclaimed)
    add_piece(edit beats[own], candidate, standing.role, edit unclaimed, timeline)
  }

  // This comes last, since heavy runs that have a period of their own are another beat's.
  for at in 0..beats.size {
    invariant shares_out(beats, slow)
    invariant every index in unclaimed { slow.has(index) and beats_with(index, beats) == 0 }
    invariant every beat in beats {
      is_light_enough(beat, timeline.excess) and keeps_to_ticks(beat, found)
    }

    take_heavy_ticks(edit beats[at], edit unclaimed, timeline)
  }

  beats
}
