// Decides what a candidate is, given the stronger beats that have been chosen already.
import ./beat { Beat }
import ./beside { Rival, is_slower, line_above }
import ./burst { Burst }
import ./candidate { Candidate }
import ./heavy { is_heavy_period_of, is_mostly_left_by }
import ./scale { is_near }
import ./timeline { Timeline }

internal type Role =
  | founder  // It begins a beat of its own.
  | piece    // It adds its runs to the beat that has its period.
  | filler   // It only adds the ticks that that beat has no run for, as when one came late.
  | unused

// `won` has the runs that the stronger beats should yield to it.
internal data Standing { role: Role, won: List<Size> = [] }

// A candidate, and what it's up against.
data Contest {
  candidate: read Candidate,
  rivals: [Rival],
  unclaimed: read Set<Size>,
  timeline: read Timeline,
}

fn Contest.is_held(self, index: Size, burst: Burst) -> Bool {
  @rivals.any(rival => rival.holds(index, burst, @timeline))
}

// Whether the burst is a stronger beat's. It may begin with a stray run or two, just ahead of that
// beat's. But a steady timer's burst has all the slow runs beside its tick, whoever slowed them.
fn Contest.is_borrowed(self, burst: Burst) -> Bool {
  if @is_held(burst.first, burst) { return true }
  last = if @candidate.kind.has_strays { burst.last } else { min(burst.last, burst.first + 2) }
  var held = 0, free = 0
  for index in burst.first..=last {
    if @unclaimed.has(index) { free += 1 }
    if @is_held(index, burst) { held += 1 }
  }

  held > if @candidate.kind.has_strays { free } else { 0 }
}

// An echo of a stronger beat, as at twice its period, has little evidence of its own.
fn Contest.is_echo(self) -> Bool {
  borrowed = @candidate.bursts.filter(burst => @is_borrowed(burst))
  borrowed.sum(burst => max(burst.evidence, 0.0)) > @candidate.spare_evidence
}

// Whether the beat may be a faint stretch of the candidate.
fn Contest.may_include(self, beat: Beat) -> Bool {
  multiple = (beat.period / @candidate.period).round() * @candidate.period
  beat.scale == @candidate.scale
    and beat.period > @candidate.period
    and (not @candidate.kind.is_fitted or is_near(multiple, beat.period, beat.scale))
}

// Whether a quicker beat holds over a quarter of the candidate's bursts.
fn Contest.leans_on(self, rival: Rival) -> Bool {
  bursts = @candidate.bursts
  is_slower(@candidate, rival.beat, @timeline)
    and 4 * bursts.count(burst => rival.holds(burst.first, burst, @timeline)) > bursts.size
}

// Whether most of its own bursts are two periods apart, with another beat's runs or nothing in
// between.
//
// A steady timer has shown that it has the ticks in between too, unless many are a quicker beat's.
// So it only counts if nearly all of its own bursts are two, three or four periods apart.
fn Contest.is_part_period(self) -> Bool {
  own = @candidate.bursts.filter(burst => @rivals.all(rival => {
    not rival.holds(burst.first, burst, @timeline) or @may_include(rival.beat)
  }))

  places = own.map(burst => @candidate.scale.place_of(burst.first, @timeline))
  var gaps = List<F64>()
  for at in 1..places.size {
    gaps.push(((places[at] - places[at - 1]) / @candidate.period).round())
  }

  is_doubled = 2 * gaps.count(gap => gap == 2) > places.size
  if not @candidate.kind.is_fitted { return is_doubled }
  if is_doubled and @rivals.any(rival => @leans_on(rival)) { return true }
  [2.0, 3.0, 4.0].any(multiple => 6 * gaps.count(gap => gap == multiple) > 5 * places.size)
}

// Whether it's only made of ticks that were too heavy for a rival, and have no period of their own.
fn Contest.is_heavy_ticks(self) -> Bool {
  @rivals.any(rival => {
    rival.line is none
      and is_mostly_left_by(@candidate, rival.beat, @unclaimed)
      and not is_heavy_period_of(@candidate, rival.beat, @timeline)
  })
}

// `is_piece` is whether some beat has the candidate as a piece.
fn Contest.role(self, is_piece: Bool) -> Role {
  if is_piece {
    return if not @candidate.kind.is_whole and @is_echo() { :filler } else { :piece }
  }

  if @is_echo() or @is_part_period() or @is_heavy_ticks() { :unused } else { :founder }
}

internal fn standing_of(
  candidate: Candidate,
  beats: [Beat],
  unclaimed: Set<Size>,
  timeline: Timeline,
) -> Standing {
  is_piece = beats.any(beat => beat.has_piece(candidate))
  var rivals = List<Rival>()
  for beat in beats {
    rivals.push(Rival { beat, line: line_above(beat, candidate, is_piece, timeline) })
  }

  role = Contest { candidate, rivals, unclaimed, timeline }.role(is_piece)

  // A filler wins nothing, since it might not take the runs that it won.
  if role is :filler | :unused { return Standing { role } }
  Standing { role, won: rivals.flat_map(rival => rival.runs_lost_to(candidate.bursts, timeline)) }
}
