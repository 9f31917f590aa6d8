// Decides what a candidate is, given the stronger beats that have been chosen already.
import ./beat { Beat }
import ./beside { Rival, is_slower, line_above }
import ./burst { Burst }
import ./candidate { Candidate }
import ./heavy { is_heavy_period_of, is_mostly_left_by }
import ./ratio { Ratio, is_over }
import ./scale { is_near }
import ./timeline { Timeline }

// Trial: an echo's burst may begin with this many stray runs, just ahead of a stronger beat's. With
// fewer, a long session gets false beats at multiples of a period. With more, a job that begins
// just before another's tick would pass for its echo.
const most_leading_strays = 2

// Trial: a candidate leans on a quicker beat that holds over this share of its bursts. If it were
// higher, a grid at half a job's period could fill its other ticks from that beat, and be listed.
// If lower, a timer that often skips could be dropped for the ticks that it shares by chance.
const leaning_share = Ratio(1, 4)

// Trial: a fitted grid is a fraction of the true period if over this share of its gaps are one of
// these multiples. A lower share would drop timers that skip ticks, and a higher one would list
// some at a half, a third or a quarter of their period.
const nearly_all_gaps = Ratio(5, 6)
const true_multiples = [2.0, 3.0, 4.0]

internal type Role =
  | founder  // It begins a beat of its own.
  | piece    // It adds its runs to the beat that has its period.
  | filler   // It only adds the ticks that that beat has no run for, as when one came late.
  | unused

// `won` has the runs that the stronger beats should yield to it.
internal data Standing { role: Role, won: List<Size> = [] }

// A candidate, and what it's up against.
data Contest {
  candidate: read Candidate,
  rivals: [Rival],
  unclaimed: read Set<Size>,
  timeline: read Timeline,
}

fn Contest.is_held(self, index: Size, burst: Burst) -> Bool {
  @rivals.any(rival => rival.holds(index, burst, @timeline))
}

// Whether the burst is a stronger beat's. One that has strays anyway is judged by all of its runs,
// and any other by how it begins.
fn Contest.is_borrowed(self, burst: Burst) -> Bool {
  if @is_held(burst.first, burst) { return true }
  if not @candidate.kind.has_strays {
    opening = Burst { first: burst.first, last: min(burst.last, burst.first + most_leading_strays) }
    return opening.has_any(index => @is_held(index, burst))
  }

  var held = 0, free = 0
  for index in burst.first..=burst.last {
    if @unclaimed.has(index) { free += 1 }
    if @is_held(index, burst) { held += 1 }
  }

  held > free
}

// An echo of a stronger beat, as at twice its period, has little evidence of its own.
fn Contest.is_echo(self) -> Bool {
  borrowed = @candidate.bursts.filter(burst => @is_borrowed(burst))
  borrowed.sum(burst => max(burst.evidence, 0.0)) > @candidate.spare_evidence
}

// Whether the beat may be a faint stretch of the candidate.
fn Contest.may_include(self, beat: Beat) -> Bool {
  multiple = (beat.period / @candidate.period).round() * @candidate.period
  beat.scale == @candidate.scale
    and beat.period > @candidate.period
    and (not @candidate.kind.is_fitted or is_near(multiple, beat.period, beat.scale))
}

fn Contest.leans_on(self, rival: Rival) -> Bool {
  if not is_slower(@candidate, rival.beat, @timeline) { return false }
  held = @candidate.bursts.count(burst => rival.holds(burst.first, burst, @timeline))
  is_over(held, leaning_share, @candidate.bursts.size)
}

// Whether most of its own bursts are two periods apart, with another beat's runs or nothing in
// between.
//
// A fitted grid has shown that it has the ticks in between too, unless many are a quicker beat's.
// So it only counts if nearly all of its own bursts are the same few periods apart.
fn Contest.is_part_period(self) -> Bool {
  own = @candidate.bursts.filter(burst => @rivals.all(rival => {
    not rival.holds(burst.first, burst, @timeline) or @may_include(rival.beat)
  }))

  places = own.map(burst => @candidate.scale.place_of(burst.first, @timeline))
  var gaps = List<F64>()
  for at in 1..places.size {
    gaps.push(((places[at] - places[at - 1]) / @candidate.period).round())
  }

  is_doubled = 2 * gaps.count(gap => gap == 2) > places.size
  if not @candidate.kind.is_fitted { return is_doubled }
  if is_doubled and @rivals.any(rival => @leans_on(rival)) { return true }
  true_multiples.any(multiple => {
    is_over(gaps.count(gap => gap == multiple), nearly_all_gaps, places.size)
  })
}

// Whether it's only made of ticks that were too heavy for a rival, and have no period of their own.
fn Contest.is_heavy_ticks(self) -> Bool {
  @rivals.any(rival => {
    rival.line is none
      and is_mostly_left_by(@candidate, rival.beat, @unclaimed)
      and not is_heavy_period_of(@candidate, rival.beat, @timeline)
  })
}

// `is_piece` is whether some beat has the candidate as a piece.
fn Contest.role(self, is_piece: Bool) -> Role {
  if is_piece {
    return if not @candidate.kind.is_whole and @is_echo() { :filler } else { :piece }
  }

  if @is_echo() or @is_part_period() or @is_heavy_ticks() { :unused } else { :founder }
}

internal fn standing_of(
  candidate: Candidate,
  beats: [Beat],
  unclaimed: Set<Size>,
  timeline: Timeline,
) -> Standing {
  is_piece = beats.any(beat => beat.has_piece(candidate))
  var rivals = List<Rival>()
  for beat in beats {
    rivals.push(Rival { beat, line: line_above(beat, candidate, is_piece, timeline) })
  }

  role = Contest { candidate, rivals, unclaimed, timeline }.role(is_piece)

  // A filler wins nothing, since it might not take the runs that it won.
  if role is :filler | :unused { return Standing { role } }
  Standing { role, won: rivals.flat_map(rival => rival.runs_lost_to(candidate.bursts, timeline)) }
}
