// Tells a slower, heavier job from an echo of the quicker beat that it runs beside.
//
// A quick beat is the stronger, and takes any slow run near one of its ticks. That can be half of a
// slower job's runs, and the job then looks like an echo. But whatever a beat does, it does again a
// whole number of its periods away. So the job's ticks are compared with those moments.
import ../run { Micros }
import ./beat { Beat }
import ./burst { Burst }
import ./candidate { Candidate }
import ./evidence { Tally, evidence_needed }
import ./limits { is_light }
import ./scale { Pair }
import ./timeline { Timeline }

// How many of the beat's periods are tried to each side of a tick, and about how many ticks are.
const periods_compared = 8
const ticks_compared = 100

// A timer with this many ticks has to be found, by the rules in NOTES.md.
const long_series = 50

internal fn is_slower(candidate: Candidate, beat: Beat, timeline: Timeline) -> Bool {
  not beat.has_period(candidate.scale, candidate.period)
    and candidate.ticks(timeline) < candidate.ticks_on(beat.scale, beat.period, timeline)
}

// Returns the runs that are a few of the beat's periods from the bursts, and outside them.
fn in_step_with(beat: Beat, bursts: [Burst], timeline: Timeline) -> List<Pair> {
  var pairs = List<Pair>()
  for at in 0..bursts.size by bursts.size / ticks_compared + 1 {
    burst = bursts[at]
    from = beat.scale.place_of(burst.hit(), timeline)
    for shift in -periods_compared..=periods_compared {
      pair = beat.scale.pair_at(from + F64(shift) * beat.period, timeline) else continue
      if not (burst.first <= pair.nearer <= burst.last) { pairs.push(pair) }
    }
  }

  pairs
}

// Whether over that share of the pairs are the beat's, allowing for the ticks that it skips. A
// run's start only roughly places a tick, so even its own runs give a share of only about 0.8.
fn fills(beat: Beat, pairs: [Pair], share: F64) -> Bool {
  own = pairs.count(pair => beat.members.has(pair.nearer) or beat.left_out.has(pair.nearer))
  F64(own) > share * beat.show_rate * F64(pairs.size)
}

// If the candidate is a job of its own beside the beat, returns the excess that divides its runs
// from the beat's.
internal fn line_above(
  beat: Beat,
  candidate: Candidate,
  is_piece: Bool,
  timeline: Timeline,
) -> Micros? {
  if not is_slower(candidate, beat, timeline) { return none }
  (light, cost) = (beat.hit_cost, candidate.hit_cost(timeline))
  if 4 * cost < 5 * light { return none }
  line = min(2 * light, (light + cost) / 2)

  // A grid with many light hits only mixes a job's ticks with the beat's, unless it's a piece of a
  // job that has been found.
  heavy = candidate.bursts.filter(burst => timeline.excess[burst.hit()] > line)
  if not is_piece and 4 * heavy.size < 3 * candidate.hits().size { return none }

  // If they fall together, the beat's ticks may just be uneven, so it has to be too heavy for
  // those. A short series may have been picked for seeming so, or for seeming to fall apart.
  own = Tally { chances: candidate.ticks(timeline), events: heavy.size }
  pairs = in_step_with(beat, heavy, timeline)
  if own.chances < long_series and fills(beat, pairs, 0.45) { return none }
  if fills(beat, pairs, 0.6) and is_light(candidate.peak_cost, light) { return none }

  others = Tally {
    chances: pairs.size,
    events: pairs.count(
      pair => max(timeline.excess[pair.nearer], timeline.excess[pair.farther]) > line
    ),
  }

  // A burst has more room for a heavy run than a pair has, so a small lead means nothing, however
  // many ticks show it. And any two runs could have set the period.
  needed = evidence_needed(F64(timeline.runs.size).powi(2))
  stands_out = 3 * (own.rate() - others.rate()) > 1 and own.evidence_against(others) >= needed
  if stands_out { line } else { none }
}

// A stronger beat, as a candidate finds it. It has a `line` if the candidate is a job beside it.
internal data Rival { beat: read Beat, line: Micros? }

// Whether the run is the beat's, and its burst has no run that's over the line.
internal fn Rival.holds(self, index: Size, burst: Burst, timeline: Timeline) -> Bool {
  @beat.members.has(index)
    and not (@line is some(line) and burst.has_any(each => timeline.excess[each] > line))
}

// Returns the beat's runs in these bursts that are over the line, or only next to one of its ticks.
internal fn Rival.runs_lost_to(self, bursts: [Burst], timeline: Timeline) -> List<Size> {
  line = @line else return []
  var lost = List<Size>()
  for burst in bursts {
    for index in burst.first..=burst.last {
      if not @beat.members.has(index) { continue }
      alone = Burst { first: index, last: index }
      is_kept =
        timeline.excess[index] <= line and fills(@beat, in_step_with(@beat, [alone], timeline), 0.3)
      if not is_kept { lost.push(index) }
    }
  }

  lost
}
