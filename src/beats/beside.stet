// Tells a slower, heavier job from an echo of the quicker beat that it runs beside.
//
// A quick beat is the stronger, and takes any slow run near one of its ticks. That can be half of a
// slower job's runs, and the job then looks like an echo. But whatever a beat does, it does again a
// whole number of its periods away. So the job's ticks are compared with those moments.
import ../run { Micros }
import ./beat { Beat }
import ./burst { Burst }
import ./candidate { Candidate }
import ./evidence { Tally, evidence_needed }
import ./limits { is_light }
import ./ratio { Ratio, is_under }
import ./scale { Pair }
import ./timeline { Timeline }

// Trial: how many of the beat's periods are tried to each side of a tick, and about how many ticks
// are. Fewer give a job less evidence, and more take longer.
const periods_compared = 8
const ticks_compared = 100

// Rule: a job is at least a quarter heavier than the beat. With less, the line between them would
// run through the beat's own scatter.
const least_weight = Ratio(5, 4)

// Trial: the line is halfway between their costs, but at most this many times the beat's. If it
// were higher, a very heavy job would lose its lighter runs. If lower, it would take the beat's.
const highest_line = 2

// Trial: this many of a new job's hits are over the line. With fewer, a grid that mixes its ticks
// with the beat's would pass for a job. With more, one whose costs are uneven would be missed.
const least_heavy_hits = Ratio(3, 4)

// Rule: a timer with this many ticks has to be found, so only a shorter series gets extra doubt.
const long_series = 50

// Trial: a job falls on the beat's ticks if the beat fills this share of the moments in step with
// it. If these were lower, real jobs would be taken for uneven ticks. If higher, uneven ticks would
// be listed as jobs.
const shared_fill = 0.6
const short_series_fill = 0.45

// Trial: a light run is at one of the beat's ticks, and not just next to one, if the beat fills
// this share of the moments in step with it. Higher takes the beat's own runs, and lower leaves it
// the job's.
const own_run_fill = 0.3

// Trial: beyond what those moments have, a job has a heavy run at over one tick in this many. A
// burst has more room for a heavy run than a pair has, so with a smaller lead an echo would pass,
// given enough ticks. A larger one would lose jobs that often skip.
const ticks_per_extra_run = 3.0

internal fn is_slower(candidate: Candidate, beat: Beat, timeline: Timeline) -> Bool {
  not beat.has_period(candidate.scale, candidate.period)
    and candidate.ticks(timeline) < candidate.ticks_on(beat.scale, beat.period, timeline)
}

// Returns the runs that are a few of the beat's periods from the bursts, and outside them.
fn in_step_with(beat: Beat, bursts: [Burst], timeline: Timeline) -> List<Pair> {
  var pairs = List<Pair>()
  for at in 0..bursts.size by bursts.size / ticks_compared + 1 {
    burst = bursts[at]
    from = beat.scale.place_of(burst.hit(), timeline)
    for shift in -periods_compared..=periods_compared {
      pair = beat.scale.pair_at(from + F64(shift) * beat.period, timeline) else continue
      if not (burst.first <= pair.nearer <= burst.last) { pairs.push(pair) }
    }
  }

  pairs
}

// Whether over that share of the pairs are the beat's, allowing for the ticks that it skips. A
// run's start only roughly places a tick, so even its own runs give a share of only about 0.8.
fn fills(beat: Beat, pairs: [Pair], share: F64) -> Bool {
  own = pairs.count(pair => beat.members.has(pair.nearer) or beat.left_out.has(pair.nearer))
  F64(own) > share * beat.show_rate * F64(pairs.size)
}

// If the candidate is a job of its own beside the beat, returns the excess that divides its runs
// from the beat's.
internal fn line_above(
  beat: Beat,
  candidate: Candidate,
  is_piece: Bool,
  timeline: Timeline,
) -> Micros? {
  if not is_slower(candidate, beat, timeline) { return none }
  (light, cost) = (beat.hit_cost, candidate.hit_cost(timeline))
  if is_under(cost, least_weight, light) { return none }
  line = min(highest_line * light, (light + cost) / 2)

  // A grid with many light hits only mixes a job's ticks with the beat's, unless it's a piece of a
  // job that has been found.
  heavy = candidate.bursts.filter(burst => timeline.excess[burst.hit()] > line)
  if not is_piece and is_under(heavy.size, least_heavy_hits, candidate.hits().size) { return none }

  // If they fall together, the beat's ticks may just be uneven, so it has to be too heavy for
  // those. A short series may have been picked for seeming so, or for seeming to fall apart.
  own = Tally { chances: candidate.ticks(timeline), events: heavy.size }
  pairs = in_step_with(beat, heavy, timeline)
  if own.chances < long_series and fills(beat, pairs, short_series_fill) { return none }
  if fills(beat, pairs, shared_fill) and is_light(candidate.peak_cost, light) { return none }

  others = Tally {
    chances: pairs.size,
    events: pairs.count(
      pair => max(timeline.excess[pair.nearer], timeline.excess[pair.farther]) > line
    ),
  }

  // Any two runs could have set the period.
  needed = evidence_needed(F64(timeline.runs.size).powi(2))
  has_lead = ticks_per_extra_run * (own.rate() - others.rate()) > 1
  if has_lead and own.evidence_against(others) >= needed { line } else { none }
}

// A stronger beat, as a candidate finds it. It has a `line` if the candidate is a job beside it.
internal data Rival { beat: read Beat, line: Micros? }

// Whether the run is the beat's, and its burst has no run that's over the line.
internal fn Rival.holds(self, index: Size, burst: Burst, timeline: Timeline) -> Bool {
  @beat.members.has(index)
    and not (@line is some(line) and burst.has_any(each => timeline.excess[each] > line))
}

// Returns the beat's runs in these bursts that are over the line, or only next to one of its ticks.
internal fn Rival.runs_lost_to(self, bursts: [Burst], timeline: Timeline) -> List<Size> {
  line = @line else return []
  var lost = List<Size>()
  for burst in bursts {
    for index in burst.first..=burst.last {
      if not @beat.members.has(index) { continue }
      alone = Burst { first: index, last: index }
      is_kept = timeline.excess[index] <= line
        and fills(@beat, in_step_with(@beat, [alone], timeline), own_run_fill)
      if not is_kept { lost.push(index) }
    }
  }

  lost
}
