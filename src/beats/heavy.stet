// Decides what to make of the ticks that were too heavy or too long for their beat.
import ../ranks
import ./beat { Beat }
import ./burst { Burst, bursts_of }
import ./candidate { Candidate }
import ./evidence { Tally, evidence_needed }
import ./ratio { Ratio, is_over, is_under }
import ./timeline { Timeline }

// Rule: fewer heavy ticks than this don't keep coming.
const fewest_heavy = 3

// Rule: heavy ticks keep coming if they'd cost the beat over this share of its ticks. It's a little
// under the tenth of its runs that a timer may lose.
const most_lost_ticks = Ratio(1, 12)

// Trial: other slow stretches count toward chance if they lost this share of a usual heavy burst.
// If it were lower, light noise would hide real heavy ticks. If higher, chance ones would pass.
const least_alike_loss = Ratio(1, 2)

// Derived: a tick is seen from the run that it falls in or the next, so two may begin near it.
const runs_near_tick = 2.0

// Trial: far more than chance is over this many times as many, and then this many more. With less,
// a beat would take heavy runs that only happened at its ticks. With more, it would leave its own.
const times_chance = 3.0
const beyond_chance = 1.0

// Trial: about how many ways a series of heavy ticks has to end. With fewer, ticks that are heavy
// at random would get a period. With more, a short series that has one would be missed.
const series_endings = 10.0

// Whether most of the candidate's bursts that no beat has were left out of this one.
internal fn is_mostly_left_by(candidate: Candidate, beat: Beat, unclaimed: Set<Size>) -> Bool {
  own = candidate.bursts.filter(burst => burst.has_any(index => unclaimed.has(index)))
  2 * own.count(burst => burst.has_any(index => beat.left_out.has(index))) > own.size
}

// Whether a run was left out at the tick that the burst begins at. It may reach later ticks too.
fn is_heavy_at(beat: Beat, burst: Burst, timeline: Timeline) -> Bool {
  next = beat.scale.place_of(burst.first, timeline) + beat.period / 2
  burst.has_any(index => beat.left_out.has(index) and beat.scale.place_of(index, timeline) < next)
}

// Whether the beat's heavy ticks keep to the candidate's period. They're all on the beat's grid, so
// they have to stand out from its other ticks, and not just from the runs in between.
internal fn is_heavy_period_of(candidate: Candidate, beat: Beat, timeline: Timeline) -> Bool {
  [first, .., last] = candidate.bursts else return false
  own = Tally {
    chances: candidate.scale.ticks_between(first.first, last.first, candidate.period, timeline),
    events: candidate.bursts.count(burst => is_heavy_at(beat, burst, timeline)),
  }

  if 2 * own.events <= own.chances { return false }
  var heavy = List<Size>()
  for index in first.first..=last.last {
    if beat.left_out.has(index) { heavy.push(index) }
  }

  all = Tally {
    chances: beat.scale.ticks_between(first.first, last.first, beat.period, timeline),
    events: beat.count_ticks(heavy, timeline),
  }

  // Any two of the heavy ticks could have set the period.
  needed = evidence_needed(series_endings * F64(beat.left_out.size).powi(2))
  others = all.without(own)
  others.chances > 0 and own.rate() > others.rate() and own.evidence_against(others) >= needed
}

// Returns the bursts that the beat still has runs left out of, with those that touch joined.
fn heavy_bursts(beat: Beat, unclaimed: Set<Size>) -> List<Burst> {
  left = beat.left_out.filter_map((index, burst) => if unclaimed.has(index) { burst } else { none })
  var joined = List<Burst>()
  for burst in left.sorted_by(each => each.first) {
    if edit joined.last() is some(before) and burst.first <= before.last + 1 {
      before.last = max(before.last, burst.last)
      before.evidence = max(before.evidence, burst.evidence)
    } else {
      joined.push(burst)
    }
  }

  joined
}

// Heavy bursts keep coming if they'd cost the beat too many of its ticks, or if far more of them
// begin at its ticks than chance would put there. A long run is bound to have a tick somewhere in
// it, so only a burst with evidence counts as beginning at one.
fn keeps_having(beat: Beat, heavy: [Burst], unclaimed: Set<Size>, timeline: Timeline) -> Bool {
  if heavy.size < fewest_heavy { return false }
  ticks = beat.count_ticks(beat.members.keys().sorted(), timeline)
  lost = heavy.count(burst => not burst.has_any(index => beat.members.has(index)))
  if lost >= fewest_heavy and is_over(lost, most_lost_ticks, ticks) { return true }

  usual_loss = ranks.median(heavy.map(burst => timeline.loss_in(burst)))
  alike = bursts_of(unclaimed.keys().sorted(), 1).count(each => {
    not is_under(timeline.loss_in(each), least_alike_loss, usual_loss)
  })

  by_chance = F64(alike) * runs_near_tick * F64(ticks) / F64(timeline.runs.size)
  begun = heavy.count(burst => burst.evidence > 0)
  begun >= fewest_heavy and F64(begun) > times_chance * by_chance + beyond_chance
}

// Returns the bursts that the beat still has runs left out of, if such bursts keep coming.
internal fn recurring(beat: Beat, unclaimed: Set<Size>, timeline: Timeline) -> List<Burst>? {
  heavy = heavy_bursts(beat, unclaimed)
  if keeps_having(beat, heavy, unclaimed, timeline) { heavy } else { none }
}
