// What the searches find, before it's judged against the other findings.
import ../ranks
import ../run { Micros }
import ./burst { Burst }
import ./scale { Scale }
import ./timeline { Timeline }

// How a candidate was found: as a chain from one tick to the next, as a count of whole stretches,
// or as a steady timer. These columns are all that the code knows of how they differ.
// - `is_whole`: Its bursts have all the runs that a tick slowed, and not just some. So even an echo
//   has runs to add to a beat's ticks.
// - `is_fitted`: One grid was fitted to all of its ticks. So its period is exact, and it has been
//   shown that it isn't a fraction of the true one.
// - `has_strays`: Its bursts have all the slow runs beside a tick, whoever slowed them.
// - `marks_fits`: A burst has evidence just if the count of runs fits it exactly.
internal table Kind | is_whole: Bool | is_fitted: Bool | has_strays: Bool | marks_fits: Bool {
  chain             | false          | false           | false            | false
  stretches         | true           | false           | false            | true
  steady            | true           | true            | true             | false
}

internal data Candidate {
  kind: Kind,
  scale: Scale,
  period: F64,
  peak_cost: Micros,  // what the slowest run of a burst usually lost
  bursts: List<Burst>,
  spare_evidence: F64,  // how much it could lose to stronger beats, and not be their echo
  rank: F64,            // The highest is the first to take its runs.
}

// Returns the bursts at the ticks that its search saw.
internal fn Candidate.hits(self) -> List<Burst> { @bursts.filter(burst => burst.evidence > 0) }

// Counts the ticks that some period has, from the candidate's first burst to its last.
internal fn Candidate.ticks_on(self, scale: Scale, period: F64, timeline: Timeline) -> Int {
  scale.ticks_between(@bursts[0].first, @bursts[@bursts.size - 1].first, period, timeline)
}

internal fn Candidate.ticks(self, timeline: Timeline) -> Int {
  @ticks_on(@scale, @period, timeline)
}

// Returns the share of its ticks that slowed a run.
internal fn Candidate.show_rate(self, timeline: Timeline) -> F64 {
  F64(@bursts.size) / F64(@ticks(timeline))
}

// Returns what the run at a tick usually lost, whatever the runs beside it did.
internal fn Candidate.hit_cost(self, timeline: Timeline) -> Micros {
  lost = @hits().map(burst => timeline.excess[burst.hit()])
  if lost.is_empty() { 0 } else { ranks.median(lost) }
}

// Whether the run is in one of the piece's bursts.
internal spec fn is_in_piece(index: Size, piece: Candidate) -> Bool {
  any burst in piece.bursts { burst.first <= index <= burst.last }
}
