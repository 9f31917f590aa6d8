// Weighs what was seen against chance. Evidence is the log of how much likelier it is with a beat
// than without.

// Rule: a session of random slowdowns is said to have a beat with at most about this chance.
const false_alarm_rate = 0.01

// The more periods a search tries, the more evidence each needs.
internal fn evidence_needed(tries: F64) -> F64 { (tries / false_alarm_rate).ln() }

// How many times there could have been an event, and how many times there was.
internal data Tally { chances: Int, events: Int }

internal fn Tally.without(self, part: Tally) -> Tally {
  Tally { chances: @chances - part.chances, events: @events - part.events }
}

internal fn Tally.rate(self) -> F64 {
  if @events == 0 { 0.0 } else { F64(@events) / F64(@chances) }
}

// The log of how likely the events were, at their own rate.
internal fn Tally.likelihood(self) -> F64 {
  if not (0 < @events < @chances) { return 0 }
  F64(@events) * @rate().ln() + F64(@chances - @events) * (1 - @rate()).ln()
}

// The log of how much likelier the events are with a rate for each tally, than with one for both.
internal fn Tally.evidence_against(self, other: Tally) -> F64 {
  both = Tally { chances: @chances + other.chances, events: @events + other.events }
  @likelihood() + other.likelihood() - both.likelihood()
}
