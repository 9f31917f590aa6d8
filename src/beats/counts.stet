// Finds slowdowns that come every so many runs, whether of one run or of a stretch of them.
//
// A chain can pick its way through long stretches at almost any period near the true one. So
// they're also followed by their first runs alone, and the chain that does that then takes them
// whole.
import ./burst { Burst, bursts_of }
import ./candidate { Candidate, Kind }
import ./chains { Chain, Series }
import ./evidence { Tally }
import ./positions { Positions }
import ./timeline { Tier, Timeline, fewest_searched }

// Rule: a count that never misses in this many ticks may make up for having little evidence in
// each.
const sure_ticks = 8

// Trial: a chain with this much evidence is worth checking for that. With more, eight ticks of a
// short period would be missed. With less, the search takes longer.
const least_count_evidence = 5.0

// Trial: a tick that shows without fitting is a sign of a timer that has slipped from the count,
// and weighs this much. If it were nearer 0, timers would be listed in runs. If further, uneven
// stretches would be listed in time.
const slip_weight = -2.0

// The runs of a period that are usually slow, counted from a tick. It `is_ragged` if most ticks
// don't end just there.
data Stretch { size: Size = 1, is_ragged: Bool = false }

fn Stretch.at(ticks: [Size], period: Size, slow: Tier) -> Stretch {
  // It goes as far as gives the slow runs their greatest lead, so a gap in a few ticks doesn't end
  // it.
  var size = 1, lead = 0
  for at in 1..period - 1 {
    lead += 2 * ticks.count(tick => slow.has(tick + at)) - ticks.size
    if lead <= -ticks.size { break }
    if lead > 0 {
      size = at + 1
      lead = 0
    }
  }

  even = ticks.count(tick => slow.has(tick + size - 1) and not slow.has(tick + size))
  Stretch { size, is_ragged: 2 * even <= ticks.size }
}

// Returns the part of the stretch at that tick that the session has room for, and where it starts.
fn Stretch.part_at(self, tick: Int, slow: Tier) -> (Size, [Bool]) {
  from = tick.clamp(0, slow.marks.size)
  (from, slow.marks[from..(tick + @size).clamp(from, slow.marks.size)])
}

// Whether the stretch is just at that tick. A stray slow run can hide where it begins, and then all
// of its runs have to be slow.
fn Stretch.fits_at(self, tick: Int, slow: Tier) -> Bool {
  (_, part) = @part_at(tick, slow)
  if part.first() != true { return false }
  count = part.count(is_slow => is_slow)
  count == part.size or (2 * count >= part.size and not slow.has(tick - 1))
}

fn Stretch.shows_at(self, tick: Int, slow: Tier) -> Bool {
  (_, part) = @part_at(tick, slow)
  2 * part.count(is_slow => is_slow) > part.size
}

// Returns the tick's slow runs, if they begin there or are most of the stretch.
fn Stretch.burst_at(self, tick: Int, period: Size, slow: Tier) -> Burst? {
  begins = slow.has(tick) and not slow.has(tick - 1)
  if not begins and not @shows_at(tick, slow) { return none }

  (from, part) = @part_at(tick, slow)
  first = from + try part.find(true)
  var last = from + try part.find_last_where(is_slow => is_slow)
  while @is_ragged and last + 1 < tick + period and slow.has(last + 1) { last += 1 }
  Burst { first, last }
}

// Returns the bursts at all of a chain's ticks, and past its ends for as long as the stretch shows.
// Each has that evidence if it fits.
fn Stretch.bursts(self, ticks: [Size], period: Size, evidence: F64, slow: Tier) -> List<Burst> {
  var from = Int(ticks[0]), to = Int(ticks[ticks.size - 1]), bursts = List<Burst>()
  while @shows_at(from - period, slow) { from -= period }
  while @shows_at(to + period, slow) { to += period }
  for tick in from..=to by period {
    burst = @burst_at(tick, period, slow) else continue
    weight = if @fits_at(tick, slow) {
      1.0
    } else if @shows_at(tick, slow) {
      slip_weight
    } else {
      0.0
    }

    bursts.push(Burst { ..burst, evidence: weight * evidence })
  }

  bursts
}

// Returns the evidence that the stretch fits these ticks and few other runs, if it fits enough of
// them in a row. A chain only weighs its hits, but with a short period the runs in between say as
// much.
fn Stretch.unbroken_evidence(self, bursts: [Burst], period: Size, slow: Tier) -> F64 {
  [first, .., last] = bursts else return 0
  if bursts.size < sure_ticks or last.first - first.first > (bursts.size - 1) * period { return 0 }
  if not bursts.all(burst => @fits_at(burst.first, slow)) { return 0 }

  var all = Tally { chances: last.first - first.first + 1, events: 0 }
  for index in first.first..=last.first {
    if @fits_at(index, slow) { all.events += 1 }
  }

  own = Tally { chances: bursts.size, events: bursts.size }
  own.evidence_against(all.without(own))
}

// Returns the first runs of the stretches of two runs or more, of four or more, and so on.
fn stretch_starts(indexes: [Size]) -> List<List<Size>> {
  var lists = List<List<Size>>(), stretches = bursts_of(indexes, 1), shortest = 2
  loop {
    stretches.retain(each => each.last - each.first + 1 >= shortest)
    if stretches.size < fewest_searched { return lists }
    _ = lists.push_unique(stretches.map(each => each.first))
    shortest *= 2
  }
}

fn period_of(chain: Chain) -> Size {
  chain.period.to_int(1, Size.largest()) else panic("a chain's events are apart")
}

// A search among `firsts`, which are a tier's runs, or just those that begin its stretches.
data CountSearch {
  timeline: read Timeline,
  tier: read Tier,
  chances: read Positions,  // the index of every run
  firsts: [Size],
  needed: F64,  // the evidence for a count
}

fn CountSearch.chains(self) -> List<Chain> {
  events = Positions(@firsts.map(index => F64(index)))
  series = Series { events, chances: @chances, step: 1, slack: 0.5, drift: 0 }
  chains.find(series, least_count_evidence)
}

// As with a steady timer, more events give chance more stretches of the session to pick from.
fn CountSearch.is_convincing(self, chain: Chain, stretch: Stretch, bursts: [Burst]) -> Bool {
  chain.evidence >= @needed
    or stretch.unbroken_evidence(bursts, period_of(chain), @tier)
      >= @needed + F64(@firsts.size).ln()
}

fn CountSearch.candidate(
  self,
  kind: Kind,
  chain: Chain,
  take bursts: List<Burst>,
  rank: F64,
) -> Candidate {
  Candidate {
    kind,
    scale: :runs,
    period: chain.period,
    peak_cost: @timeline.peak_cost(bursts),
    bursts,
    spare_evidence: max(chain.evidence - @needed, 0.0),
    rank,
  }
}

fn CountSearch.single_runs(self) -> List<Candidate> {
  @chains().filter_map(chain => {
    bursts = chain.links.map(link => {
      Burst { first: @firsts[link.event], last: @firsts[link.event], evidence: link.evidence }
    })

    if not @is_convincing(chain, Stretch {}, bursts) { return none }
    @candidate(:chain, chain, bursts, rank: chain.evidence)
  })
}

fn CountSearch.whole_stretches(self) -> List<Candidate> {
  @chains().filter_map(chain => {
    ticks = chain.links.map(link => @firsts[link.event])
    stretch = Stretch.at(ticks, period_of(chain), @tier)
    bursts = stretch.bursts(ticks, period_of(chain), chain.evidence / F64(ticks.size), @tier)
    if not @is_convincing(chain, stretch, bursts) { return none }
    rank = bursts.sum(burst => burst.evidence)
    @candidate(:stretches, chain, bursts, rank)
  })
}

// `searches` is how many searches for chains the session gets in all.
internal fn find(timeline: Timeline, tiers: [Tier], searches: Int) -> List<Candidate> {
  chances = Positions(List.filled_by(timeline.runs.size, i => F64(i)))
  var found = List<Candidate>()
  for tier in tiers {
    needed = chains.needed(searches, tier.indexes.size)
    found.append(
      CountSearch { timeline, tier, chances, firsts: tier.indexes, needed }.single_runs()
    )

    starts = stretch_starts(tier.indexes)
    for firsts in starts {
      more = chains.needed(searches * starts.size, firsts.size)
      found.append(CountSearch { timeline, tier, chances, firsts, needed: more }.whole_stretches())
    }
  }

  found
}

// Returns the bursts that the count fits exactly. A chain through longer stretches fits none.
fn exact_bursts(count: Candidate, slow: Tier) -> List<Burst> {
  if count.kind.marks_fits { return count.hits() }
  inside = count.bursts.count(burst => slow.has(burst.first - 1) or slow.has(burst.last + 1))
  if 2 * inside > count.bursts.size { [] } else { count.bursts }
}

// If runs are even, a count of them keeps time too, and a long stretch has room for many a chain.
// So a count that fits every link of a chain in time is ranked just ahead of it.
internal fn put_first(edit counts: [Candidate], chained: [Candidate], slow: Tier) {
  counts.sort_by(count => -count.rank)
  var strongest = List<Size?>.filled(slow.marks.size, none)  // of the counts that fit each run
  for at, count in reverse counts {
    for burst in exact_bursts(count, slow) {
      for index in burst.first..=burst.last { strongest[index] = at }
    }
  }

  for chain in chained {
    opening = chain.bursts[0]
    for at in Set.of(strongest[opening.first..opening.last + 1].filter_map(owner => owner)) {
      fits = chain.bursts.all(burst => burst.has_any(index => strongest[index] == at))
      if fits and counts[at].rank <= chain.rank { counts[at].rank = chain.rank + 1 }
    }
  }
}
