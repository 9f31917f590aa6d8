// Finds chains of events that are a whole number of periods apart.
//
// Each pair of nearby events proposes a period, which predicts where the next event will be. A
// prediction that comes true is evidence, worth more the less likely it was by chance, and one that
// doesn't is evidence against. This is a sequential likelihood ratio test, so chance alone takes a
// chain's evidence up to e with a probability of about exp(-e) at most.
import ./evidence { evidence_needed }
import ./positions { Positions }

// Trial: how often a real beat is expected to show on one of its ticks. If it were higher, a few
// skipped ticks would end a chain. If lower, a chain at a fraction of the period would last.
const hit_rate = 0.8

// Trial: how many of the events that follow an event are tried as the next tick. With fewer, a beat
// among other slow runs is missed. More take longer, and raise the evidence that a chain needs.
internal const partners = 16

// Returns the evidence that a chain among that many events needs, in one of that many searches.
internal fn needed(searches: Int, events: Size) -> F64 {
  evidence_needed(F64(searches * events * min(partners, events)))
}

// The events to search, on a scale of time or of runs.
internal data Series {
  events: Positions,
  chances: read Positions,  // where an event could have been, which is at the start of any run
  step: F64,                // the usual distance between chances
  slack: F64,               // how far an event may be from its tick
  drift: F64,               // further slack, as a share of the period
}

fn Series.tolerance(self, period: F64) -> F64 { @slack + @drift * period }

// Derived: ticks need room between them, or any event would be near one. A count of every other run
// has this many tolerances to a period, and has to show.
const least_tolerances = 4.0

fn Series.can_show(self, period: F64) -> Bool {
  period > 0 and period >= least_tolerances * @tolerance(period)
}

// Two events that follow each other in a chain, the earlier first, and the ticks between them.
internal type Hop = (Size, Size, Int)

// `hop` is how the chain got to the event, and is none for the event that it started from.
internal data Link { event: Size, hop: Hop? = none, evidence: F64 = 0 }

// `ticks` is how many periods the chain was followed for, from one end to the other.
internal data Chain { links: List<Link>, period: F64, ticks: Int = 1, evidence: F64 = 0 }

fn count_within(positions: Positions, middle: F64, reach: F64) -> F64 {
  F64(positions.count_up_to(middle + reach) - positions.count_before(middle - reach))
}

// Returns the event that's nearest to a tick, if it's near enough.
fn Series.event_at(self, tick: F64, period: F64) -> Size? {
  nearest = @events.nearest(tick)
  if (@events.all[nearest] - tick).abs() <= @tolerance(period) { nearest } else { none }
}

// The odds come from the period around the tick, so a noisy stretch earns little. They're counted
// in chances and not in time: long slow runs crowd out the others, and that alone spaces them
// evenly.
fn Series.hit_evidence(self, tick: F64, period: F64) -> F64 {
  events_per_chance =
    count_within(@events, tick, period / 2) / count_within(@chances, tick, period / 2)
  by_chance = events_per_chance * 2 * @tolerance(period) / @step
  (hit_rate / min(by_chance, 1.0)).ln()
}

// Trial: a chain is given up at this evidence, or this far below its best. That's after two misses
// at first, and after eight in a row once it's strong. Sooner breaks up a beat that skips, and
// later takes longer.
const worst_evidence = -3.0
const worst_fall = 12.0

// Carries a chain on past its last link, forward or backward, as far as makes it strongest. Each
// tick is predicted from the latest hit, since a job that sleeps between bursts keeps to no grid.
// It stops at a hop that's already `known`, or every stray event that's near a long chain would
// have it followed again. Returns the links that it went on to, but didn't keep.
fn Series.extend(self, edit chain: Chain, known: Set<Hop>) -> List<Link> {
  origin = @events.all[chain.links[0].event]
  var latest = chain.links[chain.links.size - 1].event, misses = 0
  var tick = @events.all[latest]
  direction = if tick < origin { -1.0 } else { 1.0 }
  var period = chain.period, ticks = chain.ticks, evidence = chain.evidence
  var best_size = chain.links.size

  while @can_show(period) and evidence > max(worst_evidence, chain.evidence - worst_fall) {
    tick += direction * period
    ticks += 1
    event = @event_at(tick, period) else {
      evidence += (1 - hit_rate).ln()
      misses += 1
      continue
    }

    hop = (min(latest, event), max(latest, event), misses + 1)
    if known.has(hop) { break }
    latest = event
    misses = 0

    link = Link { event, hop, evidence: @hit_evidence(tick, period) }
    chain.links.push(link)
    evidence += link.evidence
    tick = @events.all[event]
    period = (tick - origin).abs() / F64(ticks)
    if evidence > chain.evidence {
      best_size = chain.links.size
      chain.period = period
      chain.ticks = ticks
      chain.evidence = evidence
    }
  }

  chain.links.split_off(best_size)
}

fn middle_of(values: [F64]) -> F64 { values.sorted_by(value => value)[values.size / 2] }

fn ticks_in(gap: F64, period: F64) -> F64 { max((gap / period).round(), 1.0) }

// Returns how far `gap` is from a whole number of periods.
fn off_step(gap: F64, period: F64) -> F64 { (gap - (gap / period).round() * period).abs() }

// Rule: a link is in step with two others nearby, to within the slack plus three times the usual
// error in the chain's gaps.
const fewest_in_step = 2
const errors_allowed = 3.0

// Trial: nearby is up to this many links to either side. With fewer, a stray or two would cost a
// real link its place. With more, strays could vouch for each other.
const links_nearby = 3

// The drift lets a chain follow a job that keeps poor time, but it also lets a stray event stand in
// for a tick that didn't show. So this keeps only the links that are in step with two others
// nearby, about as closely as the chain's links usually are. Returns none if no chain is left.
fn Series.without_strays(self, chain: Chain) -> Chain? {
  places = chain.links.map(link => @events.all[link.event])
  gaps = List.filled_by(places.size - 1, i => places[i + 1] - places[i])
  usual_gap = middle_of(gaps.map(gap => gap / ticks_in(gap, chain.period)))
  limit = @slack + errors_allowed * middle_of(gaps.map(gap => off_step(gap, usual_gap)))

  var links = List<Link>()
  for at, link in chain.links {
    nearby = places[max(at - links_nearby, 0)..min(at + 1 + links_nearby, places.size)]
    in_step = nearby.count(other => off_step(other - places[at], usual_gap) <= limit)
    if in_step >= 1 + fewest_in_step { links.push(link) }  // It counts its own place too.
  }

  [first, .., last] = links else return none
  span = @events.all[last.event] - @events.all[first.event]
  Chain { ..chain, period: span / ticks_in(span, chain.period), links }
}

// Trial: if events are about as common as a beat's hits, a chain can go a long way with its
// evidence neither rising nor falling. One that got this many links isn't tried again from each of
// them, which would take quadratic time.
const long_walk = 20

// Returns the chains with at least that much evidence. They overlap, since a beat also gives chains
// at multiples of its period.
internal fn find(series: Series, least_evidence: F64) -> List<Chain> {
  var chains = List<Chain>()
  var known = Set<Hop>()
  for first in 0..series.events.all.size {
    for second in first + 1..min(first + 1 + partners, series.events.all.size) {
      hop = (Size(first), Size(second), 1)
      if known.has(hop) { continue }
      period = series.events.all[second] - series.events.all[first]
      var chain = Chain { links: [Link { event: first }, Link { event: second, hop }], period }
      beyond = series.extend(edit chain, known)
      if chain.evidence < least_evidence {
        if chain.links.size + beyond.size >= long_walk {
          known.extend((chain.links + beyond).filter_map(link => link.hop))
        }

        continue
      }

      // One gap is a rough guess at the period, so earlier ticks may have failed to start a chain.
      chain.links.reverse()
      _ = series.extend(edit chain, known)
      chain.links.reverse()
      known.extend(chain.links.filter_map(link => link.hop))
      if series.without_strays(chain) is some(steady) { chains.push(steady) }
    }
  }

  chains
}
