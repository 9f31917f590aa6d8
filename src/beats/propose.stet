// Runs the three searches, for counts of runs, chains in time and steady timers. What they find
// overlaps, since each sees most beats, and sees them again at multiples of their periods.
import ./burst { Burst, burst_reach, bursts_of }
import ./candidate { Candidate }
import ./chains { Series }
import ./counts
import ./evidence { evidence_needed }
import ./positions { Positions }
import ./timeline { Tier, Timeline }
import ./timers

// Rule: a slowdown is only seen from the start of the run that it falls in, so the time between two
// is uncertain by about this many runs.
const slack = 1.5

// Trial: what a link in time gains to make up for that slack, when it competes with a count of
// runs. With less, a timer would be listed as a count that fits it for a while.
const handicap = 0.9

// The searches for chains in time. `reach` joins slow runs into one burst if they're at most that
// many runs apart. Joining finds a job that slows several runs, but lets a stray slow run hide the
// start of one that doesn't.
//
// Trial: the tight drift is for a timer, and the loose one for a job that sleeps between ticks.
// More drift leaves a hit less evidence, and less loses late ticks.
table ChainSearch | drift: F64 | reach: Size {
  tight_runs      | 0.002      | 0
  tight_bursts    | 0.002      | burst_reach
  loose_bursts    | 0.04       | burst_reach
}

// Each tier is searched for chains in each of those ways, and once more for counts.
fn chain_searches(tiers: [Tier]) -> Int { (ChainSearch.all.size + 1) * tiers.size }

fn chain_candidates(search: ChainSearch, timeline: Timeline, tiers: [Tier]) -> List<Candidate> {
  var found = List<Candidate>()
  for tier in tiers {
    bursts = bursts_of(tier.indexes, search.reach)
    events = Positions(bursts.map(burst => timeline.starts.all[burst.first]))
    series = Series {
      events,
      chances: timeline.starts,
      step: timeline.step,
      slack: slack * timeline.step,
      drift: search.drift,
    }

    needed = chains.needed(chain_searches(tiers), bursts.size)
    for chain in chains.find(series, needed) {
      linked = chain.links.map(link => Burst { ..bursts[link.event], evidence: link.evidence })
      found.push(Candidate {
        kind: :chain,
        scale: :time,
        period: chain.period,
        peak_cost: timeline.peak_cost(linked),
        bursts: linked,
        spare_evidence: chain.evidence - needed,
        rank: chain.evidence + handicap * F64(chain.links.size),
      })
    }
  }

  found
}

// Trial: each event stands for about this many of the grids that are tried. With fewer, noise would
// get a timer too often. With more, short timers would be missed.
const grids_per_event = 100

// Trial: a steady timer is an echo if stronger beats have over this share of its hits, however many
// it has. If it were higher, a long session would list a beat's multiples. If lower, a timer that
// shares every second tick would be dropped.
const echo_share = 0.65

// Trial: a count of runs with this many ticks isn't a timer that has yet to slip, so its runs
// aren't paired. With fewer, such a timer could be listed in runs. With more, the search takes
// longer.
const long_count = 100

fn steady_candidates(timeline: Timeline, tiers: [Tier], counted: [Candidate]) -> List<Candidate> {
  var explained = Set<Size>()
  for count in counted {
    if count.bursts.size >= long_count {
      explained.extend(timers.explained_among(count.bursts.map(burst => burst.first), timeline))
    }
  }

  tiers.flat_map(tier => {
    needed = evidence_needed(F64(grids_per_event * tiers.size * tier.indexes.size))
    timers.find(timeline, tier, needed, edit explained).map(timer => {
      Candidate {
        kind: :steady,
        scale: :time,
        period: timer.period,
        peak_cost: timeline.peak_cost(timer.bursts),
        bursts: timer.bursts,
        spare_evidence: min(timer.evidence - needed, echo_share * timer.evidence),
        rank: timer.strength,
      }
    })
  })
}

internal fn candidates(timeline: Timeline) -> List<Candidate> {
  tiers = timeline.tiers()
  var counted = counts.find(timeline, tiers, chain_searches(tiers))
  chained = ChainSearch.all.flat_map(search => chain_candidates(search, timeline, tiers))
  counts.put_first(edit counted, chained, timeline.slow)
  steady = steady_candidates(timeline, tiers, counted)
  counted + chained + steady
}
