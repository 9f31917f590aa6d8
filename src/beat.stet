// Looks for slowdowns that recur at a fixed period.
import ./chains { Track }
import ./ranks
import ./run { Micros, Run }

// A beat keeps time, as a timer does, or counts runs, as a log does that's rotated when it's full.
pub type Scale = time | runs

pub data Beat {
  scale: Scale,
  period: F64,         // in microseconds or in runs
  usual_cost: Micros,  // what the slowest run of a tick usually lost
  members: Set<Size>,  // the indexes of its slow runs
}

// The chance that a session of random slowdowns is said to have a beat is at most about this.
const false_alarm_rate = 0.01

// A beat doesn't explain a run that lost over this many times what its ticks usually cost.
const heaviest_share = 5

// Nor does it explain a run that starts after a tick has gone on for this many times its usual
// length. Otherwise any slow stretch that began at a tick would be put down to the beat.
const longest_share = 3

// One job may slow several runs, up to this far apart.
const burst_reach = 4

// - `slack` is in runs. A slowdown is only seen from the start of the run that it falls in, so the
//   gap between two is uncertain by a run or so.
// - `reach` joins slow runs into one burst if they're at most that many runs apart. Joining finds a
//   job that slows several runs, but lets a stray slow run hide the start of one that doesn't.
// - `handicap` makes up for that slack when searches compete, as the count of runs needs none.
table Search   | scale: Scale | slack: F64 | drift: F64 | reach: Size | handicap: F64 {
  counted      | :runs        | 0.5        | 0.0        | 0           | 0.0
  timer        | :time        | 1.5        | 0.002      | 0           | 0.9
  timer_bursts | :time        | 1.5        | 0.002      | burst_reach | 0.9
  loose_bursts | :time        | 1.5        | 0.04       | burst_reach | 0.9
}

// A chain, in terms of runs. Each of its bursts has the evidence that it added.
data Burst { first: Size, last: Size, evidence: F64 = 0 }
data Candidate { search: Search, period: F64, bursts: List<Burst>, spare_evidence: F64, rank: F64 }

fn bursts_of(indexes: [Size], reach: Size) -> List<Burst> {
  var bursts = List<Burst>()
  for index in indexes {
    if edit bursts.last() is some(burst) and index - burst.last <= reach {
      burst.last = index
    } else {
      bursts.push(Burst { first: index, last: index })
    }
  }

  bursts
}

// Returns all the slow runs, then their slower half, and so on. A rare, heavy beat that's lost
// among many light slowdowns stands out in one of the later lists.
fn tiers(runs: [Run], slow: [Size]) -> List<List<Size>> {
  var remaining = slow.sorted_by(index => -runs[index].elapsed)
  var lists = List<List<Size>>()
  while remaining.size >= 4 {
    lists.push(remaining.sorted())
    remaining.truncate(remaining.size.ceil_div(2))
  }

  lists
}

// Returns the median time from the start of one run to the start of the next.
fn usual_spacing(runs: [Run]) -> F64 {
  gaps = List.filled_by(runs.size - 1, i => Size(runs[i + 1].started - runs[i].started))
  F64(max(ranks.median(gaps), 1))  // The clock can't show less than a microsecond.
}

fn candidates(search: Search, runs: [Run], lists: [List<Size>]) -> List<Candidate> {
  (chances, step) = match search.scale {
    :time => (runs.map(run => F64(run.started)), usual_spacing(runs))
    :runs => (List.filled_by(runs.size, i => F64(i)), 1.0)
  }

  var found = List<Candidate>()
  for indexes in lists {
    bursts = bursts_of(indexes, search.reach)
    events = bursts.map(burst => chances[burst.first])
    track = Track { events, chances, step, slack: search.slack * step, drift: search.drift }

    // The more periods are tried, the more evidence each needs.
    tries = Search.all.size * lists.size * bursts.size * min(chains.partners, bursts.size)
    needed = (F64(tries) / false_alarm_rate).ln()
    for chain in chains.find(track, needed) {
      found.push(Candidate {
        search,
        period: chain.period,
        bursts: chain.links.map(link => Burst { ..bursts[link.event], evidence: link.evidence }),
        spare_evidence: chain.evidence - needed,
        rank: chain.evidence + search.handicap * F64(chain.links.size),
      })
    }
  }

  found
}

fn Beat.has_period(self, scale: Scale, period: F64) -> Bool {
  margin = if scale is :time { 0.02 * @period } else { 0.0 }
  @scale == scale and (@period - period).abs() <= margin
}

// Returns whether a beat in time already has a run for the tick that's nearest to this run.
fn Beat.covers(self, runs: [Run], index: Size) -> Bool {
  middle = F64(runs[index].started)
  first = runs.partition_point(run => F64(run.started) < middle - @period / 2)
  count = runs[first..].partition_point(run => F64(run.started) < middle + @period / 2)
  for near in first..first + count {
    if @members.has(near) { return true }
  }

  false
}

// Returns the median, over the bursts, of the most that one run lost.
fn usual_cost(bursts: [Burst], excess: [Micros]) -> Micros {
  ranks.median(bursts.map(burst => ranks.percentile(excess[burst.first..burst.last + 1], 1000)))
}

// Returns the median time from the start of a burst's first run to the end of its last.
fn usual_length(bursts: [Burst], runs: [Run]) -> Micros {
  ranks.median(bursts.map(burst => {
    Size(runs[burst.last].started + runs[burst.last].elapsed - runs[burst.first].started)
  }))
}

// Returns whether most of the beat's runs are in these bursts, or beside them.
fn Beat.falls_with(self, bursts: [Burst]) -> Bool {
  var near = Set<Size>()
  for burst in bursts {
    for index in max(burst.first - burst_reach, 0)..=burst.last + burst_reach { near.add(index) }
  }

  2 * @members.count(index => near.has(index)) > @members.size
}

// A beat that pauses, or hits several runs in a row, is found in pieces that share a period. A much
// heavier piece that has ticks of its own is another job.
fn Beat.has_piece(self, piece: Candidate, cost: Micros) -> Bool {
  @has_period(piece.search.scale, piece.period)
    and (cost <= heaviest_share * @usual_cost or @falls_with(piece.bursts))
}

// Shares out the slow runs among the candidates, starting with the strongest.
fn choose(found: [Candidate], runs: [Run], excess: [Micros], slow: [Size]) -> List<Beat> {
  var unclaimed = Set.of(slow)
  var beats = List<Beat>()
  for candidate in found.sorted_by(each => -each.rank) {
    // An echo of a stronger beat, as at twice its period, has little evidence of its own.
    borrowed = candidate.bursts.filter(burst => not unclaimed.has(burst.first))
    is_echo = borrowed.sum(burst => max(burst.evidence, 0.0)) > candidate.spare_evidence

    scale = candidate.search.scale
    cost = usual_cost(candidate.bursts, excess)
    if not is_echo and not beats.any(beat => beat.has_piece(candidate, cost)) {
      beats.push(Beat { scale, period: candidate.period, usual_cost: cost, members: Set() })
    }

    edit beat = beats.first_where(each => each.has_piece(candidate, cost)) else continue
    if cost > beat.usual_cost and beat.falls_with(candidate.bursts) { beat.usual_cost = cost }
    most = heaviest_share * min(cost, beat.usual_cost)
    longest = longest_share * usual_length(candidate.bursts, runs)
    for burst in candidate.bursts {
      // An echo with more slack can still fill in a tick that came late.
      if is_echo and (scale is :runs or beat.covers(runs, burst.first)) { continue }
      for index in burst.first..=burst.last {
        if runs[index].started - runs[burst.first].started > longest { break }
        if excess[index] <= most and unclaimed.swap_remove(index) { _ = beat.members.add(index) }
      }
    }
  }

  beats
}

// Where a beat is faint, only every second or third tick may show, and where it keeps breaking up,
// a chain at a multiple of its period may outlast it. Such a stretch is no heavier
// than the beat, and has its ticks to itself, which tells it from a second job with a longer
// period.
fn Beat.is_faint_part_of(self, whole: Beat, runs: [Run], excess: [Micros]) -> Bool {
  multiple = (@period / whole.period).round()
  @scale is :time
    and 2 <= multiple <= F64(chains.partners)
    and whole.has_period(@scale, @period / multiple)
    and @usual_excess(excess) <= 2 * whole.usual_excess(excess)
    and 2 * @members.count(index => whole.covers(runs, index)) < @members.size
}

fn Beat.usual_excess(self, excess: [Micros]) -> Micros {
  ranks.median(@members.map(index => excess[index]))
}

// Returns the beats, starting with the one that lost the most time. `slow` has the indexes of the
// slow runs, and `excess` has how much longer than typical each run took. No run is on two beats.
pub fn find(runs: [Run], excess: [Micros], slow: [Size]) -> List<Beat> {
  require excess.size == runs.size

  lists = tiers(runs, slow)
  if lists.is_empty() { return [] }
  found = Search.all.flat_map(search => candidates(search, runs, lists))
  chosen = choose(found, runs, excess, slow).filter(beat => not beat.members.is_empty())

  var beats = List<Beat>()
  for part in chosen.sorted_by(beat => beat.period) {
    if edit beats.first_where(beat => part.is_faint_part_of(beat, runs, excess)) is some(whole) {
      most = heaviest_share * whole.usual_cost
      whole.members.add_all(part.members.filter(index => excess[index] <= most))
    } else {
      beats.push(part)
    }
  }

  beats.sorted_by(beat => -beat.members.keys().sum(index => F64(excess[index])))
}
