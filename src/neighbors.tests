// Made-up sessions in which the command shares its processor with neighbors that wake on timers.
import random
import ./run { Run }

// At each tick that it doesn't skip, it needs the processor for `work`. Times are in microseconds.
pub data Neighbor {
  period: Int,
  work: Int,
  skip_rate: F64 = 0,
  from: Int = 0,
  ticks: Int? = none,  // none if it goes on to the end
}

pub data Machine {
  count: Size,
  work: Int,            // what a run needs, on average
  spread: F64 = 0.01,   // the most that a run's work is off that, as a share
  gap: Int = 150,       // the launcher's work between runs
  noise: F64 = 0,       // the share of runs that need up to twice as much, at random
  every: Size? = none,  // a period in runs, at which a run needs half as much again
  neighbors: List<Neighbor> = [],
}

// For each neighbor, `delayed` has the runs that it delayed at each of its ticks.
pub data Shared { runs: List<Run>, delayed: List<List<List<Size>>> }

// A neighbor gets half of the processor, so that one tick can delay two runs or more.
data Turn { from: Int, to: Int, neighbor: Size, tick: Size }

// Returns when `work` is done, if it begins at `start`.
fn finish(start: Int, work: Int, turns: [Turn]) -> Int {
  var now = start, left = work
  for turn in turns {
    if turn.to <= now { continue }
    if turn.from >= now + left { break }
    left -= max(turn.from - now, 0)
    now = max(now, turn.from)
    if 2 * left <= turn.to - now { return now + 2 * left }
    left -= (turn.to - now) / 2
    now = turn.to
  }

  now + left
}

pub fn Machine.session(self, seed: Int) -> Shared {
  var rng = random.new(seed), turns = List<Turn>(), delayed = List<List<List<Size>>>()
  firsts = @neighbors.map(each => each.from + rng.below(each.period))
  for at, each in @neighbors {
    ticks = each.ticks else (4 * @count * (@work + @gap) / each.period)
    delayed.push(List.filled(ticks, List<Size>()))
    for tick in 0..ticks {
      from = firsts[at] + tick * each.period + rng.below(100)
      if rng.float() >= each.skip_rate {
        turns.push(Turn { from, to: from + 2 * each.work, neighbor: at, tick })
      }
    }
  }

  turns.sort_by(turn => turn.from)
  var runs = List<Run>(), now = 0, past = 0
  for index in 0..@count {
    var share = 1 + @spread * (2 * rng.float() - 1)
    if rng.float() < @noise { share += rng.float() }
    if @every is some(every) and index % every == 0 { share += 0.5 }
    while past < turns.size and turns[past].to <= now { past += 1 }
    end = finish(now, (F64(@work) * share).to_int() else panic("it's small"), turns[past..])
    for turn in turns[past..] {
      if turn.from >= end { break }
      if turn.to > now { delayed[turn.neighbor][turn.tick].push(index) }
    }

    runs.push(Run { started: now, elapsed: end - now })
    now = finish(end, @gap, turns[past..])
  }

  for at, each in @neighbors { delayed[at].truncate((now - firsts[at]).ceil_div(each.period)) }
  Shared { runs, delayed }
}
