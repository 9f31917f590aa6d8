// Made-up sessions in which the command shares its processor with neighbors that wake on timers.
import random
import ./run { Run }

// At each tick that it doesn't skip, it needs the processor for `work`. Times are in microseconds.
pub data Neighbor {
  period: Int,
  work: Int,
  skip_rate: F64 = 0,
  from: Int = 0,
  ticks: Int? = none,  // none if it goes on to the end
}

pub data Machine {
  count: Size,
  work: Int,            // what a run needs, on average
  spread: F64 = 0.01,   // the most that a run's work is off that, as a share
  gap: Int = 150,       // the launcher's work between runs
  noise: F64 = 0,       // the share of runs that need up to twice as much, at random
  every: Size? = none,  // a period in runs, at which a run needs half as much again
  neighbors: List<Neighbor> = [],
}

// For each neighbor, `delayed` has the runs that it delayed at each of its ticks.
pub data Shared { runs: List<Run>, delayed: List<List<List<Size>>> }

// A neighbor gets half of the processor, so that one tick can delay two runs or more.
data Turn { from: Int, to: Int, neighbor: Size, tick: Size }

// Returns when `work` is done, if it begins at `start`.
fn finish(start: Int, work: Int, turns: [Turn]) -> Int {
  var now = start, left = work
  for turn in turns {
    if turn.to <= now { continue }
    if turn.from >= now + left { break }
    left -= max(turn.from - now, 0)
    now = max(now, turn.from)
    if 2 * left <= turn.to - now { return now + 2 * left }
    left -= (turn.to - now) / 2
    now = turn.to
  }

  now + left
}

fn part_of(time: Int, share: F64) -> Int { (F64(time) * share).to_int() else panic("it's small") }

pub fn Machine.session(self, seed: Int) -> Shared {
  var rng = random.new(seed), turns = List<Turn>(), delayed = List<List<List<Size>>>()
  firsts = @neighbors.map(each => each.from + rng.below(each.period))
  for at, each in @neighbors {
    ticks = each.ticks else (4 * @count * (@work + @gap) / each.period)
    delayed.push(List.filled(ticks, List<Size>()))
    for tick in 0..ticks {
      from = firsts[at] + tick * each.period + rng.below(100)
      if rng.float() >= each.skip_rate {
        turns.push(Turn { from, to: from + 2 * each.work, neighbor: at, tick })
      }
    }
  }

  turns.sort_by(turn => turn.from)
  var runs = List<Run>(), now = 0, past = 0
  for index in 0..@count {
    var share = 1 + @spread * (2 * rng.float() - 1)
    if rng.float() < @noise { share += rng.float() }
    if @every is some(every) and index % every == 0 { share += 0.5 }
    while past < turns.size and turns[past].to <= now { past += 1 }
    end = finish(now, part_of(@work, share), turns[past..])
    for turn in turns[past..] {
      if turn.from >= end { break }
      if turn.to > now { delayed[turn.neighbor][turn.tick].push(index) }
    }

    runs.push(Run { started: now, elapsed: end - now })
    now = finish(end, @gap, turns[past..])
  }

  for at, each in @neighbors {
    delayed[at].truncate((now - firsts[at]).ceil_div(each.period))
  }

  Shared { runs, delayed }
}

// Draws a machine with no neighbors.
pub fn any_machine(seed: Int) -> Machine {
  var rng = random.new(-1 - seed)
  Machine {
    count: 200 + rng.below(1000),
    work: [400, 1000, 5000, 20_000][rng.below(4)],
    spread: [0.002, 0.01, 0.05, 0.15][rng.below(4)],
    noise: [0.0, 0.005, 0.02, 0.05][rng.below(4)],
  }
}

// Draws a machine with a timer of 4 to 40 runs, which ticks 50 times or more. It may skip nearly
// half of its ticks, and may only be there for a part of the session.
pub fn with_any_timer(seed: Int) -> Machine {
  var rng = random.new(seed + 1_000_000)
  machine = any_machine(seed)
  period = part_of(machine.work, 4 + [0.5, 3.0, 36.0][rng.below(3)] * rng.float())
  work = part_of(machine.work, 0.15 + 4 * machine.spread + 0.5 * rng.float())
  ticks = 50 + rng.below([5, 200][rng.below(2)])
  (before, after) = if rng.below(3) == 0 { (rng.below(100), rng.below(100)) } else { (0, 0) }
  skip_rate = [0.0, 0.1, 0.45][rng.below(3)]
  neighbor = Neighbor { period, work, skip_rate, from: before * period, ticks }
  length = (before + ticks + after) * period - part_of(ticks * work, 1 - skip_rate)
  Machine { ..machine, count: length / (machine.work + machine.gap) + 4, neighbors: [neighbor] }
}

// Draws a machine with a light timer of 6 to 15 runs, and one that's 3 to 10 times as heavy. That
// ticks about 60 times, at 4 to 30 times the period, and never within a tenth of a whole multiple.
pub fn with_two_timers(seed: Int) -> Machine {
  var rng = random.new(seed + 2_000_000)
  machine = Machine { ..any_machine(seed), spread: [0.002, 0.01, 0.03][rng.below(3)] }
  light = Neighbor {
    period: part_of(machine.work, 6 + 9 * rng.float()),
    work: part_of(machine.work, 0.25 + 0.15 * rng.float()),
  }

  heavy = Neighbor {
    period: part_of(light.period, F64(4 + rng.below(26)) + 0.1 + 0.8 * rng.float()),
    work: part_of(light.work, 3 + 7 * rng.float()),
    skip_rate: [0.0, 0.2][rng.below(2)],
  }

  count = 60 * heavy.period / (machine.work + machine.gap)
  Machine { ..machine, count, neighbors: [light, heavy] }
}
