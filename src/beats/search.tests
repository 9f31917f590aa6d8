import random
import ./planted { Plan, trial_by_index, trial_by_plan, trial_by_time, trial_of_nested_counts }

test "a timer is found with its period, and all its runs" {
  period = each(20, 100, 500)
  trial = trial_by_plan(Plan { timers: [period * 1000] }, each(0..5))
  expect trial.periods() == ["{period} ms"]
  expect trial.beats[0].members.keys().sorted() == trial.planted
}

test "a count of runs is found with its period, and all its runs" {
  period = each(2, 3, 5, 50, 400)
  trial = trial_by_plan(Plan { count: 2400, every: period }, 1)
  expect trial.periods() == ["{period} runs"]
  expect trial.beats[0].members.keys().sorted() == trial.planted
}

test "eight stretches are one beat in runs, with all of their runs" {
  (period, size) = each((5, 1), (10, 2), (500, 1), (500, 10), (500, 30), (500, 100))
  trial = trial_by_index(8 * period, index => index % period < size)
  expect trial.periods() == ["{period} runs"]
  expect trial.beats[0].members.keys().sorted() == trial.planted
}

test "a stretch keeps the ticks that a stray run touches, and doesn't take that run" {
  strays = [119, 330, 519, 630]
  trial = trial_by_index(800, index => 20 <= index % 100 < 30 or strays.has(index))
  expect trial.periods() == ["100 runs"]
  expect trial.beats[0].members.keys().sorted()
    == trial.planted.filter(index => not strays.has(index))
}

test "stretches that begin on a count and end anywhere are taken whole" {
  sizes = [5, 12, 9, 15, 7, 10, 14, 6]
  trial = trial_by_index(800, index => index % 100 < sizes[index / 100])
  expect trial.periods() == ["100 runs"]
  expect trial.beats[0].members.size == sizes.sum()
}

test "stretches that keep time, and slip from any count of runs, are listed in time" {
  trial = trial_by_time(2000, ms => if ms % 200 < 20 { 50 } else { 0 })
  expect trial.sizes() == [(200.0, 200)]
}

test "a slowdown in every other run isn't taken for a longer beat, among random slow runs" {
  trial = trial_by_plan(Plan { count: 600, every: 2, noise: 0.02 }, each(0..3))
  expect trial.periods() == ["2 runs"]
}

test "a timer is found among several times as many random slow runs" {
  trial = trial_by_plan(Plan { timers: [250_000], noise: 0.03 }, each(0..10))
  expect trial.periods() == ["250 ms"]
  expect trial.planted.count(index => not trial.beats[0].members.has(index)) <= 1
}

test "a timer is found among twenty times as many random slow runs, which are just as slow" {
  plan = Plan { count: 11_000, timers: [300_000], noise: 0.1, noise_delay: 4000 }
  trial = trial_by_plan(plan, each(0..3))
  expect trial.periods() == ["300 ms"]
  expect 10 * trial.planted.count(index => trial.beats[0].members.has(index))
    >= 9 * trial.planted.size
}

test "two beats are told apart" {
  trial = trial_by_plan(Plan { timers: [70_000, 190_000] }, each(0..5))
  expect trial.periods() == ["190 ms", "70 ms"]
}

test "a beat in time is told from one in runs" {
  trial = trial_by_plan(Plan { timers: [130_000], every: 170, noise: 0.005 }, each(0..5))
  expect trial.periods() == ["130 ms", "170 runs"]
}

test "timers whose periods are a tenth apart are two beats" {
  trial = trial_by_time(2000, ms => if ms % 100 == 0 or ms % 110 == 55 { 50 } else { 0 })
  expect trial.sizes() == [(100.0, 20), (110.0, 18)]
}

test "a job that sleeps for an uneven time between ticks is one beat" {
  var ticks = List<Int>(), at = 10
  for gap in [100, 103, 100, 97, 100, 103, 97, 103, 100, 97, 103, 97, 100, 103, 97, 100, 100] {
    ticks.push(at)
    at += gap
  }

  trial = trial_by_time(2000, ms => if ticks.has(ms) { 50 } else { 0 })
  expect trial.sizes() == [(100.0, 17)]
}

test "a stray run doesn't stand in for a tick that an exact timer skipped" {
  trial = trial_by_time(2000, ms => {
    if ms == 1007 or (ms % 200 == 0 and ms != 1000) { 50 } else { 0 }
  })

  expect trial.sizes() == [(200.0, 9)]
}

test "two stray runs don't vouch for each other" {
  ticks = List.filled_by(16, i => 30 + i * 236).filter(ms => ms != 1210 and ms != 2390)
  trial = trial_by_time(3776, ms => if ticks.has(ms) or ms == 1220 or ms == 2399 { 50 } else { 0 })
  expect trial.starts() == [(236.0, ticks)]
}

type TimerMs = Int where 60 <= it <= 300
type StrayMs = Int where -20 <= it <= 20 and it.abs() >= 3

test "an exact timer's beat has the runs at its ticks, and no run near a tick that it skipped" (
  period: TimerMs,
  strays: [StrayMs?; 4],
) {
  var ticks = List<Int>(), slow = Set<Int>()
  for tick in 0..16 {
    time = 30 + tick * period
    if tick % 5 == 0 and strays[tick / 5] is some(offset) {
      _ = slow.add(time + offset)
    } else {
      ticks.push(time)
      _ = slow.add(time)
    }
  }

  trial = trial_by_time(16 * period, ms => if slow.has(ms) { 50 } else { 0 })
  expect trial.starts() == [(F64(period), ticks)]
}

test "a job that slows a few scattered runs at each tick gets them all, light and heavy" {
  trial = trial_by_time(2000, ms => match ms % 100 {
    0 => 50
    phase if phase == 3 + ms / 100 % 2 => 50
    phase if phase == 6 + ms / 100 % 2 => 50
    phase if phase == 8 + ms / 100 % 3 and ms / 100 % 4 > 0 => 900
    else => 0
  })

  expect trial.sizes() == [(100.0, 75)]
}

test "a light, quick beat doesn't swallow a heavy one that falls on its ticks" {
  trial = trial_by_time(2000, ms => if ms % 200 == 0 { 800 } else if ms % 20 == 0 { 50 } else { 0 })
  expect trial.sizes() == [(200.0, 10), (20.0, 90)]
}

test "a heavier job gets its runs from a quick beat, wherever they fall among that one's ticks" {
  period = each(101, 103, 107)
  trial = trial_by_time(6000, ms => {
    if ms % period == 1 { 200 } else if ms % 6 == 0 { 50 } else { 0 }
  })

  beats = trial.starts()
  expect beats.map(((listed, _)) => listed) == [6.0, F64(period)]
  for ms in 1..6000 by period { expect beats[1].1.has(ms) }
  expect beats[0].1.size >= 950
}

test "a job on a quick beat's own ticks has to be over five times as heavy to be another beat" {
  heavy = each(Size(250), 251)
  trial = trial_by_time(6000, ms => {
    if ms % 102 == 0 { heavy } else if ms % 6 == 0 { 50 } else { 0 }
  })

  expect trial.starts().map(((listed, _)) => listed)
    == if heavy > 250 { [6.0, 102.0] } else { [6.0] }
}

test "a heavy beat on every tenth tick of a light one isn't listed at half its period" {
  expect trial_of_nested_counts(10, 100, each(0..10)).periods() == ["10 runs", "100 runs"]
}

// The seeds are fixed, because noise is allowed to make a false beat now and then.
test "nested beats are each listed at the period of their own runs" {
  set_time_limit(120s)
  light = each(5, 10, 16, 25)
  heavy = light * each(3..=10)
  for seed in 0..5 {
    trial = trial_of_nested_counts(light, heavy, seed)
    expect trial.periods() == ["{light} runs", "{heavy} runs"].sorted()
  }
}

test "a light beat doesn't take the runs of a heavy job that has the same period" {
  trial = trial_by_time(2000, ms => match ms % 50 {
    0 => 50
    20 if ms > 1200 => 5000
    else => 0
  })

  expect trial.sizes() == [(50.0, 16), (50.0, 40)]
}

test "a job that slows one run a little and a nearby one a lot is one beat" {
  (light, heavy, start, members) = each(
    (0, 1, 0, 80),
    (0, 1, 300, 74),
    (0, 3, 0, 80),
    (0, 3, 300, 74),
    (1, 0, 300, 74),
    (1, 0, 0, 80),
  )

  trial = trial_by_time(2000, ms => match ms % 50 {
    phase if phase == light => 50
    phase if phase == heavy and ms >= start => 5000
    else => 0
  })

  expect trial.sizes().map(((period, size)) => (period.to_fixed(1), size)) == [("50.0", members)]
}

test "a beat takes a run that lost five times its usual tick, and no more" {
  (heavy, members) = each((Size(250), 40), (251, 39))
  trial = trial_by_time(2000, ms => if ms == 1000 { heavy } else if ms % 50 == 0 { 50 } else { 0 })
  expect trial.sizes() == [(50.0, members)]
}

test "heavy ticks are on their beat once there are three, but for one that's heavier still" {
  (heavy, members) = each((Size(1), 38), (3, 39), (7, 39))
  times = [250, 400, 1150, 100, 1350, 1400, 1850]
  trial = trial_by_time(2000, ms => match ms {
    700 => 90_000
    _ if times[..heavy].has(ms) => 900
    _ if ms % 50 == 0 => 50
    else => 0
  })

  expect trial.sizes() == [(50.0, members)]
}

test "long ticks that keep coming are on their beat, with all of their runs" {
  long = [2, 3, 7, 12, 13, 19, 24, 31, 33, 38]
  trial = trial_by_time(2000, ms => {
    if ms % 50 < if long.has(ms / 50) { 12 } else { 1 } { 50 } else { 0 }
  })

  expect trial.sizes() == [(50.0, 30 + 10 * 12)]
}

test "a few heavy runs at ticks aren't on the beat, if as many come by chance" {
  var rng = random.new(1)
  heavy = Set.of(List.filled_by(150, _ => rng.below(10_000)) + [1000, 3550, 8200])
  trial = trial_by_time(10_000, ms => {
    if heavy.has(ms) { 900 } else if ms % 50 == 0 { 50 } else { 0 }
  })

  expect trial.starts()
    == [(50.0, List.filled_by(200, i => 50 * i).filter(ms => not heavy.has(ms)))]
}

test "seven heavy ticks are enough for a period of their own" {
  trial = trial_by_time(2000, ms => {
    if ms % 300 == 0 { 800 } else if ms % 100 == 0 { 50 } else { 0 }
  })

  expect trial.sizes() == [(300.0, 7), (100.0, 13)]
}

test "a heavy beat's light ticks don't take a run that's too heavy for them" {
  trial = trial_by_time(2000, ms => match ms % 50 {
    0 => 5000
    20 => if ms == 1020 { 1000 } else { 50 }
    else => 0
  })

  expect trial.sizes() == [(50.0, 79)]
}

test "a faint stretch doesn't bring in a run that's too heavy for the whole beat" {
  trial = trial_by_time(2000, ms => match ms {
    0..=599 if ms % 20 == 0 => 50
    1200 => 400
    _ if ms % 60 == 0 => 100
    else => 0
  })

  expect trial.sizes() == [(20.0, 53)]
}

test "a long slow stretch that begins at a tick isn't put down to the beat" {
  // The stretch covers three ticks, which get one run each. The other 17 have three runs and last
  // 2.6 ms, so the tick that it begins at gets five more, which start within 7.8 ms.
  trial = trial_by_time(2000, ms => if ms % 100 < 3 or 1000 <= ms < 1350 { 500 } else { 0 })
  expect trial.sizes() == [(100.0, 3 + 17 * 3 + 5)]
}

test "a stretch in which only every third tick shows is the same beat" {
  trial = trial_by_time(2000, ms => if ms % (if ms < 600 { 20 } else { 60 }) == 0 { 50 } else { 0 })
  expect trial.sizes() == [(20.0, 54)]
}

test "a stretch in which only every ninth tick shows is the same beat" {
  trial = trial_by_time(2000, ms => {
    if ms % (if ms < 300 { 20 } else { 180 }) == 0 { 50 } else { 0 }
  })

  expect trial.sizes() == [(20.0, 25)]
}

test "a timer isn't hidden in a quicker beat that ended before it began" {
  trial = trial_by_time(2000, ms => {
    if ms % (if ms < 600 { 20 } else { 142 }) == 0 { 50 } else { 0 }
  })

  expect trial.sizes() == [(20.0, 30), (142.0, 10)]
}

type LaterMs = Int where 30 <= it <= 320

test "a later stretch is only put on a beat if its runs are whole periods apart" (later: LaterMs) {
  // The pause is too long for a chain to cross, since one can't tell gaps that differ by a run.
  ticks = List.filled_by(12, i => 4000 + i * later)
  early = List.filled_by(30, i => 20 * i)
  trial = trial_by_time(4000 + 12 * later, ms => {
    if early.has(ms) or ticks.has(ms) { 50 } else { 0 }
  })

  beats = trial.starts()
  if later % 20 == 0 {
    expect beats == [(20.0, early + ticks)]
  } else {
    expect beats == [(20.0, early), (F64(later), ticks)]
  }
}

test "a beat keeps its period when a chain at twice that is stronger" {
  trial = trial_by_time(2000, ms => if ms % (if ms < 600 { 20 } else { 40 }) == 0 { 50 } else { 0 })
  expect trial.sizes() == [(20.0, 65)]
}

test "a second job at twice the period is another beat" {
  trial = trial_by_time(2000, ms => if ms % 50 == 0 or ms % 100 == 17 { 50 } else { 0 })
  expect trial.sizes() == [(50.0, 40), (100.0, 20)]
}

test "a timer that skips ticks in a pattern keeps its period, if most of them show" {
  shown = each("xx.", "xxx.", "x.x.x", "xx.x.xx", "xxx..")
  trial = trial_by_time(2000, ms => {
    if ms % 20 == 0 and shown[ms / 20 % shown.size] == 'x' { 50 } else { 0 }
  })

  expect trial.sizes().map(((period, _)) => period) == [20.0]
}

test "a session's last run isn't taken for a tick that would have come after it" {
  last = 1980 + each(4..=16)
  ticks = List.filled_by(100, i => 20 * i).filter(ms => ms % 140 != 60)
  trial = trial_by_time(last + 1, ms => if ticks.has(ms) or ms == last { 50 } else { 0 })
  expect trial.starts() == [(20.0, ticks)]
}

test "a short timer whose job takes turns with the command gets all of the runs that it slowed" {
  period = each(16, 25)
  var rng = random.new(2), slow = List<Int>()
  for tick in 0..100 {
    slow.push(tick * period)
    if rng.below(4) > 0 { slow.push(tick * period + 3 + rng.below(6)) }
  }

  trial = trial_by_time(100 * period, ms => if slow.has(ms) { 50 } else { 0 })
  expect trial.starts() == [(F64(period), slow)]
}

test "two timers that began together aren't listed as one that divides them both" {
  // The quicker one takes the runs that they share, which may be every second tick of the other.
  (quick, slow, listed) = each((20, 30, 60.0), (20, 50, 100.0), (30, 40, 40.0), (30, 50, 50.0))
  trial = trial_by_time(2000, ms => if ms % quick == 0 or ms % slow == 0 { 50 } else { 0 })
  expect trial.sizes().map(((period, _)) => period) == [F64(quick), listed]
}

// Long delays of one length space the slow runs almost evenly, though each comes by chance.
test "random slow runs have no beat" {
  set_time_limit(120s)
  (noise_delay, noise_spread) = each((500, 3000), (50_000, 0))
  plan = Plan {
    count: 1000,
    noise: each(0.01, 0.1, 0.4),
    is_stormy: each(false, true),
    noise_delay,
    noise_spread,
  }

  for seed in 0..10 { expect trial_by_plan(plan, seed).beats.is_empty() }
}

test "a session with few runs has no beat" {
  expect trial_by_plan(Plan { count: each(0..6), noise: 1 }, 1).beats.is_empty()
}
