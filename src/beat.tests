import random

// A made-up session, whose runs take 0.9 to 1.1 ms and are 0.1 ms apart.
data Plan {
  count: Size = 3000,
  noise: F64 = 0,  // the share of runs that are slow at random
  noise_delay: Size = 2000,
  noise_spread: Size = 2000,
  is_stormy: Bool = false,  // whether the noise comes and goes
  timers: List<Size> = [],  // periods in microseconds
  every: Size? = none,      // a period in runs
}

data Trial { beats: List<Beat>, planted: List<Size> }

fn trial(plan: Plan, seed: Int) -> Trial {
  var rng = random.new(seed)
  var runs = List<Run>(), slow = List<Size>(), planted = List<Size>()
  var now = 0, is_calm = false
  var ticks = plan.timers.map(period => rng.below(period))
  for index in 0..plan.count {
    var elapsed = 900 + rng.below(201)
    var is_planted = plan.every is some(every) and index % every == every - 1
    for at, edit tick in ticks {
      while tick < now + elapsed {
        tick += plan.timers[at]
        is_planted = true
      }
    }

    if plan.is_stormy and rng.below(100) == 0 { is_calm = not is_calm }
    is_noise = not is_calm and rng.float() < plan.noise
    if is_noise {
      elapsed += plan.noise_delay + rng.below(plan.noise_spread + 1)
    }

    if is_planted {
      elapsed += 5000
      planted.push(index)
    }

    if is_noise or is_planted { slow.push(index) }
    runs.push(Run { started: now, elapsed })
    now += elapsed + 100
  }

  Trial { beats: find(runs, runs.map(run => Size(max(run.elapsed - 1000, 0))), slow), planted }
}

// Returns each beat's period, to the nearest millisecond or run.
fn Trial.periods(self) -> List<Text> {
  @beats
    .map(beat => match beat.scale {
      :time => "{(beat.period / 1000).round()} ms"
      :runs => "{beat.period} runs"
    })
    .sorted()
}

test "a timer is found with its period, and all its runs" {
  period = each(20, 100, 500)
  result = trial(Plan { timers: [period * 1000] }, each(0..5))
  expect result.periods() == ["{period} ms"]
  expect result.beats[0].members.keys().sorted() == result.planted
}

test "a count of runs is found with its period, and all its runs" {
  period = each(2, 3, 5, 50, 400)
  result = trial(Plan { count: 2400, every: period }, 1)
  expect result.periods() == ["{period} runs"]
  expect result.beats[0].members.keys().sorted() == result.planted
}

// Finds the beats among runs of about 1 ms, of which those that are picked take 10 ms more.
fn trial_of(count: Size, is_slow: fn(Int) -> Bool) -> Trial {
  var runs = List<Run>(), planted = List<Size>(), rng = random.new(1), now = 0
  for index in 0..count {
    if is_slow(index) { planted.push(index) }
    elapsed = 1000 + rng.below(50) + if is_slow(index) { 10_000 } else { 0 }
    runs.push(Run { started: now, elapsed })
    now += elapsed + 100
  }

  Trial { beats: find(runs, runs.map(run => Size(run.elapsed - 1000)), planted), planted }
}

test "eight stretches are one beat in runs, with all of their runs" {
  (period, size) = each((5, 1), (10, 2), (500, 1), (500, 10), (500, 30), (500, 100))
  result = trial_of(8 * period, index => index % period < size)
  expect result.periods() == ["{period} runs"]
  expect result.beats[0].members.keys().sorted() == result.planted
}

test "a stretch keeps the ticks that a stray run touches, and doesn't take that run" {
  strays = [119, 330, 519, 630]
  result = trial_of(800, index => 20 <= index % 100 < 30 or strays.has(index))
  expect result.periods() == ["100 runs"]
  expect result.beats[0].members.keys().sorted()
    == result.planted.filter(index => not strays.has(index))
}

test "stretches that begin on a count and end anywhere are taken whole" {
  sizes = [5, 12, 9, 15, 7, 10, 14, 6]
  result = trial_of(800, index => index % 100 < sizes[index / 100])
  expect result.periods() == ["100 runs"]
  expect result.beats[0].members.size == sizes.sum()
}

test "stretches that keep time, and slip from any count of runs, are listed in time" {
  expect beats_for(ms => if ms % 200 < 20 { 50 } else { 0 }) == [(200.0, 200)]
}

test "a slowdown in every other run isn't taken for a longer beat, among random slow runs" {
  expect trial(Plan { count: 600, every: 2, noise: 0.02 }, each(0..3)).periods() == ["2 runs"]
}

test "a timer is found among several times as many random slow runs" {
  result = trial(Plan { timers: [250_000], noise: 0.03 }, each(0..10))
  expect result.periods() == ["250 ms"]
  expect result.planted.count(index => not result.beats[0].members.has(index)) <= 1
}

test "a timer is found among twenty times as many random slow runs, which are just as slow" {
  plan = Plan { count: 11_000, timers: [300_000], noise: 0.1, noise_delay: 4000 }
  result = trial(plan, each(0..3))
  expect result.periods() == ["300 ms"]
  expect 10 * result.planted.count(index => result.beats[0].members.has(index))
    >= 9 * result.planted.size
}

test "two beats are told apart" {
  expect trial(Plan { timers: [70_000, 190_000] }, each(0..5)).periods() == ["190 ms", "70 ms"]
}

test "a beat in time is told from one in runs" {
  result = trial(Plan { timers: [130_000], every: 170, noise: 0.005 }, each(0..5))
  expect result.periods() == ["130 ms", "170 runs"]
}

// Finds the beats among runs that start about 1 ms apart, given the excess at each moment. Returns
// each one's period and when its runs started, in milliseconds.
fn beats_over(length_ms: Int, excess_at: fn(Int) -> Micros) -> List<(F64, List<Int>)> {
  var runs = List<Run>(), excess = List<Micros>(), rng = random.new(1)
  for ms in 0..length_ms {
    // Uneven runs keep the count of runs from showing the beat.
    if excess_at(ms) == 0 and rng.below(5) == 0 { continue }
    runs.push(Run { started: ms * 1000, elapsed: 100 + excess_at(ms) })
    excess.push(excess_at(ms))
  }

  slow = List.filled_by(runs.size, i => Size(i)).filter(index => excess[index] > 0)
  find(runs, excess, slow).map(beat => {
    (beat.period / 1000, beat.members.map(index => runs[index].started / 1000).sorted())
  })
}

// Returns each beat's period and how many runs it has, in a session of two seconds.
fn beats_for(excess_at: fn(Int) -> Micros) -> List<(F64, Int)> {
  beats_over(2000, excess_at).map(((period, starts)) => (period, starts.size))
}

test "timers whose periods are a tenth apart are two beats" {
  expect beats_for(ms => if ms % 100 == 0 or ms % 110 == 55 { 50 } else { 0 })
    == [(100.0, 20), (110.0, 18)]
}

test "a job that sleeps for an uneven time between ticks is one beat" {
  var ticks = List<Int>(), at = 10
  for gap in [100, 103, 100, 97, 100, 103, 97, 103, 100, 97, 103, 97, 100, 103, 97, 100, 100] {
    ticks.push(at)
    at += gap
  }

  expect beats_for(ms => if ticks.has(ms) { 50 } else { 0 }) == [(100.0, 17)]
}

test "a stray run doesn't stand in for a tick that an exact timer skipped" {
  expect beats_for(ms => if ms == 1007 or (ms % 200 == 0 and ms != 1000) { 50 } else { 0 })
    == [(200.0, 9)]
}

test "two stray runs don't vouch for each other" {
  ticks = List.filled_by(16, i => 30 + i * 236).filter(ms => ms != 1210 and ms != 2390)
  expect beats_over(3776, ms => if ticks.has(ms) or ms == 1220 or ms == 2399 { 50 } else { 0 })
    == [(236.0, ticks)]
}

type TimerMs = Int where 60 <= it <= 300
type StrayMs = Int where -20 <= it <= 20 and it.abs() >= 3

test "an exact timer's beat has the runs at its ticks, and no run near a tick that it skipped" (
  period: TimerMs,
  strays: [StrayMs?; 4],
) {
  var ticks = List<Int>(), slow = Set<Int>()
  for tick in 0..16 {
    time = 30 + tick * period
    if tick % 5 == 0 and strays[tick / 5] is some(offset) {
      _ = slow.add(time + offset)
    } else {
      ticks.push(time)
      _ = slow.add(time)
    }
  }

  expect beats_over(16 * period, ms => if slow.has(ms) { 50 } else { 0 }) == [(F64(period), ticks)]
}

test "a job that slows a few scattered runs at each tick gets them all, light and heavy" {
  expect beats_for(ms => match ms % 100 {
    0 => 50
    phase if phase == 3 + ms / 100 % 2 => 50
    phase if phase == 6 + ms / 100 % 2 => 50
    phase if phase == 8 + ms / 100 % 3 and ms / 100 % 4 > 0 => 900
    else => 0
  }) == [(100.0, 75)]
}

test "a light, quick beat doesn't swallow a heavy one that falls on its ticks" {
  expect beats_for(ms => if ms % 200 == 0 { 800 } else if ms % 20 == 0 { 50 } else { 0 })
    == [(200.0, 10), (20.0, 90)]
}

test "a heavier job gets its runs from a quick beat, wherever they fall among that one's ticks" {
  period = each(101, 103, 107)
  beats = beats_over(6000, ms => if ms % period == 1 { 200 } else if ms % 6 == 0 { 50 } else { 0 })
  expect beats.map(((listed, _)) => listed) == [6.0, F64(period)]
  for ms in 1..6000 by period { expect beats[1].1.has(ms) }
  expect beats[0].1.size >= 950
}

test "a job on a quick beat's own ticks has to be over five times as heavy to be another beat" {
  heavy = each(Size(250), 251)
  beats = beats_over(6000, ms => if ms % 102 == 0 { heavy } else if ms % 6 == 0 { 50 } else { 0 })
  expect beats.map(((listed, _)) => listed) == if heavy > 250 { [6.0, 102.0] } else { [6.0] }
}

// Returns the beats' periods, in a session whose every `light`th run loses about 3 ms, and every
// `heavy`th about 30 ms. One run in fifty loses 5 ms more, at random.
fn nested_periods(light: Int, heavy: Int, seed: Int) -> List<Text> {
  var runs = List<Run>(), excess = List<Micros>(), slow = List<Size>()
  var rng = random.new(seed), now = 0
  for index in 0..20 * heavy {
    var lost = if index % heavy == 0 { 30_000 } else if index % light == 0 { 3000 } else { 0 }
    if rng.below(50) == 0 { lost += 5000 }
    if lost > 0 { slow.push(index) }
    elapsed = 1000 + lost + rng.below(200)
    excess.push(elapsed - 1000)
    runs.push(Run { started: now, elapsed })
    now += elapsed + 100
  }

  Trial { beats: find(runs, excess, slow), planted: [] }.periods()
}

test "a heavy beat on every tenth tick of a light one isn't listed at half its period" {
  expect nested_periods(10, 100, each(0..10)) == ["10 runs", "100 runs"]
}

// The seeds are fixed, because noise is allowed to make a false beat now and then.
test "nested beats are each listed at the period of their own runs" {
  set_time_limit(120s)
  light = each(5, 10, 16, 25)
  heavy = light * each(3..=10)
  for seed in 0..5 {
    expect nested_periods(light, heavy, seed) == ["{light} runs", "{heavy} runs"].sorted()
  }
}

test "a light beat doesn't take the runs of a heavy job that has the same period" {
  expect beats_for(ms => match ms % 50 {
    0 => 50
    20 if ms > 1200 => 5000
    else => 0
  }) == [(50.0, 16), (50.0, 40)]
}

test "a job that slows one run a little and a nearby one a lot is one beat" {
  (light, heavy, start, members) = each(
    (0, 1, 0, 80),
    (0, 1, 300, 74),
    (0, 3, 0, 80),
    (0, 3, 300, 74),
    (1, 0, 300, 74),
    (1, 0, 0, 80),
  )

  beats = beats_for(ms => match ms % 50 {
    phase if phase == light => 50
    phase if phase == heavy and ms >= start => 5000
    else => 0
  })

  expect beats.map(((period, size)) => (period.to_fixed(1), size)) == [("50.0", members)]
}

test "a beat takes a run that lost five times its usual tick, and no more" {
  (heavy, members) = each((Size(250), 40), (251, 39))
  expect beats_for(ms => if ms == 1000 { heavy } else if ms % 50 == 0 { 50 } else { 0 })
    == [(50.0, members)]
}

test "heavy ticks are on their beat once there are three, but for one that's heavier still" {
  (heavy, members) = each((Size(1), 38), (3, 39), (7, 39))
  times = [250, 400, 1150, 100, 1350, 1400, 1850]
  expect beats_for(ms => match ms {
    700 => 90_000
    _ if times[..heavy].has(ms) => 900
    _ if ms % 50 == 0 => 50
    else => 0
  }) == [(50.0, members)]
}

test "long ticks that keep coming are on their beat, with all of their runs" {
  long = [2, 3, 7, 12, 13, 19, 24, 31, 33, 38]
  expect beats_for(ms => if ms % 50 < if long.has(ms / 50) { 12 } else { 1 } { 50 } else { 0 })
    == [(50.0, 30 + 10 * 12)]
}

test "a few heavy runs at ticks aren't on the beat, if as many come by chance" {
  var rng = random.new(1)
  heavy = Set.of(List.filled_by(150, _ => rng.below(10_000)) + [1000, 3550, 8200])
  beats = beats_over(10_000, ms => if heavy.has(ms) { 900 } else if ms % 50 == 0 { 50 } else { 0 })
  expect beats == [(50.0, List.filled_by(200, i => 50 * i).filter(ms => not heavy.has(ms)))]
}

test "seven heavy ticks are enough for a period of their own" {
  expect beats_for(ms => if ms % 300 == 0 { 800 } else if ms % 100 == 0 { 50 } else { 0 })
    == [(300.0, 7), (100.0, 13)]
}

test "a heavy beat's light ticks don't take a run that's too heavy for them" {
  expect beats_for(ms => match ms % 50 {
    0 => 5000
    20 => if ms == 1020 { 1000 } else { 50 }
    else => 0
  }) == [(50.0, 79)]
}

test "a faint stretch doesn't bring in a run that's too heavy for the whole beat" {
  expect beats_for(ms => match ms {
    0..=599 if ms % 20 == 0 => 50
    1200 => 400
    _ if ms % 60 == 0 => 100
    else => 0
  }) == [(20.0, 53)]
}

test "a long slow stretch that begins at a tick isn't put down to the beat" {
  // The stretch covers three ticks, which get one run each. The other 17 have three runs and last
  // 2.6 ms, so the tick that it begins at gets five more, which start within 7.8 ms.
  expect beats_for(ms => if ms % 100 < 3 or 1000 <= ms < 1350 { 500 } else { 0 })
    == [(100.0, 3 + 17 * 3 + 5)]
}

test "a stretch in which only every third tick shows is the same beat" {
  expect beats_for(ms => if ms % (if ms < 600 { 20 } else { 60 }) == 0 { 50 } else { 0 })
    == [(20.0, 54)]
}

test "a stretch in which only every ninth tick shows is the same beat" {
  expect beats_for(ms => if ms % (if ms < 300 { 20 } else { 180 }) == 0 { 50 } else { 0 })
    == [(20.0, 25)]
}

test "a timer isn't hidden in a quicker beat that ended before it began" {
  expect beats_for(ms => if ms % (if ms < 600 { 20 } else { 142 }) == 0 { 50 } else { 0 })
    == [(20.0, 30), (142.0, 10)]
}

type LaterMs = Int where 30 <= it <= 320

test "a later stretch is only put on a beat if its runs are whole periods apart" (later: LaterMs) {
  // The pause is too long for a chain to cross, since one can't tell gaps that differ by a run.
  ticks = List.filled_by(12, i => 4000 + i * later)
  early = List.filled_by(30, i => 20 * i)
  beats = beats_over(4000 + 12 * later, ms => if early.has(ms) or ticks.has(ms) { 50 } else { 0 })
  if later % 20 == 0 {
    expect beats == [(20.0, early + ticks)]
  } else {
    expect beats == [(20.0, early), (F64(later), ticks)]
  }
}

test "a beat keeps its period when a chain at twice that is stronger" {
  expect beats_for(ms => if ms % (if ms < 600 { 20 } else { 40 }) == 0 { 50 } else { 0 })
    == [(20.0, 65)]
}

test "a second job at twice the period is another beat" {
  expect beats_for(ms => if ms % 50 == 0 or ms % 100 == 17 { 50 } else { 0 })
    == [(50.0, 40), (100.0, 20)]
}

test "a timer that skips ticks in a pattern keeps its period, if most of them show" {
  shown = each("xx.", "xxx.", "x.x.x", "xx.x.xx", "xxx..")
  beats = beats_for(ms => if ms % 20 == 0 and shown[ms / 20 % shown.size] == 'x' { 50 } else { 0 })
  expect beats.map(((period, _)) => period) == [20.0]
}

test "a session's last run isn't taken for a tick that would have come after it" {
  last = 1980 + each(4..=16)
  ticks = List.filled_by(100, i => 20 * i).filter(ms => ms % 140 != 60)
  expect beats_over(last + 1, ms => if ticks.has(ms) or ms == last { 50 } else { 0 })
    == [(20.0, ticks)]
}

test "a short timer whose job takes turns with the command gets all of the runs that it slowed" {
  period = each(16, 25)
  var rng = random.new(2), slow = List<Int>()
  for tick in 0..100 {
    slow.push(tick * period)
    if rng.below(4) > 0 { slow.push(tick * period + 3 + rng.below(6)) }
  }

  expect beats_over(100 * period, ms => if slow.has(ms) { 50 } else { 0 }) == [(F64(period), slow)]
}

test "two timers that began together aren't listed as one that divides them both" {
  // The quicker one takes the runs that they share, which may be every second tick of the other.
  (quick, slow, listed) = each((20, 30, 60.0), (20, 50, 100.0), (30, 40, 40.0), (30, 50, 50.0))
  beats = beats_for(ms => if ms % quick == 0 or ms % slow == 0 { 50 } else { 0 })
  expect beats.map(((period, _)) => period) == [F64(quick), listed]
}

// Long delays of one length space the slow runs almost evenly, though each comes by chance.
test "random slow runs have no beat" {
  set_time_limit(120s)
  (noise_delay, noise_spread) = each((500, 3000), (50_000, 0))
  plan = Plan {
    count: 1000,
    noise: each(0.01, 0.1, 0.4),
    is_stormy: each(false, true),
    noise_delay,
    noise_spread,
  }

  for seed in 0..10 { expect trial(plan, seed).beats.is_empty() }
}

test "a session with few runs has no beat" {
  expect trial(Plan { count: each(0..6), noise: 1 }, 1).beats.is_empty()
}
