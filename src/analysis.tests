import ./neighbors { Machine, Neighbor, any_machine, with_any_timer, with_two_timers }
import ./samples { Batches, mixed_session, plain_percentile, session_of, two_beat_session }

test "each slow run goes to its group, and a counter comes before a beat" {
  analysis = Analysis.of(mixed_session())
  expect Group.all.map(group => analysis.members(group).map(each => each.index))
    == [[142, 399], [0], [517], [99, 199, 299, 499, 599, 699, 799, 899, 999], [871]]
  expect analysis.members(:processor).map(each => each.beat) == [none, 0]
}

test "each run is given its own beat, and the beat that lost more time is first" {
  runs = two_beat_session()
  analysis = Analysis.of(runs)
  expect analysis.beats.map(found => found.scale) == [:time, :runs]
  for slow in analysis.slow {
    match runs[slow.index].elapsed {
      6000 => expect slow.beat == 0
      3000 => expect slow.beat == 1
      else => expect slow.beat is none
    }
  }
}

test "a run is too heavy for a beat by its excess, and not by its whole time" {
  var runs = mixed_session()
  runs[699].elapsed = 15_000  // The beat's runs usually take 3.5 ms, which is 2.5 ms of excess.
  expect Analysis.of(runs).members(:unexplained).map(each => each.index) == [699, 871]
}

test "the rules hold in any session" (batches: Batches) {
  runs = session_of(batches)
  analysis = Analysis.of(runs)
  grouped = Group.all.flat_map(group => analysis.members(group).map(each => each.index))
  limit = analysis.baseline.slow_above
  expect limit <= plain_percentile(runs.map(run => run.elapsed), 990)
  for index, run in runs {
    expect grouped.count(each => each == index) == if run.elapsed > limit { 1 } else { 0 }
  }

  typical = runs.filter(run => run.elapsed <= limit)
  for slow in analysis.slow {
    for estimate in slow.estimates {
      usual = plain_percentile(typical.filter_map(run => run.readings.of(estimate.counter)), 990)
      expect runs[slow.index].readings.of(estimate.counter) is some(reading) and reading > usual
    }
  }
}

type Verdict = right | wrong(Text) | not_promised

// Judges the beats of a session that has one neighbor, by rule 8 in NOTES.md.
fn timer_verdict(machine: Machine, seed: Int) -> Verdict {
  session = machine.session(seed)
  analysis = Analysis.of(session.runs)
  ticks = session.delayed[0].map(delayed => {
    delayed.filter(index => analysis.baseline.is_slow(session.runs[index]))
  })

  period = F64(machine.neighbors[0].period)
  if period < 4 * F64(analysis.baseline.elapsed) or ticks.size < 50 { return :not_promised }
  if 2 * ticks.count(slow => not slow.is_empty()) <= ticks.size { return :not_promised }

  // If it never slips from one count of runs, rule 9 comes first.
  firsts = ticks.filter_map(slow => slow.first())
  if firsts.all(index => (index - firsts[0]) % (firsts[1] - firsts[0]) == 0) {
    return :not_promised
  }

  listed = "{analysis.beats.map(each => (each.period.round(), each.scale, each.members.size))}"
  [only] = analysis.beats else return :wrong(listed)
  if only.scale is :runs or (only.period - period).abs() > 0.02 * period { return :wrong(listed) }

  slowed = Set.of(ticks.flat_map(slow => slow))
  taken = slowed.count(index => only.members.has(index))
  if 10 * taken < 9 * slowed.size { :wrong("took {taken} of {slowed.size} runs") } else { :right }
}

test "a timer that's only a few runs long is listed once, at its own period" {
  (count, work_ms, period_ms, neighbor_ms) =
    each((Size(600), 20, 100, 8), (1500, 5, 33, 3), (1500, 5, 30, 3), (1500, 5, 25, 3))

  neighbor = Neighbor { period: 1000 * period_ms, work: 1000 * neighbor_ms }
  machine = Machine { count, work: 1000 * work_ms + 300, noise: 0.005, neighbors: [neighbor] }
  expect timer_verdict(machine, each(0..4)) == :right
}

// The seeds of these tests are fixed, because noise is allowed to make a false beat now and then.
test "any steady timer is listed once, at its period, with nine in ten of its runs" {
  set_time_limit(120s)
  verdicts = List.filled_by(400, seed => (seed, timer_verdict(with_any_timer(seed), seed)))
  expect verdicts.filter(((_, verdict)) => verdict is :wrong(_)).is_empty()
  expect verdicts.count(((_, verdict)) => verdict is :right) >= 300
}

test "a timer that's on every fourth run is listed in time, if it slips just once" {
  neighbor = Neighbor { period: 23_000 + each(-14, 14), work: 2400 }
  machine = Machine { count: 1500, work: 5000, spread: 0, neighbors: [neighbor] }
  expect timer_verdict(machine, each(0..5)) == :right
}

test "two short timers are told apart" {
  (quick, slow) = each((25_102, 59_695), (27_577, 44_114), (33_359, 39_171), (39_974, 176_465))
  neighbors = [Neighbor { period: quick, work: 1200 }, Neighbor { period: slow, work: 2000 }]
  machine = Machine { count: 1500, work: 5000, noise: 0.005, neighbors }
  beats = Analysis.of(machine.session(1).runs).beats
  expect beats.map(each => (each.period / 1000).round()).sorted_by(ms => ms)
    == [quick, slow].map(period => (F64(period) / 1000).round())
}

// Whether a timer's ticks are never more than a run away from some count of runs.
fn stays_by_a_count(ticks: [List<Size>]) -> Bool {
  var seen = List<(Int, Int)>()
  for tick, delayed in ticks {
    if delayed.first() is some(index) { seen.push((tick, index)) }
  }

  [first, .., last] = seen else return false
  count = (last.1 - first.1).mul_div(1, last.0 - first.0, :half_even) else panic("it's small")
  offsets = seen.map(((tick, index)) => index - tick * count).sorted()
  offsets[offsets.size - 1] - offsets[0] <= 2
}

// Judges the beats of a session that has a light neighbor and a slower one, by rule 8 in NOTES.md.
fn slower_timer_verdict(machine: Machine, seed: Int) -> Verdict {
  session = machine.session(seed)
  if stays_by_a_count(session.delayed[1]) { return :not_promised }

  analysis = Analysis.of(session.runs)
  beats = analysis.beats.sorted_by(each => each.period)
  listed = "{beats.map(each => (each.period.round(), each.scale, each.members.size))}"
  if beats.size != 2 { return :wrong(listed) }
  for at, each in beats {
    period = F64(machine.neighbors[at].period)
    if each.scale is :runs or (each.period - period).abs() > 0.02 * period { return :wrong(listed) }
  }

  shared = Set.of(session.delayed[0].flat_map(delayed => delayed))
  own = session.delayed[1].flat_map(delayed => delayed).filter(index => {
    analysis.baseline.is_slow(session.runs[index]) and not shared.has(index)
  })

  taken = own.count(index => beats[1].members.has(index))
  if 10 * taken < 9 * own.size { :wrong("took {taken} of {own.size} runs") } else { :right }
}

test "any steady timer is listed beside a quicker and lighter one, with nine in ten of its runs" {
  set_time_limit(120s)
  verdicts = List.filled_by(60, seed => (seed, slower_timer_verdict(with_two_timers(seed), seed)))
  expect verdicts.filter(((_, verdict)) => verdict is :wrong(_)).is_empty()
  expect verdicts.count(((_, verdict)) => verdict is :right) >= 55
}

test "a slowdown that comes every few runs is listed in runs, however even the runs are" {
  set_time_limit(120s)
  every = each(Size(4), 5, 6)
  for seed in 0..30 {
    machine = Machine { ..any_machine(seed), spread: [0.0, 0.003, 0.03][seed % 3], every }
    expect Analysis.of(machine.session(seed).runs).beats.map(each => (each.scale, each.period))
      == [(:runs, F64(every))]
  }
}

test "slow runs that come at random have no beat in 99 sessions of 100" {
  set_time_limit(120s)
  var false_alarms = 0
  for seed in 0..400 {
    machine = Machine { ..any_machine(seed), noise: [0.03, 0.1, 0.2, 0.35][seed % 4] }
    if not Analysis.of(machine.session(seed).runs).beats.is_empty() { false_alarms += 1 }
  }

  expect false_alarms <= 4
}

// A saved file can hold this, and it once took a tally for each run that would fit in the period.
test "a timer is found even if its period has room for a trillion runs" {
  period = 10_000_000_000_000
  var runs = List<Run>()
  for tick in 0..40 {
    runs.push(Run { started: tick * period, elapsed: 9 })
    for at in 1..10 + tick * tick % 7 {
      runs.push(Run { started: tick * period + 10 * at, elapsed: 1 })
    }
  }

  expect Analysis.of(runs).beats.map(each => (each.scale, each.period, each.members.size))
    == [(:time, F64(period), 40)]
}
