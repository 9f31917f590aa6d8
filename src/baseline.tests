import ./samples { ordinary, sample }

test "the slowest in a hundred are slow, however little they stand out" {
  expect slow_threshold(List.filled_by(1000, i => Size(10_000 + i))) == 10_989
}

test "a fault that hits two runs in five doesn't pass for typical" {
  expect slow_threshold(List.filled_by(1000, i => Size(if i % 5 < 2 { 5000 } else { 1000 })))
    == 1100
}

test "a command with more scatter has more room" {
  times = List.filled_by(1000, i => Size(if i < 30 { 9000 } else { 900 + i % 3 * 100 }))
  expect slow_threshold(times) == 1600
}

test "runs that all take the same time are all typical" {
  runs = List.filled(each(1, 2, 500), sample(each(0, 1000)))
  baseline = Baseline.of(runs)
  expect not runs.any(run => baseline.is_slow(run))
}

test "slow runs don't widen a counter's usual range" {
  baseline = Baseline.of(ordinary(90) + List.filled(10, sample(9000, [(:minor_faults, 4000)])))
  expect baseline.usual_for(:minor_faults) == Usual { low: 50, median: 51, high: 52 }
  expect baseline.excess(sample(9000)) == 8000
}

test "a missing reading isn't a zero" {
  var runs = ordinary(9)
  for i, edit run in runs {
    run.readings.set(:disk_read, none)
    if i < 6 { run.readings.set(:minor_faults, none) }
  }

  baseline = Baseline.of(runs)
  expect baseline.usual_for(:disk_read) is none
  expect baseline.usual_for(:minor_faults) == Usual { low: 50, median: 51, high: 52 }
}
