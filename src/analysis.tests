import ./samples { mixed_session, sample }

test "each slow run goes to its group, and a counter comes before a beat" {
  analysis = Analysis.of(mixed_session())
  expect Group.all.map(group => analysis.members(group).map(each => each.index))
    == [[142, 399], [0], [517], [99, 199, 299, 499, 599, 699, 799, 899, 999], [871]]
  expect analysis.members(:processor).map(each => each.beat) == [none, 0]
}

// Several runs that are alike, so that a few of these make a session with ties and a real tail.
data Batch { copies: u8, elapsed: Size, cpu_time: Size, counter: Counter, reading: Size? }
type Batches = List<Batch> where 1 <= it.size <= 6

// Sorts the values and counts along them, with none of the program's code.
fn plain_p99(values: [Size]) -> Size {
  ordered = values.sorted()
  var count = 1
  while count * 100 < 99 * ordered.size { count += 1 }
  ordered[count - 1]
}

test "the rules hold in any session" (batches: Batches) {
  var runs = List<Run>()
  for batch in batches {
    for _ in 0..=batch.copies % 64 {
      var run = Run { ..sample(batch.elapsed, cpu_time: batch.cpu_time), started: runs.size * 1000 }
      run.readings.set(batch.counter, batch.reading)
      runs.push(run)
    }
  }

  analysis = Analysis.of(runs)
  grouped = Group.all.flat_map(group => analysis.members(group).map(each => each.index))
  limit = analysis.baseline.slow_above
  expect limit <= plain_p99(runs.map(run => run.elapsed))
  for index, run in runs {
    expect grouped.count(each => each == index) == if run.elapsed > limit { 1 } else { 0 }
  }

  typical = runs.filter(run => run.elapsed <= limit)
  for slow in analysis.slow {
    for estimate in slow.estimates {
      usual = plain_p99(typical.filter_map(run => run.readings.of(estimate.counter)))
      expect runs[slow.index].readings.of(estimate.counter) is some(reading) and reading > usual
    }
  }
}
