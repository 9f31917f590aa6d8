import ./samples { mixed_session, ordinary, sample }

fn compared(before: [Run], now: [Run]) -> Comparison {
  earlier = Analysis.of(before)
  later = Analysis.of(now)
  Comparison.of(Side { runs: before, analysis: earlier }, Side { runs: now, analysis: later })
}

fn verdict(a: Size, n: Size, b: Size, m: Size) -> Verdict {
  verdict_for(Rate { spikes: a, runs: n }, Rate { spikes: b, runs: m })
}

test verdict {
  0, 100, 0, 100                               => :unclear
  9, 100, 0, 100                               => :unclear
  10, 100, 0, 100                              => :fewer
  0, 100, 10, 100                              => :more
  200, 2000, 100, 2000                         => :fewer
  199, 2000, 100, 2000                         => :unclear
  200, 2000, 200, 4000                         => :fewer
  200, 2000, 200, 3999                         => :unclear
  400_000_000, 1_000_000_000, 1, 1_000_000_000 => :fewer
}

test "every group has its row, in a fixed order, and all comes last" {
  rows = compared(mixed_session(), ordinary(1000)).rows
  expect rows.map(row => (row.group?.name else "all", row.before.spikes, row.verdict)) == [
    ("processor", 2, :unclear),
    ("page_faults", 1, :unclear),
    ("disk", 1, :unclear),
    ("beat", 9, :unclear),
    ("unexplained", 1, :unclear),
    ("all", 14, :fewer),
  ]
}

test "a fix that leaves more slow runs, by a tighter limit, still has fewer spikes" {
  noisy = List.filled_by(2000, i => sample(if i % 50 == 7 { 9000 } else { 1000 + i * i % 401 }))
  quiet = List.filled_by(2000, i => sample(if i * i % 13 == 1 { 1150 } else { 1000 }))
  expect Analysis.of(quiet).slow.size > 5 * Analysis.of(noisy).slow.size
  expect compared(noisy, quiet).rows.last()?.verdict == :fewer
}

test "a counter that only one session has leaves just the verdict on all" {
  counter = each(Counter.all)
  var blind = ordinary(1000)
  for edit run in blind { run.readings.set(counter, none) }
  expect compared(mixed_session(), blind).rows.map(row => row.verdict)
    == List.filled(5, Verdict.not_comparable) + [:fewer]
  expect compared(blind, blind).rows.map(row => row.verdict) == [:unclear]
}

// A few runs that lost as much to one counter, and then some typical ones.
type Few = Int where 0 <= it <= 5
data Stretch { slow: Few, lost: Few, counter: Counter, typical: Few }
type Stretches = List<Stretch> where it.size <= 8
data Plan { pace: Few, repeats: Few, stretches: Stretches, lacks_disk_reads: Bool }

fn runs_of(plan: Plan) -> List<Run> {
  usual = 1000 + 250 * plan.pace
  var runs = List.filled(30 * plan.repeats + 1, sample(usual))
  for stretch in plan.stretches.repeat(plan.repeats) {
    lost = 100 * stretch.lost
    runs += List.filled(stretch.slow, sample(usual + lost, [(stretch.counter, lost)]))
    runs += List.filled(stretch.typical, sample(usual))
  }

  for at, edit run in runs {
    run.started = 3000 * at
    if plan.lacks_disk_reads { run.readings.set(:disk_read, none) }
  }

  runs
}

// Names the group of each spike, as README.md defines them.
fn plain_spikes(runs: [Run], bar: Int) -> List<Text> {
  analysis = Analysis.of(runs)
  indexes = List.filled_by(runs.size, i => i)
  stretches = indexes.split_where(i => runs[i].elapsed - analysis.baseline.elapsed <= bar)
  stretches.filter_map(stretch => {
    slowest = try stretch.min_by(i => (-runs[i].elapsed, i))
    copy analysis.slow.first_where(each => each.index == slowest)?.group.name else "typical"
  })
}

test "any two sessions compare as a plain model says" (before: Plan, now: Plan) {
  (earlier, later) = (runs_of(before), runs_of(now))
  margins =
    [earlier, later].map(runs => Baseline.of(runs)).map(each => each.slow_above - each.elapsed)
  bar = 2 * max(margins[0], margins[1])
  (spikes_before, spikes_now) = (plain_spikes(earlier, bar), plain_spikes(later, bar))

  var expected = List<Text>()
  for name in ["processor", "page_faults", "disk", "beat", "unexplained", "all"] {
    (a, n) = (spikes_before.count(each => each == name or name == "all"), earlier.size)
    (b, m) = (spikes_now.count(each => each == name or name == "all"), later.size)
    if name != "all" and a + b == 0 { continue }
    is_clear =
      max(a * m, b * n) >= 2 * min(a * m, b * n) and (a * m - b * n).pow(2) > 9 * (a + b) * n * m
    word = if name != "all" and before.lacks_disk_reads != now.lacks_disk_reads {
      "not comparable"
    } else if not is_clear {
      "unclear"
    } else if a * m > b * n {
      "fewer"
    } else {
      "more"
    }

    expected.push("{name} {a}/{n} {b}/{m} {word}")
  }

  comparison = compared(earlier, later)
  expect comparison.bar == bar
  expect expected == comparison.rows.map(row => {
    "{row.group?.name else "all"} {row.before.spikes}/{row.before.runs} "
      + "{row.now.spikes}/{row.now.runs} {row.verdict.title}"
  })
}
