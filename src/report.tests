import ./saved
import ./samples {
  Batches, Draws, drawn_runs, file_of, mixed_session, ordinary, plain_percentile, sample,
  session_of, two_beat_session,
}

const mixed_report: [u8] = embed "../test/expected/mixed-report.txt"

fn report_on(runs: [Run], examples: Size = 3, with_stalls: Bool = true) -> Text {
  text(:command("quote EUR"), runs, Analysis.of(runs), examples, with_stalls)
}

test "a report with every group" {
  expect report_on(mixed_session()) == mixed_report.utf8_lossy()
}

test "the number of examples can be chosen" {
  count_examples = [0, 1, 99].map(n => report_on(mixed_session(), n).count("\n  run "))
  expect count_examples == [0, 5, 14]
}

test "a steady command has nothing to explain" {
  expect report_on(ordinary(200)).ends_with("\nSlow: no run took over 1.000 ms\n")
}

test "a counter that's sometimes missing is marked" {
  var runs = ordinary(200)
  runs[7].readings.set(:command_wait, none)
  expect report_on(runs).contains("0.020 ms  missing in 1 run\n")
}

// The script slept for 50 ms, while other programs kept each other waiting on other processors.
test "a cause that comes only from the machine's stalls is marked as uncertain" {
  slept = Run { ..sample(51_000, [(:machine_cpu_stall, 51_000)]), is_one_thread: false }
  expect report_on(ordinary(200) + [slept], 0).contains("""
      waiting for a processor     1     50.000 ms   100%
      Uncertain: "waiting for a processor" has 1 run only because of the machine's stalls.
      Those may be another program's, while the command slept or waited for something else.

    """)
}

fn without_stalls(take runs: List<Run>) -> List<Run> {
  for edit run in runs {
    run.readings.set(:machine_cpu_stall, none)
    run.readings.set(:machine_disk_stall, none)
  }

  runs
}

// A slow run that lost 10 ms, and its readings in milliseconds or KiB.
type Few = Int where 0 <= it <= 12
data Stalled { wait: Few, cpu_stall: Few, written: Few, disk_stall: Few, is_one_thread: Bool }
type StalledRuns = List<Stalled> where 1 <= it.size <= 8

test "the uncertain runs are those that would be in another group without the machine's stalls" (
  slow: StalledRuns,
) {
  runs = ordinary(100) + slow.map(each => {
    readings: List<(Counter, Size)> = [
      (:command_wait, 1000 * each.wait),
      (:machine_cpu_stall, 1000 * each.cpu_stall),
      (:disk_written, each.written),
      (:machine_disk_stall, 1000 * each.disk_stall),
    ]

    Run { ..sample(11_000, readings), is_one_thread: each.is_one_thread }
  })

  unstalled = without_stalls(runs)
  lines = report_on(runs).lines().map(line => copy line)
  for group in Group.all {
    certain = Analysis.of(unstalled).members(group).map(each => each.index)
    moved = Analysis.of(runs).members(group).count(each => not certain.has(each.index))
    shown = lines.filter(line => line.starts_with("  Uncertain: \"{group.title}\""))
    expect shown.map(line => numbers_in(line)) == if moved > 0 { [[moved]] } else { [] }
  }
}

test "the hint follows the table of causes, and only if the stalls weren't read" {
  slept = Run { ..sample(51_000), is_one_thread: false }
  runs = without_stalls(ordinary(200) + [slept])
  expect report_on(runs, with_stalls: false).contains("""
      unexplained      1     50.000 ms   100%
      The machine's stalls might explain 1 run: try --stalls.

    No beat
    """)
  expect not report_on(runs, with_stalls: true).contains("--stalls")
}

// Returns the number of runs in each hint.
fn hints(runs: [Run]) -> List<Int> {
  report = report_on(without_stalls(runs), with_stalls: false)
  report.lines().filter(line => line.contains("--stalls")).flat_map(line => numbers_in(line))
}

test "the hint counts a run that spent at least half of its excess off a processor" {
  (cpu_time, counts): (Size, List<Int>) = each((0, [1]), (5800, [1]), (5801, []), (40_000, []))
  run = Run { ..sample(11_000, cpu_time: cpu_time), is_one_thread: false }
  expect hints(ordinary(200) + [run]) == counts
}

test "the hint counts a run of one thread only if it used the disk" {
  counter = each(Counter.all)
  expect hints(ordinary(200) + [sample(51_000, [(counter, 1)])])
    == if counter is :major_faults | :disk_read | :disk_written { [1] } else { List<Int>() }
}

test "the hint counts runs in the beat group, and none that has a cause" {
  // Nine are in the beat group, and run 518 has no cause without its disk stall. The other
  // unexplained run computed for most of its excess.
  expect hints(mixed_session().map(run => Run { ..run, is_one_thread: false })) == [9 + 1]
}

test "the hint counts just the runs that long enough stalls would give a cause" (
  slow: StalledRuns,
  work: Few,
) {
  runs = ordinary(100) + slow.map(each => {
    readings: List<(Counter, Size)> = [
      (:machine_cpu_stall, 11_000),
      (:machine_disk_stall, 11_000),
      (:disk_written, each.written),
    ]
    Run { ..sample(11_000, readings, 800 + 1000 * work), is_one_thread: each.is_one_thread }
  })

  explained = Analysis.of(runs).slow.count(each => each.group is :processor | :disk)
  expect hints(runs).sum() == explained
}

// A tick is only seen from the start of its run, so the period is a little off 170 ms.
test "each beat is shown with its own period and runs" {
  report = report_on(two_beat_session(), 99)
  expect report.contains("""

    Beat 1, every 169.9 ms, from run 40 to run 977
      8 runs: 8 with no counter to blame
    Beat 2, every 70 runs, from run 70 to run 980
      14 runs: 14 with no counter to blame

    """)
  expect report.count("took 6.000 ms (5.000 ms excess), on beat 1\n") == 8
  expect report.count("took 3.000 ms (2.000 ms excess), on beat 2\n") == 14
  expect report.contains("took 4.000 ms (3.000 ms excess), and failed with signal 9\n")
}

// Reads the numbers in a line, and takes one such as 1,234.567 ms as microseconds.
fn numbers_in(line: Str) -> List<Int> {
  line.words().filter_map(word => word.replace(",", "").replace(".", "").to_int())
}

fn line_starting(report: Str, start: Str) -> Str {
  report.lines().first_where(line => line.starts_with(start)) else panic("a line is missing")
}

test "the report shows any session's real percentiles and counts" (batches: Batches) {
  // Runs of up to four years. Longer ones could add up to over 2,000 years, the limit of a Micros.
  runs = session_of(batches).map(run => Run { ..run, elapsed: run.elapsed % (1 << 47) })
  report = report_on(runs, runs.size)
  lines = report.lines()
  times = runs.map(run => run.elapsed)
  title = lines.find_where(line => line == "Elapsed time") else panic("every report has timings")
  expect numbers_in(lines[title + 2])
    == [0, 500, 900, 990, 999, 1000].map(share => Int(plain_percentile(times, share)))

  [typical_count, limit] = numbers_in(line_starting(report, "Typical:")) else panic("two numbers")
  typical = runs.filter(run => run.elapsed <= limit)
  expect typical_count == typical.size
  expect lines.filter(line => line.ends_with("%")).sum(line => numbers_in(line)[0])
    == runs.size - typical.size

  // With room for them all, each slow run is an example just once.
  examples = lines.filter(line => line.starts_with("  run ")).map(line => numbers_in(line))
  expect examples.size == runs.size - typical.size
  for index, run in runs {
    expect examples.filter(shown => shown[0] == index + 1).map(shown => shown[2])
      == if run.elapsed > limit { [Int(run.elapsed)] } else { List<Int>() }
  }

  for counter in Counter.all {
    row = line_starting(report, "  {counter.title}")
    readings = typical.filter_map(run => run.readings.of(counter))
    if readings.is_empty() {
      expect row.ends_with("missing") and numbers_in(row).is_empty()
    } else {
      expect numbers_in(row)[..3]
        == [500, 10, 990].map(share => Int(plain_percentile(readings, share)))
    }
  }
}

test "any session gives the same report when it's read back, but for the first line" (
  draws: Draws,
  with_stalls: Bool,
) {
  runs = drawn_runs(draws, with_stalls)
  read_back = saved.parse(file_of(runs, with_stalls))
  report =
    text(:file("runs.csv"), read_back.runs, Analysis.of(read_back.runs), 99, read_back.with_stalls)
  expect report == report_on(runs, 99, with_stalls).replace(" of: quote EUR\n", " from: runs.csv\n")
}

test rate_text {
  Rate { spikes: 0, runs: 1 }      => "0.0"
  Rate { spikes: 1, runs: 160 }    => "6.3"
  Rate { spikes: 3, runs: 20_000 } => "0.2"
  Rate { spikes: 1, runs: 20_001 } => "0.0"
  Rate { spikes: 1, runs: 3 }      => "333.3"
}

fn against_text(before: [Run], now: [Run]) -> Text {
  earlier = Analysis.of(before)
  later = Analysis.of(now)
  against("old.csv", Side { runs: before, analysis: earlier }, Side { runs: now, analysis: later })
}

test "each session's beats are listed in the order of its own report" {
  expect against_text(two_beat_session(), mixed_session())
    .ends_with("\n\nBeats before: every 169.9 ms, every 70 runs\nBeats now: every 100 runs\n")
}

test "sessions with no spikes still have the row for all" {
  expect against_text(ordinary(2000), ordinary(1)).contains("""
    Spikes: over 0.000 ms excess
      likely cause  before  per 1,000  now  per 1,000  verdict
      all                0        0.0    0        0.0  unclear

    """)
}

test "any two sessions that can be saved can be compared" (before: Draws, now: Draws) {
  (earlier, later) = (drawn_runs(before, true), drawn_runs(now, true))
  report = against_text(earlier, later)
  for (title, share) in [("p50", 500), ("p90", 900), ("p99", 990), ("p99.9", 999), ("max", 1000)] {
    expect numbers_in(line_starting(report, "  {title} "))
      == [earlier, later].map(runs => Int(plain_percentile(runs.map(run => run.elapsed), share)))
  }
}

fn budget_report(runs: [Run], budget: Budget, with_stalls: Bool = true) -> Text {
  text(:command("quote EUR"), runs, Analysis.of(runs), 3, with_stalls, budget)
}

test "the budget's part follows the notes under the table of causes" {
  slept = Run { ..sample(51_000), is_one_thread: false }
  expect budget_report(without_stalls(ordinary(2000) + [slept]), 0, with_stalls: false).contains("""
      The machine's stalls might explain 1 run: try --stalls.

    Budget: 2,001 runs took over 0.000 ms
      likely cause   runs    total over
      typical       2,000  2,000.000 ms
      unexplained       1     51.000 ms

    No beat
    """)
}

test "a steady command can miss its budget with no slow run" {
  expect budget_report(ordinary(200), 999).ends_with("""
    Slow: no run took over 1.000 ms

    Budget: 200 runs took over 0.999 ms
      likely cause  runs  total over
      typical        200    0.200 ms

    """)
}

test "a budget adds one part to any report, which counts each miss once" (
  draws: Draws,
  with_stalls: Bool,
  drawn: Budget,
) {
  runs = drawn_runs(draws, with_stalls)
  plain = report_on(runs, with_stalls: with_stalls)
  for budget in [0, drawn, runs[drawn % runs.size].elapsed] {
    report = budget_report(runs, budget, with_stalls)
    parts = report.split_text("\n\n").list()
    expect parts[3].starts_with("Slow: ") and parts[4].starts_with("Budget: ")
    expect report.replace("\n{parts[4].trim_end()}\n", "") == plain

    overs = runs.filter(run => run.elapsed > budget).map(run => run.elapsed - budget)
    shown = parts[4].lines().map(line => numbers_in(line))
    if overs.is_empty() {
      expect shown == [[budget]]
    } else {
      expect shown[0] == [overs.size, budget]
      expect shown[2..].sum(row => row[0]) == overs.size
      expect shown[2..].sum(row => row[1]) == overs.sum()
    }
  }
}
