// Words the report.
import unicode
import ./analysis { Analysis, Group, SlowRun }
import ./baseline { Baseline }
import ./beats/beat { Beat }
import ./blame { Estimate }
import ./budget { Budget, Misses }
import ./compare { Comparison, Rate, Side }
import ./counters { Counter }
import ./ranks { Permille }
import ./run { Ending, Micros, Run }

table Mark | title: Str | share: Permille {
  fastest  | "min"      | 0
  median   | "p50"      | 500
  p90      | "p90"      | 900
  p99      | "p99"      | 990
  p999     | "p99.9"    | 999
  slowest  | "max"      | 1000
}

// Keeps every microsecond, so that a timing in the report is exactly what was observed.
pub fn time_text(time: Int) -> Text {
  require time >= 0

  "{(time / 1000).with_commas()}.{(time % 1000).zero_pad(3)} ms"
}

test time_text {
  0         => "0.000 ms"
  42        => "0.042 ms"
  1_234_567 => "1,234.567 ms"
}

fn runs_text(count: Int) -> Text {
  "{count.with_commas()} {if count == 1 { "run" } else { "runs" }}"
}

fn reading_text(counter: Counter, value: Size) -> Text {
  match counter.unit {
    :micros => time_text(value)
    :faults => value.with_commas()
    :kib => "{value.with_commas()} KiB"
  }
}

fn ending_text(ending: Ending) -> Text {
  match ending {
    :exited(code) => "exit code {code}"
    :killed(signal) => "signal {signal}"
  }
}

// Lays out a table whose first `labels` columns are aligned left, and the rest right.
fn table_text(rows: [List<Text>], labels: Size) -> Text {
  alignments = List.filled_by(rows[0].size, column => {
    if column < labels { unicode.Align.left } else { unicode.Align.right }
  })

  unicode.format_table(rows, alignments).lines().map(line => "  {line}\n").join("")
}

// Where the runs come from, as it's to be shown.
pub type Source = command(Text) | file(Text)

fn heading(source: Source, runs: [Run]) -> Text {
  var text = match source {
    :command(command) => "{runs_text(runs.size)} of: {command}\n"
    :file(name) => "{runs_text(runs.size)} from: {name}\n"
  }

  if runs.find_where(run => run.has_failed()) is some(first) {
    failures = runs.count(run => run.has_failed())
    text += "{runs_text(failures)} failed, starting with run {first + 1} "
    text += "({ending_text(runs[first].ending)}). Failed runs count like any other.\n"
  }

  if runs.size < 100 { text += "That's too few to show the one run in a hundred.\n" }
  text
}

fn timings(runs: [Run]) -> Text {
  times = runs.map(run => run.elapsed)
  titles = Mark.all.map(mark => copy mark.title)
  values = Mark.all.map(mark => time_text(ranks.percentile(times, mark.share)))
  "Elapsed time\n" + table_text([titles, values], labels: 0)
}

fn counter_row(counter: Counter, runs: [Run], baseline: Baseline, with_stalls: Bool) -> List<Text> {
  if blame.is_machine_wide(counter) and not with_stalls { return [counter.title, "not read"] }
  usual = baseline.usual_for(counter) else return [counter.title, "missing"]
  var row: List<Text> = [counter.title]
  for value in [usual.median, usual.low, usual.high] { row.push(reading_text(counter, value)) }
  missing = runs.count(run => run.readings.of(counter) is none)
  if missing > 0 { row.push("missing in {runs_text(missing)}") }
  row
}

fn typical_runs(runs: [Run], baseline: Baseline, with_stalls: Bool) -> Text {
  count = runs.count(run => not baseline.is_slow(run))
  var rows: List<List<Text>> = [["", "median", "usual from", "to"]]
  rows.push(["elapsed time", time_text(baseline.elapsed)])
  rows.push(["time on a processor", time_text(baseline.cpu_time)])
  for counter in Counter.all { rows.push(counter_row(counter, runs, baseline, with_stalls)) }
  "Typical: {runs_text(count)} took up to {time_text(baseline.slow_above)}\n"
    + table_text(rows, labels: 1)
}

fn period_text(beat: Beat) -> Text {
  match beat.scale {
    :time => "every {(beat.period / 1000).to_fixed(1)} ms"
    :runs => "every {beat.period.to_fixed(0)} runs"
  }
}

fn lost_time(slow: [SlowRun], runs: [Run], baseline: Baseline) -> Micros {
  slow.sum(each => baseline.excess(runs[each.index]))
}

// Returns the groups that have runs, starting with the one that lost the most time.
fn groups_by_loss(runs: [Run], analysis: Analysis) -> List<Group> {
  Group.all
    .filter(group => not analysis.members(group).is_empty())
    .sorted_by(group => -lost_time(analysis.members(group), runs, analysis.baseline))
}

fn caveats(runs: [Run], analysis: Analysis) -> Text {
  lines = groups_by_loss(runs, analysis).filter_map(group => {
    count = analysis.members(group).count(each => {
      blame.rests_on_stalls(each.estimates, analysis.baseline.excess(runs[each.index]))
    })

    if count == 0 { return none }
    "  Uncertain: \"{group.title}\" has {runs_text(count)} only because of the machine's stalls.\n"
  })

  if lines.is_empty() { return "" }
  lines.join("")
    + "  Those may be another program's, while the command slept or waited for something else.\n"
}

fn stalls_hint(runs: [Run], analysis: Analysis) -> Text {
  count = analysis.slow.count(each => {
    each.group is :beat | :unexplained
      and blame.stalls_might_explain(runs[each.index], analysis.baseline)
  })

  if count == 0 { return "" }
  "  The machine's stalls might explain {runs_text(count)}: try --stalls.\n"
}

fn summary(runs: [Run], analysis: Analysis, with_stalls: Bool) -> Text {
  limit = time_text(analysis.baseline.slow_above)
  if analysis.slow.is_empty() { return "Slow: no run took over {limit}\n" }

  total = lost_time(analysis.slow, runs, analysis.baseline)
  var rows: List<List<Text>> = [["likely cause", "runs", "total excess", "share"]]
  for group in groups_by_loss(runs, analysis) {
    members = analysis.members(group)
    lost = lost_time(members, runs, analysis.baseline)
    share = (100 * F64(lost) / F64(total)).to_fixed(0)
    rows.push([group.title, members.size.with_commas(), time_text(lost), "{share}%"])
  }

  "Slow: {runs_text(analysis.slow.size)} took over {limit}\n"
    + table_text(rows, labels: 1)
    + if with_stalls { caveats(runs, analysis) } else { stalls_hint(runs, analysis) }
}

fn budget_part(runs: [Run], analysis: Analysis, budget: Budget) -> Text {
  misses = Misses.of(runs, analysis, budget)
  if misses.count == 0 { return "Budget: no run took over {time_text(budget)}\n" }

  var rows: List<List<Text>> = [["likely cause", "runs", "total over"]]
  for row in misses.rows {
    rows.push([row.group?.title else "typical", row.runs.with_commas(), time_text(row.total_over)])
  }

  "Budget: {runs_text(misses.count)} took over {time_text(budget)}\n" + table_text(rows, labels: 1)
}

fn beat_line(index: Size, analysis: Analysis) -> Text {
  members = analysis.slow.filter(each => each.beat == index)
  shares = Group.all.filter_map(group => {
    count = members.count(each => each.group == group)
    if count == 0 { return none }
    "{count.with_commas()} {if group is :beat { "with no counter to blame" } else { group.title }}"
  })

  extent = "from run {members[0].index + 1} to run {members[members.size - 1].index + 1}"
  "Beat {index + 1}, {period_text(analysis.beats[index])}, {extent}\n"
    + "  {runs_text(members.size)}: {shares.join(", ")}\n"
}

fn beats(analysis: Analysis) -> Text {
  if analysis.beats.is_empty() { return "No beat was found.\n" }
  List.filled_by(analysis.beats.size, index => beat_line(index, analysis)).join("")
}

fn estimate_line(estimate: Estimate, run: Run, baseline: Baseline) -> Text {
  counter = estimate.counter
  reading = run.readings.of(counter) else panic("only a counter that was read has an estimate")
  usual = baseline.usual_for(counter) else panic("an estimate needs a usual range")
  "    about {time_text(estimate.time)} from {counter.title}: {reading_text(counter, reading)}, "
    + "usually up to {reading_text(counter, usual.high)}\n"
}

fn example(slow: SlowRun, run: Run, baseline: Baseline) -> Text {
  var text = "  run {slow.index + 1}, at {(F64(run.started) / 1e6).to_fixed(3)} s, "
  text += "took {time_text(run.elapsed)} ({time_text(baseline.excess(run))} excess)"
  if slow.beat is some(index) { text += ", on beat {index + 1}" }
  if run.has_failed() { text += ", and failed with {ending_text(run.ending)}" }
  text += "\n"
  for estimate in slow.estimates.sorted_by(each => -each.time) {
    text += estimate_line(estimate, run, baseline)
  }

  // With no counter to blame, this is the best clue to whether the command computed or slept.
  if slow.group is :beat | :unexplained {
    text += "    spent {time_text(run.cpu_time)} on a processor, typically {time_text(baseline.cpu_time)}\n"
  }

  text
}

fn group_examples(group: Group, runs: [Run], analysis: Analysis, count: Size) -> Text {
  members = analysis.members(group).sorted_by(each => -runs[each.index].elapsed)
  shown = members.first_items(count)
  extent = if shown.size < members.size { "the slowest {shown.size} of " } else { "" }
  title = group.title[..1].upper_ascii() + group.title[1..]
  "{title}: {extent}{runs_text(members.size)}\n"
    + shown.map(each => example(each, runs[each.index], analysis.baseline)).join("")
}

fn sections_of(
  source: Source,
  runs: [Run],
  analysis: Analysis,
  examples: Size,
  with_stalls: Bool,
  budget: Budget?,
) -> List<Text> {
  var sections: List<Text> = [
    heading(source, runs),
    timings(runs),
    typical_runs(runs, analysis.baseline, with_stalls),
    summary(runs, analysis, with_stalls),
  ]
  if budget is some(limit) { sections.push(budget_part(runs, analysis, limit)) }
  if not analysis.slow.is_empty() { sections.push(beats(analysis)) }
  if examples > 0 {
    for group in groups_by_loss(runs, analysis) {
      sections.push(group_examples(group, runs, analysis, examples))
    }
  }

  sections
}

// A budget adds its own section after the one on slow runs, and changes no other.
pub proof fn budget_adds_one_section(
  source: Source,
  runs: [Run],
  analysis: Analysis,
  examples: Size,
  with_stalls: Bool,
  budget: Budget,
) {
  claim if sections_of(source, runs, analysis, examples, with_stalls, none) returns plain {
    if sections_of(source, runs, analysis, examples, with_stalls, budget) returns held {
      held == plain[..4] + [budget_part(runs, analysis, budget)] + plain[4..]
    }
  }
}

// Shows up to `examples` runs of each group. `with_stalls` is whether the session tried to read the
// machine's stalls.
pub fn text(
  source: Source,
  runs: [Run],
  analysis: Analysis,
  examples: Size,
  with_stalls: Bool,
  budget: Budget? = none,
) -> Text {
  require not runs.is_empty()

  sections_of(source, runs, analysis, examples, with_stalls, budget).join("\n")
}

fn side_by_side(before: [Run], now: [Run]) -> Text {
  sessions = [before, now]
  var rows: List<List<Text>> = [["", "before", "now"]]
  rows.push(["runs"] + sessions.map(runs => runs.size.with_commas()))
  rows.push(["failed"] + sessions.map(runs => runs.count(run => run.has_failed()).with_commas()))
  for mark in Mark.all.filter(mark => mark is not :fastest) {
    times = sessions.map(runs => ranks.percentile(runs.map(run => run.elapsed), mark.share))
    rows.push([copy mark.title] + times.map(time => time_text(time)))
  }

  table_text(rows, labels: 1)
}

// Spikes per 1,000 runs, to one decimal. This isn't a float, so that a half is always rounded up.
fn rate_text(rate: Rate) -> Text {
  tenths = (20_000 * rate.spikes + rate.runs) / (2 * rate.runs)
  "{tenths / 10}.{tenths % 10}"
}

fn spikes_table(comparison: Comparison) -> Text {
  var rows: List<List<Text>> = [
    ["likely cause", "before", "per 1,000", "now", "per 1,000", "verdict"],
  ]
  for row in comparison.rows {
    rows.push([
      row.group?.title else "all",
      row.before.spikes.with_commas(),
      rate_text(row.before),
      row.now.spikes.with_commas(),
      rate_text(row.now),
      row.verdict.title,
    ])
  }

  "Spikes: over {time_text(comparison.bar)} excess\n" + table_text(rows, labels: 1)
}

fn periods(analysis: Analysis) -> Text {
  if analysis.beats.is_empty() { return "none" }
  analysis.beats.map(beat => period_text(beat)).join(", ")
}

// Words the report's last part. `name` is that of the file that `before` was saved in.
pub fn against(name: Str, before: Side, now: Side) -> Text {
  sections = [
    "Against: {name}\n" + side_by_side(before.runs, now.runs),
    spikes_table(Comparison.of(before, now)),
    "Beats before: {periods(before.analysis)}\nBeats now: {periods(now.analysis)}\n",
  ]

  sections.join("\n")
}
