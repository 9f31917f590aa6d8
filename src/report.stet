// Words the report.
import unicode
import ./analysis { Analysis }
import ./baseline { Baseline }
import ./counters { Counter }
import ./ranks { Permille }
import ./run { Ending, Micros, Run }

table Mark | title: Str | share: Permille {
  fastest  | "min"      | 0
  median   | "p50"      | 500
  p90      | "p90"      | 900
  p99      | "p99"      | 990
  p999     | "p99.9"    | 999
  slowest  | "max"      | 1000
}

// Keeps every microsecond, so that a timing in the report is exactly what was observed.
pub fn time_text(time: Micros) -> Text {
  "{(time / 1000).with_commas()}.{(time % 1000).zero_pad(3)} ms"
}

test time_text {
  0         => "0.000 ms"
  42        => "0.042 ms"
  1_234_567 => "1,234.567 ms"
}

fn runs_text(count: Int) -> Text {
  "{count.with_commas()} {if count == 1 { "run" } else { "runs" }}"
}

fn reading_text(counter: Counter, value: Size) -> Text {
  match counter.unit {
    :micros => time_text(value)
    :faults => value.with_commas()
    :kib => "{value.with_commas()} KiB"
  }
}

fn ending_text(ending: Ending) -> Text {
  match ending {
    :exited(code) => "exit code {code}"
    :killed(signal) => "signal {signal}"
  }
}

// Lays out a table whose first `labels` columns are aligned left, and the rest right.
fn table_text(rows: [List<Text>], labels: Size) -> Text {
  alignments = List.filled_by(rows[0].size, column => {
    if column < labels { unicode.Align.left } else { unicode.Align.right }
  })

  unicode.format_table(rows, alignments).lines().map(line => "  {line}\n").join("")
}

fn heading(command: Str, runs: [Run]) -> Text {
  var text = "{runs_text(runs.size)} of: {command}\n"
  if runs.find_where(run => run.has_failed()) is some(first) {
    failures = runs.count(run => run.has_failed())
    text += "{runs_text(failures)} failed, starting with run {first + 1} "
    text += "({ending_text(runs[first].ending)}). Failed runs count like any other.\n"
  }

  text
}

fn timings(runs: [Run]) -> Text {
  times = runs.map(run => run.elapsed)
  titles = Mark.all.map(mark => copy mark.title)
  values = Mark.all.map(mark => time_text(ranks.percentile(times, mark.share)))
  "Elapsed time\n" + table_text([titles, values], labels: 0)
}

fn counter_row(counter: Counter, runs: [Run], baseline: Baseline) -> List<Text> {
  usual = baseline.usual_for(counter) else return [counter.title, "missing"]
  var row: List<Text> = [counter.title]
  for value in [usual.median, usual.low, usual.high] { row.push(reading_text(counter, value)) }
  missing = runs.count(run => run.readings.of(counter) is none)
  if missing > 0 { row.push("missing in {runs_text(missing)}") }
  row
}

fn typical_runs(runs: [Run], baseline: Baseline) -> Text {
  count = runs.count(run => not baseline.is_slow(run))
  var rows: List<List<Text>> = [["", "median", "usual from", "to"]]
  rows.push(["elapsed time", time_text(baseline.elapsed)])
  rows.push(["time on a processor", time_text(baseline.cpu_time)])
  for counter in Counter.all { rows.push(counter_row(counter, runs, baseline)) }
  "Typical: {runs_text(count)} took up to {time_text(baseline.slow_above)}\n"
    + table_text(rows, labels: 1)
}

pub fn text(command: Str, runs: [Run], analysis: Analysis) -> Text {
  require not runs.is_empty()

  [heading(command, runs), timings(runs), typical_runs(runs, analysis.baseline)].join("\n")
}
