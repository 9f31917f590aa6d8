import ./samples { mixed_session, ordinary }

const mixed_report: [u8] = embed "../test/expected/mixed-report.txt"

fn report_on(runs: [Run], examples: Size = 3) -> Text {
  text("quote EUR", runs, Analysis.of(runs), examples)
}

test "a report with every group" {
  expect report_on(mixed_session()) == mixed_report.utf8_lossy()
}

test "the number of examples can be chosen" {
  count_examples = [0, 1, 99].map(n => report_on(mixed_session(), n).count("\n  run "))
  expect count_examples == [0, 5, 14]
}

test "a steady command has nothing to explain" {
  expect report_on(ordinary(200)).ends_with("\nSlow: no run took over 1.000 ms\n")
}

test "a counter that's sometimes missing is marked" {
  var runs = ordinary(200)
  runs[7].readings.set(:command_wait, none)
  expect report_on(runs).contains("0.020 ms  missing in 1 run\n")
}
