// Lays out every run as CSV. No cell can hold a comma or a quote.
import ./counters { Counter }
import ./run { Run }

pub fn header() -> Text {
  columns = Counter.all.map(counter => counter.column).join(",")
  "run,started_us,elapsed_us,cpu_us,exit_code,signal,{columns}\n"
}

pub fn row(number: Int, run: Run) -> Text {
  ending = match run.ending {
    :exited(code) => "{code},"
    :killed(signal) => ",{signal}"
  }

  cells = Counter.all.map(counter => run.readings.of(counter).map(value => "{value}") else "")
  "{number},{run.started},{run.elapsed},{run.cpu_time},{ending},{cells.join(",")}\n"
}
