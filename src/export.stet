// Lays out every run as CSV. No cell can hold a comma or a quote.
import ./analysis { Analysis }
import ./counters { Counter }
import ./run { Run }

// The header of a file that was saved before there were `one_thread` and `stalls_read`.
pub fn older_header() -> Text {
  columns = Counter.all.map(counter => counter.column).join(",")
  "run,group,beat,started_us,elapsed_us,cpu_us,exit_code,signal,{columns}"
}

pub fn header() -> Text { "{older_header()},one_thread,stalls_read" }

fn flag(is_set: Bool) -> Str {
  if is_set { "1" } else { "0" }
}

fn row(number: Int, group: Str, beat: Size?, run: Run, with_stalls: Bool) -> Text {
  ending = match run.ending {
    :exited(code) => "{code},"
    :killed(signal) => ",{signal}"
  }

  cells = Counter.all.map(counter => run.readings.of(counter).map(value => "{value}") else "")
  beat_number = beat.map(index => "{index + 1}") else ""
  "{number},{group},{beat_number},{run.started},{run.elapsed},{run.cpu_time},{ending},"
    + "{cells.join(",")},{flag(run.is_one_thread)},{flag(with_stalls)}\n"
}

// `with_stalls` is whether the session tried to read the machine's stalls.
pub fn write<E>(runs: [Run], analysis: Analysis, with_stalls: Bool, add: fn([u8]) fails E) {
  add("{header()}\n")
  verdicts = Map.of(analysis.slow, each => (each.index, (each.group, each.beat)))
  for index, run in runs {
    match verdicts.get(index) {
      some((group, beat)) => add(row(index + 1, group.name, beat, run, with_stalls))
      none => add(row(index + 1, "typical", none, run, with_stalls))
    }
  }
}
