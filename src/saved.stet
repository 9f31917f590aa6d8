// Reads a session back from its CSV file. A file is read whole, or refused.
import ./blame
import ./counters { Counter, Readings }
import ./export
import ./measure { Session }
import ./run { Ending, Run }

const max_digits = 15

pub table Fault | message: Str {
  header        | "this isn't the header of a saved session"
  cell_count    | "it has the wrong number of cells"
  number        | "a number isn't 1 to 15 digits"
  ending        | "exactly one of exit_code and signal has to be empty"
  flag          | "one_thread and stalls_read each have to be 1 or 0"
  numbering     | "the runs aren't numbered 1, 2, 3 and so on"
  overlap       | "this run starts before the previous one ended"
  stalls_change | "stalls_read has changed"
  unread_stall  | "stalls_read is 0 beside a stall"
}

pub type Refusal = no_runs | bad_line(number: Int, fault: Fault)

fn number_in(cell: [u8]) -> Size {
  if cell.size > max_digits { fail Fault.number }
  cell.parse_digits(10) else fail Fault.number
}

fn flag_in(cell: [u8]) -> Bool {
  if cell != "1" and cell != "0" { fail Fault.flag }
  cell == "1"
}

fn ending_in(exit_code: [u8], signal: [u8]) -> Ending {
  if exit_code.is_empty() == signal.is_empty() { fail Fault.ending }
  if signal.is_empty() { :exited(number_in(exit_code)) } else { :killed(number_in(signal)) }
}

fn readings_in(cells: [[u8]]) -> Readings {
  var readings = Readings {}
  for at, counter in Counter.all {
    if not cells[at].is_empty() { readings.set(counter, number_in(cells[at])) }
  }

  readings
}

fn has_stall(run: Run) -> Bool {
  Counter.all.any(
    counter => blame.is_machine_wide(counter) and run.readings.of(counter) is not none
  )
}

// An older file has no `stalls_read`.
data Row { number: Size, run: Run, stalls_read: Bool? }

fn row_in(line: [u8], is_older: Bool) -> Row {
  cells = line.split(',').list()
  flags_at = 8 + Counter.all.size
  if cells.size != flags_at + if is_older { 0 } else { 2 } { fail Fault.cell_count }

  // The group and the beat, in cells 1 and 2, are worked out afresh.
  run = Run {
    started: number_in(cells[3]),
    elapsed: number_in(cells[4]),
    cpu_time: number_in(cells[5]),
    ending: ending_in(cells[6], cells[7]),
    readings: readings_in(cells[8..flags_at]),
    is_one_thread: is_older or flag_in(cells[flags_at]),
  }

  stalls_read = if is_older { none } else { flag_in(cells[flags_at + 1]) }
  Row { number: number_in(cells[0]), run, stalls_read }
}

fn add_row(edit session: Session, row: Row) {
  if row.number != session.runs.size + 1 { fail Fault.numbering }
  if session.runs.last() is some(previous) {
    if row.run.started < previous.started + previous.elapsed { fail Fault.overlap }
    if row.stalls_read == not session.with_stalls { fail Fault.stalls_change }
  }

  if row.stalls_read == false and has_stall(row.run) { fail Fault.unread_stall }
  if row.stalls_read == true or has_stall(row.run) { session.with_stalls = true }
  session.runs.push(row.run)
}

// Whether the line has that number, and the run's start and timing.
spec fn is_line_of(line: [u8], number: Int, run: Run) -> Bool {
  line.split(',').list() is [numbered, _, _, started, elapsed, ..]
    and numbered.parse_digits(10) is some(n)
    and n == number
    and started.parse_digits(10) is some(start)
    and start == run.started
    and elapsed.parse_digits(10) is some(time)
    and time == run.elapsed
}

pub fn parse(file: [u8]) -> Session {
  // Each line after the header is one run, in order. None is skipped, and none is made up.
  claim if succeeds {
    result.runs.size == file.lines().size - 1 and result.runs.size > 0
  }

  claim if succeeds {
    every at, run in result.runs { is_line_of(file.lines()[at + 1], at + 1, run) }
  }

  // No run starts before the previous one ended.
  claim if succeeds {
    every at in 1..result.runs.size {
      result.runs[at].started >= result.runs[at - 1].started + result.runs[at - 1].elapsed
    }
  }

  // A session that's said not to have read the stalls has none to blame.
  claim if succeeds and not result.with_stalls {
    every run in result.runs {
      run.readings.of(:machine_cpu_stall) is none and run.readings.of(:machine_disk_stall) is none
    }
  }

  lines = file.lines()
  header = lines.first() else fail Refusal.no_runs
  is_older = header == export.older_header().bytes
  if not is_older and header != export.header().bytes { fail Refusal.bad_line(1, :header) }
  if lines.size == 1 { fail Refusal.no_runs }

  var session = Session { runs: [], with_stalls: false }
  for at in 1..lines.size {
    add_row(edit session, row_in(lines[at], is_older)) catch fault {
      fail Refusal.bad_line(at + 1, fault)
    }
  }

  session
}
