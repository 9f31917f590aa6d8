// slowruns [OPTIONS] PROGRAM [ARGUMENT...]
// slowruns [OPTIONS] --saved FILE
import cli
import exec
import io
import printf
import system
import ./analysis { Analysis }
import ./budget { Budget }
import ./compare { Side }
import ./export
import ./measure { Halt, Session }
import ./report { Source }
import ./run { Run }
import ./saved
import ./signals { Catcher }

type RunCount = Int where 1 <= it <= 1 << 56  // Any size but 0.

// Repeats a command, and explains its slowest runs.
data Options {
  runs: RunCount = 2000,  // how many times to run it
  examples: Size = 3,     // how many runs to show from each group
  csv: cli.File?,         // also save every run's timing, counters and group here
  stalls: Bool,           // also read /proc/pressure, which can blind its other monitors
  against: cli.File?,     // also compare with the session that was saved here
  saved: Bool,            // run nothing: read a saved CSV file, named in place of PROGRAM
  budget: Budget?,        // also show the runs that took over this many microseconds
  program: cli.Setting,
  arguments: cli.Rest,
}

Options is cli.Cli {
  runs as "-n --runs N",
  examples as "--examples N",
  csv as "--csv FILE",
  against as "--against FILE",
  budget as "--budget N",
  program as "PROGRAM",
  arguments as "ARGUMENT"
}

const some_runs_failed: u8 = 1
const ended_early: u8 = 2
const file_refused: u8 = 2
const output_lost: u8 = 3
const over_budget: u8 = 4

// How long a signal waits for somebody to read the report.
const report_grace = 5m

// This is a failure so that an earlier CSV file isn't replaced by an empty one.
type NothingMeasured { exit_code: u8 }

// A saved session that can't be used. The message names its file.
type Refused { message: Text }

// Signals are caught before the first run, with no time limit. They stay caught until the runs are
// analyzed and reported, and the CSV file is in place or has failed.
claim before measure.repeat(_, _, _) { Signals.catch called }
claim before Signals.catch(_, is_muted, ms) { not is_muted and ms == forever.ms() }

claim before Signals.release(_, _) {
  investigate_and_save returned _ or investigate_and_save failed
}

// Nothing in /proc/pressure is read unless the command line asks for it.
claim never uses files except [measure.repeat, io.save_or_print, load]

claim before measure.repeat(_, _, with_stalls) {
  any cli.read<Options>(_, _, _, _, _) returned options { with_stalls == options.stalls }
}

claim before load(path, _) {
  any cli.read<Options>(_, _, _, _, _) returned options {
    (options.saved and identical(path, saved_path(options)))
      or (options.against is some(file) and identical(path, file.path()))
  }
}

// Nothing is run with `--saved`, or until the file to compare with has been accepted.
claim before measure.repeat(_, _, _) {
  any cli.read<Options>(_, _, _, _, _) returned options {
    not options.saved and (options.against is none or load returned _)
  }
}

// The CSV file isn't begun if a saved file was refused, and none is read once it has been.
claim before io.save_or_print(_, _) { load never failed }
claim before load(_, _) { io.save_or_print never called }

// Writes the command as it could be typed in a shell.
fn command_text(words: [Text]) -> Text {
  is_plain = ascii_set_where(c => c.is_letter() or c.is_digit() or "%+,-./:=@_".has(c))
  quoted = words.map(word => {
    if not word.is_empty() and word.bytes.all(c => is_plain.has(c)) { return copy word }
    "'{word.replace("'", `'\''`)}'"
  })

  printf.replace_control_chars(quoted.join(" "))
}

fn halt_text(halt: Halt) -> Text {
  match halt {
    :not_runnable => "didn't start: the program is neither a binary nor a script with a #! line"
    :not_started(cause) => "didn't start: {cause}"
    :needs_terminal => "was given up, because it stopped to use the terminal"
    :interrupted(after) => "was interrupted after {report.time_text(after)}, so it has no timing"
  }
}

fn complain(exit_code: u8, message: Str) -> u8 {
  io.report(exit_code, "slowruns: {system.unquoted_line(message)}")
}

fn conclude(session: Session, allowed: Budget?) -> u8 {
  // A job never passes with over one run in a hundred past its budget, and a missed budget never
  // hides a failed run or an early end.
  spec went_well = session.halt is none and not session.runs.any(run => run.has_failed())
  spec is_over = allowed is some(limit)
    and 100 * session.runs.count(run => run.elapsed > limit) > session.runs.size

  claim (result == 4) == (went_well and is_over)
  claim (result == 0) == (went_well and not is_over)

  if session.halt is some(halt) {
    return complain(ended_early, "run {session.runs.size + 1} {halt_text(halt)}")
  }

  if session.runs.any(run => run.has_failed()) { return some_runs_failed }
  if allowed is some(limit) and budget.is_exceeded(session.runs, limit) { over_budget } else { 0 }
}

// This doesn't fail, so that the CSV file is saved even if nobody is reading the report.
fn print_report(text: Str) -> Bool {
  io.write_stdout(text) catch e {
    if e.reason is not :closed | :canceled { _ = complain(output_lost, "{e}") }
    return false
  }

  true
}

fn saved_path(options: Options) -> Path { "{options.program.setting()}" }

fn load(path: Path, name: Str) -> Session {
  // It reads just that file, and never the stalls. It gives all that was made of it.
  claim never uses files except [io.read]
  claim before io.read(opened, _) { identical(opened, path) }
  claim before io.read(opened, _) { not opened.display().starts_with("/proc/pressure") }
  claim before saved.parse(parsed) { last io.read returned file and identical(parsed, file) }
  claim if succeeds {
    last saved.parse returned session and identical(result, session)
  }

  if path.display().starts_with("/proc/pressure") {
    fail Refused { message: "{name}: the machine's stalls aren't a saved session" }
  }

  file = io.read(path) catch e { fail Refused { message: e.unquoted() } }
  saved.parse(file) catch refusal {
    fail Refused {
      message: match refusal {
        :no_runs => "{name}: it has no runs"
        :bad_line(number, fault) => "{name}: line {number}: {fault.message}"
      },
    }
  }
}

// The session that this one is compared with.
data Earlier { name: Text, runs: List<Run>, analysis: Analysis }

// It's analyzed at once, so that this doesn't come between the runs and their CSV file.
fn load_earlier(path: Path, name: Str) -> Earlier {
  claim before Analysis.of(all) { last load returned session and identical(all, session.runs) }
  claim if succeeds {
    last Analysis.of(all) returned made
      and identical(result.runs, all)
      and identical(result.analysis, made)
  }

  runs = load(path, name).runs
  analysis = Analysis.of(runs)
  Earlier { name: printf.replace_control_chars(name), runs, analysis }
}

fn source_of(options: Options) -> Source {
  if options.saved {
    return :file(printf.replace_control_chars(options.program.text()))
  }

  :command(command_text([copy options.program.text()] + options.arguments.texts()))
}

// Measures the command, unless a session was `reopened`, and prints the report. If a CSV file was
// asked for, passes it to `add_csv`.
fn investigate(
  options: Options,
  reopened: Session?,
  earlier: Earlier?,
  edit catcher: Catcher,
  add_csv: fn([u8]) fails io.Error,
) -> u8 {
  // What's analyzed, reported and saved is every run of the session.
  claim before Analysis.of(runs) {
    match reopened {
      some(session) => identical(runs, session.runs)
      none => last measure.repeat returned session and identical(runs, session.runs)
    }
  }

  claim before report.text(_, runs, analysis, _, _, _) {
    last Analysis.of(all) returned made and identical(all, runs) and identical(made, analysis)
  }

  claim before export.write(runs, analysis, _, _) {
    last Analysis.of(all) returned made and identical(all, runs) and identical(made, analysis)
  }

  // It's this session that's held to the budget, which is the one on the command line.
  claim before report.text(_, _, _, _, _, allowed) { allowed == options.budget }
  claim if succeeds and result != output_lost {
    last conclude(session, allowed) returned exit_code
      and result == exit_code
      and allowed == options.budget
      and last Analysis.of(all) returned _
      and identical(session.runs, all)
  }

  // The earlier session is "before", and this one is "now".
  claim before report.against(_, before, now) {
    earlier is some(other)
      and identical(before.runs, other.runs)
      and last Analysis.of(all) returned made
      and identical(now.runs, all)
      and identical(now.analysis, made)
  }

  // Neither output is skipped.
  claim if succeeds {
    report.text called and print_report called and (options.csv is none or export.write called)
  }

  program = exec.any_program(options.program.setting(), options.arguments.texts())

  // A signal ends the session early, and the runs that were finished still get their report.
  catcher.begin()
  session = reopened
    else catcher.interruptible(0s, () => { measure.repeat(program, options.runs, options.stalls) })

  if session.runs.is_empty() {
    fail NothingMeasured { exit_code: conclude(session, options.budget) }
  }

  source = source_of(options)
  analysis = Analysis.of(session.runs)
  var text = report.text(
    source, session.runs, analysis, options.examples, session.with_stalls, options.budget,
  )
  if earlier is some(other) {
    before = Side { runs: other.runs, analysis: other.analysis }
    text += "\n" + report.against(other.name, before, Side { runs: session.runs, analysis })
  }

  is_printed = catcher.interruptible(report_grace, () => print_report(text))
  if options.csv is not none {
    export.write(session.runs, analysis, session.with_stalls, add_csv)
  }

  if is_printed { conclude(session, options.budget) } else { output_lost }
}

fn investigate_and_save(options: Options, edit catcher: Catcher) -> u8 {
  claim before investigate(_, this, _, _, _) {
    if options.saved {
      last load returned session and identical(this, some(session))
    } else {
      this is none
    }
  }

  claim before investigate(_, _, other, _, _) {
    options.against is none or (last load_earlier returned made and identical(other, some(made)))
  }

  // Saved files are read before anything is run or written, since one may also be the CSV file.
  earlier = if options.against is some(other) {
    load_earlier(other.path(), other.text())
  } else {
    none
  }

  reopened = if options.saved { load(saved_path(options), options.program.text()) } else { none }

  file = options.csv else return investigate(options, reopened, earlier, edit catcher, _ => {})

  // The file is begun first, so that a mistake in its name doesn't cost a whole session.
  var exit_code: u8 = 0
  io.save_or_print(file.path(), add => {
    exit_code = investigate(options, reopened, earlier, edit catcher, add)
  })

  exit_code
}

fn main() -> u8 {
  options = cli.read<Options>("slowruns") catch e { return cli.report(e) }

  // As a `where` on Options, this would keep `stet needs` from tracing the program and the files.
  if options.saved and not options.arguments.texts().is_empty() {
    return cli.report(cli.invalid("slowruns", "with --saved, nothing may follow the file's name"))
  }

  var catcher = Catcher.new()
  exit_code = investigate_and_save(options, edit catcher) catch e {
    match e {
      NothingMeasured(failure) => failure.exit_code
      Refused(failure) => complain(file_refused, failure.message)
      io.Error(reason) => complain(output_lost, "{reason}")
    }
  }

  // Shells expect a program to end by the signal that it received.
  if catcher.release() is some(signal) { Signals.exit_with_signal(signal) }
  exit_code
}
