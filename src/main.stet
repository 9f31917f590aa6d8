// slowruns [OPTIONS] PROGRAM [ARGUMENT...]
import cli
import exec
import io
import printf
import system
import ./measure { Halt }
import ./report

type RunCount = Int where 1 <= it <= 1 << 56  // Any size but 0.

// Repeats a command, and explains its slowest runs.
data Options {
  runs: RunCount = 2000,  // how many times to run it
  program: cli.Setting,
  arguments: cli.Rest,
}

Options is cli.Cli {
  runs as "-n --runs N", program as "PROGRAM", arguments as "ARGUMENT"
}

const some_runs_failed: u8 = 1
const ended_early: u8 = 2
const output_lost: u8 = 3

// Writes the command as it could be typed in a shell.
fn command_text(words: [Text]) -> Text {
  is_plain = ascii_set_where(c => c.is_letter() or c.is_digit() or "%+,-./:=@_".has(c))
  quoted = words.map(word => {
    if not word.is_empty() and word.bytes.all(c => is_plain.has(c)) { return copy word }
    "'{word.replace("'", `'\''`)}'"
  })

  printf.replace_control_chars(quoted.join(" "))
}

fn halt_text(halt: Halt) -> Text {
  match halt {
    :not_runnable => "didn't start: the program is neither a binary nor a script with a #! line"
    :not_started(cause) => "didn't start: {cause}"
    :needs_terminal => "was given up, because it stopped to use the terminal"
    :interrupted(after) => "was interrupted after {report.time_text(after)}"
  }
}

fn complain(exit_code: u8, message: Str) -> u8 {
  io.report(exit_code, "slowruns: {system.unquoted_line(message)}")
}

fn main() -> u8 {
  options = cli.read<Options>("slowruns") catch e { return cli.report(e) }
  arguments = options.arguments.texts()
  session = measure.repeat(exec.any_program(options.program.setting(), arguments), options.runs)

  if not session.runs.is_empty() {
    command = command_text([copy options.program.text()] + arguments)
    io.write_stdout(report.text(command, session.runs)) catch e {
      return complain(output_lost, "{e}")
    }
  }

  if session.halt is some(halt) {
    return complain(ended_early, "run {session.runs.size + 1} {halt_text(halt)}")
  }

  if session.runs.any(run => run.has_failed()) { some_runs_failed } else { 0 }
}
