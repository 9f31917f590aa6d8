// Runs the command again and again, one run at a time, and records each run.
import exec
import system
import ./run { Ending, Micros, Run }

// Why a session ended before its last run.
pub type Halt =
  | not_runnable
  | not_started(system.FsError)
  | needs_terminal
  | interrupted(after: Micros)

pub data Session { runs: List<Run>, halt: Halt? = none }

pub fn repeat(command: exec.Command, count: Size) -> Session {
  claim (result.halt is none) == (result.runs.size == count)

  origin = Clock.monotonic_micros()
  var runs = List<Run>()
  while runs.size < count {
    run = measure_run(command, origin) catch halt { return Session { runs, halt } }
    runs.push(run)
  }

  Session { runs }
}

fn measure_run(command: exec.Command, origin: Int) -> Run {
  start = Clock.monotonic_micros()
  child = start_child(command)
  outcome = Exec.wait(child)
  elapsed = Clock.monotonic_micros() - start

  ending: Ending = match outcome {
    :exited(code) => :exited(code)
    :killed(signal) => :killed(signal)
    :stopped(_) => fail Halt.needs_terminal
    :canceled | :timed_out => fail Halt.interrupted(elapsed)
    :closed | :malformed => panic("only this function waits for the child")
  }

  reap(child)
  Run { started: start - origin, elapsed, ending }
}

// The child stays in the process table after it ends, until `reap`. It leads a group, so that
// whatever it has started can be stopped with it.
fn start_child(command: exec.Command) -> exec.Child {
  match take exec.start(command, exec.Start { group: :new_group }) {
    :started(child) => {
      Exec.defer_reaping(child, true)
      child
    }
    :not_runnable => fail Halt.not_runnable
    :failed(cause) => fail Halt.not_started(cause)
  }
}

fn reap(child: exec.Child) {
  Exec.defer_reaping(child, false)
  _ = exec.wait_for_end(child)
}
