// Runs the command again and again, one run at a time, and records each run.
import exec
import io
import system
import tasks
import ./kernel
import ./run { Ending, Micros, Run }

// How long an interrupted command has to clean up before it's killed.
const stop_grace = 2s

// Why a session ended before its last run.
pub type Halt =
  | not_runnable
  | not_started(system.FsError)
  | needs_terminal
  | interrupted(after: Micros)

// `with_stalls` is whether it tried to read the machine's stalls.
pub data Session { runs: List<Run>, with_stalls: Bool, halt: Halt? = none }

pub fn repeat(command: exec.Command, count: Size, with_stalls: Bool) -> Session {
  claim (result.halt is none) == (result.runs.size == count)
  claim result.with_stalls == with_stalls

  // Every run that finished is kept, in order.
  claim result.runs == measure_run.calls.filter_map(call => call.result)

  // Nothing in /proc/pressure is opened unasked.
  claim before kernel.contents(path) { with_stalls or not path.bytes.starts_with("/proc/pressure") }
  claim never uses files except [
    kernel.contents,
    kernel.schedstat_of,
    kernel.stat_of,
    kernel.pids,
    exec.start,
  ]

  // Printing or saving during a session could itself make a beat.
  claim never uses files except [files.read, exec.start]
  claim never uses Stdout
  claim never uses Log

  origin = Clock.monotonic_micros()
  var runs = List<Run>()
  while runs.size < count {
    run = measure_run(command, origin, with_stalls) catch halt {
      return Session { runs, with_stalls, halt }
    }

    runs.push(run)
  }

  Session { runs, with_stalls }
}

fn measure_run(command: exec.Command, origin: Int, with_stalls: Bool) -> Run {
  // A timing runs from just before the command is started until it's seen to end.
  claim before start_child(_) { Clock.monotonic_micros.calls.size == 1 }
  claim before Clock.monotonic_micros() { Clock.monotonic_micros never called or Exec.wait called }
  claim if succeeds {
    Clock.monotonic_micros.calls is [first, last]
      and first.result is some(start)
      and last.result is some(end)
      and result.elapsed == end - start
  }

  // No counter is read while the clock runs, so that it times only the command.
  claim before io.read_text(_, _) { Clock.monotonic_micros.calls.size != 1 }
  claim before stop_group(_) { Clock.monotonic_micros.calls.size != 1 }
  claim never uses files except [io.read_text, exec.start, stop_group]

  var before = kernel.totals(with_stalls)
  before.set(:launcher_wait, kernel.own_wait())
  start = Clock.monotonic_micros()
  child = start_child(command)
  outcome = Exec.wait(child)
  elapsed = Clock.monotonic_micros() - start
  launcher_wait = kernel.own_wait()

  ending: Ending = match outcome {
    :exited(code) => :exited(code)
    :killed(signal) => :killed(signal)
    :stopped(_) => fail Halt.needs_terminal
    :canceled | :timed_out => {
      stop_group(child)
      fail Halt.interrupted(elapsed)
    }
    :closed | :malformed => panic("only this function waits for the child")
  }

  // The total is read first. A thread can still be tidying up after its end is announced, and the
  // other order would take that for the work of another thread.
  :ok(user_time, system_time, _) = Exec.resource_usage(child) else panic("it isn't reaped yet")
  cpu_time = user_time + system_time
  first_thread = kernel.scheduling_of(Exec.pid(child))
  reap(child)

  var after = kernel.totals(with_stalls)
  after.set(:launcher_wait, launcher_wait)
  var readings = after.since(before)
  readings.set(:command_wait, first_thread?.waiting)
  is_one_thread = first_thread is some(thread) and cpu_time <= thread.running
  Run { started: start - origin, elapsed, cpu_time, is_one_thread, ending, readings }
}

// The child stays in the process table after it ends, until `reap`. It leads a group, so that
// whatever it has started can be stopped with it.
fn start_child(command: exec.Command) -> exec.Child {
  match take exec.start(command, exec.Start { group: :new_group }) {
    :started(child) => {
      Exec.defer_reaping(child, true)
      child
    }
    :not_runnable => fail Halt.not_runnable
    :failed(cause) => fail if tasks.is_canceled() {
      Halt.interrupted(0)
    } else {
      Halt.not_started(cause)
    }
  }
}

// `exec.stop` alone would kill the group as soon as its leader ended, which a shell does at once.
fn stop_group(child: exec.Child) {
  _ = Exec.signal(child, :term, true)
  _ = Exec.signal(child, :cont, true)  // A stopped process has to be woken to act on that.
  tasks.uncanceled(stop_grace, () => {
    while not Exec.has_ended(child) or kernel.has_live_process(Exec.pid(child)) {
      if tasks.sleep(10ms) is not :woke { break }
    }
  })

  _ = Exec.signal(child, :kill, true)
}

// The faults and disk traffic of a child only show once it's reaped, so a signal mustn't skip this.
fn reap(child: exec.Child) {
  Exec.defer_reaping(child, false)
  _ = tasks.uncanceled(forever, () => exec.wait_for_end(child))
}
