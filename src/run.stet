// What is recorded about one run of the command.
import ./counters { Readings }

pub type Micros = Size

pub type Ending = exited(Int) | killed(Int)

pub data Run {
  started: Micros,  // since the session began
  elapsed: Micros,
  cpu_time: Micros = 0,        // of all its threads, and the processes that it waited for
  is_one_thread: Bool = true,  // whether its first thread is known to have done all of that work
  ending: Ending = :exited(0),
  readings: Readings = Readings {},
}

pub fn Run.has_failed(self) -> Bool { @ending != :exited(0) }
