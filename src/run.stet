// What is recorded about one run of the command.

pub type Micros = Size

pub type Ending = exited(Int) | killed(Int)

pub data Run {
  started: Micros,  // since the session began
  elapsed: Micros,
  ending: Ending = :exited(0),
}

pub fn Run.has_failed(self) -> Bool { @ending != :exited(0) }
