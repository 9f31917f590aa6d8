// Made-up runs, for the tests of several modules.
import ./counters { Counter, Readings }
import ./run { Micros, Run }

// A run of one thread, which spends 0.8 ms on a processor unless told otherwise. Any counter that
// isn't listed reads 0.
pub fn sample(elapsed: Micros, readings: [(Counter, Size)] = [], cpu_time: Micros = 800) -> Run {
  var run = Run { started: 0, elapsed, cpu_time, readings: Readings { values: [0; 8] } }
  for (counter, value) in readings { run.readings.set(counter, value) }
  run
}

// Runs that take 1 ms, with 50 to 52 minor faults and up to 20 us of waiting.
pub fn ordinary(count: Size) -> List<Run> {
  List.filled_by(count, i => sample(1000, [(:minor_faults, 50 + i % 3), (:command_wait, i % 21)]))
}
