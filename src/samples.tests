// Made-up runs, for the tests of several modules.
import ./analysis { Analysis }
import ./counters { Counter, Readings }
import ./export
import ./run { Micros, Run }

// A run of one thread, which spends 0.8 ms on a processor unless told otherwise. Any counter that
// isn't listed reads 0.
pub fn sample(elapsed: Micros, readings: [(Counter, Size)] = [], cpu_time: Micros = 800) -> Run {
  var run = Run { started: 0, elapsed, cpu_time, readings: Readings { values: [0; 8] } }
  for (counter, value) in readings { run.readings.set(counter, value) }
  run
}

// Runs that take 1 ms, with 50 to 52 minor faults and up to 20 us of waiting.
pub fn ordinary(count: Size) -> List<Run> {
  List.filled_by(count, i => sample(1000, [(:minor_faults, 50 + i % 3), (:command_wait, i % 21)]))
}

// A session of 1,000 runs with something for each group. Every 100th run is slow, and one of those
// also waits for a processor.
pub fn mixed_session() -> List<Run> {
  var runs = ordinary(1000)
  for index in 99..1000 by 100 { runs[index] = sample(3000 + index) }
  runs[0] = sample(21_000, [(:major_faults, 6), (:disk_read, 512)], cpu_time: 1800)
  runs[142] = sample(9000, [(:command_wait, 4010), (:launcher_wait, 3500)])
  runs[399] = sample(5000, [(:command_wait, 3910)])
  runs[517] = sample(7000, [(:machine_disk_stall, 5000), (:disk_written, 4)])
  runs[871] = sample(12_000, [(:minor_faults, 61)], cpu_time: 11_000)
  var now = 0
  for edit run in runs {
    run.started = now
    now += run.elapsed + 100
  }

  runs
}

// A session of 1,000 runs in which a timer makes one take 6 ms every 170 ms, and every 70th takes
// 3 ms. No run is on both beats' ticks. Run 500 is slow by itself, and is killed.
pub fn two_beat_session() -> List<Run> {
  var runs = ordinary(1000), now = 0, tick = 45_000
  for index, edit run in runs {
    if index % 70 == 69 { run.elapsed = 3000 }
    if index == 499 { run = Run { ..run, elapsed: 4000, ending: :killed(9) } }
    if tick < now + run.elapsed {
      run.elapsed = 6000
      tick += 170_000
    }

    run.started = now
    now += run.elapsed + index * index % 401  // Uneven gaps keep time and runs out of step.
  }

  runs
}

// Several runs that are alike, so that a few of these make a session with ties and a real tail.
pub data Batch { copies: u8, elapsed: Size, cpu_time: Size, counter: Counter, reading: Size? }
pub type Batches = List<Batch> where 1 <= it.size <= 6

pub fn session_of(batches: Batches) -> List<Run> {
  var runs = List<Run>()
  for batch in batches {
    for _ in 0..=batch.copies % 64 {
      var run = Run { ..sample(batch.elapsed, cpu_time: batch.cpu_time), started: runs.size * 1000 }
      run.readings.set(batch.counter, batch.reading)
      runs.push(run)
    }
  }

  runs
}

// Sorts the values and counts along them, with none of the program's code.
pub fn plain_percentile(values: [Size], permille: Int) -> Size {
  ordered = values.sorted()
  var count = 1
  while count * 1000 < permille * ordered.size { count += 1 }
  ordered[count - 1]
}

// These are written out, since saved files have them whatever the program comes to write.
pub const older_header = "run,group,beat,started_us,elapsed_us,cpu_us,exit_code,signal,command_wait_us,launcher_wait_us,machine_cpu_stall_us,minor_faults,major_faults,disk_read_kib,disk_written_kib,machine_disk_stall_us"
pub const header = "{older_header},one_thread,stalls_read"

pub fn file_of(runs: [Run], with_stalls: Bool) -> Text {
  var bytes = List<u8>()
  export.write(runs, Analysis.of(runs), with_stalls, piece => bytes.extend(piece))
  bytes.utf8_lossy()
}

// Runs that are alike, with any values that a file can hold. A Span is short enough for all of a
// session's starts to have 15 digits.
pub type Cell = Int where 0 <= it <= 999_999_999_999_999
pub type Span = Int where 0 <= it <= 3_000_000_000_000

pub data Draw {
  copies: u8,
  gap: Span,
  elapsed: Span,
  cpu_time: Cell,
  is_one_thread: Bool,
  is_killed: Bool,
  code: Cell,
  readings: [Cell?; 8],
}

pub type Draws = List<Draw> where 1 <= it.size <= 10

pub fn drawn_runs(draws: Draws, with_stalls: Bool) -> List<Run> {
  var runs = List<Run>(), now = 0
  for draw in draws {
    var readings = Readings {}
    for at, counter in Counter.all {
      is_read = with_stalls or counter is not :machine_cpu_stall | :machine_disk_stall
      if is_read and draw.readings[at] is some(value) { readings.set(counter, value) }
    }

    for _ in 0..=draw.copies % 16 {
      runs.push(Run {
        started: now + draw.gap,
        elapsed: draw.elapsed,
        cpu_time: draw.cpu_time,
        is_one_thread: draw.is_one_thread,
        ending: if draw.is_killed { :killed(draw.code) } else { :exited(draw.code) },
        readings,
      })

      now += draw.gap + draw.elapsed
    }
  }

  runs
}
