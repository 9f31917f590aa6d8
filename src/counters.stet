// The operating system's counters that are recorded for each run.

pub type Unit = micros | faults | kib

// The launcher is this program, which needs a processor to start the command and to see it end. A
// stall is time in which some task, anywhere on the machine, was kept waiting.
pub table Counter    | title: Str                  | unit: Unit | column: Str {
  command_wait       | "command's processor wait"  | :micros    | "command_wait_us"
  launcher_wait      | "launcher's processor wait" | :micros    | "launcher_wait_us"
  machine_cpu_stall  | "machine's processor stall" | :micros    | "machine_cpu_stall_us"
  minor_faults       | "minor page faults"         | :faults    | "minor_faults"
  major_faults       | "major page faults"         | :faults    | "major_faults"
  disk_read          | "disk reads"                | :kib       | "disk_read_kib"
  disk_written       | "disk writes"               | :kib       | "disk_written_kib"
  machine_disk_stall | "machine's disk stall"      | :micros    | "machine_disk_stall_us"
}

const counter_count = Counter.all.size

// A reading of each counter, or none for one that the kernel didn't give.
pub data Readings { values: [Size?; counter_count] = [none; counter_count] }

pub fn Readings.of(self, counter: Counter) -> Size? { @values[Int(counter)] }

pub fn Readings.set(edit self, counter: Counter, value: Size?) { @values[Int(counter)] = value }

// Returns how much each running total has grown. One that went backward can't be trusted.
pub fn Readings.since(self, before: Readings) -> Readings {
  claim every counter: Counter {
    match (before.of(counter), @of(counter)) {
      (some(then), some(now)) if now >= then =>
        result.of(counter) is some(grown) and then + grown == now
      else => result.of(counter) is none
    }
  }

  var growth = Readings {}
  for counter in Counter.all {
    if @of(counter) is some(now) and before.of(counter) is some(then) {
      growth.set(counter, Size.of(now - then))
    }
  }

  growth
}

test "growth is known only if both totals are, and the second is no less" {
  var before = Readings {}, after = Readings {}
  before.values = [5, none, 5, 5, 5, none, none, none]
  after.values = [9, 9, none, 4, 5, none, none, none]
  expect after.since(before).values == [4, none, none, none, 0, none, none, none]
}
