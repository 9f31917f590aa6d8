// Reads the counters from /proc. Which of them exist depends on how the kernel was built and
// booted, so one that can't be read is none, and the report says so.
import io
import ./counters { Readings }
import ./run { Micros }

// What the scheduler has counted for one thread.
pub data Scheduling { running: Micros, waiting: Micros }

fn number(word: Str?) -> Size? { Size.of(try (try word).to_int()) }

// Parses schedstat: nanoseconds on a processor, nanoseconds in line for one, and turns taken.
fn parse_scheduling(text: Str) -> Scheduling? {
  [running, waiting, turns] = text.words().list() else return none
  if turns == "0" { return none }  // A kernel that isn't counting prints zeros.
  Scheduling {
    running: try Size.of((try running.to_int()) / 1000),
    waiting: try Size.of((try waiting.to_int()) / 1000),
  }
}

// Returns a field of stat, by its number in proc(5). The second field is the program's name, which
// can hold spaces and parentheses.
fn stat_word(text: Str, field: Size) -> Str? {
  after_name = try text.cut_last(')').1
  after_name.words().get(field - 3)
}

fn stat_field(text: Str, field: Size) -> Size? { number(stat_word(text, field)) }

// Returns a total of bytes from the file io, in KiB.
fn io_kib(text: Str, name: Str) -> Size? {
  line = try text.lines().first_where(line => line.cut(':').0 == name)
  (try number(line.words().get(1))) / 1024
}

// Returns the time for which some task was stalled, from a file in /proc/pressure.
fn stall_time(text: Str) -> Micros? {
  line = try text.lines().first_where(line => line.starts_with("some "))
  number(line.cut_text("total=").1)
}

fn contents(path: Path) -> Text? {
  io.read_text(path) catch _ { none }
}

// These don't go through `contents`, since a claim on that can't see into a path with an id in it.
fn schedstat_of(pid: Int) -> Text? {
  io.read_text("/proc/{pid}/schedstat") catch _ { none }
}

fn stat_of(pid: Int) -> Text? {
  io.read_text("/proc/{pid}/stat") catch _ { none }
}

fn pids() -> List<Int> {
  names = io.list_names("/proc") catch _ { return [] }
  names.filter_map(name => name.to_int())
}

// Covers the first thread of a process, which may have ended but mustn't have been reaped.
pub fn scheduling_of(pid: Int) -> Scheduling? { parse_scheduling(try schedstat_of(pid)) }

// A process that has ended doesn't count, even if it hasn't been reaped.
pub fn has_live_process(group: Int) -> Bool {
  pids().any(pid => {
    stat_of(pid) is some(text)
      and stat_field(text, 5) == Size.of(group)
      and stat_word(text, 3) != "Z"
  })
}

// Returns how long this program has waited for a processor.
pub fn own_wait() -> Micros? {
  parse_scheduling(try contents("/proc/self/schedstat"))?.waiting
}

// Returns the running totals for this program's children. The kernel adds a child's faults and disk
// traffic to its parent's when it's reaped, so those totals cover every thread of the command and
// every process that it waited for.
//
// The machine's stalls are optional, since the kernel drops any between two readings that are less
// than a clock tick apart, and drops them for every other reader too.
pub fn totals(with_stalls: Bool) -> Readings {
  var readings = Readings {}
  if with_stalls and contents("/proc/pressure/cpu") is some(text) {
    readings.set(:machine_cpu_stall, stall_time(text))
  }

  if with_stalls and contents("/proc/pressure/io") is some(text) {
    readings.set(:machine_disk_stall, stall_time(text))
  }

  if contents("/proc/self/stat") is some(text) {
    readings.set(:minor_faults, stat_field(text, 11))
    readings.set(:major_faults, stat_field(text, 13))
  }

  if contents("/proc/self/io") is some(text) {
    readings.set(:disk_read, io_kib(text, "read_bytes"))
    readings.set(:disk_written, io_kib(text, "write_bytes"))
  }

  readings
}
