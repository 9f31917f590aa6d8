// These tests measure a fake command, on a fake /proc in which no two numbers are alike. So a
// counter that's read from the wrong file, line or field gets a wrong value.
import exec { FakeExec, FakeStreams, Script, Scripts }
import sim
import system { FakeDisk }
import ./counters { Counter }

with Exec, Scripts = FakeExec.new(), Net = FakeStreams.new()
with Fs, Disk, FileInfo, FileControl = FakeDisk.new()

const run_time = 10ms

// The fake numbers its children from this one.
const first_pid = 4_000_000

fn put(path: Str, text: Str) { Fs.write_file(path, text) }

fn pressure(some_total: Int, full_total: Int) -> Text {
  "some avg10=0.10 avg60=0.20 avg300=0.30 total={some_total}\n"
    + "full avg10=0.40 avg60=0.50 avg300=0.60 total={full_total}\n"
}

// Each running total is `scale` times its own factor. A field of stat has its number for a factor.
fn set_totals(scale: Int) {
  put("/proc/pressure/cpu", pressure(101 * scale, 102 * scale))
  put("/proc/pressure/io", pressure(103 * scale, 104 * scale))
  put("/proc/pressure/memory", pressure(105 * scale, 106 * scale))
  put("/proc/self/schedstat", "{201_000 * scale} {202_000 * scale} {203 * scale}\n")
  fields = List.filled_by(49, i => "{(i + 4) * scale}").join(" ")
  put("/proc/self/stat", "77 (slow) runs) S {fields}\n")
  names = ["rchar", "wchar", "syscr", "syscw", "read_bytes", "write_bytes", "cancelled_write_bytes"]
  lines = List.filled_by(names.size, i => "{names[i]}: {(301 + i) * 1024 * scale}\n")
  put("/proc/self/io", lines.join(""))
}

// Measures `count` runs, and calls `meanwhile` halfway through each, with its index.
fn measured(count: Size, with_stalls: Bool = true, meanwhile: fn(Int)) -> List<Run> {
  sim.set_max_delay(0ms)
  script = Script { steps: [:sleep(run_time)], resource_usage: (700, 50, none) }
  Exec.register("quote", script)
  (_, session) = tasks.all(
    () => {
      for index in 0..count {
        _ = tasks.sleep(run_time / 2)
        meanwhile(index)
        _ = tasks.sleep(run_time / 2)
      }
    },
    () => repeat("quote", count, with_stalls),
  )

  session.runs
}

fn run_once_more(index: Int) {
  set_totals([6, 16][index])
  put(
    "/proc/{first_pid + index}/schedstat",
    "{401_000 + index * 7000} {402_000 + index * 7000} 9\n",
  )
}

// What a counter should read in the two runs of `run_once_more`, if the totals start at a scale
// of 5.
table expected(counter: Counter) -> (Size, Size) {
  :command_wait       => (402, 409)
  :launcher_wait      => (202, 2020)
  :machine_cpu_stall  => (101, 1010)
  :minor_faults       => (11, 110)  // cminflt in proc(5)
  :major_faults       => (13, 130)  // cmajflt
  :disk_read          => (305, 3050)
  :disk_written       => (306, 3060)
  :machine_disk_stall => (103, 1030)
}

test "each counter is read from its own place, and covers just its own run" {
  set_totals(5)
  runs = measured(2, index => run_once_more(index))
  expect runs.map(run => (run.started, run.elapsed, run.cpu_time))
    == [(0, 10_000, 750), (10_000, 10_000, 750)]
  for counter in Counter.all {
    (first, second) = expected(counter)
    expect runs.map(run => run.readings.of(counter)) == [first, second]
  }
}

test "leaving out the stalls changes no other counter" {
  set_totals(5)
  runs = measured(1, with_stalls: false, index => run_once_more(index))
  for counter in Counter.all {
    expect runs[0].readings.of(counter)
      == if counter is :machine_cpu_stall | :machine_disk_stall {
        none
      } else {
        expected(counter).0
      }
  }
}

test "a file that's denied or garbled costs only its own counters, which aren't taken for zero" {
  (path, lost): (Text, List<Counter>) = each(
    ("/proc/{first_pid}/schedstat", [:command_wait]),
    ("/proc/self/schedstat", [:launcher_wait]),
    ("/proc/pressure/cpu", [:machine_cpu_stall]),
    ("/proc/self/stat", [:minor_faults, :major_faults]),
    ("/proc/self/io", [:disk_read, :disk_written]),
    ("/proc/pressure/io", [:machine_disk_stall]),
  )

  is_denied = each(false, true)
  set_totals(5)
  runs = measured(1, index => {
    run_once_more(index)
    if is_denied { Fs.denied = [path] } else { put(path, "?\n") }
  })

  for counter in Counter.all {
    expect runs[0].readings.of(counter)
      == if lost.has(counter) { none } else { expected(counter).0 }
  }
}

test "a total that appears during a run has no reading for that run" {
  runs = measured(2, index => run_once_more(index))
  for counter in Counter.all.filter(counter => counter is not :command_wait) {
    expect runs.map(run => run.readings.of(counter)) == [none, expected(counter).1]
  }
}

test "a run is of one thread only if its first thread is known to have done all the work" {
  (schedstat, is_one_thread) = each(
    ("750000 5000 3\n", true),
    ("760000 5000 3\n", true),  // The thread was still tidying up when the total was read.
    ("749000 9000000 3\n", false),
    ("0 0 0\n", false),
  )

  runs = measured(1, _ => put("/proc/{first_pid}/schedstat", schedstat))
  expect runs[0].is_one_thread == is_one_thread
}
