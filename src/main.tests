// These tests run the real main on a simulated machine, whose clock is exact.
import exec { Script }
import sim
import unix { SignalKind }
import server/scenarios { CommandResult, read_file, run_command, start_command, write_file }
import ./samples { header, older_header }

fn with_tool(scene: fn()) {
  sim.set_max_delay(0ms)
  scenarios.run(main, autostart: false, scene)
}

fn taking(time: Duration) -> Script { Script { steps: [:sleep(time)] } }

test "the first run and failed runs stay in the timings" with scenarios {
  with_tool(() => {
    Exec.register("quote", taking(2ms))
    Exec.register_once("quote", taking(900ms))
    Exec.register_once("quote", Script { ..taking(5ms), code: 7 })
    result = run_command("-n 10 quote -n EUR")
    expect result.exit_code == 1
    expect result.stdout.starts_with("""
      10 runs of: quote -n EUR
      1 run failed, starting with run 2 (exit code 7). Failed runs count like any other.
      That's too few to show the one run in a hundred.

      Elapsed time
             min       p50       p90         p99       p99.9         max
        2.000 ms  2.000 ms  5.000 ms  900.000 ms  900.000 ms  900.000 ms

      """)
    expect Exec.calls == List.filled(10, ["quote", "-n", "EUR"])
  })
}

test "a signal gets a report of the finished runs, and names the one that was cut short"
    with scenarios {
  with_tool(() => {
    Exec.register("quote", taking(1h))
    for _ in 0..3 { Exec.register_once("quote", taking(2ms)) }
    process = start_command("--csv runs.csv quote")
    scenarios.wait(1s)
    (signal, exit_code) = each((SignalKind.int, 130), (:term, 143), (:hup, 129))
    process.signal(signal)
    expect process.wait_for_exit(1m) == exit_code
    expect process.stdout().starts_with("3 runs of: quote\n")
    expect process.stderr()
      == "slowruns: run 4 was interrupted after 994.000 ms, so it has no timing\n"
    expect read_file("runs.csv")?.lines().size == 4
  })
}

fn file_names() -> List<Text> { scenarios.main_host().edit_disk(disk => disk.files.keys()) }

test "a signal just after the report doesn't cost the CSV file" with scenarios {
  with_tool(() => {
    Exec.register("quote", taking(2ms))
    scenarios.set_disk_fault(:slow(10ms))
    process = start_command("-n 3 --csv runs.csv quote")
    while process.stdout() == "" { scenarios.wait(1ms) }
    scenarios.wait(1ms)
    process.signal(:term)
    expect process.wait_for_exit(1m) == 143
    expect file_names() == ["runs.csv"]
    expect read_file("runs.csv")?.lines().size == 4
  })
}

// The runs take 6 ms, and the save 8 ms more. The signal comes in each millisecond of that.
test "whenever a signal comes, every finished run is reported and saved" with scenarios {
  with_tool(() => {
    Exec.register("quote", taking(2ms))
    write_file("runs.csv", "earlier")
    scenarios.set_disk_fault(:slow(4ms), optional: true)
    process = start_command("-n 3 --csv runs.csv quote")
    ms = each(0..14)
    scenarios.wait(Duration.from_ms(ms) + 500us)
    signal = each(SignalKind.int, :term, :hup, :quit, :xcpu)
    process.signal(signal)
    expect process.wait_for_exit(1m) == signal.exit_code()
    expect file_names() == ["runs.csv"]

    finished = min(ms / 2, 3)
    if finished == 0 {
      expect read_file("runs.csv") == "earlier"
    } else {
      expect process.stdout().starts_with("{finished} run")
      expect read_file("runs.csv")?.lines().size == 1 + finished
    }
  })
}

test "a command that ignores SIGTERM is killed after two seconds" with scenarios {
  with_tool(() => {
    Exec.register_once("quote", taking(2ms))
    Exec.register("quote", Script { ..taking(1h), ignores_signals: true })
    process = start_command("quote")
    scenarios.wait(1s)
    process.signal(:int)
    scenarios.wait(1990ms)
    expect Exec.signals == [:term, :cont]  // A stopped command has to be woken to act on it.
    expect process.wait_for_exit(20ms) == 130
    expect Exec.signals == [:term, :cont, :kill]
    expect process.stdout().starts_with("1 run of: quote\n")
  })
}

type CleanupMs = Int where 0 <= it <= 3000

// The simulated machine gives the first run this id.
const first_pid = 4_000_001

fn put_process(pid: Int, state: Str, group: Int) {
  write_file("/proc/{pid}/stat", "{pid} (a) Z (b) {state} 1 {group} 2 0 -1\n")
}

test "every process of an interrupted run has until it ends, or two seconds" (
  first: CleanupMs,
  second: CleanupMs,
) with scenarios {
  with_tool(() => {
    Exec.register("quote", taking(1h))
    process = start_command("quote")
    scenarios.wait(1s)
    put_process(70, "S", first_pid + 9)  // This one isn't the command's.
    put_process(71, "S", first_pid)
    put_process(72, "D", first_pid)
    process.signal(:int)

    var now = 0
    for (time, pid) in [(first, 71), (second, 72)].sorted() {
      scenarios.wait(Duration.from_ms(min(time, 1990) - now))
      now = min(time, 1990)
      expect not Exec.signals.has(:kill) and process.stderr() == ""
      if time < 2000 { put_process(pid, "Z", first_pid) }
    }

    expect process.wait_for_exit(30ms) == 130
    expect Exec.signals.has(:kill) or max(first, second) < 2000
  })
}

test "a run that can't start ends the session, and the earlier runs are kept" with scenarios {
  with_tool(() => {
    Exec.only_scripts = true
    for _ in 0..3 { Exec.register_once("quote", taking(2ms)) }
    result = run_command("--csv runs.csv quote")
    expect result.exit_code == 2
    expect result.stdout.starts_with("3 runs of: quote\n")
    expect result.stderr == "slowruns: run 4 didn't start: no such file or folder\n"
    expect read_file("runs.csv")?.lines().size == 4
  })
}

test "the runs are saved even if nobody reads the report" with scenarios {
  with_tool(() => {
    Exec.register("quote", taking(2ms))
    process = start_command("-n 3 --csv runs.csv quote", has_piped_output: true)
    process.close_output()
    expect process.wait_for_exit(1m) == 3
    expect process.stderr() == ""
    expect read_file("runs.csv")?.lines().size == 4
  })
}

test "a command that can't start gets no report" with scenarios {
  with_tool(() => {
    Exec.register("notes.txt", Script { runnable: false })
    expect run_command("notes.txt") == CommandResult {
      exit_code: 2,
      stderr: "slowruns: run 1 didn't start: the program is neither a binary nor a script with a #! line\n",
    }
  })
}

test "a session has 2,000 runs unless it's told otherwise" with scenarios {
  with_tool(() => {
    Exec.register("quote", taking(1ms))
    expect run_command("quote").stdout.starts_with("2,000 runs of: quote\n")
    expect Exec.calls.size == 2000
  })
}

test "a wrong command line runs nothing" with scenarios {
  with_tool(() => {
    expect run_command(each("", "-n 0 quote", "-n many quote", "--fast quote")).exit_code == 2
    expect Exec.calls.is_empty()
  })
}

test "counters that the kernel doesn't give are left blank" with scenarios {
  with_tool(() => {
    write_file("/proc/self/io", "read_bytes: 4096\nwrite_bytes: 8192\n")
    Exec.register("quote", Script { ..taking(2ms), resource_usage: (700, 50, none) })
    result = run_command("-n 2 --csv runs.csv quote")
    expect result.exit_code == 0
    expect result.stdout.contains("  major page faults           missing\n")
    expect read_file("runs.csv") == """
      run,group,beat,started_us,elapsed_us,cpu_us,exit_code,signal,command_wait_us,launcher_wait_us,machine_cpu_stall_us,minor_faults,major_faults,disk_read_kib,disk_written_kib,machine_disk_stall_us,one_thread,stalls_read
      1,typical,,0,2000,750,0,,,,,,,0,0,,0,0
      2,typical,,2000,2000,750,0,,,,,,,0,0,,0,0

      """
  })
}

fn put_stalls() {
  for name in ["cpu", "io"] {
    write_file("/proc/pressure/{name}", "some avg10=0.10 total=7\n")
  }
}

test "a session doesn't touch /proc/pressure unless it's asked to" with scenarios {
  with_tool(() => {
    put_stalls()

    // A call there would hang.
    scenarios.set_disk_fault(:stalled("/proc/pressure"), optional: true)
    Exec.register("quote", taking(2ms))
    process = start_command("-n 2 --csv runs.csv quote")
    expect process.wait_for_exit(1s) == 0
    expect read_file("runs.csv") is some(saved)
      and saved.ends_with("\n2,typical,,2000,2000,0,0,,,,,,,,,,0,0\n")
  })
}

test "the stalls are shown as read, not read or missing" with scenarios {
  set_time_limit(120s)
  with_tool(() => {
    (option, is_given, shown, cells) = each(
      ("", true, "not read", ",,,,,,,0,0\n"),
      ("", false, "not read", ",,,,,,,0,0\n"),
      ("--stalls", true, "0.000 ms", ",0,,,,,0,0,1\n"),
      ("--stalls", false, "missing", ",,,,,,,0,1\n"),
    )

    if is_given { put_stalls() }
    Exec.register("quote", taking(2ms))
    result = run_command("-n 2 --csv runs.csv {option} quote")
    rows = result.stdout.lines().filter(line => line.starts_with("  machine's"))
    expect rows.size == 2 and rows.all(row => row.ends_with(shown))
    expect result.stdout.count("not read") == if option == "" { 2 } else { 0 }
    expect read_file("runs.csv") is some(saved) and saved.ends_with(cells)
  })
}

test "the help lists every option" with scenarios {
  with_tool(() => {
    expect run_command("--help") == CommandResult {
      stdout: """
        usage: slowruns [options] PROGRAM [ARGUMENT...]
        Repeats a command, and explains its slowest runs.
          -n, --runs N    how many times to run it (at least 1) (2000 by default)
          --examples N    how many runs to show from each group (at least 0) (3 by default)
          --csv FILE      also save every run's timing, counters and group here
          --stalls        also read /proc/pressure, which can blind its other monitors
          --against FILE  also compare with the session that was saved here
          --saved         run nothing: read a saved CSV file, named in place of PROGRAM
          --budget N      also show the runs that took over this many microseconds (at least 0)
          -h, --help

        """,
    }
  })
}

test "a session with --stalls that can't begin says why, and changes no file" with scenarios {
  with_tool(() => {
    (arguments, exit_code, complaint) = each(
      ("--stalls", 2, "PROGRAM"),
      ("--stalls ./missing", 2, "start"),
      ("--stalls -n 0 true", 2, "--runs"),
      ("--stalls --csv nowhere/runs.csv true", 3, "nowhere/runs.csv"),
      ("--csv runs.csv --stalls ./missing", 2, "start"),
    )

    Exec.only_scripts = true
    write_file("runs.csv", "an earlier session\n")
    result = run_command(arguments)
    expect result.exit_code == exit_code and result.stdout == ""
    expect result.stderr.contains(complaint)
    expect read_file("runs.csv") == "an earlier session\n"
  })
}

test "the CSV file names each slow run's group and beat" with scenarios {
  with_tool(() => {
    for number in 1..=120 {
      Exec.register_once("quote", taking(if number % 10 == 0 or number == 3 { 9ms } else { 2ms }))
    }

    expect run_command("-n 120 --csv runs.csv quote").exit_code == 0
    saved = read_file("runs.csv") else panic("it succeeded")
    lines = saved.lines()
    expect lines.size == 121
    expect lines[3].starts_with("3,unexplained,,4000,9000,")
    expect lines[4].starts_with("4,typical,,13000,2000,")
    expect lines.count(line => line.contains("0,beat,1,")) == 12
  })
}

test "a CSV file that can't be written is noticed before the first run" with scenarios {
  with_tool(() => {
    expect run_command("--csv absent/runs.csv quote").exit_code == 3
    expect Exec.calls.is_empty()
  })
}

test "a session with no runs leaves an earlier CSV file alone" with scenarios {
  with_tool(() => {
    write_file("runs.csv", "earlier")
    Exec.register("quote", Script { runnable: false })
    expect run_command("--csv runs.csv quote").exit_code == 2
    expect read_file("runs.csv") == "earlier"
  })
}

expect command_text(["sh", "-c", "echo 'a b'", ""]) == `sh -c 'echo '\''a b'\''' ''`

const one_csv = """
  {header}
  1,typical,,0,1000,800,0,,0,0,,50,0,0,0,,1,0
  2,typical,,1103,1000,800,0,,0,0,,50,0,0,0,,1,0
  3,typical,,2215,5000,800,0,,3500,0,,50,0,0,0,,1,0
  4,typical,,7342,1000,800,0,,0,0,,50,0,0,0,,1,0
  5,typical,,8490,1000,800,0,,0,0,,50,0,0,0,,1,0
  6,typical,,9665,1000,800,0,,0,0,,50,0,0,0,,1,0
  7,typical,,10873,4000,800,0,,0,0,,50,0,0,0,,0,0
  8,typical,,15120,1000,800,0,,0,0,,50,0,0,0,,1,0
  9,typical,,16412,1000,800,0,,0,0,,50,0,0,0,,1,0
  10,typical,,17755,3000,800,,9,0,0,,50,0,0,0,,1,0
  11,typical,,21155,1000,800,0,,0,0,,50,0,0,0,,1,0
  12,typical,,22618,1050,800,0,,0,0,,,0,0,0,,1,0

  """

const older_csv = """
  {older_header}
  1,typical,,0,1000,800,0,,0,0,0,50,0,0,0,0
  2,typical,,1103,1000,800,0,,0,0,0,50,0,0,0,0
  3,typical,,2215,1000,800,0,,0,0,0,50,0,0,0,0
  4,typical,,3342,6000,800,0,,0,0,5000,50,0,0,0,0
  5,typical,,9490,1000,800,0,,0,0,0,50,0,0,0,0
  6,typical,,10665,1000,800,0,,0,0,0,50,0,0,0,0
  7,typical,,11873,1000,800,0,,0,0,0,50,0,0,0,0
  8,typical,,13120,1000,800,0,,0,0,0,50,0,0,0,0
  9,typical,,14412,7000,800,0,,0,0,0,50,0,0,4,5000
  10,typical,,21755,1000,800,0,,0,0,0,50,0,0,0,0

  """

const saved_report: [u8] = embed "../test/expected/saved-report.txt"
const older_report: [u8] = embed "../test/expected/older-report.txt"

test "a saved session is reported with nothing run, whatever --runs and --stalls say"
    with scenarios {
  with_tool(() => {
    write_file("one.csv", one_csv)
    expect run_command("{each("", "-n 3 --stalls")} --saved one.csv")
      == CommandResult { exit_code: 1, stdout: saved_report.utf8_lossy() }
    expect Exec.calls.is_empty()
  })
}

test "an older file opens, and is saved again with its groups and the new columns" with scenarios {
  with_tool(() => {
    write_file("old.csv", older_csv.replace("\n", "\r\n"))
    again = each("again.csv", "old.csv")
    expect run_command("-n 3 --csv {again} --saved old.csv")
      == CommandResult { stdout: older_report.utf8_lossy() }
    lines = (read_file(again) else panic("it succeeded")).lines().map(line => copy line)
    expect lines.size == 11 and lines[0] == header and lines[9].starts_with("9,disk,")
    expect lines[1..].all(line => line.ends_with(",1,1"))
  })
}

test "a live session gives the same report when it's read back, but for the first line"
    with scenarios {
  set_time_limit(120s)
  with_tool(() => {
    if each(false, true) { put_stalls() }
    for number in 1..=60 {
      time = if number % 6 == 0 or number == 3 { 9ms } else { 2ms }
      Exec.register_once("quote", Script { ..taking(time), code: if number == 7 { 4 } else { 0 } })
    }

    live = run_command("-n 60 --csv runs.csv {each("", "--stalls")} quote")
    stdout = live.stdout.replace("60 runs of: quote\n", "60 runs from: runs.csv\n")
    expect run_command("--csv again.csv --saved runs.csv") == CommandResult { ..live, stdout }
    expect read_file("again.csv") == read_file("runs.csv")
  })
}

// Returns the lines of `one_csv` that have those numbers.
fn lines_of_one(numbers: [Int]) -> Text {
  numbers.map(number => "{one_csv.lines()[number - 1]}\n").join("")
}

test "a file that's refused is named, gets no report, and leaves the CSV file alone"
    with scenarios {
  with_tool(() => {
    write_file("gap.csv", lines_of_one([1, 2, 3, 5, 6]))
    write_file("bare.csv", lines_of_one([1]))
    write_file("runs.csv", "an earlier session\n")
    (name, complaint) = each(
      ("gap.csv", "line 4: the runs aren't numbered 1, 2, 3 and so on"),
      ("bare.csv", "it has no runs"),
      ("absent.csv", "no such file or folder"),
      ("runs.csv", "line 1: this isn't the header of a saved session"),
    )

    expect run_command("--csv runs.csv --saved {name}")
      == CommandResult { exit_code: 2, stderr: "slowruns: {name}: {complaint}\n" }
    expect read_file("runs.csv") == "an earlier session\n"
  })
}

test "nothing may follow a saved file's name" with scenarios {
  with_tool(() => {
    write_file("one.csv", one_csv)
    result = run_command("--saved one.csv {each("--against one.csv", "one.csv", "--", "''")}")
    expect result.exit_code == 2 and result.stdout == "" and result.stderr.contains("--saved")
  })
}

test "a signal just after a saved session's report doesn't cost the CSV file" with scenarios {
  with_tool(() => {
    write_file("one.csv", one_csv)
    scenarios.set_disk_fault(:slow(10ms))
    process = start_command("--csv runs.csv --saved one.csv")
    while process.stdout() == "" { scenarios.wait(1ms) }
    process.signal(:term)
    expect process.wait_for_exit(1m) == 143
    expect read_file("runs.csv")?.lines().size == 13
  })
}

const against_itself: [u8] = embed "../test/expected/against-itself.txt"
const after_against_before: [u8] = embed "../test/expected/after-against-before.txt"
const before_against_stalls: [u8] = embed "../test/expected/before-against-stalls.txt"

test "a session that's compared with itself has no verdict" with scenarios {
  with_tool(() => {
    write_file("old.csv", older_csv)
    expect run_command("--csv again.csv --saved old.csv").exit_code == 0
    expect run_command("--examples 0 --against again.csv --saved again.csv")
      == CommandResult { stdout: against_itself.utf8_lossy() }
  })
}

// Writes a session with uneven gaps. `cells` gives a run's time and its cells after that, by
// number.
fn write_session(name: Str, count: Size, cells: fn(Int) -> (Int, Text)) {
  var file = "{header}\n", now = 0
  for number in 1..=count {
    (elapsed, rest) = cells(number)
    file += "{number},typical,,{now},{elapsed},{rest}\n"
    now += elapsed + 100 + 3 * number * number % 1203
  }

  write_file(name, file)
}

const plain_cells = "800,0,,0,0,,50,0,0,0,,1,0"

fn write_sessions() {
  write_session("before.csv", 150, number => match number {
    37 => (1240, plain_cells)
    68 => (1300, "800,3,,0,0,,50,0,0,0,,1,0")
    _ if number % 15 == 0 => (5000, "800,0,,4000,0,,50,0,0,0,,1,0")
    else => (1000, plain_cells)
  })

  write_session("after.csv", 160, number => match number {
    23 => (1440, plain_cells)
    71 => (1441, plain_cells)
    101 => (2000, plain_cells)
    102 => (4200, "3800,0,,0,0,,250,0,0,0,,1,0")
    103 => (4200, plain_cells)
    else => (1200, plain_cells)
  })

  write_session("stalls.csv", 150, _ => (1000, "800,0,,0,0,0,50,0,0,0,0,1,1"))
}

test "a fix is shown beside the earlier session, whose failure doesn't set the exit code"
    with scenarios {
  with_tool(() => {
    write_sessions()
    expect run_command("--examples 0 --against before.csv --saved after.csv")
      == CommandResult { stdout: after_against_before.utf8_lossy() }
  })
}

test "the groups aren't comparable if only one session read the stalls" with scenarios {
  with_tool(() => {
    write_sessions()
    expect run_command("--examples 1 --against stalls.csv --saved before.csv")
      == CommandResult { exit_code: 1, stdout: before_against_stalls.utf8_lossy() }
  })
}

test "a live session is compared with the file that it replaces, even after a signal"
    with scenarios {
  with_tool(() => {
    write_file("runs.csv", one_csv)
    Exec.register("quote", taking(1h))
    for _ in 0..3 { Exec.register_once("quote", taking(2ms)) }
    (count, exit_code) = each((3, 0), (4, 143))
    process = start_command("-n {count} --against runs.csv --csv runs.csv quote")
    scenarios.wait(1s)
    if count == 4 { process.signal(:term) }
    expect process.wait_for_exit(1m) == exit_code
    expect process.stdout().contains("""

      Against: runs.csv
                  before       now
        runs          12         3
        failed         1         0
        p50     1.000 ms  2.000 ms

      """)
    expect read_file("runs.csv")?.lines().size == 4
  })
}

test "nothing is run or written if the file to compare with is refused" with scenarios {
  with_tool(() => {
    write_file("cut.csv", lines_of_one([1, 2, 3, 4, 5]) + "5,typical,,8490,1000,800,0,,0,0,,50")
    write_file("runs.csv", "an earlier session\n")
    (name, complaint) = each(
      ("cut.csv", "line 6: it has the wrong number of cells"),
      ("absent.csv", "no such file or folder"),
    )

    expect run_command("--against {name} --csv runs.csv touch ran")
      == CommandResult { exit_code: 2, stderr: "slowruns: {name}: {complaint}\n" }
    expect Exec.calls.is_empty()
    expect read_file("runs.csv") == "an earlier session\n"
    expect file_names().size == 2
  })
}

test "the machine's stalls aren't read even as a saved session" with scenarios {
  with_tool(() => {
    put_stalls()
    arguments = each("--saved /proc/pressure/io", "--against /proc/pressure/io quote")
    expect run_command(arguments) == CommandResult {
      exit_code: 2,
      stderr: "slowruns: /proc/pressure/io: the machine's stalls aren't a saved session\n",
    }
  })
}

// Writes a session whose runs take about 1 ms, but for those that `odd` gives a time and cells.
fn write_steady(name: Str, count: Size, odd: fn(Int) -> (Int, Text)?) {
  var file = "{header}\n", now = 0
  for number in 1..=count {
    (elapsed, rest) = odd(number) else (1000 + 10 * (number % 3), waited(0))
    file += "{number},,,{now},{elapsed},{rest}\n"
    now += elapsed + 50
  }

  write_file(name, file)
}

fn waited(wait: Int) -> Text { "900,0,,{wait},0,,60,0,0,0,,1,0" }

fn write_budget_sessions() {
  write_steady("day.csv", 200, number => match number {
    7 => (2001, waited(991))
    24 => (2000, waited(990))
    58 => (9000, "8890,0,,0,0,,2060,0,0,0,,1,0")
    71 => (2500, waited(0))
    96 => (3200, waited(2190))
    109 => (1400, waited(0))
    142 => (4000, "900,0,,0,0,,60,0,0,64,,1,0")
    153 => (2700, waited(0))
    191 => (6000, waited(0))
    else => none
  })

  write_steady("beat.csv", 120, number => match number {
    52 => (3100, waited(2090))
    _ if number % 15 == 0 => (3000 + number, waited(0))
    else => none
  })

  write_steady("failed.csv", 10, number => match number {
    4 => (2_500_000, "900,3,,0,0,,60,0,0,0,,1,0")
    else => none
  })

  write_steady("before.csv", 20, number => match number {
    5 => (7000, waited(5990))
    13 => (8000, waited(6990))
    else => none
  })

  write_steady("after.csv", 20, number => if number == 9 { (1800, waited(790)) } else { none })
}

const budget_day_2000: [u8] = embed "../test/expected/budget-day-2000.txt"
const budget_day_4000: [u8] = embed "../test/expected/budget-day-4000.txt"
const budget_day_9000: [u8] = embed "../test/expected/budget-day-9000.txt"
const budget_beat: [u8] = embed "../test/expected/budget-beat.txt"
const budget_failed: [u8] = embed "../test/expected/budget-failed.txt"
const budget_against: [u8] = embed "../test/expected/budget-against.txt"

test "the report shows the runs that missed the budget, in this session alone" with scenarios {
  with_tool(() => {
    write_budget_sessions()
    (arguments, exit_code, report) = each(
      ("--examples 1 --budget 2000 --saved day.csv", 4, budget_day_2000),
      ("--examples 0 --budget 4000 --saved day.csv", 0, budget_day_4000),
      ("--examples 0 --budget 9000 --saved day.csv", 0, budget_day_9000),
      ("--examples 0 --budget 3060 --saved beat.csv", 4, budget_beat),
      ("--examples 0 --budget 1500 --saved failed.csv", 1, budget_failed),
      ("--examples 0 --against before.csv --budget 2000 --saved after.csv", 0, budget_against),
    )

    expect run_command(arguments) == CommandResult { exit_code, stdout: report.utf8_lossy() }
  })
}

test "a typical run that misses the budget is in its own row, which is last in a tie"
    with scenarios {
  with_tool(() => {
    write_steady("tie.csv", 100, number => match number {
      9 => (1080, waited(0))
      30 => (3000, waited(0))
      48 => (1090, waited(0))
      72 => (2500, waited(0))
      else => none
    })

    result = run_command("--examples 0 --budget 1050 --saved tie.csv")
    expect result.exit_code == 4
    expect result.stdout.ends_with("""
      Budget: 4 runs took over 1.050 ms
        likely cause  runs  total over
        unexplained      2    3.400 ms
        typical          2    0.070 ms

      No beat was found.

      """)
  })
}

test "a budget is a whole number, at least 0" with scenarios {
  with_tool(() => {
    result = run_command("--budget {each("2.5", "-1", "2ms", "''")} true")
    expect result.exit_code == 2 and result.stdout == "" and result.stderr.contains("--budget")
    expect Exec.calls.is_empty()
  })
}

test "a live session that's over its budget is reported and saved as it is without one"
    with scenarios {
  with_tool(() => {
    Exec.register("quote", taking(2ms))
    plain = run_command("-n 3 --csv plain.csv quote")
    held = run_command("-n 3 --csv held.csv --budget 1999 quote")
    expect plain.exit_code == 0
      and held == CommandResult {
        exit_code: 4,
        stdout: plain.stdout + """

          Budget: 3 runs took over 1.999 ms
            likely cause  runs  total over
            typical          3    0.003 ms

          """,
      }

    expect read_file("held.csv") is some(saved) and read_file("plain.csv") == saved

    // The budget isn't saved.
    again = run_command("--saved held.csv")
    expect again.exit_code == 0 and not again.stdout.contains("Budget")
  })
}

type Trouble = not_started | unread | disk_full | signal

test "a missed budget doesn't hide why a session went wrong" with scenarios {
  with_tool(() => {
    trouble = each(Trouble.all)
    Exec.only_scripts = true
    for _ in 0..3 { Exec.register_once("quote", taking(2ms)) }
    if trouble is not :not_started { Exec.register("quote", taking(1s)) }

    process =
      start_command("-n 4 --budget 0 --csv runs.csv quote", has_piped_output: trouble is :unread)
    scenarios.wait(500ms)
    match trouble {
      :not_started => {}
      :unread => process.close_output()
      :disk_full => scenarios.set_disk_fault(:full)
      :signal => process.signal(:term)
    }

    expect process.wait_for_exit(1m) == match trouble {
      :not_started => 2
      :unread | :disk_full => 3
      :signal => 143
    }
  })
}
