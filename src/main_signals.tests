// What a signal does to a live session.
import exec { Script }
import unix { SignalKind }
import server/scenarios { read_file, start_command, write_file }
import ./files { file_names }
import ./main { taking, with_tool }

test "a signal gets a report of the finished runs, and names the one that was cut short"
    with scenarios {
  with_tool(() => {
    Exec.register("quote", taking(1h))
    for _ in 0..3 { Exec.register_once("quote", taking(2ms)) }
    process = start_command("--csv runs.csv quote")
    scenarios.wait(1s)
    (signal, exit_code) = each((SignalKind.int, 130), (:term, 143), (:hup, 129))
    process.signal(signal)
    expect process.wait_for_exit(1m) == exit_code
    expect process.stdout().starts_with("3 runs of: quote\n")
    expect process.stderr()
      == "slowruns: run 4 was interrupted after 994.000 ms, so it has no timing\n"
    expect read_file("runs.csv")?.lines().size == 4
  })
}

test "a signal just after the report doesn't cost the CSV file" with scenarios {
  with_tool(() => {
    Exec.register("quote", taking(2ms))
    scenarios.set_disk_fault(:slow(10ms))
    process = start_command("-n 3 --csv runs.csv quote")
    while process.stdout() == "" { scenarios.wait(1ms) }
    scenarios.wait(1ms)
    process.signal(:term)
    expect process.wait_for_exit(1m) == 143
    expect file_names() == ["runs.csv"]
    expect read_file("runs.csv")?.lines().size == 4
  })
}

// The runs take 6 ms, and the save 8 ms more. The signal comes in each millisecond of that.
test "whenever a signal comes, every finished run is reported and saved" with scenarios {
  with_tool(() => {
    Exec.register("quote", taking(2ms))
    write_file("runs.csv", "earlier")
    scenarios.set_disk_fault(:slow(4ms), optional: true)
    process = start_command("-n 3 --csv runs.csv quote")
    ms = each(0..14)
    scenarios.wait(Duration.from_ms(ms) + 500us)
    signal = each(SignalKind.int, :term, :hup, :quit, :xcpu)
    process.signal(signal)
    expect process.wait_for_exit(1m) == signal.exit_code()
    expect file_names() == ["runs.csv"]

    finished = min(ms / 2, 3)
    if finished == 0 {
      expect read_file("runs.csv") == "earlier"
    } else {
      expect process.stdout().starts_with("{finished} run")
      expect read_file("runs.csv")?.lines().size == 1 + finished
    }
  })
}

test "a command that ignores SIGTERM is killed after two seconds" with scenarios {
  with_tool(() => {
    Exec.register_once("quote", taking(2ms))
    Exec.register("quote", Script { ..taking(1h), ignores_signals: true })
    process = start_command("quote")
    scenarios.wait(1s)
    process.signal(:int)
    scenarios.wait(1990ms)
    expect Exec.signals == [:term, :cont]  // A stopped command has to be woken to act on it.
    expect process.wait_for_exit(20ms) == 130
    expect Exec.signals == [:term, :cont, :kill]
    expect process.stdout().starts_with("1 run of: quote\n")
  })
}

type CleanupMs = Int where 0 <= it <= 3000

// The simulated machine gives the first run this id.
const first_pid = 4_000_001

fn put_process(pid: Int, state: Str, group: Int) {
  write_file("/proc/{pid}/stat", "{pid} (a) Z (b) {state} 1 {group} 2 0 -1\n")
}

test "every process of an interrupted run has until it ends, or two seconds" (
  first: CleanupMs,
  second: CleanupMs,
) with scenarios {
  with_tool(() => {
    Exec.register("quote", taking(1h))
    process = start_command("quote")
    scenarios.wait(1s)
    put_process(70, "S", first_pid + 9)  // This one isn't the command's.
    put_process(71, "S", first_pid)
    put_process(72, "D", first_pid)
    process.signal(:int)

    var now = 0
    for (time, pid) in [(first, 71), (second, 72)].sorted() {
      scenarios.wait(Duration.from_ms(min(time, 1990) - now))
      now = min(time, 1990)
      expect not Exec.signals.has(:kill) and process.stderr() == ""
      if time < 2000 { put_process(pid, "Z", first_pid) }
    }

    expect process.wait_for_exit(30ms) == 130
    expect Exec.signals.has(:kill) or max(first, second) < 2000
  })
}
