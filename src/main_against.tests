// Comparing two sessions, with --against.
import exec
import server/scenarios { CommandResult, read_file, run_command, start_command, write_file }
import ./files {
  expected, file_names, lines_of_one, older_csv, one_csv, put_stalls, slightly_uneven_gap, waited,
  write_session,
}
import ./main { taking, with_tool }

test "a session that's compared with itself has no verdict" with scenarios {
  with_tool(() => {
    write_file("old.csv", older_csv)
    expect run_command("--csv again.csv --saved old.csv").exit_code == 0
    expect run_command("--examples 0 --against again.csv --saved again.csv")
      == CommandResult { stdout: expected("against-itself.txt") }
  })
}

fn uneven_gap(number: Int) -> Int { 100 + 3 * number * number % 1203 }

// Every 15th run waits for a processor, and one other fails.
fn write_before_fix() {
  write_session("before.csv", 150, uneven_gap, number => match number {
    37 => (1240, waited(0))
    68 => (1300, "800,3,,0,0,,50,0,0,0,,1,0")
    _ if number % 15 == 0 => (5000, waited(4000))
    else => (1000, waited(0))
  })
}

test "a fix is shown beside the earlier session, whose failure doesn't set the exit code"
    with scenarios {
  with_tool(() => {
    write_before_fix()
    write_session("after.csv", 160, uneven_gap, number => match number {
      23 => (1440, waited(0))
      71 => (1441, waited(0))
      101 => (2000, waited(0))
      102 => (4200, waited(0, cpu_time: 3800, faults: 250))
      103 => (4200, waited(0))
      else => (1200, waited(0))
    })

    expect run_command("--examples 0 --against before.csv --saved after.csv")
      == CommandResult { stdout: expected("after-against-before.txt") }
  })
}

test "a session that got worse has more spikes" with scenarios {
  with_tool(() => {
    write_session("calm.csv", 200, slightly_uneven_gap, number => {
      (if number == 77 { 3000 } else { 1000 }, waited(0))
    })

    spikes = [3, 11, 30, 37, 59, 72, 101, 106, 131, 160, 177, 198]
    write_session("worse.csv", 200, slightly_uneven_gap, number => {
      if spikes.has(number) { (4000, waited(3000)) } else { (1000, waited(0)) }
    })

    expect run_command("--examples 0 --against calm.csv --saved worse.csv")
      == CommandResult { stdout: expected("worse-against-calm.txt") }
  })
}

test "the groups aren't comparable if only one session read the stalls" with scenarios {
  with_tool(() => {
    write_before_fix()
    write_session("stalls.csv", 150, uneven_gap, _ => (1000, "800,0,,0,0,0,50,0,0,0,0,1,1"))
    expect run_command("--examples 1 --against stalls.csv --saved before.csv")
      == CommandResult { exit_code: 1, stdout: expected("before-against-stalls.txt") }
  })
}

test "a live session is compared with the file that it replaces, even after a signal"
    with scenarios {
  with_tool(() => {
    write_file("runs.csv", one_csv)
    Exec.register("quote", taking(1h))
    for _ in 0..3 { Exec.register_once("quote", taking(2ms)) }
    (count, exit_code) = each((3, 0), (4, 143))
    process = start_command("-n {count} --against runs.csv --csv runs.csv quote")
    scenarios.wait(1s)
    if count == 4 { process.signal(:term) }
    expect process.wait_for_exit(1m) == exit_code
    expect process.stdout().contains("""

      Against: runs.csv
                  before       now
        runs          12         3
        failed         1         0
        p50     1.000 ms  2.000 ms

      """)
    expect read_file("runs.csv")?.lines().size == 4
  })
}

test "nothing is run or written if the file to compare with is refused" with scenarios {
  with_tool(() => {
    write_file("cut.csv", lines_of_one([1, 2, 3, 4, 5]) + "5,typical,,8490,1000,800,0,,0,0,,50")
    write_file("empty.csv", lines_of_one([1]))
    write_file("runs.csv", "an earlier session\n")
    (name, complaint) = each(
      ("cut.csv", "line 6: it has the wrong number of cells"),
      ("empty.csv", "it has no runs"),
      ("absent.csv", "no such file or folder"),
    )

    expect run_command("--against {name} --csv runs.csv touch ran")
      == CommandResult { exit_code: 2, stderr: "slowruns: {name}: {complaint}\n" }
    expect Exec.calls.is_empty()
    expect read_file("runs.csv") == "an earlier session\n"
    expect file_names().size == 3
  })
}

test "the machine's stalls aren't read even as a saved session" with scenarios {
  with_tool(() => {
    put_stalls()
    path = each("/proc/pressure/io", "/proc/pressure/cpu")
    arguments = each("--saved {path}", "--against {path} quote")
    expect run_command(arguments) == CommandResult {
      exit_code: 2,
      stderr: "slowruns: {path}: the machine's stalls aren't a saved session\n",
    }
  })
}
