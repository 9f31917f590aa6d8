// These tests run the real main on a simulated machine, whose clock is exact. So do those of
// signals, saved sessions, comparisons and budgets, which are in the files main_*.tests.
import exec { Script }
import sim
import server/scenarios { CommandResult, read_file, run_command, start_command, write_file }
import ./files { put_stalls }

pub fn with_tool(scene: fn()) {
  sim.set_max_delay(0ms)
  scenarios.run(main, autostart: false, scene)
}

pub fn taking(time: Duration) -> Script { Script { steps: [:sleep(time)] } }

test "the first run and failed runs stay in the timings" with scenarios {
  with_tool(() => {
    Exec.register("quote", taking(2ms))
    Exec.register_once("quote", taking(900ms))
    Exec.register_once("quote", Script { ..taking(5ms), code: 7 })
    result = run_command("-n 10 quote -n EUR")
    expect result.exit_code == 1
    expect result.stdout.starts_with("""
      10 runs of: quote -n EUR
      1 run failed, starting with run 2 (exit code 7). Failed runs count like any other.
      That's too few to show the one run in a hundred.

      Elapsed time
             min       p50       p90         p99       p99.9         max
        2.000 ms  2.000 ms  5.000 ms  900.000 ms  900.000 ms  900.000 ms

      """)
    expect Exec.calls == List.filled(10, ["quote", "-n", "EUR"])
  })
}

test "a run that can't start ends the session, and the earlier runs are kept" with scenarios {
  with_tool(() => {
    Exec.only_scripts = true
    for _ in 0..3 { Exec.register_once("quote", taking(2ms)) }
    result = run_command("--csv runs.csv quote")
    expect result.exit_code == 2
    expect result.stdout.starts_with("3 runs of: quote\n")
    expect result.stderr == "slowruns: run 4 didn't start: no such file or folder\n"
    expect read_file("runs.csv")?.lines().size == 4
  })
}

test "the runs are saved even if nobody reads the report" with scenarios {
  with_tool(() => {
    Exec.register("quote", taking(2ms))
    process = start_command("-n 3 --csv runs.csv quote", has_piped_output: true)
    process.close_output()
    expect process.wait_for_exit(1m) == 3
    expect process.stderr() == ""
    expect read_file("runs.csv")?.lines().size == 4
  })
}

test "a command that can't start gets no report" with scenarios {
  with_tool(() => {
    Exec.register("notes.txt", Script { runnable: false })
    expect run_command("notes.txt") == CommandResult {
      exit_code: 2,
      stderr: "slowruns: run 1 didn't start: the program is neither a binary nor a script with a #! line\n",
    }
  })
}

test "a session has 2,000 runs unless it's told otherwise" with scenarios {
  with_tool(() => {
    Exec.register("quote", taking(1ms))
    expect run_command("quote").stdout.starts_with("2,000 runs of: quote\n")
    expect Exec.calls.size == 2000
  })
}

test "a wrong command line runs nothing" with scenarios {
  with_tool(() => {
    expect run_command(each("", "-n 0 quote", "-n many quote", "--fast quote")).exit_code == 2
    expect Exec.calls.is_empty()
  })
}

test "counters that the kernel doesn't give are left blank" with scenarios {
  with_tool(() => {
    write_file("/proc/self/io", "read_bytes: 4096\nwrite_bytes: 8192\n")
    Exec.register("quote", Script { ..taking(2ms), resource_usage: (700, 50, none) })
    result = run_command("-n 2 --csv runs.csv quote")
    expect result.exit_code == 0
    expect result.stdout.contains("  major page faults           missing\n")
    expect read_file("runs.csv") == """
      run,group,beat,started_us,elapsed_us,cpu_us,exit_code,signal,command_wait_us,launcher_wait_us,machine_cpu_stall_us,minor_faults,major_faults,disk_read_kib,disk_written_kib,machine_disk_stall_us,one_thread,stalls_read
      1,typical,,0,2000,750,0,,,,,,,0,0,,0,0
      2,typical,,2000,2000,750,0,,,,,,,0,0,,0,0

      """
  })
}

test "a session doesn't touch /proc/pressure unless it's asked to" with scenarios {
  with_tool(() => {
    put_stalls()

    // A call there would hang.
    scenarios.set_disk_fault(:stalled("/proc/pressure"), optional: true)
    Exec.register("quote", taking(2ms))
    process = start_command("-n 2 --csv runs.csv quote")
    expect process.wait_for_exit(1s) == 0
    expect read_file("runs.csv") is some(saved)
      and saved.ends_with("\n2,typical,,2000,2000,0,0,,,,,,,,,,0,0\n")
  })
}

test "the stalls are shown as read, not read or missing" with scenarios {
  set_time_limit(120s)
  with_tool(() => {
    (option, is_given, shown, cells) = each(
      ("", true, "not read", ",,,,,,,0,0\n"),
      ("", false, "not read", ",,,,,,,0,0\n"),
      ("--stalls", true, "0.000 ms", ",0,,,,,0,0,1\n"),
      ("--stalls", false, "missing", ",,,,,,,0,1\n"),
    )

    if is_given { put_stalls() }
    Exec.register("quote", taking(2ms))
    result = run_command("-n 2 --csv runs.csv {option} quote")
    rows = result.stdout.lines().filter(line => line.starts_with("  machine's"))
    expect rows.size == 2 and rows.all(row => row.ends_with(shown))
    expect result.stdout.count("not read") == if option == "" { 2 } else { 0 }
    expect read_file("runs.csv") is some(saved) and saved.ends_with(cells)
  })
}

test "the help lists every option" with scenarios {
  with_tool(() => {
    expect run_command("--help") == CommandResult {
      stdout: """
        usage: slowruns [options] PROGRAM [ARGUMENT...]
        Repeats a command, and explains its slowest runs.
          -n, --runs N    how many times to run it (at least 1) (2000 by default)
          --examples N    how many runs to show from each group (at least 0) (3 by default)
          --csv FILE      also save every run's timing, counters and group here
          --stalls        also read /proc/pressure, which can blind its other monitors
          --against FILE  also compare with the session that was saved here
          --saved         run nothing: read a saved CSV file, named in place of PROGRAM
          --budget N      also show the runs that took over this many microseconds (at least 0)
          -h, --help

        """,
    }
  })
}

test "a session with --stalls that can't begin says why, and changes no file" with scenarios {
  with_tool(() => {
    (arguments, exit_code, complaint) = each(
      ("--stalls", 2, "PROGRAM"),
      ("--stalls ./missing", 2, "start"),
      ("--stalls -n 0 true", 2, "--runs"),
      ("--stalls --csv nowhere/runs.csv true", 3, "nowhere/runs.csv"),
      ("--csv runs.csv --stalls ./missing", 2, "start"),
    )

    Exec.only_scripts = true
    write_file("runs.csv", "an earlier session\n")
    result = run_command(arguments)
    expect result.exit_code == exit_code and result.stdout == ""
    expect result.stderr.contains(complaint)
    expect read_file("runs.csv") == "an earlier session\n"
  })
}

test "the CSV file names each slow run's group and beat" with scenarios {
  with_tool(() => {
    for number in 1..=120 {
      Exec.register_once("quote", taking(if number % 10 == 0 or number == 3 { 9ms } else { 2ms }))
    }

    expect run_command("-n 120 --csv runs.csv quote").exit_code == 0
    saved = read_file("runs.csv") else panic("it succeeded")
    lines = saved.lines()
    expect lines.size == 121
    expect lines[3].starts_with("3,unexplained,,4000,9000,")
    expect lines[4].starts_with("4,typical,,13000,2000,")
    expect lines.count(line => line.contains("0,beat,1,")) == 12
  })
}

test "a CSV file that can't be written is noticed before the first run" with scenarios {
  with_tool(() => {
    expect run_command("--csv absent/runs.csv quote").exit_code == 3
    expect Exec.calls.is_empty()
  })
}

test "a session with no runs leaves an earlier CSV file alone" with scenarios {
  with_tool(() => {
    write_file("runs.csv", "earlier")
    Exec.register("quote", Script { runnable: false })
    expect run_command("--csv runs.csv quote").exit_code == 2
    expect read_file("runs.csv") == "earlier"
  })
}

expect command_text(["sh", "-c", "echo 'a b'", ""]) == `sh -c 'echo '\''a b'\''' ''`
