// Reading a session back, with --saved.
import exec { Script }
import server/scenarios { CommandResult, read_file, run_command, start_command, write_file }
import ./files {
  expected, lines_of_one, older_csv, one_csv, put_stalls, slightly_uneven_gap, waited,
  write_session,
}
import ./main { taking, with_tool }
import ./samples { header }

test "a saved session is reported with nothing run, whatever --runs and --stalls say"
    with scenarios {
  with_tool(() => {
    write_file("one.csv", one_csv)
    expect run_command("{each("", "-n 3 --stalls")} --saved one.csv")
      == CommandResult { exit_code: 1, stdout: expected("saved-report.txt") }
    expect Exec.calls.is_empty()
  })
}

test "a timer that has a counter to blame is listed beside a count of runs that has none"
    with scenarios {
  with_tool(() => {
    at_ticks = [16, 65, 114, 162, 209, 258, 306, 355, 404, 451, 500, 548, 596]  // 70 ms apart
    write_session(
      "both.csv",
      600,
      number => 100 + 37 * number * number % 401,
      number => {
        if at_ticks.has(number) { return (6000, waited(5000)) }
        (if number % 45 == 0 { 3000 } else { 1000 }, waited(0))
      },
    )

    expect run_command("--examples 1 --saved both.csv")
      == CommandResult { stdout: expected("two-beats.txt") }
  })
}

test "two waits add up to a cause, and one that's just under half of the excess isn't one"
    with scenarios {
  with_tool(() => {
    write_session("counters.csv", 40, slightly_uneven_gap, number => match number {
      6 => (4000, "800,0,,1000,1800,,50,0,0,0,,1,0")
      13 => (9000, "800,0,,0,0,,50,2,0,0,,1,0")
      29 => (6000, "800,0,,0,0,,50,0,100,0,,1,0")
      37 => (3000, waited(999))
      else => (1000, waited(0))
    })

    expect run_command("--saved counters.csv")
      == CommandResult { stdout: expected("four-causes.txt") }
  })
}

test "an older file opens, and is saved again with its groups and the new columns" with scenarios {
  with_tool(() => {
    write_file("old.csv", older_csv.replace("\n", "\r\n"))
    again = each("again.csv", "old.csv")
    expect run_command("-n 3 --csv {again} --saved old.csv")
      == CommandResult { stdout: expected("older-report.txt") }
    lines = (read_file(again) else panic("it succeeded")).lines().map(line => copy line)
    expect lines.size == 11 and lines[0] == header and lines[9].starts_with("9,disk,")
    expect lines[1..].all(line => line.ends_with(",1,1"))
  })
}

test "a live session gives the same report when it's read back, but for the first line"
    with scenarios {
  set_time_limit(120s)
  with_tool(() => {
    if each(false, true) { put_stalls() }
    for number in 1..=60 {
      time = if number % 6 == 0 or number == 3 { 9ms } else { 2ms }
      Exec.register_once("quote", Script { ..taking(time), code: if number == 7 { 4 } else { 0 } })
    }

    live = run_command("-n 60 --csv runs.csv {each("", "--stalls")} quote")
    stdout = live.stdout.replace("60 runs of: quote\n", "60 runs from: runs.csv\n")
    expect run_command("--csv again.csv --saved runs.csv") == CommandResult { ..live, stdout }
    expect read_file("again.csv") == read_file("runs.csv")
  })
}

test "a file that's refused is named, gets no report, and leaves the CSV file alone"
    with scenarios {
  with_tool(() => {
    write_file("gap.csv", lines_of_one([1, 2, 3, 5, 6]))
    write_file("bare.csv", lines_of_one([1]))
    write_file("runs.csv", "an earlier session\n")
    (name, complaint) = each(
      ("gap.csv", "line 4: the runs aren't numbered 1, 2, 3 and so on"),
      ("bare.csv", "it has no runs"),
      ("absent.csv", "no such file or folder"),
      ("runs.csv", "line 1: this isn't the header of a saved session"),
    )

    expect run_command("--csv runs.csv --saved {name}")
      == CommandResult { exit_code: 2, stderr: "slowruns: {name}: {complaint}\n" }
    expect read_file("runs.csv") == "an earlier session\n"
  })
}

test "a line that contradicts the ones before it is named" with scenarios {
  with_tool(() => {
    write_session("overlap.csv", 3, number => 1 - number, _ => (1000, waited(0)))
    write_session(
      "stalls.csv",
      4,
      _ => 100,
      number => {
        (1000, if number == 4 { "800,0,,0,0,,50,0,0,0,,1,1" } else { waited(0) })
      },
    )

    (name, line) = each(("overlap.csv", 4), ("stalls.csv", 5))
    result = run_command("--saved {name}")
    expect result.exit_code == 2 and result.stdout == ""
    expect result.stderr.starts_with("slowruns: {name}: line {line}: ")
  })
}

test "nothing may follow a saved file's name" with scenarios {
  with_tool(() => {
    write_file("one.csv", one_csv)
    result = run_command("--saved one.csv {each("--against one.csv", "one.csv", "--", "''")}")
    expect result.exit_code == 2 and result.stdout == "" and result.stderr.contains("--saved")
  })
}

test "a signal just after a saved session's report doesn't cost the CSV file" with scenarios {
  with_tool(() => {
    write_file("one.csv", one_csv)
    scenarios.set_disk_fault(:slow(10ms))
    process = start_command("--csv runs.csv --saved one.csv")
    while process.stdout() == "" { scenarios.wait(1ms) }
    process.signal(:term)
    expect process.wait_for_exit(1m) == 143
    expect read_file("runs.csv")?.lines().size == 13
  })
}
