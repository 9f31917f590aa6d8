// Holding a session to a budget, with --budget.
import exec
import server/scenarios { CommandResult, read_file, run_command, start_command }
import ./files { Row, expected, slightly_uneven_gap, waited, write_session }
import ./main { taking, with_tool }

fn even_gap(_number: Int) -> Int { 50 }

fn row(elapsed: Int, wait: Int = 0) -> Row { (elapsed, waited(wait, cpu_time: 900, faults: 60)) }

fn usual(number: Int) -> Row { row(1000 + 10 * (number % 3)) }

test "the report shows the runs that missed the budget, by their groups" with scenarios {
  with_tool(() => {
    write_session("day.csv", 200, even_gap, number => match number {
      7 => row(2001, wait: 991)
      24 => row(2000, wait: 990)
      58 => (9000, waited(0, cpu_time: 8890, faults: 2060))
      71 => row(2500)
      96 => row(3200, wait: 2190)
      109 => row(1400)
      142 => (4000, "900,0,,0,0,,60,0,0,64,,1,0")
      153 => row(2700)
      191 => row(6000)
      else => usual(number)
    })

    (examples, budget, exit_code) = each((1, 2000, 4), (0, 4000, 0), (0, 9000, 0))
    expect run_command("--examples {examples} --budget {budget} --saved day.csv")
      == CommandResult { exit_code, stdout: expected("budget-day-{budget}.txt") }
  })
}

test "only those of a beat's runs that missed the budget are in its row" with scenarios {
  with_tool(() => {
    write_session("beat.csv", 120, even_gap, number => match number {
      52 => row(3100, wait: 2090)
      _ if number % 15 == 0 => row(3000 + number)
      else => usual(number)
    })

    expect run_command("--examples 0 --budget 3060 --saved beat.csv")
      == CommandResult { exit_code: 4, stdout: expected("budget-beat.txt") }
  })
}

test "a failed run can miss the budget, and still sets the exit code" with scenarios {
  with_tool(() => {
    write_session("failed.csv", 10, even_gap, number => match number {
      4 => (2_500_000, "900,3,,0,0,,60,0,0,0,,1,0")
      else => usual(number)
    })

    expect run_command("--examples 0 --budget 1500 --saved failed.csv")
      == CommandResult { exit_code: 1, stdout: expected("budget-failed.txt") }
  })
}

test "the earlier session of a comparison isn't held to the budget" with scenarios {
  with_tool(() => {
    write_session("before.csv", 20, even_gap, number => match number {
      5 => row(7000, wait: 5990)
      13 => row(8000, wait: 6990)
      else => usual(number)
    })

    write_session("after.csv", 20, even_gap, number => match number {
      9 => row(1800, wait: 790)
      else => usual(number)
    })

    expect run_command("--examples 0 --against before.csv --budget 2000 --saved after.csv")
      == CommandResult { stdout: expected("budget-against.txt") }
  })
}

test "a typical run that misses the budget is in its own row, which is last in a tie"
    with scenarios {
  with_tool(() => {
    write_session("tie.csv", 100, even_gap, number => match number {
      9 => row(1080)
      30 => row(3000)
      48 => row(1090)
      72 => row(2500)
      else => usual(number)
    })

    result = run_command("--examples 0 --budget 1050 --saved tie.csv")
    expect result.exit_code == 4
    expect result.stdout.ends_with("""
      Budget: 4 runs took over 1.050 ms
        likely cause  runs  total over
        unexplained      2    3.400 ms
        typical          2    0.070 ms

      No beat was found.

      """)
  })
}

test "every run misses a budget of 0, even if none is slow" with scenarios {
  with_tool(() => {
    write_session("flat.csv", 5, slightly_uneven_gap, _ => (1000, waited(0)))
    expect run_command("--budget 0 --saved flat.csv")
      == CommandResult { exit_code: 4, stdout: expected("budget-flat.txt") }
  })
}

test "a budget is a whole number, at least 0" with scenarios {
  with_tool(() => {
    result = run_command("--budget {each("2.5", "-1", "2ms", "''")} true")
    expect result.exit_code == 2 and result.stdout == "" and result.stderr.contains("--budget")
    expect Exec.calls.is_empty()
  })
}

test "a live session that's over its budget is reported and saved as it is without one"
    with scenarios {
  with_tool(() => {
    Exec.register("quote", taking(2ms))
    plain = run_command("-n 3 --csv plain.csv quote")
    held = run_command("-n 3 --csv held.csv --budget 1999 quote")
    expect plain.exit_code == 0
      and held == CommandResult {
        exit_code: 4,
        stdout: plain.stdout + """

          Budget: 3 runs took over 1.999 ms
            likely cause  runs  total over
            typical          3    0.003 ms

          """,
      }

    expect read_file("held.csv") is some(saved) and read_file("plain.csv") == saved

    // The budget isn't saved.
    again = run_command("--saved held.csv")
    expect again.exit_code == 0 and not again.stdout.contains("Budget")
  })
}

type Trouble = not_started | unread | disk_full | signal

test "a missed budget doesn't hide why a session went wrong" with scenarios {
  with_tool(() => {
    trouble = each(Trouble.all)
    Exec.only_scripts = true
    for _ in 0..3 { Exec.register_once("quote", taking(2ms)) }
    if trouble is not :not_started { Exec.register("quote", taking(1s)) }

    process =
      start_command("-n 4 --budget 0 --csv runs.csv quote", has_piped_output: trouble is :unread)
    scenarios.wait(500ms)
    match trouble {
      :not_started => {}
      :unread => process.close_output()
      :disk_full => scenarios.set_disk_fault(:full)
      :signal => process.signal(:term)
    }

    expect process.wait_for_exit(1m) == match trouble {
      :not_started => 2
      :unread | :disk_full => 3
      :signal => 143
    }
  })
}
