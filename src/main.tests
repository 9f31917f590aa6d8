// These tests run the real main on a simulated machine, whose clock is exact.
import exec { Script }
import sim
import server/scenarios { CommandResult, run_command }

fn with_tool(scene: fn()) {
  sim.set_max_delay(0ms)
  scenarios.run(main, autostart: false, scene)
}

fn taking(time: Duration) -> Script { Script { steps: [:sleep(time)] } }

test "the first run and failed runs stay in the timings" with scenarios {
  with_tool(() => {
    Exec.register("quote", taking(2ms))
    Exec.register_once("quote", taking(900ms))
    Exec.register_once("quote", Script { ..taking(5ms), code: 7 })
    result = run_command("-n 10 quote -n EUR")
    expect result.exit_code == 1
    expect result.stdout.starts_with("""
      10 runs of: quote -n EUR
      1 run failed, starting with run 2 (exit code 7). Failed runs count like any other.

      Elapsed time
             min       p50       p90         p99       p99.9         max
        2.000 ms  2.000 ms  5.000 ms  900.000 ms  900.000 ms  900.000 ms

      """)
    expect Exec.calls == List.filled(10, ["quote", "-n", "EUR"])
  })
}

test "a command that can't start gets no report" with scenarios {
  with_tool(() => {
    Exec.register("notes.txt", Script { runnable: false })
    expect run_command("notes.txt") == CommandResult {
      exit_code: 2,
      stderr: "slowruns: run 1 didn't start: the program is neither a binary nor a script with a #! line\n",
    }
  })
}

test "a wrong command line runs nothing" with scenarios {
  with_tool(() => {
    expect run_command(each("", "-n 0 quote", "-n many quote", "--fast quote")).exit_code == 2
    expect Exec.calls.is_empty()
  })
}

expect command_text(["sh", "-c", "echo 'a b'", ""]) == `sh -c 'echo '\''a b'\''' ''`
