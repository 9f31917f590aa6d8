# Reviews

## 2027-01-07, of commit 4d7210e
I tried the built program on real commands with planted faults, disk writes, sleeps and timers, and on
about 10,000 made-up sessions, some with pauses of hours. I tried each caught signal, a command that
vanishes, a full disk, links, pipes, names that aren't UTF-8, and saved files that were cut, doubled
or also the `--csv` file. Budgets at their edges matched a count made from the CSV file, with the
right exit code and the rest of the report unchanged. I found three bugs, all to do with beats.

This script makes their input, which `slowruns --saved FILE` reads. With a period of 0, each run has
one chance in five of being slow, whatever came before it.

```python
# python3 made.py RUNS SEED TYPICAL_US LOST_US PERIOD_US > FILE
import random, sys
n, seed, base, lost, period = map(int, sys.argv[1:])
r = random.Random(seed); now = 0; tick = period
print("run,group,beat,started_us,elapsed_us,cpu_us,exit_code,signal,command_wait_us,"
      "launcher_wait_us,machine_cpu_stall_us,minor_faults,major_faults,disk_read_kib,"
      "disk_written_kib,machine_disk_stall_us")
for i in range(n):
    took = base + r.randrange(20)
    if period and tick < now + took: took += lost; tick += period
    if not period and r.random() < 0.2: took += lost
    print(f"{i + 1},,,{now},{took},200,0,,0,0,,50,0,0,0,")
    now += took + 100
```

### Bug 1: random slow runs are reported as a beat too often
- **Input:** `made.py 10000 SEED 600 1400 0`, for seeds 0 to 999.
- **Right answer:** a beat in at most one session of 100, by rule 6 of NOTES.md.
- **It did:** 21 of the 1,000 had a beat. Seed 16 gives `Beat 1, every 8.0 ms, from run 6371 to run
  7126`, and puts 88 runs in "a recurring beat". With 600 in place of 1400, 15 of 500 had one, and
  with 50,000 runs, 6 of 200. At the default 2,000 runs it kept to the rule, with 8 of 1,000.

### Bug 2: a long session with a steady timer takes minutes to analyze
- **Input:** `made.py 300000 0 600 300 4000`. Or a real `slowruns -n 300000 true`, on one processor
  with a neighbor that computes for 0.4 ms in every 4 ms.
- **Right answer:** the report within seconds. As many made-up runs with no timer take 6 s, though a
  fifth of them are slow, and the project's own scripts use 150,000 and a million runs.
- **It did:** gave the right beat, in the times below. Twice the runs take three or four times as
  long. A million made-up runs with a 10 ms timer took 4 minutes. The wait comes after the live
  session, before the report and the CSV file, and again each time that the file is read.

  | Runs | Made up | Real |
  |-|-|-|
  | 75,000 | 8 s | 11 s |
  | 150,000 | 25 s | 31 s |
  | 300,000 | 101 s | 129 s |

### Bug 3: a period under 2.5 ms can be shown more than 2% off
- **Input:** `made.py 2000 0 280 100 1250`. That's a timer of 1.25 ms, over four times a typical
  run's 0.29 ms, and its 676 slow runs are all found. A small real program takes about as long here.
- **Right answer:** a period from 1.225 to 1.275 ms, by rule 10 of NOTES.md.
- **It did:** printed `every 1.3 ms`, which is 4% off. Timers of 1.64 and 2.049 ms are shown as 1.6
  and 2.0 ms, both 2.4% off.

### For the owner to decide
These follow the written rules, but could mislead. I saw each of them.
- **A saved session doesn't record that it ended early.** One whose command vanished after 20 of 2,000
  runs exits with 2. Read back with `--saved --budget 1000000`, it exits with 0, so a nightly job
  that checks the file passes. A file that's cut at the end of a line is also accepted, as a shorter
  session. Only the count of runs shows either.
- **A session that got much worse can have the verdict `fewer`.** Before, 45 scattered spikes in 4,000
  runs lost 3 ms each. Now, 1,500 runs in a row lose 9 ms each. That's one spike, so every row says
  `fewer`, though p90 went from 1 ms to 10 ms.
- **A frequent slowdown passes for typical.** With 55% of the runs 5 ms slower than the rest, the report
  says `Slow: no run took over 5.611 ms`. README.md warns of that from half of the runs up. But real
  runs of about 0.4 ms, beside a neighbor that took 0.2 ms in every 2.05 ms, also had no beat, and
  only 85 of 6,000 counted as slow.
- **Two jobs can be shown as a period that neither has.** Two of 30 ms that were 10 ms apart gave
  `every 10.0 ms`. Timers of 50 and 50.5 ms were listed as one.
- **Faults on huge pages are unexplained,** as were all 44 real runs that filled 16 MB of them.
- **A run has no time limit.** A command that stopped itself with SIGSTOP held up the session with no
  message, until I killed it after 15 s. A nightly job needs a time limit of its own.
- **The refusal of /proc/pressure goes by the name.** `--saved //proc/pressure/cpu` reads the file once,
  against rule 8, and then refuses its header.
