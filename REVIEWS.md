# Reviews

## 2027-01-07, of commit 4d7210e
I tried the built program on real commands with planted faults, disk writes, sleeps and timers, and on
about 10,000 made-up sessions, some with pauses of hours. I tried each caught signal, a command that
vanishes, a full disk, links, pipes, names that aren't UTF-8, and saved files that were cut, doubled
or also the `--csv` file. Budgets at their edges matched a count made from the CSV file, with the
right exit code and the rest of the report unchanged. I found three bugs, all to do with beats.

This script makes their input, which `slowruns --saved FILE` reads. With a period of 0, each run has
one chance in five of being slow, whatever came before it.

```python
# python3 made.py RUNS SEED TYPICAL_US LOST_US PERIOD_US > FILE
import random, sys
n, seed, base, lost, period = map(int, sys.argv[1:])
r = random.Random(seed); now = 0; tick = period
print("run,group,beat,started_us,elapsed_us,cpu_us,exit_code,signal,command_wait_us,"
      "launcher_wait_us,machine_cpu_stall_us,minor_faults,major_faults,disk_read_kib,"
      "disk_written_kib,machine_disk_stall_us")
for i in range(n):
    took = base + r.randrange(20)
    if period and tick < now + took: took += lost; tick += period
    if not period and r.random() < 0.2: took += lost
    print(f"{i + 1},,,{now},{took},200,0,,0,0,,50,0,0,0,")
    now += took + 100
```

### Bug 1: random slow runs are reported as a beat too often
- **Input:** `made.py 10000 SEED 600 1400 0`, for seeds 0 to 999.
- **Right answer:** a beat in at most one session of 100, by rule 6 of NOTES.md.
- **It did:** 21 of the 1,000 had a beat. Seed 16 gives `Beat 1, every 8.0 ms, from run 6371 to run
  7126`, and puts 88 runs in "a recurring beat". With 600 in place of 1400, 15 of 500 had one, and
  with 50,000 runs, 6 of 200. At the default 2,000 runs it kept to the rule, with 8 of 1,000.

### Bug 2: a long session with a steady timer takes minutes to analyze
- **Input:** `made.py 300000 0 600 300 4000`. Or a real `slowruns -n 300000 true`, on one processor
  with a neighbor that computes for 0.4 ms in every 4 ms.
- **Right answer:** the report within seconds. As many made-up runs with no timer take 6 s, though a
  fifth of them are slow, and the project's own scripts use 150,000 and a million runs.
- **It did:** gave the right beat, in the times below. Twice the runs take three or four times as
  long. A million made-up runs with a 10 ms timer took 4 minutes. The wait comes after the live
  session, before the report and the CSV file, and again each time that the file is read.

  | Runs | Made up | Real |
  |-|-|-|
  | 75,000 | 8 s | 11 s |
  | 150,000 | 25 s | 31 s |
  | 300,000 | 101 s | 129 s |

### Bug 3: a period under 2.5 ms can be shown more than 2% off
- **Input:** `made.py 2000 0 280 100 1250`. That's a timer of 1.25 ms, over four times a typical
  run's 0.29 ms, and its 676 slow runs are all found. A small real program takes about as long here.
- **Right answer:** a period from 1.225 to 1.275 ms, by rule 10 of NOTES.md.
- **It did:** printed `every 1.3 ms`, which is 4% off. Timers of 1.64 and 2.049 ms are shown as 1.6
  and 2.0 ms, both 2.4% off.

### For the owner to decide
These follow the written rules, but could mislead. I saw each of them.
- **A saved session doesn't record that it ended early.** One whose command vanished after 20 of 2,000
  runs exits with 2. Read back with `--saved --budget 1000000`, it exits with 0, so a nightly job
  that checks the file passes. A file that's cut at the end of a line is also accepted, as a shorter
  session. Only the count of runs shows either.
- **A session that got much worse can have the verdict `fewer`.** Before, 45 scattered spikes in 4,000
  runs lost 3 ms each. Now, 1,500 runs in a row lose 9 ms each. That's one spike, so every row says
  `fewer`, though p90 went from 1 ms to 10 ms.
- **A frequent slowdown passes for typical.** With 55% of the runs 5 ms slower than the rest, the report
  says `Slow: no run took over 5.611 ms`. README.md warns of that from half of the runs up. But real
  runs of about 0.4 ms, beside a neighbor that took 0.2 ms in every 2.05 ms, also had no beat, and
  only 85 of 6,000 counted as slow.
- **Two jobs can be shown as a period that neither has.** Two of 30 ms that were 10 ms apart gave
  `every 10.0 ms`. Timers of 50 and 50.5 ms were listed as one.
- **Faults on huge pages are unexplained,** as were all 44 real runs that filled 16 MB of them.
- **A run has no time limit.** A command that stopped itself with SIGSTOP held up the session with no
  message, until I killed it after 15 s. A nightly job needs a time limit of its own.
- **The refusal of /proc/pressure goes by the name.** `--saved //proc/pressure/cpu` reads the file once,
  against rule 8, and then refuses its header.

## 2027-01-07, of commit 71e0b76
The code is the same as in the review above, so I looked where that one didn't. I tried timers and
counts of runs with long periods, uneven costs, other slow runs or a pause, and noise that comes in
bursts. None of 6,000 odd saved sessions, with ties, timings of 0 or pauses of hours, caused a panic.
I tried real commands with major faults, faults in a second thread, cold reads and fsync. I also tried
a terminal that hangs up, pairs of signals, ignored signals, closed streams, limits on files, and
arguments that look like options, and found nothing wrong in those. I found three more bugs in beats.

This script makes their input, for `slowruns --saved FILE`. A run takes about 1 ms. A tick costs
0.5 ms, or 5 ms with the chance HEAVY. Any run is slowed by about 0.5 ms with the chance NOISE.

```python
# python3 timer.py RUNS SEED PERIOD_US EVERY HEAVY NOISE > FILE
import random, sys
n, seed, period, every = map(int, sys.argv[1:5]); heavy, noise = map(float, sys.argv[5:])
r = random.Random(seed); now = 0; tick = period
print("run,group,beat,started_us,elapsed_us,cpu_us,exit_code,signal,command_wait_us,"
      "launcher_wait_us,machine_cpu_stall_us,minor_faults,major_faults,disk_read_kib,"
      "disk_written_kib,machine_disk_stall_us")
for i in range(n):
    took = 1000 + r.randrange(50)
    if r.random() < noise: took += r.randrange(300, 700)
    if every and i % every == 0: took += 500
    if period and tick < now + took: took += 5000 if r.random() < heavy else 500; tick += period
    print(f"{i + 1},,,{now},{took},200,0,,0,0,,50,0,0,0,")
    now += took + 100
```

### Bug 4: a once-a-second timer is missed when a few runs in a hundred are slow anyway
- **Input:** `timer.py 60000 SEED 1000000 0 0 0.05`, for seeds 0 to 19. The timer is exact, ticks 68
  or 69 times, and slows a run at every tick.
- **Right answer:** one beat, every 1000.0 ms, with nine in ten of those runs, by rule 10 of NOTES.md.
  The evidence isn't thin: every tick has a slow run, where chance would give about one in twenty.
- **It did:** none of the 20 was right. 15 said `No beat was found.`, as seed 0 does. Four had the
  period but only 27 to 43 of the runs, and seed 19 gave `every 500.0 ms`. There was no beat in 10 of
  20 with a NOISE of 0.04, in 2 of 20 with 0.03, and in 2 of 4 with 200,000 runs. A 500 ms timer in
  30,000 runs was found in all 20.
- **With real runs:** `slowruns -n 70000 true`, on one processor with a neighbor that computes for
  1 ms in every second, and another that does so at random, 50 times a second. Both sessions said
  `No beat was found.` One's CSV file has a slow run at the same point in 59 of its 61 seconds,
  against 6 at a usual point.

### Bug 5: one timer whose ticks are sometimes heavy is listed as several, at periods that nothing has
- **Input:** `timer.py 6000 SEED 100000 0 0.3 0`, for seeds 0 to 99. There's one exact 100 ms timer,
  and no other slow run. Which of its ticks are heavy is random.
- **Right answer:** one beat, every 100.0 ms, since rule 10 says that it's listed once. The heavy runs
  might be left off it as too heavy. But they have no period of their own, so by rule 6 they aren't
  a second beat.
- **It did:** 70 of the 100 had more than one beat, and 46 had a period that wasn't 100 ms. Seed 0
  gives `Beat 1, every 200.0 ms` as its costliest, and seed 2 adds `every 700.0 ms`. Seed 3 lists
  100.0 ms twice. With a HEAVY of 0, all 100 had just the one beat. At the default 2,000 runs, with
  a 30 ms timer, 18 of 100 had a false period.
- **With real runs:** `slowruns -n 10000 true`, on one processor with a neighbor that wakes every
  50 ms and computes for 0.7 ms, or for 8 ms at three ticks in ten. Three of five sessions had a second
  beat, of 100 or 200 ms. One of those had just 2 runs. Ten with a 100 ms neighbor had one beat.

### Bug 6: a slowdown in every third run also takes over a minute to analyze
This is like bug 2, but needs no timer.
- **Input:** `timer.py 400000 0 0 3 0 0`.
- **Right answer:** the report within seconds. With 100 in place of 3, it takes 3 s.
- **It did:** gave the right beat after 86 s, and took 23 s for 100,000 runs. Another made-up session,
  whose timings varied by only a microsecond or two, took 147 s for 200,000.

### For the owner to decide
These follow the written rules, but could mislead, and README.md's "What it can get wrong" has neither.
I saw each with a real command, in 2,000 runs.
- **One large write can hide every slow fsync.** 54 runs that each made 20 small writes with fsync
  were all in "disk activity". When one other run also wrote 8 MB without fsync, all 54 were
  unexplained, with 0.04 ms of a 3.6 ms excess put down to their writes. The report said to try
  `--stalls`, which moved just one of them.
- **A harmless rise takes the blame for a delay that always comes with it.** 54 runs that wrote 64 KiB
  without fsync and then slept for 10 ms were all "disk activity", with about 10 ms put down to the
  write. 54 that touched 150 pages and then computed for 5 ms were all "page faults". Neither report
  called that uncertain.
