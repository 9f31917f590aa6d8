1,000 runs of: quote EUR

Elapsed time
       min       p50       p90       p99      p99.9        max
  1.000 ms  1.000 ms  1.000 ms  3.499 ms  12.000 ms  21.000 ms

Typical: 986 runs took up to 1.100 ms
                               median  usual from        to
  elapsed time               1.000 ms
  time on a processor        0.800 ms
  command's processor wait   0.010 ms    0.000 ms  0.020 ms
  launcher's processor wait  0.000 ms    0.000 ms  0.000 ms
  machine's processor stall  0.000 ms    0.000 ms  0.000 ms
  minor page faults                51          50        52
  major page faults                 0           0         0
  disk reads                    0 KiB       0 KiB     0 KiB
  disk writes                   0 KiB       0 KiB     0 KiB
  machine's disk stall       0.000 ms    0.000 ms  0.000 ms

Slow: 14 runs took over 1.100 ms
  likely cause             runs  total excess  share
  a recurring beat            9     23.091 ms    32%
  page faults                 1     20.000 ms    28%
  waiting for a processor     2     12.000 ms    17%
  unexplained                 1     11.000 ms    15%
  disk activity               1      6.000 ms     8%
  Uncertain: "disk activity" has 1 run only because of the machine's stalls.
  Those may be another program's, while the command slept or waited for something else.

Beat 1, every 100 runs, from run 100 to run 1000
  10 runs: 1 waiting for a processor, 9 with no counter to blame

A recurring beat: the slowest 3 of 9 runs
  run 1000, at 1.168 s, took 3.999 ms (2.999 ms excess), on beat 1
    spent 0.800 ms on a processor, typically 0.800 ms
  run 900, at 1.055 s, took 3.899 ms (2.899 ms excess), on beat 1
    spent 0.800 ms on a processor, typically 0.800 ms
  run 800, at 0.931 s, took 3.799 ms (2.799 ms excess), on beat 1
    spent 0.800 ms on a processor, typically 0.800 ms

Page faults: 1 run
  run 1, at 0.000 s, took 21.000 ms (20.000 ms excess)
    about 20.000 ms from major page faults: 6, usually up to 0
    about 20.000 ms from disk reads: 512 KiB, usually up to 0 KiB

Waiting for a processor: 2 runs
  run 143, at 0.178 s, took 9.000 ms (8.000 ms excess)
    about 4.000 ms from command's processor wait: 4.010 ms, usually up to 0.020 ms
    about 3.500 ms from launcher's processor wait: 3.500 ms, usually up to 0.000 ms
  run 400, at 0.473 s, took 5.000 ms (4.000 ms excess), on beat 1
    about 3.900 ms from command's processor wait: 3.910 ms, usually up to 0.020 ms

Unexplained: 1 run
  run 872, at 1.013 s, took 12.000 ms (11.000 ms excess)
    about 0.250 ms from minor page faults: 61, usually up to 52
    spent 11.000 ms on a processor, typically 0.800 ms

Disk activity: 1 run
  run 518, at 0.610 s, took 7.000 ms (6.000 ms excess)
    about 5.000 ms from machine's disk stall: 5.000 ms, usually up to 0.000 ms
    about 1.000 ms from disk writes: 4 KiB, usually up to 0 KiB
