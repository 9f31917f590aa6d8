10 runs from: old.csv
That's too few to show the one run in a hundred.

Elapsed time
       min       p50       p90       p99     p99.9       max
  1.000 ms  1.000 ms  6.000 ms  7.000 ms  7.000 ms  7.000 ms

Typical: 8 runs took up to 1.100 ms
                               median  usual from        to
  elapsed time               1.000 ms
  time on a processor        0.800 ms
  command's processor wait   0.000 ms    0.000 ms  0.000 ms
  launcher's processor wait  0.000 ms    0.000 ms  0.000 ms
  machine's processor stall  0.000 ms    0.000 ms  0.000 ms
  minor page faults                50          50        50
  major page faults                 0           0         0
  disk reads                    0 KiB       0 KiB     0 KiB
  disk writes                   0 KiB       0 KiB     0 KiB
  machine's disk stall       0.000 ms    0.000 ms  0.000 ms

Slow: 2 runs took over 1.100 ms
  likely cause   runs  total excess  share
  disk activity     1      6.000 ms    55%
  unexplained       1      5.000 ms    45%
  Uncertain: "disk activity" has 1 run only because of the machine's stalls.
  Those may be another program's, while the command slept or waited for something else.

No beat was found.

Disk activity: 1 run
  run 9, at 0.014 s, took 7.000 ms (6.000 ms excess)
    about 5.000 ms from machine's disk stall: 5.000 ms, usually up to 0.000 ms
    about 1.000 ms from disk writes: 4 KiB, usually up to 0 KiB

Unexplained: 1 run
  run 4, at 0.003 s, took 6.000 ms (5.000 ms excess)
    spent 0.800 ms on a processor, typically 0.800 ms
