40 runs from: counters.csv
That's too few to show the one run in a hundred.

Elapsed time
       min       p50       p90       p99     p99.9       max
  1.000 ms  1.000 ms  1.000 ms  9.000 ms  9.000 ms  9.000 ms

Typical: 36 runs took up to 1.100 ms
                               median  usual from        to
  elapsed time               1.000 ms
  time on a processor        0.800 ms
  command's processor wait   0.000 ms    0.000 ms  0.000 ms
  launcher's processor wait  0.000 ms    0.000 ms  0.000 ms
  machine's processor stall  not read
  minor page faults                50          50        50
  major page faults                 0           0         0
  disk reads                    0 KiB       0 KiB     0 KiB
  disk writes                   0 KiB       0 KiB     0 KiB
  machine's disk stall       not read

Slow: 4 runs took over 1.100 ms
  likely cause             runs  total excess  share
  page faults                 1      8.000 ms    44%
  disk activity               1      5.000 ms    28%
  waiting for a processor     1      3.000 ms    17%
  unexplained                 1      2.000 ms    11%

No beat was found.

Page faults: 1 run
  run 13, at 0.016 s, took 9.000 ms (8.000 ms excess)
    about 8.000 ms from major page faults: 2, usually up to 0

Disk activity: 1 run
  run 29, at 0.043 s, took 6.000 ms (5.000 ms excess)
    about 5.000 ms from disk reads: 100 KiB, usually up to 0 KiB

Waiting for a processor: 1 run
  run 6, at 0.006 s, took 4.000 ms (3.000 ms excess)
    about 1.800 ms from launcher's processor wait: 1.800 ms, usually up to 0.000 ms
    about 1.000 ms from command's processor wait: 1.000 ms, usually up to 0.000 ms

Unexplained: 1 run
  run 37, at 0.057 s, took 3.000 ms (2.000 ms excess)
    about 0.999 ms from command's processor wait: 0.999 ms, usually up to 0.000 ms
    spent 0.800 ms on a processor, typically 0.800 ms
