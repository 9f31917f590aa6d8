12 runs from: one.csv
1 run failed, starting with run 10 (signal 9). Failed runs count like any other.
That's too few to show the one run in a hundred.

Elapsed time
       min       p50       p90       p99     p99.9       max
  1.000 ms  1.000 ms  4.000 ms  5.000 ms  5.000 ms  5.000 ms

Typical: 9 runs took up to 1.100 ms
                               median  usual from        to
  elapsed time               1.000 ms
  time on a processor        0.800 ms
  command's processor wait   0.000 ms    0.000 ms  0.000 ms
  launcher's processor wait  0.000 ms    0.000 ms  0.000 ms
  machine's processor stall  not read
  minor page faults                50          50        50  missing in 1 run
  major page faults                 0           0         0
  disk reads                    0 KiB       0 KiB     0 KiB
  disk writes                   0 KiB       0 KiB     0 KiB
  machine's disk stall       not read

Slow: 3 runs took over 1.100 ms
  likely cause             runs  total excess  share
  unexplained                 2      5.000 ms    56%
  waiting for a processor     1      4.000 ms    44%
  The machine's stalls might explain 1 run: try --stalls.

No beat was found.

Unexplained: 2 runs
  run 7, at 0.011 s, took 4.000 ms (3.000 ms excess)
    spent 0.800 ms on a processor, typically 0.800 ms
  run 10, at 0.018 s, took 3.000 ms (2.000 ms excess), and failed with signal 9
    spent 0.800 ms on a processor, typically 0.800 ms

Waiting for a processor: 1 run
  run 3, at 0.002 s, took 5.000 ms (4.000 ms excess)
    about 3.500 ms from command's processor wait: 3.500 ms, usually up to 0.000 ms
