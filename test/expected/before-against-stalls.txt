150 runs from: before.csv
1 run failed, starting with run 68 (exit code 3). Failed runs count like any other.

Elapsed time
       min       p50       p90       p99     p99.9       max
  1.000 ms  1.000 ms  1.000 ms  5.000 ms  5.000 ms  5.000 ms

Typical: 138 runs took up to 1.100 ms
                               median  usual from        to
  elapsed time               1.000 ms
  time on a processor        0.800 ms
  command's processor wait   0.000 ms    0.000 ms  0.000 ms
  launcher's processor wait  0.000 ms    0.000 ms  0.000 ms
  machine's processor stall  not read
  minor page faults                50          50        50
  major page faults                 0           0         0
  disk reads                    0 KiB       0 KiB     0 KiB
  disk writes                   0 KiB       0 KiB     0 KiB
  machine's disk stall       not read

Slow: 12 runs took over 1.100 ms
  likely cause             runs  total excess  share
  waiting for a processor    10     40.000 ms    99%
  unexplained                 2      0.540 ms     1%

Beat 1, every 15 runs, from run 15 to run 150
  10 runs: 10 waiting for a processor

Waiting for a processor: the slowest 1 of 10 runs
  run 15, at 0.018 s, took 5.000 ms (4.000 ms excess), on beat 1
    about 4.000 ms from command's processor wait: 4.000 ms, usually up to 0.000 ms

Unexplained: the slowest 1 of 2 runs
  run 68, at 0.127 s, took 1.300 ms (0.300 ms excess), and failed with exit code 3
    spent 0.800 ms on a processor, typically 0.800 ms

Against: stalls.csv
            before       now
  runs         150       150
  failed         0         1
  p50     1.000 ms  1.000 ms
  p90     1.000 ms  1.000 ms
  p99     1.000 ms  5.000 ms
  p99.9   1.000 ms  5.000 ms
  max     1.000 ms  5.000 ms

Spikes: over 0.200 ms excess
  likely cause             before  per 1,000  now  per 1,000         verdict
  waiting for a processor       0        0.0   10       66.7  not comparable
  unexplained                   0        0.0    2       13.3  not comparable
  all                           0        0.0   12       80.0            more

Beats before: none
Beats now: every 15 runs
