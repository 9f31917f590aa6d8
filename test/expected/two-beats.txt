600 runs from: both.csv

Elapsed time
       min       p50       p90       p99     p99.9       max
  1.000 ms  1.000 ms  1.000 ms  6.000 ms  6.000 ms  6.000 ms

Typical: 574 runs took up to 1.100 ms
                               median  usual from        to
  elapsed time               1.000 ms
  time on a processor        0.800 ms
  command's processor wait   0.000 ms    0.000 ms  0.000 ms
  launcher's processor wait  0.000 ms    0.000 ms  0.000 ms
  machine's processor stall  not read
  minor page faults                50          50        50
  major page faults                 0           0         0
  disk reads                    0 KiB       0 KiB     0 KiB
  disk writes                   0 KiB       0 KiB     0 KiB
  machine's disk stall       not read

Slow: 26 runs took over 1.100 ms
  likely cause             runs  total excess  share
  waiting for a processor    13     65.000 ms    71%
  a recurring beat           13     26.000 ms    29%

Beat 1, every 70.0 ms, from run 16 to run 596
  13 runs: 13 waiting for a processor
Beat 2, every 45 runs, from run 45 to run 585
  13 runs: 13 with no counter to blame

Waiting for a processor: the slowest 1 of 13 runs
  run 16, at 0.019 s, took 6.000 ms (5.000 ms excess), on beat 1
    about 5.000 ms from command's processor wait: 5.000 ms, usually up to 0.000 ms

A recurring beat: the slowest 1 of 13 runs
  run 45, at 0.062 s, took 3.000 ms (2.000 ms excess), on beat 2
    spent 0.800 ms on a processor, typically 0.800 ms
