120 runs from: beat.csv

Elapsed time
       min       p50       p90       p99     p99.9       max
  1.000 ms  1.010 ms  1.020 ms  3.105 ms  3.120 ms  3.120 ms

Typical: 111 runs took up to 1.111 ms
                               median  usual from        to
  elapsed time               1.010 ms
  time on a processor        0.900 ms
  command's processor wait   0.000 ms    0.000 ms  0.000 ms
  launcher's processor wait  0.000 ms    0.000 ms  0.000 ms
  machine's processor stall  not read
  minor page faults                60          60        60
  major page faults                 0           0         0
  disk reads                    0 KiB       0 KiB     0 KiB
  disk writes                   0 KiB       0 KiB     0 KiB
  machine's disk stall       not read

Slow: 9 runs took over 1.111 ms
  likely cause             runs  total excess  share
  a recurring beat            8     16.460 ms    89%
  waiting for a processor     1      2.090 ms    11%

Budget: 5 runs took over 3.060 ms
  likely cause             runs  total over
  a recurring beat            4    0.150 ms
  waiting for a processor     1    0.040 ms

Beat 1, every 15 runs, from run 15 to run 120
  8 runs: 8 with no counter to blame
