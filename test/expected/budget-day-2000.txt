200 runs from: day.csv

Elapsed time
       min       p50       p90       p99     p99.9       max
  1.000 ms  1.010 ms  1.020 ms  4.000 ms  9.000 ms  9.000 ms

Typical: 191 runs took up to 1.111 ms
                               median  usual from        to
  elapsed time               1.010 ms
  time on a processor        0.900 ms
  command's processor wait   0.000 ms    0.000 ms  0.000 ms
  launcher's processor wait  0.000 ms    0.000 ms  0.000 ms
  machine's processor stall  not read
  minor page faults                60          60        60
  major page faults                 0           0         0
  disk reads                    0 KiB       0 KiB     0 KiB
  disk writes                   0 KiB       0 KiB     0 KiB
  machine's disk stall       not read

Slow: 9 runs took over 1.111 ms
  likely cause             runs  total excess  share
  unexplained                 4      8.560 ms    36%
  page faults                 1      7.990 ms    34%
  waiting for a processor     3      4.171 ms    18%
  disk activity               1      2.990 ms    13%

Budget: 7 runs took over 2.000 ms
  likely cause             runs  total over
  unexplained                 3    5.200 ms
  waiting for a processor     2    1.201 ms
  page faults                 1    7.000 ms
  disk activity               1    2.000 ms

No beat was found.

Unexplained: the slowest 1 of 4 runs
  run 191, at 0.220 s, took 6.000 ms (4.990 ms excess)
    spent 0.900 ms on a processor, typically 0.900 ms

Page faults: 1 run
  run 58, at 0.062 s, took 9.000 ms (7.990 ms excess)
    about 7.990 ms from minor page faults: 2,060, usually up to 60

Waiting for a processor: the slowest 1 of 3 runs
  run 96, at 0.112 s, took 3.200 ms (2.190 ms excess)
    about 2.190 ms from command's processor wait: 2.190 ms, usually up to 0.000 ms

Disk activity: 1 run
  run 142, at 0.164 s, took 4.000 ms (2.990 ms excess)
    about 2.990 ms from disk writes: 64 KiB, usually up to 0 KiB
