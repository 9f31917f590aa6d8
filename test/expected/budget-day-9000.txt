200 runs from: day.csv

Elapsed time
       min       p50       p90       p99     p99.9       max
  1.000 ms  1.010 ms  1.020 ms  4.000 ms  9.000 ms  9.000 ms

Typical: 191 runs took up to 1.111 ms
                               median  usual from        to
  elapsed time               1.010 ms
  time on a processor        0.900 ms
  command's processor wait   0.000 ms    0.000 ms  0.000 ms
  launcher's processor wait  0.000 ms    0.000 ms  0.000 ms
  machine's processor stall  not read
  minor page faults                60          60        60
  major page faults                 0           0         0
  disk reads                    0 KiB       0 KiB     0 KiB
  disk writes                   0 KiB       0 KiB     0 KiB
  machine's disk stall       not read

Slow: 9 runs took over 1.111 ms
  likely cause             runs  total excess  share
  unexplained                 4      8.560 ms    36%
  page faults                 1      7.990 ms    34%
  waiting for a processor     3      4.171 ms    18%
  disk activity               1      2.990 ms    13%

Budget: no run took over 9.000 ms

No beat was found.
