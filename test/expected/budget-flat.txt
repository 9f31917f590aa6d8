5 runs from: flat.csv
That's too few to show the one run in a hundred.

Elapsed time
       min       p50       p90       p99     p99.9       max
  1.000 ms  1.000 ms  1.000 ms  1.000 ms  1.000 ms  1.000 ms

Typical: 5 runs took up to 1.000 ms
                               median  usual from        to
  elapsed time               1.000 ms
  time on a processor        0.800 ms
  command's processor wait   0.000 ms    0.000 ms  0.000 ms
  launcher's processor wait  0.000 ms    0.000 ms  0.000 ms
  machine's processor stall  not read
  minor page faults                50          50        50
  major page faults                 0           0         0
  disk reads                    0 KiB       0 KiB     0 KiB
  disk writes                   0 KiB       0 KiB     0 KiB
  machine's disk stall       not read

Slow: no run took over 1.000 ms

Budget: 5 runs took over 0.000 ms
  likely cause  runs  total over
  typical          5    5.000 ms
