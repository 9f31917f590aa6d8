10 runs from: failed.csv
1 run failed, starting with run 4 (exit code 3). Failed runs count like any other.
That's too few to show the one run in a hundred.

Elapsed time
       min       p50       p90           p99         p99.9           max
  1.000 ms  1.010 ms  1.020 ms  2,500.000 ms  2,500.000 ms  2,500.000 ms

Typical: 9 runs took up to 1.111 ms
                               median  usual from        to
  elapsed time               1.010 ms
  time on a processor        0.900 ms
  command's processor wait   0.000 ms    0.000 ms  0.000 ms
  launcher's processor wait  0.000 ms    0.000 ms  0.000 ms
  machine's processor stall  not read
  minor page faults                60          60        60
  major page faults                 0           0         0
  disk reads                    0 KiB       0 KiB     0 KiB
  disk writes                   0 KiB       0 KiB     0 KiB
  machine's disk stall       not read

Slow: 1 run took over 1.111 ms
  likely cause  runs  total excess  share
  unexplained      1  2,498.990 ms   100%

Budget: 1 run took over 1.500 ms
  likely cause  runs    total over
  unexplained      1  2,498.500 ms

No beat was found.
