20 runs from: after.csv
That's too few to show the one run in a hundred.

Elapsed time
       min       p50       p90       p99     p99.9       max
  1.000 ms  1.010 ms  1.020 ms  1.800 ms  1.800 ms  1.800 ms

Typical: 19 runs took up to 1.111 ms
                               median  usual from        to
  elapsed time               1.010 ms
  time on a processor        0.900 ms
  command's processor wait   0.000 ms    0.000 ms  0.000 ms
  launcher's processor wait  0.000 ms    0.000 ms  0.000 ms
  machine's processor stall  not read
  minor page faults                60          60        60
  major page faults                 0           0         0
  disk reads                    0 KiB       0 KiB     0 KiB
  disk writes                   0 KiB       0 KiB     0 KiB
  machine's disk stall       not read

Slow: 1 run took over 1.111 ms
  likely cause             runs  total excess  share
  waiting for a processor     1      0.790 ms   100%

Budget: no run took over 2.000 ms

No beat was found.

Against: before.csv
            before       now
  runs          20        20
  failed         0         0
  p50     1.010 ms  1.010 ms
  p90     1.020 ms  1.020 ms
  p99     8.000 ms  1.800 ms
  p99.9   8.000 ms  1.800 ms
  max     8.000 ms  1.800 ms

Spikes: over 0.202 ms excess
  likely cause             before  per 1,000  now  per 1,000  verdict
  waiting for a processor       2      100.0    1       50.0  unclear
  all                           2      100.0    1       50.0  unclear

Beats before: none
Beats now: none
