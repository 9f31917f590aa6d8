200 runs from: worse.csv

Elapsed time
       min       p50       p90       p99     p99.9       max
  1.000 ms  1.000 ms  1.000 ms  4.000 ms  4.000 ms  4.000 ms

Typical: 188 runs took up to 1.100 ms
                               median  usual from        to
  elapsed time               1.000 ms
  time on a processor        0.800 ms
  command's processor wait   0.000 ms    0.000 ms  0.000 ms
  launcher's processor wait  0.000 ms    0.000 ms  0.000 ms
  machine's processor stall  not read
  minor page faults                50          50        50
  major page faults                 0           0         0
  disk reads                    0 KiB       0 KiB     0 KiB
  disk writes                   0 KiB       0 KiB     0 KiB
  machine's disk stall       not read

Slow: 12 runs took over 1.100 ms
  likely cause             runs  total excess  share
  waiting for a processor    12     36.000 ms   100%

No beat was found.

Against: calm.csv
            before       now
  runs         200       200
  failed         0         0
  p50     1.000 ms  1.000 ms
  p90     1.000 ms  1.000 ms
  p99     1.000 ms  4.000 ms
  p99.9   3.000 ms  4.000 ms
  max     3.000 ms  4.000 ms

Spikes: over 0.200 ms excess
  likely cause             before  per 1,000  now  per 1,000  verdict
  waiting for a processor       0        0.0   12       60.0     more
  unexplained                   1        5.0    0        0.0  unclear
  all                           1        5.0   12       60.0     more

Beats before: none
Beats now: none
