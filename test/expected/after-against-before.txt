160 runs from: after.csv

Elapsed time
       min       p50       p90       p99     p99.9       max
  1.200 ms  1.200 ms  1.200 ms  4.200 ms  4.200 ms  4.200 ms

Typical: 155 runs took up to 1.320 ms
                               median  usual from        to
  elapsed time               1.200 ms
  time on a processor        0.800 ms
  command's processor wait   0.000 ms    0.000 ms  0.000 ms
  launcher's processor wait  0.000 ms    0.000 ms  0.000 ms
  machine's processor stall  not read
  minor page faults                50          50        50
  major page faults                 0           0         0
  disk reads                    0 KiB       0 KiB     0 KiB
  disk writes                   0 KiB       0 KiB     0 KiB
  machine's disk stall       not read

Slow: 5 runs took over 1.320 ms
  likely cause  runs  total excess  share
  unexplained      4      4.281 ms    59%
  page faults      1      3.000 ms    41%

No beat was found.

Against: before.csv
            before       now
  runs         150       160
  failed         1         0
  p50     1.000 ms  1.200 ms
  p90     1.000 ms  1.200 ms
  p99     5.000 ms  4.200 ms
  p99.9   5.000 ms  4.200 ms
  max     5.000 ms  4.200 ms

Spikes: over 0.240 ms excess
  likely cause             before  per 1,000  now  per 1,000  verdict
  waiting for a processor      10       66.7    0        0.0    fewer
  page faults                   0        0.0    1        6.3  unclear
  unexplained                   1        6.7    1        6.3  unclear
  all                          11       73.3    2       12.5  unclear

Beats before: every 15 runs
Beats now: none
