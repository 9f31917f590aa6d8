10 runs from: again.csv
That's too few to show the one run in a hundred.

Elapsed time
       min       p50       p90       p99     p99.9       max
  1.000 ms  1.000 ms  6.000 ms  7.000 ms  7.000 ms  7.000 ms

Typical: 8 runs took up to 1.100 ms
                               median  usual from        to
  elapsed time               1.000 ms
  time on a processor        0.800 ms
  command's processor wait   0.000 ms    0.000 ms  0.000 ms
  launcher's processor wait  0.000 ms    0.000 ms  0.000 ms
  machine's processor stall  0.000 ms    0.000 ms  0.000 ms
  minor page faults                50          50        50
  major page faults                 0           0         0
  disk reads                    0 KiB       0 KiB     0 KiB
  disk writes                   0 KiB       0 KiB     0 KiB
  machine's disk stall       0.000 ms    0.000 ms  0.000 ms

Slow: 2 runs took over 1.100 ms
  likely cause   runs  total excess  share
  disk activity     1      6.000 ms    55%
  unexplained       1      5.000 ms    45%
  Uncertain: "disk activity" has 1 run only because of the machine's stalls.
  Those may be another program's, while the command slept or waited for something else.

No beat was found.

Against: again.csv
            before       now
  runs          10        10
  failed         0         0
  p50     1.000 ms  1.000 ms
  p90     6.000 ms  6.000 ms
  p99     7.000 ms  7.000 ms
  p99.9   7.000 ms  7.000 ms
  max     7.000 ms  7.000 ms

Spikes: over 0.200 ms excess
  likely cause   before  per 1,000  now  per 1,000  verdict
  disk activity       1      100.0    1      100.0  unclear
  unexplained         1      100.0    1      100.0  unclear
  all                 2      200.0    2      200.0  unclear

Beats before: none
Beats now: none
