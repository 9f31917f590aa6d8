# slowruns

Repeats a short command thousands of times on Linux, and explains its slowest runs. It records each
run's elapsed time and kernel counters, compares every slow run with the typical ones, and groups
them by likely cause: waiting for a processor, page faults, disk activity, a recurring beat, or
unexplained. It doesn't need root.

Build it with `stet build -o slowruns`. Options go before the command, which runs without a shell.

    ./slowruns ls /usr                              # 2,000 runs
    ./slowruns -n 5000 --examples 1 date -u         # one example from each group
    ./slowruns --csv runs.csv sh -c 'date | cksum'  # also saves every run, with its group

The report has the percentiles and each counter's usual range, and then the groups, as in this
excerpt of [a made-up session](test/expected/mixed-report.txt):

    Slow: 14 runs took over 1.100 ms
      likely cause             runs  total excess  share
      a recurring beat            9     23.091 ms    32%
      page faults                 1     20.000 ms    28%
      waiting for a processor     2     12.000 ms    17%
      unexplained                 1     11.000 ms    15%
      disk activity               1      6.000 ms     8%

    Beat 1, every 100 runs, from run 100 to run 1000
      10 runs: 1 waiting for a processor, 9 with no counter to blame

    Waiting for a processor: 2 runs
      run 143, at 0.178 s, took 9.000 ms (8.000 ms excess)
        about 4.000 ms from command's processor wait: 4.010 ms, usually up to 0.020 ms
        about 3.500 ms from launcher's processor wait: 3.500 ms, usually up to 0.000 ms

Ctrl-C ends the session early, and still reports. The exit code is 1 if some runs failed, 2 for a
wrong option or a command that couldn't be run, and 3 if the report or the file couldn't be written.

## How it decides
- A run is **slow** if it's above the 99th percentile, or over both 10% and six median absolute
  deviations above the median. The rest are **typical**. A run's **excess** is its time over their
  median.
- A counter's **usual range** is its 1st to 99th percentile in the typical runs. Only a reading
  above that can be blamed.
- A wait is measured in time. Faults and disk traffic get a price for each unit, which is fitted to
  all the session's runs in which they rose, up to what's physically plausible. Estimates can overlap.
- A run goes to the cause with the largest estimate, if that's at least half of its excess.
  Otherwise it goes to a **beat** if it's on one, and is unexplained if not. A beat's period is a time
  or a number of runs, and it has to be too regular for chance, which usually takes five ticks.

| Counter | From /proc | Covers |
|-|-|-|
| command's processor wait | PID/schedstat | the command's first thread |
| launcher's processor wait | self/schedstat | slowruns, as it starts the command and sees it end |
| page faults, disk reads and writes | self/stat, self/io | all the command's threads, and the processes that it waits for |
| machine's processor and disk stalls | pressure/cpu, pressure/io | the whole machine |

The machine's stalls are weaker evidence, since they may be another program's. They count only for
a run that used other threads or processes, or the disk. The kernel drops stalls between two
readings that are less than a clock tick apart, so a very short run shows none, and other monitors of
/proc/pressure may read low during a session. Time that a hypervisor takes is unexplained, and a
short stretch of a faint beat is sometimes listed as a beat of its own.

## What's proved, and what's tested
Proved, for any list of runs:
- Each percentile is one of the timings that it's taken from, at exactly the nearest rank.
- Every run above the 99th percentile is slow, and none up to the median.
- Each slow run is in exactly one group, and no other run is in any.
- A counter is blamed for a run only if it was read, and was above the top of its usual range, which
  at least 99 in 100 of the typical runs' readings are at or below.
- A run in the processor, page fault or disk group has a counter of that kind that's blamed.

It's also proved that a session has as many records as were asked for, unless it has a reason for
ending early.

Only tested: reading the clock and the counters, wording the report and the CSV file, the sizes of
the estimates, that a real cause is named and not left unexplained, finding beats, and not finding
them in noise. test/causes.py plants real slowdowns of each kind, and checks the printed report
against the CSV file. slow/large.py makes that check on 150,000 runs. Overflows and indexes that
aren't proved safe are checked at run time.
