# slowruns

Repeats a short command thousands of times on Linux, and explains its slowest runs. It records each
run's elapsed time and kernel counters, compares every slow run with the typical ones, and groups
them by likely cause: waiting for a processor, page faults, disk activity, a recurring beat, or
unexplained. It doesn't need root.

Build it with `stet build -o slowruns`. Options go before the command, which runs without a shell.

    ./slowruns ls /usr                              # 2,000 runs
    ./slowruns -n 5000 --examples 1 date -u         # one example from each group
    ./slowruns --csv runs.csv sh -c 'date | cksum'  # also saves every run, with its group
    ./slowruns --stalls ./script.sh                 # also reads /proc/pressure: see the warning below
    ./slowruns --saved runs.csv                     # runs nothing: reports a saved session again
    ./slowruns --against runs.csv ./script.sh       # also compares with a saved session
    ./slowruns --budget 2000 ./script.sh            # also shows the runs that took over 2 ms

The report has the percentiles and each counter's usual range, and then the groups, as in this
excerpt of [a made-up session](test/expected/mixed-report.txt) with `--stalls`:

    Slow: 14 runs took over 1.100 ms
      likely cause             runs  total excess  share
      a recurring beat            9     23.091 ms    32%
      page faults                 1     20.000 ms    28%
      waiting for a processor     2     12.000 ms    17%
      unexplained                 1     11.000 ms    15%
      disk activity               1      6.000 ms     8%
      Uncertain: "disk activity" has 1 run only because of the machine's stalls.
      Those may be another program's, while the command slept or waited for something else.

    Beat 1, every 100 runs, from run 100 to run 1000
      10 runs: 1 waiting for a processor, 9 with no counter to blame

    Waiting for a processor: 2 runs
      run 143, at 0.178 s, took 9.000 ms (8.000 ms excess)
        about 4.000 ms from command's processor wait: 4.010 ms, usually up to 0.020 ms
        about 3.500 ms from launcher's processor wait: 3.500 ms, usually up to 0.000 ms

Ctrl-C ends the session early, and still reports and saves. The exit code is 1 if some runs failed, 2
for a wrong option, a command that couldn't be run or a saved file that was refused, and 3 if the
report or the file couldn't be written. If it would have been 0, it's 4 when p99 is over the budget.

With `--saved`, the file's name goes last, in place of the command. A file is read whole, or refused
with its first bad line. One from before there were the columns `one_thread` and `stalls_read` still
opens, but its runs all count as one thread, so its groups may differ from its first report.

## Did it keep to its budget?
`--budget N` holds the runs to a limit of your own, in whole microseconds. It isn't saved, so give it
again with `--saved`. The report gains a part after "Slow:", and is otherwise the same:

    Budget: 7 runs took over 2.000 ms
      likely cause             runs  total over
      unexplained                 3    5.200 ms
      waiting for a processor     2    1.201 ms
      page faults                 1    7.000 ms
      disk activity               1    2.000 ms

- A run misses the budget if it took longer than N, even if it failed. "Total over" adds up how far
  each one went past it.
- A slow run is counted in its group. If the budget is under the session's limit for slow, typical
  runs can miss it too. They're in no group, so they have a row of their own, `typical`.
- **The exit code is 4 if p99 is over the budget,** which is when more than one run in a hundred
  missed it. The report is still printed, and the CSV file saved. Codes 1 to 3 come first.
- With `--against`, only this session is held to the budget.

## Did a fix help?
Don't go by the number of slow runs. Each session sets its own limit, so a quieter one can have more.
Save a session, make the change, and compare:

    ./slowruns -n 4000 --csv before.csv ls /usr
    # Move the noisy neighbor to another processor.
    ./slowruns -n 4000 --csv after.csv --against before.csv ls /usr
    ./slowruns --against before.csv --saved after.csv    # the same comparison, another day

The report gains a last part. This one is from real sessions, with and without a neighbor that
computed for 5 ms in every 50:

    Against: before.csv
                before       now
      runs       4,000     4,000
      failed         0         0
      p50     1.060 ms  0.825 ms
      p90     1.327 ms  1.243 ms
      p99     4.850 ms  1.502 ms
      p99.9   6.363 ms  1.861 ms
      max     6.779 ms  2.276 ms

    Spikes: over 1.316 ms excess
      likely cause             before  per 1,000  now  per 1,000  verdict
      waiting for a processor     119       29.8    0        0.0    fewer
      unexplained                   0        0.0    1        0.3  unclear
      all                         119       29.8    1        0.3    fewer

    Beats before: every 50.0 ms
    Beats now: none

- A session's **margin** is its limit for slow, less its typical runs' median. Both sessions are held
  to one **bar**, which is twice the larger margin.
- A **spike** is an unbroken stretch of runs whose excess, in their own session, is over the bar. It
  counts once, in the group of its slowest run.
- With a spikes in n runs before, and b in m now, the verdict is `fewer` or `more` if one rate is at
  least twice the other, and (am − bn)² > 9(a + b)nm. Otherwise it's `unclear`.
- If only one session has a usual range for some counter, as when only one had `--stalls`, the groups
  are `not comparable`. The row `all` still gets its verdict.

**A machine that changes by itself gets a verdict too.** The verdict says that the sessions differ,
and not that your change is why. To see how much yours drifts, compare two with no change between
them. And a command that got slower in every run has no more spikes, so read the percentiles too.

## How it decides
- A run is **slow** if it's above the 99th percentile, or over both 10% and six median absolute
  deviations above the median. The rest are **typical**. A run's **excess** is its time over their
  median.
- A counter's **usual range** is its 1st to 99th percentile in the typical runs. Only a reading
  above that can be blamed.
- A wait is measured in time. Faults and disk traffic get a price for each unit, which is fitted to
  all the session's runs in which they rose, up to what's physically plausible. Estimates can overlap.
- A run goes to the cause with the largest estimate, if that's at least half of its excess.
  Otherwise it goes to a **beat** if it's on one, and is unexplained if not. A beat's period is a time
  or a number of runs, and it has to be too regular for chance, which usually takes five ticks.
- A stretch of slow runs at each tick is one beat. Its period is in runs if a count fits every tick.
- A run that lost over five times a beat's usual cost is left off it, unless such **heavy ticks** keep
  coming. If they have a steady period of their own, they're a second beat.
- A slower, heavier timer is listed at its own period **beside a quick beat,** such as the kernel's
  4 ms tick. A run at both beats' ticks may go to either.

| Counter | From /proc | Covers |
|-|-|-|
| command's processor wait | PID/schedstat | the command's first thread |
| launcher's processor wait | self/schedstat | slowruns, as it starts the command and sees it end |
| page faults, disk reads and writes | self/stat, self/io | all the command's threads, and the processes that it waits for |
| machine's processor and disk stalls | pressure/cpu, pressure/io | the whole machine, and only with `--stalls` |

## What it can get wrong
- Without `--stalls`, no counter shows the waits of a command's other threads and processes, or its
  wait behind another program's disk traffic. The report says how many runs the option might explain.
- With `--stalls`, **other monitors of /proc/pressure can read zero** during a session, and a very
  short run shows no stall. The kernel drops those between two readings less than a clock tick apart.
- The machine's stalls may be another program's. They count only for a run that used other threads
  or processes, or the disk, and the report says how many runs owe their group to them. On a busy
  machine, those runs may only have slept.
- Faults on huge pages cost more than the ceiling for a fault, so their runs are unexplained. So is
  time that a hypervisor takes. Time for which slowruns is suspended, as by Ctrl-Z, is added to a run.
- One large write can leave small synced writes unexplained, since all of a session's writes share
  one price.
- A harmless rise in a counter can be blamed for a delay that always comes with it, such as a small
  write for the sleep that follows.
- A slowdown that hits half of the runs or more may be taken for typical.
- A long slow stretch is one spike, so a much worse session can get `fewer`.
- A run has no time limit, so a command that hangs holds up the session.
- A period is shown to 0.1 ms. A steady timer's is right to within 2% before that rounding, so one
  under 2.5 ms can be shown further off.
- **A timer whose period is under four times a typical run's time may be missed, or listed at a
  multiple of its period.** So may one under ten times, or one that often skips a tick, unless it
  keeps steady time, ticks fifty times or more, and slows a run at most of its ticks.
- Even then, a timer that stays on every fourth run, say, for the whole session is listed in runs. One
  that barely has those ticks, among other slow runs, is now and then missed. And a job that's at work
  for most of its period may get only some of the runs that it slowed.
- If a fifth of the runs or more are as slow at random, a timer with about fifty ticks is now and then
  missed, or listed at a wrong period. So, more often, is a stretch that comes only eight times.
- A stretch in which only some of the runs are slow may be listed in time, or at a second period too.
- Two timers whose periods are within 2% may be listed as one. A timer at a multiple of a quicker
  beat's period is joined to it, if it's no more than twice as heavy and mostly shows when that beat
  doesn't. A short stretch of a faint beat is sometimes listed as a beat of its own. So, in a very
  long session, are a few stray runs beside a timer's ticks.
- **Two timers whose ticks keep falling together, or a few runs apart, may be listed as one or at a
  wrong period, and may get each other's runs.** That takes periods in a simple ratio, as 4 and 100 ms
  are, or two that are under about thirty runs long. The same goes for a slower timer that's under a
  quarter heavier than the quick one, or is never more than a run away from one count of runs.
  And where heavy runs fill much of the session's time, either timer is now and then missed.
- Two jobs a third of their period apart look like one that skips a tick in three.

## What's proved, and what's tested
Proved of the analysis, for any list of runs:
- Each percentile is one of the timings that it's taken from, at exactly the nearest rank.
- A run is slow just when the rule above says so. Each slow run is in exactly one group, and no
  other run is in any.
- A counter's usual range is exactly the 1st to the 99th percentile of its readings in the typical
  runs, and it has none only if none of them has a reading.
- A counter is blamed for a run only if it was read, and was above that range.
- An unusual wait is blamed for exactly its rise over its median, up to the excess time off a
  processor that's left to explain. So is an unusual stall, but only if the run used other threads or
  processes (for a processor stall) or the disk (for a disk stall).
- Faults and disk traffic are blamed for no more than their ceilings in src/blame.stet. Their prices
  are only tested, and so is that they're ever blamed.
- A slow run is in a cause's group just when that cause's estimates are the largest, and cover at
  least half of its excess. So it always gets a cause if it computed no more than usual, and the
  command's processor wait was unusual and rose by half of the excess.
- Any other slow run is in the beat group if it's on a beat, and is unexplained if not.
- Every beat has runs, all of them slow, and no run is on two. None lost over five times the program's
  estimate of what that beat's ticks usually cost, or its heavy ones. **It isn't proved that a beat is real,** or that
  its period, its runs or that estimate are right.

Proved of a session:
- It makes its full number of runs, unless it has a reason for ending early. Every run that was
  recorded is passed to the analysis, the report and the CSV writer.
- The clock is read before the command is started and after it's waited for, a timing is the
  difference, and no counter is read in between. Nothing is printed or saved while runs are repeated.
- Signals are asked to be caught before the first run, with no time limit, and aren't let through
  until the report and the save have ended. A second Ctrl-C is the exception. Which signals are
  caught, and that the file is then whole, is only tested.
- Without `--stalls`, no file is read by a name that begins with /proc/pressure. The proof doesn't
  cover another name for those files, such as a link given to `--saved`. Nor does it cover the files
  in /proc/PID, the `--csv` file or whatever the command itself reads.
- A counter that's read before and after a run is missing, and not zero, if either reading is missing.

Proved of a saved file:
- If it's accepted, each line after the header is one run, in order, with that line's number, start
  and timing. No run starts before the previous one ended, and none has a stall unless the stalls
  count as read. Those runs are all passed to the analysis.
- The only saved files that are read are those that the command line names. Nothing is run with
  `--saved`, or until the `--against` file is accepted. The `--csv` file is begun only after both
  are read, and not if either is refused.

Proved of a comparison:
- The bar is twice the larger margin, and no typical run of either session is over it.
- Given each run's excess, each unbroken stretch over the bar is found once, with the earliest of its
  slowest runs. Counting those into the rows is only tested.
- A row's verdict is just what the rule above gives for its counts. So it's never `fewer` unless the
  rate fell, or `more` unless it rose. It's `not comparable` just when the rule says, and the last
  row, for all the spikes, never is.
- Swapping the sessions turns `fewer` into `more` and back, and changes no other verdict.

Proved of a budget:
- The count is of just the runs that took longer, and the rows add up to it. Each row has just the
  misses of its group, or those in no group, and their exact total over.
- No row is empty. The most runs come first, and ties go in the order processor, page faults, disk,
  beat, unexplained, typical.
- It adds one part to this session's report, and changes no other.
- If no run failed, the session didn't end early and its output was written, the exit code is 4 when
  over one run in a hundred missed the budget, and 0 when not. After a failed run or an early end,
  it's neither. But **a saved file doesn't record an early end,** so `--saved` can give 0 for a
  session that was cut short.

Only tested:
- That the command and the number of runs are the ones that you gave, and that "before" is the
  `--against` file and "now" the `--saved` one.
- Which runs count as failed, and whether a run used other threads or processes.
- How the budget's rows are printed, that a budget leaves the CSV file and a comparison alone, and
  that the program ends with the session's exit code, unless there's a signal or the save fails.
- That a saved session is accepted and gives the same report, on generated sessions and on each real
  one in test/causes.py. Also the reading of its other cells, older files, and each kind of refusal.
- The rows of a comparison, against a plain model, and how they're printed.
- Which file and field each counter comes from, on a fake /proc. test/counters.py also compares a
  real command's own counters with its account of itself.
- Finding beats, with their periods and their runs, and not finding them in noise. That includes which
  heavy ticks a beat takes, and which runs a slower timer takes from a quick beat. Steady timers, pairs
  of them, stretches and noise are each tried on hundreds of made-up sessions, and on thousands by
  slow/many_beats.py.
- That a long session's report takes time about in proportion to its runs. test/long.py tries 400,000,
  and slow/million.py a million. It grows somewhat faster if many runs are slow at random, or many of
  a quick beat's ticks are heavy.
- The report and the CSV file, which tests read back and compare with the runs, and which runs the
  report calls uncertain or says that the stalls might explain.
- Signals, exit codes and the command's streams.

test/causes.py plants real slowdowns of each kind, and checks the printed report against the CSV
file. slow/large.py makes that check on 150,000 runs, and slow/short_timers.py with real timers that
are a few runs long. test/saved.py compares two files of a million runs, and holds one to a
budget. Overflows and indexes that aren't proved safe are checked at run time, and the proofs cover
the calls that return.
