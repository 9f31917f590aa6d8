# slowruns

slowruns is for people who care about the one run in a hundred that takes far too long. It repeats a
short command thousands of times on Linux, and records each run's time and kernel counters. Then it
compares every slow run with the typical ones, and groups the slow runs by likely cause: waiting for
a processor, page faults, disk activity, a recurring beat, or unexplained. A **beat** is a slowdown
that comes back at a fixed period, and each time that it's due is a **tick**.

## Try it
Build the program, and give it a command. It doesn't need root.

    stet build -o slowruns
    ./slowruns -n 1000 --csv runs.csv ls /usr

That runs `ls /usr` 1,000 times, prints a report, and saves every run in runs.csv. Your timings will
be your own, so here is a session that was saved in just that way. It shared its processor with a
neighbor that computed for 4 ms in every 50.

```console
$ ./slowruns --examples 1 --saved samples/before.csv
1,000 runs from: samples/before.csv

Elapsed time
       min       p50       p90       p99     p99.9       max
  0.658 ms  1.134 ms  1.489 ms  3.998 ms  5.398 ms  5.804 ms

Typical: 971 runs took up to 2.238 ms
                               median  usual from        to
  elapsed time               1.126 ms
  time on a processor        0.955 ms
  command's processor wait   0.030 ms    0.001 ms  0.235 ms
  launcher's processor wait  0.107 ms    0.059 ms  1.235 ms
  machine's processor stall  not read
  minor page faults               102         100       105
  major page faults                 0           0         0
  disk reads                    0 KiB       0 KiB     0 KiB
  disk writes                   0 KiB       0 KiB     0 KiB
  machine's disk stall       not read

Slow: 29 runs took over 2.238 ms
  likely cause             runs  total excess  share
  waiting for a processor    28     77.044 ms    98%
  disk activity               1      1.965 ms     2%

Beat 1, every 50.0 ms, from run 14 to run 971
  28 runs: 28 waiting for a processor

Waiting for a processor: the slowest 1 of 28 runs
  run 109, at 0.169 s, took 5.804 ms (4.678 ms excess), on beat 1
    about 3.905 ms from command's processor wait: 3.935 ms, usually up to 0.235 ms

Disk activity: 1 run
  run 1, at 0.000 s, took 3.091 ms (1.965 ms excess)
    about 1.965 ms from disk reads: 140 KiB, usually up to 0 KiB
    about 1.099 ms from major page faults: 1, usually up to 0
```

The report gives the percentiles, and then what's usual for each counter. The table under "Slow:" is
the main answer. Here nearly all of the lost time went on waiting for a processor, and the beat shows
that it happened every 50 ms. The report ends with each group's slowest runs.

Options go before the command, which runs without a shell. For a pipeline, use `sh -c '…'`.

| Option | What it does |
|-|-|
| `-n N` | Runs the command N times, in place of 2,000. |
| `--examples N` | Shows N runs from each group, in place of 3. |
| `--csv FILE` | Saves every run, with its counters and its group. |
| `--saved` | Runs nothing, and reports a saved file again. Its name goes last, in place of the command. |
| `--against FILE` | [Compares](#did-a-fix-help) the session with a saved one. |
| `--budget N` | Shows the runs that [took over N microseconds](#did-it-keep-to-its-budget). |
| `--stalls` | Also reads the machine's stalls from /proc/pressure. Read [the warning](#stalls) first. |

Ctrl-C ends a session early, and still reports and saves the runs that finished.

| Exit code | What it means |
|-|-|
| 1 | Some runs of the command failed. |
| 2 | An option was wrong, the command couldn't be run, or a saved file was refused. |
| 3 | The report or the CSV file couldn't be written. |
| 4 | Nothing else went wrong, but p99 is over the budget. |

## What's proved, and what's tested
The compiler proves these for any session:
- Every percentile is a time that one of your runs really took, and every recorded run is analyzed.
- Each slow run is in exactly one group, and no other run is in any.
- A counter is never blamed for a run in which it was missing, or stayed within its usual range.
- A beat has only slow runs, and no run is on two beats.
- A budget counts just the runs that took longer, and a comparison's verdicts follow from its counts.

These are only tested, on made-up sessions and on real ones:
- **That a beat is real, and has the right period and the right runs.**
- That each counter is read from the right place, and that faults and disk traffic get a fair price.
- That the report and the CSV file show what was worked out.

[The last section](#the-proofs-and-tests-in-full) has the details.

## Did a fix help?
Save a session with `--csv`, make your change, and run the command again with `--against` and that
file. Don't go by the number of slow runs, since each session sets its own limit, and a quieter one
can have more. Go by the part that the report gains at its end. Here the neighbor has been stopped:

```console
$ ./slowruns --against samples/before.csv --saved samples/after.csv | sed -n '/^Against/,$p'
Against: samples/before.csv
            before       now
  runs       1,000     1,000
  failed         0         0
  p50     1.134 ms  1.162 ms
  p90     1.489 ms  1.370 ms
  p99     3.998 ms  1.659 ms
  p99.9   5.398 ms  1.790 ms
  max     5.804 ms  2.407 ms

Spikes: over 2.224 ms excess
  likely cause             before  per 1,000  now  per 1,000  verdict
  waiting for a processor      19       19.0    0        0.0    fewer
  all                          19       19.0    0        0.0    fewer

Beats before: every 50.0 ms
Beats now: none
```

- A session's **margin** is its limit for slow, less its typical runs' median. Both sessions are held
  to one **bar**, which is twice the larger margin.
- A **spike** is an unbroken stretch of runs whose excess, in their own session, is over the bar. It
  counts once, in the group of its slowest run.
- With a spikes in n runs before, and b in m now, the verdict is `fewer` or `more` if one rate is at
  least twice the other, and (am − bn)² > 9(a + b)nm. Otherwise it's `unclear`.
- If only one session has a usual range for some counter, as when only one had `--stalls`, the groups
  are `not comparable`. The row `all` still gets its verdict.

## Did it keep to its budget?
`--budget N` holds the runs to a limit of your own, in whole microseconds. It isn't saved, so give it
again with `--saved`. The report gains one part after "Slow:", and is otherwise the same.

```console
$ ./slowruns --budget 2000 --saved samples/before.csv | grep -A 4 '^Budget'
Budget: 31 runs took over 2.000 ms
  likely cause             runs  total over
  waiting for a processor    28   52.572 ms
  typical                     2    0.328 ms
  disk activity               1    1.091 ms
```

- A run misses the budget if it took longer than N, even if it failed. "Total over" adds up how far
  each one went past it.
- A slow run is counted in its group. If the budget is under the session's limit for slow, typical
  runs can miss it too. They're in no group, so they have a row of their own, `typical`.
- **The exit code is 4 if p99 is over the budget,** which is when more than one run in a hundred
  missed it. The report is still printed, and the CSV file saved. Codes 1 to 3 come first.
- With `--against`, only this session is held to the budget.

## How it decides
- A run is **slow** if it's above the 99th percentile, or over both 10% and six median absolute
  deviations above the median. The rest are **typical**. A run's **excess** is its time over their
  median.
- A counter's **usual range** is its 1st to 99th percentile in the typical runs. Only a reading
  above that can be blamed.
- A wait is measured in time. Faults and disk traffic get a price for each unit, which is fitted to
  all the session's runs in which they rose, up to what's physically plausible. Estimates can overlap.
- A run goes to the cause with the largest estimate, if that's at least half of its excess.
  Otherwise it goes to a **beat** if it's on one, and is unexplained if not. A beat's period is a time
  or a number of runs, and it has to be too regular for chance, which usually takes five ticks.
- A stretch of slow runs at each tick is one beat. Its period is in runs if a count fits every tick.
- A run that lost over five times a beat's usual cost is left off it, unless such **heavy ticks** keep
  coming. If they have a steady period of their own, they're a second beat.
- A slower, heavier timer is listed at its own period **beside a quick beat,** such as the kernel's
  4 ms tick. A run at both beats' ticks may go to either.

| Counter | From /proc | Covers |
|-|-|-|
| command's processor wait | PID/schedstat | the command's first thread |
| launcher's processor wait | self/schedstat | slowruns, as it starts the command and sees it end |
| page faults, disk reads and writes | self/stat, self/io | all the command's threads, and the processes that it waits for |
| machine's processor and disk stalls | pressure/cpu, pressure/io | the whole machine, and only with `--stalls` |

## What it can get wrong
### Measuring
- A run has no time limit, so a command that hangs holds up the session.
- Time for which slowruns is suspended, as by Ctrl-Z, is added to a run.
- A slowdown that hits half of the runs or more may be taken for typical.

### Causes
- Faults on huge pages cost more than the ceiling for a fault, so their runs are unexplained. So is
  time that a hypervisor takes.
- One large write can leave small synced writes unexplained, since all of a session's writes share
  one price.
- A harmless rise in a counter can be blamed for a delay that always comes with it, such as a small
  write for the sleep that follows.

### Stalls
- Without `--stalls`, no counter shows the waits of a command's other threads and processes, or its
  wait behind another program's disk traffic. The report says how many runs the option might explain.
- With `--stalls`, **other monitors of /proc/pressure can read zero** during a session, and a very
  short run shows no stall. The kernel drops those between two readings less than a clock tick apart.
- The machine's stalls may be another program's. They count only for a run that used other threads
  or processes, or the disk, and the report says how many runs owe their group to them. On a busy
  machine, those runs may only have slept.

### One beat
- **A timer whose period is under four times a typical run's time may be missed, or listed at a
  multiple of its period.** So may one under ten times, or one that often skips a tick, unless it
  keeps steady time, ticks fifty times or more, and slows a run at most of its ticks.
- Even then, a timer that stays on every fourth run, say, for the whole session is listed in runs. One
  that barely has those ticks, among other slow runs, is now and then missed. And a job that's at work
  for most of its period may get only some of the runs that it slowed.
- If a fifth of the runs or more are as slow at random, a timer with about fifty ticks is now and then
  missed, or listed at a wrong period. So, more often, is a stretch that comes only eight times.
- A stretch in which only some of the runs are slow may be listed in time, or at a second period too.
- A short stretch of a faint beat is sometimes listed as a beat of its own. So, in a very long
  session, are a few stray runs beside a timer's ticks.
- A period is shown to 0.1 ms. A steady timer's is right to within 2% before that rounding, so one
  under 2.5 ms can be shown further off.

### Two timers
- Two timers whose periods are within 2% may be listed as one. A timer at a multiple of a quicker
  beat's period is joined to it, if it's no more than twice as heavy and mostly shows when that beat
  doesn't.
- **Two timers whose ticks keep falling together, or a few runs apart, may be listed as one or at a
  wrong period, and may get each other's runs.** That takes periods in a simple ratio, as 4 and 100 ms
  are, or two that are under about thirty runs long. The same goes for a slower timer that's under a
  quarter heavier than the quick one, or is never more than a run away from one count of runs.
- Where heavy runs fill much of the session's time, either timer is now and then missed.
- Two jobs a third of their period apart look like one that skips a tick in three.

### Saved files
- **A saved file doesn't record an early end,** so `--saved` can exit with 0 for a session that was
  cut short, even with a budget. Only the number of runs shows it, as it does for a file that was cut
  at the end of a line.
- A file is read whole, or refused with its first bad line. One from before there were the columns
  `one_thread` and `stalls_read` still opens, but its runs all count as one thread, so its groups may
  differ from its first report.
- A file in /proc/pressure is refused by its name, so one that's given by another name, such as a
  link, is read once before it's refused.

### Comparisons
- **A machine that changes by itself gets a verdict too.** The verdict says that the sessions differ,
  and not that your change is why. To see how much yours drifts, compare two with no change between
  them.
- A command that got slower in every run has no more spikes. And a long slow stretch is one spike, so
  a much worse session can get `fewer`. So read the percentiles too.

## The proofs and tests in full
The proofs cover the calls that return. Overflows and indexes that aren't proved safe are checked as
the program runs.

### The analysis
It's proved that:
- Each percentile is one of the timings that it's taken from, at exactly the nearest rank.
- A run is slow just when the rule above says so, and then it's in exactly one group.
- A counter's usual range is exactly the 1st to the 99th percentile of its readings in the typical
  runs, and it has none only if none of them has a reading. Only a reading above it is blamed.
- An unusual wait is blamed for exactly its rise over its median, up to the excess time off a
  processor that's left to explain. So is an unusual stall, but only if the run used other threads or
  processes (for a processor stall) or the disk (for a disk stall).
- Faults and disk traffic are blamed for no more than their ceilings in src/blame.stet.
- A slow run is in a cause's group just when that cause's estimates are the largest, and cover at
  least half of its excess. So it always gets a cause if it computed no more than usual, and the
  command's processor wait was unusual and rose by half of the excess. Any other slow run is in the
  beat group if it's on a beat, and is unexplained if not.
- Every beat has runs, all of them slow, and no run is on two. None lost over five times the
  program's estimate of what that beat's ticks usually cost, or its heavy ones.

The prices of faults and disk traffic are only tested, and so is that they're ever blamed. So is
finding beats, with their periods, their runs and that estimate, and not finding them in noise.
Steady timers, pairs of them, stretches and noise are each tried on hundreds of made-up sessions, and
on thousands by slow/many_beats.py.

### A live session
It's proved that:
- It makes its full number of runs, unless it has a reason for ending early. Every run that was
  recorded is passed to the analysis, the report and the CSV writer.
- The clock is read before the command is started and after it's waited for, a timing is the
  difference, and no counter is read in between. Nothing is printed or saved while runs are repeated.
- Signals are asked to be caught before the first run, with no time limit, and aren't let through
  until the report and the save have ended. A second Ctrl-C is the exception.
- Without `--stalls`, no file is read by a name that begins with /proc/pressure. That doesn't cover
  other names for those files, the files in /proc/PID, the `--csv` file or what the command reads.
- A counter that's read before and after a run is missing, and not zero, if either reading is missing.

It's only tested that the command and the number of runs are the ones that you gave, and that the
file is whole after a signal. The same goes for which signals are caught, the command's streams,
which runs count as failed or as having other threads, and where each counter comes from.

### Saved files, comparisons and budgets
It's proved that:
- If a file is accepted, each line after the header is one run, in order, with that line's number,
  start and timing. No run starts before the previous one ended, and none has a stall unless the
  stalls count as read. Those runs are all passed to the analysis.
- The only saved files that are read are those that the command line names. Nothing is run with
  `--saved`, or until the `--against` file is accepted. The `--csv` file is begun only after both
  are read, and not if either is refused.
- A comparison's bar is twice the larger margin, and no typical run is over it. Given each run's
  excess, each unbroken stretch over the bar is found once, with the earliest of its slowest runs.
- A row's verdict is just what the rules above give for its counts, so it's never `fewer` unless the
  rate fell, or `more` unless it rose. Swapping the sessions swaps those two, and changes no other.
- A budget's count is of just the runs that took longer, and its rows add up to it. Each row has just
  the misses of its group, or those in no group, and their exact total over. No row is empty, and
  they're in the order that NOTES.md gives. It adds one part to the report, and changes no other.
- If no run failed, the session didn't end early and its output was written, its exit code is 4 when
  over one run in a hundred missed the budget, and 0 when not. After a failed run or an early end,
  it's neither.

Reading a file's other cells, older files and each kind of refusal are only tested, and so is that a
saved session gives the same report. The same goes for which session is "before", for counting spikes
into rows, and for a budget leaving the CSV file and a comparison alone.

### The whole program
What's printed and saved is only tested, by reading it back and comparing it with the runs. That
includes which runs are called uncertain or might be explained by the stalls, and the code that the
program exits with. test/causes.py plants real slowdowns of each kind, and test/counters.py compares
a real command's counters with its own account. slow/large.py checks 150,000 real runs, and
slow/short_timers.py real timers that are a few runs long.

A report takes time about in proportion to its runs, which test/long.py tries on 400,000 and
slow/million.py on a million. It grows somewhat faster if many runs are slow at random, or many of a
quick beat's ticks are heavy. test/saved.py compares two files of a million runs.
