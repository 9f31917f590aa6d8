# Notes

## Open questions about the spec
None.

## Rules that must always hold
1. Every percentile that I'm shown is the time that one of my runs really took.
2. No run is thrown away: not the first, not the slowest, and not one that failed.
3. Each slow run is in exactly one group, which may be "unexplained", and no other run is in any.
4. A counter is never blamed for a run in which it stayed within its usual range.
5. A counter that the kernel didn't give is shown as missing. It's never taken for zero, or blamed.
6. Slow runs that come at random aren't reported as a beat, in at least 99 sessions of 100, however
   long the sessions are.
7. A run is only said to be on a beat if it falls at one of that beat's ticks, and never on two.
8. Without `--stalls`, a session never reads the machine's stalls.
9. Once a run has finished, one SIGINT, SIGTERM, SIGHUP, SIGQUIT or SIGXCPU never costs me the CSV
   file. Any other signal, such as SIGKILL or SIGUSR1, has its usual effect.
10. A steady timer whose period is at least four times a typical run's time, which ticks fifty times
    or more, and most of whose ticks slow a run, is listed once. Its period is right to within 2% before
    it's rounded, and it has at least nine in ten of those runs, even with uneven costs or among other
    slow runs. Rule 6 comes first where the evidence is thin, as with fifty ticks that barely half slow
    a run, among other slow runs. And a job that's at work for most of its period may get under nine
    in ten of its runs. Rule 18 has the limit for two timers.
11. A slowdown that really comes every 4, 5 or 6 runs is listed in runs. So is a timer that never
    slips from such a count of runs, since its timings are the same.
12. A session that's saved with the columns `one_thread` and `stalls_read` gives the same report when
    it's read back, but for its first line.
13. A saved file is read whole or refused. No run is skipped.
14. Swapping two sessions turns `fewer` into `more` and back, and changes no other verdict.
15. Every run that took longer than the budget is counted once, no other run is, and the rows add up
    to the count above them.
16. A budget changes nothing else in the report, and nothing in the CSV file.
17. A slowdown of the same stretch of runs in every N, eight times or more, is one beat, of N runs,
    with at least nine in ten of those runs. The stretch may be up to a fifth of N. Rule 6 comes first
    where the evidence is thin, as with eight short stretches among many other runs that are as slow.
18. A timer of rule 10 is listed once, at its own period, beside a quicker and lighter beat too. It has
    nine in ten of the runs that it alone slowed. A run at both beats' ticks may go to either. But two
    timers whose ticks keep falling together, or a few runs apart, may be listed as one or at a wrong
    period, and may get each other's runs. That takes periods in a simple ratio, as 4 and 100 ms are,
    or two that are under about thirty runs long. The same goes for a slower timer that's under a
    quarter heavier than the quick one, or is never more than a run away from one count of runs.
    And where heavy runs fill much of the session's time, either timer is now and then missed.

## Other rules
- A run is slow if it's above the 99th percentile, or over both 10% and six median absolute
  deviations above the median. All the others are typical.
- A counter's usual range is the 1st to the 99th percentile of its readings in the session's typical
  runs.
- A run that's on a beat and has a counter to blame goes to the counter's group. The report still says
  that it was on the beat.
- A minor fault is blamed for 25 microseconds at most, even on a huge page.
- A run during which slowruns was suspended keeps its timing, pause included.
- There's no warm-up, and runs follow each other with no pause.
- A timing runs from just before the command is started until it's seen to end, in microseconds.
- The command's input, output and errors are /dev/null.
- A run has no time limit. A signal stops the current one with SIGTERM to its process group, and
  SIGKILL after 2 s to any of the group that's left. That run has no timing, so standard error says
  how long it had gone on, and after the report the program ends by the same signal.
- SIGINT, SIGTERM, SIGHUP, SIGQUIT and SIGXCPU wait for the report and the whole CSV file, however
  long those take. But a report that nobody reads is given up after 5 more minutes, and the file is
  then saved. A second Ctrl-C ends the program at once.
- If a run can't start, or stops to use the terminal, the session ends and the earlier runs are
  reported.
- Nothing is printed or saved during a session, since that could itself make a beat.
- The CSV file is replaced whole, and is left alone if no run finished. A counter that's missing
  or wasn't read is an empty cell.
- The report says `not read` for the stalls without `--stalls`, and `missing` only for a counter that
  the kernel didn't give.
- Without `--stalls`, a line after the table of causes counts the runs that the stalls might explain.
  Those are in the beat group or unexplained, spent at least half of their excess off a processor,
  and used the disk or other threads or processes. There's no line if there are none.
- If two causes account for as much, the order is processor, page faults, disk.
- Minor faults only explain extra time on a processor, and waits and stalls only time off it.
- A beat doesn't take a run whose excess is over five times that of its usual tick, unless such heavy
  ticks keep coming. It takes at least three, and they have to be one tick in twelve, or far more than
  the session's other heavy runs would put there by chance. The beat then takes runs of up to five
  times its usual heavy tick.
- Heavy ticks are a second beat if they fill most ticks of a period of their own, and stand out there
  from the first beat's other ticks. A job that's over five times heavier and has the same period is
  another beat, unless it falls on the same ticks.
- A slower job that's at least a quarter heavier than a quick beat is a beat of its own, if its ticks
  have heavy runs far more often than the moments a few of the quick beat's periods away. If it falls
  on that beat's ticks, it has to be over five times as heavy. At its own ticks, it takes the heavy
  runs from the quick beat, and the light ones that only lie next to one of that beat's ticks.
- A timer that has slowed a run at twenty ticks of one even grid takes the slow run that a tick fell
  in, or the next, and those that follow unbroken. It also takes those in a part of its period, beside
  the tick, that's much busier than the rest. If it skips ticks, that goes for a few past each end.
- Where a count of runs fits every tick exactly, the period is given in runs, even if it's a timer's.
  A tick fits if its slow runs begin at the count, or fill the usual stretch from there.
- A count takes the slow runs of its usual stretch, and no stray run beside it. If most of its
  stretches differ in length, it also takes those that follow unbroken.
- Any other timer's tick has to be in step with two others nearby, to within a run and a half plus
  three times the usual error in its gaps. So an odd late tick isn't counted.
- Of a slow stretch that begins at a tick, a beat takes only the runs that start within three times
  the usual length of the ticks found with it. Longer ticks that keep coming count as heavy ones.
- Groups and beats are listed by the time that they lost, and a group's examples are its slowest runs.

### Reading a saved session
- A file without the last two columns still opens. Every run then counts as one thread, and the stalls
  as read if any stall cell is filled.
- The cells for a run's group and beat may hold anything but a comma. Both are worked out afresh.
- Lines end in LF or CR LF, and the last needs no ending. A blank line has the wrong number of cells.
- A file that can't be read or has no runs is refused with exit code 2, its name and no report. So is
  one with any of these, and the message then names the first bad line:
  - An unknown header, or the wrong number of cells.
  - A number that isn't 1 to 15 digits, though a counter may be empty.
  - Both or neither of `exit_code` and `signal`.
  - A `one_thread` or `stalls_read` that isn't just `1` or `0`.
  - Runs that aren't numbered 1, 2, 3 and so on, or one that starts before the previous one ended.
  - A `stalls_read` that changes, or is 0 beside a stall cell that's filled, even with 0.
- A file whose name begins with /proc/pressure is refused unread, for the sake of rule 8.
- Saved files are read before the `--csv` file is begun or anything is run, and `--against` first.
- With `--saved`, `--runs` and `--stalls` have no effect, but a wrong value is still a usage error.

### Comparing two sessions
- A session's margin is its limit for slow, less its typical runs' median. The bar is twice the
  larger of the two margins.
- A spike is an unbroken stretch of runs whose excess, in their own session, is over the bar. It
  counts once, in the group of its slowest run, the earliest on a tie.
- Each group with a spike in either session has a row, in the order processor, page faults, disk,
  beat, unexplained. The row `all` always follows. Rates have one decimal, with halves rounded up.
- With a spikes in n runs before, and b in m now, the verdict is `fewer` or `more` if one exact rate
  is at least twice the other, and (am − bn)² > 9(a + b)nm. Otherwise it's `unclear`.
- If some counter has a usual range in only one session, every verdict but that of `all` is
  `not comparable`.
- Each session's beats are listed in the order of its own report. The exit code is this session's.

### A budget
- `--budget` is a whole number of microseconds, at least 0, and isn't saved. A run misses it by taking
  longer, whether or not the run failed. Exactly the budget isn't a miss.
- The budget's part comes after all of the "Slow:" part, even if no run is slow. With no misses, it's
  one line.
- A slow run that missed is in its group's row, and any other is in the row `typical`. No row is
  empty. "Total over" adds up how far each run went past the budget.
- The row with the most runs is first. Ties go in the order processor, page faults, disk, beat,
  unexplained, typical.
- If p99 is over the budget, an exit code that would have been 0 is 4. Any other ending stays as it
  was, and the report and the CSV file are still written.
- With `--against`, only this session is held to the budget.
