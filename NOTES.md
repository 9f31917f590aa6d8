# Notes

## Open questions about the spec
None.

## Rules that must always hold
1. Every percentile that I'm shown is the time that one of my runs really took.
2. No run is thrown away: not the first, not the slowest, and not one that failed. A saved file is
   read whole or refused.
3. Each slow run is in exactly one group, which may be "unexplained", and no other run is in any.
4. A counter is never blamed for a run in which it stayed within its usual range. One that the kernel
   didn't give is shown as missing, and is never taken for zero, or blamed.
5. Without `--stalls`, a session never reads the machine's stalls.
6. Slow runs that come at random aren't reported as a beat, in at least 99 sessions of 100, however
   long the sessions are. This comes before rules 8 and 9 where the evidence is thin, as with fifty
   ticks that barely half slow a run, or eight short stretches, among other runs that are as slow.
7. A run is only said to be on a beat if it falls at one of that beat's ticks, and never on two.
8. A steady timer whose period is at least four times a typical run's time, which ticks fifty times
   or more, and most of whose ticks slow a run, is listed once. Its period is right to within 2% before
   it's rounded, and it has at least nine in ten of the runs that it alone slowed. That holds with
   uneven costs, among other slow runs, and beside a quicker and lighter beat. The exceptions are a
   job that's at work for most of its period, which may get fewer of its runs, and those that
   README.md gives under "Two timers".
9. A slowdown of the same stretch of runs in every N, eight times or more, is one beat, of N runs,
   with at least nine in ten of those runs. The stretch may be up to a fifth of N. A slowdown that
   comes every 4, 5 or 6 runs is listed in runs, and so is a timer that never slips from such a count,
   since its timings are the same.
10. Once a run has finished, one SIGINT, SIGTERM, SIGHUP, SIGQUIT or SIGXCPU never costs me the CSV
    file. No other signal is caught.
11. A session that's saved with the columns `one_thread` and `stalls_read` gives the same report when
    it's read back, but for its first line.
12. Swapping two sessions turns `fewer` into `more` and back, and changes no other verdict.
13. Every run that took longer than the budget is counted once, no other run is, and the rows add up
    to the count above them. A budget changes nothing else in the report, and nothing in the CSV file.

## Other rules

### A live session
- There's no warm-up, and runs follow each other with no pause.
- A timing runs from just before the command is started until it's seen to end, in microseconds.
- The command's input, output and errors are /dev/null.
- A signal stops the current run with SIGTERM to its process group, and SIGKILL after 2 s to any of
  the group that's left. That run has no timing, so standard error says how long it had gone on, and
  after the report the program ends by the same signal.
- The signals of rule 10 wait for the report and the whole CSV file, however long those take. But a
  report that nobody reads is given up after 5 more minutes, and the file is then saved. A second
  Ctrl-C ends the program at once.
- If a run can't start, or stops to use the terminal, the session ends and the earlier runs are
  reported.
- The CSV file is replaced whole, and is left alone if no run finished. A counter that's missing
  or wasn't read is an empty cell.

### Causes and the report
- Minor faults only explain extra time on a processor, and waits and stalls only time off it.
- A minor fault is blamed for 25 microseconds at most, even on a huge page.
- The **order of groups** is processor, page faults, disk, beat, unexplained, and then typical. If two
  causes account for as much of a run, the earlier one gets it.
- A run in a counter's group can be on a beat too, and the report then says so.
- Groups and beats are listed by the time that they lost, and a group's examples are its slowest runs.
- The report says `not read` for the stalls without `--stalls`, and `missing` only for a counter that
  the kernel didn't give.
- The runs that the stalls might explain are counted in a line after the table of causes, if there
  are any. They're in the beat group or unexplained, spent at least half of their excess off a
  processor, and used the disk or other threads or processes.

### Which runs a beat takes
- A run is too heavy for a beat if its excess is over five times that of the beat's usual tick. It's
  too late if it starts after its tick has gone on for three times the usual length of the ticks
  found with it. Either makes a heavy tick.
- Heavy ticks keep coming if there are at least three, and they're one tick in twelve, or far more
  than the session's other heavy runs would put there by chance. The beat then takes runs of up to
  five times its usual heavy tick.
- Heavy ticks are a second beat if they fill most ticks of a period of their own, and stand out there
  from the first beat's other ticks. A job that's over five times heavier and has the same period is
  another beat, unless it falls on the same ticks.
- A slower job that's at least a quarter heavier than a quick beat is a beat of its own, if its ticks
  have heavy runs far more often than the moments a few of the quick beat's periods away. If it falls
  on that beat's ticks, it has to be over five times as heavy. At its own ticks, it takes the heavy
  runs from the quick beat, and the light ones that only lie next to one of that beat's ticks.
- A timer that has slowed a run at twenty ticks of one even grid takes the slow run that a tick fell
  in, or the next, and those that follow unbroken. It also takes those in a part of its period, beside
  the tick, that's much busier than the rest. If it skips ticks, that goes for a few past each end.
- Any other timer's tick has to be in step with two others nearby, to within a run and a half plus
  three times the usual error in its gaps. So an odd late tick isn't counted.
- A count of runs fits a tick if its slow runs begin at the count, or fill the usual stretch from
  there. One that fits every tick gives the period, even if that's a timer's.
- A count takes the slow runs of its usual stretch, and no stray run beside it. If most of its
  stretches differ in length, it also takes those that follow unbroken.

### Reading a saved session
- In a file without the last two columns, the stalls count as read if any stall cell is filled.
- The cells for a run's group and beat may hold anything but a comma. Both are worked out afresh.
- Lines end in LF or CR LF, and the last needs no ending. A blank line has the wrong number of cells.
- A file that can't be read or has no runs is refused by name, with no report. So is one with any of
  these:
  - An unknown header, or the wrong number of cells.
  - A number that isn't 1 to 15 digits, though a counter may be empty.
  - Both or neither of `exit_code` and `signal`.
  - A `one_thread` or `stalls_read` that isn't just `1` or `0`.
  - Runs that aren't numbered 1, 2, 3 and so on, or one that starts before the previous one ended.
  - A `stalls_read` that changes, or is 0 beside a stall cell that's filled, even with 0.
- The `--against` file is read before the `--saved` one.
- With `--saved`, `--runs` and `--stalls` have no effect, but a wrong value is still a usage error.

### Comparisons and budgets
- In a comparison, each group with a spike in either session has a row, in the order of groups. The
  row `all` always follows. Rates have one decimal, with halves rounded up, but a verdict goes by the
  exact rates.
- Each session's beats are listed in the order of its own report. The earlier session has no effect
  on the exit code.
- A budget may be 0. Its part comes after all of the "Slow:" part, even if no run is slow, and is one
  line if no run missed it.
- The budget's row with the most runs is first, and ties go in the order of groups.
