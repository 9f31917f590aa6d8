# Notes

## Open questions about the spec
- **Which signals does rule 9 cover?** We take it for the five that ask a program to stop, which are
  listed below. SIGKILL can't be caught, and any other, such as SIGUSR1, has its usual effect too.
- **Is a timer that never slips from every fourth run, say, listed in time or in runs?** Its timings
  are just those of a count of runs, so rules 10 and 11 clash. We list it in runs.
- **May rule 10 give way when the evidence is thin?** Fifty ticks that barely half slow a run, among
  other slow runs, can be too like chance for rule 6, and we keep rule 6. Of 2,301 made-up sessions
  that rule 10 covers, it failed in 6. A job that's at work for most of its period also leaves no
  quiet part to tell its runs by, and may get under nine in ten of them.

## Rules that must always hold
1. Every percentile that I'm shown is the time that one of my runs really took.
2. No run is thrown away: not the first, not the slowest, and not one that failed.
3. Each slow run is in exactly one group, which may be "unexplained", and no other run is in any.
4. A counter is never blamed for a run in which it stayed within its usual range.
5. A counter that the kernel didn't give is shown as missing. It's never taken for zero, or blamed.
6. Slow runs that come at random aren't reported as a beat, in at least 99 sessions of 100.
7. A run is only said to be on a beat if it falls at one of that beat's ticks, and never on two.
8. Without `--stalls`, a session never reads the machine's stalls.
9. Once a run has finished, one signal never costs me the CSV file.
10. A steady timer whose period is at least four times a typical run's time, which ticks fifty times
    or more, and most of whose ticks slow a run, is listed once. Its period is right to within 2%, and
    it has at least nine in ten of those runs.
11. A slowdown that really comes every 4, 5 or 6 runs is listed in runs.

## Other rules
- A run is slow if it's above the 99th percentile, or over both 10% and six median absolute
  deviations above the median. All the others are typical.
- A counter's usual range is the 1st to the 99th percentile of its readings in the session's typical
  runs.
- A run that's on a beat and has a counter to blame goes to the counter's group. The report still says
  that it was on the beat.
- A minor fault is blamed for 25 microseconds at most, even on a huge page.
- A run during which slowruns was suspended keeps its timing, pause included.
- There's no warm-up, and runs follow each other with no pause.
- A timing runs from just before the command is started until it's seen to end, in microseconds.
- The command's input, output and errors are /dev/null.
- A run has no time limit. A signal stops the current one with SIGTERM to its process group, and
  SIGKILL after 2 s to any of the group that's left. That run has no timing, so standard error says
  how long it had gone on, and after the report the program ends by the same signal.
- SIGINT, SIGTERM, SIGHUP, SIGQUIT and SIGXCPU wait for the report and the whole CSV file, however
  long those take. But a report that nobody reads is given up after 5 more minutes, and the file is
  then saved. A second Ctrl-C ends the program at once.
- If a run can't start, or stops to use the terminal, the session ends and the earlier runs are
  reported.
- Nothing is printed or saved during a session, since that could itself make a beat.
- The CSV file is replaced whole, and is left alone if no run finished. A counter that's missing
  or wasn't read is an empty cell.
- The report says `not read` for the stalls without `--stalls`, and `missing` only for a counter that
  the kernel didn't give.
- Without `--stalls`, a line after the table of causes counts the runs that the stalls might explain.
  Those are in the beat group or unexplained, spent at least half of their excess off a processor,
  and used the disk or other threads or processes. There's no line if there are none.
- If two causes account for as much, the order is processor, page faults, disk.
- Minor faults only explain extra time on a processor, and waits and stalls only time off it.
- A beat doesn't take a run whose excess is over five times that of its usual tick. A job that's
  that much heavier and has the same period is another beat, unless it falls on the same ticks.
- A timer that has slowed a run at twenty ticks of one even grid takes the slow run that a tick fell
  in, or the next, and those that follow unbroken. It also takes those in a part of its period, beside
  the tick, that's much busier than the rest. If it skips ticks, that goes for a few past each end.
- Any other timer's tick has to be in step with two others nearby, to within a run and a half plus
  three times the usual error in its gaps. So an odd late tick isn't counted.
- Of a slow stretch that begins at a tick, a beat takes only the runs that start within three times
  the usual length of the ticks found with it.
- Groups and beats are listed by the time that they lost, and a group's examples are its slowest runs.
