# Notes

## Open questions about the spec
- **Which runs are slow?** The spec speaks of "the one run in a hundred". A fault that hits three
  runs in a hundred would be two thirds hidden by that, so a run is slow if it's above the 99th
  percentile, or if it's well clear of the ordinary scatter.
- **What is a counter's "usual range"?** We take the 1st to the 99th percentile of its readings in
  the typical runs of the same session, which are all the runs that aren't slow.
- **Which group gets a run that's on a beat and also has a counter to blame?** The counter's, since
  that says more. The report still says that the run was on the beat.

## Rules that must always hold
1. Every percentile that I'm shown is the time that one of my runs really took.
2. No run is thrown away: not the first, not the slowest, and not one that failed.
3. Each slow run is in exactly one group, which may be "unexplained", and no other run is in any.
4. A counter is never blamed for a run in which it stayed within its usual range.
5. A counter that the kernel didn't give is shown as missing. It's never taken for zero, or blamed.
6. Slow runs that come at random aren't reported as a beat.
