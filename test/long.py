#!/usr/bin/env python3
"""Checks that the built program, $PROGRAM, is quick to report long sessions that have quick beats.

It goes by the program's time on a processor, since other scripts run beside it.
"""
import resource

import turns
from made import Count, Plan, Timer, always, sometimes
from program import beats_in, report


def timed_report():
    before = resource.getrusage(resource.RUSAGE_CHILDREN).ru_utime
    text = report()
    return text, resource.getrusage(resource.RUSAGE_CHILDREN).ru_utime - before


PLANS = [
    *(Plan(counts=[Count(every)], spread=spread) for every in (2, 3, 7) for spread in (1, 50)),
    Plan(counts=[Count(5, always(2000))], spread=400),
    *(Plan([Timer(period)]) for period in (4500, 10_000, 50_000)),
    Plan([Timer(5750)], spread=1),
    Plan([Timer(10_000, sometimes(0.4, always(0)))], noise=0.02),
    Plan([Timer(10_000, sometimes(0.7, always(0)))]),
    Plan([Timer(12_000, drift=300)]),
    Plan([Timer(7000)], [Count(40)]),
    *(Plan(noise=noise) for noise in (0.05, 0.2)),
]


def check_growth(count):
    """Eight times the runs take about nine times as long, or up to 64 if the work is quadratic."""
    for number, plan in enumerate(PLANS):
        plan.write(count // 8)
        _, short = timed_report()
        plan.write(count)
        _, long = timed_report()
        print(f"plan {number}: {short:.1f} s, and {long:.1f} s for {count:,} runs")
        assert long < 20 * short + 1, plan


def check_quick(count, plan, period):
    [planted] = plan.write(count)
    text, seconds = timed_report()
    assert beats_in(text) == [(period, len(planted))] and seconds < 30, (text, seconds)


if __name__ == "__main__":
    turns.share_the_machine()
    check_growth(100_000)
    check_quick(300_000, Plan([Timer(4000, always(300))], typical=600, spread=20), "4.0 ms")
    check_quick(400_000, Plan(counts=[Count(3)]), "3 runs")
