#!/usr/bin/env python3
"""Has the built program, $PROGRAM, look for a slower timer beside a quick and light one."""
import dataclasses
import itertools
import random
import typing

import turns
from made import HEADER
from program import beats_in, report, runs_in


def between(low, high):
    return lambda rng: rng.randrange(low, high)


def sometimes(chance, cost, usual):
    return lambda rng: cost(rng) if rng.random() < chance else usual(rng)


LIGHT, HEAVY = between(150, 350), between(1000, 1200)


@dataclasses.dataclass
class Timer:
    """Times are in microseconds."""

    period: int
    first: int
    cost: typing.Callable = HEAVY


TICK = Timer(4000, 4000, LIGHT)


def write(count, timers, noise=0, seed=0, name="runs.csv"):
    """Each tick slows the run that it falls in, or else the next. Returns each timer's runs."""
    rng, now = random.Random(seed), 0
    due, slowed = [timer.first for timer in timers], [set() for _ in timers]
    with open(name, "w") as file:
        file.write(HEADER)
        for index in range(count):
            took = 600 + rng.randrange(50)
            if rng.random() < noise:
                took += HEAVY(rng)
            while min(due) < now + took:
                at = due.index(min(due))
                due[at] += timers[at].period
                if lost := timers[at].cost(rng):
                    took += lost
                    slowed[at].add(index)
            file.write(f"{index + 1},,,{now},{took},200,0,,,,,,,,,\n")
            now += took + 100
    return slowed


CALM = """\
1,,,0,90000,200,0,,,,,,,,,
2,,,90100,100000,200,0,,,,,,,,,
3,,,190200,110000,200,0,,,,,,,,,
"""

AGAINST_CALM = """\
3 runs from: calm.csv
That's too few to show the one run in a hundred.

Elapsed time
        min         p50         p90         p99       p99.9         max
  90.000 ms  100.000 ms  110.000 ms  110.000 ms  110.000 ms  110.000 ms

Typical: 3 runs took up to 110.000 ms
                                 median  usual from  to
  elapsed time               100.000 ms
  time on a processor          0.200 ms
  command's processor wait      missing
  launcher's processor wait     missing
  machine's processor stall    not read
  minor page faults             missing
  major page faults             missing
  disk reads                    missing
  disk writes                   missing
  machine's disk stall         not read

Slow: no run took over 110.000 ms

Against: {name}
            before         now
  runs       {count:,}           3
  failed         0           0
  p50     {0} ms  100.000 ms
  p90     {1} ms  110.000 ms
  p99     {2} ms  110.000 ms
  p99.9   {3} ms  110.000 ms
  max     {4} ms  110.000 ms

Spikes: over 20.000 ms excess
  likely cause  before  per 1,000  now  per 1,000  verdict
  all                0        0.0    0        0.0  unclear

Beats before: {beats}
Beats now: none
"""


def check_against_calm(name, count, timers, noise, percentiles, beats):
    write(count, timers, noise, name=name)
    with open("calm.csv", "w") as file:
        file.write(HEADER + CALM)
    text = report("--against", name, name="calm.csv")
    expected = AGAINST_CALM.format(*percentiles.split(), name=name, count=count, beats=beats)
    assert text == expected, text


def test_a_tick_by_itself_is_one_beat():
    uneven = sometimes(0.15, between(1500, 2000), LIGHT)
    for name, tick, noise, percentiles in (
        ("tick.csv", TICK, 0.05, "0.631 0.919 1.995 2.101 2.138"),
        ("uneven.csv", Timer(4000, 4000, uneven), 0, "0.631 0.888 2.428 2.592 2.629"),
    ):
        check_against_calm(name, 3000, [tick], noise, percentiles, "every 4.0 ms")


def test_a_timer_beside_the_tick_has_its_own_period():
    for name, count, timer, noise, percentiles in (
        ("two.csv", 7000, Timer(103_000, 50_495), 0, "0.631 0.881 0.985 2.012 2.112"),
        ("noisy.csv", 6500, Timer(101_700, 50_400), 0.05, "0.632 0.927 2.003 2.874 3.252"),
        ("short.csv", 3500, Timer(51_300, 25_240), 0, "0.631 0.883 1.768 2.096 2.150"),
    ):
        beats = f"every 4.0 ms, every {timer.period / 1000} ms"
        check_against_calm(name, count, [TICK, timer], noise, percentiles, beats)


def fault_in(count, timers, noise, seed):
    """Each timer should be listed once, with nine in ten of the runs that it alone slowed."""
    slowed = write(count, timers, noise, seed)
    listed = [period for period, _ in beats_in(report("--csv", "grouped.csv"))]
    expected = [f"{timer.period / 1000} ms" for timer in timers]
    if sorted(listed) != sorted(expected):
        return f"{listed} for {expected}"
    beats = [run["beat"] for run in runs_in("grouped.csv")]
    for period, runs in zip(expected, slowed):
        own = runs.difference(*(others for others in slowed if others is not runs))
        taken = sum(beats[index] == str(listed.index(period) + 1) for index in own)
        if 10 * taken < 9 * len(own):
            return f"{period} has {taken} of {len(own)} runs"


def check(draw, sessions, allowed=0):
    """`draw` gives a number of runs, the timers and the noise. A share may be `allowed` to fail."""
    faults = [(seed, fault_in(*draw(random.Random(-1 - seed)), seed)) for seed in range(sessions)]
    wrong = [f"seed {seed}: {fault}" for seed, fault in faults if fault]
    summary = f"{len(wrong)} of {sessions} were wrong:\n" + "\n".join(wrong)
    assert len(wrong) <= allowed * sessions, summary


def beside_the_tick(period, count=10_000, noise=0.05):
    return lambda rng: (count, [TICK, Timer(period, rng.randrange(period))], noise)


def slower_timer(rng):
    """It's 2 to 12 times as heavy as the quick one. Either may skip ticks, or have heavier ones."""
    quick = rng.choice([3500, 4000, 4000, 7300])
    period = 100 * round(quick * (rng.randrange(12, 40) + rng.uniform(0.1, 0.9)) / 100)
    lost = rng.choice([500, 1000, 1000, 3000])
    light, heavy = LIGHT, between(lost, lost + lost // 5)
    light, heavy = rng.choice([
        (light, heavy),
        (sometimes(0.2, lambda rng: 0, light), heavy),
        (light, sometimes(0.2, lambda rng: 0, heavy)),
        (sometimes(0.1, HEAVY, light), heavy),
        (light, sometimes(0.3, between(6000, 8000), heavy)),
    ])
    timers = [Timer(quick, rng.randrange(quick), light), Timer(period, rng.randrange(period), heavy)]
    return rng.randrange(65, 100) * period // 800, timers, rng.choice([0, 0.05])


def tick_that_is_heavy_at_random(rng):
    heavy = between(*rng.choice([(600, 800), (1000, 1200), (1500, 2000)]))
    cost = sometimes(rng.choice([0.02, 0.15, 0.3, 0.5]), heavy, LIGHT)
    return rng.choice([3000, 10_000]), [Timer(4000, 4000, cost)], rng.choice([0, 0.05])


def tick_with_an_uneven_pattern(rng):
    """A tick has to be over five times the usual one to be another beat's."""
    scales = itertools.cycle([rng.randint(2, 4)] + [1] * rng.choice([1, 2, 4, 9, 24]))
    return 10_000, [Timer(4000, 4000, lambda rng: next(scales) * LIGHT(rng))], rng.choice([0, 0.05])


def tick_among_slow_runs(rng):
    return rng.choice([3000, 10_000]), [TICK], rng.choice([0.01, 0.05, 0.1])


def check_all(sessions):
    for draw in (
        beside_the_tick(103_000, noise=0),
        beside_the_tick(103_000),
        beside_the_tick(101_700),
        slower_timer,
        tick_that_is_heavy_at_random,
        tick_among_slow_runs,
    ):
        check(draw, sessions)

    # A timer at an exact multiple isn't promised. It's held to the 84 in 100 that it once had.
    # A pattern of uneven ticks has the same timings as one.
    check(beside_the_tick(100_000), sessions, allowed=0.16)
    check(tick_with_an_uneven_pattern, sessions, allowed=0.01)


if __name__ == "__main__":
    turns.share_the_machine()
    test_a_tick_by_itself_is_one_beat()
    test_a_timer_beside_the_tick_has_its_own_period()
    check_all(30)
