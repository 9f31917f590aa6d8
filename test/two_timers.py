#!/usr/bin/env python3
"""Has the built program, $PROGRAM, look for a slower timer beside a quick and light one."""
import dataclasses
import os
import random
import subprocess
import typing

from made import HEADER


def between(low, high):
    return lambda rng: rng.randrange(low, high)


LIGHT, HEAVY = between(150, 350), between(1000, 1200)


@dataclasses.dataclass
class Timer:
    """Times are in microseconds."""

    period: int
    first: int
    cost: typing.Callable = HEAVY


TICK = Timer(4000, 4000, LIGHT)


def write(count, timers, noise=0, seed=0, name="runs.csv"):
    """Each tick slows the run that it falls in, or else the next. Returns each timer's runs."""
    rng, now = random.Random(seed), 0
    due, slowed = [timer.first for timer in timers], [set() for _ in timers]
    with open(name, "w") as file:
        file.write(HEADER)
        for index in range(count):
            took = 600 + rng.randrange(50)
            if rng.random() < noise:
                took += HEAVY(rng)
            while min(due) < now + took:
                at = due.index(min(due))
                due[at] += timers[at].period
                if lost := timers[at].cost(rng):
                    took += lost
                    slowed[at].add(index)
            file.write(f"{index + 1},,,{now},{took},200,0,,,,,,,,,\n")
            now += took + 100
    return slowed


CALM = """\
1,,,0,90000,200,0,,,,,,,,,
2,,,90100,100000,200,0,,,,,,,,,
3,,,190200,110000,200,0,,,,,,,,,
"""

AGAINST_CALM = """\
3 runs from: calm.csv
That's too few to show the one run in a hundred.

Elapsed time
        min         p50         p90         p99       p99.9         max
  90.000 ms  100.000 ms  110.000 ms  110.000 ms  110.000 ms  110.000 ms

Typical: 3 runs took up to 110.000 ms
                                 median  usual from  to
  elapsed time               100.000 ms
  time on a processor          0.200 ms
  command's processor wait      missing
  launcher's processor wait     missing
  machine's processor stall    not read
  minor page faults             missing
  major page faults             missing
  disk reads                    missing
  disk writes                   missing
  machine's disk stall         not read

Slow: no run took over 110.000 ms

Against: {name}
            before         now
  runs       {count:,}           3
  failed         0           0
  p50     {0} ms  100.000 ms
  p90     {1} ms  110.000 ms
  p99     {2} ms  110.000 ms
  p99.9   {3} ms  110.000 ms
  max     {4} ms  110.000 ms

Spikes: over 20.000 ms excess
  likely cause  before  per 1,000  now  per 1,000  verdict
  all                0        0.0    0        0.0  unclear

Beats before: {beats}
Beats now: none
"""


def check_against_calm(name, count, timers, noise, percentiles, beats):
    write(count, timers, noise, name=name)
    with open("calm.csv", "w") as file:
        file.write(HEADER + CALM)
    command = [os.environ["PROGRAM"], "--examples", "0", "--against", name, "--saved", "calm.csv"]
    text = subprocess.check_output(command, text=True)
    expected = AGAINST_CALM.format(*percentiles.split(), name=name, count=count, beats=beats)
    assert text == expected, text


def test_a_tick_by_itself_is_one_beat():
    def uneven(rng):
        return rng.randrange(1500, 2000) if rng.random() < 0.15 else LIGHT(rng)

    for name, tick, noise, percentiles in (
        ("tick.csv", TICK, 0.05, "0.631 0.919 1.995 2.101 2.138"),
        ("uneven.csv", Timer(4000, 4000, uneven), 0, "0.631 0.888 2.428 2.592 2.629"),
    ):
        check_against_calm(name, 3000, [tick], noise, percentiles, "every 4.0 ms")


def test_a_timer_beside_the_tick_has_its_own_period():
    for name, count, timer, noise, percentiles in (
        ("two.csv", 7000, Timer(103_000, 50_495), 0, "0.631 0.881 0.985 2.012 2.112"),
        ("noisy.csv", 6500, Timer(101_700, 50_400), 0.05, "0.632 0.927 2.003 2.874 3.252"),
        ("short.csv", 3500, Timer(51_300, 25_240), 0, "0.631 0.883 1.768 2.096 2.150"),
    ):
        beats = f"every 4.0 ms, every {timer.period / 1000} ms"
        check_against_calm(name, count, [TICK, timer], noise, percentiles, beats)


if __name__ == "__main__":
    test_a_tick_by_itself_is_one_beat()
    test_a_timer_beside_the_tick_has_its_own_period()
