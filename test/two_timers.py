#!/usr/bin/env python3
"""Has the built program, $PROGRAM, look for a slower timer beside a quick and light one."""
import itertools

import turns
from made import HEAVY, LIGHT, NO_COUNTERS, TICK, Timer
from made import always, between, quick_command, sometimes, write_runs
from program import report
from trials import Trial, beside_the_tick, check

AGAINST_CALM = """\
3 runs from: calm.csv
That's too few to show the one run in a hundred.

Elapsed time
        min         p50         p90         p99       p99.9         max
  90.000 ms  100.000 ms  110.000 ms  110.000 ms  110.000 ms  110.000 ms

Typical: 3 runs took up to 110.000 ms
                                 median  usual from  to
  elapsed time               100.000 ms
  time on a processor          0.200 ms
  command's processor wait      missing
  launcher's processor wait     missing
  machine's processor stall    not read
  minor page faults             missing
  major page faults             missing
  disk reads                    missing
  disk writes                   missing
  machine's disk stall         not read

Slow: no run took over 110.000 ms

Against: {name}
            before         now
  runs       {count:,}           3
  failed         0           0
  p50     {0} ms  100.000 ms
  p90     {1} ms  110.000 ms
  p99     {2} ms  110.000 ms
  p99.9   {3} ms  110.000 ms
  max     {4} ms  110.000 ms

Spikes: over 20.000 ms excess
  likely cause  before  per 1,000  now  per 1,000  verdict
  all                0        0.0    0        0.0  unclear

Beats before: {beats}
Beats now: none
"""


def check_against_calm(name, count, timers, noise, percentiles, beats):
    quick_command(timers, noise).write(count, name=name)
    write_runs("calm.csv", [(took, NO_COUNTERS) for took in (90_000, 100_000, 110_000)])
    text = report("--against", name, name="calm.csv")
    expected = AGAINST_CALM.format(*percentiles.split(), name=name, count=count, beats=beats)
    assert text == expected, text


def test_a_tick_by_itself_is_one_beat():
    uneven = sometimes(0.15, between(1500, 2000), LIGHT)
    for name, tick, noise, percentiles in (
        ("tick.csv", TICK, 0.05, "0.631 0.919 1.995 2.101 2.138"),
        ("uneven.csv", Timer(4000, uneven), 0, "0.631 0.888 2.428 2.592 2.629"),
    ):
        check_against_calm(name, 3000, [tick], noise, percentiles, "every 4.0 ms")


def test_a_timer_beside_the_tick_has_its_own_period():
    for name, count, timer, noise, percentiles in (
        ("two.csv", 7000, Timer(103_000, HEAVY, 50_495), 0, "0.631 0.881 0.985 2.012 2.112"),
        ("noisy.csv", 6500, Timer(101_700, HEAVY, 50_400), 0.05, "0.632 0.927 2.003 2.874 3.252"),
        ("short.csv", 3500, Timer(51_300, HEAVY, 25_240), 0, "0.631 0.883 1.768 2.096 2.150"),
    ):
        beats = f"every 4.0 ms, every {timer.listed()}"
        check_against_calm(name, count, [TICK, timer], noise, percentiles, beats)


def slower_timer(rng):
    """It's 2 to 12 times as heavy as the quick one. Either may skip ticks, or have heavier ones."""
    quick = rng.choice([3500, 4000, 4000, 7300])
    period = 100 * round(quick * (rng.randrange(12, 40) + rng.uniform(0.1, 0.9)) / 100)
    lost = rng.choice([500, 1000, 1000, 3000])
    light, heavy = LIGHT, between(lost, lost + lost // 5)
    light, heavy = rng.choice([
        (light, heavy),
        (sometimes(0.2, always(0), light), heavy),
        (light, sometimes(0.2, always(0), heavy)),
        (sometimes(0.1, HEAVY, light), heavy),
        (light, sometimes(0.3, between(6000, 8000), heavy)),
    ])
    timers = [
        Timer(quick, light, first=rng.randrange(quick)),
        Timer(period, heavy, first=rng.randrange(period)),
    ]
    count = rng.randrange(65, 100) * period // 800
    return Trial(quick_command(timers, rng.choice([0, 0.05])), count)


def tick_that_is_heavy_at_random(rng):
    heavy = between(*rng.choice([(600, 800), (1000, 1200), (1500, 2000)]))
    tick = Timer(4000, sometimes(rng.choice([0.02, 0.15, 0.3, 0.5]), heavy, LIGHT))
    count = rng.choice([3000, 10_000])
    return Trial(quick_command([tick], rng.choice([0, 0.05])), count)


def tick_with_an_uneven_pattern(rng):
    """A tick has to be over five times the usual one to be another beat's."""
    scales = itertools.cycle([rng.randint(2, 4)] + [1] * rng.choice([1, 2, 4, 9, 24]))
    tick = Timer(4000, lambda rng, tick: next(scales) * LIGHT(rng, tick))
    return Trial(quick_command([tick], rng.choice([0, 0.05])), 10_000)


def tick_among_slow_runs(rng):
    count = rng.choice([3000, 10_000])
    return Trial(quick_command([TICK], rng.choice([0.01, 0.05, 0.1])), count)


def check_all(sessions):
    for draw in (
        beside_the_tick(103_000, noise=0),
        beside_the_tick(103_000),
        beside_the_tick(101_700),
        slower_timer,
        tick_that_is_heavy_at_random,
        tick_among_slow_runs,
    ):
        check(draw, sessions, first_draw=1)

    # A timer at an exact multiple isn't promised. It's held to the 84 in 100 that it once had.
    # A pattern of uneven ticks has the same timings as one.
    check(beside_the_tick(100_000), sessions, allowed=0.16, first_draw=1)
    check(tick_with_an_uneven_pattern, sessions, allowed=0.01, first_draw=1)


if __name__ == "__main__":
    turns.share_the_machine()
    test_a_tick_by_itself_is_one_beat()
    test_a_timer_beside_the_tick_has_its_own_period()
    check_all(30)
