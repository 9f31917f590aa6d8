#!/usr/bin/env python3
"""Has the built program, $PROGRAM, look for beats in made-up sessions too long for `stet test`."""
import turns
from made import Count, Plan, Timer, always, between, sometimes
from program import report
from trials import Trial, check, periods_and_members


def ending(*options, exit_code=0):
    return report(*options, exit_code=exit_code).split("\nSlow: ")[1]


def test_heavy_ticks_are_on_their_beat():
    Plan([Timer(30_000, sometimes(0.3, always(5000)))]).write(1600, seed=3)
    slow = """64 runs took over 1.127 ms
  likely cause      runs  total excess  share
  a recurring beat    64    144.473 ms   100%
"""
    budget = """
Budget: 25 runs took over 2.000 ms
  likely cause      runs  total over
  a recurring beat    25  100.553 ms
"""
    beat = """
Beat 1, every 30.0 ms, from run 27 to run 1580
  64 runs: 64 with no counter to blame
"""
    assert ending() == slow + beat, ending()
    assert ending("--budget", "2000", exit_code=4) == slow + budget + beat


def test_a_lone_heavy_tick_is_unexplained():
    Plan([Timer(30_000, lambda rng, tick: 9000 if tick == 32 else 500)]).write(1600, seed=1)
    assert ending() == """61 runs took over 1.127 ms
  likely cause      runs  total excess  share
  a recurring beat    60     29.907 ms    77%
  unexplained          1      9.014 ms    23%

Beat 1, every 30.0 ms, from run 27 to run 1594
  60 runs: 60 with no counter to blame
""", ending()


def uneven_timer(rng):
    """Its heavy ticks come at random, or all in its last part. So may other heavy runs."""
    ms, ticks = rng.choice([12, 30, 100]), rng.randrange(60, 200)
    cost = rng.choice([
        sometimes(rng.uniform(0.05, 0.7), always(rng.choice([3000, 5000]))),
        lambda rng, tick: 300 + min(int(500 * rng.lognormvariate(0, 1.2)), 200 * ms),
        lambda rng, tick: 5000 if tick > 0.6 * ticks else 500,
    ])
    plan = Plan([Timer(1000 * ms, cost)], noise=rng.choice([0, 0.02, 0.1]))
    if ms > 12 and rng.random() < 0.3:
        plan.noise_cost = between(3000, 6000)
    return Trial(plan, ticks * ms)


def timer_with_a_heavy_period(rng):
    ms, every = rng.choice([20, 30]), rng.randrange(3, 11)
    plan = Plan([Timer(1000 * ms, lambda rng, tick: 5000 if tick % every == 0 else 500)])
    return Trial(plan, rng.randrange(50, 70) * every * ms, heavy_periods=[f"{every * ms}.0 ms"])


def timer_among_slow_runs(rng, longest_ms=400):
    """From a few to a few hundred other slow runs come between two of its ticks."""
    ms = round(40 * (longest_ms / 40) ** rng.random())
    noise, skipped = rng.choice([(0.01, 0.3), (0.05, 0.2), (0.05, 0), (0.1, 0), (0.2, 0)])
    plan = Plan([Timer(1000 * ms, sometimes(skipped, always(0)))], noise=noise)
    return Trial(plan, rng.randrange(55, 90) * ms)


def test_a_slow_timer_is_found_among_other_slow_runs():
    [planted] = Plan([Timer(1_000_000, sometimes(0, always(5000)))], noise=0.05).write(60_000)
    periods, members = periods_and_members()
    assert periods == ["1000.0 ms"] and members[0].issuperset(planted), ending()


def test_a_busy_session_has_just_its_ticks_on_the_beat():
    [planted] = Plan([Timer(160_000)], noise=0.2, calm=5000).write(7000, seed=22)
    assert periods_and_members() == (["160.0 ms"], [planted]), ending()


def test_a_stretch_is_one_beat_in_runs():
    uneven = Count(100, between(9000, 20_000), stretch=range(10))
    even = Count(200, always(10_000), stretch=range(50, 70))
    for slowdown, count, beat in (
        (uneven, 1000, "every 100 runs, from run 1 to run 910\n  100 runs: 100"),
        (even, 1600, "every 200 runs, from run 51 to run 1470\n  160 runs: 160"),
    ):
        Plan(counts=[slowdown]).write(count)
        assert ending().endswith(f" 100%\n\nBeat 1, {beat} with no counter to blame\n"), ending()


def stretch_in_runs(rng):
    """The same stretch is slow eight times or more. It may be a single run, or a fifth of them."""
    every = round(5 * 120 ** rng.random())
    size = rng.choice([1, rng.randint(1, every // 5), every // 5])
    first = rng.randint(0, every - size)
    cost = between(*rng.choice([(500, 501), (10_000, 10_001), (4000, 20_000)]))
    plan = Plan(counts=[Count(every, cost, range(first, first + size))], spread=rng.choice([1, 50]))
    plan.noise = rng.choice([0, 0.01, 0.05]) if every >= 50 and size > 1 else 0
    return Trial(plan, rng.choice([8, 8, rng.randint(8, 40)]) * every)


def test_a_long_count_has_no_echo_among_other_slow_runs():
    for every, size in ((20, 1), (50, 3), (100, 20)):
        Plan(counts=[Count(every, stretch=range(size))], noise=0.05).write(40_000)
        assert periods_and_members()[0] == [f"{every} runs"], ending()


if __name__ == "__main__":
    turns.share_the_machine()
    test_a_lone_heavy_tick_is_unexplained()
    test_heavy_ticks_are_on_their_beat()
    test_a_slow_timer_is_found_among_other_slow_runs()
    test_a_busy_session_has_just_its_ticks_on_the_beat()
    test_a_stretch_is_one_beat_in_runs()
    test_a_long_count_has_no_echo_among_other_slow_runs()
    check(stretch_in_runs, 200)
    check(timer_among_slow_runs, 60)
    check(uneven_timer, 100)
    check(timer_with_a_heavy_period, 30)
