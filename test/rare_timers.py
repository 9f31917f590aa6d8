#!/usr/bin/env python3
"""Has the built program, $PROGRAM, look for a timer of about a second beside a 4 ms tick."""
import turns
from made import HEAVY, TICK, Timer, always, quick_command, sometimes
from trials import Trial, beside_the_tick, check


def test_a_rare_timer_is_not_listed_at_twice_its_period():
    plan = quick_command([TICK, Timer(1_001_000, HEAVY, first=237_718)], noise=0.05)
    fault = Trial(plan, 80_000).fault(seed=7)
    assert not fault, fault


def rare_timer(rng):
    """Every second or fourth tick has the same place beside the quick one's. It may skip some."""
    period = 1000 * rng.choice([502, 1002, rng.randrange(500, 1200) | 1])
    cost = rng.choice([HEAVY, sometimes(0.2, always(0), HEAVY)])
    count = rng.randrange(60, 75) * period // 820
    timer = Timer(period, cost, first=rng.randrange(period))
    return Trial(quick_command([TICK, timer], noise=0.05), count)


def check_all(sessions):
    check(beside_the_tick(1_001_000, 80_000), sessions // 2, first_draw=1)
    check(rare_timer, sessions, first_draw=1)


if __name__ == "__main__":
    turns.share_the_machine()
    test_a_rare_timer_is_not_listed_at_twice_its_period()
    check_all(12)
