#!/usr/bin/env python3
"""Has the built program, $PROGRAM, look for a timer of about a second beside a 4 ms tick."""
import turns
from two_timers import HEAVY, TICK, Timer, beside_the_tick, check, fault_in, sometimes


def test_a_rare_timer_is_not_listed_at_twice_its_period():
    fault = fault_in(80_000, [TICK, Timer(1_001_000, 237_718)], noise=0.05, seed=7)
    assert not fault, fault


def rare_timer(rng):
    """Every second or fourth tick has the same place beside the quick one's. It may skip some."""
    period = 1000 * rng.choice([502, 1002, rng.randrange(500, 1200) | 1])
    cost = rng.choice([HEAVY, sometimes(0.2, lambda rng: 0, HEAVY)])
    count = rng.randrange(60, 75) * period // 820
    return count, [TICK, Timer(period, rng.randrange(period), cost)], 0.05


def check_all(sessions):
    check(beside_the_tick(1_001_000, 80_000), sessions // 2)
    check(rare_timer, sessions)


if __name__ == "__main__":
    turns.share_the_machine()
    test_a_rare_timer_is_not_listed_at_twice_its_period()
    check_all(12)
