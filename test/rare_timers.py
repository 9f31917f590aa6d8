#!/usr/bin/env python3
"""Has the built program, $PROGRAM, look for a timer of about a second beside a 4 ms tick."""
from two_timers import TICK, Timer, fault_in


def test_a_rare_timer_is_not_listed_at_twice_its_period():
    fault = fault_in(80_000, [TICK, Timer(1_001_000, 237_718)], noise=0.05, seed=7)
    assert not fault, fault


if __name__ == "__main__":
    test_a_rare_timer_is_not_listed_at_twice_its_period()
