#!/usr/bin/env python3
"""Has the built program, $PROGRAM, look for beats in made-up sessions too long for `stet test`."""
from made import Plan, beats_in, report


def test_a_random_fifth_has_no_beat():
    plan = Plan(600, 20, noise=0.2, noise_cost=lambda rng: 1400)
    for count, seed in ((1000, 0), (10_000, 16)):
        plan.write(count, seed)
        assert report().endswith("\nNo beat was found.\n"), report()


if __name__ == "__main__":
    test_a_random_fifth_has_no_beat()
