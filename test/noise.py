#!/usr/bin/env python3
"""Checks that the built program, $PROGRAM, seldom finds a beat in slow runs that come at random."""
import turns
from made import Plan, always, between
from program import beats_in, report


def test_a_random_fifth_has_no_beat():
    plan = Plan(typical=600, spread=20, noise=0.2, noise_cost=always(1400))
    for count, seed in ((1000, 0), (10_000, 16)):
        plan.write(count, seed)
        assert report().endswith("\nNo beat was found.\n"), report()


NOISES = [
    Plan(noise=0.2),
    Plan(typical=600, spread=20, noise=0.2, noise_cost=always(1400)),
    Plan(typical=600, spread=20, noise=0.45, noise_cost=between(200, 300)),
    Plan(spread=1, noise=0.1, noise_cost=always(1100)),
    Plan(noise=0.05, noise_cost=lambda rng, tick: rng.choice([500, 5000])),
]


def test_noise(count, sessions):
    """Rule 6 has to hold for each kind of noise by itself."""
    for plan in NOISES:
        false = []
        for seed in range(sessions):
            plan.write(count, seed)
            if beats_in(report()):
                false.append(seed)
        assert 100 * len(false) <= sessions, (plan, count, false)


if __name__ == "__main__":
    turns.share_the_machine()
    test_a_random_fifth_has_no_beat()
    test_noise(3000, 200)
