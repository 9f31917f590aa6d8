#!/usr/bin/env python3
"""Gives the built program, $PROGRAM, more and longer sessions than the gate has time for.

It takes about three quarters of an hour.
"""
import pathlib
import sys

sys.path.insert(0, str(pathlib.Path(__file__).resolve().parent.parent / "test"))
import beats
import noise
import rare_timers
import turns
import two_timers
from trials import check

turns.share_the_machine()
check(lambda rng: beats.timer_among_slow_runs(rng, longest_ms=3000), 300)
check(beats.stretch_in_runs, 3000)
check(beats.uneven_timer, 1000)
check(beats.timer_with_a_heavy_period, 300)
two_timers.check_all(300)
rare_timers.check_all(100)
noise.test_noise(10_000, 1000)
noise.test_noise(100_000, 100)
