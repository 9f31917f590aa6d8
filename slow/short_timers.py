#!/usr/bin/env python3
"""Checks that the built program, $PROGRAM, lists real timers that are four to seven runs long.

It takes a minute or so, and needs a quiet machine.
"""
import pathlib
import sys

sys.path.insert(0, str(pathlib.Path(__file__).resolve().parent.parent / "test"))
import causes

COMPUTE = "import time\nwhile time.process_time() < 0.02: pass"

for period_ms in (100, 120, 133, 150):
    report = causes.test_neighbor_on_a_timer(period_ms, 12, 600, sys.executable, "-ISc", COMPUTE)
    assert report.count("\nBeat ") == 1
