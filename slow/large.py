#!/usr/bin/env python3
"""Checks the rules on 150,000 real runs of the built program, $PROGRAM. It takes a minute or two."""
import pathlib
import sys

sys.path.insert(0, str(pathlib.Path(__file__).resolve().parent.parent / "test"))
import causes

_, runs = causes.session(150_000, "true")

# Holding more records mustn't make the later runs look slower.
first, last = ([int(run["elapsed_us"]) for run in part] for part in (runs[:20_000], runs[-20_000:]))
assert causes.percentile(last, 500) < 1.5 * causes.percentile(first, 500)
