#!/usr/bin/env python3
"""Has the built program, $PROGRAM, read real files: its own, a pipe, and two of a million runs."""
import os
import random
import re

import program
import turns
from made import write_runs


def row_of_all(report):
    return re.search(r"^  all +(.*)", report, re.MULTILINE)[1].split()


turns.share_the_machine()

# A live session is compared with the file that it then replaces.
program.run("-n", "30", "--csv", "runs.csv", "true")
live = program.run("-n", "20", "--against", "runs.csv", "--csv", "runs.csv", "false", exit_code=1)
assert re.search(r"\n  runs +30 +20\n  failed +0 +20\n", live.stdout), live.stdout
with open("runs.csv") as file:
    header, *rows = file.readlines()
assert len(rows) == 20

piped = program.run("--saved", "/dev/stdin", input=header + "".join(rows), exit_code=1)
assert piped.stdout.startswith("20 runs from: /dev/stdin\n")

os.mkdir("folder")
refused = program.run("--against", "folder", "touch", "ran", exit_code=2)
assert refused.stdout == "" and "folder" in refused.stderr and not os.path.exists("ran")


def write_million(name, spikes):
    """Writes a million runs, of which that many wait for a processor, never two in a row."""
    slow = set(random.Random(spikes).sample(range(0, 1_000_000, 2), spikes))
    waits = (4000 if index in slow else 0 for index in range(1_000_000))
    write_runs(name, ((1000 + wait, f"800,0,,{wait},0,,50,0,0,0,,1,0") for wait in waits), header)


# With these counts, the square in the verdict's test doesn't fit in 64 bits.
write_million("before.csv", 6000)
write_million("after.csv", 1250)
report = program.run("--against", "before.csv", "--saved", "after.csv").stdout
assert row_of_all(report) == ["6,000", "6.0", "1,250", "1.3", "fewer"], report

# Every run of a million misses this budget, whether or not it's slow.
report = program.run("--budget", "999", "--saved", "after.csv", exit_code=4).stdout
assert """
Budget: 1,000,000 runs took over 0.999 ms
  likely cause                runs    total over
  typical                  998,750    998.750 ms
  waiting for a processor    1,250  5,001.250 ms
""" in report, report

with open("after.csv", "a") as file:
    file.write("junk\n")
refused = program.run("--saved", "after.csv", exit_code=2)
assert refused.stdout == "" and "after.csv: line 1000002:" in refused.stderr, refused
