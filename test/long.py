#!/usr/bin/env python3
"""Checks that the built program, $PROGRAM, is quick to report long sessions that have quick beats.

It goes by the program's time on a processor, since other scripts run beside it.
"""
import os
import random
import re
import resource
import subprocess

HEADER = (
    "run,group,beat,started_us,elapsed_us,cpu_us,exit_code,signal,command_wait_us,launcher_wait_us,"
    "machine_cpu_stall_us,minor_faults,major_faults,disk_read_kib,disk_written_kib,"
    "machine_disk_stall_us\n"
)


def write(count, typical=1000, spread=50, lost=500, period=0, every=0):
    """Writes runs.csv. A run loses time at each tick of a timer, or of a count of runs."""
    rng, now, tick = random.Random(0), 0, period
    with open("runs.csv", "w") as file:
        file.write(HEADER)
        for index in range(count):
            took = typical + rng.randrange(spread)
            if every and index % every == 0:
                took += lost
            if period and tick < now + took:
                took += lost
                tick += period
            file.write(f"{index + 1},,,{now},{took},200,0,,0,0,,50,0,0,0,\n")
            now += took + 100


def report(count, **plan):
    """Returns each beat's period and runs, and the seconds that it took to find them."""
    write(count, **plan)
    before = resource.getrusage(resource.RUSAGE_CHILDREN).ru_utime
    command = [os.environ["PROGRAM"], "--saved", "runs.csv"]
    text = subprocess.run(command, check=True, stdout=subprocess.PIPE, text=True).stdout
    seconds = resource.getrusage(resource.RUSAGE_CHILDREN).ru_utime - before
    print(f"{seconds:.1f} s for {count:,} runs of {plan}")
    return re.findall(r"^Beat \d+, every (.*?), .*\n  ([\d,]+) runs", text, re.MULTILINE), seconds


if __name__ == "__main__":
    beats, seconds = report(300_000, typical=600, spread=20, lost=300, period=4000)
    assert beats == [("4.0 ms", "57,526")] and seconds < 30, (beats, seconds)

    beats, seconds = report(400_000, every=3)
    assert beats == [("3 runs", "133,334")] and seconds < 30, (beats, seconds)
