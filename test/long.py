#!/usr/bin/env python3
"""Checks that the built program, $PROGRAM, is quick to report long sessions that have quick beats.

It goes by the program's time on a processor, since other scripts run beside it.
"""
import os
import random
import re
import resource
import subprocess

HEADER = (
    "run,group,beat,started_us,elapsed_us,cpu_us,exit_code,signal,command_wait_us,launcher_wait_us,"
    "machine_cpu_stall_us,minor_faults,major_faults,disk_read_kib,disk_written_kib,"
    "machine_disk_stall_us\n"
)


def write(count, typical=1000, spread=50, lost=500, period=0, drift=0, skip=0, every=0, noise=0):
    """Writes runs.csv. A run loses time at each tick of a timer or a count of runs, or at random.

    A timer's gaps are off by up to `drift`. `skip` is a share of its ticks, and `noise` of the runs.
    """
    rng, now, tick = random.Random(0), 0, period
    with open("runs.csv", "w") as file:
        file.write(HEADER)
        for index in range(count):
            took = typical + rng.randrange(spread)
            if every and index % every == 0:
                took += lost
            if noise and rng.random() < noise:
                took += lost
            if period and tick < now + took:
                took += 0 if skip and rng.random() < skip else lost
                tick += period + (rng.randint(-drift, drift) if drift else 0)
            file.write(f"{index + 1},,,{now},{took},200,0,,0,0,,50,0,0,0,\n")
            now += took + 100


def report(count, **plan):
    """Returns each beat's period and runs, and the seconds that it took to find them."""
    write(count, **plan)
    before = resource.getrusage(resource.RUSAGE_CHILDREN).ru_utime
    command = [os.environ["PROGRAM"], "--saved", "runs.csv"]
    text = subprocess.run(command, check=True, stdout=subprocess.PIPE, text=True).stdout
    seconds = resource.getrusage(resource.RUSAGE_CHILDREN).ru_utime - before
    print(f"{seconds:.1f} s for {count:,} runs of {plan}")
    return re.findall(r"^Beat \d+, every (.*?), .*\n  ([\d,]+) runs", text, re.MULTILINE), seconds


PLANS = [
    *({"every": every, "spread": spread} for every in (2, 3, 7) for spread in (1, 50)),
    {"every": 5, "spread": 400, "lost": 2000},
    *({"period": period} for period in (4500, 10_000, 50_000)),
    {"period": 5750, "spread": 1},
    {"period": 10_000, "skip": 0.4, "noise": 0.02},
    {"period": 12_000, "drift": 300},
    {"period": 7000, "every": 40},
    *({"noise": noise} for noise in (0.05, 0.2)),
]


def check_growth(count):
    """Eight times the runs take about nine times as long, or up to 64 if the work is quadratic."""
    for plan in PLANS:
        (_, short), (_, long) = report(count // 8, **plan), report(count, **plan)
        assert long < 20 * short + 1, plan


if __name__ == "__main__":
    check_growth(100_000)

    beats, seconds = report(300_000, typical=600, spread=20, lost=300, period=4000)
    assert beats == [("4.0 ms", "57,526")] and seconds < 30, (beats, seconds)

    beats, seconds = report(400_000, every=3)
    assert beats == [("3 runs", "133,334")] and seconds < 30, (beats, seconds)
