#!/usr/bin/env python3
"""Plants real slowdowns, and checks that the built program, $PROGRAM, finds each.

Every session is also checked against the rules in NOTES.md, from its report and CSV file alone,
and has to give the same report when it's read back, with a budget or without.
The machine adds slow runs of its own, so a test asks only about the runs that it planted.
"""
import collections
import filecmp
import os
import re
import subprocess
import sys

import program
import turns

COUNTERS = {
    "processor": ["command_wait_us", "launcher_wait_us", "machine_cpu_stall_us"],
    "page_faults": ["minor_faults", "major_faults"],
    "disk": ["disk_read_kib", "disk_written_kib", "machine_disk_stall_us"],
}


def percentile(values, permille):
    return sorted(values)[max(-(-permille * len(values) // 1000), 1) - 1]


def times_in(text):
    return [int(re.sub("[,.]", "", time)) for time in re.findall(r"([\d,.]+) ms", text)]


def check_rules(report, runs, count):
    assert [int(run["run"]) for run in runs] == list(range(1, count + 1))
    times = [int(run["elapsed_us"]) for run in runs]
    shown = times_in(re.search(r"p99.9 +max\n(.*)", report)[1])
    assert shown == [percentile(times, share) for share in (0, 500, 900, 990, 999, 1000)]

    [limit] = times_in(re.search("Slow: .*", report)[0])
    typical = [run for run in runs if run["group"] == "typical"]
    assert typical == [run for run in runs if int(run["elapsed_us"]) <= limit]
    group_sizes = re.findall(r"^  [a-z ]+ ([\d,]+) .*%$", report, re.MULTILINE)
    assert sum(int(size.replace(",", "")) for size in group_sizes) == count - len(typical)

    usual = {}
    for column in sum(COUNTERS.values(), []):
        if readings := [int(run[column]) for run in typical if run[column]]:
            usual[column] = percentile(readings, 990)
    for run in runs:
        if columns := COUNTERS.get(run["group"]):
            assert any(run[c] and c in usual and int(run[c]) > usual[c] for c in columns), run


def check_budget(plain, runs):
    """Holds runs.csv to its own median and p99, and counts the misses from the file."""
    times = [int(run["elapsed_us"]) for run in runs]
    for budget in (percentile(times, 500), percentile(times, 990)):
        options = ["--budget", str(budget), "--csv", "held.csv", "--saved", "runs.csv"]
        held = program.run(*options, exit_code=4 if percentile(times, 990) > budget else 0)
        assert filecmp.cmp("held.csv", "runs.csv", shallow=False)

        part = re.search(r"\nBudget: .*\n(  .*\n)*", held.stdout)[0]
        assert held.stdout.replace(part, "") == plain
        overs = collections.defaultdict(list)
        for run, time in zip(runs, times):
            if time > budget:
                overs[run["group"]].append(time - budget)
        rows = re.findall(r"^  [a-z ]+ ([\d,]+) +(.* ms)$", part, re.MULTILINE)
        shown = [(int(size.replace(",", "")), *times_in(total)) for size, total in rows]
        assert sorted(shown) == sorted((len(each), sum(each)) for each in overs.values()), part


def session(count, *command, options=()):
    report = program.run("-n", str(count), "--csv", "runs.csv", *options, *command).stdout
    print(report)
    runs = program.runs_in("runs.csv")
    check_rules(report, runs, count)

    again = program.run("--saved", "runs.csv").stdout
    assert again == f"{count:,} runs from: runs.csv\n" + report.split("\n", 1)[1], again
    check_budget(again, runs)
    return report, runs


def planted_session(numbers, action, options=()):
    """Runs a script 400 times, which does `action` only in the runs with those numbers."""
    with open("count", "w") as file:
        file.write("1\n")
    cases = "|".join(map(str, numbers))
    script = f"read n < count; echo $((n + 1)) 1<> count; case $n in {cases}) {action};; esac"
    report, runs = session(400, "sh", "-c", script, options=options)
    return report, [runs[number - 1] for number in numbers]


def commonest_group(runs):
    assert all(run["group"] != "typical" for run in runs), runs
    return collections.Counter(run["group"] for run in runs).most_common(1)[0][0]


IRREGULAR = [17, 40, 111, 130, 222, 307, 388]


def test_page_faults(*options):
    touch_pages = "import mmap; m = mmap.mmap(-1, 1 << 27); m[::4096] = bytes(1 << 15)"
    _, planted = planted_session(IRREGULAR, f"{sys.executable} -IS -c '{touch_pages}'", options)
    assert commonest_group(planted) == "page_faults", planted


def test_disk(*options):
    write = "dd if=/dev/zero of=data bs=64k count=512 conv=fsync"
    _, planted = planted_session(IRREGULAR, write, options)
    if all(run["disk_written_kib"] in ("", "0") for run in planted):
        print("This folder isn't on a disk that the kernel counts, so nothing can be blamed.")
        assert commonest_group(planted) != "disk", planted
    else:
        assert commonest_group(planted) == "disk", planted


def test_sleep_is_unexplained(*options):
    report, planted = planted_session(IRREGULAR, "sleep 0.1", options)
    assert ("try --stalls" in report) == ("--stalls" not in options)
    assert commonest_group(planted) == "unexplained", planted


def test_beat_in_runs():
    report, planted = planted_session(range(25, 401, 25), "sleep 0.1")
    assert "every 25 runs" in report
    assert commonest_group(planted) == "beat", planted


def test_neighbor_on_a_timer(period_ms, work_ms, count, *command):
    """A process on the same processor computes for `work_ms` in every `period_ms`."""
    period, work = period_ms / 1000, work_ms / 1000
    hog = f"""
import time
start = time.monotonic()
for tick in range(int(60 / {period})):
    time.sleep(max(start + tick * {period} - time.monotonic(), 0))
    while time.monotonic() < start + tick * {period} + {work}: pass
"""
    processors = os.sched_getaffinity(0)
    os.sched_setaffinity(0, {max(processors)})
    neighbor = subprocess.Popen([sys.executable, "-c", hog])
    try:
        report, runs = session(count, *command)
    finally:
        neighbor.kill()
        neighbor.wait()
        os.sched_setaffinity(0, processors)

    beats = re.findall(r"Beat (\d+), every ([\d.]+) ms", report)
    [number] = [number for number, ms in beats if abs(float(ms) - period_ms) <= 0.02 * period_ms]
    assert commonest_group([run for run in runs if run["beat"] == number]) == "processor"
    return report


if __name__ == "__main__":
    turns.have_it_alone()
    for test in (test_page_faults, test_disk, test_sleep_is_unexplained):
        test()
        test("--stalls")
    test_beat_in_runs()
    test_neighbor_on_a_timer(200, 30, 10_000, "true")
