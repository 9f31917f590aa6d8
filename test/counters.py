#!/usr/bin/env python3
"""Checks the counters that the built program, $PROGRAM, records against a command's own account.

The fake /proc in src/measure.tests shares our beliefs about the kernel's files. Here the command
asks the real kernel about itself, by getrusage where it can, just before it ends.
"""
import json
import os
import sys

import program

# It sleeps as well as computes, so that its time on a processor, in line and asleep all differ.
COMMAND = """
import json, mmap, os, resource, time
with open("data", "w+b") as file:
    file.write(bytes(12 << 20))
    file.flush()
    os.fsync(file.fileno())
    os.posix_fadvise(file.fileno(), 0, 0, os.POSIX_FADV_DONTNEED)
    pages = mmap.mmap(file.fileno(), 8 << 20)
    pages.madvise(mmap.MADV_RANDOM)
    pages[::1 << 15]
    os.pread(file.fileno(), 4 << 20, 8 << 20)
while time.process_time() < 0.3: pass
time.sleep(0.1)
with open("accounts", "a") as file, open("/proc/self/schedstat") as schedstat:
    usage = resource.getrusage(resource.RUSAGE_SELF)
    print(json.dumps({
        "cpu_us": int(time.process_time() * 1e6),
        "command_wait_us": int(schedstat.read().split()[1]) // 1000,
        "minor_faults": usage.ru_minflt,
        "major_faults": usage.ru_majflt,
        "disk_read_kib": usage.ru_inblock // 2,
        "disk_written_kib": usage.ru_oublock // 2,
    }), file=file)
os._exit(0)
"""

# The most that the command can add to a count between giving its account and ending.
SLACK = {"minor_faults": 200, "major_faults": 50, "disk_read_kib": 1024, "disk_written_kib": 1024}

program.run("-n", "3", "--csv", "runs.csv", sys.executable, "-ISc", COMMAND)
with open("accounts") as accounts:
    pairs = list(zip(program.runs_in("runs.csv"), map(json.loads, accounts), strict=True))

assert len(pairs) == 3
for run, own in pairs:
    print(run, own)
    for column, slack in SLACK.items():
        if column.startswith("disk") and not os.path.exists("/proc/self/io"):
            assert run[column] == "", column
        else:
            assert own[column] <= int(run[column]) <= own[column] + slack, column

    # A single thread can't be on a processor and in line for one at the same time.
    elapsed = int(run["elapsed_us"])
    assert own["cpu_us"] <= int(run["cpu_us"]) <= elapsed - own["command_wait_us"]
    assert own["command_wait_us"] <= int(run["command_wait_us"]) <= elapsed - own["cpu_us"]
