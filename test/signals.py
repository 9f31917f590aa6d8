#!/usr/bin/env python3
"""Signals the built program, $PROGRAM, at awkward moments, and checks that no run is lost."""
import fcntl
import os
import pathlib
import signal
import subprocess
import time

import program

for number in (signal.SIGINT, signal.SIGTERM, signal.SIGHUP):
    ran, saved = pathlib.Path(f"ran-{number}"), pathlib.Path(f"runs-{number}.csv")
    ran.touch()

    # A full pipe holds the program at its report, as a long analysis would just before that.
    reader, writer = os.pipe()
    os.write(writer, bytes(fcntl.fcntl(writer, fcntl.F_GETPIPE_SZ)))
    session = subprocess.Popen(
        [program.PATH, "-n", "3", "--csv", saved, "sh", "-c", f"echo >> {ran}"],
        stdout=writer,
        preexec_fn=lambda: signal.signal(number, signal.SIG_DFL),
    )
    os.close(writer)

    children = pathlib.Path(f"/proc/{session.pid}/task/{session.pid}/children")
    while ran.stat().st_size < 3 or (children.exists() and children.read_text()):
        assert session.poll() is None
        time.sleep(0.05)
    time.sleep(0.5)
    session.send_signal(number)
    time.sleep(0.1)

    with open(reader, "rb") as pipe:
        report = pipe.read().lstrip(b"\0")
    assert report.startswith(b"3 runs of: sh"), report
    assert session.wait() == -number
    assert len(saved.read_text().splitlines()) == 4

# The report's reader has it, and the file is being written, synced or put in place.
for delay in (0, 0.0003, 0.001, 0.003, 0.01):
    saved = pathlib.Path(f"runs-after-{delay}.csv")
    session = subprocess.Popen(
        [program.PATH, "-n", "500", "--csv", saved, "true"], stdout=subprocess.PIPE
    )
    session.stdout.read(1)
    time.sleep(delay)
    session.terminate()
    assert session.wait() in (-signal.SIGTERM, 0)  # It may have finished first.
    assert len(saved.read_text().splitlines()) == 501

# What sends the signal can also take away the program's output, as a closed terminal does.
for name, (reader, writer) in {"pipe": os.pipe(), "terminal": os.openpty()}.items():
    ran, saved = pathlib.Path(f"ran-{name}"), pathlib.Path(f"runs-{name}.csv")
    script = f"[ -e {ran} ] && echo > {ran} && exec sleep 60; touch {ran}"
    session = subprocess.Popen(
        [program.PATH, "--csv", saved, "sh", "-c", script], stdout=writer, stderr=writer
    )
    os.close(writer)
    while not (ran.exists() and ran.read_text()):
        assert session.poll() is None
        time.sleep(0.05)
    os.close(reader)
    session.terminate()
    assert session.wait() == -signal.SIGTERM
    assert len(saved.read_text().splitlines()) == 2

assert not [name for name in os.listdir() if name.startswith(".runs")]
