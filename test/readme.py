#!/usr/bin/env python3
"""Checks that the built program, $PROGRAM, prints just what the examples in README.md show."""
import os
import pathlib
import re
import subprocess

import program

project = pathlib.Path(__file__).resolve().parent.parent
os.symlink(program.PATH, "slowruns")
os.symlink(project / "samples", "samples")

readme = (project / "README.md").read_text()
examples = re.findall(r"^```console\n\$ (.*)\n((?s:.*?))^```", readme, re.MULTILINE)
assert examples
for command, shown in examples:
    printed = subprocess.check_output(command, shell=True, text=True)
    assert printed == shown, f"{command} printed:\n{printed}"
