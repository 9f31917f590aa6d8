"""Calls the built program, $PROGRAM, and reads what it prints and saves."""
import csv
import os
import re
import subprocess

PATH = os.environ["PROGRAM"]


def run(*arguments, exit_code=0, **options):
    """Returns the finished process, which has to have that exit code."""
    result = subprocess.run([PATH, *arguments], capture_output=True, text=True, **options)
    assert result.returncode == exit_code, result
    return result


def report(*options, name="runs.csv", exit_code=0):
    """Returns the report of a saved session, without its examples."""
    return run("--examples", "0", *options, "--saved", name, exit_code=exit_code).stdout


def beats_in(text):
    """Returns the period of each beat in a report, and how many runs it has."""
    beats = re.findall(r"^Beat \d+, every (.*?), from .*\n  ([\d,]+) run", text, re.MULTILINE)
    return [(period.replace(",", ""), int(runs.replace(",", ""))) for period, runs in beats]


def runs_in(name):
    """Returns the cells of each run in a CSV file, by column."""
    with open(name) as file:
        return list(csv.DictReader(file))
