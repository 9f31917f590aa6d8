#!/usr/bin/env python3
"""Checks that the built program, $PROGRAM, keeps its pace up to a million runs, whatever their beat.

It takes about five minutes.
"""
import pathlib
import sys

sys.path.insert(0, str(pathlib.Path(__file__).resolve().parent.parent / "test"))
import long
import turns

turns.share_the_machine()
long.check_growth(1_000_000)
