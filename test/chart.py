#!/usr/bin/env python3
"""Tries $PROGRAM's --chart with real pipes, links and devices, which the simulated machine lacks."""
import pathlib
import subprocess
import sys

LEAGUE = pathlib.Path(__file__).resolve().parent.parent / "demo" / "league.py"
ROWS = subprocess.check_output([sys.executable, LEAGUE])
RESULTS = pathlib.Path("results.csv")


def shell(line):
    RESULTS.write_bytes(ROWS)
    return subprocess.run(["sh", "-c", line], capture_output=True)


def expect_refusal(line):
    run = shell(line)
    assert RESULTS.read_bytes() == ROWS, line
    assert (run.returncode, run.stdout) == (2, b"") and b"--chart" in run.stderr, line


def results_that_are_piped_in_are_kept():
    expect_refusal('cat results.csv | "$PROGRAM" /dev/stdin --chart results.csv')


results_that_are_piped_in_are_kept()
