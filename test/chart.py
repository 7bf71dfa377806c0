#!/usr/bin/env python3
"""Tries $PROGRAM's --chart with real pipes, links and devices, which the simulated machine lacks."""
import pathlib
import subprocess

from tuner import as_bytes, demo

ROWS = as_bytes(demo("league.py"))
RESULTS = pathlib.Path("results.csv")


def shell(line):
    RESULTS.write_bytes(ROWS)
    return subprocess.run(["sh", "-c", line], capture_output=True)


def expect_refusal(line):
    run = shell(line)
    assert RESULTS.read_bytes() == ROWS, line
    assert (run.returncode, run.stdout) == (2, b"") and b"--chart" in run.stderr, line


def results_that_are_piped_in_are_kept():
    expect_refusal('cat results.csv | "$PROGRAM" /dev/stdin --chart results.csv')


def results_are_kept_under_any_name():
    for link in ("ln", "ln -s"):
        expect_refusal(f'{link} -f results.csv a.svg; cat results.csv | "$PROGRAM" /dev/stdin --chart a.svg')


def results_that_arrive_during_the_run_are_kept():
    # The blank lines overfill the pipe, so the program is reading before the file has anything in it.
    source = "{ yes '' | head -n 200000; tee results.csv < new.csv; }"
    expect_refusal(f'mv results.csv new.csv; {source} | "$PROGRAM" /dev/stdin --chart results.csv')


def devices_and_pipes_get_the_chart():
    report = shell('"$PROGRAM" results.csv --chart new.svg').stdout
    chart = pathlib.Path("new.svg").read_bytes()
    assert chart.startswith(b"<svg") and report.startswith(b"FORMULA")
    for ending, output in (
        ("/dev/null", report),
        ("/dev/stdout", chart + report),
        ("fifo > /dev/null & timeout 60 cat fifo; wait $!", chart),
        ("/dev/stdout >> log && cat log", b"earlier\n" + chart + report),
        ("/dev/stderr 2>> log && cat log", report + b"earlier\n" + chart),
    ):
        run = shell(f'rm -f fifo; mkfifo fifo; echo earlier > log; "$PROGRAM" results.csv --chart {ending}')
        assert (run.returncode, run.stdout) == (0, output), ending


devices_and_pipes_get_the_chart()
results_that_are_piped_in_are_kept()
results_are_kept_under_any_name()
results_that_arrive_during_the_run_are_kept()
