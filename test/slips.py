#!/usr/bin/env python3
"""Puts a desk's slips into 110,000 results, and gives them to $PROGRAM as a file and as a pipe."""
import os
import random
import re
import subprocess

from tuner import PROGRAM, demo, run_file_and_pipe, teams_in

OPTIONS = "--speed 20 --home-advantage 50 --margin-bonus 50 --fade 25".split()
HEADER, *ROWS = demo("divisions.py")


def run(rows):
    return run_file_and_pipe([HEADER, *rows, ""], *OPTIONS)


def expect_each_result_counts_once(rows, report):
    played = sum(int(team["Played"]) for team in teams_in(report).values())
    assert played == 2 * sum(1 for row in rows if re.search(r",\d+,\d+,", row))


def empty_rows_change_nothing():
    code, report, messages = run(ROWS)
    assert (code, messages) == (0, "")
    expect_each_result_counts_once(ROWS, report)
    assert run([",,", *ROWS[:50_000], " ,,,,,", *ROWS[50_000:], ",,,,,,,"]) == (0, report, "")


def both_warnings_are_given_in_any_order_of_rows():
    rows = ROWS + ROWS[:2000] + ["2000-01-01,Bath,Ayr,1,0,", "2000-01-01,Ayr,Bath,0,0,"]
    rows.append("1900-01-01,Ayr,Bath,1,0,")
    code, report, messages = run(rows)
    assert code == 0 and messages.splitlines() == [
        "tuner: warning: repeated results: 2001, the latest on 2000-01-01 (Ayr and Bath)",
        "tuner: warning: gaps of over 300 days between results: 1, the latest from 1900-01-01 to 1967-08-10",
    ]
    expect_each_result_counts_once(rows, report)
    random.Random(1).shuffle(rows)
    assert run(rows) == (code, report, messages)

    # Losing the warnings doesn't change the exit code.
    reader, closed_pipe = os.pipe()
    os.close(reader)
    command = [PROGRAM, "results.csv", *OPTIONS]
    assert subprocess.check_output(command, stderr=closed_pipe).decode() == report


def a_slip_far_down_is_refused_with_its_line():
    for slip, word in (
        ('2000-01-01,",Bath,1,0,', "quotation marks"),
        ("2000-01-01,Málaga,Bath,1,0,".encode("cp1252"), "UTF-8"),
    ):
        code, report, messages = run([*ROWS[:100_000], slip, slip, *ROWS[100_000:]])
        assert (code, report) == (1, "") and word in messages and messages.endswith(" line 100002\n")


empty_rows_change_nothing()
both_warnings_are_given_in_any_order_of_rows()
a_slip_far_down_is_refused_with_its_line()
