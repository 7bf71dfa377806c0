#!/usr/bin/env python3
"""Puts a desk's slips into 110,000 results, and gives them to $PROGRAM as a file and as a pipe."""
import os
import pathlib
import random
import re
import subprocess
import sys

DIVISIONS = pathlib.Path(__file__).resolve().parent.parent / "demo" / "divisions.py"
OPTIONS = "--speed 20 --home-advantage 50 --margin-bonus 50 --fade 25".split()
HEADER, *ROWS = subprocess.check_output([sys.executable, "-B", DIVISIONS]).splitlines()


def run(rows):
    """Returns the exit code, the report and the messages, which are the same for both."""
    contents = b"\n".join([HEADER, *rows, b""])
    pathlib.Path("results.csv").write_bytes(contents)
    runs = [
        subprocess.run([os.environ["PROGRAM"], name, *OPTIONS], input=piped, capture_output=True)
        for name, piped in (("results.csv", b""), ("/dev/stdin", contents))
    ]
    from_file, from_pipe = [(r.returncode, r.stdout.decode(), r.stderr.decode()) for r in runs]
    assert from_file == from_pipe
    return from_file


def expect_each_result_counts_once(rows, report):
    tables = report[report.index("RANKINGS") : report.index("NEXT WEEK")]
    played = re.findall(r"^(?: *\d+  )?\S+(?: \S+)*  +-?\d+  +(\d+)", tables, re.MULTILINE)
    assert sum(map(int, played)) == 2 * sum(1 for row in rows if re.search(rb",\d+,\d+,", row))


def empty_rows_change_nothing():
    code, report, messages = run(ROWS)
    assert (code, messages) == (0, "")
    expect_each_result_counts_once(ROWS, report)
    assert run([b",,", *ROWS[:50_000], b" ,,,,,", *ROWS[50_000:], b",,,,,,,"]) == (0, report, "")


def both_warnings_are_given_in_any_order_of_rows():
    rows = ROWS + ROWS[:2000] + [b"2000-01-01,Bath,Ayr,1,0,", b"2000-01-01,Ayr,Bath,0,0,"]
    rows.append(b"1900-01-01,Ayr,Bath,1,0,")
    code, report, messages = run(rows)
    assert code == 0 and messages.splitlines() == [
        "tuner: warning: repeated results: 2001, the latest on 2000-01-01 (Ayr and Bath)",
        "tuner: warning: gaps of over 300 days between results: 1, the latest from 1900-01-01 to 1967-08-10",
    ]
    expect_each_result_counts_once(rows, report)
    random.Random(1).shuffle(rows)
    assert run(rows) == (code, report, messages)

    # Losing the warnings doesn't change the exit code.
    reader, closed_pipe = os.pipe()
    os.close(reader)
    command = [os.environ["PROGRAM"], "results.csv", *OPTIONS]
    assert subprocess.check_output(command, stderr=closed_pipe).decode() == report


def a_slip_far_down_is_refused_with_its_line():
    for slip, word in (
        (b'2000-01-01,",Bath,1,0,', "quotation marks"),
        ("2000-01-01,Málaga,Bath,1,0,".encode("cp1252"), "UTF-8"),
    ):
        code, report, messages = run([*ROWS[:100_000], slip, slip, *ROWS[100_000:]])
        assert (code, report) == (1, "") and word in messages and messages.endswith(" line 100002\n")


empty_rows_change_nothing()
both_warnings_are_given_in_any_order_of_rows()
a_slip_far_down_is_refused_with_its_line()
