#!/usr/bin/env python3
"""Runs the examples in README.md on $PROGRAM, and checks that each prints just what's shown."""
import pathlib
import re
import subprocess
import textwrap

from tuner import PROGRAM, PROJECT

pathlib.Path("tmp").mkdir()
pathlib.Path("tmp/tuner").symlink_to(PROGRAM)
pathlib.Path("demo").symlink_to(PROJECT / "demo")

# An example is an indented "$ command", and then the indented or blank lines up to the next one.
page = (PROJECT / "README.md").read_text(encoding="utf-8")
examples = re.findall(r"^    \$ (.*)\n((?:    (?!\$ ).*\n|\n)*)", page, re.MULTILINE)
assert examples
for command, shown in examples:
    printed = subprocess.check_output(command, shell=True, encoding="utf-8")
    assert printed.rstrip("\n") == textwrap.dedent(shown).rstrip("\n"), command
