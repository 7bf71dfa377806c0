"""What the scripts share: the demo's rows, running $PROGRAM on a file or a pipe, and reading its report."""
import collections
import os
import pathlib
import re
import subprocess
import sys

PROGRAM = os.environ["PROGRAM"]
PROJECT = pathlib.Path(__file__).resolve().parent.parent

Run = collections.namedtuple("Run", "code report messages")


def demo(script, *arguments):
    """Returns the lines that a script in demo/ prints, with the header first."""
    command = [sys.executable, "-B", PROJECT / "demo" / script, *map(str, arguments)]
    return subprocess.check_output(command, encoding="utf-8").splitlines()


def as_bytes(lines):
    """A line may be bytes already, if it isn't UTF-8. The last gets no line ending."""
    return b"\n".join(line.encode() if isinstance(line, str) else line for line in lines)


def _run(name, options, piped):
    done = subprocess.run([PROGRAM, name, *options], input=piped, capture_output=True)
    return Run(done.returncode, done.stdout.decode(), done.stderr.decode())


def run_file(lines, *options):
    """Saves the lines as results.csv, and runs the program on that."""
    pathlib.Path("results.csv").write_bytes(as_bytes(lines))
    return _run("results.csv", options, b"")


def run_file_and_pipe(lines, *options, piped_lines=None):
    """Checks that a pipe gives the same run as a file, though only a file gets the quick reader."""
    from_file = run_file(lines, *options)
    assert _run("/dev/stdin", options, as_bytes(piped_lines or lines)) == from_file
    return from_file


def report_of(run):
    assert run.code == 0, run.messages
    return run.report


def table(report, title):
    """Returns the cells of each line below the title."""
    section = next((part for part in report.split("\n\n") if part.startswith(title)), "")
    return [re.split("  +", line.strip()) for line in section.splitlines()[1:]]


def formula_in(report):
    """Returns the speed, home advantage, margin bonus and fade."""
    return tuple(int(cells[1].rstrip("%")) for cells in table(report, "FORMULA")[:4])


def teams_in(report):
    """Returns each team's cells by heading, whichever of the three lists it's in."""
    lists = [table(report, title) for title in ("RANKINGS", "PROVISIONAL", "INACTIVE")]
    rows = [dict(zip(lines[0], cells)) for lines in lists for cells in lines[1:]]
    teams = {row["Team"]: row for row in rows}
    assert len(teams) == len(rows)
    return teams
