#!/usr/bin/env python3
"""Checks the built program, $PROGRAM, against a replay that's written from README.md alone.

The other tests run vector code a lane at a time, so only these try the real instructions.
"""
import csv
import itertools
import os
import pathlib
import random
import re
import subprocess
import sys
import xml.etree.ElementTree

LEAGUE = pathlib.Path(__file__).resolve().parent.parent / "demo" / "league.py"


def make_league(seasons, teams):
    with open("results.csv", "w") as out:
        subprocess.run([sys.executable, LEAGUE, str(seasons), str(teams)], stdout=out, check=True)
    with open("results.csv") as source:
        rows = list(csv.reader(source))[1:]
    return sorted((date, home, away, int(a) - int(b)) for date, home, away, a, b in rows if a)


def run_tuner(options):
    """Returns the published formula and ratings."""
    command = [os.environ["PROGRAM"], "results.csv", *options.split()]
    report = subprocess.run(command, stdout=subprocess.PIPE, encoding="utf-8", check=True).stdout
    formula = tuple(int(re.search(r"\d+", line)[0]) for line in report.splitlines()[1:5])
    tables = report[report.index("RANKINGS") : report.index("NEXT WEEK")]
    rows = re.findall(r"^(?: *\d+  )?(\S+(?: \S+)*)  +(-?\d+)  +\d+", tables, re.MULTILINE)
    return formula, {team: int(rating) for team, rating in rows}


def rounded(amount, divisor):
    return (2 * abs(amount) + divisor) // (2 * divisor) * (1 if amount > 0 else -1)


def replay(matches, formula):
    """Returns the final ratings, and each season's total squared error."""
    speed, advantage, bonus, fade = formula
    ratings = {team: 1500 for match in matches for team in match[1:3]}
    errors = []
    for _, season in itertools.groupby(matches, lambda m: int(m[0][:4]) - (m[0][5:7] < "07")):
        ratings = {team: r - rounded((r - 1500) * fade, 100) for team, r in ratings.items()}
        errors.append(0)
        for _, day in itertools.groupby(season, lambda m: m[0]):
            morning = dict(ratings)
            for _, home, away, margin in day:
                lead = morning[home] + advantage - morning[away]
                actual = 10000 if margin > 0 else 0 if margin < 0 else 5000
                surprise = actual - round(10000 / (1 + 10 ** (-lead / 400)))
                doublings = max(abs(margin).bit_length() - 1, 0)
                gain = rounded(speed * (100 + bonus * doublings) * surprise, 1_000_000)
                ratings[home] += gain
                ratings[away] -= gain
                errors[-1] += surprise**2
    return ratings, errors


def the_best_formula_is_published():
    matches = make_league(10, 12)
    grid = itertools.product(range(5, 46, 10), range(0, 121, 40), range(0, 201, 50), (0, 25, 50))
    best = min(grid, key=lambda formula: sum(replay(matches, formula)[1][:8]))
    options = "--speed 5:45:10 --home-advantage 0:120:40 --margin-bonus 0:200:50 --fade 0:50:25"
    assert run_tuner(options) == (best, replay(matches, best)[0])


def the_best_formula_is_published_when_careers_are_short():
    rng, matches = random.Random(1), []
    for season in range(10):
        for _ in range(300):
            home, away = rng.sample(range(20 * season, 20 * season + 50), 2)
            margin = rng.randrange(3 + home % 4) - rng.randrange(2 + away % 4)
            matches.append((f"{2000 + season}-09-{rng.randint(10, 28)}", f"P{home}", f"P{away}", margin))
    matches.sort()
    with open("results.csv", "w") as out:
        out.write("date,home,away,home_score,away_score\n")
        out.writelines(f"{date},{home},{away},{9 + margin},9\n" for date, home, away, margin in matches)
    grid = itertools.product((20, 40), range(0, 121, 30), (50,), range(0, 51, 5))
    best = min(grid, key=lambda formula: sum(replay(matches, formula)[1][:8]))
    options = "--speed 20:40:20 --home-advantage 0:120:30 --margin-bonus 50"
    assert run_tuner(options) == (best, replay(matches, best)[0])


def decades_of_results_match_a_plain_replay():
    matches = make_league(60, 92)
    formula, ratings = run_tuner("--chart chart.svg")
    assert ratings == replay(matches, formula)[0]
    assert len(xml.etree.ElementTree.parse("chart.svg").findall("{*}circle")) == 4 * 12


def ruling_formulas_out_never_loses_the_best():
    # With one fade, a grid is too narrow to sift, so those runs replay every formula in full.
    matches = make_league(15, 40)
    winners = sorted(run_tuner(f"--fade {fade}")[0] for fade in range(0, 51, 5))
    assert run_tuner("")[0] == min(winners, key=lambda formula: sum(replay(matches, formula)[1][:12]))


def a_file_is_read_as_a_pipe_is():
    # Only the file is skimmed, in pieces on several cores.
    with open("results.csv", "w") as out:
        subprocess.run([sys.executable, "-B", LEAGUE.with_name("divisions.py")], stdout=out, check=True)
    rows = pathlib.Path("results.csv").read_bytes()
    from_pipe = subprocess.check_output([os.environ["PROGRAM"], "/dev/stdin"], input=rows)
    assert subprocess.check_output([os.environ["PROGRAM"], "results.csv"]) == from_pipe


def huge_ratings_dont_wrap():
    # The first count is the most that the lanes take. The second's gap wouldn't fit in 32 bits.
    for wins in (299_999, 700_000):
        with open("results.csv", "w") as out:
            out.write("date,home,away,home_score,away_score\n")
            out.write("2020-01-01,Ayr,Bath,65535,0\n" * wins)
            out.write("2020-01-02,Ayr,Bath,1,0\n2021-01-01,Ayr,Bath,1,0\n")
        _, ratings = run_tuner("--speed 100 --home-advantage 0 --margin-bonus 200 --fade 0")
        assert ratings == {"Ayr": 1500 + 1550 * wins, "Bath": 1500 - 1550 * wins}


the_best_formula_is_published()
the_best_formula_is_published_when_careers_are_short()
decades_of_results_match_a_plain_replay()
ruling_formulas_out_never_loses_the_best()
a_file_is_read_as_a_pipe_is()
huge_ratings_dont_wrap()
