#!/usr/bin/env python3
"""Checks the built program, $PROGRAM, against a replay that's written from README.md alone.

The other tests run vector code a lane at a time, so only these try the real instructions.
"""
import csv
import itertools
import random
import xml.etree.ElementTree

from tuner import demo, formula_in, report_of, run_file, run_file_and_pipe, teams_in

HEADER = "date,home,away,home_score,away_score"


def make_league(seasons, teams):
    """Returns the file's lines, and its results in order of date."""
    lines = demo("league.py", seasons, teams)
    rows = csv.reader(lines[1:])
    return lines, sorted((date, home, away, int(a) - int(b)) for date, home, away, a, b in rows if a)


def published(lines, options):
    """Returns the published formula and ratings."""
    report = report_of(run_file(lines, *options.split()))
    return formula_in(report), {team: int(row["Rating"]) for team, row in teams_in(report).items()}


def rounded(amount, divisor):
    return (2 * abs(amount) + divisor) // (2 * divisor) * (1 if amount > 0 else -1)


def replay(matches, formula):
    """Returns the final ratings, and each season's total squared error."""
    speed, advantage, bonus, fade = formula
    ratings = {team: 1500 for match in matches for team in match[1:3]}
    errors = []
    for _, season in itertools.groupby(matches, lambda m: int(m[0][:4]) - (m[0][5:7] < "07")):
        ratings = {team: r - rounded((r - 1500) * fade, 100) for team, r in ratings.items()}
        errors.append(0)
        for _, day in itertools.groupby(season, lambda m: m[0]):
            morning = dict(ratings)
            for _, home, away, margin in day:
                lead = morning[home] + advantage - morning[away]
                actual = 10000 if margin > 0 else 0 if margin < 0 else 5000
                surprise = actual - round(10000 / (1 + 10 ** (-lead / 400)))
                doublings = max(abs(margin).bit_length() - 1, 0)
                gain = rounded(speed * (100 + bonus * doublings) * surprise, 1_000_000)
                ratings[home] += gain
                ratings[away] -= gain
                errors[-1] += surprise**2
    return ratings, errors


def the_best_formula_is_published():
    lines, matches = make_league(10, 12)
    grid = itertools.product(range(5, 46, 10), range(0, 121, 40), range(0, 201, 50), (0, 25, 50))
    best = min(grid, key=lambda formula: sum(replay(matches, formula)[1][:8]))
    options = "--speed 5:45:10 --home-advantage 0:120:40 --margin-bonus 0:200:50 --fade 0:50:25"
    assert published(lines, options) == (best, replay(matches, best)[0])


def the_best_formula_is_published_when_careers_are_short():
    rng, matches = random.Random(1), []
    for season in range(10):
        for _ in range(300):
            home, away = rng.sample(range(20 * season, 20 * season + 50), 2)
            margin = rng.randrange(3 + home % 4) - rng.randrange(2 + away % 4)
            matches.append((f"{2000 + season}-09-{rng.randint(10, 28)}", f"P{home}", f"P{away}", margin))
    matches.sort()
    lines = [HEADER, *(f"{date},{home},{away},{9 + margin},9" for date, home, away, margin in matches)]
    grid = itertools.product((20, 40), range(0, 121, 30), (50,), range(0, 51, 5))
    best = min(grid, key=lambda formula: sum(replay(matches, formula)[1][:8]))
    options = "--speed 20:40:20 --home-advantage 0:120:30 --margin-bonus 50"
    assert published(lines, options) == (best, replay(matches, best)[0])


def decades_of_results_match_a_plain_replay():
    lines, matches = make_league(60, 92)
    formula, ratings = published(lines, "--chart chart.svg")
    assert ratings == replay(matches, formula)[0]
    assert len(xml.etree.ElementTree.parse("chart.svg").findall("{*}circle")) == 4 * 12


def ruling_formulas_out_never_loses_the_best():
    # With one fade, a grid is too narrow to sift, so those runs replay every formula in full.
    lines, matches = make_league(15, 40)
    winners = sorted(published(lines, f"--fade {fade}")[0] for fade in range(0, 51, 5))
    assert published(lines, "")[0] == min(winners, key=lambda formula: sum(replay(matches, formula)[1][:12]))


def a_file_is_read_as_a_pipe_is():
    # Only the file is skimmed, in pieces on several cores.
    assert run_file_and_pipe(demo("divisions.py")).code == 0


def huge_ratings_dont_wrap():
    # The first count is the most that the lanes take. The second's gap wouldn't fit in 32 bits.
    for wins in (299_999, 700_000):
        routs = ["2020-01-01,Ayr,Bath,65535,0"] * wins
        lines = [HEADER, *routs, "2020-01-02,Ayr,Bath,1,0", "2021-01-01,Ayr,Bath,1,0"]
        _, ratings = published(lines, "--speed 100 --home-advantage 0 --margin-bonus 200 --fade 0")
        assert ratings == {"Ayr": 1500 + 1550 * wins, "Bath": 1500 - 1550 * wins}


the_best_formula_is_published()
the_best_formula_is_published_when_careers_are_short()
decades_of_results_match_a_plain_replay()
ruling_formulas_out_never_loses_the_best()
a_file_is_read_as_a_pipe_is()
huge_ratings_dont_wrap()
