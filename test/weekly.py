#!/usr/bin/env python3
"""Tries --since, --team and --match on 110,000 results, and checks $PROGRAM's reports as a reader could."""
import decimal
import itertools
import random
import re

from tuner import demo, formula_in, report_of, run_file_and_pipe, table, teams_in

HEADER, *ROWS = demo("divisions.py")
SETTINGS = ("--speed", "--home-advantage", "--margin-bonus", "--fade")


def run(rows, *options):
    """Returns the report, which is the same for a file and for its shuffled rows in a pipe."""
    shuffled = random.Random(1).sample(rows, len(rows))
    return report_of(run_file_and_pipe([HEADER, *rows], *options, piped_lines=[HEADER, *shuffled]))


def signed(number):
    return f"{number:+}" if number else "0"


PLAIN = run(ROWS)
FORMULA = dict(zip(SETTINGS, formula_in(PLAIN)))


def teams_as_of(date):
    options = [f"{name}={value}" for name, value in FORMULA.items()]
    return teams_in(run([row for row in ROWS if row[:10] <= date], *options))


def movement_is_from_the_shorter_files_report_under_the_same_formula():
    for date in ("1968-09-30", "2000-07-15", "2026-10-10", "2100-01-01"):
        then, expected = teams_as_of(date), teams_in(PLAIN)
        for name, now in expected.items():
            before = then.get(name, {"Rating": 1500})
            now["Change"] = signed(int(now["Rating"]) - int(before["Rating"]))
            if "Rank" in now:
                now["Move"] = signed(int(before["Rank"]) - int(now["Rank"])) if "Rank" in before else "new"
        assert teams_in(run(ROWS, "--since", date)) == expected


def an_account_of_sixty_seasons_can_be_checked_by_hand():
    name = ROWS[0].split(",")[1]
    report = run(ROWS, "--team", name.upper())
    assert report.startswith(PLAIN + "\nACCOUNT")
    rating, played = 1500, 0
    for _, *cause, change, total in table(report, "ACCOUNT")[1:-1]:
        rating += int(change)
        assert int(total) == rating
        if cause == ["(fading)"]:
            continue
        played += 1
        _, ground, score, their_rating, expected, stake = cause
        # No team in this file plays twice in a day, so the row above has its morning's rating.
        advantage = {"home": 1, "neutral": 0, "away": -1}[ground] * FORMULA["--home-advantage"]
        lead = rating - int(change) + advantage - int(their_rating)
        assert expected == f"{1 / (1 + 10 ** (-lead / 400)):.4f}"
        ours, theirs = map(int, score.split("-"))
        actual = decimal.Decimal((ours > theirs) + (ours >= theirs)) / 2
        gain = decimal.Decimal(stake) * (actual - decimal.Decimal(expected))
        assert change == signed(int(gain.to_integral_value(decimal.ROUND_HALF_UP)))
    published = teams_in(PLAIN)[name]
    assert (rating, played) == (int(published["Rating"]), int(published["Played"]))


def requested_matches_get_the_odds_that_they_would_as_fixtures():
    results = [row for row in ROWS if row.split(",")[3]]
    names = sorted({row.split(",")[1] for row in results})
    pairs = list(itertools.permutations(names, 2))
    # A season begins between these dates, so only the second has faded ratings.
    matches = [
        (("2027-06-30", "2027-07-01")[n % 2], home, away, "yes" if n % 3 == 0 else "")
        for n, (home, away) in enumerate(random.Random(2).sample(pairs, 5000))
    ]
    listed = run(results + [f"{date},{home},{away},,,{neutral}" for date, home, away, neutral in matches])
    as_fixtures = {tuple(cells[:3]): cells for cells in table(listed, "NEXT WEEK")}
    report = run(ROWS, *(f"--match={','.join(cells).upper()}" for cells in matches))
    assert table(report, "ODDS ON REQUEST")[1:] == [as_fixtures[cells[:3]] for cells in matches]
    assert re.sub(r"ODDS ON REQUEST\n(.+\n)+\n", "", report) == PLAIN


movement_is_from_the_shorter_files_report_under_the_same_formula()
an_account_of_sixty_seasons_can_be_checked_by_hand()
requested_matches_get_the_odds_that_they_would_as_fixtures()
