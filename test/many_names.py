#!/usr/bin/env python3
"""Checks that $PROGRAM's time depends on how many teams are active, and not on how many are named.

It compares processor time between two runs, so a slow or busy machine doesn't matter. Run it with
--thorough, which makes an optimized build. A development build takes several minutes.
"""
import os
import random

from tuner import formula_in, report_of, run_file

ACTIVE, RESULTS_EACH = 4000, 7000


def archive(casts):
    """Returns the rows for a season among each list of players. The last is in 2025."""
    rng, rows = random.Random(1), []
    for year, cast in enumerate(casts, 2026 - len(casts)):
        for _ in range(RESULTS_EACH):
            a, b = rng.sample(cast, 2)
            won = rng.random() < 0.5 + (a % 9 - b % 9) / 20
            rows.append(f"{year}-{rng.randint(7, 12):02}-{rng.randint(10, 28)},P{a},P{b},{+won},{1 - won},yes")
    return rows


def oldest_replaced(seasons, count):
    return [range(n * count, n * count + ACTIVE) for n in range(seasons)]


def anyone_replaced(seasons, count):
    rng, casts = random.Random(2), [list(range(ACTIVE))]
    for n in range(seasons - 1):
        newcomers = range(ACTIVE + n * count, ACTIVE + (n + 1) * count)
        casts.append([*rng.sample(casts[-1], ACTIVE - count), *newcomers])
    return casts


def run(rows):
    """Returns the published formula, and the processor's seconds."""
    before = os.times()
    report = report_of(run_file(["date,home,away,home_score,away_score,neutral", *rows]))
    return formula_in(report), os.times().children_user - before.children_user


def an_archive_of_212_000_players_takes_a_few_times_as_long_as_one_of_4000():
    _, usual = run(archive(oldest_replaced(140, 0)))
    formula, seconds = run(archive(oldest_replaced(140, 1500)))
    assert formula == (40, 0, 0, 0)
    assert seconds < 12 * usual, (seconds, usual)


def names_outside_the_tuning_seasons_cost_next_to_nothing():
    rows = archive(oldest_replaced(30, 0))
    plain_formula, usual = run(rows)
    for date, score in (("2026-08-01", ","), ("1999-08-01", ","), ("2025-08-01", "1,0")):
        formula, seconds = run([f"{date},A{n},B{n},{score}," for n in range(60_000)] + rows)
        assert formula == plain_formula and seconds < 3 * usual, (date, seconds, usual)


def it_doesnt_matter_who_is_replaced():
    _, usual = run(archive(oldest_replaced(60, 0)))
    for count in (1500, ACTIVE):
        _, seconds = run(archive(anyone_replaced(60, count)))
        assert seconds < 12 * usual, (count, seconds, usual)


names_outside_the_tuning_seasons_cost_next_to_nothing()
it_doesnt_matter_who_is_replaced()
an_archive_of_212_000_players_takes_a_few_times_as_long_as_one_of_4000()
