"""Prints a made-up football history, to try the tuner on: league.py [SEASONS [TEAMS]].

Teams have hidden strengths that drift, and now and then a newcomer replaces the weakest. The last
season is only partly played, and its other matches are listed as fixtures.
"""
import datetime
import itertools
import math
import random
import sys

TOWNS = "Ashby Brook Carrow Dunmore Elmley Fenwick Garth Holt Irwell Jarrow Kelby Lorne".split()
CLUBS = "Town Rovers United Athletic City Albion Wanderers".split()
LAST_SEASON = 2026

rng = random.Random(1)


def club_names():
    for n in itertools.count():
        name = f"{TOWNS[n % len(TOWNS)]} {CLUBS[n % len(CLUBS)]}"
        repeat = n // (len(TOWNS) * len(CLUBS))
        yield f"{name} {repeat + 1}" if repeat else name


def goals(mean):
    count, elapsed = 0, rng.expovariate(mean)
    while elapsed < 1:
        count, elapsed = count + 1, elapsed + rng.expovariate(mean)
    return count


def rounds(teams, max_opponents=19):
    """Every team plays every other, or max_opponents of them, at home and away."""
    order = rng.sample(teams, len(teams))
    first_half = []
    for n in range(min(len(order) - 1, max_opponents)):
        pairs = [(order[i], order[-1 - i]) for i in range(len(order) // 2)]
        first_half.append(pairs if n % 2 else [(b, a) for a, b in pairs])
        order.insert(1, order.pop())
    return first_half + [[(b, a) for a, b in pairs] for pairs in first_half]


def main(season_count=40, team_count=12):
    names = club_names()
    strength = {next(names): rng.gauss(0, 0.25) for _ in range(team_count)}
    print("date,home,away,home_score,away_score")
    for year in range(LAST_SEASON - season_count + 1, LAST_SEASON + 1):
        if year % 20 == LAST_SEASON % 20:
            del strength[min(strength, key=strength.get)]
            strength[next(names)] = rng.gauss(0, 0.25)
        strength = {team: 0.85 * old + rng.gauss(0, 0.13) for team, old in strength.items()}
        schedule = rounds(list(strength))
        for week, pairs in enumerate(schedule):
            for n, (home, away) in enumerate(pairs):
                date = datetime.date(year, 9, 5) + datetime.timedelta(weeks=week, days=n % 2)
                edge = strength[home] - strength[away] + 0.15
                score = f"{goals(1.3 * math.exp(edge))},{goals(1.3 * math.exp(-edge))}"
                is_played = year < LAST_SEASON or week < 0.8 * len(schedule)
                print(f"{date},{home},{away},{score if is_played else ','}")


if __name__ == "__main__":
    main(*map(int, sys.argv[1:]))
