"""Prints a made-up league of 88 clubs in four divisions, to time the tuner on: divisions.py [SEASONS].

There's a round each week, spread over two or three days, and a few cup ties on neutral ground. Three
clubs go up and down between divisions. The rest of the last season is listed as fixtures.
"""
import datetime
import math
import sys

from league import LAST_SEASON, club_names, goals, rng, rounds

DIVISIONS, CLUBS_EACH, PROMOTED = 4, 22, 3


def play_season(year, divisions, strength):
    """Prints the season's rows, and returns each club's league points."""
    points = dict.fromkeys(strength, 0)

    def play(week, day, home, away, is_cup_tie=False):
        edge = strength[home] - strength[away] + (0 if is_cup_tie else 0.15)
        scored, conceded = goals(1.3 * math.exp(edge)), goals(1.3 * math.exp(-edge))
        date = datetime.date(year, 8, 10) + datetime.timedelta(weeks=week, days=day)
        score = f"{scored},{conceded}" if year < LAST_SEASON or week < 22 else ","
        print(f"{date},{home},{away},{score},{'yes' if is_cup_tie else ''}")
        if not is_cup_tie:
            points[home] += 3 * (scored > conceded) + (scored == conceded)
            points[away] += 3 * (scored < conceded) + (scored == conceded)

    for week, pairings in enumerate(zip(*(rounds(clubs, CLUBS_EACH) for clubs in divisions))):
        days = rng.choice((2, 3))
        for day, home, away in sorted((rng.randrange(days), *pair) for pair in sum(pairings, [])):
            play(week, day, home, away)
        if week % 4 == 3:
            play(week, 4, *rng.sample(list(strength), 2), is_cup_tie=True)
    return points


def main(season_count=60):
    names = club_names()
    divisions = [[next(names) for _ in range(CLUBS_EACH)] for _ in range(DIVISIONS)]
    strength = {club: rng.gauss(-0.25 * n, 0.15) for n, clubs in enumerate(divisions) for club in clubs}
    print("date,home,away,home_score,away_score,neutral")
    for year in range(LAST_SEASON - season_count + 1, LAST_SEASON + 1):
        points = play_season(year, divisions, strength)
        for clubs in divisions:
            clubs.sort(key=points.get, reverse=True)
        for upper, lower in zip(divisions, divisions[1:]):
            upper[-PROMOTED:], lower[:PROMOTED] = lower[:PROMOTED], upper[-PROMOTED:]
        for n, clubs in enumerate(divisions):
            for club in clubs:
                strength[club] += 0.15 * (-0.25 * n - strength[club]) + rng.gauss(0, 0.09)


main(*map(int, sys.argv[1:]))
