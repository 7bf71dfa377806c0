# Sports Desk Rating Tuner

Replays decades of match results under thousands of Elo formulas, one in each SIMD lane. From the
formula that predicted best, it prints team rankings, next week's odds, and an accuracy chart for the
seasons that were kept out of the tuning.

    stet build -o tmp/tuner
    python3 demo/league.py > tmp/results.csv    # 40 made-up seasons
    tmp/tuner tmp/results.csv --chart tmp/accuracy.svg

It chooses among 36,960 formulas by default, which takes under a tenth of a second for 60 seasons.

## The results file
It's a CSV file in UTF-8, with its rows in any order. A row with blank scores is a fixture. `neutral`
is optional, and other columns are ignored.

    date,home,away,home_score,away_score,neutral
    2025-09-06,Ashby Town,Brook Rovers,2,1,
    2026-09-05,Brook Rovers,Ashby Town,0,0,yes
    2026-09-12,Ashby Town,Brook Rovers,,,

## Options
| Option | Default | What it sets |
|-|-|-|
| `--chart FILE` | | Where to save the accuracy chart as an SVG picture |
| `--season-start MONTH` | 7 | The month in which a season begins. Give 1 for a summer sport |
| `--hold-out N` | a fifth | How many of the latest seasons are kept out of the tuning |
| `--min-matches N` | 30 | A team with fewer matches is provisional |
| `--speed RANGE` | 2:60:2 | Update speed, from 1 to 100 points |
| `--home-advantage RANGE` | 0:150:10 | From 0 to 400 points |
| `--margin-bonus RANGE` | 0:150:25 | From 0 to 200% |
| `--fade RANGE` | 0:50:5 | From 0 to 100% |

A range is `FIRST:LAST:STEP`, `FIRST:LAST` or one number. Every combination is tried.

    tmp/tuner tmp/results.csv --hold-out 5 --speed 5:25 --margin-bonus 100:200:10 --fade 30

The exit code is 1 for a mistake in the results, and 2 for a bad option or a file that can't be read
or written.

## The formula, for readers
Every team starts at 1500. Halves are rounded away from zero.

1. The home side's *lead* is its rating, plus the home advantage unless the ground is neutral, minus
   the away side's rating. All of a day's matches use the ratings from the start of that day.
2. Its *expected* result is 1 / (1 + 10^(-lead / 400)), rounded to four places. The *actual* result is
   1 for a win, 0.5 for a draw and 0 for a loss.
3. The *stake* is the update speed, plus the margin bonus's percentage of it for each doubling of the
   winning margin: none for a margin of 1, one for 2 or 3, two for 4 to 7, and so on.
4. The home side gains stake × (actual - expected), rounded to whole points, and the away side loses
   the same.
5. Between seasons, each rating moves the fading percentage of the way back to 1500, by a rounded
   number of points.

The best formula has the least total of (actual - expected)² over the tuning seasons. In the odds, the
chance of a draw is 4 × expected × (1 - expected) × the draw rate for equal sides, which is fitted on
those seasons too. Each side's chance of winning is its expected result less half the chance of a draw.

## Speed
These are for `python3 demo/divisions.py`, which has 60 seasons and 110,000 results, on four cores with
the chart saved. The finer grid is `--speed 1:40 --home-advantage 0:150:5 --margin-bonus 0:200:10`.

| Formulas | With AVX-512 | With AVX2 | Memory |
|-|-|-|-|
| 36,960 | 0.07 s | 0.3 s | 7 MB |
| 286,440 | 0.4 s | 1.7 s | 7.5 MB |

The winner is the one that replaying every formula in full would give. A formula is only dropped when a
lower bound on its error is above another's exact error. src/search.stet does that in three steps.
1. One replay finds a floor for the errors of all the formulas that share a speed and a margin bonus,
   which rules out over half of them. The top of src/floors.stet says why none can beat its floor.
2. The rest are replayed in 16-bit lanes, with exact ratings and slightly low errors. Each drops out
   once its error so far and its floor for the remaining matches are too much (src/screen.stet).
3. The few that are left get their exact errors in 32-bit lanes (src/lanes.stet).

It gains less if teams often play twice in a day. A file with quoted cells, or a pipe, is read by a
general CSV reader, which adds about 0.05 s and 14 MB.

## What's proved
- In the replay that's published, one side gains exactly what the other loses in a match, no other
  team's rating moves, and winning never costs points.
- Each of a day's forecasts in that replay comes from the ratings as they stood before that day.
  Putting the days in order is only tested.
- Fading never moves a rating away from 1500, or past it.
- Every team with too few matches is in the provisional list, no other is, and none of them is ranked.
  Counting the matches and printing the lists are only tested.
- A match's odds add up to 100%, none is negative, and the side that's expected to do better never has
  the smaller chance.

## What's checked on every run
The winning formula is replayed without SIMD, and the published ratings come from that replay. If its
error isn't exactly the one that the search found, the program stops and publishes nothing.

## What's only tested
- Ratings match plain replays of the rules above, in src/replay.tests and test/replay.py.
- Each 32-bit lane has a plain replay's error, and each 16-bit lane has its ratings.
- No floor, and no 16-bit lane's error, is above the real error.
- The search picks the formula that plain replays of them all would.
- The quick reader gives the same history as the general one.
- Held-out results don't change the formula, and later results don't change a forecast.
- Reading the file, choosing next week's fixtures, the draw rate, the accuracy figures and the charts.
