# Sports Desk Rating Tuner

Replays decades of match results under thousands of Elo formulas, one in each SIMD lane. From the
formula that predicted best, it prints team rankings, next week's odds, and an accuracy chart for the
seasons that were kept out of the tuning.

    stet build -o tmp/tuner
    python3 demo/league.py > tmp/results.csv    # 40 made-up seasons
    tmp/tuner tmp/results.csv --chart tmp/accuracy.svg

It chooses among 36,960 formulas by default, which takes under a tenth of a second for 60 seasons.

## The weekly routine
1. Fill in the week's scores in the results file, and add next week's fixtures.
2. Run it with `--since` and the date in last week's RANKINGS heading, and look into any warning.
3. If a reader asks why a club has its rating, add `--team`. Leave out `--since` for its whole history.
4. If a cup draw is made, or a reader asks how two clubs would fare, add `--match`.

```
tmp/tuner tmp/results.csv --since 2026-12-27 --chart tmp/accuracy.svg
tmp/tuner tmp/results.csv --since 2026-12-27 --team "Ashby Town"
tmp/tuner tmp/results.csv --match "2027-02-06,Ashby Town,Brook Rovers"
```

Don't subtract last week's report by hand, since a new season may have retuned the formula.

### What has moved
`--since DATE` compares now with *then*, which is after every result dated on or before DATE, replayed
under the formula that this report publishes. A fading counts as being on the date of its season's first
result. DATE may be before the first result or after the latest.

    RANKINGS after the matches of 2024-09-15, with changes since 2024-09-07
    Rank  Move  Team     Rating  Change  Played
       1   new  Dunmore    1509      +1       2
       2     0  Brook      1505     +11       6
       2    +1  Carrow     1505     +12       7

- *Change* is the rating now less the rating then, which was 1500 for a team that hadn't played. The
  provisional and inactive lists have it too.
- *Move* is the places climbed, from the rankings as they'd be if the results had ended on DATE. A team
  that was provisional or inactive then is `new`.

### A team's account
`--team NAME` ends the report with that team's account. NAME is matched as names in the results are.

    ACCOUNT of Holt, from 1527 to 1518
    Date        Opponent  Ground  Score  Their rating  Expected  Stake  Change  Rating
    2023-09-09  (fading)                                                    -7    1520
    2023-09-09  Brook     away      1-1          1436    0.5488  40.00      -2    1518

- Each of its results has a row, with its own score first and its own expected result. *Their rating* is
  from the start of that day. A reader can check each Change as Stake × (actual - Expected), rounded.
- Each fading after its first result has a row, even if it's 0 or the team sat that season out.
- One day's matches are in order of opponent, ground and score, and *Rating* is the running total.
- If it shows a match from the tuning seasons, a last line says so, since the formula was chosen with
  that result in hand.

### Odds on request
`--match "DATE,HOME,AWAY"` gives odds for a match that needn't be in the results file. It's read as a row
of that file is, so quote a name that has a comma, as in `--match '2025-01-11,"Lynn, King",Holt'`. A fourth
cell is read as `neutral` is. Each `--match` gets a row after next week's odds, in the order given, so
`--match "2025-01-11,Carrow,Ashby" --match "2024-11-02,Brook,Garth,yes"` adds:

    ODDS ON REQUEST
    Date        Home    Away                 Home win  Draw  Away win
    2025-01-11  Carrow  Ashby                     59%   24%       17%
    2024-11-02  Brook   Garth (provisional)       38%   29%       33%  neutral ground

- The odds are worked out as next week's are. The ratings fade once if DATE is in any later season than
  the latest result.
- Names are matched as for `--team`. A team may be inactive, or known only from a fixture.
- With no fourth cell, the ground is neutral if a fixture on DATE between those two teams is, in either
  order, even beyond next week. If another such fixture isn't neutral, the request is refused. A fourth
  cell, even an empty one, decides the ground whatever the fixtures say.
- DATE has to be after the latest result, since a prediction never uses its own match or a later one.
- If one of the matches can't have odds, the message says which and why, and there's no report or chart.

## The results file
It's a CSV file in UTF-8, with its rows in any order. A row with blank scores is a fixture. `neutral`
is optional, and other columns are ignored. A row is one line: a cell may be quoted, but a line break in
any cell stops the run. So does a name with no letter or digit of any script, such as a ditto mark (").
Below the header, a row whose cells are all empty or only spaces is skipped.

In a heading, capitals, invisible characters and any kind of space around it are ignored, and so are the
byte order marks that begin the file. Two headings for one of the columns below stop the run. A misspelled
heading is just another column.

    date,home,away,home_score,away_score,neutral
    2025-09-06,Ashby Town,Brook Rovers,2,1,
    2026-09-05,Brook Rovers,Ashby Town,0,0,yes
    2026-09-12,Ashby Town,Brook Rovers,,,

### Warnings
Some slips could also be true, so the rows still count. Warnings go to standard error after the report,
and change neither the report, the chart nor the exit code. Fixtures never cause one.

    tuner: warning: repeated results: 2, the latest on 2024-05-04 (Ashby and Brook)
    tuner: warning: gaps of over 300 days between results: 1, the latest from 2024-09-07 to 2204-09-14

- A *repeat* is a result beyond the first between the same two teams on one date, whichever is at home
  and whatever the score. It may be a doubleheader, or rows that were pasted in twice.
- A *gap* is more than 300 days from one result to the next in order of date. It may be a pause in the
  league, or a mistyped year, which can fade every rating and remove all odds.

Names that differ in case, in the number of spaces between words or in a curly apostrophe are one team.
Names that differ in an accent are two.

## Options
| Option | Default | What it sets |
|-|-|-|
| `--chart FILE` | | Where to save the accuracy chart as an SVG picture |
| `--since DATE` | | The date to show movement from, and to begin an account after |
| `--team NAME` | | The team whose account ends the report |
| `--match DATE,HOME,AWAY` | | A match to give odds for. It may be given several times |
| `--season-start MONTH` | 7 | The month in which a season begins. Give 1 for a summer sport |
| `--hold-out N` | a fifth | How many of the latest seasons are kept out of the tuning |
| `--min-matches N` | 30 | A team with fewer matches is provisional |
| `--speed RANGE` | 2:60:2 | Update speed, from 1 to 100 points |
| `--home-advantage RANGE` | 0:150:10 | From 0 to 400 points |
| `--margin-bonus RANGE` | 0:150:25 | From 0 to 200% |
| `--fade RANGE` | 0:50:5 | From 0 to 100% |

A range is `FIRST:LAST:STEP`, `FIRST:LAST` or one number. Every combination is tried.

    tmp/tuner tmp/results.csv --hold-out 5 --speed 5:25 --margin-bonus 100:200:10 --fade 30

`--chart` only replaces an ordinary file if it's empty or begins with `<svg`, as these charts do, and never
the one that's being read. Otherwise there's no report, and the file is left as it was.

The exit code is 1 for a mistake in the results, which includes a byte that isn't UTF-8. It's 2 for a bad
option, a `--team` that's in no result or fixture, a `--match` that can't have odds, a `--chart` that's
refused, or a file that can't be read or written.

## Known limits
The program gives no warning of these.
- **One result in a new season fades every rating.** That may be a final that was put off to 1 July, or a
  date with its day and month swapped.
- **A wrong date counts** if it leaves no gap of over 300 days, and so does a repeat under another date.
- **A club with two names is two teams.** It may have been renamed, or written once with a hyphen, or in
  Greek capitals without their accents.
- **A file that's cut off in its last score is read,** so a 2-10 that lost its 0 counts as 2-1.
- **The draw rate is capped at 50%,** and a rate at that cap is printed with no remark.
- **"Try wider" can appear where only another step would help.** `--margin-bonus 0:200:30` stops at 180,
  though its range can't be any wider.
- **A second `--team` replaces the first,** so only one account is printed.
- **Sending the report to the chart's file loses the report,** as in `--chart out > out`.

## The formula, for readers
Every team starts at 1500. Halves are rounded away from zero.

1. The home side's *lead* is its rating, plus the home advantage unless the ground is neutral, minus
   the away side's rating. All of a day's matches use the ratings from the start of that day.
2. Its *expected* result is 1 / (1 + 10^(-lead / 400)), rounded to four places. The *actual* result is
   1 for a win, 0.5 for a draw and 0 for a loss.
3. The *stake* is the update speed, plus the margin bonus's percentage of it for each doubling of the
   winning margin: none for a margin of 1, one for 2 or 3, two for 4 to 7, and so on.
4. The home side gains stake × (actual - expected), rounded to whole points, and the away side loses
   the same.
5. Between seasons, each rating moves the fading percentage of the way back to 1500, by a rounded
   number of points.

The best formula has the least total of (actual - expected)² over the tuning seasons. In the odds, the
chance of a draw is 4 × expected × (1 - expected) × the draw rate for equal sides, which is fitted on
those seasons too. Each side's chance of winning is its expected result less half the chance of a draw.

## Speed
These are for `python3 demo/divisions.py`, which has 60 seasons and 110,000 results, on four cores with
the chart saved. The finer grid is `--speed 1:40 --home-advantage 0:150:5 --margin-bonus 0:200:10`.

| Formulas | With AVX-512 | With AVX2 | Memory |
|-|-|-|-|
| 36,960 | 0.07 s | 0.3 s | 8.5 MB |
| 286,440 | 0.4 s | 1.7 s | 9 MB |

The winner is the one that replaying every formula in full would give. A formula is only dropped when a
lower bound on its error is above another's exact error. src/search.stet does that in three steps.
1. One replay finds a floor for the errors of all the formulas that share a speed and a margin bonus,
   which rules out over half of them. The top of src/floors.stet says why none can beat its floor.
2. The rest are replayed in 16-bit lanes, with exact ratings and slightly low errors. Each drops out
   once its error so far and its floor for the remaining matches are too much (src/screen.stet).
3. The few that are left get their exact errors in 32-bit lanes (src/lanes.stet).

It gains less if teams often play twice in a day. A file with quoted cells or rows of empty cells,
or a pipe, is read by a general CSV reader, which adds about 0.05 s and 18 MB. So is any file with
`--team`, since the quick reader keeps no scores.

### What many names cost
Every rating fades before every season, under every formula. So the search only keeps a rating for a team
from its first tuning season to its last, including any that it sat out, and then reuses its place
(src/careers.stet). Its time grows with the number of tuning seasons times the most careers that overlap.
Retired players, and names that are only in fixtures or held-out seasons, add nothing to that. They still
have to be read, faded under the winning formula and listed, which takes a few seconds for a million names.

These have 7,000 results in each of 140 seasons, with the default options, on four cores with AVX-512.

| Players | Names | Time | Memory |
|-|-|-|-|
| 4,000, with nobody replaced | 4,000 | 1.5 s | 70 MB |
| 4,000, with 1,500 replaced each season | 212,000 | 3 s | 115 MB |
| Any of them may play in any season | 212,000 | 2 min | 310 MB |

The last is slow because nearly all its careers overlap. So is a history with one hugely crowded season.
Narrower ranges cut the time.

## What's proved
src/rules.stet has the formula above in a form that proofs can use, and is the file to review.
`stet prove` shows these for any results and any ranges, and takes about 90 seconds the first time.

**The formula**
- The published formula is one of those that were asked for, and none of them has less error. A tie goes
  to the lowest speed, then home advantage, margin bonus and fade.
- None of the shortcuts under "Speed" can change the winner. Nor can reusing a retired team's place.
- Only the tuning seasons count toward that error, so the held-out results have no say in it.

**Ratings and forecasts**
- The ratings that are ranked, and the forecast for every match, are the ones that the rules give.
- In a match, one side gains exactly what the other loses, no other team's rating moves, and winning
  never costs points. Fading never moves a rating away from 1500, or past it.
- Under one formula, a forecast only depends on who is playing, where, and the results of earlier days.
- Once it's been read, a result is kept just once, and is replayed in order of date. A fixture is kept
  with its date, its sides and its ground.

**Rankings and odds**
- Each team is in just one of the three lists, once, with its own rating. A team is provisional exactly
  when it has too few matches. Of the rest, just those with a result in the last two seasons are ranked.
- A team's count of matches has each of its results, and no fixture.
- Each list has the highest rating first, and a rank is one more than the number of ranked teams with
  a higher rating.
- A match only gets odds, next week or on request, if it comes after every result. Its ratings fade once
  if it's in a later season than the latest result.
- Next week's odds are for the fixtures in the seven days from the first after the latest result's date.
- Once they've been read, the `--match` options are refused exactly when one has a name that isn't found,
  a date on or before the latest result's, or no fourth cell and fixtures that disagree about the ground.
  Otherwise each gets odds, in the order given, for its own date and sides, on the ground that its fourth
  cell or else its fixtures give. Reading them and finding the names are only tested.
- A match has the same odds next week and on request, if its date, home side and away side are the same,
  unless a fourth cell gives it another ground.
- A match's odds add up to 100%, none is negative, and the side that's expected to do better never has
  the smaller chance. Given the draw rate, they're the formula's odds, to within a percentage point.

**Movement and accounts**
- The ratings and ranks on the `--since` DATE are the ones that the published formula gives for just the
  results on or before it. Later results may still have helped to choose that formula.
- An account opens on the team's rating on DATE, or on 1500 without `--since`. That plus its changes is
  its rating now.
- Each match in an account is a result of that team's from after DATE, with its date and opponent, and
  the rules' expected result, stake and change. The rules give the opponent the opposite change.

**Warnings**
- The repeats that are found are exactly each pair of teams' results beyond the first on a date.
- The gaps that are found are exactly those of over 300 days from one result to the next.
- No warning comes before the report. That each one is printed, and that the report is complete, are only
  tested.

**Files**
- The program changes no file but by saving the chart, and only saves that once its file has passed a
  check. Which files pass is only tested. One that's filled between the check and the save isn't noticed.

### Where the proofs stop
- They begin once a row has been read, and don't cover the text that's printed.
- They take the reader's word for which names are one team, so a club with two names is two teams.
- They're about runs that finish, so they don't rule out a crash or say anything about speed.
- The rules and the code share one table of Elo's curve, and one way to tell which season a date is in.
  It's proved that the curve never falls, and that seasons keep dates in order. The curve's values, and
  the day on which a season begins, are only tested.
- They assume that Stet's loops on several cores give what a plain loop would.

## What's checked on every run
- Three parts of the search aren't proved, and proved code checks what they give: the 16-bit tables of
  gains, the choice of guides for the floors, and the sharing of work among cores. If a check fails,
  slower code takes over, and the winner is the same.
- The winning formula is replayed without SIMD, and the published ratings come from that replay. If its
  error isn't exactly the one that the search found, the program stops and publishes nothing.

## What's only tested
- src/rules.stet says what this page does. The program is compared with two replays that were written
  from this page, in src/replay.tests and test/replay.py.
- Reading the file, its headings and the options, and telling which names are valid and which are one team.
  Each line that gives a result is read once, with the right date, sides and score, or the run stops. The
  quick reader gives the same history as the general one, and the order of the rows doesn't change the formula.
- The warnings' words, numbers and order, and which repeat is named. They're compared with a plain
  version of their rules, on shuffled rows.
- The subtractions that give Change and Move, and that `--since`, `--team` and `--match` change nothing
  else.
- A `--match` is read as a row of the results is, and its names are matched as for `--team`.
- An account has just one row for each result and each fading, in order. Its grounds, scores, opponents'
  ratings, running total and line about the tuning are right.
- The date of the latest result is a result's own. It's only proved that no result comes after it.
- Teams with equal ratings are in order of name.
- src/main.stet hands each step's results to the next, and the report prints them.
- The draw rate, the accuracy figures and the charts.
- That the search's time depends on the careers that overlap, and not on the number of names.
- On usual leagues, the three checks above pass, and the lower bounds are close enough to be useful.
