# Sports Desk Rating Tuner

This command gives a newspaper's sports desk team ratings that it can defend to readers. You give it a
file of dated match results. It replays them under thousands of versions of the Elo formula, which moves
points from the loser to the winner, and picks the version that predicted the results best. It then prints
rankings, next week's odds, and a chart of how well that formula did on the latest seasons, which had no
part in choosing it.

The main rules are proved for every history, such as that the best formula wins and that no prediction uses
hindsight. Reading the file and printing the report are only tested.
[The details are below.](#what-is-proved-and-what-is-only-tested)

## Try it
You need Stet and Python 3. From this folder, build the program with `stet build -o tmp/tuner`. Then make
up 40 seasons of results, and run it on those.

    $ python3 demo/league.py > tmp/results.csv
    $ tmp/tuner tmp/results.csv --chart tmp/accuracy.svg
    FORMULA, the best of 36,960 formulas on 4,224 matches from 1987-88 to 2018-19
    Update speed         14  points at stake in a match  (tried 2:60:2)
    Home advantage       60  points                      (tried 0:150:10)
    Winning margin     150%  more for each doubling      (at an end of 0:150:25, so try wider)
    Off-season fading   35%  of the way back to 1500     (tried 0:50:5)
    Seasons begin in July. Equal sides draw 26.38% of the time.

    RANKINGS after the matches of 2027-01-03
    Rank  Team              Rating  Played
       1  Ashby Albion        1678     458
       2  Dunmore Athletic    1583     876
       3  Fenwick Albion      1545     876
       4  Brook Rovers        1535     876
       5  Carrow United       1532     876
       6  Holt Town           1522     876
       7  Lorne City          1481     876
       8  Garth Wanderers     1473     876
       8  Kelby Athletic      1473     876
      10  Irwell Rovers       1468     876
      11  Ashby Town          1437     876
      12  Jarrow United       1378     858

    PROVISIONAL, with fewer than 30 matches
    Team             Rating  Played  Last season
    Brook Wanderers    1393      18  2026-27

    INACTIVE, with no result in the last two seasons
    Team         Rating  Played  Last season
    Elmley City    1499     418  2005-06

    NEXT WEEK'S ODDS
    Date        Home              Away                           Home win  Draw  Away win
    2027-01-09  Ashby Town        Holt Town                           33%   26%       41%
    2027-01-09  Dunmore Athletic  Brook Rovers                        53%   24%       23%
    2027-01-09  Lorne City        Brook Wanderers (provisional)       59%   22%       19%
    2027-01-10  Ashby Albion      Carrow United                       67%   19%       14%
    2027-01-10  Garth Wanderers   Kelby Athletic                      46%   26%       28%
    2027-01-10  Irwell Rovers     Fenwick Albion                      35%   26%       39%

    ACCURACY on the seasons that were kept out of the tuning
    Season   Matches   Error  Baseline  Home won  Favorite won  0%         50%        100%
    2019-20      132  0.1583    0.1877     63.8%         74.3%  ███████████████████·······
    2020-21      132  0.1722    0.2011     54.7%         70.8%  ██████████████████········
    2021-22      132  0.1488    0.1799     60.2%         70.4%  ██████████████████········
    2022-23      132  0.1459    0.1625     67.7%         66.7%  █████████████████·········
    2023-24      132  0.1600    0.1900     60.6%         67.3%  ██████████████████········
    2024-25      132  0.1653    0.1724     63.5%         61.5%  ████████████████··········
    2025-26      132  0.1583    0.1823     56.7%         67.0%  █████████████████·········
    2026-27      108  0.1778    0.1906     60.0%         67.1%  █████████████████·········
    All        1,032  0.1604    0.1831     60.8%         68.2%  ██████████████████········
    Error is the mean squared error, so lower is better. The baseline knows only who is at home.
    The percentages leave out drawn matches.

The accuracy chart is also saved as a picture, in tmp/accuracy.svg. A run takes under a second for a league
like this, but an archive of hundreds of thousands of players can take minutes.

A team with too few matches is *provisional*, and has no rank. Nor has an *inactive* one, which has enough
matches but no result in the last two seasons. *Next week* is the seven days from the first fixture after
the latest result. The odds for a fixture in a later season use ratings that have faded once.

## The weekly routine
1. Fill in the week's scores in the results file, and add next week's fixtures.
2. Run it with `--since` and the date in last week's RANKINGS heading, and look into any warning.
3. If a reader asks why a club has its rating, add `--team`. Leave out `--since` for its whole history.
4. If a cup draw is made, or a reader asks how two clubs would fare, add `--match`.

Don't subtract last week's report by hand, since a new season may have retuned the formula.

### What has moved
`--since DATE` compares now with *then*, which is after every result dated on or before DATE, replayed
under the formula that this report publishes. A fading counts as being on the date of its season's first
result. DATE may be before the first result or after the latest.

    $ tmp/tuner tmp/results.csv --since 2026-12-27 | grep -A 6 RANKINGS
    RANKINGS after the matches of 2027-01-03, with changes since 2026-12-27
    Rank  Move  Team              Rating  Change  Played
       1     0  Ashby Albion        1678     -27     458
       2     0  Dunmore Athletic    1583     +28     876
       3    +1  Fenwick Albion      1545     +14     876
       4     0  Brook Rovers        1535      +4     876
       5    -2  Carrow United       1532      -2     876

- *Change* is the rating now less the rating then, which was 1500 for a team that hadn't played. The
  provisional and inactive lists have it too.
- *Move* is the places climbed, from the rankings as they'd be if the results had ended on DATE. A team
  that was provisional or inactive then is `new`.

### A team's account
`--team NAME` ends the report with that team's account. NAME is matched as names in the results are.

    $ tmp/tuner tmp/results.csv --since 2026-12-27 --team "Ashby Albion" | grep -A 2 ACCOUNT
    ACCOUNT of Ashby Albion, from 1705 to 1678
    Date        Opponent        Ground  Score  Their rating  Expected  Stake  Change  Rating
    2027-01-02  Kelby Athletic  away      0-3          1446    0.7587  35.00     -27    1678

- Each of its results has a row, with its own score first and its own expected result. *Their rating* is
  from the start of that day. A reader can check each Change as Stake × (actual - Expected), rounded.
- Each fading after its first result has a row, even if it's 0 or the team sat that season out.
- One day's matches are in order of opponent, ground and score, and *Rating* is the running total.
- If it shows a match from the tuning seasons, a last line says so, since the formula was chosen with
  that result in hand.

### Odds on request
`--match "DATE,HOME,AWAY"` gives odds for a match that needn't be in the results file. It's read as a row
of that file is, so a name that has a comma goes in double quotation marks. A fourth cell is read as
`neutral` is. Each `--match` gets a row after next week's odds, in the order given.

    $ tmp/tuner tmp/results.csv --match "2027-02-06,Holt Town,Brook Rovers,yes" | grep -A 2 REQUEST
    ODDS ON REQUEST
    Date        Home       Away          Home win  Draw  Away win
    2027-02-06  Holt Town  Brook Rovers       35%   26%       39%  neutral ground

- The odds are worked out as next week's are. The ratings fade once if DATE is in any later season than
  the latest result.
- Names are matched as for `--team`. A team may be inactive, or known only from a fixture.
- With no fourth cell, the ground is neutral if a fixture on DATE between those two teams is, in either
  order, even beyond next week. If another such fixture isn't neutral, the request is refused. A fourth
  cell, even an empty one, decides the ground whatever the fixtures say.
- DATE has to be after the latest result, since a prediction never uses its own match or a later one.
- If one of the matches can't have odds, the message says which and why, and there's no report or chart.

## The results file
The results are a CSV file in UTF-8, with its rows in any order. A row with blank scores is a fixture.
`neutral` is optional, and other columns are ignored. A row is one line: a cell may be quoted, but a line
break in any cell stops the run. So does a name with no letter or digit of any script, such as a ditto
mark ("). Below the header, a row whose cells are all empty or only spaces is skipped.

In a heading, capitals, invisible characters and any kind of space around it are ignored, and so are the
byte order marks that begin the file. Two headings for one of the columns below stop the run. A misspelled
heading is just another column.

    date,home,away,home_score,away_score,neutral
    2025-09-06,Ashby Town,Brook Rovers,2,1,
    2026-09-05,Brook Rovers,Ashby Town,0,0,yes
    2026-09-12,Ashby Town,Brook Rovers,,,

### Warnings
Some slips could also be true, so the rows still count. Warnings go to standard error after the report,
and change neither the report, the chart nor the exit code. Fixtures never cause one.

    tuner: warning: repeated results: 2, the latest on 2024-05-04 (Ashby and Brook)
    tuner: warning: gaps of over 300 days between results: 1, the latest from 2024-09-07 to 2204-09-14

- A *repeat* is a result beyond the first between the same two teams on one date, whichever is at home
  and whatever the score. It may be a doubleheader, or rows that were pasted in twice.
- A *gap* is more than 300 days from one result to the next in order of date. It may be a pause in the
  league, or a mistyped year, which can fade every rating and remove all odds.

Names that differ in case, in the number of spaces between words or in a curly apostrophe are one team.
Names that differ in an accent are two.

## Options
| Option | Default | What it sets |
|-|-|-|
| `--chart FILE` | | Where to save the accuracy chart as an SVG picture |
| `--since DATE` | | The date to show movement from, and to begin an account after |
| `--team NAME` | | The team whose account ends the report |
| `--match DATE,HOME,AWAY` | | A match to give odds for. It may be given several times |
| `--season-start MONTH` | 7 | The month in which a season begins. Give 1 for a summer sport |
| `--hold-out N` | a fifth | How many of the latest seasons are kept out of the tuning |
| `--min-matches N` | 30 | A team with fewer matches is provisional |
| `--speed RANGE` | 2:60:2 | Update speed, from 1 to 100 points |
| `--home-advantage RANGE` | 0:150:10 | From 0 to 400 points |
| `--margin-bonus RANGE` | 0:150:25 | From 0 to 200% |
| `--fade RANGE` | 0:50:5 | From 0 to 100% |

A range is `FIRST:LAST:STEP`, `FIRST:LAST` or one number. Every combination is tried.

    tmp/tuner tmp/results.csv --hold-out 5 --speed 5:25 --margin-bonus 100:200:10 --fade 30

`--chart` only replaces an ordinary file if it's empty or begins with `<svg`, as these charts do, and never
the one that's being read. Otherwise there's no report, and the file is left as it was.

The exit code is 1 for a mistake in the results, which includes a byte that isn't UTF-8. It's 2 for a bad
option, a `--team` that's in no result or fixture, a `--match` that can't have odds, a `--chart` that's
refused, or a file that can't be read or written.

## Known limits
The program doesn't warn of any of these.
- **One result in a new season fades every rating.** That may be a final that was put off to 1 July, or a
  date with its day and month swapped.
- **A wrong date counts** if it leaves no gap of over 300 days, and so does a repeat under another date.
- **A club with two names is two teams.** It may have been renamed, or written once with a hyphen, or in
  Greek capitals without their accents.
- **A file that's cut off in its last score is read,** so a 2-10 that lost its 0 counts as 2-1.
- **The draw rate is capped at 50%,** and a rate at that cap is printed with no remark.
- **"Try wider" can appear where only another step would help.** `--margin-bonus 0:200:30` stops at 180,
  though its range can't be any wider.
- **A second `--team` replaces the first,** so only one account is printed.
- **Sending the report to the chart's file loses the report,** as in `--chart out > out`.

## The formula, for readers
Every team starts at 1500. Halves are rounded away from zero.

1. The home side's *lead* is its rating, plus the home advantage unless the ground is neutral, minus
   the away side's rating. All of a day's matches use the ratings from the start of that day.
2. Its *expected* result is 1 / (1 + 10^(-lead / 400)), rounded to four places. The *actual* result is
   1 for a win, 0.5 for a draw and 0 for a loss.
3. The *stake* is the update speed, plus the margin bonus's percentage of it for each doubling of the
   winning margin: none for a margin of 1, one for 2 or 3, two for 4 to 7, and so on.
4. The home side gains stake × (actual - expected), rounded to whole points, and the away side loses
   the same.
5. Between seasons, each rating moves the fading percentage of the way back to 1500, by a rounded
   number of points.

The best formula has the least total of (actual - expected)² over the tuning seasons. A tie goes to the
lowest speed, then home advantage, margin bonus and fade.

In the odds, the chance of a draw is 4 × expected × (1 - expected) × the draw rate for equal sides, which
is fitted on the tuning seasons. Each side's chance of winning is its expected result less half the chance
of a draw.

## What is proved, and what is only tested
Stet's prover checks the statements below for every history and every range of settings. It checks them
against src/rules.stet, which has the formula above in a form that proofs can use.

**The best formula wins.** The published formula is one of those that were asked for, none of them has less
error, and a tie goes as described above. Only the tuning seasons count toward that error, so the held-out
results have no say. None of the search's shortcuts can change the winner.

**The ratings follow the formula.** The published ratings, and the forecast for every match, are the ones
that the formula gives. In a match, one side gains exactly what the other loses, no other rating moves, and
winning never costs points. Fading never moves a rating away from 1500, or past it. Under one formula, a
forecast depends only on who is playing, where, and the results of earlier days. Once it's been read, each
result is kept just once and replayed in order of date, and each fixture keeps its date, sides and ground.

**The lists follow the ratings.** Each team is in just one of the three lists, once, with its own rating
and a count of its results. It's provisional or inactive exactly when the rules above say so. Each list
has the highest rating first, and a rank is one more than the number of ranked teams with a higher rating.

**The odds use no hindsight.** A match only gets odds if it comes after every result, with ratings that
have faded once if it's in a later season. Next week has just the fixtures in its seven days. A match's
odds add up to 100%, none is negative, and the favorite never has the smaller chance. Given the draw rate,
they're the formula's odds to within a percentage point.

**A request gets the match that it asks for.** Once they've been read, the `--match` options are refused
exactly when one has a name that isn't found, too early a date or a ground that's in doubt. Otherwise each
gets odds, in order, for its own date, sides and ground. If next week has a fixture with the same date,
home side and away side, the two have the same odds, unless a fourth cell gives the request another
ground.

**Movement and accounts add up.** The ratings and ranks on the `--since` date are those that the published
formula gives for the results up to then, though later results may have helped to choose that formula. An
account opens on the team's rating then, or on 1500 without `--since`, and that plus its changes is its
rating now. Each match in it is one of the team's results from after that date, with the right date,
opponent, expected result, stake and change. The formula gives the opponent the opposite change.

**Warnings are exact, and only the chart is saved.** The repeats and gaps that are found are exactly those
described above, and no warning comes before the report. The program changes no file but by saving the
chart, and only does that once the file has passed a check. A file that's filled between the check and the
save isn't noticed.

### What is checked on every run
Three of the search's shortcuts aren't proved: its tables of gains, its choice of guides and its sharing
of work among cores. Proved code checks what they give, and if a check fails, slower code finds the same
winner. The winning formula is then replayed plainly to give the published ratings. If its error isn't
exactly the one that the search found, the program stops and publishes nothing.

### What is only tested
The proofs begin once a row has been read, and end before any text is printed. They're about runs that
finish, so they don't rule out a crash, and they assume that Stet's loops on several cores give what a plain
loop would. Tests alone cover the rest.
- **Reading** is only tested. That includes the file, its headings, the options and each `--match`, which
  names are valid and which are one team, and which files a chart may replace. The tests check that each
  result is read once, that a file and a pipe agree, and that the order of rows doesn't change the formula.
- **The report** is only tested. That includes handing each step's results to the next, the draw rate, the
  accuracy figures, the charts, the subtractions behind Change and Move, the order of equal teams, and that
  each warning is printed with the right words and numbers. So is the rule that `--since`, `--team` and
  `--match` change nothing else.
- **Some details** are only tested. An account has one row for each result and fading, in order, with the
  right grounds, scores, opponents' ratings, running total and last line. The date of the latest result is
  a result's own, where the proof only says that no result comes after it.
- **That src/rules.stet says what this page does** is tested against two replays that were written from
  this page. The proofs share the program's table of Elo's curve and its calendar, so the curve's values
  and the day on which a season begins are only tested too.
- **Speed** is only tested. On usual leagues the shortcuts work, and the search's time depends on the careers
  that overlap, and not on the number of names.

## Running the tests
    stet test                         # the tests in src/, in under a minute
    stet test --thorough --scripts    # those in full and the scripts in test/, in about a minute
    stet prove --thorough             # the proofs, in about 90 seconds the first time

A change has to pass the last two. Always give `--thorough` with `--scripts`. Without it, the scripts run
on an unoptimized build, and some take several minutes. [DESIGN.md](DESIGN.md) shows programmers around
the code, and [NOTES.md](NOTES.md) has the finer rules.