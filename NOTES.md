# Notes

## Open questions about the spec
- **Who gets the odd point when a `--match` names a neutral fixture's teams the other way round?** If the
  two are exactly equal, there may be an odd number of percentage points to share. The side that's named
  first gets the extra one, so each team's chance can be a point away from next week's table. Any other
  such request gets the table's odds, mirrored.

## Rules that must always hold
1. Ratings are whole numbers, and are the ones that I'd get by replaying the matches one by one.
2. In a match, one side gains exactly what the other loses.
3. A prediction never uses that match or any later one.
4. The published formula is the one that predicted best, and the held-out seasons have no say in it.
5. A team with too few matches is listed as provisional, and never given a rank.
6. The odds for a match add up to 100%, and none is negative.
7. If a report is printed, every line that gives a result counts exactly once.
8. A warning appears exactly when its rule says so, in any order of rows, and never changes the report.
9. An account adds up: its opening rating plus its changes is the published rating, and a match's change
   is the opposite of that in the opponent's account.
10. Under one formula, the ratings and ranks on the `--since` date don't depend on any later result.
11. Neither `--since` nor `--team` changes the formula, ratings, ranks, odds, accuracy, chart or warnings.
12. A match that's in next week's odds and in the odds on request has the same odds in both, unless the
    request's fourth cell gives it another ground.
13. `--match` changes nothing else in the report, the chart or the warnings.
14. Saving a chart never destroys a results file.
15. The same bytes give the same report from a file and from a pipe.

## Other rules that a user would notice
- Next week is the seven days from the first fixture after the latest result. The clock is never read, so
  the same file always gives the same report.
- A result that's entered late counts by its own date, so it isn't movement since a later `--since` date.
- Of formulas that tie, the one with the lowest speed wins, then home advantage, margin bonus and fade.
- The report warns when a winning setting is at an end of its range, and the range could be wider.
- At least two seasons of results are needed. The default fifth that's held out is rounded up.
- The latest season counts as a season even if it's only partly played.
- Ratings fade once before each season that has results, however many years were skipped.
- Fading is rounded team by team, so it can change the total of all ratings by a few points.
- Rankings are as of the latest result. Odds for a fixture in a later season use faded ratings.
- A fixture dated on or before the latest result gets no odds, and the report counts those.
- Odds are whole percentages, so a lopsided match can show 100%. The draw rate is at most 50%.
- If exactly equal sides have an odd number of percentage points to share, the home side gets the extra one.
- Teams with equal ratings share a rank, and are listed by name.
- A team with enough matches but no result in the last two seasons is listed as inactive, with no rank.
- A team that appears only in fixtures is provisional, at 1500.
- Names that differ only in case or in surrounding spaces are one team, shown under its latest spelling.
  The Turkish ı and İ count as an i, and other accents make a different name.
- Invisible characters in a name are ignored, and a no-break or other special space counts as a plain one.
- When names are compared, a run of spaces counts as one space, and ‘ and ’ count as '. A tab inside a
  name isn't a space.
- Any numeral, such as Ⅻ or ፩, counts as a digit in a name. A letter that can't be seen doesn't count.
- Scores are from 0 to 65,535. One bad row stops the run, and the message gives its line.
- A carriage return between quotation marks is a line break too. Unicode's other separators aren't.
- A file that isn't UTF-8 is a mistake in the results. The message gives the first line with such a
  byte, even if there's a bad row above it.
- A row of empty cells is skipped however many it has, and still counts in line numbers. Its cells may
  be quoted, and may hold tabs or no-break spaces.
- Warnings follow the report, so a run that can't write its chart or its report gives none.
- Of the pairs that are repeated on the latest date, the warning names the first in order of name.
- In the accuracy chart, a forecast of exactly 0.5 counts as a miss. "Home" on neutral ground is the
  side that's listed first. The baseline expects the tuning seasons' average home result, or 0.5 on
  neutral ground.
- If one team has over 300,000 matches in the tuning seasons, exact errors are found without SIMD, which is slower.
  Teams that take over one another's place in the search count as one for this.
- A `--chart` file that mustn't be replaced is reported before the results are read, and is checked again
  just before saving. One that isn't empty and can't be read is refused too.
- `--chart /dev/stdout` or `/dev/stderr` adds to that stream, even if it goes to a file. Through a link of
  your own, that file is checked as any other is.
- With `--since`, a team goes by its latest spelling, even if that's from after the date.
- On a season's first day, "Their rating" in an account is the opponent's after the fading.
- An account's opponents are in the order that the rankings use for names, which is by code point, so
  capitals come before small letters.
- A fading in the tuning seasons isn't a match, so it doesn't bring on the line about the tuning.
- A bad row is reported before an unknown `--team`, and an unknown `--team` before too few seasons.
- A `--match` is one line, so a line break anywhere in it is refused. So is one whose cells are all empty.
- A `--match` that's given twice gets two rows.
- A `--match` that can't be read is reported before the results are read. One with an unknown name, too
  early a date or a ground that's in doubt is reported after a bad row or an unknown `--team`, and before
  too few seasons.
