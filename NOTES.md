# Notes

## Open questions about the spec
There are none.

## Rules that must always hold
1. Ratings are whole numbers, and are the ones that a plain replay of the matches gives.
2. In a match, one side gains exactly what the other loses.
3. A prediction never uses that match or any later one.
4. The published formula is the one that predicted best, and the held-out seasons have no say in it.
5. A team with too few matches is listed as provisional, and never given a rank.
6. The odds for a match add up to 100%, and none is negative.
7. If a report is printed, every line that gives a result counts exactly once.
8. The same bytes give the same report from a file and from a pipe, on any day. The clock is never read.
9. A warning appears exactly when its rule says so, in any order of rows, and never changes the report.
10. An account adds up: its opening rating plus its changes is the published rating, and a match's change
    is the opposite of that in the opponent's account.
11. Under one formula, the ratings and ranks on the `--since` date don't depend on any later result.
12. `--since`, `--team` and `--match` only add to the report. They change nothing else in it, and neither
    the chart nor the warnings.
13. A match that's in next week's odds and in the odds on request has the same odds in both, unless the
    request's fourth cell gives it another ground.
14. Saving a chart never destroys a results file.

## Other rules that a user would notice

### The results file
- Beyond what README.md says, a name's surrounding spaces and invisible characters are ignored, a no-break
  or other special space is a plain one, and the Turkish ı and İ are an i. A tab inside a name isn't a
  space. A team is shown under its latest spelling, even if that's from after the `--since` date.
- Any numeral, such as Ⅻ or ፩, counts as a digit in a name. A letter that can't be seen doesn't count.
- Scores are from 0 to 65,535.
- A carriage return between quotation marks is a line break too. Unicode's other separators aren't.
- A row of empty cells may have any number of them, and still counts in line numbers. Its cells may be
  quoted, and may hold tabs or no-break spaces.

### Seasons and the formula
- At least two seasons of results are needed, and the latest counts even if it's only partly played. The
  default fifth that's held out is rounded up.
- Ratings fade once before each season that has results, however many years were skipped. Fading is
  rounded team by team, so it can change the total of all ratings by a few points.
- The report says "try wider" when a winning setting is at an end of its range, unless the setting can go
  no further.
- If one team has over 300,000 matches in the tuning seasons, the search is slower. Teams that take over
  one another's place in the search count as one for this.

### Rankings, odds and accuracy
- Rankings are as of the latest result. Teams with equal ratings share a rank, and are listed by name.
- Wherever teams are in order of name, it's by code point, so capitals come before small letters.
- A team that appears only in fixtures is provisional, at 1500.
- The report counts the fixtures that get no odds because they're dated on or before the latest result.
- Odds are whole percentages, so a lopsided match can show 100%.
- If exactly equal sides have an odd number of percentage points to share, the side that's named first
  gets the extra one. So a `--match` that reverses such a neutral fixture is a point away from next
  week's table, where any other gets the table's odds, mirrored.
- In the accuracy chart, a forecast of exactly 0.5 counts as a miss. "Home" on neutral ground is the
  side that's listed first. The baseline expects the tuning seasons' average home result, or 0.5 on
  neutral ground.
- Of the pairs that are repeated on the latest date, the warning names the first in order of name.

### Options
- A result that's entered late counts by its own date, so it isn't movement since a later `--since` date.
- On a season's first day, "Their rating" in an account is the opponent's after the fading.
- A fading in the tuning seasons isn't a match, so it doesn't bring on an account's line about the tuning.
- A `--match` with a line break anywhere in it is refused, and so is one whose cells are all empty. One
  that's given twice gets two rows.
- A `--chart` file is checked before the work, and again just before saving. One that isn't empty and
  can't be read is refused.
- `--chart /dev/stdout` or `/dev/stderr` adds to that stream, even if it goes to a file. Through a link of
  your own, that file is checked as any other is.

### Mistakes
- One mistake stops the run, and a run that can't write its chart or its report gives no warning. Of
  several mistakes, the one that's reported is the first in this list:
  1. a `--chart` file that mustn't be replaced
  2. a `--match` that can't be read
  3. a byte that isn't UTF-8, with the first line that has one
  4. a bad row, with its line
  5. an unknown `--team`
  6. a `--match` with an unknown name, too early a date or a ground that's in doubt
  7. too few seasons
