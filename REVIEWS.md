# Reviews

## 2027-01-09, at fdd8788
One small bug was found, in reading the header. None was found in the search, the ratings or the report.

### Bug: an unseen character in the `neutral` heading makes every match a home match
The heading ends in a no-break space, as text that's pasted from a web page can.

    printf 'date,home,away,home_score,away_score,neutral\302\240
    2023-09-01,Ashby,Brook,1,1,yes
    2024-09-01,Ashby,Brook,1,1,yes
    2024-09-08,Ashby,Brook,,,yes
    ' > tmp/results.csv
    tmp/main tmp/results.csv --speed 40 --home-advantage 100 --margin-bonus 0 --fade 0

- **Right answer:** both teams on 1500, and odds of 25%, 50% and 25% on neutral ground, as when that space
  is a plain one. Stopping with a message would do too. The heading reads `neutral` in a spreadsheet, so
  the desk can't see anything to mend. No page gives a rule for such characters in headings, but the
  program already allows for them in names.
- **What it did:** it gave Brook 1511 and Ashby 1489, and odds of 37%, 48% and 15% with no "neutral ground".
  It exited with 0 and said nothing of the column. A leading no-break space or a trailing zero-width
  space does the same, in a file or a pipe. The ratings for demo/divisions.py change too.

### For the owner to decide
Each of these follows README.md or NOTES.md, or isn't covered there, and none gives a warning. "The demo"
is the output of demo/league.py.
1. **One result in a new season fades every rating.** Add `2027-09-01,Ashby Town,Holt Town,1,1` to the demo,
   which is 9 January with its day and month swapped. The leader falls from 1678 to 1616, Jarrow United
   becomes inactive, and all odds go. The gap is under 300 days. A real final that's put off to 1 July
   fades them too. Should the report say when its latest season has only a result or two?
2. **A match can have different odds in the two tables.** Take the file above, with a plain heading, and
   add `--match 2024-09-08,Ashby,Brook`. Next week has 25%, 50% and 25%, and the request has 41%, 46% and
   13%, since it doesn't say `yes`. The ticket says that the two must agree, and NOTES.md says that a
   request's ground is its own. Should a request with no fourth cell take its fixture's ground?
3. **The 50% cap on draws is printed as a fact.** With the demo changed so that 81% of results are draws, it
   says "Equal sides draw 50.00% of the time", and gives level sides 25%, 50% and 25%. Should it say that
   the cap was reached?
4. **A misspelled `neutral` heading is just another column.** `nuetral`, `neutral?` and `neutral_ground` are
   ignored, with the same harm as the bug above. Should the report count the matches on neutral ground?
5. **A hyphen splits a club.** Write `Ashby-Albion` from 2025 on, and it leads on 1646 in place of 1678, while
   `Ashby Albion` is listed as inactive. An en dash for a hyphen, or ´ for an apostrophe, splits one too.
6. **A repeat under another date counts.** Pasting the demo's last day in again, dated a day later, takes
   the second team from 1583 to 1607. The owner has already accepted this limit, and the one above.
7. **A file that's cut off in its last score is read.** A last row of `2,10` that lost its `0` counts as a
   2-1 win. Only the missing line ending could show that.
8. **A second `--team` replaces the first,** though `--match` may be repeated. Only one account is printed.

The open question in NOTES.md, about a `--match` on or before the latest result, still stands.

### What was tried
All of it was on the built program, on a processor with AVX-512. No other processor was tried.
- About 13,000 random leagues, against a model of the report and a search that tries every formula. They
  had up to 12,000 results, ties, doubleheaders, huge margins, shuffled rows and columns, and every option.
  The only difference was a draw rate of 43.76% for the model's 43.40%, in a league of near-certain results.
- 10,000 damaged or shortened copies of the demo, each as a file and as a pipe. The two always agreed.
- 4,343 shapes of `--home-advantage` and `--fade` range, and about 100 odd cells, headings and options.
- A file that's replaced or rewritten during a run, a named pipe, the report piped back in, a full disk,
  and a `--chart` that reaches the results by a link or through standard input.
- Made-up tennis, cricket, college and chess histories. The slowest, of 2 million results, took 9 s.
  Choosing among 83 million formulas for demo/divisions.py took 14 s.

## 2027-01-09, a second review, at 3705fd5
Two bugs were found: a long history with very many players takes minutes, and one file is read differently
from a pipe. No code has changed since the review above, so its bug and its questions still stand.

### Bug 1: a long history with very many players takes minutes
This has 980,000 results over 140 seasons. 4,000 players are active at a time, and 1,500 are replaced each
season, which makes about 212,000 in all. An archive of chess or boxing can be that large.

    cat > tmp/careers.py <<'END'
    import random, sys
    seasons, newcomers = int(sys.argv[1]), int(sys.argv[2])
    r = random.Random(1)
    print("date,home,away,home_score,away_score,neutral")
    for y in range(seasons):
        for _ in range(7000):
            a, b = (y * newcomers + n for n in r.sample(range(4000), 2))
            won = r.random() < 0.5 + (a % 9 - b % 9) / 20
            print(f"{2026 - seasons + y}-{r.randint(7, 12):02}-{r.randint(10, 28)},P{a},P{b},{+won},{1 - won},yes")
    END
    python3 tmp/careers.py 140 1500 > tmp/results.csv
    time tmp/main tmp/results.csv > tmp/report.txt

- **Right answer:** a report in seconds. With `140 0` there are as many results, seasons and active players,
  and it takes 1.7 s. README.md gives no limit on the number of teams, and doesn't say that they cost time.
- **What it did:** it printed nothing for 5 min 35 s, on four cores with AVX-512, and then gave its report.
- Names that can have no say in the formula cost nearly as much. Adding 104,000 fixtures between new names
  to the `140 0` file takes it from 1.7 s to 4 min 35 s, for the same formula.
- A more lifelike chess archive, growing each year to a million games and 120,000 players in 150 seasons,
  took 82 s, or 3 min 26 s with AVX2. Cut down to its tuning seasons and one more, it gave the same formula
  in 15 s, and the whole file's report for that formula took 0.5 s.

### Bug 2: with two byte order marks, a file loses its neutral grounds and a pipe doesn't
It's small, and akin to the first review's bug. It needs `neutral` as the first column. A script can double
the mark, by reading a spreadsheet's file as plain UTF-8 and saving it with a mark.

    printf '\357\273\277\357\273\277neutral,date,home,away,home_score,away_score
    yes,2023-09-01,Ashby,Brook,1,1
    yes,2024-09-01,Ashby,Brook,1,1
    yes,2024-09-08,Ashby,Brook,,
    ' > tmp/results.csv
    tmp/main tmp/results.csv --speed 40 --home-advantage 100 --margin-bonus 0 --fade 0

- **Right answer:** both teams on 1500, and odds of 25%, 50% and 25% on neutral ground. That's what the same
  bytes give through a pipe, and README.md says that the two readers give the same history.
- **What it did:** it gave Brook 1511 and Ashby 1489, and odds of 37%, 48% and 15% with no "neutral ground".
  It exited with 0 and said nothing of the column. A single mark inside the heading's quotation marks loses
  the column too, in a file or a pipe.

### For the owner to decide
These go on from the list above. The first four exit with 0 and give no warning.

9. **`--chart` can destroy a results file.** `cat results.csv | tmp/main /dev/stdin --chart results.csv`
   replaces the results with the picture, since the program can't tell where a pipe comes from. Leaving out
   the chart's name, as in `tmp/main --chart *.csv` with two files, destroys the first. NOTES.md says that
   `--chart` refuses to replace the results. Should it refuse any file that isn't empty or an SVG picture?
10. **A ditto mark that a spreadsheet saved becomes a team.** It's saved as `""""`, which has no line break,
    so the run isn't stopped. Put that for Ashby Albion in the demo's result of 2027-01-02, and the leader
    has 1705 in place of 1678. The only sign is a provisional team called `"`. A curly `”` makes a team too.
    README.md says not to use ditto marks. Should a name with no letter or digit stop the run?
11. **Greek capitals split a club.** They're written without accents, so `ΟΛΥΜΠΙΑΚΟΣ` and `Ολυμπιακός` are two
    teams. So are Romanian's two ways to type one letter, in `Bucureşti` and `București`. Both follow the
    rule that an accent makes a different name.
12. **The report is lost if it's sent to the chart's file.** After `--chart out > out`, only the chart is there.
13. **"Try wider" can be impossible.** With `--margin-bonus 0:200:30`, the demo says "at an end of 0:200:30, so
    try wider", but 200 is the most that's allowed. Only a different step would help.

### What was tried
- About 5,300 random leagues on three builds: plain, without AVX-512, and released. Another 1,000 ran on a
  development build, and on a copy of the release with AVX hidden from it. Each run had from 1 to 16 cores.
  They had up to 3,000 teams and 130 seasons, with any first month. The builds always agreed, and the
  winner was always that of a separate search that tries every formula. Only x86-64 was tried.
- In each of those, the SVG chart's points were read off its gridlines, and they and the seasons' labels
  matched the accuracy table. The picture wasn't looked at, since there was nothing to draw it with.
- 600 runs, six at a time and all saving one chart. Every report was the same, and the last chart was whole.
- About 150 odd files, scores, dates and names, each as a file and as a pipe: other encodings and line
  endings, decimal scores, the years 0 and 9999, and names in other scripts or with control characters.
- Paths that aren't UTF-8 or look like options, options before the file, and closed standard streams.
- Timings with and without AVX-512, for results dated by year alone, coin tosses, nothing but draws, and
  100,000 players in two seasons. Apart from bug 1, the slowest was 20,000 teams over 100 seasons, which
  took 14 s, or 25 s with AVX2.
