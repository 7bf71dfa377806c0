# Reviews

## 2027-01-09, at fdd8788
One small bug was found, in reading the header. None was found in the search, the ratings or the report.

### Bug: an unseen character in the `neutral` heading makes every match a home match
The heading ends in a no-break space, as text that's pasted from a web page can.

    printf 'date,home,away,home_score,away_score,neutral\302\240
    2023-09-01,Ashby,Brook,1,1,yes
    2024-09-01,Ashby,Brook,1,1,yes
    2024-09-08,Ashby,Brook,,,yes
    ' > tmp/results.csv
    tmp/main tmp/results.csv --speed 40 --home-advantage 100 --margin-bonus 0 --fade 0

- **Right answer:** both teams on 1500, and odds of 25%, 50% and 25% on neutral ground, as when that space
  is a plain one. Stopping with a message would do too. The heading reads `neutral` in a spreadsheet, so
  the desk can't see anything to mend. No page gives a rule for such characters in headings, but the
  program already allows for them in names.
- **What it did:** it gave Brook 1511 and Ashby 1489, and odds of 37%, 48% and 15% with no "neutral ground".
  It exited with 0 and said nothing of the column. A leading no-break space or a trailing zero-width
  space does the same, in a file or a pipe. The ratings for demo/divisions.py change too.

### For the owner to decide
Each of these follows README.md or NOTES.md, or isn't covered there, and none gives a warning. "The demo"
is the output of demo/league.py.
1. **One result in a new season fades every rating.** Add `2027-09-01,Ashby Town,Holt Town,1,1` to the demo,
   which is 9 January with its day and month swapped. The leader falls from 1678 to 1616, Jarrow United
   becomes inactive, and all odds go. The gap is under 300 days. A real final that's put off to 1 July
   fades them too. Should the report say when its latest season has only a result or two?
2. **A match can have different odds in the two tables.** Take the file above, with a plain heading, and
   add `--match 2024-09-08,Ashby,Brook`. Next week has 25%, 50% and 25%, and the request has 41%, 46% and
   13%, since it doesn't say `yes`. The ticket says that the two must agree, and NOTES.md says that a
   request's ground is its own. Should a request with no fourth cell take its fixture's ground?
3. **The 50% cap on draws is printed as a fact.** With the demo changed so that 81% of results are draws, it
   says "Equal sides draw 50.00% of the time", and gives level sides 25%, 50% and 25%. Should it say that
   the cap was reached?
4. **A misspelled `neutral` heading is just another column.** `nuetral`, `neutral?` and `neutral_ground` are
   ignored, with the same harm as the bug above. Should the report count the matches on neutral ground?
5. **A hyphen splits a club.** Write `Ashby-Albion` from 2025 on, and it leads on 1646 in place of 1678, while
   `Ashby Albion` is listed as inactive. An en dash for a hyphen, or ´ for an apostrophe, splits one too.
6. **A repeat under another date counts.** Pasting the demo's last day in again, dated a day later, takes
   the second team from 1583 to 1607. The owner has already accepted this limit, and the one above.
7. **A file that's cut off in its last score is read.** A last row of `2,10` that lost its `0` counts as a
   2-1 win. Only the missing line ending could show that.
8. **A second `--team` replaces the first,** though `--match` may be repeated. Only one account is printed.

The open question in NOTES.md, about a `--match` on or before the latest result, still stands.

### What was tried
All of it was on the built program, on a processor with AVX-512. No other processor was tried.
- About 13,000 random leagues, against a model of the report and a search that tries every formula. They
  had up to 12,000 results, ties, doubleheaders, huge margins, shuffled rows and columns, and every option.
  The only difference was a draw rate of 43.76% for the model's 43.40%, in a league of near-certain results.
- 10,000 damaged or shortened copies of the demo, each as a file and as a pipe. The two always agreed.
- 4,343 shapes of `--home-advantage` and `--fade` range, and about 100 odd cells, headings and options.
- A file that's replaced or rewritten during a run, a named pipe, the report piped back in, a full disk,
  and a `--chart` that reaches the results by a link or through standard input.
- Made-up tennis, cricket, college and chess histories. The slowest, of 2 million results, took 9 s.
  Choosing among 83 million formulas for demo/divisions.py took 14 s.
