# Design
This page is for programmers. README.md says what the program does, what is proved and how to run the tests.

## Where things are
A run goes through src/ in this order.

| Job | Modules |
|-|-|
| Options, files and exit codes | main, chart_file |
| Reading the results | listings reads any CSV, and skim quickly reads the usual kind. Both use headings and team_names, and fill a ledger |
| The results, as seasons | history, whose parts are in history/ |
| Choosing the formula | tuning and search, which are described below |
| What's published | findings, which calls on replay, standings, past, odds, requests, accuracy and account |
| Writing it out | report, chart, warnings |

rules.stet has the formula that every replay is proved against, so review that first. The longer lemmas are in
src/proofs/. A module's tests are beside it, and those that run the whole command on a simulated machine are
in src/main.tests and src/end_to_end/. The scripts in test/ try the built program, and share test/tuner.py.

## Speed
The search tries a different formula in each SIMD lane.

These are for `python3 demo/divisions.py`, which has 60 seasons and 110,000 results, on four cores with
the chart saved. The finer grid is `--speed 1:40 --home-advantage 0:150:5 --margin-bonus 0:200:10`.

| Formulas | With AVX-512 | With AVX2 | Memory |
|-|-|-|-|
| 36,960 | 0.07 s | 0.3 s | 8.5 MB |
| 286,440 | 0.4 s | 1.7 s | 9 MB |

The winner is the one that replaying every formula in full would give. A formula is only dropped when a
lower bound on its error is above another's exact error. src/search.stet does that in three steps.
1. One replay finds a floor for the errors of all the formulas that share a speed and a margin bonus,
   which rules out over half of them. The top of src/floors.stet says why none can beat its floor.
2. The rest are replayed in 16-bit lanes, with exact ratings and slightly low errors. Each drops out
   once its error so far and its floor for the remaining matches are too much (src/screen.stet).
3. The few that are left get their exact errors in 32-bit lanes (src/lanes.stet).

It gains less if teams often play twice in a day. A file with quoted cells or rows of empty cells,
or a pipe, is read by a general CSV reader, which adds about 0.05 s and 18 MB. So is any file with
`--team`, since the quick reader keeps no scores.

### What many names cost
Every rating fades before every season, under every formula. So the search only keeps a rating for a team
from its first tuning season to its last, including any that it sat out, and then reuses its place
(src/careers.stet). Its time grows with the number of tuning seasons times the most careers that overlap.
Retired players, and names that are only in fixtures or held-out seasons, add nothing to that. They still
have to be read, faded under the winning formula and listed, which takes a few seconds for a million names.

These have 7,000 results in each of 140 seasons, with the default options, on four cores with AVX-512.

| Players | Names | Time | Memory |
|-|-|-|-|
| 4,000, with nobody replaced | 4,000 | 1.5 s | 70 MB |
| 4,000, with 1,500 replaced each season | 212,000 | 3 s | 115 MB |
| Any of them may play in any season | 212,000 | 2 min | 310 MB |

The last is slow because nearly all its careers overlap. So is a history with one hugely crowded season.
Narrower ranges cut the time.
