// The header of the results file is read as it looks.
import server/scenarios { CommandResult }
import ../helpers { header }
import ../main { refusal, run_on, with_tool }
import ./leagues { draws_formula, equal_sides, mixed_grounds, mixed_options, neutral_draws }

test "what can't be seen in its heading doesn't lose the neutral column" with scenarios {
  heading =
    each("neutral\u{a0}", "\u{200b}neutral", "\"\u{feff}neutral\"", "\u{feff}\u{feff}neutral")
  with_tool(() => {
    report = run_on(neutral_draws.replace("neutral", heading), draws_formula).stdout
    expect report.contains("Ashby    1500       2  2024-25\nBrook    1500")
  })
}

const mixed_report = """
  FORMULA, the best of 1 formula on 4 matches in 2023-24
  Update speed        40  points at stake in a match  (fixed)
  Home advantage     100  points                      (fixed)
  Winning margin     50%  more for each doubling      (fixed)
  Off-season fading  25%  of the way back to 1500     (fixed)
  Seasons begin in July. Equal sides draw 26.01% of the time.

  RANKINGS after the matches of 2024-09-14
  Rank  Team    Rating  Played
     1  Brook     1556       5
     2  Ashby     1509       4
     3  Carrow    1435       3

  NEXT WEEK'S ODDS
  Date        Home    Away   Home win  Draw  Away win
  2024-09-21  Ashby   Brook       30%   26%       44%  neutral ground
  2024-09-22  Carrow  Ashby       41%   26%       33%

  ACCURACY on the seasons that were kept out of the tuning
  Season   Matches   Error  Baseline  Home won  Favorite won  0%         50%        100%
  2024-25        2  0.3091    0.6250     50.0%          0.0%  ··························
  All            2  0.3091    0.6250     50.0%          0.0%  ··························
  Error is the mean squared error, so lower is better. The baseline knows only who is at home.
  The percentages leave out drawn matches.

  """

test "the report is the same under any header that looks the same" with scenarios {
  hidden = "date\u{a0},home,a\u{200b}way,home_score,away_score,\u{a0}neutral\u{200b}\n"
  neutral_first = mixed_grounds.lines().map(line => {
    (rest, last) = line.cut_last(',')
    "{last else panic("it has cells")},{rest}\n"
  })

  file: Text = each(
    mixed_grounds,
    mixed_grounds.replace(header, hidden),
    "\u{feff}\u{feff}" + neutral_first.join(""),
  )
  with_tool(() => {
    expect run_on(file, "{mixed_options} --chart out.svg") == CommandResult { stdout: mixed_report }
  })
}

test "two headings that look like one column's stop the run" with scenarios {
  file = equal_sides.replace("\n", ",\n").replace("neutral,", "neutral,Neutral\u{a0}")
  with_tool(() => {
    expect run_on(file, mixed_options) == refusal(1, "two columns have the same name, on line 1")
  })
}
