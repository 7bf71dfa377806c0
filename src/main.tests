// These tests run the real main on a simulated machine. This file has the ways to run it, and the
// tests of a plain run. Each other topic has a file in end_to_end/.
import server/scenarios { CommandResult, read_file, run_command, write_file }
import ./end_to_end/leagues { fixed_formula, tiny_league }

pub fn with_tool(scene: fn()) { scenarios.run(main, autostart: false, scene) }

// Saves the file as results.csv, and runs the tool on it with just these options.
pub fn run_on(file: [u8], options: Str) -> CommandResult {
  write_file("results.csv", file)
  run_command("results.csv {options}")
}

pub fn refusal(exit_code: u8, message: Str) -> CommandResult {
  CommandResult { exit_code, stderr: "tuner: {message}\n" }
}

// The parts of a report that --since, --match and --team write.
pub data Sections { rankings: Str? = none, requested_odds: Str? = none, account: Str? = none }

// Checks that `more_options` give the report these sections, and change nothing else in it, in the
// warnings or in the chart.
pub fn expect_only_changes(file: Str, options: Str, more_options: Str, sections: Sections) {
  plain = run_on(file, "{options} --chart plain.svg")
  expect plain.exit_code == 0

  var stdout = copy plain.stdout
  if sections.rankings is some(rankings) {
    start = stdout.find_bytes("RANKINGS") else panic("a report has rankings")
    end = stdout.find_bytes("\nNEXT WEEK") else panic("a report has odds")
    stdout = stdout[..start] + rankings + stdout[end..]
  }

  if sections.requested_odds is some(rows) {
    stdout = stdout.replace("\nACCURACY", "\nODDS ON REQUEST\n{rows}\n\nACCURACY")
  }

  if sections.account is some(account) { stdout.add("\n{account}") }

  expect run_on(file, "{options} --chart more.svg {more_options}")
    == CommandResult { ..plain, stdout }
  expect read_file("more.svg") is some(chart) and read_file("plain.svg") == chart
}

test "the report has a formula, rankings, odds and accuracy, in that order" with scenarios {
  expected = """
    FORMULA, the best of 1 formula on 2 matches in 2019-20
    Update speed        20  points at stake in a match  (fixed)
    Home advantage     100  points                      (fixed)
    Winning margin     50%  more for each doubling      (fixed)
    Off-season fading  50%  of the way back to 1500     (fixed)
    Seasons begin in July. Equal sides draw 50.00% of the time.

    RANKINGS after the matches of 2020-08-01
    Rank  Team  Rating  Played
       1  Ayr     1518       3
       2  Bath    1482       3

    PROVISIONAL, with fewer than 3 matches
    Team  Rating  Played  Last season
    Cork    1500       0  none

    NEXT WEEK'S ODDS
    Date        Home  Away                Home win  Draw  Away win
    2020-08-08  Ayr   Cork (provisional)       44%   45%       11%
    2020-08-09  Bath  Ayr                      20%   49%       31%  neutral ground
    Left out: 1 fixture dated on or before the latest result.

    ACCURACY on the seasons that were kept out of the tuning
    Season   Matches   Error  Baseline  Home won  Favorite won  0%         50%        100%
    2020-21        1  0.3894    1.0000      0.0%          0.0%  ··························
    All            1  0.3894    1.0000      0.0%          0.0%  ··························
    Error is the mean squared error, so lower is better. The baseline knows only who is at home.
    The percentages leave out drawn matches.

    """
  with_tool(() => {
    expect run_on(tiny_league, "--min-matches 3 {fixed_formula}")
      == CommandResult { stdout: expected }
  })
}

test "the desk can say when seasons begin, and how many to hold out" with scenarios {
  with_tool(() => {
    file = tiny_league + "\n2021-02-01,Ayr,Bath,0,0,\n2022-02-01,Ayr,Bath,0,0,"
    expect run_on(file, "--season-start 1 --hold-out 2 {fixed_formula}").stdout
      .starts_with("FORMULA, the best of 1 formula on 3 matches in 2020\n")
  })
}

const four_years = """
  date,home,away,home_score,away_score,neutral
  2021-04-10,Ashby,Brook,4,0,
  2021-06-12,Carrow,Ashby,0,3,
  2021-09-11,Brook,Carrow,1,1,
  2021-10-09,Ashby,Carrow,2,0,yes
  2022-04-09,Brook,Ashby,0,2,
  2022-06-11,Ashby,Carrow,3,1,
  2022-09-10,Carrow,Brook,1,0,
  2023-04-08,Ashby,Brook,1,1,
  2023-09-09,Carrow,Ashby,0,1,
  2024-04-13,Brook,Carrow,2,0,
  2024-09-14,Ashby,Carrow,2,1,
  2024-09-21,Brook,Ashby,,,

  """

test "the desk's ranges are tried, and a winner at an end of one is pointed out" with scenarios {
  options = "--season-start 1 --hold-out 2 --min-matches 2 --speed 10:40:10"
    + " --home-advantage 0:100:50 --margin-bonus 0:200:30 --fade 0:50:25"
  expected = """
    FORMULA, the best of 252 formulas on 7 matches from 2021 to 2022
    Update speed         40  points at stake in a match  (at an end of 10:40:10, so try wider)
    Home advantage       50  points                      (tried 0:100:50)
    Winning margin     180%  more for each doubling      (at an end of 0:200:30, so try wider)
    Off-season fading    0%  of the way back to 1500     (tried 0:50:25)
    Seasons begin in January. Equal sides draw 16.82% of the time.

    RANKINGS after the matches of 2024-09-14
    Rank  Team    Rating  Played
       1  Ashby     1700       8
       2  Brook     1443       6
       3  Carrow    1357       8

    NEXT WEEK'S ODDS
    Date        Home   Away   Home win  Draw  Away win
    2024-09-21  Brook  Ashby       17%   12%       71%

    ACCURACY on the seasons that were kept out of the tuning
    Season  Matches   Error  Baseline  Home won  Favorite won  0%         50%        100%
    2023          2  0.1040    0.1736      0.0%        100.0%  ██████████████████████████
    2024          2  0.1092    0.1736    100.0%        100.0%  ██████████████████████████
    All           4  0.1066    0.1736     66.7%        100.0%  ██████████████████████████
    Error is the mean squared error, so lower is better. The baseline knows only who is at home.
    The percentages leave out drawn matches.

    """
  with_tool(() => { expect run_on(four_years, options).stdout == expected })
}

test "holding out every season exits with 1" with scenarios {
  with_tool(() => {
    expect run_on(four_years, "--season-start 1 --hold-out 4")
      == refusal(1, "5 seasons of results are needed to tune and check, but found 4")
  })
}

test "a missing file or a bad option exits with 2" with scenarios {
  (arguments, message) = each(
    ("x", "\"x\": no such file or folder"),
    ("in --speed 0:10", "--speed: must be from 1 to 100 (see --help)"),
    ("in --fade 101", "--fade: must be from 0 to 100 (see --help)"),
    ("in --hold-out 0", "--hold-out: must be at least 1 (see --help)"),
  )
  with_tool(() => {
    write_file("in", tiny_league)
    expect run_command(arguments) == refusal(2, message)
  })
}
