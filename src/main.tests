// These tests run the real main on a simulated machine. This file has the ways to run it, and the
// tests of a plain run. Each other topic has a file in end_to_end/.
import server/scenarios { CommandResult, read_file, run_command, write_file }
import ./end_to_end/leagues { fixed_formula, tiny_league }

pub fn with_tool(scene: fn()) { scenarios.run(main, autostart: false, scene) }

// Saves the file as results.csv, and runs the tool on it with just these options.
pub fn run_on(file: [u8], options: Str) -> CommandResult {
  write_file("results.csv", file)
  run_command("results.csv {options}")
}

pub fn refusal(exit_code: u8, message: Str) -> CommandResult {
  CommandResult { exit_code, stderr: "tuner: {message}\n" }
}

// The parts of a report that --since, --match and --team write.
pub data Sections { rankings: Str? = none, requested_odds: Str? = none, account: Str? = none }

// Checks that `more_options` give the report these sections, and change nothing else in it, in the
// warnings or in the chart.
pub fn expect_only_changes(file: Str, options: Str, more_options: Str, sections: Sections) {
  plain = run_on(file, "{options} --chart plain.svg")
  expect plain.exit_code == 0

  var stdout = copy plain.stdout
  if sections.rankings is some(rankings) {
    start = stdout.find_bytes("RANKINGS") else panic("a report has rankings")
    end = stdout.find_bytes("\nNEXT WEEK") else panic("a report has odds")
    stdout = stdout[..start] + rankings + stdout[end..]
  }

  if sections.requested_odds is some(rows) {
    stdout = stdout.replace("\nACCURACY", "\nODDS ON REQUEST\n{rows}\n\nACCURACY")
  }

  if sections.account is some(account) { stdout.add("\n{account}") }

  expect run_on(file, "{options} --chart more.svg {more_options}")
    == CommandResult { ..plain, stdout }
  expect read_file("more.svg") is some(chart) and read_file("plain.svg") == chart
}

test "the report has a formula, rankings, odds and accuracy, in that order" with scenarios {
  expected = """
    FORMULA, the best of 1 formula on 2 matches in 2019-20
    Update speed        20  points at stake in a match  (fixed)
    Home advantage     100  points                      (fixed)
    Winning margin     50%  more for each doubling      (fixed)
    Off-season fading  50%  of the way back to 1500     (fixed)
    Seasons begin in July. Equal sides draw 50.00% of the time.

    RANKINGS after the matches of 2020-08-01
    Rank  Team  Rating  Played
       1  Ayr     1518       3
       2  Bath    1482       3

    PROVISIONAL, with fewer than 3 matches
    Team  Rating  Played  Last season
    Cork    1500       0  none

    NEXT WEEK'S ODDS
    Date        Home  Away                Home win  Draw  Away win
    2020-08-08  Ayr   Cork (provisional)       44%   45%       11%
    2020-08-09  Bath  Ayr                      20%   49%       31%  neutral ground
    Left out: 1 fixture dated on or before the latest result.

    ACCURACY on the seasons that were kept out of the tuning
    Season   Matches   Error  Baseline  Home won  Favorite won  0%         50%        100%
    2020-21        1  0.3894    1.0000      0.0%          0.0%  ··························
    All            1  0.3894    1.0000      0.0%          0.0%  ··························
    Error is the mean squared error, so lower is better. The baseline knows only who is at home.
    The percentages leave out drawn matches.

    """
  with_tool(() => {
    expect run_on(tiny_league, "--min-matches 3 {fixed_formula}")
      == CommandResult { stdout: expected }
  })
}

test "the desk can say when seasons begin, and how many to hold out" with scenarios {
  with_tool(() => {
    file = tiny_league + "\n2021-02-01,Ayr,Bath,0,0,\n2022-02-01,Ayr,Bath,0,0,"
    expect run_on(file, "--season-start 1 --hold-out 2 {fixed_formula}").stdout
      .starts_with("FORMULA, the best of 1 formula on 3 matches in 2020\n")
  })
}

test "a missing file or a bad option exits with 2" with scenarios {
  (arguments, message) = each(
    ("x", "\"x\": no such file or folder"),
    ("in --speed 0:10", "--speed: must be from 1 to 100 (see --help)"),
    ("in --fade 101", "--fade: must be from 0 to 100 (see --help)"),
    ("in --hold-out 0", "--hold-out: must be at least 1 (see --help)"),
  )
  with_tool(() => {
    write_file("in", tiny_league)
    expect run_command(arguments) == refusal(2, message)
  })
}
