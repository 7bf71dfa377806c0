// These tests run the real main on a simulated machine.
import sim
import server/scenarios { CommandResult, read_file, read_file_bytes, run_command, write_file }
import ./end_to_end/leagues {
  draws_formula, fixed_formula, mixed_grounds, mixed_options, neutral_draws, small_league,
  tiny_league,
}
import ./helpers { header }

pub fn with_tool(scene: fn()) { scenarios.run(main, autostart: false, scene) }

// Saves the file as results.csv, and runs the tool on it with just these options.
pub fn run_on(file: [u8], options: Str) -> CommandResult {
  write_file("results.csv", file)
  run_command("results.csv {options}")
}

pub fn refusal(exit_code: u8, message: Str) -> CommandResult {
  CommandResult { exit_code, stderr: "tuner: {message}\n" }
}

// The parts of a report that --since, --match and --team write.
pub data Sections { rankings: Str? = none, requested_odds: Str? = none, account: Str? = none }

// Checks that `more_options` give the report these sections, and change nothing else in it, in the
// warnings or in the chart.
pub fn expect_only_changes(file: Str, options: Str, more_options: Str, sections: Sections) {
  plain = run_on(file, "{options} --chart plain.svg")
  expect plain.exit_code == 0

  var stdout = copy plain.stdout
  if sections.rankings is some(rankings) {
    start = stdout.find_bytes("RANKINGS") else panic("a report has rankings")
    end = stdout.find_bytes("\nNEXT WEEK") else panic("a report has odds")
    stdout = stdout[..start] + rankings + stdout[end..]
  }

  if sections.requested_odds is some(rows) {
    stdout = stdout.replace("\nACCURACY", "\nODDS ON REQUEST\n{rows}\n\nACCURACY")
  }

  if sections.account is some(account) { stdout.add("\n{account}") }

  expect run_on(file, "{options} --chart more.svg {more_options}")
    == CommandResult { ..plain, stdout }
  expect read_file("more.svg") is some(chart) and read_file("plain.svg") == chart
}

test "the report has a formula, rankings, odds and accuracy, in that order" with scenarios {
  expected = """
    FORMULA, the best of 1 formula on 2 matches in 2019-20
    Update speed        20  points at stake in a match  (fixed)
    Home advantage     100  points                      (fixed)
    Winning margin     50%  more for each doubling      (fixed)
    Off-season fading  50%  of the way back to 1500     (fixed)
    Seasons begin in July. Equal sides draw 50.00% of the time.

    RANKINGS after the matches of 2020-08-01
    Rank  Team  Rating  Played
       1  Ayr     1518       3
       2  Bath    1482       3

    PROVISIONAL, with fewer than 3 matches
    Team  Rating  Played  Last season
    Cork    1500       0  none

    NEXT WEEK'S ODDS
    Date        Home  Away                Home win  Draw  Away win
    2020-08-08  Ayr   Cork (provisional)       44%   45%       11%
    2020-08-09  Bath  Ayr                      20%   49%       31%  neutral ground
    Left out: 1 fixture dated on or before the latest result.

    ACCURACY on the seasons that were kept out of the tuning
    Season   Matches   Error  Baseline  Home won  Favorite won  0%         50%        100%
    2020-21        1  0.3894    1.0000      0.0%          0.0%  ··························
    All            1  0.3894    1.0000      0.0%          0.0%  ··························
    Error is the mean squared error, so lower is better. The baseline knows only who is at home.
    The percentages leave out drawn matches.

    """
  with_tool(() => {
    expect run_on(tiny_league, "--min-matches 3 {fixed_formula}")
      == CommandResult { stdout: expected }
  })
}

test "the desk can say when seasons begin, and how many to hold out" with scenarios {
  with_tool(() => {
    file = tiny_league + "\n2021-02-01,Ayr,Bath,0,0,\n2022-02-01,Ayr,Bath,0,0,"
    expect run_on(file, "--season-start 1 --hold-out 2 {fixed_formula}").stdout
      .starts_with("FORMULA, the best of 1 formula on 3 matches in 2020\n")
  })
}

test "the chart is saved, and the report stays the same" with scenarios {
  with_tool(() => {
    expect run_on(tiny_league, "--chart out.svg {fixed_formula}")
      == run_on(tiny_league, fixed_formula)
    expect read_file("out.svg") is some(svg) and svg.starts_with("<svg") and svg.contains("2020-21")
  })
}

test "bad results exit with 1, and print no report" with scenarios {
  (rows, message) = each(
    ("2020-02-30,Ayr,Bath,1,0,", "date: must be a date, such as 2026-01-02, on line 2"),
    ("2020-02-03,Ayr,ayr,1,0,", "a team can't play itself, on line 2"),
    ("2020-02-03,Ayr", "a row has a different number of cells than the header, on line 2"),
    ("2020-02-03,Ayr,Bath,1,0,", "2 seasons of results are needed to tune and check, but found 1"),
    ("", "2 seasons of results are needed to tune and check, but found 0"),
  )
  with_tool(() => { expect run_on(header + rows, "") == refusal(1, message) })
}

test "a missing file or a bad option exits with 2" with scenarios {
  (arguments, message) = each(
    ("x", "\"x\": no such file or folder"),
    ("in --chart ./in", "--chart would overwrite the results"),
    ("in --speed 0:10", "--speed: must be from 1 to 100 (see --help)"),
    ("in --fade 101", "--fade: must be from 0 to 100 (see --help)"),
    ("in --hold-out 0", "--hold-out: must be at least 1 (see --help)"),
  )
  with_tool(() => {
    write_file("in", tiny_league)
    expect run_command(arguments) == refusal(2, message)
  })
}

test "a damaged file gets a report or a message, and never a panic" (position: u16, new_byte: u8?)
    with scenarios {
  var input = copy tiny_league.bytes
  index = Int(position) % input.size
  if new_byte is some(byte) { input[index] = byte } else { input.truncate(index) }
  with_tool(() => {
    run = run_on(input, fixed_formula)
    if run.exit_code == 0 {
      expect run.stdout.contains("RANKINGS")
    } else {
      expect run.exit_code == 1
      expect run.stdout == "" and run.stderr.starts_with("tuner: ")
    }
  })
}

const desk_options = "--min-matches 2 --speed 20 --home-advantage 50 --margin-bonus 50 --fade 25"

const line_break = "a cell has a line break or isn't closed, so check the quotation marks"

test "ditto marks stop the run, whether or not their column is read" with scenarios {
  in_ground = """
    date,home,away,home_score,away_score,ground
    2024-04-20,Ashby,Brook,2,0,Park
    2024-04-27,Ashby,Carrow,1,0,"
    2024-05-04,Ashby,Dunmore,0,3,"
    2024-09-07,Brook,Ashby,1,1,Lane

    """
  in_home = """
    date,home,away,home_score,away_score
    2024-04-20,Ashby,Brook,2,0
    ,,,,
    2024-04-27,",Carrow,1,0
    2024-05-04,",Dunmore,0,3
    2024-09-07,Brook,Ashby,1,1

    """
  with_tool(() => {
    expect run_on(in_ground, desk_options) == refusal(1, "{line_break}, on line 3")
    expect run_on(in_home, desk_options) == refusal(1, "{line_break}, on line 4")
  })
}

test "a space or an apostrophe doesn't split a club, but an accent does" with scenarios {
  file = """
    date,home,away,home_score,away_score
    2024-04-20,King's  Lynn,Málaga,2,0
    2024-04-27,Malaga,King's Lynn,1,1
    2024-05-04,Málaga,KING‘S LYNN,0,1
    2024-09-07,King’s Lynn,Malaga,4,0

    """
  rankings = """
    Rank  Team         Rating  Played
       1  King’s Lynn    1535       4
       2  Malaga         1483       2
       3  Málaga         1482       2

    NEXT WEEK'S ODDS
    """
  with_tool(() => {
    run = run_on(file, desk_options)
    expect run.stdout.contains(rankings) and run.exit_code == 0 and run.stderr == ""
  })
}

test "a file that isn't UTF-8 is refused at its first such line" with scenarios {
  malaga = concat(["2020-01-01,M", [0xe1], "laga,Ayr,1,0,\n"])
  message = "there's a byte that isn't UTF-8, so save the file as UTF-8, on line 4"
  with_tool(() => {
    above = "{header}2020-01-01,Évry,Ayr,1,{each("0", "nil")},\r\n\n"
    expect run_on(concat([above, malaga, malaga, tiny_league[header.size..]]), desk_options)
      == refusal(1, message)
  })
}

test "rows of empty cells are skipped, and quoted cells are read" with scenarios {
  file = """
    date,home,away,home_score,away_score,ground
    2024-04-27,Carrow,"Ashby, North",1,1,"The ""Old"" Park"
    ,,,,,
    2024-05-04,"Ashby, North",Brook,2,0,
     , ,
    2024-09-07,Brook,Carrow,0,1,Lane
    2024-09-14,Brook,"Ashby, North",,,Lane
    ,,,,,

    """
  tables = """
       1  Ashby, North    1510       2
       1  Carrow          1510       2
       3  Brook           1479       2

    NEXT WEEK'S ODDS
    Date        Home   Away          Home win  Draw  Away win
    2024-09-14  Brook  Ashby, North       28%   50%       22%
    """
  with_tool(() => {
    run = run_on(file, desk_options)
    expect run.stdout.contains(tables) and run.exit_code == 0 and run.stderr == ""
  })
}

test "a row with something in an ignored column isn't skipped" with scenarios {
  file = """
    date,home,away,home_score,away_score,ground
    2024-05-04,Ashby,Brook,2,0,Park
    ,,,,,
    ,,,,,Lane
    2024-09-07,Brook,Ashby,1,1,Lane

    """
  with_tool(() => {
    expect run_on(file, desk_options)
      == refusal(1, "date: must be a date, such as 2026-01-02, on line 4")
  })
}

const pasted_twice = """
  date,home,away,home_score,away_score
  2024-05-04,Ashby,Brook,2,0
  2024-04-27,Carrow,Ashby,1,1
  2024-09-07,Brook,Carrow,0,1
  2024-04-27,Carrow,Ashby,1,1
  2024-05-04,Brook,Ashby,1,0
  2024-09-07,Brook,Carrow,,
  2024-09-14,Ashby,Carrow,,

  """

test "repeated results get a warning, and still count" with scenarios {
  rankings = """
       1  Carrow    1510       3
       2  Ashby     1504       4
       3  Brook     1486       3
    """
  with_tool(() => {
    run = run_on(pasted_twice, desk_options)
    expect run.exit_code == 0 and run.stdout.contains(rankings)
    expect run.stderr
      == "tuner: warning: repeated results: 2, the latest on 2024-05-04 (Ashby and Brook)\n"
  })
}

test "a mistyped year gets a warning, and still counts" with scenarios {
  file = """
    date,home,away,home_score,away_score
    2024-04-27,Carrow,Ashby,1,1
    2024-05-04,Ashby,Brook,2,0
    2204-09-14,Ashby,Carrow,3,0
    2024-09-07,Brook,Carrow,0,1
    2024-09-21,Brook,Ashby,,

    """
  rankings = """
    RANKINGS after the matches of 2204-09-14
    Rank  Team    Rating  Played
       1  Ashby     1520       3
       2  Carrow    1494       3
       3  Brook     1484       2
    """
  with_tool(() => {
    run = run_on(file, desk_options)
    expect run.exit_code == 0 and run.stdout.contains(rankings)
    expect run.stderr == "{gap_warning} 1, the latest from 2024-09-07 to 2204-09-14\n"
  })
}

const gap_warning = "tuner: warning: gaps of over 300 days between results:"

test "301 days are a gap, but 300 aren't, and nor is the wait for a fixture" with scenarios {
  file = """
    date,home,away,home_score,away_score
    2023-05-06,Ashby,Brook,2,0
    2024-03-02,Brook,Carrow,1,1
    2024-12-27,Carrow,Ashby,0,1
    2026-01-10,Ashby,Brook,,

    """
  with_tool(() => {
    run = run_on(file, desk_options)
    expect run.exit_code == 0
    expect run.stdout.contains("2026-01-10  Ashby  Brook       36%   48%       16%")
    expect run.stderr == "{gap_warning} 1, the latest from 2023-05-06 to 2024-03-02\n"
  })
}

test "a run that prints no report gives no warning" with scenarios {
  (option, exit_code) = each(("--hold-out 2", 1), ("--chart missing/out.svg", 2))
  with_tool(() => {
    run = run_on(pasted_twice, "{option} {fixed_formula}")
    expect run.exit_code == exit_code and run.stdout == "" and not run.stderr.contains("warning")
  })
}

const not_a_chart = "--chart would replace a file that isn't empty and doesn't begin with <svg"

test "leaving out the chart's name doesn't destroy results" with scenarios {
  with_tool(() => {
    write_file("a.csv", small_league)
    write_file("b.csv", tiny_league)
    run = run_command("--chart a.csv b.csv {fixed_formula}")
    expect read_file("a.csv") == small_league
    expect run == refusal(2, not_a_chart)
  })
}

test "a chart replaces a file just if it's empty or begins with <svg" (rest: List<u8>)
    with scenarios {
  start: Str =
    sim.one_of(["", "<svg", "<sv", "<SVG", " <svg", "\u{feff}<svg", "<?xml?><svg", header])
  contents = concat([start, rest])
  with_tool(() => {
    plain = run_on(tiny_league, "--chart new.svg {fixed_formula}")
    write_file("old.svg", contents)
    run = run_on(tiny_league, "--chart old.svg {fixed_formula}")
    if contents.is_empty() or contents.starts_with("<svg") {
      expect run == plain and read_file("old.svg") == read_file("new.svg")
    } else {
      expect read_file_bytes("old.svg") == contents and run == refusal(2, not_a_chart)
    }
  })
}

test "what can't be seen in its heading doesn't lose the neutral column" with scenarios {
  heading =
    each("neutral\u{a0}", "\u{200b}neutral", "\"\u{feff}neutral\"", "\u{feff}\u{feff}neutral")
  with_tool(() => {
    report = run_on(neutral_draws.replace("neutral", heading), draws_formula).stdout
    expect report.contains("Ashby    1500       2  2024-25\nBrook    1500")
  })
}

test "a ditto mark that a spreadsheet saved isn't a team, in a result or a fixture" with scenarios {
  (row, line) = each(("2024-01-13,Ashby", 7), ("2024-09-21,Ashby", 14))
  file = small_league.replace(row, row.replace("Ashby", each(`""""`, "”")))
  with_tool(() => {
    expect run_on(file, desk_options)
      == refusal(1, "a team's name has no letter or digit, on line {line}")
  })
}

const mixed_report = """
  FORMULA, the best of 1 formula on 4 matches in 2023-24
  Update speed        40  points at stake in a match  (fixed)
  Home advantage     100  points                      (fixed)
  Winning margin     50%  more for each doubling      (fixed)
  Off-season fading  25%  of the way back to 1500     (fixed)
  Seasons begin in July. Equal sides draw 26.01% of the time.

  RANKINGS after the matches of 2024-09-14
  Rank  Team    Rating  Played
     1  Brook     1556       5
     2  Ashby     1509       4
     3  Carrow    1435       3

  NEXT WEEK'S ODDS
  Date        Home    Away   Home win  Draw  Away win
  2024-09-21  Ashby   Brook       30%   26%       44%  neutral ground
  2024-09-22  Carrow  Ashby       41%   26%       33%

  ACCURACY on the seasons that were kept out of the tuning
  Season   Matches   Error  Baseline  Home won  Favorite won  0%         50%        100%
  2024-25        2  0.3091    0.6250     50.0%          0.0%  ··························
  All            2  0.3091    0.6250     50.0%          0.0%  ··························
  Error is the mean squared error, so lower is better. The baseline knows only who is at home.
  The percentages leave out drawn matches.

  """

test "the report is the same under any header that looks the same" with scenarios {
  hidden = "date\u{a0},home,a\u{200b}way,home_score,away_score,\u{a0}neutral\u{200b}\n"
  neutral_first = mixed_grounds.lines().map(line => {
    (rest, last) = line.cut_last(',')
    "{last else panic("it has cells")},{rest}\n"
  })

  file: Text = each(
    mixed_grounds,
    mixed_grounds.replace(header, hidden),
    "\u{feff}\u{feff}" + neutral_first.join(""),
  )
  with_tool(() => {
    expect run_on(file, "{mixed_options} --chart out.svg") == CommandResult { stdout: mixed_report }
  })
}

test "a name may be all digits or in another script" with scenarios {
  file = mixed_grounds.replace("Ashby", "1860").replace("Brook", "Άρης").replace("Carrow", "Ψ")
  rankings = """
       1  Άρης    1556       5
       2  1860    1509       4
       3  Ψ       1435       3
    """
  with_tool(() => {
    run = run_on(file, "{mixed_options} --chart out.svg")
    expect run.exit_code == 0 and run.stdout.contains(rankings)
  })
}
