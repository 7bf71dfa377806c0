// These tests run the real main on a simulated machine.
import sim
import server/scenarios { CommandResult, read_file, read_file_bytes, run_command, write_file }
import ./helpers { header }

fn with_tool(scene: fn()) { scenarios.run(main, autostart: false, scene) }

// Saves the file as results.csv, and runs the tool on it with just these options.
fn run_on(file: [u8], options: Str) -> CommandResult {
  write_file("results.csv", file)
  run_command("results.csv {options}")
}

fn refusal(exit_code: u8, message: Str) -> CommandResult {
  CommandResult { exit_code, stderr: "tuner: {message}\n" }
}

// The parts of a report that --since, --match and --team write.
data Sections { rankings: Str? = none, requested_odds: Str? = none, account: Str? = none }

// Checks that `more_options` give the report these sections, and change nothing else in it, in the
// warnings or in the chart.
fn expect_only_changes(file: Str, options: Str, more_options: Str, sections: Sections) {
  plain = run_on(file, "{options} --chart plain.svg")
  expect plain.exit_code == 0

  var stdout = copy plain.stdout
  if sections.rankings is some(rankings) {
    start = stdout.find_bytes("RANKINGS") else panic("a report has rankings")
    end = stdout.find_bytes("\nNEXT WEEK") else panic("a report has odds")
    stdout = stdout[..start] + rankings + stdout[end..]
  }

  if sections.requested_odds is some(rows) {
    stdout = stdout.replace("\nACCURACY", "\nODDS ON REQUEST\n{rows}\n\nACCURACY")
  }

  if sections.account is some(account) { stdout.add("\n{account}") }

  expect run_on(file, "{options} --chart more.svg {more_options}")
    == CommandResult { ..plain, stdout }
  expect read_file("more.svg") is some(chart) and read_file("plain.svg") == chart
}

// The first three matches are the ones that replay.tests works by hand.
const tiny_league = """
  date,home,away,home_score,away_score,neutral
  2020-01-01,Ayr,Bath,4,0,
  2020-01-08,Bath,Ayr,1,1,yes
  2020-08-01,Bath,Ayr,0,1,
  2020-08-08,Ayr,Cork,,,
  2020-08-09,Bath,Ayr,,,yes
  2020-03-01,Ayr,Bath,,,
  """

const fixed_formula = "--speed 20 --home-advantage 100 --margin-bonus 50 --fade 50"

test "the report has a formula, rankings, odds and accuracy, in that order" with scenarios {
  expected = """
    FORMULA, the best of 1 formula on 2 matches in 2019-20
    Update speed        20  points at stake in a match  (fixed)
    Home advantage     100  points                      (fixed)
    Winning margin     50%  more for each doubling      (fixed)
    Off-season fading  50%  of the way back to 1500     (fixed)
    Seasons begin in July. Equal sides draw 50.00% of the time.

    RANKINGS after the matches of 2020-08-01
    Rank  Team  Rating  Played
       1  Ayr     1518       3
       2  Bath    1482       3

    PROVISIONAL, with fewer than 3 matches
    Team  Rating  Played  Last season
    Cork    1500       0  none

    NEXT WEEK'S ODDS
    Date        Home  Away                Home win  Draw  Away win
    2020-08-08  Ayr   Cork (provisional)       44%   45%       11%
    2020-08-09  Bath  Ayr                      20%   49%       31%  neutral ground
    Left out: 1 fixture dated on or before the latest result.

    ACCURACY on the seasons that were kept out of the tuning
    Season   Matches   Error  Baseline  Home won  Favorite won  0%         50%        100%
    2020-21        1  0.3894    1.0000      0.0%          0.0%  ··························
    All            1  0.3894    1.0000      0.0%          0.0%  ··························
    Error is the mean squared error, so lower is better. The baseline knows only who is at home.
    The percentages leave out drawn matches.

    """
  with_tool(() => {
    expect run_on(tiny_league, "--min-matches 3 {fixed_formula}")
      == CommandResult { stdout: expected }
  })
}

test "the desk can say when seasons begin, and how many to hold out" with scenarios {
  with_tool(() => {
    file = tiny_league + "\n2021-02-01,Ayr,Bath,0,0,\n2022-02-01,Ayr,Bath,0,0,"
    expect run_on(file, "--season-start 1 --hold-out 2 {fixed_formula}").stdout
      .starts_with("FORMULA, the best of 1 formula on 3 matches in 2020\n")
  })
}

test "the chart is saved, and the report stays the same" with scenarios {
  with_tool(() => {
    expect run_on(tiny_league, "--chart out.svg {fixed_formula}")
      == run_on(tiny_league, fixed_formula)
    expect read_file("out.svg") is some(svg) and svg.starts_with("<svg") and svg.contains("2020-21")
  })
}

test "bad results exit with 1, and print no report" with scenarios {
  (rows, message) = each(
    ("2020-02-30,Ayr,Bath,1,0,", "date: must be a date, such as 2026-01-02, on line 2"),
    ("2020-02-03,Ayr,ayr,1,0,", "a team can't play itself, on line 2"),
    ("2020-02-03,Ayr", "a row has a different number of cells than the header, on line 2"),
    ("2020-02-03,Ayr,Bath,1,0,", "2 seasons of results are needed to tune and check, but found 1"),
    ("", "2 seasons of results are needed to tune and check, but found 0"),
  )
  with_tool(() => { expect run_on(header + rows, "") == refusal(1, message) })
}

test "a missing file or a bad option exits with 2" with scenarios {
  (arguments, message) = each(
    ("x", "\"x\": no such file or folder"),
    ("in --chart ./in", "--chart would overwrite the results"),
    ("in --speed 0:10", "--speed: must be from 1 to 100 (see --help)"),
    ("in --fade 101", "--fade: must be from 0 to 100 (see --help)"),
    ("in --hold-out 0", "--hold-out: must be at least 1 (see --help)"),
  )
  with_tool(() => {
    write_file("in", tiny_league)
    expect run_command(arguments) == refusal(2, message)
  })
}

test "a damaged file gets a report or a message, and never a panic" (position: u16, new_byte: u8?)
    with scenarios {
  var input = copy tiny_league.bytes
  index = Int(position) % input.size
  if new_byte is some(byte) { input[index] = byte } else { input.truncate(index) }
  with_tool(() => {
    run = run_on(input, fixed_formula)
    if run.exit_code == 0 {
      expect run.stdout.contains("RANKINGS")
    } else {
      expect run.exit_code == 1
      expect run.stdout == "" and run.stderr.starts_with("tuner: ")
    }
  })
}

const desk_options = "--min-matches 2 --speed 20 --home-advantage 50 --margin-bonus 50 --fade 25"

const line_break = "a cell has a line break or isn't closed, so check the quotation marks"

test "ditto marks stop the run, whether or not their column is read" with scenarios {
  in_ground = """
    date,home,away,home_score,away_score,ground
    2024-04-20,Ashby,Brook,2,0,Park
    2024-04-27,Ashby,Carrow,1,0,"
    2024-05-04,Ashby,Dunmore,0,3,"
    2024-09-07,Brook,Ashby,1,1,Lane

    """
  in_home = """
    date,home,away,home_score,away_score
    2024-04-20,Ashby,Brook,2,0
    ,,,,
    2024-04-27,",Carrow,1,0
    2024-05-04,",Dunmore,0,3
    2024-09-07,Brook,Ashby,1,1

    """
  with_tool(() => {
    expect run_on(in_ground, desk_options) == refusal(1, "{line_break}, on line 3")
    expect run_on(in_home, desk_options) == refusal(1, "{line_break}, on line 4")
  })
}

test "a space or an apostrophe doesn't split a club, but an accent does" with scenarios {
  file = """
    date,home,away,home_score,away_score
    2024-04-20,King's  Lynn,Málaga,2,0
    2024-04-27,Malaga,King's Lynn,1,1
    2024-05-04,Málaga,KING‘S LYNN,0,1
    2024-09-07,King’s Lynn,Malaga,4,0

    """
  rankings = """
    Rank  Team         Rating  Played
       1  King’s Lynn    1535       4
       2  Malaga         1483       2
       3  Málaga         1482       2

    NEXT WEEK'S ODDS
    """
  with_tool(() => {
    run = run_on(file, desk_options)
    expect run.stdout.contains(rankings) and run.exit_code == 0 and run.stderr == ""
  })
}

test "a file that isn't UTF-8 is refused at its first such line" with scenarios {
  malaga = concat(["2020-01-01,M", [0xe1], "laga,Ayr,1,0,\n"])
  message = "there's a byte that isn't UTF-8, so save the file as UTF-8, on line 4"
  with_tool(() => {
    above = "{header}2020-01-01,Évry,Ayr,1,{each("0", "nil")},\r\n\n"
    expect run_on(concat([above, malaga, malaga, tiny_league[header.size..]]), desk_options)
      == refusal(1, message)
  })
}

test "rows of empty cells are skipped, and quoted cells are read" with scenarios {
  file = """
    date,home,away,home_score,away_score,ground
    2024-04-27,Carrow,"Ashby, North",1,1,"The ""Old"" Park"
    ,,,,,
    2024-05-04,"Ashby, North",Brook,2,0,
     , ,
    2024-09-07,Brook,Carrow,0,1,Lane
    2024-09-14,Brook,"Ashby, North",,,Lane
    ,,,,,

    """
  tables = """
       1  Ashby, North    1510       2
       1  Carrow          1510       2
       3  Brook           1479       2

    NEXT WEEK'S ODDS
    Date        Home   Away          Home win  Draw  Away win
    2024-09-14  Brook  Ashby, North       28%   50%       22%
    """
  with_tool(() => {
    run = run_on(file, desk_options)
    expect run.stdout.contains(tables) and run.exit_code == 0 and run.stderr == ""
  })
}

test "a row with something in an ignored column isn't skipped" with scenarios {
  file = """
    date,home,away,home_score,away_score,ground
    2024-05-04,Ashby,Brook,2,0,Park
    ,,,,,
    ,,,,,Lane
    2024-09-07,Brook,Ashby,1,1,Lane

    """
  with_tool(() => {
    expect run_on(file, desk_options)
      == refusal(1, "date: must be a date, such as 2026-01-02, on line 4")
  })
}

const pasted_twice = """
  date,home,away,home_score,away_score
  2024-05-04,Ashby,Brook,2,0
  2024-04-27,Carrow,Ashby,1,1
  2024-09-07,Brook,Carrow,0,1
  2024-04-27,Carrow,Ashby,1,1
  2024-05-04,Brook,Ashby,1,0
  2024-09-07,Brook,Carrow,,
  2024-09-14,Ashby,Carrow,,

  """

test "repeated results get a warning, and still count" with scenarios {
  rankings = """
       1  Carrow    1510       3
       2  Ashby     1504       4
       3  Brook     1486       3
    """
  with_tool(() => {
    run = run_on(pasted_twice, desk_options)
    expect run.exit_code == 0 and run.stdout.contains(rankings)
    expect run.stderr
      == "tuner: warning: repeated results: 2, the latest on 2024-05-04 (Ashby and Brook)\n"
  })
}

test "a mistyped year gets a warning, and still counts" with scenarios {
  file = """
    date,home,away,home_score,away_score
    2024-04-27,Carrow,Ashby,1,1
    2024-05-04,Ashby,Brook,2,0
    2204-09-14,Ashby,Carrow,3,0
    2024-09-07,Brook,Carrow,0,1
    2024-09-21,Brook,Ashby,,

    """
  rankings = """
    RANKINGS after the matches of 2204-09-14
    Rank  Team    Rating  Played
       1  Ashby     1520       3
       2  Carrow    1494       3
       3  Brook     1484       2
    """
  with_tool(() => {
    run = run_on(file, desk_options)
    expect run.exit_code == 0 and run.stdout.contains(rankings)
    expect run.stderr == "{gap_warning} 1, the latest from 2024-09-07 to 2204-09-14\n"
  })
}

const gap_warning = "tuner: warning: gaps of over 300 days between results:"

test "301 days are a gap, but 300 aren't, and nor is the wait for a fixture" with scenarios {
  file = """
    date,home,away,home_score,away_score
    2023-05-06,Ashby,Brook,2,0
    2024-03-02,Brook,Carrow,1,1
    2024-12-27,Carrow,Ashby,0,1
    2026-01-10,Ashby,Brook,,

    """
  with_tool(() => {
    run = run_on(file, desk_options)
    expect run.exit_code == 0
    expect run.stdout.contains("2026-01-10  Ashby  Brook       36%   48%       16%")
    expect run.stderr == "{gap_warning} 1, the latest from 2023-05-06 to 2024-03-02\n"
  })
}

test "a run that prints no report gives no warning" with scenarios {
  (option, exit_code) = each(("--hold-out 2", 1), ("--chart missing/out.svg", 2))
  with_tool(() => {
    run = run_on(pasted_twice, "{option} {fixed_formula}")
    expect run.exit_code == exit_code and run.stdout == "" and not run.stderr.contains("warning")
  })
}

const small_league = """
  date,home,away,home_score,away_score,neutral
  2023-04-15,Ashby,Brook,2,0,
  2023-04-15,Carrow,Elmley,1,1,
  2023-04-22,Elmley,Ashby,3,0,
  2023-04-22,Brook,Carrow,0,1,
  2024-04-20,Brook,Ashby,1,1,
  2024-01-13,Ashby,Carrow,4,0,
  2024-04-27,Carrow,Brook,2,1,
  2024-09-07,Dunmore,Ashby,2,0,
  2024-09-07,Brook,Carrow,3,1,
  2024-09-14,Ashby,Brook,0,5,yes
  2024-09-14,Carrow,Dunmore,1,1,
  2024-09-15,Fenwick,Carrow,0,4,
  2024-09-21,Ashby,Garth,,,

  """

const weekly_options = "--min-matches 2 --speed 15 --home-advantage 50 --margin-bonus 25 --fade 25"

test "--since shows what has moved in each list, and changes nothing else" with scenarios {
  rankings = """
    RANKINGS after the matches of 2024-09-15, with changes since 2024-09-07
    Rank  Move  Team     Rating  Change  Played
       1   new  Dunmore    1509      +1       2
       2     0  Brook      1505     +11       6
       2    +1  Carrow     1505     +12       7
       4    -3  Ashby      1489     -11       6

    PROVISIONAL, with fewer than 2 matches
    Team     Rating  Change  Played  Last season
    Garth      1500       0       0  none
    Fenwick    1487     -13       1  2024-25

    INACTIVE, with no result in the last two seasons
    Team    Rating  Change  Played  Last season
    Elmley    1505       0       2  2022-23

    """
  with_tool(() => {
    expect_only_changes(small_league, weekly_options, "--since 2024-09-07", Sections { rankings })
  })
}

test "a bad --since exits with 2, and gives no report or chart" with scenarios {
  date = each("2024-02-30", "2024-9-7", "07/09/2024", "20240907", "2024-09-07T00:00:00Z")
  with_tool(() => {
    expect run_on(small_league, "{weekly_options} --chart out.svg --since {date}")
      == refusal(2, "--since must be a date, such as 2026-01-02 (see --help)")
    expect read_file("out.svg") is none
  })
}

test "--team adds an account of the whole history, and changes nothing else" with scenarios {
  account = """
    ACCOUNT of Ashby, from 1500 to 1489
    Date        Opponent  Ground   Score  Their rating  Expected  Stake  Change  Rating
    2023-04-15  Brook     home       2-0          1500    0.5715  18.75      +8    1508
    2023-04-22  Elmley    away       0-3          1501    0.4384  18.75      -8    1500
    2024-01-13  (fading)                                                      0    1500
    2024-01-13  Carrow    home       4-0          1505    0.5644  22.50     +10    1510
    2024-04-20  Brook     away       1-1          1488    0.4598  15.00      +1    1511
    2024-09-07  (fading)                                                     -3    1508
    2024-09-07  Dunmore   away       0-2          1500    0.4398  18.75      -8    1500
    2024-09-14  Brook     neutral    0-5          1494    0.5086  22.50     -11    1489
    Matches up to 2023-24 were used in the tuning.

    """
  with_tool(() => {
    expect_only_changes(small_league, weekly_options, "--team ashby", Sections { account })
  })
}

test "a team that was inactive is new, and its account begins after the date" with scenarios {
  file = """
    date,home,away,home_score,away_score,neutral
    2021-04-17,Holt,Ashby,3,0,
    2021-04-24,Brook,Holt,0,2,
    2021-10-09,Ashby,Brook,2,1,
    2022-04-23,Carrow,Ashby,1,0,
    2022-04-30,Brook,Carrow,0,0,
    2022-10-08,Ashby,Brook,1,0,
    2023-04-22,Brook,Ashby,0,2,
    2023-04-29,Brook,Ashby,1,2,
    2023-09-09,Brook,Holt,1,1,
    2023-09-16,Ashby,Brook,0,1,

    """
  rankings = """
    RANKINGS after the matches of 2023-09-16, with changes since 2023-08-31
    Rank  Move  Team   Rating  Change  Played
       1   new  Holt     1518      -9       3
       2    -1  Ashby    1506     -40       7
       3     0  Brook    1466     +52       8

    INACTIVE, with no result in the last two seasons
    Team    Rating  Change  Played  Last season
    Carrow    1510      -3       2  2021-22

    """
  account = """
    ACCOUNT of Holt, from 1527 to 1518
    Date        Opponent  Ground  Score  Their rating  Expected  Stake  Change  Rating
    2023-09-09  (fading)                                                    -7    1520
    2023-09-09  Brook     away      1-1          1436    0.5488  40.00      -2    1518

    """
  options = "--min-matches 2 --speed 10:40:10 --home-advantage 0:100:50 --margin-bonus 25 --fade 25"
  with_tool(() => {
    expect_only_changes(file, options, "--since 2023-08-31 --team Holt", Sections {
      rankings,
      account,
    })

    // Holt sat out two of the tuning seasons, and a fading isn't a forecast.
    longer = run_on(file, "{options} --since 2021-04-24 --team Holt").stdout
    expect longer.count("(fading)") == 3 and not longer.contains("were used in the tuning")
  })
}

const early_results = """
  date,home,away,home_score,away_score,neutral
  2024-04-20,Ashby,King's Lynn,2,0,
  2024-04-27,Carrow,King's Lynn,1,3,
  2024-09-07,King's Lynn,Ashby,1,1,

  """

test "an account has one day's matches in order of opponent, ground and score" with scenarios {
  busy_day = """
    2024-09-14,King's Lynn,Carrow,10,2,
    2024-09-14,King's Lynn,Carrow,2,4,
    2024-09-14,Carrow,King's Lynn,0,1,
    2024-09-14,King's Lynn,Ashby,0,1,yes

    """
  rankings = """
    RANKINGS after the matches of 2024-09-14, with changes since 2024-09-07
    Rank  Move  Team         Rating  Change  Played
       1     0  Ashby          1514      +7       3
       2     0  King's Lynn    1502      +1       7
       3   new  Carrow         1484      -8       4

    """
  account = """
    ACCOUNT of King's Lynn, from 1501 to 1502
    Date        Opponent  Ground   Score  Their rating  Expected  Stake  Change  Rating
    2024-09-14  Ashby     neutral    0-1          1507    0.4914  15.00      -7    1494
    2024-09-14  Carrow    away       1-0          1492    0.4413  15.00      +8    1502
    2024-09-14  Carrow    home       2-4          1492    0.5841  18.75     -11    1491
    2024-09-14  Carrow    home      10-2          1492    0.5841  26.25     +11    1502

    """
  file = early_results + busy_day
  asked = `--since 2024-09-07 --team "KING’S  LYNN"`
  with_tool(() => {
    expect run_on(file, weekly_options).stderr.contains("repeated results: 2")
    expect_only_changes(file, weekly_options, asked, Sections { rankings, account })
  })
}

test "the --since date may be before the first result" with scenarios {
  rankings = """
    RANKINGS after the matches of 2024-09-07, with changes since 2020-01-01
    Rank  Move  Team         Rating  Change  Played
       1   new  Ashby          1507      +7       2
       2   new  King's Lynn    1501      +1       3

    PROVISIONAL, with fewer than 2 matches
    Team    Rating  Change  Played  Last season
    Carrow    1492      -8       1  2023-24

    """
  account = """
    ACCOUNT of Carrow (provisional), from 1500 to 1492
    Date        Opponent     Ground  Score  Their rating  Expected  Stake  Change  Rating
    2024-04-27  King's Lynn  home      1-3          1492    0.5827  18.75     -11    1489
    2024-09-07  (fading)                                                       +3    1492
    Matches up to 2023-24 were used in the tuning.

    """
  asked = "--since 2020-01-01 --team Carrow"
  with_tool(() => {
    expect_only_changes(early_results, weekly_options, asked, Sections { rankings, account })
  })
}

test "nothing has moved since the latest result, and a new team has nothing to show"
    with scenarios {
  rankings = """
    RANKINGS after the matches of 2024-09-15, with changes since 2024-09-15
    Rank  Move  Team     Rating  Change  Played
       1     0  Dunmore    1509       0       2
       2     0  Brook      1505       0       6
       2     0  Carrow     1505       0       7
       4     0  Ashby      1489       0       6

    PROVISIONAL, with fewer than 2 matches
    Team     Rating  Change  Played  Last season
    Garth      1500       0       0  none
    Fenwick    1487       0       1  2024-25

    INACTIVE, with no result in the last two seasons
    Team    Rating  Change  Played  Last season
    Elmley    1505       0       2  2022-23

    """
  account = "ACCOUNT of Garth (provisional), from 1500 to 1500\nNothing to show.\n"
  asked = "--since 2024-09-15 --team Garth"
  with_tool(() => {
    expect_only_changes(small_league, weekly_options, asked, Sections { rankings, account })
  })
}

test "an unknown --team exits with 2, and gives no report or chart" with scenarios {
  name = each("Ashby Town", "Áshby’s", "")
  with_tool(() => {
    expect run_on(small_league, "{weekly_options} --chart out.svg --team \"{name}\"")
      == refusal(2, "--team: \"{name}\" is in no result or fixture")
    expect read_file("out.svg") is none
  })
}

test "a control character in a name doesn't reach the account's heading" with scenarios {
  with_tool(() => {
    file = small_league.replace("Ashby", "Ash\u{1b}by")
    report = run_on(file, "{weekly_options} --team Ash\u{1b}by").stdout
    expect report.contains("ACCOUNT of Ash\u{fffd}by, from") and not report.contains("\u{1b}")
  })
}

// Holt is inactive, and Garth has only a fixture.
const cup_league = """
  date,home,away,home_score,away_score,neutral
  2022-09-03,Ashby,Holt,0,3,
  2022-09-10,Holt,Brook,2,0,
  2022-09-17,Brook,Carrow,1,1,
  2023-09-09,Ashby,Brook,2,0,
  2023-09-16,Carrow,Ashby,4,0,
  2023-09-23,"Lynn, King's",Carrow,0,2,
  2023-09-30,Brook,"Lynn, King's",1,1,yes
  2024-09-07,Ashby,Brook,0,2,
  2024-09-14,Carrow,"Lynn, King's",3,0,
  2024-09-21,Ashby,Carrow,,,
  2024-10-19,Garth,Brook,,,

  """

const cup_options = "--min-matches 2 --speed 40 --home-advantage 50 --margin-bonus 50 --fade 50"

fn asking_for(matches: [Str]) -> Text { matches.map(cells => "--match '{cells}'").join(" ") }

test "--match adds a row for each match, in the order given and marked as next week's are"
    with scenarios {
  requested_odds = """
    Date        Home    Away                 Home win  Draw  Away win
    2025-01-11  Carrow  Ashby                     59%   24%       17%
    2024-11-02  Brook   Garth (provisional)       38%   29%       33%  neutral ground
    """
  asked = asking_for(["2025-01-11,Carrow,Ashby", "2024-11-02,Brook,Garth,yes"])
  with_tool(() => {
    expect_only_changes(cup_league, cup_options, asked, Sections { requested_odds })
  })
}

test "ratings fade once for a match in any later season" with scenarios {
  matches: [Str] = ["2025-06-30,Carrow,Ashby", "2025-07-01,Carrow,Ashby", "2030-01-05,Carrow,Ashby"]
  requested_odds = """
    Date        Home    Away   Home win  Draw  Away win
    2025-06-30  Carrow  Ashby       59%   24%       17%
    2025-07-01  Carrow  Ashby       51%   27%       22%
    2030-01-05  Carrow  Ashby       51%   27%       22%
    """
  with_tool(() => {
    expect_only_changes(cup_league, cup_options, asking_for(matches), Sections { requested_odds })
  })
}

test "one of next week's matches has the same odds on request, on the same ground" with scenarios {
  fixture = "2024-09-21,Ashby,Carrow"
  requested_odds = """
    Date        Home   Away    Home win  Draw  Away win
    2024-09-21  Ashby  Carrow       28%   28%       44%
    2024-09-21  Ashby  Carrow       22%   27%       51%  neutral ground
    2024-09-21  Ashby  Carrow       28%   28%       44%
    """
  with_tool(() => {
    expect run_on(cup_league, cup_options).stdout
      .contains("2024-09-21  Ashby  Carrow       28%   28%       44%\n")
    asked = asking_for(["{fixture},", "{fixture},1", "{fixture},no"])
    expect_only_changes(cup_league, cup_options, asked, Sections { requested_odds })
  })
}

test "a requested team keeps its usual spelling, and may be inactive" with scenarios {
  requested_odds = """
    Date        Home          Away  Home win  Draw  Away win
    2024-12-26  Lynn, King's  Holt       35%   29%       36%
    """
  asked = asking_for([`2024-12-26,"LYNN,  KING’S", holt`])
  with_tool(() => {
    expect_only_changes(cup_league, cup_options, asked, Sections { requested_odds })
  })
}

test "--match works with tuning, --since and --team" with scenarios {
  options = "--min-matches 2 --speed 10:40:10 --home-advantage 0:100:50 --margin-bonus 50 --fade 50"
    + " --since 2024-09-07 --team Carrow"
  requested_odds = """
    Date        Home   Away    Home win  Draw  Away win
    2024-10-05  Brook  Carrow       37%   29%       34%
    """
  asked = asking_for(["2024-10-05,Brook,Carrow"])
  with_tool(() => {
    expect_only_changes(cup_league, options, asked, Sections { requested_odds })
  })
}

test "--match follows --season-start, and needs no fixture to come" with scenarios {
  // Every fixture is overdue, and the seasons have the same results as if they began in July.
  file = cup_league.replace("2024-09-21", "2024-09-14").replace("2024-10-19", "2024-09-01")
  matches: [Str] = ["2024-09-15,Carrow,Ashby", "2025-01-01,Carrow,Ashby"]
  requested_odds = """
    Date        Home    Away   Home win  Draw  Away win
    2024-09-15  Carrow  Ashby       59%   24%       17%
    2025-01-01  Carrow  Ashby       51%   27%       22%
    """
  options = "{cup_options} --season-start 1"
  with_tool(() => {
    expect_only_changes(file, options, asking_for(matches), Sections { requested_odds })
  })
}

test "a match that can't have odds exits with 2, and gives no report or chart" with scenarios {
  (cells, reason) = each(
    ("2025-01-11,Brook,Ashby Town", "\"Ashby Town\" is in no result or fixture"),
    ("2025-01-11,Carrow,carrow", "a team can't play itself"),
    ("2025-02-30,Carrow,Ashby", "date: must be a date, such as 2026-01-02"),
    ("2025-01-11,Carrow,Ashby,2", "neutral should be yes, no, true, false, 1, 0 or blank"),
    ("", "give a date, two teams and perhaps neutral, and quote a name that has a comma"),
    ("2024-09-07,Ashby,Brook", "the date must be after the latest result, on 2024-09-14"),
    ("2024-09-14,Ashby,Brook", "the date must be after the latest result, on 2024-09-14"),
  )
  with_tool(() => {
    asked = asking_for(["2025-01-11,Carrow,Ashby", cells])
    expect run_on(cup_league, "{cup_options} --chart out.svg {asked}")
      == refusal(2, "--match \"{cells}\": {reason}")
    expect read_file("out.svg") is none
  })
}

test "a file with no results has too few seasons, even with --match" with scenarios {
  with_tool(() => {
    expect run_on("{header}2025-01-11,Ayr,Bath,,,", "{cup_options} --match 2025-01-11,Ayr,Bath")
      == refusal(1, "2 seasons of results are needed to tune and check, but found 0")
  })
}

const not_a_chart = "--chart would replace a file that isn't empty and doesn't begin with <svg"

test "leaving out the chart's name doesn't destroy results" with scenarios {
  with_tool(() => {
    write_file("a.csv", small_league)
    write_file("b.csv", tiny_league)
    run = run_command("--chart a.csv b.csv {fixed_formula}")
    expect read_file("a.csv") == small_league
    expect run == refusal(2, not_a_chart)
  })
}

test "a chart replaces a file just if it's empty or begins with <svg" (rest: List<u8>)
    with scenarios {
  start: Str =
    sim.one_of(["", "<svg", "<sv", "<SVG", " <svg", "\u{feff}<svg", "<?xml?><svg", header])
  contents = concat([start, rest])
  with_tool(() => {
    plain = run_on(tiny_league, "--chart new.svg {fixed_formula}")
    write_file("old.svg", contents)
    run = run_on(tiny_league, "--chart old.svg {fixed_formula}")
    if contents.is_empty() or contents.starts_with("<svg") {
      expect run == plain and read_file("old.svg") == read_file("new.svg")
    } else {
      expect read_file_bytes("old.svg") == contents and run == refusal(2, not_a_chart)
    }
  })
}

const neutral_draws = """
  neutral,date,home,away,home_score,away_score
  yes,2023-09-01,Ashby,Brook,1,1
  yes,2024-09-01,Ashby,Brook,1,1

  """

const draws_formula = "--speed 40 --home-advantage 100 --margin-bonus 0 --fade 0"

test "what can't be seen in its heading doesn't lose the neutral column" with scenarios {
  heading =
    each("neutral\u{a0}", "\u{200b}neutral", "\"\u{feff}neutral\"", "\u{feff}\u{feff}neutral")
  with_tool(() => {
    report = run_on(neutral_draws.replace("neutral", heading), draws_formula).stdout
    expect report.contains("Ashby    1500       2  2024-25\nBrook    1500")
  })
}

test "a ditto mark that a spreadsheet saved isn't a team, in a result or a fixture" with scenarios {
  (row, line) = each(("2024-01-13,Ashby", 7), ("2024-09-21,Ashby", 14))
  file = small_league.replace(row, row.replace("Ashby", each(`""""`, "”")))
  with_tool(() => {
    expect run_on(file, desk_options)
      == refusal(1, "a team's name has no letter or digit, on line {line}")
  })
}

test "a match that's listed on neutral ground has the same odds on request" with scenarios {
  file = neutral_draws + "yes,2024-09-08,Ashby,Brook,,\n"
  row = "2024-09-08  Ashby (provisional)  Brook (provisional)       25%   50%       25%  neutral ground\n"
  with_tool(() => {
    expect run_on(file, draws_formula).stdout.count(row) == 1
    expect run_on(file, "{draws_formula} --match 2024-09-08,Ashby,Brook").stdout.count(row) == 2
  })
}

const mixed_grounds = """
  date,home,away,home_score,away_score,neutral
  2023-09-02,Ashby,Brook,1,1,yes
  2023-12-09,Brook,Carrow,3,0,
  2024-03-02,Carrow,Ashby,0,1,yes
  2024-05-04,Ashby,Brook,2,0,
  2024-09-07,Brook,Ashby,2,1,yes
  2024-09-14,Carrow,Brook,0,2,
  2024-09-21,Ashby,Brook,,,yes
  2024-09-22,Carrow,Ashby,,,
  2024-11-02,Brook,Carrow,,,yes

  """

const mixed_options = "--min-matches 2 --speed 40 --home-advantage 100 --margin-bonus 50 --fade 25"

test "a --match takes its fixture's ground, unless it has a fourth cell" with scenarios {
  matches: [Str] = [
    "2024-09-21,Ashby,Brook",
    "2024-09-21,brook,ASHBY",
    "2024-11-02,Brook,Carrow",
    "2024-09-22,Carrow,Ashby",
    "2024-09-22,Ashby,Brook",
    "2024-09-21,Ashby,Brook,no",
    "2024-09-21,Ashby,Brook,",
  ]
  requested_odds = """
    Date        Home    Away    Home win  Draw  Away win
    2024-09-21  Ashby   Brook        30%   26%       44%  neutral ground
    2024-09-21  Brook   Ashby        44%   26%       30%  neutral ground
    2024-11-02  Brook   Carrow       55%   23%       22%  neutral ground
    2024-09-22  Carrow  Ashby        41%   26%       33%
    2024-09-22  Ashby   Brook        45%   25%       30%
    2024-09-21  Ashby   Brook        45%   25%       30%
    2024-09-21  Ashby   Brook        45%   25%       30%
    """
  with_tool(() => {
    expect_only_changes(mixed_grounds, mixed_options, asking_for(matches), Sections {
      requested_odds,
    })
  })
}

const mixed_report = """
  FORMULA, the best of 1 formula on 4 matches in 2023-24
  Update speed        40  points at stake in a match  (fixed)
  Home advantage     100  points                      (fixed)
  Winning margin     50%  more for each doubling      (fixed)
  Off-season fading  25%  of the way back to 1500     (fixed)
  Seasons begin in July. Equal sides draw 26.01% of the time.

  RANKINGS after the matches of 2024-09-14
  Rank  Team    Rating  Played
     1  Brook     1556       5
     2  Ashby     1509       4
     3  Carrow    1435       3

  NEXT WEEK'S ODDS
  Date        Home    Away   Home win  Draw  Away win
  2024-09-21  Ashby   Brook       30%   26%       44%  neutral ground
  2024-09-22  Carrow  Ashby       41%   26%       33%

  ACCURACY on the seasons that were kept out of the tuning
  Season   Matches   Error  Baseline  Home won  Favorite won  0%         50%        100%
  2024-25        2  0.3091    0.6250     50.0%          0.0%  ··························
  All            2  0.3091    0.6250     50.0%          0.0%  ··························
  Error is the mean squared error, so lower is better. The baseline knows only who is at home.
  The percentages leave out drawn matches.

  """

test "the report is the same under any header that looks the same" with scenarios {
  hidden = "date\u{a0},home,a\u{200b}way,home_score,away_score,\u{a0}neutral\u{200b}\n"
  neutral_first = mixed_grounds.lines().map(line => {
    (rest, last) = line.cut_last(',')
    "{last else panic("it has cells")},{rest}\n"
  })

  file: Text = each(
    mixed_grounds,
    mixed_grounds.replace(header, hidden),
    "\u{feff}\u{feff}" + neutral_first.join(""),
  )
  with_tool(() => {
    expect run_on(file, "{mixed_options} --chart out.svg") == CommandResult { stdout: mixed_report }
  })
}

test "a name may be all digits or in another script" with scenarios {
  file = mixed_grounds.replace("Ashby", "1860").replace("Brook", "Άρης").replace("Carrow", "Ψ")
  rankings = """
       1  Άρης    1556       5
       2  1860    1509       4
       3  Ψ       1435       3
    """
  with_tool(() => {
    run = run_on(file, "{mixed_options} --chart out.svg")
    expect run.exit_code == 0 and run.stdout.contains(rankings)
  })
}
