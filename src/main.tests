// These tests run the real main on a simulated machine.
import sim
import server/scenarios { CommandResult, read_file, read_file_bytes, run_command, write_file }
import ./helpers { header }

// The first three matches are the ones that replay.tests works by hand.
const results = """
  2020-01-01,Ayr,Bath,4,0,
  2020-01-08,Bath,Ayr,1,1,yes
  2020-08-01,Bath,Ayr,0,1,
  2020-08-08,Ayr,Cork,,,
  2020-08-09,Bath,Ayr,,,yes
  2020-03-01,Ayr,Bath,,,
  """

const fixed_formula = "--speed 20 --home-advantage 100 --margin-bonus 50 --fade 50"

fn with_tool(scene: fn()) {
  scenarios.run(main, autostart: false, files: [("in", header + results)], scene)
}

test "the whole report" with scenarios {
  expected = """
    FORMULA, the best of 1 formula on 2 matches in 2019-20
    Update speed        20  points at stake in a match  (fixed)
    Home advantage     100  points                      (fixed)
    Winning margin     50%  more for each doubling      (fixed)
    Off-season fading  50%  of the way back to 1500     (fixed)
    Seasons begin in July. Equal sides draw 50.00% of the time.

    RANKINGS after the matches of 2020-08-01
    Rank  Team  Rating  Played
       1  Ayr     1518       3
       2  Bath    1482       3

    PROVISIONAL, with fewer than 3 matches
    Team  Rating  Played  Last season
    Cork    1500       0  none

    NEXT WEEK'S ODDS
    Date        Home  Away                Home win  Draw  Away win
    2020-08-08  Ayr   Cork (provisional)       44%   45%       11%
    2020-08-09  Bath  Ayr                      20%   49%       31%  neutral ground
    Left out: 1 fixture dated on or before the latest result.

    ACCURACY on the seasons that were kept out of the tuning
    Season   Matches   Error  Baseline  Home won  Favorite won  0%         50%        100%
    2020-21        1  0.3894    1.0000      0.0%          0.0%  ··························
    All            1  0.3894    1.0000      0.0%          0.0%  ··························
    Error is the mean squared error, so lower is better. The baseline knows only who is at home.
    The percentages leave out drawn matches.

    """
  with_tool(() => {
    expect run_command("in --min-matches 3 {fixed_formula}") == CommandResult { stdout: expected }
  })
}

test "the desk can say when seasons begin, and how many to hold out" with scenarios {
  with_tool(() => {
    write_file("three", header + results + "\n2021-02-01,Ayr,Bath,0,0,\n2022-02-01,Ayr,Bath,0,0,")
    expect run_command("three --season-start 1 --hold-out 2 {fixed_formula}").stdout
      .starts_with("FORMULA, the best of 1 formula on 3 matches in 2020\n")
  })
}

test "the chart is saved, and the report stays the same" with scenarios {
  with_tool(() => {
    expect run_command("in --chart out.svg {fixed_formula}") == run_command("in {fixed_formula}")
    expect read_file("out.svg") is some(svg) and svg.starts_with("<svg") and svg.contains("2020-21")
  })
}

test "bad results exit with 1, and print no report" with scenarios {
  (rows, message) = each(
    ("2020-02-30,Ayr,Bath,1,0,", "date: must be a date, such as 2026-01-02, on line 2"),
    ("2020-02-03,Ayr,ayr,1,0,", "a team can't play itself, on line 2"),
    ("2020-02-03,Ayr", "a row has a different number of cells than the header, on line 2"),
    ("2020-02-03,Ayr,Bath,1,0,", "2 seasons of results are needed to tune and check, but found 1"),
    ("", "2 seasons of results are needed to tune and check, but found 0"),
  )
  with_tool(() => {
    write_file("bad", header + rows)
    expect run_command("bad") == CommandResult { exit_code: 1, stderr: "tuner: {message}\n" }
  })
}

test "a missing file or a bad option exits with 2" with scenarios {
  (arguments, message) = each(
    ("x", "\"x\": no such file or folder"),
    ("in --chart ./in", "--chart would overwrite the results"),
    ("in --speed 0:10", "--speed: must be from 1 to 100 (see --help)"),
    ("in --fade 101", "--fade: must be from 0 to 100 (see --help)"),
    ("in --hold-out 0", "--hold-out: must be at least 1 (see --help)"),
  )
  with_tool(() => {
    expect run_command(arguments) == CommandResult { exit_code: 2, stderr: "tuner: {message}\n" }
  })
}

test "a damaged file gets a report or a message, and never a panic" (position: u16, new_byte: u8?)
    with scenarios {
  var input = (header + results).into_bytes()
  index = Int(position) % input.size
  if new_byte is some(byte) { input[index] = byte } else { input.truncate(index) }
  with_tool(() => {
    write_file("damaged", input)
    run = run_command("damaged {fixed_formula}")
    if run.exit_code == 0 {
      expect run.stdout.contains("RANKINGS")
    } else {
      expect run.exit_code == 1
      expect run.stdout == "" and run.stderr.starts_with("tuner: ")
    }
  })
}

const desk_options = "--min-matches 2 --speed 20 --home-advantage 50 --margin-bonus 50 --fade 25"

fn run_on(file: [u8]) -> CommandResult {
  write_file("results.csv", file)
  run_command("results.csv {desk_options}")
}

fn refusal(message: Str) -> CommandResult {
  CommandResult { exit_code: 1, stderr: "tuner: {message}\n" }
}

const line_break = "a cell has a line break or isn't closed, so check the quotation marks"

test "ditto marks stop the run, whether or not their column is read" with scenarios {
  in_ground = """
    date,home,away,home_score,away_score,ground
    2024-04-20,Ashby,Brook,2,0,Park
    2024-04-27,Ashby,Carrow,1,0,"
    2024-05-04,Ashby,Dunmore,0,3,"
    2024-09-07,Brook,Ashby,1,1,Lane

    """
  in_home = """
    date,home,away,home_score,away_score
    2024-04-20,Ashby,Brook,2,0
    ,,,,
    2024-04-27,",Carrow,1,0
    2024-05-04,",Dunmore,0,3
    2024-09-07,Brook,Ashby,1,1

    """
  with_tool(() => {
    expect run_on(in_ground) == refusal("{line_break}, on line 3")
    expect run_on(in_home) == refusal("{line_break}, on line 4")
  })
}

test "a space or an apostrophe doesn't split a club, but an accent does" with scenarios {
  file = """
    date,home,away,home_score,away_score
    2024-04-20,King's  Lynn,Málaga,2,0
    2024-04-27,Malaga,King's Lynn,1,1
    2024-05-04,Málaga,KING‘S LYNN,0,1
    2024-09-07,King’s Lynn,Malaga,4,0

    """
  rankings = """
    Rank  Team         Rating  Played
       1  King’s Lynn    1535       4
       2  Malaga         1483       2
       3  Málaga         1482       2

    NEXT WEEK'S ODDS
    """
  with_tool(() => {
    run = run_on(file)
    expect run.stdout.contains(rankings) and run.exit_code == 0 and run.stderr == ""
  })
}

test "a file that isn't UTF-8 is refused at its first such line" with scenarios {
  malaga = concat(["2020-01-01,M", [0xe1], "laga,Ayr,1,0,\n"])
  message = "there's a byte that isn't UTF-8, so save the file as UTF-8, on line 4"
  with_tool(() => {
    above = "{header}2020-01-01,Évry,Ayr,1,{each("0", "nil")},\r\n\n"
    expect run_on(concat([above, malaga, malaga, results])) == refusal(message)
  })
}

test "rows of empty cells are skipped, and quoted cells are read" with scenarios {
  file = """
    date,home,away,home_score,away_score,ground
    2024-04-27,Carrow,"Ashby, North",1,1,"The ""Old"" Park"
    ,,,,,
    2024-05-04,"Ashby, North",Brook,2,0,
     , ,
    2024-09-07,Brook,Carrow,0,1,Lane
    2024-09-14,Brook,"Ashby, North",,,Lane
    ,,,,,

    """
  tables = """
       1  Ashby, North    1510       2
       1  Carrow          1510       2
       3  Brook           1479       2

    NEXT WEEK'S ODDS
    Date        Home   Away          Home win  Draw  Away win
    2024-09-14  Brook  Ashby, North       28%   50%       22%
    """
  with_tool(() => {
    run = run_on(file)
    expect run.stdout.contains(tables) and run.exit_code == 0 and run.stderr == ""
  })
}

test "a row with something in an ignored column isn't skipped" with scenarios {
  file = """
    date,home,away,home_score,away_score,ground
    2024-05-04,Ashby,Brook,2,0,Park
    ,,,,,
    ,,,,,Lane
    2024-09-07,Brook,Ashby,1,1,Lane

    """
  with_tool(() => {
    expect run_on(file) == refusal("date: must be a date, such as 2026-01-02, on line 4")
  })
}

const pasted_twice = """
  date,home,away,home_score,away_score
  2024-05-04,Ashby,Brook,2,0
  2024-04-27,Carrow,Ashby,1,1
  2024-09-07,Brook,Carrow,0,1
  2024-04-27,Carrow,Ashby,1,1
  2024-05-04,Brook,Ashby,1,0
  2024-09-07,Brook,Carrow,,
  2024-09-14,Ashby,Carrow,,

  """

test "repeated results get a warning, and still count" with scenarios {
  rankings = """
       1  Carrow    1510       3
       2  Ashby     1504       4
       3  Brook     1486       3
    """
  with_tool(() => {
    run = run_on(pasted_twice)
    expect run.exit_code == 0 and run.stdout.contains(rankings)
    expect run.stderr
      == "tuner: warning: repeated results: 2, the latest on 2024-05-04 (Ashby and Brook)\n"
  })
}

test "a mistyped year gets a warning, and still counts" with scenarios {
  file = """
    date,home,away,home_score,away_score
    2024-04-27,Carrow,Ashby,1,1
    2024-05-04,Ashby,Brook,2,0
    2204-09-14,Ashby,Carrow,3,0
    2024-09-07,Brook,Carrow,0,1
    2024-09-21,Brook,Ashby,,

    """
  rankings = """
    RANKINGS after the matches of 2204-09-14
    Rank  Team    Rating  Played
       1  Ashby     1520       3
       2  Carrow    1494       3
       3  Brook     1484       2
    """
  with_tool(() => {
    run = run_on(file)
    expect run.exit_code == 0 and run.stdout.contains(rankings)
    expect run.stderr == "{gap_warning} 1, the latest from 2024-09-07 to 2204-09-14\n"
  })
}

const gap_warning = "tuner: warning: gaps of over 300 days between results:"

test "301 days are a gap, but 300 aren't, and nor is the wait for a fixture" with scenarios {
  file = """
    date,home,away,home_score,away_score
    2023-05-06,Ashby,Brook,2,0
    2024-03-02,Brook,Carrow,1,1
    2024-12-27,Carrow,Ashby,0,1
    2026-01-10,Ashby,Brook,,

    """
  with_tool(() => {
    run = run_on(file)
    expect run.exit_code == 0
    expect run.stdout.contains("2026-01-10  Ashby  Brook       36%   48%       16%")
    expect run.stderr == "{gap_warning} 1, the latest from 2023-05-06 to 2024-03-02\n"
  })
}

test "a run that prints no report gives no warning" with scenarios {
  (option, exit_code) = each(("--hold-out 2", 1), ("--chart missing/out.svg", 2))
  with_tool(() => {
    write_file("twice", pasted_twice)
    run = run_command("twice {option} {fixed_formula}")
    expect run.exit_code == exit_code and run.stdout == "" and not run.stderr.contains("warning")
  })
}

const small_league = """
  date,home,away,home_score,away_score,neutral
  2023-04-15,Ashby,Brook,2,0,
  2023-04-15,Carrow,Elmley,1,1,
  2023-04-22,Elmley,Ashby,3,0,
  2023-04-22,Brook,Carrow,0,1,
  2024-04-20,Brook,Ashby,1,1,
  2024-01-13,Ashby,Carrow,4,0,
  2024-04-27,Carrow,Brook,2,1,
  2024-09-07,Dunmore,Ashby,2,0,
  2024-09-07,Brook,Carrow,3,1,
  2024-09-14,Ashby,Brook,0,5,yes
  2024-09-14,Carrow,Dunmore,1,1,
  2024-09-15,Fenwick,Carrow,0,4,
  2024-09-21,Ashby,Garth,,,

  """

const one_formula = "--speed 15 --home-advantage 50"

fn run_weekly(file: Str, options: Str, ranges: Str = one_formula) -> CommandResult {
  write_file("results.csv", file)
  run_command(
    "results.csv --chart out.svg --min-matches 2 --margin-bonus 25 --fade 25 {ranges} {options}"
  )
}

// The run with other rankings in place of its own.
fn with_rankings(run: CommandResult, rankings: Str) -> CommandResult {
  start = run.stdout.find_bytes("RANKINGS") else panic("a report has rankings")
  end = run.stdout.find_bytes("\nNEXT WEEK") else panic("a report has odds")
  CommandResult { ..run, stdout: run.stdout[..start] + rankings + run.stdout[end..] }
}

test "--since shows what has moved in each list, and changes nothing else" with scenarios {
  rankings = """
    RANKINGS after the matches of 2024-09-15, with changes since 2024-09-07
    Rank  Move  Team     Rating  Change  Played
       1   new  Dunmore    1509      +1       2
       2     0  Brook      1505     +11       6
       2    +1  Carrow     1505     +12       7
       4    -3  Ashby      1489     -11       6

    PROVISIONAL, with fewer than 2 matches
    Team     Rating  Change  Played  Last season
    Garth      1500       0       0  none
    Fenwick    1487     -13       1  2024-25

    INACTIVE, with no result in the last two seasons
    Team    Rating  Change  Played  Last season
    Elmley    1505       0       2  2022-23

    """
  with_tool(() => {
    plain = run_weekly(small_league, "")
    plain_chart = read_file("out.svg")
    expect run_weekly(small_league, "--since 2024-09-07") == with_rankings(plain, rankings)
    expect read_file("out.svg") == plain_chart
  })
}

test "a bad --since exits with 2, and gives no report or chart" with scenarios {
  date = each("2024-02-30", "2024-9-7", "07/09/2024", "20240907", "2024-09-07T00:00:00Z")
  with_tool(() => {
    expect run_weekly(small_league, "--since {date}") == CommandResult {
      exit_code: 2,
      stderr: "tuner: --since must be a date, such as 2026-01-02 (see --help)\n",
    }

    expect read_file("out.svg") is none
  })
}

fn with_account(run: CommandResult, account: Str) -> CommandResult {
  CommandResult { ..run, stdout: "{run.stdout}\n{account}" }
}

test "--team adds an account of the whole history, and changes nothing else" with scenarios {
  account = """
    ACCOUNT of Ashby, from 1500 to 1489
    Date        Opponent  Ground   Score  Their rating  Expected  Stake  Change  Rating
    2023-04-15  Brook     home       2-0          1500    0.5715  18.75      +8    1508
    2023-04-22  Elmley    away       0-3          1501    0.4384  18.75      -8    1500
    2024-01-13  (fading)                                                      0    1500
    2024-01-13  Carrow    home       4-0          1505    0.5644  22.50     +10    1510
    2024-04-20  Brook     away       1-1          1488    0.4598  15.00      +1    1511
    2024-09-07  (fading)                                                     -3    1508
    2024-09-07  Dunmore   away       0-2          1500    0.4398  18.75      -8    1500
    2024-09-14  Brook     neutral    0-5          1494    0.5086  22.50     -11    1489
    Matches up to 2023-24 were used in the tuning.

    """
  with_tool(() => {
    plain = run_weekly(small_league, "")
    plain_chart = read_file("out.svg")
    expect run_weekly(small_league, "--team ashby") == with_account(plain, account)
    expect read_file("out.svg") == plain_chart
  })
}

test "a team that was inactive is new, and its account begins after the date" with scenarios {
  file = """
    date,home,away,home_score,away_score,neutral
    2021-04-17,Holt,Ashby,3,0,
    2021-04-24,Brook,Holt,0,2,
    2021-10-09,Ashby,Brook,2,1,
    2022-04-23,Carrow,Ashby,1,0,
    2022-04-30,Brook,Carrow,0,0,
    2022-10-08,Ashby,Brook,1,0,
    2023-04-22,Brook,Ashby,0,2,
    2023-04-29,Brook,Ashby,1,2,
    2023-09-09,Brook,Holt,1,1,
    2023-09-16,Ashby,Brook,0,1,

    """
  rankings = """
    RANKINGS after the matches of 2023-09-16, with changes since 2023-08-31
    Rank  Move  Team   Rating  Change  Played
       1   new  Holt     1518      -9       3
       2    -1  Ashby    1506     -40       7
       3     0  Brook    1466     +52       8

    INACTIVE, with no result in the last two seasons
    Team    Rating  Change  Played  Last season
    Carrow    1510      -3       2  2021-22

    """
  account = """
    ACCOUNT of Holt, from 1527 to 1518
    Date        Opponent  Ground  Score  Their rating  Expected  Stake  Change  Rating
    2023-09-09  (fading)                                                    -7    1520
    2023-09-09  Brook     away      1-1          1436    0.5488  40.00      -2    1518

    """
  ranges = "--speed 10:40:10 --home-advantage 0:100:50"
  with_tool(() => {
    expect run_weekly(file, "--since 2023-08-31 --team Holt", ranges)
      == with_account(with_rankings(run_weekly(file, "", ranges), rankings), account)

    // Holt sat out two of the tuning seasons, and a fading isn't a forecast.
    longer = run_weekly(file, "--since 2021-04-24 --team Holt", ranges).stdout
    expect longer.count("(fading)") == 3 and not longer.contains("were used in the tuning")
  })
}

const early_results = """
  date,home,away,home_score,away_score,neutral
  2024-04-20,Ashby,King's Lynn,2,0,
  2024-04-27,Carrow,King's Lynn,1,3,
  2024-09-07,King's Lynn,Ashby,1,1,

  """

test "one day's matches are in order of opponent, ground and score" with scenarios {
  busy_day = """
    2024-09-14,King's Lynn,Carrow,10,2,
    2024-09-14,King's Lynn,Carrow,2,4,
    2024-09-14,Carrow,King's Lynn,0,1,
    2024-09-14,King's Lynn,Ashby,0,1,yes

    """
  rankings = """
    RANKINGS after the matches of 2024-09-14, with changes since 2024-09-07
    Rank  Move  Team         Rating  Change  Played
       1     0  Ashby          1514      +7       3
       2     0  King's Lynn    1502      +1       7
       3   new  Carrow         1484      -8       4

    """
  account = """
    ACCOUNT of King's Lynn, from 1501 to 1502
    Date        Opponent  Ground   Score  Their rating  Expected  Stake  Change  Rating
    2024-09-14  Ashby     neutral    0-1          1507    0.4914  15.00      -7    1494
    2024-09-14  Carrow    away       1-0          1492    0.4413  15.00      +8    1502
    2024-09-14  Carrow    home       2-4          1492    0.5841  18.75     -11    1491
    2024-09-14  Carrow    home      10-2          1492    0.5841  26.25     +11    1502

    """
  with_tool(() => {
    plain = run_weekly(early_results + busy_day, "")
    expect plain.stderr.contains("repeated results: 2")
    expect run_weekly(early_results + busy_day, `--since 2024-09-07 --team "KING’S  LYNN"`)
      == with_account(with_rankings(plain, rankings), account)
  })
}

test "the date may be before the first result" with scenarios {
  rankings = """
    RANKINGS after the matches of 2024-09-07, with changes since 2020-01-01
    Rank  Move  Team         Rating  Change  Played
       1   new  Ashby          1507      +7       2
       2   new  King's Lynn    1501      +1       3

    PROVISIONAL, with fewer than 2 matches
    Team    Rating  Change  Played  Last season
    Carrow    1492      -8       1  2023-24

    """
  account = """
    ACCOUNT of Carrow (provisional), from 1500 to 1492
    Date        Opponent     Ground  Score  Their rating  Expected  Stake  Change  Rating
    2024-04-27  King's Lynn  home      1-3          1492    0.5827  18.75     -11    1489
    2024-09-07  (fading)                                                       +3    1492
    Matches up to 2023-24 were used in the tuning.

    """
  with_tool(() => {
    expect run_weekly(early_results, "--since 2020-01-01 --team Carrow")
      == with_account(with_rankings(run_weekly(early_results, ""), rankings), account)
  })
}

test "nothing has moved since the latest result, and a new team has nothing to show"
    with scenarios {
  rankings = """
    RANKINGS after the matches of 2024-09-15, with changes since 2024-09-15
    Rank  Move  Team     Rating  Change  Played
       1     0  Dunmore    1509       0       2
       2     0  Brook      1505       0       6
       2     0  Carrow     1505       0       7
       4     0  Ashby      1489       0       6

    PROVISIONAL, with fewer than 2 matches
    Team     Rating  Change  Played  Last season
    Garth      1500       0       0  none
    Fenwick    1487       0       1  2024-25

    INACTIVE, with no result in the last two seasons
    Team    Rating  Change  Played  Last season
    Elmley    1505       0       2  2022-23

    """
  account = "ACCOUNT of Garth (provisional), from 1500 to 1500\nNothing to show.\n"
  with_tool(() => {
    expect run_weekly(small_league, "--since 2024-09-15 --team Garth")
      == with_account(with_rankings(run_weekly(small_league, ""), rankings), account)
  })
}

test "an unknown --team exits with 2, and gives no report or chart" with scenarios {
  name = each("Ashby Town", "Áshby’s", "")
  with_tool(() => {
    expect run_weekly(small_league, "--team \"{name}\"") == CommandResult {
      exit_code: 2,
      stderr: "tuner: --team: \"{name}\" is in no result or fixture\n",
    }

    expect read_file("out.svg") is none
  })
}

test "a control character in a name doesn't reach the account's heading" with scenarios {
  with_tool(() => {
    report = run_weekly(small_league.replace("Ashby", "Ash\u{1b}by"), "--team Ash\u{1b}by").stdout
    expect report.contains("ACCOUNT of Ash\u{fffd}by, from") and not report.contains("\u{1b}")
  })
}

// Holt is inactive, and Garth has only a fixture.
const cup_league = """
  date,home,away,home_score,away_score,neutral
  2022-09-03,Ashby,Holt,0,3,
  2022-09-10,Holt,Brook,2,0,
  2022-09-17,Brook,Carrow,1,1,
  2023-09-09,Ashby,Brook,2,0,
  2023-09-16,Carrow,Ashby,4,0,
  2023-09-23,"Lynn, King's",Carrow,0,2,
  2023-09-30,Brook,"Lynn, King's",1,1,yes
  2024-09-07,Ashby,Brook,0,2,
  2024-09-14,Carrow,"Lynn, King's",3,0,
  2024-09-21,Ashby,Carrow,,,
  2024-10-19,Garth,Brook,,,

  """

const cup_formula = "--speed 40 --home-advantage 50"

fn run_cup(matches: [Str], options: Str = cup_formula, file: Str = cup_league) -> CommandResult {
  write_file("results.csv", file)
  asked = matches.map(cells => "--match '{cells}'").join(" ")
  run_command(
    "results.csv --chart out.svg --min-matches 2 --margin-bonus 50 --fade 50 {options} {asked}"
  )
}

// Checks that the matches add this table after next week's odds, and change nothing else.
fn expect_odds(
  matches: [Str],
  odds_table: Str,
  options: Str = cup_formula,
  file: Str = cup_league,
) {
  plain = run_cup([], options, file)
  plain_chart = read_file("out.svg")
  stdout = plain.stdout.replace("\nACCURACY", "\nODDS ON REQUEST\n{odds_table}\n\nACCURACY")
  expect plain.exit_code == 0
  expect run_cup(matches, options, file) == CommandResult { ..plain, stdout }
  expect read_file("out.svg") == plain_chart
}

test "--match adds a row for each match, in the order given and marked as next week's are"
    with scenarios {
  odds_table = """
    Date        Home    Away                 Home win  Draw  Away win
    2025-01-11  Carrow  Ashby                     59%   24%       17%
    2024-11-02  Brook   Garth (provisional)       38%   29%       33%  neutral ground
    """
  with_tool(
    () => expect_odds(["2025-01-11,Carrow,Ashby", "2024-11-02,Brook,Garth,yes"], odds_table)
  )
}

test "ratings fade once for a match in any later season" with scenarios {
  matches: [Str] = ["2025-06-30,Carrow,Ashby", "2025-07-01,Carrow,Ashby", "2030-01-05,Carrow,Ashby"]
  odds_table = """
    Date        Home    Away   Home win  Draw  Away win
    2025-06-30  Carrow  Ashby       59%   24%       17%
    2025-07-01  Carrow  Ashby       51%   27%       22%
    2030-01-05  Carrow  Ashby       51%   27%       22%
    """
  with_tool(() => expect_odds(matches, odds_table))
}

test "one of next week's matches has the same odds on request, on the same ground" with scenarios {
  fixture = "2024-09-21,Ashby,Carrow"
  odds_table = """
    Date        Home   Away    Home win  Draw  Away win
    2024-09-21  Ashby  Carrow       28%   28%       44%
    2024-09-21  Ashby  Carrow       22%   27%       51%  neutral ground
    2024-09-21  Ashby  Carrow       28%   28%       44%
    """
  with_tool(() => {
    expect run_cup([]).stdout.contains("2024-09-21  Ashby  Carrow       28%   28%       44%\n")
    expect_odds(["{fixture},", "{fixture},1", "{fixture},no"], odds_table)
  })
}

test "a requested team keeps its usual spelling, and may be inactive" with scenarios {
  odds_table = """
    Date        Home          Away  Home win  Draw  Away win
    2024-12-26  Lynn, King's  Holt       35%   29%       36%
    """
  with_tool(() => expect_odds([`2024-12-26,"LYNN,  KING’S", holt`], odds_table))
}

test "--match works with tuning, --since and --team" with scenarios {
  options = "--speed 10:40:10 --home-advantage 0:100:50 --since 2024-09-07 --team Carrow"
  odds_table = """
    Date        Home   Away    Home win  Draw  Away win
    2024-10-05  Brook  Carrow       37%   29%       34%
    """
  with_tool(() => expect_odds(["2024-10-05,Brook,Carrow"], odds_table, options))
}

test "--match follows --season-start, and needs no fixture to come" with scenarios {
  // Every fixture is overdue, and the seasons have the same results as if they began in July.
  file = cup_league.replace("2024-09-21", "2024-09-14").replace("2024-10-19", "2024-09-01")
  matches: [Str] = ["2024-09-15,Carrow,Ashby", "2025-01-01,Carrow,Ashby"]
  odds_table = """
    Date        Home    Away   Home win  Draw  Away win
    2024-09-15  Carrow  Ashby       59%   24%       17%
    2025-01-01  Carrow  Ashby       51%   27%       22%
    """
  with_tool(() => expect_odds(matches, odds_table, "{cup_formula} --season-start 1", file))
}

test "a match that can't have odds exits with 2, and gives no report or chart" with scenarios {
  (cells, reason) = each(
    ("2025-01-11,Brook,Ashby Town", "\"Ashby Town\" is in no result or fixture"),
    ("2025-01-11,Carrow,carrow", "a team can't play itself"),
    ("2025-02-30,Carrow,Ashby", "date: must be a date, such as 2026-01-02"),
    ("2025-01-11,Carrow,Ashby,2", "neutral should be yes, no, true, false, 1, 0 or blank"),
    ("", "give a date, two teams and perhaps neutral, and quote a name that has a comma"),
    ("2024-09-07,Ashby,Brook", "the date must be after the latest result, on 2024-09-14"),
    ("2024-09-14,Ashby,Brook", "the date must be after the latest result, on 2024-09-14"),
  )
  with_tool(() => {
    expect run_cup(["2025-01-11,Carrow,Ashby", cells])
      == CommandResult { exit_code: 2, stderr: "tuner: --match \"{cells}\": {reason}\n" }
    expect read_file("out.svg") is none
  })
}

test "a file with no results has too few seasons, even with --match" with scenarios {
  with_tool(() => {
    expect run_cup(["2025-01-11,Ayr,Bath"], file: "{header}2025-01-11,Ayr,Bath,,,")
      == refusal("2 seasons of results are needed to tune and check, but found 0")
  })
}

const chart_refusal = CommandResult {
  exit_code: 2,
  stderr: "tuner: --chart would replace a file that isn't empty and doesn't begin with <svg\n",
}

test "leaving out the chart's name doesn't destroy results" with scenarios {
  with_tool(() => {
    write_file("a.csv", small_league)
    run = run_command("--chart a.csv in {fixed_formula}")
    expect read_file("a.csv") == small_league
    expect run == chart_refusal
  })
}

test "a chart replaces a file just if it's empty or begins with <svg" (rest: List<u8>)
    with scenarios {
  start: Str =
    sim.one_of(["", "<svg", "<sv", "<SVG", " <svg", "\u{feff}<svg", "<?xml?><svg", header])
  contents = concat([start, rest])
  with_tool(() => {
    plain = run_command("in --chart new.svg {fixed_formula}")
    write_file("old.svg", contents)
    run = run_command("in --chart old.svg {fixed_formula}")
    if contents.is_empty() or contents.starts_with("<svg") {
      expect run == plain and read_file("old.svg") == read_file("new.svg")
    } else {
      expect read_file_bytes("old.svg") == contents and run == chart_refusal
    }
  })
}

const neutral_draws = """
  yes,2023-09-01,Ashby,Brook,1,1
  yes,2024-09-01,Ashby,Brook,1,1

  """

fn run_draws(heading: Str, more_rows: Str = "", options: Str = "") -> CommandResult {
  write_file("draws", "{heading},date,home,away,home_score,away_score\n{neutral_draws}{more_rows}")
  run_command("draws --speed 40 --home-advantage 100 --margin-bonus 0 --fade 0 {options}")
}

test "what can't be seen in its heading doesn't lose the neutral column" with scenarios {
  heading =
    each("neutral\u{a0}", "\u{200b}neutral", "\"\u{feff}neutral\"", "\u{feff}\u{feff}neutral")
  with_tool(() => {
    expect run_draws(heading).stdout.contains("Ashby    1500       2  2024-25\nBrook    1500")
  })
}

test "a ditto mark that a spreadsheet saved isn't a team, in a result or a fixture" with scenarios {
  (row, line) = each(("2024-01-13,Ashby", 7), ("2024-09-21,Ashby", 14))
  file = small_league.replace(row, row.replace("Ashby", each(`""""`, "”")))
  with_tool(() => {
    expect run_on(file) == refusal("a team's name has no letter or digit, on line {line}")
  })
}

const cup_final = "yes,2024-09-08,Ashby,Brook,,\n"

test "a match that's listed on neutral ground has the same odds on request" with scenarios {
  row = "2024-09-08  Ashby (provisional)  Brook (provisional)       25%   50%       25%  neutral ground\n"
  with_tool(() => {
    expect run_draws("neutral", cup_final).stdout.count(row) == 1
    expect run_draws("neutral", cup_final, "--match 2024-09-08,Ashby,Brook").stdout.count(row) == 2
  })
}

const mixed_grounds = """
  date,home,away,home_score,away_score,neutral
  2023-09-02,Ashby,Brook,1,1,yes
  2023-12-09,Brook,Carrow,3,0,
  2024-03-02,Carrow,Ashby,0,1,yes
  2024-05-04,Ashby,Brook,2,0,
  2024-09-07,Brook,Ashby,2,1,yes
  2024-09-14,Carrow,Brook,0,2,
  2024-09-21,Ashby,Brook,,,yes
  2024-09-22,Carrow,Ashby,,,
  2024-11-02,Brook,Carrow,,,yes

  """

const mixed_formula = "--speed 40 --home-advantage 100 --fade 25"

test "a --match takes its fixture's ground, unless it has a fourth cell" with scenarios {
  matches: [Str] = [
    "2024-09-21,Ashby,Brook",
    "2024-09-21,brook,ASHBY",
    "2024-11-02,Brook,Carrow",
    "2024-09-22,Carrow,Ashby",
    "2024-09-22,Ashby,Brook",
    "2024-09-21,Ashby,Brook,no",
    "2024-09-21,Ashby,Brook,",
  ]
  odds_table = """
    Date        Home    Away    Home win  Draw  Away win
    2024-09-21  Ashby   Brook        30%   26%       44%  neutral ground
    2024-09-21  Brook   Ashby        44%   26%       30%  neutral ground
    2024-11-02  Brook   Carrow       55%   23%       22%  neutral ground
    2024-09-22  Carrow  Ashby        41%   26%       33%
    2024-09-22  Ashby   Brook        45%   25%       30%
    2024-09-21  Ashby   Brook        45%   25%       30%
    2024-09-21  Ashby   Brook        45%   25%       30%
    """
  with_tool(() => expect_odds(matches, odds_table, mixed_formula, mixed_grounds))
}

const mixed_report = """
  FORMULA, the best of 1 formula on 4 matches in 2023-24
  Update speed        40  points at stake in a match  (fixed)
  Home advantage     100  points                      (fixed)
  Winning margin     50%  more for each doubling      (fixed)
  Off-season fading  25%  of the way back to 1500     (fixed)
  Seasons begin in July. Equal sides draw 26.01% of the time.

  RANKINGS after the matches of 2024-09-14
  Rank  Team    Rating  Played
     1  Brook     1556       5
     2  Ashby     1509       4
     3  Carrow    1435       3

  NEXT WEEK'S ODDS
  Date        Home    Away   Home win  Draw  Away win
  2024-09-21  Ashby   Brook       30%   26%       44%  neutral ground
  2024-09-22  Carrow  Ashby       41%   26%       33%

  ACCURACY on the seasons that were kept out of the tuning
  Season   Matches   Error  Baseline  Home won  Favorite won  0%         50%        100%
  2024-25        2  0.3091    0.6250     50.0%          0.0%  ··························
  All            2  0.3091    0.6250     50.0%          0.0%  ··························
  Error is the mean squared error, so lower is better. The baseline knows only who is at home.
  The percentages leave out drawn matches.

  """

test "the report is the same under any header that looks the same" with scenarios {
  hidden = "date\u{a0},home,a\u{200b}way,home_score,away_score,\u{a0}neutral\u{200b}\n"
  neutral_first = mixed_grounds.lines().map(line => {
    (rest, last) = line.cut_last(',')
    "{last else panic("it has cells")},{rest}\n"
  })

  file: Text = each(
    mixed_grounds,
    mixed_grounds.replace(header, hidden),
    "\u{feff}\u{feff}" + neutral_first.join(""),
  )
  with_tool(() => {
    expect run_cup([], mixed_formula, file) == CommandResult { stdout: mixed_report }
  })
}

test "a name may be all digits or in another script" with scenarios {
  file = mixed_grounds.replace("Ashby", "1860").replace("Brook", "Άρης").replace("Carrow", "Ψ")
  rankings = """
       1  Άρης    1556       5
       2  1860    1509       4
       3  Ψ       1435       3
    """
  with_tool(() => {
    run = run_cup([], mixed_formula, file)
    expect run.exit_code == 0 and run.stdout.contains(rankings)
  })
}
