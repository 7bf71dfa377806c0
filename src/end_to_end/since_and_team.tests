// The movement that --since shows, and the account that --team adds.
import server/scenarios { read_file }
import ../main { Sections, expect_only_changes, refusal, run_on, with_tool }
import ./leagues { small_league, weekly_options }

const early_results = """
  date,home,away,home_score,away_score,neutral
  2024-04-20,Ashby,King's Lynn,2,0,
  2024-04-27,Carrow,King's Lynn,1,3,
  2024-09-07,King's Lynn,Ashby,1,1,

  """

test "--since shows what has moved in each list, and changes nothing else" with scenarios {
  rankings = """
    RANKINGS after the matches of 2024-09-15, with changes since 2024-09-07
    Rank  Move  Team     Rating  Change  Played
       1   new  Dunmore    1509      +1       2
       2     0  Brook      1505     +11       6
       2    +1  Carrow     1505     +12       7
       4    -3  Ashby      1489     -11       6

    PROVISIONAL, with fewer than 2 matches
    Team     Rating  Change  Played  Last season
    Garth      1500       0       0  none
    Fenwick    1487     -13       1  2024-25

    INACTIVE, with no result in the last two seasons
    Team    Rating  Change  Played  Last season
    Elmley    1505       0       2  2022-23

    """
  with_tool(() => {
    expect_only_changes(small_league, weekly_options, "--since 2024-09-07", Sections { rankings })
  })
}

test "the --since date may be before the first result" with scenarios {
  rankings = """
    RANKINGS after the matches of 2024-09-07, with changes since 2020-01-01
    Rank  Move  Team         Rating  Change  Played
       1   new  Ashby          1507      +7       2
       2   new  King's Lynn    1501      +1       3

    PROVISIONAL, with fewer than 2 matches
    Team    Rating  Change  Played  Last season
    Carrow    1492      -8       1  2023-24

    """
  account = """
    ACCOUNT of Carrow (provisional), from 1500 to 1492
    Date        Opponent     Ground  Score  Their rating  Expected  Stake  Change  Rating
    2024-04-27  King's Lynn  home      1-3          1492    0.5827  18.75     -11    1489
    2024-09-07  (fading)                                                       +3    1492
    Matches up to 2023-24 were used in the tuning.

    """
  asked = "--since 2020-01-01 --team Carrow"
  with_tool(() => {
    expect_only_changes(early_results, weekly_options, asked, Sections { rankings, account })
  })
}

test "nothing has moved since the latest result, and a new team has nothing to show"
    with scenarios {
  rankings = """
    RANKINGS after the matches of 2024-09-15, with changes since 2024-09-15
    Rank  Move  Team     Rating  Change  Played
       1     0  Dunmore    1509       0       2
       2     0  Brook      1505       0       6
       2     0  Carrow     1505       0       7
       4     0  Ashby      1489       0       6

    PROVISIONAL, with fewer than 2 matches
    Team     Rating  Change  Played  Last season
    Garth      1500       0       0  none
    Fenwick    1487       0       1  2024-25

    INACTIVE, with no result in the last two seasons
    Team    Rating  Change  Played  Last season
    Elmley    1505       0       2  2022-23

    """
  account = "ACCOUNT of Garth (provisional), from 1500 to 1500\nNothing to show.\n"
  asked = "--since 2024-09-15 --team Garth"
  with_tool(() => {
    expect_only_changes(small_league, weekly_options, asked, Sections { rankings, account })
  })
}

test "a bad --since exits with 2, and gives no report or chart" with scenarios {
  date = each("2024-02-30", "2024-9-7", "07/09/2024", "20240907", "2024-09-07T00:00:00Z")
  with_tool(() => {
    expect run_on(small_league, "{weekly_options} --chart out.svg --since {date}")
      == refusal(2, "--since must be a date, such as 2026-01-02 (see --help)")
    expect read_file("out.svg") is none
  })
}

test "--team adds an account of the whole history, and changes nothing else" with scenarios {
  account = """
    ACCOUNT of Ashby, from 1500 to 1489
    Date        Opponent  Ground   Score  Their rating  Expected  Stake  Change  Rating
    2023-04-15  Brook     home       2-0          1500    0.5715  18.75      +8    1508
    2023-04-22  Elmley    away       0-3          1501    0.4384  18.75      -8    1500
    2024-01-13  (fading)                                                      0    1500
    2024-01-13  Carrow    home       4-0          1505    0.5644  22.50     +10    1510
    2024-04-20  Brook     away       1-1          1488    0.4598  15.00      +1    1511
    2024-09-07  (fading)                                                     -3    1508
    2024-09-07  Dunmore   away       0-2          1500    0.4398  18.75      -8    1500
    2024-09-14  Brook     neutral    0-5          1494    0.5086  22.50     -11    1489
    Matches up to 2023-24 were used in the tuning.

    """
  with_tool(() => {
    expect_only_changes(small_league, weekly_options, "--team ashby", Sections { account })
  })
}

test "a team that was inactive is new, and its account begins after the date" with scenarios {
  file = """
    date,home,away,home_score,away_score,neutral
    2021-04-17,Holt,Ashby,3,0,
    2021-04-24,Brook,Holt,0,2,
    2021-10-09,Ashby,Brook,2,1,
    2022-04-23,Carrow,Ashby,1,0,
    2022-04-30,Brook,Carrow,0,0,
    2022-10-08,Ashby,Brook,1,0,
    2023-04-22,Brook,Ashby,0,2,
    2023-04-29,Brook,Ashby,1,2,
    2023-09-09,Brook,Holt,1,1,
    2023-09-16,Ashby,Brook,0,1,

    """
  rankings = """
    RANKINGS after the matches of 2023-09-16, with changes since 2023-08-31
    Rank  Move  Team   Rating  Change  Played
       1   new  Holt     1518      -9       3
       2    -1  Ashby    1506     -40       7
       3     0  Brook    1466     +52       8

    INACTIVE, with no result in the last two seasons
    Team    Rating  Change  Played  Last season
    Carrow    1510      -3       2  2021-22

    """
  account = """
    ACCOUNT of Holt, from 1527 to 1518
    Date        Opponent  Ground  Score  Their rating  Expected  Stake  Change  Rating
    2023-09-09  (fading)                                                    -7    1520
    2023-09-09  Brook     away      1-1          1436    0.5488  40.00      -2    1518

    """
  options = "--min-matches 2 --speed 10:40:10 --home-advantage 0:100:50 --margin-bonus 25 --fade 25"
  with_tool(() => {
    expect_only_changes(file, options, "--since 2023-08-31 --team Holt", Sections {
      rankings,
      account,
    })

    // Holt sat out two of the tuning seasons, and a fading isn't a forecast.
    longer = run_on(file, "{options} --since 2021-04-24 --team Holt").stdout
    expect longer.count("(fading)") == 3 and not longer.contains("were used in the tuning")
  })
}

test "an account has one day's matches in order of opponent, ground and score" with scenarios {
  busy_day = """
    2024-09-14,King's Lynn,Carrow,10,2,
    2024-09-14,King's Lynn,Carrow,2,4,
    2024-09-14,Carrow,King's Lynn,0,1,
    2024-09-14,King's Lynn,Ashby,0,1,yes

    """
  rankings = """
    RANKINGS after the matches of 2024-09-14, with changes since 2024-09-07
    Rank  Move  Team         Rating  Change  Played
       1     0  Ashby          1514      +7       3
       2     0  King's Lynn    1502      +1       7
       3   new  Carrow         1484      -8       4

    """
  account = """
    ACCOUNT of King's Lynn, from 1501 to 1502
    Date        Opponent  Ground   Score  Their rating  Expected  Stake  Change  Rating
    2024-09-14  Ashby     neutral    0-1          1507    0.4914  15.00      -7    1494
    2024-09-14  Carrow    away       1-0          1492    0.4413  15.00      +8    1502
    2024-09-14  Carrow    home       2-4          1492    0.5841  18.75     -11    1491
    2024-09-14  Carrow    home      10-2          1492    0.5841  26.25     +11    1502

    """
  file = early_results + busy_day
  asked = `--since 2024-09-07 --team "KING’S  LYNN"`
  with_tool(() => {
    expect run_on(file, weekly_options).stderr.contains("repeated results: 2")
    expect_only_changes(file, weekly_options, asked, Sections { rankings, account })
  })
}

test "a control character in a name doesn't reach the account's heading" with scenarios {
  with_tool(() => {
    file = small_league.replace("Ashby", "Ash\u{1b}by")
    report = run_on(file, "{weekly_options} --team Ash\u{1b}by").stdout
    expect report.contains("ACCOUNT of Ash\u{fffd}by, from") and not report.contains("\u{1b}")
  })
}

test "an unknown --team exits with 2, and gives no report or chart" with scenarios {
  name = each("Ashby Town", "Áshby’s", "")
  with_tool(() => {
    expect run_on(small_league, "{weekly_options} --chart out.svg --team \"{name}\"")
      == refusal(2, "--team: \"{name}\" is in no result or fixture")
    expect read_file("out.svg") is none
  })
}
