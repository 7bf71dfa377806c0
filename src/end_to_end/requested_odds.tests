// The odds that --match asks for.
import server/scenarios { read_file }
import ../helpers { header }
import ../main { Sections, expect_only_changes, refusal, run_on, with_tool }
import ./leagues { draws_formula, equal_sides, mixed_grounds, mixed_options, neutral_draws }

// Holt is inactive, and Garth has only a fixture.
const cup_league = """
  date,home,away,home_score,away_score,neutral
  2022-09-03,Ashby,Holt,0,3,
  2022-09-10,Holt,Brook,2,0,
  2022-09-17,Brook,Carrow,1,1,
  2023-09-09,Ashby,Brook,2,0,
  2023-09-16,Carrow,Ashby,4,0,
  2023-09-23,"Lynn, King's",Carrow,0,2,
  2023-09-30,Brook,"Lynn, King's",1,1,yes
  2024-09-07,Ashby,Brook,0,2,
  2024-09-14,Carrow,"Lynn, King's",3,0,
  2024-09-21,Ashby,Carrow,,,
  2024-10-19,Garth,Brook,,,

  """

const cup_options = "--min-matches 2 --speed 40 --home-advantage 50 --margin-bonus 50 --fade 50"

fn asking_for(matches: [Str]) -> Text { matches.map(cells => "--match '{cells}'").join(" ") }

test "--match adds a row for each match, in the order given and marked as next week's are"
    with scenarios {
  requested_odds = """
    Date        Home    Away                 Home win  Draw  Away win
    2025-01-11  Carrow  Ashby                     59%   24%       17%
    2024-11-02  Brook   Garth (provisional)       38%   29%       33%  neutral ground
    """
  asked = asking_for(["2025-01-11,Carrow,Ashby", "2024-11-02,Brook,Garth,yes"])
  with_tool(() => {
    expect_only_changes(cup_league, cup_options, asked, Sections { requested_odds })
  })
}

test "ratings fade once for a match in any later season" with scenarios {
  matches: [Str] = ["2025-06-30,Carrow,Ashby", "2025-07-01,Carrow,Ashby", "2030-01-05,Carrow,Ashby"]
  requested_odds = """
    Date        Home    Away   Home win  Draw  Away win
    2025-06-30  Carrow  Ashby       59%   24%       17%
    2025-07-01  Carrow  Ashby       51%   27%       22%
    2030-01-05  Carrow  Ashby       51%   27%       22%
    """
  with_tool(() => {
    expect_only_changes(cup_league, cup_options, asking_for(matches), Sections { requested_odds })
  })
}

test "a requested team keeps its usual spelling, and may be inactive" with scenarios {
  requested_odds = """
    Date        Home          Away  Home win  Draw  Away win
    2024-12-26  Lynn, King's  Holt       35%   29%       36%
    """
  asked = asking_for([`2024-12-26,"LYNN,  KING’S", holt`])
  with_tool(() => {
    expect_only_changes(cup_league, cup_options, asked, Sections { requested_odds })
  })
}

test "--match works with tuning, --since and --team" with scenarios {
  options = "--min-matches 2 --speed 10:40:10 --home-advantage 0:100:50 --margin-bonus 50 --fade 50"
    + " --since 2024-09-07 --team Carrow"
  requested_odds = """
    Date        Home   Away    Home win  Draw  Away win
    2024-10-05  Brook  Carrow       37%   29%       34%
    """
  asked = asking_for(["2024-10-05,Brook,Carrow"])
  with_tool(() => {
    expect_only_changes(cup_league, options, asked, Sections { requested_odds })
  })
}

test "--match follows --season-start, and needs no fixture to come" with scenarios {
  // Every fixture is overdue, and the seasons have the same results as if they began in July.
  file = cup_league.replace("2024-09-21", "2024-09-14").replace("2024-10-19", "2024-09-01")
  matches: [Str] = ["2024-09-15,Carrow,Ashby", "2025-01-01,Carrow,Ashby"]
  requested_odds = """
    Date        Home    Away   Home win  Draw  Away win
    2024-09-15  Carrow  Ashby       59%   24%       17%
    2025-01-01  Carrow  Ashby       51%   27%       22%
    """
  options = "{cup_options} --season-start 1"
  with_tool(() => {
    expect_only_changes(file, options, asking_for(matches), Sections { requested_odds })
  })
}

test "one of next week's matches has the same odds on request, on the same ground" with scenarios {
  fixture = "2024-09-21,Ashby,Carrow"
  requested_odds = """
    Date        Home   Away    Home win  Draw  Away win
    2024-09-21  Ashby  Carrow       28%   28%       44%
    2024-09-21  Ashby  Carrow       22%   27%       51%  neutral ground
    2024-09-21  Ashby  Carrow       28%   28%       44%
    """
  with_tool(() => {
    expect run_on(cup_league, cup_options).stdout
      .contains("2024-09-21  Ashby  Carrow       28%   28%       44%\n")
    asked = asking_for(["{fixture},", "{fixture},1", "{fixture},no"])
    expect_only_changes(cup_league, cup_options, asked, Sections { requested_odds })
  })
}

test "a match that's listed on neutral ground has the same odds on request" with scenarios {
  file = neutral_draws + "yes,2024-09-08,Ashby,Brook,,\n"
  row = "2024-09-08  Ashby (provisional)  Brook (provisional)       25%   50%       25%  neutral ground\n"
  with_tool(() => {
    expect run_on(file, draws_formula).stdout.count(row) == 1
    expect run_on(file, "{draws_formula} --match 2024-09-08,Ashby,Brook").stdout.count(row) == 2
  })
}

test "a --match takes its fixture's ground, unless it has a fourth cell" with scenarios {
  matches: [Str] = [
    "2024-09-21,Ashby,Brook",
    "2024-09-21,brook,ASHBY",
    "2024-11-02,Brook,Carrow",
    "2024-09-22,Carrow,Ashby",
    "2024-09-22,Ashby,Brook",
    "2024-09-21,Ashby,Brook,no",
    "2024-09-21,Ashby,Brook,",
  ]
  requested_odds = """
    Date        Home    Away    Home win  Draw  Away win
    2024-09-21  Ashby   Brook        30%   26%       44%  neutral ground
    2024-09-21  Brook   Ashby        44%   26%       30%  neutral ground
    2024-11-02  Brook   Carrow       55%   23%       22%  neutral ground
    2024-09-22  Carrow  Ashby        41%   26%       33%
    2024-09-22  Ashby   Brook        45%   25%       30%
    2024-09-21  Ashby   Brook        45%   25%       30%
    2024-09-21  Ashby   Brook        45%   25%       30%
    """
  with_tool(() => {
    expect_only_changes(mixed_grounds, mixed_options, asking_for(matches), Sections {
      requested_odds,
    })
  })
}

test "between exactly equal sides, the odd point goes to the side that's named first"
    with scenarios {
  asked = asking_for(["2024-09-21,Ashby,Brook", "2024-09-21,Brook,Ashby"])
  expected = """
    FORMULA, the best of 1 formula on 4 matches in 2023-24
    Update speed        40  points at stake in a match  (fixed)
    Home advantage     100  points                      (fixed)
    Winning margin     50%  more for each doubling      (fixed)
    Off-season fading  25%  of the way back to 1500     (fixed)
    Seasons begin in July. Equal sides draw 27.41% of the time.

    RANKINGS after the matches of 2024-09-14
    Rank  Team     Rating  Played
       1  Carrow     1545       4
       2  Ashby      1500       2
       2  Brook      1500       2
       4  Dunmore    1455       4

    NEXT WEEK'S ODDS
    Date        Home   Away   Home win  Draw  Away win
    2024-09-21  Ashby  Brook       37%   27%       36%  neutral ground

    ODDS ON REQUEST
    Date        Home   Away   Home win  Draw  Away win
    2024-09-21  Ashby  Brook       37%   27%       36%  neutral ground
    2024-09-21  Brook  Ashby       37%   27%       36%  neutral ground

    ACCURACY on the seasons that were kept out of the tuning
    Season   Matches   Error  Baseline  Home won  Favorite won  0%         50%        100%
    2024-25        2  0.0000    0.0000         -             -
    All            2  0.0000    0.0000         -             -
    Error is the mean squared error, so lower is better. The baseline knows only who is at home.
    The percentages leave out drawn matches.

    """
  with_tool(() => {
    expect run_on(equal_sides, "{mixed_options} {asked}").stdout == expected
  })
}

test "a --match whose fixtures disagree about the ground exits with 2" with scenarios {
  file = equal_sides + "2024-09-21,Brook,Ashby,,,\n"
  reason = "only some of its fixtures are on neutral ground, so add ,yes or ,no"
  with_tool(() => {
    expect run_on(file, "{mixed_options} --match 2024-09-21,Ashby,Brook")
      == refusal(2, "--match \"2024-09-21,Ashby,Brook\": {reason}")
  })
}

test "a match that can't have odds exits with 2, and gives no report or chart" with scenarios {
  (cells, reason) = each(
    ("2025-01-11,Brook,Ashby Town", "\"Ashby Town\" is in no result or fixture"),
    ("2025-01-11,Carrow,carrow", "a team can't play itself"),
    ("2025-02-30,Carrow,Ashby", "date: must be a date, such as 2026-01-02"),
    ("2025-01-11,Carrow,Ashby,2", "neutral should be yes, no, true, false, 1, 0 or blank"),
    ("", "give a date, two teams and perhaps neutral, and quote a name that has a comma"),
    ("2024-09-07,Ashby,Brook", "the date must be after the latest result, on 2024-09-14"),
    ("2024-09-14,Ashby,Brook", "the date must be after the latest result, on 2024-09-14"),
  )
  with_tool(() => {
    asked = asking_for(["2025-01-11,Carrow,Ashby", cells])
    expect run_on(cup_league, "{cup_options} --chart out.svg {asked}")
      == refusal(2, "--match \"{cells}\": {reason}")
    expect read_file("out.svg") is none
  })
}

test "a file with no results has too few seasons, even with --match" with scenarios {
  with_tool(() => {
    expect run_on("{header}2025-01-11,Ayr,Bath,,,", "{cup_options} --match 2025-01-11,Ayr,Bath")
      == refusal(1, "2 seasons of results are needed to tune and check, but found 0")
  })
}
