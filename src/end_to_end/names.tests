// Which names are teams, and which are the same team, as the report shows them.
import server/scenarios
import ../main { refusal, run_on, with_tool }
import ./leagues { desk_options, mixed_grounds, mixed_options, small_league }

test "a space or an apostrophe doesn't split a club, but an accent does" with scenarios {
  file = """
    date,home,away,home_score,away_score
    2024-04-20,King's  Lynn,Málaga,2,0
    2024-04-27,Malaga,King's Lynn,1,1
    2024-05-04,Málaga,KING‘S LYNN,0,1
    2024-09-07,King’s Lynn,Malaga,4,0

    """
  rankings = """
    Rank  Team         Rating  Played
       1  King’s Lynn    1535       4
       2  Malaga         1483       2
       3  Málaga         1482       2

    NEXT WEEK'S ODDS
    """
  with_tool(() => {
    run = run_on(file, desk_options)
    expect run.stdout.contains(rankings) and run.exit_code == 0 and run.stderr == ""
  })
}

test "a name may be all digits or in another script" with scenarios {
  file = mixed_grounds.replace("Ashby", "1860").replace("Brook", "Άρης").replace("Carrow", "Ψ")
  rankings = """
       1  Άρης    1556       5
       2  1860    1509       4
       3  Ψ       1435       3
    """
  with_tool(() => {
    run = run_on(file, "{mixed_options} --chart out.svg")
    expect run.exit_code == 0 and run.stdout.contains(rankings)
  })
}

test "a ditto mark that a spreadsheet saved isn't a team, in a result or a fixture" with scenarios {
  (row, line) = each(("2024-01-13,Ashby", 7), ("2024-09-21,Ashby", 14))
  file = small_league.replace(row, row.replace("Ashby", each(`""""`, "”")))
  with_tool(() => {
    expect run_on(file, desk_options)
      == refusal(1, "a team's name has no letter or digit, on line {line}")
  })
}

test "a hyphen splits a club, a misspelled heading is ignored, and the last --team is shown"
    with scenarios {
  file = """
    date,home,away,home_score,away_score,nuetral
    2023-09-02,Ashby Town,Brook,1,1,yes
    2023-12-09,Brook,Carrow,3,0,
    2024-03-02,Carrow,Ashby Town,0,1,yes
    2024-05-04,Ashby-Town,Brook,2,0,
    2024-09-07,Brook,Ashby Town,2,1,yes
    2024-09-21,Ashby Town,Carrow,,,yes

    """
  expected = """
    FORMULA, the best of 1 formula on 4 matches in 2023-24
    Update speed        40  points at stake in a match  (fixed)
    Home advantage     100  points                      (fixed)
    Winning margin     50%  more for each doubling      (fixed)
    Off-season fading  25%  of the way back to 1500     (fixed)
    Seasons begin in July. Equal sides draw 26.78% of the time.

    RANKINGS after the matches of 2024-09-07
    Rank  Team        Rating  Played
       1  Brook         1517       4
       2  Ashby Town    1499       3
       3  Carrow        1466       2

    PROVISIONAL, with fewer than 2 matches
    Team        Rating  Played  Last season
    Ashby-Town    1518       1  2023-24

    NEXT WEEK'S ODDS
    Date        Home        Away    Home win  Draw  Away win
    2024-09-21  Ashby Town  Carrow       57%   23%       20%

    ACCURACY on the seasons that were kept out of the tuning
    Season   Matches   Error  Baseline  Home won  Favorite won  0%         50%        100%
    2024-25        1  0.1414    0.1406    100.0%        100.0%  ██████████████████████████
    All            1  0.1414    0.1406    100.0%        100.0%  ██████████████████████████
    Error is the mean squared error, so lower is better. The baseline knows only who is at home.
    The percentages leave out drawn matches.

    ACCOUNT of Brook, from 1500 to 1517
    Date        Opponent    Ground  Score  Their rating  Expected  Stake  Change  Rating
    2023-09-02  Ashby Town  away      1-1          1500    0.3599  40.00      +6    1506
    2023-12-09  Carrow      home      3-0          1500    0.6480  60.00     +21    1527
    2024-05-04  Ashby-Town  away      0-2          1500    0.3965  60.00     -24    1503
    2024-09-07  (fading)                                                      -1    1502
    2024-09-07  Ashby Town  home      2-1          1514    0.6240  40.00     +15    1517
    Matches up to 2023-24 were used in the tuning.

    """
  with_tool(() => {
    expect run_on(file, "{mixed_options} --team Carrow --team Brook").stdout == expected
  })
}
