// Which names are teams, and which are the same team, as the report shows them.
import server/scenarios
import ../main { refusal, run_on, with_tool }
import ./leagues { desk_options, mixed_grounds, mixed_options, small_league }

test "a space or an apostrophe doesn't split a club, but an accent does" with scenarios {
  file = """
    date,home,away,home_score,away_score
    2024-04-20,King's  Lynn,Málaga,2,0
    2024-04-27,Malaga,King's Lynn,1,1
    2024-05-04,Málaga,KING‘S LYNN,0,1
    2024-09-07,King’s Lynn,Malaga,4,0

    """
  rankings = """
    Rank  Team         Rating  Played
       1  King’s Lynn    1535       4
       2  Malaga         1483       2
       3  Málaga         1482       2

    NEXT WEEK'S ODDS
    """
  with_tool(() => {
    run = run_on(file, desk_options)
    expect run.stdout.contains(rankings) and run.exit_code == 0 and run.stderr == ""
  })
}

test "a name may be all digits or in another script" with scenarios {
  file = mixed_grounds.replace("Ashby", "1860").replace("Brook", "Άρης").replace("Carrow", "Ψ")
  rankings = """
       1  Άρης    1556       5
       2  1860    1509       4
       3  Ψ       1435       3
    """
  with_tool(() => {
    run = run_on(file, "{mixed_options} --chart out.svg")
    expect run.exit_code == 0 and run.stdout.contains(rankings)
  })
}

test "a ditto mark that a spreadsheet saved isn't a team, in a result or a fixture" with scenarios {
  (row, line) = each(("2024-01-13,Ashby", 7), ("2024-09-21,Ashby", 14))
  file = small_league.replace(row, row.replace("Ashby", each(`""""`, "”")))
  with_tool(() => {
    expect run_on(file, desk_options)
      == refusal(1, "a team's name has no letter or digit, on line {line}")
  })
}
