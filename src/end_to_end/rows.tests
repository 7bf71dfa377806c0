// Which rows of the results file are read, which are skipped and which stop the run.
import server/scenarios
import ../helpers { header }
import ../main { refusal, run_on, with_tool }
import ./leagues { desk_options, fixed_formula, tiny_league }

test "rows of empty cells are skipped, and quoted cells are read" with scenarios {
  file = """
    date,home,away,home_score,away_score,ground
    2024-04-27,Carrow,"Ashby, North",1,1,"The ""Old"" Park"
    ,,,,,
    2024-05-04,"Ashby, North",Brook,2,0,
     , ,
    2024-09-07,Brook,Carrow,0,1,Lane
    2024-09-14,Brook,"Ashby, North",,,Lane
    ,,,,,

    """
  tables = """
       1  Ashby, North    1510       2
       1  Carrow          1510       2
       3  Brook           1479       2

    NEXT WEEK'S ODDS
    Date        Home   Away          Home win  Draw  Away win
    2024-09-14  Brook  Ashby, North       28%   50%       22%
    """
  with_tool(() => {
    run = run_on(file, desk_options)
    expect run.stdout.contains(tables) and run.exit_code == 0 and run.stderr == ""
  })
}

test "a row with something in an ignored column isn't skipped" with scenarios {
  file = """
    date,home,away,home_score,away_score,ground
    2024-05-04,Ashby,Brook,2,0,Park
    ,,,,,
    ,,,,,Lane
    2024-09-07,Brook,Ashby,1,1,Lane

    """
  with_tool(() => {
    expect run_on(file, desk_options)
      == refusal(1, "date: must be a date, such as 2026-01-02, on line 4")
  })
}

test "bad results exit with 1, and print no report" with scenarios {
  (rows, message) = each(
    ("2020-02-30,Ayr,Bath,1,0,", "date: must be a date, such as 2026-01-02, on line 2"),
    ("2020-02-03,Ayr,ayr,1,0,", "a team can't play itself, on line 2"),
    ("2020-02-03,Ayr", "a row has a different number of cells than the header, on line 2"),
    ("2020-02-03,Ayr,Bath,1,0,", "2 seasons of results are needed to tune and check, but found 1"),
    ("", "2 seasons of results are needed to tune and check, but found 0"),
  )
  with_tool(() => { expect run_on(header + rows, "") == refusal(1, message) })
}

const line_break = "a cell has a line break or isn't closed, so check the quotation marks"

test "ditto marks stop the run, whether or not their column is read" with scenarios {
  in_ground = """
    date,home,away,home_score,away_score,ground
    2024-04-20,Ashby,Brook,2,0,Park
    2024-04-27,Ashby,Carrow,1,0,"
    2024-05-04,Ashby,Dunmore,0,3,"
    2024-09-07,Brook,Ashby,1,1,Lane

    """
  in_home = """
    date,home,away,home_score,away_score
    2024-04-20,Ashby,Brook,2,0
    ,,,,
    2024-04-27,",Carrow,1,0
    2024-05-04,",Dunmore,0,3
    2024-09-07,Brook,Ashby,1,1

    """
  with_tool(() => {
    expect run_on(in_ground, desk_options) == refusal(1, "{line_break}, on line 3")
    expect run_on(in_home, desk_options) == refusal(1, "{line_break}, on line 4")
  })
}

test "a file that isn't UTF-8 is refused at its first such line" with scenarios {
  malaga = concat(["2020-01-01,M", [0xe1], "laga,Ayr,1,0,\n"])
  message = "there's a byte that isn't UTF-8, so save the file as UTF-8, on line 4"
  with_tool(() => {
    above = "{header}2020-01-01,Évry,Ayr,1,{each("0", "nil")},\r\n\n"
    expect run_on(concat([above, malaga, malaga, tiny_league[header.size..]]), desk_options)
      == refusal(1, message)
  })
}

test "a damaged file gets a report or a message, and never a panic" (position: u16, new_byte: u8?)
    with scenarios {
  var input = copy tiny_league.bytes
  index = Int(position) % input.size
  if new_byte is some(byte) { input[index] = byte } else { input.truncate(index) }
  with_tool(() => {
    run = run_on(input, fixed_formula)
    if run.exit_code == 0 {
      expect run.stdout.contains("RANKINGS")
    } else {
      expect run.exit_code == 1
      expect run.stdout == "" and run.stderr.starts_with("tuner: ")
    }
  })
}
