// The warnings about repeated results and long gaps.
import server/scenarios
import ../main { run_on, with_tool }
import ./leagues { desk_options, fixed_formula }

const gap_warning = "tuner: warning: gaps of over 300 days between results:"

const pasted_twice = """
  date,home,away,home_score,away_score
  2024-05-04,Ashby,Brook,2,0
  2024-04-27,Carrow,Ashby,1,1
  2024-09-07,Brook,Carrow,0,1
  2024-04-27,Carrow,Ashby,1,1
  2024-05-04,Brook,Ashby,1,0
  2024-09-07,Brook,Carrow,,
  2024-09-14,Ashby,Carrow,,

  """

test "repeated results get a warning, and still count" with scenarios {
  rankings = """
       1  Carrow    1510       3
       2  Ashby     1504       4
       3  Brook     1486       3
    """
  with_tool(() => {
    run = run_on(pasted_twice, desk_options)
    expect run.exit_code == 0 and run.stdout.contains(rankings)
    expect run.stderr
      == "tuner: warning: repeated results: 2, the latest on 2024-05-04 (Ashby and Brook)\n"
  })
}

test "a mistyped year gets a warning, and still counts" with scenarios {
  file = """
    date,home,away,home_score,away_score
    2024-04-27,Carrow,Ashby,1,1
    2024-05-04,Ashby,Brook,2,0
    2204-09-14,Ashby,Carrow,3,0
    2024-09-07,Brook,Carrow,0,1
    2024-09-21,Brook,Ashby,,

    """
  rankings = """
    RANKINGS after the matches of 2204-09-14
    Rank  Team    Rating  Played
       1  Ashby     1520       3
       2  Carrow    1494       3
       3  Brook     1484       2
    """
  with_tool(() => {
    run = run_on(file, desk_options)
    expect run.exit_code == 0 and run.stdout.contains(rankings)
    expect run.stderr == "{gap_warning} 1, the latest from 2024-09-07 to 2204-09-14\n"
  })
}

test "301 days are a gap, but 300 aren't, and nor is the wait for a fixture" with scenarios {
  file = """
    date,home,away,home_score,away_score
    2023-05-06,Ashby,Brook,2,0
    2024-03-02,Brook,Carrow,1,1
    2024-12-27,Carrow,Ashby,0,1
    2026-01-10,Ashby,Brook,,

    """
  with_tool(() => {
    run = run_on(file, desk_options)
    expect run.exit_code == 0
    expect run.stdout.contains("2026-01-10  Ashby  Brook       36%   48%       16%")
    expect run.stderr == "{gap_warning} 1, the latest from 2023-05-06 to 2024-03-02\n"
  })
}

test "a run that prints no report gives no warning" with scenarios {
  (option, exit_code) = each(("--hold-out 2", 1), ("--chart missing/out.svg", 2))
  with_tool(() => {
    run = run_on(pasted_twice, "{option} {fixed_formula}")
    expect run.exit_code == exit_code and run.stdout == "" and not run.stderr.contains("warning")
  })
}
