import ./grid { Span }
import ./helpers {
  Game, history_of, history_of_games, history_of_short_careers, made_up_league, small_grid,
}
import ./history { History }

// Replays every formula by itself, and takes the first with the least error.
fn plain_best(history: History, grid: Grid) -> Candidate {
  errors = List.filled_by(
    grid.size(),
    index => replay.error_of(history.seasons, history.teams.size, grid.formula(index)),
  )
  error = errors.min() else panic("no grid is empty")
  Candidate { formula: grid.formula(errors.find(error) else panic("it's there")), error }
}

fn expect_plain_best(history: History, grid: Grid) {
  judge = Judge.new(history.seasons, history.teams.size)
  expected = plain_best(history, grid)
  expect by_trying_all(judge, grid) == expected
  expect by_sifting(judge, grid) == expected
}

test "each search finds the first formula with the least error" (games: List<Game>) {
  expect_plain_best(history_of_games(games), small_grid)
}

test "each search finds the best formula when teams' numbers pass to newcomers" (
  games: List<Game>,
) {
  history = history_of_short_careers(games)
  renumbered = careers.renumber(history.seasons, history.teams.size)
  judge = Judge.new(renumbered.seasons, renumbered.team_count)
  expected = plain_best(history, small_grid)
  expect by_trying_all(judge, small_grid) == expected
  expect by_sifting(judge, small_grid) == expected
  expect best(history.seasons, history.teams.size, small_grid) == expected
}

test "each search finds the first formula when there are no matches at all" {
  expect_plain_best(history_of([]), small_grid)
}

test "each search finds the best formula over a longer history" {
  expect_plain_best(made_up_league(each(1, 2), 4), small_grid)
}

test "when every formula ties, the first one wins" {
  grid = Grid { ..small_grid, fade: Span { first: 0, last: 50 } }
  expect_plain_best(
    history_of([each("2020-01-01,Ayr,Bath,1,0,yes", "2020-01-01,Ayr,Bath,0,0,yes")]),
    grid,
  )
}

test "ratings that are too large for the screen are judged without it" {
  routs = List.filled(each(7, 40), "2020-01-01,Ayr,Bath,0,65535,"[..])
  expect_plain_best(history_of(routs + ["2021-01-01,Ayr,Bath,1,0,"]), small_grid)
}

test "the busiest team's matches are counted at home and away" {
  history = history_of(["2020-01-01,Ayr,Bath,1,0,", "2021-01-01,Cork,Ayr,1,0,"])
  expect most_played(history.seasons, 3) == 2
}

test "each search finds the best formula when clashes put the floors below zero" {
  var rows = List<Text>()
  for i in 0..60 { rows.push("{2000 + i / 20}-01-01,Ayr,Bath,{i % 3},1,") }
  expect_plain_best(history_of(rows.map(row => row[..])), small_grid)
}

test "the winner is the same in whatever order the cores take and finish their jobs" {
  history = made_up_league(4, 2)
  expected = plain_best(history, small_grid)
  simulate(only: [], () => {
    expect by_sifting(Judge.new(history.seasons, history.teams.size), small_grid) == expected
  })
}

test "reports are only trusted if they have every family, and a limit that some formula has met" {
  history = made_up_league(4, 2)
  judge = Judge.new(history.seasons, history.teams.size)
  course = Course.of(judge.seasons, judge.team_count, small_grid.boldest()) else panic("it's usual")
  families = small_grid.families()
  winner = plain_best(history, small_grid)
  reports = [Int.max_value(), winner.error - 1].map(limit => {
    List.filled_by(families.size, number => Report {
      job: Job { number, limit },
      found: sift_family(judge, course, families[number], limit, small_grid),
    })
  })

  expect conclude(judge, small_grid, families, reports[0]) == winner
  expect conclude(judge, small_grid, families, reports[0][1..]) is none
  expect conclude(judge, small_grid, families, reports[1]) is none
}

// This one is short enough to be run in many orders.
test "the first of the families that tie wins, whichever core reports first" {
  history = history_of(["2020-01-01,Ayr,Bath,1,0,yes"])
  zero = Span { first: 0, last: 0 }
  grid = Grid {
    speed: Span { first: 17, last: 19 },
    home_advantage: zero,
    margin_bonus: zero,
    fade: zero,
  }

  simulate(only: [], () => {
    expect by_sifting(Judge.new(history.seasons, 2), grid).formula == grid.formula(0)
  })
}
