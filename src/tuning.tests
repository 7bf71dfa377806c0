import ./grid { Span }
import ./helpers { Game, history_of, history_of_games }

// This has 72 formulas, which is four full batches and part of another.
const small_grid = Grid {
  speed: Span { first: 10, last: 90, step: 40 },
  home_advantage: Span { first: 0, last: 150, step: 50 },
  margin_bonus: Span { first: 0, last: 50, step: 50 },
  fade: Span { first: 0, last: 100, step: 50 },
}

test "the search finds the first formula with the least error" (games: List<Game>) {
  history = history_of_games(games)
  best = search(history.seasons, history.teams.size, small_grid)
  errors = List.filled_by(small_grid.size(), index => {
    replay.error_of(history.seasons, history.teams.size, small_grid.formula(index))
  })

  expect errors.all(error => best.error <= error)
  expect best.formula == small_grid.formula(errors.find(best.error) else panic("it has no formula"))
}

test "a winner in the last, partial batch is found" {
  history =
    history_of(["2020-01-01,Ayr,Bath,9,0,", "2020-01-02,Ayr,Bath,9,0,", "2021-01-01,Ayr,Bath,0,1,"])
  expect tune(history, small_grid, none).replay.ratings.formula
    == Formula { speed: 90, home_advantage: 150, margin_bonus: 50, fade: 0 }
}

test "held-out results have no say in the formula" (
  earlier: List<Game>,
  first: Game,
  a: List<Game>,
  b: List<Game>,
) {
  tuning_games = ([first] + earlier).map(game => Game { ..game, quarter: game.quarter % 18 })
  formulas = [a, b].map(later => {
    last_season = ([first] + later).map(game => Game { ..game, quarter: 18 + game.quarter % 2 })
    tune(history_of_games(tuning_games + last_season), small_grid, 1).replay.ratings.formula
  })

  expect formulas[0] == formulas[1]
}

test "a fifth of the seasons are held out, rounding up" {
  expect [2, 5, 6, 40].map(found => count_tuning_seasons(found, none)) == [1, 4, 4, 32]
  expect count_tuning_seasons(0, none) fails TooFewSeasons { found: 0, needed: 2 }
  expect count_tuning_seasons(3, 3) fails TooFewSeasons { found: 3, needed: 4 }
}

test "the busiest team's matches are counted at home and away" {
  history = history_of(["2020-01-01,Ayr,Bath,1,0,", "2021-01-01,Cork,Ayr,1,0,"])
  expect most_played(history.seasons, 3) == 2
}
