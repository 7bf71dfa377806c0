import ./helpers { Game, history_of, history_of_games, small_grid }
import ./elo

test "a winner in the last, partial batch is found" {
  history =
    history_of(["2020-01-01,Ayr,Bath,9,0,", "2020-01-02,Ayr,Bath,9,0,", "2021-01-01,Ayr,Bath,0,1,"])
  expect tune(history, small_grid, none).replay.ratings.formula
    == elo.Formula { speed: 90, home_advantage: 150, margin_bonus: 50, fade: 0 }
}

test "held-out results have no say in the formula" (
  earlier: List<Game>,
  first: Game,
  a: List<Game>,
  b: List<Game>,
) {
  tuning_games = ([first] + earlier).map(game => Game { ..game, quarter: game.quarter % 18 })
  formulas = [a, b].map(later => {
    last_season = ([first] + later).map(game => Game { ..game, quarter: 18 + game.quarter % 2 })
    tune(history_of_games(tuning_games + last_season), small_grid, 1).replay.ratings.formula
  })

  expect formulas[0] == formulas[1]
}

test "a fifth of the seasons are held out, rounding up" {
  expect [2, 5, 6, 40].map(found => count_tuning_seasons(found, none)) == [1, 4, 4, 32]
  expect count_tuning_seasons(0, none) fails TooFewSeasons { found: 0, needed: 2 }
  expect count_tuning_seasons(3, 3) fails TooFewSeasons { found: 3, needed: 4 }
}

// Teams are numbered as the file first names them, which the proofs take as given.
test "held-out rows at the top of the file don't change the formula" (
  earlier: List<Game>,
  first: Game,
  later: List<Game>,
) {
  tuning_games = ([first] + earlier).map(game => Game { ..game, quarter: game.quarter % 18 })
  last_season = (later + [first]).map(game => Game { ..game, quarter: 18 + game.quarter % 2 })
  expect tune(history_of_games(last_season + tuning_games), small_grid, 1).replay.ratings.formula
    == tune(history_of_games(tuning_games + last_season), small_grid, 1).replay.ratings.formula
}
