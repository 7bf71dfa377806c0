import ./helpers { Game, game_teams, history_of, history_of_games, season_of_quarter }

test "a short replay matches one that was worked by hand" {
  history = history_of([
    "2020-01-01,Ayr,Bath,4,0,",     // A lead of 100 expects 0.6401, and 40 * 0.3599 is 14.
    "2020-01-08,Bath,Ayr,1,1,yes",  // A lead of -28 expects 0.4598, and 20 * 0.0402 is 1.
    "2020-08-01,Bath,Ayr,0,1,",     // 13 has faded to 6, 88 expects 0.6240, and 20 * -0.624 is -12.
  ])
  formula = Formula { speed: 20, home_advantage: 100, margin_bonus: 50, fade: 50 }
  replay = run(history.seasons, 2, formula)
  expect replay.ratings.points == [1518, 1482]
  expect replay.forecasts_by_season == [[6401, 4598], [6240]]
  expect total_error(history.seasons[0], replay.forecasts_by_season[0]) == 3599 * 3599 + 402 * 402
}

// The rules as README.md gives them, with none of the program's code. It returns each team's
// rating, and the sum of the squared errors.
fn model(games: [Game], formula: Formula) -> (List<F64>, F64) {
  var ratings = List.filled(game_teams, 1500.0), error = 0.0, season = -1
  for quarter in 0..20 {
    today = games.filter(game => game.quarter == quarter)
    if not today.is_empty() and season_of_quarter(quarter) != season {
      season = season_of_quarter(quarter)
      ratings =
        ratings.map(rating => rating - ((rating - 1500.0) * F64(formula.fade) / 100.0).round())
    }

    morning = copy ratings
    for game in today {
      var lead = morning[game.home] - morning[game.away()]
      if not game.is_neutral { lead += F64(formula.home_advantage) }
      expected = (10_000.0 / (1.0 + F64(10).pow(-lead / 400.0))).round()
      margin = Int(game.home_score) - Int(game.away_score)
      surprise = 5000.0 * F64(margin.sign() + 1) - expected
      doublings = [
        2, 4, 8, 16, 32, 64, 128, 256, 512, 1024, 2048, 4096, 8192, 16_384, 32_768,
      ].count(step => margin.abs() >= step)
      gain =
        (F64(formula.speed * (100 + formula.margin_bonus * doublings)) * surprise / 1e6).round()
      ratings[game.home] += gain
      ratings[game.away()] -= gain
      error += surprise * surprise
    }
  }

  (ratings, error)
}

test "the ratings and the error are those of a plain model" (games: List<Game>, formula: Formula) {
  history = history_of_games(games)
  replay = run(history.seasons, history.teams.size, formula)
  (ratings, error) = model(games, formula)
  for number, team in history.teams {
    expect F64(replay.ratings.points[number]) == ratings[team.name.to_int() else panic("a number")]
  }

  expect F64(error_of(history.seasons, history.teams.size, formula)) == error
}

fn expectations(games: [Game], formula: Formula) -> List<Int> {
  history = history_of_games(games)
  run(history.seasons, history.teams.size, formula).forecasts_by_season
    .flat_map(season => season.map(forecast => Int(forecast)))
}

test "a forecast ignores its own day's scores and all later matches" (
  games: List<Game>,
  today: Game,
  formula: Formula,
) {
  cut_short = games.filter(game => game.quarter <= today.quarter).map(game => {
    if game.quarter < today.quarter { game } else { Game { ..game, home_score: today.home_score } }
  })

  expect expectations(cut_short, formula) == expectations(games, formula)[..cut_short.size]
}
