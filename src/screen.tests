import random
import ./course { Course }
import ./helpers { Game, history_of, history_of_games, made_up_league, wildest }
import ./history { History }
import ./replay

// Drops a formula after each stage, and checks some of those that are left at the end. Returns the
// most that one of their errors was too low by, as a fraction.
fn expect_plain_ratings(history: History, shared: Formula, count: Size, max_advantage: Int) -> F64 {
  var rng = random.new(count), formulas = List<Formula>()
  for _ in 0..count {
    formulas.push(Formula {
      ..shared,
      home_advantage: rng.below(max_advantage + 1),
      fade: rng.below(101),
    })
  }

  course = Course.of(history.seasons, history.teams.size, shared) else fail Outgrown {}
  tables = Gains.of(shared, course.outcomes)
  var screen = Screen.new(formulas, history.teams.size), shortfall = 0.0
  for stage in course.stages {
    // Most of these hints are for nearly equal sides, and the rest are wild.
    screen.play(
      stage,
      stage.matches.map(_ => u8.wrap(rng.below(if rng.chance(0.9) { 2 } else { 256 }) - 1)),
      tables,
    )
    if screen.formulas.size > 1 {
      screen.swap_remove(rng.below(screen.formulas.size).round_down(7))
    }
  }

  for lane in 0..screen.formulas.size by 7 {
    formula = screen.formulas[lane]
    expect List.filled_by(history.teams.size, team => 1500 + Int(screen.offset(lane, team)))
      == replay.run(history.seasons, history.teams.size, formula).ratings.points
    error = replay.error_of(history.seasons, history.teams.size, formula)
    least = screen.least_error(lane)
    expect least <= error
    shortfall = max(shortfall, F64(error - least) / F64(error + 1))
  }

  shortfall
}

type Lane = Int where 0 <= it < max_formulas

test "the ratings are a plain replay's, and the error is no higher" (
  games: List<Game>,
  shared: Formula,
  last_lane: Lane,
) {
  // Ten matches with at most 300 points at stake can't outgrow a lane.
  history = history_of_games(games.first_items(10)
    .map(game => Game { ..game, home_score: game.home_score % 4, away_score: game.away_score % 4 }))

  _ = expect_plain_ratings(history, shared, last_lane + 1, shared.home_advantage)
}

test "over a usual league, the error is low by under 0.3%" {
  shared = Formula { speed: 22, home_advantage: 0, margin_bonus: 75, fade: 0 }
  expect expect_plain_ratings(made_up_league(1, 3), shared, each(1, 33, 70, 128), 150) < 0.003
}

test "ratings that outgrow 16 bits are refused" {
  history =
    history_of(List.filled(3, "2020-01-01,Ayr,Bath,65535,0,"[..]) + ["2021-01-01,Ayr,Bath,1,0,"])
  expect expect_plain_ratings(history, wildest, 1, 0) fails Outgrown {}
}

test "no rough surprise counts for more than its squared error" {
  for surprise in 0..=elo.whole {
    largest = square(i16(gains.scale * surprise + gains.tolerance))
    expect square_weight * Int(largest) - match_allowance <= surprise * surprise
  }
}

test "fading is exact for any rating that a lane can hold" (offset: i16, percent: elo.Percent) {
  var ratings = [[[offset; width]; max_vectors]]
  fade(edit ratings, 0, [i16(percent); width])
  formula = Formula { speed: 1, home_advantage: 0, margin_bonus: 0, fade: percent }
  expect 1500 + Int(ratings[0][0][0]) == formula.faded(1500 + Int(offset))
}
