import random
import ./helpers { Game, history_of, history_of_games }
import ./history { History }
import ./replay as plain

fn expect_plain_errors(history: History, formulas: [Formula]) {
  expect total_errors(history.seasons, history.teams.size, formulas)
    == formulas.map(formula => plain.error_of(history.seasons, history.teams.size, formula))
}

fn full_batch(seed: Int) -> List<Formula> {
  var rng = random.new(seed), formulas = List<Formula>()
  for _ in 0..width {
    formulas.push(Formula {
      speed: 1 + rng.below(100),
      home_advantage: rng.below(401),
      margin_bonus: rng.below(201),
      fade: rng.below(101),
    })
  }

  formulas
}

const wildest = Formula { speed: 100, home_advantage: 400, margin_bonus: 200, fade: 99 }

test "each lane has the plain replay's error" (games: List<Game>, formulas: List<Formula>) {
  expect_plain_errors(history_of_games(games), formulas.first_items(width))
}

test "every lane is right over a long history" {
  var rng = random.new(7), games = List<Game>()
  for _ in 0..500 {
    games.push(Game {
      quarter: rng.below(20),
      home: rng.below(5),
      away_offset: 1 + rng.below(4),
      home_score: u16(rng.below(6)),
      away_score: u16(rng.below(4)),
      is_neutral: rng.chance(0.2),
    })
  }

  expect_plain_errors(history_of_games(games), full_batch(each(1, 2)))
}

test "lanes are right for the largest upsets, and for leads off the end of the curve" {
  rows = List.filled(50, "2020-01-01,Ayr,Bath,0,65535,"[..]) + [
    "2020-01-02,Ayr,Bath,65535,0,",
    "2020-01-02,Bath,Ayr,0,65535,",
    "2021-01-01,Ayr,Bath,1,0,",
  ]
  expect_plain_errors(history_of(rows), [wildest] + full_batch(3)[1..])
}

test "fading is exact for any rating that a lane can hold" (offset: i32, percent: elo.Percent) {
  var row = [offset; width]
  fade(edit row, [i32(percent); width])
  expect elo.starting_rating + Int(row[0])
    == Formula { ..wildest, fade: percent }.faded(elo.starting_rating + Int(offset))
}
