import ./helpers { Game, history_of, history_of_games, wildest }

test "the stages have every match, and no leg can move a rating too far" (
  games: List<Game>,
  formula: Formula,
) {
  history = history_of_games(games)
  course = Course.of(history.seasons, history.teams.size, formula) else return
  expect course.stages.flat_map(stage => copy stage.matches)
    == history.seasons.flat_map(season => copy season.matches)
  expect course.stages.count(stage => stage.begins_season) == history.seasons.size

  var moves = List.filled(history.teams.size, 0)
  for stage in course.stages {
    if stage.begins_leg { moves.fill(0) }
    for played in stage.matches {
      expect course.outcomes.has(played.outcome)
      for team in [played.home, played.away] {
        moves[team] += max(
          formula.home_gain(0, played.outcome),
          -formula.home_gain(elo.whole, played.outcome),
        )
      }
    }

    expect moves.all(move => move <= max_move)
  }
}

test "a leg ends before a clash that it has no room for, and never inside one" {
  rout = "2020-01-02,Ayr,Bath,65535,0,"[..]
  fitting = history_of(["2020-01-01,Ayr,Bath,65535,0,", rout, rout, rout])
  course = Course.of(fitting.seasons, 2, wildest) else panic("it was refused")
  expect course.stages.map(stage => (stage.matches.size, stage.begins_leg))
    == [(1, true), (3, true)]
  expect Course.of(history_of([rout, rout, rout, rout]).seasons, 2, wildest) is none
}
