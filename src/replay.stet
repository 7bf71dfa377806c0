// Replays a history under one formula. Every published rating and forecast comes from here.
import ./elo { Formula, Outcome, Share }
import ./history { Match, Pairing, Season }
import ./rules { Point }

pub type Ratings { pub readonly formula: Formula, pub readonly points: List<Int> }

// The share that was expected of the home side before a match.
pub type Forecast = u16 where it <= elo.whole

// There's a forecast for each of each season's matches.
pub data Replay { ratings: Ratings, forecasts_by_season: List<List<Forecast>> }

// Every rating and every forecast is the one that the rules give.
pub spec fn Replay.follows_the_rules(self, seasons: [Season]) -> Bool {
  @ratings.are_at(rules.end_of(seasons))
    and @forecasts_by_season.size == seasons.size
    and every season, forecasts in @forecasts_by_season {
      are_forecasts_from(Point { seasons, season, played: 0 }, forecasts, @ratings.formula)
        and forecasts.size == seasons[season].matches.size
    }
}

pub spec fn Ratings.are_at(self, at: Point) -> Bool {
  every team, rating in @points { rating == at.rating(@formula, team) }
}

spec fn are_forecasts_from(start: Point, forecasts: [Forecast], formula: Formula) -> Bool {
  every i, forecast in forecasts {
    start.plus(i).has_next() and forecast == start.plus(i).forecast(formula)
  }
}

pub fn run(seasons: [Season], team_count: Size, formula: Formula) -> Replay {
  claim result.ratings.formula == formula and result.ratings.points.size == team_count
  claim result.follows_the_rules(seasons)

  var ratings = Ratings.new(formula, team_count), forecasts_by_season = List<List<Forecast>>()
  for number in 0..seasons.size {
    forecasts_by_season.push(ratings.play_season(seasons, number))
  }

  Replay { ratings, forecasts_by_season }
}

// The formula's total squared error.
pub fn error_of(seasons: [Season], team_count: Size, formula: Formula) -> Int {
  claim result == rules.end_of(seasons).error(formula)

  var ratings = Ratings.new(formula, team_count), error = 0
  for number, season in seasons {
    invariant error == rules.eve_of(seasons, number).error(formula)

    forecasts = ratings.play_season(seasons, number)
    error += total_error(season, forecasts)
    proof errors_add_up(formula, seasons, number, forecasts, forecasts.size)
  }

  error
}

spec fn error_up_to(count: Int, matches: [Match], forecasts: [Forecast]) -> Int {
  if not 0 < count <= min(matches.size, forecasts.size) { return 0 }
  error_up_to(count - 1, matches, forecasts)
    + rules.squared(matches[count - 1].outcome.home_share() - forecasts[count - 1])
}

pub fn total_error(season: Season, forecasts: [Forecast]) -> Int {
  claim result == error_up_to(season.matches.size, season.matches, forecasts)

  var error = 0
  for i, played in season.matches { error += elo.squared_error(forecasts[i], played.outcome) }

  error
}

proof fn errors_add_up(
  formula: Formula,
  seasons: [Season],
  season: Int,
  forecasts: [Forecast],
  count: Int,
) {
  spec start = Point { seasons, season, played: 0 }

  require season >= 0, 0 <= count <= forecasts.size, are_forecasts_from(start, forecasts, formula)

  claim start.plus(count).error(formula)
    == rules.eve_of(seasons, season).error(formula) + error_up_to(count, start.matches(), forecasts)

  if count == 0 {} else {
    errors_add_up(formula, seasons, season, forecasts, count - 1)
  }
}

pub fn Ratings.new(formula: Formula, team_count: Size) -> Ratings {
  Ratings { formula, points: List.filled(team_count, elo.starting_rating) }
}

// The home side's expected share. A Pairing has no score, so this can't see one.
pub fn Ratings.expected(self, pairing: Pairing) -> Share {
  advantage = if pairing.is_neutral { 0 } else { @formula.home_advantage }
  elo.expected_share(@points[pairing.home] + advantage - @points[pairing.away])
}

pub fn Ratings.fade(edit self) {
  claim @formula == old @formula and @points.size == (old @points).size
  claim every team, rating in @points { rating == rules.faded((old @points)[team], @formula.fade) }

  for edit rating in @points { rating = @formula.faded(rating) }
}

fn Ratings.play_season(edit self, seasons: [Season], number: Size) -> List<Forecast> {
  spec opening = Point { seasons, season: number, played: 0 }
  require number < seasons.size
  proved require @are_at(rules.eve_of(seasons, number))
  claim @formula == old @formula and @points.size == (old @points).size
  claim @are_at(rules.eve_of(seasons, number + 1))
  claim result.size == seasons[number].matches.size
    and are_forecasts_from(opening, result, @formula)

  season = seasons[number]
  @fade()  // Before the first season, this changes nothing.
  history.start_newcomers(edit @points, season.newcomers, elo.starting_rating)
  var forecasts = List<Forecast>.filled(season.matches.size, 0), start: Size = 0
  for day, end in season.day_ends {
    invariant start == history.day_start(season.day_ends, day) and @are_at(opening.plus(start))
    invariant every i in 0..start { forecasts[i] == opening.plus(i).forecast(@formula) }

    @play_day(
      season.matches[start..end],
      edit forecasts[start..end],
      proof_only(opening.plus(start)),
    )
    start = end
  }

  forecasts
}

pub fn Ratings.play_day(
  edit self,
  matches: [Match],
  edit forecasts: [Forecast],
  at: ProofOnly<Point>,
) {
  require forecasts.size == matches.size
  proved require @are_at(at) and at.is_before(matches)
  proved require history.is_a_day(at.matches(), at.played, at.played + matches.size)
  claim @formula == old @formula and @points.size == (old @points).size
  claim @are_at(at.plus(matches.size)) and are_forecasts_from(at, forecasts, @formula)

  // Each match is forecast from the ratings as they stood before any of the day's matches.
  claim every i, played in matches { forecasts[i] == (old self).expected(played.pairing()) }

  // No points are made or lost.
  claim @points.sum() == (old @points).sum()

  for i, played in matches {
    invariant every j in 0..i {
      forecasts[j] == at.plus(j).forecast(@formula)
        and forecasts[j] == @expected(matches[j].pairing())
    }

    forecasts[i] = u16(@expected(played.pairing()))
    proof rules.ready_match_has_its_forecast(@formula, at, i)
  }

  for i, played in matches {
    invariant @are_at(at.plus(i)) and @points.sum() == (old @points).sum()

    @settle(played, forecasts[i])
  }
}

inline fn Ratings.settle(edit self, played: Match, expected: Share) {
  spec home = played.home
  spec away = played.away
  spec share = played.outcome.home_share()

  // One side gains exactly what the other loses, and nobody else is affected.
  claim @points[home] - (old @points)[home] == (old @points)[away] - @points[away]
  claim @points.size == (old @points).size
  claim every team, rating in @points {
    team == home or team == away or rating == (old @points)[team]
  }

  // Winning never costs a team points.
  claim if share == elo.whole { @points[home] >= (old @points)[home] }
  claim if share == 0 { @points[away] >= (old @points)[away] }

  gain = @formula.home_gain(expected, played.outcome)
  @points[played.home] += gain
  @points[played.away] -= gain
}
