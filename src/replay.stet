// Replays a history under one formula. Every published rating and forecast comes from here.
import ./elo { Formula, Outcome, Share }
import ./history { Match, Pairing, Season }

pub type Ratings { pub readonly formula: Formula, pub readonly points: List<Int> }

// The share that was expected of the home side before a match.
pub type Forecast = u16 where it <= elo.whole

// There's a forecast for each of each season's matches.
pub data Replay { ratings: Ratings, forecasts_by_season: List<List<Forecast>> }

pub fn run(seasons: [Season], team_count: Size, formula: Formula) -> Replay {
  var ratings = Ratings.new(formula, team_count), forecasts_by_season = List<List<Forecast>>()
  for season in seasons { forecasts_by_season.push(ratings.play_season(season)) }
  Replay { ratings, forecasts_by_season }
}

// The formula's total squared error.
pub fn error_of(seasons: [Season], team_count: Size, formula: Formula) -> Int {
  var ratings = Ratings.new(formula, team_count), error = 0
  for season in seasons { error += total_error(season, ratings.play_season(season)) }
  error
}

pub fn total_error(season: Season, forecasts: [Forecast]) -> Int {
  var error = 0
  for i, played in season.matches { error += elo.squared_error(forecasts[i], played.outcome) }
  error
}

pub fn Ratings.new(formula: Formula, team_count: Size) -> Ratings {
  Ratings { formula, points: List.filled(team_count, elo.starting_rating) }
}

// The home side's expected share. A Pairing has no score, so this can't see one.
pub fn Ratings.expected(self, pairing: Pairing) -> Share {
  advantage = if pairing.is_neutral { 0 } else { @formula.home_advantage }
  elo.expected_share(@points[pairing.home] + advantage - @points[pairing.away])
}

pub fn Ratings.fade(edit self) {
  for edit rating in @points { rating = @formula.faded(rating) }
}

fn Ratings.play_season(edit self, season: Season) -> List<Forecast> {
  @fade()  // Before the first season, this changes nothing.
  var forecasts = List<Forecast>.filled(season.matches.size, 0), start: Size = 0
  for end in season.day_ends {
    @play_day(season.matches[start..end], edit forecasts[start..end])
    start = end
  }

  forecasts
}

fn Ratings.play_day(edit self, matches: [Match], edit forecasts: [Forecast]) {
  require forecasts.size == matches.size

  // Each match is forecast from the ratings as they stood before any of the day's matches.
  claim every i, played in matches { forecasts[i] == (old self).expected(played.pairing()) }

  // No points are made or lost.
  claim @points.sum() == (old @points).sum()

  for i, played in matches { forecasts[i] = u16(@expected(played.pairing())) }
  for i, played in matches { @settle(played, forecasts[i]) }
}

inline fn Ratings.settle(edit self, played: Match, expected: Share) {
  spec home = played.home
  spec away = played.away
  spec share = played.outcome.home_share()

  // One side gains exactly what the other loses, and nobody else is affected.
  claim @points[home] - (old @points)[home] == (old @points)[away] - @points[away]
  claim @points.size == (old @points).size
  claim every team, rating in @points {
    team == home or team == away or rating == (old @points)[team]
  }

  // Winning never costs a team points.
  claim if share == elo.whole { @points[home] >= (old @points)[home] }
  claim if share == 0 { @points[away] >= (old @points)[away] }

  gain = @formula.home_gain(expected, played.outcome)
  @points[played.home] += gain
  @points[played.away] -= gain
}
