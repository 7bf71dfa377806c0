// Replays a history under one formula. Every published rating and forecast comes from here.
import ./elo { Formula, Outcome, Share }
import ./history { Day, Match, Pairing, Season }

pub type Ratings { pub readonly formula: Formula, pub readonly points: List<Int> }

// What was expected of the home side before a match, and what then happened.
pub data Forecast { expected: Share, played: Match }

pub data Replay { ratings: Ratings, forecasts_by_season: List<List<Forecast>> }

pub fn run(seasons: [Season], team_count: Size, formula: Formula) -> Replay {
  var ratings = Ratings.new(formula, team_count), forecasts_by_season = List<List<Forecast>>()
  for season in seasons {
    ratings.fade()  // Before the first season, this changes nothing.
    var forecasts = List<Forecast>()
    for day in season.days { forecasts.append(ratings.play_day(day)) }
    forecasts_by_season.push(forecasts)
  }

  Replay { ratings, forecasts_by_season }
}

pub fn total_error(forecasts: [Forecast]) -> Int {
  forecasts.sum(forecast => elo.squared_error(forecast.expected, forecast.played.outcome))
}

pub fn Ratings.new(formula: Formula, team_count: Size) -> Ratings {
  Ratings { formula, points: List.filled(team_count, elo.starting_rating) }
}

// The home side's expected share. A Pairing has no score, so this can't see one.
pub fn Ratings.expected(self, pairing: Pairing) -> Share {
  advantage = if pairing.is_neutral { 0 } else { @formula.home_advantage }
  elo.expected_share(@points[pairing.home] + advantage - @points[pairing.away])
}

pub fn Ratings.fade(edit self) {
  for edit rating in @points { rating = @formula.faded(rating) }
}

fn Ratings.play_day(edit self, day: Day) -> List<Forecast> {
  // Each match is forecast from the ratings as they stood before any of the day's matches.
  claim result.size == day.matches.size
  claim every i, played in day.matches { result[i].expected == (old self).expected(played.pairing) }

  // No points are made or lost.
  claim @points.sum() == (old @points).sum()

  forecasts = day.matches.map(played => Forecast { expected: @expected(played.pairing), played })
  for forecast in forecasts { @settle(forecast) }
  forecasts
}

fn Ratings.settle(edit self, forecast: Forecast) {
  spec home = forecast.played.pairing.home
  spec away = forecast.played.pairing.away
  spec share = forecast.played.outcome.home_share

  // One side gains exactly what the other loses, and nobody else is affected.
  claim @points[home] - (old @points)[home] == (old @points)[away] - @points[away]
  claim @points.size == (old @points).size
  claim every team, rating in @points {
    team == home or team == away or rating == (old @points)[team]
  }

  // Winning never costs a team points.
  claim if share == elo.whole { @points[home] >= (old @points)[home] }
  claim if share == 0 { @points[away] >= (old @points)[away] }

  gain = @formula.home_gain(forecast.expected, forecast.played.outcome)
  @points[forecast.played.pairing.home] += gain
  @points[forecast.played.pairing.away] -= gain
}
