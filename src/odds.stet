// Turns the latest ratings into odds for next week's fixtures.
import time
import ./elo { Share, whole }
import ./history { Fixture, History, Season }
import ./replay { Forecast, Ratings }

// In percent.
pub data Odds { home: Int, draw: Int, away: Int }

// The chance that two equal sides draw. Any more than a half would leave an underdog's chance of
// winning below zero.
pub type DrawRate = Int where 0 <= it <= whole / 2

// Returns the rate at which the forecasts would have expected as many draws as these seasons had.
pub fn fit_draw_rate(seasons: [Season], forecasts_by_season: [List<Forecast>]) -> DrawRate {
  var draws = 0, total_evenness = 0
  for i, season in seasons {
    draws += season.matches.sum(played => Int(played.outcome.is_draw()))
    total_evenness += forecasts_by_season[i].sum(expected => evenness(expected))
  }

  // The divisor isn't zero, since a history's first match is between equal ratings.
  min(draws * whole * whole / total_evenness, whole / 2)
}

// This is `whole` for equal sides, and falls to nothing for a certain win.
fn evenness(expected: Share) -> Int { 4 * expected * (whole - expected) / whole }

// Elo's expected share counts a draw as half a win, so each side gives up half the chance of one.
pub fn Odds.of(expected: Share, draw_rate: DrawRate) -> Odds {
  claim result.home + result.draw + result.away == 100
  claim result.home >= 0 and result.draw >= 0 and result.away >= 0

  // The favorite is never shown as the underdog, and a sport without draws is never given any.
  claim if expected > whole / 2 { result.home >= result.away }
  claim if expected < whole / 2 { result.home <= result.away }
  claim if draw_rate == 0 { result.draw == 0 }

  draw = (draw_rate * evenness(expected) / whole + 50) / 100
  underdog_share = min(expected, whole - expected)
  underdog = (underdog_share - 50 * draw + 49) / 100  // A half percent goes to the favorite.
  favorite = 100 - draw - underdog
  if expected >= whole / 2 {
    Odds { home: favorite, draw, away: underdog }
  } else {
    Odds { home: underdog, draw, away: favorite }
  }
}

pub data Preview { fixture: Fixture, odds: Odds }

// `overdue` counts the fixtures that get no odds because the ratings already hold results from
// their day or later.
pub data Week { previews: List<Preview>, overdue: Size }

// Next week is the seven days from the first fixture after the latest result.
pub fn next_week(history: History, ratings: Ratings, draw_rate: DrawRate) -> Week {
  latest = history.latest_result else panic("a tuned history has results")
  upcoming = history.fixtures.filter(fixture => fixture.date > latest)
  var next_season_ratings = copy ratings
  next_season_ratings.fade()

  var previews = List<Preview>()
  for fixture in upcoming {
    if time.days_between(upcoming[0].date, fixture.date) >= 7 { break }
    expected = if history.season_of(fixture.date) == history.season_of(latest) {
      ratings.expected(fixture.pairing)
    } else {
      next_season_ratings.expected(fixture.pairing)
    }

    previews.push(Preview { fixture, odds: Odds.of(expected, draw_rate) })
  }

  Week { previews, overdue: history.fixtures.size - upcoming.size }
}
