// Turns the latest ratings into odds for next week's fixtures, or for any other that's to come.
import time
import ./elo { Share, whole }
import ./history {
  Fixture, History, Pairing, Season, fixtures_are_in_date_order, dates_keep_their_order, season_day,
}
import ./replay { Forecast, Ratings }
import ./rules

// In percent.
pub data Odds { home: Int, draw: Int, away: Int }

// The chance that two equal sides draw. Any more than a half would leave an underdog's chance of
// winning below zero.
pub type DrawRate = Int where 0 <= it <= whole / 2

// Returns the rate at which the forecasts would have expected as many draws as these seasons had.
pub fn fit_draw_rate(seasons: [Season], forecasts_by_season: [List<Forecast>]) -> DrawRate {
  var draws = 0, total_evenness = 0
  for i, season in seasons {
    draws += season.matches.sum(played => Int(played.outcome.is_draw()))
    total_evenness += forecasts_by_season[i].sum(expected => evenness(expected))
  }

  // The divisor isn't zero, since a history's first match is between equal ratings.
  min(draws * whole * whole / total_evenness, whole / 2)
}

// This is `whole` for equal sides, and falls to nothing for a certain win.
fn evenness(expected: Share) -> Int { 4 * expected * (whole - expected) / whole }

// Elo's expected share counts a draw as half a win, so each side gives up half the chance of one.
pub fn Odds.of(expected: Share, draw_rate: DrawRate) -> Odds {
  claim result.home + result.draw + result.away == 100
  claim result.home >= 0 and result.draw >= 0 and result.away >= 0

  // The favorite is never shown as the underdog, and a sport without draws is never given any.
  claim if expected > whole / 2 { result.home >= result.away }
  claim if expected < whole / 2 { result.home <= result.away }
  claim if draw_rate == 0 { result.draw == 0 }

  // The draw is within 0.51 of a point of the README's formula, which is in ten-billionths of a
  // point here. A win and half a draw are within half a point of the expected share.
  spec exact_draw = 4 * expected * (whole - expected) * draw_rate
  claim (result.draw * 10_000_000_000 - exact_draw).abs() <= 5_100_000_000
  claim (100 * result.home + 50 * result.draw - expected).abs() <= 50

  draw = (draw_rate * evenness(expected) / whole + 50) / 100
  underdog_share = min(expected, whole - expected)
  underdog = (underdog_share - 50 * draw + 49) / 100  // A half percent goes to the favorite.
  favorite = 100 - draw - underdog
  if expected >= whole / 2 {
    Odds { home: favorite, draw, away: underdog }
  } else {
    Odds { home: underdog, draw, away: favorite }
  }
}

pub data Preview { fixture: Fixture, odds: Odds }

// `overdue` counts the fixtures that get no odds because the ratings already hold results from
// their day or later.
pub data Week { previews: List<Preview>, overdue: Size }

spec fn is_upcoming(fixture: Fixture, history: History) -> Bool {
  history.latest_result is some(latest) and fixture.date > latest
}

// Whether the fixture comes after every result that has gone into the ratings.
pub spec fn follows_every_result(fixture: Fixture, history: History) -> Bool {
  year = history.season_of(fixture.date)
  every season in history.seasons {
    every played in season.matches {
      (season.year, played.day) < (year, season_day(fixture.date, history.first_month))
    }
  }
}

// The ratings fade first if the fixture is in a later season than the latest result.
spec fn forecast(fixture: Fixture, history: History, ratings: Ratings) -> Int {
  Pairing { home, away, is_neutral } = fixture.pairing
  fades = history.latest_result is some(latest)
    and history.season_of(latest) < history.season_of(fixture.date)
  (home_rating, away_rating) = (ratings.points.get(home) else 0, ratings.points.get(away) else 0)
  gap = if fades {
    rules.faded(home_rating, ratings.formula.fade) - rules.faded(away_rating, ratings.formula.fade)
  } else {
    home_rating - away_rating
  }

  rules.expected_share(gap + rules.advantage(ratings.formula, is_neutral))
}

// Next week is the seven days from the first fixture after the latest result.
pub fn next_week(history: History, ratings: Ratings, draw_rate: DrawRate) -> Week {
  spec ahead = history.fixtures.filter(fixture => is_upcoming(fixture, history))

  // No fixture gets odds from a result of its own day or a later one.
  claim every preview in result.previews { follows_every_result(preview.fixture, history) }

  // Each fixture in those seven days gets odds, in order, and no other does.
  claim result.previews.size <= ahead.size and result.overdue == history.fixtures.size - ahead.size
  claim every i, preview in result.previews { ahead.get(i) == preview.fixture }
  claim every i, fixture in ahead {
    fixture.date >= ahead[0].date
      and (i < result.previews.size) == (time.days_between(ahead[0].date, fixture.date) < 7)
  }

  claim every preview in result.previews {
    preview.odds == Odds.of(forecast(preview.fixture, history, ratings), draw_rate)
  }

  latest = history.latest_result else panic("a tuned history has results")
  upcoming = history.fixtures.filter(fixture => fixture.date > latest)
  proof {
    filter_same(
      history.fixtures,
      fixture => fixture.date > latest,
      fixture => is_upcoming(fixture, history),
    )
    filter_keeps_order(history.fixtures, fixture => fixture.date > latest)
    prove every fixture in upcoming { follows_every_result(fixture, history) }
  }

  count = upcoming.partition_point(fixture => time.days_between(upcoming[0].date, fixture.date) < 7)
  Week {
    previews: previews_of(upcoming[..count], history, ratings, draw_rate),
    overdue: history.fixtures.size - upcoming.size,
  }
}

// The fixtures may be in any order, and needn't be the history's own.
pub fn previews_of(
  fixtures: [Fixture],
  history: History,
  ratings: Ratings,
  draw_rate: DrawRate,
) -> List<Preview> {
  // No caller can get odds from a result of the fixture's own day or a later one.
  proved require every fixture in fixtures { follows_every_result(fixture, history) }

  claim result.size == fixtures.size
  claim every i, preview in result {
    preview.fixture == fixtures[i]
      and preview.odds == Odds.of(forecast(preview.fixture, history, ratings), draw_rate)
  }

  latest = history.latest_result else panic("a tuned history has results")
  var next_season_ratings = copy ratings
  next_season_ratings.fade()

  var previews = List<Preview>()
  for fixture in fixtures {
    expected = if history.season_of(fixture.date) > history.season_of(latest) {
      next_season_ratings.expected(fixture.pairing)
    } else {
      ratings.expected(fixture.pairing)
    }

    previews.push(Preview { fixture, odds: Odds.of(expected, draw_rate) })
  }

  previews
}

// A match that's asked for, and is also in next week, has the same odds in both tables.
// Nothing calls this. It's here to be proved.
pub fn both_tables_agree(
  requested: [Fixture],
  history: History,
  ratings: Ratings,
  draw_rate: DrawRate,
) -> ProofOnly<Bool> {
  proved require every fixture in requested { follows_every_result(fixture, history) }
  claim result

  on_request = previews_of(requested, history, ratings, draw_rate)
  week = next_week(history, ratings, draw_rate)
  proof_only(
    every asked in on_request {
      every listed in week.previews {
        if asked.fixture == listed.fixture { asked.odds == listed.odds }
      }
    }
  )
}

proof fn filter_keeps_order(fixtures: [Fixture], keep: fn(Fixture) -> Bool) {
  require fixtures_are_in_date_order(fixtures)
  claim fixtures_are_in_date_order(fixtures.filter(keep))
}
