import ./elo { Formula }
import ./helpers { history_of }

test "odds are those that were worked by hand" {
  expect Odds.of(5000, 2600) == Odds { home: 37, draw: 26, away: 37 }
  expect Odds.of(7500, 2400) == Odds { home: 66, draw: 18, away: 16 }
  expect Odds.of(2500, 0) == Odds { home: 25, draw: 0, away: 75 }
  expect Odds.of(whole, 5000) == Odds { home: 100, draw: 0, away: 0 }
}

const formula = Formula { speed: 100, home_advantage: 0, margin_bonus: 0, fade: 100 }

fn draw_rate_of(rows: [Str]) -> DrawRate {
  history = history_of(rows)
  fit_draw_rate(
    history.seasons,
    replay.run(history.seasons, history.teams.size, formula).forecasts_by_season,
  )
}

test "the draw rate is how often equal sides drew, up to a half" {
  won = "2020-01-01,Ayr,Bath,1,0,"
  drawn = "2020-01-01,Ayr,Bath,0,0,"
  expect draw_rate_of([won]) == 0
  expect draw_rate_of([won, won, won, drawn]) == 2500
  expect draw_rate_of([drawn]) == 5000

  // The second match expects 0.6401, so its evenness is 0.9214, and 1 / 2.9214 is 0.3423.
  expect draw_rate_of([won, "2020-01-02,Ayr,Bath,0,0,", "2021-01-01,Ayr,Bath,1,0,"]) == 3423
}

fn week_of(rows: [Str]) -> Week {
  history = history_of(rows)
  next_week(history, replay.run(history.seasons, history.teams.size, formula).ratings, 0)
}

test "next week has seven days, and ratings fade if a season begins in it" {
  week = week_of([
    "2020-05-01,Ayr,Bath,1,0,",
    "2020-07-06,Ayr,Bath,,,",
    "2020-07-05,Ayr,Bath,,,",
    "2020-06-29,Ayr,Bath,,,",
  ])
  expect week.previews.map(preview => ("{preview.fixture.date}", preview.odds.home))
    == [("2020-06-29", 64), ("2020-07-05", 50)]
}

test "a fixture gets no odds from results of its own day or later" {
  expect week_of(["2020-05-01,Ayr,Bath,1,0,", "2020-05-01,Cork,Ayr,,,", "2020-04-01,Ayr,Bath,,,"])
    == Week { previews: [], overdue: 2 }
}

test "any later fixture gets odds, in the order given, and ratings fade only once" {
  history = history_of(["2020-05-01,Ayr,Bath,1,0,"])
  ratings = replay.run(history.seasons, 2, Formula { ..formula, fade: 50 }).ratings
  fixtures = [(9999, 12, 31), (2020, 6, 30), (2020, 7, 1)].map(((year, month, day)) => Fixture {
    date: time.Date { year, month, day },
    pairing: Pairing { home: 0, away: 1, is_neutral: false },
  })

  // Ayr leads by 100 points, and by 50 after a fading.
  expect previews_of(fixtures, history, ratings, 0).map(preview => preview.odds.home)
    == [57, 64, 57]
}
