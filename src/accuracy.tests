import ./grid { Grid, Span }
import ./helpers { history_of }

// With full fading and no home advantage, each season's first day is forecast at a half.
fn accuracy_of(rows: [Str], held_out: u16) -> Accuracy {
  history = history_of(rows)
  zero = Span { first: 0, last: 0 }
  hundred = Span { first: 100, last: 100 }
  grid = Grid { speed: hundred, home_advantage: zero, margin_bonus: zero, fade: hundred }
  Accuracy.of(history, tuning.tune(history, grid, held_out))
}

test "only held-out seasons are measured, against a baseline from the others" {
  rows: [Str; 8] = [
    "2018-01-01,Ayr,Bath,1,0,",
    "2018-01-01,Ayr,Bath,1,1,",
    "2018-01-01,Ayr,Bath,0,1,yes",
    "2019-01-01,Ayr,Bath,1,0,",
    "2019-01-02,Bath,Ayr,0,1,yes",
    "2019-01-02,Ayr,Bath,0,1,",
    "2019-01-02,Ayr,Bath,2,0,",
    "2020-01-01,Ayr,Bath,0,0,",
  ]
  accuracy = accuracy_of(rows, 2)
  busy = Tally {
    matches: 4,
    decided: 4,
    favorite_wins: 2,
    home_wins: 2,
    error: 5000 * 5000 + 2 * 3599 * 3599 + 6401 * 6401,
    baseline_error: 2 * 2500 * 2500 + 5000 * 5000 + 7500 * 7500,
  }

  drawn = Tally { matches: 1, baseline_error: 2500 * 2500 }
  expect accuracy.seasons
    == [SeasonTally { name: "2018-19", tally: busy }, SeasonTally { name: "2019-20", tally: drawn }]
  expect accuracy.overall
    == Tally { ..busy, matches: 5, baseline_error: busy.baseline_error + drawn.baseline_error }
  expect busy.favorite_rate() == 0.5 and drawn.favorite_rate() is none
  expect drawn.mean_baseline_error() == 0.0625
}

test "the baseline is a half if every earlier match was on neutral ground" {
  accuracy = accuracy_of(["2018-01-01,Ayr,Bath,1,0,yes", "2019-01-01,Ayr,Bath,1,0,"], 1)
  expect accuracy.overall.mean_baseline_error() == 0.25
}
