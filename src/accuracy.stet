// Measures the forecasts for the held-out seasons, beside a baseline that knows nothing of the
// teams.
import ./elo { Share, whole }
import ./history { History, Match, Season }
import ./tuning { Tuned }

// `decided` counts the matches that weren't drawn, and the errors are totals of squares.
pub data Tally {
  matches: Size = 0,
  decided: Size = 0,
  favorite_wins: Size = 0,
  home_wins: Size = 0,
  error: Int = 0,
  baseline_error: Int = 0,
}

pub data SeasonTally { name: Text, tally: Tally }
pub data Accuracy { seasons: List<SeasonTally>, overall: Tally }

pub fn Accuracy.of(history: History, tuned: Tuned) -> Accuracy {
  usual_share = usual_home_share(history.seasons[..tuned.tuning_count])
  var seasons = List<SeasonTally>(), overall = Tally {}
  for index in tuned.tuning_count..history.seasons.size {
    var tally = Tally {}
    forecasts = tuned.replay.forecasts_by_season[index]
    for i, played in history.seasons[index].matches {
      tally.add(played, forecasts[i], usual_share)
      overall.add(played, forecasts[i], usual_share)
    }

    seasons.push(SeasonTally { name: history.season_name(history.seasons[index].year), tally })
  }

  Accuracy { seasons, overall }
}

// The share that sides took on their own ground, or a half if none played there.
fn usual_home_share(seasons: [Season]) -> Share {
  var total = 0, count = 0
  for season in seasons {
    for played in season.matches {
      if played.is_neutral { continue }
      total += played.outcome.home_share()
      count += 1
    }
  }

  if count == 0 { whole / 2 } else { total / count }
}

fn Tally.add(edit self, played: Match, expected: Share, usual_share: Share) {
  outcome = played.outcome
  baseline = if played.is_neutral { whole / 2 } else { usual_share }
  @matches += 1
  @error += elo.squared_error(expected, outcome)
  @baseline_error += elo.squared_error(baseline, outcome)
  if outcome.is_draw() { return }

  // A forecast of exactly a half has no favorite, so it counts as a miss.
  home_won = outcome.home_share() == whole
  favorite_won = if home_won { expected > whole / 2 } else { expected < whole / 2 }

  @decided += 1
  @home_wins += Int(home_won)
  @favorite_wins += Int(favorite_won)
}

// These two are fractions of the decided matches, and are none if every match was drawn.
pub fn Tally.favorite_rate(self) -> F64? { @of_decided(@favorite_wins) }
pub fn Tally.home_rate(self) -> F64? { @of_decided(@home_wins) }

fn Tally.of_decided(self, count: Size) -> F64? {
  if @decided == 0 { none } else { F64(count) / F64(@decided) }
}

// These two are Brier scores, from 0 for perfect forecasts to 1 for the worst possible.
pub fn Tally.mean_error(self) -> F64 { @mean(@error) }
pub fn Tally.mean_baseline_error(self) -> F64 { @mean(@baseline_error) }

fn Tally.mean(self, total: Int) -> F64 { F64(total) / F64(whole * whole) / F64(@matches) }
