// Chooses the formula that predicted best, from the earlier seasons alone.
import ./grid { Grid }
import ./history { History }
import ./replay { Replay }
import ./search

// `replay` covers every season. The first `tuning_count` of them chose its formula.
pub data Tuned { tuning_count: Size, replay: Replay }

pub data TooFewSeasons { found: Size, needed: Int }

pub type SeasonCount = u16 where it >= 1, "must be at least 1"

// `held_out` is how many of the latest seasons are kept out. It's a fifth if it isn't given.
pub fn tune(history: History, grid: Grid, held_out: SeasonCount?) -> Tuned {
  tuning_count = count_tuning_seasons(history.seasons.size, held_out)
  best = search.best(history.seasons[..tuning_count], history.teams.size, grid)
  played = replay.run(history.seasons, history.teams.size, best.formula)
  var error = 0
  for i in 0..tuning_count {
    error += replay.total_error(history.seasons[i], played.forecasts_by_season[i])
  }

  if error != best.error {
    panic("the search and the plain replay disagree about the winning formula")
  }

  Tuned { tuning_count, replay: played }
}

fn count_tuning_seasons(found: Size, held_out: SeasonCount?) -> Size {
  // There's always a season to tune on, and one to check on.
  claim if succeeds { 1 <= result < found }
  claim if held_out is some(count) {
    if count < found { succeeds and result == found - count } else { fails }
  } else {
    fails == (found < 2)
  }

  kept_out = if held_out is some(count) { Int(count) } else { max(found.ceil_div(5), 1) }
  if found <= kept_out { fail TooFewSeasons { found, needed: kept_out + 1 } }
  found - kept_out
}
