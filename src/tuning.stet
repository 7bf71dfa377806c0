// Chooses the formula that predicted best, from the earlier seasons alone.
import ./elo { Formula }
import ./grid { Grid }
import ./history { History }
import ./replay { Replay }
import ./search

// `replay` covers every season. The first `tuning_count` of them chose its formula.
pub data Tuned { tuning_count: Size, replay: Replay }

pub data TooFewSeasons { found: Size, needed: Int }

pub type SeasonCount = u16 where it >= 1, "must be at least 1"

// `held_out` is how many of the latest seasons are kept out. It's a fifth if it isn't given.
pub fn tune(history: History, grid: Grid, held_out: SeasonCount?) -> Tuned {
  spec found = history.seasons.size
  spec kept_out = if held_out is some(count) { Int(count) } else { max((found + 4) / 5, 1) }
  claim fails == (found <= kept_out)

  // The formula is the grid's best on the earlier seasons alone, and the replay is that formula's.
  claim if succeeds {
    result.tuning_count == found - kept_out
      and search.is_the_best(
        result.replay.ratings.formula,
        grid,
        history.seasons[..found - kept_out],
      )
      and result.replay.follows_the_rules(history.seasons)
      and result.replay.ratings.points.size == history.teams.size
  }

  tuning_count = count_tuning_seasons(history.seasons.size, held_out)
  best = search.best(history.seasons[..tuning_count], history.teams.size, grid)
  played = replay.run(history.seasons, history.teams.size, best.formula)
  var error = 0
  for i in 0..tuning_count {
    error += replay.total_error(history.seasons[i], played.forecasts_by_season[i])
  }

  if error != best.error {
    panic("the search and the plain replay disagree about the winning formula")
  }

  Tuned { tuning_count, replay: played }
}

// Only one formula is the best on some seasons. So two histories that begin with the same tuning
// seasons get the same one, whatever results, teams or fixtures come after those.
pub proof fn held_out_seasons_have_no_say(
  a: History,
  b: History,
  count: Size,
  grid: Grid,
  for_a: Formula,
  for_b: Formula,
) {
  require count <= min(a.seasons.size, b.seasons.size), a.seasons[..count] == b.seasons[..count]
  require search.is_the_best(for_a, grid, a.seasons[..count]),
    search.is_the_best(for_b, grid, b.seasons[..count])
  claim for_a == for_b
}

fn count_tuning_seasons(found: Size, held_out: SeasonCount?) -> Size {
  kept_out = if held_out is some(count) { Int(count) } else { max(found.ceil_div(5), 1) }
  if found <= kept_out { fail TooFewSeasons { found, needed: kept_out + 1 } }
  found - kept_out
}
