// Replays a history under many formulas at once, one in each SIMD lane.
//
// All the lanes play the same match, so a team's ratings are one contiguous row, and the only
// gather is from Elo's curve. The arithmetic repeats elo.stet's in 32 bits, with the same answers.
import cpu/simd
import ./elo { Formula, decisive_lead, millionths, starting_rating, whole }
import ./history { Match, Season }
import ./rules { Point }
import ./stretches

part proofs/lanes

pub const width = 16

// Until a team has played this many, the gap between two ratings fits in an i32.
pub const max_played = 300_000

pub type Row = [i32; width]

// The formulas, with a row for each setting.
data Settings {
  advantage: Row = [0; width],
  fade: Row = [0; width],
  stakes: [Row; elo.max_doublings + 1] = [[0; width]; elo.max_doublings + 1],
  formulas: ProofOnly<List<Formula>>,
}

// Returns each formula's total squared error.
pub fn total_errors(seasons: [Season], team_count: Size, formulas: [Formula]) -> List<Int> {
  require formulas.size <= width
  proved require rules.nobody_plays_more_than(max_played, seasons)
  claim result.size == formulas.size
  claim every k, formula in formulas { result[k] == rules.end_of(seasons).error(formula) }

  replay(seasons, team_count, Settings.of(formulas))[..formulas.size].map(error => Int(error))
}

fn Settings.of(formulas: [Formula]) -> Settings {
  require formulas.size <= width
  claim result.formulas == formulas and result.are_right()

  // A spare lane has no stakes, so its ratings never move.
  var settings = Settings { formulas: proof_only(formulas) }
  var stakes: Row = [0; width], raises: Row = [0; width]
  for lane, formula in formulas {
    invariant every k in 0..lane {
      settings.advantage[k] == formulas[k].home_advantage
        and settings.fade[k] == formulas[k].fade
        and stakes[k] == 100 * formulas[k].speed
        and raises[k] == formulas[k].speed * formulas[k].margin_bonus
    }

    settings.advantage[lane] = i32(formula.home_advantage)
    settings.fade[lane] = i32(formula.fade)
    stakes[lane] = i32(formula.stake(0))
    raises[lane] = i32(formula.stake(1) - formula.stake(0))
  }

  for n in 0..=elo.max_doublings {
    for k in 0..width { settings.stakes[n][k] = stakes[k] + i32(n) * raises[k] }
  }

  settings
}

simd fn replay(seasons: [Season], team_count: Size, settings: Settings) -> [u64; width] {
  proved require settings.can_replay(seasons)
  claim settings.has_errors(result, rules.end_of(seasons))

  simd.enable_gathers()

  // These are counted from the starting rating.
  var ratings = List.filled(team_count, [i32(0); width])
  var gains = List<Row>(), errors = [u64(0); width]
  for number, season in seasons {
    spec eve = rules.eve_of(seasons, number)

    invariant settings.has_ratings(ratings, eve) and settings.has_errors(errors, eve)

    spec opening = Point { seasons, season: number, played: 0 }
    spec before = ratings
    for team, edit row in ratings {
      invariant every t in 0..team {
        every k, formula in settings.formulas {
          ratings[t][k] == rules.faded(before[t][k] + 1500, formula.fade) - 1500
        }
      }

      fade(edit row, settings.fade)
    }

    history.start_newcomers(edit ratings, season.newcomers, [0; width])
    for i, stretch in season.stretches {
      spec at = opening.plus(stretches.next_start(season.stretches, i))

      invariant settings.has_ratings(ratings, at) and settings.has_errors(errors, at)

      matches = season.matches[stretch.start..stretch.end]
      if stretch.is_clash {
        play_together(matches, settings, edit ratings, edit errors, edit gains, proof_only(at))
      } else {
        play_in_turn(matches, settings, edit ratings, edit errors, proof_only(at))
      }
    }
  }

  errors
}

// `gains` is scratch space.
inline fn play_together(
  matches: [Match],
  settings: Settings,
  edit ratings: [Row],
  edit errors: [u64; width],
  edit gains: List<Row>,
  at: ProofOnly<Point>,
) {
  spec end = at.plus(matches.size)
  proved require settings.can_replay(at.seasons) and at.is_before_clash(matches)
  proved require settings.has_ratings(ratings, at) and settings.has_errors(errors, at)
  claim settings.has_ratings(ratings, end) and settings.has_errors(errors, end)

  gains.clear()
  for i, played in matches {
    invariant gains.size == i and settings.has_errors(errors, at.plus(i))
    invariant every j, row in gains { settings.has_gains(row, at.plus(j)) }

    var squares = [u32(0); width]
    gains.push(judge(played, ratings, settings, edit squares, proof_only(at), proof_only(i)))
    add_errors(squares, edit errors)
  }

  for i, played in matches {
    settle(played, gains[i], edit ratings, proof_only(settings), proof_only(at.plus(i)))
  }
}

// This many squared errors fit in a u32.
const block_size = 42

inline fn play_in_turn(
  matches: [Match],
  settings: Settings,
  edit ratings: [Row],
  edit errors: [u64; width],
  at: ProofOnly<Point>,
) {
  spec end = at.plus(matches.size)
  proved require settings.can_replay(at.seasons) and at.is_before_run(matches)
  proved require settings.has_ratings(ratings, at) and settings.has_errors(errors, at)
  claim settings.has_ratings(ratings, end) and settings.has_errors(errors, end)

  var start: Size = 0
  while start < matches.size {
    block = matches[start..min(start + block_size, matches.size)]
    var sums = [u32(0); width]
    for i, played in block {
      spec now = at.plus(start + i)

      invariant every k, formula in settings.formulas {
        errors[k] + sums[k] == now.error(formula) and sums[k] <= i * whole * whole
      }

      gains = judge(played, ratings, settings, edit sums, proof_only(now), proof_only(0))
      settle(played, gains, edit ratings, proof_only(settings), proof_only(now))
    }

    add_errors(sums, edit errors)
    start += block.size
  }
}

inline fn add_errors(sums: [u32; width], edit errors: [u64; width]) {
  claim every k in 0..width { errors[k] == (old errors)[k] + sums[k] }

  for k in 0..width { errors[k] += u64(sums[k]) }
}

inline fn settle(
  played: Match,
  gains: Row,
  edit ratings: [Row],
  settings: ProofOnly<Settings>,
  at: ProofOnly<Point>,
) {
  proved require settings.can_replay(at.seasons) and at.has_next() and played == at.next()
  proved require settings.has_ratings(ratings, at) and settings.has_gains(gains, at)
  claim settings.has_ratings(ratings, at.plus(1))

  edit home = ratings[played.home]
  for k in 0..width { home[k] +%= gains[k] }
  edit away = ratings[played.away]
  for k in 0..width { away[k] -%= gains[k] }

  prove every k, formula in settings.formulas {
    every team, row in ratings { row[k] == at.plus(1).rating(formula, team) - starting_rating }
  } by {
    rules.match_is_played(formula, at)
    rules.rating_is_bounded(formula, at.plus(1), played.home, max_played)
    rules.rating_is_bounded(formula, at.plus(1), played.away, max_played)
  }
}

// Forecasts a match, adds that forecast's error to `errors`, and returns the home side's gain. The
// match is `ahead` places after the point that the ratings have reached.
inline fn judge(
  played: Match,
  ratings: [Row],
  settings: Settings,
  edit errors: [u32; width],
  at: ProofOnly<Point>,
  ahead: ProofOnly<Int>,
) -> Row {
  spec now = at.plus(ahead)
  proved require settings.can_replay(at.seasons) and settings.has_ratings(ratings, at)
  proved require stretches.is_ready(at.matches(), at.played, now.played) and played == now.next()
  proved require every k in 0..settings.formulas.size {
    errors[k] <= u32.max_value() - whole * whole
  }

  claim settings.has_gains(result, now)
  claim every k, formula in settings.formulas {
    errors[k] - (old errors)[k] == now.plus(1).error(formula) - now.error(formula)
      and errors[k] - (old errors)[k] <= whole * whole
  }

  home = ratings[played.home]
  away = ratings[played.away]
  stake = settings.stakes[played.outcome.doublings()]
  home_share = i32(played.outcome.home_share())
  advantage_mask = i32(played.is_neutral) - 1

  var gains = [i32(0); width]
  for k in 0..width {
    lead = home[k] -% away[k] +% (settings.advantage[k] & advantage_mask)
    surprise = home_share -% elo.curve[lead.clamp(-decisive_lead, decisive_lead) + decisive_lead]
    proof if k < settings.formulas.size {
      spec formula = settings.formulas[k]
      rules.rating_is_bounded(formula, at, played.home, max_played)
      rules.rating_is_bounded(formula, at, played.away, max_played)
      rules.ready_match_has_its_forecast(formula, at, ahead)
      prove lead == at.lead(formula, played.pairing())
      prove surprise == now.surprise(formula)
      prove stake[k] == rules.stake(formula, played.outcome)
    }

    gains[k] = gain(surprise, u32.wrap(stake[k]))
    errors[k] +%= square(surprise)
  }

  gains
}

inline fn square(surprise: i32) -> u32 {
  claim if -whole <= surprise <= whole {
    result == rules.squared(surprise) and result <= whole * whole
  }

  u32.wrap(surprise *% surprise)
}

pub inline fn gain(surprise: i32, stake: u32) -> i32 {
  claim if -whole <= surprise <= whole and stake <= elo.max_stake {
    result == rules.gain(stake, surprise)
  }

  points = i32.wrap((surprise.abs() *% stake +% millionths / 2) / millionths)
  if surprise < 0 { -points } else { points }
}

inline fn fade(edit ratings: Row, percents: Row) {
  claim every k in 0..width {
    if 0 <= percents[k] <= 100 {
      ratings[k] + starting_rating == rules.faded((old ratings)[k] + starting_rating, percents[k])
    }
  }

  for k in 0..width { ratings[k] = faded(ratings[k], percents[k]) }
}

inline fn faded(offset: i32, percent: i32) -> i32 {
  claim if 0 <= percent <= 100 {
    result + starting_rating == rules.faded(offset + starting_rating, percent)
  }

  // The hundreds are scaled apart from the rest, since the whole product might not fit.
  size = offset.abs()
  share = u32.wrap(percent)
  points = i32.wrap((size / 100) *% share +% ((size % 100) *% share +% 50) / 100)
  offset -% if offset < 0 { 0 -% points } else { points }
}
