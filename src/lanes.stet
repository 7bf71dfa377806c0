// Replays a history under many formulas at once, one in each SIMD lane.
//
// All the lanes play the same match, so a team's ratings are one contiguous row, and the only
// gather is from Elo's curve. The arithmetic repeats elo.stet's in 32 bits, with the same answers.
import cpu/simd
import ./elo { Formula, decisive_lead, millionths }
import ./history { Match, Season }

pub const width = 16

// A rating moves by at most elo.max_gain in a match, and fading only brings it back. So until a
// team has played this many, the gap between two ratings fits in an i32, and no `+%` or `*%` here
// wraps.
pub const max_played = 300_000

claim 2 * max_played * elo.max_gain + elo.max_advantage <= i32.max_value()
claim elo.max_stake * elo.whole + millionths / 2 <= u32.max_value()

pub type Row = [i32; width]

// The formulas, with a row for each setting.
data Settings {
  advantage: Row = [0; width],
  fade: Row = [0; width],
  stakes: [Row; elo.max_doublings + 1] = [[0; width]; elo.max_doublings + 1],
}

// Returns each formula's total squared error. No team may play more than max_played matches.
pub fn total_errors(seasons: [Season], team_count: Size, formulas: [Formula]) -> List<Int> {
  require formulas.size <= width

  var settings = Settings {}  // A spare lane has no stakes, so its ratings never move.
  var stakes: Row = [0; width], raises: Row = [0; width]
  for lane, formula in formulas {
    settings.advantage[lane] = i32(formula.home_advantage)
    settings.fade[lane] = i32(formula.fade)
    stakes[lane] = i32(formula.stake(0))
    raises[lane] = i32(formula.stake(1) - formula.stake(0))
  }

  for edit row in settings.stakes {
    row = stakes
    for k in 0..width { stakes[k] += raises[k] }
  }

  replay(seasons, team_count, settings)[..formulas.size].map(error => Int(error))
}

simd fn replay(seasons: [Season], team_count: Size, settings: Settings) -> [u64; width] {
  simd.enable_gathers()

  // These are counted from the starting rating.
  var ratings = List.filled(team_count, [i32(0); width])
  var gains = List<Row>(), errors = [u64(0); width]
  for season in seasons {
    for edit row in ratings { fade(edit row, settings.fade) }
    for stretch in season.stretches {
      matches = season.matches[stretch.start..stretch.end]
      if stretch.is_clash {
        gains.clear()
        for played in matches {
          var squares = [u32(0); width]
          gains.push(judge(played, ratings, settings, edit squares))
          for k in 0..width { errors[k] +%= u64(squares[k]) }
        }

        for i, played in matches { settle(played, gains[i], edit ratings) }
      } else {
        play_in_turn(matches, settings, edit ratings, edit errors)
      }
    }
  }

  errors
}

// This many squared errors fit in a u32.
const block_size = 42
claim block_size * elo.whole * elo.whole <= u32.max_value()

inline fn play_in_turn(
  matches: [Match],
  settings: Settings,
  edit ratings: [Row],
  edit errors: [u64; width],
) {
  for block in matches.chunks(block_size) {
    var sums = [u32(0); width]
    for played in block {
      settle(played, judge(played, ratings, settings, edit sums), edit ratings)
    }

    for k in 0..width { errors[k] +%= u64(sums[k]) }
  }
}

pub inline fn settle(played: Match, gains: Row, edit ratings: [Row]) {
  edit home = ratings[played.home]
  for k in 0..width { home[k] +%= gains[k] }
  edit away = ratings[played.away]
  for k in 0..width { away[k] -%= gains[k] }
}

// Forecasts a match, adds that forecast's error to `errors`, and returns the home side's gain.
inline fn judge(
  played: Match,
  ratings: [Row],
  settings: Settings,
  edit errors: [u32; width],
) -> Row {
  home = ratings[played.home]
  away = ratings[played.away]
  stake = settings.stakes[played.outcome.doublings()]
  home_share = i32(played.outcome.home_share())
  advantage_mask = i32(played.is_neutral) - 1

  var gains = [i32(0); width]
  for k in 0..width {
    lead = home[k] -% away[k] +% (settings.advantage[k] & advantage_mask)
    surprise = home_share -% elo.curve[lead.clamp(-decisive_lead, decisive_lead) + decisive_lead]
    gains[k] = gain(surprise, u32.wrap(stake[k]))
    errors[k] +%= u32.wrap(surprise *% surprise)
  }

  gains
}

pub inline fn gain(surprise: i32, stake: u32) -> i32 {
  points = i32.wrap((surprise.abs() *% stake +% millionths / 2) / millionths)
  if surprise < 0 { -points } else { points }
}

inline fn fade(edit ratings: Row, percents: Row) {
  for k in 0..width {
    // The hundreds are scaled apart from the rest, since the whole product might not fit.
    size = ratings[k].abs()
    percent = u32.wrap(percents[k])
    points = i32.wrap((size / 100) *% percent +% ((size % 100) *% percent +% 50) / 100)
    ratings[k] -%= if ratings[k] < 0 { 0 -% points } else { points }
  }
}
