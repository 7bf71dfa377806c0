// Finds a *floor* for each formula of a family: an error that it can't beat over the rest of the
// course. That takes one replay of 32 lanes, however many formulas there are.
//
// Each lane replays a *guide*, which is a set of ratings that formulas with similar settings stay
// near. Take any formula, and the sum of its ratings' squared distances from its guide's. Say that
// in some match its lead is `d` more than the guide's, and its gain is `e` more than the guide's
// move. That sum then grows by 2e(d + e). Call the match's squared error, less a weight times that
// growth, its *charge*.
//
// The sum can't end below zero. So the formula's error is at least the total of its charges, less
// the weight times the sum that it began with. And a charge only depends on the two leads, so
// charges.stet can find the least that it could be without knowing the formula's. Loosely, a
// formula can't keep beating its guide, since each time that it does, it's pulled toward it.
//
// Fading and clashes can also make the sum grow, and the most that they could is taken off too.
import masks
import cpu/simd512
import ./charges { Charges, Scale, Terms, bucket_size, first_lead, last_lead, slope_unit, tenths }
import ./course { Course, Outgrown, Stage }
import ./elo { Formula }
import ./gains { Row, width }
import ./grid { Grid }
import ./history { Match }

// Which guide each formula has. A guide covers a range of advantages and a range of fades.
pub type Guides {
  advantages: Row = [0; width],  // In tenths.
  fades: Row = [0; width],
  // A formula's lane is the sum of these two.
  lanes_by_advantage: [u8; elo.max_advantage + 1] = [0; elo.max_advantage + 1],
  lanes_by_fade: [u8; 101] = [0; 101],
  reach: Int = 0,  // The furthest that an advantage is from its guide's.
  origin: Int,
}

pub fn Guides.of(grid: Grid) -> Guides {
  (advantages, fades) = (grid.home_advantage, grid.fade)
  fade_parts = min(fades.size(), max(4, width / advantages.size()))
  advantage_parts = min(advantages.size(), width / fade_parts)
  middle = tenths * (advantages.at(0) + advantages.at(advantages.size() - 1)) / 2
  var guides = Guides { origin: middle - (first_lead + last_lead) / 2 }
  for part in 0..advantage_parts {
    low = advantages.at(advantages.size() * part / advantage_parts)
    high = advantages.at(advantages.size() * (part + 1) / advantage_parts - 1)
    guides.lanes_by_advantage[low..high + 1].fill(u8(part * fade_parts))
    guides.advantages.chunk(part, fade_parts).fill(i16(tenths * (low + high) / 2))
    guides.reach = max(guides.reach, tenths * (high - low) / 2)
  }

  // Low fades differ most, so their ranges are narrower. A fade of 0 has to be alone in its range.
  var start: Size = 0
  for part in 0..fade_parts {
    end = if part == 0 {
      1
    } else {
      max(start + 1, (fades.size() * (part + 1).pow(2)).ceil_div(fade_parts.pow(2)))
    }

    (low, high) = (fades.at(start), fades.at(end - 1))
    guides.lanes_by_fade[low..high + 1].fill(u8(part))
    for lane in part..width by fade_parts { guides.fades[lane] = i16((low * high).isqrt()) }
    start = end
  }

  guides
}

fn Guides.lane(self, formula: Formula) -> Size {
  Int(@lanes_by_advantage[formula.home_advantage]) + Int(@lanes_by_fade[formula.fade])
}

fn Guides.terms(self, family: Formula) -> Terms {
  Terms { family, weight: charges.weight_for(family), origin: @origin, reach: @reach }
}

// What the guides have run up since the course began.
data Totals {
  charges: [Int; width] = [0; width],
  home_slopes: [Int; width] = [0; width],    // What a tenth more of home advantage adds to those.
  faded_squares: [Int; width] = [0; width],  // Of each rating before each fade.
  faded_count: Int = 0,
  clash_growth: [Int; width] = [0; width],
}

// A guide's starting rating. No move is as much as 2^15, so a rating that leaves the range from 0
// to twice this turns negative, and is noticed.
const bias = 1 << 14

// How things stood before a stage.
pub type Checkpoint { pub readonly stage: Size, totals: Totals, ratings: List<Row> }

pub type Floors {
  guides: read Guides,
  weight: Int,
  totals: Totals,
  pub readonly checkpoints: List<Checkpoint>,  // The first is at the start.
  pub readonly hints: List<u8>,                // Roughly one guide's gap in ratings, at each match.
}

// Only a hint's remainder by this matters, so a gap of over 800 points gets a wrong one.
pub const hint_count = 32
const hint_shift = 9
const hinting_lane = 1  // Its fade is a middling one.

pub fn hinted_gap(hint: Int) -> Int {
  steps = (hint + hint_count / 2) % hint_count - hint_count / 2
  (2 * steps + 1) * (1 << hint_shift) / (2 * tenths)
}

// The formula's error after the checkpoint is at least this, less its `head_start`.
pub fn Floors.after(self, checkpoint: Checkpoint, formula: Formula) -> Int {
  lane = @guides.lane(formula)
  (end, start) = (@totals, checkpoint.totals)
  extra_advantage = tenths * formula.home_advantage - Int(@guides.advantages[lane])
  charged = end.charges[lane]
    - start.charges[lane]
    + extra_advantage * (end.home_slopes[lane] - start.home_slopes[lane])
  growth = end.clash_growth[lane]
    - start.clash_growth[lane]
    + fade_growth(
      formula.fade,
      @guides.fades[lane],
      end.faded_squares[lane] - start.faded_squares[lane],
      end.faded_count - start.faded_count,
    )
  charged - @weight * growth
}

// `offset` gives how far a team is above the starting rating, under the formula at the checkpoint.
pub inline fn Floors.head_start(
  self,
  checkpoint: Checkpoint,
  formula: Formula,
  offset: fn(Size) -> i16,
) -> Int {
  lane = @guides.lane(formula)
  var sum = 0
  for team, row in checkpoint.ratings {
    distance = tenths * Int(offset(team)) + bias - Int(row[lane])
    sum += distance * distance
  }

  @weight * sum
}

// A fade of f turns a distance d into (1 - f)d + x, whose square is at most x² / f(2 - f) more than
// d's. x comes from the guide's different fade, and from rounding, by 5 tenths and 1 in the guide.
fn fade_growth(fade: elo.Percent, guide_fade: Int, squares: Int, count: Int) -> Int {
  if fade == 0 { return 0 }
  length = F64((fade - guide_fade).abs()) * F64(squares).sqrt() + 600.0 * F64(count).sqrt()
  (1.000_001 * length * length / F64(fade * (200 - fade)) + 1.0).to_int() else panic("it's finite")
}

// More would rule formulas out a little sooner, but each takes time and memory for every team.
const max_checkpoints = 16
const min_matches_per_team = 8

pub simd fn Floors.of(course: Course, guides: Guides, family: Formula) -> Floors {
  from guides

  simd512.enable()
  terms = guides.terms(family)
  var replay = Replay.new(course, guides, terms)
  var hints = List.filled(course.match_count(), u8(0))
  spacing = max(course.match_count() / max_checkpoints, min_matches_per_team * course.team_count)

  // At the start every distance is zero, so no ratings are needed.
  var checkpoints: List<Checkpoint> = [Checkpoint { stage: 0, totals: Totals {}, ratings: [] }]
  var played: Size = 0, due = spacing
  for index, stage in course.stages {
    if played >= due {
      checkpoints.push(Checkpoint { stage: index, totals: replay.totals, ratings: replay.ratings })
      due = played + spacing
    }

    start = replace(edit played, played + stage.matches.size)
    if stage.begins_season and index > 0 { replay.fade(guides.fades) }
    if stage.is_clash {
      replay.play_clash(stage.matches, family, edit hints[start..played])
    } else {
      replay.play_in_turn(stage.matches, edit hints[start..played])
    }
  }

  Floors { guides, weight: terms.weight, totals: replay.totals, checkpoints, hints }
}

data Replay {
  charges: Charges,
  // What turns a gap in ratings into a table's lead, at home and on neutral ground.
  shifts: List<Row>,
  ratings: List<Row>,
  clash_counts: List<Int>,  // Each team's matches in the clash that's being played.
  totals: Totals = Totals {},
}

fn Replay.new(course: Course, guides: Guides, terms: Terms) -> Replay {
  var shifts = List.filled(2, [i16(-terms.origin); width])
  for k in 0..width { shifts[0][k] += guides.advantages[k] }
  Replay {
    charges: Charges.of(terms, course.outcomes),
    shifts,
    ratings: List.filled(course.team_count, [bias; width]),
    clash_counts: List.filled(course.team_count, 0),
  }
}

// Each new rating is out by at most a tenth, which fade_growth allows for.
inline fn Replay.fade(edit self, percents: Row) {
  var squares = [0; width], fractions: Row = [0; width]
  for k in 0..width {
    fractions[k] = i16.wrap(min(((i32(percents[k]) << 15) + 50) / 100, 32_767))
  }

  for edit row in @ratings {
    var offsets: Row = [0; width]
    for k in 0..width { offsets[k] = row[k] -% bias }
    for k in 0..width { squares[k] +%= Int(i32(offsets[k]) * i32(offsets[k])) }
    for k in 0..width {
      row[k] -%= i16.wrap((i32(offsets[k]) * i32(fractions[k]) + (1 << 14)) >> 15)
    }
  }

  for k in 0..width { @totals.faded_squares[k] += squares[k] }
  @totals.faded_count += @ratings.size
}

// The sums over a stage. `rises` are how far the lines were above their heights, in slopes times
// buckets.
data Sums {
  heights: [i32; width] = [0; width],
  rises: [i32; width] = [0; width],
  home_slopes: [i32; width] = [0; width],
}

simd fn Replay.play_in_turn(edit self, matches: [Match], edit hints: [u8]) {
  require hints.size == matches.size <= course.max_stage_size

  simd512.enable()
  edit ratings = @ratings[..]
  (tables, shifts) = (@charges.tables[..], @shifts[..2])
  var sums = Sums {}, all_bits: Row = [0; width], at: Size = 0
  while at < matches.size {
    block_end = min(at + charges.block_size, matches.size)
    var heights = [u16(0); width], rises: Row = [0; width], home_slopes: Row = [0; width]
    while at < block_end {
      Match { home, away, is_neutral, outcome, .. } = matches[at]
      (table, shift) = (tables[outcome.kind], shifts[Int(is_neutral)])
      var all_moves = table.moves, all_heights = table.heights, all_slopes = table.slopes
      var homes = ratings[home]
      var aways = ratings[away]
      var gaps: Row = [0; width]
      var slopes: Row = [0; width]
      for k in 0..width { gaps[k] = homes[k] -% aways[k] }
      for k in 0..width {
        lead = gaps[k].saturating_add(shift[k]).clamp(first_lead, last_lead)
        bucket = Int(u16.wrap((i32(lead) * ((1 << 15) / bucket_size) + (1 << 14)) >> 15) % width)
        past_middle = lead *% ((1 << 16) / bucket_size)
        slopes[k] = all_slopes[bucket]
        heights[k] +%= all_heights[bucket]
        rises[k] +%= i16.wrap((i32(slopes[k]) * i32(past_middle)) >> 16)
        homes[k] +%= all_moves[bucket]
        aways[k] -%= all_moves[bucket]
        all_bits[k] |= homes[k] | aways[k]
      }

      ratings[home] = homes
      ratings[away] = aways
      hints[at] = u8.wrap(u16.wrap(gaps[hinting_lane]) >> hint_shift)
      if not is_neutral {
        for k in 0..width { home_slopes[k] +%= slopes[k] }
      }

      at += 1
    }

    for k in 0..width { sums.heights[k] +%= i32(heights[k]) }
    for k in 0..width { sums.rises[k] +%= i32(rises[k]) }
    for k in 0..width { sums.home_slopes[k] +%= i32(home_slopes[k]) }
  }

  if masks.bitmask_x32(k => all_bits[k] < 0) != 0 { fail Outgrown {} }
  @totals.add(sums, matches.size, @charges.scale)
}

inline fn Totals.add(edit self, sums: Sums, match_count: Size, scale: Scale) {
  for k in 0..width {
    @charges[k] += scale.base * match_count
      + scale.unit * Int(sums.heights[k])
      + slope_unit * bucket_size * Int(sums.rises[k])
    @home_slopes[k] += slope_unit * Int(sums.home_slopes[k])
  }
}

// Each match is played between spare copies of its teams, whose moves are then passed on.
inline fn Replay.play_clash(edit self, matches: [Match], family: Formula, edit hints: [u8]) {
  team_count = @ratings.size
  var copies = List<Match>()
  for played in matches {
    copies.push(Match { ..played, home: u32(@ratings.size), away: u32(@ratings.size + 1) })
    for team in [played.home, played.away, played.home] { @ratings.push(@ratings[team]) }
    @clash_counts[played.home] += 1
    @clash_counts[played.away] += 1
  }

  for part in copies.chunks(course.max_stage_size) { @play_in_turn(part, edit hints[..part.size]) }

  var all_bits: Row = [0; width]
  for i, played in matches {
    var homes = @ratings[played.home], aways = @ratings[played.away]
    (after, before) = (@ratings[team_count + 3 * i], @ratings[team_count + 3 * i + 2])
    for k in 0..width {
      homes[k] +%= after[k] -% before[k]
      aways[k] -%= after[k] -% before[k]
      all_bits[k] |= homes[k] | aways[k]
    }

    @ratings[played.home] = homes
    @ratings[played.away] = aways

    // The square of a sum of n excesses is at most n times the sum of their squares, and a charge
    // has allowed for one of those for each side.
    others = @clash_counts[played.home] + @clash_counts[played.away] - 2
    least_gain = i16(tenths * family.home_gain(elo.whole, played.outcome))
    most_gain = i16(tenths * family.home_gain(0, played.outcome))
    var squares = [i32(0); width]
    for k in 0..width {
      move = after[k] -% before[k]
      most_excess = i32(max(move -% least_gain, most_gain -% move))
      squares[k] = most_excess * most_excess
    }

    for k in 0..width { @totals.clash_growth[k] += others * Int(squares[k]) }
  }

  if masks.bitmask_x32(k => all_bits[k] < 0) != 0 { fail Outgrown {} }
  @ratings.truncate(team_count)
  for played in matches {
    @clash_counts[played.home] = 0
    @clash_counts[played.away] = 0
  }
}
