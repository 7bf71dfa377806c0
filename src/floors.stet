// Finds a *floor* for each formula of a family: an error that it can't beat over the rest of the
// course. That takes one replay of 16 lanes, however many formulas there are.
//
// Each lane replays a *guide*, which is a set of ratings that formulas with similar settings stay
// near. Take any formula, and the sum of its ratings' squared distances from its guide's. Say that
// in some match its lead is `d` more than the guide's, and its gain is `e` more than the guide's
// move. That sum then grows by 2e(d + e). Call the match's squared error, less a weight times that
// growth, its *charge*.
//
// The sum can't end below zero. So the formula's error is at least the total of its charges, less
// the weight times the sum that it began with. And a charge only depends on the two leads, so
// charges.stet can find the least that it could be without knowing the formula's. Loosely, a
// formula can't keep beating its guide, since each time that it does, it's pulled toward it.
//
// Fading and clashes can also make the sum grow, and the most that they could is taken off too.
import cpu/simd512
import ./charges { Table, Terms, bucket_size, grain, lead_count, tenths }
import ./course { Course, Outgrown, Stage }
import ./elo { Formula }
import ./grid { Grid }
import ./history { Match }
import ./lanes { Row, width }

// Which guide each formula has. A guide covers a range of advantages and a range of fades.
pub type Guides {
  advantages: Row = [0; width],  // In tenths.
  fades: Row = [0; width],
  // A formula's lane is the sum of these two.
  lanes_by_advantage: [u8; elo.max_advantage + 1] = [0; elo.max_advantage + 1],
  lanes_by_fade: [u8; 101] = [0; 101],
  reach: Int = 0,  // The furthest that an advantage is from its guide's.
  lowest_lead: Int,
}

pub fn Guides.of(grid: Grid) -> Guides {
  (advantages, fades) = (grid.home_advantage, grid.fade)
  fade_parts = min(fades.size(), max(4, width / advantages.size()))
  advantage_parts = min(advantages.size(), width / fade_parts)
  var guides = Guides {
    lowest_lead: (tenths * (advantages.at(0) + advantages.at(advantages.size() - 1)) - lead_count)
      / 2,
  }

  for part in 0..advantage_parts {
    low = advantages.at(advantages.size() * part / advantage_parts)
    high = advantages.at(advantages.size() * (part + 1) / advantage_parts - 1)
    guides.lanes_by_advantage[low..high + 1].fill(u8(part * fade_parts))
    guides.advantages.chunk(part, fade_parts).fill(i32(tenths * (low + high) / 2))
    guides.reach = max(guides.reach, tenths * (high - low) / 2)
  }

  // Low fades differ most, so their ranges are narrower. A fade of 0 has to be alone in its range.
  var start: Size = 0
  for part in 0..fade_parts {
    end = if part == 0 {
      1
    } else {
      max(start + 1, (fades.size() * (part + 1).pow(2)).ceil_div(fade_parts.pow(2)))
    }

    (low, high) = (fades.at(start), fades.at(end - 1))
    guides.lanes_by_fade[low..high + 1].fill(u8(part))
    for lane in part..width by fade_parts { guides.fades[lane] = i32((low * high).isqrt()) }
    start = end
  }

  guides
}

fn Guides.lane(self, formula: Formula) -> Size {
  Int(@lanes_by_advantage[formula.home_advantage]) + Int(@lanes_by_fade[formula.fade])
}

// What the guides have run up since the course began.
data Totals {
  charges: [Int; width] = [0; width],        // In grains.
  home_slopes: [Int; width] = [0; width],    // What a tenth more of home advantage adds to those.
  faded_squares: [Int; width] = [0; width],  // Of each rating before each fade.
  faded_count: Int = 0,
  clash_growth: Int = 0,
}

// How things stood before a stage.
pub type Checkpoint { pub readonly stage: Size, totals: Totals, ratings: List<[i16; width]> }

pub type Floors {
  guides: read Guides,
  weight: Int,
  totals: Totals,
  pub readonly checkpoints: List<Checkpoint>,  // The first is at the start.
  pub readonly hints: List<u8>,                // Roughly one guide's gap in ratings, at each match.
}

// Only a hint's remainder by this matters, so a gap of over 800 points gets a wrong one.
pub const hint_count = 32
const hint_shift = 9
const hinting_lane = 1  // Its fade is a middling one.

pub fn hinted_gap(hint: Int) -> Int {
  steps = (hint + hint_count / 2) % hint_count - hint_count / 2
  (2 * steps + 1) * (1 << hint_shift) / (2 * tenths)
}

// The formula's error after the checkpoint is at least this, less its `head_start`.
pub fn Floors.after(self, checkpoint: Checkpoint, formula: Formula) -> Int {
  lane = @guides.lane(formula)
  (end, start) = (@totals, checkpoint.totals)
  extra_advantage = tenths * formula.home_advantage - Int(@guides.advantages[lane])
  charged = end.charges[lane]
    - start.charges[lane]
    + extra_advantage * (end.home_slopes[lane] - start.home_slopes[lane])
  growth = end.clash_growth
    - start.clash_growth
    + fade_growth(
      formula.fade,
      @guides.fades[lane],
      end.faded_squares[lane] - start.faded_squares[lane],
      end.faded_count - start.faded_count,
    )
  grain * charged - @weight * growth
}

// `offset` gives how far a team is above the starting rating, under the formula at the checkpoint.
pub inline fn Floors.head_start(
  self,
  checkpoint: Checkpoint,
  formula: Formula,
  offset: fn(Size) -> i16,
) -> Int {
  lane = @guides.lane(formula)
  var sum = 0
  for team, row in checkpoint.ratings {
    distance = tenths * Int(offset(team)) - Int(row[lane])
    sum += distance * distance
  }

  @weight * sum
}

// A fade of f turns a distance d into (1 - f)d + x, whose square is at most x² / f(2 - f) more than
// d's. x comes from the guide's different fade, and from rounding, by 5 tenths and 1 in the guide.
fn fade_growth(fade: elo.Percent, guide_fade: Int, squares: Int, count: Int) -> Int {
  if fade == 0 { return 0 }
  length = F64((fade - guide_fade).abs()) * F64(squares).sqrt() + 600.0 * F64(count).sqrt()
  (1.000_001 * length * length / F64(fade * (200 - fade)) + 1.0).to_int() else panic("it's finite")
}

// More would rule formulas out a little sooner, but each takes time and memory for every team.
const max_checkpoints = 32
const min_matches_per_team = 8

pub simd fn Floors.of(course: Course, guides: Guides, family: Formula) -> Floors {
  from guides

  simd512.enable()
  terms = Terms {
    family,
    weight: charges.weight_for(family),
    lowest_lead: guides.lowest_lead,
    reach: guides.reach,
  }

  var replay = Replay.new(course, guides, terms)
  var checkpoints = List<Checkpoint>()
  var due = 0
  var played: Size = 0
  var hints = List.filled(course.match_count(), u8(0))
  spacing = max(course.match_count() / max_checkpoints, min_matches_per_team * course.team_count)
  for index, stage in course.stages {
    // Within a leg, ratings that start in 16 bits stay far inside 32.
    if stage.begins_leg or played >= due { check_ratings(replay.ratings) }
    if played >= due {
      // At the start every distance is zero, so no ratings are needed.
      ratings = if index == 0 { [] } else { replay.ratings.map(row => narrowed(row)) }
      checkpoints.push(Checkpoint { stage: index, totals: replay.totals, ratings })
      due = played + spacing
    }

    start = replace(edit played, played + stage.matches.size)
    if stage.begins_season and index > 0 { replay.fade(guides.fades) }
    if stage.is_clash {
      replay.play_clash(stage.matches, family)
    } else {
      replay.play_in_turn(stage.matches, edit hints[start..played])
    }
  }

  Floors { guides, weight: terms.weight, totals: replay.totals, checkpoints, hints }
}

inline fn check_ratings(ratings: [Row]) {
  var all_bits = [u32(0); width]
  for row in ratings {
    for k in 0..width { all_bits[k] |= row[k].abs() }
  }

  if all_bits.any(bits => bits >= 1 << 15) { fail Outgrown {} }
}

inline fn narrowed(row: Row) -> [i16; width] {
  var narrow = [i16(0); width]
  for k in 0..width { narrow[k] = i16.wrap(row[k]) }
  narrow
}

data Replay {
  tables: List<Table>,  // By kind of outcome.
  block_size: Size,     // How many charges or slopes are sure to add up in an i32.
  // What turns a gap in ratings into a table's lead, at home and on neutral ground.
  shifts: [Row; 2],
  ratings: List<Row>,
  clash_counts: List<Int>,  // Each team's matches in the clash that's being played.
  totals: Totals = Totals {},
}

fn Replay.new(course: Course, guides: Guides, terms: Terms) -> Replay {
  var tables = List<Table>(), largest = 1
  for outcome in course.outcomes {
    tables.grow_to(outcome.kind() + 1, Table {})
    tables[outcome.kind()] = Table.of(terms, outcome)
    largest = max(largest, tables[outcome.kind()].largest())
  }

  var shifts = [[i32(-terms.lowest_lead); width]; 2]
  for k in 0..width { shifts[0][k] += guides.advantages[k] }
  Replay {
    tables,
    block_size: Int(i32.max_value()) / largest,
    shifts,
    ratings: List.filled(course.team_count, [0; width]),
    clash_counts: List.filled(course.team_count, 0),
  }
}

inline fn Replay.fade(edit self, percents: Row) {
  var squares = [0; width]
  for edit row in @ratings {
    for k in 0..width { squares[k] +%= Int(row[k] *% row[k]) }
    for k in 0..width { row[k] -%= row[k] *% percents[k] / 100 }
  }

  for k in 0..width { @totals.faded_squares[k] += squares[k] }
  @totals.faded_count += @ratings.size
}

simd fn Replay.play_in_turn(edit self, matches: [Match], edit hints: [u8]) {
  require hints.size == matches.size

  simd512.enable()

  edit ratings = @ratings[..]
  tables = @tables[..]
  for start in 0..matches.size by @block_size {
    var charged: Row = [0; width], home_slopes: Row = [0; width]
    for at in start..min(start + @block_size, matches.size) {
      played = matches[at]
      hints[at] = u8.wrap(
        (ratings[played.home][hinting_lane] -% ratings[played.away][hinting_lane]) >> hint_shift
      )
      moves = judge(played, ratings, tables, @shifts, edit charged, edit home_slopes)
      lanes.settle(played, moves, edit ratings)
    }

    @totals.add(charged, home_slopes)
  }
}

inline fn Replay.play_clash(edit self, matches: [Match], family: Formula) {
  var held = List<Row>()
  for played in matches {
    var charged: Row = [0; width], home_slopes: Row = [0; width]
    held.push(judge(played, @ratings, @tables, @shifts, edit charged, edit home_slopes))
    @totals.add(charged, home_slopes)
    @clash_counts[played.home] += 1
    @clash_counts[played.away] += 1
  }

  // The square of a sum of n excesses is at most n times the sum of their squares, and a charge has
  // allowed for one of those for each side.
  for i, played in matches {
    lanes.settle(played, held[i], edit @ratings)
    most_excess =
      tenths * (family.home_gain(0, played.outcome) - family.home_gain(elo.whole, played.outcome))
    @totals.clash_growth += (@clash_counts[played.home] + @clash_counts[played.away] - 2)
      * most_excess * most_excess
  }

  for played in matches {
    @clash_counts[played.home] = 0
    @clash_counts[played.away] = 0
  }
}

inline fn Totals.add(edit self, charged: Row, home_slopes: Row) {
  for k in 0..width { @charges[k] += Int(charged[k]) }
  for k in 0..width { @home_slopes[k] += Int(home_slopes[k]) }
}

// Adds up the match's least charge, and returns the home side's moves.
inline fn judge(
  played: Match,
  ratings: [Row],
  tables: [Table],
  shifts: [Row; 2],
  edit charged: Row,
  edit home_slopes: Row,
) -> Row {
  (home, away) = (ratings[played.home], ratings[played.away])
  shift = shifts[Int(played.is_neutral)]
  table = tables[played.outcome.kind()]
  var all_moves = table.moves, all_offsets = table.offsets, all_slopes = table.slopes
  var moves: Row = [0; width], slopes: Row = [0; width]
  for k in 0..width {
    lead = (home[k] -% away[k] +% shift[k]).clamp(0, lead_count - 1)
    bucket = Int(u32.wrap(lead) / bucket_size)
    moves[k] = all_moves[bucket]
    slopes[k] = all_slopes[bucket]
    charged[k] +%= all_offsets[bucket] +% slopes[k] *% lead
  }

  if not played.is_neutral {
    for k in 0..width { home_slopes[k] +%= slopes[k] }
  }

  moves
}
