// Finds a *floor* for each formula of a family: an error that it can't beat over the rest of the
// course. That takes one replay of 32 lanes, however many formulas there are.
//
// Each lane replays a *guide*, which is a set of ratings that formulas with similar settings stay
// near. Take any formula, and the sum of its ratings' squared distances from its guide's. Say that
// in some match its lead is `d` more than the guide's, and its gain is `e` more than the guide's
// move. That sum then grows by 2e(d + e). Call the match's squared error, less a weight times that
// growth, its *charge*.
//
// The sum can't end below zero. So the formula's error is at least the total of its charges, less
// the weight times the sum that it began with. And a charge only depends on the two leads, so
// charges.stet can find the least that it could be without knowing the formula's. Loosely, a
// formula can't keep beating its guide, since each time that it does, it's pulled toward it.
//
// Fading and clashes can also make the sum grow, and the most that they could is taken off too.
import masks
import cpu/simd512
import ./charges {
  Charges, Scale, Table, Terms, bucket_size, first_lead, last_lead, max_slope, slope_unit, tenths,
}
import ./course { Course, Outgrown, Stage }
import ./elo { Formula, starting_rating }
import ./gains { Row, width }
import ./grid { Grid }
import ./history { Match }
import ./rows
import ./rules { Point }
import ./sag
import ./stretches

part proofs/floors

type Fade = i16 where 0 <= it <= 100

// Which guide each formula has. A guide covers a range of advantages and a range of fades.
pub type Guides {
  advantages: Row = [0; width],  // In tenths.
  fades: [Fade; width] = [0; width],
  // A formula's lane is the sum of these two.
  lanes_by_advantage: [u8; elo.max_advantage + 1] = [0; elo.max_advantage + 1],
  lanes_by_fade: [u8; 101] = [0; 101],
  reach: charges.Reach = 0,  // The furthest that an advantage is from its guide's.
  origin: charges.Origin,
}

pub fn Guides.of(grid: Grid) -> Guides {
  (advantages, fades) = (grid.home_advantage, grid.fade)
  fade_parts = min(fades.size(), max(4, width / advantages.size()))
  advantage_parts = min(advantages.size(), width / fade_parts)
  middle = tenths * (advantages.at(0) + advantages.at(advantages.size() - 1)) / 2
  var guides = Guides { origin: middle - (first_lead + last_lead) / 2 }
  for part in 0..advantage_parts {
    low = advantages.at(advantages.size() * part / advantage_parts)
    high = advantages.at(advantages.size() * (part + 1) / advantage_parts - 1)
    guides.lanes_by_advantage[low..high + 1].fill(u8(part * fade_parts))
    guides.advantages.chunk(part, fade_parts).fill(i16(tenths * (low + high) / 2))
    guides.reach = max(guides.reach, tenths * (high - low) / 2)
  }

  // Low fades differ most, so their ranges are narrower. A fade of 0 has to be alone in its range.
  var start: Size = 0
  for part in 0..fade_parts {
    end = if part == 0 {
      1
    } else {
      max(start + 1, (fades.size() * (part + 1).pow(2)).ceil_div(fade_parts.pow(2)))
    }

    (low, high) = (fades.at(start), fades.at(end - 1))
    guides.lanes_by_fade[low..high + 1].fill(u8(part))
    for lane in part..width by fade_parts { guides.fades[lane] = i16((low * high).isqrt()) }
    start = end
  }

  guides
}

fn Guides.lane(self, formula: Formula) -> Size {
  Int(@lanes_by_advantage[formula.home_advantage]) + Int(@lanes_by_fade[formula.fade])
}

// Whether the formula is near enough to its guide to have a floor. Nothing is proved of Guides.of,
// so this has to be asked.
pub fn Guides.cover(self, formula: Formula) -> Bool {
  claim result == @are_near(formula)

  lane = @lane(formula)
  lane < width
    and (tenths * formula.home_advantage - Int(@advantages[lane])).abs() <= @reach
    and (formula.fade > 0 or @fades[lane] == 0)
}

fn Guides.terms(self, family: Formula) -> Terms {
  Terms { family, weight: charges.weight_for(family), origin: @origin, reach: @reach }
}

// What the guides have run up since the course began. The first four add up to the charges' lines.
data Totals {
  match_count: Int = 0,
  heights: [Int; width] = [0; width],
  rises: [Int; width] = [0; width],        // Above the heights, in slopes times buckets.
  home_slopes: [Int; width] = [0; width],  // These are for a formula's extra home advantage.
  clash_growth: [Int; width] = [0; width],
  faded_count: Int = 0,  // These three are of each rating before each fade.
  faded_sizes: [Int; width] = [0; width],
  faded_squares: [Int; width] = [0; width],
}

// A guide's starting rating. No move is as much as 2^15, so a rating that leaves the range from 0
// to twice this turns negative, and is noticed.
const bias = 1 << 14

// How things stood before a stage.
pub type Checkpoint { pub readonly stage: Size, totals: Totals, ratings: List<Row> }

// What turns totals into a floor.
data Basis { guides: Guides, terms: Terms, scale: Scale }

pub type Floors {
  basis: Basis,
  totals: Totals,
  pub readonly checkpoints: List<Checkpoint>,  // The first is at the start.
  pub readonly hints: List<u8>,                // Roughly one guide's gap in ratings, at each match.
}

// Only a hint's remainder by this matters, so a gap of over 800 points gets a wrong one.
pub const hint_count = 32
const hint_shift = 9
const hinting_lane = 1  // Its fade is a middling one.

pub fn hinted_gap(hint: Int) -> Int {
  steps = (hint + hint_count / 2) % hint_count - hint_count / 2
  (2 * steps + 1) * (1 << hint_shift) / (2 * tenths)
}

// The formula's error after the checkpoint is at least this, less its `head_start`.
pub fn Floors.after(self, checkpoint: Checkpoint, formula: Formula) -> Int {
  claim result == @credit_after(checkpoint, formula)

  @basis.floor(@totals, formula) - @basis.floor(checkpoint.totals, formula)
}

// `offset` gives how far a team is above the starting rating, under the formula at the checkpoint.
pub inline fn Floors.head_start(
  self,
  checkpoint: Checkpoint,
  formula: Formula,
  offset: fn(Size) -> i16,
) -> Int {
  claim every at: Point {
    if every team in 0..checkpoint.team_count() {
      offset(team) == at.rating(formula, team) - starting_rating
    } {
      result == @head_start_at(checkpoint, formula, at)
    }
  }

  lane = @basis.guides.lane(formula)
  var sum = 0
  for team, row in checkpoint.ratings {
    invariant every at: Point {
      if every t in 0..team { offset(t) == at.rating(formula, t) - starting_rating } {
        sum == spread(checkpoint.ratings, lane, formula, at, team)
      }
    }

    distance = tenths * Int(offset(team)) + bias - Int(row[lane])
    sum += distance * distance
    prove distance * distance == rules.squared(distance)
  }

  @basis.terms.weight * sum
}

// The floor for all that the totals cover.
fn Basis.floor(self, totals: Totals, formula: Formula) -> Int {
  claim result == @credit(totals.account(@lane(formula)), formula)

  lane = @guides.lane(formula)
  extra_advantage = tenths * formula.home_advantage - Int(@guides.advantages[lane])
  charged = @scale.base * totals.match_count
    + @scale.unit * totals.heights[lane]
    + slope_unit * (bucket_size * totals.rises[lane] + extra_advantage * totals.home_slopes[lane])
  growth = totals.clash_growth[lane] + fade_growth(formula.fade, @guides.fades[lane], totals, lane)
  charged - @terms.weight * growth
}

// The most that rounding adds to a distance in a fade, in hundredths of a tenth. That's half a
// point in the formula, and a tenth in the guide.
const fade_rounding = 600

// A fade of f turns a distance d into (1 - f)d + x, whose square is at most x² / f(2 - f) more than
// d's. x comes from the guide's different fade, and from rounding.
fn fade_growth(fade: elo.Percent, guide_fade: Int, totals: Totals, lane: Size) -> Int {
  claim result == fade_allowance(fade, guide_fade, totals.account(lane))

  if fade == 0 { return 0 }
  difference = (fade - guide_fade).abs()
  squares = difference * difference * totals.faded_squares[lane]
    + 2 * fade_rounding * difference * totals.faded_sizes[lane]
    + fade_rounding * fade_rounding * totals.faded_count
  squares.floor_div(fade * (200 - fade))
}

// More would rule formulas out a little sooner, but each takes time and memory for every team.
const max_checkpoints = 16
const min_matches_per_team = 8

// From each checkpoint, the formula's error is no less than `after`, less its `head_start`.
pub spec fn Floors.hold_for(self, formula: Formula, course: Course) -> Bool {
  every checkpoint in @checkpoints {
    at = course.point(checkpoint.stage)
    @credit_after(checkpoint, formula) - @head_start_at(checkpoint, formula, at)
      <= rules.end_of(course.seasons).error(formula) - at.error(formula)
  }
}

pub simd fn Floors.of(course: Course, guides: Guides, family: Formula) -> Floors {
  proved require course.is_complete()
  claim if succeeds {
    every formula: Formula {
      if rules.have_the_same_stakes(formula, family) and guides.are_near(formula) {
        result.hold_for(formula, course)
      }
    }
  }

  claim if succeeds {
    result.begin_at_the_start() and result.have_no_more_teams_than(course)
  }

  simd512.enable()
  terms = guides.terms(family)
  tables = Charges.of(terms, course.outcomes)
  basis = Basis { guides, terms, scale: tables.scale }
  var replay = Replay.new(course.team_count, tables, basis)
  spec first = replay
  var hints = List.filled(course.match_count(), u8(0))
  spacing = max(course.match_count() / max_checkpoints, min_matches_per_team * course.team_count)

  // At the start every distance is zero, so no ratings are needed.
  var checkpoints: List<Checkpoint> = [Checkpoint { stage: 0, totals: Totals {}, ratings: [] }]
  var played: Size = 0, due = spacing
  prove every formula: Formula {
    spread(replay.ratings, basis.lane(formula), formula, course.point(0), course.team_count) == 0
      or not basis.covers(formula)
  } by {
    if basis.covers(formula) {
      nothing_is_spread_at_first(
        replay.ratings,
        basis.lane(formula),
        formula,
        course.seasons,
        course.team_count,
      )
    }
  }

  for index, stage in course.stages {
    invariant replay.is_sound()
      and replay.basis == basis
      and replay.charges == first.charges
      and replay.ratings.size == course.team_count
    invariant every checkpoint in checkpoints {
      checkpoint.team_count() <= course.team_count
        and basis.keeps_up(checkpoint.standing(course), replay.standing(course.point(index)))
    }

    if played >= due {
      checkpoints.push(Checkpoint { stage: index, totals: replay.totals, ratings: replay.ratings })
      due = played + spacing
    }

    prove course.has_sound_stage(index)
    start = replace(edit played, played + stage.matches.size)
    replay.play(stage, edit hints[start..played])
  }

  floors = Floors { basis, totals: replay.totals, checkpoints, hints }
  prove every formula: Formula {
    if basis.covers(formula) { floors.hold_for(formula, course) }
  } by {
    prove basis.terms.weight * spread(
      replay.ratings,
      basis.lane(formula),
      formula,
      rules.end_of(course.seasons),
      course.team_count,
    ) >= 0
  }

  floors
}

data Replay {
  basis: Basis,
  charges: Charges,
  // What turns a gap in ratings into a table's lead, at home and on neutral ground.
  shifts: List<Row>,
  ratings: List<Row>,
  // For each team, the most that its distance could have changed in the clash that's being played.
  strays: List<[u32; width]> = [],
  totals: Totals = Totals {},
}

fn Replay.new(team_count: Size, take tables: Charges, take basis: Basis) -> Replay {
  proved require basis.scale == tables.scale and basis.terms.reach == basis.guides.reach
  claim result.is_sound()
    and result.basis == basis
    and result.charges == tables
    and result.totals == Totals {}
  claim result.ratings.size == team_count and every row in result.ratings {
    every k in 0..width { row[k] == bias }
  }

  neutral: Row = [i16(-basis.terms.origin); width]
  var at_home: Row = [0; width]
  for k in 0..width { at_home[k] = neutral[k] + basis.guides.advantages[k] }
  Replay {
    basis,
    charges: tables,
    shifts: [at_home, neutral],
    ratings: List.filled(team_count, [bias; width]),
  }
}

inline fn Replay.play(edit self, stage: Stage, edit hints: [u8]) {
  proved require @is_sound() and stage.is_sound() and @has_tables_for(stage.matches)
  claim if succeeds { @follows(old self, stage.eve(), stage.end()) }

  if stage.begins_season { @fade(stage.start) }
  if stage.is_clash {
    @play_clash(stage.matches, edit hints, stage.start)
  } else {
    @play_in_turn(stage.matches, edit hints, stage.start)
  }
}

inline fn Replay.fade(edit self, opening: ProofOnly<Point>) {
  require @ratings.size <= u32.max_value()
  proved require @is_sound() and opening.played == 0 and opening.season >= 0
  claim @follows(old self, rules.eve_of(opening.seasons, opening.season), opening)

  percents = @basis.guides.fades
  var sizes = [0; width], squares = [0; width], fractions: Row = [0; width]
  for k in 0..width { fractions[k] = fraction_of(percents[k]) }

  spec before = @ratings
  for team in 0..@ratings.size {
    invariant every k in 0..width {
      sizes[k] == total_size(before, k, team)
        and sizes[k] <= team * bias
        and squares[k] == total_square(before, k, team)
        and squares[k] <= team * bias * bias
    }

    @ratings[team] = fade_row(@ratings[team], fractions, edit sizes, edit squares)
  }

  prove every team, row in before {
    every k in 0..width { @ratings[team][k] >= 0 }
  } by {
    guide_fades_closely(row[k], percents[k])
  }

  @totals.faded_count += @ratings.size
  @totals.faded_sizes = added(@totals.faded_sizes, sizes)
  @totals.faded_squares = added(@totals.faded_squares, squares)
  prove every formula: Formula {
    if @basis.covers(formula) {
      @basis.slack(@standing(opening), formula)
        >= @basis.slack((old self).standing(rules.eve_of(opening.seasons, opening.season)), formula)
    }
  } by {
    fade_is_allowed_for(
      @basis,
      formula,
      (old self).standing(rules.eve_of(opening.seasons, opening.season)),
      @standing(opening),
    )
  }
}

// In 2^15ths.
inline fn fraction_of(percent: i16) -> i16 {
  i16.wrap(min(((i32(percent) << 15) + 50) / 100, 32_767))
}

inline fn faded(rating: i16, fraction: i16) -> i16 {
  rating -% i16.wrap((i32(rating -% bias) * i32(fraction) + (1 << 14)) >> 15)
}

inline fn fade_row(
  row: Row,
  fractions: Row,
  edit sizes: [Int; width],
  edit squares: [Int; width],
) -> Row {
  proved require every k in 0..width {
    row[k] >= 0 and 0 <= sizes[k] <= 1 << 62 and 0 <= squares[k] <= 1 << 62
  }

  claim every k in 0..width {
    result[k] == faded(row[k], fractions[k])
      and sizes[k] == (old sizes)[k] + (Int(row[k]) - bias).abs()
      and squares[k] == (old squares)[k] + rules.squared(row[k] - bias)
      and squares[k] <= (old squares)[k] + bias * bias
  }

  var offsets: Row = [0; width], after: Row = [0; width]
  for k in 0..width { offsets[k] = row[k] -% bias }
  for k in 0..width { sizes[k] +%= Int(offsets[k].abs()) }
  for k in 0..width { squares[k] +%= Int(square(offsets[k])) }
  for k in 0..width { after[k] = faded(row[k], fractions[k]) }
  after
}

inline fn square(offset: i16) -> i32 {
  claim result == rules.squared(offset)
    and (offset < -bias or offset > bias or result <= bias * bias)

  i32(offset) * i32(offset)
}

inline fn added(totals: [Int; width], more: [Int; width]) -> [Int; width] {
  claim every k in 0..width { result[k] == totals[k] + more[k] }

  var sums = [0; width]
  for k in 0..width { sums[k] = totals[k] + more[k] }
  sums
}

// What a table has for a match, in each lane.
data Entry { moves: Row, heights: [u16; width], rises: Row, slopes: Row }

inline fn look_up(table: Table, gaps: Row, shift: Row) -> Entry {
  proved require table.fits_a_block()
  claim every k in 0..width { result.is_from(table, k, gaps[k] + shift[k]) }

  var all_moves = table.moves, all_heights = table.heights, all_slopes = table.slopes
  var moves: Row = [0; width]
  var heights = [u16(0); width]
  var rises: Row = [0; width]
  var slopes: Row = [0; width]
  for k in 0..width {
    lead = gaps[k].saturating_add(shift[k]).clamp(first_lead, last_lead)
    bucket = Int(u16.wrap((i32(lead) * ((1 << 15) / bucket_size) + (1 << 14)) >> 15) % width)
    past_middle = lead *% ((1 << 16) / bucket_size)
    prove lead == charges.nearest_lead(gaps[k] + shift[k])
      and bucket == charges.bucket_of(gaps[k] + shift[k])
    prove past_middle == 256 * (lead - bucket * bucket_size)
    moves[k] = all_moves[bucket]
    heights[k] = all_heights[bucket]
    slopes[k] = all_slopes[bucket]
    rises[k] = rise(slopes[k], past_middle)
  }

  Entry { moves, heights, rises, slopes }
}

// `past_middle` is in 2^16ths of a bucket.
inline fn rise(slope: i16, past_middle: i16) -> i16 {
  claim 65_536 * result <= slope * past_middle
  claim if -max_slope <= slope <= max_slope { -max_slope <= result <= max_slope }

  i16.wrap((i32(slope) * i32(past_middle)) >> 16)
}

inline fn gaps_of(played: Match, ratings: [Row]) -> Row {
  claim played.home < ratings.size and played.away < ratings.size
  claim every k in 0..width {
    result[k] == ratings[played.home][k] -% ratings[played.away][k]
  }

  rows.minus(ratings[played.home], ratings[played.away])
}

inline fn hint_for(gaps: Row) -> u8 { u8.wrap(u16.wrap(gaps[hinting_lane]) >> hint_shift) }

// A lane of `all_bits` turns negative once one of its ratings has.
inline fn settle(played: Match, moves: Row, edit ratings: [Row], edit all_bits: Row) {
  claim every k in 0..width { has_settled(old ratings, ratings, played, k, moves[k]) }
  claim every k in 0..width {
    (all_bits[k] >= 0)
      == ((old all_bits)[k] >= 0 and ratings[played.home][k] >= 0 and ratings[played.away][k] >= 0)
  }

  homes = rows.plus(ratings[played.home], moves)
  aways = rows.minus(ratings[played.away], moves)
  all_bits = rows.with_bits_of(all_bits, rows.with_bits_of(homes, aways))
  ratings[played.home] = homes
  ratings[played.away] = aways
}

inline fn fail_if_outgrown(all_bits: Row) {
  claim if succeeds {
    every k in 0..width { all_bits[k] >= 0 }
  }

  if masks.bitmask_x32(k => all_bits[k] < 0) != 0 { fail Outgrown {} }
}

// The sums over a block of matches, and over a stage.
data Block {
  heights: [u16; width] = [0; width],
  rises: Row = [0; width],
  home_slopes: Row = [0; width],
}

data Sums {
  heights: [i32; width] = [0; width],
  rises: [i32; width] = [0; width],
  home_slopes: [i32; width] = [0; width],
}

inline fn Block.add(edit self, entry: Entry, is_neutral: Bool) {
  proved require every k in 0..width {
    @account(k).fits(charges.block_size - 1) and entry.account(k, is_neutral).fits(1)
  }

  claim every k in 0..width {
    @account(k) == (old self).account(k).plus(entry.account(k, is_neutral))
  }

  for k in 0..width { @heights[k] +%= entry.heights[k] }
  @rises = rows.plus(@rises, entry.rises)
  if not is_neutral { @home_slopes = rows.plus(@home_slopes, entry.slopes) }
}

inline fn Sums.add(edit self, block: Block) {
  proved require every k in 0..width { @account(k).fits(course.max_stage_size) }
  claim every k in 0..width { @account(k) == (old self).account(k).plus(block.account(k)) }

  for k in 0..width { @heights[k] +%= i32(block.heights[k]) }
  for k in 0..width { @rises[k] +%= i32(block.rises[k]) }
  for k in 0..width { @home_slopes[k] +%= i32(block.home_slopes[k]) }
}

inline fn Totals.add(edit self, sums: Sums, match_count: Size) {
  claim every k in 0..width {
    @account(k) == (old self).account(k).plus(sums.account(k)).with_matches(match_count)
  }

  @match_count += match_count
  for k in 0..width { @heights[k] += Int(sums.heights[k]) }
  for k in 0..width { @rises[k] += Int(sums.rises[k]) }
  for k in 0..width { @home_slopes[k] += Int(sums.home_slopes[k]) }
}

simd fn Replay.play_in_turn(
  edit self,
  matches: [Match],
  edit hints: [u8],
  start: ProofOnly<Point>,
) {
  require hints.size == matches.size <= course.max_stage_size
  proved require @is_sound() and @has_tables_for(matches) and start.is_before_run(matches)
  claim if succeeds { @follows(old self, start, start.plus(matches.size)) }

  simd512.enable()
  spec before = self
  spec basis = @basis
  edit ratings = @ratings[..]
  (tables, shifts) = (@charges.tables[..], @shifts[..2])
  var sums = Sums {}, all_bits: Row = [0; width], at: Size = 0
  while at < matches.size {
    invariant every k in 0..width { sums.account(k).fits(at) }

    block_end = min(at + charges.block_size, matches.size)
    spec block_start = at
    var block = Block {}
    while at < block_end {
      invariant block_start <= at <= block_end
        and ratings.size == before.ratings.size
        and are_in_range(ratings, all_bits)
      invariant every k in 0..width { block.account(k).fits(at - block_start) }
      invariant every formula: Formula {
        k = basis.lane(formula)
        if basis.covers(formula) and all_bits[k] >= 0 {
          basis.slack_of(
            before.totals.account(k).plus(sums.account(k)).plus(block.account(k)).with_matches(at),
            ratings,
            start.plus(at),
            formula,
          ) >= basis.slack(before.standing(start), formula)
        }
      }

      played = matches[at]
      spec (morning, earlier) = (ratings, block)
      gaps = gaps_of(played, ratings)
      entry = look_up(tables[played.outcome.kind], gaps, shifts[Int(played.is_neutral)])
      settle(played, entry.moves, edit ratings, edit all_bits)
      hints[at] = hint_for(gaps)
      block.add(entry, played.is_neutral)
      prove every formula: Formula {
        k = basis.lane(formula)
        so_far = before.totals.account(k).plus(sums.account(k))
        if basis.covers(formula) and all_bits[k] >= 0 {
          basis.slack_of(
            so_far.plus(block.account(k)).with_matches(at + 1),
            ratings,
            start.plus(at + 1),
            formula,
          )
            >= basis.slack_of(
              so_far.plus(earlier.account(k)).with_matches(at),
              morning,
              start.plus(at),
              formula,
            )
        }
      } by {
        spec k = basis.lane(formula)
        spec so_far = before.totals.account(k).plus(sums.account(k))
        if basis.covers(formula) and all_bits[k] >= 0 {
          match_is_paid_for(
            before,
            formula,
            so_far.plus(earlier.account(k)).with_matches(at),
            entry,
            morning,
            start.plus(at),
            morning,
            ratings,
            start.plus(at),
            0,
          )
        }
      }

      at += 1
    }

    sums.add(block)
  }

  fail_if_outgrown(all_bits)
  @totals.add(sums, matches.size)
}

// A charge counts on the distances that the day began with. If they've strayed from those by s in
// all, then an excess of e adds at most 2es more to the squares.
inline fn Replay.play_clash(
  edit self,
  matches: [Match],
  edit hints: [u8],
  start: ProofOnly<Point>,
) {
  proved require @is_sound() and @has_tables_for(matches) and start.is_before_clash(matches)
  claim if succeeds { @follows(old self, start, start.plus(matches.size)) }

  spec before = self
  @strays.grow_to(@ratings.size, [0; width])
  var morning_gaps = List<Row>.filled(matches.size, [0; width]), all_bits: Row = [0; width]
  for i, played in matches {
    invariant every j in 0..i {
      matches[j].home < @ratings.size and matches[j].away < @ratings.size and every k in 0..width {
        morning_gaps[j][k] == @ratings[matches[j].home][k] - @ratings[matches[j].away][k]
      }
    }

    morning_gaps[i] = gaps_of(played, @ratings)
  }

  for i, played in matches {
    invariant @ratings.size == before.ratings.size
      and @strays.size >= @ratings.size
      and are_in_range(@ratings, all_bits)
    invariant every formula: Formula {
      k = @basis.lane(formula)
      if @basis.covers(formula) and all_bits[k] >= 0 {
        @basis.slack(@standing(start.plus(i)), formula)
            >= @basis.slack(before.standing(start), formula)
          and every team in 0..@ratings.size {
            (
              distance(@ratings, k, formula, start.plus(i), team)
                - distance(before.ratings, k, formula, start, team)
            ).abs() <= @strays[team][k]
          }
      }
    }

    spec earlier = self
    entry = look_up(
      @charges.tables[played.outcome.kind],
      morning_gaps[i],
      @shifts[Int(played.is_neutral)],
    )
    settle(played, entry.moves, edit @ratings, edit all_bits)
    hints[i] = hint_for(morning_gaps[i])
    excesses = most_excesses(entry.moves, @basis.terms.gain_range(played.outcome))
    @totals.add_in_clash(
      entry,
      played.is_neutral,
      excesses,
      @strays[played.home],
      @strays[played.away],
    )
    @strays[played.home] = widened(@strays[played.home], excesses)
    @strays[played.away] = widened(@strays[played.away], excesses)
    prove every formula: Formula {
      k = @basis.lane(formula)
      if @basis.covers(formula) and all_bits[k] >= 0 {
        @basis.slack(@standing(start.plus(i + 1)), formula)
            >= @basis.slack(earlier.standing(start.plus(i)), formula)
          and every team in 0..@ratings.size {
            (
              distance(@ratings, k, formula, start.plus(i + 1), team)
                - distance(earlier.ratings, k, formula, start.plus(i), team)
            ).abs() <= @strays[team][k] - earlier.strays[team][k]
          }
      }
    } by {
      spec k = @basis.lane(formula)
      if @basis.covers(formula) and all_bits[k] >= 0 {
        match_is_paid_for(
          before,
          formula,
          earlier.totals.account(k),
          entry,
          before.ratings,
          start,
          earlier.ratings,
          @ratings,
          start.plus(i),
          earlier.strays[played.home][k] + earlier.strays[played.away][k],
        )
      }
    }
  }

  fail_if_outgrown(all_bits)
  for played in matches {
    @strays[played.home] = [0; width]
    @strays[played.away] = [0; width]
  }
}

// The furthest that a gain in this range could be from each move.
inline fn most_excesses(moves: Row, gain_range: (Int, Int)) -> [u16; width] {
  claim every k in 0..width {
    if gain_range.0 <= moves[k] <= gain_range.1 and gain_range.1 - gain_range.0 <= i16.max_value() {
      result[k] == max(moves[k] - gain_range.0, gain_range.1 - moves[k])
    }
  }

  (least, most) = (i16(gain_range.0), i16(gain_range.1))
  var excesses = [u16(0); width]
  for k in 0..width {
    excesses[k] = u16.wrap(max(moves[k] -% least, most -% moves[k]))
  }

  excesses
}

inline fn widened(strays: [u32; width], excesses: [u16; width]) -> [u32; width] {
  claim every k in 0..width { result[k] == strays[k] + excesses[k] }

  var sums = [u32(0); width]
  for k in 0..width { sums[k] = strays[k] + u32(excesses[k]) }
  sums
}

inline fn Totals.add_in_clash(
  edit self,
  entry: Entry,
  is_neutral: Bool,
  excesses: [u16; width],
  home_strays: [u32; width],
  away_strays: [u32; width],
) {
  claim every k in 0..width {
    @account(k)
      == (old self).account(k)
        .plus(entry.account(k, is_neutral))
        .with_matches(1)
        .with_clash_growth(excesses[k], home_strays[k] + away_strays[k])
  }

  @match_count += 1
  for k in 0..width { @heights[k] += Int(entry.heights[k]) }
  for k in 0..width { @rises[k] += Int(entry.rises[k]) }
  if not is_neutral {
    for k in 0..width { @home_slopes[k] += Int(entry.slopes[k]) }
  }

  for k in 0..width {
    @clash_growth[k] += 2 * Int(excesses[k]) * (Int(home_strays[k]) + Int(away_strays[k]))
  }
}
