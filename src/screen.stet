// Replays formulas that share a speed and a margin bonus, one in each 16-bit lane. The ratings are
// exact. The errors are a little too low, usually by under 0.1%, so they can rule a formula out,
// but can't choose between close ones.
//
// A rating is within max_offset when a leg begins, so no `+%` on a rating or a lead wraps.
import masks
import cpu/simd
import cpu/simd512
import ./course { Outgrown, Stage }
import ./elo { Formula, decisive_lead }
import ./gains { Gains, Row, width, window_count }
import ./history { Match }
import ./lanes

const max_vectors = 4
pub const max_formulas = max_vectors * width
type Rows = [Row; max_vectors]
const zeros: Rows = [[0; width]; max_vectors]

const max_offset = 3600

claim 2 * (max_offset + course.max_move) + elo.max_advantage - gains.window_start(0)
  <= i16.max_value()

type Lane = Int where 0 <= it < max_formulas

pub type Screen {
  pub readonly formulas: List<Formula>,  // One for each lane.
  ratings: List<Rows>,  // These are counted from the starting rating.
  squares: [[u64; width]; max_vectors] = [[0; width]; max_vectors],  // Totals of `square`.
  fades: Rows = zeros,
  advantages: Rows = zeros,
  // What turns a gap in ratings into a lead that's counted from a window's start. The second half
  // is for neutral ground.
  shifts: List<Rows> = List.filled(2 * window_count, zeros),
  // The lane whose lead chooses the window, with an advantage in the middle of all the lanes'.
  pilot: Lane = 0,
  pilot_advantage: i32 = 0,
  is_arranged: Bool = false,
}

pub fn Screen.new(formulas: [Formula], team_count: Size) -> Screen {
  require formulas.size <= max_formulas

  Screen { formulas, ratings: List.filled(team_count, zeros) }
}

// How far the team is above the starting rating.
pub inline fn Screen.offset(self, lane: Size, team: Size) -> i16 {
  @ratings[team][lane / width][lane % width]
}

// The lane's total squared error is at least this, after that many matches.
pub fn Screen.least_error(self, lane: Size, match_count: Size) -> Int {
  square_weight * Int(@squares[lane / width][lane % width]) - match_allowance * match_count
}

// A match's squared error is at least `square_weight * square(rough) - match_allowance`, for any
// rough surprise that's within the tolerance. These are tightest at a usual surprise, of a third.
const square_weight = 7276
const match_allowance = 9000

inline fn square(rough: i16) -> u16 { u16.wrap((i32(rough) * i32(rough)) >> 16) }

// The last formula moves into the lane.
pub fn Screen.swap_remove(edit self, lane: Size) {
  @formulas.swap_remove(lane)
  last = @formulas.size
  for edit rows in @ratings {
    rows[lane / width][lane % width] = rows[last / width][last % width]
  }

  @squares[lane / width][lane % width] = @squares[last / width][last % width]
  @is_arranged = false
}

inline fn Screen.arrange(edit self) {
  var least = @formulas[0], most = @formulas[0]
  for lane in 0..@formulas.size.round_up(width) {
    // A spare lane has the last formula's settings, so that its leads stay near the others'.
    Formula { home_advantage, fade, .. } = @formulas[min(lane, @formulas.size - 1)]
    @advantages[lane / width][lane % width] = i16(home_advantage)
    @fades[lane / width][lane % width] = i16(fade)
    least = Formula {
      ..least,
      home_advantage: min(least.home_advantage, home_advantage),
      fade: min(least.fade, fade),
    }

    most = Formula {
      ..most,
      home_advantage: max(most.home_advantage, home_advantage),
      fade: max(most.fade, fade),
    }
  }

  for number in 0..window_count {
    start = i16(gains.window_start(number))
    for v in 0..max_vectors {
      var shift = @advantages[v]
      for k in 0..width { shift[k] -%= start }
      @shifts[number][v] = shift
      @shifts[window_count + number][v] = [-start; width]
    }
  }

  // The first few percent of fading change the ratings most.
  middle_fade = (2 * least.fade + most.fade) / 3
  @pilot = @formulas.find_min_by(formula => (formula.fade - middle_fade).abs())
    else panic("there's a formula")
  @pilot_advantage = i32((least.home_advantage + most.home_advantage) / 2)
  @is_arranged = true
}

// The stages have to come in order, from a course for these formulas, and `tables` has to be
// theirs.
pub simd fn Screen.play(edit self, stage: Stage, tables: Gains) {
  require not @formulas.is_empty()

  simd512.enable()
  if not @is_arranged { @arrange() }
  vectors = @formulas.size.ceil_div(width)
  for v in 0..vectors {
    if stage.begins_leg { check_offsets(@ratings, v) }
    if stage.begins_season { fade(edit @ratings, v, @fades[v]) }
  }

  if stage.is_clash { return @play_together(stage.matches) }
  var rest = stage.matches
  loop {
    done = match vectors {
      1 => @play_in_windows<1>(rest, tables)
      2 => @play_in_windows<2>(rest, tables)
      3 => @play_in_windows<3>(rest, tables)
      else => @play_in_windows<4>(rest, tables)
    }

    if done == rest.size { return }
    @play_together(rest[done..done + 1])
    rest = rest[done + 1..]
  }
}

inline fn check_offsets(ratings: [Rows], v: Size) {
  var largest = [u16(0); width]
  for rows in ratings {
    for k in 0..width { largest[k] = max(largest[k], rows[v][k].abs()) }
  }

  if masks.bitmask_x32(k => largest[k] > max_offset) != 0 { fail Outgrown {} }
}

inline fn fade(edit ratings: [Rows], v: Size, percents: Row) {
  for edit rows in ratings {
    edit row = rows[v]
    for k in 0..width {
      // The product doesn't fit, but what's left of it after a low estimate does.
      size = row[k].abs()
      percent = u16.wrap(percents[k])
      estimate = u16.wrap((u32(size) * u32(percent *% 655)) >> 16)
      points = i16.wrap(estimate +% (size *% percent -% estimate *% 100 +% 50) / 100)
      row[k] -%= if row[k] < 0 { 0 -% points } else { points }
    }
  }
}

// The squares of this many usual surprises fit in a u16. A run of upsets saturates it, which only
// makes least_error lower.
const block_size = 16

// Plays matches until one has a lead that no window covers, and returns how many it played.
simd fn Screen.play_in_windows<vectors>(edit self, matches: [Match], tables: Gains) -> Size {
  require matches.size <= course.max_stage_size

  simd512.enable()
  edit ratings = @ratings[..]
  shifts = @shifts[..2 * window_count]
  (pilot_vector, pilot_lane, pilot_advantage) = (@pilot / width, @pilot % width, @pilot_advantage)
  var totals = [[u32(0); width]; vectors], at: Size = 0, block_end: Size = 0
  while at == block_end and at < matches.size {
    block_end = min(at + block_size, matches.size)
    var sums = [[u16(0); width]; vectors]
    while at < block_end {
      Match { home, away, is_neutral, outcome } = matches[at]
      gap = i32(ratings[home][pilot_vector][pilot_lane])
        - i32(ratings[away][pilot_vector][pilot_lane])
      number = gains.window_around(gap +% (pilot_advantage & (i32(is_neutral) - 1)))
      shift = shifts[number + window_count * Int(is_neutral)]

      var leads = [[i16(0); width]; vectors], all_bits: Row = [0; width]
      for v in 0..vectors {
        for k in 0..width {
          leads[v][k] = ratings[home][v][k] -% ratings[away][v][k] +% shift[v][k]
        }

        for k in 0..width { all_bits[k] |= leads[v][k] }
      }

      if masks.bitmask_x32(k => u16.wrap(all_bits[k]) >= gains.window_size) != 0 { break }
      if (tables.usable_windows[outcome.kind()] >> number) & 1 == 0 { break }

      table = tables.tables[tables.positions[outcome.kind()]]
      for v in 0..vectors {
        surprises = table.windows[number].rough_surprises(leads[v])
        gain = table.stake.gains(surprises)
        for k in 0..width { ratings[home][v][k] +%= gain[k] }
        for k in 0..width { ratings[away][v][k] -%= gain[k] }
        for k in 0..width { sums[v][k] = sums[v][k].saturating_add(square(surprises[k])) }
      }

      at += 1
    }

    for v in 0..vectors {
      for k in 0..width { totals[v][k] +%= u32(sums[v][k]) }
    }
  }

  for v in 0..vectors {
    for k in 0..width { @squares[v][k] +%= u64(totals[v][k]) }
  }

  at
}

// Plays simultaneous matches with any leads, by gathering from Elo's curve.
simd fn Screen.play_together(edit self, matches: [Match]) {
  simd512.enable()
  simd.enable_gathers()

  var held = List<Row>.filled(matches.size, [0; width])
  for v in 0..@formulas.size.ceil_div(width) {
    for i, played in matches {
      stake = u32(@formulas[0].stake(played.outcome.doublings))
      home_share = i32(played.outcome.home_share())
      (home, away) = (@ratings[played.home][v], @ratings[played.away][v])
      advantage: Row = if played.is_neutral { [0; width] } else { @advantages[v] }
      var surprises = [i32(0); width], gain: Row = [0; width]
      for k in 0..width {
        lead = i32(home[k] -% away[k] +% advantage[k])
        surprises[k] =
          home_share -% elo.curve[lead.clamp(-decisive_lead, decisive_lead) + decisive_lead]
      }

      for k in 0..width { gain[k] = i16.wrap(lanes.gain(surprises[k], stake)) }
      for k in 0..width {
        @squares[v][k] +%= u64(square(i16.wrap(surprises[k]) *% gains.scale))
      }

      held[i] = gain
    }

    for i, played in matches {
      gain = held[i]
      edit home = @ratings[played.home][v]
      for k in 0..width { home[k] +%= gain[k] }
      edit away = @ratings[played.away][v]
      for k in 0..width { away[k] -%= gain[k] }
    }
  }
}
