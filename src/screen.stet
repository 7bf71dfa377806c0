// Replays formulas that share a speed and a margin bonus, one in each 16-bit lane. The ratings are
// exact. The errors are a little too low, usually by under 0.1%, so they can rule a formula out,
// but can't choose between close ones.
//
// A rating is within max_offset when a leg begins, so no `+%` on a rating or a lead wraps.
import masks
import cpu/simd
import cpu/simd512
import ./course { Outgrown, Stage }
import ./elo { Formula, decisive_lead }
import ./floors { hint_count }
import ./gains { Gains, Row, width }
import ./history { Match }
import ./lanes

const max_vectors = 4
pub const max_formulas = max_vectors * width
type Rows = [Row; max_vectors]
const zeros: Rows = [[0; width]; max_vectors]

const max_offset = 3600

claim 2 * (max_offset + course.max_move) + elo.max_advantage - gains.window_start(0)
  <= i16.max_value()

// A match's window is chosen by its hint, and by whether its ground is neutral.
const choice_count = 2 * hint_count

pub type Screen {
  pub readonly formulas: List<Formula>,  // One for each lane.
  ratings: List<Rows>,  // These are counted from the starting rating.
  squares: [[u64; width]; max_vectors] = [[0; width]; max_vectors],  // Totals of `square`.
  fades: Rows = zeros,
  advantages: Rows = zeros,
  // For each kind of outcome and each choice, the place of the window to try.
  places: [[u16; choice_count]; elo.outcome_kinds] =
    [[gains.missing; choice_count]; elo.outcome_kinds],
  // For each choice, what turns a gap in ratings into a lead that's counted from its window's
  // start.
  shifts: List<Rows> = List.filled(choice_count, zeros),
  is_arranged: Bool = false,
}

pub fn Screen.new(formulas: [Formula], team_count: Size) -> Screen {
  require formulas.size <= max_formulas

  Screen { formulas, ratings: List.filled(team_count, zeros) }
}

// How far the team is above the starting rating.
pub inline fn Screen.offset(self, lane: Size, team: Size) -> i16 {
  @ratings[team][lane / width][lane % width]
}

// The lane's total squared error is at least this, after that many matches.
pub fn Screen.least_error(self, lane: Size, match_count: Size) -> Int {
  square_weight * Int(@squares[lane / width][lane % width]) - match_allowance * match_count
}

// A match's squared error is at least `square_weight * square(rough) - match_allowance`, for any
// rough surprise that's within the tolerance. These are tightest at a usual surprise, of a third.
const square_weight = 7276
const match_allowance = 9000

inline fn square(rough: i16) -> u16 { u16.wrap((i32(rough) * i32(rough)) >> 16) }

// The last formula moves into the lane.
pub fn Screen.swap_remove(edit self, lane: Size) {
  @formulas.swap_remove(lane)
  last = @formulas.size
  for edit rows in @ratings {
    rows[lane / width][lane % width] = rows[last / width][last % width]
  }

  @squares[lane / width][lane % width] = @squares[last / width][last % width]
  @is_arranged = false
}

inline fn Screen.arrange(edit self, tables: Gains) {
  var least = elo.max_advantage, most = 0
  for lane in 0..@formulas.size.round_up(width) {
    // A spare lane has the last formula's settings, so that its leads stay near the others'.
    Formula { home_advantage, fade, .. } = @formulas[min(lane, @formulas.size - 1)]
    @advantages[lane / width][lane % width] = i16(home_advantage)
    @fades[lane / width][lane % width] = i16(fade)
    (least, most) = (min(least, home_advantage), max(most, home_advantage))
  }

  for choice, edit shift in @shifts {
    is_neutral = choice % 2 == 1
    number = gains.window_around(
      floors.hinted_gap(choice / 2) + if is_neutral { 0 } else { (least + most) / 2 }
    )
    start = i16(gains.window_start(number))
    for (outcome, places) in tables.places { @places[outcome.kind][choice] = places[number] }
    for v in 0..max_vectors {
      for k in 0..width {
        shift[v][k] = (if is_neutral { 0 } else { @advantages[v][k] }) -% start
      }
    }
  }

  @is_arranged = true
}

// The stages have to come in order, from a course for these formulas, and `tables` has to be
// theirs. There's a hint for each match, and a wrong one only costs time.
pub simd fn Screen.play(edit self, stage: Stage, hints: [u8], tables: Gains) {
  require not @formulas.is_empty(), hints.size == stage.matches.size

  simd512.enable()
  if not @is_arranged { @arrange(tables) }
  vectors = @formulas.size.ceil_div(width)
  for v in 0..vectors {
    if stage.begins_leg { check_offsets(@ratings, v) }
    if stage.begins_season { fade(edit @ratings, v, @fades[v]) }
  }

  if stage.is_clash { return @play_together(stage.matches) }
  var at: Size = 0
  loop {
    at += match vectors {
      1 => @play_in_windows<1>(stage.matches[at..], hints[at..], tables)
      2 => @play_in_windows<2>(stage.matches[at..], hints[at..], tables)
      3 => @play_in_windows<3>(stage.matches[at..], hints[at..], tables)
      else => @play_in_windows<4>(stage.matches[at..], hints[at..], tables)
    }

    if at == stage.matches.size { return }
    @play_together(stage.matches[at..at + 1])
    at += 1
  }
}

inline fn check_offsets(ratings: [Rows], v: Size) {
  var largest = [u16(0); width]
  for rows in ratings {
    for k in 0..width { largest[k] = max(largest[k], rows[v][k].abs()) }
  }

  if masks.bitmask_x32(k => largest[k] > max_offset) != 0 { fail Outgrown {} }
}

inline fn fade(edit ratings: [Rows], v: Size, percents: Row) {
  for edit rows in ratings {
    edit row = rows[v]
    for k in 0..width {
      // The product doesn't fit, but what's left of it after a low estimate does.
      size = row[k].abs()
      percent = u16.wrap(percents[k])
      estimate = u16.wrap((u32(size) * u32(percent *% 655)) >> 16)
      points = i16.wrap(estimate +% (size *% percent -% estimate *% 100 +% 50) / 100)
      row[k] -%= if row[k] < 0 { 0 -% points } else { points }
    }
  }
}

// The squares of this many usual surprises fit in a u16. A run of upsets saturates it, which only
// makes least_error lower.
const block_size = 16

// Plays matches until one has a lead that no window covers, and returns how many it played.
simd fn Screen.play_in_windows<vectors>(
  edit self,
  matches: [Match],
  hints: [u8],
  tables: Gains,
) -> Size {
  require hints.size == matches.size <= course.max_stage_size

  simd512.enable()
  edit ratings = @ratings[..]
  shifts = @shifts[..choice_count]
  windows = tables.windows[..]
  var totals = [[u32(0); width]; vectors], at: Size = 0, block_end: Size = 0
  while at == block_end and at < matches.size {
    block_end = min(at + block_size, matches.size)
    var sums = [[u16(0); width]; vectors]
    while at < block_end {
      Match { home, away, is_neutral, outcome, .. } = matches[at]
      choice = 2 * Int(hints[at] % hint_count) + Int(is_neutral)
      window = windows.get(@places[outcome.kind][choice]) else break
      shift = shifts[choice]

      (home_rows, away_rows) = (ratings[home], ratings[away])
      var homes = [[i16(0); width]; vectors], aways = [[i16(0); width]; vectors]
      var leads = [[i16(0); width]; vectors], all_bits: Row = [0; width]
      for v in 0..vectors {
        for k in 0..width { homes[v][k] = home_rows[v][k] }
        for k in 0..width { aways[v][k] = away_rows[v][k] }
        for k in 0..width { leads[v][k] = homes[v][k] -% aways[v][k] +% shift[v][k] }
        for k in 0..width { all_bits[k] |= leads[v][k] }
      }

      if masks.bitmask_x32(k => u16.wrap(all_bits[k]) >= gains.window_size) != 0 { break }
      for v in 0..vectors {
        surprises = window.rough_surprises(leads[v])
        gain = window.stake.gains(surprises)
        for k in 0..width { homes[v][k] +%= gain[k] }
        for k in 0..width { aways[v][k] -%= gain[k] }
        for k in 0..width { sums[v][k] = sums[v][k].saturating_add(square(surprises[k])) }
      }

      store(homes, edit ratings[home])
      store(aways, edit ratings[away])
      at += 1
    }

    for v in 0..vectors {
      for k in 0..width { totals[v][k] +%= u32(sums[v][k]) }
    }
  }

  for v in 0..vectors {
    for k in 0..width { @squares[v][k] +%= u64(totals[v][k]) }
  }

  at
}

inline fn store<vectors>(rows: [Row; vectors], edit into: Rows) {
  for v in 0..vectors {
    for k in 0..width { into[v][k] = rows[v][k] }
  }
}

// Plays simultaneous matches with any leads, by gathering from Elo's curve.
simd fn Screen.play_together(edit self, matches: [Match]) {
  simd512.enable()
  simd.enable_gathers()

  var held = List<Row>.filled(matches.size, [0; width])
  for v in 0..@formulas.size.ceil_div(width) {
    for i, played in matches {
      stake = u32(@formulas[0].stake(played.outcome.doublings()))
      home_share = i32(played.outcome.home_share())
      (home, away) = (@ratings[played.home][v], @ratings[played.away][v])
      advantage: Row = if played.is_neutral { [0; width] } else { @advantages[v] }
      var surprises = [i32(0); width], gain: Row = [0; width]
      for k in 0..width {
        lead = i32(home[k] -% away[k] +% advantage[k])
        surprises[k] =
          home_share -% elo.curve[lead.clamp(-decisive_lead, decisive_lead) + decisive_lead]
      }

      for k in 0..width { gain[k] = i16.wrap(lanes.gain(surprises[k], stake)) }
      for k in 0..width {
        @squares[v][k] +%= u64(square(i16.wrap(surprises[k]) *% gains.scale))
      }

      held[i] = gain
    }

    for i, played in matches {
      gain = held[i]
      edit home = @ratings[played.home][v]
      for k in 0..width { home[k] +%= gain[k] }
      edit away = @ratings[played.away][v]
      for k in 0..width { away[k] -%= gain[k] }
    }
  }
}
