// Replays formulas that share a speed and a margin bonus, one in each 16-bit lane. The ratings are
// exact. The errors are a little too low, usually by under 0.1%, so they can rule a formula out,
// but can't choose between close ones.
//
// A rating is within max_offset when a leg begins, so no `+%` on a formula's rating or lead wraps.
// Nothing is claimed of a spare lane, which is never read.
import masks
import cpu/simd
import cpu/simd512
import ./course { Leg, Outgrown, Stage }
import ./elo { Formula, Outcome, decisive_lead }
import ./floors { hint_count }
import ./gains { Gains, Window, WindowNumber }
import ./history { Match }
import ./lanes
import ./rows { Row, minus, plus, width, with_bits_of }
import ./rules { Point }

part proofs/screen

const max_vectors = 4
pub const max_formulas = max_vectors * width
type Rows = [Row; max_vectors]
const zeros: Rows = [[0; width]; max_vectors]

const max_offset = 3600

// A match's window is chosen by its hint, and by whether its ground is neutral.
const choice_count = 2 * hint_count

// For each kind of outcome and each choice, the place of the window to try.
type Places = [[u16; choice_count]; elo.outcome_kinds]
const no_places: Places = [[gains.missing; choice_count]; elo.outcome_kinds]

pub type Screen {
  pub readonly formulas: List<Formula>,  // One for each lane.
  ratings: List<Rows>,  // These are counted from the starting rating.
  squares: [[u64; width]; max_vectors] = [[0; width]; max_vectors],  // Totals of `square`.
  played: Size = 0,
  fades: Rows = zeros,
  advantages: Rows = zeros,
  places: Places = no_places,
  // For each choice, what turns a gap in ratings into a lead that's counted from its window's
  // start.
  shifts: List<Rows> = List.filled(choice_count, zeros),
  is_arranged: Bool = false,
  windows: ProofOnly<List<WindowNumber>> = proof_only([]),  // Each choice's.
}

pub fn Screen.new(formulas: [Formula], team_count: Size) -> Screen {
  require formulas.size <= max_formulas
  claim result.formulas == formulas and result.team_count() == team_count and result.is_unarranged()
  claim every lane in 0..formulas.size {
    result.bound(lane) == 0
      and every team in 0..team_count { result.rating(lane, team) == elo.starting_rating }
  }

  Screen { formulas, ratings: List.filled(team_count, zeros) }
}

// How far the team is above the starting rating.
pub inline fn Screen.offset(self, lane: Size, team: Size) -> i16 {
  claim result == @rating(lane, team) - elo.starting_rating

  @ratings[team][lane / width][lane % width]
}

// The lane's total squared error is at least this.
pub fn Screen.least_error(self, lane: Size) -> Int {
  claim result == @bound(lane)

  square_weight * Int(@squares[lane / width][lane % width]) - match_allowance * @played
}

// A match's squared error is at least `square_weight * square(rough) - match_allowance`, for any
// rough surprise that's within the tolerance. These are tightest at a usual surprise, of a third.
const square_weight = 7276
const match_allowance = 9000

inline fn square(rough: i16) -> u16 { u16.wrap((i32(rough) * i32(rough)) >> 16) }

// The last formula moves into the lane.
pub fn Screen.swap_remove(edit self, lane: Size) {
  proved require @formulas.size <= max_formulas
  claim @formulas == (old @formulas).swap_removed(lane) and @is_unarranged()
  claim @team_count() == (old self).team_count()
  claim every l in 0..@formulas.size {
    from = if l == lane { @formulas.size } else { l }
    @bound(l) == (old self).bound(from)
      and every team in 0..@team_count() { @rating(l, team) == (old self).rating(from, team) }
  }

  @formulas.swap_remove(lane)
  last = @formulas.size
  for edit rows in @ratings {
    rows[lane / width][lane % width] = rows[last / width][last % width]
  }

  @squares[lane / width][lane % width] = @squares[last / width][last % width]
  @is_arranged = false
}

inline fn Screen.arrange(edit self, tables: Gains) {
  proved require tables.are_right() and 0 < @formulas.size <= max_formulas
  claim @has_settings() and @is_arranged_for(tables)
  claim @formulas == old @formulas
    and @ratings == old @ratings
    and @squares == old @squares
    and @played == old @played

  var least = elo.max_advantage, most = 0
  for lane in 0..@formulas.size.round_up(width) {
    // A spare lane has the last formula's settings, so that its leads stay near the others'.
    Formula { home_advantage, fade, .. } = @formulas[min(lane, @formulas.size - 1)]
    @advantages[lane / width][lane % width] = i16(home_advantage)
    @fades[lane / width][lane % width] = i16(fade)
    (least, most) = (min(least, home_advantage), max(most, home_advantage))
  }

  @places = no_places
  @windows = proof_only([])
  for choice in 0..choice_count {
    invariant @has_settings() and @windows.size == choice
    invariant every c in choice..choice_count {
      every kind in 0..elo.outcome_kinds { @places[kind][c] == gains.missing }
    }

    is_neutral = choice % 2 == 1
    number = gains.window_around(
      floors.hinted_gap(choice / 2) + if is_neutral { 0 } else { (least + most) / 2 }
    )
    @windows = proof_only(@windows + [number])
    start = i16(gains.window_start(number))
    place_windows(tables, choice, number, edit @places)
    @shifts[choice] = shifts_from(if is_neutral { zeros } else { @advantages }, start)
  }

  @is_arranged = true
}

inline fn place_windows(tables: Gains, choice: Size, number: WindowNumber, edit places: Places) {
  require choice < choice_count
  proved require tables.are_right()
  proved require every row in places { row[choice] == gains.missing }
  claim every outcome: Outcome {
    gains.has_right_window(
      tables.windows,
      places[outcome.kind][choice],
      number,
      outcome,
      tables.family,
    )
  }

  claim every kind, row in places {
    every c in 0..choice_count { c == choice or row[c] == (old places)[kind][c] }
  }

  for (outcome, numbered) in tables.places { places[outcome.kind][choice] = numbered[number] }
}

inline fn shifts_from(advantages: Rows, window_start: i16) -> Rows {
  claim every v in 0..max_vectors {
    every k in 0..width { result[v][k] == advantages[v][k] -% window_start }
  }

  var shifts = zeros
  for v in 0..max_vectors { shifts[v] = minus(advantages[v], [window_start; width]) }
  shifts
}

// There's a hint for each match, and a wrong one only costs time.
pub simd fn Screen.play(edit self, stage: Stage, hints: [u8], tables: Gains) {
  require not @formulas.is_empty(), hints.size == stage.matches.size
  proved require stage.is_sound() and @is_at(stage.eve()) and @can_use(tables)
  proved require every formula in @formulas { stage.leg.allows(formula) }
  proved require stage.begins_leg or @began_near(stage.leg)
  claim @formulas == old @formulas and @team_count() == (old self).team_count()
  claim if succeeds {
    @is_at(stage.end()) and @can_use(tables) and @began_near(stage.leg)
  }

  simd512.enable()
  if not @is_arranged { @arrange(tables) }
  if stage.begins_leg { @begin_leg(stage) }
  if stage.is_clash { return @play_together(stage, 0, stage.matches.size) }
  vectors = @formulas.size.ceil_div(width)
  var at: Size = 0
  loop {
    at = match vectors {
      1 => @play_in_windows<1>(stage, at, hints, tables)
      2 => @play_in_windows<2>(stage, at, hints, tables)
      3 => @play_in_windows<3>(stage, at, hints, tables)
      else => @play_in_windows<4>(stage, at, hints, tables)
    }

    if at == stage.matches.size { return }
    @play_together(stage, at, at + 1)
    at += 1
  }
}

inline fn Screen.begin_leg(edit self, stage: Stage) {
  proved require stage.is_sound() and stage.begins_leg and @is_at(stage.eve()) and @has_settings()
  claim identical(self, Screen { ..old self, ratings: @ratings })
    and @team_count() == (old self).team_count()
  claim if succeeds { @is_at(stage.start) and @began_near(stage.leg) }

  for v in 0..@formulas.size.ceil_div(width) {
    invariant every lane, formula in @formulas {
      every team in 0..@ratings.size {
        before = (old self).rating(lane, team)
        (lane / width >= v or (before - elo.starting_rating).abs() <= max_offset)
          and @rating(lane, team)
            == if lane / width < v and stage.begins_season {
              rules.faded(before, formula.fade)
            } else {
              before
            }
      }
    }

    check_offsets(@ratings, v)
    if stage.begins_season { fade(edit @ratings, v, @fades[v]) }
  }

  if stage.begins_season {
    history.start_newcomers(edit @ratings, stage.newcomers, zeros)
  }

  prove every lane, formula in @formulas { @has_lane_at(lane, stage.start) } by {
    if stage.begins_season {
      rules.season_begins(formula, stage.start.seasons, stage.start.season)
    }
  }
}

inline fn check_offsets(ratings: [Rows], v: Size) {
  require v < max_vectors
  claim if succeeds {
    every rows in ratings {
      every k in 0..width { -max_offset <= rows[v][k] <= max_offset }
    }
  }

  var largest = [u16(0); width]
  for team, rows in ratings {
    invariant every t in 0..team {
      every k in 0..width { ratings[t][v][k].abs() <= largest[k] }
    }

    for k in 0..width { largest[k] = max(largest[k], rows[v][k].abs()) }
  }

  if masks.bitmask_x32(k => largest[k] > max_offset) != 0 { fail Outgrown {} }
}

inline fn fade(edit ratings: [Rows], v: Size, percents: Row) {
  require v < max_vectors
  claim every team, rows in ratings {
    every w in 0..max_vectors {
      every k in 0..width {
        rows[w][k]
          == if w == v {
            faded((old ratings)[team][w][k], percents[k])
          } else {
            (old ratings)[team][w][k]
          }
      }
    }
  }

  for edit rows in ratings {
    edit row = rows[v]
    for k in 0..width { row[k] = faded(row[k], percents[k]) }
  }
}

inline fn faded(offset: i16, percent: i16) -> i16 {
  claim if 0 <= percent <= 100 {
    result + elo.starting_rating == rules.faded(offset + elo.starting_rating, percent)
  }

  // The product doesn't fit, but what's left of it after a low estimate does.
  size = offset.abs()
  share = u16.wrap(percent)
  estimate = u16.wrap((u32(size) * u32(share *% 655)) >> 16)
  points = i16.wrap(estimate +% (size *% share -% estimate *% 100 +% 50) / 100)
  offset -% if offset < 0 { 0 -% points } else { points }
}

// The squares of this many usual surprises fit in a u16. A run of upsets saturates it, which only
// makes least_error lower.
const block_size = 16

// Plays the stage's matches from `start` until one has a lead that no window covers, and returns
// its position.
simd fn Screen.play_in_windows<vectors>(
  edit self,
  stage: Stage,
  start: Size,
  hints: [u8],
  tables: Gains,
) -> Size {
  require hints.size == stage.matches.size, start <= stage.matches.size <= course.max_stage_size
  proved require not stage.is_clash
    and 0 < @formulas.size <= vectors * width
    and vectors <= max_vectors
  proved require @can_play(stage) and @is_arranged and @can_use(tables)
  proved require @is_at(stage.start.plus(start))
  claim start <= result <= stage.matches.size and @is_at(stage.start.plus(result))
  claim identical(self, Screen {
    ..old self,
    ratings: @ratings,
    squares: @squares,
    played: @played,
  })

  claim @team_count() == (old self).team_count()

  simd512.enable()
  spec screen = self
  edit ratings = @ratings[..]
  (matches, shifts, windows) = (stage.matches, @shifts[..choice_count], tables.windows[..])
  var totals = [[u32(0); width]; vectors], at = start, block_end = start
  while at == block_end and at < matches.size {
    // So no total wraps.
    invariant every v in 0..vectors {
      every k in 0..width { totals[v][k] <= u16.max_value() * (at - start) }
    }

    block_end = min(at + block_size, matches.size)
    spec block_start = at
    var sums = [[u16(0); width]; vectors]
    while at < block_end {
      invariant are_at(ratings, screen.formulas, stage.start.plus(at))
      invariant every v in 0..vectors {
        every k in 0..width { at > block_start or sums[v][k] == 0 }
      }

      invariant every lane, formula in screen.formulas {
        screen.bound(lane) + least_for(
          totals[lane / width][lane % width] + sums[lane / width][lane % width],
          at - start,
        ) <= stage.start.plus(at).error(formula)
      }

      Match { home, away, is_neutral, outcome, .. } = matches[at]
      choice = 2 * Int(hints[at] % hint_count) + Int(is_neutral)
      window = windows.get(@places[outcome.kind][choice]) else break
      spec (before, sums_before) = (ratings, sums)
      if not play_in_window(home, away, window, shifts[choice], edit ratings, edit sums) { break }
      prove every lane, formula in screen.formulas {
        (v, k) = (lane / width, lane % width)
        next = stage.start.plus(at + 1)
        least_for(sums[v][k] - sums_before[v][k], 1)
            <= next.error(formula) - stage.start.plus(at).error(formula)
          and every team, rows in ratings {
            rows[v][k] == next.rating(formula, team) - elo.starting_rating
          }
      } by {
        spec (v, k) = (lane / width, lane % width)
        window_plays_the_match(
          screen,
          tables,
          stage,
          at,
          choice,
          lane,
          before[home][v][k],
          before[away][v][k],
        )
        rules.match_is_played(formula, stage.start.plus(at))
      }

      at += 1
    }

    for v in 0..vectors {
      for k in 0..width { totals[v][k] +%= u32(sums[v][k]) }
    }
  }

  for v in 0..vectors {
    for k in 0..width { @squares[v][k] += u64(totals[v][k]) }
  }

  @played += at - start
  at
}

// Returns false, having changed nothing, if any lane's lead is outside the window.
inline fn play_in_window<vectors>(
  home: u32,
  away: u32,
  window: Window,
  shift: Rows,
  edit ratings: [Rows],
  edit sums: [[u16; width]; vectors],
) -> Bool {
  spec before = old ratings
  proved require home != away and window.stake.is_even() and vectors <= max_vectors
  claim result or ratings == before and sums == old sums
  claim home < ratings.size and away < ratings.size
  claim if result {
    every v in 0..vectors {
      every k in 0..width {
        lead = before[home][v][k] -% before[away][v][k] +% shift[v][k]
        rough = window.rough_surprise(lead)
        0 <= lead < gains.window_size
          and ratings[home][v][k] == before[home][v][k] +% window.stake.gain(rough)
          and ratings[away][v][k] == before[away][v][k] -% window.stake.gain(rough)
          and sums[v][k] <= (old sums)[v][k] + square(rough)
      }
    }
  }

  claim every team, rows in ratings { team == home or team == away or rows == before[team] }

  (home_rows, away_rows) = (ratings[home], ratings[away])
  var homes = [[i16(0); width]; vectors], aways = [[i16(0); width]; vectors]
  var leads = [[i16(0); width]; vectors], all_bits: Row = [0; width]
  for v in 0..vectors {
    invariant every w in 0..v {
      every k in 0..width {
        homes[w][k] == home_rows[w][k]
          and aways[w][k] == away_rows[w][k]
          and leads[w][k] == home_rows[w][k] -% away_rows[w][k] +% shift[w][k]
          and u16.wrap(leads[w][k]) <= u16.wrap(all_bits[k])
      }
    }

    homes[v] = home_rows[v]
    aways[v] = away_rows[v]
    leads[v] = plus(minus(homes[v], aways[v]), shift[v])
    all_bits = with_bits_of(all_bits, leads[v])
  }

  if masks.bitmask_x32(k => u16.wrap(all_bits[k]) >= gains.window_size) != 0 { return false }
  for v in 0..vectors {
    invariant every w in 0..vectors {
      every k in 0..width {
        rough = window.rough_surprise(leads[w][k])
        gain: i16 = if w < v { window.stake.gain(rough) } else { 0 }
        homes[w][k] == before[home][w][k] +% gain
          and aways[w][k] == before[away][w][k] -% gain
          and sums[w][k] <= (old sums)[w][k] + if w < v { square(rough) } else { 0 }
      }
    }

    surprises = window.rough_surprises(leads[v])
    gain = window.stake.gains(surprises)
    homes[v] = plus(homes[v], gain)
    aways[v] = minus(aways[v], gain)
    sums[v] = with_squares_of(sums[v], surprises)
  }

  store(homes, edit ratings[home])
  store(aways, edit ratings[away])
  true
}

inline fn with_squares_of(sums: [u16; width], surprises: Row) -> [u16; width] {
  claim every k in 0..width { result[k] <= sums[k] + square(surprises[k]) }

  var row = [u16(0); width]
  for k in 0..width { row[k] = sums[k].saturating_add(square(surprises[k])) }
  row
}

inline fn store<vectors>(rows: [Row; vectors], edit into: Rows) {
  claim every v in 0..vectors {
    every k in 0..width { v < max_vectors and into[v][k] == rows[v][k] }
  }

  for v in 0..vectors {
    for k in 0..width { into[v][k] = rows[v][k] }
  }
}

// Plays some of the stage's matches simultaneously, with any leads, by gathering from Elo's curve.
simd fn Screen.play_together(edit self, stage: Stage, start: Size, end: Size) {
  spec opening = stage.start.plus(start)
  require start <= end <= stage.matches.size
  proved require if stage.is_clash { start == 0 } else { end == start + 1 }
  proved require @formulas.size > 0 and @can_play(stage) and @is_at(opening)
  claim @is_at(stage.start.plus(end)) and @team_count() == (old self).team_count()
  claim identical(self, Screen {
    ..old self,
    ratings: @ratings,
    squares: @squares,
    played: @played,
  })

  simd512.enable()
  simd.enable_gathers()

  matches = stage.matches[start..end]
  var held = List<Row>.filled(matches.size, [0; width])
  for v in 0..@formulas.size.ceil_div(width) {
    invariant every lane, formula in @formulas {
      count = if lane / width < v { matches.size } else { 0 }
      @bound(lane) - match_allowance * count <= opening.plus(count).error(formula)
        and every team in 0..@ratings.size {
          @rating(lane, team) == opening.plus(count).rating(formula, team)
        }
    }

    var squares = @squares[v]
    for i, played in matches {
      invariant every lane, formula in @formulas {
        if lane / width == v {
          least_for(squares[lane % width], @played + i) <= opening.plus(i).error(formula)
            and every j in 0..i { held[j][lane % width] == opening.plus(j).gain(formula) }
        }
      }

      stake = u32(@formulas[0].stake(played.outcome.doublings()))
      (home, away) = (@ratings[played.home][v], @ratings[played.away][v])
      advantage: Row = if played.is_neutral { [0; width] } else { @advantages[v] }
      surprises = surprises_of(played.outcome, home, away, advantage)
      prove every lane, formula in @formulas {
        if lane / width == v {
          surprise = surprises[lane % width]
          surprise == opening.plus(i).surprise(formula)
            and rules.gain(stake, surprise) == opening.plus(i).gain(formula)
            and opening.plus(i + 1).error(formula)
              == opening.plus(i).error(formula) + rules.squared(surprise)
        }
      } by {
        lead_fits(old self, stage, start, lane, played)
        rules.ready_match_has_its_forecast(formula, opening, i)
        rules.match_is_played(formula, opening.plus(i))
      }

      held[i] = judge(surprises, stake, edit squares)
    }

    @squares[v] = squares
    spec unsettled = self
    for i, played in matches {
      invariant every lane, formula in @formulas {
        every team in 0..@ratings.size {
          @rating(lane, team)
            == if lane / width == v {
              opening.plus(i).rating(formula, team)
            } else {
              unsettled.rating(lane, team)
            }
        }
      }

      settle(played, held[i], v, edit @ratings)
      prove every lane, formula in @formulas {
        if lane / width == v {
          every team in 0..@ratings.size {
            @rating(lane, team) == opening.plus(i + 1).rating(formula, team)
          }
        }
      } by {
        lead_fits(old self, stage, start + i + 1, lane, played)
        rules.match_is_played(formula, opening.plus(i))
      }
    }
  }

  @played += matches.size
}

inline fn surprises_of(outcome: Outcome, home: Row, away: Row, advantage: Row) -> [i32; width] {
  claim every k in 0..width {
    result[k] == outcome.home_share() - rules.expected_share(home[k] -% away[k] +% advantage[k])
  }

  home_share = i32(outcome.home_share())
  var surprises = [i32(0); width]
  for k in 0..width {
    lead = i32(home[k] -% away[k] +% advantage[k])
    surprises[k] =
      home_share -% elo.curve[lead.clamp(-decisive_lead, decisive_lead) + decisive_lead]
  }

  surprises
}

// Adds the surprises to `squares`, and returns the home side's gains. Only 2^50 matches could make
// one of those wrap, and that would just lower it.
inline fn judge(surprises: [i32; width], stake: u32, edit squares: [u64; width]) -> Row {
  proved require stake <= elo.max_stake
    and every k in 0..width { -elo.whole <= surprises[k] <= elo.whole }
  claim every k in 0..width {
    result[k] == rules.gain(stake, surprises[k])
      and least_for(squares[k] - (old squares)[k], 1) <= rules.squared(surprises[k])
  }

  var gain: Row = [0; width]
  for k in 0..width { gain[k] = i16.wrap(lanes.gain(surprises[k], stake)) }
  for k in 0..width {
    squares[k] +%= u64(square(i16.wrap(surprises[k]) *% gains.scale))
  }

  prove every k in 0..width {
    gain[k] == rules.gain(stake, surprises[k])
      and least_for(squares[k] - (old squares)[k], 1) <= rules.squared(surprises[k])
  } by {
    rules.gain_is_bounded(stake, surprises[k])
    square_is_low_enough(i16(gains.scale * surprises[k]), surprises[k])
  }

  gain
}

inline fn settle(played: Match, gain: Row, v: Size, edit ratings: [Rows]) {
  require v < max_vectors
  claim played.home < ratings.size and played.away < ratings.size
  claim every team, rows in ratings {
    every w in 0..max_vectors {
      every k in 0..width {
        before = (old ratings)[team][w][k]
        rows[w][k]
          == if w != v or not played.has(team) {
            before
          } else if team == played.home {
            before +% gain[k]
          } else {
            before -% gain[k]
          }
      }
    }
  }

  edit home = ratings[played.home][v]
  for k in 0..width { home[k] +%= gain[k] }
  edit away = ratings[played.away][v]
  for k in 0..width { away[k] -%= gain[k] }
}
