part of floors

pub spec fn Guides.are_near(self, formula: Formula) -> Bool {
  lane = @lanes_by_advantage[formula.home_advantage] + @lanes_by_fade[formula.fade]
  lane < width
    and (tenths * formula.home_advantage - @advantages[lane]).abs() <= @reach
    and (formula.fade > 0 or @fades[lane] == 0)
}

spec fn Basis.lane(self, formula: Formula) -> Int {
  claim 0 <= result < width

  min(
    @guides.lanes_by_advantage[formula.home_advantage] + @guides.lanes_by_fade[formula.fade],
    width - 1,
  )
}

spec fn Basis.covers(self, formula: Formula) -> Bool {
  rules.have_the_same_stakes(formula, @terms.family) and @guides.are_near(formula)
}

// One lane's totals, or a part of them.
spec data LaneTotals {
  match_count: Int = 0,
  heights: Int = 0,
  rises: Int = 0,
  home_slopes: Int = 0,
  clash_growth: Int = 0,
  faded_count: Int = 0,
  faded_sizes: Int = 0,
  faded_squares: Int = 0,
}

spec fn LaneTotals.plus(self, lines: LaneTotals) -> LaneTotals {
  LaneTotals {
    ..self,
    heights: @heights + lines.heights,
    rises: @rises + lines.rises,
    home_slopes: @home_slopes + lines.home_slopes,
  }
}

spec fn LaneTotals.with_matches(self, count: Int) -> LaneTotals {
  LaneTotals { ..self, match_count: @match_count + count }
}

spec fn LaneTotals.with_clash_growth(self, excess: Int, strays: Int) -> LaneTotals {
  LaneTotals { ..self, clash_growth: @clash_growth + 2 * excess * strays }
}

// Its lines could be those of that many matches.
spec fn LaneTotals.fits(self, count: Int) -> Bool {
  @heights <= count * charges.max_height
    and @heights >= 0
    and @rises.abs() <= count * max_slope
    and @home_slopes.abs() <= count * max_slope
}

spec fn Totals.in_lane(self, k: Int) -> LaneTotals {
  if not 0 <= k < width { return LaneTotals {} }
  LaneTotals {
    match_count: @match_count,
    heights: @heights[k],
    rises: @rises[k],
    home_slopes: @home_slopes[k],
    clash_growth: @clash_growth[k],
    faded_count: @faded_count,
    faded_sizes: @faded_sizes[k],
    faded_squares: @faded_squares[k],
  }
}

spec fn Sums.in_lane(self, k: Int) -> LaneTotals {
  require 0 <= k < width

  LaneTotals { heights: @heights[k], rises: @rises[k], home_slopes: @home_slopes[k] }
}

spec fn Block.in_lane(self, k: Int) -> LaneTotals {
  require 0 <= k < width

  LaneTotals { heights: @heights[k], rises: @rises[k], home_slopes: @home_slopes[k] }
}

spec fn Entry.in_lane(self, k: Int, is_neutral: Bool) -> LaneTotals {
  require 0 <= k < width

  LaneTotals {
    heights: @heights[k],
    rises: @rises[k],
    home_slopes: if is_neutral { 0 } else { @slopes[k] },
  }
}

spec fn Entry.is_from(self, table: Table, k: Int, table_lead: Int) -> Bool {
  require 0 <= k < width

  bucket = charges.bucket_of(table_lead)
  @in_lane(k, false).fits(1)
    and @moves[k] == table.moves[bucket]
    and @heights[k] == table.heights[bucket]
    and @slopes[k] == table.slopes[bucket]
    and bucket_size * @rises[k]
      <= @slopes[k] * (charges.nearest_lead(table_lead) - bucket * bucket_size)
}

spec fn fade_squares(difference: Int, count: Int, sizes: Int, squares: Int) -> Int {
  difference * difference * squares
    + 2 * fade_rounding * difference * sizes
    + fade_rounding * fade_rounding * count
}

spec fn fade_allowance(fade: elo.Percent, guide_fade: Int, totals: LaneTotals) -> Int {
  if fade == 0 { return 0 }
  fade_squares(
    (fade - guide_fade).abs(),
    totals.faded_count,
    totals.faded_sizes,
    totals.faded_squares,
  ).floor_div(fade * (200 - fade))
}

spec fn Basis.extra_advantage(self, formula: Formula) -> Int {
  tenths * formula.home_advantage - @guides.advantages[@lane(formula)]
}

spec fn Basis.charged(self, totals: LaneTotals, formula: Formula) -> Int {
  @scale.base * totals.match_count
    + @scale.unit * totals.heights
    + slope_unit * (bucket_size * totals.rises + @extra_advantage(formula) * totals.home_slopes)
}

spec fn Basis.credit(self, totals: LaneTotals, formula: Formula) -> Int {
  opaque

  @charged(totals, formula) - @terms.weight * (
    totals.clash_growth + fade_allowance(formula.fade, @guides.fades[@lane(formula)], totals)
  )
}

// How far the formula has the team above its guide, in tenths.
spec fn distance(ratings: [Row], k: Int, formula: Formula, at: Point, team: Int) -> Int {
  if not (0 <= team < ratings.size and 0 <= k < width) { return 0 }
  tenths * (at.rating(formula, team) - starting_rating) + bias - ratings[team][k]
}

// The sum of the first teams' squared distances.
spec fn spread(ratings: [Row], k: Int, formula: Formula, at: Point, count: Int) -> Int {
  decreases count
  claim result >= 0

  if count <= 0 { return 0 }
  spread(ratings, k, formula, at, count - 1)
    + rules.squared(distance(ratings, k, formula, at, count - 1))
}

pub spec fn Checkpoint.team_count(self) -> Int { @ratings.size }

pub spec fn Floors.begin_at_the_start(self) -> Bool {
  @checkpoints.size > 0 and @checkpoints[0].stage == 0 and @checkpoints[0].team_count() == 0
}

pub spec fn Floors.have_no_more_teams_than(self, course: Course) -> Bool {
  every checkpoint in @checkpoints { checkpoint.team_count() <= course.team_count }
}

pub spec fn Floors.credit_after(self, checkpoint: Checkpoint, formula: Formula) -> Int {
  k = @basis.lane(formula)
  @basis.credit(@totals.in_lane(k), formula) - @basis.credit(checkpoint.totals.in_lane(k), formula)
}

pub spec fn Floors.head_start_at(self, checkpoint: Checkpoint, formula: Formula, at: Point) -> Int {
  claim result >= 0

  @basis.terms.weight
    * spread(checkpoint.ratings, @basis.lane(formula), formula, at, checkpoint.ratings.size)
}

// The whole argument is that this never falls.
spec fn Basis.slack_of(
  self,
  totals: LaneTotals,
  ratings: [Row],
  at: Point,
  formula: Formula,
) -> Int {
  opaque

  at.error(formula)
    - @credit(totals, formula)
    - @terms.weight * spread(ratings, @lane(formula), formula, at, ratings.size)
}

// Where the guides are at some point of the replay.
spec data Standing { totals: Totals, ratings: [Row], at: Point }

spec fn GuideReplay.standing(self, at: Point) -> Standing {
  Standing { totals: @totals, ratings: @ratings, at }
}

spec fn Checkpoint.standing(self, course: Course) -> Standing {
  Standing { totals: @totals, ratings: @ratings, at: course.point(@stage) }
}

spec fn Basis.slack(self, standing: Standing, formula: Formula) -> Int {
  @slack_of(standing.totals.in_lane(@lane(formula)), standing.ratings, standing.at, formula)
}

spec fn Basis.keeps_up(self, earlier: Standing, later: Standing) -> Bool {
  every formula: Formula {
    if @covers(formula) { @slack(later, formula) >= @slack(earlier, formula) }
  }
}

spec fn GuideReplay.is_sound(self) -> Bool {
  @basis.scale == @charges.scale
    and @basis.terms.reach == @basis.guides.reach
    and @shifts.size == 2
    and (every k in 0..width {
      @shifts[0][k] == @basis.guides.advantages[k] - @basis.terms.origin
        and @shifts[1][k] == -@basis.terms.origin
    })
    and every row in @ratings {
      every k in 0..width { row[k] >= 0 }
    }
}

spec fn GuideReplay.has_tables_for(self, matches: [Match]) -> Bool {
  every played in matches { @charges.has_table_for(played.outcome, @basis.terms) }
}

// It has gone on from `earlier`, between these points, and no formula's slack has fallen.
spec fn GuideReplay.follows(self, earlier: GuideReplay, from: Point, to: Point) -> Bool {
  @is_sound()
    and @basis == earlier.basis
    and @charges == earlier.charges
    and @ratings.size == earlier.ratings.size
    and @basis.keeps_up(earlier.standing(from), @standing(to))
}

spec fn are_in_range(ratings: [Row], all_bits: Row) -> Bool {
  every row in ratings {
    every k in 0..width { all_bits[k] < 0 or row[k] >= 0 }
  }
}

spec fn has_settled(before: [Row], after: [Row], played: Match, k: Int, move: i16) -> Bool {
  require 0 <= k < width

  after.size == before.size
    and played.home < before.size
    and played.away < before.size
    and after[played.home][k] == before[played.home][k] +% move
    and after[played.away][k] == before[played.away][k] -% move
    and every team, row in after { played.has(team) or row[k] == before[team][k] }
}

proof fn nothing_is_spread_at_first(
  ratings: [Row],
  k: Int,
  formula: Formula,
  seasons: [history.Season],
  count: Int,
) {
  require 0 <= k < width, every row in ratings { row[k] == bias }
  decreases count
  claim spread(ratings, k, formula, rules.eve_of(seasons, 0), count) == 0

  if count > 0 {
    nothing_is_spread_at_first(ratings, k, formula, seasons, count - 1)
  }
}

// A match with this excess changes the spread by just its two teams' squares.
proof fn two_teams_move(
  before: [Row],
  after: [Row],
  k: Int,
  formula: Formula,
  at: Point,
  excess: Int,
  count: Int,
) {
  require at.has_next(), count <= before.size

  spec played = at.next()

  require every team in 0..before.size {
    distance(after, k, formula, at.plus(1), team)
      == distance(before, k, formula, at, team) + rules.part_of(excess, played, team)
  }

  spec home = distance(before, k, formula, at, played.home)
  spec away = distance(before, k, formula, at, played.away)

  decreases count

  claim spread(after, k, formula, at.plus(1), count) - spread(before, k, formula, at, count)
    == (if played.home < count { rules.squared(home + excess) - rules.squared(home) } else { 0 })
      + if played.away < count { rules.squared(away - excess) - rules.squared(away) } else { 0 }

  if count > 0 {
    two_teams_move(before, after, k, formula, at, excess, count - 1)
  }
}

// What a match adds to the squares, if the gap in distances has strayed from the morning's.
proof fn growth_is_bounded(
  home: Int,
  away: Int,
  morning_gap: Int,
  excess: Int,
  most_excess: Int,
  strays: Int,
) {
  require excess.abs() <= most_excess, (home - away - morning_gap).abs() <= strays
  claim rules.squared(home + excess)
      - rules.squared(home)
      + rules.squared(away - excess)
      - rules.squared(away)
    <= 2 * excess * (morning_gap + excess) + 2 * most_excess * strays
}

// The entry's line is below the match's charge, by the ratings at `dawn`.
proof fn entry_is_below_the_charge(
  replay: GuideReplay,
  formula: Formula,
  entry: Entry,
  morning: [Row],
  dawn: Point,
  played: Match,
) {
  spec basis = replay.basis
  spec k = basis.lane(formula)

  require replay.is_sound(),
    basis.covers(formula),
    replay.charges.has_table_for(played.outcome, basis.terms)
  require played.home < morning.size, played.away < morning.size

  spec table = replay.charges.tables[played.outcome.kind]
  spec table_lead =
    morning[played.home][k] - morning[played.away][k] + replay.shifts[Int(played.is_neutral)][k]

  require entry.is_from(table, k, table_lead)

  spec lead = dawn.lead(formula, played.pairing())
  spec excess = basis.terms.gain(played.outcome, lead) - entry.moves[k]
  spec gap = distance(morning, k, formula, dawn, played.home)
    - distance(morning, k, formula, dawn, played.away)
  claim basis.terms.least_gain(played.outcome)
    <= entry.moves[k]
    <= basis.terms.most_gain(played.outcome)
  claim basis.charged(entry.in_lane(k, played.is_neutral).with_matches(1), formula)
    <= sag.error_at(lead, played.outcome.home_share())
      - basis.terms.weight * (2 * excess * (gap + excess))

  spec extra = if played.is_neutral { 0 } else { basis.extra_advantage(formula) }
  charges.no_charge_is_below_its_line(
    table, basis.scale, basis.terms, played.outcome, lead, table_lead, extra,
  )
  prove gap == tenths * lead - (basis.terms.origin + table_lead + extra)
  prove basis.charged(entry.in_lane(k, played.is_neutral).with_matches(1), formula)
    <= basis.terms.charge(
      played.outcome,
      lead,
      basis.terms.origin + table_lead + extra,
      entry.moves[k],
    )
}

proof fn credit_adds_up(
  basis: Basis,
  formula: Formula,
  totals: LaneTotals,
  lines: LaneTotals,
  excess: Int,
  strays: Int,
) {
  require lines.match_count == 0
  claim basis.credit(totals.plus(lines).with_matches(1).with_clash_growth(excess, strays), formula)
    == basis.credit(totals, formula)
      + basis.charged(lines.with_matches(1), formula)
      - basis.terms.weight * (2 * excess * strays)
}

// The match at `at` takes the guides from `before` to `after`. It was looked up by their ratings at
// `dawn`, from which its two teams' distances have strayed by at most `strays` in all.
proof fn match_is_paid_for(
  replay: GuideReplay,
  formula: Formula,
  totals: LaneTotals,
  entry: Entry,
  morning: [Row],
  dawn: Point,
  before: [Row],
  after: [Row],
  at: Point,
  strays: Int,
) {
  spec basis = replay.basis
  spec k = basis.lane(formula)

  require replay.is_sound(), basis.covers(formula), at.has_next(), morning.size == before.size
  require identical(at, dawn.plus(at.played - dawn.played)),
    stretches.is_ready(at.matches(), dawn.played, at.played)

  spec played = at.next()
  spec move = entry.moves[k]

  require replay.charges.has_table_for(played.outcome, basis.terms),
    has_settled(before, after, played, k, move)
  require before[played.home][k] >= 0,
    before[played.away][k] >= 0,
    after[played.home][k] >= 0,
    after[played.away][k] >= 0
  require entry.is_from(
    replay.charges.tables[played.outcome.kind],
    k,
    morning[played.home][k] - morning[played.away][k] + replay.shifts[Int(played.is_neutral)][k],
  )

  spec home = distance(before, k, formula, at, played.home)
  spec away = distance(before, k, formula, at, played.away)
  spec gap = distance(morning, k, formula, dawn, played.home)
    - distance(morning, k, formula, dawn, played.away)

  require (home - away - gap).abs() <= strays

  spec (least, most) =
    (basis.terms.least_gain(played.outcome), basis.terms.most_gain(played.outcome))
  spec most_excess = max(move - least, most - move)
  spec grown = totals.plus(entry.in_lane(k, played.is_neutral))
    .with_matches(1)
    .with_clash_growth(most_excess, strays)
  claim least <= move <= most and most - least <= i16.max_value()
  claim basis.slack_of(grown, after, at.plus(1), formula)
    >= basis.slack_of(totals, before, at, formula)
  claim every team in 0..before.size {
    (distance(after, k, formula, at.plus(1), team) - distance(before, k, formula, at, team)).abs()
      <= if played.has(team) { most_excess } else { 0 }
  }

  spec lead = dawn.lead(formula, played.pairing())
  spec excess = basis.terms.gain(played.outcome, lead) - move
  entry_is_below_the_charge(replay, formula, entry, morning, dawn, played)
  charges.gains_are_bounded(basis.terms, played.outcome, lead)
  rules.ready_match_has_its_forecast(formula, dawn, at.played - dawn.played)
  rules.match_is_played(formula, at)
  prove after[played.home][k] == before[played.home][k] + move
    and after[played.away][k] == before[played.away][k] - move
  two_teams_move(before, after, k, formula, at, excess, before.size)
  growth_is_bounded(home, away, gap, excess, most_excess, strays)
  spec (was, now) =
    (spread(before, k, formula, at, before.size), spread(after, k, formula, at.plus(1), after.size))
  weighs_no_more(
    basis.terms.weight,
    was,
    now,
    2 * excess * (gap + excess),
    2 * most_excess * strays,
  )
  credit_adds_up(basis, formula, totals, entry.in_lane(k, played.is_neutral), most_excess, strays)
}

proof fn weighs_no_more(weight: Int, was: Int, now: Int, a: Int, b: Int) {
  require weight >= 0, now - was <= a + b
  claim weight * now - weight * was <= weight * a + weight * b
}

spec fn total_size(ratings: [Row], k: Int, count: Int) -> Int {
  decreases count
  claim result >= 0

  if not (0 < count <= ratings.size and 0 <= k < width) { return 0 }
  total_size(ratings, k, count - 1) + (Int(ratings[count - 1][k]) - bias).abs()
}

spec fn total_square(ratings: [Row], k: Int, count: Int) -> Int {
  decreases count
  claim result >= 0

  if not (0 < count <= ratings.size and 0 <= k < width) { return 0 }
  total_square(ratings, k, count - 1) + rules.squared(ratings[count - 1][k] - bias)
}

// A guide's fade is out by at most a tenth.
proof fn guide_fades_closely(rating: i16, percent: Fade) {
  require rating >= 0

  spec after = faded(rating, fraction_of(percent))
  claim after >= 0 and (percent > 0 or after == rating)
  claim (100 * (after - bias) - (100 - percent) * (rating - bias)).abs() <= 100

  spec fraction = Int(fraction_of(percent))
  spec offset = Int(rating) - bias

  // Rounding the percentage to 2^15ths costs at most half a tenth, and rounding the product as
  // much.
  prove ((100 * fraction - 32_768 * percent) * offset).abs() <= 100 * bias
}

proof fn formula_fades_closely(rating: Int, percent: elo.Percent) {
  claim (
    100 * (rules.faded(rating, percent) - starting_rating)
      - (100 - percent) * (rating - starting_rating)
  ).abs() <= 50
}

proof fn squares_keep_their_order(small: Int, large: Int) {
  require -large <= small <= large
  claim small * small <= large * large
}

// `before` and `after` are a team's distances, and `size` is how far its guide was from the start.
proof fn one_fade_is_bounded(before: Int, after: Int, fade: Int, difference: Int, size: Int) {
  require (100 * after - (100 - fade) * before).abs() <= difference * size + fade_rounding
  claim fade * (200 - fade) * (after * after - before * before)
    <= fade_squares(difference, 1, size, size * size)

  spec rest = 100 * after - (100 - fade) * before
  spec spare = (100 - fade) * after - 100 * before
  spec most = difference * size + fade_rounding

  // The growth falls short of its bound by a perfect square.
  prove rest * rest - fade * (200 - fade) * (after * after - before * before) == spare * spare
  prove spare * spare >= 0
  squares_keep_their_order(rest, most)
}

// A newcomer starts level with its guide, so its square can only fall.
proof fn fade_of_a_newcomer_is_bounded(before: Int, fade: elo.Percent, difference: Int, size: Int) {
  require difference >= 0, size >= 0
  claim fade * (200 - fade) * (0 - before * before)
    <= fade_squares(difference, 1, size, size * size)
}

spec fn has_faded(before: [Row], after: [Row], k: Int, percent: Fade, opening: Point) -> Bool {
  0 <= k < width and after.size == before.size and every team, row in before {
    row[k] >= 0
      and after[team][k]
        == if opening.has_newcomer(team) { bias } else { faded(row[k], fraction_of(percent)) }
  }
}

proof fn fades_are_bounded(
  before: [Row],
  after: [Row],
  k: Int,
  percent: Fade,
  formula: Formula,
  opening: Point,
  count: Int,
) {
  require has_faded(before, after, k, percent, opening),
    opening.played == 0,
    opening.season >= 0,
    0 <= count <= before.size

  spec eve = rules.eve_of(opening.seasons, opening.season)
  spec growth = spread(after, k, formula, opening, count) - spread(before, k, formula, eve, count)
  spec difference = (formula.fade - percent).abs()

  decreases count

  claim formula.fade > 0 or percent > 0 or growth <= 0
  claim formula.fade * (200 - formula.fade) * growth
    <= fade_squares(difference, count, total_size(before, k, count), total_square(before, k, count))

  if count == 0 { return }
  spec team = count - 1
  spec offset = Int(before[team][k]) - bias
  spec (was, now) =
    (distance(before, k, formula, eve, team), distance(after, k, formula, opening, team))
  fades_are_bounded(before, after, k, percent, formula, opening, team)
  guide_fades_closely(before[team][k], percent)
  formula_fades_closely(eve.rating(formula, team), formula.fade)
  if opening.has_newcomer(team) {
    prove now == 0
    fade_of_a_newcomer_is_bounded(was, formula.fade, difference, offset.abs())
  } else {
    prove (100 * now - (100 - formula.fade) * was + (formula.fade - percent) * offset).abs()
      <= fade_rounding
    one_fade_is_bounded(was, now, formula.fade, difference, offset.abs())
  }

  prove growth
    == spread(after, k, formula, opening, team)
      - spread(before, k, formula, eve, team)
      + now * now
      - was * was

  prove total_square(before, k, count)
    == total_square(before, k, team) + offset.abs() * offset.abs()
}

proof fn quotient_grows(total: Int, more: Int, divisor: Int, growth: Int) {
  require divisor > 0, divisor * growth <= more
  claim (total + more).floor_div(divisor) - total.floor_div(divisor) >= growth
}

proof fn fade_is_allowed_for(basis: Basis, formula: Formula, before: Standing, after: Standing) {
  spec k = basis.lane(formula)
  spec percent = basis.guides.fades[k]
  spec count = before.ratings.size
  spec was = before.totals.in_lane(k)
  spec now = after.totals.in_lane(k)

  require basis.covers(formula), has_faded(before.ratings, after.ratings, k, percent, after.at)
  require after.at.played == 0,
    after.at.season >= 0,
    identical(before.at, rules.eve_of(after.at.seasons, after.at.season))
  require now == LaneTotals {
    ..was,
    faded_count: was.faded_count + count,
    faded_sizes: was.faded_sizes + total_size(before.ratings, k, count),
    faded_squares: was.faded_squares + total_square(before.ratings, k, count),
  }

  claim basis.slack(after, formula) >= basis.slack(before, formula)

  spec (early, late) = (
    spread(before.ratings, k, formula, before.at, count),
    spread(after.ratings, k, formula, after.at, count),
  )
  spec difference = (formula.fade - percent).abs()
  spec total = fade_squares(difference, was.faded_count, was.faded_sizes, was.faded_squares)
  spec more = fade_squares(
    difference,
    count,
    total_size(before.ratings, k, count),
    total_square(before.ratings, k, count),
  )
  fades_are_bounded(before.ratings, after.ratings, k, percent, formula, after.at, count)
  if formula.fade > 0 {
    quotient_grows(total, more, formula.fade * (200 - formula.fade), late - early)
  }

  weighs_no_more(
    basis.terms.weight,
    early,
    late,
    fade_allowance(formula.fade, percent, now),
    -fade_allowance(formula.fade, percent, was),
  )
}
