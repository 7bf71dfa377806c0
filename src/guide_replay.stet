// The guides' replay, which runs up the totals that floors are made from. Each step claims that it
// `follows`: it charges no formula more than the step really cost it.
part of floors

data GuideReplay {
  basis: Basis,
  charges: Charges,
  // What turns a gap in ratings into a table's lead, at home and on neutral ground.
  shifts: List<Row>,
  ratings: List<Row>,
  // For each team, the most that its distance could have changed in the clash that's being played.
  strays: List<[u32; width]> = [],
  totals: Totals = Totals {},
}

fn GuideReplay.new(team_count: Size, take tables: Charges, take basis: Basis) -> GuideReplay {
  proved require basis.scale == tables.scale and basis.terms.reach == basis.guides.reach
  claim result.is_sound()
    and result.basis == basis
    and result.charges == tables
    and result.totals == Totals {}
  claim result.ratings.size == team_count and every row in result.ratings {
    every k in 0..width { row[k] == bias }
  }

  neutral: Row = [i16(-basis.terms.origin); width]
  var at_home: Row = [0; width]
  for k in 0..width { at_home[k] = neutral[k] + basis.guides.advantages[k] }
  GuideReplay {
    basis,
    charges: tables,
    shifts: [at_home, neutral],
    ratings: List.filled(team_count, [bias; width]),
  }
}

inline fn GuideReplay.play(edit self, stage: Stage, edit hints: [u8]) {
  proved require @is_sound() and stage.is_sound() and @has_tables_for(stage.matches)
  claim if succeeds { @follows(old self, stage.eve(), stage.end()) }

  if stage.begins_season { @begin_season(stage.newcomers, stage.start) }
  if stage.is_clash {
    @play_clash(stage.matches, edit hints, stage.start)
  } else {
    @play_in_turn(stage.matches, edit hints, stage.start)
  }
}

inline fn GuideReplay.begin_season(edit self, newcomers: [u32], opening: ProofOnly<Point>) {
  require @ratings.size <= u32.max_value()
  proved require @is_sound() and opening.played == 0 and opening.season >= 0
  proved require newcomers == rules.newcomers_of(opening.seasons, opening.season)
  claim @follows(old self, rules.eve_of(opening.seasons, opening.season), opening)

  percents = @basis.guides.fades
  var sizes = [0; width], squares = [0; width], fractions: Row = [0; width]
  for k in 0..width { fractions[k] = fraction_of(percents[k]) }

  spec before = @ratings
  for team in 0..@ratings.size {
    invariant every k in 0..width {
      sizes[k] == total_size(before, k, team)
        and sizes[k] <= team * bias
        and squares[k] == total_square(before, k, team)
        and squares[k] <= team * bias * bias
    }

    @ratings[team] = fade_row(@ratings[team], fractions, edit sizes, edit squares)
  }

  prove every team, row in before {
    every k in 0..width { @ratings[team][k] == faded(row[k], fraction_of(percents[k])) }
  }

  history.start_newcomers(edit @ratings, newcomers, [bias; width])
  @totals.faded_count += @ratings.size
  @totals.faded_sizes = added(@totals.faded_sizes, sizes)
  @totals.faded_squares = added(@totals.faded_squares, squares)
  prove every formula: Formula {
    if @basis.covers(formula) {
      @basis.slack(@standing(opening), formula)
        >= @basis.slack((old self).standing(rules.eve_of(opening.seasons, opening.season)), formula)
    }
  } by {
    fade_is_allowed_for(
      @basis,
      formula,
      (old self).standing(rules.eve_of(opening.seasons, opening.season)),
      @standing(opening),
    )
  }
}

// In 2^15ths.
inline fn fraction_of(percent: i16) -> i16 {
  i16.wrap(min(((i32(percent) << 15) + 50) / 100, 32_767))
}

inline fn faded(rating: i16, fraction: i16) -> i16 {
  rating -% i16.wrap((i32(rating -% bias) * i32(fraction) + (1 << 14)) >> 15)
}

inline fn fade_row(
  row: Row,
  fractions: Row,
  edit sizes: [Int; width],
  edit squares: [Int; width],
) -> Row {
  proved require every k in 0..width {
    row[k] >= 0 and 0 <= sizes[k] <= 1 << 62 and 0 <= squares[k] <= 1 << 62
  }

  claim every k in 0..width {
    result[k] == faded(row[k], fractions[k])
      and sizes[k] == (old sizes)[k] + (Int(row[k]) - bias).abs()
      and squares[k] == (old squares)[k] + rules.squared(row[k] - bias)
      and squares[k] <= (old squares)[k] + bias * bias
  }

  var offsets: Row = [0; width], after: Row = [0; width]
  for k in 0..width { offsets[k] = row[k] -% bias }
  for k in 0..width { sizes[k] +%= Int(offsets[k].abs()) }
  for k in 0..width { squares[k] +%= Int(square(offsets[k])) }
  for k in 0..width { after[k] = faded(row[k], fractions[k]) }
  after
}

inline fn square(offset: i16) -> i32 {
  claim result == rules.squared(offset)
    and (offset < -bias or offset > bias or result <= bias * bias)

  i32(offset) * i32(offset)
}

inline fn added(totals: [Int; width], more: [Int; width]) -> [Int; width] {
  claim every k in 0..width { result[k] == totals[k] + more[k] }

  var sums = [0; width]
  for k in 0..width { sums[k] = totals[k] + more[k] }
  sums
}

// What a table has for a match, in each lane.
data Entry { moves: Row, heights: [u16; width], rises: Row, slopes: Row }

inline fn look_up(table: Table, gaps: Row, shift: Row) -> Entry {
  proved require table.fits_a_block()
  claim every k in 0..width { result.is_from(table, k, gaps[k] + shift[k]) }

  var all_moves = table.moves, all_heights = table.heights, all_slopes = table.slopes
  var moves: Row = [0; width]
  var heights = [u16(0); width]
  var rises: Row = [0; width]
  var slopes: Row = [0; width]
  for k in 0..width {
    lead = gaps[k].saturating_add(shift[k]).clamp(first_lead, last_lead)
    bucket = Int(u16.wrap((i32(lead) * ((1 << 15) / bucket_size) + (1 << 14)) >> 15) % width)
    past_middle = lead *% ((1 << 16) / bucket_size)
    prove lead == charges.nearest_lead(gaps[k] + shift[k])
      and bucket == charges.bucket_of(gaps[k] + shift[k])
    prove past_middle == 256 * (lead - bucket * bucket_size)
    moves[k] = all_moves[bucket]
    heights[k] = all_heights[bucket]
    slopes[k] = all_slopes[bucket]
    rises[k] = rise(slopes[k], past_middle)
  }

  Entry { moves, heights, rises, slopes }
}

// `past_middle` is in 2^16ths of a bucket.
inline fn rise(slope: i16, past_middle: i16) -> i16 {
  claim 65_536 * result <= slope * past_middle
  claim if -max_slope <= slope <= max_slope { -max_slope <= result <= max_slope }

  i16.wrap((i32(slope) * i32(past_middle)) >> 16)
}

inline fn gaps_of(played: Match, ratings: [Row]) -> Row {
  claim played.home < ratings.size and played.away < ratings.size
  claim every k in 0..width {
    result[k] == ratings[played.home][k] -% ratings[played.away][k]
  }

  rows.minus(ratings[played.home], ratings[played.away])
}

inline fn hint_for(gaps: Row) -> u8 { u8.wrap(u16.wrap(gaps[hinting_lane]) >> hint_shift) }

// A lane of `all_bits` turns negative once one of its ratings has.
inline fn settle(played: Match, moves: Row, edit ratings: [Row], edit all_bits: Row) {
  claim every k in 0..width { has_settled(old ratings, ratings, played, k, moves[k]) }
  claim every k in 0..width {
    (all_bits[k] >= 0)
      == ((old all_bits)[k] >= 0 and ratings[played.home][k] >= 0 and ratings[played.away][k] >= 0)
  }

  homes = rows.plus(ratings[played.home], moves)
  aways = rows.minus(ratings[played.away], moves)
  all_bits = rows.with_bits_of(all_bits, rows.with_bits_of(homes, aways))
  ratings[played.home] = homes
  ratings[played.away] = aways
}

inline fn fail_if_outgrown(all_bits: Row) {
  claim if succeeds {
    every k in 0..width { all_bits[k] >= 0 }
  }

  if masks.bitmask_x32(k => all_bits[k] < 0) != 0 { fail Outgrown {} }
}

// The sums over a block of matches, and over a stage.
data Block {
  heights: [u16; width] = [0; width],
  rises: Row = [0; width],
  home_slopes: Row = [0; width],
}

data Sums {
  heights: [i32; width] = [0; width],
  rises: [i32; width] = [0; width],
  home_slopes: [i32; width] = [0; width],
}

inline fn Block.add(edit self, entry: Entry, is_neutral: Bool) {
  proved require every k in 0..width {
    @in_lane(k).fits(charges.block_size - 1) and entry.in_lane(k, is_neutral).fits(1)
  }

  claim every k in 0..width {
    @in_lane(k) == (old self).in_lane(k).plus(entry.in_lane(k, is_neutral))
  }

  for k in 0..width { @heights[k] +%= entry.heights[k] }
  @rises = rows.plus(@rises, entry.rises)
  if not is_neutral { @home_slopes = rows.plus(@home_slopes, entry.slopes) }
}

inline fn Sums.add(edit self, block: Block) {
  proved require every k in 0..width { @in_lane(k).fits(course.max_stage_size) }
  claim every k in 0..width { @in_lane(k) == (old self).in_lane(k).plus(block.in_lane(k)) }

  for k in 0..width { @heights[k] +%= i32(block.heights[k]) }
  for k in 0..width { @rises[k] +%= i32(block.rises[k]) }
  for k in 0..width { @home_slopes[k] +%= i32(block.home_slopes[k]) }
}

inline fn Totals.add(edit self, sums: Sums, match_count: Size) {
  claim every k in 0..width {
    @in_lane(k) == (old self).in_lane(k).plus(sums.in_lane(k)).with_matches(match_count)
  }

  @match_count += match_count
  for k in 0..width { @heights[k] += Int(sums.heights[k]) }
  for k in 0..width { @rises[k] += Int(sums.rises[k]) }
  for k in 0..width { @home_slopes[k] += Int(sums.home_slopes[k]) }
}

simd fn GuideReplay.play_in_turn(
  edit self,
  matches: [Match],
  edit hints: [u8],
  start: ProofOnly<Point>,
) {
  require hints.size == matches.size <= course.max_stage_size
  proved require @is_sound() and @has_tables_for(matches) and start.is_before_run(matches)
  claim if succeeds { @follows(old self, start, start.plus(matches.size)) }

  simd512.enable()
  spec before = self
  spec basis = @basis
  edit ratings = @ratings[..]
  (tables, shifts) = (@charges.tables[..], @shifts[..2])
  var sums = Sums {}, all_bits: Row = [0; width], at: Size = 0
  while at < matches.size {
    invariant every k in 0..width { sums.in_lane(k).fits(at) }

    block_end = min(at + charges.block_size, matches.size)
    spec block_start = at
    var block = Block {}
    while at < block_end {
      invariant block_start <= at <= block_end
        and ratings.size == before.ratings.size
        and are_in_range(ratings, all_bits)
      invariant every k in 0..width { block.in_lane(k).fits(at - block_start) }
      invariant every formula: Formula {
        k = basis.lane(formula)
        if basis.covers(formula) and all_bits[k] >= 0 {
          basis.slack_of(
            before.totals.in_lane(k).plus(sums.in_lane(k)).plus(block.in_lane(k)).with_matches(at),
            ratings,
            start.plus(at),
            formula,
          ) >= basis.slack(before.standing(start), formula)
        }
      }

      played = matches[at]
      spec (morning, earlier) = (ratings, block)
      gaps = gaps_of(played, ratings)
      entry = look_up(tables[played.outcome.kind], gaps, shifts[Int(played.is_neutral)])
      settle(played, entry.moves, edit ratings, edit all_bits)
      hints[at] = hint_for(gaps)
      block.add(entry, played.is_neutral)
      prove every formula: Formula {
        k = basis.lane(formula)
        so_far = before.totals.in_lane(k).plus(sums.in_lane(k))
        if basis.covers(formula) and all_bits[k] >= 0 {
          basis.slack_of(
            so_far.plus(block.in_lane(k)).with_matches(at + 1),
            ratings,
            start.plus(at + 1),
            formula,
          )
            >= basis.slack_of(
              so_far.plus(earlier.in_lane(k)).with_matches(at),
              morning,
              start.plus(at),
              formula,
            )
        }
      } by {
        spec k = basis.lane(formula)
        spec so_far = before.totals.in_lane(k).plus(sums.in_lane(k))
        if basis.covers(formula) and all_bits[k] >= 0 {
          match_is_paid_for(
            before,
            formula,
            so_far.plus(earlier.in_lane(k)).with_matches(at),
            entry,
            morning,
            start.plus(at),
            morning,
            ratings,
            start.plus(at),
            0,
          )
        }
      }

      at += 1
    }

    sums.add(block)
  }

  fail_if_outgrown(all_bits)
  @totals.add(sums, matches.size)
}

// A charge counts on the distances that the day began with. If they've strayed from those by s in
// all, then an excess of e adds at most 2es more to the squares.
inline fn GuideReplay.play_clash(
  edit self,
  matches: [Match],
  edit hints: [u8],
  start: ProofOnly<Point>,
) {
  proved require @is_sound() and @has_tables_for(matches) and start.is_before_clash(matches)
  claim if succeeds { @follows(old self, start, start.plus(matches.size)) }

  spec before = self
  @strays.grow_to(@ratings.size, [0; width])
  var morning_gaps = List<Row>.filled(matches.size, [0; width]), all_bits: Row = [0; width]
  for i, played in matches {
    invariant every j in 0..i {
      matches[j].home < @ratings.size and matches[j].away < @ratings.size and every k in 0..width {
        morning_gaps[j][k] == @ratings[matches[j].home][k] - @ratings[matches[j].away][k]
      }
    }

    morning_gaps[i] = gaps_of(played, @ratings)
  }

  for i, played in matches {
    invariant @ratings.size == before.ratings.size
      and @strays.size >= @ratings.size
      and are_in_range(@ratings, all_bits)
    invariant every formula: Formula {
      k = @basis.lane(formula)
      if @basis.covers(formula) and all_bits[k] >= 0 {
        @basis.slack(@standing(start.plus(i)), formula)
            >= @basis.slack(before.standing(start), formula)
          and every team in 0..@ratings.size {
            (
              distance(@ratings, k, formula, start.plus(i), team)
                - distance(before.ratings, k, formula, start, team)
            ).abs() <= @strays[team][k]
          }
      }
    }

    spec earlier = self
    entry = look_up(
      @charges.tables[played.outcome.kind],
      morning_gaps[i],
      @shifts[Int(played.is_neutral)],
    )
    settle(played, entry.moves, edit @ratings, edit all_bits)
    hints[i] = hint_for(morning_gaps[i])
    excesses = most_excesses(entry.moves, @basis.terms.gain_range(played.outcome))
    @totals.add_in_clash(
      entry,
      played.is_neutral,
      excesses,
      @strays[played.home],
      @strays[played.away],
    )
    @strays[played.home] = widened(@strays[played.home], excesses)
    @strays[played.away] = widened(@strays[played.away], excesses)
    prove every formula: Formula {
      k = @basis.lane(formula)
      if @basis.covers(formula) and all_bits[k] >= 0 {
        @basis.slack(@standing(start.plus(i + 1)), formula)
            >= @basis.slack(earlier.standing(start.plus(i)), formula)
          and every team in 0..@ratings.size {
            (
              distance(@ratings, k, formula, start.plus(i + 1), team)
                - distance(earlier.ratings, k, formula, start.plus(i), team)
            ).abs() <= @strays[team][k] - earlier.strays[team][k]
          }
      }
    } by {
      spec k = @basis.lane(formula)
      if @basis.covers(formula) and all_bits[k] >= 0 {
        match_is_paid_for(
          before,
          formula,
          earlier.totals.in_lane(k),
          entry,
          before.ratings,
          start,
          earlier.ratings,
          @ratings,
          start.plus(i),
          earlier.strays[played.home][k] + earlier.strays[played.away][k],
        )
      }
    }
  }

  fail_if_outgrown(all_bits)
  for played in matches {
    @strays[played.home] = [0; width]
    @strays[played.away] = [0; width]
  }
}

// The furthest that a gain in this range could be from each move.
inline fn most_excesses(moves: Row, gain_range: (Int, Int)) -> [u16; width] {
  claim every k in 0..width {
    if gain_range.0 <= moves[k] <= gain_range.1 and gain_range.1 - gain_range.0 <= i16.max_value() {
      result[k] == max(moves[k] - gain_range.0, gain_range.1 - moves[k])
    }
  }

  (least, most) = (i16(gain_range.0), i16(gain_range.1))
  var excesses = [u16(0); width]
  for k in 0..width {
    excesses[k] = u16.wrap(max(moves[k] -% least, most -% moves[k]))
  }

  excesses
}

inline fn widened(strays: [u32; width], excesses: [u16; width]) -> [u32; width] {
  claim every k in 0..width { result[k] == strays[k] + excesses[k] }

  var sums = [u32(0); width]
  for k in 0..width { sums[k] = strays[k] + u32(excesses[k]) }
  sums
}

inline fn Totals.add_in_clash(
  edit self,
  entry: Entry,
  is_neutral: Bool,
  excesses: [u16; width],
  home_strays: [u32; width],
  away_strays: [u32; width],
) {
  claim every k in 0..width {
    @in_lane(k)
      == (old self).in_lane(k)
        .plus(entry.in_lane(k, is_neutral))
        .with_matches(1)
        .with_clash_growth(excesses[k], home_strays[k] + away_strays[k])
  }

  @match_count += 1
  for k in 0..width { @heights[k] += Int(entry.heights[k]) }
  for k in 0..width { @rises[k] += Int(entry.rises[k]) }
  if not is_neutral {
    for k in 0..width { @home_slopes[k] += Int(entry.slopes[k]) }
  }

  for k in 0..width {
    @clash_growth[k] += 2 * Int(excesses[k]) * (Int(home_strays[k]) + Int(away_strays[k]))
  }
}
