// Finds a *floor* for each formula of a family: an error that it can't beat over the rest of the
// course. That takes one replay of 32 lanes, however many formulas there are.
//
// Each lane replays a *guide*, which is a set of ratings that formulas with similar settings stay
// near. Take any formula, and the sum of its ratings' squared distances from its guide's. Say that
// in some match its lead is `d` more than the guide's, and its gain is `e` more than the guide's
// move. That sum then grows by 2e(d + e). Call the match's squared error, less a weight times that
// growth, its *charge*.
//
// The sum can't end below zero. So the formula's error is at least the total of its charges, less
// the weight times the sum that it began with. And a charge only depends on the two leads, so
// charges.stet can find the least that it could be without knowing the formula's. Loosely, a
// formula can't keep beating its guide, since each time that it does, it's pulled toward it.
//
// Fading and clashes can also make the sum grow, and the most that they could is taken off too.
// A newcomer only shrinks it. proofs/floors.stet has this argument in full.
import masks
import cpu/simd512
import ./charges {
  Charges, Scale, Table, Terms, bucket_size, first_lead, last_lead, max_slope, slope_unit, tenths,
}
import ./course { Course, Outgrown, Stage }
import ./elo { Formula, starting_rating }
import ./grid { Grid }
import ./history { Match }
import ./rows { Row, width }
import ./rules { Point }
import ./sag
import ./stretches

part guide_replay, proofs/floors

type Fade = i16 where 0 <= it <= 100

// Which guide each formula has. A guide covers a range of advantages and a range of fades.
pub type Guides {
  advantages: Row = [0; width],  // In tenths.
  fades: [Fade; width] = [0; width],
  // A formula's lane is the sum of these two.
  lanes_by_advantage: [u8; elo.max_advantage + 1] = [0; elo.max_advantage + 1],
  lanes_by_fade: [u8; 101] = [0; 101],
  reach: charges.Reach = 0,  // The furthest that an advantage is from its guide's.
  origin: charges.Origin,
}

pub fn Guides.of(grid: Grid) -> Guides {
  (advantages, fades) = (grid.home_advantage, grid.fade)
  fade_parts = min(fades.size(), max(4, width / advantages.size()))
  advantage_parts = min(advantages.size(), width / fade_parts)
  middle = tenths * (advantages.at(0) + advantages.at(advantages.size() - 1)) / 2
  var guides = Guides { origin: middle - (first_lead + last_lead) / 2 }
  for part in 0..advantage_parts {
    low = advantages.at(advantages.size() * part / advantage_parts)
    high = advantages.at(advantages.size() * (part + 1) / advantage_parts - 1)
    guides.lanes_by_advantage[low..high + 1].fill(u8(part * fade_parts))
    guides.advantages.chunk(part, fade_parts).fill(i16(tenths * (low + high) / 2))
    guides.reach = max(guides.reach, tenths * (high - low) / 2)
  }

  // Low fades differ most, so their ranges are narrower. A fade of 0 has to be alone in its range.
  var start: Size = 0
  for part in 0..fade_parts {
    end = if part == 0 {
      1
    } else {
      max(start + 1, (fades.size() * (part + 1).pow(2)).ceil_div(fade_parts.pow(2)))
    }

    (low, high) = (fades.at(start), fades.at(end - 1))
    guides.lanes_by_fade[low..high + 1].fill(u8(part))
    for lane in part..width by fade_parts { guides.fades[lane] = i16((low * high).isqrt()) }
    start = end
  }

  guides
}

fn Guides.lane(self, formula: Formula) -> Size {
  Int(@lanes_by_advantage[formula.home_advantage]) + Int(@lanes_by_fade[formula.fade])
}

// Whether the formula is near enough to its guide to have a floor. Nothing is proved of Guides.of,
// so this has to be asked.
pub fn Guides.cover(self, formula: Formula) -> Bool {
  claim result == @are_near(formula)

  lane = @lane(formula)
  lane < width
    and (tenths * formula.home_advantage - Int(@advantages[lane])).abs() <= @reach
    and (formula.fade > 0 or @fades[lane] == 0)
}

fn Guides.terms(self, family: Formula) -> Terms {
  Terms { family, weight: charges.weight_for(family), origin: @origin, reach: @reach }
}

// What the guides have run up since the course began. The first four add up to the charges' lines.
data Totals {
  match_count: Int = 0,
  heights: [Int; width] = [0; width],
  rises: [Int; width] = [0; width],        // Above the heights, in slopes times buckets.
  home_slopes: [Int; width] = [0; width],  // These are for a formula's extra home advantage.
  clash_growth: [Int; width] = [0; width],
  faded_count: Int = 0,  // These three are of each rating before each fade.
  faded_sizes: [Int; width] = [0; width],
  faded_squares: [Int; width] = [0; width],
}

// A guide's starting rating. No move is as much as 2^15, so a rating that leaves the range from 0
// to twice this turns negative, and is noticed.
const bias = 1 << 14

// How things stood before a stage.
pub type Checkpoint { pub readonly stage: Size, totals: Totals, ratings: List<Row> }

// What turns totals into a floor.
data Basis { guides: Guides, terms: Terms, scale: Scale }

pub type Floors {
  basis: Basis,
  totals: Totals,
  pub readonly checkpoints: List<Checkpoint>,  // The first is at the start.
  pub readonly hints: List<u8>,                // Roughly one guide's gap in ratings, at each match.
}

// Only a hint's remainder by this matters, so a gap of over 800 points gets a wrong one.
pub const hint_count = 32
const hint_shift = 9
const hinting_lane = 1  // Its fade is a middling one.

pub fn hinted_gap(hint: Int) -> Int {
  steps = (hint + hint_count / 2) % hint_count - hint_count / 2
  (2 * steps + 1) * (1 << hint_shift) / (2 * tenths)
}

// The formula's error after the checkpoint is at least this, less its `head_start`.
pub fn Floors.after(self, checkpoint: Checkpoint, formula: Formula) -> Int {
  claim result == @credit_after(checkpoint, formula)

  @basis.floor(@totals, formula) - @basis.floor(checkpoint.totals, formula)
}

// `offset` gives how far a team is above the starting rating, under the formula at the checkpoint.
pub inline fn Floors.head_start(
  self,
  checkpoint: Checkpoint,
  formula: Formula,
  offset: fn(Size) -> i16,
) -> Int {
  claim every at: Point {
    if every team in 0..checkpoint.team_count() {
      offset(team) == at.rating(formula, team) - starting_rating
    } {
      result == @head_start_at(checkpoint, formula, at)
    }
  }

  lane = @basis.guides.lane(formula)
  var sum = 0
  for team, row in checkpoint.ratings {
    invariant every at: Point {
      if every t in 0..team { offset(t) == at.rating(formula, t) - starting_rating } {
        sum == spread(checkpoint.ratings, lane, formula, at, team)
      }
    }

    distance = tenths * Int(offset(team)) + bias - Int(row[lane])
    sum += distance * distance
    prove distance * distance == rules.squared(distance)
  }

  @basis.terms.weight * sum
}

// The floor for all that the totals cover.
fn Basis.floor(self, totals: Totals, formula: Formula) -> Int {
  claim result == @credit(totals.in_lane(@lane(formula)), formula)

  lane = @guides.lane(formula)
  extra_advantage = tenths * formula.home_advantage - Int(@guides.advantages[lane])
  charged = @scale.base * totals.match_count
    + @scale.unit * totals.heights[lane]
    + slope_unit * (bucket_size * totals.rises[lane] + extra_advantage * totals.home_slopes[lane])
  growth = totals.clash_growth[lane] + fade_growth(formula.fade, @guides.fades[lane], totals, lane)
  charged - @terms.weight * growth
}

// The most that rounding adds to a distance in a fade, in hundredths of a tenth. That's half a
// point in the formula, and a tenth in the guide.
const fade_rounding = 600

// A fade of f turns a distance d into (1 - f)d + x, whose square is at most x² / f(2 - f) more than
// d's. x comes from the guide's different fade, and from rounding.
fn fade_growth(fade: elo.Percent, guide_fade: Int, totals: Totals, lane: Size) -> Int {
  claim result == fade_allowance(fade, guide_fade, totals.in_lane(lane))

  if fade == 0 { return 0 }
  difference = (fade - guide_fade).abs()
  squares = difference * difference * totals.faded_squares[lane]
    + 2 * fade_rounding * difference * totals.faded_sizes[lane]
    + fade_rounding * fade_rounding * totals.faded_count
  squares.floor_div(fade * (200 - fade))
}

// More would rule formulas out a little sooner, but each takes time and memory for every team.
const max_checkpoints = 16
const min_matches_per_team = 8

// From each checkpoint, the formula's error is no less than `after`, less its `head_start`.
pub spec fn Floors.hold_for(self, formula: Formula, course: Course) -> Bool {
  every checkpoint in @checkpoints {
    at = course.point(checkpoint.stage)
    @credit_after(checkpoint, formula) - @head_start_at(checkpoint, formula, at)
      <= rules.end_of(course.seasons).error(formula) - at.error(formula)
  }
}

pub simd fn Floors.of(course: Course, guides: Guides, family: Formula) -> Floors {
  proved require course.is_complete()
  claim if succeeds {
    every formula: Formula {
      if rules.have_the_same_stakes(formula, family) and guides.are_near(formula) {
        result.hold_for(formula, course)
      }
    }
  }

  claim if succeeds {
    result.begin_at_the_start() and result.have_no_more_teams_than(course)
  }

  simd512.enable()
  terms = guides.terms(family)
  tables = Charges.of(terms, course.outcomes)
  basis = Basis { guides, terms, scale: tables.scale }
  var replay = GuideReplay.new(course.team_count, tables, basis)
  spec first = replay
  var hints = List.filled(course.match_count(), u8(0))
  spacing = max(course.match_count() / max_checkpoints, min_matches_per_team * course.team_count)

  // At the start every distance is zero, so no ratings are needed.
  var checkpoints: List<Checkpoint> = [Checkpoint { stage: 0, totals: Totals {}, ratings: [] }]
  var played: Size = 0, due = spacing
  prove every formula: Formula {
    spread(replay.ratings, basis.lane(formula), formula, course.point(0), course.team_count) == 0
      or not basis.covers(formula)
  } by {
    if basis.covers(formula) {
      nothing_is_spread_at_first(
        replay.ratings,
        basis.lane(formula),
        formula,
        course.seasons,
        course.team_count,
      )
    }
  }

  for index, stage in course.stages {
    invariant replay.is_sound()
      and replay.basis == basis
      and replay.charges == first.charges
      and replay.ratings.size == course.team_count
    invariant every checkpoint in checkpoints {
      checkpoint.team_count() <= course.team_count
        and basis.keeps_up(checkpoint.standing(course), replay.standing(course.point(index)))
    }

    if played >= due {
      checkpoints.push(Checkpoint { stage: index, totals: replay.totals, ratings: replay.ratings })
      due = played + spacing
    }

    prove course.has_sound_stage(index)
    start = replace(edit played, played + stage.matches.size)
    replay.play(stage, edit hints[start..played])
  }

  floors = Floors { basis, totals: replay.totals, checkpoints, hints }
  prove every formula: Formula {
    if basis.covers(formula) { floors.hold_for(formula, course) }
  } by {
    // The sum of squared distances can't end below zero, so the error is at least the credit.
    prove basis.terms.weight * spread(
      replay.ratings,
      basis.lane(formula),
      formula,
      rules.end_of(course.seasons),
      course.team_count,
    ) >= 0
  }

  floors
}
