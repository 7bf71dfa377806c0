import sim
import ./grid { Span }
import ./helpers { Game, history_of, history_of_games, made_up_league, wildest }
import ./history { History }
import ./replay as plain

// Checks each checkpoint that begins a season, and returns the first floor over the whole error.
fn expect_floors_hold(history: History, grid: Grid, formula: Formula) -> F64 {
  (seasons, team_count) = (history.seasons[..], history.teams.size)
  course = Course.of(seasons, team_count, formula) else fail Outgrown {}
  guides = Guides.of(grid)
  floors = Floors.of(course, guides, formula)
  error = plain.error_of(seasons, team_count, formula)
  for checkpoint in floors.checkpoints {
    if not course.stages[checkpoint.stage].begins_season { continue }
    earlier = seasons[..course.stages[..checkpoint.stage].count(stage => stage.begins_season)]
    points = plain.run(earlier, team_count, formula).ratings.points
    expect floors.after(checkpoint, formula)
        - floors.head_start(checkpoint, formula, team => i16(points[team] - 1500))
      <= error - plain.error_of(earlier, team_count, formula)
  }

  F64(floors.after(floors.checkpoints[0], formula)) / F64(error)
}

fn any_span(most: Int) -> Span {
  first = sim.one_of([0, Sim.below(most + 1)])
  Span {
    first: u16(first),
    last: u16(sim.one_of([first, first + Sim.below(most - first + 1)])),
    step: u16(1 + Sim.below(20)),
  }
}

fn grid_for(family: Formula, home_advantage: Span, fade: Span) -> Grid {
  (speed, bonus) = (u16(family.speed), u16(family.margin_bonus))
  Grid {
    speed: Span { first: speed, last: speed },
    home_advantage,
    margin_bonus: Span { first: bonus, last: bonus },
    fade,
  }
}

test "no formula beats its floor" (first: Game, games: List<Game>, seed: u8?, family: Formula) {
  history = if seed is some(n) { made_up_league(n, 3) } else { history_of_games([first] + games) }
  grid = grid_for(family, any_span(elo.max_advantage), any_span(100))
  formula = grid.formula(Sim.below(grid.size()))

  // Ratings that are too large get no floor, so there's nothing to check.
  _ = expect_floors_hold(history, grid, formula) catch Outgrown(_) {}
}

test "a usual formula's floor is close to its error" {
  formula = Formula { speed: each(4, 12), home_advantage: 60, margin_bonus: 50, fade: each(0, 20) }
  grid =
    grid_for(formula, Span { first: 0, last: 150, step: 10 }, Span { first: 0, last: 50, step: 5 })
  expect expect_floors_hold(made_up_league(1, 6), grid, formula) > 0.8
}

test "every formula is within reach of its guide, which only fades if it does" (family: Formula) {
  grid = grid_for(family, any_span(elo.max_advantage), any_span(100))
  guides = Guides.of(grid)
  for formula in grid.formulas() {
    expect guides.cover(formula)
    lane = guides.lane(formula)
    expect (tenths * formula.home_advantage - Int(guides.advantages[lane])).abs() <= guides.reach
    expect (guides.fades[lane] == 0) == (formula.fade == 0)
  }
}

test "guides that outgrow 16 bits are refused" {
  history =
    history_of(List.filled(3, "2020-01-01,Ayr,Bath,65535,0,"[..]) + ["2021-01-01,Ayr,Bath,1,0,"])
  zero = Span { first: 0, last: 0 }
  expect expect_floors_hold(history, grid_for(wildest, zero, zero), wildest) fails Outgrown {}
}

// A whole floor is too far below its error to show that an allowance is missing. So the tests below
// take one step of the argument at a time, from the ratings that are worst for it.

type GuideOffset = Int where -bias <= it < bias

// The guides' replay for two teams, which begin this many tenths from the starting rating.
fn replay_from(
  offsets: [Int],
  guides: Guides,
  family: Formula,
  outcome: elo.Outcome,
) -> GuideReplay {
  terms = guides.terms(family)
  tables = Charges.of(terms, [outcome])
  var replay = GuideReplay.new(2, tables, Basis { guides, terms, scale: tables.scale })
  replay.ratings = offsets.map(offset => [i16(bias + offset); width])
  replay
}

fn floors_between(before: GuideReplay, after: GuideReplay) -> Floors {
  Floors {
    basis: after.basis,
    totals: after.totals,
    checkpoints: [before, after].map(replay => Checkpoint {
      stage: 0,
      totals: replay.totals,
      ratings: replay.ratings,
    }),
    hints: [],
  }
}

// Only proofs ask where in a history a step is.
fn anywhere() -> ProofOnly<Point> { proof_only(rules.end_of([])) }

// The least error that the argument allows in a step that takes a formula's ratings from `before`
// to `after`.
fn Floors.least_for_step(self, formula: Formula, before: [Int], after: [Int]) -> Int {
  @after(@checkpoints[0], formula)
    - @head_start(@checkpoints[0], formula, team => i16(before[team]))
    + @head_start(@checkpoints[1], formula, team => i16(after[team]))
}

fn expect_fade_allowed_for(grid: Grid, formula: Formula, guide_offset: GuideOffset) {
  guides = Guides.of(grid)
  before = replay_from([guide_offset, guide_offset], guides, formula, elo.Outcome.of(1, 0))
  var after = copy before
  after.begin_season([], anywhere())
  floors = floors_between(before, after)
  for offset in -2000..=2000 {
    faded = formula.faded(1500 + offset) - 1500
    expect floors.least_for_step(formula, [offset, offset], [faded, faded]) <= 0
  }
}

test "a fade takes no formula further from its guide than is allowed for" (
  family: Formula,
  guide_offset: GuideOffset,
) {
  grid = grid_for(family, any_span(elo.max_advantage), any_span(100))
  expect_fade_allowed_for(grid, grid.formula(Sim.below(grid.size())), guide_offset)
}

test "a fade is allowed for if it's unlike its guide's, or only rounds differently" {
  formula = Formula { speed: 20, home_advantage: 0, margin_bonus: 0, fade: each(2, 50) }
  fades = each(Span { first: 0, last: 100 }, Span { first: 2, last: 50, step: 48 })
  grid = grid_for(formula, Span { first: 0, last: 150, step: 10 }, fades)
  expect_fade_allowed_for(grid, formula, each(-9000, 10, 9000))
}

test "a newcomer begins level with its guide, whatever its number's last holder had" (
  family: Formula,
  guide_offset: GuideOffset,
) {
  grid = grid_for(family, any_span(elo.max_advantage), any_span(100))
  var replay =
    replay_from([guide_offset, guide_offset], Guides.of(grid), family, elo.Outcome.of(1, 0))
  replay.begin_season([1], anywhere())
  expect replay.ratings[1] == [bias; width]
}

// Two teams play the same match `count` times in a day.
fn expect_day_charged(grid: Grid, formula: Formula, played: Match, count: Size, guide_gap: Int) {
  guides = Guides.of(grid)
  before = replay_from([guide_gap / 2, -guide_gap / 2], guides, formula, played.outcome)
  var after = copy before, hints = List.filled(count, u8(0))
  if count == 1 {
    after.play_in_turn([played], edit hints, anywhere())
  } else {
    after.play_clash(List.filled(count, played), edit hints, anywhere())
  }

  floors = floors_between(before, after)
  advantage = if played.is_neutral { 0 } else { formula.home_advantage }
  for gap in -2200..=2200 {
    expected = elo.expected_share(gap + advantage)
    gain = count * formula.home_gain(expected, played.outcome)
    expect floors.least_for_step(formula, [gap, 0], [gap + gain, -gain])
      <= count * elo.squared_error(expected, played.outcome)
  }
}

type MatchCount = Int where 1 <= it <= 8

test "a match or a clash is charged no more than it costs, whatever the formula's ratings" (
  family: Formula,
  outcome: elo.Outcome,
  is_neutral: Bool,
  count: MatchCount,
  guide_gap: GuideOffset,
) {
  grid = grid_for(family, any_span(elo.max_advantage), any_span(100))
  formula = grid.formula(Sim.below(grid.size()))
  played = Match { home: 0, away: 1, is_neutral, outcome, day: 1 }
  expect_day_charged(grid, formula, played, count, guide_gap) catch Outgrown(_) {}
}

test "no match is overcharged at either end of a guide's range of advantages" {
  formula = Formula { speed: 40, home_advantage: each(0, 40), margin_bonus: 0, fade: 0 }
  grid = grid_for(formula, Span { first: 0, last: 400, step: 10 }, Span { first: 0, last: 50 })
  played = Match {
    home: 0,
    away: 1,
    is_neutral: each(false, true),
    outcome: elo.Outcome.of(0, 1),
    day: 1,
  }

  expect_day_charged(grid, formula, played, each(1, 2, 20), each(-700, 5000))
}
