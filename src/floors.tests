import sim
import ./grid { Span }
import ./helpers { Game, history_of, history_of_games, made_up_league }
import ./history { History }
import ./replay as plain

// Checks each checkpoint that begins a season, and returns the first floor over the whole error.
fn expect_floors_hold(history: History, grid: Grid, formula: Formula) -> F64 {
  (seasons, team_count) = (history.seasons[..], history.teams.size)
  course = Course.of(seasons, team_count, formula) else fail Outgrown {}
  guides = Guides.of(grid)
  floors = Floors.of(course, guides, formula)
  error = plain.error_of(seasons, team_count, formula)
  for checkpoint in floors.checkpoints {
    if not course.stages[checkpoint.stage].begins_season { continue }
    earlier = seasons[..course.stages[..checkpoint.stage].count(stage => stage.begins_season)]
    points = plain.run(earlier, team_count, formula).ratings.points
    expect floors.after(checkpoint, formula)
        - floors.head_start(checkpoint, formula, team => i16(points[team] - 1500))
      <= error - plain.error_of(earlier, team_count, formula)
  }

  F64(floors.after(floors.checkpoints[0], formula)) / F64(error)
}

fn any_span(most: Int) -> Span {
  first = sim.one_of([0, Sim.below(most + 1)])
  Span {
    first: u16(first),
    last: u16(sim.one_of([first, first + Sim.below(most - first + 1)])),
    step: u16(1 + Sim.below(20)),
  }
}

fn grid_for(family: Formula, home_advantage: Span, fade: Span) -> Grid {
  (speed, bonus) = (u16(family.speed), u16(family.margin_bonus))
  Grid {
    speed: Span { first: speed, last: speed },
    home_advantage,
    margin_bonus: Span { first: bonus, last: bonus },
    fade,
  }
}

test "no formula beats its floor" (first: Game, games: List<Game>, seed: u8?, family: Formula) {
  history = if seed is some(n) { made_up_league(n, 3) } else { history_of_games([first] + games) }
  grid = grid_for(family, any_span(elo.max_advantage), any_span(100))
  formula = grid.formula(Sim.below(grid.size()))

  // Ratings that are too large get no floor, so there's nothing to check.
  _ = expect_floors_hold(history, grid, formula) catch Outgrown(_) {}
}

test "a usual formula's floor is close to its error" {
  formula = Formula { speed: each(4, 12), home_advantage: 60, margin_bonus: 50, fade: each(0, 20) }
  grid =
    grid_for(formula, Span { first: 0, last: 150, step: 10 }, Span { first: 0, last: 50, step: 5 })
  expect expect_floors_hold(made_up_league(1, 6), grid, formula) > 0.8
}

test "every formula is within reach of its guide, which only fades if it does" (family: Formula) {
  grid = grid_for(family, any_span(elo.max_advantage), any_span(100))
  guides = Guides.of(grid)
  for formula in grid.formulas() {
    lane = guides.lane(formula)
    expect (tenths * formula.home_advantage - Int(guides.advantages[lane])).abs() <= guides.reach
    expect (guides.fades[lane] == 0) == (formula.fade == 0)
  }
}

test "guides that outgrow 16 bits are refused" {
  history =
    history_of(List.filled(3, "2020-01-01,Ayr,Bath,65535,0,"[..]) + ["2021-01-01,Ayr,Bath,1,0,"])
  wildest = Formula { speed: 100, home_advantage: 0, margin_bonus: 200, fade: 0 }
  zero = Span { first: 0, last: 0 }
  expect expect_floors_hold(history, grid_for(wildest, zero, zero), wildest) fails Outgrown {}
}
