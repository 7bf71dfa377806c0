import ./grid { Span }
import ./helpers { history_of, made_up_league }
import ./history { History }
import ./replay

test "a formula that's within the limit is kept, and one that's well over it isn't" {
  history = made_up_league(3, 5)
  speed = each(u16(3), 25)
  grid = Grid {
    speed: Span { first: speed, last: speed },
    home_advantage: Span { first: 0, last: 400, step: 25 },
    margin_bonus: Span { first: 30, last: 30 },
    fade: Span { first: 0, last: 98, step: 14 },
  }

  members = grid.formulas()
  errors = Map.of(
    members,
    formula => (formula, replay.error_of(history.seasons, history.teams.size, formula)),
  )
  course =
    Course.of(history.seasons, history.teams.size, members[0]) else panic("it's a usual league")
  for rank in [0, 10, 60, members.size - 1] {
    limit = errors.values().sorted()[rank]
    kept = sift(course, grid, limit).map(finalist => finalist.formula)
    for formula, error in errors {
      expect if kept.has(formula) { error < limit + limit / 100 } else { error > limit }
    }
  }
}

// Ayr plays Bath 16 times with this score, and then wins 15 times in the next season.
fn rivalry(early_score: Str) -> History {
  rows = List.filled_by(31, i => {
    day = (1 + i % 16).zero_pad(2)
    if i < 16 { "2020-01-{day},Ayr,Bath,{early_score}," } else { "2021-01-{day},Ayr,Bath,1,0," }
  })

  history_of(rows.map(row => row[..]))
}

// A floor holds for any ratings at its checkpoint. Guides are seldom far enough from a formula for
// the head start to matter, so these ones were shown the opposite results until then.
test "a formula that's far ahead of its guide at a checkpoint is kept" {
  formula = Formula { speed: 30, home_advantage: 0, margin_bonus: 0, fade: 0 }
  zero = Span { first: 0, last: 0 }
  family = Grid {
    speed: Span { first: 30, last: 30 },
    home_advantage: zero,
    margin_bonus: zero,
    fade: zero,
  }

  (real, opposite) = (rivalry("1,0"), rivalry("0,1"))
  course = Course.of(real.seasons, 2, formula) else panic("it's a usual league")
  misleading = Course.of(opposite.seasons, 2, formula) else panic("it's a usual league")
  guides = Guides.of(family)
  floors = Floors.of(misleading, guides, formula)
  error = replay.error_of(real.seasons, 2, formula)
  expect floors.checkpoints.map(checkpoint => checkpoint.stage) == [0, 1]
  expect floors.after(floors.checkpoints[1], formula) > error

  tables = Gains.of(formula, course.outcomes)
  expect run_screen(course, floors, tables, [formula], error).size == 1
}
