import ./grid { Span }
import ./helpers { made_up_league }
import ./replay

test "a formula that's within the limit is kept, and one that's well over it isn't" {
  history = made_up_league(3, 5)
  speed = each(u16(3), 25)
  grid = Grid {
    speed: Span { first: speed, last: speed },
    home_advantage: Span { first: 0, last: 400, step: 25 },
    margin_bonus: Span { first: 30, last: 30 },
    fade: Span { first: 0, last: 98, step: 14 },
  }

  members = grid.formulas()
  errors = Map.of(
    members,
    formula => (formula, replay.error_of(history.seasons, history.teams.size, formula)),
  )
  course =
    Course.of(history.seasons, history.teams.size, members[0]) else panic("it's a usual league")
  for rank in [0, 10, 60, members.size - 1] {
    limit = errors.values().sorted()[rank]
    kept = sift(course, grid, limit).map(finalist => finalist.formula)
    for formula, error in errors {
      expect if kept.has(formula) { error < limit + limit / 100 } else { error > limit }
    }
  }
}
