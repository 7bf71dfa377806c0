part of lanes

spec fn Settings.are_right(self) -> Bool {
  @formulas.size <= width and every k, formula in @formulas {
    @advantage[k] == formula.home_advantage
      and @fade[k] == formula.fade
      and every n in 0..elo.max_doublings + 1 {
        @stakes[n][k] == formula.speed * (100 + formula.margin_bonus * n)
      }
  }
}

spec fn Settings.can_replay(self, seasons: [Season]) -> Bool {
  @are_right() and rules.nobody_plays_more_than(max_played, seasons)
}

spec fn Settings.has_ratings(self, ratings: [Row], at: Point) -> Bool {
  @formulas.size <= width and every team, row in ratings {
    every k, formula in @formulas { row[k] == at.rating(formula, team) - starting_rating }
  }
}

spec fn Settings.has_errors(self, errors: [u64; width], at: Point) -> Bool {
  @formulas.size <= width and every k, formula in @formulas { errors[k] == at.error(formula) }
}

spec fn Settings.has_gains(self, gains: Row, at: Point) -> Bool {
  @formulas.size <= width and every k, formula in @formulas { gains[k] == at.gain(formula) }
}
