part of grid

spec fn Span.place_of(self, value: Int) -> Int { (value - @first) / @step }

spec fn Span.is_part_of(self, whole: Span) -> Bool {
  @first >= whole.first and @last <= whole.last and every value: Int {
    if @has(value) { whole.has(value) }
  }
}

spec fn is_in(spans: [Span], value: Int) -> Bool {
  any span in spans { span.has(value) }
}

spec fn is_in_any(grids: [Grid], formula: Formula) -> Bool {
  any grid in grids { grid.has(formula) }
}

pub spec fn Grid.index_of(self, formula: Formula) -> Int {
  opaque

  by_advantage = @speed.place_of(formula.speed) * @home_advantage.size()
    + @home_advantage.place_of(formula.home_advantage)
  by_bonus = by_advantage * @margin_bonus.size() + @margin_bonus.place_of(formula.margin_bonus)
  by_bonus * @fade.size() + @fade.place_of(formula.fade)
}

proof fn span_has(span: Span, place: Int) {
  require 0 <= place < span.size()
  claim span.has(span.first + place * span.step)
}

proof fn value_has_a_place(span: Span, value: Int) {
  require span.has(value)
  claim 0 <= span.place_of(value) < span.size()
  claim value == span.first + span.place_of(value) * span.step
  claim value <= span.first + (span.size() - 1) * span.step
}

proof fn digit_is_read_back(digit: Int, unit: Int, rest: Int) {
  require digit >= 0, 0 <= rest < unit
  claim (digit * unit + rest) / unit == digit and (digit * unit + rest) % unit == rest
}

proof fn digit_leaves_room(digit: Int, count: Int, unit: Int, rest: Int) {
  require 0 <= digit < count, 0 <= rest < unit
  claim 0 <= digit * unit + rest < count * unit
}

proof fn product_is_bounded(a: Int, most_a: Int, b: Int, most_b: Int) {
  require 0 <= a <= most_a, 0 <= b <= most_b
  claim a * b <= most_a * most_b
}

pub proof fn every_formula_has_an_index(grid: Grid, formula: Formula) {
  require grid.has(formula)
  claim 0 <= grid.index_of(formula) < grid.size()
    and grid.formula(grid.index_of(formula)) == formula

  value_has_a_place(grid.speed, formula.speed)
  value_has_a_place(grid.home_advantage, formula.home_advantage)
  spec (s, a) =
    (grid.speed.place_of(formula.speed), grid.home_advantage.place_of(formula.home_advantage))
  spec (b, f) = (grid.margin_bonus.place_of(formula.margin_bonus), grid.fade.place_of(formula.fade))
  spec per_bonus = grid.fade.size()
  spec per_advantage = per_bonus * grid.margin_bonus.size()
  spec per_speed = per_advantage * grid.home_advantage.size()
  spec in_advantage = b * per_bonus + f
  spec in_speed = a * per_advantage + in_advantage
  spec index = grid.index_of(formula)
  digit_leaves_room(b, grid.margin_bonus.size(), per_bonus, f)
  digit_leaves_room(s, grid.speed.size(), per_speed, in_speed)
  prove grid.margin_bonus.size() <= 201 and grid.fade.size() <= 101
  product_is_bounded(per_advantage, 101 * 201, grid.home_advantage.size(), 401)
  digit_is_read_back(s, per_speed, in_speed)
  digit_is_read_back(b, per_bonus, f)
  prove index / per_speed == s and index % per_speed / per_advantage == a
  prove index % per_advantage == in_advantage and index % per_bonus == f
  prove grid.formula(index).home_advantage == formula.home_advantage
}
