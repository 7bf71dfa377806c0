// Returns the number of usable windows.
fn expect_exact(formula: Formula, outcome: Outcome) -> Size {
  gains = Gains.of(formula, [outcome])
  for number in 0..window_count {
    window = gains.windows.get(gains.places[0].1[number]) else continue
    for first in 0..window_size by width {
      var leads: Row = [0; width]
      for k in 0..width { leads[k] = i16(first + k) }
      surprises = window.rough_surprises(leads)
      for k, gain in window.stake.gains(surprises) {
        expected = elo.expected_share(window_start(number) + first + k)
        expect gain == formula.home_gain(expected, outcome)
        expect (Int(surprises[k]) - scale * (outcome.home_share() - expected)).abs() <= tolerance
      }
    }
  }

  gains.windows.size
}

test "a usable window has every lead's exact gain, and nearly its surprise" (
  formula: Formula,
  outcome: Outcome,
) {
  _ = expect_exact(formula, outcome)
}

test "every window is usable at the usual stakes" {
  formula = Formula { speed: each(1, 10, 20), home_advantage: 0, margin_bonus: 25, fade: 0 }
  expect expect_exact(formula, Outcome.of(each(0, 2, 3), 2)) == window_count
}

test "a lead is near the middle of its window" {
  for lead in -800..800 {
    expect (window_start(window_around(lead)) + window_size / 2 - lead).abs() <= window_step / 2
  }
}
