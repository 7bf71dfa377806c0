const classic = Formula { speed: 20, home_advantage: 0, margin_bonus: 50, fade: 25 }

test "the curve has Elo's well-known values" {
  expect [0, 100, 200, 400, 800].map(lead => expected_share(lead)) == [5000, 6401, 7597, 9091, 9901]
  expect expected_share(decisive_lead - 1) == 9999 and expected_share(decisive_lead) == whole
  expect expected_share(Int.max_value()) == whole and expected_share(Int.min_value()) == 0
}

test "the two sides' shares make a whole, and a larger lead never expects less" {
  for lead in 0..2000 {
    expect expected_share(lead) + expected_share(-lead) == whole
    expect expected_share(lead) <= expected_share(lead + 1)
  }
}

test "margins count in doublings" {
  expect [1, 2, 3, 4, 7, 8, 65_535].map(margin => Outcome.of(0, u16(margin)).doublings())
    == [0, 1, 1, 2, 2, 3, 15]
  expect Outcome.of(9, 9).home_share() == 5000 and Outcome.of(9, 9).doublings() == 0
}

test "points move according to the surprise and the margin" {
  expect classic.home_gain(5000, Outcome.of(1, 0)) == 10
  expect classic.home_gain(5000, Outcome.of(4, 0)) == 20
  expect classic.home_gain(9091, Outcome.of(1, 0)) == 2
  expect classic.home_gain(9091, Outcome.of(1, 1)) == -8
  expect classic.home_gain(9091, Outcome.of(0, 1)) == -18
  expect classic.home_gain(9750, Outcome.of(1, 0)) == 1  // Exactly half a point.
}

test "swapping the sides swaps the gain" (formula: Formula, expected: Share, home: u16, away: u16) {
  expect formula.home_gain(expected, Outcome.of(home, away))
    == -formula.home_gain(whole - expected, Outcome.of(away, home))
}

test "fading treats strong and weak teams alike" {
  expect [1700, 1502, 1501, 1500, 1498, 1300].map(rating => classic.faded(rating))
    == [1650, 1501, 1501, 1500, 1499, 1350]
}
