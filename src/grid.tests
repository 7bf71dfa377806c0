test "a span is read in each of its forms" {
  expect Span.read("20") == Span { first: 20, last: 20 }
  expect Span.read("0:9") == Span { first: 0, last: 9 }
  expect Span.read("4:60:2") == Span { first: 4, last: 60, step: 2 }
  expect Span.read(each("", "x", "-1", "9:3", "1:9:0", "1:", "1:2:3:4", "65536")) is none
}

test "a grid has every combination once, in order" {
  grid = Grid {
    speed: Span { first: 1, last: 100, step: 99 },
    home_advantage: Span { first: 0, last: 400, step: 150 },
    margin_bonus: Span { first: 7, last: 10 },
    fade: Span { first: 0, last: 100, step: 25 },
  }

  var expected = List<Formula>()
  for speed in [1, 100] {
    for home_advantage in [0, 150, 300] {
      for margin_bonus in [7, 8, 9, 10] {
        for fade in [0, 25, 50, 75, 100] {
          expected.push(Formula { speed, home_advantage, margin_bonus, fade })
        }
      }
    }
  }

  expect List.filled_by(grid.size(), index => grid.formula(index)) == expected
}

test "each formula is in one family, whose members have the same stakes" {
  grid = Grid {
    speed: Span { first: 5, last: 9, step: 3 },
    home_advantage: Span { first: 3, last: 400, step: each(u16(17), 200) },
    margin_bonus: Span { first: 7, last: 8 },
    fade: Span { first: 0, last: 100 },
  }

  var members = grid.families().flat_map(family => family.formulas())
  members.sort_with(comes_before)
  expect members == grid.formulas()
  expect grid.families().all(family => family.speed.size() == 1 and family.margin_bonus.size() == 1)
}
