test "a winner at an end of its range gets a warning, if the range could be wider" {
  tried = Span { first: 10, last: 45, step: 10 }
  expect range_note(each(20, 30), tried, 0, 100) == "(tried 10:45:10)"
  expect range_note(each(10, 40), tried, 0, 100) == "(at an end of 10:45:10, so try wider)"
  expect range_note(each(10, 40), tried, 10, 40) == "(tried 10:45:10)"
}

test "a season's bar shows how often the favorite won, unless every match was drawn" {
  expect accuracy_row("2020", Tally { matches: 4, decided: 3, favorite_wins: 2, home_wins: 1 })[4..]
    == ["33.3%", "66.7%", "█████████████████·········"]
  expect accuracy_row("2020", Tally { matches: 4 })[4..] == ["-", "-"]
}
