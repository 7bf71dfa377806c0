test "a winner at an end of its range gets a warning, if the range could be wider" {
  tried = Span { first: 10, last: 45, step: 10 }
  expect range_note(each(20, 30), tried, 0, 100) == "(tried 10:45:10)"
  expect range_note(each(10, 40), tried, 0, 100) == "(at an end of 10:45:10, so try wider)"
  expect range_note(each(10, 40), tried, 10, 40) == "(tried 10:45:10)"
}
