import ./accuracy { SeasonTally, Tally }

type Hundredths = Int where 0 <= it <= 10_000

test "every value is drawn inside its panel, among a few gridlines" (hundredths: List<Hundredths>) {
  values = hundredths.map(n => F64(n) / 100.0)
  axis = Axis.covering(values, 1.0)
  expect 1 <= axis.high - axis.low <= 6 and axis.low >= 0 and F64(axis.high) * axis.step <= 100.0

  line = Line { label: "", values: [] }
  panel = Panel { title: "", top: 0, ratings: line, baseline: line, places: 0, unit: "" }
  expect values.all(value => 0 <= panel.y(axis, value) <= plot_height)
}

test "a season of draws leaves a gap in the lines of winners" {
  won = Tally { matches: 4, decided: 4, favorite_wins: 3, home_wins: 2 }
  seasons = [("2018", won), ("2019", Tally { matches: 1 }), ("2020", won)].map(
    ((name, tally)) => SeasonTally { name, tally }
  )
  svg = draw(Accuracy { seasons, overall: Tally {} })
  expect svg.count("<circle") == 2 * 2 + 2 * 3
  expect svg.count("stroke-width") == 2 * 2

  // The axis runs from 50% to 75%, so the favorites are at its top and the home sides at its foot.
  expect svg.contains("cy='120' r='4' fill='{ratings_color}'")
  expect svg.contains("cy='310' r='4' fill='{baseline_color}'")
}
