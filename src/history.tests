import ./helpers { history_of }

const rows: [Str; 5] = [
  "2020-07-01,AYR,Cork,0,0,",
  "2020-08-01,Derry,Ayr,,,",
  "2020-06-30,Bath,ayr,1,0,",
  "2019-12-31,ayr,Cork,2,0,yes",
  "2020-06-30,Cork,Bath,0,4,",
]

test "rows are put in order, and grouped by season and day" {
  history = history_of(rows)
  expect history.seasons.map(season => (season.year, season.day_ends))
    == [(2019, [1, 3]), (2020, [1])]
  expect history.fixtures.size == 1
  expect history.latest_result == time.Date { year: 2020, month: 7, day: 1 }
}

test "a team is the same in any case, and its fixtures don't count as played" {
  expect history_of(rows).teams == [
    Team { name: "Ayr", played: 3, last_season: 2020 },
    Team { name: "Cork", played: 3, last_season: 2020 },
    Team { name: "Derry", played: 0, last_season: none },
    Team { name: "Bath", played: 2, last_season: 2019 },
  ]
}

test "seasons can be calendar years" {
  history = history_of(rows, first_month: 1)
  expect history.seasons.map(season => season.matches.size) == [1, 3]
  expect history.season_name(1999) == "1999"
  expect history_of(rows).season_name(1999) == "1999-00"
}

test "a file with no rows has no history" {
  expect history_of([])
    == History { first_month: 7, teams: [], seasons: [], fixtures: [], latest_result: none }
}

test "a history can end on a date, and keeps that day's results" {
  june_30 = time.Date { year: 2020, month: 6, day: 30 }
  past = history_of(rows).until(june_30)
  expect past.seasons.map(season => (season.year, season.day_ends)) == [(2019, [1, 3])]
  expect past.latest_result == june_30 and past.fixtures.is_empty()
}

test "a history that ends in mid-season keeps every team, and counts only the results so far" {
  past = history_of(rows).until(time.Date { year: 2020, month: 6, day: 29 })
  expect past.latest_result == time.Date { year: 2019, month: 12, day: 31 }
  expect past.teams == [
    Team { name: "Ayr", played: 1, last_season: 2019 },
    Team { name: "Cork", played: 1, last_season: 2019 },
    Team { name: "Derry" },
    Team { name: "Bath" },
  ]
}

test "a history can end before its first result, or after its latest" {
  history = history_of(rows)
  expect history.until(time.Date { year: 2019, month: 12, day: 30 }).seasons.is_empty()
  expect history.until(time.Date { year: 9999, month: 12, day: 31 })
    == History { ..history, fixtures: [] }
}
