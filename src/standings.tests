import ./helpers { history_of }

fn names(entries: [Entry]) -> List<Text> { entries.map(entry => entry.team.name) }

fn league() -> History {
  history_of([
    "2018-01-01,Eton,Derry,1,0,",
    "2018-01-02,Eton,Fife,1,0,",
    "2019-01-01,Derry,Cork,1,0,",
    "2020-01-01,Cork,Bath,1,0,",
    "2020-01-02,Bath,Ayr,1,0,",
    "2020-01-03,Ayr,Gala,1,0,",
    "2020-02-01,Hove,Gala,,,",
  ])
}

// These are for Eton, Derry, Fife, Cork, Bath, Ayr, Gala and Hove.
const ratings = [1900, 1400, 1450, 1500, 1500, 1600, 1800, 1500]

test "each team is ranked, provisional or inactive" {
  standings = Standings.of(league(), ratings, 2)
  expect names(standings.ranked) == ["Ayr", "Bath", "Cork", "Derry"]
  expect names(standings.provisional) == ["Gala", "Hove", "Fife"]
  expect names(standings.inactive) == ["Eton"]
}

test "equal ratings share a rank" {
  standings = Standings.of(league(), ratings, 2)
  expect standings.ranked.map(entry => standings.rank(entry.rating)) == [1, 2, 2, 4]
}

test "nobody is ranked if nobody has played enough" {
  standings = Standings.of(league(), ratings, 3)
  expect standings.ranked.is_empty() and standings.provisional.size == 8
}
