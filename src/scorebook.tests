import ./helpers { header }
import ./ledger

const results = """
  2020-01-01,King's Lynn,Ayr,2,0,
  2020-01-01,KING'S LYNN,Ayr,3,1,
  2020-01-08,ayr,King's Lynn,0,7,yes
  2020-01-15,Ayr,Bath,1,1,
  2020-01-22,King's Lynn,Cork,,,
  """

fn scorebook_of(name: Str) -> (History, Scorebook) {
  rows = listings.parse(header + results)
  history = ledger.history_of(rows, 7)
  (history, Scorebook.of(name, rows, history))
}

test "a name is matched as those in the results are" {
  name = each("King's Lynn", "KING’S  LYNN", " king's\u{a0}lynn\t", "\u{200e} King's Lynn")
  expect scorebook_of(name).1.team == 0
}

test "a team that has only a fixture is known, and has no scores" {
  expect scorebook_of("Cork").1 == Scorebook { team: 3, scores: Map() }
}

test "a name that's in no result or fixture is unknown" {
  expect scorebook_of(each("", " ", "King's", "Áyr", "Ayr Town")) fails UnknownTeam { .. }
}

test "results that a history can't tell apart each keep their own score" {
  (history, book) = scorebook_of("King's Lynn")
  var unread = book
  scores = history.seasons[0].matches[..3].map(played => {
    Score { home, away } = unread.take_score(history.date_of(2019, played.day), played)
    (home, away)
  })

  expect scores.sorted() == [(0, 7), (2, 0), (3, 1)]
  expect unread.scores.all((_, left) => left.is_empty())
}
