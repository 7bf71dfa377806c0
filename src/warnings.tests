import random
import time
import ./helpers { history_of }
import ./ledger
import ./listings { Listing, Score }

test "a repeat is each result beyond the first, whoever is at home and whatever the score" {
  rows = [
    "2020-01-01,Bath,Ayr,1,0,",
    "2020-01-01,AYR,bath,5,5,yes",
    "2020-01-01,Bath,Ayr,1,0,",
    "2020-01-01,Ayr,Cork,1,0,",
    "2020-01-02,Ayr,Bath,1,0,",
    "2020-01-02,Ayr,Bath,,,",
    "2020-01-03,Ayr,Bath,,,",
    "2020-01-03,Ayr,Bath,,,",
  ]
  expect lines(history_of(rows)) == ["repeated results: 2, the latest on 2020-01-01 (Ayr and Bath)"]
}

test "a fixture doesn't bridge a gap, even from the first date to the last" {
  rows = ["9999-12-31,Ayr,Bath,1,0,", "0000-01-01,Ayr,Bath,1,0,", "0000-12-31,Ayr,Bath,1,0,"]
  expect lines(history_of([rows[0], rows[1], "0000-06-01,Ayr,Bath,,,", rows[2]], each(1..=12)))
    == ["gaps of over 300 days between results: 2, the latest from 0000-12-31 to 9999-12-31"]
}

test "a file with no results has no warnings" {
  expect lines(history_of([])).is_empty()
  expect lines(history_of(["2020-01-01,Ayr,Bath,,,", "2030-01-01,Ayr,Bath,,,"])).is_empty()
}

// There are few teams and dates, so that repeats are common. Some dates are a year apart, and
// some are 299, 300 or 301 days apart.
data Entry { step: Step, next_day: Bool, home: u8, away: u8, goals: u16? }
type Step = Int where 0 <= it < 4

fn Entry.listing(self, start: time.Date) -> Listing {
  days = [0, 300, 365, 666][@step] + Int(@next_day)
  Listing {
    date: start.plus_days(days) else start,
    home: "{@home % 4}",
    away: "{(@home % 4 + 1 + @away % 3) % 4}",
    is_neutral: false,
    score: @goals.map(goals => Score { home: goals, away: 1 }),
  }
}

// README.md's rules for repeats and gaps, applied to the rows themselves.
fn plain_lines(rows: [Listing]) -> List<Text> {
  results = rows.filter(row => row.score is not none)
  var found = List<Text>()

  meetings = results.map(row => (row.date, [row.home, row.away].sorted().join(" and ")))
  var repeats = List<(time.Date, Text)>()
  for at, meeting in meetings {
    if meetings[..at].has(meeting) { repeats.push(meeting) }
  }

  if repeats.map(repeat => repeat.0).max() is some(date) {
    pair = repeats.filter(repeat => repeat.0 == date).map(repeat => repeat.1).sorted()[0]
    found.push("repeated results: {repeats.size}, the latest on {date} ({pair})")
  }

  dates = results.map(row => row.date).sorted()
  var gaps = List<Text>()
  for at in 1..dates.size {
    if dates[at - 1].plus_days(300) is some(limit) and dates[at] > limit {
      gaps.push("from {dates[at - 1]} to {dates[at]}")
    }
  }

  if gaps.last() is some(gap) {
    found.push("gaps of over 300 days between results: {gaps.size}, the latest {gap}")
  }

  found
}

test "rows in any order get just the warnings that the rules give" (
  entries: List<Entry>,
  start: time.Date,
  first_month: time.Month,
  seed: Int,
) {
  var rows = entries.map(entry => entry.listing(start)), rng = random.new(seed)
  expected = plain_lines(rows)
  for _ in 0..3 {
    expect lines(ledger.history_of(rows, first_month)) == expected
    rng.shuffle(edit rows)
  }
}
