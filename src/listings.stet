// Reads the desk's CSV file, which lists results and fixtures in any order.
import csv
import time
import unicode
import ./team_names

pub data Score { home: u16, away: u16 }

// One row of the file. A fixture that's still to be played has no score.
pub data Listing { date: time.Date, home: Text, away: Text, is_neutral: Bool, score: Score? }

pub data BadRow { line: Int, problem: Problem }

pub table Problem | message: Str {
  missing_team    | "a team's name is blank"
  plays_itself    | "a team can't play itself"
  half_a_score    | "give both scores for a result, or neither for a fixture"
  bad_neutral     | "neutral should be yes, no, true, false, 1, 0 or blank"
}

data Row {
  date: time.Date,
  home: Text,
  away: Text,
  home_score: u16?,
  away_score: u16?,
  neutral: Text?,
}

Row is csv.Csv

const row_options = csv.RecordOptions { allow_missing: ["neutral"], trim_cells: true }

pub fn parse(text: Str) -> List<Listing> {
  relabeled = number_ignored_columns(text)
  var reader = csv.named_reader(if relabeled is some(changed) { changed[..] } else { text }, ',')
  reader.rename_columns(column_name)
  var listings = List<Listing>()
  while reader.next() {
    row = reader.decode<Row>(row_options)
    listing = row.to_listing() catch problem { fail BadRow { line: reader.line, problem } }
    listings.push(listing)
  }

  listings
}

pub fn column_name(heading: Str) -> Text { heading.trim().lower_ascii() }

// The CSV reader refuses two columns of one name, even if neither is read. So this puts a number
// before each ignored column's heading. It returns none if the names differ already.
fn number_ignored_columns(text: Str) -> Text? {
  var header = csv.reader(text, ',')
  if not header.next() { return none }
  names = header.row.map(column_name)
  if Set.of(names).size == names.size { return none }

  wanted = csv.column_names<Row>()
  var changes = List<csv.Change>()
  for at, heading in header.row {
    if not wanted.has(names[at]) { changes.push(:set(header.row_number, at, "{at} {heading}")) }
  }

  csv.with_changes(text, csv.Writer.for_programs(','), changes) catch csv.MissingRow(_) {
    panic("the header was just read")
  }
}

fn Row.to_listing(self) -> Listing {
  home = unicode.trim(@home)
  away = unicode.trim(@away)
  if team_names.is_blank(home) or team_names.is_blank(away) { fail Problem.missing_team }
  if team_names.key(home) == team_names.key(away) { fail Problem.plays_itself }

  score: Score? = match (@home_score, @away_score) {
    (some(home_score), some(away_score)) => Score { home: home_score, away: away_score }
    (none, none) => none
    else => fail Problem.half_a_score
  }

  is_neutral = read_flag(@neutral else "no") else fail Problem.bad_neutral
  Listing { date: @date, home, away, is_neutral, score }
}

pub fn read_flag(text: [u8]) -> Bool? {
  if text == "0" or text.equals_no_case_ascii("no") or text.equals_no_case_ascii("false") {
    false
  } else if text == "1" or text.equals_no_case_ascii("yes") or text.equals_no_case_ascii("true") {
    true
  } else {
    none
  }
}
