// Reads the desk's CSV file, which lists results and fixtures in any order.
import csv
import system
import time
import unicode
import ./headings
import ./team_names

pub data Score { home: u16, away: u16 }

// One row of the file. A fixture that's still to be played has no score.
pub data Listing { date: time.Date, home: Text, away: Text, is_neutral: Bool, score: Score? }

pub data BadRow { line: Int, problem: Problem }

pub table Problem | message: Str {
  not_utf8        | "there's a byte that isn't UTF-8, so save the file as UTF-8"
  line_break      | "a cell has a line break or isn't closed, so check the quotation marks"
  missing_team    | "a team's name is blank"
  not_a_name      | "a team's name has no letter or digit"
  plays_itself    | "a team can't play itself"
  half_a_score    | "give both scores for a result, or neither for a fixture"
  bad_neutral     | "neutral should be yes, no, true, false, 1, 0 or blank"
}

data Row {
  date: time.Date,
  home: Text,
  away: Text,
  home_score: u16?,
  away_score: u16?,
  neutral: Text?,
}

Row is csv.Csv

const row_options = csv.RecordOptions { allow_missing: ["neutral"], trim_cells: true }

pub fn text_of(file: [u8]) -> Str {
  file.utf8() else {
    at = file.find_invalid_utf8() else panic("it isn't UTF-8")
    fail BadRow { line: 1 + file[..at].count(byte => byte == '\n'), problem: :not_utf8 }
  }
}

const byte_order_mark = '\u{feff}'

// A row is one line. CSV lets a quoted cell run on, but then two ditto marks would join their rows.
pub fn parse(text: Str) -> List<Listing> {
  var reader = csv.named_line_reader_with(csv.Options { max_row_bytes: system.no_limit })
  var listings = List<Listing>()

  // A script can double the mark. Any that's left would spoil a quoted first heading.
  (_, unmarked) = unicode.split_prefix_where(text, c => c == byte_order_mark)
  for index, written in unmarked.lines() {
    line = index + 1
    step = if reader.names.is_empty() {
      reader.add_line(headings.as_column_names(written, csv.column_names<Row>()))
    } else {
      reader.add_line(written)
    }

    if reader.is_mid_row() or has_quoted_return(written, step) {
      fail BadRow { line, problem: :line_break }
    }

    match step {
      :need_input => {}
      :row if are_empty(reader.row) => {}
      :invalid(:wrong_cell_count) if has_only_empty_cells(written) => {}
      :invalid(kind) => fail csv.ParseError { line, kind }
      :row => {
        row = reader.decode<Row>(row_options)
        listings.push(row.to_listing() catch problem { fail BadRow { line, problem } })
      }
    }
  }

  listings
}

// Lines are split at line feeds, so one can still hold a carriage return. The reader reports one
// that's outside quotation marks as :bare_cr, but quietly keeps one that's inside them. So if it
// didn't report that, the return was quoted, or else the line has a misplaced quotation mark too.
fn has_quoted_return(line: Str, step: csv.LineResult) -> Bool {
  line.has('\r') and step is not :invalid(:bare_cr)
}

// A spreadsheet saves a row that has nothing in it as commas.
fn are_empty(cells: [Text]) -> Bool { cells.all(cell => unicode.trim(cell).is_empty()) }

fn has_only_empty_cells(line: Str) -> Bool {
  var reader = csv.reader_with_blank_lines(line, ',')
  _ = reader.next() catch csv.ParseError(_) { return false }
  are_empty(reader.row)
}

fn Row.to_listing(self) -> Listing {
  (home, away) = read_teams(@home, @away)
  score: Score? = match (@home_score, @away_score) {
    (some(home_score), some(away_score)) => Score { home: home_score, away: away_score }
    (none, none) => none
    else => fail Problem.half_a_score
  }

  Listing { date: @date, home, away, is_neutral: read_neutral(@neutral), score }
}

// Returns the two names without the spaces around them.
pub inline fn read_teams(home_cell: Str, away_cell: Str) -> (Text, Text) {
  (home, away) = (unicode.trim(home_cell), unicode.trim(away_cell))
  check_name(home)
  check_name(away)
  if team_names.key(home) == team_names.key(away) { fail Problem.plays_itself }
  (home, away)
}

fn check_name(name: Str) {
  if team_names.has_letter_or_digit(name) { return }
  fail if team_names.is_blank(name) { Problem.missing_team } else { Problem.not_a_name }
}

// A blank cell means no.
pub fn read_neutral(cell: Text?) -> Bool { read_flag(cell else "no") else fail Problem.bad_neutral }

pub fn read_flag(text: [u8]) -> Bool? {
  if text == "0" or text.equals_no_case_ascii("no") or text.equals_no_case_ascii("false") {
    false
  } else if text == "1" or text.equals_no_case_ascii("yes") or text.equals_no_case_ascii("true") {
    true
  } else {
    none
  }
}
