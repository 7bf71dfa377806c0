import sim
import ./helpers { header }

test "reads results and fixtures" {
  date = time.Date { year: 2020, month: 2, day: 29 }
  expect parse(header + "2020-02-29, Ayr ,\"Bath, City\",3,0,\n2020-02-29,Bath,Ayr, ,,TRUE\n") == [
    Listing {
      date,
      home: "Ayr",
      away: "Bath, City",
      is_neutral: false,
      score: Score { home: 3, away: 0 },
    },
    Listing { date, home: "Bath", away: "Ayr", is_neutral: true, score: none },
  ]
}

test "columns are found by name, and others are ignored" {
  expect parse("Away,Crowd,Home,Date,Away_Score,Home_Score\r\nBath,900,Ayr,2020-01-01,1,2\r\n")
    == parse(header + "2020-01-01,Ayr,Bath,2,1,no\n")
}

test "ignored columns may share a name" {
  expect parse("date,home,xG,home_score,away_score,xG,away\n2020-01-01,Ayr,1.7,2,1,0.4,Bath\n")
    == parse(header + "2020-01-01,Ayr,Bath,2,1,\n")
}

// Puts more columns among the six that are read, often with headings that are alike.
fn with_other_columns(rows: [Str], fillers: [Text]) -> Text {
  var cells = rows.map(row => row.split(',').map(cell => "{cell}"))
  for filler in fillers {
    at = Sim.below(cells[0].size + 1)
    heading: Text = sim.one_of(["xG", "XG ", "", " ", "home.xG", "1", "Half, time", "#{filler}"])
    for i, edit row in cells {
      row.insert(at, if i == 0 { heading } else { filler })
    }
  }

  var writer = csv.Writer.for_programs(',', line_ending: sim.one_of([:lf, :crlf]))
  for row in cells { writer.write_row(row) }
  "{sim.one_of(["", "\u{feff}", "\n\n"])}{writer.take_text()}"
}

test "other columns change nothing, whatever their names and contents" (fillers: List<Text>) {
  rows = [header.trim(), "2020-01-01,Ayr,Bath,2,1,yes", "2020-01-08,Bath,Ayr,,,"]
  expect parse(with_other_columns(rows, fillers.map(on_one_line))) == parse(rows.join("\n"))
}

fn on_one_line(text: Text) -> Text { text.replace("\n", " ").replace("\r", " ") }

test "a line break is refused even in an ignored column" (fillers: List<Text>, more: Text) {
  broken = "{more}{each("\n", "\r")}"
  text = with_other_columns([header.trim(), "2020-01-01,Ayr,Bath,2,1,"], fillers + [broken])
  expect parse(text) fails BadRow { problem: :line_break, .. }
}

test "a long cell is read" {
  expect parse("{header}2020-01-01,Ayr,Bath,2,1,{" ".repeat(2 << 20)}").size == 1
}

test "other columns don't hide a bad row's line" (count: u8) {
  fillers = List<Text>.filled(count % 8, "x")
  text = with_other_columns([header.trim(), "2020-01-01,Ayr,Ayr,2,1,"], fillers)
  _ = parse(text) catch BadRow(bad) {
    expect bad == BadRow { line: text.count("\n"), problem: :plays_itself }
    return
  }

  panic("the row was accepted")
}

test "a column that's read can't be given twice" (fillers: List<Text>) {
  again = each("date", "Home", " away", "home_score", "AWAY_SCORE", "neutral")
  rows = ["{header.trim()},{again}", "2020-01-01,Ayr,Bath,2,1,,1"]
  text = with_other_columns(rows.map(row => row[..]), fillers.map(on_one_line))
  expect parse(text) fails csv.ParseError { kind: :duplicate_column, .. }
}

test "a row that makes no sense is refused, with its line" {
  (row, problem) = each(
    ("2020-01-01,\u{a0},Bath,1,0,", Problem.missing_team),
    ("2020-01-01,Ayr,AYR,1,0,", Problem.plays_itself),
    ("2020-01-01,Ayr,Bath,1,,", Problem.half_a_score),
    ("2020-01-01,Ayr,Bath,,1,", Problem.half_a_score),
    ("2020-01-01,Ayr,Bath,1,0,maybe", Problem.bad_neutral),
  )
  _ = parse("{header}2019-01-01,Ayr,Bath,0,0,\n{row}\n") catch BadRow(bad) {
    expect bad == BadRow { line: 3, problem }
    return
  }

  panic("the row was accepted")
}

test "a date or a score that's out of range is refused" {
  row = each(
    "2021-02-29,Ayr,Bath,1,0,",
    "2021-02-28,Ayr,Bath,-1,0,",
    "2021-02-28,Ayr,Bath,0,65536,",
  )
  expect parse(header + row) fails csv.RecordError { line: 2, .. }
}

test "without a column for scores, results aren't taken for fixtures" {
  expect parse("date,home,away,hg,ag\n2020-01-01,Ayr,Bath,1,0\n") fails csv.RecordError { .. }
}

type Column = Int where 0 <= it < 7
type Slip = ditto | opening_quote | line_feed | carriage_return | both_breaks

// How a line was typed. Each slip leaves a quoted cell open at a line break.
data Typing { is_quoted: Bool, follows_blank_line: Bool, slip: (Column, Slip)? }

fn Typing.line(self, plain: Str) -> Text {
  var cells = plain.split(',').map(cell => "{cell}")
  if @is_quoted and @slip is none { cells = cells.map(cell => "\"{cell}\"") }
  if @slip is some((column, slip)) {
    cells[column] = match slip {
      :ditto => "\""
      :opening_quote => "\"{cells[column]}"
      :line_feed => "\"{cells[column]}\n\""
      :carriage_return => "\"\r{cells[column]}\""
      :both_breaks => "\"\r\n{cells[column]}\""
    }
  }

  cells.join(",")
}

test "each line is read once, or the first that doesn't end its row is refused" (
  first: Typing,
  rest: List<Typing>,
) {
  var text = "", first_slip: Int? = none
  for number, typing in [first] + rest {
    if typing.follows_blank_line { text.add("\n") }
    if typing.slip is not none and first_slip is none { first_slip = text.count("\n") + 1 }
    row = "2020-01-01,{number},Ayr,1,0,,Park"
    text.add(typing.line(if number == 0 { "{header.trim()},ground" } else { row }))
    text.add(sim.one_of(["\n", "\r\n"]))
  }

  listings = parse(text) catch BadRow(bad) {
    expect bad.line == first_slip and bad.problem.message.contains("quotation marks")
    return
  }

  expect first_slip is none
  expect listings.map(listing => listing.home) == List.filled_by(rest.size, i => "{i + 1}")
}

test "the line that's given is the first that isn't UTF-8" (pieces: List<u8>) {
  // Among these are the two halves of é.
  alphabet: [List<u8>; 6] = [['a'], ['\n'], ['\r', '\n'], [0xc3, 0xa9], [0xc3], [0xa9]]
  file = pieces.flat_map(n => alphabet[n % alphabet.size])
  first_bad = file.split('\n').list().find_where(line => line.utf8() is none)
  text = text_of(file) catch BadRow(bad) {
    expect first_bad == bad.line - 1 and bad.problem == :not_utf8
    return
  }

  expect first_bad is none and text.bytes == file
}

fn empty_cells(count: Size) -> List<Text> {
  List.filled_by(count, _ => sim.one_of(["", " ", "   ", "\t", "\u{a0}", "\"\"", "\" \""]))
}

test "rows of empty cells are like blank lines, however wide" (widths: List<u8>) {
  var text: Text = header, plain: Text = header
  for number, width in widths {
    row = "2020-01-01,{number},Ayr,1,0,\n"
    text.add("{empty_cells(width % 10).join(",")}{sim.one_of(["\n", "\r\n"])}{row}")
    plain.add(row)
  }

  expect parse(text) == parse(plain)
  _ = parse("{text}2020-01-01,Ayr,Ayr,1,0,") catch BadRow(bad) {
    expect bad == BadRow { line: 2 + 2 * widths.size, problem: :plays_itself }
    return
  }

  panic("the row was accepted")
}

test "a row of empty cells but one is refused, however wide" (width: u8) {
  var cells = empty_cells(1 + width % 9)
  cells[Sim.below(cells.size)] =
    each("x", "0", "\",\"", "\"\"\"\"", " \"\"", "\"", "\"\n\"", "\u{feff}")
  _ = parse("{header}{cells.join(",")}\n") catch failure {
    line = match failure {
      BadRow(e) => e.line
      csv.ParseError(e) => e.line
      csv.RecordError(e) => e.line
    }

    expect line == 2
    return
  }

  panic("the row was skipped")
}

test "a row of empty cells above the header isn't skipped" {
  expect parse(",,,,,\n{header}") fails csv.RecordError { line: 2, .. }
}

test "a ditto mark is blamed even in a row that's too wide" {
  text = "{header}2020-01-01,Ayr,Bath,1,0,,,,\"\n2020-01-08,Ayr,Bath,1,0,,,,\"\n"
  expect parse(text) fails BadRow { line: 2, problem: :line_break }
}
