import ./helpers { history_of }

const rows: [Str] = [
  "2020-01-01,King's Lynn,Ayr,2,0,",
  "2020-05-01,Ayr,Bath,1,1,",
  "2020-06-01,Cork,Ayr,,,",
]

fn fixtures_for(texts: [Str]) -> List<Fixture> {
  fixtures_of(texts.map(text => Request.parse(text)), history_of(rows))
}

fn reason_for(text: Str) -> Text {
  _ = fixtures_for(["2021-01-01,Ayr,Bath", text]) catch BadRequest(bad) {
    expect bad.text == text
    return bad.reason
  }

  panic("the request was accepted")
}

test "a request is read from three cells or four" {
  date = time.Date { year: 2020, month: 2, day: 29 }
  (ending, is_neutral): (Str, Bool?) = each(
    ("", none),
    (",", false),
    (", no", false),
    (",0", false),
    (",YES", true),
    (",true", true),
    (",\"1\"", true),
  )
  text = each(" 2020-02-29 ,\"Bath, City\", Ayr{ending}", "2020-02-29,\"Bath, City\",Ayr{ending}")
  expect Request.parse(text) == Request { text, date, home: "Bath, City", away: "Ayr", is_neutral }
}

test "a request has no other number of cells, even if they're empty" {
  line = each("", " ", "2020-01-01,Ayr", "2020-01-01,Ayr,Bath,,", "2020-01-01,Ayr,Bath,1,0,no")
  expect Request.read(line) fails WrongCellCount {}
}

test "a request is one line" {
  row = "2020-01-01,Ayr,Bath"
  line = each("{row}\n{row}", "{row}\n", "\n{row}", "{row}\r", "2020-01-01,\"A\nyr\",Bath")
  expect Request.read(line) fails Problem.line_break
}

test "a request's cells are read just as they would be in the results" {
  date = each("2020-01-01", "\t2020-01-01 ", "\u{feff}2020-01-01", "2020-1-1", "2021-02-29", "")
  home = each("Ayr", "\u{a0}Ayr ", "\"A, \"\"B\"\"\"", " \"Ayr\"", "A\"yr", "BATH", "\u{200e}", "")
  neutral = each("", " ", "Yes", "\" 0\"", "maybe")
  text = "{date},{home},Bath,{neutral}"
  in_results = listings.parse("date,home,away,neutral,home_score,away_score\n{text},,") catch _ {
    expect Request.parse(text) fails _
    return
  }

  request = Request.parse(text)
  expect in_results == [
    listings.Listing {
      date: request.date,
      home: request.home,
      away: request.away,
      is_neutral: request.is_neutral else panic("it has a fourth cell"),
      score: none,
    },
  ]
}

test "each request becomes a fixture, in the order given, under any spelling" {
  expect fixtures_for(["2021-01-01,cork,KING’S  LYNN,yes", "2020-05-02, Ayr ,\u{200e}Bath"]) == [
    Fixture {
      date: time.Date { year: 2021, month: 1, day: 1 },
      pairing: Pairing { home: 3, away: 0, is_neutral: true },
    },
    Fixture {
      date: time.Date { year: 2020, month: 5, day: 2 },
      pairing: Pairing { home: 1, away: 2, is_neutral: false },
    },
  ]
}

test "a request that makes no sense is refused, with the reason" {
  (text, reason) = each(
    ("2021-02-30,Ayr,Bath", "date: must be a date, such as 2026-01-02"),
    (",,", "date: must be a date, such as 2026-01-02"),
    ("2021-01-01,\"Ayr,Bath", "a quote isn't closed"),
    ("2021-01-01,Ayr,Bath,maybe", "neutral should be yes, no, true, false, 1, 0 or blank"),
    ("2021-01-01,Ayr,AYR", "a team can't play itself"),
    ("2021-01-01,Ayr,\u{a0}", "a team's name is blank"),
    ("2021-01-01,Ayr,”", "a team's name has no letter or digit"),
    ("2021-01-01,Áyr,Bath", "\"Áyr\" is in no result or fixture"),
    ("2021-01-01,Ayr,\"Bath, City\"", "\"Bath, City\" is in no result or fixture"),
  )
  expect reason_for(text) == reason
}

test "a request on or before the latest result is refused, whoever played then" {
  date = each("1999-01-01", "2020-01-01", "2020-04-30", "2020-05-01")
  expect reason_for("{date},{each("Ayr,Bath", "King's Lynn,Cork")}")
    == "the date must be after the latest result, on 2020-05-01"
}

test "a damaged request is a fixture or is refused, and never panics" (position: u8, typed: Text) {
  whole = "2021-01-01,\"King's Lynn\",Ayr,no"
  at = position % (whole.size + 1)
  text = whole[..at] + typed + each(whole[at..], "")
  fixtures = fixtures_for([text]) catch BadRequest(_) { return }
  expect fixtures is [only] and only.pairing.home != only.pairing.away
}

test "fixtures that disagree about the ground need a fourth cell to settle it" {
  other = each("Cork,Ayr", "Ayr,Cork")
  history = history_of(rows + ["2020-06-01,{other},,,yes"])
  text = "2020-06-01,{each("Cork,Ayr", "Ayr,Cork")}"
  expect fixtures_of([Request.parse(text)], history) fails BadRequest {
    reason: "only some of its fixtures are on neutral ground, so add ,yes or ,no",
    ..,
  }

  settled = fixtures_of([",yes", ",no", ","].map(cell => Request.parse(text + cell)), history)
  expect settled.map(fixture => fixture.pairing.is_neutral) == [true, false, false]
}
