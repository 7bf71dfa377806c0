// The matches that --match asks odds for. They're kept out of the History, so they can't change it.
import csv
import time
import ./history { Fixture, History, Pairing }
import ./listings { Problem }
import ./odds { follows_every_result }
import ./roster { Roster, UnknownTeam }

pub data Request {
  text: Text,  // The option's value, for a message to say which match it's about.
  date: time.Date,
  home: Text,
  away: Text,
  is_neutral: Bool?,  // It's none if there's no fourth cell, and then the fixtures decide.
}

pub data BadRequest { text: Text, reason: Text }

// A --match has no header, so its cells fill these fields in order.
data Cells { date: time.Date, home: Text, away: Text, neutral: Text? }

Cells is csv.Csv

data WrongCellCount {}

pub fn Request.parse(text: Str) -> Request {
  Request.read(text) catch failure {
    reason: Text = match failure {
      WrongCellCount(_) =>
        "give a date, two teams and perhaps neutral, and quote a name that has a comma"
      Problem(problem) => problem.message
      csv.ParseError(e) => "{e.kind.message()}"
      csv.RecordError(e) => "date: {e.message}"  // The other cells take any text.
    }

    fail BadRequest { text, reason }
  }
}

// The cells are read as those in a row of the results are.
fn Request.read(text: Str) -> Request {
  if text.has('\n') or text.has('\r') { fail Problem.line_break }
  has_fourth_cell = match csv.rows(text, ',') {
    [[_, _, _]] => false
    [[_, _, _, _]] => true
    else => fail WrongCellCount {}
  }

  // This reader doesn't skip a byte order mark, which a row of the results can't begin with either.
  var reader = csv.reader_with_blank_lines(text, ',')
  if not reader.next() { panic("the line has cells") }
  cells = reader.decode<Cells>(csv.RecordOptions { trim_cells: true })
  (home, away) = listings.read_teams(cells.home, cells.away)
  is_neutral: Bool? = if has_fourth_cell { listings.read_neutral(cells.neutral) } else { none }
  Request { text, date: cells.date, home, away, is_neutral }
}

// Some fixture on its date, between its teams in either order, is on this kind of ground.
spec fn Request.is_listed(self, is_neutral: Bool, history: History, roster: Roster) -> Bool {
  (some(home), some(away)) = (roster.find(@home), roster.find(@away)) else return false
  any fixture in history.fixtures {
    fixture.date == @date
      and (fixture.pairing == Pairing { home, away, is_neutral }
        or fixture.pairing == Pairing { home: away, away: home, is_neutral })
  }
}

spec fn Request.can_have_odds(self, history: History, roster: Roster) -> Bool {
  roster.find(@home) is not none
    and roster.find(@away) is not none
    and (@is_neutral is not none
      or not (@is_listed(true, history, roster) and @is_listed(false, history, roster)))
    and if history.latest_result is some(latest) { @date > latest }
}

spec fn Request.asks_for(self, fixture: Fixture, history: History, roster: Roster) -> Bool {
  Pairing { home, away, is_neutral } = fixture.pairing
  fixture.date == @date
    and roster.find(@home) == home
    and roster.find(@away) == away
    and is_neutral == (@is_neutral else @is_listed(true, history, roster))
}

pub fn fixtures_of(requests: [Request], history: History) -> List<Fixture> {
  spec teams = Roster.of(history.teams)

  // They're only refused for an unknown name, too early a date or a ground that's in doubt, and
  // otherwise none is lost.
  claim succeeds == every request in requests { request.can_have_odds(history, teams) }
  claim if succeeds {
    result.size == requests.size
      and every i, fixture in result { requests[i].asks_for(fixture, history, teams) }
  }

  // Without a fourth cell, a match that's in the results file is just what's listed there. So it
  // has the same odds in both tables, by odds.both_tables_agree.
  claim if succeeds {
    every i, asked in result {
      every listed in history.fixtures {
        is_same_match = (asked.date, asked.pairing.home, asked.pairing.away)
          == (listed.date, listed.pairing.home, listed.pairing.away)
        if is_same_match and requests[i].is_neutral is none { asked == listed }
      }
    }
  }

  // No result from a fixture's own day or a later one has gone into the ratings.
  claim if succeeds {
    every fixture in result { follows_every_result(fixture, history) }
  }

  if requests.is_empty() { return [] }  // A plain run doesn't pay for a roster.
  roster = Roster.of(history.teams)
  var fixtures = List<Fixture>()
  for request in requests { fixtures.push(request.fixture(history, roster)) }
  fixtures
}

fn Request.fixture(self, history: History, roster: Roster) -> Fixture {
  claim succeeds == @can_have_odds(history, roster)
  claim if succeeds { @asks_for(result, history, roster) }

  (home, away) = (@team(@home, roster), @team(@away, roster))

  // A prediction never uses its own match or a later one, and the ratings hold every result.
  if history.latest_result is some(latest) and @date <= latest {
    fail BadRequest { text: @text, reason: "the date must be after the latest result, on {latest}" }
  }

  is_neutral = @is_neutral else @is_listed_as_neutral(home, away, history)
  Fixture { date: @date, pairing: Pairing { home, away, is_neutral } }
}

// Fails if the fixtures on its date between these teams disagree.
inline fn Request.is_listed_as_neutral(self, home: u32, away: u32, history: History) -> Bool {
  is_neutral = has_fixture(history, @date, Pairing { home, away, is_neutral: true })
  if is_neutral and has_fixture(history, @date, Pairing { home, away, is_neutral: false }) {
    fail BadRequest {
      text: @text,
      reason: "only some of its fixtures are on neutral ground, so add ,yes or ,no",
    }
  }

  is_neutral
}

// The fixture may have the sides in either order.
fn has_fixture(history: History, date: time.Date, pairing: Pairing) -> Bool {
  swapped = Pairing { ..pairing, home: pairing.away, away: pairing.home }
  history.fixtures.any(
    listed => listed.date == date and (listed.pairing == pairing or listed.pairing == swapped)
  )
}

fn Request.team(self, name: Str, roster: Roster) -> u32 {
  roster.find(name) else fail BadRequest { text: @text, reason: UnknownTeam { name }.message() }
}
