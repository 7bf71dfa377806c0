// The matches that --match asks odds for. They're kept out of the History, so they can't change it.
import csv
import ./history { Fixture, History, Pairing }
import ./listings { Listing }
import ./roster { Roster }

// `text` is the option's value, for a message to say which match it's about.
pub data Request { text: Text, listing: Listing }

pub data BadRequest { text: Text, reason: Text }

pub fn Request.parse(text: Str) -> Request {
  listing = listings.parse_fixture(text) catch failure {
    reason: Text = match failure {
      listings.Problem(problem) => problem.message
      csv.ParseError(e) => "{e.kind.message()}"
      csv.RecordError(e) => "{e.column}: {e.message}"
    }

    fail BadRequest { text, reason }
  }

  Request { text, listing }
}

pub fn fixtures_of(requests: [Request], history: History) -> List<Fixture> {
  if requests.is_empty() { return [] }  // A plain run doesn't pay for a roster.
  roster = Roster.of(history.teams)
  var fixtures = List<Fixture>()
  for request in requests { fixtures.push(request.fixture(history, roster)) }
  fixtures
}

fn Request.fixture(self, history: History, roster: Roster) -> Fixture {
  Listing { date, home, away, is_neutral, .. } = @listing
  pairing = Pairing { home: @team(home, roster), away: @team(away, roster), is_neutral }

  // A prediction never uses its own match or a later one, and the ratings hold every result.
  if history.latest_result is some(latest) and date <= latest {
    fail BadRequest { text: @text, reason: "the date must be after the latest result, on {latest}" }
  }

  Fixture { date, pairing }
}

fn Request.team(self, name: Str, roster: Roster) -> u32 {
  roster.find(name)
    else fail BadRequest { text: @text, reason: "\"{name}\" is in no result or fixture" }
}
