// Arranges the desk's rows as seasons of days of matches, with a number for each team.
import time
import unicode
import ./elo { Outcome }
import ./listings { Listing }

// `home` and `away` are positions in History.teams.
pub data Pairing { home: Size, away: Size, is_neutral: Bool }

pub data Match { pairing: Pairing, outcome: Outcome }
pub data Fixture { date: time.Date, pairing: Pairing }

// A date doesn't say which of its matches came first, so a day's matches count as simultaneous.
pub data Day { date: time.Date, matches: List<Match> }

// `year` is the one in which the season began.
pub data Season { year: Int, days: List<Day> }

pub data Team { name: Text, played: Size = 0, last_season: Int? = none }

// Seasons, days and fixtures are in order of date, and no season or day is empty.
pub data History {
  first_month: time.Month,
  teams: List<Team> = [],
  seasons: List<Season> = [],
  fixtures: List<Fixture> = [],
}

pub fn History.of(take listings: List<Listing>, first_month: time.Month) -> History {
  // The names are in the key so that nothing depends on the order of the file's rows.
  listings.sort_by(listing => (listing.date, listing.home[..], listing.away[..]))

  var history = History { first_month }, numbers = Map<Text, Size>()
  for listing in listings {
    pairing = Pairing {
      home: history.enroll(edit numbers, listing.home),
      away: history.enroll(edit numbers, listing.away),
      is_neutral: listing.is_neutral,
    }

    if listing.score is some(score) {
      history.add_match(listing.date, Match {
        pairing,
        outcome: Outcome.of(score.home, score.away),
      })
    } else {
      history.fixtures.push(Fixture { date: listing.date, pairing })
    }
  }

  history
}

// Returns the team's number. A team is shown under its latest spelling.
fn History.enroll(edit self, edit numbers: Map<Text, Size>, name: Str) -> Size {
  number = numbers.get_or_insert(unicode.name_key(name), @teams.size)
  if number == @teams.size {
    @teams.push(Team { name })
  } else if @teams[number].name != name {
    @teams[number].name = name
  }

  number
}

fn History.add_match(edit self, date: time.Date, played: Match) {
  year = @season_of(date)
  for number in [played.pairing.home, played.pairing.away] {
    @teams[number].played += 1
    @teams[number].last_season = year
  }

  if @seasons.last()?.year != year { @seasons.push(Season { year, days: [] }) }
  edit days = @seasons[@seasons.size - 1].days
  if days.last()?.date != date { days.push(Day { date, matches: [] }) }
  days[days.size - 1].matches.push(played)
}

// The year in which the date's season began.
pub fn History.season_of(self, date: time.Date) -> Int {
  if date.month >= @first_month { date.year } else { date.year - 1 }
}

// Such as "2019-20", or "2019" if seasons are calendar years.
pub fn History.season_name(self, year: Int) -> Text {
  if @first_month == 1 { "{year}" } else { "{year}-{((year + 1) % 100).zero_pad(2)}" }
}

pub fn History.latest_result(self) -> time.Date? { (try @seasons.last()).days.last()?.date }

pub fn Season.match_count(self) -> Size { @days.sum(day => day.matches.size) }
