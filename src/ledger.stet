// Builds a History from rows that come in any order, and keeps only twelve bytes of each.
import time
import ./elo { Outcome }
import ./history { Fixture, History, Match, Pairing, Season, SeasonDay }
import ./listings { Listing }
import ./stretches { Appearances }
import ./team_names

pub fn history_of(listings: [Listing], first_month: time.Month) -> History {
  var ledger = Ledger.new(first_month)
  for listing in listings {
    ledger.set_date(listing.date)
    home = ledger.enroll(listing.home)
    away = ledger.enroll(listing.away)
    if listing.score is some(score) {
      ledger.add_result(home, away, listing.is_neutral, Outcome.of(score.home, score.away))
    } else {
      ledger.add_fixture(home, away, listing.is_neutral)
    }
  }

  ledger.finish()
}

// A team as one row spells it. `spelling` is a position in Ledger.spellings.
pub data Side { team: u32, spelling: u32 }

// A row that names a team. Rows are ordered by day, then home name and then away name, so that the
// latest doesn't depend on the order of the file.
data Mention { day: Int, home: u32, away: u32 }

data Record { spelling: u32, latest: Mention }

data Draft { year: Int, matches: List<Match> = [] }

data Booking { date: time.Date, home: Side, away: Side, is_neutral: Bool }

spec fn Booking.is_listed_as(self, fixture: Fixture) -> Bool {
  Pairing { home, away, is_neutral } = fixture.pairing
  (fixture.date, home, away, is_neutral) == (@date, @home.team, @away.team, @is_neutral)
}

pub type Ledger {
  first_month: time.Month,
  spellings: List<Text> = [],
  sides_by_spelling: Map<Text, Side> = Map(),
  teams_by_key: Map<Text, u32> = Map(),
  records: List<Record> = [],
  drafts: List<Draft> = [],  // In order of year.
  bookings: List<Booking> = [],
  date: time.Date = time.Date.from_day_number(0),
  day: Int = 0,
  open_draft: Size? = none,   // The one that the date's results are being added to.
  season_day: SeasonDay = 1,  // The date's, if a draft is open.
  latest_result: time.Date? = none,
}
  claim every j in 0..@drafts.size {
    every i in 0..j { @drafts[i].year < @drafts[j].year }
  }

  claim if @open_draft is some(at) {
    @drafts.get(at)?.year == history.season_year(@date, @first_month)
      and @season_day == history.season_day(@date, @first_month)
      and @latest_result is some(latest)
      and @date <= latest
  }

  claim every draft in @drafts {
    history.is_over_by(draft.year, draft.matches, @latest_result, @first_month)
  }

// How many times the ledger has this match, in the season that began in `year`.
spec fn Ledger.count_of(self, year: Int, played: Match) -> Int {
  @drafts.sum(draft => if draft.year == year { draft.matches.count_of(played) } else { 0 })
}

pub fn Ledger.new(first_month: time.Month) -> Ledger { Ledger { first_month } }

// Sets the date of the rows that follow.
pub fn Ledger.set_date(edit self, date: time.Date) {
  claim @date == date and @drafts == old @drafts and @bookings == old @bookings

  if date != @date { (@date, @day, @open_draft) = (date, date.day_number(), none) }
}

pub fn Ledger.enroll(edit self, name: Str) -> Side {
  claim @date == old @date and @drafts == old @drafts and @bookings == old @bookings

  if @sides_by_spelling.get(name) is some(known) { return known }

  spelling = u32(@spellings.size)
  team = @teams_by_key.get_or_insert(team_names.key(name), u32(@records.size))
  if team == @records.size {
    @records.push(Record { spelling, latest: Mention { day: Int.min_value(), home: 0, away: 0 } })
  }

  @spellings.push(name)
  @sides_by_spelling[name] = Side { team, spelling }
  Side { team, spelling }
}

pub inline fn Ledger.add_result(
  edit self,
  home: Side,
  away: Side,
  is_neutral: Bool,
  outcome: Outcome,
) {
  claim @date == old @date and @first_month == old @first_month and @bookings == old @bookings

  // The result is filed once, under the season and the day of its date.
  claim every year: Int {
    every played: Match {
      is_this_one = year == history.season_year(@date, @first_month)
        and played.day == history.season_day(@date, @first_month)
        and (played.home, played.away, played.is_neutral, played.outcome)
          == (home.team, away.team, is_neutral, outcome)
      @count_of(year, played) == (old self).count_of(year, played) + Int(is_this_one)
    }
  }

  at = @open_draft else @open_season()
  @drafts[at].matches.push(Match {
    home: home.team,
    away: away.team,
    is_neutral,
    outcome,
    day: @season_day,
  })

  @note_spellings(home, away)
}

pub fn Ledger.add_fixture(edit self, home: Side, away: Side, is_neutral: Bool) {
  claim @date == old @date and @drafts == old @drafts
  claim @bookings == old @bookings + [Booking { date: @date, home, away, is_neutral }]

  @bookings.push(Booking { date: @date, home, away, is_neutral })
  @note_spellings(home, away)
}

// Returns the position of the date's season.
fn Ledger.open_season(edit self) -> Size {
  claim @open_draft == result and @date == old @date and @first_month == old @first_month
  claim every year: Int {
    every played: Match { @count_of(year, played) == (old self).count_of(year, played) }
  }

  year = history.season_year(@date, @first_month)
  at = @drafts.partition_point(draft => draft.year < year)
  if @drafts.get(at)?.year != year { @drafts.insert(at, Draft { year }) }
  @season_day = history.season_day(@date, @first_month)

  @latest_result = max(@latest_result else @date, @date)
  @open_draft = at
  at
}

// A team is shown under its latest spelling.
inline fn Ledger.note_spellings(edit self, home: Side, away: Side) {
  mention = Mention { day: @day, home: home.spelling, away: away.spelling }
  @records[home.team].note(mention, home.spelling, @spellings)
  @records[away.team].note(mention, away.spelling, @spellings)
}

inline fn Record.note(edit self, mention: Mention, spelling: u32, spellings: [Text]) {
  if mention.day > @latest.day
      or (mention.day == @latest.day and mention.sorts_after(@latest, spellings)) {
    (@latest, @spelling) = (mention, spelling)
  }
}

fn Mention.sorts_after(self, other: Mention, spellings: [Text]) -> Bool {
  if @home != other.home {
    spellings[@home] > spellings[other.home]
  } else {
    spellings[@away] > spellings[other.away]
  }
}

pub fn Ledger.finish(take self) -> History {
  // Each season has just the results that were filed under it.
  claim result.seasons.size == @drafts.size
  claim every i, season in result.seasons {
    season.year == @drafts[i].year and is_permutation(season.matches, @drafts[i].matches)
  }

  // Every fixture is kept, with its date, its sides and its ground.
  claim result.fixtures.size == @bookings.size
  claim every booking in @bookings {
    any fixture in result.fixtures { booking.is_listed_as(fixture) }
  }

  claim result.first_month == @first_month and result.latest_result == @latest_result

  spec drafts = @drafts
  var bookings = take @bookings
  bookings.sort_by(
    booking => (
      booking.date,
      @spellings[booking.home.spelling][..],
      @spellings[booking.away.spelling][..],
    )
  )
  fixtures = bookings.map(booking => Fixture {
    date: booking.date,
    pairing: Pairing {
      home: booking.home.team,
      away: booking.away.team,
      is_neutral: booking.is_neutral,
    },
  })

  var appearances = Appearances.new(@records.size), seasons = List<Season>()
  for at, draft in take @drafts {
    invariant seasons.size == at and history.keep_their_numbers(seasons)
    invariant every i, season in seasons {
      season.year == drafts[i].year and is_permutation(season.matches, drafts[i].matches)
    }

    seasons.push(Season.of(draft.year, take draft.matches, edit appearances))
  }

  names = @records.map(record => @spellings[record.spelling])
  History.of(@first_month, names, seasons, fixtures, @latest_result)
}
