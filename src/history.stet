// The desk's rows as seasons of days of matches, with a number for each team.
import time
import ./elo { Outcome }

// `home` and `away` are positions in History.teams.
pub data Pairing { home: u32, away: u32, is_neutral: Bool }

// It has a Pairing's fields in place of a Pairing, whose padding would make it a third larger.
pub data Match { home: u32, away: u32, is_neutral: Bool, outcome: Outcome }

pub fn Match.pairing(self) -> Pairing {
  Pairing { home: @home, away: @away, is_neutral: @is_neutral }
}

pub data Fixture { date: time.Date, pairing: Pairing }

// Some of a season's matches, in a row.
pub data Run { start: Size, end: Size }

// A date doesn't say which of its matches came first, so a day's matches count as simultaneous.
// That only matters to a *clash*: those of a day's matches that have a team that plays more than
// once in it. A clash comes last in its day. The other matches are in no particular order, and can
// be played one by one.
pub data Season {
  year: Int,  // The one in which it began.
  matches: List<Match>,
  day_ends: List<Size>,
  clashes: List<Run>,
}

// A clash, or the matches between two clashes.
pub data Stretch { matches: [Match], is_clash: Bool }

pub fn Season.stretches(self) -> List<Stretch> {
  var stretches = List<Stretch>(), at: Size = 0
  for clash in @clashes {
    stretches.push(Stretch { matches: @matches[at..clash.start], is_clash: false })
    stretches.push(Stretch { matches: @matches[clash.start..clash.end], is_clash: true })
    at = clash.end
  }

  stretches.push(Stretch { matches: @matches[at..], is_clash: false })
  stretches
}

pub data Team { name: Text, played: Size = 0, last_season: Int? = none }

// Seasons, days and fixtures are in order of date, and no season or day is empty.
pub data History {
  first_month: time.Month,
  teams: List<Team> = [],
  seasons: List<Season> = [],
  fixtures: List<Fixture> = [],
  latest_result: time.Date? = none,
}

// The year in which the date's season began.
pub fn season_year(date: time.Date, first_month: time.Month) -> Int {
  if date.month >= first_month { date.year } else { date.year - 1 }
}

pub fn History.season_of(self, date: time.Date) -> Int { season_year(date, @first_month) }

// Such as "2019-20", or "2019" if seasons are calendar years.
pub fn History.season_name(self, year: Int) -> Text {
  if @first_month == 1 { "{year}" } else { "{year}-{((year + 1) % 100).zero_pad(2)}" }
}
