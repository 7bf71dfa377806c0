// Builds a History from rows that come in any order, and keeps only twelve bytes of each.
import time
import unicode
import ./elo { Outcome }
import ./history { Fixture, History, Match, Pairing, Run, Season, Team }
import ./listings { Listing }

pub fn history_of(listings: [Listing], first_month: time.Month) -> History {
  var ledger = Ledger.new(first_month)
  for listing in listings {
    ledger.set_date(listing.date)
    home = ledger.enroll(listing.home)
    away = ledger.enroll(listing.away)
    if listing.score is some(score) {
      ledger.add_result(home, away, listing.is_neutral, Outcome.of(score.home, score.away))
    } else {
      ledger.add_fixture(home, away, listing.is_neutral)
    }
  }

  ledger.finish()
}

// A team as one row spells it. `spelling` is a position in Ledger.spellings.
pub data Side { team: u32, spelling: u32 }

// A row that names a team. Rows are ordered by day, then home name and then away name, so that the
// latest doesn't depend on the order of the file.
data Mention { day: Int, home: u32, away: u32 }

data Record { spelling: u32, latest: Mention, played: Size = 0, last_season: Int = Int.min_value() }

// Matches of one day that were added one after another, from `start` in their season.
data Batch { day: Int, start: Size }
data Draft { year: Int, matches: List<Match> = [], batches: List<Batch> = [] }

data Booking { date: time.Date, home: Side, away: Side, is_neutral: Bool }

pub type Ledger {
  first_month: time.Month,
  spellings: List<Text> = [],
  sides_by_spelling: Map<Text, Side> = Map(),
  teams_by_key: Map<Text, u32> = Map(),
  records: List<Record> = [],
  drafts: List<Draft> = [],  // In order of year.
  bookings: List<Booking> = [],
  date: time.Date = time.Date.from_day_number(0),
  day: Int = 0,
  open_draft: Size? = none,  // The one that the date's results are being added to.
}

pub fn Ledger.new(first_month: time.Month) -> Ledger { Ledger { first_month } }

// Sets the date of the rows that follow.
pub fn Ledger.set_date(edit self, date: time.Date) {
  if date != @date { (@date, @day, @open_draft) = (date, date.day_number(), none) }
}

pub fn Ledger.enroll(edit self, name: Str) -> Side {
  if @sides_by_spelling.get(name) is some(known) { return known }

  spelling = u32(@spellings.size)
  team = @teams_by_key.get_or_insert(unicode.name_key(name), u32(@records.size))
  if team == @records.size {
    @records.push(Record { spelling, latest: Mention { day: Int.min_value(), home: 0, away: 0 } })
  }

  @spellings.push(name)
  @sides_by_spelling[name] = Side { team, spelling }
  Side { team, spelling }
}

pub inline fn Ledger.add_result(
  edit self,
  home: Side,
  away: Side,
  is_neutral: Bool,
  outcome: Outcome,
) {
  at = @open_draft else @open_batch()
  @drafts[at].matches.push(Match { home: home.team, away: away.team, is_neutral, outcome })
  year = @drafts[at].year
  @records[home.team].count_match(year)
  @records[away.team].count_match(year)
  @note_spellings(home, away)
}

inline fn Record.count_match(edit self, year: Int) {
  @played += 1
  @last_season = max(@last_season, year)
}

pub fn Ledger.add_fixture(edit self, home: Side, away: Side, is_neutral: Bool) {
  @bookings.push(Booking { date: @date, home, away, is_neutral })
  @note_spellings(home, away)
}

// Returns the position of the date's season.
fn Ledger.open_batch(edit self) -> Size {
  year = history.season_year(@date, @first_month)
  at = @drafts.partition_point(draft => draft.year < year)
  if @drafts.get(at)?.year != year { @drafts.insert(at, Draft { year }) }
  edit draft = @drafts[at]
  draft.batches.push(Batch { day: @day, start: draft.matches.size })
  @open_draft = at
  at
}

// A team is shown under its latest spelling.
inline fn Ledger.note_spellings(edit self, home: Side, away: Side) {
  mention = Mention { day: @day, home: home.spelling, away: away.spelling }
  @records[home.team].note(mention, home.spelling, @spellings)
  @records[away.team].note(mention, away.spelling, @spellings)
}

inline fn Record.note(edit self, mention: Mention, spelling: u32, spellings: [Text]) {
  if mention.day > @latest.day
      or (mention.day == @latest.day and mention.sorts_after(@latest, spellings)) {
    (@latest, @spelling) = (mention, spelling)
  }
}

fn Mention.sorts_after(self, other: Mention, spellings: [Text]) -> Bool {
  if @home != other.home {
    spellings[@home] > spellings[other.home]
  } else {
    spellings[@away] > spellings[other.away]
  }
}

pub fn Ledger.finish(take self) -> History {
  var bookings = take @bookings
  bookings.sort_by(
    booking => (
      booking.date,
      @spellings[booking.home.spelling][..],
      @spellings[booking.away.spelling][..],
    )
  )
  var history = History {
    first_month: @first_month,
    teams: @records.map(record => Team {
      name: @spellings[record.spelling],
      played: record.played,
      last_season: if record.played > 0 { record.last_season } else { none },
    }),
    fixtures: bookings.map(booking => Fixture {
      date: booking.date,
      pairing: Pairing {
        home: booking.home.team,
        away: booking.away.team,
        is_neutral: booking.is_neutral,
      },
    }),
    latest_result: @drafts.last().map(draft => draft.latest_date()),
  }

  var appearances = List.filled(@records.size, Appearances {})
  for draft in take @drafts { history.seasons.push(draft.finish(edit appearances)) }
  history
}

fn Draft.latest_date(self) -> time.Date {
  time.Date.from_day_number(
    @batches.max_by(batch => batch.day)?.day else panic("no season is empty")
  )
}

fn Draft.batch_end(self, index: Size) -> Size { @batches.get(index + 1)?.start else @matches.size }

fn Draft.sorted(take self) -> Draft {
  var is_sorted = true
  for i in 1..@batches.size { is_sorted &= @batches[i - 1].day < @batches[i].day }
  if is_sorted { return self }

  var order = List.filled_by(@batches.size, i => i), sorted = Draft { year: @year }
  order.sort_by_int(i => @batches[i].day)
  sorted.matches.reserve_exact(@matches.size)
  for i in order {
    Batch { day, start } = @batches[i]
    if sorted.batches.last()?.day != day {
      sorted.batches.push(Batch { day, start: sorted.matches.size })
    }

    sorted.matches.extend(@matches[start..@batch_end(i)])
  }

  sorted
}

// The latest days on which a team has played at all, and more than once.
data Appearances { once: Int = Int.min_value(), twice: Int = Int.min_value() }

// Returns whether the team had already played that day.
fn Appearances.add(edit self, day: Int) -> Bool {
  is_repeat = replace(edit @once, day) == day
  if is_repeat { @twice = day }
  is_repeat
}

fn Draft.finish(take self, edit appearances: [Appearances]) -> Season {
  var draft = @sorted(), clashes = List<Run>()
  day_ends = List.filled_by(draft.batches.size, i => draft.batch_end(i))
  for i, end in day_ends {
    Batch { day, start } = draft.batches[i]
    edit matches = draft.matches[start..end]
    var has_clash = false
    for played in matches {
      has_clash |= appearances[played.home].add(day)
      has_clash |= appearances[played.away].add(day)
    }

    if has_clash {
      var size = 0
      for at in reverse 0..matches.size {
        if appearances[matches[at].home].twice == day
            or appearances[matches[at].away].twice == day {
          size += 1
          matches.swap(at, matches.size - size)
        }
      }

      clashes.push(Run { start: end - size, end })
    }
  }

  Season { year: draft.year, matches: take draft.matches, day_ends, clashes }
}
