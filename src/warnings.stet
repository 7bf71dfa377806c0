// Finds likely slips in the results. They may be real, so each gets a warning and changes nothing.
import time
import ./history { History, Match, Season, SeasonDay }

pub fn lines(history: History) -> List<Text> {
  var found = List<Text>()
  if about_repeats(history) is some(line) { found.push(line) }
  if about_gaps(history) is some(line) { found.push(line) }
  found
}

// Two teams on one date, whichever is at home. `low` and `high` are positions in History.teams.
data Meeting { year: Int, day: SeasonDay, low: u32, high: u32 }

fn about_repeats(history: History) -> Text? {
  repeats = find_repeats(history.seasons)
  latest = try repeats.min_by(repeat => (-repeat.year, -Int(repeat.day), repeat.names(history)))
  date = history.date_of(latest.year, latest.day)
  (first, second) = latest.names(history)
  "repeated results: {repeats.size}, the latest on {date} ({first} and {second})"
}

// They're in order of name, since the teams' numbers depend on the order of the rows.
fn Meeting.names(self, history: History) -> (Str, Str) {
  from history

  (low, high) = (history.teams[@low].name[..], history.teams[@high].name[..])
  if low < high { (low, high) } else { (high, low) }
}

// Lists a meeting once for each result that it has beyond the first.
fn find_repeats(seasons: [Season]) -> List<Meeting> {
  var repeats = List<Meeting>()
  for season in seasons { repeats.append(repeats_in(season)) }
  repeats
}

// Both teams of a repeat play twice in a day, so it can only be in a clash.
fn repeats_in(season: Season) -> List<Meeting> {
  var repeats = List<Meeting>()
  for stretch in season.stretches {
    if not stretch.is_clash { continue }
    var seen = Set<Meeting>()
    for at in stretch.start..stretch.end {
      meeting = Meeting.of(season.year, season.matches[at])
      if not seen.add(meeting) { repeats.push(meeting) }
    }
  }

  repeats
}

fn Meeting.of(year: Int, played: Match) -> Meeting {
  Match { home, away, day, .. } = played
  Meeting { year, day, low: min(home, away), high: max(home, away) }
}

const max_pause_days = 300

// Two dates that have results, with none between them.
data Gap { start: time.Date, end: time.Date }

fn about_gaps(history: History) -> Text? {
  gaps = find_gaps(result_dates(history))
  Gap { start, end } = try gaps.last()
  "gaps of over {max_pause_days} days between results: {gaps.size}, the latest from {start} to {end}"
}

fn find_gaps(dates: [time.Date]) -> List<Gap> {
  var gaps = List<Gap>()
  for at in 1..dates.size {
    (start, end) = (dates[at - 1], dates[at])
    if end.day_number() - start.day_number() > max_pause_days { gaps.push(Gap { start, end }) }
  }

  gaps
}

// Each date that has a result, in order.
fn result_dates(history: History) -> List<time.Date> {
  var dates = List<time.Date>()
  for season in history.seasons {
    for end in season.day_ends {
      dates.push(history.date_of(season.year, season.matches[end - 1].day))
    }
  }

  dates
}
