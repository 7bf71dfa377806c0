// Finds likely slips in the results. They may be real, so each gets a warning and changes nothing.
import time
import ./history { History, Match, Season, SeasonDay, day_start }
import ./stretches { next_start }

pub fn lines(history: History) -> List<Text> {
  var found = List<Text>()
  if about_repeats(history) is some(line) { found.push(line) }
  if about_gaps(history) is some(line) { found.push(line) }
  found
}

// Two teams on one date, whichever is at home. `low` and `high` are positions in History.teams.
data Meeting { year: Int, day: SeasonDay, low: u32, high: u32 }

spec fn Meeting.has(self, played: Match) -> Bool {
  played.day == @day and @low < @high and played.has(@low) and played.has(@high)
}

spec fn Meeting.count_in(self, matches: [Match]) -> Int { matches.count(played => @has(played)) }

spec fn Meeting.result_count(self, seasons: [Season]) -> Int {
  seasons.sum(season => if season.year == @year { @count_in(season.matches) } else { 0 })
}

fn about_repeats(history: History) -> Text? {
  claim (result is none) == every meeting: Meeting { meeting.result_count(history.seasons) <= 1 }

  repeats = find_repeats(history.seasons)
  latest = try repeats.min_by(repeat => (-repeat.year, -Int(repeat.day), repeat.names(history)))
  date = history.date_of(latest.year, latest.day)
  (first, second) = latest.names(history)
  "repeated results: {repeats.size}, the latest on {date} ({first} and {second})"
}

// They're in order of name, since the teams' numbers depend on the order of the rows.
fn Meeting.names(self, history: History) -> (Str, Str) {
  from history

  (low, high) = (history.teams[@low].name[..], history.teams[@high].name[..])
  if low < high { (low, high) } else { (high, low) }
}

// Lists a meeting once for each result that it has beyond the first.
fn find_repeats(seasons: [Season]) -> List<Meeting> {
  proved require history.seasons_are_in_year_order(seasons)
  claim every meeting: Meeting {
    result.count_of(meeting) == max(meeting.result_count(seasons) - 1, 0)
  }

  var repeats = List<Meeting>()
  for season in seasons { repeats.append(repeats_in(season)) }

  repeats
}

// Both teams of a repeat play twice in a day, so it can only be in a clash.
fn repeats_in(season: Season) -> List<Meeting> {
  claim are_repeats_of(result, season.year, season.matches)

  spec matches = season.matches
  var repeats = List<Meeting>()
  for number, stretch in season.stretches {
    invariant are_repeats_of(repeats, season.year, matches[..next_start(season.stretches, number)])

    if not stretch.is_clash { continue }
    var seen = Set<Meeting>()
    for at in stretch.start..stretch.end {
      invariant are_repeats_of(repeats, season.year, matches[..at])
      invariant every meeting: Meeting {
        seen.has(meeting)
          == (meeting.year == season.year and meeting.count_in(matches[stretch.start..at]) > 0)
      }

      meeting = Meeting.of(season.year, season.matches[at])
      prove meeting.count_in(matches[..stretch.start]) == 0
      if not seen.add(meeting) { repeats.push(meeting) }
    }
  }

  repeats
}

spec fn are_repeats_of(repeats: [Meeting], year: Int, matches: [Match]) -> Bool {
  every meeting: Meeting {
    repeats.count_of(meeting)
      == if meeting.year == year { max(meeting.count_in(matches) - 1, 0) } else { 0 }
  }
}

fn Meeting.of(year: Int, played: Match) -> Meeting {
  claim every meeting: Meeting {
    (meeting == result) == (meeting.year == year and meeting.has(played))
  }

  Match { home, away, day, .. } = played
  Meeting { year, day, low: min(home, away), high: max(home, away) }
}

const max_pause_days = 300

// Two dates that have results, with none between them.
data Gap { start: time.Date, end: time.Date }

spec fn Gap.is_in(self, history: History) -> Bool {
  history.has_result_on(@start)
    and history.has_result_on(@end)
    and @end.day_number() - @start.day_number() > 300
    and every date: time.Date {
      if @start < date < @end { not history.has_result_on(date) }
    }
}

fn about_gaps(history: History) -> Text? {
  claim (result is none) == every gap: Gap { not gap.is_in(history) }

  gaps = find_gaps(history)
  Gap { start, end } = try gaps.last()
  "gaps of over {max_pause_days} days between results: {gaps.size}, the latest from {start} to {end}"
}

fn find_gaps(history: History) -> List<Gap> {
  // It lists just the gaps, each once, and the latest comes last.
  claim every gap: Gap { result.has(gap) == gap.is_in(history) }
  claim every j in 0..result.size {
    every i in 0..j { result[i].end < result[j].end }
  }

  dates = result_dates(history)
  var gaps = List<Gap>()
  for at in 1..dates.size {
    invariant every gap in gaps { gap.is_in(history) and gap.end <= dates[at - 1] }
    invariant every gap: Gap {
      if gap.is_in(history) and gap.end <= dates[at - 1] { gaps.has(gap) }
    }

    (start, end) = (dates[at - 1], dates[at])
    if end.day_number() - start.day_number() > max_pause_days { gaps.push(Gap { start, end }) }
  }

  gaps
}

spec fn are_rising(dates: [time.Date]) -> Bool {
  every j in 0..dates.size {
    every i in 0..j { dates[i] < dates[j] }
  }
}

fn result_dates(history: History) -> List<time.Date> {
  claim are_rising(result)
  claim every date: time.Date { result.has(date) == history.has_result_on(date) }

  var dates = List<time.Date>()
  for at, season in history.seasons {
    invariant every date: time.Date {
      dates.has(date)
        == any i in 0..at { history.seasons[i].has_result_on(date, history.first_month) }
    }

    dates.append(dates_in(season, history))
  }

  dates
}

fn dates_in(season: Season, history: History) -> List<time.Date> {
  claim are_rising(result)
  claim every date: time.Date {
    result.has(date) == season.has_result_on(date, history.first_month)
  }

  var dates = List<time.Date>()
  for number, end in season.day_ends {
    spec start = day_start(season.day_ends, number)

    invariant every date: time.Date {
      dates.has(date) == any i in 0..start { season.is_on(i, date, history.first_month) }
    }

    dates.push(history.date_of(season.year, season.matches[end - 1].day))
  }

  dates
}
