// Cuts a history at a date, for --since.
part of history

// Its first `count` matches are on or before that day, and the rest come after it.
pub spec fn Season.has_played_by(self, count: Int, last_day: (Int, SeasonDay)) -> Bool {
  0 <= count <= @matches.size
    and every at, played in @matches { (at < count) == ((@year, played.day) <= last_day) }
}

pub spec fn Season.is_cut_from(self, full: Season, last_day: (Int, SeasonDay)) -> Bool {
  @year == full.year
    and full.has_played_by(@matches.size, last_day)
    and @matches == full.matches[..@matches.size]
}

// It has every result on or before the date, and no other.
pub spec fn History.is_cut_from(self, full: History, date: time.Date) -> Bool {
  @seasons.size <= full.seasons.size and every i, season in full.seasons {
    if i < @seasons.size {
      @seasons[i].is_cut_from(season, full.day_of(date))
    } else {
      season.has_played_by(0, full.day_of(date))
    }
  }
}

// The history as if the results had ended on the date. Every team keeps its number and its name.
pub fn History.until(self, date: time.Date) -> History {
  claim result.is_cut_from(self, date) and result.teams.size == @teams.size

  last_day = @day_of(date)
  var seasons = List<Season>(), latest_result: time.Date? = none
  for number, season in @seasons {
    invariant seasons.size == number and keep_their_numbers(seasons)
    invariant every i, kept in seasons { kept.is_cut_from(@seasons[i], last_day) }

    count = season.matches.partition_point(played => (season.year, played.day) <= last_day)
    if count == 0 { break }
    seasons.push(season.cut_short(count))
    latest_result = @date_of(season.year, season.matches[count - 1].day)
  }

  History.of(@first_month, @teams.map(team => team.name), seasons, [], latest_result)
}

// The season as it stood after its first `count` matches.
fn Season.cut_short(self, count: Size) -> Season {
  require 0 < count <= @matches.size
  claim result.year == @year and result.matches == @matches[..count]
  claim result.newcomers == @newcomers

  matches = @matches[..count]
  Season {
    year: @year,
    matches,
    day_ends: find_day_ends(matches),
    stretches: @stretches.map(stretch => stretch.cut_short(count)),
    newcomers: @newcomers,
  }
}
