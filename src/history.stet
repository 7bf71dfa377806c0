// The desk's rows as seasons of days of matches, with a number for each team.
import time
import ./elo { Outcome }
import ./stretches { Appearances, Stretch }

part history/calendar, history/renumbering, history/season, history/until

pub data Fixture { date: time.Date, pairing: Pairing }

pub data Team { name: Text, played: Size = 0, last_season: Int? = none }

pub type History {
  pub readonly first_month: time.Month,
  pub readonly teams: List<Team>,
  pub readonly seasons: List<Season>,
  pub readonly fixtures: List<Fixture>,
  pub readonly latest_result: time.Date?,
}
  claim seasons_are_in_year_order(@seasons)
    and fixtures_are_in_date_order(@fixtures)
    and keep_their_numbers(@seasons)
  claim every season in @seasons {
    is_over_by(season.year, season.matches, @latest_result, @first_month)
  }

  // A team's record counts every result that it had, at home or away, and no fixture.
  claim every number, team in @teams { team.is_counted_from(number, @seasons) }

pub spec fn seasons_are_in_year_order(seasons: [Season]) -> Bool {
  every j in 0..seasons.size {
    every i in 0..j { seasons[i].year < seasons[j].year }
  }
}

// Each number stands for one team throughout.
pub spec fn keep_their_numbers(seasons: [Season]) -> Bool {
  every season in seasons { season.newcomers.is_empty() }
}

pub spec fn fixtures_are_in_date_order(fixtures: [Fixture]) -> Bool {
  every j in 0..fixtures.size {
    every i in 0..j { fixtures[i].date <= fixtures[j].date }
  }
}

// None of these matches, from the season that began in `year`, comes after the date.
pub spec fn is_over_by(
  year: Int,
  matches: [Match],
  date: time.Date?,
  first_month: time.Month,
) -> Bool {
  every played in matches {
    date is some(latest)
      and (year, played.day) <= (season_year(latest, first_month), season_day(latest, first_month))
  }
}

pub spec fn match_count(team: Int, seasons: [Season]) -> Int {
  seasons.sum(season => season.matches.count(played => played.has(team)))
}

// The year of the latest season in which the team played.
spec fn last_year(team: Int, seasons: [Season]) -> Int? {
  season = seasons.last() else return none
  if season.matches.count(played => played.has(team)) > 0 { return season.year }
  last_year(team, seasons[..seasons.size - 1])
}

pub spec fn Team.is_counted_from(self, number: Int, seasons: [Season]) -> Bool {
  @played == match_count(number, seasons) and @last_season == last_year(number, seasons)
}

pub fn History.of(
  first_month: time.Month,
  names: [Text],
  take seasons: List<Season>,
  take fixtures: List<Fixture>,
  latest_result: time.Date?,
) -> History {
  proved require seasons_are_in_year_order(seasons)
    and fixtures_are_in_date_order(fixtures)
    and keep_their_numbers(seasons)
  proved require every season in seasons {
    is_over_by(season.year, season.matches, latest_result, first_month)
  }

  claim result.seasons == seasons and result.fixtures == fixtures
  claim result.teams.size == names.size
  claim result.first_month == first_month and result.latest_result == latest_result

  var teams = names.map(name => Team { name })
  for season in seasons { count_matches(season, edit teams) }

  History { first_month, teams, seasons, fixtures, latest_result }
}

fn count_matches(season: Season, edit teams: [Team]) {
  claim every number, team in teams {
    count = season.matches.count(played => played.has(number))
    team.played == (old teams)[number].played + count
      and team.last_season == if count > 0 { season.year } else { (old teams)[number].last_season }
  }

  for at, played in season.matches {
    invariant every number, team in teams {
      count = season.matches[..at].count(each => each.has(number))
      team.played == (old teams)[number].played + count
        and team.last_season
          == if count > 0 { season.year } else { (old teams)[number].last_season }
    }

    teams[played.home].count_match(season.year)
    teams[played.away].count_match(season.year)
  }
}

inline fn Team.count_match(edit self, year: Int) {
  @played += 1
  @last_season = year
}
