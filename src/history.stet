// The desk's rows as seasons of days of matches, with a number for each team.
import time
import ./elo { Outcome }
import ./stretches { Appearances, Stretch }

// `home` and `away` are positions in History.teams.
pub data Pairing { home: u32, away: u32, is_neutral: Bool }

// It has a Pairing's fields in place of a Pairing, whose padding would make it a third larger.
pub data Match { home: u32, away: u32, is_neutral: Bool, outcome: Outcome, day: SeasonDay }
  where home != away

pub spec fn Match.has(self, team: Int) -> Bool { @home == team or @away == team }

pub fn Match.pairing(self) -> Pairing {
  Pairing { home: @home, away: @away, is_neutral: @is_neutral }
}

pub data Fixture { date: time.Date, pairing: Pairing }

pub type Season {
  pub readonly year: Int,  // The one in which it began.
  pub readonly matches: List<Match>,
  pub readonly day_ends: List<Size>,
  pub readonly stretches: List<Stretch>,
  // The numbers that pass to another team as it begins. Only careers.stet's seasons have any.
  pub readonly newcomers: List<u32> = [],
}
  claim is_in_date_order(@matches) and is_cut_into_days(@matches, @day_ends)
  claim stretches.cover(@stretches, @matches, @matches.size)

pub spec fn is_in_date_order(matches: [Match]) -> Bool {
  every j in 0..matches.size {
    every i in 0..j { matches[i].day <= matches[j].day }
  }
}

pub spec fn day_start(day_ends: [Size], number: Int) -> Int {
  if 0 < number <= day_ends.size { day_ends[number - 1] } else { 0 }
}

// There's at least one day, and each has every match of one date, and no other.
pub spec fn is_cut_into_days(matches: [Match], day_ends: [Size]) -> Bool {
  day_ends.size > 0
    and day_ends[day_ends.size - 1] == matches.size
    and every number, end in day_ends { is_a_day(matches, day_start(day_ends, number), end) }
}

pub spec fn is_a_day(matches: [Match], start: Int, end: Int) -> Bool {
  0 <= start < end <= matches.size
    and every i, played in matches { (played.day == matches[start].day) == (start <= i < end) }
}

// The matches may be in any order.
pub fn Season.of(year: Int, take matches: List<Match>, edit appearances: Appearances) -> Season {
  require not matches.is_empty()

  // No match is lost, repeated or changed.
  claim result.year == year and is_permutation(result.matches, old matches)
  claim result.newcomers.is_empty()

  if not has_rising_days(matches) { matches.sort_by_int(played => played.day) }
  day_ends = find_day_ends(matches)
  arranged = stretches.arrange(edit matches, day_ends, edit appearances)
  Season { year, matches, day_ends, stretches: arranged }
}

// The season as it stood after its first `count` matches.
fn Season.cut_short(self, count: Size) -> Season {
  require 0 < count <= @matches.size
  claim result.year == @year and result.matches == @matches[..count]
  claim result.newcomers == @newcomers

  matches = @matches[..count]
  Season {
    year: @year,
    matches,
    day_ends: find_day_ends(matches),
    stretches: @stretches.map(stretch => stretch.cut_short(count)),
    newcomers: @newcomers,
  }
}

pub spec fn holds_a_number(team: Int, numbers: [u32], holders: [u32]) -> Bool {
  numbers.get(team) is some(number) and holders.get(number) is some(holder) and holder == team
}

// Each match is the same, but for its teams' numbers, which are their entries in `numbers`.
pub spec fn are_renumbered(matches: [Match], originals: [Match], numbers: [u32]) -> Bool {
  matches.size == originals.size and every i, original in originals {
    played = matches[i]
    numbers.get(original.home) == played.home
      and numbers.get(original.away) == played.away
      and (played.is_neutral, played.outcome, played.day)
        == (original.is_neutral, original.outcome, original.day)
  }
}

// `holders` gives each number's team, which shows that no two of these teams share one.
pub fn Season.renumbered(
  self,
  numbers: [u32],
  holders: ProofOnly<List<u32>>,
  take newcomers: List<u32>,
) -> Season {
  proved require every played in @matches {
    holds_a_number(played.home, numbers, holders) and holds_a_number(played.away, numbers, holders)
  }

  claim are_renumbered(result.matches, @matches, numbers) and result.newcomers == old newcomers

  matches = @matches.map(played => Match {
    ..played,
    home: numbers[played.home],
    away: numbers[played.away],
  })

  Season { year: @year, matches, day_ends: @day_ends, stretches: @stretches, newcomers }
}

// Gives each newcomer the starting rating, in whatever form a replay keeps that.
pub inline fn start_newcomers<T: Plain>(edit ratings: [T], newcomers: [u32], start: T) {
  claim every team, rating in ratings {
    identical(
      rating,
      if any number in newcomers { number == team } { start } else { (old ratings)[team] },
    )
  }

  for number in newcomers { ratings[number] = start }
}

fn has_rising_days(matches: [Match]) -> Bool {
  claim if result { is_in_date_order(matches) }

  for at in 1..matches.size {
    if matches[at - 1].day > matches[at].day { return false }
  }

  true
}

fn find_day_ends(matches: [Match]) -> List<Size> {
  proved require is_in_date_order(matches) and matches.size > 0
  claim is_cut_into_days(matches, result)

  var ends = List<Size>()
  for at in 1..matches.size {
    spec start = day_start(ends, ends.size)

    invariant start < at and matches[start].day == matches[at - 1].day

    if matches[at - 1].day != matches[at].day { ends.push(at) }
  }

  ends.push(matches.size)
  ends
}

pub data Team { name: Text, played: Size = 0, last_season: Int? = none }

pub type History {
  pub readonly first_month: time.Month,
  pub readonly teams: List<Team>,
  pub readonly seasons: List<Season>,
  pub readonly fixtures: List<Fixture>,
  pub readonly latest_result: time.Date?,
}
  claim are_in_order(@seasons) and are_in_date_order(@fixtures) and keep_their_numbers(@seasons)
  claim every season in @seasons {
    is_over_by(season.year, season.matches, @latest_result, @first_month)
  }

  // A team's record counts every result that it had, at home or away, and no fixture.
  claim every number, team in @teams { team.is_counted_from(number, @seasons) }

pub spec fn are_in_order(seasons: [Season]) -> Bool {
  every j in 0..seasons.size {
    every i in 0..j { seasons[i].year < seasons[j].year }
  }
}

// Each number stands for one team throughout.
pub spec fn keep_their_numbers(seasons: [Season]) -> Bool {
  every season in seasons { season.newcomers.is_empty() }
}

pub spec fn are_in_date_order(fixtures: [Fixture]) -> Bool {
  every j in 0..fixtures.size {
    every i in 0..j { fixtures[i].date <= fixtures[j].date }
  }
}

// None of these matches, from the season that began in `year`, comes after the date.
pub spec fn is_over_by(
  year: Int,
  matches: [Match],
  date: time.Date?,
  first_month: time.Month,
) -> Bool {
  every played in matches {
    date is some(latest)
      and (year, played.day) <= (season_year(latest, first_month), season_day(latest, first_month))
  }
}

pub spec fn match_count(team: Int, seasons: [Season]) -> Int {
  seasons.sum(season => season.matches.count(played => played.has(team)))
}

// The year of the latest season in which the team played.
spec fn last_year(team: Int, seasons: [Season]) -> Int? {
  season = seasons.last() else return none
  if season.matches.count(played => played.has(team)) > 0 { return season.year }
  last_year(team, seasons[..seasons.size - 1])
}

pub spec fn Team.is_counted_from(self, number: Int, seasons: [Season]) -> Bool {
  @played == match_count(number, seasons) and @last_season == last_year(number, seasons)
}

pub fn History.of(
  first_month: time.Month,
  names: [Text],
  take seasons: List<Season>,
  take fixtures: List<Fixture>,
  latest_result: time.Date?,
) -> History {
  proved require are_in_order(seasons)
    and are_in_date_order(fixtures)
    and keep_their_numbers(seasons)
  proved require every season in seasons {
    is_over_by(season.year, season.matches, latest_result, first_month)
  }

  claim result.seasons == seasons and result.fixtures == fixtures
  claim result.teams.size == names.size
  claim result.first_month == first_month and result.latest_result == latest_result

  var teams = names.map(name => Team { name })
  for season in seasons { count_matches(season, edit teams) }

  History { first_month, teams, seasons, fixtures, latest_result }
}

// Its first `count` matches are on or before that day, and the rest come after it.
pub spec fn Season.has_played_by(self, count: Int, last_day: (Int, SeasonDay)) -> Bool {
  0 <= count <= @matches.size
    and every at, played in @matches { (at < count) == ((@year, played.day) <= last_day) }
}

pub spec fn Season.is_cut_from(self, full: Season, last_day: (Int, SeasonDay)) -> Bool {
  @year == full.year
    and full.has_played_by(@matches.size, last_day)
    and @matches == full.matches[..@matches.size]
}

// It has every result on or before the date, and no other.
pub spec fn History.is_cut_from(self, full: History, date: time.Date) -> Bool {
  @seasons.size <= full.seasons.size and every i, season in full.seasons {
    if i < @seasons.size {
      @seasons[i].is_cut_from(season, full.day_of(date))
    } else {
      season.has_played_by(0, full.day_of(date))
    }
  }
}

// The history as if the results had ended on the date. Every team keeps its number and its name.
pub fn History.until(self, date: time.Date) -> History {
  claim result.is_cut_from(self, date) and result.teams.size == @teams.size

  last_day = @day_of(date)
  var seasons = List<Season>(), latest_result: time.Date? = none
  for number, season in @seasons {
    invariant seasons.size == number and keep_their_numbers(seasons)
    invariant every i, kept in seasons { kept.is_cut_from(@seasons[i], last_day) }

    count = season.matches.partition_point(played => (season.year, played.day) <= last_day)
    if count == 0 { break }
    seasons.push(season.cut_short(count))
    latest_result = @date_of(season.year, season.matches[count - 1].day)
  }

  History.of(@first_month, @teams.map(team => team.name), seasons, [], latest_result)
}

fn count_matches(season: Season, edit teams: [Team]) {
  claim every number, team in teams {
    count = season.matches.count(played => played.has(number))
    team.played == (old teams)[number].played + count
      and team.last_season == if count > 0 { season.year } else { (old teams)[number].last_season }
  }

  for at, played in season.matches {
    invariant every number, team in teams {
      count = season.matches[..at].count(each => each.has(number))
      team.played == (old teams)[number].played + count
        and team.last_season
          == if count > 0 { season.year } else { (old teams)[number].last_season }
    }

    teams[played.home].count_match(season.year)
    teams[played.away].count_match(season.year)
  }
}

inline fn Team.count_match(edit self, year: Int) {
  @played += 1
  @last_season = year
}

// The year in which the date's season began.
pub fn season_year(date: time.Date, first_month: time.Month) -> Int {
  if date.month >= first_month { date.year } else { date.year - 1 }
}

// Where a date comes in its season, if every month had 31 days.
pub type SeasonDay = u16 where 1 <= it <= 12 * 31

pub fn season_day(date: time.Date, first_month: time.Month) -> SeasonDay {
  u16(31 * (date.month - first_month).floor_mod(12) + date.day)
}

// A season's year and a day in it say all that a date does about what came first.
pub proof fn dates_keep_their_order(a: time.Date, b: time.Date, first_month: time.Month) {
  claim (a < b)
    == ((season_year(a, first_month), season_day(a, first_month))
      < (season_year(b, first_month), season_day(b, first_month)))
}

pub fn History.season_of(self, date: time.Date) -> Int { season_year(date, @first_month) }

// The year of the date's season, and its day in that.
pub fn History.day_of(self, date: time.Date) -> (Int, SeasonDay) {
  (@season_of(date), season_day(date, @first_month))
}

pub spec fn Season.is_on(self, at: Int, date: time.Date, first_month: time.Month) -> Bool {
  @year == season_year(date, first_month) and @matches.get(at)?.day == season_day(date, first_month)
}

pub spec fn Season.has_result_on(self, date: time.Date, first_month: time.Month) -> Bool {
  any at in 0..@matches.size { @is_on(at, date, first_month) }
}

pub spec fn History.has_result_on(self, date: time.Date) -> Bool {
  any season in @seasons { season.has_result_on(date, @first_month) }
}

// The date of a day in the season that began in `year`.
pub fn History.date_of(self, year: Int, day: SeasonDay) -> time.Date {
  claim season_year(result, @first_month) == year and season_day(result, @first_month) == day

  months = @first_month - 1 + (day - 1) / 31
  time.Date.of(year + months / 12, months % 12 + 1, (day - 1) % 31 + 1)
    else panic("the day came from a date")
}

// Such as "2019-20", or "2019" if seasons are calendar years.
pub fn History.season_name(self, year: Int) -> Text {
  if @first_month == 1 { "{year}" } else { "{year}-{((year + 1) % 100).zero_pad(2)}" }
}
