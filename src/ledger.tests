import unicode
import ./helpers { Game }
import ./history { Team }
import ./listings { Score }

// A History with names in place of numbers, and with its teams and each day's matches in order.
data Summary {
  teams: List<Team>,
  seasons: List<(Int, List<List<Text>>)> = [],
  fixtures: List<Text> = [],
  latest_result: time.Date? = none,
}

fn describe(home: Str, away: Str, is_neutral: Bool) -> Text {
  "{unicode.name_key(home)} {unicode.name_key(away)} {is_neutral}"
}

fn describe_pairing(history: History, pairing: Pairing) -> Text {
  describe(history.teams[pairing.home].name, history.teams[pairing.away].name, pairing.is_neutral)
}

data Run { start: Size, end: Size }

fn days_of(season: Season) -> List<Run> {
  List.filled_by(season.day_ends.size, i => Run {
    start: season.day_ends.get(i - 1) else 0,
    end: season.day_ends[i],
  })
}

fn summarize(history: History) -> Summary {
  Summary {
    teams: history.teams.sorted_by(team => team.name[..]),
    seasons: history.seasons.map(
      season => (
        season.year,
        days_of(season).map(day => {
          season.matches[day.start..day.end]
            .map(played => "{describe_pairing(history, played.pairing())} {played.outcome}")
            .sorted()
        }),
      )
    ),
    fixtures: history.fixtures.map(
      fixture => "{fixture.date} {describe_pairing(history, fixture.pairing)}"
    ),
    latest_result: history.latest_result,
  }
}

// The plain way: sort all the rows, and go through them once.
fn plain_summary(take rows: List<Listing>) -> Summary {
  rows.sort_by(row => (row.date, row.home[..], row.away[..]))
  var summary = Summary { teams: [] }, teams = Map<Text, Team>()
  for row in rows {
    year = row.date.year - Int(row.date.month < 7)
    for name in [row.home, row.away] {
      edit team = teams.get_or_insert(unicode.name_key(name), Team { name })
      team.name = name
      if row.score is not none { (team.played, team.last_season) = (team.played + 1, year) }
    }

    pairing = describe(row.home, row.away, row.is_neutral)
    score = row.score else {
      summary.fixtures.push("{row.date} {pairing}")
      continue
    }

    if summary.seasons.last().map(season => season.0) != year { summary.seasons.push((year, [])) }
    edit days = summary.seasons[summary.seasons.size - 1].1
    if replace(edit summary.latest_result, row.date) != row.date { days.push([]) }
    days[days.size - 1].push("{pairing} {Outcome.of(score.home, score.away)}")
    days[days.size - 1].sort()
  }

  Summary { ..summary, teams: teams.values().sorted_by(team => team.name[..]) }
}

data Entry { game: Game, is_fixture: Bool, home_in_capitals: Bool, away_in_capitals: Bool }

fn Entry.listing(self) -> Listing {
  plain = @game.listing()
  Listing {
    ..plain,
    home: "{if @home_in_capitals { "FC" } else { "fc" }} {plain.home}",
    away: "{if @away_in_capitals { "FC" } else { "fc" }} {plain.away}",
    score: if @is_fixture { none } else { plain.score },
  }
}

test "rows in any order give the history that sorting them would" (entries: List<Entry>) {
  rows = entries.map(entry => entry.listing())
  expect summarize(history_of(rows, 7)) == plain_summary(rows)
  expect summarize(history_of(rows.reversed(), 7)) == plain_summary(rows.reversed())
}

test "a clash has just the matches that share a team with another of their day" (
  games: List<Game>,
) {
  for season in helpers.history_of_games(games).seasons {
    days = days_of(season)
    clashes = season.stretches.filter(stretch => stretch.is_clash)
    expect clashes.all(clash => days.any(day => day.start <= clash.start and clash.end == day.end))
    for day in days {
      for at in day.start..day.end {
        teams = [season.matches[at].home, season.matches[at].away]
        sharing = season.matches[day.start..day.end].count(
          other => teams.has(other.home) or teams.has(other.away)
        )
        expect clashes.any(clash => clash.start <= at < clash.end) == (sharing > 1)
      }
    }
  }
}
