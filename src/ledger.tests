import unicode
import ./helpers { Game }
import ./history { Team }
import ./listings { Score }

// A History with names in place of numbers, and with its teams and each day's matches in order.
data Summary {
  teams: List<Team>,
  seasons: List<(Int, List<List<Text>>)> = [],
  fixtures: List<Text> = [],
  latest_result: time.Date? = none,
}

fn describe(home: Str, away: Str, is_neutral: Bool) -> Text {
  "{unicode.name_key(home)} {unicode.name_key(away)} {is_neutral}"
}

fn describe_pairing(history: History, pairing: Pairing) -> Text {
  describe(history.teams[pairing.home].name, history.teams[pairing.away].name, pairing.is_neutral)
}

data Run { start: Size, end: Size }

fn days_of(season: Season) -> List<Run> {
  List.filled_by(season.day_ends.size, i => Run {
    start: season.day_ends.get(i - 1) else 0,
    end: season.day_ends[i],
  })
}

fn summarize(history: History) -> Summary {
  Summary {
    teams: history.teams.sorted_by(team => team.name[..]),
    seasons: history.seasons.map(
      season => (
        season.year,
        days_of(season).map(day => {
          season.matches[day.start..day.end]
            .map(played => "{describe_pairing(history, played.pairing())} {played.outcome}")
            .sorted()
        }),
      )
    ),
    fixtures: history.fixtures.map(
      fixture => "{fixture.date} {describe_pairing(history, fixture.pairing)}"
    ),
    latest_result: history.latest_result,
  }
}

// The plain way: sort all the rows, and go through them once.
fn plain_summary(take rows: List<Listing>) -> Summary {
  rows.sort_by(row => (row.date, row.home[..], row.away[..]))
  var summary = Summary { teams: [] }, teams = Map<Text, Team>()
  for row in rows {
    year = row.date.year - Int(row.date.month < 7)
    for name in [row.home, row.away] {
      edit team = teams.get_or_insert(unicode.name_key(name), Team { name })
      team.name = name
      if row.score is not none { (team.played, team.last_season) = (team.played + 1, year) }
    }

    pairing = describe(row.home, row.away, row.is_neutral)
    score = row.score else {
      summary.fixtures.push("{row.date} {pairing}")
      continue
    }

    if summary.seasons.last().map(season => season.0) != year { summary.seasons.push((year, [])) }
    edit days = summary.seasons[summary.seasons.size - 1].1
    if replace(edit summary.latest_result, row.date) != row.date { days.push([]) }
    days[days.size - 1].push("{pairing} {Outcome.of(score.home, score.away)}")
    days[days.size - 1].sort()
  }

  Summary { ..summary, teams: teams.values().sorted_by(team => team.name[..]) }
}

data Entry { game: Game, is_fixture: Bool, home_in_capitals: Bool, away_in_capitals: Bool }

fn Entry.listing(self) -> Listing {
  plain = @game.listing()
  Listing {
    ..plain,
    home: "{if @home_in_capitals { "FC" } else { "fc" }} {plain.home}",
    away: "{if @away_in_capitals { "FC" } else { "fc" }} {plain.away}",
    score: if @is_fixture { none } else { plain.score },
  }
}

test "rows in any order give the history that sorting them would" (entries: List<Entry>) {
  rows = entries.map(entry => entry.listing())
  expect summarize(history_of(rows, 7)) == plain_summary(rows)
  expect summarize(history_of(rows.reversed(), 7)) == plain_summary(rows.reversed())
}

test "a clash has just the matches that share a team with another of their day" (
  games: List<Game>,
) {
  for season in helpers.history_of_games(games).seasons {
    days = days_of(season)
    clashes = season.stretches.filter(stretch => stretch.is_clash)
    expect clashes.all(clash => days.any(day => day.start <= clash.start and clash.end == day.end))
    for day in days {
      for at in day.start..day.end {
        teams = [season.matches[at].home, season.matches[at].away]
        sharing = season.matches[day.start..day.end].count(
          other => teams.has(other.home) or teams.has(other.away)
        )
        expect clashes.any(clash => clash.start <= at < clash.end) == (sharing > 1)
      }
    }
  }
}

test "a Turkish name in capitals is the same team" {
  (name, in_capitals) = each(("Beşiktaş", "BEŞİKTAŞ"), ("Kasımpaşa", "KASIMPAŞA"))
  history = helpers.history_of(["2020-01-01,{name},Ayr,1,0,", "2020-01-08,{in_capitals},Ayr,1,0,"])
  expect history.teams.map(team => team.played) == [2, 2]
}

// The ledger has to count them as one, and the reader has to refuse a match between them.
fn expect_one_team(name: Str, other: Str) {
  history = helpers.history_of(["2020-01-01,{name},0,1,0,", "2020-01-08,0,{other},1,0,"])
  expect history.teams.map(team => team.played) == [2, 2]
  expect listings.parse("{helpers.header}2020-01-01,{name},{other},1,0,") fails listings.BadRow {
    problem: :plays_itself,
    ..,
  }
}

test "no letter's case makes another team" {
  for code in 0..0x2_0000 {
    letter = Char.of(u32(code)) else continue
    if not (unicode.is_upper(letter) or unicode.is_lower(letter)) { continue }
    name = "1{letter}"  // A few symbols have a case, such as Ⓐ, and aren't names by themselves.
    expect_one_team(name, unicode.upper(name))
    expect_one_team(name, unicode.lower(name))
  }
}

// Small and capital letters, as Turkish, German and Greek pair them.
const letter_pairs: List<(Text, Text)> = [
  ("i", "I"),
  ("i", "İ"),
  ("i", "I\u{307}"),
  ("ı", "I"),
  ("ş", "S\u{327}"),
  ("ß", "SS"),
  ("ς", "Σ"),
]

test "no mix of capitals makes another team" (first: u8, rest: List<u8>) {
  pairs = ([first] + rest).map(n => letter_pairs[n % letter_pairs.size])
  expect_one_team(pairs.map(pair => pair.0).join(""), pairs.map(pair => pair.1).join(""))
}

test "names with different letters, accents or words are different teams" {
  spellings = ["Lida", "Lída", "Lïda", "Liida", "Li da", "Lda", "Lidȧ", "Liḋa", "Lida 2"]
  rows = spellings.map(name => "2020-01-01,{name},Ayr,1,0,")
  expect helpers.history_of(rows.map(row => row[..])).teams.size == spellings.size + 1
}

test "a name that was pasted with a hidden character is the same team" {
  pasted = each("St Ives\u{200e}", "St\u{a0}Ives")
  history = helpers.history_of(["2020-01-01,St Ives,Ayr,1,0,", "2020-01-08,{pasted},Ayr,1,0,"])
  expect history.teams.map(team => team.played) == [2, 2]
}

test "no character that can't be seen makes another team, wherever it is" {
  for code in 0x80..0xe_1000 {
    hidden = Char.of(u32(code)) else continue
    if hidden.is_space() { expect_one_team("St Ives", "{hidden}St{hidden}Ives{hidden}") }
    if unicode.is_default_ignorable(hidden) {
      expect_one_team("Évry", "{hidden} E{hidden}\u{301}v{hidden}ry {hidden}")
    }
  }
}

// Each list has ways to type one thing. No two lists look alike.
const name_parts: List<List<Text>> = [
  [" ", "  ", "   ", "\u{a0}", " \u{a0}", "\u{2003} ", " \u{200b} "],
  ["'", "‘", "’"],
  ["s", "S"],
  ["é", "É", "e\u{301}"],
  ["e"],
  ["`"],
]

// Two ways to type one part of a name.
data Part { kind: u8, first_way: u8, second_way: u8 }

test "no way to type its spaces and apostrophes makes another team" (parts: List<Part>) {
  var name = "A", other = "A"
  for part in parts {
    ways = name_parts[part.kind % name_parts.size]
    name.add(ways[part.first_way % ways.size])
    other.add(ways[part.second_way % ways.size])
  }

  expect_one_team("{name}z", "{other}z")
}

test "a name with one part changed, left out or doubled is another team" {
  parts = name_parts.map(ways => ways[0])
  middles = [""] + parts + parts[1..].map(part => part + part)
  rows = middles.map(middle => "2020-01-01,A{middle}z,Ayr,1,0,")
  expect helpers.history_of(rows.map(row => row[..])).teams.size == middles.size + 1
}
