// Writes the report, as plain text.
import time
import unicode
import ./account { Account, Cause, Encounter }
import ./accuracy { Accuracy, Tally }
import ./elo { Formula }
import ./findings { Findings, Settings }
import ./grid { Grid, Span }
import ./history { Fixture, History, Season, Team }
import ./odds { DrawRate, Odds, Preview, Week }
import ./past { Past }
import ./standings { Entry, MinMatches, Standings }
import ./tuning { Tuned }

pub fn write(history: History, settings: Settings, findings: Findings) -> Text {
  min_matches = settings.min_matches
  var sections = List<Text>()
  sections.push(formula_section(history, settings.grid, findings.tuned, findings.draw_rate))
  sections.push(rankings_section(history, findings.standings, min_matches, findings.past))
  sections.push(odds_section(history, findings.week, min_matches))
  if not findings.on_request.is_empty() {
    sections.push(requests_section(history, findings.on_request, min_matches))
  }

  sections.push(accuracy_section(findings.accuracy))
  if findings.account is some(account) {
    sections.push(account_section(history, account, findings.tuned, min_matches))
  }

  sections.join("\n")
}

fn formula_section(history: History, grid: Grid, tuned: Tuned, draw_rate: DrawRate) -> Text {
  Formula { speed, home_advantage, margin_bonus, fade } = tuned.replay.ratings.formula
  rows: [List<Text>; 4] = [
    [
      "Update speed",
      "{speed}",
      "points at stake in a match",
      range_note(speed, grid.speed, 1, elo.max_speed),
    ],
    [
      "Home advantage",
      "{home_advantage}",
      "points",
      range_note(home_advantage, grid.home_advantage, 0, elo.max_advantage),
    ],
    [
      "Winning margin",
      "{margin_bonus}%",
      "more for each doubling",
      range_note(margin_bonus, grid.margin_bonus, 0, elo.max_bonus),
    ],
    [
      "Off-season fading",
      "{fade}%",
      "of the way back to 1500",
      range_note(fade, grid.fade, 0, 100),
    ],
  ]
  formulas = counted(grid.size(), "formula", "formulas")
  matches = describe(history, history.seasons[..tuned.tuning_count])
  month = time.month_names[history.first_month - 1]
  draws = "{with_places(draw_rate, 2)}%"
  "FORMULA, the best of {formulas} on {matches}\n"
    + unicode.format_table(rows, [:left, :right])
    + "Seasons begin in {month}. Equal sides draw {draws} of the time.\n"
}

// A winner at an end of its range may have a better neighbor, unless the setting goes no further.
fn range_note(value: Int, tried: Span, lowest: Int, highest: Int) -> Text {
  if tried.size() == 1 { return "(fixed)" }
  could_be_lower = value == tried.first and value > lowest
  could_be_higher = value + tried.step > tried.last and value < highest
  if could_be_lower or could_be_higher {
    "(at an end of {tried}, so try wider)"
  } else {
    "(tried {tried})"
  }
}

// With a `past`, the lists also show what has moved since then.
fn rankings_section(
  history: History,
  standings: Standings,
  min_matches: MinMatches,
  past: Past?,
) -> Text {
  latest = history.latest_result else panic("a tuned history has results")
  since = past.map(then => ", with changes since {then.date}") else ""
  var text = "RANKINGS after the matches of {latest}{since}\n"
  if standings.ranked.is_empty() {
    text.add("No active team has played enough matches to be ranked.\n")
  } else {
    text.add(team_list(standings.ranked, ranked_columns, history, standings, past))
  }

  if not standings.provisional.is_empty() {
    text.add("\nPROVISIONAL, with fewer than {counted(min_matches, "match", "matches")}\n")
    text.add(team_list(standings.provisional, unranked_columns, history, standings, past))
  }

  if not standings.inactive.is_empty() {
    text.add("\nINACTIVE, with no result in the last two seasons\n")
    text.add(team_list(standings.inactive, unranked_columns, history, standings, past))
  }

  text
}

table Column  | heading: Str  | align: unicode.Align | needs_past: Bool {
  rank        | "Rank"        | :right               | false
  move        | "Move"        | :right               | true
  team        | "Team"        | :left                | false
  rating      | "Rating"      | :right               | false
  change      | "Change"      | :right               | true
  played      | "Played"      | :right               | false
  last_season | "Last season" | :left                | false
}

const ranked_columns: [Column] = [:rank, :move, :team, :rating, :change, :played]
const unranked_columns: [Column] = [:team, :rating, :change, :played, :last_season]

fn team_list(
  entries: [Entry],
  columns: [Column],
  history: History,
  standings: Standings,
  past: Past?,
) -> Text {
  shown = columns.filter(column => past is not none or not column.needs_past)
  var rows: List<List<Text>> = [shown.map(column => "{column.heading}")]
  for entry in entries {
    rows.push(shown.map(column => column.cell(entry, history, standings, past)))
  }

  unicode.format_table(rows, shown.map(column => column.align))
}

inline fn Column.cell(
  self,
  entry: Entry,
  history: History,
  standings: Standings,
  past: Past?,
) -> Text {
  match self {
    :rank => "{standings.rank(entry.rating)}"
    :team => entry.team.name
    :rating => "{entry.rating}"
    :played => "{entry.team.played}"
    :last_season => entry.team.last_season.map(year => history.season_name(year)) else "none"
    :move => {
      then = past else panic("it's only shown with a past")
      then.places_climbed(entry, standings.rank(entry.rating)).map(signed) else "new"
    }
    :change => signed((past else panic("it's only shown with a past")).points_gained(entry))
  }
}

fn signed(number: Int) -> Text {
  if number > 0 { "+{number}" } else { "{number}" }
}

fn odds_section(history: History, week: Week, min_matches: MinMatches) -> Text {
  var text = "NEXT WEEK'S ODDS\n"
  if week.previews.is_empty() {
    text.add("No fixtures follow the latest result. List them as rows with blank scores.\n")
  } else {
    text.add(odds_table(history, week.previews, min_matches))
  }

  if week.overdue > 0 {
    overdue = counted(week.overdue, "fixture", "fixtures")
    text.add("Left out: {overdue} dated on or before the latest result.\n")
  }

  text
}

fn requests_section(history: History, previews: [Preview], min_matches: MinMatches) -> Text {
  "ODDS ON REQUEST\n" + odds_table(history, previews, min_matches)
}

fn odds_table(history: History, previews: [Preview], min_matches: MinMatches) -> Text {
  var rows: List<List<Text>> = [["Date", "Home", "Away", "Home win", "Draw", "Away win"]]
  for preview in previews {
    Fixture { date, pairing } = preview.fixture
    Odds { home, draw, away } = preview.odds
    home_name = marked_name(history.teams[pairing.home], min_matches)
    away_name = marked_name(history.teams[pairing.away], min_matches)
    var row: List<Text> = ["{date}", home_name, away_name, "{home}%", "{draw}%", "{away}%"]
    if pairing.is_neutral { row.push("neutral ground") }
    rows.push(row)
  }

  unicode.format_table(rows, [:left, :left, :left, :right, :right, :right])
}

fn marked_name(team: Team, min_matches: MinMatches) -> Text {
  if standings.is_provisional(team, min_matches) { "{team.name} (provisional)" } else { team.name }
}

fn accuracy_section(accuracy: Accuracy) -> Text {
  var rows: List<List<Text>> = [
    ["Season", "Matches", "Error", "Baseline", "Home won", "Favorite won", bar_scale],
  ]
  for season in accuracy.seasons { rows.push(accuracy_row(season.name, season.tally)) }
  rows.push(accuracy_row("All", accuracy.overall))
  "ACCURACY on the seasons that were kept out of the tuning\n"
    + unicode.format_table(rows, [:left, :right, :right, :right, :right, :right])
    + "Error is the mean squared error, so lower is better. The baseline knows only who is at home.\n"
    + "The percentages leave out drawn matches.\n"
}

const bar_scale = "0%         50%        100%"

fn accuracy_row(name: Str, tally: Tally) -> List<Text> {
  var row: List<Text> = [
    name,
    tally.matches.with_commas(),
    tally.mean_error().to_fixed(4),
    tally.mean_baseline_error().to_fixed(4),
    percent(tally.home_rate()),
    percent(tally.favorite_rate()),
  ]
  if tally.decided > 0 {
    length = (bar_scale.size * tally.favorite_wins + tally.decided / 2) / tally.decided
    row.push("█".repeat(length) + "·".repeat(bar_scale.size - length))
  }

  row
}

fn percent(rate: F64?) -> Text {
  rate.map(fraction => "{(100.0 * fraction).to_fixed(1)}%") else "-"
}

fn account_section(
  history: History,
  account: Account,
  tuned: Tuned,
  min_matches: MinMatches,
) -> Text {
  var rows: List<List<Text>> = [
    [
      "Date", "Opponent", "Ground", "Score", "Their rating", "Expected", "Stake", "Change",
      "Rating",
    ],
  ]
  var rating = account.opening
  for line in account.lines {
    rating += line.change
    rows.push(
      ["{line.date}"] + cause_cells(line.cause, history) + [signed(line.change), "{rating}"]
    )
  }

  // The heading is a table too, so that a control character in the name is replaced as elsewhere.
  name = marked_name(history.teams[account.team], min_matches)
  var text = unicode.format_table([["ACCOUNT of {name}, from {account.opening} to {rating}"]], [])
  if account.lines.is_empty() { return text + "Nothing to show.\n" }
  text.add(unicode.format_table(rows, [
    :left,
    :left,
    :left,
    :right,
    :right,
    :right,
    :right,
    :right,
    :right,
  ]))

  last_tuned = history.seasons[tuned.tuning_count - 1].year
  if account.lines.any(
    line => line.cause is :played(_) and history.season_of(line.date) <= last_tuned
  ) {
    text.add("Matches up to {history.season_name(last_tuned)} were used in the tuning.\n")
  }

  text
}

fn cause_cells(cause: Cause, history: History) -> List<Text> {
  match cause {
    :fading => ["(fading)", "", "", "", "", ""]
    :played(Encounter { opponent, ground, scored, conceded, their_rating, expected, stake }) => [
      history.teams[opponent].name,
      ground.name,
      "{scored}-{conceded}",
      "{their_rating}",
      with_places(expected, 4),
      with_places(stake, 2),
    ]
  }
}

// With two places, 1875 is "18.75".
fn with_places(units: Size, places: Size) -> Text {
  one = 10.pow(places)
  "{units / one}.{(units % one).zero_pad(places)}"
}

// Such as "1,140 matches from 2017-18 to 2019-20".
fn describe(history: History, seasons: [Season]) -> Text {
  matches = counted(seasons.sum(season => season.matches.size), "match", "matches")
  first = history.season_name(seasons[0].year)
  last = history.season_name(seasons[seasons.size - 1].year)
  if seasons.size == 1 { "{matches} in {first}" } else { "{matches} from {first} to {last}" }
}

fn counted(count: Int, singular: Str, plural: Str) -> Text {
  "{count.with_commas()} {if count == 1 { singular } else { plural }}"
}
