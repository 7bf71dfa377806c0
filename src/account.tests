import ./helpers { Game, history_of_games, season_of_quarter }
import ./ledger
import ./past { Past }

// There's one for each team of the games' history, in its order.
fn accounts_of(games: [Game], formula: Formula, since: time.Date? = none) -> List<Account> {
  rows = games.map(game => game.listing())
  history = ledger.history_of(rows, 7)
  history.teams.map(
    team => Account.of(history, Scorebook.of(team.name, rows, history), formula, since)
  )
}

test "an account goes from the rating then to the published rating" (
  games: List<Game>,
  last: Game?,
  formula: Formula,
) {
  history = history_of_games(games)
  published = replay.run(history.seasons, history.teams.size, formula).ratings.points
  since = last.map(game => game.listing().date)
  past = since.map(date => Past.of(history, date, formula, 1))
  for team, account in accounts_of(games, formula, since) {
    expect account.opening == (past.map(then => then.ratings[team]) else 1500)
    expect account.opening + account.lines.sum(line => line.change) == published[team]
  }
}

test "a reader can check each change, and finds its opposite in the opponent's account" (
  games: List<Game>,
  formula: Formula,
) {
  accounts = accounts_of(games, formula)
  for account in accounts {
    for line in account.lines {
      :played(ours) = line.cause else continue
      actual = 5000 * ((Int(ours.scored) - Int(ours.conceded)).sign() + 1)
      expect F64(line.change) == (F64(ours.stake * (actual - ours.expected)) / 1e6).round()
      expect accounts[ours.opponent].lines.any(other => {
        other.cause is :played(theirs)
          and (other.date, other.change) == (line.date, -line.change)
          and (theirs.opponent, theirs.scored, theirs.conceded)
            == (account.team, ours.conceded, ours.scored)
      })
    }
  }
}

// The lines that README.md calls for, without their points, and with none of the program's code.
fn plain_outline(games: [Game], team: Int) -> List<Text> {
  var outline = List<Text>(), season = -1
  for quarter in 0..20 {
    today = games.filter(game => game.quarter == quarter)
    date = (today.first() else continue).listing().date
    has_played = games.any(game => game.quarter < quarter and [game.home, game.away()].has(team))
    if season_of_quarter(quarter) != season and has_played { outline.push("{date} fading") }
    season = season_of_quarter(quarter)

    var sides = List<(Int, Str, u16, u16)>()
    for game in today {
      (here, there) = if game.is_neutral { ("neutral", "neutral") } else { ("home", "away") }
      if game.home == team {
        sides.push((game.away(), here, game.home_score, game.away_score))
      }

      if game.away() == team {
        sides.push((game.home, there, game.away_score, game.home_score))
      }
    }

    for (opponent, ground, ours, theirs) in sides.sorted() {
      outline.push("{date} {opponent} {ground} {ours}-{theirs}")
    }
  }

  outline
}

test "each result and each fading after the first has a line, in order" (
  games: List<Game>,
  formula: Formula,
) {
  teams = history_of_games(games).teams
  for account in accounts_of(games, formula) {
    outline = account.lines.map(line => match line.cause {
      :fading => "{line.date} fading"
      :played(Encounter { opponent, ground, scored, conceded, .. }) =>
        "{line.date} {teams[opponent].name} {ground.name} {scored}-{conceded}"
    })

    expect outline == plain_outline(games, teams[account.team].name.to_int() else panic("a number"))
  }
}
