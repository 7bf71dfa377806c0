import time
import ./history { History }
import ./ledger
import ./listings

pub const header = "date,home,away,home_score,away_score,neutral\n"

pub fn history_of(rows: [Str], first_month: time.Month = 7) -> History {
  ledger.history_of(listings.parse(header + rows.join("\n")), first_month)
}

// A made-up match. There are few teams and dates, so that teams often play twice in a day, and the
// dates fall on both sides of the start of a season.
pub data Game {
  quarter: Quarter,
  home: TeamNumber,
  away_offset: AwayOffset,
  home_score: u16,
  away_score: u16,
  is_neutral: Bool,
}

pub const game_teams = 5
type Quarter = Int where 0 <= it < 20
type TeamNumber = Int where 0 <= it < game_teams
type AwayOffset = Int where 1 <= it < game_teams

pub fn Game.away(self) -> Int { (@home + @away_offset) % game_teams }

pub fn Game.listing(self) -> listings.Listing {
  listings.Listing {
    date: time.Date { year: 2000 + @quarter / 4, month: 1 + @quarter % 4 * 3, day: 1 },
    home: "{@home}",
    away: "{@away()}",
    is_neutral: @is_neutral,
    score: listings.Score { home: @home_score, away: @away_score },
  }
}

pub fn history_of_games(games: [Game]) -> History {
  ledger.history_of(games.map(game => game.listing()), 7)
}
