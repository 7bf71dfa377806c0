import random
import time
import ./elo { Formula }
import ./grid { Grid, Span }
import ./history { History }
import ./ledger
import ./listings

pub const header = "date,home,away,home_score,away_score,neutral\n"

pub fn history_of(rows: [Str], first_month: time.Month = 7) -> History {
  ledger.history_of(listings.parse(header + rows.join("\n")), first_month)
}

// A made-up match. There are few teams and dates, so that teams often play twice in a day, and the
// dates fall on both sides of the start of a season.
pub data Game {
  quarter: Quarter,
  home: TeamNumber,
  away_offset: AwayOffset,
  home_score: u16,
  away_score: u16,
  is_neutral: Bool,
}

pub const game_teams = 5
type Quarter = Int where 0 <= it < 20  // Quarters of a year, counted from January 2000.
type TeamNumber = Int where 0 <= it < game_teams
type AwayOffset = Int where 1 <= it < game_teams

// Counts the seasons from 0. They begin in July, which is two quarters into a year.
pub fn season_of_quarter(quarter: Int) -> Int { (quarter + 2) / 4 }

pub fn Game.away(self) -> Int { (@home + @away_offset) % game_teams }

pub fn Game.listing(self) -> listings.Listing {
  listings.Listing {
    date: time.Date { year: 2000 + @quarter / 4, month: 1 + @quarter % 4 * 3, day: 1 },
    home: "{@home}",
    away: "{@away()}",
    is_neutral: @is_neutral,
    score: listings.Score { home: @home_score, away: @away_score },
  }
}

pub fn history_of_games(games: [Game]) -> History {
  ledger.history_of(games.map(game => game.listing()), 7)
}

// A team is replaced each season, and the rest of the five carry on.
pub fn history_of_short_careers(games: [Game]) -> History {
  rows = games.map(game => {
    first = season_of_quarter(game.quarter)
    listings.Listing {
      ..game.listing(),
      home: "{first + game.home}",
      away: "{first + game.away()}",
    }
  })

  ledger.history_of(rows, 7)
}

// Eight teams of unequal strength play 25 rounds in a season. One round in ten has a clash.
pub fn made_up_league(seed: Int, season_count: Size) -> History {
  var rng = random.new(seed)
  var teams = List.filled_by(8, team => team)
  var rows = List<listings.Listing>()
  for round in 0..25 * season_count {
    rng.shuffle(edit teams)
    for n in 0..4 + Int(round % 10 == 9) {
      (home, away) = (teams[n], teams[7 - n])
      rows.push(listings.Listing {
        date: time.Date { year: 2000 + round / 25, month: 9, day: 1 + round % 25 },
        home: "{home}",
        away: "{away}",
        is_neutral: rng.chance(0.1),
        score: listings.Score {
          home: u16(rng.below(3 + home / 2)),
          away: u16(rng.below(2 + away / 2)),
        },
      })
    }
  }

  ledger.history_of(rows, 7)
}

// No formula has more at stake in a match.
pub const wildest = Formula { speed: 100, home_advantage: 0, margin_bonus: 200, fade: 0 }

// This has 72 formulas, which is four full batches and part of another.
pub const small_grid = Grid {
  speed: Span { first: 10, last: 90, step: 40 },
  home_advantage: Span { first: 0, last: 150, step: 50 },
  margin_bonus: Span { first: 0, last: 50, step: 50 },
  fade: Span { first: 0, last: 100, step: 50 },
}
