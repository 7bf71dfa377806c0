// Decides which teams are ranked, and in what order.
import ./history { History, Team }

pub type MinMatches = u32 where it >= 1, "must be at least 1"

pub data Entry { team: Team, rating: Int }

// Each list has the highest rating first, and equal ratings in order of name.
pub data Standings { ranked: List<Entry>, provisional: List<Entry>, inactive: List<Entry> }

pub fn is_provisional(team: Team, min_matches: MinMatches) -> Bool { team.played < min_matches }

// A team that has left the competition would otherwise sit in mid-table for ever.
fn is_active(team: Team, history: History) -> Bool {
  history.seasons.last_items(2).any(season => team.last_season == season.year)
}

pub fn Standings.of(history: History, ratings: [Int], min_matches: MinMatches) -> Standings {
  require ratings.size == history.teams.size

  // No team is ranked on too few matches, and no other is called provisional.
  claim every entry in result.ranked { entry.team.played >= min_matches }
  claim every entry in result.provisional { entry.team.played < min_matches }

  // Every team with too few matches is listed as provisional, with its own rating.
  claim every number, team in history.teams {
    if team.played < min_matches {
      result.provisional.has(Entry { team, rating: ratings[number] })
    }
  }

  var entries =
    List.filled_by(ratings.size, i => Entry { team: history.teams[i], rating: ratings[i] })
  entries.sort_by(entry => (-entry.rating, entry.team.name[..]))
  established = entries.filter(entry => not is_provisional(entry.team, min_matches))
  Standings {
    ranked: established.filter(entry => is_active(entry.team, history)),
    provisional: entries.filter(entry => is_provisional(entry.team, min_matches)),
    inactive: established.filter(entry => not is_active(entry.team, history)),
  }
}

// Teams with equal ratings share a rank, as in 1, 2, 2, 4.
pub fn Standings.rank(self, rating: Int) -> Int {
  1 + @ranked.partition_point(entry => entry.rating > rating)
}
