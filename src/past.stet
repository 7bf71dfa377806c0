// The ratings and ranks on an earlier date, for --since to compare with today's.
import time
import ./elo { Formula }
import ./history { History }
import ./replay
import ./standings { Entry, MinMatches, Standings }

// Both lists are in the order of History.teams. A provisional or inactive team has no rank.
pub data Past { date: time.Date, ratings: List<Int>, ranks: List<Int?> }

pub fn Past.of(
  history: History,
  date: time.Date,
  formula: Formula,
  min_matches: MinMatches,
) -> Past {
  earlier = history.until(date)
  ratings = replay.run(earlier.seasons, earlier.teams.size, formula).ratings.points
  standings = Standings.of(earlier, ratings, min_matches)
  var ranks = List<Int?>.filled(ratings.size, none)
  for entry in standings.ranked { ranks[entry.number] = standings.rank(entry.rating) }
  Past { date, ratings, ranks }
}

pub fn Past.points_gained(self, now: Entry) -> Int { now.rating - @ratings[now.number] }

// It's none for a team that had no rank then.
pub fn Past.places_climbed(self, now: Entry, rank_now: Int) -> Int? {
  @ranks[now.number].map(rank_then => rank_then - rank_now)
}
