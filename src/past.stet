// The ratings and ranks on an earlier date, for --since to compare with today's.
import time
import ./elo { Formula }
import ./history { History }
import ./replay
import ./rules
import ./standings { Entry, MinMatches }

// Both lists are in the order of History.teams. A provisional or inactive team has no rank.
pub data Past { date: time.Date, ratings: List<Int>, ranks: List<Int?> }

pub fn Past.of(
  history: History,
  date: time.Date,
  formula: Formula,
  min_matches: MinMatches,
) -> Past {
  // They're what the rules give for the results up to the date, so no later one has a say.
  claim result.date == date and result.ratings.size == history.teams.size
  claim every team, rating in result.ratings {
    rating == rules.end_of(history.until(date).seasons).rating(formula, team)
  }

  claim result.ranks == standings.ranks_by_team(history.until(date), result.ratings, min_matches)

  earlier = history.until(date)
  ratings = replay.run(earlier.seasons, earlier.teams.size, formula).ratings.points
  Past { date, ratings, ranks: standings.ranks_by_team(earlier, ratings, min_matches) }
}

pub fn Past.points_gained(self, now: Entry) -> Int { now.rating - @ratings[now.number] }

// It's none for a team that had no rank then.
pub fn Past.places_climbed(self, now: Entry, rank_now: Int) -> Int? {
  @ranks[now.number].map(rank_then => rank_then - rank_now)
}
