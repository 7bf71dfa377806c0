// Decides which teams are ranked, and in what order.
import ./history { History, Team }

pub type MinMatches = u32 where it >= 1, "must be at least 1"

// `number` is the team's position in History.teams.
pub data Entry { number: Size, team: Team, rating: Int }

// Each list has the highest rating first, and equal ratings in order of name.
pub data Standings { ranked: List<Entry>, provisional: List<Entry>, inactive: List<Entry> }

pub fn is_provisional(team: Team, min_matches: MinMatches) -> Bool { team.played < min_matches }

// A team that has left the competition would otherwise sit in mid-table for ever.
fn is_active(team: Team, history: History) -> Bool {
  history.seasons.last_items(2).any(season => team.last_season == season.year)
}

spec fn entries_of(teams: [Team], ratings: [Int]) -> [Entry] {
  require ratings.size == teams.size

  range_list(0, teams.size)
    .map(number => Entry { number, team: teams[number], rating: ratings[number] })
}

spec fn played_lately(team: Team, history: History) -> Bool {
  any i in max(history.seasons.size - 2, 0)..history.seasons.size {
    team.last_season == history.seasons[i].year
  }
}

pub spec fn is_ranked(team: Team, history: History, min_matches: MinMatches) -> Bool {
  team.played >= min_matches and played_lately(team, history)
}

// One more than the number of ranked teams with a higher rating.
pub spec fn rank_of(rating: Int, history: History, ratings: [Int], min_matches: MinMatches) -> Int {
  require ratings.size == history.teams.size

  1 + entries_of(history.teams, ratings)
    .count(entry => is_ranked(entry.team, history, min_matches) and entry.rating > rating)
}

pub spec fn is_highest_first(entries: [Entry]) -> Bool {
  every j in 0..entries.size {
    every i in 0..j { entries[i].rating >= entries[j].rating }
  }
}

pub fn Standings.of(history: History, ratings: [Int], min_matches: MinMatches) -> Standings {
  require ratings.size == history.teams.size

  spec everyone = entries_of(history.teams, ratings)

  // Each team is in just one list, once, with its own rating.
  claim is_permutation(result.ranked + result.inactive + result.provisional, everyone)

  // No team is ranked on too few matches, and no other is called provisional.
  claim every entry in result.ranked { entry.team.played >= min_matches }
  claim every entry in result.provisional { entry.team.played < min_matches }

  // Every team with too few matches is listed as provisional, with its own rating.
  claim every number, team in history.teams {
    if team.played < min_matches {
      result.provisional.has(Entry { number, team, rating: ratings[number] })
    }
  }

  // Of the rest, just those with a result in the last two seasons are ranked.
  claim every entry in result.ranked { played_lately(entry.team, history) }
  claim every entry in result.inactive {
    entry.team.played >= min_matches and not played_lately(entry.team, history)
  }

  claim is_highest_first(result.ranked)
  claim is_highest_first(result.provisional) and is_highest_first(result.inactive)

  var entries = List.filled_by(ratings.size, number => Entry {
    number,
    team: history.teams[number],
    rating: ratings[number],
  })

  prove entries == everyone
  entries.sort_by(entry => (-entry.rating, entry.team.name[..]))
  established = entries.filter(entry => not is_provisional(entry.team, min_matches))
  standings = Standings {
    ranked: established.filter(entry => is_active(entry.team, history)),
    provisional: entries.filter(entry => is_provisional(entry.team, min_matches)),
    inactive: established.filter(entry => not is_active(entry.team, history)),
  }

  proof {
    prove is_highest_first(entries)
    filter_keeps_order(entries, entry => not is_provisional(entry.team, min_matches))
    filter_keeps_order(established, entry => is_active(entry.team, history))
    filter_keeps_order(established, entry => not is_active(entry.team, history))
    prove is_permutation(standings.ranked + standings.inactive, established)
    prove is_permutation(established + standings.provisional, entries)
    prove is_permutation(standings.ranked + standings.inactive + standings.provisional, entries)
  }

  standings
}

proof fn filter_keeps_order(entries: [Entry], keep: fn(Entry) -> Bool) {
  require is_highest_first(entries)
  claim is_highest_first(entries.filter(keep))
}

// Teams with equal ratings share a rank, as in 1, 2, 2, 4.
pub fn Standings.rank(self, rating: Int) -> Int {
  claim if is_highest_first(@ranked) { result == 1 + @ranked.count(entry => entry.rating > rating) }

  1 + @ranked.partition_point(entry => entry.rating > rating)
}

// Each team's rank, in the order of History.teams. A provisional or inactive team has none.
pub fn ranks_by_team(history: History, ratings: [Int], min_matches: MinMatches) -> List<Int?> {
  require ratings.size == history.teams.size
  claim result.size == ratings.size
  claim every number, rank in result {
    (rank is not none) == is_ranked(history.teams[number], history, min_matches)
  }

  claim every number, rank in result {
    if rank is some(place) {
      place == rank_of(ratings[number], history, ratings, min_matches)
    }
  }

  standings = Standings.of(history, ratings, min_matches)
  prove every rating in ratings {
    rank_of(rating, history, ratings, min_matches)
      == 1 + standings.ranked.count(entry => entry.rating > rating)
  } by {
    only_the_ranked_count(standings, history, ratings, min_matches, rating)
  }

  List<Int?>.filled_by(ratings.size, number => {
    team = history.teams[number]
    if is_provisional(team, min_matches) or not is_active(team, history) { return none }
    standings.rank(ratings[number])
  })
}

proof fn only_the_ranked_count(
  standings: Standings,
  history: History,
  ratings: [Int],
  min_matches: MinMatches,
  rating: Int,
) {
  spec listed = standings.ranked + standings.inactive + standings.provisional

  require ratings.size == history.teams.size,
    is_permutation(listed, entries_of(history.teams, ratings))
  require every entry in standings.ranked { is_ranked(entry.team, history, min_matches) }
  require every entry in standings.inactive { not is_ranked(entry.team, history, min_matches) }
  require every entry in standings.provisional { not is_ranked(entry.team, history, min_matches) }

  claim rank_of(rating, history, ratings, min_matches)
    == 1 + standings.ranked.count(entry => entry.rating > rating)

  prove rank_of(rating, history, ratings, min_matches)
    == 1
      + listed.count(entry => is_ranked(entry.team, history, min_matches) and entry.rating > rating)
  prove standings.inactive.count(
    entry => is_ranked(entry.team, history, min_matches) and entry.rating > rating
  ) == 0
  prove standings.provisional.count(
    entry => is_ranked(entry.team, history, min_matches) and entry.rating > rating
  ) == 0
}
