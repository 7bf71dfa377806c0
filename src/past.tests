import ./helpers { Game, history_of, history_of_games }
import ./standings { Standings }

const no_advantage = Formula { speed: 20, home_advantage: 0, margin_bonus: 0, fade: 50 }

// The lists are for Ayr, Bath, Cork and Derry.
fn past_on(date: Str) -> Past {
  history = history_of([
    "2018-09-01,Ayr,Bath,1,0,",
    "2019-09-01,Bath,Cork,0,0,",
    "2020-09-01,Cork,Derry,0,0,",
  ])
  Past.of(history, time.Date.parse(date) else panic("a date"), no_advantage, 1)
}

test "before the first result, every team is on 1500 and has no rank" {
  past = past_on(each("0001-01-01", "2018-08-31"))
  expect past.ratings == [1500, 1500, 1500, 1500] and past.ranks == [none, none, none, none]
}

test "ratings fade on the date of a season's first result, and not when the season begins" {
  expect past_on("2019-08-31").ratings == [1510, 1490, 1500, 1500]
  expect past_on("2019-09-01").ratings == [1505, 1495, 1500, 1500]
}

test "a team keeps its rank until a second season has a result without it" {
  expect past_on("2020-08-31").ranks == [1, 3, 2, none]
  expect past_on(each("2020-09-01", "9999-12-31")).ranks == [none, 3, 1, 1]
}

test "the past is what the results up to its date would have published by themselves" (
  games: List<Game>,
  last: Game,
  formula: Formula,
) {
  min_matches: MinMatches = each(1, 3)
  history = history_of_games(games)
  past = Past.of(history, last.listing().date, formula, min_matches)

  alone = history_of_games(games.filter(game => game.quarter <= last.quarter))
  ratings = replay.run(alone.seasons, alone.teams.size, formula).ratings.points
  standings = Standings.of(alone, ratings, min_matches)
  for number, team in history.teams {
    rating =
      alone.teams.find_where(other => other.name == team.name).map(at => ratings[at]) else 1500
    entry = standings.ranked.first_where(ranked => ranked.team.name == team.name)
    expect past.ratings[number] == rating
    expect past.ranks[number] == entry.map(ranked => standings.rank(ranked.rating))
  }
}
