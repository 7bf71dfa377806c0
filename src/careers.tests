import ./elo { Formula }
import ./helpers { Game, history_of, history_of_short_careers }
import ./replay

test "every match has the same forecast under the new numbers" (
  games: List<Game>,
  formula: Formula,
) {
  history = history_of_short_careers(games)
  renumbered = renumber(history.seasons, history.teams.size)
  expect replay.run(renumbered.seasons, renumbered.team_count, formula).forecasts_by_season
    == replay.run(history.seasons, history.teams.size, formula).forecasts_by_season
}

fn has_played(team: Int, seasons: [Season]) -> Bool {
  seasons.any(season => season.matches.any(played => played.home == team or played.away == team))
}

test "there are only as many numbers as careers that overlap" (games: List<Game>) {
  history = history_of_short_careers(games)
  (seasons, teams) = (history.seasons, List.filled_by(history.teams.size, team => team))
  overlaps = List.filled_by(
    seasons.size,
    now => teams.count(
      team => has_played(team, seasons[..now + 1]) and has_played(team, seasons[now..])
    ),
  )
  expect renumber(seasons, teams.size).team_count == (overlaps.max() else 0)
}

test "a team keeps its number through a season off, and a fixture gives none" {
  history = history_of([
    "2019-01-01,Elgin,Fife,,,",
    "2020-01-01,Ayr,Bath,1,0,",
    "2021-01-01,Cork,Derby,1,0,",
    "2022-01-01,Cork,Ayr,1,0,",
  ])
  renumbered = renumber(history.seasons, history.teams.size)
  expect renumbered.seasons.map(season => (season.matches[0].home, season.matches[0].away))
    == [(0, 1), (1, 2), (1, 0)]
  expect renumbered.seasons.map(season => season.newcomers) == [[0, 1], [1, 2], []]
  expect renumbered.team_count == 3
}
