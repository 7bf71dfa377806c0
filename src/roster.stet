// Finds a history's teams by any spelling of their names.
import ./history { Team }
import ./team_names

pub type Roster { numbers_by_key: Map<Text, u32> }

pub data UnknownTeam { name: Text }

pub fn UnknownTeam.message(self) -> Text { "\"{@name}\" is in no result or fixture" }

pub fn Roster.of(teams: [Team]) -> Roster {
  var numbers_by_key = Map<Text, u32>()
  for number, team in teams { numbers_by_key[team_names.key(team.name)] = u32(number) }
  Roster { numbers_by_key }
}

// Returns the team's position in the list.
pub fn Roster.find(self, name: Str) -> u32? { @numbers_by_key.get(team_names.key(name)) }
