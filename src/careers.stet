// Gives the teams new numbers for the search, which has to fade a rating for each number before
// each season. A team only holds one from its first season to its last, and then it passes to a
// newcomer. So the search pays for the most careers that overlap, and not for every name in the
// file.
import ./history { Match, Season }
import ./rules { Point }

pub data Renumbered { seasons: List<Season>, team_count: Size }

pub fn renumber(seasons: [Season], team_count: Size) -> Renumbered {
  last_seasons = find_last_seasons(seasons, team_count)
  var register = Register { numbers: List.filled(team_count, 0) }, renumbered = List<Season>()
  for now, season in seasons {
    newcomers = register.admit(season.matches, now, last_seasons)
    renumbered.push(season.renumbered(register.numbers, newcomers))
  }

  Renumbered { seasons: renumbered, team_count: register.holders.size }
}

// For each team, the position of the last season that it played in.
fn find_last_seasons(seasons: [Season], team_count: Size) -> List<Int> {
  var last_seasons = List.filled(team_count, -1)
  for now, season in seasons {
    for played in season.matches {
      last_seasons[played.home] = now
      last_seasons[played.away] = now
    }
  }

  last_seasons
}

// Each number's team, and each team's number. The latter means nothing unless the team holds it.
type Register { holders: List<u32> = [], numbers: List<u32> }

fn Register.has(self, team: u32) -> Bool { @holders.get(@numbers[team]) == team }

// Gives a number to each of the season's teams that has none, and returns those numbers.
fn Register.admit(edit self, matches: [Match], now: Size, last_seasons: [Int]) -> List<u32> {
  var newcomers = List<u32>(), free: Size = 0
  for played in matches {
    for team in [played.home, played.away] {
      if @has(team) { continue }
      while free < @holders.size and last_seasons[@holders[free]] >= now { free += 1 }
      if free == @holders.size { @holders.push(team) } else { @holders[free] = team }
      @numbers[team] = u32(free)
      newcomers.push(u32(free))
    }
  }

  newcomers
}
