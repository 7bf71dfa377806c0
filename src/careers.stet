// Gives the teams new numbers for the search, which has to fade a rating for each number before
// each season. A team only holds one from its first season to its last, and then it passes to a
// newcomer. So the search pays for the most careers that overlap, and not for every name in the
// file.
import ./elo { Formula, starting_rating }
import ./history { Match, Season, are_renumbered, holds_a_number }
import ./rules { Point }

part proofs/careers

pub data Renumbered { seasons: List<Season>, team_count: Size }

pub fn renumber(seasons: [Season], team_count: Size) -> Renumbered {
  proved require history.keep_their_numbers(seasons)

  // So the best formula is the same.
  claim every formula: Formula {
    rules.total_error(formula, result.seasons) == rules.total_error(formula, seasons)
  }

  last_seasons = find_last_seasons(seasons, team_count)
  var register = Register { numbers: List.filled(team_count, 0) }, renumbered = List<Season>()
  for now, season in seasons {
    invariant every formula: Formula {
      register.links(
        rules.eve_of(seasons, now),
        rules.end_of(renumbered),
        formula,
        now,
        last_seasons,
      )
    }

    spec (before, earlier) = (register, renumbered)
    newcomers = register.admit(season.matches, now, last_seasons)
    renumbered.push(season.renumbered(register.numbers, proof_only(register.holders), newcomers))
    prove every formula: Formula {
      register.links(
        rules.eve_of(seasons, now + 1),
        rules.end_of(renumbered),
        formula,
        now + 1,
        last_seasons,
      )
    } by {
      rules.same_past_same_ratings(formula, rules.end_of(earlier), rules.eve_of(renumbered, now))
      season_keeps_the_link(before, register, seasons, renumbered, formula, now, last_seasons)
    }
  }

  Renumbered { seasons: renumbered, team_count: register.holders.size }
}

// For each team, the position of the last season that it played in.
fn find_last_seasons(seasons: [Season], team_count: Size) -> List<Int> {
  claim every now, season in seasons { are_still_playing(season.matches, now, result) }

  var last_seasons = List.filled(team_count, -1)
  for now, season in seasons {
    for played in season.matches {
      last_seasons[played.home] = now
      last_seasons[played.away] = now
    }
  }

  last_seasons
}

// Each number's team, and each team's number. The latter means nothing unless the team holds it.
type Register { holders: List<u32> = [], numbers: List<u32> }

// Gives a number to each of the season's teams that has none, and returns those numbers.
fn Register.admit(edit self, matches: [Match], now: Size, last_seasons: [Int]) -> List<u32> {
  proved require @is_sound() and are_still_playing(matches, now, last_seasons)
  claim @follows(old self, result, now, last_seasons)
  claim every played in matches { @has(played.home) and @has(played.away) }

  spec first = self
  var newcomers = List<u32>(), free: Size = 0
  for played in matches {
    @admit_team(played.home, now, last_seasons, edit free, edit newcomers, proof_only(first))
    @admit_team(played.away, now, last_seasons, edit free, edit newcomers, proof_only(first))
  }

  newcomers
}

// No number below `free` is to be had this season.
inline fn Register.admit_team(
  edit self,
  team: u32,
  now: Size,
  last_seasons: [Int],
  edit free: Size,
  edit newcomers: List<u32>,
  first: ProofOnly<Register>,
) {
  proved require @follows(first, newcomers, now, last_seasons)
    and is_still_playing(team, now, last_seasons)
  claim @follows(first, newcomers, now, last_seasons) and @has(team)
  claim every other: Int {
    if (old self).has(other) and is_still_playing(other, now, last_seasons) { @has(other) }
  }

  if @holders.get(@numbers[team]) == team { return }
  while free < @holders.size and last_seasons[@holders[free]] >= now { free += 1 }
  if free == @holders.size { @holders.push(team) } else { @holders[free] = team }
  @numbers[team] = u32(free)
  newcomers.push(u32(free))
}
