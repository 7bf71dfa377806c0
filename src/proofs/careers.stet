part of careers

// The team plays in the season at this position, or in a later one.
spec fn is_still_playing(team: Int, now: Int, last_seasons: [Int]) -> Bool {
  last_seasons.get(team) is some(last) and last >= now
}

spec fn are_still_playing(matches: [Match], now: Int, last_seasons: [Int]) -> Bool {
  every played in matches {
    is_still_playing(played.home, now, last_seasons)
      and is_still_playing(played.away, now, last_seasons)
  }
}

spec fn Register.has(self, team: Int) -> Bool { holds_a_number(team, @numbers, @holders) }

// No team holds two numbers.
spec fn Register.is_sound(self) -> Bool {
  every number, team in @holders { team < @numbers.size and @numbers[team] == number }
}

// Just the newcomers' numbers have changed hands, and none was taken from a team that still needs
// it.
spec fn Register.follows(
  self,
  before: Register,
  newcomers: [u32],
  now: Int,
  last_seasons: [Int],
) -> Bool {
  @is_sound()
    and before.is_sound()
    and (every number in newcomers { number < @holders.size })
    and (every number, team in @holders {
      if any new in newcomers { new == number } {
        not before.has(team) and is_still_playing(team, now, last_seasons)
      } else {
        before.holders.get(number) == team
      }
    })
    and every number, team in before.holders {
      if is_still_playing(team, now, last_seasons) { @holders.get(number) == team }
    }
}

// The two replays have the same error, and each number has its holder's rating. A team that's still
// to play and has no number hasn't begun.
spec fn Register.links(
  self,
  at: Point,
  twin: Point,
  formula: Formula,
  now: Int,
  last_seasons: [Int],
) -> Bool {
  twin.error(formula) == at.error(formula)
    and (every number, team in @holders {
      twin.rating(formula, number) == at.rating(formula, team)
    })
    and every team in 0..last_seasons.size {
      if last_seasons[team] >= now and not @has(team) {
        at.rating(formula, team) == starting_rating
      }
    }
}

proof fn matches_keep_the_link(
  register: Register,
  opening: Point,
  twin: Point,
  formula: Formula,
  last_seasons: [Int],
  count: Int,
) {
  require opening.played == 0, twin.played == 0, 0 <= count <= opening.matches().size
  require register.is_sound(), are_renumbered(twin.matches(), opening.matches(), register.numbers)
  require every played in opening.matches() {
    register.has(played.home) and register.has(played.away)
  }

  require register.links(opening, twin, formula, opening.season, last_seasons)
  decreases count
  claim register.links(opening.plus(count), twin.plus(count), formula, opening.season, last_seasons)

  if count == 0 { return }
  spec last = count - 1
  spec dawn = rules.morning(opening.matches(), last)
  matches_keep_the_link(register, opening, twin, formula, last_seasons, dawn)
  matches_keep_the_link(register, opening, twin, formula, last_seasons, last)
  prove twin.plus(last).forecast(formula) == opening.plus(last).forecast(formula)
}

proof fn season_keeps_the_link(
  before: Register,
  register: Register,
  seasons: [Season],
  twins: [Season],
  formula: Formula,
  now: Int,
  last_seasons: [Int],
) {
  require 0 <= now < min(seasons.size, twins.size), seasons[now].newcomers.is_empty()
  require register.follows(before, twins[now].newcomers, now, last_seasons)
  require are_renumbered(twins[now].matches, seasons[now].matches, register.numbers)
  require every played in seasons[now].matches {
    register.has(played.home) and register.has(played.away)
  }

  require before.links(
    rules.eve_of(seasons, now),
    rules.eve_of(twins, now),
    formula,
    now,
    last_seasons,
  )
  claim register.links(
    rules.eve_of(seasons, now + 1),
    rules.eve_of(twins, now + 1),
    formula,
    now + 1,
    last_seasons,
  )

  spec opening = Point { seasons, season: now, played: 0 }
  spec twin = Point { ..opening, seasons: twins }

  // A newcomer's number is set to the starting rating, which is what its team still has.
  prove register.links(opening, twin, formula, now, last_seasons)
  matches_keep_the_link(register, opening, twin, formula, last_seasons, seasons[now].matches.size)
}
