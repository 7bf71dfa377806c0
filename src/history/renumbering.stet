// What the search needs to give teams new numbers. careers.stet chooses the numbers, but only this
// module can make a Season. A History's own seasons are never renumbered.
part of history

pub spec fn holds_a_number(team: Int, numbers: [u32], holders: [u32]) -> Bool {
  numbers.get(team) is some(number) and holders.get(number) is some(holder) and holder == team
}

// Each match is the same, but for its teams' numbers, which are their entries in `numbers`.
pub spec fn are_renumbered(matches: [Match], originals: [Match], numbers: [u32]) -> Bool {
  matches.size == originals.size and every i, original in originals {
    played = matches[i]
    numbers.get(original.home) == played.home
      and numbers.get(original.away) == played.away
      and (played.is_neutral, played.outcome, played.day)
        == (original.is_neutral, original.outcome, original.day)
  }
}

// `holders` gives each number's team, which shows that no two of these teams share one.
pub fn Season.renumbered(
  self,
  numbers: [u32],
  holders: ProofOnly<List<u32>>,
  take newcomers: List<u32>,
) -> Season {
  proved require every played in @matches {
    holds_a_number(played.home, numbers, holders) and holds_a_number(played.away, numbers, holders)
  }

  claim are_renumbered(result.matches, @matches, numbers) and result.newcomers == old newcomers

  matches = @matches.map(played => Match {
    ..played,
    home: numbers[played.home],
    away: numbers[played.away],
  })

  Season { year: @year, matches, day_ends: @day_ends, stretches: @stretches, newcomers }
}

// Gives each newcomer the starting rating, in whatever form a replay keeps that.
pub inline fn start_newcomers<T: Plain>(edit ratings: [T], newcomers: [u32], start: T) {
  claim every team, rating in ratings {
    identical(
      rating,
      if any number in newcomers { number == team } { start } else { (old ratings)[team] },
    )
  }

  for number in newcomers { ratings[number] = start }
}
