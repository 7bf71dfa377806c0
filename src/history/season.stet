// A season: its matches in order of date, and cut into days.
part of history

// `home` and `away` are positions in History.teams.
pub data Pairing { home: u32, away: u32, is_neutral: Bool }

// It has a Pairing's fields in place of a Pairing, whose padding would make it a third larger.
pub data Match { home: u32, away: u32, is_neutral: Bool, outcome: Outcome, day: SeasonDay }
  where home != away

pub spec fn Match.has(self, team: Int) -> Bool { @home == team or @away == team }

pub fn Match.pairing(self) -> Pairing {
  Pairing { home: @home, away: @away, is_neutral: @is_neutral }
}

pub type Season {
  pub readonly year: Int,  // The one in which it began.
  pub readonly matches: List<Match>,
  pub readonly day_ends: List<Size>,
  pub readonly stretches: List<Stretch>,
  // The numbers that pass to another team as it begins. Only careers.stet's seasons have any.
  pub readonly newcomers: List<u32> = [],
}
  claim matches_are_in_day_order(@matches) and is_cut_into_days(@matches, @day_ends)
  claim stretches.cover(@stretches, @matches, @matches.size)

pub spec fn matches_are_in_day_order(matches: [Match]) -> Bool {
  every j in 0..matches.size {
    every i in 0..j { matches[i].day <= matches[j].day }
  }
}

pub spec fn day_start(day_ends: [Size], number: Int) -> Int {
  if 0 < number <= day_ends.size { day_ends[number - 1] } else { 0 }
}

// There's at least one day, and each has every match of one date, and no other.
pub spec fn is_cut_into_days(matches: [Match], day_ends: [Size]) -> Bool {
  day_ends.size > 0
    and day_ends[day_ends.size - 1] == matches.size
    and every number, end in day_ends { is_a_day(matches, day_start(day_ends, number), end) }
}

pub spec fn is_a_day(matches: [Match], start: Int, end: Int) -> Bool {
  0 <= start < end <= matches.size
    and every i, played in matches { (played.day == matches[start].day) == (start <= i < end) }
}

// The matches may be in any order.
pub fn Season.of(year: Int, take matches: List<Match>, edit appearances: Appearances) -> Season {
  require not matches.is_empty()

  // No match is lost, repeated or changed.
  claim result.year == year and is_permutation(result.matches, old matches)
  claim result.newcomers.is_empty()

  if not has_rising_days(matches) { matches.sort_by_int(played => played.day) }
  day_ends = find_day_ends(matches)
  arranged = stretches.arrange(edit matches, day_ends, edit appearances)
  Season { year, matches, day_ends, stretches: arranged }
}

fn has_rising_days(matches: [Match]) -> Bool {
  claim if result { matches_are_in_day_order(matches) }

  for at in 1..matches.size {
    if matches[at - 1].day > matches[at].day { return false }
  }

  true
}

fn find_day_ends(matches: [Match]) -> List<Size> {
  proved require matches_are_in_day_order(matches) and matches.size > 0
  claim is_cut_into_days(matches, result)

  var ends = List<Size>()
  for at in 1..matches.size {
    if matches[at - 1].day != matches[at].day { ends.push(at) }
  }

  ends.push(matches.size)
  ends
}
