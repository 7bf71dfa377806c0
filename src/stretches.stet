// Cuts a season into stretches, so that the fast replays don't have to take a day at a time.
//
// A date doesn't say which of its matches came first, so a day's matches count as simultaneous.
// That only matters to a *clash*: those of a day's matches that have a team that plays more than
// once in it. A clash comes last in its day. The other matches are in no particular order, and can
// be played one by one.
import ./history { Match, day_start, is_cut_into_days }

// A clash, or the matches between two clashes.
pub data Stretch { start: Size, end: Size, is_clash: Bool }

// What's left of it, which may be nothing, if the season ends after `count` matches.
pub fn Stretch.cut_short(self, count: Size) -> Stretch {
  Stretch { ..self, start: min(@start, count), end: min(@end, count) }
}

pub spec fn share_a_team(a: Match, b: Match) -> Bool { a.has(b.home) or a.has(b.away) }

// Match `at` can be forecast once the first `played` are over: they have every earlier day, and
// nothing of its own day that moves either of its teams.
pub spec fn is_ready(matches: [Match], played: Int, at: Int) -> Bool {
  0 <= played <= at < matches.size
    and matches[played].day == matches[at].day
    and every i in 0..played {
      if matches[i].day == matches[at].day { not share_a_team(matches[i], matches[at]) }
    }
}

pub spec fn Stretch.suits(self, matches: [Match]) -> Bool {
  @start <= @end <= matches.size and every at in @start..@end {
    is_ready(matches, if @is_clash { @start } else { at }, at)
  }
}

pub spec fn next_start(stretches: [Stretch], count: Int) -> Int {
  if 0 < count <= stretches.size { stretches[count - 1].end } else { 0 }
}

// The stretches follow one another up to `end`.
pub spec fn cover(stretches: [Stretch], matches: [Match], end: Int) -> Bool {
  next_start(stretches, stretches.size) == end and every i, stretch in stretches {
    stretch.start == next_start(stretches, i) and stretch.end <= end and stretch.suits(matches)
  }
}

// Moves each clash to the end of its day.
pub fn arrange(
  edit matches: [Match],
  day_ends: [Size],
  edit appearances: Appearances,
) -> List<Stretch> {
  proved require is_cut_into_days(matches, day_ends)
  claim is_permutation(matches, old matches)
  claim every i, played in matches { played.day == (old matches)[i].day }
  claim cover(result, matches, matches.size)

  var stretches = List<Stretch>(), covered: Size = 0, start: Size = 0
  for d, end in day_ends {
    invariant covered <= start == day_start(day_ends, d)
    invariant every i, played in matches { played.day == (old matches)[i].day }
    invariant cover(stretches, matches, covered)
    invariant every at in covered..start { is_ready(matches, at, at) }

    spec before = matches
    clash_start = appearances.put_clash_last(edit matches, start, end)
    prove every i, played in matches { played.day == before[i].day }
    prove every at in start..clash_start { is_ready(matches, at, at) }
    if clash_start < end {
      stretches.push(Stretch { start: covered, end: clash_start, is_clash: false })
      stretches.push(Stretch { start: clash_start, end, is_clash: true })
      covered = end
    }

    start = end
  }

  stretches.push(Stretch { start: covered, end: matches.size, is_clash: false })
  stretches
}

// For each team, the latest days on which it has played at all, and more than once.
pub data Appearances { once: List<Int>, twice: List<Int>, day: Int = 0 }

pub fn Appearances.new(team_count: Size) -> Appearances {
  Appearances { once: List.filled(team_count, 0), twice: List.filled(team_count, 0) }
}

// Takes the matches of a new day, and returns where its clash starts.
fn Appearances.put_clash_last(edit self, edit matches: [Match], start: Size, end: Size) -> Size {
  require start <= end <= matches.size
  proved require every i in start..end { matches[i].day == matches[start].day }
  claim start <= result <= end and is_permutation(matches, old matches)
  claim every i, played in matches {
    played.day == (old matches)[i].day and (start <= i < end or played == (old matches)[i])
  }

  claim every at in start..end {
    every i in start..min(at, result) { not share_a_team(matches[i], matches[at]) }
  }

  if not @find_repeats(matches[start..end]) { return end }
  var clash_start = end
  for at in reverse start..end {
    invariant @has_repeats_of(matches, start, end)
    invariant every i in at..clash_start {
      not @plays_twice(matches[i].home) and not @plays_twice(matches[i].away)
    }

    if @twice[matches[at].home] == @day or @twice[matches[at].away] == @day {
      clash_start -= 1
      matches.swap(at, clash_start)
    }
  }

  clash_start
}

spec fn Appearances.plays_twice(self, team: Int) -> Bool { @twice.get(team) == @day }

spec fn Appearances.has_repeats_of(self, matches: [Match], start: Int, end: Int) -> Bool {
  0 <= start and end <= matches.size and every j in start..end {
    every i in start..end {
      i == j
        or (not matches[i].has(matches[j].home) or @plays_twice(matches[j].home))
          and (not matches[i].has(matches[j].away) or @plays_twice(matches[j].away))
    }
  }
}

// Begins a new day, and returns whether any team plays twice in it.
fn Appearances.find_repeats(edit self, matches: [Match]) -> Bool {
  claim @has_repeats_of(matches, 0, matches.size)
  claim result or every j in 0..matches.size {
    every i in 0..j { not share_a_team(matches[i], matches[j]) }
  }

  @day += 1
  var has_clash = false
  for at, played in matches {
    invariant every i in 0..at {
      @once.get(matches[i].home) == @day and @once.get(matches[i].away) == @day
    }

    has_clash |= @add(played.home)
    has_clash |= @add(played.away)
  }

  has_clash
}

// Returns whether the team had already played that day.
fn Appearances.add(edit self, team: u32) -> Bool {
  is_repeat = replace(edit @once[team], @day) == @day
  if is_repeat { @twice[team] = @day }
  is_repeat
}
