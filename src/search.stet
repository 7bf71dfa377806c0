// Finds the formula with the least error. The answer is always the one that replaying every formula
// would give, but most are ruled out by a quicker lower bound on their error.
import cores
import parallel
import ./agenda { Agenda, Job, Queue }
import ./careers
import ./course { Course }
import ./elo { Formula }
import ./grid { Grid, every_formula_has_an_index }
import ./history { Season }
import ./lanes
import ./replay
import ./rules
import ./sifting { Finalist, is_among }

pub data Candidate { formula: Formula, error: Int }

// Its error is the one that the rules give.
pub spec fn Candidate.is_right(self, seasons: [Season]) -> Bool {
  @error == rules.total_error(@formula, seasons)
}

// It's in the grid, and no formula there has less error, or ties and comes first.
pub spec fn is_the_best(winner: Formula, grid: Grid, seasons: [Season]) -> Bool {
  grid.has(winner) and every formula: Formula {
    if grid.has(formula) { rules.is_at_least_as_good(winner, formula, seasons) }
  }
}

// The best formula so far, if any has been judged.
type Leader = Candidate?

spec fn is_from(leader: Leader, grid: Grid, seasons: [Season]) -> Bool {
  if leader is some(candidate) {
    grid.has(candidate.formula) and candidate.is_right(seasons)
  } else {
    true
  }
}

spec fn beats(leader: Leader, formula: Formula, seasons: [Season]) -> Bool {
  leader is some(candidate) and rules.is_at_least_as_good(candidate.formula, formula, seasons)
}

// Of formulas that tie, the first in the grid wins, in whatever order they're tried.
fn better_of(a: Leader, b: Leader) -> Leader {
  (some(first), some(second)) = (a, b) else return a else b
  is_second_better = second.error < first.error
    or (second.error == first.error and grid.comes_before(second.formula, first.formula))
  if is_second_better { b } else { a }
}

// A formula whose error is over this can't win.
fn limit_of(leader: Leader) -> Int { leader?.error else Int.max_value() }

// With less than these, a family's lanes would be mostly empty, or its tables would cost too much.
const min_family_size = 48
const min_family_forecasts = 100_000

// Fading a rating costs about as much as a match. With this many, renumbering would save too
// little.
const min_matches_per_fade = 4

pub fn best(seasons: [Season], team_count: Size, grid: Grid) -> Candidate {
  proved require history.keep_their_numbers(seasons)
  claim is_the_best(result.formula, grid, seasons) and result.is_right(seasons)

  match_count = seasons.sum(season => season.matches.size)
  if match_count >= min_matches_per_fade * team_count * seasons.size {
    return best_as_numbered(seasons, team_count, grid)
  }

  renumbered = careers.renumber(seasons, team_count)
  best_as_numbered(renumbered.seasons, renumbered.team_count, grid)
}

fn best_as_numbered(seasons: [Season], team_count: Size, grid: Grid) -> Candidate {
  claim is_the_best(result.formula, grid, seasons) and result.is_right(seasons)

  judge = Judge.new(seasons, team_count)
  forecasts = grid.family_size() * seasons.sum(season => season.matches.size)
  if grid.family_size() >= min_family_size and forecasts >= min_family_forecasts {
    by_sifting(judge, grid)
  } else {
    by_trying_all(judge, grid)
  }
}

// Works out exact errors.
type Judge { seasons: [Season], team_count: Size, fits_lanes: Bool }
  claim if @fits_lanes { rules.nobody_plays_more_than(lanes.max_played, @seasons) }

fn Judge.new(seasons: [Season], team_count: Size) -> Judge {
  claim result.seasons == seasons

  fits_lanes = seasons.sum(season => season.matches.size) <= lanes.max_played
    or most_played(seasons, team_count) <= lanes.max_played

  Judge { seasons, team_count, fits_lanes }
}

fn most_played(seasons: [Season], team_count: Size) -> Int {
  claim every team: Int { history.match_count(team, seasons) <= result }

  var counts = List.filled(team_count, 0)
  for number, season in seasons {
    invariant every team: Int {
      (counts.get(team) else 0) == history.match_count(team, seasons[..number])
    }

    for at, played in season.matches {
      invariant every team: Int {
        (counts.get(team) else 0)
          == history.match_count(team, seasons[..number])
            + season.matches[..at].count(each => each.has(team))
      }

      counts[played.home] += 1
      counts[played.away] += 1
    }
  }

  counts.max() else 0
}

fn Judge.best_of(self, formulas: [Formula]) -> Leader {
  claim if result is some(winner) { formulas.has(winner.formula) and winner.is_right(@seasons) }
  claim every formula in formulas { beats(result, formula, @seasons) }

  var leader: Leader = none, start: Size = 0
  while start < formulas.size {
    batch = formulas[start..min(start + lanes.width, formulas.size)]
    errors = @errors_of(batch)
    for k, formula in batch {
      invariant every i in 0..start + k { beats(leader, formulas[i], @seasons) }
      invariant if leader is some(winner) {
        formulas.has(winner.formula) and winner.is_right(@seasons)
      }

      leader = better_of(leader, Candidate { formula, error: errors[k] })
    }

    start += batch.size
  }

  leader
}

fn Judge.errors_of(self, batch: [Formula]) -> List<Int> {
  claim result.size == batch.size
  claim every k, formula in batch { result[k] == rules.total_error(formula, @seasons) }

  if @fits_lanes {
    lanes.total_errors(@seasons, @team_count, batch)
  } else {
    batch.map(formula => replay.error_of(@seasons, @team_count, formula))
  }
}

// Few enough to be made in one list at a time, and enough to keep every core busy.
const max_slice = 1 << 16

// `leader` and the formulas are from `grid`.
fn Judge.best_on_all_cores(
  self,
  formulas: [Formula],
  leader: Leader,
  grid: ProofOnly<Grid>,
) -> Leader {
  proved require is_from(leader, grid, @seasons) and every formula in formulas { grid.has(formula) }
  claim is_from(result, grid, @seasons)
  claim every formula: Formula {
    if formulas.has(formula) or beats(leader, formula, @seasons) {
      beats(result, formula, @seasons)
    }
  }

  winners = parallel.filled_by(
    formulas.size.ceil_div(lanes.width),
    n => @best_of(formulas[n * lanes.width..min((n + 1) * lanes.width, formulas.size)]),
  )
  var best_yet = leader
  for n, winner in winners {
    invariant is_from(best_yet, grid, @seasons)
    invariant every formula: Formula {
      if beats(leader, formula, @seasons) { beats(best_yet, formula, @seasons) }
    }

    invariant every i in 0..min(n * lanes.width, formulas.size) {
      beats(best_yet, formulas[i], @seasons)
    }

    best_yet = better_of(best_yet, winner)
  }

  best_yet
}

fn by_trying_all(judge: Judge, grid: Grid) -> Candidate {
  claim is_the_best(result.formula, grid, judge.seasons) and result.is_right(judge.seasons)

  var leader: Leader = none, start: Size = 0
  while start < grid.size() {
    invariant every index in 0..min(start, grid.size()) {
      beats(leader, grid.formula(index), judge.seasons)
    }

    slice = List.filled_by(min(max_slice, grid.size() - start), i => grid.formula(start + i))
    leader = judge.best_on_all_cores(slice, leader, proof_only(grid))
    start += slice.size
  }

  prove every formula: Formula {
    if grid.has(formula) { beats(leader, formula, judge.seasons) }
  } by {
    every_formula_has_an_index(grid, formula)
  }

  leader else panic("no grid is empty")
}

fn by_sifting(judge: Judge, grid: Grid) -> Candidate {
  claim is_the_best(result.formula, grid, judge.seasons) and result.is_right(judge.seasons)

  course = Course.of(judge.seasons, judge.team_count, grid.boldest())
    else return by_trying_all(judge, grid)
  families = grid.families()
  with Agenda = Queue.new(families) {
    reports = cores.map(families, _ => {
      job = Agenda.next() else panic("there's a job for each family")
      found = sift_family(judge, course, families[job.number], job.limit, grid)
      if found.leader is some(leader) { Agenda.report(leader.formula, leader.error) }
      Report { job, found }
    })

    conclude(judge, grid, families, reports) else by_trying_all(judge, grid)
  }
}

data Report { job: Job, found: Findings }

// Each member of the job's family is over its limit, beaten or still in the running.
spec fn Report.is_right(self, families: [Grid], grid: Grid, seasons: [Season]) -> Bool {
  @job.number < families.size
    and @found.are_from(grid, seasons)
    and @found.cover_within(@job.limit, families[@job.number], seasons)
}

// Returns none if a family was left out, or was sifted against a limit that no formula has met.
fn conclude(judge: Judge, grid: Grid, families: [Grid], reports: [Report]) -> Candidate? {
  spec seasons = judge.seasons
  proved require every formula: Formula {
    if grid.has(formula) {
      any family in families { family.has(formula) }
    }
  }

  proved require every report in reports { report.is_right(families, grid, seasons) }
  claim if result is some(winner) {
    is_the_best(winner.formula, grid, seasons) and winner.is_right(seasons)
  }

  var found = Findings {}
  for i, report in reports {
    invariant every j in 0..i {
      found.cover_within(reports[j].job.limit, families[reports[j].job.number], seasons)
    }

    found.add(report.found, proof_only(grid), proof_only(seasons))
  }

  var is_settled = List.filled(families.size, false)
  for report in reports {
    invariant every n, family in families {
      if is_settled[n] {
        every formula: Formula {
          if family.has(formula) { found.cover(formula, seasons) }
        }
      }
    }

    if report.job.limit >= limit_of(found.leader) { is_settled[report.job.number] = true }
  }

  if is_settled.has(false) { return none }
  finalists = found.finalists.map(finalist => finalist.formula)

  judge.best_on_all_cores(finalists, found.leader, proof_only(grid))
}

// The best formula that has been judged, and the unjudged ones that might be as good.
data Findings { leader: Leader = none, finalists: List<Finalist> = [] }

spec fn Findings.are_from(self, grid: Grid, seasons: [Season]) -> Bool {
  is_from(@leader, grid, seasons)
    and every finalist in @finalists { grid.has(finalist.formula) and finalist.is_sound(seasons) }
}

// The formula is either beaten or still in the running.
spec fn Findings.cover(self, formula: Formula, seasons: [Season]) -> Bool {
  beats(@leader, formula, seasons) or is_among(formula, @finalists)
}

spec fn Findings.cover_within(self, limit: Int, family: Grid, seasons: [Season]) -> Bool {
  every formula: Formula {
    if family.has(formula) {
      sifting.is_over(limit, formula, seasons) or @cover(formula, seasons)
    }
  }
}

// Judging is put off in case a better leader makes it needless, but so many ties would fill memory.
const max_put_off = 128

fn sift_family(judge: Judge, course: Course, family: Grid, limit: Int, grid: Grid) -> Findings {
  spec seasons = judge.seasons
  proved require course.is_complete() and identical(course.seasons, seasons)
  proved require family.is_a_family_of(grid) and sifting.is_a_family_for(family, course)
  claim result.are_from(grid, seasons) and result.cover_within(limit, family, seasons)

  var found = Findings { finalists: sifting.sift(course, family, limit) }
  found.finalists.sort_by(finalist => finalist.least_error)
  while found.finalists.first() is some(first) {
    if found.finalists.size <= max_put_off
        and first.likely_error() >= min(limit, limit_of(found.leader)) {
      break
    }

    batch = found.finalists.first_items(lanes.width).map(finalist => finalist.formula)
    found.finalists.remove_range(0, batch.size)

    found.add(Findings { leader: judge.best_of(batch) }, proof_only(grid), proof_only(seasons))
  }

  found
}

fn Findings.add(
  edit self,
  more: Findings,
  grid: ProofOnly<Grid>,
  seasons: ProofOnly<List<Season>>,
) {
  proved require @are_from(grid, seasons) and more.are_from(grid, seasons)
  claim @are_from(grid, seasons)
  claim every formula: Formula {
    if (old self).cover(formula, seasons) or more.cover(formula, seasons) {
      @cover(formula, seasons)
    }
  }

  before = limit_of(@leader)
  @leader = better_of(@leader, more.leader)
  limit = limit_of(@leader)
  if limit < before { @finalists.retain(finalist => finalist.least_error <= limit) }
  @finalists.append(more.finalists.filter(finalist => finalist.least_error <= limit))
}
