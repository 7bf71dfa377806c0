// Finds the formula with the least error. The answer is always the one that replaying every formula
// would give, but most are ruled out by a quicker lower bound on their error.
import cores
import parallel
import ./course { Course }
import ./elo { Formula }
import ./grid { Grid }
import ./history { Season }
import ./lanes
import ./replay
import ./rules
import ./sifting { Finalist }

pub data Candidate { formula: Formula, error: Int }

// Of formulas that tie, the first in the grid wins, in whatever order they're tried.
fn Candidate.keep_better(edit self, other: Candidate) {
  if other.error < @error
      or (other.error == @error and grid.comes_before(other.formula, @formula)) {
    self = other
  }
}

// Any real candidate beats it.
const no_candidate = Candidate {
  formula: Formula { speed: 1, home_advantage: 0, margin_bonus: 0, fade: 0 },
  error: Int.max_value(),
}

// With less than these, a family's lanes would be mostly empty, or its tables would cost too much.
const min_family_size = 48
const min_family_forecasts = 100_000

pub fn best(seasons: [Season], team_count: Size, grid: Grid) -> Candidate {
  judge = Judge.new(seasons, team_count)
  forecasts = grid.family_size() * seasons.sum(season => season.matches.size)
  if grid.family_size() >= min_family_size and forecasts >= min_family_forecasts {
    by_sifting(judge, grid)
  } else {
    by_trying_all(judge, grid)
  }
}

// Works out exact errors.
type Judge { seasons: [Season], team_count: Size, fits_lanes: Bool }
  claim if @fits_lanes { rules.nobody_plays_more_than(lanes.max_played, @seasons) }

fn Judge.new(seasons: [Season], team_count: Size) -> Judge {
  claim result.seasons == seasons

  fits_lanes = seasons.sum(season => season.matches.size) <= lanes.max_played
    or most_played(seasons, team_count) <= lanes.max_played
  prove every team: Int {
    history.match_count(team, seasons) <= seasons.sum(season => season.matches.size)
  }

  Judge { seasons, team_count, fits_lanes }
}

fn most_played(seasons: [Season], team_count: Size) -> Int {
  claim every team: Int { history.match_count(team, seasons) <= result }

  var counts = List.filled(team_count, 0)
  for number, season in seasons {
    invariant every team: Int {
      (counts.get(team) else 0) == history.match_count(team, seasons[..number])
    }

    for at, played in season.matches {
      invariant every team: Int {
        (counts.get(team) else 0)
          == history.match_count(team, seasons[..number])
            + season.matches[..at].count(each => each.has(team))
      }

      counts[played.home] += 1
      counts[played.away] += 1
    }
  }

  counts.max() else 0
}

fn Judge.best_of(self, formulas: [Formula]) -> Candidate {
  var winner = no_candidate
  for batch in formulas.chunks(lanes.width) {
    errors = if @fits_lanes {
      lanes.total_errors(@seasons, @team_count, batch)
    } else {
      batch.map(formula => replay.error_of(@seasons, @team_count, formula))
    }

    for i, formula in batch { winner.keep_better(Candidate { formula, error: errors[i] }) }
  }

  winner
}

inline fn Judge.best_on_all_cores(
  self,
  count: Size,
  formula_at: pure fn(Size) -> Formula,
) -> Candidate {
  parallel.fold(
    count.ceil_div(lanes.width),
    500,
    no_candidate,
    (edit winner, batch) => {
      first = batch * lanes.width
      winner.keep_better(
        @best_of(List.filled_by(min(lanes.width, count - first), i => formula_at(first + i)))
      )
    },
    (edit winner, take later) => winner.keep_better(later),
  )
}

fn by_trying_all(judge: Judge, grid: Grid) -> Candidate {
  judge.best_on_all_cores(grid.size(), index => grid.formula(index))
}

fn by_sifting(judge: Judge, grid: Grid) -> Candidate {
  course = Course.of(judge.seasons, judge.team_count, grid.formula(grid.size() - 1))
    else return by_trying_all(judge, grid)
  found = parallel.work_through(
    Agenda.new(grid),
    at_once: cores.count(),
    next: agenda => agenda.waiting.pop().map(family => (family, agenda.found.leader.error)),
    run: ((family, limit)) => sift_family(judge, course, family, limit),
    finish: (agenda, more) => agenda.add(more),
  ).found

  var winner = judge.best_on_all_cores(found.finalists.size, i => found.finalists[i].formula)
  winner.keep_better(found.leader)
  winner
}

// The best formula that has been judged, and the unjudged ones that might be as good.
data Findings { leader: Candidate = no_candidate, finalists: List<Finalist> = [] }

// Judging is put off in case a better leader makes it needless, but so many ties would fill memory.
const max_put_off = 128

fn sift_family(judge: Judge, course: Course, family: Grid, limit: Int) -> Findings {
  var found = Findings { finalists: sifting.sift(course, family, limit) }
  found.finalists.sort_by(finalist => finalist.least_error)
  while found.finalists.first() is some(first) {
    if found.finalists.size <= max_put_off
        and first.likely_error() >= min(limit, found.leader.error) {
      break
    }

    batch = found.finalists.first_items(lanes.width).map(finalist => finalist.formula)
    found.finalists.remove_range(0, batch.size)
    found.add(Findings { leader: judge.best_of(batch) })
  }

  found
}

fn Findings.add(edit self, more: Findings) {
  if more.leader.error < @leader.error {
    @finalists.retain(finalist => finalist.least_error <= more.leader.error)
  }

  @leader.keep_better(more.leader)
  @finalists.append(more.finalists.filter(finalist => finalist.least_error <= @leader.error))
}

// The better the leader, the sooner the rest are ruled out. So the next family is the one that's
// nearest to the leader, which is last in `waiting`.
data Agenda { waiting: List<Grid>, found: Findings = Findings {} }

const first_guess = Formula { speed: 16, home_advantage: 50, margin_bonus: 50, fade: 0 }

fn Agenda.new(grid: Grid) -> Agenda {
  var agenda = Agenda { waiting: grid.families() }
  agenda.head_for(first_guess)
  agenda
}

fn Agenda.head_for(edit self, goal: Formula) {
  @waiting.sort_by_int(family => -distance(family.formula(family.size() / 2), goal))
}

fn distance(a: Formula, b: Formula) -> Int {
  2 * (a.stake(0) - b.stake(0)).abs()
    + (a.stake(1) - b.stake(1)).abs()
    + 50 * (a.home_advantage - b.home_advantage).abs()
}

fn Agenda.add(edit self, more: Findings) {
  if more.leader.error < @found.leader.error { @head_for(more.leader.formula) }
  @found.add(more)
}
