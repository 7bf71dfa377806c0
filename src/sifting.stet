// Rules out the formulas of one family that can't be as good as a given error.
import ./course { Course, Outgrown }
import ./elo { Formula }
import ./floors { Checkpoint, Floors, Guides }
import ./gains { Gains }
import ./grid { Grid }
import ./history { Season }
import ./rules
import ./screen { Screen }

pub data Finalist { formula: Formula, least_error: Int }

// A guess on the high side. It only decides the order of the work.
pub fn Finalist.likely_error(self) -> Int { @least_error + @least_error / 500 }

// A finalist's least error really is no more than its error.
pub spec fn Finalist.is_sound(self, seasons: [Season]) -> Bool {
  @least_error <= rules.total_error(@formula, seasons)
}

// The largest limit stands for none.
pub spec fn is_over(limit: Int, formula: Formula, seasons: [Season]) -> Bool {
  limit < Int.max_value() and rules.total_error(formula, seasons) > limit
}

pub spec fn is_among(formula: Formula, finalists: [Finalist]) -> Bool {
  any finalist in finalists { finalist.formula == formula }
}

// The finalists are some of the formulas, and include each whose error is at most `limit`.
spec fn are_sifted_from(
  finalists: [Finalist],
  formulas: [Formula],
  seasons: [Season],
  limit: Int,
) -> Bool {
  (every finalist in finalists {
    formulas.has(finalist.formula) and finalist.is_sound(seasons)
  })
    and every formula in formulas {
      is_over(limit, formula, seasons) or is_among(formula, finalists)
    }
}

pub spec fn is_a_family_for(family: Grid, course: Course) -> Bool {
  family.speed.first == family.speed.last
    and family.margin_bonus.first == family.margin_bonus.last
    and every formula: Formula {
      if family.has(formula) { course.allows(formula) }
    }
}

pub fn sift(course: Course, family: Grid, limit: Int) -> List<Finalist> {
  proved require course.is_complete() and is_a_family_for(family, course)
  claim every finalist in result {
    family.has(finalist.formula) and finalist.is_sound(course.seasons)
  }

  // No member of the family whose error is at most `limit` is dropped.
  claim every formula: Formula {
    if family.has(formula) and not is_over(limit, formula, course.seasons) {
      is_among(formula, result)
    }
  }

  members = family.formulas()
  guides = Guides.of(family)
  if not members.all(formula => guides.cover(formula)) { return keep_all(members) }
  sift_in_16_bits(course, guides, members, family.formula(0), limit) catch Outgrown(_) {
    keep_all(members)
  }
}

fn keep_all(members: [Formula]) -> List<Finalist> {
  claim result.size == members.size
  claim every i, formula in members { result[i] == Finalist { formula, least_error: 0 } }

  members.map(formula => Finalist { formula, least_error: 0 })
}

// `family` is any one of the members.
fn sift_in_16_bits(
  course: Course,
  guides: Guides,
  members: [Formula],
  family: Formula,
  limit: Int,
) -> List<Finalist> {
  proved require course.is_complete()
  proved require every formula in members {
    course.allows(formula)
      and rules.have_the_same_stakes(formula, family)
      and guides.are_near(formula)
  }

  claim if succeeds { are_sifted_from(result, members, course.seasons, limit) }

  floors = Floors.of(course, guides, family)
  var hopefuls = within_floors(members, floors, limit, proof_only(course))
  if hopefuls.is_empty() { return [] }

  // Formulas with like floors drop out at about the same time, which keeps their lanes full.
  hopefuls.sort_by_int(hopeful => hopeful.least_error)
  formulas = hopefuls.map(hopeful => hopeful.formula)
  prove every formula in formulas { members.has(formula) }

  tables = Gains.of(family, course.outcomes)
  var finalists = List<Finalist>(), start: Size = 0
  while start < formulas.size {
    invariant start <= formulas.size
      and are_sifted_from(finalists, formulas[..start], course.seasons, limit)

    end = min(start + screen.max_formulas, formulas.size)
    more = run_screen(course, floors, tables, formulas[start..end], limit)
    finalists.extend(more)
    start = end
  }

  finalists
}

// Keeps the formulas whose floors for the whole course are at most `limit`.
fn within_floors(
  formulas: [Formula],
  floors: Floors,
  limit: Int,
  course: ProofOnly<Course>,
) -> List<Finalist> {
  proved require floors.begin_at_the_start()
    and every formula in formulas { floors.hold_for(formula, course) }
  claim are_sifted_from(result, formulas, course.seasons, limit)

  var hopefuls = List<Finalist>()
  for formula in formulas {
    least_error = floors.after(floors.checkpoints[0], formula)
    if least_error <= limit { hopefuls.push(Finalist { formula, least_error }) }
  }

  hopefuls
}

// The screen has some of the formulas, including each whose error is at most `limit`.
spec fn keeps_the_best(screen: Screen, formulas: [Formula], seasons: [Season], limit: Int) -> Bool {
  (every formula in screen.formulas { formulas.has(formula) }) and every formula in formulas {
    is_over(limit, formula, seasons) or screen.formulas.has(formula)
  }
}

fn run_screen(
  course: Course,
  floors: Floors,
  tables: Gains,
  formulas: [Formula],
  limit: Int,
) -> List<Finalist> {
  proved require course.is_complete()
    and tables.are_right()
    and floors.have_no_more_teams_than(course)
  proved require formulas.size > 0 and every formula in formulas {
    course.allows(formula)
      and rules.have_the_same_stakes(formula, tables.family)
      and floors.hold_for(formula, course)
  }

  claim if succeeds { are_sifted_from(result, formulas, course.seasons, limit) }

  var screen = Screen.new(formulas, course.team_count), played: Size = 0, next: Size = 1
  for index, stage in course.stages {
    invariant screen.is_at(course.point(index)) and screen.team_count() == course.team_count
    invariant screen.formulas.size > 0 and keeps_the_best(screen, formulas, course.seasons, limit)
    invariant index == 0 or screen.began_near(course.stages[index - 1].leg)

    if floors.checkpoints.get(next) is some(checkpoint) and checkpoint.stage == index {
      next += 1
      drop_the_hopeless(edit screen, floors, checkpoint, limit, proof_only(course))
      if screen.formulas.is_empty() { return [] }
    }

    prove course.has_sound_stage(index)
    screen.play(stage, floors.hints[played..played + stage.matches.size], tables)
    played += stage.matches.size
  }

  var finalists = List<Finalist>()
  for lane, formula in screen.formulas {
    invariant are_sifted_from(finalists, screen.formulas[..lane], course.seasons, limit)

    least_error = screen.least_error(lane)
    if least_error <= limit { finalists.push(Finalist { formula, least_error }) }
  }

  finalists
}

// A formula drops out once its error so far, and its floor for the rest, add up to over the limit.
fn drop_the_hopeless(
  edit screen: Screen,
  floors: Floors,
  checkpoint: Checkpoint,
  limit: Int,
  course: ProofOnly<Course>,
) {
  spec at = course.point(checkpoint.stage)
  proved require screen.is_at(at) and checkpoint.team_count() <= screen.team_count()
  proved require floors.checkpoints.has(checkpoint)
    and every formula in screen.formulas { floors.hold_for(formula, course) }
  claim screen.is_at(at) and screen.team_count() == (old screen).team_count()
  claim keeps_the_best(screen, (old screen).formulas, course.seasons, limit)
  claim screen.is_unarranged() or identical(screen, old screen)

  for lane in reverse 0..screen.formulas.size {
    formula = screen.formulas[lane]
    total = screen.least_error(lane) + floors.after(checkpoint, formula)
    if total <= limit { continue }
    head_start = floors.head_start(checkpoint, formula, team => screen.offset(lane, team))
    if total - head_start > limit {
      // Its error so far is at least the screen's, and the rest is at least its floor.
      prove is_over(limit, formula, course.seasons)
      screen.swap_remove(lane)
    }
  }
}
