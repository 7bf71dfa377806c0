// Rules out the formulas of one family that can't be as good as a given error.
import ./course { Course, Outgrown }
import ./elo { Formula }
import ./floors { Floors, Guides }
import ./gains { Gains }
import ./grid { Grid }
import ./screen { Screen }

pub data Finalist { formula: Formula, least_error: Int }

// A guess on the high side. It only decides the order of the work.
pub fn Finalist.likely_error(self) -> Int { @least_error + @least_error / 500 }

// Every member of the family whose error is at most `limit` is returned.
pub fn sift(course: Course, family: Grid, limit: Int) -> List<Finalist> {
  sift_in_16_bits(course, family, limit) catch Outgrown(_) {
    family.formulas().map(formula => Finalist { formula, least_error: 0 })
  }
}

fn sift_in_16_bits(course: Course, family: Grid, limit: Int) -> List<Finalist> {
  guides = Guides.of(family)
  floors = Floors.of(course, guides, family.formula(0))
  var hopefuls = family.formulas().filter_map(formula => {
    least_error = floors.after(floors.checkpoints[0], formula)
    if least_error <= limit { some(Finalist { formula, least_error }) } else { none }
  })

  if hopefuls.is_empty() { return [] }

  // Formulas with like floors drop out at about the same time, which keeps their lanes full.
  hopefuls.sort_by_int(hopeful => hopeful.least_error)
  tables = Gains.of(family.formula(0), course.outcomes)
  var finalists = List<Finalist>()
  for batch in hopefuls.chunks(screen.max_formulas) {
    finalists.append(
      run_screen(course, floors, tables, batch.map(hopeful => hopeful.formula), limit)
    )
  }

  finalists
}

// A formula drops out once its error so far, and its floor for the rest, add up to over the limit.
fn run_screen(
  course: Course,
  floors: Floors,
  tables: Gains,
  formulas: [Formula],
  limit: Int,
) -> List<Finalist> {
  var screen = Screen.new(formulas, course.team_count), played: Size = 0, next: Size = 1
  for index, stage in course.stages {
    if floors.checkpoints.get(next) is some(checkpoint) and checkpoint.stage == index {
      next += 1
      for lane in reverse 0..screen.formulas.size {
        formula = screen.formulas[lane]
        total = screen.least_error(lane) + floors.after(checkpoint, formula)
        if total <= limit { continue }
        if total - floors.head_start(checkpoint, formula, team => screen.offset(lane, team))
            > limit {
          screen.swap_remove(lane)
        }
      }

      if screen.formulas.is_empty() { return [] }
    }

    screen.play(stage, floors.hints[played..played + stage.matches.size], tables)
    played += stage.matches.size
  }

  var finalists = List<Finalist>()
  for lane, formula in screen.formulas {
    least_error = screen.least_error(lane)
    if least_error <= limit { finalists.push(Finalist { formula, least_error }) }
  }

  finalists
}
