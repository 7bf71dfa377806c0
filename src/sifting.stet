// Rules out the formulas of one family that can't be as good as a given error.
import ./course { Course, Outgrown }
import ./elo { Formula }
import ./gains { Gains }
import ./screen { Screen }

pub data Finalist { formula: Formula, least_error: Int }

// A guess on the high side. It only decides the order of the work.
pub fn Finalist.likely_error(self) -> Int { @least_error + @least_error / 500 }

// The formulas have to share a speed and a margin bonus. Every one whose error is at most `limit`
// is returned.
pub fn sift(course: Course, formulas: [Formula], limit: Int) -> List<Finalist> {
  tables = Gains.of(formulas[0], course.outcomes)
  var finalists = List<Finalist>()
  for batch in formulas.chunks(screen.max_formulas) {
    finalists.append(run_screen(course, tables, batch, limit) catch Outgrown(_) {
      batch.map(formula => Finalist { formula, least_error: 0 })
    })
  }

  finalists
}

fn run_screen(course: Course, tables: Gains, formulas: [Formula], limit: Int) -> List<Finalist> {
  var screen = Screen.new(formulas, course.team_count), played: Size = 0
  for stage in course.stages {
    screen.play(stage, tables)
    played += stage.matches.size
  }

  List
    .filled_by(screen.formulas.size, lane => Finalist {
      formula: screen.formulas[lane],
      least_error: screen.least_error(lane, played),
    })
    .into_filtered(finalist => finalist.least_error <= limit)
}
