// Shares out the families among the cores. It's only advice: search.stet checks what it was told,
// so a mistake here costs time, but can't change the winner.
import ./elo { Formula }
import ./grid { Grid }

// A family's position, and the least error that has been reported so far.
pub data Job { number: Size, limit: Int }

// The better the leader, the sooner the rest are ruled out. So the next family is the one that's
// nearest to the leader, which is last in `waiting`.
pub type Queue { waiting: List<Waiting>, limit: Int = Int.max_value() }
data Waiting { number: Size, middle: Formula }

pub locked port Agenda = Queue { next, report }

const first_guess = Formula { speed: 16, home_advantage: 50, margin_bonus: 50, fade: 0 }

pub fn Queue.new(families: [Grid]) -> Queue {
  var queue = Queue {
    waiting: List.filled_by(families.size, number => Waiting {
      number,
      middle: families[number].formula(families[number].size() / 2),
    }),
  }

  queue.head_for(first_guess)
  queue
}

pub fn Queue.next(edit self) -> Job? {
  @waiting.pop().map(family => Job { number: family.number, limit: @limit })
}

pub fn Queue.report(edit self, formula: Formula, error: Int) {
  if error >= @limit { return }
  @limit = error
  @head_for(formula)
}

fn Queue.head_for(edit self, goal: Formula) {
  @waiting.sort_by_int(family => -distance(family.middle, goal))
}

fn distance(a: Formula, b: Formula) -> Int {
  2 * (a.stake(0) - b.stake(0)).abs()
    + (a.stake(1) - b.stake(1)).abs()
    + 50 * (a.home_advantage - b.home_advantage).abs()
}
