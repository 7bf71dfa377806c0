import cores
import ./helpers { small_grid }

test "the next family is the nearest to the leader, and its limit is the least error so far" {
  families = small_grid.families()
  var queue = Queue.new(families)
  boldest = Formula { speed: 90, home_advantage: 0, margin_bonus: 50, fade: 0 }
  expect queue.next() is some(first) and families[first.number].speed.first == 10
  queue.report(boldest, 700)
  queue.report(Formula { ..boldest, speed: 10 }, 800)
  expect queue.next() == Job { number: families.size - 1, limit: 700 }
}

test "cores that ask at the same time get each family once" {
  families = small_grid.families()
  simulate(only: [], () => {
    with Agenda = Queue.new(families) {
      numbers = cores.map(families, family => {
        job = Agenda.next() else panic("there's a job for each family")
        Agenda.report(family.formula(0), 100 - job.number)
        job.number
      })

      expect numbers.sorted() == List.filled_by(families.size, number => number)
      expect Agenda.next() is none
    }
  })
}
