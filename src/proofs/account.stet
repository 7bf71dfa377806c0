part of account

// The total of the lines on or before a day.
spec fn total_by(lines: [Line], last_day: (Int, SeasonDay), history: History) -> Int {
  lines.sum(line => if history.day_of(line.date) <= last_day { line.change } else { 0 })
}

// What a team has gained at this point, from just the matches and fadings on or before a day.
spec fn gained_by(at: Point, last_day: (Int, SeasonDay), formula: Formula, team: Int) -> Int {
  decreases (at.season + 1, at.played)

  if at.season < 0 or at.played < 0 { return 0 }
  latest = at.matches().get(max(at.played - 1, 0)) else return 0
  before = if at.played == 0 { rules.eve_of(at.seasons, at.season) } else { at.plus(-1) }
  step = at.rating(formula, team) - before.rating(formula, team)
  is_in_time = (at.seasons[at.season].year, latest.day) <= last_day
  gained_by(before, last_day, formula, team) + if is_in_time { step } else { 0 }
}

// The lines take the team from the start to its rating at this point, each on the right date.
spec fn lead_to(lines: [Line], at: Point, history: History, formula: Formula, team: Int) -> Bool {
  starting_rating + total(lines) == at.rating(formula, team) and every date: time.Date {
    total_by(lines, history.day_of(date), history)
      == gained_by(at, history.day_of(date), formula, team)
  }
}

// The gains follow the rating for as long as the earlier history goes on, and then stay as they
// are.
proof fn gains_stop_with_the_results(
  at: Point,
  earlier: History,
  history: History,
  date: time.Date,
  formula: Formula,
  team: Int,
) {
  spec then = rules.end_of(earlier.seasons)
  spec is_reached = (at.season, at.played) >= (then.season, then.played)

  require earlier.is_cut_from(history, date), at.seasons == history.seasons
  require -1 <= at.season < at.seasons.size, 0 <= at.played <= at.matches().size
  decreases (at.season + 1, at.played)

  claim starting_rating + gained_by(at, history.day_of(date), formula, team)
    == if is_reached { then.rating(formula, team) } else { at.rating(formula, team) }

  if (at.season, at.played) == (then.season, then.played) {
    rules.same_past_same_ratings(formula, at, then)
  }

  if at.season >= 0 {
    spec before = if at.played == 0 { rules.eve_of(at.seasons, at.season) } else { at.plus(-1) }
    gains_stop_with_the_results(before, earlier, history, date, formula, team)
  }
}

proof fn gains_give_the_rating_then(
  history: History,
  date: time.Date,
  formula: Formula,
  team: Int,
) {
  spec end = rules.end_of(history.seasons)
  claim every earlier: History {
    if earlier.is_cut_from(history, date) {
      starting_rating + gained_by(end, history.day_of(date), formula, team)
        == rules.end_of(earlier.seasons).rating(formula, team)
    }
  } by {
    gains_stop_with_the_results(end, earlier, history, date, formula, team)
  }
}

proof fn a_day_counts_whole(
  at: Point,
  count: Int,
  date: time.Date,
  history: History,
  formula: Formula,
  team: Int,
) {
  require at.has_next(), 0 <= count <= at.matches().size - at.played
  require every i in at.played..at.played + count {
    (at.seasons[at.season].year, at.matches()[i].day) == history.day_of(date)
  }

  claim every last: time.Date {
    gained_by(at.plus(count), history.day_of(last), formula, team)
        - gained_by(at, history.day_of(last), formula, team)
      == if history.day_of(date) <= history.day_of(last) {
        at.plus(count).rating(formula, team) - at.rating(formula, team)
      } else {
        0
      }
  }

  if count > 0 {
    a_day_counts_whole(at, count - 1, date, history, formula, team)
  }
}

proof fn a_day_is_added(
  lines: [Line],
  added: [Line],
  at: Point,
  count: Int,
  date: time.Date,
  history: History,
  formula: Formula,
  team: Int,
) {
  require lead_to(lines, at, history, formula, team),
    is_a_day(at.matches(), at.played, at.played + count)
  require at.seasons[at.season].is_on(at.played, date, history.first_month),
    every line in added { line.date == date }
  require at.rating(formula, team) + total(added) == at.plus(count).rating(formula, team)
  claim lead_to(lines + added, at.plus(count), history, formula, team)

  a_day_counts_whole(at, count, date, history, formula, team)
  prove every last: time.Date {
    total_by(added, history.day_of(last), history)
      == if history.day_of(date) <= history.day_of(last) { total(added) } else { 0 }
  }
}
