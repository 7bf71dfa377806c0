// Explains one team's rating, with a line for each match and each fading.
import time
import ./elo { Formula, Share, starting_rating, whole }
import ./history { History, Match, SeasonDay, day_start, is_a_day }
import ./listings { Score }
import ./replay { Forecast, Ratings }
import ./rules { Point }
import ./scorebook { Scorebook }

part proofs/account

// `team` is a position in History.teams.
pub data Account { team: u32, opening: Int, lines: List<Line> }

pub data Line { date: time.Date, cause: Cause, change: Int }
pub type Cause = fading | played(Encounter)

// A match from this team's side. The stake is in hundredths of a point.
pub data Encounter {
  opponent: u32,
  ground: Ground,
  scored: u16,
  conceded: u16,
  their_rating: Int,
  expected: Share,
  stake: Int,
}

pub type Ground = home | away | neutral

spec fn total(lines: [Line]) -> Int { lines.sum(line => line.change) }

// The line is the team's side of the next match. The rules give the other side the opposite change.
spec fn Line.tells_of(self, at: Point, formula: Formula, team: Int) -> Bool {
  :played(Encounter { opponent, expected, stake, .. }) = @cause else return false
  played = at.matches().get(at.played) else return false
  played.has(team)
    and opponent == (if played.home == team { played.away } else { played.home })
    and at.forecast(formula) == (if played.home == team { expected } else { whole - expected })
    and stake == rules.stake(formula, played.outcome)
    and @change == rules.part_of(at.gain(formula), played, team)
}

spec fn Line.is_borne_out(self, history: History, formula: Formula, team: Int) -> Bool {
  @cause is :fading or any number, season in history.seasons {
    any played in 0..season.matches.size {
      season.is_on(played, @date, history.first_month)
        and @tells_of(Point { seasons: history.seasons, season: number, played }, formula, team)
    }
  }
}

// It's for the scorebook's team, and covers everything after `since`, or else the whole history.
pub fn Account.of(
  history: History,
  take scorebook: Scorebook,
  formula: Formula,
  since: time.Date?,
) -> Account {
  // It adds up to the rating that the rules give, which is the one that's published.
  claim result.team == (old scorebook).team
  claim result.opening + total(result.lines)
    == rules.end_of(history.seasons).rating(formula, result.team)

  // It opens on the rating that --since compares with.
  claim if since is none { result.opening == starting_rating }
  claim every earlier: History {
    if since is some(date) and earlier.is_cut_from(history, date) {
      result.opening == rules.end_of(earlier.seasons).rating(formula, result.team)
    }
  }

  // Each match that it shows was played after that date, and has the figures that the rules give.
  claim every line in result.lines { line.is_borne_out(history, formula, result.team) }
  claim if since is some(date) {
    every line in result.lines { line.date > date }
  }

  var ratings = Ratings.new(formula, history.teams.size), lines = List<Line>()
  for number in 0..history.seasons.size {
    invariant scorebook.team == (old scorebook).team and ratings.formula == formula
    invariant ratings.are_at(rules.eve_of(history.seasons, number))
    invariant lead_to(
      lines,
      rules.eve_of(history.seasons, number),
      history,
      formula,
      scorebook.team,
    )
    invariant every line in lines { line.is_borne_out(history, formula, scorebook.team) }

    add_season(history, number, edit ratings, edit scorebook, edit lines)
  }

  opening =
    starting_rating + lines.sum(line => if is_after(line.date, since) { 0 } else { line.change })
  proof {
    if since is some(date) {
      prove opening == starting_rating + total_by(lines, history.day_of(date), history)
      gains_give_the_rating_then(history, date, formula, scorebook.team)
    }
  }

  lines.retain(line => is_after(line.date, since))
  lines.sort_by(line => line.sort_key(history))
  Account { team: scorebook.team, opening, lines }
}

fn is_after(date: time.Date, since: time.Date?) -> Bool {
  if since is some(start) { date > start } else { true }
}

// No name is empty, so a fading comes before its date's matches.
fn Line.sort_key(self, history: History) -> (time.Date, Str, Str, u16, u16) {
  from history

  match @cause {
    :fading => (@date, "", "", 0, 0)
    :played(Encounter { opponent, ground, scored, conceded, .. }) =>
      (@date, history.teams[opponent].name[..], ground.name, scored, conceded)
  }
}

// This follows Ratings.play_season, but stops each morning to write that day's lines. It starts no
// newcomers, since only the search's renumbered seasons have any, and a History is proved to have
// none.
fn add_season(
  history: History,
  number: Size,
  edit ratings: Ratings,
  edit scorebook: Scorebook,
  edit lines: List<Line>,
) {
  spec opening = Point { seasons: history.seasons, season: number, played: 0 }
  spec eve = rules.eve_of(history.seasons, number)
  spec close = rules.eve_of(history.seasons, number + 1)
  require number < history.seasons.size
  proved require ratings.are_at(eve)
    and lead_to(lines, eve, history, ratings.formula, scorebook.team)
  proved require every line in lines { line.is_borne_out(history, ratings.formula, scorebook.team) }
  claim scorebook.team == (old scorebook).team and ratings.formula == (old ratings).formula
  claim ratings.are_at(close) and lead_to(lines, close, history, ratings.formula, scorebook.team)
  claim every line in lines { line.is_borne_out(history, ratings.formula, scorebook.team) }

  season = history.seasons[number]
  unfaded = ratings.points[scorebook.team]
  ratings.fade()
  has_played = not lines.is_empty()
  if has_played {
    lines.push(Line {
      date: history.date_of(season.year, season.matches[0].day),
      cause: :fading,
      change: ratings.points[scorebook.team] - unfaded,
    })
  }

  var forecasts = List<Forecast>.filled(season.matches.size, 0), start: Size = 0
  for day, end in season.day_ends {
    invariant start == day_start(season.day_ends, day) and ratings.are_at(opening.plus(start))
    invariant lead_to(lines, opening.plus(start), history, ratings.formula, scorebook.team)

    spec so_far = lines
    today = season.matches[start..end]
    date = history.date_of(season.year, today[0].day)
    lines.append(
      lines_of_day(date, today, ratings, edit scorebook, proof_only(opening.plus(start)))
    )
    ratings.play_day(today, edit forecasts[start..end], proof_only(opening.plus(start)))
    proof a_day_is_added(
      so_far,
      lines[so_far.size..],
      opening.plus(start),
      end - start,
      date,
      history,
      ratings.formula,
      scorebook.team,
    )
    start = end
  }
}

fn lines_of_day(
  date: time.Date,
  matches: [Match],
  morning: Ratings,
  edit scorebook: Scorebook,
  at: ProofOnly<Point>,
) -> List<Line> {
  proved require morning.are_at(at) and at.is_before(matches)
  proved require is_a_day(at.matches(), at.played, at.played + matches.size)
  claim scorebook.team == (old scorebook).team
  claim at.rating(morning.formula, scorebook.team) + total(result)
    == at.plus(matches.size).rating(morning.formula, scorebook.team)
  claim every line in result {
    line.date == date and any played in at.played..at.played + matches.size {
      line.tells_of(Point { ..at, played }, morning.formula, scorebook.team)
    }
  }

  team = scorebook.team
  var lines = List<Line>()
  for i, played in matches {
    invariant at.rating(morning.formula, team) + total(lines)
      == at.plus(i).rating(morning.formula, team)

    proof rules.ready_match_has_its_forecast(morning.formula, at, i)
    proof rules.match_is_played(morning.formula, at.plus(i))
    if played.home != team and played.away != team { continue }
    lines.push(Line.of(team, date, played, scorebook.take_score(date, played), morning))
    prove lines[lines.size - 1].tells_of(at.plus(i), morning.formula, team)
  }

  lines
}

fn Line.of(team: u32, date: time.Date, played: Match, score: Score, morning: Ratings) -> Line {
  is_home = played.home == team
  opponent = if is_home { played.away } else { played.home }
  home_expected = morning.expected(played.pairing())
  home_gain = morning.formula.home_gain(home_expected, played.outcome)
  encounter = Encounter {
    opponent,
    ground: if played.is_neutral { :neutral } else if is_home { :home } else { :away },
    scored: if is_home { score.home } else { score.away },
    conceded: if is_home { score.away } else { score.home },
    their_rating: morning.points[opponent],
    expected: if is_home { home_expected } else { whole - home_expected },
    stake: morning.formula.stake(played.outcome.doublings()),
  }

  Line { date, cause: :played(encounter), change: if is_home { home_gain } else { -home_gain } }
}
