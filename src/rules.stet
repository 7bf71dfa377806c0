// The rules as README.md gives them to readers, for proofs alone. Every replay is proved against
// these, so they mustn't call the code that they judge. They only share its types and its curve.
import ./elo { Formula, Outcome, decisive_lead, starting_rating, whole }
import ./history { Match, Pairing, Season }

part proofs/rules

pub spec fn expected_share(lead: Int) -> Int {
  opaque

  claim 0 <= result <= whole

  elo.curve[max(-decisive_lead, min(lead, decisive_lead)) + decisive_lead]
}

// In hundredths of a point.
pub spec fn stake(formula: Formula, outcome: Outcome) -> Int {
  opaque

  claim 100 <= result <= elo.max_stake

  formula.speed * (100 + formula.margin_bonus * outcome.doublings())
}

// Halves are rounded away from zero.
spec fn rounded(amount: Int, divisor: Int) -> Int {
  require divisor > 0

  if amount >= 0 { (amount + divisor / 2) / divisor } else { -((divisor / 2 - amount) / divisor) }
}

pub spec fn gain(hundredths: Int, surprise: Int) -> Int {
  opaque

  rounded(hundredths * surprise, 100 * whole)
}

pub spec fn faded(rating: Int, percent: elo.Percent) -> Int {
  opaque

  claim min(rating, starting_rating) <= result <= max(rating, starting_rating)

  rating - rounded((rating - starting_rating) * percent, 100)
}

pub spec fn squared(surprise: Int) -> Int {
  opaque

  claim result >= 0

  surprise * surprise
}

// A point in a replay: `played` matches into a season, and after the fade that begins it.
pub spec data Point { seasons: [Season], season: Int, played: Int }

pub spec fn matches_of(seasons: [Season], season: Int) -> [Match] {
  if 0 <= season < seasons.size { seasons[season].matches } else { [] }
}

// The end of the season before, when ratings are still to fade.
pub spec fn eve_of(seasons: [Season], season: Int) -> Point {
  Point { seasons, season: season - 1, played: matches_of(seasons, season - 1).size }
}

pub spec fn end_of(seasons: [Season]) -> Point { eve_of(seasons, seasons.size) }

pub spec fn Point.matches(self) -> [Match] { matches_of(@seasons, @season) }
pub spec fn Point.has_next(self) -> Bool { 0 <= @played < @matches().size }
pub spec fn Point.plus(self, count: Int) -> Point { Point { ..self, played: @played + count } }

// In the search, a team's number may pass to a new team between seasons. A History is proved to
// have no such newcomers, so they play no part in what's claimed of anything that's published.
pub spec fn newcomers_of(seasons: [Season], season: Int) -> [u32] {
  if 0 <= season < seasons.size { seasons[season].newcomers } else { [] }
}

pub spec fn Point.has_newcomer(self, team: Int) -> Bool {
  any number in newcomers_of(@seasons, @season) { number == team }
}

pub spec fn Point.next(self) -> Match {
  require @has_next()

  @matches()[@played]
}

// Where the day of the match at this position began.
pub spec fn morning(matches: [Match], at: Int) -> Int {
  require 0 <= at < matches.size
  claim 0 <= result <= at
  claim every i in result..at + 1 { matches[i].day == matches[at].day }
  claim result == 0 or matches[result - 1].day != matches[at].day

  if at > 0 and matches[at - 1].day == matches[at].day { morning(matches, at - 1) } else { at }
}

pub spec fn advantage(formula: Formula, is_neutral: Bool) -> Int {
  if is_neutral { 0 } else { formula.home_advantage }
}

// The home side's lead, by the ratings at this point.
pub spec fn Point.lead(self, formula: Formula, pairing: Pairing) -> Int {
  decreases (@season + 1, @played, 1)

  @rating(formula, pairing.home)
    + advantage(formula, pairing.is_neutral)
    - @rating(formula, pairing.away)
}

// The share that's expected of the home side in the next match.
pub spec fn Point.forecast(self, formula: Formula) -> Int {
  opaque

  require @has_next()
  decreases (@season + 1, @played, 2)
  claim 0 <= result <= whole

  expected_share(
    Point { ..self, played: morning(@matches(), @played) }.lead(formula, @next().pairing())
  )
}

// What the match brings the team, if it brings the home side `points`.
pub spec fn part_of(points: Int, played: Match, team: Int) -> Int {
  if team == played.home { points } else if team == played.away { -points } else { 0 }
}

pub spec fn Point.rating(self, formula: Formula, team: Int) -> Int {
  opaque

  decreases (@season + 1, @played, 0)

  if @season < 0 { return starting_rating }
  before = @plus(-1)
  if not before.has_next() {
    if @has_newcomer(team) { return starting_rating }
    return faded(eve_of(@seasons, @season).rating(formula, team), formula.fade)
  }

  played = before.next()
  surprise = played.outcome.home_share() - before.forecast(formula)
  before.rating(formula, team)
    + part_of(gain(stake(formula, played.outcome), surprise), played, team)
}

// The total squared error of the forecasts so far.
pub spec fn Point.error(self, formula: Formula) -> Int {
  opaque

  decreases (@season + 1, @played)
  claim result >= 0

  if @season < 0 { return 0 }
  before = @plus(-1)
  if not before.has_next() { return eve_of(@seasons, @season).error(formula) }
  before.error(formula) + squared(before.next().outcome.home_share() - before.forecast(formula))
}

pub spec fn total_error(formula: Formula, seasons: [Season]) -> Int {
  end_of(seasons).error(formula)
}

// Of formulas that tie, the one with the lowest speed wins, then advantage, bonus and fade.
pub spec fn is_at_least_as_good(a: Formula, b: Formula, seasons: [Season]) -> Bool {
  (total_error(a, seasons), a.speed, a.home_advantage, a.margin_bonus, a.fade)
    <= (total_error(b, seasons), b.speed, b.home_advantage, b.margin_bonus, b.fade)
}

// A forecast never uses its own match's result, another of its day or a later one. If two histories
// agree on what came before a match's day, they give that match the same forecast.
pub proof fn forecasts_only_use_earlier_days(formula: Formula, a: Point, b: Point) {
  require a.has_next(), b.has_next(), a.next().pairing() == b.next().pairing()
  require a.seasons[..a.season] == b.seasons[..b.season]
  require history.keep_their_numbers(a.seasons), history.keep_their_numbers(b.seasons)
  require a.matches().filter(played => played.day < a.next().day)
    == b.matches().filter(played => played.day < b.next().day)
  claim a.forecast(formula) == b.forecast(formula)

  earlier_days_come_first(a)
  spec played = morning(a.matches(), a.played)
  same_past_same_ratings(formula, Point { ..a, played }, Point { ..b, played })
}
