part of rules

import ../stretches

// These matches are the next to be played.
pub spec fn Point.is_before(self, matches: [Match]) -> Bool {
  @season >= 0
    and @played >= 0
    and @played + matches.size <= @matches().size
    and every i, played in matches { played == @matches()[@played + i] }
}

pub spec fn Point.surprise(self, formula: Formula) -> Int {
  if @has_next() { @next().outcome.home_share() - @forecast(formula) } else { 0 }
}

pub spec fn Point.gain(self, formula: Formula) -> Int {
  if @has_next() { gain(stake(formula, @next().outcome), @surprise(formula)) } else { 0 }
}

pub proof fn nothing_is_played_at_first(seasons: [Season]) {
  claim every formula: Formula {
    eve_of(seasons, 0).error(formula) == 0
      and every team: Int { eve_of(seasons, 0).rating(formula, team) == starting_rating }
  }
}

pub proof fn season_begins(formula: Formula, seasons: [Season], season: Int) {
  require season >= 0

  spec start = Point { seasons, season, played: 0 }
  claim start.error(formula) == eve_of(seasons, season).error(formula)
  claim every team: Int {
    start.rating(formula, team)
      == faded(eve_of(seasons, season).rating(formula, team), formula.fade)
  }
}

pub proof fn match_is_played(formula: Formula, at: Point) {
  require at.has_next()
  claim at.plus(1).error(formula) == at.error(formula) + squared(at.surprise(formula))
  claim every team: Int {
    at.plus(1).rating(formula, team)
      == at.rating(formula, team) + part_of(at.gain(formula), at.next(), team)
  }
}

proof fn idle_team_keeps_its_rating(formula: Formula, at: Point, count: Int, team: u32) {
  require at.played >= 0, count >= 0, at.played + count <= at.matches().size
  require every i in at.played..at.played + count { not at.matches()[i].has(team) }
  claim at.plus(count).rating(formula, team) == at.rating(formula, team)

  if count > 0 {
    idle_team_keeps_its_rating(formula, at, count - 1, team)
    match_is_played(formula, at.plus(count - 1))
  }
}

// A match that's ready can be forecast from the ratings `count` matches before it.
pub proof fn ready_match_has_its_forecast(formula: Formula, at: Point, count: Int) {
  require stretches.is_ready(at.matches(), at.played, at.played + count)
  claim at.plus(count).forecast(formula)
    == expected_share(at.lead(formula, at.plus(count).next().pairing()))

  spec played = at.plus(count).next()
  spec dawn = Point { ..at, played: morning(at.matches(), at.played + count) }
  prove history.is_in_date_order(at.matches())
  prove dawn.played <= at.played
  idle_team_keeps_its_rating(formula, dawn, at.played - dawn.played, played.home)
  idle_team_keeps_its_rating(formula, dawn, at.played - dawn.played, played.away)
  unfold at.plus(count).forecast(formula)
}

proof fn earlier_days_come_first(at: Point) {
  require at.has_next()

  spec count = morning(at.matches(), at.played)
  claim at.matches().filter(played => played.day < at.next().day) == at.matches()[..count]

  spec today = at.next().day
  prove history.is_in_date_order(at.matches())
  filter_all(at.matches()[..count], played => played.day < today)
  filter_none(at.matches()[count..], played => played.day < today)
  filter_join(at.matches()[..count], at.matches()[count..], played => played.day < today)
  prove at.matches()[..count] + at.matches()[count..] == at.matches()
}

proof fn same_days_same_morning(a: [Match], b: [Match], at: Int) {
  require 0 <= at < min(a.size, b.size), every i in 0..at + 1 { a[i] == b[i] }
  claim morning(a, at) == morning(b, at)
}

pub proof fn same_past_same_ratings(formula: Formula, a: Point, b: Point) {
  require a.season == b.season, a.played == b.played
  require 0 <= a.played <= min(a.matches().size, b.matches().size)
  require every season in 0..a.season {
    matches_of(a.seasons, season) == matches_of(b.seasons, season)
  }

  require every i in 0..a.played { a.matches()[i] == b.matches()[i] }
  decreases (a.season + 1, a.played)
  claim every team: Int { a.rating(formula, team) == b.rating(formula, team) }
  claim a.error(formula) == b.error(formula)

  if a.season < 0 { return }
  if a.played == 0 {
    same_past_same_ratings(formula, eve_of(a.seasons, a.season), eve_of(b.seasons, b.season))
    season_begins(formula, a.seasons, a.season)
    season_begins(formula, b.seasons, b.season)
  } else {
    spec played = morning(a.matches(), a.played - 1)
    same_days_same_morning(a.matches(), b.matches(), a.played - 1)
    same_past_same_ratings(formula, Point { ..a, played }, Point { ..b, played })
    same_past_same_ratings(formula, a.plus(-1), b.plus(-1))
    prove a.plus(-1).forecast(formula) == b.plus(-1).forecast(formula) by {
      unfold a.plus(-1).forecast(formula)
      unfold b.plus(-1).forecast(formula)
    }

    match_is_played(formula, a.plus(-1))
    match_is_played(formula, b.plus(-1))
  }
}
