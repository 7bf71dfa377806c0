part of rules

import ../stretches

// These matches are the next to be played.
pub spec fn Point.is_before(self, matches: [Match]) -> Bool {
  @season >= 0
    and @played >= 0
    and @played + matches.size <= @matches().size
    and every i, played in matches { played == @matches()[@played + i] }
}

// They can all be forecast from the ratings at this point.
pub spec fn Point.is_before_clash(self, matches: [Match]) -> Bool {
  @is_before(matches)
    and every at in @played..@played + matches.size { stretches.is_ready(@matches(), @played, at) }
}

// They can be played one by one.
pub spec fn Point.is_before_run(self, matches: [Match]) -> Bool {
  @is_before(matches)
    and every at in @played..@played + matches.size { stretches.is_ready(@matches(), at, at) }
}

pub spec fn Point.surprise(self, formula: Formula) -> Int {
  if @has_next() { @next().outcome.home_share() - @forecast(formula) } else { 0 }
}

pub spec fn Point.gain(self, formula: Formula) -> Int {
  if @has_next() { gain(stake(formula, @next().outcome), @surprise(formula)) } else { 0 }
}

pub proof fn nothing_is_played_at_first(seasons: [Season]) {
  claim every formula: Formula {
    eve_of(seasons, 0).error(formula) == 0
      and every team: Int { eve_of(seasons, 0).rating(formula, team) == starting_rating }
  }
}

pub proof fn season_begins(formula: Formula, seasons: [Season], season: Int) {
  require season >= 0

  spec start = Point { seasons, season, played: 0 }
  claim start.error(formula) == eve_of(seasons, season).error(formula)
  claim every team: Int {
    start.rating(formula, team)
      == if start.has_newcomer(team) {
        starting_rating
      } else {
        faded(eve_of(seasons, season).rating(formula, team), formula.fade)
      }
  }
}

pub proof fn match_is_played(formula: Formula, at: Point) {
  require at.has_next()
  claim at.plus(1).error(formula) == at.error(formula) + squared(at.surprise(formula))
  claim every team: Int {
    at.plus(1).rating(formula, team)
      == at.rating(formula, team) + part_of(at.gain(formula), at.next(), team)
  }
}

proof fn idle_team_keeps_its_rating(formula: Formula, at: Point, count: Int, team: u32) {
  require at.played >= 0, count >= 0, at.played + count <= at.matches().size
  require every i in at.played..at.played + count { not at.matches()[i].has(team) }
  claim at.plus(count).rating(formula, team) == at.rating(formula, team)

  if count > 0 { idle_team_keeps_its_rating(formula, at, count - 1, team) }
}

// A match that's ready can be forecast from the ratings `count` matches before it.
pub proof fn ready_match_has_its_forecast(formula: Formula, at: Point, count: Int) {
  require stretches.is_ready(at.matches(), at.played, at.played + count)
  claim at.plus(count).forecast(formula)
    == expected_share(at.lead(formula, at.plus(count).next().pairing()))

  spec played = at.plus(count).next()
  spec dawn = Point { ..at, played: morning(at.matches(), at.played + count) }
  idle_team_keeps_its_rating(formula, dawn, at.played - dawn.played, played.home)
  idle_team_keeps_its_rating(formula, dawn, at.played - dawn.played, played.away)
}

proof fn earlier_days_come_first(at: Point) {
  require at.has_next()

  spec count = morning(at.matches(), at.played)
  claim at.matches().filter(played => played.day < at.next().day) == at.matches()[..count]

  spec today = at.next().day
  filter_all(at.matches()[..count], played => played.day < today)
  prove at.matches()[..count] + at.matches()[count..] == at.matches()
}

pub proof fn same_past_same_ratings(formula: Formula, a: Point, b: Point) {
  require a.season == b.season, a.played == b.played
  require 0 <= a.played <= min(a.matches().size, b.matches().size)
  require every season in 0..a.season {
    matches_of(a.seasons, season) == matches_of(b.seasons, season)
  }

  require every season in 0..a.season + 1 {
    newcomers_of(a.seasons, season) == newcomers_of(b.seasons, season)
  }

  require every i in 0..a.played { a.matches()[i] == b.matches()[i] }
  decreases (a.season + 1, a.played)
  claim every team: Int { a.rating(formula, team) == b.rating(formula, team) }
  claim a.error(formula) == b.error(formula)

  if a.season < 0 { return }
  if a.played == 0 {
    same_past_same_ratings(formula, eve_of(a.seasons, a.season), eve_of(b.seasons, b.season))
  } else {
    spec played = morning(a.matches(), a.played - 1)
    same_past_same_ratings(formula, Point { ..a, played }, Point { ..b, played })
    same_past_same_ratings(formula, a.plus(-1), b.plus(-1))
    prove a.plus(-1).forecast(formula) == b.plus(-1).forecast(formula)
  }
}

pub proof fn gain_is_bounded(hundredths: Int, surprise: Int) {
  require 0 <= hundredths <= elo.max_stake, -whole <= surprise <= whole
  claim 100 * gain(hundredths, surprise).abs() <= hundredths + 50
}

pub proof fn square_is_bounded(surprise: Int) {
  require -whole <= surprise <= whole
  claim squared(surprise) <= whole * whole
}

// Fading only brings a rating back, so it can't be further out than its matches could take it.
proof fn each_match_moves_a_rating_so_far(formula: Formula, at: Point, team: Int) {
  require 0 <= at.season < at.seasons.size, 0 <= at.played <= at.matches().size
  decreases (at.season, at.played)
  claim (at.rating(formula, team) - starting_rating).abs()
    <= elo.max_gain * (
      history.match_count(team, at.seasons[..at.season])
        + at.matches()[..at.played].count(played => played.has(team))
    )

  if at.played > 0 {
    spec before = at.plus(-1)
    each_match_moves_a_rating_so_far(formula, before, team)
    gain_is_bounded(stake(formula, before.next().outcome), before.surprise(formula))
  } else {
    if at.season > 0 {
      each_match_moves_a_rating_so_far(formula, eve_of(at.seasons, at.season), team)
    }
  }
}

pub spec fn nobody_plays_more_than(limit: Int, seasons: [Season]) -> Bool {
  opaque

  every team: Int { history.match_count(team, seasons) <= limit }
}

pub proof fn rating_is_bounded(formula: Formula, at: Point, team: u32, limit: Int) {
  require 0 <= at.season < at.seasons.size, 0 <= at.played <= at.matches().size
  require nobody_plays_more_than(limit, at.seasons)
  claim (at.rating(formula, team) - starting_rating).abs() <= elo.max_gain * limit

  each_match_moves_a_rating_so_far(formula, at, team)
  prove history.match_count(team, at.seasons) <= limit
  prove at.matches()[..at.played].count(played => played.has(team))
    <= at.matches().count(played => played.has(team))
}

pub spec fn have_the_same_stakes(a: Formula, b: Formula) -> Bool {
  a.speed == b.speed and a.margin_bonus == b.margin_bonus
}

pub proof fn gain_never_falls(hundredths: Int, low: Int, high: Int) {
  require hundredths >= 0, low <= high
  claim gain(hundredths, low) <= gain(hundredths, high)
}
