part of course

// The point that a replay has reached when the stage is next, which is before any fade.
pub spec fn Stage.eve(self) -> Point {
  if @begins_season { rules.eve_of(@start.seasons, @start.season) } else { @start }
}

pub spec fn Stage.end(self) -> Point { @start.plus(@matches.size) }

pub spec fn Stage.is_sound(self) -> Bool {
  (if @is_clash { @start.is_before_clash(@matches) } else { @start.is_before_run(@matches) })
    and @matches.size > 0
    and @newcomers == rules.newcomers_of(@start.seasons, @start.season)
    and (not @begins_season or @begins_leg and @start.played == 0)
    and (not @begins_leg or identical(@leg.start, @start))
    and @leg.has(@start)
    and @leg.has_room_up_to(@end())
}

spec fn Leg.has(self, at: Point) -> Bool {
  0 <= @start.played <= at.played and identical(at, Point { ..@start, played: at.played })
}

pub spec fn Leg.allows(self, formula: Formula) -> Bool {
  formula.speed <= @boldest.speed and formula.margin_bonus <= @boldest.margin_bonus
}

// The furthest that the team could have moved in the leg, once that many of its season's matches
// are over.
spec fn Leg.drift(self, played: Int, team: Int) -> Int {
  decreases played
  claim result >= 0

  if not max(@start.played, 0) < played <= @start.matches().size { return 0 }
  last = @start.matches()[played - 1]
  @drift(played - 1, team)
    + if last.has(team) { (rules.stake(@boldest, last.outcome) + 99) / 100 } else { 0 }
}

spec fn Leg.has_room_up_to(self, at: Point) -> Bool {
  every team: Int { @drift(at.played, team) <= max_move }
}

spec fn Planner.is_for(self, boldest: Formula) -> Bool {
  every outcome: Outcome {
    @top_gains.get(outcome.doublings()) == (rules.stake(boldest, outcome) + 99) / 100
  }
}

spec fn Planner.is_at(self, at: Point, leg: Leg) -> Bool {
  leg.has(at)
    and leg.has_room_up_to(at)
    and every team: Int { (@moves.get(team) else 0) == leg.drift(at.played, team) }
}

// Where a replay is after that many stages.
pub spec fn Course.point(self, count: Int) -> Point {
  if 0 < count <= @stages.size { @stages[count - 1].end() } else { rules.eve_of(@seasons, 0) }
}

pub spec fn Course.has_sound_stage(self, i: Int) -> Bool {
  opaque

  require 0 <= i < @stages.size

  stage = @stages[i]
  stage.is_sound()
    and stage.leg.boldest == @boldest
    and identical(stage.eve(), @point(i))
    and (stage.begins_leg or i > 0 and identical(stage.leg, @stages[i - 1].leg))
    and every played in stage.matches { @outcomes.has(played.outcome) }
}

spec fn Course.is_sound(self) -> Bool {
  every i in 0..@stages.size { @has_sound_stage(i) }
}

// A stage that has these could come next.
spec fn Course.leads_to(
  self,
  start: Point,
  leg: Leg,
  begins_season: Bool,
  begins_leg: Bool,
) -> Bool {
  eve = if begins_season { rules.eve_of(start.seasons, start.season) } else { start }
  identical(eve, @point(@stages.size))
    and (not begins_season or begins_leg and start.played == 0)
    and if begins_leg {
      identical(leg.start, start)
    } else {
      @stages.size > 0 and identical(leg, @stages[@stages.size - 1].leg)
    }
}

proof fn rating_is_within_its_drift(leg: Leg, formula: Formula, at: Point, team: u32) {
  require leg.allows(formula), leg.has(at), at.played <= at.matches().size
  decreases at.played
  claim (at.rating(formula, team) - leg.start.rating(formula, team)).abs()
    <= leg.drift(at.played, team)

  if at.played > leg.start.played {
    spec before = at.plus(-1)
    spec outcome = before.next().outcome
    rating_is_within_its_drift(leg, formula, before, team)
    rules.gain_is_bounded(rules.stake(formula, outcome), before.surprise(formula))
    prove rules.stake(formula, outcome) <= rules.stake(leg.boldest, outcome)
  }
}

proof fn drift_only_grows(leg: Leg, earlier: Int, later: Int, team: Int) {
  require earlier <= later <= leg.start.matches().size
  decreases later - earlier
  claim leg.drift(earlier, team) <= leg.drift(later, team)

  if earlier < later { drift_only_grows(leg, earlier, later - 1, team) }
}

pub proof fn rating_stays_near(stage: Stage, formula: Formula, count: Int, team: u32) {
  require stage.is_sound(), stage.leg.allows(formula), 0 <= count <= stage.matches.size
  claim (
    stage.start.plus(count).rating(formula, team) - stage.leg.start.rating(formula, team)
  ).abs() <= max_move

  rating_is_within_its_drift(stage.leg, formula, stage.start.plus(count), team)
  drift_only_grows(stage.leg, stage.start.played + count, stage.end().played, team)
}
