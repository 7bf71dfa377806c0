// The tuning seasons, cut into the stages that the fast replays take one at a time.
import ./elo { Formula, Outcome }
import ./history { Match, Season }
import ./rules { Point }
import ./stretches

part proofs/course

// A stage is one clash, or has matches that can be played one by one. Stages add up to *legs*, in
// which no rating can move by more than max_move. A season begins a new leg.
pub data Stage {
  matches: [Match],
  is_clash: Bool,
  begins_season: Bool,
  begins_leg: Bool,
  newcomers: [u32],  // Its season's.
  start: ProofOnly<Point>,
  leg: ProofOnly<Leg>,
}

// `boldest` has the highest stakes that will be tried.
pub spec data Leg { start: Point, boldest: Formula }

pub const max_move = 12_000
pub const max_stage_size = 4096  // A clash may be longer.

// A rating has gone too far from the start for 16 bits.
pub data Outgrown {}

pub data Course {
  stages: List<Stage> = [],
  team_count: Size,
  seasons: [Season],
  boldest: Formula,
  outcomes: List<Outcome> = [],  // Each one that occurs.
}

pub fn Course.match_count(self) -> Size { @stages.sum(stage => stage.matches.size) }

pub spec fn Course.allows(self, formula: Formula) -> Bool {
  formula.speed <= @boldest.speed and formula.margin_bonus <= @boldest.margin_bonus
}

// The stages have every match of the seasons, once and in order.
pub spec fn Course.is_complete(self) -> Bool {
  @is_sound() and identical(@point(@stages.size), rules.end_of(@seasons))
}

// `boldest` has the highest stakes that will be tried. Returns none if a clash is too much for one
// leg, or if legs are so short that checking every team between them would outweigh the matches.
pub fn Course.of(seasons: [Season], team_count: Size, boldest: Formula) -> Course? {
  claim if result is some(course) {
    course.is_complete() and identical(course.seasons, seasons) and course.boldest == boldest
  }

  var planner = Planner {
    top_gains: List.filled_by(elo.max_doublings + 1, n => boldest.stake(n).ceil_div(100)),
    moves: List.filled(team_count, 0),
  }

  var course = Course { team_count, seasons, boldest }, spare_work = 0
  for number, season in seasons {
    invariant course.is_sound()
      and identical(course.seasons, seasons)
      and course.boldest == boldest
      and planner.is_for(boldest)
    invariant identical(course.point(course.stages.size), rules.eve_of(seasons, number))

    var begins_season = true, begins_leg = true
    spec opening = Point { seasons, season: number, played: 0 }
    spec var leg = Leg { start: opening, boldest }
    planner.moves.fill(0)
    spare_work += season.matches.size
    for i, stretch in season.stretches {
      spec reached = opening.plus(stretches.next_start(season.stretches, i))

      invariant course.leads_to(reached, leg, begins_season, begins_leg)
        and planner.is_at(reached, leg)

      var at = stretch.start
      while at < stretch.end {
        spec start = opening.plus(at)

        invariant stretch.start <= at <= stretch.end
        invariant not stretch.is_clash or at == stretch.start or at == stretch.end
        invariant course.leads_to(start, leg, begins_season, begins_leg)
          and planner.is_at(start, leg)

        rest = season.matches[at..stretch.end]
        wanted = if stretch.is_clash { rest } else { rest.first_items(max_stage_size) }
        size = planner.add(wanted, proof_only(start), proof_only(leg))
        if size == wanted.size or (size > 0 and not stretch.is_clash) {
          course.add(Stage {
            matches: rest[..size],
            is_clash: stretch.is_clash,
            begins_season,
            begins_leg,
            newcomers: season.newcomers,
            start: proof_only(start),
            leg: proof_only(leg),
          })

          (at, begins_season, begins_leg) = (at + size, false, false)
        }

        if size < wanted.size {
          spare_work -= team_count
          if begins_leg or spare_work < 0 { return none }
          begins_leg = true
          spec leg = Leg { start: opening.plus(at), boldest }
          planner.moves.fill(0)
        }
      }
    }
  }

  course
}

fn Course.add(edit self, stage: Stage) {
  from stage

  proved require identical(stage.start.seasons, @seasons) and stage.leg.boldest == @boldest
  claim identical(@seasons, old @seasons) and @boldest == old @boldest
  proved require @is_sound() and stage.is_sound()
  proved require @leads_to(stage.start, stage.leg, stage.begins_season, stage.begins_leg)
  claim @is_sound()
  claim @leads_to(stage.end(), stage.leg, false, false)

  add_outcomes(stage.matches, edit @outcomes)
  @stages.push(stage)
}

fn add_outcomes(matches: [Match], edit outcomes: List<Outcome>) {
  claim every outcome in old outcomes { outcomes.has(outcome) }
  claim every played in matches { outcomes.has(played.outcome) }

  var is_listed = [false; elo.outcome_kinds]
  for played in matches {
    invariant every outcome: Outcome { not is_listed[outcome.kind] or outcomes.has(outcome) }

    if not replace(edit is_listed[played.outcome.kind], true) {
      outcomes.push_unique(played.outcome)
    }
  }
}

// `moves` is how far each team could have moved in this leg.
data Planner { top_gains: List<Int>, moves: List<Int> }

// Returns how many of the matches fit in the leg.
fn Planner.add(edit self, matches: [Match], start: ProofOnly<Point>, leg: ProofOnly<Leg>) -> Size {
  proved require @is_for(leg.boldest) and @is_at(start, leg) and start.is_before(matches)
  claim @is_for(leg.boldest) and result <= matches.size and leg.has_room_up_to(start.plus(result))
  claim if result == matches.size { @is_at(start.plus(result), leg) }

  for i, played in matches {
    invariant @is_for(leg.boldest) and @is_at(start.plus(i), leg)

    gain = @top_gains[played.outcome.doublings()]
    @moves[played.home] += gain
    @moves[played.away] += gain
    if max(@moves[played.home], @moves[played.away]) > max_move { return i }
  }

  matches.size
}
