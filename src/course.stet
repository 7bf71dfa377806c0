// The tuning seasons, cut into the stages that the fast replays take one at a time.
import ./elo { Formula, Outcome }
import ./history { Match, Season }

// A stage is one clash, or has matches that can be played one by one. Stages add up to *legs*, in
// which no rating can move by more than max_move. A season begins a new leg.
pub data Stage { matches: [Match], is_clash: Bool, begins_season: Bool, begins_leg: Bool }

pub const max_move = 12_000
pub const max_stage_size = 4096  // A clash may be longer.

// A rating has gone too far from the start for 16 bits.
pub data Outgrown {}

pub data Course {
  stages: List<Stage> = [],
  team_count: Size,
  outcomes: List<Outcome> = [],  // Each one that occurs.
}

pub fn Course.match_count(self) -> Size { @stages.sum(stage => stage.matches.size) }

// `boldest` has the highest stakes that will be tried. Returns none if a clash is too much for one
// leg, or if legs are so short that checking every team between them would outweigh the matches.
pub fn Course.of(seasons: [Season], team_count: Size, boldest: Formula) -> Course? {
  var planner = Planner {
    top_gains: List.filled_by(elo.max_doublings + 1, n => boldest.stake(n).ceil_div(100)),
    moves: List.filled(team_count, 0),
  }

  var course = Course { team_count }, spare_work = 0
  for season in seasons {
    var begins_season = true, begins_leg = true
    planner.moves.fill(0)
    spare_work += season.matches.size
    for stretch in season.stretches {
      var rest = season.matches[stretch.start..stretch.end]
      while not rest.is_empty() {
        wanted = if stretch.is_clash { rest } else { rest.first_items(max_stage_size) }
        size = planner.add(wanted)
        if size == wanted.size or (size > 0 and not stretch.is_clash) {
          course.stages.push(Stage {
            matches: rest[..size],
            is_clash: stretch.is_clash,
            begins_season,
            begins_leg,
          })

          (rest, begins_season, begins_leg) = (rest[size..], false, false)
        }

        if size < wanted.size {
          spare_work -= team_count
          if begins_leg or spare_work < 0 { return none }
          begins_leg = true
          planner.moves.fill(0)
        }
      }
    }
  }

  for kind in 0..elo.outcome_kinds {
    if (planner.kinds >> kind) & 1 == 1 { course.outcomes.push(Outcome { kind: u8(kind) }) }
  }

  course
}

// `moves` is how far each team could have moved in this leg, and `kinds` has a bit for each
// outcome.
data Planner { top_gains: List<Int>, moves: List<Int>, kinds: u64 = 0 }

// Returns how many of the matches fit in the leg.
fn Planner.add(edit self, matches: [Match]) -> Size {
  for i, played in matches {
    gain = @top_gains[played.outcome.doublings()]
    @moves[played.home] += gain
    @moves[played.away] += gain
    if max(@moves[played.home], @moves[played.away]) > max_move { return i }
    @kinds |= u64(1) << played.outcome.kind
  }

  matches.size
}
