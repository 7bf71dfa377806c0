part of screen

pub spec fn Screen.team_count(self) -> Int { @ratings.size }
pub spec fn Screen.is_unarranged(self) -> Bool { not @is_arranged }

pub spec fn Screen.rating(self, lane: Int, team: Int) -> Int {
  if not (0 <= lane < max_formulas and 0 <= team < @ratings.size) { return 0 }
  elo.starting_rating + @ratings[team][lane / width][lane % width]
}

// The least error for a total of `square` over that many matches.
spec fn least_for(squares: Int, count: Int) -> Int {
  square_weight * squares - match_allowance * count
}

pub spec fn Screen.bound(self, lane: Int) -> Int {
  if 0 <= lane < max_formulas {
    least_for(@squares[lane / width][lane % width], @played)
  } else {
    0
  }
}

pub spec fn Screen.has_lane_at(self, lane: Int, at: Point) -> Bool {
  require 0 <= lane < @formulas.size

  @bound(lane) <= at.error(@formulas[lane])
    and every team in 0..@team_count() { @rating(lane, team) == at.rating(@formulas[lane], team) }
}

// Each lane has the ratings that the rules give at this point, and no more than their error.
pub spec fn Screen.is_at(self, at: Point) -> Bool {
  @formulas.size <= max_formulas and every lane in 0..@formulas.size { @has_lane_at(lane, at) }
}

spec fn are_at(ratings: [Rows], formulas: [Formula], at: Point) -> Bool {
  formulas.size <= max_formulas and every lane, formula in formulas {
    every team, rows in ratings {
      rows[lane / width][lane % width] == at.rating(formula, team) - elo.starting_rating
    }
  }
}

spec fn Screen.is_one_family(self, leg: Leg) -> Bool {
  every formula in @formulas {
    leg.allows(formula) and rules.have_the_same_stakes(formula, @formulas[0])
  }
}

// The formulas are of the family that the tables were made for.
pub spec fn Screen.can_use(self, tables: Gains) -> Bool {
  tables.are_right()
    and (every formula in @formulas { rules.have_the_same_stakes(formula, tables.family) })
    and (not @is_arranged or @has_settings() and @is_arranged_for(tables))
}

pub spec fn Screen.began_near(self, leg: Leg) -> Bool {
  every formula in @formulas {
    every team in 0..@team_count() {
      (leg.start.rating(formula, team) - elo.starting_rating).abs() <= max_offset
    }
  }
}

spec fn Screen.can_play(self, stage: Stage) -> Bool {
  stage.is_sound() and @is_one_family(stage.leg) and @began_near(stage.leg) and @has_settings()
}

spec fn Screen.has_settings_in(self, lane: Int) -> Bool {
  0 <= lane < min(@formulas.size, max_formulas)
    and @advantages[lane / width][lane % width] == @formulas[lane].home_advantage
    and @fades[lane / width][lane % width] == @formulas[lane].fade
}

spec fn Screen.has_settings(self) -> Bool {
  @formulas.size <= max_formulas and every lane in 0..@formulas.size { @has_settings_in(lane) }
}

spec fn Screen.has_choice(self, choice: Int, tables: Gains) -> Bool {
  if not 0 <= choice < min(choice_count, min(@windows.size, @shifts.size)) { return false }
  number = @windows[choice]
  (every outcome: Outcome {
    gains.has_right_window(
      tables.windows,
      @places[outcome.kind][choice],
      number,
      outcome,
      tables.family,
    )
  })
    and every lane, formula in @formulas {
      lane < max_formulas
        and @shifts[choice][lane / width][lane % width]
          == rules.advantage(formula, choice % 2 == 1) - gains.window_start(number)
    }
}

spec fn Screen.is_arranged_for(self, tables: Gains) -> Bool {
  @is_arranged
    and tables.windows.size <= gains.missing
    and every choice in 0..choice_count { @has_choice(choice, tables) }
}

proof fn square_is_low_enough(rough: i16, surprise: Int) {
  require -elo.whole <= surprise <= elo.whole,
    (rough - gains.scale * surprise).abs() <= gains.tolerance
  claim least_for(square(rough), 1) <= rules.squared(surprise)

  spec size = surprise.abs()
  spec most = gains.scale * size + gains.tolerance
  prove square_weight * most * most <= 65_536 * (size * size + match_allowance)
}

// Neither side of a match is too far out for a lead to fit in 16 bits.
proof fn lead_fits(screen: Screen, stage: Stage, count: Int, lane: Int, played: Match) {
  require screen.can_play(stage), 0 <= count <= stage.matches.size, 0 <= lane < screen.formulas.size
  require played.home < screen.team_count(), played.away < screen.team_count()

  spec at = stage.start.plus(count)
  claim (at.rating(screen.formulas[lane], played.home) - elo.starting_rating).abs()
    <= max_offset + course.max_move
  claim (at.rating(screen.formulas[lane], played.away) - elo.starting_rating).abs()
    <= max_offset + course.max_move
  claim rules.stake(screen.formulas[lane], played.outcome)
    == rules.stake(screen.formulas[0], played.outcome)

  course.rating_stays_near(stage, screen.formulas[lane], count, played.home)
  course.rating_stays_near(stage, screen.formulas[lane], count, played.away)
}

proof fn window_plays_the_match(
  screen: Screen,
  tables: Gains,
  stage: Stage,
  count: Int,
  choice: Int,
  lane: Int,
  home: i16,
  away: i16,
) {
  require screen.can_play(stage), not stage.is_clash, 0 <= count < stage.matches.size
  require 0 <= lane < screen.formulas.size, screen.has_choice(choice, tables)
  require rules.have_the_same_stakes(screen.formulas[lane], tables.family)

  spec at = stage.start.plus(count)
  spec formula = screen.formulas[lane]
  spec played = stage.matches[count]
  spec place = screen.places[played.outcome.kind][choice]
  spec lead = home -% away +% screen.shifts[choice][lane / width][lane % width]

  require played.home < screen.team_count(), played.away < screen.team_count()
  require home == at.rating(formula, played.home) - elo.starting_rating
  require away == at.rating(formula, played.away) - elo.starting_rating
  require (choice % 2 == 1) == played.is_neutral, place < tables.windows.size <= gains.missing
  require 0 <= lead < gains.window_size

  spec window = tables.windows[place]
  spec rough = window.rough_surprise(lead)
  claim home +% window.stake.gain(rough) == home + at.gain(formula)
  claim away -% window.stake.gain(rough) == away - at.gain(formula)
  claim least_for(square(rough), 1) <= rules.squared(at.surprise(formula))

  spec stake = rules.stake(formula, played.outcome)
  lead_fits(screen, stage, count, lane, played)
  rules.ready_match_has_its_forecast(formula, at, 0)
  prove window.is_right_at(lead, at.surprise(formula), stake)

  rules.gain_is_bounded(stake, at.surprise(formula))
  square_is_low_enough(rough, at.surprise(formula))
}
