// The arithmetic of one match and one off-season. It's all in whole numbers, so that a reader can
// repeat it exactly.
import ./rules

pub const starting_rating = 1500

// A share of a match, in ten-thousandths. A win is all of it, and a draw is half.
pub const whole = 10_000
pub type Share = Int where 0 <= it <= whole

pub const max_speed = 100
pub const max_advantage = 400
pub const max_bonus = 200

pub type Speed = Int where 1 <= it <= max_speed
pub type Advantage = Int where 0 <= it <= max_advantage
pub type Bonus = Int where 0 <= it <= max_bonus
pub type Percent = Int where 0 <= it <= 100

// How many times the winning margin has doubled. Scores are u16s, so that's at most 15.
pub const max_doublings = 15
pub type Doublings = Int where 0 <= it <= max_doublings

pub data Formula {
  speed: Speed,               // The points at stake in a match, which is Elo's K.
  home_advantage: Advantage,  // The points that the home side is lent for a forecast.
  margin_bonus: Bonus,        // What each doubling of the margin adds to the stake.
  fade: Percent,              // How far ratings move back to the start between seasons.
}

// All that the ratings take from a final score, as one number that tables can be indexed by.
pub const outcome_kinds = 4 * (max_doublings + 1)
pub data Outcome { kind: u8 where it < outcome_kinds and it % 4 <= 2 }

// The home side takes 0, 1 or 2 halves of the match.
pub fn Outcome.home_share(self) -> Share { Int(@kind % 4) * (whole / 2) }
pub fn Outcome.doublings(self) -> Doublings { Int(@kind / 4) }

pub fn Outcome.of(home_score: u16, away_score: u16) -> Outcome {
  claim (result.home_share() == whole) == (home_score > away_score)
  claim (result.home_share() == 0) == (home_score < away_score)

  // A margin of 1 has no doublings, 2 or 3 has one, 4 to 7 has two, and so on.
  claim 1 << result.doublings()
    <= max((Int(home_score) - Int(away_score)).abs(), 1)
    < 2 << result.doublings()

  margin = max(home_score, away_score) - min(home_score, away_score)
  halves = u8(home_score > away_score) + u8(home_score >= away_score)
  Outcome { kind: 4 * u8(max(margin, 1).bit_width() - 1) + halves }
}

pub fn Outcome.is_draw(self) -> Bool { @home_share() == whole / 2 }

// By this lead the curve has rounded to a certain win, so any larger lead expects the same.
pub const decisive_lead = 1721

type CurveShare = i32 where 0 <= it <= whole

// Elo's curve, for each lead from -decisive_lead to decisive_lead.
pub const curve: [CurveShare; 2 * decisive_lead + 1] = tabulate_curve()

fn tabulate_curve() -> [CurveShare; 2 * decisive_lead + 1] {
  var shares: [CurveShare; 2 * decisive_lead + 1] = [0; 2 * decisive_lead + 1]
  for lead in -decisive_lead..=decisive_lead {
    exact = F64(whole) / (1.0 + F64(10).pow(F64(-lead) / 400.0))
    shares[lead + decisive_lead] = i32(exact.round().to_int() else panic("a share is finite"))
  }

  shares
}

// The share of a match that a side is expected to take, when it leads by this many points.
pub fn expected_share(lead: Int) -> Share {
  claim result == rules.expected_share(lead)

  curve[lead.clamp(-decisive_lead, decisive_lead) + decisive_lead]
}

// A stake is in hundredths of a point, so a stake times a share is in millionths.
pub const millionths = 100 * whole
pub const max_stake = max_speed * (100 + max_bonus * max_doublings)
pub const max_gain = max_stake / 100

pub fn Formula.stake(self, doublings: Doublings) -> Int {
  claim 100 <= result <= max_stake
  claim every outcome: Outcome {
    outcome.doublings() != doublings or result == rules.stake(self, outcome)
  }

  @speed * (100 + @margin_bonus * doublings)
}

// The points that go from the away side to the home side. They're negative if the home side did
// worse than expected.
pub fn Formula.home_gain(self, expected: Share, outcome: Outcome) -> Int {
  // A winner never loses points, a loser never gains any, and an unsurprising result moves none.
  claim if outcome.home_share() >= expected { result >= 0 }
  claim if outcome.home_share() <= expected { result <= 0 }
  claim -max_gain <= result <= max_gain
  claim result == rules.gain(rules.stake(self, outcome), outcome.home_share() - expected)

  divide_rounding(@stake(outcome.doublings()) * (outcome.home_share() - expected), millionths)
}

// A rating after an off-season.
pub fn Formula.faded(self, rating: Int) -> Int {
  // It moves toward the starting rating, and never past it.
  claim min(rating, starting_rating) <= result <= max(rating, starting_rating)
  claim result == rules.faded(rating, @fade)

  rating - divide_rounding((rating - starting_rating) * @fade, 100)
}

// Rounds halves away from zero, so that rounding favors neither side.
fn divide_rounding(amount: Int, divisor: Int) -> Int {
  require divisor > 0

  (amount + amount.sign() * (divisor / 2)) / divisor
}

// How wrong a forecast was. The formula with the least total of these predicted best.
pub fn squared_error(expected: Share, outcome: Outcome) -> Int {
  claim result == rules.squared(outcome.home_share() - expected)

  surprise = outcome.home_share() - expected
  surprise * surprise
}
