// The formulas to try: every combination of a range of values for each setting.
import ./elo { Formula }

part proofs/grid

// It's written as FIRST:LAST:STEP, FIRST:LAST or a single number.
pub data Span { first: u16, last: u16, step: u16 = 1 } where first <= last and step > 0

pub Span is Shown {
  fn text(self) -> Text { "{@first}:{@last}:{@step}" }
}

pub Span is FromText {
  misfit = "must be a number, FIRST:LAST or FIRST:LAST:STEP, counting upward"

  fn read(text: Str) -> Span? {
    var numbers = List<u16>()
    for part in text.split(':') { numbers.push(try u16.of(try part.to_int())) }
    match numbers {
      [only] => Span { first: only, last: only }
      [first, last] if first <= last => Span { first, last }
      [first, last, step] if first <= last and step > 0 => Span { first, last, step }
      else => none
    }
  }
}

pub spec fn Span.has(self, value: Int) -> Bool {
  opaque

  claim if result { @first <= value <= @last }

  @first <= value <= @last and (value - @first) % @step == 0
}

pub fn Span.size(self) -> Size { Int(@last - @first) / @step + 1 }

pub fn Span.at(self, index: Size) -> Int { Int(@first) + index * @step }

pub type Speeds = Span where 1 <= it.first and it.last <= elo.max_speed, "must be from 1 to 100"
pub type Advantages = Span where it.last <= elo.max_advantage, "must be from 0 to 400"
pub type Bonuses = Span where it.last <= elo.max_bonus, "must be from 0 to 200"
pub type Percents = Span where it.last <= 100, "must be from 0 to 100"

pub data Grid { speed: Speeds, home_advantage: Advantages, margin_bonus: Bonuses, fade: Percents }

pub spec fn Grid.has(self, formula: Formula) -> Bool {
  @speed.has(formula.speed)
    and @home_advantage.has(formula.home_advantage)
    and @margin_bonus.has(formula.margin_bonus)
    and @fade.has(formula.fade)
}

pub fn Grid.size(self) -> Size {
  @speed.size() * @home_advantage.size() * @margin_bonus.size() * @fade.size()
}

// Formulas are in order of speed, then home advantage, then margin bonus, and then fade.
pub fn Grid.formula(self, index: Size) -> Formula {
  require index < @size()
  claim @has(result)

  per_bonus = @fade.size()
  per_advantage = per_bonus * @margin_bonus.size()
  per_speed = per_advantage * @home_advantage.size()
  proof {
    span_has(@speed, index / per_speed)
    span_has(@home_advantage, index % per_speed / per_advantage)
    span_has(@margin_bonus, index % per_advantage / per_bonus)
  }

  Formula {
    speed: @speed.at(index / per_speed),
    home_advantage: @home_advantage.at(index % per_speed / per_advantage),
    margin_bonus: @margin_bonus.at(index % per_advantage / per_bonus),
    fade: @fade.at(index % per_bonus),
  }
}

pub fn comes_before(a: Formula, b: Formula) -> Bool {
  (a.speed, a.home_advantage, a.margin_bonus, a.fade)
    < (b.speed, b.home_advantage, b.margin_bonus, b.fade)
}

pub fn Grid.formulas(self) -> List<Formula> {
  claim every formula: Formula { result.has(formula) == @has(formula) }

  formulas = List.filled_by(@size(), index => @formula(index))
  prove every formula: Formula {
    if @has(formula) { formulas.get(@index_of(formula)) == formula }
  } by {
    every_formula_has_an_index(self, formula)
  }

  formulas
}

// It has the highest stakes.
pub fn Grid.boldest(self) -> Formula {
  claim every formula: Formula {
    if @has(formula) {
      formula.speed <= result.speed and formula.margin_bonus <= result.margin_bonus
    }
  }

  Formula {
    speed: @speed.at(@speed.size() - 1),
    home_advantage: 0,
    margin_bonus: @margin_bonus.at(@margin_bonus.size() - 1),
    fade: 0,
  }
}

// Larger families would leave cores idle, and have lower floors.
const max_family_size = 2048

// The formulas of a *family* share a speed and a margin bonus, and so have the same stakes. It has
// every fade, and as many advantages as fit.
pub fn Grid.family_size(self) -> Size {
  min(@home_advantage.size(), max_family_size / @fade.size()) * @fade.size()
}

pub spec fn Grid.is_a_family_of(self, whole: Grid) -> Bool {
  @speed.first == @speed.last
    and @margin_bonus.first == @margin_bonus.last
    and every formula: Formula {
      if @has(formula) { whole.has(formula) }
    }
}

pub fn Grid.families(self) -> List<Grid> {
  claim every family in result { family.is_a_family_of(self) }
  claim every formula: Formula {
    if @has(formula) {
      any family in result { family.has(formula) }
    }
  }

  speeds = @speed.parts(1)
  advantages = @home_advantage.parts(@family_size() / @fade.size())
  bonuses = @margin_bonus.parts(1)
  var families = List<Grid>()
  for s, speed in speeds {
    for a, home_advantage in advantages {
      invariant every formula: Formula {
        is_done = is_in(speeds[..s], formula.speed)
          or speed.has(formula.speed) and is_in(advantages[..a], formula.home_advantage)
        if @has(formula) and is_done { is_in_any(families, formula) }
      }

      spec before = families
      for b, margin_bonus in bonuses {
        invariant families.size == before.size + b and families[..before.size] == before
        invariant every i in 0..b {
          families[before.size + i]
            == Grid { speed, home_advantage, margin_bonus: bonuses[i], fade: @fade }
        }

        families.push(Grid { speed, home_advantage, margin_bonus, fade: @fade })
      }
    }
  }

  families
}

// Cuts it into spans of this many values, and perhaps a shorter last one.
fn Span.parts(self, size: Size) -> List<Span> {
  require size > 0
  claim every part in result {
    part.is_part_of(self) and (size > 1 or part.first == part.last)
  }

  claim every value: Int {
    if @has(value) { is_in(result, value) }
  }

  var parts = List<Span>(), start: Size = 0
  while start < @size() {
    invariant every value: Int {
      if @has(value) and @place_of(value) < start { is_in(parts, value) }
    }

    end = min(start + size, @size())
    part = Span { first: u16(@at(start)), last: u16(@at(end - 1)), step: @step }

    parts.push(part)
    start = end
  }

  parts
}
