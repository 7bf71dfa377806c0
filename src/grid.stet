// The formulas to try: every combination of a range of values for each setting.
import ./elo { Formula }

// It's written as FIRST:LAST:STEP, FIRST:LAST or a single number.
pub data Span { first: u16, last: u16, step: u16 = 1 } where first <= last and step > 0

pub Span is Shown {
  fn text(self) -> Text { "{@first}:{@last}:{@step}" }
}

pub Span is FromText {
  misfit = "must be a number, FIRST:LAST or FIRST:LAST:STEP, counting upward"

  fn read(text: Str) -> Span? {
    var numbers = List<u16>()
    for part in text.split(':') { numbers.push(try u16.of(try part.to_int())) }
    match numbers {
      [only] => Span { first: only, last: only }
      [first, last] if first <= last => Span { first, last }
      [first, last, step] if first <= last and step > 0 => Span { first, last, step }
      else => none
    }
  }
}

pub fn Span.size(self) -> Size { Int(@last - @first) / @step + 1 }

pub fn Span.at(self, index: Size) -> Int { Int(@first) + index * @step }

pub type Speeds = Span where 1 <= it.first and it.last <= elo.max_speed, "must be from 1 to 100"
pub type Advantages = Span where it.last <= elo.max_advantage, "must be from 0 to 400"
pub type Bonuses = Span where it.last <= elo.max_bonus, "must be from 0 to 200"
pub type Percents = Span where it.last <= 100, "must be from 0 to 100"

pub data Grid { speed: Speeds, home_advantage: Advantages, margin_bonus: Bonuses, fade: Percents }

pub fn Grid.size(self) -> Size {
  @speed.size() * @home_advantage.size() * @margin_bonus.size() * @fade.size()
}

// Formulas are in order of speed, then home advantage, then margin bonus, and then fade.
pub fn Grid.formula(self, index: Size) -> Formula {
  require index < @size()

  per_bonus = @fade.size()
  per_advantage = per_bonus * @margin_bonus.size()
  per_speed = per_advantage * @home_advantage.size()
  Formula {
    speed: @speed.at(index / per_speed),
    home_advantage: @home_advantage.at(index % per_speed / per_advantage),
    margin_bonus: @margin_bonus.at(index % per_advantage / per_bonus),
    fade: @fade.at(index % per_bonus),
  }
}

pub fn comes_before(a: Formula, b: Formula) -> Bool {
  (a.speed, a.home_advantage, a.margin_bonus, a.fade)
    < (b.speed, b.home_advantage, b.margin_bonus, b.fade)
}

pub fn Grid.formulas(self) -> List<Formula> { List.filled_by(@size(), index => @formula(index)) }

// Larger families would leave cores idle, and have lower floors.
const max_family_size = 2048

// The formulas of a *family* share a speed and a margin bonus, and so have the same stakes. It has
// every fade, and as many advantages as fit.
pub fn Grid.family_size(self) -> Size {
  min(@home_advantage.size(), max_family_size / @fade.size()) * @fade.size()
}

pub fn Grid.families(self) -> List<Grid> {
  var families = List<Grid>()
  for speed in @speed.parts(1) {
    for home_advantage in @home_advantage.parts(@family_size() / @fade.size()) {
      for margin_bonus in @margin_bonus.parts(1) {
        families.push(Grid { speed, home_advantage, margin_bonus, fade: @fade })
      }
    }
  }

  families
}

fn Span.parts(self, size: Size) -> List<Span> {
  List.filled_by(@size().ceil_div(size), i => Span {
    first: u16(@at(i * size)),
    last: u16(@at(min((i + 1) * size, @size()) - 1)),
    step: @step,
  })
}
