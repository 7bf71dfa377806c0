// Tables that give a match's exact gain, and nearly its surprise, in 16-bit lanes with no gather.
//
// Over a *bucket* of 16 leads, Elo's curve is almost straight. So each bucket has a line that gives
// a *rough surprise*, chosen so that every lead's still rounds to the right gain. The lines of 32
// buckets in a row make a *window*, which fits in two vectors and is read by shuffles.
import masks
import cpu/simd512
import ./elo { Formula, Outcome, millionths }
import ./lanes
import ./rows { Row, width }
import ./rules

// A rough surprise is this many times the real one, give or take the tolerance.
pub const scale = 3
pub const tolerance = 8

const bucket_size = 16
pub const window_size = width * bucket_size

// Windows overlap, so that there's one with any usual lead near its middle.
const lowest_lead = -1024
const bucket_count = 128
const window_step = 64
pub const window_count = (bucket_count * bucket_size - window_size) / window_step + 1
pub type WindowNumber = Int where 0 <= it < window_count

pub fn window_start(number: WindowNumber) -> Int { lowest_lead + number * window_step }

pub fn window_around(lead: Int) -> WindowNumber {
  (lead - lowest_lead - (window_size - window_step) / 2).floor_div(window_step)
    .clamp(0, window_count - 1)
}

pub data Window { stake: Stake, offsets: Row = [0; width], slopes: Row = [0; width] }

// Leads are counted from the window's start. An offset may have wrapped, and then this wraps back.
pub inline fn Window.rough_surprises(self, leads: Row) -> Row {
  claim every k in 0..width {
    if 0 <= leads[k] < window_size { result[k] == @rough_surprise(leads[k]) }
  }

  var offsets = @offsets, slopes = @slopes, surprises: Row = [0; width]
  for k in 0..width {
    bucket = Int(u16.wrap(leads[k]) / bucket_size % width)
    surprises[k] = offsets[bucket] +% slopes[bucket] *% leads[k]
  }

  surprises
}

pub spec fn Window.rough_surprise(self, lead: Int) -> i16 {
  opaque

  if not 0 <= lead < window_size { return 0 }
  @offsets[lead / bucket_size] +% @slopes[lead / bucket_size] *% i16(lead)
}

// At this lead, in any lane, the window has the right gain and nearly the right surprise.
pub spec fn Window.is_right_at(self, lead: Int, surprise: Int, hundredths: Int) -> Bool {
  (@rough_surprise(lead) - scale * surprise).abs() <= tolerance
    and @stake.gain(@rough_surprise(lead)) == rules.gain(hundredths, surprise)
}

pub spec fn Window.is_right(self, number: WindowNumber, outcome: Outcome, hundredths: Int) -> Bool {
  opaque

  @stake.is_even() and every lead in 0..window_size {
    @is_right_at(
      lead,
      outcome.home_share() - rules.expected_share(window_start(number) + lead),
      hundredths,
    )
  }
}

const row_count = bucket_count * bucket_size / width

// The exact surprise and gain at each lead, from the lowest.
data Answers { surprises: [Row; row_count], gains: [Row; row_count] }

spec fn Answers.are_right_in(self, row: Int, outcome: Outcome, hundredths: Int) -> Bool {
  0 <= row < row_count and every k in 0..width {
    @surprises[row][k] == outcome.home_share() - rules.expected_share(lowest_lead + row * width + k)
      and @gains[row][k] == rules.gain(hundredths, @surprises[row][k])
  }
}

inline fn Answers.of(outcome: Outcome, hundredths: u32) -> Answers {
  proved require hundredths <= elo.max_stake
  claim every row in 0..row_count { result.are_right_in(row, outcome, hundredths) }

  home_share = i32(outcome.home_share())
  var answers = Answers { surprises: [[0; width]; row_count], gains: [[0; width]; row_count] }
  for row in 0..row_count {
    invariant every earlier in 0..row { answers.are_right_in(earlier, outcome, hundredths) }

    var exact = [i32(0); width], surprises: Row = [0; width], gain: Row = [0; width]
    for k in 0..width {
      exact[k] = home_share - elo.curve[elo.decisive_lead + lowest_lead + row * width + k]
    }

    for k in 0..width { surprises[k] = i16.wrap(exact[k]) }
    for k in 0..width { gain[k] = i16.wrap(lanes.gain(exact[k], hundredths)) }

    (answers.surprises[row], answers.gains[row]) = (surprises, gain)
  }

  answers
}

// Tries every lead, so that nothing has to be proved about how the lines were fitted.
inline fn Window.passes(self, number: WindowNumber, answers: Answers) -> Bool {
  proved require @stake.is_even()
  claim every outcome: Outcome {
    every hundredths: u32 {
      if result and (every row in 0..row_count { answers.are_right_in(row, outcome, hundredths) }) {
        @is_right(number, outcome, hundredths)
      }
    }
  }

  first_row = number * (window_step / width)
  for row in 0..window_size / width {
    invariant every lead in 0..row * width { @has_answer(lead, answers, first_row + lead / width) }

    var leads: Row = [0; width], misses = [u16(0); width]
    for k in 0..width { leads[k] = i16(row * width + k) }
    (surprises, exact) = (answers.surprises[first_row + row], answers.gains[first_row + row])
    rough = @rough_surprises(leads)
    given = @stake.gains(rough)
    for k in 0..width {
      misses[k] = u16.wrap(rough[k] -% scale *% surprises[k] +% tolerance)
    }

    if masks.bitmask_x32(k => given[k] != exact[k] or misses[k] > 2 * tolerance) != 0 {
      return false
    }
  }

  true
}

spec fn Window.has_answer(self, lead: Int, answers: Answers, row: Int) -> Bool {
  if not (lead >= 0 and 0 <= row < row_count) { return false }
  (rough, surprise) = (@rough_surprise(lead), Int(answers.surprises[row][lead % width]))
  @stake.gain(rough) == answers.gains[row][lead % width]
    and (surprise.abs() > elo.whole or (rough - scale * surprise).abs() <= tolerance)
}

// The stake as two factors, which are the same in every lane. The second is a power of two.
pub data Stake { digits: Row = [0; width], shift: Row = [0; width] }

fn Stake.of(hundredths: Int) -> Stake {
  claim result.is_even()

  var places = 15
  while hundredths << (16 + places) >= (scale * millionths) << 15 { places -= 1 }
  Stake {
    digits: [i16((hundredths << (16 + places)) / (scale * millionths)); width],
    shift: [i16(1 << (15 - places)); width],
  }
}

pub spec fn Stake.is_even(self) -> Bool {
  every k in 0..width { @digits[k] == @digits[0] and @shift[k] == @shift[0] }
}

pub spec fn Stake.gain(self, surprise: i16) -> i16 {
  opaque

  i16.wrap(
    (i32(i16.wrap((i32(surprise) * i32(@digits[0])) >> 16)) * i32(@shift[0]) + (1 << 14)) >> 15
  )
}

pub inline fn Stake.gains(self, surprises: Row) -> Row {
  claim if @is_even() {
    every k in 0..width { result[k] == @gain(surprises[k]) }
  }

  var gains: Row = [0; width]
  for k in 0..width {
    gains[k] = i16.wrap((i32(surprises[k]) * i32(@digits[k])) >> 16)
  }

  for k in 0..width {
    gains[k] = i16.wrap((i32(gains[k]) * i32(@shift[k]) + (1 << 14)) >> 15)
  }

  gains
}

// The windows for one speed and margin bonus.
pub data Gains {
  family: Formula,
  windows: List<Window> = [],
  // Where each outcome's windows are. One is missing if no line was found for one of its buckets.
  places: List<(Outcome, [u16; window_count])> = [],
}

pub const missing = u16.max_value()

// The window at this place, if there is one, is the one for that number and outcome.
pub spec fn has_right_window(
  windows: [Window],
  place: u16,
  number: WindowNumber,
  outcome: Outcome,
  family: Formula,
) -> Bool {
  place == missing
    or place < windows.size
      and windows[place].is_right(number, outcome, rules.stake(family, outcome))
}

pub spec fn Gains.are_right(self) -> Bool {
  @windows.size <= missing and every entry in @places {
    every number in 0..window_count {
      has_right_window(@windows, entry.1[number], number, entry.0, @family)
    }
  }
}

pub simd fn Gains.of(formula: Formula, outcomes: [Outcome]) -> Gains {
  require outcomes.size <= elo.outcome_kinds
  claim result.family == formula and result.are_right()

  simd512.enable()

  var gains = Gains { family: formula }
  gains.windows.reserve_exact(outcomes.size * window_count)
  for done, outcome in outcomes {
    invariant gains.family == formula
      and gains.are_right()
      and gains.windows.size <= done * window_count

    hundredths = formula.stake(outcome.doublings())
    stake = Stake.of(hundredths)
    var firsts = [i16(0); bucket_count]
    var slopes = [i16(0); bucket_count]
    var rooms = [i16(0); bucket_count]
    for part, shares in curve_parts {
      lines = fit_lines(shares, i16(outcome.home_share()), u32(hundredths), stake)
      firsts.chunk(part, width).copy_from(lines.firsts)
      slopes.chunk(part, width).copy_from(lines.slopes)
      rooms.chunk(part, width).copy_from(lines.rooms)
    }

    answers = Answers.of(outcome, u32(hundredths))
    var places = [missing; window_count]
    for number in 0..window_count {
      invariant gains.family == formula
        and gains.are_right()
        and gains.windows.size <= done * window_count + number
      invariant every n in 0..window_count {
        has_right_window(gains.windows, places[n], n, outcome, formula)
      }

      start = number * (window_step / bucket_size)
      if masks.bitmask_x32(k => rooms[start + k] < 0) != 0 { continue }
      var window = Window { stake }
      for k in 0..width {
        window.slopes[k] = slopes[start + k]
        window.offsets[k] = firsts[start + k] -% slopes[start + k] *% i16(k * bucket_size)
      }

      if not window.passes(number, answers) { continue }
      places[number] = u16(gains.windows.size)
      gains.windows.push(window)
    }

    gains.places.push((outcome, places))
  }

  gains
}

// Elo's curve with a bucket in each lane, and a row for each of a bucket's leads.
type CurvePart = [Row; bucket_size]

const curve_parts: List<CurvePart> = List.filled_by(bucket_count / width, part => curve_part(part))

fn curve_part(part: Int) -> CurvePart {
  var shares: CurvePart = [[0; width]; bucket_size]
  for at in 0..window_size {
    shares[at % bucket_size][at / bucket_size] =
      i16(elo.expected_share(lowest_lead + part * window_size + at))
  }

  shares
}

// A line's `room` is how far it could be moved and still fit. If that's negative, it doesn't fit.
data Lines { firsts: Row = [0; width], slopes: Row = [0; width], rooms: Row = [-1; width] }

// Nothing here is more than 2,000 past a surprise of 30,000, so nothing wraps.
inline fn fit_lines(shares: CurvePart, home_share: i16, hundredths: u32, stake: Stake) -> Lines {
  // The rough surprises from `lows` to `highs` are near enough, and give the right gain.
  var lows: CurvePart = [[0; width]; bucket_size], highs: CurvePart = [[0; width]; bucket_size]
  for i, row in shares {
    var exact: Row = [0; width], gain: Row = [0; width]
    for k in 0..width { exact[k] = (home_share -% row[k]) *% scale }
    for k in 0..width {
      gain[k] = i16.wrap(lanes.gain(i32(home_share -% row[k]), hundredths))
    }

    var low: Row = [tolerance + 1; width]
    var high: Row = [-tolerance - 1; width]
    var nudge: i16 = -tolerance
    while nudge <= tolerance {
      var rough: Row = [0; width]
      for k in 0..width { rough[k] = exact[k] +% nudge }
      given = stake.gains(rough)
      for k in 0..width {
        low[k] = if given[k] == gain[k] { min(low[k], nudge) } else { low[k] }
      }

      for k in 0..width {
        high[k] = if given[k] == gain[k] { nudge } else { high[k] }
      }

      nudge += 1
    }

    for k in 0..width { lows[i][k] = exact[k] +% low[k] }
    for k in 0..width { highs[i][k] = exact[k] +% high[k] }
  }

  var lines = Lines {}
  for tilt in [i16(-1), 0, 1] {
    var slope: Row = [0; width]
    var low = copy lows[bucket_size - 1]
    var high = copy highs[bucket_size - 1]
    for k in 0..width {
      rise = u16.wrap(shares[bucket_size - 1][k] -% shares[0][k]) *% scale
      slope[k] = tilt -% i16.wrap((rise +% 7) / (bucket_size - 1))
    }

    for i in reverse 0..bucket_size - 1 {
      for k in 0..width { low[k] = max(low[k] -% slope[k], lows[i][k]) }
      for k in 0..width { high[k] = min(high[k] -% slope[k], highs[i][k]) }
    }

    for k in 0..width {
      // The screen takes the whole tolerance off each surprise, so the largest line loses it least.
      first = if high[k] > 0 { high[k] } else { low[k] }
      room = high[k] -% low[k]
      is_better = room > lines.rooms[k]
      lines.firsts[k] = if is_better { first } else { lines.firsts[k] }
      lines.slopes[k] = if is_better { slope[k] } else { lines.slopes[k] }
      lines.rooms[k] = max(room, lines.rooms[k])
    }
  }

  lines
}
