// The tables that floors.stet replays its guides by. It says what a guide and a charge are.
import cpu/simd512
import ./elo { Formula, Outcome, decisive_lead }

// A guide's ratings, leads and moves are in tenths of a point.
pub const tenths = 10

// A table's leads are counted from Terms.origin, which is the middle of its first bucket.
pub const bucket_count = 32
pub const bucket_size = 256
pub const first_lead = -bucket_size / 2
pub const last_lead = first_lead + bucket_count * bucket_size - 1

// This many heights add up in a u16, and this many slopes in an i16.
pub const block_size = 16
const max_height = 4095
const max_slope = 2047

// What a slope of 1 adds to a charge, for each tenth of a lead.
pub const slope_unit = 10

// For each bucket of leads, the guide's move, and a line that no charge is below. A line's height
// is at the middle of its bucket. A lead that's past either end can be treated as that end.
pub data Table {
  moves: [i16; bucket_count] = [0; bucket_count],
  heights: [u16; bucket_count] = [0; bucket_count],
  slopes: [i16; bucket_count] = [0; bucket_count],
}

// A height stands for a charge of `base + unit * height`.
pub data Scale { base: Int, unit: Int }

// `tables` is by kind of outcome.
pub data Charges { tables: List<Table>, scale: Scale }

pub fn Charges.of(terms: Terms, outcomes: [Outcome]) -> Charges {
  lines_by_outcome = outcomes.map(outcome => fit_lines(terms, outcome))
  var base = 0, tables = List<Table>()
  for lines in lines_by_outcome {
    for line in lines { base = min(base, line.height) }
  }

  unit = (elo.whole * elo.whole - base).ceil_div(max_height)
  for i, outcome in outcomes {
    tables.grow_to(outcome.kind + 1, Table {})
    edit table = tables[outcome.kind]
    for bucket, line in lines_by_outcome[i] {
      table.moves[bucket] = i16(line.move)
      table.heights[bucket] = u16(min((line.height - base) / unit, max_height))
      table.slopes[bucket] = i16(line.slope)
    }
  }

  Charges { tables, scale: Scale { base, unit } }
}

pub data Terms {
  family: Formula,
  weight: Int,  // Of a squared distance from the guide, against an error.
  origin: Int,
  reach: Int,  // How far a line has to hold on each side of its bucket.
}

// Any positive weight is sound. This one gave the highest floors.
pub fn weight_for(family: Formula) -> Int { 1_750_000 / (4 * family.stake(0) + family.stake(1)) }

data Line { move: Int = 0, height: Int = Int.min_value(), slope: Int = 0 }

fn fit_lines(terms: Terms, outcome: Outcome) -> [Line; bucket_count] {
  samples = sample_leads(terms.family, outcome)
  var lines = [Line {}; bucket_count]
  ideals = ideal_moves(terms, outcome)

  // A move has to be between these, or a charge could fall without limit as a formula's lead grew.
  least = tenths * terms.family.home_gain(elo.whole, outcome)
  most = tenths * terms.family.home_gain(0, outcome)

  // At low stakes, it matters where a move falls between two whole gains.
  nudges: [Int] = if terms.family.stake(outcome.doublings()) <= 1600 {
    [0, -2, 2, -4, 4]
  } else {
    [0]
  }

  for nudge in nudges {
    var moves = [F32(0); bucket_count]
    var lows = [F32(0); bucket_count]
    var highs = [F32(0); bucket_count]
    for bucket in 0..bucket_count {
      moves[bucket] = F32((ideals[bucket] + nudge).clamp(least, most))
      lows[bucket] = F32(terms.origin + bucket * bucket_size - terms.half_span())
      highs[bucket] = F32(terms.origin + bucket * bucket_size + terms.half_span())
    }

    // With these moves, every charge only rises as the lead goes further past the end.
    (moves[0], moves[bucket_count - 1]) = (F32(most), F32(least))

    // Each charge is straight in the guide's lead, so a line that's below both ends is below it
    // all.
    at_lows = least_charges(samples, terms.weight, lows, moves)
    at_highs = least_charges(samples, terms.weight, highs, moves)
    for bucket, edit line in lines {
      (low, high) = (rounded_down(at_lows[bucket]), rounded_down(at_highs[bucket]))
      run = slope_unit * terms.half_span()
      slope = ((high - low) / (2 * run)).clamp(-max_slope, max_slope)
      height = min(low + slope * run, high - slope * run)
      if height > line.height {
        line = Line { move: moves[bucket].to_int() else panic("a move is finite"), height, slope }
      }
    }
  }

  lines
}

fn Terms.half_span(self) -> Int { bucket_size / 2 + @reach }

// These make a formula's charge least when its lead is the guide's, by moving
// a little further than the formula would.
fn ideal_moves(terms: Terms, outcome: Outcome) -> [Int; bucket_count] {
  var moves = [0; bucket_count]
  for bucket, edit move in moves {
    lead = (terms.origin + bucket * bucket_size) / tenths
    surprise = outcome.home_share() - elo.expected_share(lead)
    rise = elo.expected_share(lead + 10) - elo.expected_share(lead - 10)
    exact = F64(surprise) * (
      F64(tenths * terms.family.stake(outcome.doublings())) / F64(elo.millionths)
        + F64(rise) / F64(20 * tenths * terms.weight)
    )
    move = exact.round().to_int() else panic("the weight is positive")
  }

  moves
}

// A formula's lead and gain in tenths, and a little less than its squared error.
data Sample { lead: F32, gain: F32, error: F32 }

// Between two samples, an error sags at most this far below the straight line that joins them.
const max_sag = 10_000

// Returns both ends of each run of leads that have one gain, and enough between them for max_sag.
// No other lead can have a lower charge than all of these.
fn sample_leads(family: Formula, outcome: Outcome) -> List<Sample> {
  var samples = List<Sample>(), lead = -decisive_lead
  loop {
    gain = gain_at(lead, family, outcome)

    // The curve is rounded.
    surprise = max((outcome.home_share() - elo.expected_share(lead)).abs() - 1, 0)
    samples.push(Sample {
      lead: F32(tenths * lead),
      gain: F32(tenths * gain),
      error: F32(surprise * surprise - max_sag),
    })

    if lead == decisive_lead { return samples }

    var same = lead, beyond = min(lead + sample_spacing(lead), decisive_lead)
    if gain_at(beyond, family, outcome) == gain { same = beyond }
    while same + 1 < beyond {
      middle = same + (beyond - same) / 2
      if gain_at(middle, family, outcome) == gain { same = middle } else { beyond = middle }
    }

    lead = max(same, lead + 1)
  }
}

fn sample_spacing(lead: Int) -> Int {
  if lead.abs() < 520 { 12 } else if lead.abs() < 960 { 36 } else { 192 }
}

fn gain_at(lead: Int, family: Formula, outcome: Outcome) -> Int {
  family.home_gain(elo.expected_share(lead), outcome)
}

type Floats = [F32; bucket_count]

// For each of a guide's leads and moves, the least charge at any lead of a formula's.
simd fn least_charges(samples: [Sample], weight: Int, leads: Floats, moves: Floats) -> Floats {
  simd512.enable()

  var least: Floats = [F32.max_value(); bucket_count]
  factor = F32(-2 * weight)
  for sample in samples {
    for k in 0..bucket_count {
      excess = sample.gain - moves[k]
      charge = (factor * excess).mul_add(sample.lead - leads[k] + excess, sample.error)
      least[k] = if charge < least[k] { charge } else { least[k] }
    }
  }

  least
}

// Rounds down by more than the floats could be out. Only the error, one product and the result are
// rounded, each by a part in 2^24.
fn rounded_down(charge: F32) -> Int {
  whole = charge.to_int() else panic("a charge is finite")
  whole - whole.abs() / 1_000_000 - 100
}
