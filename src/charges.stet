// The tables that floors.stet replays its guides by. It says what a guide and a charge are.
import cpu/simd512
import ./elo { Formula, Outcome, decisive_lead }
import ./rules
import ./sag { lowered_error, sample_spacing }

part proofs/charges

// A guide's ratings, leads and moves are in tenths of a point.
pub const tenths = 10

// A table's leads are counted from Terms.origin, which is the middle of its first bucket.
pub const bucket_count = 32
pub const bucket_size = 256
pub const first_lead = -bucket_size / 2
pub const last_lead = first_lead + bucket_count * bucket_size - 1

// This many heights add up in a u16, and this many slopes in an i16.
pub const block_size = 16
pub const max_height = 4095
pub const max_slope = 2047

// What a slope of 1 adds to a charge, for each tenth of a lead.
pub const slope_unit = 10

// For each bucket of leads, the guide's move, and a line that no charge is below. A line's height
// is at the middle of its bucket. A lead that's past either end can be treated as that end.
pub data Table {
  moves: [i16; bucket_count] = [0; bucket_count],
  heights: [u16; bucket_count] = [0; bucket_count],
  slopes: [i16; bucket_count] = [0; bucket_count],
}

// A height stands for a charge of `base + unit * height`.
pub data Scale { base: Int, unit: Int }

// `tables` is by kind of outcome.
pub data Charges { tables: List<Table>, scale: Scale }

pub fn Charges.of(terms: Terms, outcomes: [Outcome]) -> Charges {
  claim every outcome in outcomes { result.has_table_for(outcome, terms) }

  lines_by_outcome = outcomes.map(outcome => fit_lines(terms, outcome))
  var base = 0
  for i, lines in lines_by_outcome {
    invariant base <= 0 and every j in 0..i {
      every line in lines_by_outcome[j] { base <= line.height }
    }

    base = min(base, lowest_height(lines))
  }

  scale = Scale { base, unit: (elo.whole * elo.whole - base).ceil_div(max_height) }
  var charges = Charges { tables: [], scale }
  for i, outcome in outcomes {
    charges.tables.grow_to(outcome.kind + 1, Table {})
    charges.tables[outcome.kind] = Table.of(lines_by_outcome[i], scale)
    proof table_keeps_its_lines(
      charges.tables[outcome.kind],
      lines_by_outcome[i],
      scale,
      terms,
      outcome,
    )
  }

  charges
}

fn lowest_height(lines: Lines) -> Int {
  claim every line in lines { result <= line.height }

  var lowest = Int.max_value()
  for line in lines { lowest = min(lowest, line.height) }
  lowest
}

fn Table.of(lines: Lines, scale: Scale) -> Table {
  proved require scale.unit > 0 and every line in lines { scale.base <= line.height }
  claim every bucket in 0..bucket_count { result.has_line(bucket, lines[bucket], scale) }

  var table = Table {}
  for bucket, line in lines {
    table.moves[bucket] = i16(line.move)
    table.heights[bucket] = u16(min((line.height - scale.base) / scale.unit, max_height))
    table.slopes[bucket] = i16(line.slope)
  }

  table
}

pub type Origin = Int where -4100 <= it <= 100
pub type Reach = Int where 0 <= it <= tenths * elo.max_advantage / 2
pub type Weight = Int where 1 <= it <= 3500

pub data Terms {
  family: Formula,
  weight: Weight,  // Of a squared distance from the guide, against an error.
  origin: Origin,
  reach: Reach,  // How far a line has to hold on each side of its bucket.
}

// Any positive weight is sound. This one gave the highest floors.
pub fn weight_for(family: Formula) -> Weight { 1_750_000 / (4 * family.stake(0) + family.stake(1)) }

// A formula's gain in tenths is between these two. So is a guide's move, or a charge could fall
// without limit as a formula's lead grew.
pub fn Terms.gain_range(self, outcome: Outcome) -> (Int, Int) {
  claim result.0 == @least_gain(outcome) and result.1 == @most_gain(outcome)

  (tenths * @family.home_gain(elo.whole, outcome), tenths * @family.home_gain(0, outcome))
}

data Line { move: Int = 0, height: Int = 0, slope: Int = 0 }
type Lines = [Line; bucket_count]

fn fit_lines(terms: Terms, outcome: Outcome) -> Lines {
  claim terms.has_lines(outcome, result)

  samples = sample_leads(terms, outcome)
  ideals = ideal_moves(terms, outcome)
  var lines = lines_near(ideals, 0, samples, terms, outcome)

  // At low stakes, it matters where a move falls between two whole gains.
  if terms.family.stake(outcome.doublings()) > 1600 { return lines }
  for nudge in [-2, 2, -4, 4] {
    others = lines_near(ideals, nudge, samples, terms, outcome)
    for bucket, other in others {
      if other.height > lines[bucket].height { lines[bucket] = other }
    }
  }

  lines
}

// Fits each bucket's line for a move that's about `nudge` from its ideal one.
fn lines_near(
  ideals: [Int; bucket_count],
  nudge: Int,
  samples: [Sample],
  terms: Terms,
  outcome: Outcome,
) -> Lines {
  proved require terms.has_samples(outcome, samples)
  claim terms.has_lines(outcome, result)

  (least, most) = terms.gain_range(outcome)
  proof gains_are_bounded(terms, outcome, 0)
  var moves: Row = [0; bucket_count], lows: Row = [0; bucket_count], highs: Row = [0; bucket_count]
  for bucket in 0..bucket_count {
    moves[bucket] = i32((ideals[bucket] + nudge).clamp(least, most))
    lows[bucket] = i32(terms.origin + bucket * bucket_size - terms.half_span())
    highs[bucket] = i32(terms.origin + bucket * bucket_size + terms.half_span())
  }

  // With these moves, every charge only rises as the lead goes further past the end.
  (moves[0], moves[bucket_count - 1]) = (i32(most), i32(least))

  // Each charge is straight in the guide's lead, so a line that's below both ends is below it all.
  prove every sample in samples {
    -max_lead <= sample.lead <= max_lead
      and least <= sample.gain <= most
      and sample.error.abs() <= elo.whole * elo.whole
  } by {
    gains_are_bounded(terms, outcome, sample.lead / tenths)
  }

  at_lows = least_charges(samples, lows, moves)
  at_highs = least_charges(samples, highs, moves)
  var lines = [Line {}; bucket_count]
  for bucket in 0..bucket_count {
    (low, high) =
      (2 * terms.weight * Int(at_lows[bucket]), 2 * terms.weight * Int(at_highs[bucket]))
    run = slope_unit * terms.half_span()
    slope = ((high - low) / (2 * run)).clamp(-max_slope, max_slope)
    lines[bucket] = Line {
      move: moves[bucket],
      height: min(low + slope * run, high - slope * run),
      slope,
    }

    proof line_is_below(
      terms,
      outcome,
      samples,
      bucket,
      lines[bucket],
      at_lows[bucket],
      at_highs[bucket],
    )
  }

  lines
}

fn Terms.half_span(self) -> Int { bucket_size / 2 + @reach }

// These make a formula's charge least when its lead is the guide's, by moving
// a little further than the formula would.
fn ideal_moves(terms: Terms, outcome: Outcome) -> [Int; bucket_count] {
  var moves = [0; bucket_count]
  for bucket, edit move in moves {
    lead = (terms.origin + bucket * bucket_size) / tenths
    surprise = outcome.home_share() - elo.expected_share(lead)
    rise = elo.expected_share(lead + 10) - elo.expected_share(lead - 10)
    exact = F64(surprise) * (
      F64(tenths * terms.family.stake(outcome.doublings())) / F64(elo.millionths)
        + F64(rise) / F64(20 * tenths * terms.weight)
    )
    move = exact.round().to_int() else panic("the weight is positive")
  }

  moves
}

// A formula's lead and gain in tenths, and a little less than its squared error. That's divided by
// twice the weight, so that charges fit in 32 bits.
data Sample { lead: i32, gain: i32, error: i32 }

const max_lead = tenths * decisive_lead

// Returns both ends of each run of leads that have one gain, and enough between them for max_sag.
// No other lead can have a lower charge than all of these.
fn sample_leads(terms: Terms, outcome: Outcome) -> List<Sample> {
  claim terms.has_samples(outcome, result)

  var samples = List<Sample>(), lead = -decisive_lead
  loop {
    invariant if samples.is_empty() {
      lead == -decisive_lead
    } else {
      samples[0].lead == -max_lead
        and terms.are_neighbors(outcome, samples[samples.size - 1].lead / tenths, lead)
    }

    gain = gain_at(lead, terms.family, outcome)
    samples.push(Sample {
      lead: i32(tenths * lead),
      gain: i32(tenths * gain),
      error: i32(lowered_error(lead, outcome.home_share()).floor_div(2 * terms.weight)),
    })

    if lead == decisive_lead { return samples }

    var same = lead, beyond = min(lead + sample_spacing(lead), decisive_lead)
    if gain_at(beyond, terms.family, outcome) == gain { same = beyond }
    while same + 1 < beyond {
      invariant lead <= same <= beyond <= min(lead + sample_spacing(lead), decisive_lead)
      invariant terms.gain(outcome, same) == tenths * gain

      middle = same + (beyond - same) / 2
      if gain_at(middle, terms.family, outcome) == gain { same = middle } else { beyond = middle }
    }

    lead = max(same, lead + 1)
  }
}

fn gain_at(lead: Int, family: Formula, outcome: Outcome) -> Int {
  family.home_gain(elo.expected_share(lead), outcome)
}

type Row = [i32; bucket_count]

// For each of a guide's leads and moves, the least of the samples' charges, over twice the weight.
simd fn least_charges(samples: [Sample], leads: Row, moves: Row) -> Row {
  proved require every sample in samples {
    every k in 0..bucket_count { sample.is_near(leads[k], moves[k]) }
  }

  claim every sample in samples {
    every k in 0..bucket_count { result[k] <= sample.scaled_charge(leads[k], moves[k]) }
  }

  simd512.enable()

  var least: Row = [i32.max_value(); bucket_count]
  for sample in samples {
    for k in 0..bucket_count {
      least[k] = min(least[k], sample.quick_charge(leads[k], moves[k]))
    }
  }

  least
}

inline fn Sample.quick_charge(self, guide_lead: i32, move: i32) -> i32 {
  claim if @is_near(guide_lead, move) { result == @scaled_charge(guide_lead, move) }

  excess = @gain -% move
  @error -% excess *% (@lead -% guide_lead +% excess)
}
