part of charges

// In tenths, for a formula of the family that has this lead.
pub spec fn Terms.gain(self, outcome: Outcome, lead: Int) -> Int {
  tenths
    * rules.gain(rules.stake(@family, outcome), outcome.home_share() - rules.expected_share(lead))
}

pub spec fn Terms.least_gain(self, outcome: Outcome) -> Int {
  tenths * rules.gain(rules.stake(@family, outcome), outcome.home_share() - elo.whole)
}

pub spec fn Terms.most_gain(self, outcome: Outcome) -> Int {
  tenths * rules.gain(rules.stake(@family, outcome), outcome.home_share())
}

// A match's squared error, less the weight times the growth in the squared distances.
pub spec fn Terms.charge(self, outcome: Outcome, lead: Int, guide_lead: Int, move: Int) -> Int {
  opaque

  excess = @gain(outcome, lead) - move
  sag.error_at(lead, outcome.home_share())
    - 2 * @weight * excess * (tenths * lead - guide_lead + excess)
}

spec fn Terms.middle(self, bucket: Int) -> Int { @origin + bucket * bucket_size }

// No charge is below the line, for a guide's lead that's in reach of the bucket.
spec fn Terms.has_line(self, outcome: Outcome, bucket: Int, line: Line) -> Bool {
  opaque

  @least_gain(outcome) <= line.move <= @most_gain(outcome)
    and (bucket > 0 or line.move == @most_gain(outcome))
    and (bucket < bucket_count - 1 or line.move == @least_gain(outcome))
    and line.slope.abs() <= max_slope
    and every lead in -decisive_lead..decisive_lead + 1 {
      every offset in -@half_span()..@half_span() + 1 {
        @is_above(outcome, bucket, line, lead, offset)
      }
    }
}

spec fn Terms.is_above(
  self,
  outcome: Outcome,
  bucket: Int,
  line: Line,
  lead: Int,
  offset: Int,
) -> Bool {
  opaque

  line.height + slope_unit * line.slope * offset
    <= @charge(outcome, lead, @middle(bucket) + offset, line.move)
}

spec fn Terms.has_lines(self, outcome: Outcome, lines: Lines) -> Bool {
  every bucket in 0..bucket_count { @has_line(outcome, bucket, lines[bucket]) }
}

// The table has this line, or a lower one.
spec fn Table.has_line(self, bucket: Int, line: Line, scale: Scale) -> Bool {
  0 <= bucket < bucket_count
    and @moves[bucket] == line.move
    and @slopes[bucket] == line.slope
    and @heights[bucket] <= max_height
    and scale.base + scale.unit * @heights[bucket] <= line.height
}

pub spec fn Table.is_sound(self, scale: Scale, terms: Terms, outcome: Outcome) -> Bool {
  opaque

  any lines: Lines {
    every bucket in 0..bucket_count {
      @has_line(bucket, lines[bucket], scale) and terms.has_line(outcome, bucket, lines[bucket])
    }
  }
}

pub spec fn Table.fits_a_block(self) -> Bool {
  every bucket in 0..bucket_count {
    @heights[bucket] <= max_height and -max_slope <= @slopes[bucket] <= max_slope
  }
}

pub spec fn Charges.has_table_for(self, outcome: Outcome, terms: Terms) -> Bool {
  outcome.kind < @tables.size
    and @tables[outcome.kind].is_sound(@scale, terms, outcome)
    and @tables[outcome.kind].fits_a_block()
}

proof fn table_keeps_its_lines(
  table: Table,
  lines: Lines,
  scale: Scale,
  terms: Terms,
  outcome: Outcome,
) {
  require terms.has_lines(outcome, lines)
  require every bucket in 0..bucket_count { table.has_line(bucket, lines[bucket], scale) }
  claim table.is_sound(scale, terms, outcome) and table.fits_a_block()
}

spec fn Terms.is_sample(self, outcome: Outcome, sample: Sample) -> Bool {
  lead = sample.lead / tenths
  sample.lead == tenths * lead
    and -decisive_lead <= lead <= decisive_lead
    and sample.gain == @gain(outcome, lead)
    and sample.error.abs() <= elo.whole * elo.whole
    and 2 * @weight * sample.error <= lowered_error(lead, outcome.home_share())
}

spec fn Terms.are_neighbors(self, outcome: Outcome, first: Int, last: Int) -> Bool {
  -decisive_lead <= first < last <= decisive_lead
    and (last == first + 1
      or last <= first + sample_spacing(first) and @gain(outcome, first) == @gain(outcome, last))
}

spec fn Terms.has_samples(self, outcome: Outcome, samples: [Sample]) -> Bool {
  samples.size > 0
    and samples[0].lead == -max_lead
    and samples[samples.size - 1].lead == max_lead
    and (every sample in samples { @is_sample(outcome, sample) })
    and every i in 1..samples.size {
      @are_neighbors(outcome, samples[i - 1].lead / tenths, samples[i].lead / tenths)
    }
}

spec fn Sample.is_near(self, guide_lead: Int, move: Int) -> Bool {
  (@gain - move).abs() <= tenths * elo.max_gain
    and (@lead - guide_lead).abs() <= 30_000
    and Int(@error).abs() <= elo.whole * elo.whole
}

spec fn Sample.scaled_charge(self, guide_lead: Int, move: Int) -> Int {
  opaque

  @error - (@gain - move) * (@lead - guide_lead + @gain - move)
}

pub proof fn gains_are_bounded(terms: Terms, outcome: Outcome, lead: Int) {
  claim terms.least_gain(outcome) <= terms.gain(outcome, lead) <= terms.most_gain(outcome)
  claim terms.least_gain(outcome) <= 0 <= terms.most_gain(outcome)
  claim terms.most_gain(outcome) - terms.least_gain(outcome) <= tenths * elo.max_gain
}

proof fn gain_falls_with_the_lead(terms: Terms, outcome: Outcome, low: Int, high: Int) {
  require low <= high
  claim terms.gain(outcome, low) >= terms.gain(outcome, high)

  sag.curve_never_falls(low, high)
}

// The charge at a sample's lead, if its error were the lowered one.
proof fn sample_is_low(
  terms: Terms,
  outcome: Outcome,
  sample: Sample,
  guide_lead: Int,
  move: Int,
  least: Int,
) {
  require terms.is_sample(outcome, sample), least <= sample.scaled_charge(guide_lead, move)

  spec excess = sample.gain - move
  claim 2 * terms.weight * least
    <= lowered_error(sample.lead / tenths, outcome.home_share())
      - 2 * terms.weight * excess * (sample.lead - guide_lead + excess)

  prove 2 * terms.weight * least <= 2 * terms.weight * sample.scaled_charge(guide_lead, move)
}

// No lead up to sample `i` has a lower charge than all of the samples.
proof fn samples_are_lowest(
  terms: Terms,
  outcome: Outcome,
  samples: [Sample],
  i: Int,
  lead: Int,
  guide_lead: Int,
  move: Int,
  least: Int,
) {
  require terms.has_samples(outcome, samples), 0 <= i < samples.size
  require -decisive_lead <= lead <= samples[i].lead / tenths
  require every sample in samples { least <= sample.scaled_charge(guide_lead, move) }
  decreases i
  claim 2 * terms.weight * least <= terms.charge(outcome, lead, guide_lead, move)

  spec last = samples[i].lead / tenths
  if lead == last {
    sample_is_low(terms, outcome, samples[i], guide_lead, move, least)
  } else if lead <= samples[i - 1].lead / tenths {
    samples_are_lowest(terms, outcome, samples, i - 1, lead, guide_lead, move, least)
  } else {
    spec first = samples[i - 1].lead / tenths
    spec excess = terms.gain(outcome, lead) - move
    gain_falls_with_the_lead(terms, outcome, first, lead)
    gain_falls_with_the_lead(terms, outcome, lead, last)
    sample_is_low(terms, outcome, samples[i - 1], guide_lead, move, least)
    sample_is_low(terms, outcome, samples[i], guide_lead, move, least)
    sag.no_error_is_below_both_ends(
      first,
      lead,
      last,
      outcome.home_share(),
      -2 * terms.weight * excess * tenths,
    )
  }
}

pub proof fn charge_is_straight(
  terms: Terms,
  outcome: Outcome,
  lead: Int,
  guide_lead: Int,
  move: Int,
  step: Int,
) {
  claim terms.charge(outcome, lead, guide_lead + step, move)
    == terms.charge(outcome, lead, guide_lead, move)
      + 2 * terms.weight * (terms.gain(outcome, lead) - move) * step
}

proof fn line_is_below(
  terms: Terms,
  outcome: Outcome,
  samples: [Sample],
  bucket: Int,
  line: Line,
  low: Int,
  high: Int,
) {
  spec span = terms.half_span()
  spec middle = terms.middle(bucket)

  require terms.has_samples(outcome, samples)
  require every sample in samples {
    low <= sample.scaled_charge(middle - span, line.move)
      and high <= sample.scaled_charge(middle + span, line.move)
  }

  require line.height - slope_unit * line.slope * span <= 2 * terms.weight * low
  require line.height + slope_unit * line.slope * span <= 2 * terms.weight * high

  claim every lead in -decisive_lead..decisive_lead + 1 {
    every offset in -span..span + 1 { terms.is_above(outcome, bucket, line, lead, offset) }
  } by {
    samples_are_lowest(
      terms,
      outcome,
      samples,
      samples.size - 1,
      lead,
      middle - span,
      line.move,
      low,
    )
    samples_are_lowest(
      terms,
      outcome,
      samples,
      samples.size - 1,
      lead,
      middle + span,
      line.move,
      high,
    )
    charge_is_straight(terms, outcome, lead, middle, line.move, -span)
    charge_is_straight(terms, outcome, lead, middle, line.move, span)
    charge_is_straight(terms, outcome, lead, middle, line.move, offset)
  }
}

// Past a decisive lead, nothing changes but the distance.
proof fn charge_rises_past_the_curve(
  terms: Terms,
  outcome: Outcome,
  lead: Int,
  guide_lead: Int,
  move: Int,
) {
  require terms.least_gain(outcome) <= move <= terms.most_gain(outcome)

  spec nearest = max(-decisive_lead, min(lead, decisive_lead))
  claim terms.charge(outcome, nearest, guide_lead, move)
    <= terms.charge(outcome, lead, guide_lead, move)

  spec excess = terms.gain(outcome, lead) - move
  prove terms.weight * (excess * (lead - nearest)) <= 0
}

pub spec fn nearest_lead(table_lead: Int) -> Int { max(first_lead, min(table_lead, last_lead)) }

pub spec fn bucket_of(table_lead: Int) -> Int {
  (nearest_lead(table_lead) - first_lead) / bucket_size
}

// This is all that floors.stet needs of a table. `extra` is the formula's extra home advantage.
pub proof fn no_charge_is_below_its_line(
  table: Table,
  scale: Scale,
  terms: Terms,
  outcome: Outcome,
  lead: Int,
  table_lead: Int,
  extra: Int,
) {
  require table.is_sound(scale, terms, outcome), extra.abs() <= terms.reach

  spec bucket = bucket_of(table_lead)
  spec move = table.moves[bucket]
  spec offset = nearest_lead(table_lead) - bucket * bucket_size + extra
  spec holds = terms.least_gain(outcome) <= move <= terms.most_gain(outcome)
    and scale.base + scale.unit * table.heights[bucket] + slope_unit * table.slopes[bucket] * offset
      <= terms.charge(outcome, lead, terms.origin + table_lead + extra, move)
  claim holds

  prove every line: Line {
    if table.has_line(bucket, line, scale) and terms.has_line(outcome, bucket, line) { holds }
  } by {
    spec nearest = max(-decisive_lead, min(lead, decisive_lead))
    spec past = table_lead - nearest_lead(table_lead)
    prove terms.is_above(outcome, bucket, line, nearest, offset)
    charge_rises_past_the_curve(terms, outcome, lead, terms.middle(bucket) + offset, move)
    gains_are_bounded(terms, outcome, lead)
    prove (terms.gain(outcome, lead) - move) * past >= 0
  }
}
