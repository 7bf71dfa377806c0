// The least charge, from its definition, by trying every lead that a formula could have.
fn plain_least_charge(terms: Terms, outcome: Outcome, guide_lead: Int, move: Int) -> Int {
  var least = Int.max_value()
  for lead in -2000..=2000 {
    expected = elo.expected_share(lead)
    distance = tenths * lead - guide_lead
    excess = tenths * terms.family.home_gain(expected, outcome) - move
    growth = (distance + excess).pow(2) + excess.pow(2) - distance.pow(2)
    least = min(least, elo.squared_error(expected, outcome) - terms.weight * growth)
  }

  least
}

type Bucket = Int where 0 <= it < bucket_count

fn terms_for(family: Formula, reach: Reach) -> Terms {
  Terms {
    family,
    weight: weight_for(family),
    origin: tenths * family.home_advantage - last_lead / 2,
    reach,
  }
}

fn Charges.line(self, outcome: Outcome, bucket: Bucket, lead: Int) -> Int {
  table = @tables[outcome.kind]
  @scale.base
    + @scale.unit * Int(table.heights[bucket])
    + slope_unit * Int(table.slopes[bucket]) * (lead - bucket * bucket_size)
}

test "no charge is below its line, which is close to the least at both ends" (
  family: Formula,
  outcome: Outcome,
  reach: Reach,
  bucket: Bucket,
) {
  terms = terms_for(family, reach)
  charges = Charges.of(terms, [outcome])
  table = charges.tables[outcome.kind]
  for lead in [bucket * bucket_size - terms.half_span(), bucket * bucket_size + terms.half_span()] {
    least = plain_least_charge(terms, outcome, terms.origin + lead, table.moves[bucket])
    gap = least - charges.line(outcome, bucket, lead)
    expect gap >= 0
    expect gap < 200_000 + charges.scale.unit or table.slopes[bucket].abs() == max_slope
  }
}

test "a lead past an end of the table is charged no less than that end" (
  family: Formula,
  outcome: Outcome,
  past: u16,
) {
  terms = terms_for(family, 0)
  charges = Charges.of(terms, [outcome])
  table = charges.tables[outcome.kind]
  for (bucket, end, lead) in [
    (0, first_lead, first_lead - Int(past)),
    (31, last_lead, last_lead + Int(past)),
  ] {
    expect charges.line(outcome, bucket, end)
      <= plain_least_charge(terms, outcome, terms.origin + lead, table.moves[bucket])
  }
}
