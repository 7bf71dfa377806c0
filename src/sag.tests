test "wherever two samples fall, no error is below the line between them" {
  home_share = each(0, 5000, 10_000)
  surprises = List.filled_by(2 * decisive_lead + 1, i => (home_share - Int(elo.curve[i])).abs())
  lowered = surprises.map(surprise => max(surprise - 1, 0).pow(2) - max_sag)
  for first in 0..surprises.size {
    var steepest = F64.infinity()  // Of the lines from `first` that pass below every error so far.
    for at in first + 1..=min(first + sample_spacing(first - decisive_lead), surprises.size - 1) {
      steepest = min(steepest, F64(surprises[at].pow(2) - lowered[first]) / F64(at - first))
      expect F64(lowered[at] - lowered[first]) / F64(at - first) <= steepest
    }
  }
}
