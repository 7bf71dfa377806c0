// What charges.stet relies on about the shape of Elo's curve. The build tries every case.
import ./elo { Share, decisive_lead, whole }
import ./rules

// Between two samples, an error sags at most this far below the straight line that joins them.
const max_sag = 10_000

type Lead = Int where -decisive_lead <= it <= decisive_lead

// How far the next sample may be.
pub fn sample_spacing(lead: Lead) -> Int {
  if lead.abs() < 520 { 12 } else if lead.abs() < 960 { 36 } else { 192 }
}

pub spec fn error_at(lead: Int, home_share: Int) -> Int {
  rules.squared(home_share - rules.expected_share(lead))
}

pub fn lowered_error(lead: Int, home_share: Share) -> Int {
  claim -max_sag <= result <= error_at(lead, home_share) and result <= whole * whole

  // The curve is rounded.
  surprise = max((home_share - elo.expected_share(lead)).abs() - 1, 0)
  surprise * surprise - max_sag
}

// Whatever the tilt, no lead between these two has less than both of their lowered errors.
pub spec fn stays_above(first: Int, last: Int, home_share: Share) -> Bool {
  opaque

  -decisive_lead <= first <= last <= decisive_lead
    and any slope: Int { is_above_line(first, last, home_share, slope) }
}

pub spec fn is_above_line(first: Int, last: Int, home_share: Share, slope: Int) -> Bool {
  -decisive_lead <= first <= last <= decisive_lead
    and lowered_error(last, home_share) <= lowered_error(first, home_share) + slope * (last - first)
    and every lead in first + 1..last + 1 {
      error_at(lead, home_share) >= lowered_error(first, home_share) + slope * (lead - first)
    }
}

spec fn sags_little_after(first: Int, home_share: Share) -> Bool {
  -decisive_lead <= first <= decisive_lead
    and every last in first + 1..min(first + sample_spacing(first), decisive_lead) + 1 {
      stays_above(first, last, home_share)
    }
}

fn try_from(first: Int, home_share: Share) -> Bool {
  require -decisive_lead <= first <= decisive_lead
  claim if result { sags_little_after(first, home_share) }

  start = lowered_error(first, home_share)
  var steepest = 2 * whole * whole  // Of the lines from `start` that are below every error so far.
  for last in first + 1..min(first + sample_spacing(first), decisive_lead) + 1 {
    invariant every lead in first + 1..last {
      error_at(lead, home_share) >= start + steepest * (lead - first)
        and stays_above(first, lead, home_share)
    }

    surprise = home_share - elo.expected_share(last)
    prove surprise * surprise == error_at(last, home_share)
    steepest = min(steepest, (surprise * surprise - start).floor_div(last - first))
    if lowered_error(last, home_share) > start + steepest * (last - first) { return false }
    prove is_above_line(first, last, home_share, steepest)
  }

  true
}

spec fn has_its_shape_at(lead: Int) -> Bool {
  opaque

  rules.expected_share(lead) <= rules.expected_share(lead + 1)
    and sags_little_after(lead, 0)
    and sags_little_after(lead, whole / 2)
    and sags_little_after(lead, whole)
}

fn try_every_lead() -> Bool {
  claim if result {
    every lead in -decisive_lead..decisive_lead { has_its_shape_at(lead) }
  }

  for lead in -decisive_lead..decisive_lead {
    invariant every earlier in -decisive_lead..lead { has_its_shape_at(earlier) }

    if elo.expected_share(lead) > elo.expected_share(lead + 1) { return false }
    if not (try_from(lead, 0) and try_from(lead, whole / 2) and try_from(lead, whole)) {
      return false
    }
  }

  true
}

// A proof can read a constant's value and its type's claim, so this carries the build's result.
type Trial { passed: Bool }
  claim if @passed {
    every lead in -decisive_lead..decisive_lead { has_its_shape_at(lead) }
  }

fn Trial.new() -> Trial { Trial { passed: try_every_lead() } }

const trial: Trial = Trial.new()

proof fn curve_has_its_shape(lead: Int) {
  require -decisive_lead <= lead < decisive_lead
  claim has_its_shape_at(lead)

  prove trial.passed
}

pub proof fn curve_never_falls(low: Int, high: Int) {
  require low <= high
  decreases high - low
  claim rules.expected_share(low) <= rules.expected_share(high)

  if low < high {
    curve_never_falls(low, high - 1)
    if -decisive_lead < high <= decisive_lead { curve_has_its_shape(high - 1) }
  }
}

pub proof fn no_error_is_below_both_ends(
  first: Int,
  lead: Int,
  last: Int,
  home_share: Share,
  tilt: Int,
) {
  require -decisive_lead <= first < lead < last <= min(first + sample_spacing(first), decisive_lead)
  require home_share % (whole / 2) == 0
  claim error_at(lead, home_share) + tilt * lead >= min(
    lowered_error(first, home_share) + tilt * first,
    lowered_error(last, home_share) + tilt * last,
  )

  curve_has_its_shape(first)
  prove stays_above(first, last, home_share)
  prove every slope: Int {
    if is_above_line(first, last, home_share, slope) {
      error_at(lead, home_share) + tilt * lead >= min(
        lowered_error(first, home_share) + tilt * first,
        lowered_error(last, home_share) + tilt * last,
      )
    }
  } by {
    // A tilted line is lowest at one of its ends.
    cases slope + tilt >= 0
  }
}
