// Estimates how lenient a scout is, trusting the estimate less when there's little behind it.

part proofs/shrinkage

must only panic explicitly

import ./scale { Fraction, Grade, Offset, units_in_one }

pub type Weight = Fraction where 0 <= it <= 1

// What a scout's reports say about that scout.
pub data ScoutEstimate {
  reports: Size,
  // The mean of every grade that the scout gave, or none if there are no reports.
  raw_mean: Grade?,
  // The share of the gap that's put down to the scout, and not to chance. That's the gap from the
  // pool's mean, or on shared players the shared gap.
  weight: Weight,
  // This is taken off each of the scout's grades. It's negative for a harsh scout.
  leniency: Offset,
}

pub const no_evidence = ScoutEstimate { reports: 0, raw_mean: none, weight: 0, leniency: 0 }

// Estimates the leniency of a scout who has reports, as if that scout had also filed
// `prior_reports` more that sat exactly on the pool's mean.
pub fn estimate(
  raw_mean: Grade,
  pool_mean: Grade,
  reports: Size,
  prior_reports: Size,
) -> ScoutEstimate {
  require reports > 0

  claim result.reports == reports and result.raw_mean == raw_mean
  claim is_between_zero_and(raw_mean - pool_mean, result.leniency)
  claim result.leniency.units == kept((raw_mean - pool_mean).units, reports, prior_reports)
  claim result.weight.units == kept(units_in_one, reports, prior_reports)

  ScoutEstimate {
    reports,
    raw_mean,
    weight: shrink(1, reports, prior_reports),
    leniency: shrink(raw_mean - pool_mean, reports, prior_reports),
  }
}

// How a scout's grades compare with other scouts' grades for the same players and fields.
pub data PeerComparison {
  // How many different players the scout has a shared grade on.
  shared_players: Size,
  // The mean of each shared grade less its peer grade, or none if no grade is shared.
  shared_gap: Offset?,
  // The shared gap, shrunk by the scout's weight.
  estimate: Offset,
  // True if the leniency differs from the estimate, to stay within the gap from the pool's mean.
  is_held: Bool,
}

pub const nothing_shared = PeerComparison {
  shared_players: 0,
  shared_gap: none,
  estimate: 0,
  is_held: false,
}

// Estimates the leniency of a scout who has reports, as if that scout had also agreed with other
// scouts on `prior_players` more players.
pub fn estimate_on_shared(
  raw_mean: Grade,
  pool_mean: Grade,
  reports: Size,
  shared_gap: Offset?,
  shared_players: Size,
  prior_players: Size,
) -> (ScoutEstimate, PeerComparison) {
  require (shared_gap is none) == (shared_players == 0)

  claim result.0.reports == reports and result.0.raw_mean == raw_mean
  claim result.1.shared_gap == shared_gap and result.1.shared_players == shared_players
  claim is_between_zero_and(raw_mean - pool_mean, result.0.leniency)
  claim is_between_zero_and(shared_gap else 0, result.0.leniency)

  gap = shared_gap
    else return (ScoutEstimate { reports, raw_mean, weight: 0, leniency: 0 }, nothing_shared)

  weight = shrink(1, shared_players, prior_players)
  unheld = shrink(gap, shared_players, prior_players)
  leniency = held_within(raw_mean - pool_mean, unheld)
  (
    ScoutEstimate { reports, raw_mean, weight, leniency },
    PeerComparison { shared_players, shared_gap, estimate: unheld, is_held: leniency != unheld },
  )
}

fn held_within(gap: Offset, unheld: Offset) -> Offset { unheld.clamp(min(gap, 0), max(gap, 0)) }

// `count` is of reports or of shared players. This rounds toward zero, so that rounding never
// overstates a correction.
fn shrink(gap: Offset, count: Size, prior: Size) -> Offset {
  require count > 0

  claim is_between_zero_and(gap, result)
  claim result.units == gap.units.sign() * kept(gap.units.abs(), count, prior)

  Fraction.units(Int(i128(gap.units) * count / (count + prior)))
}

pub spec fn is_between_zero_and(gap: Fraction, correction: Fraction) -> Bool {
  0 <= correction <= gap or gap <= correction <= 0
}

// How many of a gap's units are left after shrinking, rounded toward zero. `count` is of reports or
// of shared players.
spec fn kept(units: Int, count: Int, prior: Int) -> Int { units * count / max(count + prior, 1) }
