// Estimates how lenient a scout is, trusting the estimate less when there are few reports.

must only panic explicitly

import ./scale { Fraction, Grade, Offset }

pub type Weight = Fraction where 0 <= it <= 1

// What a scout's reports say about that scout.
pub data ScoutEstimate {
  reports: Size,
  // The mean of every grade that the scout gave, or none if there are no reports.
  raw_mean: Grade?,
  // The share of the gap from the pool's mean that's put down to the scout, and not to chance.
  weight: Weight,
  // This is taken off each of the scout's grades. It's negative for a harsh scout.
  leniency: Offset,
}

pub const no_evidence = ScoutEstimate { reports: 0, raw_mean: none, weight: 0, leniency: 0 }

// Estimates the leniency of a scout who has reports, as if that scout had also filed
// `prior_reports` more that sat exactly on the pool's mean.
pub fn estimate(
  raw_mean: Grade,
  pool_mean: Grade,
  reports: Size,
  prior_reports: Size,
) -> ScoutEstimate {
  require reports > 0

  claim result.reports == reports and result.raw_mean == raw_mean
  claim is_between_zero_and(raw_mean - pool_mean, result.leniency)
  claim is_share_of(raw_mean - pool_mean, result.leniency, reports, reports + prior_reports)
  claim is_share_of(1, result.weight, reports, reports + prior_reports)

  ScoutEstimate {
    reports,
    raw_mean,
    weight: shrink(1, reports, prior_reports),
    leniency: shrink(raw_mean - pool_mean, reports, prior_reports),
  }
}

// This rounds toward zero, so that rounding never overstates a correction.
fn shrink(gap: Offset, reports: Size, prior_reports: Size) -> Offset {
  require reports > 0

  claim is_between_zero_and(gap, result)
  claim result.units == gap.units.sign() * kept(gap.units.abs(), reports, prior_reports)

  Fraction.units(Int(i128(gap.units) * reports / (reports + prior_reports)))
}

pub spec fn is_between_zero_and(gap: Fraction, correction: Fraction) -> Bool {
  0 <= correction <= gap or gap <= correction <= 0
}

// Says that `share` is within a billionth of `whole * numerator / denominator`.
spec fn is_share_of(whole: Fraction, share: Fraction, numerator: Int, denominator: Int) -> Bool {
  -denominator < share.units * denominator - whole.units * numerator < denominator
}

// With the same gap, a scout with fewer reports is never corrected more, or given more weight.
pub proof fn fewer_reports_shrink_more(
  raw_mean: Grade,
  pool_mean: Grade,
  fewer: Size,
  more: Size,
  prior_reports: Size,
) {
  require 0 < fewer <= more

  claim is_between_zero_and(
    estimate(raw_mean, pool_mean, more, prior_reports).leniency,
    estimate(raw_mean, pool_mean, fewer, prior_reports).leniency,
  )
  claim estimate(raw_mean, pool_mean, fewer, prior_reports).weight
    <= estimate(raw_mean, pool_mean, more, prior_reports).weight

  kept_grows((raw_mean - pool_mean).units.abs(), fewer, more, prior_reports)
  kept_grows(Fraction(1).units, fewer, more, prior_reports)
}

// How many of a gap's units are left after shrinking.
spec fn kept(units: Int, reports: Int, prior_reports: Int) -> Int {
  units * reports / max(reports + prior_reports, 1)
}

proof fn kept_grows(units: Int, fewer: Int, more: Int, prior_reports: Int) {
  require units >= 0, 0 < fewer <= more, prior_reports >= 0

  claim 0 <= kept(units, fewer, prior_reports) <= kept(units, more, prior_reports)
}
