// Shows that less evidence never brings a larger correction.

part of shrinkage

// With the same gap, a scout with fewer reports is never corrected more, or given more weight.
pub proof fn fewer_reports_shrink_more(
  raw_mean: Grade,
  pool_mean: Grade,
  fewer: Size,
  more: Size,
  prior_reports: Size,
) {
  require 0 < fewer <= more

  claim is_between_zero_and(
    estimate(raw_mean, pool_mean, more, prior_reports).leniency,
    estimate(raw_mean, pool_mean, fewer, prior_reports).leniency,
  )
  claim estimate(raw_mean, pool_mean, fewer, prior_reports).weight
    <= estimate(raw_mean, pool_mean, more, prior_reports).weight

  kept_grows((raw_mean - pool_mean).units.abs(), fewer, more, prior_reports)
  kept_grows(Fraction(1).units, fewer, more, prior_reports)
}

// With both gaps the same, a scout with fewer shared players is never corrected more, or given more
// weight, however many reports either has. One who shares no player isn't corrected at all.
pub proof fn fewer_shared_players_shrink_more(
  raw_mean: Grade,
  pool_mean: Grade,
  shared_gap: Offset,
  fewer: Size,
  more: Size,
  reports: (Size, Size),
  prior_players: Size,
) {
  require 0 < fewer <= more

  claim is_between_zero_and(
    estimate_on_shared(raw_mean, pool_mean, reports.1, shared_gap, more, prior_players).0.leniency,
    estimate_on_shared(raw_mean, pool_mean, reports.0, shared_gap, fewer, prior_players).0.leniency,
  )
  claim estimate_on_shared(
    raw_mean, pool_mean, reports.0, shared_gap, fewer, prior_players,
  ).0.weight
    <= estimate_on_shared(raw_mean, pool_mean, reports.1, shared_gap, more, prior_players).0.weight
  claim estimate_on_shared(raw_mean, pool_mean, reports.0, none, 0, prior_players).0.leniency == 0

  kept_grows(shared_gap.units.abs(), fewer, more, prior_players)
  kept_grows(Fraction(1).units, fewer, more, prior_players)
}

proof fn kept_grows(units: Int, fewer: Int, more: Int, prior: Int) {
  require units >= 0, 0 < fewer <= more, prior >= 0

  claim 0 <= kept(units, fewer, prior) <= kept(units, more, prior)
}
