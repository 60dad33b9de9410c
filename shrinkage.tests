fn weight_and_leniency(
  raw: Grade,
  pool: Grade,
  reports: Size,
  prior: Size,
) -> (Fraction, Fraction) {
  require reports > 0

  found = estimate(raw, pool, reports, prior)
  (found.weight, found.leniency)
}

test weight_and_leniency {
  0.8, 0.5, 1, 5         => (0.166666666, 0.05)
  0.8, 0.5, 5, 5         => (0.5, 0.15)
  0.8, 0.5, 95, 5        => (0.95, 0.285)
  0.2, 0.5, 5, 5         => (0.5, -0.15)
  0.5, 0.5, 5, 5         => (0.5, 0)
  0, 1, 2, 1             => (0.666666666, -0.666666666)
  0, 1, 1, 0             => (1, -1)
  1, 0, 1 << 56, 1 << 56 => (0.5, 0.5)
}

// Returns the weight, the estimate, the leniency and whether it was held, where the pool's mean is
// 0.5.
fn on_shared(
  raw: Grade,
  gap: Offset?,
  players: Size,
  prior: Size,
) -> (Fraction, Fraction, Fraction, Bool) {
  require (gap is none) == (players == 0)

  (found, comparison) = estimate_on_shared(raw, 0.5, 7, gap, players, prior)
  (found.weight, comparison.estimate, found.leniency, comparison.is_held)
}

test on_shared {
  0.8, 0.3, 1, 5          => (0.166666666, 0.05, 0.05, false)
  0.8, 0.3, 1, 0          => (1, 0.3, 0.3, false)
  0.8, 0.300000001, 1, 0  => (1, 0.300000001, 0.3, true)
  0.2, -0.8, 5, 5         => (0.5, -0.4, -0.3, true)
  0.2, -0.1, 2, 1         => (0.666666666, -0.066666666, -0.066666666, false)
  0.8, -0.2, 5, 5         => (0.5, -0.1, 0, true)
  0.2, 0.2, 5, 5          => (0.5, 0.1, 0, true)
  0.5, 0.2, 5, 5          => (0.5, 0.1, 0, true)
  0.8, -0.000000001, 1, 5 => (0.166666666, 0, 0, false)
  0.8, 0, 5, 5            => (0.5, 0, 0, false)
  0.8, none, 0, 0         => (0, 0, 0, false)
  1, 1, 1 << 56, 1 << 56  => (0.5, 0.5, 0.5, false)
}
