fn weight_and_leniency(
  raw: Grade,
  pool: Grade,
  reports: Size,
  prior: Size,
) -> (Fraction, Fraction) {
  require reports > 0

  found = estimate(raw, pool, reports, prior)
  (found.weight, found.leniency)
}

test weight_and_leniency {
  0.8, 0.5, 1, 5         => (0.166666666, 0.05)
  0.8, 0.5, 5, 5         => (0.5, 0.15)
  0.8, 0.5, 95, 5        => (0.95, 0.285)
  0.2, 0.5, 5, 5         => (0.5, -0.15)
  0.5, 0.5, 5, 5         => (0.5, 0)
  0, 1, 2, 1             => (0.666666666, -0.666666666)
  0, 1, 1, 0             => (1, -1)
  1, 0, 1 << 56, 1 << 56 => (0.5, 0.5)
}
