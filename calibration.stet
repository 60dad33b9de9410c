// Works out each scout's leniency from a pool.

part of calibrator

pub type Weight = shrinkage.Weight

pub type ScoutEstimate = shrinkage.ScoutEstimate

// What a pool's reports came to when it was calibrated.
pub data Calibration {
  // The mean of every grade in the pool, or none if there are no reports.
  pool_mean: Grade?,
  // Every scout, by name.
  scouts: Map<Text, ScoutEstimate>,
}

// Estimates each scout's leniency. `prior_reports` is how many reports a scout has to file before
// half of the gap from the pool's mean is corrected. With 0, nothing is shrunk.
pub fn Pool.calibrate(self, prior_reports: Size = 5) -> Calibration {
  claim every _, estimate in result.scouts { is_within_gap(estimate, result.pool_mean) }

  pool_mean = @mean_grade(@reports.ids())
  var scouts = Map<Text, ScoutEstimate>()
  for scout in @scouts.by_id.ids() {
    scouts[@scouts.name_of(scout)] = @estimate(scout, pool_mean, prior_reports)
  }

  Calibration { pool_mean, scouts }
}

// Says that a scout's correction lies between zero and the gap from the pool's mean.
spec fn is_within_gap(estimate: ScoutEstimate, pool_mean: Grade?) -> Bool {
  raw_mean = estimate.raw_mean else return estimate.leniency == 0
  pool_mean is some(mean) and shrinkage.is_between_zero_and(raw_mean - mean, estimate.leniency)
}

fn Pool.estimate(self, scout: ScoutId, pool_mean: Grade?, prior_reports: Size) -> ScoutEstimate {
  reports = @reports_by(scout)
  raw_mean = @mean_grade(reports) else return shrinkage.no_evidence
  mean = pool_mean else panic("a scout's grades are among the pool's")
  shrinkage.estimate(raw_mean, mean, reports.size, prior_reports)
}

// Returns the mean of all the grades in these reports, or none if there are none.
fn Pool.mean_grade(self, reports: [ReportId]) -> Grade? {
  var grades = Tally.new()
  for report in reports {
    for rating in @reports.at(report).ratings { grades.add(rating.grade) }
  }

  Grade.of(try grades.mean()) else panic("a mean of grades isn't negative")
}
