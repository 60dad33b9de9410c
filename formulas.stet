// What a calibration has to say about the reports in a pool. These are README.md's formulas, as
// exact sums in billionths. They share no code with calibration.stet, which they judge.

part of calibrator

// Says that `mean` is `total / count` to the nearest billionth, or none if there's nothing to
// count.
spec fn is_mean(mean: Fraction?, total: Int, count: Int) -> Bool {
  found = mean else return count == 0
  count > 0 and -count <= 2 * (found.units * count - total) <= count
}

spec fn Pool.ratings_at(self, report: Id<Report>) -> [Rating] {
  if @reports.get(report) is some(found) { found.ratings } else { [] }
}

spec fn total_of(ratings: [Rating]) -> Int { ratings.sum(rating => rating.grade.units) }

spec fn Pool.grade_total(self, reports: [Id<Report>]) -> Int {
  reports.sum(report => total_of(@ratings_at(report)))
}

spec fn Pool.grade_count(self, reports: [Id<Report>]) -> Int {
  reports.sum(report => @ratings_at(report).size)
}

// Says that `mean` is that of all the grades in these reports.
spec fn Pool.is_mean_of(self, mean: Grade?, reports: [Id<Report>]) -> Bool {
  is_mean(mean, @grade_total(reports), @grade_count(reports))
}

// Says that every scout has the right estimate, under the right name, and that there are no others.
spec fn Pool.are_estimates(
  self,
  estimates: Map<Text, ScoutEstimate>,
  pool_mean: Grade?,
  prior_reports: Int,
) -> Bool {
  every name: Text {
    if @scouts.find(name) is some(scout) {
      estimates.get(name) is some(estimate)
        and @is_estimate_of(estimate, scout, pool_mean, prior_reports)
    } else {
      not estimates.has(name)
    }
  }
}

// Says that a scout's estimate comes from just the reports that the scout filed.
spec fn Pool.is_estimate_of(
  self,
  estimate: ScoutEstimate,
  scout: Id<Scout>,
  pool_mean: Grade?,
  prior_reports: Int,
) -> Bool {
  filed = @authors.members_of(scout)
  estimate.reports == filed.size
    and @is_mean_of(estimate.raw_mean, filed)
    and is_shrunk(estimate, pool_mean, prior_reports)
}

spec fn is_shrunk(estimate: ScoutEstimate, pool_mean: Grade?, prior_reports: Int) -> Bool {
  filed = estimate.reports
  raw_mean =
    estimate.raw_mean else return filed == 0 and estimate.weight == 0 and estimate.leniency == 0
  pool_mean is some(mean)
    and shrinkage.is_share_of(1, estimate.weight, filed, filed + prior_reports)
    and shrinkage.is_share_of(raw_mean - mean, estimate.leniency, filed, filed + prior_reports)
}

// Says that a scout's correction lies between zero and the gap from the pool's mean.
spec fn is_within_gap(estimate: ScoutEstimate, pool_mean: Grade?) -> Bool {
  raw_mean = estimate.raw_mean else return estimate.leniency == 0
  pool_mean is some(mean) and shrinkage.is_between_zero_and(raw_mean - mean, estimate.leniency)
}
