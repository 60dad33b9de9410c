// What a calibration has to say about the reports in a pool. These are README.md's formulas, as
// exact sums in billionths. They share no code with calibration.stet, which they judge.

part of calibrator

// Says that `mean` is `total / count` to the nearest billionth, or none if there's nothing to
// count.
spec fn is_mean(mean: Fraction?, total: Int, count: Int) -> Bool {
  found = mean else return count == 0
  count > 0 and -count <= 2 * (found.units * count - total) <= count
}

spec fn Pool.ratings_at(self, report: Id<Report>) -> [Rating] {
  if @reports.get(report) is some(found) { found.ratings } else { [] }
}

spec fn total_of(ratings: [Rating]) -> Int { ratings.sum(rating => rating.grade.units) }

spec fn Pool.grade_total(self, reports: [Id<Report>]) -> Int {
  reports.sum(report => total_of(@ratings_at(report)))
}

spec fn Pool.grade_count(self, reports: [Id<Report>]) -> Int {
  reports.sum(report => @ratings_at(report).size)
}

// Says that `mean` is that of all the grades in these reports.
spec fn Pool.is_mean_of(self, mean: Grade?, reports: [Id<Report>]) -> Bool {
  is_mean(mean, @grade_total(reports), @grade_count(reports))
}

// Says that every scout has the right estimate, under the right name, and that there are no others.
spec fn Pool.are_estimates(
  self,
  estimates: Map<Text, ScoutEstimate>,
  pool_mean: Grade?,
  prior_reports: Int,
) -> Bool {
  every name: Text {
    if @scouts.find(name) is some(scout) {
      estimates.get(name) is some(estimate)
        and @is_estimate_of(estimate, scout, pool_mean, prior_reports)
    } else {
      not estimates.has(name)
    }
  }
}

// Says that a scout's estimate comes from just the reports that the scout filed.
spec fn Pool.is_estimate_of(
  self,
  estimate: ScoutEstimate,
  scout: Id<Scout>,
  pool_mean: Grade?,
  prior_reports: Int,
) -> Bool {
  filed = @authors.members_of(scout)
  estimate.reports == filed.size
    and @is_mean_of(estimate.raw_mean, filed)
    and is_shrunk(estimate, pool_mean, prior_reports)
}

// Division rounds toward zero, as a weight and a leniency do.
spec fn is_shrunk(estimate: ScoutEstimate, pool_mean: Grade?, prior_reports: Int) -> Bool {
  filed = estimate.reports
  raw_mean =
    estimate.raw_mean else return filed == 0 and estimate.weight == 0 and estimate.leniency == 0
  pool_mean is some(mean)
    and filed > 0
    and prior_reports >= 0
    and estimate.weight.units == scale.units_in_one * filed / (filed + prior_reports)
    and estimate.leniency.units == (raw_mean - mean).units * filed / (filed + prior_reports)
}

// Says that a scout's correction lies between zero and the gap from the pool's mean.
spec fn is_within_gap(estimate: ScoutEstimate, pool_mean: Grade?) -> Bool {
  raw_mean = estimate.raw_mean else return estimate.leniency == 0
  pool_mean is some(mean) and shrinkage.is_between_zero_and(raw_mean - mean, estimate.leniency)
}

// Says that every player has the right grades, under the right name, and that there are no others.
spec fn Pool.are_players_grades(
  self,
  players: Map<Text, Map<Text, PooledGrade>>,
  estimates: Map<Text, ScoutEstimate>,
) -> Bool {
  every name: Text {
    if @players.find(name) is some(player) {
      players.get(name) is some(grades) and @are_grades_of(grades, player, estimates)
    } else {
      not players.has(name)
    }
  }
}

// Says that a player has a grade for each field that a report on that player rates, and no other.
spec fn Pool.are_grades_of(
  self,
  grades: Map<Text, PooledGrade>,
  player: Id<Player>,
  estimates: Map<Text, ScoutEstimate>,
) -> Bool {
  every field: Text {
    sums = @sums_for(field, @subjects.members_of(player), estimates)
    if grades.get(field) is some(grade) { is_pooled_from(grade, sums) } else { sums.count == 0 }
  }
}

spec fn is_pooled_from(grade: PooledGrade, sums: Sums) -> Bool {
  grade.reports == sums.count
    and is_mean(grade.raw, sums.grades, sums.count)
    and is_mean(grade.correction, sums.leniencies, sums.count)
    and grade.corrected.units
      == max(0, min(scale.units_in_one, grade.raw.units - grade.correction.units))
}

// How many ratings a field has, with the totals of their grades and of their scouts' leniencies.
spec data Sums { count: Int, grades: Int, leniencies: Int }

spec fn Pool.sums_for(
  self,
  field: Text,
  reports: [Id<Report>],
  estimates: Map<Text, ScoutEstimate>,
) -> Sums {
  Sums {
    count: reports.sum(report => count_in(field, @ratings_at(report))),
    grades: reports.sum(report => total_in(field, @ratings_at(report))),
    leniencies: reports.sum(
      report => count_in(field, @ratings_at(report)) * @leniency_behind(report, estimates)
    ),
  }
}

spec fn count_in(field: Text, ratings: [Rating]) -> Int {
  ratings.count(rating => rating.field == field)
}

spec fn total_in(field: Text, ratings: [Rating]) -> Int {
  ratings.sum(rating => if rating.field == field { rating.grade.units } else { 0 })
}

// The leniency of the scout who filed a report.
spec fn Pool.leniency_behind(self, report: Id<Report>, estimates: Map<Text, ScoutEstimate>) -> Int {
  scout = @authors.owner_of(report) else return 0
  estimate = estimates.get(@scouts.name_of(scout)) else return 0
  estimate.leniency.units
}
