// Works out each scout's leniency from a pool, and each player's corrected grades.

part of calibrator

pub type Weight = shrinkage.Weight

pub type ScoutEstimate = shrinkage.ScoutEstimate

// What a pool's reports came to when it was calibrated.
pub data Calibration {
  // The mean of every grade in the pool, or none if there are no reports.
  pool_mean: Grade?,
  // Every scout, by name.
  scouts: Map<Text, ScoutEstimate>,
  // Every player, by name, with a grade for each field that any report on that player rates.
  players: Map<Text, Map<Text, PooledGrade>>,
}

// One player's grade in one field, from all the reports that rate it.
pub data PooledGrade {
  reports: Size,
  // The mean of those reports' grades.
  raw: Grade,
  // The mean of their scouts' leniencies.
  correction: Offset,
  // This is `raw - correction`, stopping at the ends of the scale.
  corrected: Grade,
}

// Estimates each scout's leniency, and pools each player's grades with that taken off.
// `prior_reports` is how many reports a scout has to file before half of the gap from the pool's
// mean is corrected. With 0, nothing is shrunk.
pub fn Pool.calibrate(self, prior_reports: Size = 5) -> Calibration {
  claim every _, estimate in result.scouts { is_within_gap(estimate, result.pool_mean) }
  claim @is_mean_of(result.pool_mean, @reports.ids())
  claim @are_estimates(result.scouts, result.pool_mean, prior_reports)
  claim @are_players_grades(result.players, result.scouts)

  pool_mean = @mean_grade(@reports.ids())
  scouts = @estimates(pool_mean, prior_reports)
  players = @players_grades(scouts)
  Calibration { pool_mean, scouts, players }
}

fn Pool.estimates(self, pool_mean: Grade?, prior_reports: Size) -> Map<Text, ScoutEstimate> {
  claim every _, estimate in result { is_within_gap(estimate, pool_mean) }
  claim @are_estimates(result, pool_mean, prior_reports)

  var estimates = Map<Text, ScoutEstimate>()
  scouts = @scouts.by_id.ids()
  for at, scout in scouts {
    invariant every name: Text {
      estimates.has(name) == (@scouts.find(name) is some(key) and scouts[..at].has(key))
    }

    invariant every name, estimate in estimates {
      @scouts.find(name) is some(key) and @is_estimate_of(estimate, key, pool_mean, prior_reports)
    }

    proof name_finds(@scouts, scout)
    estimates[@scouts.name_of(scout)] = @estimate(scout, pool_mean, prior_reports)
  }

  estimates
}

fn Pool.estimate(self, scout: Id<Scout>, pool_mean: Grade?, prior_reports: Size) -> ScoutEstimate {
  claim is_within_gap(result, pool_mean)
  claim @is_estimate_of(result, scout, pool_mean, prior_reports)

  reports = @authors.members_of(scout)
  raw_mean = @mean_grade(reports) else return shrinkage.no_evidence
  mean = pool_mean else panic("a scout's grades are among the pool's")
  shrinkage.estimate(raw_mean, mean, reports.size, prior_reports)
}

// Returns the mean of all the grades in these reports, or none if there are none.
fn Pool.mean_grade(self, reports: [Id<Report>]) -> Grade? {
  claim @is_mean_of(result, reports)
  claim (result is none) == reports.is_empty()

  var grades = Tally.new()
  for at, report in reports {
    invariant grades.total == @grade_total(reports[..at])
    invariant grades.count == @grade_count(reports[..at]) and grades.count >= at

    ratings = @reports.at(report).ratings
    spec before = grades
    for done, rating in ratings {
      invariant grades.total == before.total + total_of(ratings[..done])
      invariant grades.count == before.count + done

      grades.add(rating.grade)
    }
  }

  as_grade(try grades.mean())
}

fn as_grade(mean: Offset) -> Grade { Grade.of(mean) else panic("a mean of grades isn't negative") }

fn Pool.players_grades(
  self,
  estimates: Map<Text, ScoutEstimate>,
) -> Map<Text, Map<Text, PooledGrade>> {
  claim @are_players_grades(result, estimates)

  var found = Map<Text, Map<Text, PooledGrade>>()
  players = @players.by_id.ids()
  for at, player in players {
    invariant every name: Text {
      found.has(name) == (@players.find(name) is some(key) and players[..at].has(key))
    }

    invariant every name, grades in found {
      @players.find(name) is some(key) and @are_grades_of(grades, key, estimates)
    }

    proof name_finds(@players, player)
    found[@players.name_of(player)] = @pooled_grades(player, estimates)
  }

  found
}

fn Pool.pooled_grades(
  self,
  player: Id<Player>,
  estimates: Map<Text, ScoutEstimate>,
) -> Map<Text, PooledGrade> {
  claim @are_grades_of(result, player, estimates)

  var fields = Map<Text, FieldTally>()
  reports = @subjects.members_of(player)
  for at, report in reports {
    invariant every field: Text {
      sums_in(fields, field) == @sums_for(field, reports[..at], estimates)
    }

    scout = @authors.owner_of(report) else never
    leniency = estimates[@scouts.name_of(scout)].leniency
    tally_report(edit fields, @reports.at(report).ratings, leniency)
  }

  var grades = Map<Text, PooledGrade>()
  for name, field in fields {
    invariant every other: Text {
      grades.has(other) == (fields.has(other) and not _rest.has(other))
    }

    invariant every other, grade in grades { is_pooled_from(grade, sums_in(fields, other)) }

    grades[name] = field.pooled()
  }

  grades
}

fn tally_report(edit fields: Map<Text, FieldTally>, ratings: [Rating], leniency: Offset) {
  claim every field: Text {
    sums_in(fields, field) == sums_in(old fields, field).with_report(field, ratings, leniency.units)
  }

  for at, rating in ratings {
    invariant every field: Text {
      sums_in(fields, field)
        == sums_in(old fields, field).with_report(field, ratings[..at], leniency.units)
    }

    edit tally = fields.get_or_insert(rating.field, FieldTally {})
    tally.add(rating.grade, leniency)
  }
}

type FieldTally { grades: Tally = Tally.new(), leniencies: Tally = Tally.new() }
  claim @grades.count == @leniencies.count

fn FieldTally.add(edit self, grade: Grade, leniency: Offset) {
  @grades.add(grade)
  @leniencies.add(leniency)
}

fn FieldTally.pooled(self) -> PooledGrade {
  claim is_pooled_from(result, @sums())

  raw = as_grade(@grades.mean() else panic("a field is tallied once it has a grade"))
  correction = @leniencies.mean() else panic("each grade is tallied with a leniency")
  PooledGrade { reports: @grades.count, raw, correction, corrected: corrected(raw, correction) }
}

// Only the pooled grade stops at the ends. Stopping each report's would bias their mean.
fn corrected(raw: Grade, correction: Offset) -> Grade {
  claim if 0 <= raw - correction <= 1 { result == raw - correction }
  claim shrinkage.is_between_zero_and(correction, raw - result)

  (raw - correction).clamp(0, 1)
}
