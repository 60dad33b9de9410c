// The terms that tie calibration.stet to formulas.stet.

part of calibrator

spec fn FieldTally.sums(self) -> Sums {
  Sums { count: @grades.count, grades: @grades.total, leniencies: @leniencies.total }
}

spec fn sums_in(fields: Map<Text, FieldTally>, field: Text) -> Sums {
  if fields.get(field) is some(tally) {
    tally.sums()
  } else {
    Sums { count: 0, grades: 0, leniencies: 0 }
  }
}

spec fn Sums.with_report(self, field: Text, ratings: [Rating], leniency: Int) -> Sums {
  Sums {
    count: @count + count_in(field, ratings),
    grades: @grades + total_in(field, ratings),
    leniencies: @leniencies + count_in(field, ratings) * leniency,
  }
}
