// Shows that grading keeps the order of marks.

part of scale

// A better mark never gets a worse grade.
pub proof fn order_is_kept(scale: Scale, worse: F64, better: F64) {
  require scale.low <= worse <= better <= scale.high

  claim scale.grade(worse) <= scale.grade(better)

  rounding_keeps_order(scale.share(worse), scale.share(better))
}

proof fn rounding_keeps_order(lower: F64, higher: F64) {
  require 0.0 <= lower <= higher <= 1.0

  claim nearest_grade(lower) <= nearest_grade(higher)

  prove (lower * units_in_one).round() <= (higher * units_in_one).round()
}
