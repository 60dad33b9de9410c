// Maps the marks of a declared range onto the common scale.

part proofs/scale

must only panic explicitly

// Grades are exact decimals, so that a total doesn't depend on the order of the reports.
pub type Fraction = Decimal(9)
pub const units_in_one = 1_000_000_000

// A place on the common scale.
pub type Grade = Fraction where 0 <= it <= 1

// The difference between two grades.
pub type Offset = Fraction where -1 <= it <= 1

// The range that a field declares.
pub data Scale { low: F64, high: F64 } where is_scale(low, high)

// Returns true if marks can be placed between these two ends.
pub fn is_scale(low: F64, high: F64) -> Bool { low < high and (high - low).is_finite() }

// Returns how far a mark is from the low end to the high end, to the nearest billionth.
pub fn Scale.grade(self, mark: F64) -> Grade {
  require @low <= mark <= @high

  claim if mark == @low { result == 0 }
  claim if mark == @high { result == 1 }

  nearest_grade(@share(mark))
}

// Returns a scale that grades these two marks as 0 and 1. That's this one if it does so already, as
// it does for the floats just inside an open range.
pub fn Scale.fitted(self, lowest: F64, highest: F64) -> Scale {
  require @low <= lowest, highest <= @high, is_scale(lowest, highest)

  claim @low <= result.low <= lowest and highest <= result.high <= @high
  claim result.grade(lowest) == 0 and result.grade(highest) == 1

  if @grade(lowest) == 0 and @grade(highest) == 1 { return self }
  Scale { low: lowest, high: highest }
}

fn Scale.share(self, mark: F64) -> F64 {
  require @low <= mark <= @high

  claim 0.0 <= result <= 1.0
  claim if mark == @low { result == 0.0 }
  claim if mark == @high { result == 1.0 }

  (mark - @low) / (@high - @low)
}

fn nearest_grade(share: F64) -> Grade {
  require 0.0 <= share <= 1.0

  claim if share == 0.0 { result == 0 }
  claim if share == 1.0 { result == 1 }

  Fraction.units((share * units_in_one).round().to_int() else never)
}
