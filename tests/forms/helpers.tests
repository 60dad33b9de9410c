// What the tests of forms share. They declare their forms outside the package's modules, as a user
// does. A new test goes in the first of these files that fits its form:
// - chains.tests, if a comparison runs through several fields or a fallback.
// - floats.tests, if it matters whether an end is an F32 or an F64.
// - filters.tests, if it's about a condition that declares no range.
// - conditions.tests, if it's about finding a range among other conditions.
// - ranges.tests, if it's about the ends of one field's range.
// - fields.tests, if it's about a field's type or name, or what a refusal says.
import calibrator { Form, Grade, Pool, fields_of }
import ../samples { Scouting, file }

pub data One<T> { pace: T }

// Its second field is the one under test.
pub data With<T> { pace: Scouting, vision: T }

pub type Tenths = Decimal(1)
pub type Wide = F64 where 0.0 <= it <= 2.0
pub type Narrow = F32 where 0.0 <= it <= 2.0

// Its lowest mark is too many floats away from its low end to be found.
pub type High = F64 where 1.0 <= it <= 10.0, is_high(it)
fn is_high(mark: F64) -> Bool { mark >= 3.0 }

pub const pass_mark = 33
pub fn is_odd(mark: Int) -> Bool { mark % 2 != 0 }

pub fn ranges<F: Form>() -> Text {
  fields_of<F>().map(field => "{field.name} {field.scale.low}..{field.scale.high}").join(", ")
}

// Files a form in a new pool, and returns the grade of each field that's filled in.
pub fn grades(form: any Form) -> List<Grade> {
  var pool = Pool.new()
  report = file(edit pool, "Ann", "Kai", form)
  (pool.ratings_of(report) else panic("it was filed")).map(rating => rating.grade)
}

// Expects the whole marks that make a form to be graded from 0 up to 1, with no ties.
pub fn expect_wholes_spread<F: Form>(form_with: fn(Int) -> F?) {
  found = spread_over(List.filled_by(600, at => at - 300), form_with)
  for at in 1..found.size { expect found[at - 1] < found[at] }
}

// Expects the floats that make a form to be graded from 0 up to 1. It tries each that could be the
// lowest or the highest, where the ends are 0, 0.7, 1.1 or 2 of either float type.
pub fn expect_floats_spread<F: Form>(form_with: fn(F64) -> F?) {
  var marks: List<F64> = [0.0, 2.0]
  for end in [0.7, 1.1] {
    for step in 0..3 {
      marks.push(F64.from_bits(end.bits() + u64(step) - 1))
      marks.push(F64.from_bits(F64(F32(end)).bits() + u64(step) - 1))
      marks.push(F32.from_bits(F32(end).bits() + u32(step) - 1))
    }
  }

  expect spread_over(marks.sorted_by(mark => mark), form_with).is_sorted()
}

// Returns the first field's grade for each mark that makes a form, and expects them to begin with a
// 0 and end with a 1.
fn spread_over<Mark: Copy, F: Form>(marks: [Mark], form_with: fn(Mark) -> F?) -> List<Grade> {
  var found = List<Grade>()
  for mark in marks {
    if form_with(mark) is some(form) { found.push(grades(form)[0]) }
  }

  expect found.first() == 0 and found.last() == 1
  found
}
