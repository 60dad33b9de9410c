// Conditions that declare no range: those on several fields or a skipped one, and types that pick
// out some of a form's reports.
import calibrator { BadField, Form, fields_of }
import ../samples { Percent, Scouting }
import ./helpers { One, grades, is_odd }

data Related { floor: Scouting, ceiling: Scouting, age: Int }
  where floor <= ceiling, age >= 18 or floor <= 60, is_odd(age)

Related is Form { skip age }

test "a condition between fields, or on a skipped one, changes no range" {
  expect grades(Related { floor: 20, ceiling: 80, age: 19 }) == [0, 1]
  expect grades(Related { floor: 80, ceiling: 80, age: 19 }) == [1, 1]
}

data Plain { pace: Scouting }
type Strong = Plain where it.pace >= 50

test "a type that picks out some of a form's reports is graded as that form" {
  strong: Strong = Plain { pace: 50 }
  expect grades(strong) == [0.5]
}

data Banded { pace: Percent, passing: Percent } where [pace, passing].all(mark => 20 <= mark <= 80)
type BandedPace = One<Percent> where 20 <= it.pace <= 80

test "a filter that looks like a range moves no end" {
  expect grades(Banded { pace: 20, passing: 80 }) == [0.2, 0.8]
  banded: BandedPace = One { pace: 20 }
  expect grades(banded) == [0.2]
}

data BareBanded { pace: Int, passing: Int } where [pace, passing].all(mark => 20 <= mark <= 80)
type BarePace = One<Int> where 20 <= it.pace <= 80

test "a field with only a filter has no range" {
  expect fields_of<BareBanded>() fails BadField { field: "pace", fault: :no_range, .. }
  expect fields_of<BarePace>() fails BadField { field: "pace", fault: :no_range, .. }
}
