// The lowest mark that a field allows, before any filter, is a 0 and the highest is a 1, however
// its range is written.
import calibrator { BadField, Form, fields_of }
import ../samples { Percent, Scouting }
import ./helpers { One, Tenths, expect_wholes_spread, grades, is_odd, pass_mark }
import ./private_types { Private }

type Fives = Scouting where it >= 30 and it % 5 == 0
type Even = Int where 1 <= it <= 10, it % 2 == 0
type Odd = Scouting where is_odd(it)
type Passing = Scouting where it >= pass_mark and it % 5 == 0
type Inner = Scouting where it != 20, it != 80
type Split = Scouting where 25 <= it <= 30 or it == 70
type Counted = Size where -5 <= it <= 5
type Threes = distinct Int where -10 <= it <= 10, it % 3 == 0

test "every whole mark that a type allows is graded, from 0 up to 1" {
  expect_wholes_spread(mark => One<Fives> { pace: try Fives.of(mark) })
  expect_wholes_spread(mark => One<Even> { pace: try Even.of(mark) })
  expect_wholes_spread(mark => One<Even?> { pace: try Even.of(mark) })
  expect_wholes_spread(mark => One<Odd> { pace: try Odd.of(mark) })
  expect_wholes_spread(mark => One<Passing> { pace: try Passing.of(mark) })
  expect_wholes_spread(mark => One<Inner> { pace: try Inner.of(mark) })
  expect_wholes_spread(mark => One<Split> { pace: try Split.of(mark) })
  expect_wholes_spread(mark => One<Counted> { pace: try Counted.of(mark) })
  expect_wholes_spread(mark => One<Threes> { pace: try Threes.of(mark) })
}

data OnFields {
  plain: Scouting where it >= 30,
  stepped: Scouting where it >= 30 and it % 5 == 0,
  even: Even,
}

test "a second condition on a field doesn't change how its marks are graded" {
  expect grades(OnFields { plain: 30, stepped: 30, even: 2 }) == [0, 0, 0]
  expect grades(OnFields { plain: 55, stepped: 55, even: 6 }) == [0.5, 0.5, 0.5]
  expect grades(OnFields { plain: 80, stepped: 80, even: 10 }) == [1, 1, 1]
}

type Halves = Tenths where 0 < it <= 1_000.2, it % 0.5 == 0

data Open {
  tenths: Tenths where 0 < it < 10,
  halves: Halves,
  narrow: F32 where 0.0 < it < 10.0,
  wide: F64 where 0.0 < it < 1.0,
  on_record: Tenths,
} where 0 < on_record < 10

test "the marks just inside an open range are a 0 and a 1" {
  expect grades(Open { tenths: 0.1, halves: 0.5, narrow: 1e-45, wide: 5e-324, on_record: 0.1 })
    == [0, 0, 0, 0, 0]
  expect grades(Open {
    tenths: 9.9,
    halves: 1000,
    narrow: 9.999999,
    wide: 0.9999999999999999,
    on_record: 9.9,
  }) == [1, 1, 1, 1, 1]
}

fn is_high(mark: F64) -> Bool { mark >= 3.0 }

type High = F64 where 1.0 <= it <= 10.0, is_high(it)
type Lone = Int where 1 <= it <= 3, it % 2 == 0
type Impossible = Int where 1 <= it <= 3, it % 5 == 0
type Reached = Int where 1 <= it <= 200_000, it % 100_000 == 0
type Unreached = Int where 1 <= it <= 200_002, it % 100_001 == 0

test "a field is refused if its lowest and highest marks can't be found" {
  expect fields_of<One<High>>() fails BadField { field: "pace", fault: :no_end_mark, .. }
  expect fields_of<One<Impossible>>() fails BadField { fault: :no_end_mark, .. }
  expect fields_of<One<Lone>>() fails BadField { fault: :unusable_range, .. }
  expect fields_of<One<Unreached>>() fails BadField { fault: :no_end_mark, .. }
  expect grades(One<Reached> { pace: 100_000 }) == [0]
}

data Joined {
  fives: Int where 20 <= it <= 80 and it % 5 == 0,
  even: u8 where it > 0 and it % 2 == 0 and it < 11,
  halves: Tenths where it % 0.5 == 0 and -1_000.2 <= it <= 1_000.2,
  float: F64 where 1.0 <= it <= 10.0 and it != 4.0,
  narrowed: High where it >= 3.0 and it != 4.0,
}

test "a range can be joined to another condition by `and`" {
  expect grades(Joined { fives: 20, even: 2, halves: -1000, float: 1.0, narrowed: 3.0 })
    == [0, 0, 0, 0, 0]
  expect grades(Joined { fives: 50, even: 6, halves: 0, float: 5.5, narrowed: 6.5 })
    == [0.5, 0.5, 0.5, 0.5, 0.5]
  expect grades(Joined { fives: 80, even: 10, halves: 1000, float: 10.0, narrowed: 10.0 })
    == [1, 1, 1, 1, 1]
}

data Named { pace: Int where pass_mark <= it <= 80 and it % 5 == 0 }

test "a joined range that can't be read isn't said to be missing" {
  expect fields_of<Named>() fails BadField { field: "pace", fault: :joined_range, .. }
}

data OnRecord { fives: Scouting, even: Int, halves: Tenths, float: F64, narrow: F32 }
  where fives >= 28 and fives % 5 == 0 and 1 <= even <= 11,
    even % 2 == 0,
    -1.2 <= halves <= 1.2,
    halves % 0.5 == 0,
    0.0 <= float <= 6.0 and float % 3.0 == 0.0 and 0.0 <= narrow <= 6.0 and narrow % 3.0 == 0.0

test "a record's ranges and steps count as a field's own do" {
  expect grades(OnRecord { fives: 30, even: 2, halves: -1, float: 0.0, narrow: 0.0 })
    == [0, 0, 0, 0, 0]
  expect grades(OnRecord { fives: 55, even: 6, halves: 0, float: 3.0, narrow: 3.0 })
    == [0.5, 0.5, 0.5, 0.5, 0.5]
  expect grades(OnRecord { fives: 80, even: 10, halves: 1, float: 6.0, narrow: 6.0 })
    == [1, 1, 1, 1, 1]
}

data Members { pace: Scouting } where @pace >= 30 and @pace % 5 == 0

test "a record's condition can write a field with an @" {
  expect grades(Members { pace: 30 }) == [0]
}

data OddOnRecord { pace: Scouting, vision: Scouting } where is_odd(vision)
data BlankOrHigh { pace: Scouting? } where if pace is some(mark) { mark >= 30 }

test "a field is refused if its record may rule out one of its ends" {
  expect fields_of<OddOnRecord>() fails BadField { field: "vision", fault: :record_rule, .. }
  expect fields_of<BlankOrHigh>() fails BadField { field: "pace", fault: :record_rule, .. }
}

data Related { floor: Scouting, ceiling: Scouting, age: Int }
  where floor <= ceiling, age >= 18 or floor <= 60, is_odd(age)

Related is Form { skip age }

test "a condition between fields, or on a skipped one, changes no range" {
  expect grades(Related { floor: 20, ceiling: 80, age: 19 }) == [0, 1]
  expect grades(Related { floor: 80, ceiling: 80, age: 19 }) == [1, 1]
}

test "a type that's private to the form's module is asked for its marks too" {
  expect grades(Private { pace: 21, passing: 79 }) == [0, 1]
}

// Each kind of whole number has its own lines in form.stet.
data Wholes {
  a: i8 where -128 <= it <= 127,
  b: i16 where -9 < it < 9,
  c: i32 where -9 < it < 9,
  d: i128 where -9 < it < 9,
  e: u16 where 0 < it < 18,
  f: u32 where 0 < it < 18,
  g: u64 where 0 < it < 18,
  h: Size where 0 < it < 18,
  i: SafeInt where -9 < it < 9,
  j: Ascii where 0 < it < 18,
}

test "every kind of whole number is graded" {
  expect grades(Wholes { a: -128, b: -8, c: -8, d: -8, e: 1, f: 1, g: 1, h: 1, i: -8, j: 1 })
    == [0; 10]
  expect grades(Wholes { a: 127, b: 8, c: 8, d: 8, e: 17, f: 17, g: 17, h: 17, i: 8, j: 17 })
    == [1; 10]
  expect grades(Wholes { a: -77, b: -4, c: -4, d: -4, e: 5, f: 5, g: 5, h: 5, i: -4, j: 5 })
    == [0.2, 0.25, 0.25, 0.25, 0.25, 0.25, 0.25, 0.25, 0.25, 0.25]
}

data Plain { pace: Scouting }
type Strong = Plain where it.pace >= 50

test "a type that picks out some of a form's reports is graded as that form" {
  strong: Strong = Plain { pace: 50 }
  expect grades(strong) == [0.5]
}

data Banded { pace: Percent, passing: Percent } where [pace, passing].all(mark => 20 <= mark <= 80)
type BandedPace = One<Percent> where 20 <= it.pace <= 80

test "a filter that looks like a range moves no end" {
  expect grades(Banded { pace: 20, passing: 80 }) == [0.2, 0.8]
  banded: BandedPace = One { pace: 20 }
  expect grades(banded) == [0.2]
}

data BareBanded { pace: Int, passing: Int } where [pace, passing].all(mark => 20 <= mark <= 80)
type BarePace = One<Int> where 20 <= it.pace <= 80

test "a field with only a filter has no range" {
  expect fields_of<BareBanded>() fails BadField { field: "pace", fault: :no_range, .. }
  expect fields_of<BarePace>() fails BadField { field: "pace", fault: :no_range, .. }
}
