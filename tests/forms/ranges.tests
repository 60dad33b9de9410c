// Where one field's range comes from, which marks are its 0 and its 1, and when it has no range.
import calibrator { BadField, Form, fields_of }
import ../samples { Percent, Scouting }
import ./helpers {
  High, One, Tenths, With, expect_wholes_spread, grades, is_odd, pass_mark, ranges,
}

const top_mark = 10

data Declared {
  by_type: Scouting,
  by_field: Int where 1 <= it <= top_mark,
  by_record: Int,
  optional: Scouting?,
  open: Int where 0 < it < 11,
  in_steps: Stepped,
} where -2 <= by_record <= 2

type Stepped = Int where it >= 20, it <= 80, it % 5 == 0

expect ranges<Declared>()
  == "by_type 20..80, by_field 1..10, by_record -2..2, optional 20..80, open 1..10, in_steps 20..80"

data Narrowed { by_child: Scouting where it >= 30, by_record: Scouting, looser: Scouting }
  where by_record <= 70, 0 <= looser <= 100

expect ranges<Narrowed>() == "by_child 30..80, by_record 20..70, looser 20..80"

data League { low: Int, high: Int }

const low = 20
const high = 80
const pro = League { low: 20, high: 80 }
const top: F64 = 5.0
const bottom = -top

data ByConstants { pace: Int where low <= it <= high }
data ByNegated { pace: F64 where -top <= it <= top }

test "an end can be a constant" {
  expect grades(ByConstants { pace: 35 }) == [0.25]
  expect grades(ByNegated { pace: 2.5 }) == [0.75]
}

data ByLeague { pace: Int where pro.low <= it <= pro.high }
data PercentByLeague { pace: Percent where pro.low <= it <= pro.high }
data ByWorkedOut { pace: F64 where bottom <= it <= top }

test "a constant that can't be read declares no range, but narrows one that's declared" {
  expect fields_of<ByLeague>() fails BadField { field: "pace", fault: :no_range, .. }
  expect fields_of<ByWorkedOut>() fails BadField { field: "pace", fault: :no_range, .. }
  expect grades(PercentByLeague { pace: 35 }) == [0.25]
}

type Claimed { pace: Percent }
  claim 20 <= @pace <= 80

Claimed is Form { may read }

test "a record's claim isn't a range" { expect grades(Claimed { pace: 20 }) == [0.2] }

type Fives = Scouting where it >= 30 and it % 5 == 0
type Even = Int where 1 <= it <= 10, it % 2 == 0
type Odd = Scouting where is_odd(it)
type Passing = Scouting where it >= pass_mark and it % 5 == 0
type Inner = Scouting where it != 20, it != 80
type Split = Scouting where 25 <= it <= 30 or it == 70
type Counted = Size where -5 <= it <= 5
type Threes = distinct Int where -10 <= it <= 10, it % 3 == 0

test "every whole mark that a type allows is graded, from 0 up to 1" {
  expect_wholes_spread(mark => One<Fives> { pace: try Fives.of(mark) })
  expect_wholes_spread(mark => One<Even> { pace: try Even.of(mark) })
  expect_wholes_spread(mark => One<Even?> { pace: try Even.of(mark) })
  expect_wholes_spread(mark => One<Odd> { pace: try Odd.of(mark) })
  expect_wholes_spread(mark => One<Passing> { pace: try Passing.of(mark) })
  expect_wholes_spread(mark => One<Inner> { pace: try Inner.of(mark) })
  expect_wholes_spread(mark => One<Split> { pace: try Split.of(mark) })
  expect_wholes_spread(mark => One<Counted> { pace: try Counted.of(mark) })
  expect_wholes_spread(mark => One<Threes> { pace: try Threes.of(mark) })
}

data OnFields {
  plain: Scouting where it >= 30,
  stepped: Scouting where it >= 30 and it % 5 == 0,
  even: Even,
}

test "a second condition on a field doesn't change how its marks are graded" {
  expect grades(OnFields { plain: 30, stepped: 30, even: 2 }) == [0, 0, 0]
  expect grades(OnFields { plain: 55, stepped: 55, even: 6 }) == [0.5, 0.5, 0.5]
  expect grades(OnFields { plain: 80, stepped: 80, even: 10 }) == [1, 1, 1]
}

type Halves = Tenths where 0 < it <= 1_000.2, it % 0.5 == 0

data Open {
  tenths: Tenths where 0 < it < 10,
  halves: Halves,
  narrow: F32 where 0.0 < it < 10.0,
  wide: F64 where 0.0 < it < 1.0,
  on_record: Tenths,
} where 0 < on_record < 10

test "the marks just inside an open range are a 0 and a 1" {
  expect grades(Open { tenths: 0.1, halves: 0.5, narrow: 1e-45, wide: 5e-324, on_record: 0.1 })
    == [0, 0, 0, 0, 0]
  expect grades(Open {
    tenths: 9.9,
    halves: 1000,
    narrow: 9.999999,
    wide: 0.9999999999999999,
    on_record: 9.9,
  }) == [1, 1, 1, 1, 1]
}

type Lone = Int where 1 <= it <= 3, it % 2 == 0
type Impossible = Int where 1 <= it <= 3, it % 5 == 0
type Reached = Int where 1 <= it <= 200_000, it % 100_000 == 0
type Unreached = Int where 1 <= it <= 200_002, it % 100_001 == 0

test "a field is refused if its lowest and highest marks can't be found" {
  expect fields_of<One<High>>() fails BadField { field: "pace", fault: :no_end_mark, .. }
  expect fields_of<One<Impossible>>() fails BadField { fault: :no_end_mark, .. }
  expect fields_of<One<Lone>>() fails BadField { fault: :unusable_range, .. }
  expect fields_of<One<Unreached>>() fails BadField { fault: :no_end_mark, .. }
  expect grades(One<Reached> { pace: 100_000 }) == [0]
}

type AtLeast = Int where it >= 1
type AtMost = u8 where it <= 100
type Single = Int where it == 5
type Vast = F64 where -1e308 <= it <= 1e308
type Gapped = Int where 1 <= it <= 5 or it == 9

test "a field with no declared range is refused by name" {
  expect fields_of<With<Int>>() fails BadField { form: "With", field: "vision", fault: :no_range }
  expect fields_of<With<F64>>() fails BadField { field: "vision", fault: :no_range, .. }
  expect fields_of<With<Int?>>() fails BadField { field: "vision", fault: :no_range, .. }
  expect fields_of<With<Gapped>>() fails BadField { field: "vision", fault: :no_range, .. }
  expect fields_of<With<AtLeast>>() fails BadField { field: "vision", fault: :no_high_end, .. }
}

test "what a type can hold isn't taken for a rating scale" {
  expect fields_of<With<u8>>() fails BadField { field: "vision", fault: :no_range, .. }
  expect fields_of<With<Size>>() fails BadField { field: "vision", fault: :no_range, .. }
  expect fields_of<With<SafeInt>>() fails BadField { field: "vision", fault: :no_range, .. }
  expect fields_of<With<Ascii>>() fails BadField { field: "vision", fault: :no_range, .. }
  expect fields_of<With<AtMost>>() fails BadField { field: "vision", fault: :no_low_end, .. }
}

test "a range with no usable width is refused" {
  expect fields_of<With<Single>>() fails BadField { field: "vision", fault: :unusable_range, .. }
  expect fields_of<With<Vast>>() fails BadField { field: "vision", fault: :unusable_range, .. }
}
