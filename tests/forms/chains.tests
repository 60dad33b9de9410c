// Comparisons that run through several fields, or through an optional field with a fallback,
// whatever kind of number the fields are.
import calibrator { BadField, Form, fields_of }
import ../samples { Percent }
import ./helpers { Narrow, Wide, expect_floats_spread, grades, pass_mark }

data Projection { floor: Percent, ceiling: Percent } where 20 <= floor <= ceiling <= 80
data BareProjection { floor: Int, ceiling: Int } where 11 > ceiling > floor > 0

test "a range that's written around several fields is the range of each" {
  expect grades(Projection { floor: 20, ceiling: 20 }) == [0, 0]
  expect grades(Projection { floor: 35, ceiling: 50 }) == [0.25, 0.5]
  expect grades(Projection { floor: 80, ceiling: 80 }) == [1, 1]
  expect grades(BareProjection { floor: 1, ceiling: 10 }) == [0, 1]
}

data NamedProjection { floor: Percent, ceiling: Percent } where pass_mark <= floor <= ceiling

test "an end that can't be read isn't passed over for being in a chain" {
  expect fields_of<NamedProjection>() fails BadField { field: "floor", fault: :record_rule, .. }
}

data UpToIf { pace: Percent, is_pro: Bool } where 20 <= pace <= if is_pro { 100 } else { 80 }
UpToIf is Form { skip is_pro }

test "a chain can end with a branch" { expect grades(UpToIf { pace: 40, is_pro: true }) == [0.25] }

data OrFloor { floor: Percent, ceiling: Percent? } where 20 <= floor <= (ceiling else floor) <= 80
data OrTop { floor: Percent, ceiling: Percent? } where 20 <= floor <= (ceiling else 80) <= 80

data OrCeiling { floor: Percent?, ceiling: Percent }
  where 20 <= (floor else ceiling) <= ceiling <= 80

test "an optional field in a chain gets the chain's range" {
  expect grades(OrFloor { floor: 80, ceiling: 80 }) == [1, 1]
  expect grades(OrFloor { floor: 35, ceiling: 65 }) == [0.25, 0.75]
  expect grades(OrFloor { floor: 50, ceiling: none }) == [0.5]
  expect grades(OrTop { floor: 35, ceiling: 65 }) == [0.25, 0.75]
  expect grades(OrTop { floor: 50, ceiling: none }) == [0.5]
  expect grades(OrCeiling { floor: 35, ceiling: 65 }) == [0.25, 0.75]
}

data OrSpeed { pace: Percent?, speed: Percent } where 20 <= (pace else speed) <= 80
data Unbounded { floor: Percent, ceiling: Percent? } where floor <= (ceiling else floor)

test "a field gets no end from being a fallback" {
  expect grades(OrSpeed { pace: 35, speed: 35 }) == [0.25, 0.35]
  expect grades(OrSpeed { pace: 80, speed: 100 }) == [1, 1]
  expect grades(Unbounded { floor: 35, ceiling: 65 }) == [0.35, 0.65]
}

data Within { floor: Percent, ceiling: Percent } where floor <= ceiling <= floor + 30
data Near { a: Percent, b: Percent } where a - 10 <= b <= a + 10
data BareWithin { floor: Int, ceiling: Int } where floor <= ceiling <= floor + 30

data OptionalWithin { floor: Percent, ceiling: Percent? }
  where 20 <= floor <= 80 and floor <= (ceiling else floor) <= floor + 30

test "a chain with a field in every term is a filter" {
  expect grades(Within { floor: 40, ceiling: 70 }) == [0.4, 0.7]
  expect grades(Near { a: 40, b: 50 }) == [0.4, 0.5]
  expect grades(OptionalWithin { floor: 35, ceiling: 65 }) == [0.25, 0.65]
  expect fields_of<BareWithin>() fails BadField { field: "floor", fault: :no_range, .. }
}

data SumInside { floor: Percent, ceiling: Percent } where 20 <= floor <= ceiling - 10 <= 80

test "a sum between numbers is refused by name" {
  expect fields_of<SumInside>() fails BadField { field: "ceiling", fault: :record_rule, .. }
}

data SumAtFarEnd { floor: Percent, ceiling: Percent } where 20 <= floor <= ceiling <= floor + 30

data NumberApart { floor: Percent, ceiling: Percent }
  where 20 <= floor and floor <= ceiling <= floor + 30

test "so is a sum at the far end from a number, unless the number is compared on its own" {
  expect fields_of<SumAtFarEnd>() fails BadField { field: "floor", fault: :record_rule, .. }
  expect grades(NumberApart { floor: 40, ceiling: 70 }) == [0.25, 0.7]
}

data OptionalSum { floor: Percent, ceiling: Percent? }
  where 20 <= floor <= (ceiling else floor) - 10 <= 80

test "an optional field in a sum between numbers is refused, as any other is" {
  expect fields_of<OptionalSum>() fails BadField { field: "ceiling", fault: :record_rule, .. }
}

// Its 0.7 is an F32, so a ceiling can be just under the F64 0.7.
data Chained { floor: Narrow, ceiling: Wide } where 0.7 <= floor <= ceiling

data ExactChain { floor: F32, ceiling: F64 } where 0.5 <= floor <= ceiling <= 10.0

test "a float is refused if the far end of its chain is a different number as an F32" {
  expect fields_of<Chained>() fails BadField { field: "ceiling", fault: :record_rule, .. }
  expect fields_of<ExactChain>() succeeds
}

data WideOrNarrow { pace: F64?, speed: Narrow } where 0.7 < (pace else speed) < 1.1
data NarrowOrNarrow { pace: F32?, speed: Narrow } where 0.7 <= (pace else speed) <= 1.1
data NarrowOrNumber { pace: F32? } where 0.7 <= (pace else 1.0) <= 1.1

// Its ends are F64s, so a pace can be the F32 1.1 though that's read as an open end.
data NarrowOrWide { pace: Narrow?, speed: Wide } where 1.1 < (pace else speed) <= 2.0

test "an optional float gets a chain's range, unless its fallback may widen an end" {
  expect_floats_spread(mark => {
    if 0.7 < mark < 1.1 { some(WideOrNarrow { pace: mark, speed: 1.0 }) } else { none }
  })

  expect grades(NarrowOrNarrow { pace: 0.7, speed: 2.0 }) == [0, 1]
  expect grades(NarrowOrNumber { pace: 1.1 }) == [1]
  expect grades(NarrowOrWide { pace: 1.1, speed: 2.0 }) fails BadField { field: "pace", .. }
}
