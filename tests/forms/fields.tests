// Which of a form's fields are rated: the types that they can have, and the names that they're
// pooled by.
import calibrator { BadField, Form, fields_of }
import ../samples { Percent, Scouting }
import ./helpers { With, grades, ranges }
import ./private_types { Private, four_points, four_stars }

type OutOfFive = distinct Int where 1 <= it <= 5
type FromAHalf = Decimal(1) where 0.5 <= it <= 9.5

data Numbers { byte: u8 where 0 <= it <= 100, stars: OutOfFive, tenths: FromAHalf, float: Open }
type Open = F64 where -1_000.5 < it < 1e3

expect ranges<Numbers>() == "byte 0..100, stars 1..5, tenths 0.5..9.5, float -1000.5..1000"

// Each kind of whole number has its own lines in marks.stet.
data Wholes {
  a: i8 where -128 <= it <= 127,
  b: i16 where -9 < it < 9,
  c: i32 where -9 < it < 9,
  d: i128 where -9 < it < 9,
  e: u16 where 0 < it < 18,
  f: u32 where 0 < it < 18,
  g: u64 where 0 < it < 18,
  h: Size where 0 < it < 18,
  i: SafeInt where -9 < it < 9,
  j: Ascii where 0 < it < 18,
}

test "every kind of whole number is graded" {
  expect grades(Wholes { a: -128, b: -8, c: -8, d: -8, e: 1, f: 1, g: 1, h: 1, i: -8, j: 1 })
    == [0; 10]
  expect grades(Wholes { a: 127, b: 8, c: 8, d: 8, e: 17, f: 17, g: 17, h: 17, i: 8, j: 17 })
    == [1; 10]
  expect grades(Wholes { a: -77, b: -4, c: -4, d: -4, e: 5, f: 5, g: 5, h: 5, i: -4, j: 5 })
    == [0.2, 0.25, 0.25, 0.25, 0.25, 0.25, 0.25, 0.25, 0.25, 0.25]
}

test "a type that's private to the form's module is asked for its marks too" {
  expect grades(Private { pace: 21, passing: 79 }) == [0, 1]
}

test "a private distinct or Decimal type can be filed elsewhere, if its form's line is `pub`" {
  expect grades(four_stars()) == [0.75]
  expect grades(four_points()) == [0.75]
}

data Annotated { speed: Scouting, remarks: Text, age: Int }

Annotated is Form {
  speed as "pace"
  skip remarks, age
}

expect ranges<Annotated>() == "pace 20..80"

type Short = Text where 1 <= it.size <= 10
type Sprint = Duration where 4s <= it <= 6s

test "a field that isn't a number is refused, and not left out" {
  expect fields_of<With<Short>>() fails BadField { field: "vision", fault: :not_a_number, .. }
  expect fields_of<With<Bool>>() fails BadField { field: "vision", fault: :not_a_number, .. }
  expect fields_of<With<Sprint>>() fails BadField { field: "vision", fault: :not_a_number, .. }
  expect fields_of<With<List<Scouting>>>() fails BadField { fault: :not_a_number, .. }
  expect fields_of<With<Numbers>>() fails BadField { field: "vision", fault: :not_a_number, .. }
}

data Twice { pace: Scouting, speed: Scouting }
Twice is Form { speed as "pace" }

test "each field needs a name of its own" {
  expect fields_of<Twice>() fails BadField { field: "speed", fault: :repeated_name, .. }
  expect fields_of<(Scouting, Scouting)>() fails BadField { fault: :no_name, .. }
}

test "a refusal's message names the form and the field" {
  refusal = BadField { form: "Youth", field: "vision", fault: :no_range }
  expect "{refusal}" == "Youth.vision has no declared range"
}

// Returns what a form's refusal would say if the form were called Tryout.
fn message_for<F: Form>() -> Text {
  ranges<F>() catch refusal { "{BadField { ..refusal, form: "Tryout" }}" }
}

data OnlyLow { pace: Int where it >= 1 }
data OnlyHigh { pace: Int where it <= 10 }
data Remarked { pace: Percent, remarks: Text }

test "a refusal's message says what's wrong with the field" {
  expect message_for<OnlyLow>() == "Tryout.pace has no declared range, only a low end"
  expect message_for<OnlyHigh>() == "Tryout.pace has no declared range, only a high end"
  expect message_for<Remarked>()
    == "Tryout.remarks isn't a number, so it has no range; skip it if it isn't a rating"
  expect message_for<Twice>() == "Tryout.speed is pooled by the same name as an earlier field"
}
