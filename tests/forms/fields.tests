// Forms are declared here, outside the package's modules, as a user's are.
import calibrator { BadField, Form, fields_of }
import ../samples { Scouting }

fn ranges<F: Form>() -> Text {
  fields_of<F>().map(field => "{field.name} {field.scale.low}..{field.scale.high}").join(", ")
}

const top_mark = 10

data Declared {
  by_type: Scouting,
  by_field: Int where 1 <= it <= top_mark,
  by_record: Int,
  optional: Scouting?,
  open: Int where 0 < it < 11,
  in_steps: Stepped,
} where -2 <= by_record <= 2

type Stepped = Int where it >= 20, it <= 80, it % 5 == 0

expect ranges<Declared>()
  == "by_type 20..80, by_field 1..10, by_record -2..2, optional 20..80, open 1..10, in_steps 20..80"

data Narrowed { by_child: Scouting where it >= 30, by_record: Scouting, looser: Scouting }
  where by_record <= 70, 0 <= looser <= 100

expect ranges<Narrowed>() == "by_child 30..80, by_record 20..70, looser 20..80"

type Stars = distinct Int where 1 <= it <= 5
type FromAHalf = Decimal(1) where 0.5 <= it <= 9.5

data Numbers { byte: u8 where 0 <= it <= 100, stars: Stars, tenths: FromAHalf, float: Open }
type Open = F64 where -1_000.5 < it < 1e3

expect ranges<Numbers>() == "byte 0..100, stars 1..5, tenths 0.5..9.5, float -1000.5..1000"

data Annotated { speed: Scouting, remarks: Text, age: Int }

Annotated is Form {
  speed as "pace"
  skip remarks, age
}

expect ranges<Annotated>() == "pace 20..80"

// Its second field is the one under test.
data With<T> { pace: Scouting, vision: T }

type AtLeast = Int where it >= 1
type AtMost = u8 where it <= 100
type Single = Int where it == 5
type Vast = F64 where -1e308 <= it <= 1e308
type Gapped = Int where 1 <= it <= 5 or it == 9
type Short = Text where 1 <= it.size <= 10
type Sprint = Duration where 4s <= it <= 6s

test "a field with no declared range is refused by name" {
  expect fields_of<With<Int>>() fails BadField { form: "With", field: "vision", fault: :no_range }
  expect fields_of<With<F64>>() fails BadField { field: "vision", fault: :no_range, .. }
  expect fields_of<With<Int?>>() fails BadField { field: "vision", fault: :no_range, .. }
  expect fields_of<With<Gapped>>() fails BadField { field: "vision", fault: :no_range, .. }
  expect fields_of<With<AtLeast>>() fails BadField { field: "vision", fault: :no_high_end, .. }
}

test "what a type can hold isn't taken for a rating scale" {
  expect fields_of<With<u8>>() fails BadField { field: "vision", fault: :no_range, .. }
  expect fields_of<With<Size>>() fails BadField { field: "vision", fault: :no_range, .. }
  expect fields_of<With<SafeInt>>() fails BadField { field: "vision", fault: :no_range, .. }
  expect fields_of<With<Ascii>>() fails BadField { field: "vision", fault: :no_range, .. }
  expect fields_of<With<AtMost>>() fails BadField { field: "vision", fault: :no_low_end, .. }
}

test "a range with no usable width is refused" {
  expect fields_of<With<Single>>() fails BadField { field: "vision", fault: :unusable_range, .. }
  expect fields_of<With<Vast>>() fails BadField { field: "vision", fault: :unusable_range, .. }
}

test "a field that isn't a number is refused, and not left out" {
  expect fields_of<With<Short>>() fails BadField { field: "vision", fault: :not_a_number, .. }
  expect fields_of<With<Bool>>() fails BadField { field: "vision", fault: :not_a_number, .. }
  expect fields_of<With<Sprint>>() fails BadField { field: "vision", fault: :not_a_number, .. }
  expect fields_of<With<List<Scouting>>>() fails BadField { fault: :not_a_number, .. }
  expect fields_of<With<Numbers>>() fails BadField { field: "vision", fault: :not_a_number, .. }
}

data Twice { pace: Scouting, speed: Scouting }
Twice is Form { speed as "pace" }

test "each field needs a name of its own" {
  expect fields_of<Twice>() fails BadField { field: "speed", fault: :repeated_name, .. }
  expect fields_of<(Scouting, Scouting)>() fails BadField { fault: :no_name, .. }
}

test "a refusal's message names the form and the field" {
  refusal = BadField { form: "Youth", field: "vision", fault: :no_range }
  expect "{refusal}" == "Youth.vision has no declared range"
}
