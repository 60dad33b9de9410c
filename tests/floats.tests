// The compiler gives an end as it prints, which doesn't say whether a constant is an F32 or an F64.
import calibrator { BadField, Pool }

data One<T> { pace: T }

// As an F32, 1.1 is rounded up.
const narrow_up: F32 = 1.1

type Wide = F64 where 0.0 <= it <= 2.0
type WideTo = Wide where it <= narrow_up

test "an end of the other float type is refused, and doesn't panic at the top mark" {
  var pool = Pool.new()
  ann = pool.find_or_add_scout("Ann")
  kai = pool.find_or_add_player("Kai")
  expect pool.add_report(ann, kai, One<WideTo> { pace: narrow_up }) fails BadField {
    field: "pace",
    ..,
  }
}
