type Stars = distinct Int where 1 <= it <= 5
type Fine = Decimal(18) where 0.1 <= it <= 0.700000000000000123

// Some of these ends aren't exact as floats.
data Mixed {
  whole: Int where 20 <= it <= 80,
  huge: u64 where 0 <= it <= 0xffff_ffff_ffff_ffff,
  stars: Stars,
  fine: Fine,
  narrow: F32 where 0.1 <= it <= 0.7,
  wide: F64 where 0.1 <= it <= 0.7,
}

fn grades<F: Form>(form: F) -> List<Grade> { ratings_in(form).map(rating => rating.grade) }

test "the ends of a range map to 0 and 1, for every kind of number" {
  lowest = Mixed { whole: 20, huge: 0, stars: 1, fine: 0.1, narrow: 0.1, wide: 0.1 }
  highest = Mixed {
    whole: 80,
    huge: 0xffff_ffff_ffff_ffff,
    stars: 5,
    fine: 0.700000000000000123,
    narrow: 0.7,
    wide: 0.7,
  }

  expect grades(lowest) == [0, 0, 0, 0, 0, 0]
  expect grades(highest) == [1, 1, 1, 1, 1, 1]
}

test "no kind of number has its order reversed" (a: Mixed, b: Mixed) {
  is_at_most = [
    a.whole <= b.whole,
    a.huge <= b.huge,
    a.stars <= b.stars,
    a.fine <= b.fine,
    a.narrow <= b.narrow,
    a.wide <= b.wide,
  ]

  for at, grade in grades(a) {
    expect if is_at_most[at] { grade <= grades(b)[at] } else { grade >= grades(b)[at] }
  }
}

data Partial { remarks: Text, pace: Stars?, vision: Int where 0 <= it <= 100 }
Partial is Form { skip remarks }

test "a blank or skipped field has no rating, and doesn't shift the others" {
  vision = Rating { field: "vision", grade: 0.4 }
  expect ratings_in(Partial { remarks: "", pace: none, vision: 40 }) == [vision]
  expect ratings_in(Partial { remarks: "", pace: 2, vision: 40 })
    == [Rating { field: "pace", grade: 0.25 }, vision]
}
