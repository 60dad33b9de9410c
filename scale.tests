fn grade_on(low: F64, high: F64, mark: F64) -> Grade { Scale { low, high }.grade(mark) }

test grade_on {
  20.0, 80.0, 20.0    => 0
  20.0, 80.0, 50.0    => 0.5
  20.0, 80.0, 60.0    => 0.666666667
  20.0, 80.0, 80.0    => 1
  1.0, 10.0, 2.0      => 0.111111111
  0.0, 100.0, 37.0    => 0.37
  -2.0, 2.0, -1.0     => 0.25
  0.0, 1e308, 1e308   => 1
  0.0, 5e-324, 5e-324 => 1
}

test "a whole mark's grade is within half a billionth of the exact one" (
  low: i16,
  below: u16,
  above: u16,
) {
  width = Int(below) + Int(above)
  if width == 0 { return }
  grade = grade_on(F64(low), F64(Int(low) + width), F64(Int(low) + Int(below)))
  expect 2 * (grade.units * width - Int(below) * 1_000_000_000).abs() <= width
}

test "a scale needs a width that's positive and finite" {
  expect is_scale(1.0, 10.0)
  expect not is_scale(5.0, 5.0)
  expect not is_scale(10.0, 1.0)
  expect not is_scale(-1e308, 1e308)
}
