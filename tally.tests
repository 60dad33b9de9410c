fn mean_of(values: [Offset]) -> Offset? {
  var tally = Tally.new()
  for value in values { tally.add(value) }
  tally.mean()
}

test mean_of {
  []            => none
  [1, 1]        => 1
  [1, 1, 0]     => 0.666666667
  [-1, -1, 0]   => -0.666666667
  [0.25, -0.75] => -0.25
}
