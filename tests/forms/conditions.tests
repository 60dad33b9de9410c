// Each field is graded by the range that its form declares, whatever else the condition says.
import calibrator { BadField, Form, Pool, fields_of }
import ../samples { Percent, file }
import ./helpers { grades }

data AndIf { pace: Percent, potential: Percent? }
  where 20 <= pace <= 80 and if potential is some(p) { p >= pace }

data CommaIf { pace: Percent, potential: Percent? }
  where 20 <= pace <= 80, if potential is some(p) { p >= pace }

test "`and if` says the same as a comma" {
  expect grades(AndIf { pace: 35, potential: 50 }) == [0.25, 0.5]
  expect grades(CommaIf { pace: 35, potential: 50 }) == [0.25, 0.5]

  var pool = Pool.new()
  _ = file(edit pool, "Ann", "Kai", AndIf { pace: 80, potential: none })
  _ = file(edit pool, "Bo", "Kai", CommaIf { pace: 80, potential: none })
  by_default = pool.calibrate()
  expect by_default.scouts.all((_, scout) => scout.leniency == 0)
  expect by_default.players["Kai"]["pace"].corrected == 1

  on_shared = pool.calibrate_on_shared_players()
  expect on_shared.scouts.all((_, scout) => scout.leniency == 0)
  expect on_shared.players["Kai"]["pace"].corrected == 1
}

data AndMatch { pace: Percent, potential: Percent? }
  where 20 <= pace <= 80 and match potential {
    some(p) => p >= pace
    none => true
  }

data BareAndIf { pace: Int, potential: Percent? }
  where 20 <= pace <= 80 and if potential is some(p) { p >= pace }

data TwoRanges { a: Percent, b: Percent }
  where 20 <= a <= 80 and 20 <= b <= 80 and if a > 70 { b >= 30 }

data OnField { pace: Int where 20 <= it <= 80 and if it > 50 { it % 5 == 0 } }

test "a range before a branch is read" {
  expect grades(AndMatch { pace: 35, potential: 50 }) == [0.25, 0.5]
  expect grades(BareAndIf { pace: 35, potential: 50 }) == [0.25, 0.5]
  expect grades(TwoRanges { a: 20, b: 80 }) == [0, 1]
  expect grades(OnField { pace: 35 }) == [0.25]
  expect grades(OnField { pace: 80 }) == [1]
}

data AfterIf { pace: Percent, potential: Percent }
  where if potential > 50 or pace > 70 { pace < potential } and 20 <= pace <= 80

data UpToIf { pace: Percent, is_pro: Bool } where 20 <= pace <= if is_pro { 100 } else { 80 }
UpToIf is Form { skip is_pro }

test "so is a range after a branch, or in a chain that ends with one" {
  expect grades(AfterIf { pace: 35, potential: 50 }) == [0.25, 0.5]
  expect grades(UpToIf { pace: 40, is_pro: true }) == [0.25]
}

data InBlock { pace: Percent, potential: Percent }
  where if potential > 50 { 20 <= pace <= 80 and potential < 90 }

data InHead { pace: Percent, potential: Percent }
  where if potential > 50 and 20 <= pace <= 80 { potential < 90 }

data BesideOr { pace: Percent, potential: Percent }
  where 20 <= pace <= 80 and potential > 50 or potential == 0

test "a range that needn't hold gives no end" {
  expect grades(InBlock { pace: 20, potential: 60 }) == [0.2, 0.6]
  expect grades(InHead { pace: 20, potential: 60 }) == [0.2, 0.6]
  expect grades(BesideOr { pace: 20, potential: 60 }) == [0.2, 0.6]
}

data BranchOnOne { pace: Percent, potential: Percent? }
  where 20 <= pace <= 80 and if potential is some(p) { p >= 30 }

test "a branch on a single field refuses it after `and`, as it does alone" {
  expect fields_of<BranchOnOne>() fails BadField { field: "potential", fault: :record_rule, .. }
}

data Keywords { match: Percent, in: Percent, pace: Percent }
  where 20 <= @match <= 80 and @in >= 20 and 20 <= pace <= 80

test "a field that's named like a keyword starts no branch" {
  expect grades(Keywords { match: 35, in: 40, pace: 35 }) == [0.25, 0.25, 0.25]
}

data OrFloor { floor: Percent, ceiling: Percent? } where 20 <= floor <= (ceiling else floor) <= 80
data OrTop { floor: Percent, ceiling: Percent? } where 20 <= floor <= (ceiling else 80) <= 80

data OrCeiling { floor: Percent?, ceiling: Percent }
  where 20 <= (floor else ceiling) <= ceiling <= 80

test "an optional field in a chain gets the chain's range" {
  expect grades(OrFloor { floor: 80, ceiling: 80 }) == [1, 1]
  expect grades(OrFloor { floor: 35, ceiling: 65 }) == [0.25, 0.75]
  expect grades(OrFloor { floor: 50, ceiling: none }) == [0.5]
  expect grades(OrTop { floor: 35, ceiling: 65 }) == [0.25, 0.75]
  expect grades(OrTop { floor: 50, ceiling: none }) == [0.5]
  expect grades(OrCeiling { floor: 35, ceiling: 65 }) == [0.25, 0.75]
}

data OrSpeed { pace: Percent?, speed: Percent } where 20 <= (pace else speed) <= 80
data Unbounded { floor: Percent, ceiling: Percent? } where floor <= (ceiling else floor)

test "a field gets no end from being a fallback" {
  expect grades(OrSpeed { pace: 35, speed: 35 }) == [0.25, 0.35]
  expect grades(OrSpeed { pace: 80, speed: 100 }) == [1, 1]
  expect grades(Unbounded { floor: 35, ceiling: 65 }) == [0.35, 0.65]
}

data OptionalSum { floor: Percent, ceiling: Percent? }
  where 20 <= floor <= (ceiling else floor) - 10 <= 80

test "an optional field in a sum between numbers is refused, as any other is" {
  expect fields_of<OptionalSum>() fails BadField { field: "ceiling", fault: :record_rule, .. }
}

data Within { floor: Percent, ceiling: Percent } where floor <= ceiling <= floor + 30
data Near { a: Percent, b: Percent } where a - 10 <= b <= a + 10
data BareWithin { floor: Int, ceiling: Int } where floor <= ceiling <= floor + 30

data OptionalWithin { floor: Percent, ceiling: Percent? }
  where 20 <= floor <= 80 and floor <= (ceiling else floor) <= floor + 30

test "a chain with a field in every term is a filter" {
  expect grades(Within { floor: 40, ceiling: 70 }) == [0.4, 0.7]
  expect grades(Near { a: 40, b: 50 }) == [0.4, 0.5]
  expect grades(OptionalWithin { floor: 35, ceiling: 65 }) == [0.25, 0.65]
  expect fields_of<BareWithin>() fails BadField { field: "floor", fault: :no_range, .. }
}

data SumInside { floor: Percent, ceiling: Percent } where 20 <= floor <= ceiling - 10 <= 80

test "a sum between numbers is refused by name" {
  expect fields_of<SumInside>() fails BadField { field: "ceiling", fault: :record_rule, .. }
}
