// Each field is graded by the range that its form declares, whatever else the condition says.
import calibrator { BadField, Pool, fields_of }
import ../samples { Percent, file }
import ./helpers { grades }

data AndIf { pace: Percent, potential: Percent? }
  where 20 <= pace <= 80 and if potential is some(p) { p >= pace }

data CommaIf { pace: Percent, potential: Percent? }
  where 20 <= pace <= 80, if potential is some(p) { p >= pace }

test "`and if` says the same as a comma" {
  expect grades(AndIf { pace: 35, potential: 50 }) == [0.25, 0.5]
  expect grades(CommaIf { pace: 35, potential: 50 }) == [0.25, 0.5]

  var pool = Pool.new()
  _ = file(edit pool, "Ann", "Kai", AndIf { pace: 80, potential: none })
  _ = file(edit pool, "Bo", "Kai", CommaIf { pace: 80, potential: none })
  by_default = pool.calibrate()
  expect by_default.scouts.all((_, scout) => scout.leniency == 0)
  expect by_default.players["Kai"]["pace"].corrected == 1

  on_shared = pool.calibrate_on_shared_players()
  expect on_shared.scouts.all((_, scout) => scout.leniency == 0)
  expect on_shared.players["Kai"]["pace"].corrected == 1
}

data AndMatch { pace: Percent, potential: Percent? }
  where 20 <= pace <= 80 and match potential {
    some(p) => p >= pace
    none => true
  }

data BareAndIf { pace: Int, potential: Percent? }
  where 20 <= pace <= 80 and if potential is some(p) { p >= pace }

data TwoRanges { a: Percent, b: Percent }
  where 20 <= a <= 80 and 20 <= b <= 80 and if a > 70 { b >= 30 }

data OnField { pace: Int where 20 <= it <= 80 and if it > 50 { it % 5 == 0 } }

test "a range before a branch is read" {
  expect grades(AndMatch { pace: 35, potential: 50 }) == [0.25, 0.5]
  expect grades(BareAndIf { pace: 35, potential: 50 }) == [0.25, 0.5]
  expect grades(TwoRanges { a: 20, b: 80 }) == [0, 1]
  expect grades(OnField { pace: 35 }) == [0.25]
  expect grades(OnField { pace: 80 }) == [1]
}

data AfterIf { pace: Percent, potential: Percent }
  where if potential > 50 or pace > 70 { pace < potential } and 20 <= pace <= 80

test "so is a range after a branch" {
  expect grades(AfterIf { pace: 35, potential: 50 }) == [0.25, 0.5]
}

data InBlock { pace: Percent, potential: Percent }
  where if potential > 50 { 20 <= pace <= 80 and potential < 90 }

data InHead { pace: Percent, potential: Percent }
  where if potential > 50 and 20 <= pace <= 80 { potential < 90 }

data BesideOr { pace: Percent, potential: Percent }
  where 20 <= pace <= 80 and potential > 50 or potential == 0

test "a range that needn't hold gives no end" {
  expect grades(InBlock { pace: 20, potential: 60 }) == [0.2, 0.6]
  expect grades(InHead { pace: 20, potential: 60 }) == [0.2, 0.6]
  expect grades(BesideOr { pace: 20, potential: 60 }) == [0.2, 0.6]
}

data BranchOnOne { pace: Percent, potential: Percent? }
  where 20 <= pace <= 80 and if potential is some(p) { p >= 30 }

test "a branch on a single field refuses it after `and`, as it does alone" {
  expect fields_of<BranchOnOne>() fails BadField { field: "potential", fault: :record_rule, .. }
}

data Keywords { match: Percent, in: Percent, pace: Percent }
  where 20 <= @match <= 80 and @in >= 20 and 20 <= pace <= 80

test "a field that's named like a keyword starts no branch" {
  expect grades(Keywords { match: 35, in: 40, pace: 35 }) == [0.25, 0.25, 0.25]
}
