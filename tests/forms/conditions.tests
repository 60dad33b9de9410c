// A range that's read from among other conditions: beside an `and`, an `or` or a branch, or with
// the other rules on its record.
import calibrator { BadField, Pool, fields_of }
import ../samples { Percent, Scouting, file }
import ./helpers { High, Tenths, grades, is_odd, pass_mark }

data Joined {
  fives: Int where 20 <= it <= 80 and it % 5 == 0,
  even: u8 where it > 0 and it % 2 == 0 and it < 11,
  halves: Tenths where it % 0.5 == 0 and -1_000.2 <= it <= 1_000.2,
  float: F64 where 1.0 <= it <= 10.0 and it != 4.0,
  narrowed: High where it >= 3.0 and it != 4.0,
}

test "a range can be joined to another condition by `and`" {
  expect grades(Joined { fives: 20, even: 2, halves: -1000, float: 1.0, narrowed: 3.0 })
    == [0, 0, 0, 0, 0]
  expect grades(Joined { fives: 50, even: 6, halves: 0, float: 5.5, narrowed: 6.5 })
    == [0.5, 0.5, 0.5, 0.5, 0.5]
  expect grades(Joined { fives: 80, even: 10, halves: 1000, float: 10.0, narrowed: 10.0 })
    == [1, 1, 1, 1, 1]
}

data Named { pace: Int where pass_mark <= it <= 80 and it % 5 == 0 }

test "a joined range that can't be read isn't said to be missing" {
  expect fields_of<Named>() fails BadField { field: "pace", fault: :joined_range, .. }
}

data OnRecord { fives: Scouting, even: Int, halves: Tenths, float: F64, narrow: F32 }
  where fives >= 28 and fives % 5 == 0 and 1 <= even <= 11,
    even % 2 == 0,
    -1.2 <= halves <= 1.2,
    halves % 0.5 == 0,
    0.0 <= float <= 6.0 and float % 3.0 == 0.0 and 0.0 <= narrow <= 6.0 and narrow % 3.0 == 0.0

test "a record's ranges and steps count as a field's own do" {
  expect grades(OnRecord { fives: 30, even: 2, halves: -1, float: 0.0, narrow: 0.0 })
    == [0, 0, 0, 0, 0]
  expect grades(OnRecord { fives: 55, even: 6, halves: 0, float: 3.0, narrow: 3.0 })
    == [0.5, 0.5, 0.5, 0.5, 0.5]
  expect grades(OnRecord { fives: 80, even: 10, halves: 1, float: 6.0, narrow: 6.0 })
    == [1, 1, 1, 1, 1]
}

data Members { pace: Scouting } where @pace >= 30 and @pace % 5 == 0

test "a record's condition can write a field with an @" {
  expect grades(Members { pace: 30 }) == [0]
}

data OddOnRecord { pace: Scouting, vision: Scouting } where is_odd(vision)
data BlankOrHigh { pace: Scouting? } where if pace is some(mark) { mark >= 30 }

test "a field is refused if its record may rule out one of its ends" {
  expect fields_of<OddOnRecord>() fails BadField { field: "vision", fault: :record_rule, .. }
  expect fields_of<BlankOrHigh>() fails BadField { field: "pace", fault: :record_rule, .. }
}

data AndIf { pace: Percent, potential: Percent? }
  where 20 <= pace <= 80 and if potential is some(p) { p >= pace }

data CommaIf { pace: Percent, potential: Percent? }
  where 20 <= pace <= 80, if potential is some(p) { p >= pace }

test "`and if` says the same as a comma" {
  expect grades(AndIf { pace: 35, potential: 50 }) == [0.25, 0.5]
  expect grades(CommaIf { pace: 35, potential: 50 }) == [0.25, 0.5]

  var pool = Pool.new()
  _ = file(edit pool, "Ann", "Kai", AndIf { pace: 80, potential: none })
  _ = file(edit pool, "Bo", "Kai", CommaIf { pace: 80, potential: none })
  by_default = pool.calibrate()
  expect by_default.scouts.all((_, scout) => scout.leniency == 0)
  expect by_default.players["Kai"]["pace"].corrected == 1

  on_shared = pool.calibrate_on_shared_players()
  expect on_shared.scouts.all((_, scout) => scout.leniency == 0)
  expect on_shared.players["Kai"]["pace"].corrected == 1
}

data AndMatch { pace: Percent, potential: Percent? }
  where 20 <= pace <= 80 and match potential {
    some(p) => p >= pace
    none => true
  }

data BareAndIf { pace: Int, potential: Percent? }
  where 20 <= pace <= 80 and if potential is some(p) { p >= pace }

data TwoRanges { a: Percent, b: Percent }
  where 20 <= a <= 80 and 20 <= b <= 80 and if a > 70 { b >= 30 }

data OnField { pace: Int where 20 <= it <= 80 and if it > 50 { it % 5 == 0 } }

test "a range before a branch is read" {
  expect grades(AndMatch { pace: 35, potential: 50 }) == [0.25, 0.5]
  expect grades(BareAndIf { pace: 35, potential: 50 }) == [0.25, 0.5]
  expect grades(TwoRanges { a: 20, b: 80 }) == [0, 1]
  expect grades(OnField { pace: 35 }) == [0.25]
  expect grades(OnField { pace: 80 }) == [1]
}

data AfterIf { pace: Percent, potential: Percent }
  where if potential > 50 or pace > 70 { pace < potential } and 20 <= pace <= 80

test "so is a range after a branch" {
  expect grades(AfterIf { pace: 35, potential: 50 }) == [0.25, 0.5]
}

data InBlock { pace: Percent, potential: Percent }
  where if potential > 50 { 20 <= pace <= 80 and potential < 90 }

data InHead { pace: Percent, potential: Percent }
  where if potential > 50 and 20 <= pace <= 80 { potential < 90 }

data BesideOr { pace: Percent, potential: Percent }
  where 20 <= pace <= 80 and potential > 50 or potential == 0

test "a range that needn't hold gives no end" {
  expect grades(InBlock { pace: 20, potential: 60 }) == [0.2, 0.6]
  expect grades(InHead { pace: 20, potential: 60 }) == [0.2, 0.6]
  expect grades(BesideOr { pace: 20, potential: 60 }) == [0.2, 0.6]
}

data BranchOnOne { pace: Percent, potential: Percent? }
  where 20 <= pace <= 80 and if potential is some(p) { p >= 30 }

test "a branch on a single field refuses it after `and`, as it does alone" {
  expect fields_of<BranchOnOne>() fails BadField { field: "potential", fault: :record_rule, .. }
}

data AndBranch { floor: Percent, ceiling: Percent }
  where floor <= ceiling and if ceiling > 50 { ceiling % 5 == 0 }

data CommaBranch { floor: Percent, ceiling: Percent }
  where floor <= ceiling, if ceiling > 50 { ceiling % 5 == 0 }

data FieldBranch { floor: Percent, ceiling: Percent where if it > 50 { it % 5 == 0 } }
  where floor <= ceiling

test "a branch on a single field refuses it beside a filter, unless it's put on the field" {
  expect fields_of<AndBranch>() fails BadField { field: "ceiling", fault: :record_rule, .. }
  expect fields_of<CommaBranch>() fails BadField { field: "ceiling", fault: :record_rule, .. }
  expect grades(FieldBranch { floor: 40, ceiling: 70 }) == [0.4, 0.7]
}

data Keywords { match: Percent, in: Percent, pace: Percent }
  where 20 <= @match <= 80 and @in >= 20 and 20 <= pace <= 80

test "a field that's named like a keyword starts no branch" {
  expect grades(Keywords { match: 35, in: 40, pace: 35 }) == [0.25, 0.25, 0.25]
}
