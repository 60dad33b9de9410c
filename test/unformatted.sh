#!/bin/sh
# The formatter rewrites `self.pace` as `@pace`, so these forms can't be kept in a .tests file.
set -e
mkdir -p tmp
cat > tmp/unformatted.stet <<'END'
import calibrator { BadField, Form, Grade, Pool, fields_of }

type Percent = Int where 0 <= it <= 100

fn grades(form: any Form) -> List<Grade> {
  var pool = Pool.new()
  scout = pool.find_or_add_scout("Ann")
  player = pool.find_or_add_player("Kai")
  report = pool.add_report(scout, player, form)
  (pool.ratings_of(report) else panic("it was filed")).map(rating => rating.grade)
}

data Stepped { pace: Percent } where 20 <= self.pace <= 80 and self.pace % 5 == 0
data Chained { floor: Percent, ceiling: Percent } where 20 <= self.floor <= self.ceiling <= 80
data Even { pace: Int } where 1 <= self.pace <= 10, self.pace % 2 == 0
data OrSpeed { pace: Percent?, speed: Percent } where 20 <= (self.pace else self.speed) <= 80
data Unread { pace: Percent } where self.pace != 0

test "a condition can write a field with `self`" {
  expect grades(Stepped { pace: 20 }) == [0]
  expect grades(Stepped { pace: 80 }) == [1]
  expect grades(Chained { floor: 35, ceiling: 65 }) == [0.25, 0.75]
  expect grades(Even { pace: 2 }) == [0]
  expect grades(Even { pace: 4 }) == [0.25]
  expect grades(OrSpeed { pace: 35, speed: 35 }) == [0.25, 0.35]
  expect fields_of<Unread>() fails BadField { field: "pace", fault: :record_rule, .. }
}
END
stet test tmp/unformatted.stet
