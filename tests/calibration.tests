import calibrator { Pool, PooledGrade, ScoutEstimate }
import ./samples { College, Pro, Youth, file }

// On the common scale, Ann's grades are 1, 0.75, 0.75 and 0.5, and Bo's are 0 and 0.3.
fn lenient_and_harsh() -> Pool {
  var pool = Pool.new()
  _ = file(edit pool, "Ann", "Kai", Pro { pace: 80, passing: 65 })
  _ = file(edit pool, "Ann", "Lou", Pro { pace: 65, passing: 50 })
  _ = file(edit pool, "Bo", "Kai", Youth { pace: 0, vision: 30 })
  pool
}

test "a lenient scout's estimate is positive, and a harsh one's is negative" {
  calibration = lenient_and_harsh().calibrate(prior_reports: 3)
  expect calibration.pool_mean == 0.55
  expect calibration.scouts["Ann"]
    == ScoutEstimate { reports: 2, raw_mean: 0.75, weight: 0.4, leniency: 0.08 }
  expect calibration.scouts["Bo"]
    == ScoutEstimate { reports: 1, raw_mean: 0.15, weight: 0.25, leniency: -0.1 }
}

test "with no prior reports the whole gap is corrected" {
  calibration = lenient_and_harsh().calibrate(prior_reports: 0)
  expect calibration.scouts["Ann"].leniency == 0.2 and calibration.scouts["Bo"].leniency == -0.4
}

test "by default, five reports earn half the weight" {
  var pool = Pool.new()
  for _ in 0..5 { _ = file(edit pool, "Ann", "Kai", Youth { pace: 70 }) }
  expect pool.calibrate().scouts["Ann"].weight == 0.5
}

test "scouts who agree on different scales aren't corrected" {
  var pool = Pool.new()
  _ = file(edit pool, "Ann", "Kai", Pro { pace: 80, passing: 20 })
  _ = file(edit pool, "Bo", "Kai", College { pace: 10, vision: 1 })
  _ = file(edit pool, "Cy", "Kai", Youth { pace: 100, passing: 0 })
  expect pool.calibrate().scouts.values().map(scout => scout.leniency) == [0, 0, 0]
}

test "a scout with no reports has no mean, weight or leniency" {
  var pool = Pool.new()
  _ = pool.find_or_add_scout("Ann")
  calibration = pool.calibrate(prior_reports: 0)
  expect calibration.pool_mean is none
  expect calibration.scouts["Ann"]
    == ScoutEstimate { reports: 0, raw_mean: none, weight: 0, leniency: 0 }
}

test "a field is pooled across forms, less its scouts' leniencies" {
  players = lenient_and_harsh().calibrate(prior_reports: 3).players
  expect players["Kai"] == Map.of_pairs([
    ("pace", PooledGrade { reports: 2, raw: 0.5, correction: -0.01, corrected: 0.51 }),
    ("passing", PooledGrade { reports: 1, raw: 0.75, correction: 0.08, corrected: 0.67 }),
    ("vision", PooledGrade { reports: 1, raw: 0.3, correction: -0.1, corrected: 0.4 }),
  ])

  expect players["Lou"].keys() == ["pace", "passing"]
}

test "a corrected grade stops at the ends of the scale" {
  var pool = Pool.new()
  _ = file(edit pool, "Harsh", "Star", Youth { pace: 100, passing: 10, vision: 10 })
  _ = file(edit pool, "Kind", "Dud", Youth { pace: 0, passing: 90, vision: 90 })
  players = pool.calibrate(prior_reports: 0).players
  expect players["Star"]["pace"]
    == PooledGrade { reports: 1, raw: 1, correction: -0.1, corrected: 1 }
  expect players["Dud"]["pace"] == PooledGrade { reports: 1, raw: 0, correction: 0.1, corrected: 0 }
}

test "a player with no reports has no grades" {
  var pool = Pool.new()
  _ = pool.find_or_add_player("Kai")
  expect pool.calibrate().players["Kai"].is_empty()
}

test "a scout's steady bias is taken out of the players that only that scout saw" {
  var pool = Pool.new()
  for _ in 0..95 {
    _ = file(edit pool, "Kind", "Kai", Youth { pace: 70 })
    _ = file(edit pool, "Harsh", "Lou", Youth { pace: 30 })
  }

  players = pool.calibrate().players
  expect players["Kai"]["pace"].corrected == 0.51 and players["Lou"]["pace"].corrected == 0.49
}
