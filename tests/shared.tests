// Calibrating on shared players.
import calibrator { Offset, PeerComparison, Pool, PooledGrade, ScoutEstimate, SharedCalibration }
import ./samples { Scouting, Youth, file, paces }

// Returns a scout's shared players, weight, shared gap, estimate and leniency, and whether the
// scout was held.
fn figures(found: SharedCalibration, name: Str) -> (Int, Offset, Offset?, Offset, Offset, Bool) {
  (scout, peers) = (found.scouts[name], found.comparisons[name])
  (
    peers.shared_players,
    scout.weight,
    peers.shared_gap,
    peers.estimate,
    scout.leniency,
    peers.is_held,
  )
}

test "a scout who's sent to strong players isn't taken to be lenient" {
  pool = paces([
    ("Ann", "Kai", 80),
    ("Ann", "Lou", 90),
    ("Ann", "Max", 70),
    ("Bo", "Max", 70),
    ("Bo", "Ned", 20),
    ("Bo", "Oz", 30),
  ])

  found = pool.calibrate_on_shared_players()
  expect figures(found, each("Ann", "Bo")) == (1, 0.166666666, 0, 0, 0, false)
  expect found.players["Kai"]["pace"].corrected == 0.8
  expect found.pool_mean == 0.6
  expect found.scouts["Ann"]
    == ScoutEstimate { reports: 3, raw_mean: 0.8, weight: 0.166666666, leniency: 0 }

  by_default = pool.calibrate()
  expect by_default.scouts["Ann"].leniency == 0.075
  expect by_default.players["Kai"]["pace"].corrected == 0.725
}

data Sprint { pace: Scouting }

test "a grade is shared across forms" {
  var pool = paces([("Bo", "Kai", 60), ("Cy", "Kai", 40), ("Cy", "Max", 20)])
  _ = file(edit pool, "Ann", "Kai", Sprint { pace: 68 })
  _ = file(edit pool, "Ann", "Lou", Sprint { pace: 80 })
  found = pool.calibrate_on_shared_players(prior_players: 1)
  expect figures(found, "Ann") == (1, 0.5, 0.3, 0.15, 0.15, false)
  expect figures(found, "Bo") == (1, 0.5, 0, 0, 0, false)
  expect figures(found, "Cy") == (1, 0.5, -0.3, -0.15, -0.15, false)
  expect ["Kai", "Lou", "Max"].map(name => found.players[name]["pace"].corrected)
    == [0.6, 0.85, 0.35]
}

test "a leniency is held between zero and the gap from the pool's mean" {
  var pool = paces([("Ann", "Kai", 80), ("Bo", "Kai", 60)])
  first = pool.calibrate_on_shared_players(prior_players: 0)
  expect figures(first, "Ann") == (1, 1, 0.2, 0.2, 0.1, true)
  expect figures(first, "Bo") == (1, 1, -0.2, -0.2, -0.1, true)

  _ = file(edit pool, "Ann", "Lou", Youth { pace: 20 })
  _ = file(edit pool, "Bo", "Max", Youth { pace: 80 })
  second = pool.calibrate_on_shared_players(prior_players: 0)
  expect figures(second, "Ann") == (1, 1, 0.2, 0.2, 0, true)
  expect figures(second, "Bo") == (1, 1, -0.2, -0.2, 0, true)
}

test "each repeat report counts in a mean, but the player counts once in a weight" {
  pool = paces([
    ("Ann", "Kai", 90),
    ("Ann", "Kai", 90),
    ("Ann", "Kai", 60),
    ("Bo", "Kai", 50),
    ("Cy", "Kai", 40),
  ])

  found = pool.calibrate_on_shared_players(prior_players: 3)
  expect figures(found, "Ann") == (1, 0.25, 0.35, 0.0875, 0.0875, false)
  expect figures(found, "Bo") == (1, 0.25, -0.2, -0.05, -0.05, false)
  expect figures(found, "Cy") == (1, 0.25, -0.325, -0.08125, -0.08125, false)
  expect found.players["Kai"]["pace"]
    == PooledGrade { reports: 5, raw: 0.66, correction: 0.02625, corrected: 0.63375 }
}

test "a scout's own repeats, or another scout's other fields, share nothing" {
  var pool = paces([("Ann", "Kai", 90), ("Ann", "Kai", 70)])
  _ = file(edit pool, "Bo", "Kai", Youth { passing: 20 })
  _ = pool.find_or_add_scout("Cy")
  found = pool.calibrate_on_shared_players(prior_players: 0)
  expect figures(found, each("Ann", "Bo", "Cy")) == (0, 0, none, 0, 0, false)
  expect found.circles == [["Ann"], ["Bo"]]
}

test "a shared gap is over every shared field, and corrects the other fields too" {
  var pool = Pool.new()
  _ = file(edit pool, "Ann", "Kai", Youth { pace: 90, passing: 70 })
  _ = file(edit pool, "Ann", "Lou", Youth { pace: 60, passing: 100 })
  _ = file(edit pool, "Bo", "Kai", Youth { pace: 70, passing: 60 })
  _ = file(edit pool, "Bo", "Lou", Youth { pace: 30 })
  found = pool.calibrate_on_shared_players(prior_players: 2)
  expect figures(found, "Ann") == (2, 0.5, 0.2, 0.1, 0.1, false)
  expect figures(found, "Bo") == (2, 0.5, -0.2, -0.1, -0.1, false)
  expect found.players["Lou"]["passing"].corrected == 0.9
}

type Billionths = Int where 0 <= it <= 1_000_000_000
data Fine { pace: Billionths }

test "a peer grade is rounded before it's compared, and a half goes away from zero" {
  var pool = Pool.new()
  for (scout, pace) in [("Ann", 1), ("Bo", 1), ("Cy", 0)] {
    _ = file(edit pool, scout, "Kai", Fine { pace })
  }

  // Ann's peers gave 1 and 0, which rounds to her own 1.
  expect pool.calibrate_on_shared_players().comparisons["Ann"].shared_gap == 0

  // Cy's gaps are now -1 and 0.
  for scout in ["Bo", "Cy"] { _ = file(edit pool, scout, "Lou", Fine { pace: 0 }) }
  expect pool.calibrate_on_shared_players().comparisons["Cy"].shared_gap == -0.000000001
}

test "an empty pool has no circles" {
  expect Pool.new().calibrate_on_shared_players().circles.is_empty()
}

test "a chain of scouts is one circle, until the report that links it is removed" {
  var pool = paces([("Di", "Kai", 50), ("Ed", "Kai", 50)])
  link = file(edit pool, "Ed", "Lou", Youth { pace: 50 })
  for (scout, player) in [("Cy", "Lou"), ("Bo", "Max"), ("Flo", "Max"), ("Ann", "Ned")] {
    _ = file(edit pool, scout, player, Youth { pace: 50 })
  }

  expect pool.calibrate_on_shared_players().circles == [["Cy", "Di", "Ed"], ["Bo", "Flo"], ["Ann"]]

  expect pool.remove_report(link)
  found = pool.calibrate_on_shared_players()
  expect found.circles == [["Bo", "Flo"], ["Di", "Ed"], ["Ann"], ["Cy"]]
  expect found.comparisons["Cy"].shared_gap is none
}

test "a circle's names are sorted by their bytes" {
  pool = paces(["Émile", "scout 2", "ann", "scout 10", "Zed", ""].map(name => (name, "Kai", 50)))
  expect pool.calibrate_on_shared_players().circles
    == [["", "Zed", "ann", "scout 10", "scout 2", "Émile"]]
}
