// Correcting a misspelt name.
import calibrator { BadRename, PlayerId, Pool, ScoutId }
import ./samples { Scouting, Youth, file, paces }

fn scout(pool: Pool, name: Str) -> ScoutId {
  pool.find_scout(name) else panic("{name} is in the pool")
}

fn player(pool: Pool, name: Str) -> PlayerId {
  pool.find_player(name) else panic("{name} is in the pool")
}

// Returns how many reports rate a player's pace, and their raw mean.
fn pace_of(pool: Pool, name: Str) -> (Int, calibrator.Grade) {
  grade = pool.calibrate().players[name]["pace"]
  (grade.reports, grade.raw)
}

fn reports_filed(pool: Pool) -> Map<Text, Size> {
  Map.of_pairs(pool.calibrate().scouts.map((name, estimate) => (name, estimate.reports)))
}

test "a player takes a new spelling, with the reports" {
  var pool = paces([("Ann", "Kia", 80), ("Bo", "Lou", 40)])
  kai = pool.rename_player(player(pool, "Kia"), "Kai")
  expect pool.find_player("Kia") is none and pool.find_player("Kai") == kai

  found = pool.calibrate(prior_reports: 1)
  expect found.players.keys() == ["Kai", "Lou"]
  expect found.scouts["Ann"].leniency == 0.1
  expect found.players["Kai"]["pace"].raw == 0.8 and found.players["Kai"]["pace"].corrected == 0.7
}

data Sprint { pace: Scouting }

test "two players become one, and their scouts become peers" {
  var pool = Pool.new()
  _ = file(edit pool, "Ann", "K. Mensah", Sprint { pace: 68 })
  _ = file(edit pool, "Bo", "Kai", Youth { pace: 60 })
  expect pool.calibrate_on_shared_players().circles == [["Ann"], ["Bo"]]

  _ = pool.rename_player(player(pool, "K. Mensah"), "Kai")
  found = pool.calibrate_on_shared_players(prior_players: 1)
  expect found.players.keys() == ["Kai"] and pace_of(pool, "Kai") == (2, 0.7)
  expect found.circles == [["Ann", "Bo"]]
  expect found.comparisons["Ann"].shared_gap == 0.2 and found.comparisons["Bo"].shared_gap == -0.2
  expect found.scouts["Ann"].leniency == 0.1 and found.scouts["Bo"].leniency == -0.1
  expect found.comparisons.all((_, comparison) => not comparison.is_held)
}

test "reports that now say the same both count, and go with their player" {
  var pool = paces([("Ann", "Kai", 80), ("Ann", "Kia", 80), ("Bo", "Kai", 20)])
  _ = pool.rename_player(player(pool, "Kia"), "Kai")
  expect pace_of(pool, "Kai") == (3, 0.6)

  expect pool.remove_player(player(pool, "Kai"))
  found = pool.calibrate()
  expect found.players.is_empty() and found.pool_mean is none
  expect reports_filed(pool) == Map.of_pairs([("Ann", 0), ("Bo", 0)])
}

test "a player's old name is free for someone new" {
  var pool = paces([("Ann", "Kia", 80)])
  _ = pool.rename_player(player(pool, "Kia"), "Kai")
  _ = file(edit pool, "Bo", "Kia", Youth { pace: 30 })
  expect pace_of(pool, "Kai") == (1, 0.8) and pace_of(pool, "Kia") == (1, 0.3)
}

test "a renamed player is ready for more reports, but not by the old id" {
  var pool = paces([("Ann", "Kia", 80), ("Ann", "Kai", 60)])
  (ann, kia) = (scout(pool, "Ann"), player(pool, "Kia"))
  renamed = pool.rename_player(kia, each("Kai", "kai"))
  _ = pool.find_or_add_player("Kia")

  expect pool.add_report(ann, renamed, Youth { pace: 10 }) succeeds
  expect pool.add_report(ann, kia, Youth { pace: 10 }) fails :unknown_player
  expect pool.player_name(kia) is none and pool.reports_on(kia).is_empty()
  expect pace_of(pool, renamed.name) == if renamed.name == "Kai" { (3, 0.5) } else { (2, 0.45) }
}

test "a player who's joined keeps the same id, and only the reports that moved get new ones" {
  var pool = Pool.new()
  first = file(edit pool, "Ann", "Kia", Youth { pace: 10 })
  kept = file(edit pool, "Ann", "Kai", Youth { pace: 20 })
  _ = file(edit pool, "Bo", "Kia", Youth { pace: 30 })
  kai = player(pool, "Kai")

  expect pool.rename_player(player(pool, "Kia"), "Kai") == kai
  expect not pool.has_report(first)
  reports = pool.reports_on(kai)
  expect reports[0] == kept
  expect reports.filter_map(report => pool.ratings_of(report)).map(ratings => ratings[0].grade)
    == [0.2, 0.1, 0.3]
  expect pool.remove_report(reports[1])
  expect pace_of(pool, "Kai") == (2, 0.25)
}

test "a report's id isn't taken for one on the old name in another pool" {
  var ours = paces([("Ann", "Kia", 80)]), theirs = Pool.new()
  on_kia = file(edit theirs, "Ann", "Kia", Youth { pace: 80 })
  on_kai = ours.reports_on(ours.rename_player(player(ours, "Kia"), "Kai"))[0]
  expect not ours.remove_report(on_kia)
  expect not theirs.remove_report(on_kai)
}

test "renaming a player who was removed, renamed or in another pool is refused" {
  var pool = paces([("Ann", "Kai", 80), ("Ann", "Lou", 60), ("Ann", "Mxa", 40)])
  (removed, renamed) = (player(pool, "Lou"), player(pool, "Mxa"))
  foreign = player(paces([("Ann", "Ned", 80)]), "Ned")
  _ = pool.remove_player(removed)
  _ = pool.rename_player(renamed, "Max")
  before = pool.calibrate()

  stranger = each(removed, renamed, foreign)
  expect pool.rename_player(stranger, each("Kai", "Oz", stranger.name)) fails :unknown_player
  expect pool.calibrate() == before
  expect "{BadRename.unknown_player}" == "the player to rename isn't in the pool"
}

test "two scouts become one, who isn't her own peer" {
  var pool = paces([("Ann", "Kai", 90), ("Anne", "Kai", 70), ("Bo", "Lou", 20)])
  expect pool.calibrate_on_shared_players().comparisons[each("Ann", "Anne")].shared_players == 1

  ann = scout(pool, "Ann")
  expect pool.rename_scout(scout(pool, "Anne"), "Ann") == ann
  on_shared = pool.calibrate_on_shared_players()
  expect on_shared.scouts["Ann"].reports == 2 and on_shared.scouts["Ann"].raw_mean == 0.8
  expect on_shared.comparisons["Ann"].shared_players == 0
  expect on_shared.circles == [["Ann"], ["Bo"]]

  found = pool.calibrate(prior_reports: 2)
  expect found.scouts["Ann"].weight == 0.5 and found.scouts["Ann"].leniency == 0.1
  expect found.players["Kai"]["pace"].corrected == 0.7
}

test "a scout may take a player's name, and taking one's own changes nothing" {
  var pool = paces([("Joe", "Jo", 50)])
  jo = pool.rename_scout(scout(pool, "Joe"), "Jo")
  reports = pool.reports_by(jo)
  namesake = player(pool, "Jo")
  expect pool.rename_scout(jo, "Jo") == jo
  expect pool.rename_player(namesake, "Jo") == namesake

  expect pool.reports_by(jo) == reports
  expect reports_filed(pool) == Map.of_pairs([("Jo", 1)])
  expect pool.calibrate().players.keys() == ["Jo"] and pace_of(pool, "Jo") == (1, 0.5)
}

test "a scout with no reports can be renamed, and one who was removed can't" {
  var pool = paces([("Ann", "Kai", 80)])
  cy = pool.find_or_add_scout("Cy")
  di = pool.find_or_add_scout("Di")
  _ = pool.remove_scout(cy)
  expect pool.rename_scout(cy, "Ann") fails :unknown_scout
  expect pool.rename_scout(cy, "Ed") fails :unknown_scout
  expect pool.rename_scout(cy, "Cy") fails :unknown_scout
  expect pool.rename_scout(di, "Dee") succeeds
  expect reports_filed(pool) == Map.of_pairs([("Ann", 1), ("Dee", 0)])
  expect "{BadRename.unknown_scout}" == "the scout to rename isn't in the pool"
}

test "a renamed scout is ready for more reports, and the old name's ids find nothing" {
  var pool = Pool.new()
  report = file(edit pool, "Anne", "Kai", Youth { pace: 80 })
  (anne, kai) = (scout(pool, "Anne"), player(pool, "Kai"))
  ann = pool.rename_scout(anne, "Ann")
  _ = pool.find_or_add_scout("Anne")

  expect not pool.has_report(report)
  expect pool.add_report(ann, kai, Youth { pace: 10 }) succeeds
  expect pool.add_report(anne, kai, Youth { pace: 10 }) fails :unknown_scout
  expect pool.rename_scout(anne, "Bo") fails :unknown_scout
  expect reports_filed(pool) == Map.of_pairs([("Ann", 2), ("Anne", 0)])
}

test "a rename there and back revives a report's first id, but neither of the player's" {
  var pool = Pool.new()
  report = file(edit pool, "Ann", "Kia", Youth { pace: 80 })
  first = player(pool, "Kia")
  second = pool.rename_player(first, "Kai")
  expect not pool.has_report(report)

  third = pool.rename_player(second, "Kia")
  expect pool.player_of(report) == third
  expect pool.player_name(first) is none and pool.player_name(second) is none
}

test "a join that's tried on a copy leaves the original as it was" {
  var pool = paces([("Ann", "Kai", 80)])
  report = file(edit pool, "ann", "Kai", Youth { pace: 60 })
  var trial = copy pool
  _ = trial.rename_scout(scout(trial, "ann"), "Ann")

  joined = trial.calibrate_on_shared_players(prior_players: 1)
  expect joined.scouts["Ann"].reports == 2 and joined.scouts["Ann"].leniency == 0
  expect joined.circles == [["Ann"]]
  expect not trial.has_report(report)

  apart = pool.calibrate_on_shared_players(prior_players: 1)
  expect apart.scouts["Ann"].leniency == 0.1 and apart.scouts["ann"].leniency == -0.1
  expect apart.circles == [["Ann", "ann"]]
  expect pool.has_report(report)
}
