import calibrator { BadField, BadReport, Pool, Rating }
import ./samples { College, Pro, Youth, file }

test "a report is linked to its scout and its player" {
  var pool = Pool.new()
  first = file(edit pool, "Ann", "Kai", Pro { pace: 80, passing: 35 })
  second = file(edit pool, "Ann", "Lou", College { pace: 1, vision: 10 })
  third = file(edit pool, "Bo", "Kai", Youth { vision: 40 })
  ann = pool.find_or_add_scout("Ann")
  kai = pool.find_or_add_player("Kai")

  expect pool.scout_of(first) == ann and pool.player_of(first) == kai
  expect pool.reports_by(ann) == [first, second]
  expect pool.reports_on(kai) == [first, third]
  expect pool.scout_name(ann) == "Ann" and pool.player_name(kai) == "Kai"
  expect pool.find_scout("Ann") == ann and pool.find_player("Kai") == kai
  expect pool.find_scout("Kai") is none and pool.find_player("Ann") is none
}

test "a report keeps its ratings on the common scale" {
  var pool = Pool.new()
  report = file(edit pool, "Ann", "Kai", Pro { pace: 80, passing: 35 })
  expect pool.ratings_of(report) is some(ratings)
    and ratings == [Rating { field: "pace", grade: 1 }, Rating { field: "passing", grade: 0.25 }]
}

data Unranged { pace: Int where 1 <= it <= 10, grit: Int? }

test "a refused report isn't filed" {
  var pool = Pool.new()
  ann = pool.find_or_add_scout("Ann")
  kai = pool.find_or_add_player("Kai")

  // The form is at fault even though this report leaves the field blank.
  expect pool.add_report(ann, kai, Unranged { pace: 5, grit: none }) fails BadField {
    form: "Unranged",
    field: "grit",
    fault: :no_range,
  }

  expect pool.add_report(ann, kai, Youth {}) fails :blank
  expect pool.reports_by(ann).is_empty() and pool.reports_on(kai).is_empty()
}

test "a removed report's id finds nothing, even after another is filed" {
  var pool = Pool.new()
  removed = file(edit pool, "Ann", "Kai", Youth { pace: 10 })
  expect pool.remove_report(removed)
  later = file(edit pool, "Ann", "Kai", Youth { pace: 20 })

  expect not pool.has_report(removed) and pool.ratings_of(removed) is none
  expect pool.scout_of(removed) is none and pool.player_of(removed) is none
  expect not pool.remove_report(removed)
  expect pool.has_report(later)
}

test "a scout or a player takes their reports with them" {
  var pool = Pool.new()
  by_ann = file(edit pool, "Ann", "Kai", Youth { pace: 10 })
  on_lou = file(edit pool, "Bo", "Lou", Youth { pace: 20 })
  kept = file(edit pool, "Bo", "Kai", Youth { pace: 30 })
  ann = pool.find_or_add_scout("Ann")
  bo = pool.find_or_add_scout("Bo")
  kai = pool.find_or_add_player("Kai")
  lou = pool.find_or_add_player("Lou")

  expect pool.remove_scout(ann)
  expect pool.remove_player(lou)
  expect not pool.has_report(by_ann) and not pool.has_report(on_lou)
  expect pool.reports_by(bo) == [kept] and pool.reports_on(kai) == [kept]
  expect pool.scout_name(bo) == "Bo" and pool.scout_name(ann) is none
  expect pool.player_name(kai) == "Kai" and pool.player_name(lou) is none
  expect not pool.remove_scout(ann)
  expect not pool.remove_player(lou)
}

test "a removed scout's or player's id is refused, even once the name is back" {
  var pool = Pool.new()
  old_ann = pool.find_or_add_scout("Ann")
  old_kai = pool.find_or_add_player("Kai")
  _ = pool.remove_scout(old_ann)
  _ = pool.remove_player(old_kai)
  ann = pool.find_or_add_scout("Ann")
  kai = pool.find_or_add_player("Kai")

  expect pool.add_report(old_ann, kai, Youth { pace: 10 }) fails :unknown_scout
  expect pool.add_report(ann, old_kai, Youth { pace: 10 }) fails :unknown_player
}

test "another pool's scout or player is refused, and not taken for one of this pool's" {
  var ours = Pool.new(), theirs = Pool.new()
  report = file(edit ours, "Ann", "Kai", Youth { pace: 10 })
  ann = ours.find_or_add_scout("Ann")
  kai = ours.find_or_add_player("Kai")
  bo = theirs.find_or_add_scout("Bo")
  lou = theirs.find_or_add_player("Lou")

  expect ours.add_report(bo, kai, Youth { pace: 20 }) fails :unknown_scout
  expect ours.add_report(ann, lou, Youth { pace: 20 }) fails :unknown_player
  expect ours.scout_name(bo) is none and ours.player_name(lou) is none
  expect ours.reports_by(bo).is_empty() and ours.reports_on(lou).is_empty()
  expect not ours.remove_scout(bo)
  expect not ours.remove_player(lou)
  expect ours.reports_by(ann) == [report] and ours.reports_on(kai) == [report]
}

test "another pool's report finds nothing, if it differs in any way" {
  var ours = Pool.new(), theirs = Pool.new()
  report = file(edit ours, "Ann", "Kai", Youth { pace: 10 })
  (scout, player, form) = each(
    ("Bo", "Kai", Youth { pace: 10 }),
    ("Ann", "Lou", Youth { pace: 10 }),
    ("Kai", "Ann", Youth { pace: 10 }),
    ("An", "nKai", Youth { pace: 10 }),
    ("\0Ann", "Kai", Youth { pace: 10 }),
    ("Ann", "Kai", Youth { pace: 11 }),
    ("Ann", "Kai", Youth { vision: 10 }),
    ("Ann", "Kai", Youth { pace: 10, vision: 0 }),
  )

  foreign = file(edit theirs, scout, player, form)
  expect not ours.has_report(foreign) and ours.ratings_of(foreign) is none
  expect ours.scout_of(foreign) is none and ours.player_of(foreign) is none
  expect not ours.remove_report(foreign)
  expect ours.has_report(report)
}

test "copies of a pool share the ids from before they parted, and not later ones" {
  var ours = Pool.new()
  ann = ours.find_or_add_scout("Ann")
  kai = ours.find_or_add_player("Kai")
  var theirs = copy ours
  _ = ours.find_or_add_scout("Bo")
  cy = theirs.find_or_add_scout("Cy")

  expect theirs.add_report(ann, kai, Youth { pace: 20 }) succeeds
  expect ours.add_report(cy, kai, Youth { pace: 20 }) fails :unknown_scout
}

test "ids can be printed, and a refusal says what's wrong" {
  var pool = Pool.new()
  first = file(edit pool, "Ann", "Kai", Youth { pace: 10 })
  second = file(edit pool, "Bo", "Lou", Youth { pace: 10 })
  expect "{first}" != "{second}"
  expect "{pool.find_or_add_scout("Ann")}" != "{pool.find_or_add_scout("Bo")}"
  expect "{pool.find_or_add_player("Kai")}" != "{pool.find_or_add_player("Lou")}"
  expect "{BadReport.unknown_scout}" == "the report's scout isn't in the pool"
  expect "{BadReport.unknown_player}" == "the report's player isn't in the pool"
  expect "{BadReport.blank}" == "the report rates nothing"
}
