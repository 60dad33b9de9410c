import calibrator { BadField, Pool, Rating }
import ./samples { College, Pro, Youth, file }

test "a report is linked to its scout and its player" {
  var pool = Pool.new()
  first = file(edit pool, "Ann", "Kai", Pro { pace: 80, passing: 35 })
  second = file(edit pool, "Ann", "Lou", College { pace: 1, vision: 10 })
  third = file(edit pool, "Bo", "Kai", Youth { vision: 40 })
  ann = pool.find_or_add_scout("Ann")
  kai = pool.find_or_add_player("Kai")

  expect pool.scout_of(first) == ann and pool.player_of(first) == kai
  expect pool.reports_by(ann) == [first, second]
  expect pool.reports_on(kai) == [first, third]
  expect pool.scout_name(ann) == "Ann" and pool.player_name(kai) == "Kai"
  expect pool.find_scout("Ann") == ann and pool.find_player("Kai") == kai
  expect pool.find_scout("Kai") is none and pool.find_player("Ann") is none
}

test "a report keeps its ratings on the common scale" {
  var pool = Pool.new()
  report = file(edit pool, "Ann", "Kai", Pro { pace: 80, passing: 35 })
  expect pool.ratings_of(report) is some(ratings)
    and ratings == [Rating { field: "pace", grade: 1 }, Rating { field: "passing", grade: 0.25 }]
}

data Unranged { pace: Int where 1 <= it <= 10, grit: Int? }

test "a refused report isn't filed" {
  var pool = Pool.new()
  ann = pool.find_or_add_scout("Ann")
  kai = pool.find_or_add_player("Kai")

  // The form is at fault even though this report leaves the field blank.
  expect pool.add_report(ann, kai, Unranged { pace: 5, grit: none }) fails BadField {
    form: "Unranged",
    field: "grit",
    fault: :no_range,
  }

  expect pool.add_report(ann, kai, Youth {}) fails :blank
  expect pool.reports_by(ann).is_empty() and pool.reports_on(kai).is_empty()
}
