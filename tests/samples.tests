// The three forms that the spec describes, for the other tests to share.
import calibrator { Grade, Pool, ReportId }

pub type Scouting = Int where 20 <= it <= 80
pub type OutOfTen = Int where 1 <= it <= 10
pub type Percent = Int where 0 <= it <= 100

pub data Pro { pace: Scouting, passing: Scouting }
pub data College { pace: OutOfTen, vision: OutOfTen }
pub data Youth { pace: Percent? = none, passing: Percent? = none, vision: Percent? = none }

pub fn file(edit pool: Pool, scout: Str, player: Str, form: any calibrator.Form) -> ReportId {
  scout_id = pool.find_or_add_scout(scout)
  player_id = pool.find_or_add_player(player)
  pool.add_report(scout_id, player_id, form)
}

pub fn grades(form: any calibrator.Form) -> List<Grade> {
  var pool = Pool.new()
  report = file(edit pool, "Ann", "Kai", form)
  (pool.ratings_of(report) else panic("it was filed")).map(rating => rating.grade)
}

// Files a report on pace, from 0 to 100, for each scout, player and mark.
pub fn paces(marks: [(Str, Str, Int)]) -> Pool {
  var pool = Pool.new()
  for (scout, player, pace) in marks { _ = file(edit pool, scout, player, Youth { pace }) }
  pool
}

// Pairs each report's id from before a rename with its id afterwards. The reports that move keep
// their order, and come last.
pub fn id_changes(before: [ReportId], after: [ReportId]) -> List<(ReportId, ReportId)> {
  moved = after[after.size - before.size..]
  List.filled_by(before.size, at => (before[at], moved[at]))
}

fn is_odd(mark: Int) -> Bool { mark % 2 != 0 }
type Odd = Scouting where is_odd(it)

// Other modules can't name its fields' types, but their conditions still have to count there.
pub data Private { pace: Odd, passing: Scouting where is_odd(it) }
