// What the tests in this folder share: the three scales and forms that the spec describes, and
// helpers that fill a pool.
import calibrator { Pool, ReportId }

pub type Scouting = Int where 20 <= it <= 80
pub type OutOfTen = Int where 1 <= it <= 10
pub type Percent = Int where 0 <= it <= 100

pub data Pro { pace: Scouting, passing: Scouting }
pub data College { pace: OutOfTen, vision: OutOfTen }
pub data Youth { pace: Percent? = none, passing: Percent? = none, vision: Percent? = none }

pub fn file(edit pool: Pool, scout: Str, player: Str, form: any calibrator.Form) -> ReportId {
  scout_id = pool.find_or_add_scout(scout)
  player_id = pool.find_or_add_player(player)
  pool.add_report(scout_id, player_id, form)
}

// Files a report on pace, from 0 to 100, for each scout, player and mark.
pub fn paces(marks: [(Str, Str, Int)]) -> Pool {
  var pool = Pool.new()
  for (scout, player, pace) in marks { _ = file(edit pool, scout, player, Youth { pace }) }
  pool
}
