// What the benchmarks share.
import calibrator { Form, Pool }

pub type Percent = Int where 0 <= it <= 100
pub data Sprint { pace: Percent }

pub fn file(edit pool: Pool, scout: Str, player: Str, form: any Form) {
  scout_id = pool.find_or_add_scout(scout)
  player_id = pool.find_or_add_player(player)
  _ = pool.add_report(scout_id, player_id, form)
}

pub fn check(what: Str, is_right: Bool) {
  if not is_right { panic("it's not true that {what}") }
}

// Each job takes a second or two at most. Comparing every pair of reports, or visiting the whole
// pool for each name, would take minutes or hours.
const time_limit = 20s

// Prints how long a job has taken, and panics if that's too long.
pub fn check_time(what: Str, start: MonotonicTime) {
  elapsed = Clock.monotonic() - start
  Console.print("{what}: {elapsed}")
  check("{what} takes seconds", elapsed < time_limit)
}
