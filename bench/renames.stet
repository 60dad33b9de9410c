// Cleans the names in the largest pools, and panics if an answer is wrong or slow.
import calibrator { Pool }
import ./harness { Sprint, check, check_time, file }

const average = Sprint { pace: 50 }

fn rename_scout(edit pool: Pool, wrong: Str, right: Str) {
  _ = pool.rename_scout(pool.find_scout(wrong) else panic("{wrong} has filed"), right)
}

fn rename_player(edit pool: Pool, wrong: Str, right: Str) {
  _ = pool.rename_player(pool.find_player(wrong) else panic("{wrong} was seen"), right)
}

fn a_seasons_names() {
  var pool = Pool.new()
  for report in 0..500_000 { file(edit pool, "Ann", "p{report / 25}", average) }

  start = Clock.monotonic()
  for odd in 1..20_000 by 2 { rename_player(edit pool, "p{odd}", "p{odd - 1}") }
  check_time("joining 10,000 pairs of players", start)

  found = pool.calibrate()
  check("there are 10,000 players", found.players.size == 10_000)
  for even in 0..20_000 by 2 {
    check("p{even} has 50 reports", found.players["p{even}"]["pace"].reports == 50)
  }

  check("Ann has every report", found.scouts["Ann"].reports == 500_000)
}

fn every_name_wrong() {
  var pool = Pool.new()
  for number in 0..500_000 {
    file(edit pool, "scuot {number}", "palyer {number}", average)
  }

  start = Clock.monotonic()
  for number in 0..500_000 {
    rename_scout(edit pool, "scuot {number}", "Anne")
    rename_player(edit pool, "palyer {number}", "player {number}")
  }

  rename_scout(edit pool, "Anne", "Ann")
  check_time("joining 500,000 scouts, and renaming 500,000 players", start)

  found = pool.calibrate()
  check("Ann is the only scout", found.scouts.keys() == ["Ann"])
  check("Ann has every report", found.scouts["Ann"].reports == 500_000)
  check("no player is lost", found.players.size == 500_000)
  check("every name is right", found.players.all((name, _) => name.starts_with("player ")))
}

fn main() {
  a_seasons_names()
  every_name_wrong()
}
