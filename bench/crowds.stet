// Calibrates the largest pools on shared players, and panics if an answer is wrong or slow.
import calibrator { Fraction, Pool, PooledGrade, SharedCalibration }
import random
import ./harness { Percent, Sprint, check, check_time, file }

data Youth { pace: Percent, passing: Percent, vision: Percent, stamina: Percent }

fn flat(mark: Percent) -> Youth {
  Youth { pace: mark, passing: mark, vision: mark, stamina: mark }
}

fn timed(what: Str, pool: Pool, prior: Size) -> SharedCalibration {
  start = Clock.monotonic()
  found = pool.calibrate_on_shared_players(prior)
  check_time(what, start)
  found
}

fn one_against_a_crowd() {
  var pool = Pool.new()
  file(edit pool, "Ann", "Kai", Sprint { pace: 100 })
  for scout in 0..100_000 { file(edit pool, "scout {scout}", "Kai", Sprint { pace: 0 }) }

  found = timed("100,001 scouts on one player", pool, 1)
  check("every scout is listed", found.comparisons.size == 100_001)
  check("there's one circle", found.circles.map(circle => circle.size) == [100_001])
  for name, comparison in found.comparisons {
    is_ann = name == "Ann"
    check("{name} has the right gap", comparison.shared_gap == if is_ann { 1 } else { -0.00001 })
    check(
      "{name} has the right leniency",
      found.scouts[name].leniency == if is_ann { 0.5 } else { -0.000005 },
    )
    check("{name} isn't held", not comparison.is_held)
  }
}

fn repeats_on_one_player() {
  var pool = Pool.new()
  for report in 0..500_000 { file(edit pool, "scout {report % 5_000}", "Kai", flat(50)) }

  found = timed("5,000 scouts with 100 reports each on one player", pool, 5)
  check("each shares one player", found.comparisons.all((_, scout) => scout.shared_players == 1))
  check("there's one circle", found.circles.size == 1)
}

fn long_chain() {
  var pool = Pool.new()
  for link in 0..250_000 {
    for scout in [link, link + 1] { file(edit pool, "scout {scout}", "player {link}", flat(50)) }
  }

  found = timed("a chain of 250,001 scouts", pool, 5)
  check("there's one circle", found.circles.map(circle => circle.size) == [250_001])
}

fn nothing_shared() {
  var pool = Pool.new()
  for scout in 0..500_000 { file(edit pool, "scout {scout}", "player {scout}", flat(50)) }

  found = timed("500,000 scouts who share nothing", pool, 5)
  check("each is a circle", found.circles.size == 500_000)
}

// Each scout has a known bias, and mostly visits one of three areas, whose players differ in
// talent.
fn uneven_season() {
  var pool = Pool.new(), rng = random.new(1)
  for _ in 0..500_000 {
    scout = rng.below(231)
    area = if rng.below(10) == 0 { rng.below(3) } else { scout % 3 }
    player = 3 * rng.below(7_000) + area
    mark = talent(player) + bias(scout) + rng.below(5) - 2
    file(edit pool, "scout {scout}", "player {player}", flat(mark))
  }

  found = timed("a season with uneven areas", pool, 5)
  for scout in 0..231 {
    unheld = found.comparisons["scout {scout}"].estimate
    check("scout {scout}'s estimate is near the bias", points_out(unheld, bias(scout)) < 1.0)
  }

  check(
    "the error is under half the default method's",
    mean_error(found.players) < mean_error(pool.calibrate().players) / 2.0,
  )
}

// These are in percentage points.
fn bias(scout: Int) -> Int { 3 * (scout % 7) - 9 }
fn talent(player: Int) -> Int { 25 + 15 * (player % 3) + player / 3 % 21 }

fn points_out(found: Fraction, points: Int) -> F64 { (100.0 * F64(found) - F64(points)).abs() }

fn mean_error(players: Map<Text, Map<Text, PooledGrade>>) -> F64 {
  var total = 0.0
  for player in 0..players.size {
    total += points_out(players["player {player}"]["pace"].corrected, talent(player))
  }

  total / F64(players.size)
}

fn main() {
  one_against_a_crowd()
  repeats_on_one_player()
  long_chain()
  nothing_shared()
  uneven_season()
}
