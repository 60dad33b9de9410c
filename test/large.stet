// Pools a large generated season, in which each scout's true bias is known. An argument multiplies
// its size. Optimize it for that, since a development build checks a whole IdMap on each addition.
import arrays
import calibrator { Pool }
import random

type Percent = Int where 0 <= it <= 100
data Youth { pace: Percent, passing: Percent, vision: Percent, stamina: Percent }

// Both are in percentage points.
fn bias(scout: Int) -> Int { scout % 21 - 10 }
fn talent(player: Int) -> Int { 20 + player % 61 }

fn season(scout_count: Int, player_count: Int, report_count: Int) -> Pool {
  var pool = Pool.new(), rng = random.new(1)
  for _ in 0..report_count {
    (scout, player) = (rng.below(scout_count), rng.below(player_count))
    [pace, passing, vision, stamina] =
      arrays.map([0; 4], _ => { talent(player) + bias(scout) + rng.below(5) - 2 })

    scout_id = pool.find_or_add_scout("scout {scout}")
    player_id = pool.find_or_add_player("player {player}")
    _ = pool.add_report(scout_id, player_id, Youth { pace, passing, vision, stamina })
  }

  pool
}

fn check_close(what: Str, found: F64, points: Int) {
  if (100.0 * found - F64(points)).abs() > 2.0 {
    panic("{what} is {found}, and not near {points}%")
  }
}

fn main() {
  times = match Env.args() {
    [] => 1
    [arg, ..] => arg.to_int() else panic("the argument is a whole number")
  }

  (scout_count, player_count) = (21 * times, 2_000 * times)
  var pool = season(scout_count, player_count, 50_000 * times)
  calibration = pool.calibrate()
  for scout in 0..scout_count {
    name = "scout {scout}"
    check_close(name, F64(calibration.scouts[name].leniency), bias(scout))
  }

  for player in 0..player_count {
    name = "player {player}"
    check_close(name, F64(calibration.players[name]["pace"].corrected), talent(player))
  }

  for name, _ in calibration.scouts {
    _ = pool.remove_scout(pool.find_scout(name) else panic("{name} was calibrated"))
  }

  if pool.calibrate().pool_mean is not none { panic("a report outlived its scout") }
}
