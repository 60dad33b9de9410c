// Pools a large generated season, in which each scout's true bias is known.
import arrays
import calibrator { Pool }
import random

const scout_count = 200
const player_count = 20_000
const report_count = 500_000

type Percent = Int where 0 <= it <= 100
data Youth { pace: Percent, passing: Percent, vision: Percent, stamina: Percent }

// Both are in percentage points.
fn bias(scout: Int) -> Int { scout % 21 - 10 }
fn talent(player: Int) -> Int { 20 + player % 61 }

fn season() -> Pool {
  var pool = Pool.new(), rng = random.new(1)
  for _ in 0..report_count {
    (scout, player) = (rng.below(scout_count), rng.below(player_count))
    [pace, passing, vision, stamina] =
      arrays.map([0; 4], _ => { talent(player) + bias(scout) + rng.below(5) - 2 })

    scout_id = pool.find_or_add_scout("scout {scout}")
    player_id = pool.find_or_add_player("player {player}")
    _ = pool.add_report(scout_id, player_id, Youth { pace, passing, vision, stamina })
  }

  pool
}

fn check_close(what: Str, found: F64, points: Int) {
  if (100.0 * found - F64(points)).abs() > 2.0 {
    panic("{what} is {found}, and not near {points}%")
  }
}

fn main() {
  var pool = season()
  calibration = pool.calibrate()
  for scout in 0..scout_count {
    name = "scout {scout}"
    check_close(name, F64(calibration.scouts[name].leniency), bias(scout))
  }

  for player in 0..player_count {
    name = "player {player}"
    check_close(name, F64(calibration.players[name]["pace"].corrected), talent(player))
  }

  for name, _ in calibration.scouts {
    _ = pool.remove_scout(pool.find_scout(name) else panic("{name} was calibrated"))
  }

  if pool.calibrate().pool_mean is not none { panic("a report outlived its scout") }
}
