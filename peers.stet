// Works out each scout's leniency from other scouts' grades for the same players.

part of calibrator

pub type PeerComparison = shrinkage.PeerComparison

// What a pool's reports came to when it was calibrated on shared players. `pool_mean`, `scouts` and
// `players` are as in a Calibration.
pub data SharedCalibration {
  pool_mean: Grade?,
  scouts: Map<Text, ScoutEstimate>,
  players: Map<Text, Map<Text, PooledGrade>>,
  // Every scout, by name, with what that scout's leniency came from.
  comparisons: Map<Text, PeerComparison>,
  // The names of the scouts who are linked by shared grades, directly or through others. Each scout
  // with a report is in one. The largest comes first, and ties go by their first names.
  circles: List<List<Text>>,
}

// Like `calibrate`, but judges each scout only on the grades that are shared, where another scout
// rated the same player in the same field. `prior_players` is how many players a scout has to share
// before half of the shared gap is corrected. With 0, nothing is shrunk.
pub fn Pool.calibrate_on_shared_players(self, prior_players: Size = 5) -> SharedCalibration {
  claim every _, estimate in result.scouts { is_within_gap(estimate, result.pool_mean) }
  claim @is_mean_of(result.pool_mean, @reports.ids())
  claim @are_players_grades(result.players, result.scouts)

  pool_mean = @mean_grade(@reports.ids())
  (scouts, comparisons) = @shared_estimates(pool_mean, prior_players)
  players = @players_grades(scouts)
  SharedCalibration { pool_mean, scouts, players, comparisons, circles: @circles() }
}

fn Pool.shared_estimates(
  self,
  pool_mean: Grade?,
  prior_players: Size,
) -> (Map<Text, ScoutEstimate>, Map<Text, PeerComparison>) {
  claim every _, estimate in result.0 { is_within_gap(estimate, pool_mean) }

  var estimates = Map<Text, ScoutEstimate>(), comparisons = Map<Text, PeerComparison>()
  everyone = @tallies(@reports.ids())
  for scout in @scouts.by_id.ids() {
    (estimate, comparison) = @shared_estimate(scout, everyone, pool_mean, prior_players)
    estimates[@scouts.name_of(scout)] = estimate
    comparisons[@scouts.name_of(scout)] = comparison
  }

  (estimates, comparisons)
}

fn Pool.shared_estimate(
  self,
  scout: Id<Scout>,
  everyone: Tallies,
  pool_mean: Grade?,
  prior_players: Size,
) -> (ScoutEstimate, PeerComparison) {
  claim is_within_gap(result.0, pool_mean)

  reports = @authors.members_of(scout)
  raw_mean = @mean_grade(reports) else return (shrinkage.no_evidence, shrinkage.nothing_shared)
  mean = pool_mean else panic("a scout's grades are among the pool's")
  (gaps, players) = @shared_gaps(scout, everyone)
  shrinkage.estimate_on_shared(
    raw_mean,
    mean,
    reports.size,
    gaps.mean(),
    players.size,
    prior_players,
  )
}

// Returns how far a scout's shared grades are from their peer grades, and the players that they're
// on.
fn Pool.shared_gaps(self, scout: Id<Scout>, everyone: Tallies) -> (Tally, Set<Id<Player>>) {
  var gaps = Tally.new(), players = Set<Id<Player>>()
  reports = @authors.members_of(scout)
  own = @tallies(reports)
  for report in reports {
    player = @subjects.owner_of(report) else never
    for rating in @reports.at(report).ratings {
      if peer_grade(everyone, own, PlayerField { player, field: rating.field }) is some(peer) {
        gaps.add(rating.grade - peer)
        players.add(player)
      }
    }
  }

  (gaps, players)
}

// Taking a scout's own tally from everyone's costs the same however many scouts saw the player.
fn peer_grade(everyone: Tallies, own: Tallies, rated: PlayerField) -> Grade? {
  as_grade(try everyone[rated].without(own[rated]).mean())
}

data PlayerField { player: Id<Player>, field: Text }

type Tallies = Map<PlayerField, Tally>

// Adds up the grades in these reports, for each player and field.
fn Pool.tallies(self, reports: [Id<Report>]) -> Tallies {
  var tallies = Tallies()
  for report in reports {
    player = @subjects.owner_of(report) else panic("the report is in the pool")
    for rating in @reports.at(report).ratings {
      edit tally = tallies.get_or_insert(PlayerField { player, field: rating.field }, Tally.new())
      tally.add(rating.grade)
    }
  }

  tallies
}
