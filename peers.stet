// Works out each scout's leniency from other scouts' grades for the same players.

part of calibrator

pub type PeerComparison = shrinkage.PeerComparison

// What a pool's reports came to when it was calibrated on shared players. `pool_mean`, `scouts` and
// `players` are as in a Calibration.
pub data SharedCalibration {
  pool_mean: Grade?,
  scouts: Map<Text, ScoutEstimate>,
  players: Map<Text, Map<Text, PooledGrade>>,
  // Every scout, by name, with what that scout's leniency came from.
  comparisons: Map<Text, PeerComparison>,
  // The names of the scouts who are linked by shared grades, directly or through others. Each scout
  // with a report is in one. The largest comes first, and ties go by their first names.
  circles: List<List<Text>>,
}

// Like `calibrate`, but judges each scout only on the grades that are shared, where another scout
// rated the same player in the same field. `prior_players` is how many players a scout has to share
// before half of the shared gap is corrected. With 0, nothing is shrunk.
pub fn Pool.calibrate_on_shared_players(self, prior_players: Size = 5) -> SharedCalibration {
  claim every _, estimate in result.scouts { is_within_gap(estimate, result.pool_mean) }
  claim @is_mean_of(result.pool_mean, @reports.ids())
  claim @are_shared_estimates(result.scouts, result.comparisons, result.pool_mean, prior_players)
  claim @are_players_grades(result.players, result.scouts)

  // Nobody is corrected for the players that they were sent to.
  claim every name, estimate in result.scouts {
    if @scouts.find(name) is some(scout) and @agrees_with_peers(scout) { estimate.leniency == 0 }
  }

  claim every name: Text {
    times_listed(result.circles, name) == if @has_filed(name) { 1 } else { 0 }
  }

  claim @keeps_peers_together(result.circles)
  claim @keeps_strangers_apart(result.circles)

  pool_mean = @mean_grade(@reports.ids())
  (scouts, comparisons) = @shared_estimates(pool_mean, prior_players)
  prove every name, estimate in scouts {
    if @scouts.find(name) is some(scout) and @agrees_with_peers(scout) { estimate.leniency == 0 }
  } by {
    agreement_is_not_corrected(self, name, scouts, comparisons, pool_mean, prior_players)
  }

  players = @players_grades(scouts)
  SharedCalibration { pool_mean, scouts, players, comparisons, circles: @circles() }
}

fn Pool.shared_estimates(
  self,
  pool_mean: Grade?,
  prior_players: Size,
) -> (Map<Text, ScoutEstimate>, Map<Text, PeerComparison>) {
  claim every _, estimate in result.0 { is_within_gap(estimate, pool_mean) }
  claim @are_shared_estimates(result.0, result.1, pool_mean, prior_players)

  var estimates = Map<Text, ScoutEstimate>(), comparisons = Map<Text, PeerComparison>()
  everyone = @tallies(@reports.ids())
  scouts = @scouts.by_id.ids()
  for at, scout in scouts {
    invariant every name: Text {
      estimates.has(name) == (@scouts.find(name) is some(key) and scouts[..at].has(key))
        and comparisons.has(name) == estimates.has(name)
    }

    invariant every name, estimate in estimates {
      @scouts.find(name) is some(key)
        and comparisons.get(name) is some(comparison)
        and @is_shared_estimate_of(estimate, comparison, key, pool_mean, prior_players)
    }

    proof name_finds(@scouts, scout)
    (estimate, comparison) = @shared_estimate(scout, everyone, pool_mean, prior_players)
    estimates[@scouts.name_of(scout)] = estimate
    comparisons[@scouts.name_of(scout)] = comparison
  }

  (estimates, comparisons)
}

fn Pool.shared_estimate(
  self,
  scout: Id<Scout>,
  everyone: Tallies,
  pool_mean: Grade?,
  prior_players: Size,
) -> (ScoutEstimate, PeerComparison) {
  proved require @are_tallies_of(everyone, @reports.ids())

  claim is_within_gap(result.0, pool_mean)
  claim @is_shared_estimate_of(result.0, result.1, scout, pool_mean, prior_players)

  reports = @authors.members_of(scout)
  raw_mean = @mean_grade(reports) else return (shrinkage.no_evidence, shrinkage.nothing_shared)
  mean = pool_mean else panic("a scout's grades are among the pool's")
  (gaps, players) = @shared_gaps(scout, everyone)
  proof shared_players_are_counted(self, scout, players)
  shrinkage.estimate_on_shared(
    raw_mean,
    mean,
    reports.size,
    gaps.mean(),
    players.size,
    prior_players,
  )
}

// Returns how far a scout's shared grades are from their peer grades, and the players that they're
// on.
fn Pool.shared_gaps(self, scout: Id<Scout>, everyone: Tallies) -> (Tally, Set<Id<Player>>) {
  proved require @are_tallies_of(everyone, @reports.ids())

  claim result.0.count == @shared_count(scout, @authors.members_of(scout))
  claim result.0.total == @shared_total(scout, @authors.members_of(scout))
  claim every player: Id<Player> {
    result.1.has(player) == @shares(scout, @authors.members_of(scout), player)
  }

  var gaps = Tally.new(), players = Set<Id<Player>>()
  reports = @authors.members_of(scout)
  own = @tallies(reports)
  for at, report in reports {
    invariant gaps.count == @shared_count(scout, reports[..at])
    invariant gaps.total == @shared_total(scout, reports[..at])
    invariant every other: Id<Player> { players.has(other) == @shares(scout, reports[..at], other) }

    player = @subjects.owner_of(report) else never
    ratings = @reports.at(report).ratings
    spec before = gaps
    spec earlier = players
    for done, rating in ratings {
      invariant gaps.count
        == before.count + ratings[..done].count(each => @is_shared(scout, report, each))
      invariant gaps.total
        == before.total + ratings[..done].sum(each => @above_peers(scout, report, each))
      invariant every other: Id<Player> {
        players.has(other)
          == (earlier.has(other)
            or other == player and ratings[..done].any(each => @is_shared(scout, report, each)))
      }

      proof peers_are_the_rest(self, scout, player, rating.field)
      if peer_grade(everyone, own, PlayerField { player, field: rating.field }) is some(peer) {
        gaps.add(rating.grade - peer)
        players.add(player)
      }
    }
  }

  (gaps, players)
}

// Taking a scout's own tally from everyone's costs the same however many scouts saw the player.
fn peer_grade(everyone: Tallies, own: Tallies, rated: PlayerField) -> Grade? {
  spec count = count_at(everyone, rated) - count_at(own, rated)
  spec total = total_at(everyone, rated) - total_at(own, rated)

  claim (result is none) == (count <= 0)
  claim if result is some(peer) {
    count > 0 and peer.units == (2 * total + count) / (2 * count)
  }

  as_grade(try everyone[rated].without(own[rated]).mean())
}

data PlayerField { player: Id<Player>, field: Text }

type Tallies = Map<PlayerField, Tally>

// Adds up the grades in these reports, for each player and field.
fn Pool.tallies(self, reports: [Id<Report>]) -> Tallies {
  claim @are_tallies_of(result, reports)

  var tallies = Tallies()
  for at, report in reports {
    invariant @are_tallies_of(tallies, reports[..at])

    player = @subjects.owner_of(report) else panic("the report is in the pool")
    ratings = @reports.at(report).ratings
    spec before = tallies
    for done, rating in ratings {
      invariant every rated: PlayerField {
        count_at(tallies, rated)
          == count_at(before, rated)
            + if rated.player == player { count_in(rated.field, ratings[..done]) } else { 0 }
      }

      invariant every rated: PlayerField {
        total_at(tallies, rated)
          == total_at(before, rated)
            + if rated.player == player { total_in(rated.field, ratings[..done]) } else { 0 }
      }

      edit tally = tallies.get_or_insert(PlayerField { player, field: rating.field }, Tally.new())
      tally.add(rating.grade)
    }
  }

  tallies
}
