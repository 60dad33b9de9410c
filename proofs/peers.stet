// The terms and lemmas that tie peers.stet to peer_formulas.stet.

part of calibrator

spec fn count_at(tallies: Tallies, rated: PlayerField) -> Int {
  if tallies.get(rated) is some(tally) { tally.count } else { 0 }
}

spec fn total_at(tallies: Tallies, rated: PlayerField) -> Int {
  if tallies.get(rated) is some(tally) { tally.total } else { 0 }
}

spec fn Pool.are_tallies_of(self, tallies: Tallies, reports: [Id<Report>]) -> Bool {
  every rated: PlayerField {
    count_at(tallies, rated) == reports.sum(report => @count_on(rated.player, rated.field, report))
      and total_at(tallies, rated)
        == reports.sum(report => @total_on(rated.player, rated.field, report))
  }
}

spec fn Pool.count_on(self, player: Id<Player>, field: Text, report: Id<Report>) -> Int {
  if @subjects.owner_of(report) == player { count_in(field, @ratings_at(report)) } else { 0 }
}

spec fn Pool.total_on(self, player: Id<Player>, field: Text, report: Id<Report>) -> Int {
  if @subjects.owner_of(report) == player { total_in(field, @ratings_at(report)) } else { 0 }
}

// What other scouts gave is what everyone gave, less what this scout gave.
proof fn peers_are_the_rest(pool: Pool, scout: Id<Scout>, player: Id<Player>, field: Text) {
  spec all = pool.reports.ids()
  spec own = pool.authors.members_of(scout)

  claim pool.peer_count(scout, player, field)
    == all.sum(report => pool.count_on(player, field, report))
      - own.sum(report => pool.count_on(player, field, report))
  claim pool.peer_total(scout, player, field)
    == all.sum(report => pool.total_on(player, field, report))
      - own.sum(report => pool.total_on(player, field, report))

  filed = all.filter(report => pool.authors.owner_of(report) == scout)
  same_members(filed, own)
  permutation_sum(filed, own, report => pool.count_on(player, field, report))
  permutation_sum(filed, own, report => pool.total_on(player, field, report))
  filter_sum(
    all,
    report => pool.authors.owner_of(report) == scout,
    report => pool.count_on(player, field, report),
  )
  filter_sum(
    all,
    report => pool.authors.owner_of(report) == scout,
    report => pool.total_on(player, field, report),
  )
}

proof fn same_members<T>(a: [Id<T>], b: [Id<T>]) {
  require a.all_distinct(id => id), b.all_distinct(id => id)
  require every id in a { b.has(id) }, every id in b { a.has(id) }

  claim is_permutation(a, b)
}

proof fn shared_players_are_counted(pool: Pool, scout: Id<Scout>, players: Set<Id<Player>>) {
  spec filed = pool.authors.members_of(scout)

  require every player: Id<Player> { players.has(player) == pool.shares(scout, filed, player) }

  claim players.size == pool.players.by_id.ids().count(player => pool.shares(scout, filed, player))

  shared = pool.players.by_id.ids().filter(player => pool.shares(scout, filed, player))
  same_members(players.keys(), shared)
  permutation_size(players.keys(), shared)
}

proof fn agreement_is_not_corrected(
  pool: Pool,
  name: Text,
  estimates: Map<Text, ScoutEstimate>,
  comparisons: Map<Text, PeerComparison>,
  pool_mean: Grade?,
  prior_players: Int,
) {
  require pool.are_shared_estimates(estimates, comparisons, pool_mean, prior_players)

  claim if pool.scouts.find(name) is some(scout) and pool.agrees_with_peers(scout) {
    estimates.get(name) is some(estimate) and estimate.leniency == 0
  }

  if pool.scouts.find(name) is some(scout) and pool.agrees_with_peers(scout) {
    prove pool.shared_total(scout, pool.authors.members_of(scout)) == 0
  }
}
