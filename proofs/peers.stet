// The terms and lemmas that tie peers.stet and circles.stet to peer_formulas.stet.

part of calibrator

spec fn count_at(tallies: Tallies, rated: PlayerField) -> Int {
  if tallies.get(rated) is some(tally) { tally.count } else { 0 }
}

spec fn total_at(tallies: Tallies, rated: PlayerField) -> Int {
  if tallies.get(rated) is some(tally) { tally.total } else { 0 }
}

spec fn Pool.are_tallies_of(self, tallies: Tallies, reports: [Id<Report>]) -> Bool {
  every rated: PlayerField {
    count_at(tallies, rated) == reports.sum(report => @count_on(rated.player, rated.field, report))
      and total_at(tallies, rated)
        == reports.sum(report => @total_on(rated.player, rated.field, report))
  }
}

spec fn Pool.count_on(self, player: Id<Player>, field: Text, report: Id<Report>) -> Int {
  if @subjects.owner_of(report) == player { count_in(field, @ratings_at(report)) } else { 0 }
}

spec fn Pool.total_on(self, player: Id<Player>, field: Text, report: Id<Report>) -> Int {
  if @subjects.owner_of(report) == player { total_in(field, @ratings_at(report)) } else { 0 }
}

// What other scouts gave is what everyone gave, less what this scout gave.
proof fn peers_are_the_rest(pool: Pool, scout: Id<Scout>, player: Id<Player>, field: Text) {
  spec all = pool.reports.ids()
  spec own = pool.authors.members_of(scout)

  claim pool.peer_count(scout, player, field)
    == all.sum(report => pool.count_on(player, field, report))
      - own.sum(report => pool.count_on(player, field, report))
  claim pool.peer_total(scout, player, field)
    == all.sum(report => pool.total_on(player, field, report))
      - own.sum(report => pool.total_on(player, field, report))

  filed = all.filter(report => pool.authors.owner_of(report) == scout)
  same_members(filed, own)
  permutation_sum(filed, own, report => pool.count_on(player, field, report))
  permutation_sum(filed, own, report => pool.total_on(player, field, report))
  filter_sum(
    all,
    report => pool.authors.owner_of(report) == scout,
    report => pool.count_on(player, field, report),
  )
  filter_sum(
    all,
    report => pool.authors.owner_of(report) == scout,
    report => pool.total_on(player, field, report),
  )
}

proof fn same_members<T>(a: [Id<T>], b: [Id<T>]) {
  require a.all_distinct(id => id), b.all_distinct(id => id)
  require every id in a { b.has(id) }, every id in b { a.has(id) }

  claim is_permutation(a, b)
}

proof fn shared_players_are_counted(pool: Pool, scout: Id<Scout>, players: Set<Id<Player>>) {
  spec filed = pool.authors.members_of(scout)

  require every player: Id<Player> { players.has(player) == pool.shares(scout, filed, player) }

  claim players.size == pool.players.by_id.ids().count(player => pool.shares(scout, filed, player))

  shared = pool.players.by_id.ids().filter(player => pool.shares(scout, filed, player))
  same_members(players.keys(), shared)
  permutation_size(players.keys(), shared)
}

proof fn agreement_is_not_corrected(
  pool: Pool,
  name: Text,
  estimates: Map<Text, ScoutEstimate>,
  comparisons: Map<Text, PeerComparison>,
  pool_mean: Grade?,
  prior_players: Int,
) {
  require pool.are_shared_estimates(estimates, comparisons, pool_mean, prior_players)

  claim if pool.scouts.find(name) is some(scout) and pool.agrees_with_peers(scout) {
    estimates.get(name) is some(estimate) and estimate.leniency == 0
  }

  if pool.scouts.find(name) is some(scout) and pool.agrees_with_peers(scout) {
    prove pool.shared_total(scout, pool.authors.members_of(scout)) == 0
  }
}

proof fn grouping_lists_each_once(members: [Member], groups: Map<Size, List<Member>>, name: Text) {
  require every member in members { groups.has(member.root) }
  require every root, group in groups {
    identical(group, members.filter(member => member.root == root))
  }

  claim times_listed(groups.values().map(group => group.map(member => member.name)), name)
    == members.count(member => member.name == name)

  sum_by_groups(members, member => member.root, groups, member => if member.name == name {
    1
  } else {
    0
  })
}

// Says that a report's scout is in the same set as the first rater of each of these fields.
spec fn Pool.is_linked(
  self,
  report: Id<Report>,
  ratings: [Rating],
  linked: UnionFind,
  first_raters: Map<PlayerField, Size>,
) -> Bool {
  @authors.owner_of(report) is some(scout)
    and @scouts.has(scout)
    and @subjects.owner_of(report) is some(player)
    and every rating in ratings {
      first_raters.get(PlayerField { player, field: rating.field }) is some(first)
        and linked.smallest_in_set(first) == linked.smallest_in_set(@place_of(scout))
    }
}

spec fn Pool.roots_join_peers(self, members: [Member]) -> Bool {
  every a in members {
    every b in members {
      if @are_names_of_peers(a.name, b.name) { a.root == b.root }
    }
  }
}

proof fn grouping_keeps_peers_together(
  pool: Pool,
  members: [Member],
  groups: Map<Size, List<Member>>,
) {
  require pool.roots_join_peers(members)
  require every name: Text {
    if pool.has_filed(name) { members.count(member => member.name == name) > 0 }
  }

  require every root, group in groups {
    identical(group, members.filter(member => member.root == root))
  }

  claim pool.keeps_peers_together(groups.values().map(group => group.map(member => member.name)))
}

// Says that the scout who has this place in the UnionFind is on this side.
spec fn Pool.is_on(self, side: Set<Id<Scout>>, place: Int) -> Bool {
  0 <= place < @scouts.by_id.size() and side.has(@scouts.by_id.id_at(place))
}

spec fn Pool.links_no_strangers(self, linked: UnionFind) -> Bool {
  every side: Set<Id<Scout>> {
    if @is_cut_off(side) {
      every place: Size {
        @is_on(side, place) == @is_on(side, linked.smallest_in_set(place))
      }
    }
  }
}

spec fn Pool.has_rated(self, place: Int, rated: PlayerField) -> Bool {
  0 <= place < @scouts.by_id.size()
    and any report in @authors.members_of(@scouts.by_id.id_at(place)) {
      @subjects.owner_of(report) == rated.player
        and any rating in @ratings_at(report) { rating.field == rated.field }
    }
}

spec fn Pool.are_raters(self, first_raters: Map<PlayerField, Size>) -> Bool {
  every rated, first in first_raters { @has_rated(first, rated) }
}

proof fn raters_are_on_one_side(
  pool: Pool,
  side: Set<Id<Scout>>,
  a: Int,
  b: Int,
  rated: PlayerField,
) {
  require pool.has_rated(a, rated), pool.has_rated(b, rated)

  claim if pool.is_cut_off(side) { pool.is_on(side, a) == pool.is_on(side, b) }

  // They rated the same player in the same field.
  prove pool.are_peers(pool.scouts.by_id.id_at(a), pool.scouts.by_id.id_at(b))
}

spec fn Pool.roots_part_strangers(self, members: [Member]) -> Bool {
  every side: Set<Id<Scout>> {
    if @is_cut_off(side) {
      every member in members { @is_named_in(side, member.name) == @is_on(side, member.root) }
    }
  }
}

proof fn grouping_keeps_strangers_apart(
  pool: Pool,
  members: [Member],
  groups: Map<Size, List<Member>>,
) {
  require pool.roots_part_strangers(members)
  require every root, group in groups {
    identical(group, members.filter(member => member.root == root))
  }

  claim pool.keeps_strangers_apart(groups.values().map(group => group.map(member => member.name)))
}
