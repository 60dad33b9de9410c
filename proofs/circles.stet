// The terms and lemmas that tie circles.stet to peer_formulas.stet.

part of calibrator

proof fn grouping_lists_each_once(members: [Member], groups: Map<Size, List<Member>>, name: Text) {
  require every member in members { groups.has(member.root) }
  require every root, group in groups {
    identical(group, members.filter(member => member.root == root))
  }

  claim times_listed(groups.values().map(group => group.map(member => member.name)), name)
    == members.count(member => member.name == name)

  sum_by_groups(members, member => member.root, groups, member => if member.name == name {
    1
  } else {
    0
  })
}

// Says that a report's scout is in the same set as the first rater of each of these fields.
spec fn Pool.is_linked(
  self,
  report: Id<Report>,
  ratings: [Rating],
  linked: UnionFind,
  first_raters: Map<PlayerField, Size>,
) -> Bool {
  @authors.owner_of(report) is some(scout)
    and @scouts.has(scout)
    and @subjects.owner_of(report) is some(player)
    and every rating in ratings {
      first_raters.get(PlayerField { player, field: rating.field }) is some(first)
        and linked.smallest_in_set(first) == linked.smallest_in_set(@place_of(scout))
    }
}

spec fn Pool.roots_join_peers(self, members: [Member]) -> Bool {
  every a in members {
    every b in members {
      if @are_names_of_peers(a.name, b.name) { a.root == b.root }
    }
  }
}

proof fn grouping_keeps_peers_together(
  pool: Pool,
  members: [Member],
  groups: Map<Size, List<Member>>,
) {
  require pool.roots_join_peers(members)
  require every name: Text {
    if pool.has_filed(name) { members.count(member => member.name == name) > 0 }
  }

  require every root, group in groups {
    identical(group, members.filter(member => member.root == root))
  }

  claim pool.keeps_peers_together(groups.values().map(group => group.map(member => member.name)))
}

// Says that the scout who has this place in the UnionFind is on this side.
spec fn Pool.is_on(self, side: Set<Id<Scout>>, place: Int) -> Bool {
  0 <= place < @scouts.by_id.size() and side.has(@scouts.by_id.id_at(place))
}

spec fn Pool.links_no_strangers(self, linked: UnionFind) -> Bool {
  every side: Set<Id<Scout>> {
    if @is_cut_off(side) {
      every place: Size {
        @is_on(side, place) == @is_on(side, linked.smallest_in_set(place))
      }
    }
  }
}

spec fn Pool.has_rated(self, place: Int, rated: PlayerField) -> Bool {
  0 <= place < @scouts.by_id.size()
    and any report in @authors.members_of(@scouts.by_id.id_at(place)) {
      @subjects.owner_of(report) == rated.player
        and any rating in @ratings_at(report) { rating.field == rated.field }
    }
}

spec fn Pool.are_raters(self, first_raters: Map<PlayerField, Size>) -> Bool {
  every rated, first in first_raters { @has_rated(first, rated) }
}

proof fn raters_are_on_one_side(
  pool: Pool,
  side: Set<Id<Scout>>,
  a: Int,
  b: Int,
  rated: PlayerField,
) {
  require pool.has_rated(a, rated), pool.has_rated(b, rated)

  claim if pool.is_cut_off(side) { pool.is_on(side, a) == pool.is_on(side, b) }

  // They rated the same player in the same field.
  prove pool.are_peers(pool.scouts.by_id.id_at(a), pool.scouts.by_id.id_at(b))
}

spec fn Pool.roots_part_strangers(self, members: [Member]) -> Bool {
  every side: Set<Id<Scout>> {
    if @is_cut_off(side) {
      every member in members { @is_named_in(side, member.name) == @is_on(side, member.root) }
    }
  }
}

proof fn grouping_keeps_strangers_apart(
  pool: Pool,
  members: [Member],
  groups: Map<Size, List<Member>>,
) {
  require pool.roots_part_strangers(members)
  require every root, group in groups {
    identical(group, members.filter(member => member.root == root))
  }

  claim pool.keeps_strangers_apart(groups.values().map(group => group.map(member => member.name)))
}
