// Finds the circles: the groups of scouts who are linked by the grades that they share.

part of calibrator

// Returns each circle's names in order, with the largest circle first.
fn Pool.circles(self) -> List<List<Text>> {
  claim every name: Text {
    times_listed(result, name) == if @has_filed(name) { 1 } else { 0 }
  }

  claim @keeps_peers_together(result)
  claim @keeps_strangers_apart(result)

  var members = @members()

  // The groups come in the order of their first names, which the stable sort keeps for ties.
  members.sort_by(member => member.name[..])
  groups = members.group_by(member => member.root)
  circles = groups.values().map(group => group.map(member => member.name))
  prove every name: Text {
    times_listed(circles, name) == members.count(member => member.name == name)
  } by {
    grouping_lists_each_once(members, groups, name)
  }

  prove @roots_join_peers(members)
  proof grouping_keeps_peers_together(self, members, groups)
  prove @roots_part_strangers(members)
  proof grouping_keeps_strangers_apart(self, members, groups)
  circles.sorted_by(circle => -circle.size)
}

fn Pool.members(self) -> List<Member> {
  claim every name: Text {
    result.count(member => member.name == name) == if @has_filed(name) { 1 } else { 0 }
  }

  claim @roots_join_peers(result)
  claim @roots_part_strangers(result)

  roots = @linked_scouts().labels(@scouts.by_id.size())
  var members = List<Member>()
  scouts = @scouts.by_id.ids()
  for at, scout in scouts {
    invariant every name: Text {
      members.count(member => member.name == name)
        == if @has_filed(name) and @scouts.find(name) is some(key) and scouts[..at].has(key) {
          1
        } else {
          0
        }
    }

    invariant every member in members {
      @scouts.find(member.name) is some(key) and roots.get(@place_of(key)) == member.root
    }

    proof name_finds(@scouts, scout)
    if not @authors.members_of(scout).is_empty() {
      members.push(Member { name: @scouts.name_of(scout), root: roots[@place_of(scout)] })
    }
  }

  members
}

// A scout who has reports. All the members of a circle have the same root.
type Member { name: Text, root: Size }

// Links each scout with the first one who rated the same player in the same field. That makes the
// same circles as linking every pair would.
fn Pool.linked_scouts(self) -> UnionFind {
  claim every a: Id<Scout> {
    every b: Id<Scout> {
      if @scouts.has(a) and @scouts.has(b) and @are_peers(a, b) {
        result.smallest_in_set(@place_of(a)) == result.smallest_in_set(@place_of(b))
      }
    }
  }

  claim @links_no_strangers(result)

  var linked = UnionFind.new(), first_raters = Map<PlayerField, Size>()
  reports = @reports.ids()
  for at, report in reports {
    invariant every earlier in reports[..at] {
      @is_linked(earlier, @ratings_at(earlier), linked, first_raters)
    }

    invariant @links_no_strangers(linked) and @are_raters(first_raters)

    place = @place_of(@authors.owner_of(report) else never)
    player = @subjects.owner_of(report) else never
    ratings = @reports.at(report).ratings
    for done, rating in ratings {
      invariant every earlier in reports[..at] {
        @is_linked(earlier, @ratings_at(earlier), linked, first_raters)
      }

      invariant @is_linked(report, ratings[..done], linked, first_raters)
      invariant @links_no_strangers(linked) and @are_raters(first_raters)

      rated = PlayerField { player, field: rating.field }
      first = first_raters.get_or_insert(rated, place)
      prove @has_rated(place, rated)
      prove every side: Set<Id<Scout>> {
        if @is_cut_off(side) { @is_on(side, first) == @is_on(side, place) }
      } by {
        raters_are_on_one_side(self, side, first, place, rated)
      }

      _ = linked.union(first, place)
    }
  }

  linked
}

// Numbers the scouts from 0, as a UnionFind needs.
fn Pool.place_of(self, scout: Id<Scout>) -> Size {
  require @scouts.has(scout)

  @scouts.by_id.position_of(scout)
}
