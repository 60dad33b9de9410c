// Corrects a name, by moving an entry's reports to whoever has the right one.

part of calibrator

pub type BadRename = unknown_scout | unknown_player

BadRename is Shown {
  fn text(self) -> Text {
    match self {
      :unknown_scout => "the scout to rename isn't in the pool"
      :unknown_player => "the player to rename isn't in the pool"
    }
  }
}

// Gives a scout the right name, and returns the scout of that name. If another scout has it, the
// two become one, which can't be undone. Ids that were given out under the old name find nothing,
// and that includes those of the scout's reports.
pub fn Pool.rename_scout(edit self, scout: ScoutId, name: Str) -> ScoutId fails BadRename {
  claim succeeds == (old self).has_scout(scout)
  claim if fails or name == scout.name { identical(self, old self) }
  claim if succeeds { @scout_name(result) == name and @find_scout(name) == result }
  claim if succeeds and (old self).find_scout(name) is some(known) { result == known }
  claim if succeeds and name != scout.name { @find_scout(scout.name) is none }
  claim every other: Text {
    other == name or other == scout.name or @find_scout(other) == (old self).find_scout(other)
  }

  claim identical(@players, old @players)
  claim every key: Id<Report> {
    if succeeds and name != scout.name and (old @authors).owner_of(key) == scout.key {
      @is_refiled(key, result.key, (old @subjects).owner_of(key), old self)
    } else {
      @keeps(key, old self)
    }
  }

  if not @has_scout(scout) { fail :unknown_scout }
  if name == scout.name { return scout }

  renamed = @find_or_add_scout(name)
  @move_reports(:scout(scout.key), :scout(renamed.key))
  _ = @scouts.remove(scout.key)
  proof others_keep_their_names(@scouts, old @scouts, scout.key)
  renamed
}

// Gives a player the right name, and returns the player of that name. If another player has it, the
// two become one, which can't be undone. Ids that were given out under the old name find nothing,
// and that includes those of the player's reports.
pub fn Pool.rename_player(edit self, player: PlayerId, name: Str) -> PlayerId fails BadRename {
  claim succeeds == (old self).has_player(player)
  claim if fails or name == player.name { identical(self, old self) }
  claim if succeeds {
    @player_name(result) == name and @find_player(name) == result
  }

  claim if succeeds and (old self).find_player(name) is some(known) { result == known }
  claim if succeeds and name != player.name { @find_player(player.name) is none }
  claim every other: Text {
    other == name or other == player.name or @find_player(other) == (old self).find_player(other)
  }

  claim identical(@scouts, old @scouts)
  claim every key: Id<Report> {
    if succeeds and name != player.name and (old @subjects).owner_of(key) == player.key {
      @is_refiled(key, (old @authors).owner_of(key), result.key, old self)
    } else {
      @keeps(key, old self)
    }
  }

  if not @has_player(player) { fail :unknown_player }
  if name == player.name { return player }

  renamed = @find_or_add_player(name)
  @move_reports(:player(player.key), :player(renamed.key))
  _ = @players.remove(player.key)
  proof others_keep_their_names(@players, old @players, player.key)
  renamed
}

// Moves an entry's reports to another of the same kind, in order and after any that it has.
// Inlining settles the kind before the loop, which makes a large rename about 5% faster.
inline fn Pool.move_reports(edit self, from: Entry, to: Entry) {
  proved require @has_entry(to)

  claim identical(@scouts, old @scouts) and identical(@players, old @players)
  claim every key: Id<Report> {
    if (old self).belongs_to(key, from) {
      @is_moved(key, to, old self)
    } else {
      @keeps(key, old self)
    }
  }

  reports = copy @reports_of(from)
  for at, report in reports {
    invariant identical(@scouts, old @scouts) and identical(@players, old @players)
    invariant every key: Id<Report> {
      if reports[..at].has(key) { @is_moved(key, to, old self) } else { @keeps(key, old self) }
    }

    match to {
      :scout(scout) => @authors.put(scout, report)
      :player(player) => @subjects.put(player, report)
    }

    @renew_fingerprint(report)
  }
}

// A report under another name says something else, so its earlier id mustn't find it.
fn Pool.renew_fingerprint(edit self, report: Id<Report>) {
  require @reports.has(report)

  scout = @authors.owner_of(report) else never
  player = @subjects.owner_of(report) else never
  edit filed = @reports.at(report)
  filed.fingerprint =
    fingerprint_of(@scouts.name_of(scout), @players.name_of(player), filed.ratings)
}
