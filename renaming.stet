// Corrects a name, by moving an entry's reports to whoever has the right one.

part of calibrator

pub type BadRename = unknown_scout | unknown_player

BadRename is Shown {
  fn text(self) -> Text {
    match self {
      :unknown_scout => "the scout to rename isn't in the pool"
      :unknown_player => "the player to rename isn't in the pool"
    }
  }
}

// Gives a scout the right name, and returns the scout of that name. If another scout has it, the
// two become one, which can't be undone. Ids that were given out under the old name find nothing,
// and that includes those of the scout's reports.
pub fn Pool.rename_scout(edit self, scout: ScoutId, name: Str) -> ScoutId fails BadRename {
  if not @has_scout(scout) { fail :unknown_scout }
  if name == scout.name { return scout }

  renamed = @find_or_add_scout(name)
  for report in copy @authors.members_of(scout.key) {
    @authors.put(renamed.key, report)
    @renew_fingerprint(report)
  }

  _ = @scouts.remove(scout.key)
  renamed
}

// Gives a player the right name, and returns the player of that name. If another player has it, the
// two become one, which can't be undone. Ids that were given out under the old name find nothing,
// and that includes those of the player's reports.
pub fn Pool.rename_player(edit self, player: PlayerId, name: Str) -> PlayerId fails BadRename {
  if not @has_player(player) { fail :unknown_player }
  if name == player.name { return player }

  renamed = @find_or_add_player(name)
  for report in copy @subjects.members_of(player.key) {
    @subjects.put(renamed.key, report)
    @renew_fingerprint(report)
  }

  _ = @players.remove(player.key)
  renamed
}

// A report under another name says something else, so its earlier id mustn't find it.
fn Pool.renew_fingerprint(edit self, report: Id<Report>) {
  require @reports.has(report)

  scout = @authors.owner_of(report) else never
  player = @subjects.owner_of(report) else never
  edit filed = @reports.at(report)
  filed.fingerprint =
    fingerprint_of(@scouts.name_of(scout), @players.name_of(player), filed.ratings)
}
