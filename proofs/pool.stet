// The terms and lemmas for the claims about filing, removing and renaming.

part of calibrator

// Says that a report is as it was in an earlier pool: absent from both, or the same in both.
spec fn Pool.keeps(self, key: Id<Report>, earlier: Pool) -> Bool {
  identical(@reports.get(key), earlier.reports.get(key))
    and @authors.owner_of(key) == earlier.authors.owner_of(key)
    and @subjects.owner_of(key) == earlier.subjects.owner_of(key)
    and (if @authors.owner_of(key) is some(scout) {
      @scouts.name_of(scout) == earlier.scouts.name_of(scout)
    })
    and (if @subjects.owner_of(key) is some(player) {
      @players.name_of(player) == earlier.players.name_of(player)
    })
}

// A caller can't tell a report that's kept from the one that it was.
pub proof fn kept_report_reads_the_same(pool: Pool, earlier: Pool, report: ReportId) {
  require pool.keeps(report.key, earlier)

  claim pool.has_report(report) == earlier.has_report(report)
  claim pool.scout_of(report) == earlier.scout_of(report)
  claim pool.player_of(report) == earlier.player_of(report)
  claim identical(pool.ratings_of(report), earlier.ratings_of(report))
}

// An id is in a pool just when it's the one that its name finds there.
pub proof fn id_is_found_by_name(pool: Pool, scout: ScoutId, player: PlayerId) {
  claim pool.has_scout(scout) == (pool.find_scout(scout.name) == scout)
  claim pool.has_player(player) == (pool.find_player(player.name) == player)
}

// Says that a report from an earlier pool is as if it had been filed by this scout on this player.
spec fn Pool.is_refiled(
  self,
  key: Id<Report>,
  scout: Id<Scout>?,
  player: Id<Player>?,
  earlier: Pool,
) -> Bool {
  @reports.get(key) is some(report)
    and identical(report.ratings[..], earlier.ratings_at(key))
    and @authors.owner_of(key) == scout
    and @subjects.owner_of(key) == player
    and scout is some(author)
    and player is some(subject)
    and report.fingerprint
      == fingerprint_of(@scouts.name_of(author), @players.name_of(subject), report.ratings)
}

// Says that a report from an earlier pool now belongs to this entry, and is otherwise as it was.
spec fn Pool.is_moved(self, key: Id<Report>, to: Entry, earlier: Pool) -> Bool {
  match to {
    :scout(scout) => @is_refiled(key, scout, earlier.subjects.owner_of(key), earlier)
    :player(player) => @is_refiled(key, earlier.authors.owner_of(key), player, earlier)
  }
}

spec fn Pool.has_entry(self, entry: Entry) -> Bool {
  match entry {
    :scout(scout) => @scouts.has(scout)
    :player(player) => @players.has(player)
  }
}

spec fn Pool.belongs_to(self, key: Id<Report>, entry: Entry) -> Bool {
  match entry {
    :scout(scout) => @authors.owner_of(key) == scout
    :player(player) => @subjects.owner_of(key) == player
  }
}

proof fn name_finds<T>(named: NamedIdMap<Text, T>, key: Id<T>) {
  require named.has(key)

  claim named.find(named.name_of(key)) == key
  claim every name: Text {
    if named.find(name) == key { name == named.name_of(key) }
  }
}

proof fn others_keep_their_names<T>(
  now: NamedIdMap<Text, T>,
  earlier: NamedIdMap<Text, T>,
  gone: Id<T>,
) {
  require every name: Text {
    if earlier.find(name) is some(key) and key != gone { now.find(name) == key }
  }

  claim every key: Id<T> {
    if earlier.has(key) and key != gone {
      now.has(key) and now.name_of(key) == earlier.name_of(key)
    }
  } by {
    if earlier.has(key) and key != gone { name_finds(earlier, key) }
  }
}
