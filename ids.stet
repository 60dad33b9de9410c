// The ids that callers hold. Every pool numbers its scouts, players and reports in the same way, so
// a key alone would find a stranger in another pool. Each id also says what its key has to find.

part of calibrator

pub type ScoutId { key: Id<Scout>, pub readonly name: Text }
pub type PlayerId { key: Id<Player>, pub readonly name: Text }
pub type ReportId { key: Id<Report>, fingerprint: u64 }

ScoutId is Equal
PlayerId is Equal
ReportId is Equal

pub ScoutId is Shown {
  fn text(self) -> Text { "{@key}" }
}

pub PlayerId is Shown {
  fn text(self) -> Text { "{@key}" }
}

pub ReportId is Shown {
  fn text(self) -> Text { "{@key}" }
}

// A report has no name, so its id holds a hash of all that it says.
fn fingerprint_of(scout: Str, player: Str, ratings: [Rating]) -> u64 {
  var hash = hash_text(player, splitmix.mix(fnv.hash_64(scout)))
  for rating in ratings {
    hash = splitmix.mix(hash_text(rating.field, hash) ^ u64.wrap(rating.grade.units))
  }

  hash
}

// Mixing after each text keeps "ab", "c" apart from "a", "bc".
fn hash_text(text: Str, earlier: u64) -> u64 {
  splitmix.mix(fnv.hash_64(text, earlier) +% splitmix.increment)
}

fn Pool.has_scout(self, scout: ScoutId) -> Bool { @scouts.find(scout.name) == scout.key }
fn Pool.has_player(self, player: PlayerId) -> Bool { @players.find(player.name) == player.key }

fn Pool.report_id(self, key: Id<Report>) -> ReportId {
  require @reports.has(key)

  ReportId { key, fingerprint: @reports.at(key).fingerprint }
}
