// Pools scouting reports that use different rating scales, and corrects for each scout's leniency.

pub module

part calibration, circles, formulas, ids, peer_formulas, peers, renaming
part proofs/calibration, proofs/circles, proofs/peers, proofs/pool

import fnv
import graph { UnionFind }
import idmap { Groups, Id, IdMap, NamedIdMap }
import splitmix
import ./form
import ./scale
import ./shrinkage
import ./tally { Tally }

// A number with nine decimal places. `F64(x)` converts one.
pub type Fraction = scale.Fraction

// A place on the common scale, from 0 to 1.
pub type Grade = scale.Grade

// The difference between two grades, from -1 to 1.
pub type Offset = scale.Offset

// A record whose fields are rated. A `data` record is one as it stands. It only needs a line to
// leave a field out, or to pool one under another name:
//
//     CollegeForm is Form { speed as "pace"; skip remarks }
pub trait Form = form.Form

pub type Field = form.Field
pub type Scale = scale.Scale
pub type Rating = form.Rating
pub type BadField = form.BadField
pub type Fault = form.Fault

// Returns a form's rated fields and their ranges, or refuses the first field that can't be rated.
// Keep the result in a constant to have a bad form stop the build.
pub fn fields_of<F: Form>() -> List<Field> fails BadField { form.fields_of<F>() }

pub type Scout {}
pub type Player {}

// A scout or a player. What's done to an entry's reports is written once, for either. The rest
// stays in pairs, since each kind has its own id, its own table and its own refusal, and a public
// call's claims have to name those.
type Entry = scout(Id<Scout>) | player(Id<Player>)

pub type Report { ratings: List<Rating>, fingerprint: u64 }
  claim @ratings.size > 0

pub type BadReport = unknown_scout | unknown_player | blank

BadReport is Shown {
  fn text(self) -> Text {
    match self {
      :unknown_scout => "the report's scout isn't in the pool"
      :unknown_player => "the report's player isn't in the pool"
      :blank => "the report rates nothing"
    }
  }
}

// Scouts, players and the reports that link them.
pub type Pool {
  scouts: NamedIdMap<Text, Scout> = NamedIdMap.new(),
  players: NamedIdMap<Text, Player> = NamedIdMap.new(),
  reports: IdMap<Report> = IdMap.new(),
  authors: Groups<Scout, Report> = Groups.new(),
  subjects: Groups<Player, Report> = Groups.new(),
}
  // No link leads to a scout, a player or a report that's gone.
  claim @authors.joins(@scouts.by_id, @reports)
  claim @subjects.joins(@players.by_id, @reports)
  // Every report has a scout and a player. A Groups can't give it two.
  claim every report: Id<Report> {
    if @reports.has(report) {
      @authors.owner_of(report) is not none and @subjects.owner_of(report) is not none
    }
  }

pub fn Pool.new() -> Pool {
  claim every report: ReportId { not result.has_report(report) }
  claim every name: Text {
    result.find_scout(name) is none and result.find_player(name) is none
  }

  Pool {}
}

// Returns the scout who has this name, adding one if there's none.
pub fn Pool.find_or_add_scout(edit self, name: Str) -> ScoutId {
  claim @scout_name(result) == name and @find_scout(name) == result
  claim if (old self).find_scout(name) is some(known) { result == known }
  claim every other: Text {
    other == name or @find_scout(other) == (old self).find_scout(other)
  }

  claim identical(@players, old @players)
  claim every key: Id<Report> { @keeps(key, old self) }

  ScoutId { key: @scouts.find_or_add_by(name, _ => Scout {}), name }
}

// Returns the player who has this name, adding one if there's none.
pub fn Pool.find_or_add_player(edit self, name: Str) -> PlayerId {
  claim @player_name(result) == name and @find_player(name) == result
  claim if (old self).find_player(name) is some(known) { result == known }
  claim every other: Text {
    other == name or @find_player(other) == (old self).find_player(other)
  }

  claim identical(@scouts, old @scouts)
  claim every key: Id<Report> { @keeps(key, old self) }

  PlayerId { key: @players.find_or_add_by(name, _ => Player {}), name }
}

// Files a report on any form, with each field mapped onto the common scale.
pub fn Pool.add_report<F: Form>(edit self, scout: ScoutId, player: PlayerId, filled: F) -> ReportId
    fails BadField | BadReport {
  claim succeeds
    == (form.is_usable<F>()
      and (old self).has_scout(scout)
      and (old self).has_player(player)
      and not form.is_blank(filled))
  claim if succeeds {
    @ratings_of(result) is some(ratings) and form.are_ratings_of(ratings, filled)
  }

  claim if fails { identical(self, old self) }
  claim if succeeds { not (old @reports).has(result.key) }
  claim if succeeds { @scout_of(result) == scout and @player_of(result) == player }
  claim identical(@scouts, old @scouts) and identical(@players, old @players)
  claim if succeeds {
    every key: Id<Report> { key == result.key or @keeps(key, old self) }
  }

  @file(scout, player, form.ratings_in(filled))
}

fn Pool.file(edit self, scout: ScoutId, player: PlayerId, take ratings: List<Rating>) -> ReportId
    fails BadReport {
  claim succeeds == (@has_scout(scout) and @has_player(player) and old ratings.size > 0)
  claim if succeeds {
    @ratings_of(result) is some(filed) and identical(filed, old ratings[..])
  }

  claim if fails { identical(self, old self) }
  claim if succeeds { not (old @reports).has(result.key) }
  claim if succeeds { @scout_of(result) == scout and @player_of(result) == player }
  claim identical(@scouts, old @scouts) and identical(@players, old @players)
  claim if succeeds {
    every key: Id<Report> { key == result.key or @keeps(key, old self) }
  }

  if not @has_scout(scout) { fail :unknown_scout }
  if not @has_player(player) { fail :unknown_player }

  // A blank report would add to its scout's weight, with no evidence behind it.
  if ratings.is_empty() { fail :blank }

  fingerprint = fingerprint_of(scout.name, player.name, ratings)
  key = @reports.add(Report { ratings, fingerprint })
  @authors.put(scout.key, key)
  @subjects.put(player.key, key)
  ReportId { key, fingerprint }
}

// Removes a report, and returns false if it wasn't there. Its scout and its player stay.
pub fn Pool.remove_report(edit self, report: ReportId) -> Bool {
  claim result == (old self).has_report(report)
  claim not @has_report(report)
  claim if result { not @reports.has(report.key) }
  claim every key: Id<Report> { result and key == report.key or @keeps(key, old self) }
  claim identical(@scouts, old @scouts) and identical(@players, old @players)

  if not @has_report(report) { return false }

  _ = @authors.remove_member(report.key)
  _ = @subjects.remove_member(report.key)
  @reports.remove(report.key) is not none
}

// Removes a scout and all of that scout's reports, and returns false if the scout wasn't there.
pub fn Pool.remove_scout(edit self, scout: ScoutId) -> Bool {
  claim terminates
  claim result == (old self).has_scout(scout)
  claim not @has_scout(scout)
  claim every name: Text {
    @find_scout(name)
      == if result and name == scout.name { none } else { (old self).find_scout(name) }
  }

  claim identical(@players, old @players)
  claim every key: Id<Report> {
    if result and (old @authors).owner_of(key) == scout.key {
      not @reports.has(key)
    } else {
      @keeps(key, old self)
    }
  }

  if not @has_scout(scout) { return false }

  @remove_reports_of(:scout(scout.key))
  @scouts.remove(scout.key) is not none
}

// Removes a player and all the reports on that player, and returns false if the player wasn't
// there.
pub fn Pool.remove_player(edit self, player: PlayerId) -> Bool {
  claim terminates
  claim result == (old self).has_player(player)
  claim not @has_player(player)
  claim every name: Text {
    @find_player(name)
      == if result and name == player.name { none } else { (old self).find_player(name) }
  }

  claim identical(@scouts, old @scouts)
  claim every key: Id<Report> {
    if result and (old @subjects).owner_of(key) == player.key {
      not @reports.has(key)
    } else {
      @keeps(key, old self)
    }
  }

  if not @has_player(player) { return false }

  @remove_reports_of(:player(player.key))
  @players.remove(player.key) is not none
}

fn Pool.remove_reports_of(edit self, entry: Entry) {
  claim terminates
  claim identical(@scouts, old @scouts) and identical(@players, old @players)
  claim every key: Id<Report> {
    if (old self).belongs_to(key, entry) { not @reports.has(key) } else { @keeps(key, old self) }
  }

  reports = copy @reports_of(entry)
  for at, report in reverse reports {
    invariant every key: Id<Report> {
      if reports[at..].has(key) { not @reports.has(key) } else { @keeps(key, old self) }
    }

    _ = @remove_report(@report_id(report))
  }
}

fn Pool.reports_of(self, entry: Entry) -> [Id<Report>] {
  match entry {
    :scout(scout) => @authors.members_of(scout)
    :player(player) => @subjects.members_of(player)
  }
}

pub fn Pool.find_scout(self, name: Str) -> ScoutId? {
  claim if result is some(scout) { scout.name == name and @scout_name(scout) == name }

  ScoutId { key: try @scouts.find(name), name }
}

pub fn Pool.find_player(self, name: Str) -> PlayerId? {
  claim if result is some(player) { player.name == name and @player_name(player) == name }

  PlayerId { key: try @players.find(name), name }
}

pub fn Pool.scout_name(self, scout: ScoutId) -> Str? {
  // An id finds nobody but the scout that it names, whichever pool made it.
  claim (result is not none) == @has_scout(scout)
  claim if result is some(name) { name == scout.name }

  if @has_scout(scout) { @scouts.name_of(scout.key) } else { none }
}

pub fn Pool.player_name(self, player: PlayerId) -> Str? {
  // An id finds nobody but the player that it names, whichever pool made it.
  claim (result is not none) == @has_player(player)
  claim if result is some(name) { name == player.name }

  if @has_player(player) { @players.name_of(player.key) } else { none }
}

pub fn Pool.has_report(self, report: ReportId) -> Bool {
  @reports.get(report.key)?.fingerprint == report.fingerprint
}

// Returns the scout who filed a report, or none if the report isn't in the pool.
pub fn Pool.scout_of(self, report: ReportId) -> ScoutId? {
  claim (result is not none) == @has_report(report)
  claim if result is some(scout) { @scout_name(scout) is not none }

  if not @has_report(report) { return none }
  key = try @authors.owner_of(report.key)
  proof name_finds(@scouts, key)
  ScoutId { key, name: @scouts.name_of(key) }
}

// Returns the player that a report is about, or none if the report isn't in the pool.
pub fn Pool.player_of(self, report: ReportId) -> PlayerId? {
  claim (result is not none) == @has_report(report)
  claim if result is some(player) { @player_name(player) is not none }

  if not @has_report(report) { return none }
  key = try @subjects.owner_of(report.key)
  proof name_finds(@players, key)
  PlayerId { key, name: @players.name_of(key) }
}

// Returns a report's ratings before any correction, or none if the report isn't in the pool.
pub fn Pool.ratings_of(self, report: ReportId) -> [Rating]? {
  if @has_report(report) { @reports.at(report.key).ratings } else { none }
}

pub fn Pool.reports_by(self, scout: ScoutId) -> List<ReportId> {
  claim every report: ReportId { result.has(report) == (@scout_of(report) == scout) }

  if not @has_scout(scout) { return [] }
  @authors.members_of(scout.key).map(key => @report_id(key))
}

pub fn Pool.reports_on(self, player: PlayerId) -> List<ReportId> {
  claim every report: ReportId { result.has(report) == (@player_of(report) == player) }

  if not @has_player(player) { return [] }
  @subjects.members_of(player.key).map(key => @report_id(key))
}
