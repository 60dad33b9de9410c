// Pools scouting reports that use different rating scales, and corrects for each scout's leniency.

pub module

part calibration, ids

import fnv
import idmap { Groups, Id, IdMap, NamedIdMap }
import splitmix
import ./form
import ./scale
import ./shrinkage
import ./tally { Tally }

// A number with nine decimal places. `F64(x)` converts one.
pub type Fraction = scale.Fraction

// A place on the common scale, from 0 to 1.
pub type Grade = scale.Grade

// The difference between two grades, from -1 to 1.
pub type Offset = scale.Offset

// A record whose fields are rated. A `data` record is one as it stands. It only needs a line to
// leave a field out, or to pool one under another name:
//
//     CollegeForm is Form { speed as "pace"; skip remarks }
pub trait Form = form.Form

pub type Field = form.Field
pub type Scale = scale.Scale
pub type Rating = form.Rating
pub type BadField = form.BadField
pub type Fault = form.Fault

// Returns a form's rated fields and their ranges, or refuses the first field that can't be rated.
// Keep the result in a constant to have a bad form stop the build.
pub fn fields_of<F: Form>() -> List<Field> fails BadField { form.fields_of<F>() }

pub type Scout {}
pub type Player {}
pub type Report { ratings: List<Rating>, fingerprint: u64 }

pub type BadReport = unknown_scout | unknown_player | blank

BadReport is Shown {
  fn text(self) -> Text {
    match self {
      :unknown_scout => "the report's scout isn't in the pool"
      :unknown_player => "the report's player isn't in the pool"
      :blank => "the report rates nothing"
    }
  }
}

// Scouts, players and the reports that link them.
pub type Pool {
  scouts: NamedIdMap<Text, Scout> = NamedIdMap.new(),
  players: NamedIdMap<Text, Player> = NamedIdMap.new(),
  reports: IdMap<Report> = IdMap.new(),
  authors: Groups<Scout, Report> = Groups.new(),
  subjects: Groups<Player, Report> = Groups.new(),
}
  // No link leads to a scout, a player or a report that's gone.
  claim @authors.joins(@scouts.by_id, @reports)
  claim @subjects.joins(@players.by_id, @reports)
  // Every report has a scout and a player. A Groups can't give it two.
  claim every report: Id<Report> {
    if @reports.has(report) {
      @authors.owner_of(report) is not none and @subjects.owner_of(report) is not none
    }
  }

pub fn Pool.new() -> Pool {
  claim every report: ReportId { not result.has_report(report) }

  Pool {}
}

// Returns the scout who has this name, adding one if there's none.
pub fn Pool.find_or_add_scout(edit self, name: Str) -> ScoutId {
  claim @scout_name(result) == name

  ScoutId { key: @scouts.find_or_add_by(name, _ => Scout {}), name }
}

// Returns the player who has this name, adding one if there's none.
pub fn Pool.find_or_add_player(edit self, name: Str) -> PlayerId {
  claim @player_name(result) == name

  PlayerId { key: @players.find_or_add_by(name, _ => Player {}), name }
}

// Files a report on any form, with each field mapped onto the common scale.
pub fn Pool.add_report<F: Form>(edit self, scout: ScoutId, player: PlayerId, filled: F) -> ReportId
    fails BadField | BadReport {
  claim if fails { identical(self, old self) }
  claim if succeeds { not (old self).has_report(result) }
  claim if succeeds { @scout_of(result) == scout and @player_of(result) == player }
  claim if succeeds {
    every other: ReportId { other == result or @keeps(other, old self) }
  }

  @file(scout, player, form.ratings_in(filled))
}

fn Pool.file(edit self, scout: ScoutId, player: PlayerId, take ratings: List<Rating>) -> ReportId
    fails BadReport {
  claim succeeds == (@has_scout(scout) and @has_player(player) and old ratings.size > 0)
  claim if fails { identical(self, old self) }
  claim if succeeds { not (old self).has_report(result) }
  claim if succeeds { @scout_of(result) == scout and @player_of(result) == player }
  claim if succeeds {
    every other: ReportId { other == result or @keeps(other, old self) }
  }

  if not @has_scout(scout) { fail :unknown_scout }
  if not @has_player(player) { fail :unknown_player }

  // A blank report would add to its scout's weight, with no evidence behind it.
  if ratings.is_empty() { fail :blank }

  fingerprint = fingerprint_of(scout.name, player.name, ratings)
  key = @reports.add(Report { ratings, fingerprint })
  @authors.put(scout.key, key)
  @subjects.put(player.key, key)
  ReportId { key, fingerprint }
}

// Removes a report, and returns false if it wasn't there. Its scout and its player stay.
pub fn Pool.remove_report(edit self, report: ReportId) -> Bool {
  claim result == (old self).has_report(report)
  claim not @has_report(report)
  claim every other: ReportId { other == report or @keeps(other, old self) }
  claim identical(@scouts, old @scouts) and identical(@players, old @players)

  if not @has_report(report) { return false }

  _ = @authors.remove_member(report.key)
  _ = @subjects.remove_member(report.key)
  @reports.remove(report.key) is not none
}

// Removes a scout and all of that scout's reports, and returns false if the scout wasn't there.
pub fn Pool.remove_scout(edit self, scout: ScoutId) -> Bool {
  claim result == ((old self).scout_name(scout) is not none)
  claim @scout_name(scout) is none
  claim every report: ReportId {
    if (old self).scout_of(report) == scout {
      not @has_report(report)
    } else {
      @keeps(report, old self)
    }
  }

  if not @has_scout(scout) { return false }

  while @authors.members_of(scout.key).last() is some(key) {
    decreases @reports.size()

    _ = @remove_report(@report_id(key))
  }

  @scouts.remove(scout.key) is not none
}

// Removes a player and all the reports on that player, and returns false if the player wasn't
// there.
pub fn Pool.remove_player(edit self, player: PlayerId) -> Bool {
  claim result == ((old self).player_name(player) is not none)
  claim @player_name(player) is none
  claim every report: ReportId {
    if (old self).player_of(report) == player {
      not @has_report(report)
    } else {
      @keeps(report, old self)
    }
  }

  if not @has_player(player) { return false }

  while @subjects.members_of(player.key).last() is some(key) {
    decreases @reports.size()

    _ = @remove_report(@report_id(key))
  }

  @players.remove(player.key) is not none
}

pub fn Pool.find_scout(self, name: Str) -> ScoutId? {
  ScoutId { key: try @scouts.find(name), name }
}

pub fn Pool.find_player(self, name: Str) -> PlayerId? {
  PlayerId { key: try @players.find(name), name }
}

pub fn Pool.scout_name(self, scout: ScoutId) -> Str? {
  if @has_scout(scout) { @scouts.name_of(scout.key) } else { none }
}

pub fn Pool.player_name(self, player: PlayerId) -> Str? {
  if @has_player(player) { @players.name_of(player.key) } else { none }
}

pub fn Pool.has_report(self, report: ReportId) -> Bool {
  @reports.get(report.key)?.fingerprint == report.fingerprint
}

// Returns the scout who filed a report, or none if the report isn't in the pool.
pub fn Pool.scout_of(self, report: ReportId) -> ScoutId? {
  claim (result is not none) == @has_report(report)
  claim if result is some(scout) { @scout_name(scout) is not none }

  if not @has_report(report) { return none }
  key = try @authors.owner_of(report.key)
  ScoutId { key, name: @scouts.name_of(key) }
}

// Returns the player that a report is about, or none if the report isn't in the pool.
pub fn Pool.player_of(self, report: ReportId) -> PlayerId? {
  claim (result is not none) == @has_report(report)
  claim if result is some(player) { @player_name(player) is not none }

  if not @has_report(report) { return none }
  key = try @subjects.owner_of(report.key)
  PlayerId { key, name: @players.name_of(key) }
}

// Returns a report's ratings before any correction, or none if the report isn't in the pool.
pub fn Pool.ratings_of(self, report: ReportId) -> [Rating]? {
  if @has_report(report) { @reports.at(report.key).ratings } else { none }
}

pub fn Pool.reports_by(self, scout: ScoutId) -> List<ReportId> {
  claim every report: ReportId { result.has(report) == (@scout_of(report) == scout) }

  if not @has_scout(scout) { return [] }
  @authors.members_of(scout.key).map(key => @report_id(key))
}

pub fn Pool.reports_on(self, player: PlayerId) -> List<ReportId> {
  claim every report: ReportId { result.has(report) == (@player_of(report) == player) }

  if not @has_player(player) { return [] }
  @subjects.members_of(player.key).map(key => @report_id(key))
}

// Says that a report is as it was in an earlier pool: absent from both, or the same in both.
spec fn Pool.keeps(self, report: ReportId, earlier: Pool) -> Bool {
  @scout_of(report) == earlier.scout_of(report)
    and @player_of(report) == earlier.player_of(report)
    and identical(@ratings_of(report), earlier.ratings_of(report))
}
