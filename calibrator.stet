// Pools scouting reports that use different rating scales, and corrects for each scout's leniency.

pub module

part calibration

import idmap { Groups, Id, IdMap, NamedIdMap }
import ./form
import ./scale
import ./shrinkage
import ./tally { Tally }

// A number with nine decimal places. `F64(x)` converts one.
pub type Fraction = scale.Fraction

// A place on the common scale, from 0 to 1.
pub type Grade = scale.Grade

// The difference between two grades, from -1 to 1.
pub type Offset = scale.Offset

// A record whose fields are rated. A `data` record is one as it stands. It only needs a line to
// leave a field out, or to pool one under another name:
//
//     CollegeForm is Form { speed as "pace"; skip remarks }
pub trait Form = form.Form

pub type Field = form.Field
pub type Scale = scale.Scale
pub type Rating = form.Rating
pub type BadField = form.BadField
pub type Fault = form.Fault

// Returns a form's rated fields and their ranges, or refuses the first field that can't be rated.
// Keep the result in a constant to have a bad form stop the build.
pub fn fields_of<F: Form>() -> List<Field> fails BadField { form.fields_of<F>() }

pub type Scout {}
pub type Player {}
pub type Report { ratings: List<Rating> }

// An id belongs to the pool that made it, and finds nothing once its subject has been removed.
pub type ScoutId = Id<Scout>
pub type PlayerId = Id<Player>
pub type ReportId = Id<Report>

pub type BadReport = unknown_scout | unknown_player | blank

BadReport is Shown {
  fn text(self) -> Text {
    match self {
      :unknown_scout => "the report's scout isn't in the pool"
      :unknown_player => "the report's player isn't in the pool"
      :blank => "the report rates nothing"
    }
  }
}

// Scouts, players and the reports that link them.
pub type Pool {
  scouts: NamedIdMap<Text, Scout> = NamedIdMap.new(),
  players: NamedIdMap<Text, Player> = NamedIdMap.new(),
  reports: IdMap<Report> = IdMap.new(),
  authors: Groups<Scout, Report> = Groups.new(),
  subjects: Groups<Player, Report> = Groups.new(),
}
  // No link leads to a scout, a player or a report that's gone.
  claim @authors.joins(@scouts.by_id, @reports)
  claim @subjects.joins(@players.by_id, @reports)
  // Every report has a scout and a player. A Groups can't give it two.
  claim every report: ReportId {
    if @reports.has(report) {
      @authors.owner_of(report) is not none and @subjects.owner_of(report) is not none
    }
  }

pub fn Pool.new() -> Pool {
  claim every report: ReportId { not result.has_report(report) }

  Pool {}
}

// Returns the scout who has this name, adding one if there's none.
pub fn Pool.find_or_add_scout(edit self, name: Str) -> ScoutId {
  claim @scout_name(result) is not none

  @scouts.find_or_add_by(name, _ => Scout {})
}

// Returns the player who has this name, adding one if there's none.
pub fn Pool.find_or_add_player(edit self, name: Str) -> PlayerId {
  claim @player_name(result) is not none

  @players.find_or_add_by(name, _ => Player {})
}

// Files a report on any form, with each field mapped onto the common scale.
pub fn Pool.add_report<F: Form>(edit self, scout: ScoutId, player: PlayerId, filled: F) -> ReportId
    fails BadField | BadReport {
  claim if fails { identical(self, old self) }
  claim if succeeds { not (old self).has_report(result) }
  claim if succeeds { @scout_of(result) == scout and @player_of(result) == player }
  claim if succeeds {
    every other: ReportId { other == result or @keeps(other, old self) }
  }

  @file(scout, player, form.ratings_in(filled))
}

fn Pool.file(edit self, scout: ScoutId, player: PlayerId, take ratings: List<Rating>) -> ReportId
    fails BadReport {
  claim succeeds == (@scouts.has(scout) and @players.has(player) and old ratings.size > 0)
  claim if fails { identical(self, old self) }
  claim if succeeds { not (old self).has_report(result) }
  claim if succeeds { @scout_of(result) == scout and @player_of(result) == player }
  claim if succeeds {
    every other: ReportId { other == result or @keeps(other, old self) }
  }

  if not @scouts.has(scout) { fail :unknown_scout }
  if not @players.has(player) { fail :unknown_player }

  // A blank report would add to its scout's weight, with no evidence behind it.
  if ratings.is_empty() { fail :blank }

  report = @reports.add(Report { ratings })
  @authors.put(scout, report)
  @subjects.put(player, report)
  report
}

// Removes a report, and returns false if it wasn't there. Its scout and its player stay.
pub fn Pool.remove_report(edit self, report: ReportId) -> Bool {
  claim result == (old self).has_report(report)
  claim not @has_report(report)
  claim every other: ReportId { other == report or @keeps(other, old self) }
  claim identical(@scouts, old @scouts) and identical(@players, old @players)

  _ = @authors.remove_member(report)
  _ = @subjects.remove_member(report)
  @reports.remove(report) is not none
}

// Removes a scout and all of that scout's reports, and returns false if the scout wasn't there.
pub fn Pool.remove_scout(edit self, scout: ScoutId) -> Bool {
  claim result == ((old self).scout_name(scout) is not none)
  claim @scout_name(scout) is none
  claim every report: ReportId {
    if (old self).scout_of(report) == scout {
      not @has_report(report)
    } else {
      @keeps(report, old self)
    }
  }

  while @authors.members_of(scout).last() is some(report) {
    decreases @reports.size()

    _ = @remove_report(report)
  }

  @scouts.remove(scout) is not none
}

// Removes a player and all the reports on that player, and returns false if the player wasn't
// there.
pub fn Pool.remove_player(edit self, player: PlayerId) -> Bool {
  claim result == ((old self).player_name(player) is not none)
  claim @player_name(player) is none
  claim every report: ReportId {
    if (old self).player_of(report) == player {
      not @has_report(report)
    } else {
      @keeps(report, old self)
    }
  }

  while @subjects.members_of(player).last() is some(report) {
    decreases @reports.size()

    _ = @remove_report(report)
  }

  @players.remove(player) is not none
}

pub fn Pool.find_scout(self, name: Str) -> ScoutId? { @scouts.find(name) }
pub fn Pool.find_player(self, name: Str) -> PlayerId? { @players.find(name) }

pub fn Pool.scout_name(self, scout: ScoutId) -> Str? {
  if @scouts.has(scout) { @scouts.name_of(scout) } else { none }
}

pub fn Pool.player_name(self, player: PlayerId) -> Str? {
  if @players.has(player) { @players.name_of(player) } else { none }
}

pub fn Pool.has_report(self, report: ReportId) -> Bool { @reports.has(report) }

// Returns the scout who filed a report, or none if the report isn't in the pool.
pub fn Pool.scout_of(self, report: ReportId) -> ScoutId? {
  claim (result is not none) == @has_report(report)
  claim if result is some(scout) { @scout_name(scout) is not none }

  @authors.owner_of(report)
}

// Returns the player that a report is about, or none if the report isn't in the pool.
pub fn Pool.player_of(self, report: ReportId) -> PlayerId? {
  claim (result is not none) == @has_report(report)
  claim if result is some(player) { @player_name(player) is not none }

  @subjects.owner_of(report)
}

// Returns a report's ratings before any correction, or none if the report isn't in the pool.
pub fn Pool.ratings_of(self, report: ReportId) -> [Rating]? { (try @reports.get(report)).ratings }

pub fn Pool.reports_by(self, scout: ScoutId) -> [ReportId] {
  claim every report: ReportId { result.has(report) == (@scout_of(report) == scout) }

  @authors.members_of(scout)
}

pub fn Pool.reports_on(self, player: PlayerId) -> [ReportId] {
  claim every report: ReportId { result.has(report) == (@player_of(report) == player) }

  @subjects.members_of(player)
}

// Says that a report is as it was in an earlier pool: absent from both, or the same in both.
spec fn Pool.keeps(self, report: ReportId, earlier: Pool) -> Bool {
  @scout_of(report) == earlier.scout_of(report)
    and @player_of(report) == earlier.player_of(report)
    and identical(@reports.get(report), earlier.reports.get(report))
}
