// The steps that generated tests play on a pool, and a plain record of what should then be in it.
// Each model chooses its own variants for the names, and for what's filled in on a form.
import calibrator { BadField, BadReport, Pool, ReportId }

pub trait Fileable {
  file_in(self, edit pool: Pool, scout: Str, player: Str) -> ReportId fails BadField | BadReport
}

pub data Filing<Scout, Player, Filled> { scout: Scout, player: Player, filled: Filled }

pub fn Filing.add_to<Scout: Shown, Player: Shown, Filled: Fileable>(
  self,
  edit pool: Pool,
) -> ReportId {
  @filled.file_in(edit pool, "{@scout}", "{@player}")
}

pub type Step<Scout, Player, Filled> =
  | add(List<Filing<Scout, Player, Filled>>)
  // This picks from every id that was ever given out, so the report may be gone already.
  | remove_report(u8)
  | remove_scout(Scout)
  | remove_player(Player)
  | rename_scout(Scout, Scout)
  | rename_player(Player, Player)

data Filed<Scout, Player, Filled> { id: ReportId, filing: Filing<Scout, Player, Filled> }

// A pool, with the names and the reports that it should have.
pub type Run<Scout: Shown + Equal + Plain, Player: Shown + Equal + Plain, Filled: Fileable + Plain> {
  pub readonly pool: Pool = Pool.new(),
  pub readonly scouts: Set<Text> = Set(),
  pub readonly players: Set<Text> = Set(),
  filed: List<Filed<Scout, Player, Filled>> = [],
  issued: List<ReportId> = [],
}

pub fn Run.new() -> Run<Scout, Player, Filled> { Run {} }

// Returns the reports that should be in the pool, in the order that they were filed.
pub fn Run.filings(self) -> List<Filing<Scout, Player, Filled>> {
  @filed.map(report => report.filing)
}

// Takes a step in both the pool and the record, and expects their links to agree.
pub fn Run.play(edit self, step: Step<Scout, Player, Filled>) {
  match step {
    :add(filings) => for filing in filings { @add(filing) }
    :remove_report(pick) => if not @issued.is_empty() {
      @remove_report(@issued[Int(pick) % @issued.size])
    }
    :remove_scout(scout) => @remove_scout(scout)
    :remove_player(player) => @remove_player(player)
    :rename_scout(wrong, right) => if @scouts.has("{wrong}") { @rename_scout(wrong, right) }
    :rename_player(wrong, right) => if @players.has("{wrong}") { @rename_player(wrong, right) }
  }

  for id in @issued { expect @pool.has_report(id) == @is_filed(id) }
  for report in @filed {
    expect @pool.scout_of(report.id) is some(scout)
      and @pool.scout_name(scout) == "{report.filing.scout}"
    expect @pool.player_of(report.id) is some(player)
      and @pool.player_name(player) == "{report.filing.player}"
  }
}

fn Run.is_filed(self, id: ReportId) -> Bool { @filed.any(report => report.id == id) }

fn Run.add(edit self, filing: Filing<Scout, Player, Filled>) {
  id = filing.add_to(edit @pool)
  @filed.push(Filed { id, filing })
  @issued.push(id)
  @scouts.add("{filing.scout}")
  @players.add("{filing.player}")
}

fn Run.remove_report(edit self, id: ReportId) {
  expect @pool.remove_report(id) == @is_filed(id)
  @filed.retain(report => report.id != id)
}

fn Run.remove_scout(edit self, scout: Scout) {
  if @pool.find_scout("{scout}") is some(id) { expect @pool.remove_scout(id) }
  @filed.retain(report => report.filing.scout != scout)
  @scouts.retain(name => name != "{scout}")
}

fn Run.remove_player(edit self, player: Player) {
  if @pool.find_player("{player}") is some(id) { expect @pool.remove_player(id) }
  @filed.retain(report => report.filing.player != player)
  @players.retain(name => name != "{player}")
}

fn Run.rename_scout(edit self, wrong: Scout, right: Scout) {
  id = @pool.find_scout("{wrong}") else panic("{wrong} was added")
  before = @pool.reports_by(id)
  renamed = @pool.rename_scout(id, "{right}")
  @follow_ids(before, @pool.reports_by(renamed))
  for edit report in @filed {
    if report.filing.scout == wrong { report.filing.scout = right }
  }

  @scouts.retain(name => name != "{wrong}")
  @scouts.add("{right}")
}

fn Run.rename_player(edit self, wrong: Player, right: Player) {
  id = @pool.find_player("{wrong}") else panic("{wrong} was added")
  before = @pool.reports_on(id)
  renamed = @pool.rename_player(id, "{right}")
  @follow_ids(before, @pool.reports_on(renamed))
  for edit report in @filed {
    if report.filing.player == wrong { report.filing.player = right }
  }

  @players.retain(name => name != "{wrong}")
  @players.add("{right}")
}

// Gives each report that a rename moved its new id. Those reports keep their order, and come last.
fn Run.follow_ids(edit self, before: [ReportId], after: [ReportId]) {
  for at, id in after[after.size - before.size..] {
    edit report = @filed.first_where(report => report.id == before[at]) else panic("it was filed")
    report.id = id
    @issued.push(id)
  }
}
