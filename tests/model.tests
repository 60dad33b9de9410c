// Compares the package with a plain list of marks, worked out in floats from the formulas in
// README.md. The model calls nothing of the package's.
import calibrator { BadField, BadReport, Calibration, Fraction, Pool, ReportId }
import ./samples { College, OutOfTen, Percent, Pro, Scouting, Youth, file }
import ./steps { Fileable, Run }

// With so few names, steps often meet the same scout or player.
type Scout = ann | bo | cy
type Player = kai | lou | max

type Filled = pro(Scouting, Scouting) | college(OutOfTen, OutOfTen) | youth(Percent, Percent?)

Filled is Fileable {
  fn file_in(self, edit pool: Pool, scout: Str, player: Str) -> ReportId
      fails BadField | BadReport {
    match self {
      :pro(pace, passing) => file(edit pool, scout, player, Pro { pace, passing })
      :college(pace, vision) => file(edit pool, scout, player, College { pace, vision })
      :youth(passing, vision) => file(edit pool, scout, player, Youth { passing, vision })
    }
  }
}

type Filing = steps.Filing<Scout, Player, Filled>
type Step = steps.Step<Scout, Player, Filled>

fn grade_in(filing: Filing, field: Str) -> F64? {
  match (filing.filled, field) {
    (:pro(mark, _), "pace") | (:pro(_, mark), "passing") => F64(mark - 20) / 60.0
    (:college(mark, _), "pace") | (:college(_, mark), "vision") => F64(mark - 1) / 9.0
    (:youth(mark, _), "passing") => F64(mark) / 100.0
    (:youth(_, some(mark)), "vision") => F64(mark) / 100.0
    else => none
  }
}

const fields = ["pace", "passing", "vision"]

fn mean(values: [F64]) -> F64? {
  if values.is_empty() { none } else { values.sum() / F64(values.size) }
}

fn raw_mean(filings: [Filing]) -> F64? {
  mean(filings.flat_map(filing => fields.filter_map(field => grade_in(filing, field))))
}

fn weight(filings: [Filing], scout: Scout, prior: Int) -> F64 {
  filed = filings.count(filing => filing.scout == scout)
  if filed == 0 { 0.0 } else { F64(filed) / F64(filed + prior) }
}

fn leniency(filings: [Filing], scout: Scout, prior: Int) -> F64 {
  own = raw_mean(filings.filter(filing => filing.scout == scout)) else return 0.0
  all = raw_mean(filings) else panic("the scout has filed")
  weight(filings, scout, prior) * (own - all)
}

// The roundings on the way to a corrected grade add up to at most 4.5 billionths.
fn is_close(found: Fraction?, expected: F64?) -> Bool {
  match (found, expected) {
    (some(a), some(b)) => (F64(a) - b).abs() <= 5e-9
    (none, none) => true
    else => false
  }
}

fn expect_scouts(calibration: Calibration, filings: [Filing], prior: Int) {
  expect is_close(calibration.pool_mean, raw_mean(filings))
  for scout in Scout.all {
    found = calibration.scouts.get(scout.name) else continue
    own = filings.filter(filing => filing.scout == scout)
    expect found.reports == own.size
    expect is_close(found.raw_mean, raw_mean(own))
    expect is_close(found.weight, weight(filings, scout, prior))
    expect is_close(found.leniency, leniency(filings, scout, prior))
  }
}

fn expect_players(calibration: Calibration, filings: [Filing], prior: Int) {
  for player in Player.all {
    grades = calibration.players.get(player.name) else continue
    for field in fields {
      rated =
        filings.filter(filing => filing.player == player and grade_in(filing, field) is not none)
      expect grades.has(field) == not rated.is_empty()
      found = grades.get(field) else continue
      raw = mean(rated.filter_map(filing => grade_in(filing, field))) else panic("it's rated")
      correction =
        mean(rated.map(filing => leniency(filings, filing.scout, prior))) else panic("it's rated")
      expect found.reports == rated.size
      expect is_close(found.raw, raw) and is_close(found.correction, correction)
      expect is_close(found.corrected, (raw - correction).clamp(0.0, 1.0))
    }
  }
}

type Steps = List<Step> where it.size <= 12

test "a pool agrees with a plain list, as reports come and go" (played: Steps, prior: u8) {
  var run = Run<Scout, Player, Filled>.new()
  for step in played {
    run.play(step)
    calibration = run.pool.calibrate(prior)
    expect Set.of(calibration.scouts.keys()) == run.scouts
    expect Set.of(calibration.players.keys()) == run.players
    expect_scouts(calibration, run.filings(), prior)
    expect_players(calibration, run.filings(), prior)
  }
}

test "the order that reports arrive in changes nothing" (filings: List<Filing>) {
  var forward = Pool.new(), backward = Pool.new()
  for filing in filings { _ = filing.add_to(edit forward) }
  for filing in filings.reversed() { _ = filing.add_to(edit backward) }
  expect forward.calibrate() == backward.calibrate()
  expect forward.calibrate_on_shared_players() == backward.calibrate_on_shared_players()
}

type Rename = Step where it is :rename_scout(_, _) | :rename_player(_, _)
type Rounds = List<(List<Filing>, Rename)> where it.size <= 6

test "after a rename, the grades are exactly as if the right name had been used from the start" (
  rounds: Rounds,
  prior: u8,
) {
  var run = Run<Scout, Player, Filled>.new()
  for (filings, rename) in rounds {
    run.play(:add(filings))
    run.play(rename)

    var plain = Pool.new()
    for filing in run.filings() { _ = filing.add_to(edit plain) }
    expect run.pool.calibrate(prior) == plain.calibrate(prior)
    expect run.pool.calibrate_on_shared_players(prior) == plain.calibrate_on_shared_players(prior)
  }
}

data Unranged { pace: Scouting, grit: Int }

test "a report that's refused or removed leaves the grades exactly as they were" (
  filings: List<Filing>,
  extra: Filing,
  place: u8,
) {
  var plain = Pool.new(), pool = Pool.new()
  _ = plain.find_or_add_scout(extra.scout.name)
  _ = plain.find_or_add_player(extra.player.name)
  for filing in filings { _ = filing.add_to(edit plain) }

  split = Int(place) % (filings.size + 1)
  for filing in filings[..split] { _ = filing.add_to(edit pool) }
  report = extra.add_to(edit pool)
  for filing in filings[split..] { _ = filing.add_to(edit pool) }
  scout = pool.find_or_add_scout(extra.scout.name)
  player = pool.find_or_add_player(extra.player.name)
  expect pool.add_report(scout, player, Unranged { pace: 80, grit: 1 }) fails BadField { .. }
  expect pool.add_report(scout, player, Youth {}) fails :blank
  expect pool.remove_report(report)
  expect pool.calibrate() == plain.calibrate()
  expect pool.calibrate_on_shared_players() == plain.calibrate_on_shared_players()
}

test "a scout who filed every report has nobody to differ from, and changes no grade" (
  filings: List<Filing>,
  prior: u8,
) {
  var pool = Pool.new()
  for filing in filings { _ = Filing { ..filing, scout: :ann }.add_to(edit pool) }
  for _, grades in pool.calibrate(prior).players {
    for _, grade in grades {
      expect grade.correction == 0 and grade.corrected == grade.raw
    }
  }
}

test "an id from another pool finds nothing, or just what it found there" (
  here: List<Filing>,
  shared: Filing,
  there: List<Filing>,
) {
  var ours = Pool.new(), theirs = Pool.new()
  for filing in [shared] + here { _ = filing.add_to(edit ours) }
  for filing in [shared] + there {
    report = filing.add_to(edit theirs)
    scout = theirs.find_or_add_scout(filing.scout.name)
    player = theirs.find_or_add_player(filing.player.name)
    if ours.scout_name(scout) is some(name) { expect name == filing.scout.name }
    if ours.player_name(player) is some(name) { expect name == filing.player.name }
    if ours.ratings_of(report) is some(ratings) {
      expect theirs.ratings_of(report) is some(expected) and ratings == expected
      expect ours.scout_of(report)?.name == scout.name
        and ours.player_of(report)?.name == player.name
    }
  }
}
