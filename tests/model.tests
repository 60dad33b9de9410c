// Compares the package with a plain list of marks, worked out in floats from the formulas in
// README.md. The model calls nothing of the package's.
import calibrator { Calibration, Fraction }
import ./filings { Filing, Player, Run, Scout, Step }

fn grade_in(filing: Filing, field: Str) -> F64? {
  match (filing.filled, field) {
    (:pro(mark, _), "pace") | (:pro(_, mark), "passing") => F64(mark - 20) / 60.0
    (:college(mark, _), "pace") | (:college(_, mark), "vision") => F64(mark - 1) / 9.0
    (:youth(mark, _), "passing") => F64(mark) / 100.0
    (:youth(_, some(mark)), "vision") => F64(mark) / 100.0
    else => none
  }
}

const fields = ["pace", "passing", "vision"]

fn mean(values: [F64]) -> F64? {
  if values.is_empty() { none } else { values.sum() / F64(values.size) }
}

fn raw_mean(filings: [Filing]) -> F64? {
  mean(filings.flat_map(filing => fields.filter_map(field => grade_in(filing, field))))
}

fn weight(filings: [Filing], scout: Scout, prior: Int) -> F64 {
  filed = filings.count(filing => filing.scout == scout)
  if filed == 0 { 0.0 } else { F64(filed) / F64(filed + prior) }
}

fn leniency(filings: [Filing], scout: Scout, prior: Int) -> F64 {
  own = raw_mean(filings.filter(filing => filing.scout == scout)) else return 0.0
  all = raw_mean(filings) else panic("the scout has filed")
  weight(filings, scout, prior) * (own - all)
}

// The roundings on the way to a corrected grade add up to at most 4.5 billionths.
fn is_close(found: Fraction?, expected: F64?) -> Bool {
  match (found, expected) {
    (some(a), some(b)) => (F64(a) - b).abs() <= 5e-9
    (none, none) => true
    else => false
  }
}

fn expect_scouts(calibration: Calibration, filings: [Filing], prior: Int) {
  expect is_close(calibration.pool_mean, raw_mean(filings))
  for scout in Scout.all {
    found = calibration.scouts.get(scout.name) else continue
    own = filings.filter(filing => filing.scout == scout)
    expect found.reports == own.size
    expect is_close(found.raw_mean, raw_mean(own))
    expect is_close(found.weight, weight(filings, scout, prior))
    expect is_close(found.leniency, leniency(filings, scout, prior))
  }
}

fn expect_players(calibration: Calibration, filings: [Filing], prior: Int) {
  for player in Player.all {
    grades = calibration.players.get(player.name) else continue
    for field in fields {
      rated =
        filings.filter(filing => filing.player == player and grade_in(filing, field) is not none)
      expect grades.has(field) == not rated.is_empty()
      found = grades.get(field) else continue
      raw = mean(rated.filter_map(filing => grade_in(filing, field))) else panic("it's rated")
      correction =
        mean(rated.map(filing => leniency(filings, filing.scout, prior))) else panic("it's rated")
      expect found.reports == rated.size
      expect is_close(found.raw, raw) and is_close(found.correction, correction)
      expect is_close(found.corrected, (raw - correction).clamp(0.0, 1.0))
    }
  }
}

type Steps = List<Step> where it.size <= 12

test "a pool agrees with a plain list, as reports come and go" (played: Steps, prior: u8) {
  var run = Run.new()
  for step in played {
    run.play(step)
    calibration = run.pool.calibrate(prior)
    expect Set.of(calibration.scouts.keys()) == run.scouts
    expect Set.of(calibration.players.keys()) == run.players
    expect_scouts(calibration, run.filings(), prior)
    expect_players(calibration, run.filings(), prior)
  }
}
