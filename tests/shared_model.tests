// Compares calibrating on shared players with a plain list of grades, which is searched afresh for
// every figure. The model is exact, in billionths, and calls nothing of the package's.
import calibrator { BadField, BadReport, Pool, ReportId, SharedCalibration }
import ./samples { Percent, Youth, file }
import ./steps { Fileable, Run }

// There are enough names for several circles. They're out of order, so that sorting matters.
type Scout = flo | bo | ed | ann | di | cy
type Player = kai | lou | max | ned | oz

type Marks = pace(Percent) | passing(Percent) | both(Percent, Percent)

Marks is Fileable {
  fn file_in(self, edit pool: Pool, scout: Str, player: Str) -> ReportId
      fails BadField | BadReport {
    file(edit pool, scout, player, @form())
  }
}

type Filing = steps.Filing<Scout, Player, Marks>

data Given { scout: Scout, player: Player, field: Text, grade: Int }

const one = 1_000_000_000

fn Marks.form(self) -> Youth {
  match self {
    :pace(pace) => Youth { pace }
    :passing(passing) => Youth { passing }
    :both(pace, passing) => Youth { pace, passing }
  }
}

fn grades_in(filing: Filing) -> List<Given> {
  form = filing.filled.form()
  var grades = List<Given>()
  for (field, given) in [("pace", form.pace), ("passing", form.passing)] {
    mark = given else continue
    grades.push(Given {
      scout: filing.scout,
      player: filing.player,
      field,
      grade: mark * one / 100,
    })
  }

  grades
}

fn are_peers(a: Given, b: Given) -> Bool {
  a.scout != b.scout and a.player == b.player and a.field == b.field
}

fn mean(values: [Int]) -> Int? {
  if values.is_empty() { return none }
  values.sum().sign() * ((2 * values.sum().abs() + values.size) / (2 * values.size))
}

fn mean_grade(grades: [Given]) -> Int? { mean(grades.map(given => given.grade)) }

data Figures { players: Int, gap: Int?, weight: Int, unheld: Int, leniency: Int }

fn figures(grades: [Given], scout: Scout, prior: Int) -> Figures {
  own = grades.filter(given => given.scout == scout)
  var gaps = List<Int>(), players = Set<Player>()
  for given in own {
    peer = mean_grade(grades.filter(other => are_peers(given, other))) else continue
    gaps.push(given.grade - peer)
    players.add(given.player)
  }

  gap = mean(gaps) else return Figures { players: 0, gap: none, weight: 0, unheld: 0, leniency: 0 }
  weight = one * players.size / (players.size + prior)
  unheld = gap * players.size / (players.size + prior)
  limit = (mean_grade(own) else panic("it has a gap")) - (mean_grade(grades) else panic("likewise"))
  leniency = if unheld * limit < 0 {
    0
  } else if unheld.abs() > limit.abs() {
    limit
  } else {
    unheld
  }

  Figures { players: players.size, gap, weight, unheld, leniency }
}

fn circle_of(grades: [Given], scout: Scout) -> List<Text> {
  var circle = Set.of([scout])
  for _ in Scout.all {
    for a in grades {
      if grades.any(b => circle.has(b.scout) and are_peers(a, b)) { circle.add(a.scout) }
    }
  }

  var names = List<Text>()
  for member in circle { names.push(member.name) }
  names.sorted()
}

fn circles(grades: [Given]) -> List<List<Text>> {
  scouts = Set.of(grades.map(given => given.scout))
  Set.of(scouts.map(scout => circle_of(grades, scout))).keys().sorted_by(c => (-c.size, c[0][..]))
}

fn expect_scouts(found: SharedCalibration, filings: [Filing], prior: Int) {
  grades = filings.flat_map(filing => grades_in(filing))
  expect found.pool_mean?.units == mean_grade(grades)
  expect found.circles == circles(grades)
  for scout in Scout.all {
    estimate = found.scouts.get(scout.name) else continue
    comparison = found.comparisons[scout.name]
    expected = figures(grades, scout, prior)
    expect estimate.reports == filings.count(filing => filing.scout == scout)
    expect estimate.raw_mean?.units == mean_grade(grades.filter(given => given.scout == scout))
    expect comparison.is_held == (expected.leniency != expected.unheld)
    expect expected == Figures {
      players: comparison.shared_players,
      gap: comparison.shared_gap?.units,
      weight: estimate.weight.units,
      unheld: comparison.estimate.units,
      leniency: estimate.leniency.units,
    }
  }
}

fn expect_players(found: SharedCalibration, filings: [Filing], prior: Int) {
  grades = filings.flat_map(filing => grades_in(filing))
  leniencies = Map.of(Scout.all, scout => (scout, figures(grades, scout, prior).leniency))
  for (player, field), rated in grades.group_by(given => (given.player, given.field)) {
    pooled = found.players[player.name][field]
    raw = mean_grade(rated) else panic("it's rated")
    correction = mean(rated.map(given => leniencies[given.scout])) else panic("it's rated")
    expect (pooled.reports, pooled.raw.units, pooled.correction.units, pooled.corrected.units)
      == (rated.size, raw, correction, (raw - correction).clamp(0, one))
  }
}

type Steps = List<steps.Step<Scout, Player, Marks>> where it.size <= 12

test "a pool agrees with a plain list on shared players, as reports come and go" (
  played: Steps,
  prior: u8,
) {
  var run = Run<Scout, Player, Marks>.new()
  for step in played {
    run.play(step)
    found = run.pool.calibrate_on_shared_players(prior)
    expect Set.of(run.pool.calibrate().scouts.keys()) == run.scouts
    expect Set.of(found.scouts.keys()) == run.scouts
      and Set.of(found.comparisons.keys()) == run.scouts
    expect_scouts(found, run.filings(), prior)
    expect_players(found, run.filings(), prior)
  }
}

test "scouts who agree wherever they overlap change no grade, whoever else they saw" (
  visits: List<(Scout, Player)>,
  talents: [Percent; 5],
  prior: u8,
) {
  var pool = Pool.new()
  for (scout, player) in visits {
    _ = Filing { scout, player, filled: :pace(talents[Int(player)]) }.add_to(edit pool)
  }

  found = pool.calibrate_on_shared_players(prior)
  for (scout, player) in visits {
    expect found.scouts[scout.name].leniency == 0
    expect found.players[player.name]["pace"].corrected.units == talents[Int(player)] * one / 100
  }
}
