// What has to hold for any reports, and can be checked with no model of the formulas.
import calibrator { BadField, Pool }
import ./filings { Filing, Run, Step }
import ./samples { Scouting, Youth }

test "the order that reports arrive in changes nothing" (filings: List<Filing>) {
  var forward = Pool.new(), backward = Pool.new()
  for filing in filings { _ = filing.add_to(edit forward) }
  for filing in filings.reversed() { _ = filing.add_to(edit backward) }
  expect forward.calibrate() == backward.calibrate()
  expect forward.calibrate_on_shared_players() == backward.calibrate_on_shared_players()
}

type Rename = Step where it is :rename_scout(_, _) | :rename_player(_, _)
type Rounds = List<(List<Filing>, Rename)> where it.size <= 6

test "after a rename, the grades are exactly as if the right name had been used from the start" (
  rounds: Rounds,
  prior: u8,
) {
  var run = Run.new()
  for (filings, rename) in rounds {
    run.play(:add(filings))
    run.play(rename)

    var plain = Pool.new()
    for filing in run.filings() { _ = filing.add_to(edit plain) }
    expect run.pool.calibrate(prior) == plain.calibrate(prior)
    expect run.pool.calibrate_on_shared_players(prior) == plain.calibrate_on_shared_players(prior)
  }
}

data Unranged { pace: Scouting, grit: Int }

test "a report that's refused or removed leaves the grades exactly as they were" (
  filings: List<Filing>,
  extra: Filing,
  place: u8,
) {
  var plain = Pool.new(), pool = Pool.new()
  _ = plain.find_or_add_scout(extra.scout.name)
  _ = plain.find_or_add_player(extra.player.name)
  for filing in filings { _ = filing.add_to(edit plain) }

  split = Int(place) % (filings.size + 1)
  for filing in filings[..split] { _ = filing.add_to(edit pool) }
  report = extra.add_to(edit pool)
  for filing in filings[split..] { _ = filing.add_to(edit pool) }
  scout = pool.find_or_add_scout(extra.scout.name)
  player = pool.find_or_add_player(extra.player.name)
  expect pool.add_report(scout, player, Unranged { pace: 80, grit: 1 }) fails BadField { .. }
  expect pool.add_report(scout, player, Youth {}) fails :blank
  expect pool.remove_report(report)
  expect pool.calibrate() == plain.calibrate()
  expect pool.calibrate_on_shared_players() == plain.calibrate_on_shared_players()
}

test "a scout who filed every report has nobody to differ from, and changes no grade" (
  filings: List<Filing>,
  prior: u8,
) {
  var pool = Pool.new()
  for filing in filings { _ = Filing { ..filing, scout: :ann }.add_to(edit pool) }
  for _, grades in pool.calibrate(prior).players {
    for _, grade in grades {
      expect grade.correction == 0 and grade.corrected == grade.raw
    }
  }
}

test "an id from another pool finds nothing, or just what it found there" (
  here: List<Filing>,
  shared: Filing,
  there: List<Filing>,
) {
  var ours = Pool.new(), theirs = Pool.new()
  for filing in [shared] + here { _ = filing.add_to(edit ours) }
  for filing in [shared] + there {
    report = filing.add_to(edit theirs)
    scout = theirs.find_or_add_scout(filing.scout.name)
    player = theirs.find_or_add_player(filing.player.name)
    if ours.scout_name(scout) is some(name) { expect name == filing.scout.name }
    if ours.player_name(player) is some(name) { expect name == filing.player.name }
    if ours.ratings_of(report) is some(ratings) {
      expect theirs.ratings_of(report) is some(expected) and ratings == expected
      expect ours.scout_of(report)?.name == scout.name
        and ours.player_of(report)?.name == player.name
    }
  }
}
