// What a calibration on shared players has to say about the reports in a pool. These are
// README.md's formulas, as exact sums in billionths. They share no code with peers.stet and
// circles.stet, which they judge.

part of calibrator

// Says that a report is on this player, and by someone other than this scout.
spec fn Pool.is_peer_report(
  self,
  report: Id<Report>,
  scout: Id<Scout>,
  player: Id<Player>,
) -> Bool {
  @subjects.owner_of(report) == player and @authors.owner_of(report) != scout
}

spec fn Pool.peer_count(self, scout: Id<Scout>, player: Id<Player>, field: Text) -> Int {
  @reports.ids().sum(report => {
    if @is_peer_report(report, scout, player) { count_in(field, @ratings_at(report)) } else { 0 }
  })
}

spec fn Pool.peer_total(self, scout: Id<Scout>, player: Id<Player>, field: Text) -> Int {
  @reports.ids().sum(report => {
    if @is_peer_report(report, scout, player) { total_in(field, @ratings_at(report)) } else { 0 }
  })
}

// Says that another scout rated this report's player in this rating's field.
spec fn Pool.is_shared(self, scout: Id<Scout>, report: Id<Report>, rating: Rating) -> Bool {
  @subjects.owner_of(report) is some(player) and @peer_count(scout, player, rating.field) > 0
}

// How far a grade is above its peer grade, or 0 if it isn't shared.
spec fn Pool.above_peers(self, scout: Id<Scout>, report: Id<Report>, rating: Rating) -> Int {
  player = @subjects.owner_of(report) else return 0
  count = @peer_count(scout, player, rating.field)
  if count <= 0 { return 0 }
  rating.grade.units - (2 * @peer_total(scout, player, rating.field) + count) / (2 * count)
}

spec fn Pool.shared_count(self, scout: Id<Scout>, reports: [Id<Report>]) -> Int {
  reports.sum(report => @ratings_at(report).count(rating => @is_shared(scout, report, rating)))
}

spec fn Pool.shared_total(self, scout: Id<Scout>, reports: [Id<Report>]) -> Int {
  reports.sum(report => @ratings_at(report).sum(rating => @above_peers(scout, report, rating)))
}

// Says that one of these reports has a shared grade on this player.
spec fn Pool.shares(self, scout: Id<Scout>, reports: [Id<Report>], player: Id<Player>) -> Bool {
  reports.any(report => {
    @subjects.owner_of(report) == player
      and @ratings_at(report).any(rating => @is_shared(scout, report, rating))
  })
}

// Says that every scout has the right figures, under the right name, and that there are no others.
spec fn Pool.are_shared_estimates(
  self,
  estimates: Map<Text, ScoutEstimate>,
  comparisons: Map<Text, PeerComparison>,
  pool_mean: Grade?,
  prior_players: Int,
) -> Bool {
  every name: Text {
    if @scouts.find(name) is some(scout) {
      estimates.get(name) is some(estimate)
        and comparisons.get(name) is some(comparison)
        and @is_shared_estimate_of(estimate, comparison, scout, pool_mean, prior_players)
    } else {
      not estimates.has(name) and not comparisons.has(name)
    }
  }
}

spec fn Pool.is_shared_estimate_of(
  self,
  estimate: ScoutEstimate,
  comparison: PeerComparison,
  scout: Id<Scout>,
  pool_mean: Grade?,
  prior_players: Int,
) -> Bool {
  filed = @authors.members_of(scout)
  estimate.reports == filed.size
    and @is_mean_of(estimate.raw_mean, filed)
    and is_mean(comparison.shared_gap, @shared_total(scout, filed), @shared_count(scout, filed))
    and comparison.shared_players
      == @players.by_id.ids().count(player => @shares(scout, filed, player))
    and is_shrunk_and_held(estimate, comparison, pool_mean, prior_players)
}

// Division rounds toward zero, as a weight and `unheld` do. That's the leniency before it's held,
// which callers know as a comparison's `estimate`.
spec fn is_shrunk_and_held(
  estimate: ScoutEstimate,
  comparison: PeerComparison,
  pool_mean: Grade?,
  prior_players: Int,
) -> Bool {
  players = comparison.shared_players
  unheld = comparison.estimate
  gap = comparison.shared_gap
    else return players == 0
      and estimate.weight == 0
      and unheld == 0
      and estimate.leniency == 0
      and not comparison.is_held

  pool_mean is some(mean)
    and estimate.raw_mean is some(raw_mean)
    and players > 0
    and prior_players >= 0
    and estimate.weight.units == scale.units_in_one * players / (players + prior_players)
    and unheld.units == gap.units * players / (players + prior_players)
    and estimate.leniency.units == held(unheld.units, (raw_mean - mean).units)
    and comparison.is_held == (estimate.leniency != unheld)
}

spec fn held(unheld: Int, gap: Int) -> Int {
  if unheld.sign() != gap.sign() { 0 } else if unheld.abs() > gap.abs() { gap } else { unheld }
}

// Says that each of a scout's shared grades equals its peer grade.
spec fn Pool.agrees_with_peers(self, scout: Id<Scout>) -> Bool {
  every report in @authors.members_of(scout) {
    every rating in @ratings_at(report) { @above_peers(scout, report, rating) == 0 }
  }
}

spec fn Pool.has_filed(self, name: Text) -> Bool {
  @scouts.find(name) is some(scout) and @authors.members_of(scout).size > 0
}

spec fn times_listed(circles: [List<Text>], name: Text) -> Int {
  circles.sum(circle => circle.count(member => member == name))
}

// Says that two scouts rated the same player in the same field.
spec fn Pool.are_peers(self, a: Id<Scout>, b: Id<Scout>) -> Bool {
  any ours in @authors.members_of(a) {
    any theirs in @authors.members_of(b) {
      @subjects.owner_of(ours) == @subjects.owner_of(theirs) and any rating in @ratings_at(ours) {
        any other in @ratings_at(theirs) { rating.field == other.field }
      }
    }
  }
}

spec fn Pool.are_names_of_peers(self, a: Text, b: Text) -> Bool {
  @scouts.find(a) is some(first) and @scouts.find(b) is some(second) and @are_peers(first, second)
}

// Says that a circle has every peer of each of its members.
spec fn Pool.keeps_peers_together(self, circles: [List<Text>]) -> Bool {
  every circle in circles {
    every name in circle {
      every other: Text {
        if @are_names_of_peers(name, other) { circle.has(other) }
      }
    }
  }
}

// Says that no scout on this side has a peer outside it.
spec fn Pool.is_cut_off(self, side: Set<Id<Scout>>) -> Bool {
  every a: Id<Scout> {
    every b: Id<Scout> {
      if @are_peers(a, b) { side.has(a) == side.has(b) }
    }
  }
}

spec fn Pool.is_named_in(self, side: Set<Id<Scout>>, name: Text) -> Bool {
  @scouts.find(name) is some(scout) and side.has(scout)
}

// Says that a chain of peers links any two members of a circle: however the scouts are split into
// two sides with no peers between them, each circle is all on one side.
spec fn Pool.keeps_strangers_apart(self, circles: [List<Text>]) -> Bool {
  every side: Set<Id<Scout>> {
    if @is_cut_off(side) {
      every circle in circles {
        every a in circle {
          every b in circle { @is_named_in(side, a) == @is_named_in(side, b) }
        }
      }
    }
  }
}
