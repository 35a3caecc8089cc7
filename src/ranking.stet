// Compares what the model expects of moves, rank by rank. Real trials are compared in ranks.stet,
// and a test holds the two to the same rule.

import ./planner { is_progress }
import ./ranks { ranks_of, to_thousandths }
import ./target { Target, error_of, excess }

// Distances that differ by less than this many tolerances, and this share of themselves, may differ
// only by rounding in the slopes.
const least_difference = 1e-9
const least_share = 1e-12

// Each group has the positions of one rank's targets, and the first matters most.
pub type Ranking { pub readonly groups: List<List<Int>> }

// The square root of a rank's error, with no rounding, and how many of its targets are missed.
pub data Score { distance: F64, missed: Int }

// All that trials are compared by. The last rank goes by its exact distance alone.
pub type Standing { earlier_ranks: List<RoundedScore>, last_distance: F64 }

data RoundedScore { distance: F64, missed: Int }

pub fn Ranking.new(targets: [Target]) -> Ranking {
  positions = List.filled_by(targets.size, t => t)
  Ranking { groups: ranks_of(targets).map(rank => positions.filter(t => targets[t].rank == rank)) }
}

pub fn Ranking.scores(self, misses: [F64]) -> List<Score> {
  @groups.map(group => score_of(group, misses))
}

// Returns the standing that the misses would have, if each were `give` tolerances less.
pub fn Ranking.standing(self, misses: [F64], give: F64 = 0.0) -> Standing {
  last = @groups.size - 1
  Standing {
    earlier_ranks: @groups[..last].map(group => score_of(group, misses, give).rounded()),
    last_distance: score_of(@groups[last], misses, give).distance,
  }
}

fn score_of(group: [Int], misses: [F64], give: F64 = 0.0) -> Score {
  Score {
    distance: max(error_of(group.map(t => misses[t])).sqrt() - give, 0.0),
    missed: group.count(t => is_further(excess(misses[t]), give)),
  }
}

fn Score.rounded(self) -> RoundedScore {
  RoundedScore { distance: to_thousandths(@distance), missed: @missed }
}

// Whether the misses `after` should be ahead of those `before`, whatever the rounding.
pub fn Ranking.is_gain(self, before: [F64], after: [F64]) -> Bool {
  first_gain(@standing(before), @standing(after)) is not none
}

// Whether some rank makes progress, and no earlier one loses any.
pub fn Ranking.is_progress(self, before: [F64], after: [F64], least_gain: F64) -> Bool {
  (was, now) = (@standing(before), @standing(after))
  for r, group in @groups {
    if now.distance(r) > was.distance(r) { return false }
    if now.distance(r) == was.distance(r) {
      if was.misses_more(now, r) { return true }
      if now.misses_more(was, r) { return false }
    } else if is_progress(group.map(t => before[t]), group.map(t => after[t]), least_gain) {
      return true
    }
  }

  false
}

// Returns the first rank where two standings differ, if `after` is ahead there. Here and below, a
// rank goes by its position among the groups.
pub fn first_gain(before: Standing, after: Standing) -> Int? {
  for r in 0..before.rank_count() {
    if before.is_behind(after, r) { return r }
    if after.is_behind(before, r) { return none }
  }

  none
}

pub fn Standing.rank_count(self) -> Int { @earlier_ranks.size + 1 }

pub fn Standing.distance(self, r: Int) -> F64 {
  if r < @earlier_ranks.size { @earlier_ranks[r].distance } else { @last_distance }
}

// Whether it loses a tie at rank `r` by missing more targets, which it can't at the last rank.
pub fn Standing.misses_more(self, other: Standing, r: Int) -> Bool {
  r < @earlier_ranks.size and @earlier_ranks[r].missed > other.earlier_ranks[r].missed
}

pub fn Standing.is_behind(self, other: Standing, r: Int) -> Bool {
  is_further(@distance(r), other.distance(r))
    or (@misses_more(other, r) and not is_further(other.distance(r), @distance(r)))
}

pub fn Standing.first_missed_before_last(self) -> Int? {
  @earlier_ranks.find_where(score => score.missed > 0)
}

pub fn is_further(a: F64, b: F64) -> Bool { a - b > least_difference + least_share * b }
