// Compares trials rank by rank, so that no gain on a later rank makes up for a loss on an earlier
// one.

import ./measurement { is_within }
import ./target { Target, error_of }

// Returns each rank that some target has, starting with the one that matters most.
pub fn ranks_of(targets: [Target]) -> List<Int> {
  claim result.is_sorted()
  claim every target in targets { result.has(target.rank) }
  claim every rank in result {
    any target in targets { target.rank == rank }
  }

  var ranks = List<Int>()
  for target in targets { ranks.push_unique(target.rank) }
  ranks.sorted()
}

// Whether the readings `a` are closer than `b` at the first rank where either is closer.
pub fn is_ahead(targets: [Target], a: [F64], b: [F64]) -> Bool {
  claim result == any target in targets {
    is_closer(targets, a, b, target.rank) and every earlier in targets {
      earlier.rank >= target.rank or not is_closer(targets, b, a, earlier.rank)
    }
  }

  for rank in ranks_of(targets) {
    if is_closer(targets, a, b, rank) { return true }
    if is_closer(targets, b, a, rank) { return false }
  }

  false
}

// An error is zero just when its targets are met. That isn't proved, so meeting them comes first.
fn is_closer(targets: [Target], a: [F64], b: [F64], rank: Int) -> Bool {
  not meets_rank(targets, b, rank)
    and (meets_rank(targets, a, rank) or error_at(targets, a, rank) < error_at(targets, b, rank))
}

fn meets_rank(targets: [Target], readings: [F64], rank: Int) -> Bool {
  for t, target in targets {
    if target.rank == rank and not target.is_met_by(readings[t]) { return false }
  }

  true
}

fn error_at(targets: [Target], readings: [F64], rank: Int) -> F64 {
  error_of(List.filled_by(targets.size, t => {
    if targets[t].rank == rank { targets[t].miss(readings[t]) } else { 0.0 }
  }))
}

// The claims are written in these terms.

// Whether the readings meet every target of this rank and of those before it.
pub spec fn meets_down_to(targets: [Target], readings: [F64], rank: Int) -> Bool {
  readings.size == targets.size
    and every t, target in targets { target.rank > rank or is_within(target, readings[t]) }
}
