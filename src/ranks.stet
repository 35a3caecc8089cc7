// Compares trials rank by rank, so that no gain on a later rank makes up for a loss on an earlier
// one.

import ./measurement { is_on_target, is_within, misses_of }
import ./target { Target, error_of }

// Returns each rank that some target has, starting with the one that matters most.
pub fn ranks_of(targets: [Target]) -> List<Int> {
  claim result.is_sorted()
  claim every target in targets { result.has(target.rank) }
  claim every rank in result {
    any target in targets { target.rank == rank }
  }

  var ranks = List<Int>()
  for target in targets { ranks.push_unique(target.rank) }
  ranks.sorted()
}

// Whether the readings `a` beat `b` at the first rank where either beats the other.
pub fn is_ahead(targets: [Target], a: [F64], b: [F64]) -> Bool {
  require a.size == targets.size, b.size == targets.size

  claim result
    == (meets_more(targets, a, b)
      or (not meets_more(targets, b, a) and any target in targets {
        beats(targets, a, b, target.rank) and every earlier in targets {
          earlier.rank >= target.rank or not beats(targets, b, a, earlier.rank)
        }
      }))

  claim if result and are_usable(targets, a) and are_usable(targets, b) {
    gives_up_nothing_met(targets, a, b)
  }

  // No trial is ahead by giving up anything that shows at the first rank.
  claim if are_usable(targets, a) and are_usable(targets, b) {
    if result { is_as_close_at_first(targets, a, b) } else { is_as_close_at_first(targets, b, a) }
  }

  // With all ranks equal, ahead is the same as better.
  claim if are_equal(targets) and not is_on_target(targets, a) and not is_on_target(targets, b) {
    result == (error_of(misses_of(targets, a)) < error_of(misses_of(targets, b)))
  }

  // `beats` would give the same answer for any usable readings. But the proof that met ranks are
  // never lost needs this. Without it, that would rest on every miss having an error above zero,
  // despite rounding, which is only tested.
  (a_met, b_met) = (met_down_to(targets, a), met_down_to(targets, b))
  if a_met != b_met { return a_met > b_met }
  for rank in ranks_of(targets) {
    if beats(targets, a, b, rank) { return true }
    if beats(targets, b, a, rank) { return false }
  }

  false
}

// Rounding can hide a miss, so where neither is closer, meeting more of the rank's targets decides.
fn beats(targets: [Target], a: [F64], b: [F64], rank: Int) -> Bool {
  require a.size == targets.size, b.size == targets.size

  claim never panics

  if is_closer(targets, a, b, rank) { return true }
  if is_closer(targets, b, a, rank) or is_last(targets, rank) { return false }
  missed_count(targets, a, rank) < missed_count(targets, b, rank)
}

fn is_last(targets: [Target], rank: Int) -> Bool { targets.all(target => target.rank <= rank) }

fn missed_count(targets: [Target], readings: [F64], rank: Int) -> Int {
  require readings.size == targets.size

  claim result == range_list(0, targets.size).count(t => {
    targets[t].rank == rank and not is_within(targets[t], readings[t])
  })

  claim result >= 0
    and (result == 0)
      == every t, target in targets { target.rank != rank or is_within(target, readings[t]) }

  var count = 0
  for t, target in targets {
    if target.rank == rank and not target.is_met_by(readings[t]) { count += 1 }
  }

  count
}

// The last rank has no later one to give way to, so it goes by its exact error.
fn is_closer(targets: [Target], a: [F64], b: [F64], rank: Int) -> Bool {
  require a.size == targets.size, b.size == targets.size

  claim never panics

  if is_last(targets, rank) {
    error_at(targets, a, rank) < error_at(targets, b, rank)
  } else {
    distance_at(targets, a, rank) < distance_at(targets, b, rank)
  }
}

fn distance_at(targets: [Target], readings: [F64], rank: Int) -> F64 {
  require readings.size == targets.size

  claim if are_usable(targets, readings) { result >= 0.0 }
  claim if meets_down_to(targets, readings, rank) { result == 0.0 }

  to_thousandths(error_at(targets, readings, rank).sqrt())
}

// A half rounds up. The whole part is set aside, since multiplying a huge distance by 1,000 could
// make it tie with one that's more than a thousandth away.
pub fn to_thousandths(distance: F64) -> F64 {
  claim if distance == 0.0 { result == 0.0 }
  claim if distance >= 0.0 { result >= 0.0 }
  claim if 0.0 <= distance <= 1e6 { (result - distance).abs() <= 0.000500001 }

  if not distance.is_finite() { return distance }
  whole = distance.floor()
  whole + ((distance - whole) * 1000.0).round() / 1000.0
}

// Returns the number just before the first rank that's missed, or the largest Int if none is.
fn met_down_to(targets: [Target], readings: [F64]) -> Int {
  require readings.size == targets.size

  claim meets_down_to(targets, readings, result)
  claim result == Int.max_value() or any t, target in targets {
    target.rank == result + 1 and not is_within(target, readings[t])
  }

  var met = Int.max_value()
  for t, target in targets {
    if not target.is_met_by(readings[t]) { met = min(met, target.rank - 1) }
  }

  met
}

fn error_at(targets: [Target], readings: [F64], rank: Int) -> F64 {
  require readings.size == targets.size

  claim if are_usable(targets, readings) { result >= 0.0 }
  claim if meets_down_to(targets, readings, rank) { result == 0.0 }
  claim if targets.all(target => target.rank == rank) {
    identical(result, error_of(misses_of(targets, readings)))
  }

  var misses = misses_of(targets, readings)
  spec all_misses = misses
  for t, target in targets {
    invariant misses.size == targets.size and every i, other in targets {
      identical(misses[i], if i < t and other.rank != rank { 0.0 } else { all_misses[i] })
    }

    invariant if targets.all(other => other.rank == rank) { identical(misses, all_misses) }

    if target.rank != rank { misses[t] = 0.0 }
  }

  error_of(misses)
}

// The claims are written in these terms.

// Whether the readings meet every target of this rank and of those before it.
pub spec fn meets_down_to(targets: [Target], readings: [F64], rank: Int) -> Bool {
  readings.size == targets.size
    and every t, target in targets { target.rank > rank or is_within(target, readings[t]) }
}

// Whether there's a rank that `a` meets every target down to, and `b` doesn't.
spec fn meets_more(targets: [Target], a: [F64], b: [F64]) -> Bool {
  any target in targets {
    meets_down_to(targets, a, target.rank) and not meets_down_to(targets, b, target.rank)
  }
}

// Whether `a` meets as many of each rank's targets as `b`, unless it's closer at that rank, or is
// closer or meets more at an earlier one.
pub spec fn gives_up_nothing_met(targets: [Target], a: [F64], b: [F64]) -> Bool {
  a.size == targets.size and b.size == targets.size and every target in targets {
    missed_count(targets, a, target.rank) <= missed_count(targets, b, target.rank)
      or is_closer(targets, a, b, target.rank)
      or any earlier in targets {
        earlier.rank < target.rank
          and not is_closer(targets, b, a, earlier.rank)
          and (is_closer(targets, a, b, earlier.rank)
            or missed_count(targets, a, earlier.rank) < missed_count(targets, b, earlier.rank))
      }
  }
}

pub spec fn are_equal(targets: [Target]) -> Bool {
  every target in targets { target.rank == targets[0].rank }
}

pub spec fn are_usable(targets: [Target], readings: [F64]) -> Bool {
  readings.size == targets.size and every t, target in targets { target.can_use(readings[t]) }
}

// Whether `a` has no greater a distance than `b` at the first rank, if there's a later one.
pub spec fn is_as_close_at_first(targets: [Target], a: [F64], b: [F64]) -> Bool {
  a.size == targets.size and b.size == targets.size and every first in targets {
    if not are_equal(targets) and targets.all(target => target.rank >= first.rank) {
      distance_at(targets, a, first.rank) <= distance_at(targets, b, first.rank)
    }
  }
}
