// The readings from one trial, and how good they are.

import ./knob { Value }
import ./target { Target }

// A trial that was made. `error` adds up the squares of how far each reading is beyond its
// tolerance, counted in tolerances, and a trial with a lower one is better.
pub data Measurement { setting: List<Value>, readings: List<F64>, error: F64 }

// A tie counts as worse, so that a flat stretch can't be explored forever.
internal fn Measurement.is_better_than(self, other: Measurement) -> Bool { @error < other.error }

internal fn misses_of(targets: [Target], readings: [F64]) -> List<F64> {
  require readings.size == targets.size

  claim never panics

  List.filled_by(targets.size, t => targets[t].miss(readings[t]))
}

internal fn meets_all(targets: [Target], readings: [F64]) -> Bool {
  claim if readings.size == targets.size { result == is_on_target(targets, readings) }

  for t, target in targets {
    if not target.is_met_by(readings[t]) { return false }
  }

  true
}

// The claims are written in these terms.

// A reading may be beyond its tolerance by the allowance for rounding that README.md gives.
pub spec fn is_within(target: Target, reading: F64) -> Bool {
  beyond = (reading - target.value).abs() - target.tolerance
  beyond <= 1e-15 * target.value.abs() + 1e-15 * target.tolerance
    and beyond <= target.tolerance / 1000.0
}

pub spec fn is_on_target(targets: [Target], readings: [F64]) -> Bool {
  readings.size == targets.size and every t, target in targets { is_within(target, readings[t]) }
}

// Whether the readings miss at least one of the targets at the chosen positions.
pub spec fn misses_any(targets: [Target], chosen: [Int], readings: [F64]) -> Bool {
  any t in chosen {
    0 <= t < min(targets.size, readings.size) and not is_within(targets[t], readings[t])
  }
}
