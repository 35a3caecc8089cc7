// Some of the targets, and the best trial for just those. A check and a close look each have one.

import ./knob { Knob, allows_all }
import ./measurement { Measurement, meets_all, misses_of }
import ./target { Target, error_of }

pub type Focus {
  pub readonly chosen: List<Int>,  // the positions of its targets among all of them
  pub readonly targets: List<Target>,
  pub readonly best: Measurement,  // which has only their readings, and their error
}

// `from` has a reading for every target, and not just the chosen ones.
pub fn Focus.new(all_targets: [Target], chosen: [Int], from: Measurement) -> Focus {
  targets = chosen.map(t => all_targets[t])
  Focus { chosen, targets, best: narrowed(from, chosen, targets) }
}

pub fn Focus.is_met(self) -> Bool { meets_all(@targets, @best.readings) }

// Returns a trial with only the chosen targets' readings, and their error.
pub fn Focus.narrowed(self, measured: Measurement) -> Measurement {
  narrowed(measured, @chosen, @targets)
}

// `tried` has been narrowed.
pub fn Focus.keep_if_better(edit self, take tried: Measurement) {
  if tried.is_better_than(@best) { @best = tried }
}

fn narrowed(measured: Measurement, chosen: [Int], targets: [Target]) -> Measurement {
  readings = chosen.map(t => measured.readings[t])
  Measurement { setting: measured.setting, readings, error: error_of(misses_of(targets, readings)) }
}

// The claims are written in these terms.

pub spec fn Focus.fits(self, knobs: [Knob]) -> Bool { allows_all(knobs, @best.setting) }
