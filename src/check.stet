// A check: a search of its own, for a setting that meets just some of the targets.

import ./knob { Knob, allows_all }
import ./measurement { Measurement, meets_all, misses_of }
import ./search { Attempt, Search }
import ./strategy { Step }
import ./target { Target, error_of }

pub type Check {
  pub readonly chosen: List<Int>,  // the positions of its targets among all of them
  pub readonly best: Measurement,  // which has only their readings, and their error
  pub readonly search: Search,
  targets: List<Target>,
}

// Starts at `from`, with the slopes that `search` measured, and with the knobs' whole ranges.
pub fn Check.new(
  knobs: [Knob],
  all_targets: [Target],
  chosen: [Int],
  search: Search,
  from: Measurement,
) -> Check {
  targets = chosen.map(t => all_targets[t])
  best = narrowed(from, chosen, targets)
  Check { chosen, best, search: search.narrowed(knobs, chosen), targets }
}

// Returns none once it has met its targets or given up.
pub fn Check.propose(edit self, knobs: [Knob]) -> Attempt? {
  if meets_all(@targets, @best.readings) { return none }
  @search.propose(knobs, @targets, @best)
}

// `measured` has a reading for every target, and not just the check's.
pub fn Check.learn(edit self, knobs: [Knob], measured: Measurement, step: Step) {
  tried = narrowed(measured, @chosen, @targets)
  @search.learn(knobs, @targets, @best, tried, step)
  if tried.is_better_than(@best) { @best = tried }
}

fn narrowed(measured: Measurement, chosen: [Int], targets: [Target]) -> Measurement {
  readings = chosen.map(t => measured.readings[t])
  Measurement { setting: measured.setting, readings, error: error_of(misses_of(targets, readings)) }
}
