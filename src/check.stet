// A check: a search of its own, for a setting that meets just some of the targets.

import ./closeup { Closeup }
import ./knob { Knob, allows_all }
import ./measurement { Measurement, meets_all, misses_of }
import ./model { Model }
import ./search { Attempt, Search }
import ./strategy { Step }
import ./target { Target, error_of }

pub type Check {
  pub readonly chosen: List<Int>,  // the positions of its targets among all of them
  best: Measurement,               // which has only their readings, and their error
  search: Search,
  targets: List<Target>,
}

// Starts at `from`, with the knobs' whole ranges. `slopes` are the search's, for all the targets.
pub fn Check.new(
  knobs: [Knob],
  all_targets: [Target],
  chosen: [Int],
  slopes: Model,
  from: Measurement,
) -> Check {
  claim if allows_all(knobs, from.setting) { result.fits(knobs) }

  targets = chosen.map(t => all_targets[t])
  best = narrowed(from, chosen, targets)
  search = Search.from_slopes(knobs, slopes.narrowed(chosen), :by_error(:meet_targets))
  Check { chosen, best, search, targets }
}

// Returns none once it has met its targets or given up.
pub fn Check.propose(edit self, knobs: [Knob]) -> Attempt? {
  claim if (old self).fits(knobs) { @fits(knobs) }
  claim if (old self).fits(knobs) and result is some(attempt) {
    allows_all(knobs, attempt.setting)
      and (attempt.step is not :move or @search.reach.covers(@best.setting, attempt.setting))
  }

  claim identical(@search.reach, old @search.reach) and identical(@best, old @best)

  if meets_all(@targets, @best.readings) { return none }
  @search.propose(knobs, @targets, @best)
}

// `measured` has a reading for every target, and not just the check's.
pub fn Check.learn(edit self, knobs: [Knob], measured: Measurement, step: Step) {
  spec was = old self

  claim if was.fits(knobs) and allows_all(knobs, measured.setting) { @fits(knobs) }

  // Its reach follows the search's rules, by what's better for its own targets.
  claim @search.follows(
    was.search,
    knobs,
    was.best.setting,
    measured.setting,
    step,
    narrowed(measured, was.chosen, was.targets).error < was.best.error,
  )

  tried = narrowed(measured, @chosen, @targets)
  is_better = tried.is_better_than(@best)
  @search.learn(knobs, @targets, @best, tried, step, is_better)
  if is_better { @best = tried }
}

// Returns a close look at the increments from where it gave up, by its own last slopes.
pub fn Check.closeup(self, knobs: [Knob], all_targets: [Target]) -> Closeup {
  claim if @fits(knobs) { result.fits(knobs) }

  Closeup(knobs, all_targets, @chosen, @search.slopes(), @best)
}

pub fn narrowed(measured: Measurement, chosen: [Int], targets: [Target]) -> Measurement {
  readings = chosen.map(t => measured.readings[t])
  Measurement { setting: measured.setting, readings, error: error_of(misses_of(targets, readings)) }
}

// The claims are written in these terms.

pub spec fn Check.fits(self, knobs: [Knob]) -> Bool { allows_all(knobs, @best.setting) }
