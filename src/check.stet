// A check: a search of its own, for a setting that meets just some of the targets.

import ./focus { Focus }
import ./knob { Knob, allows_all }
import ./measurement { Measurement }
import ./model { Model }
import ./search { Attempt, Search }
import ./strategy { Step }

pub type Check { pub readonly focus: Focus, search: Search }

// Starts with the knobs' whole ranges. `slopes` are the search's, for all the targets.
pub fn Check.new(knobs: [Knob], take focus: Focus, slopes: Model) -> Check {
  claim if focus.fits(knobs) { result.fits(knobs) }

  search = Search.from_slopes(knobs, slopes.narrowed(focus.chosen), :by_error(:meet_targets))
  Check { focus, search }
}

// Returns none once it has met its targets or given up.
pub fn Check.propose(edit self, knobs: [Knob]) -> Attempt? {
  claim if (old self).fits(knobs) { @fits(knobs) }
  claim if (old self).fits(knobs) and result is some(attempt) {
    allows_all(knobs, attempt.setting)
      and (attempt.step is not :move or @search.reach.covers(@focus.best.setting, attempt.setting))
  }

  claim identical(@search.reach, old @search.reach) and identical(@focus, old @focus)

  if @focus.is_met() { return none }
  @search.propose(knobs, @focus.targets, @focus.best)
}

// `measured` has a reading for every target, and not just the check's.
pub fn Check.learn(edit self, knobs: [Knob], measured: Measurement, step: Step) {
  spec was = old self

  claim if was.fits(knobs) and allows_all(knobs, measured.setting) { @fits(knobs) }

  // Its reach follows the search's rules, by what's better for its own targets.
  claim @search.follows(
    was.search,
    knobs,
    was.focus.best.setting,
    measured.setting,
    step,
    was.focus.narrowed(measured).error < was.focus.best.error,
  )

  tried = @focus.narrowed(measured)
  @search.learn(knobs, @focus.targets, @focus.best, tried, step, tried.is_better_than(@focus.best))
  @focus.keep_if_better(tried)
}

// Returns the slopes that its last nudges measured, for just its own targets.
pub fn Check.slopes(self) -> Model { @search.slopes() }

// The claims are written in these terms.

pub spec fn Check.fits(self, knobs: [Knob]) -> Bool { @focus.fits(knobs) }
