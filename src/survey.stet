// The slopes that a report's limits go by. If later trials have taken the best setting away from
// where the search measured those, each knob that's at a limit gets one nudge inward to measure its
// own.

import ./knob { Knob, Value, allows_all, spans_of, turns_between }
import ./measurement { Measurement, misses_of }
import ./model { Model }
import ./nudges { clear_effect }
import ./search { Attempt }
import ./target { Target }

// A nudge is this share of its knob's range. That's less than the search's, which can step over a
// dip in the error that's just inside the limit.
const usual_share = 1.0 / 64.0

// There's no second try at a nudge that's lost between a meter's digits. So a weak knob's is
// widened until it should move the readings by this many tolerances, as far as `widest_share`.
const least_effect = 2.0
const widest_share = 0.25

pub type Survey {
  pub readonly model: Model,
  gave_up_at: List<Value>,  // the search's best setting
  next_knob: Size = 0,      // the one after the last that was nudged
}

pub fn Survey.new(take model: Model, gave_up_at: [Value]) -> Survey { Survey { model, gave_up_at } }

// Returns none once every knob at a limit has slopes from near `best`.
pub fn Survey.propose(self, knobs: [Knob], best: [Value]) -> Attempt? {
  claim if allows_all(knobs, best) and result is some(attempt) {
    allows_all(knobs, attempt.setting)
  }

  if best == @gave_up_at { return none }
  for k in @next_knob..knobs.size {
    below = knobs[k].room(best[k], :low)
    above = knobs[k].room(best[k], :high)
    if (below == 0) == (above == 0) { continue }

    size = nudge_size(F64(below + above), @model.strength(k))
    var setting = copy best
    setting[k] = knobs[k].turned(best[k], if below == 0 { size } else { -size })
    return Attempt { setting, step: :nudge(k) }
  }

  none
}

// Returns a number of increments, out of the `span` that a knob has.
fn nudge_size(span: F64, strength: F64) -> Int {
  size = (span * usual_share).clamp(least_effect / strength, clear_effect / strength)
  max(min(size, span * widest_share).ceil(), 1.0).to_int() else panic("it's within the span")
}

// Takes the slopes of the knob that was nudged. `best` is from before that trial.
pub fn Survey.learn(
  edit self,
  knobs: [Knob],
  targets: [Target],
  best: Measurement,
  tried: Measurement,
  nudged: Int,
) {
  turns = turns_between(knobs, best.setting, tried.setting)
  before = misses_of(targets, best.readings)
  @model.learn(turns, spans_of(knobs), before, misses_of(targets, tried.readings))
  @next_knob = nudged + 1
}
