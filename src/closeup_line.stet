// What both close looks need: the trials along one knob, at position `k`, from a focus's best.

import ./focus { Focus }
import ./knob { Knob, Value, allows_all }
import ./measurement { Measurement }
import ./model { Model }
import ./nudges { faint_effect }
import ./search { Attempt }
import ./target { Target }

// An increment with a faint effect can't be to blame, and a nudge of one might only show noise.
pub fn may_be_coarse(model: Model, k: Int) -> Bool { model.strength(k) >= faint_effect }

pub fn nudge_from(focus: Focus, knobs: [Knob], k: Int, turn: Int) -> Attempt {
  claim if focus.fits(knobs) { allows_all(knobs, result.setting) }

  var setting = copy focus.best.setting
  setting[k] = knobs[k].turned(setting[k], turn)
  Attempt { setting, step: :nudge(k) }
}

// Returns the position of the latest trial that was `turn` increments of knob `k` from the best.
pub fn trial_at(focus: Focus, knobs: [Knob], k: Int, turn: Int, history: [Measurement]) -> Int? {
  setting = nudge_from(focus, knobs, k, turn).setting
  history.find_last_where(tried => tried.setting == setting)
}

// Of the trials that differ from the best in just knob `k`, finds the nearest two that are astride
// the targets, and returns the turn to midway between them, if there's a setting there.
pub fn halfway(
  focus: Focus,
  knobs: [Knob],
  k: Int,
  all_targets: [Target],
  history: [Measurement],
) -> Int? {
  line = history
    .filter(tried => differ_only_at(k, tried.setting, focus.best.setting))
    .sorted_by(tried => tried.setting[k].units)
  turns = line.map(tried => knobs[k].increments_in(tried.setting[k] - focus.best.setting[k]))
  gaps = List.filled_by(line.size - 1, i => i).filter(i => {
    turns[i] < turns[i + 1] and are_astride(line[i], line[i + 1], all_targets, focus.chosen)
  })

  i = try gaps.min_by(gap => turns[gap + 1] - turns[gap])
  width = turns[i + 1] - turns[i]
  if width > 1 { turns[i] + width / 2 } else { none }
}

fn differ_only_at(k: Int, a: [Value], b: [Value]) -> Bool {
  a[..k] == b[..k] and a[k + 1..] == b[k + 1..]
}

// Whether two trials that are one increment of knob `k` apart are astride the chosen targets.
pub fn has_straddle(
  history: [Measurement],
  knobs: [Knob],
  k: Int,
  targets: [Target],
  chosen: [Int],
) -> Bool {
  history.any(a => history.any(b => {
    b.setting[k] - a.setting[k] == knobs[k].increment and are_astride(a, b, targets, chosen)
  }))
}

// Whether each chosen target is met by one of two trials, or lies between their readings.
fn are_astride(a: Measurement, b: Measurement, targets: [Target], chosen: [Int]) -> Bool {
  chosen.all(t => {
    (x, y, value) = (a.readings[t], b.readings[t], targets[t].value)
    targets[t].is_met_by(x) or targets[t].is_met_by(y) or x < value < y or y < value < x
  })
}
