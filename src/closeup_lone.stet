// The close look where only one knob can be turned. It turns that knob until trials have passed
// over the targets, and then closes in on them by halves.

import ./closeup_line { halfway, has_straddle, may_be_coarse, nudge_from, trial_at }
import ./focus { Focus }
import ./knob { End, Knob, allows_all }
import ./measurement { Measurement }
import ./model { Model }
import ./search { Attempt }
import ./target { Target }

// A target is met across this many tolerances.
const target_width = 2.0

pub type LoneLook {
  knob: Int,
  way: End,         // which way it should go to meet the targets
  stride: Int = 1,  // how many increments it goes next, to get past them
}

// Returns the position of the only knob that matters, or none if several can be turned.
pub fn lone_knob(knobs: [Knob]) -> Int? {
  claim if knobs.size == 1 { result == 0 }

  if knobs.count(knob => knob.width() >= knob.increment) > 1 { return none }
  knobs.find_where(knob => knob.width() >= knob.increment) else 0
}

// Returns the lone knob's position, if there's one and its increments could be to blame.
pub fn lone_suspect(knobs: [Knob], model: Model) -> Int? {
  k = try lone_knob(knobs)
  if may_be_coarse(model, k) { k } else { none }
}

// Whether there's a lone knob, and one increment of it is enough to step over the targets. A curve
// can then put them between its increments though the slopes don't.
pub fn can_step_over(knobs: [Knob], model: Model) -> Bool {
  lone_knob(knobs) is some(k) and model.strength(k) > target_width
}

pub fn LoneLook.new(knob: Int, way: End) -> LoneLook { LoneLook { knob, way } }

// Returns none once two trials, one increment apart, are astride the targets, or it can't find any.
pub fn LoneLook.propose(
  edit self,
  knobs: [Knob],
  all_targets: [Target],
  focus: Focus,
  history: [Measurement],
) -> Attempt? {
  claim if focus.fits(knobs) and result is some(attempt) { allows_all(knobs, attempt.setting) }

  if has_straddle(history, knobs, @knob, all_targets, focus.chosen) { return none }
  turn =
    try (halfway(focus, knobs, @knob, all_targets, history) else @onward(knobs, focus, history))
  nudge_from(focus, knobs, @knob, turn)
}

// Returns a turn that may get past the targets. They double in size, as far as the range's end.
fn LoneLook.onward(edit self, knobs: [Knob], focus: Focus, history: [Measurement]) -> Int? {
  room = knobs[@knob].room(focus.best.setting[@knob], @way)
  loop {
    size = min(@stride, room)
    @stride = size + min(size, room - size)
    turn = if @way == :high { size } else { -size }
    if trial_at(focus, knobs, @knob, turn, history) is none { return turn }
    if size == room { return none }
  }
}
