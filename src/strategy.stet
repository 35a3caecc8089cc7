// Decides what to try next: a nudge of one knob, a move of them all, or nothing more.
//
// Everything here is a matter of using few trials. The package's guarantees don't depend on it.

import ./knob { Knob, Value }
import ./model { Model }
import ./planner { is_progress, plan }
import ./reach { Reach }
import ./solver { Bounds, Problem }

// A knob's first nudge is its range divided by this.
const nudges_per_range = 16

// Why a trial is asked for. A nudge turns only the knob at that position, to learn its effects.
pub type Purpose = start | nudge(Int) | move

// `turns` are counted in increments from the best setting.
pub data Proposal { purpose: Purpose, turns: List<F64> }

// The best setting so far, and its misses.
pub data Base { setting: [Value], misses: [F64] }

pub type Strategy {
  model: Model,
  spans: List<F64>,     // how many increments each knob's range has
  to_nudge: List<Int>,  // the knobs that are still to be nudged, with the next one last
}

pub fn Strategy.new(knobs: [Knob], target_count: Size) -> Strategy {
  spans = knobs.map(knob => F64(knob.increments_in(knob.width())))
  var to_nudge = List<Int>()
  for k, span in reverse spans {
    if span > 0.0 { to_nudge.push(k) }
  }

  Strategy { model: Model.blank(target_count, knobs.size), spans, to_nudge }
}

// Revises the model by a trial's `misses` at `setting`. `base` is from before that trial.
pub fn Strategy.learn(edit self, knobs: [Knob], base: Base, setting: [Value], misses: [F64]) {
  turns = List.filled_by(knobs.size, k => F64(knobs[k].increments_in(setting[k] - base.setting[k])))
  @model.learn(turns, @spans, base.misses, misses)
}

// Returns none if no trial seems worth making.
pub fn Strategy.propose(edit self, knobs: [Knob], base: Base, reach: Reach) -> Proposal? {
  if @to_nudge.pop() is some(k) { return @nudge(knobs, base, k) }
  planned = plan(Problem(@model, base.misses, @spans), bounds_of(reach, knobs, base.setting))
  if not is_progress(base.misses, planned.misses) { return none }
  Proposal { purpose: :move, turns: planned.turns }
}

fn Strategy.nudge(self, knobs: [Knob], base: Base, k: Int) -> Proposal {
  size = (@spans[k] / nudges_per_range).ceil()
  has_room_above = F64(knobs[k].room(base.setting[k], :high)) >= size
  var turns = List.filled(knobs.size, 0.0)
  turns[k] = if has_room_above { size } else { -size }
  Proposal { purpose: :nudge(k), turns }
}

fn bounds_of(reach: Reach, knobs: [Knob], from: [Value]) -> List<Bounds> {
  List.filled_by(knobs.size, k => {
    turns = reach.turns(knobs, from, k)
    Bounds { low: F64(turns.least), high: F64(turns.most) }
  })
}
