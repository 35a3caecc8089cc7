// The close look where several knobs can be turned. It takes them in turn. Where trials of one have
// passed over the targets, it closes in on them by halves. Then it measures that knob's slopes over
// a single increment.

import ./closeup_line { halfway, may_be_coarse, nudge_from, trial_at }
import ./focus { Focus }
import ./knob { End, Knob, allows_all, spans_of, turns_between }
import ./measurement { Measurement, misses_of }
import ./model { Model }
import ./search { Attempt }
import ./target { Target }

pub type SeveralLook {
  ways: List<End>,  // which way each knob should go to meet the targets
  next_knob: Size = 0,
}

pub fn SeveralLook.new(take ways: List<End>) -> SeveralLook { SeveralLook { ways } }

// Returns none once `model` has close slopes for every knob that could be to blame.
pub fn SeveralLook.propose(
  edit self,
  knobs: [Knob],
  all_targets: [Target],
  focus: Focus,
  edit model: Model,
  history: [Measurement],
) -> Attempt? {
  claim if focus.fits(knobs) and result is some(attempt) { allows_all(knobs, attempt.setting) }

  for k in @next_knob..knobs.size {
    @next_knob = k
    if not may_be_coarse(model, k) { continue }
    if halfway(focus, knobs, k, all_targets, history) is some(turn) {
      return nudge_from(focus, knobs, k, turn)
    }

    turns = single_turns(knobs, focus, k, @ways[k])
    neighbors = turns.filter_map(turn => trial_at(focus, knobs, k, turn, history))
    at = neighbors.first() else return nudge_from(focus, knobs, k, turns[0])
    take_slopes(edit model, knobs, focus, history[at])
  }

  none
}

// Returns the turns of one increment that knob `k` has room for, with the targets' side first.
fn single_turns(knobs: [Knob], focus: Focus, k: Int, way: End) -> List<Int> {
  sides: List<End> = if way == :high { [:high, :low] } else { [:low, :high] }
  sides
    .filter(side => knobs[k].room(focus.best.setting[k], side) > 0)
    .map(side => if side == :high { 1 } else { -1 })
}

fn take_slopes(edit model: Model, knobs: [Knob], focus: Focus, neighbor: Measurement) {
  model.learn(
    turns_between(knobs, focus.best.setting, neighbor.setting),
    spans_of(knobs),
    misses_of(focus.targets, focus.best.readings),
    misses_of(focus.targets, focus.narrowed(neighbor).readings),
  )
}
