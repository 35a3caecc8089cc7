// What a report can say keeps the targets from all being met.

import ./knob { Knob }
import ./measurement { Measurement, is_within, misses_any }
import ./target { Target }

pub type Obstacle =
  // No trial met this target or got past it, even of those that ignored the others.
  | out_of_reach(Text)
  // No trial met these targets together, even of those that were aimed at just them. On linear
  // equipment, they could be met between increments if any one were left out.
  | conflict(List<Text>)
  // The remaining targets could be met between increments, but no setting on them was found that
  // does it. With one knob, two trials that were one increment apart had them in between.
  | coarse_increments
  // The targets seem within reach, but the trials didn't bear that out. The readings may be noisy,
  // or bend too sharply, or the search may have settled in a dip that isn't the lowest. Or worse
  // trials may have ruled out a move as large as the one that's needed.
  | unpredictable

pub Obstacle is Shown {
  fn text(self) -> Text {
    match self {
      :out_of_reach(name) => "{name} is out of the knobs' reach"
      :conflict(names) => "these targets conflict: {names.join(", ")}"
      :coarse_increments => "the increments are too coarse for the tolerances"
      :unpredictable => "the readings didn't respond as the nudges predicted"
    }
  }
}

// Returns what to say of chosen targets that none of the trials in `history` met.
pub fn obstacle_of(targets: [Target], chosen: [Int], history: [Measurement]) -> Obstacle {
  claim result is not :coarse_increments and result.was_never_passed(history, targets)
  claim every readings: List<F64> {
    if misses_any(targets, chosen, readings) { not result.is_disproved_by(targets, readings) }
  }

  [t] = chosen else return :conflict(chosen.map(rival => targets[rival].name))
  target = targets[t]
  was_passed = history.any(tried => tried.readings[t] < target.value)
    and history.any(tried => tried.readings[t] > target.value)

  if was_passed { :unpredictable } else { :out_of_reach(target.name) }
}

// Returns the positions of the targets that are left once each that's out of reach is given up, and
// the last of each conflict.
pub fn remaining_after(obstacles: [Obstacle], targets: [Target]) -> List<Int> {
  claim every t in result {
    0 <= t < targets.size and every obstacle in obstacles { not obstacle.gives_up(targets[t]) }
  }

  List
    .filled_by(targets.size, t => t)
    .filter(t => not obstacles.any(obstacle => obstacle.gives_up(targets[t])))
}

fn Obstacle.gives_up(self, target: Target) -> Bool {
  match self {
    :out_of_reach(name) => name == target.name
    :conflict(names) => names.last() == target.name
    :coarse_increments | :unpredictable => false
  }
}

// The claims are written in these terms.

// Whether these readings meet every target that the obstacle says can't be met.
pub spec fn Obstacle.is_disproved_by(self, targets: [Target], readings: [F64]) -> Bool {
  readings.size == targets.size and match self {
    :out_of_reach(name) => every t, target in targets {
      target.name != name or is_within(target, readings[t])
    }
    :conflict(names) => every t, target in targets {
      not names.has(target.name) or is_within(target, readings[t])
    }
    :coarse_increments | :unpredictable => false
  }
}

pub spec fn Obstacle.is_upheld_by(self, history: [Measurement], targets: [Target]) -> Bool {
  every tried in history { not @is_disproved_by(targets, tried.readings) }
}

// Whether a target that's said to be out of reach has had all its readings on one side.
pub spec fn Obstacle.was_never_passed(self, history: [Measurement], targets: [Target]) -> Bool {
  :out_of_reach(name) = self else return true
  any t, target in targets {
    target.name == name and is_on_one_side(history, t, target.value)
  }
}

pub spec fn is_on_one_side(history: [Measurement], t: Int, value: F64) -> Bool {
  has_lower = any tried in history { 0 <= t < tried.readings.size and tried.readings[t] < value }
  has_higher = any tried in history { 0 <= t < tried.readings.size and tried.readings[t] > value }
  not (has_lower and has_higher)
}

// If the increments are blamed, that comes once and last, and every trial missed a target that's
// not to be given up. With one knob and one target, trials have shown that they step over it.
pub spec fn is_fair_to_increments(
  obstacles: [Obstacle],
  knobs: [Knob],
  targets: [Target],
  history: [Measurement],
) -> Bool {
  if not obstacles.has(:coarse_increments) { return true }
  is_last = every i in 0..obstacles.size - 1 { obstacles[i] is not :coarse_increments }
  is_unmet = every tried in history {
    any t, target in targets {
      t < tried.readings.size
        and not is_within(target, tried.readings[t])
        and every obstacle in obstacles { not obstacle.gives_up(target) }
    }
  }

  is_last
    and is_unmet
    and (knobs.size != 1 or targets.size != 1 or was_stepped_over(targets[0], knobs[0], history))
}

// Whether two trials, one increment of the first knob apart, read on either side of the first
// target.
pub spec fn was_stepped_over(target: Target, knob: Knob, history: [Measurement]) -> Bool {
  any a in history {
    any b in history {
      a.setting.size > 0
        and b.setting.size > 0
        and a.readings.size > 0
        and b.readings.size > 0
        and b.setting[0].units - a.setting[0].units == knob.increment.units
        and (a.readings[0] < target.value < b.readings[0]
          or b.readings[0] < target.value < a.readings[0])
    }
  }
}
