// Drawn rigs of many shapes, for which the truth can be worked out.

import calibrator { Knob, Report, Target, Value }
import random
import ./audit { Run, audited }
import ./linear { can_meet, sums }

// A span with so many increments that they don't matter.
pub const fine = 1_000_000

// Each reading is a weighted sum of the knobs' *levels*. A level is the share of its range that a
// knob is at, raised to `power`. So whatever the power, the same readings are within reach.
pub data Rig { knobs: List<Knob>, targets: List<Target>, weights: List<List<F64>>, power: F64 }

// Knobs differ in range and start, and targets in tolerance. Some knobs miss some readings. Each
// knob has `span` increments, and the targets are up to about `stray` from readings in reach.
pub fn drawn_rig(seed: Int, span: Int, stray: F64, power: F64 = 1.0) -> Rig {
  var rng = random.new(seed)
  knobs = List.filled_by(rng.between(1, 4), k => {
    low = Value(rng.between(-50, 50))
    increment = Value.units(Int(10).pow(rng.between(0, 9)))
    start = [0, span, rng.between(0, span)][rng.below(3)]
    Knob("{k}", low, low + increment * span, increment, low + increment * start)
  })

  weights = List.filled_by(rng.between(1, 5), _ => {
    knobs.map(_ => if rng.below(5) == 0 { 0.0 } else { rng.normal() })
  })

  readings = sums(weights, knobs.map(_ => rng.float()))
  targets = List.filled_by(weights.size, t => {
    Target("{t}", readings[t] + stray * rng.normal(), 0.01 + 0.09 * rng.float())
  })

  Rig { knobs, targets, weights, power }
}

pub fn Rig.levels(self, setting: [F64]) -> List<F64> {
  List.filled_by(setting.size, k => {
    knob = @knobs[k]
    ((setting[k] - F64(knob.low)) / F64(knob.high - knob.low)).pow(@power)
  })
}

pub fn Rig.run(self) -> Run {
  audited(@knobs, @targets, setting => sums(@weights, @levels(setting)))
}

// Whether some setting in range meets the named targets, if knobs may stop between increments.
// Each tolerance is multiplied by `stretch`.
pub fn Rig.can_meet(self, names: [Text], stretch: F64 = 1.0) -> Bool {
  can_meet(@weights, 1.0, @targets, names, stretch)
}

// Returns the rigs that end stuck, out of 2,000, with their reports.
pub fn stuck_rigs(span: Int, stray: F64, power: F64 = 1.0) -> List<(Rig, Report)> {
  var stuck = List<(Rig, Report)>()
  for seed in 0..2000 {
    rig = drawn_rig(seed, span, stray, power)
    if rig.run().outcome is :stuck(report) { stuck.push((rig, report)) }
  }

  expect 1000 < stuck.size < 1900
  stuck
}
