// Which knobs need more room, when a check has become the best far from where the search gave up.

import calibrator { Knob, Limit, Report, Target, Value }
import random
import ./audit { Run, audited, error_of }

test "a knob is pressing by the slopes at its limit, though they were the other way in the search" {
  targets = [Target("line", -20.0, 1.0), Target("curve", 30.0, 1.0)]
  run = audited([Knob("a", 0, 10, 0.1)], targets, s => [4.0 * s[0], s[0] * s[0] - 4.0 * s[0]])
  :stuck(report) = run.outcome else panic("the line never goes below zero")
  expect report.best.setting == [0] and report.best.error == 1202.0
  expect report.limits == [Limit { knob: "a", end: :low, is_pressing: true }]
}

test "a knob that a check left at a limit isn't pressing if turning it back would help" {
  knobs = [Knob("a", 0, 10, 0.1), Knob("b", 0, 10, 0.1)]
  targets = [Target("curve", -70.0, 1.0), Target("line", 70.0, 1.0)]
  var has_tried_corner = false
  run = audited(knobs, targets, s => {
    (a, b) = (s[0], s[1])
    if a == 10.0 and b == 0.0 { has_tried_corner = true }
    [8.0 * a - a * a - 10.0 * b + b * b, 10.0 * a + 7.0 * b]
  })

  :stuck(report) = run.outcome else panic("the curve never goes below -45")
  expect has_tried_corner
  expect report.limits.filter(limit => limit.is_pressing)
    == [Limit { knob: "a", end: :high, is_pressing: true }]
}

// The first test's rig, with a third target that's always met. A check becomes the best at 0, and
// the nudge inward from there reads `at_nudge`.
fn run_with(at_nudge: [F64]) -> Run {
  targets = [Target("line", -20.0, 1.0), Target("curve", 30.0, 1.0), Target("steady", 0.0, 1.0)]
  audited([Knob("a", 0, 10, 0.1)], targets, s => {
    if 0.0 < s[0] < 0.5 { copy at_nudge } else { [4.0 * s[0], s[0] * s[0] - 4.0 * s[0], 0.0] }
  })
}

test "a nudge inward that's within every tolerance is a success" {
  run = run_with(at_nudge: [-20.0, 30.0, 0.0])
  expect run.outcome is :calibrated(_)
  expect run.trial_count == run_with(at_nudge: [1.0, -1.0, 0.0]).trial_count
}

test "a nudge inward can rule out an obstacle, and no trial follows from that" {
  usual = run_with(at_nudge: [1.0, -1.0, 0.0])
  expect usual.outcome is :stuck(before) and before.obstacles == [:out_of_reach("line")]

  // The line is kept now, and it was never checked together with just the curve.
  run = run_with(at_nudge: [-20.0, -100.0, 0.0])
  expect run.outcome is :stuck(after) and after.obstacles == [:unpredictable]
  expect run.trial_count == usual.trial_count
}

test "a weak knob's nudge inward is wide enough to show on a meter that rounds" {
  knobs = [Knob("a", 0, 10, 0.1), Knob("weak", 0, 10, 0.1, start: 10), Knob("locked", 3, 3, 1)]
  targets = [Target("line", -20.0, 1.0), Target("curve", 30.0, 1.0), Target("trim", 12.0, 1.0)]
  run = audited(knobs, targets, s => [4.0 * s[0], s[0] * s[0] - 4.0 * s[0], (0.6 * s[1]).round()])
  :stuck(report) = run.outcome else panic("the line never goes below zero")
  expect run.is_best_a_check
  expect report.limits.has(Limit { knob: "weak", end: :high, is_pressing: true })
}

// Each reading is a sum of parabolas, one for each knob, which turn somewhere in its range.
data Rig { knobs: List<Knob>, targets: List<Target>, curves: List<List<Parabola>> }

data Parabola { weight: F64, turns_at: F64 }

fn readings_at(curves: [List<Parabola>], setting: [F64]) -> List<F64> {
  curves.map(row => {
    List.filled_by(row.size, k => row[k].weight * (setting[k] - row[k].turns_at).powi(2)).sum()
  })
}

fn drawn_rig(seed: Int, increment: Value, tolerance: F64) -> Rig {
  var rng = random.new(seed)
  knobs = List.filled_by(rng.between(1, 4), k => Knob("{k}", 0, 10, increment))
  curves = List.filled_by(rng.between(2, 4), _ => {
    knobs.map(_ => Parabola { weight: rng.normal(), turns_at: 10.0 * rng.float() })
  })

  near = readings_at(curves, knobs.map(_ => 10.0 * rng.float()))
  targets = List.filled_by(near.size, t => Target("{t}", near[t] + 50.0 * rng.normal(), tolerance))
  Rig { knobs, targets, curves }
}

// Whether going a little past a limit would lower the error.
fn Rig.gains_past(self, limit: Limit, report: Report) -> Bool {
  k = @knobs.find_where(knob => knob.name == limit.knob) else panic("a limit names a knob")
  var setting = report.best.setting.map(value => F64(value))
  at_limit = error_of(@targets, readings_at(@curves, setting))
  setting[k] += if limit.end is :high { 1e-6 } else { -1e-6 }
  error_of(@targets, readings_at(@curves, setting)) < at_limit
}

// MEASUREMENTS.md gives these rates. The noise is counted in tolerances.
test "where readings rise and fall, is_pressing is seldom wrong, whichever trial was the best" {
  set_time_limit(120s)
  (increment, tolerance, noise, percent_wrong) =
    each((Value(0.001), 0.1, 0.0, 1), (Value(0.1), 1.0, 0.0, 3), (Value(0.1), 1.0, 0.3, 8))
  var by_search = List<Bool>(), by_check = List<Bool>()
  for seed in 0..4000 {
    var rng = random.new(4000 + seed)  // so that one run's trials don't change the others' noise
    rig = drawn_rig(seed, increment, tolerance)
    run = audited(rig.knobs, rig.targets, setting => {
      readings_at(rig.curves, setting).map(reading => reading + noise * tolerance * rng.normal())
    })

    :stuck(report) = run.outcome else continue
    edit verdicts = if run.is_best_a_check { by_check } else { by_search }
    for limit in report.limits {
      verdicts.push(limit.is_pressing == rig.gains_past(limit, report))
    }
  }

  for verdicts in [by_search, by_check] {
    expect verdicts.size > 200
    expect 100 * verdicts.count(is_right => not is_right) <= percent_wrong * verdicts.size
  }
}
