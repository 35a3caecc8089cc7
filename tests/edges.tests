// Readings at the very edge of a tolerance, where rounding could decide whether they meet it.

import calibrator { Calibrator, Knob, Target }
import ./audit { audited }

fn to_one_decimal(reading: F64) -> F64 { (reading * 10.0).round() / 10.0 }

fn is_success_at_once(value: F64, tolerance: F64, reading: F64) -> Bool {
  var calibration = Calibrator([Knob("a", 0, 10, 1)], [Target("level", value, tolerance)])
  calibration.record([reading])
  is_success = calibration.status is :finished(:calibrated(_))
  expect calibration.best is some(best) and (best.error == 0.0) == is_success
  is_success
}

test "a meter of one decimal that reads 38.1 has met 38.0 ± 0.1" {
  targets = [Target("temp", 38.0, 0.1)]
  run = audited([Knob("a", 0, 100, 1)], targets, s => [to_one_decimal(30.1 + 0.2 * s[0])])
  :calibrated(found) = run.outcome else panic("a trial met the target")
  expect found.setting == [40] and found.readings == [38.1] and found.error == 0.0
  expect run.trial_count == 3
}

test "a reading that's one tolerance from its target is a success" {
  expect is_success_at_once(38.0, 0.1, reading: 37.9)
  expect is_success_at_once(1.0, 0.1, reading: 1.1)
  expect is_success_at_once(-18.0, 0.1, reading: -18.1)
  expect is_success_at_once(0.3127, 0.002, reading: each(0.3147, 0.3107))
  expect is_success_at_once(10_000_000.0, 0.001, reading: 10_000_000.001)
}

test "a reading that's beyond the allowance for rounding isn't a success" {
  expect not is_success_at_once(38.0, 0.1, reading: 38.100000001)
  expect not is_success_at_once(1e15, 0.1, reading: 1e15 + 0.125)
}

test "a target that's met at its edge is neither missed nor an obstacle" {
  targets = [Target("temp", 38.0, 0.1), Target("flow", 9.0, 0.2)]
  run = audited([Knob("locked", 3, 3, 1)], targets, _ => [38.1, 9.6])
  :stuck(report) = run.outcome else panic("the flow can't be met")
  expect report.missed == ["flow"] and report.obstacles == [:out_of_reach("flow")]
}

test "a target is calibrated if only the end of a range, or one increment, reaches its edge" {
  at_the_end = audited([Knob("a", 0, 10, 0.000001)], [Target("level", 10.3, 0.3)], s => [s[0]])
  expect at_the_end.outcome is :calibrated(found) and found.setting == [10]

  coarse = audited([Knob("a", 0, 10, 1)], [Target("level", 2.1, 0.1)], s => [s[0]])
  expect coarse.outcome is :calibrated(nearest) and nearest.setting == [2]
}
