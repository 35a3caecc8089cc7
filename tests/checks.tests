// The trials that test an obstacle before it's reported. The audit holds each one to the rules.

import calibrator { Calibrator, CheckStep, Knob, Target, Trial }
import ./audit { Run, audited }

test "a check says what it's aimed at, and isn't held to how far moves have shrunk" {
  targets = [Target("side", 10.0, 0.1), Target("area", 8100.0, 100.0)]
  var calibration = Calibrator([Knob("a", 0, 100, 1)], targets)
  while calibration.status is :waiting(trial) and trial.purpose is not :check(_) {
    side = F64(trial.setting[0])
    calibration.record([side, side * side])
  }

  purpose = CheckStep { targets: [1], step: :move }
  expect calibration.status == :waiting(Trial { setting: [100], purpose: :check(purpose) })

  // It's far better for the area, and far worse over both.
  before = copy calibration
  calibration.record([100.0, 10_000.0])
  expect calibration.best == before.best and calibration.trial_count == before.trial_count + 1
}

// The offset is met at 10, where the search stays, and at 90, where only a check goes.
fn two_dips(area: F64) -> Run {
  targets = [Target("offset", 40.0, 0.1), Target("area", area, 80.0)]
  audited([Knob("a", 0, 100, 1, start: 10)], targets, s => [(s[0] - 50.0).abs(), s[0] * s[0]])
}

test "a check that's within every tolerance is a success" {
  run = two_dips(area: 8100.0)
  expect run.outcome is :calibrated(found) and found.setting == [90] and run.check_count > 0
}

test "a check that's better over all the targets becomes the best, and the report is about it" {
  // The area's check ends at 100, and the nudge inward from there is better still.
  :stuck(report) = two_dips(area: 10_000.0).outcome else panic("no setting meets both")
  expect report.best.setting == [99] and report.missed == ["offset", "area"]
  expect report.obstacles == [:conflict(["offset", "area"])] and report.limits.is_empty()
}

test "an obstacle is withdrawn if a later check happens to meet its targets" {
  // The flash only shows at 90. Its own check misses that, and the area's check ends there.
  targets = [Target("flash", 1.0, 0.1), Target("side", 10.0, 0.1), Target("area", 8100.0, 100.0)]
  run = audited([Knob("a", 0, 100, 1)], targets, s => {
    [if s[0] == 90.0 { 1.0 } else { 0.0 }, s[0], s[0] * s[0]]
  })

  expect run.outcome is :stuck(report) and report.obstacles == [:conflict(["flash", "side"])]
}

test "if no knob can turn, the first trial has tried everything" {
  targets = [Target("met", 3.0, 0.1), Target("far", 9.0, 0.1)]
  run = audited([Knob("locked", 3, 3, 1)], targets, s => [s[0], s[0]])
  expect run.outcome is :stuck(report) and report.obstacles == [:out_of_reach("far")]
  expect run.trial_count == 1
}
