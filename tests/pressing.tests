// Which knobs need more room, when a check has become the best far from where the search gave up.

import calibrator { Knob, Limit, Target }
import ./audit { audited }

test "a knob is pressing by the slopes at its limit, though they were the other way in the search" {
  targets = [Target("line", -20.0, 1.0), Target("curve", 30.0, 1.0)]
  run = audited([Knob("a", 0, 10, 0.1)], targets, s => [4.0 * s[0], s[0] * s[0] - 4.0 * s[0]])
  :stuck(report) = run.outcome else panic("the line never goes below zero")
  expect report.best.setting == [0] and report.best.error == 1202.0
  expect report.limits == [Limit { knob: "a", end: :low, is_pressing: true }]
}

test "a knob that a check left at a limit isn't pressing if turning it back would help" {
  knobs = [Knob("a", 0, 10, 0.1), Knob("b", 0, 10, 0.1)]
  targets = [Target("curve", -70.0, 1.0), Target("line", 70.0, 1.0)]
  var has_tried_corner = false
  run = audited(knobs, targets, s => {
    (a, b) = (s[0], s[1])
    if a == 10.0 and b == 0.0 { has_tried_corner = true }
    [8.0 * a - a * a - 10.0 * b + b * b, 10.0 * a + 7.0 * b]
  })

  :stuck(report) = run.outcome else panic("the curve never goes below -45")
  expect has_tried_corner
  expect report.limits.filter(limit => limit.is_pressing)
    == [Limit { knob: "a", end: :high, is_pressing: true }]
}
