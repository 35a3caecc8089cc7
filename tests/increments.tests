// When a report blames the increments.

import calibrator { Knob, Obstacle, Target, Value }
import ./audit { Run, audited }

// A success has none.
fn obstacles_in(run: Run) -> List<Obstacle> {
  if run.outcome is :stuck(report) { report.obstacles } else { [] }
}

fn diode_amps(volts: F64) -> F64 { 1e-9 * ((volts / 0.026).exp() - 1.0) }

fn diode_run(increment: Value) -> Run {
  knobs = [Knob("volts", 0, 0.8, increment, start: 0)]
  audited(knobs, [Target("amps", 1.0, 0.1)], s => [diode_amps(s[0])])
}

test "a diode is calibrated on fine increments, and coarse ones are blamed" {
  expect obstacles_in(diode_run(0.05)) == [:coarse_increments]
  expect diode_run(0.0001).outcome is :calibrated(_)
}

test "beside a second knob, a diode's increments are still only blamed if they're coarse" {
  (increment, obstacle) = each((Value(0.0001), Obstacle.unpredictable), (0.05, :coarse_increments))
  knobs = [Knob("volts", 0, 0.8, increment, start: 0), Knob("other", 0, 10, 0.1)]
  targets = [Target("amps", 1.0, 0.1), Target("level", 3.0, 0.2)]
  expect obstacles_in(audited(knobs, targets, s => [diode_amps(s[0]), s[1]])) == [obstacle]
}

test "fine increments aren't blamed anywhere up a steep curve" {
  var successes = 0
  for n in 1..=65 {
    wanted = [1.0, 2.0, 5.0][n % 3] * F64(10).powi(n / 3)
    targets = [Target("population", wanted, wanted / 10.0)]
    run = audited([Knob("rate", 0, 10, 0.001, start: 0)], targets, s => [(5.0 * s[0]).exp()])
    if run.outcome is :calibrated(_) {
      successes += 1
    } else {
      expect obstacles_in(run) == [:unpredictable]
    }
  }

  expect successes >= 38
}
