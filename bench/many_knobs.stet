// Calibrates a smooth rig with as many targets as knobs, and prints the trials and the time that it
// took. Unless STRAY is 0, that target, counting from 1, is moved so far that it should end stuck.
// The targets are dealt in turn among RANKS ranks. It exits with 1 if it ends the wrong way, or is
// over either limit.

import calibrator { Calibrator, Knob, Target }
import random

// Every knob leaks into every reading, and responds along a curve.
fn readings_at(weights: [List<F64>], setting: [F64]) -> List<F64> {
  levels = setting.map(value => value.pow(1.5))
  weights.map(row => List.filled_by(row.size, k => row[k] * levels[k]).sum())
}

fn main() -> u8 {
  [size, stray, ranks, seed, max_trials, max_seconds] = Env.args()
      .filter_map(arg => arg.to_int()) else {
    Log.line("usage: many_knobs KNOBS STRAY RANKS SEED MAX-TRIALS MAX-SECONDS")
    return 2
  }

  var rng = random.new(seed)
  weights = List.filled_by(size, t => {
    List.filled_by(size, k => (if t == k { 0.7 } else { 0.0 }) + 0.2 + 0.2 * rng.float())
  })

  var wanted = readings_at(weights, List.filled_by(size, _ => F64(rng.between(0, 1000)) / 1000.0))
  if stray > 0 { wanted[stray - 1] += 1.5 }
  var calibration = Calibrator(
    List.filled_by(size, k => Knob("knob {k}", 0, 1, 0.001)),
    List.filled_by(size, t => Target("target {t}", wanted[t], 0.01, rank: 1 + t % ranks)),
  )

  began = Clock.monotonic()
  var seeks = 0, checks = 0
  while calibration.status is :waiting(trial) {
    if trial.purpose is :seek(_) { seeks += 1 }
    if trial.purpose is :check(_) { checks += 1 }
    calibration.record(readings_at(weights, trial.setting.map(value => F64(value))))
  }

  seconds = (Clock.monotonic() - began).float_seconds()
  trials = calibration.trial_count
  is_stuck = calibration.status is :finished(:stuck(_))
  ending = if is_stuck { "stuck after {seeks} seeking and {checks} checks," } else { "calibrated" }
  Console.print("{size} knobs, seed {seed}: {ending} in {trials} trials, {seconds.to_fixed(2)} s")
  if is_stuck == (stray > 0) and trials <= max_trials and seconds <= F64(max_seconds) {
    0
  } else {
    1
  }
}
