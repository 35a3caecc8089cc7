// A law about several trials. This file is only here for its proof, and users can't import it.

import ./src/calibration { Calibrator, Trial }
import ./src/knob { Knob, Value }
import ./src/reach { gap, is_half_or_less }

// After a move that's no better, the next move is at most half its size, however many nudges come
// between the two and whatever they read.
pub fn worse_move_then_nudges(edit calibration: Calibrator, readings: [F64], later: [List<F64>]) {
  spec was = old calibration

  claim if succeeds and was.status is :waiting(worse) and was.best is some(best) {
    if worse.purpose is :move and not was.is_bettered_by(readings) {
      next_move_is_half_or_less(calibration, best.setting, worse.setting)
    }
  }

  calibration.record(readings)
  spec halved = calibration
  for nudge_readings in later {
    invariant identical(calibration.knobs, halved.knobs) and calibration.reaches_no_further(halved)

    if calibration.status is :waiting(trial) and trial.purpose is :move { return }
    calibration.record(nudge_readings)
  }
}

spec fn next_move_is_half_or_less(calibration: Calibrator, from: [Value], to: [Value]) -> Bool {
  :waiting(next) = calibration.status else return true
  if next.purpose is not :move { return true }
  best = calibration.best else return false
  every k, knob in calibration.knobs {
    is_half_or_less(gap(best.setting[k], next.setting[k]), knob, calibration.knobs, from, to)
  }
}
