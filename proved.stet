// Laws about several trials. This file is only here for its proofs, and users can't import it.

import ./src/calibration { Calibrator }
import ./src/knob { Knob, Value, allows_all }
import ./src/measurement { is_on_target }
import ./src/ranks { meets_down_to }
import ./src/reach { gap, is_half_or_less, scaled, trimmed, width_of }
import ./src/status { Outcome }
import ./src/target { Target }

// After a move that's no better, the next move is at most half its size, however many nudges come
// between the two and whatever they read.
pub fn worse_move_then_nudges(edit calibration: Calibrator, readings: [F64], later: [List<F64>]) {
  spec was = old calibration

  claim if succeeds and was.status is :waiting(worse) and was.best is some(best) {
    if worse.purpose is :move and not was.is_bettered_by(readings) {
      next_move_is_half_or_less(calibration, best.setting, worse.setting)
    }
  }

  calibration.record(readings)
  spec halved = calibration
  for nudge_readings in later {
    invariant identical(calibration.knobs, halved.knobs) and calibration.reaches_no_further(halved)

    if calibration.status is :waiting(trial) and trial.purpose is :move { return }
    calibration.record(nudge_readings)
  }
}

spec fn next_move_is_half_or_less(calibration: Calibrator, from: [Value], to: [Value]) -> Bool {
  :waiting(next) = calibration.status else return true
  if next.purpose is not :move { return true }
  best = calibration.best else return false
  every k, knob in calibration.knobs {
    is_half_or_less(gap(best.setting[k], next.setting[k]), knob, calibration.knobs, from, to)
  }
}

// After a seeking move that isn't ahead, the next seeking move is at most half its size, whatever
// trials come between the two and whatever they read.
pub fn seeking_move_behind_then_others(
  edit calibration: Calibrator,
  readings: [F64],
  later: [List<F64>],
) {
  spec was = old calibration

  claim if succeeds and was.status is :waiting(behind) and was.compromise is some(compromise) {
    if behind.purpose is :seek(:move) and not was.is_overtaken_by(readings) {
      next_seeking_move_is_half_or_less(calibration, compromise.setting, behind.setting)
    }
  }

  calibration.record(readings)
  for later_readings in later {
    invariant if was.status is :waiting(behind) and was.compromise is some(compromise) {
      if behind.purpose is :seek(:move) and not was.is_overtaken_by(readings) {
        calibration.seeks_half_or_less(compromise.setting, behind.setting)
      }
    }

    if calibration.status is :waiting(trial) and trial.purpose is :seek(:move) { return }
    calibration.record(later_readings)
  }
}

spec fn next_seeking_move_is_half_or_less(
  calibration: Calibrator,
  from: [Value],
  to: [Value],
) -> Bool {
  :waiting(next) = calibration.status else return true
  if next.purpose is not :seek(:move) { return true }
  compromise = calibration.compromise else return false
  every k, knob in calibration.knobs {
    is_half_or_less(gap(compromise.setting[k], next.setting[k]), knob, calibration.knobs, from, to)
  }
}

// Whatever came before a trial and whatever comes after it, if it met every target down to some
// rank, so does the compromise.
pub fn met_ranks_are_never_lost(
  edit calibration: Calibrator,
  readings: [F64],
  rank: Int,
  later: [List<F64>],
) {
  claim if succeeds and meets_down_to(calibration.targets, readings, rank) {
    calibration.compromise is some(compromise)
      and meets_down_to(calibration.targets, compromise.readings, rank)
  }

  calibration.record(readings)
  for later_readings in later {
    calibration.record(later_readings) catch _ { continue }
  }
}

// In a whole calibration, whatever it reads, no move turns knob `k` further than a limit that the
// user can work out from the trials alone. Each worse nudge of that knob takes an eighth off it.
pub fn moves_keep_to_their_limit(
  knobs: [Knob],
  targets: [Target],
  k: Size,
  answers: [List<F64>],
) -> ProofOnly<Bool> {
  require k < knobs.size

  claim if succeeds { result }

  var calibration = Calibrator(knobs, targets)
  spec var limit = width_of(knobs[k])
  for readings in answers {
    invariant identical(calibration.knobs, knobs) and calibration.is_held_to(k, limit)

    spec was = calibration
    calibration.record(readings) catch _ { continue }
    spec limit = limit_after(was, readings, k, limit)
  }

  proof_only(next_move_is_within(calibration, k, limit))
}

spec fn limit_after(was: Calibrator, readings: [F64], k: Size, limit: Int) -> Int {
  :waiting(trial) = was.status else return limit
  best = was.best else return limit
  knob = was.knobs.get(k) else return limit
  is_better = was.is_bettered_by(readings)
  size = size_on(knob, was.knobs, best.setting, trial.setting, was.knobs.size)
  match trial.purpose {
    :move if is_better => max(limit, max(min(2 * size, width_of(knob)), knob.increment.units))
    :move => min(limit, size / 2)
    :nudge(nudged) if nudged == k and not is_better => trimmed(limit, knob)
    :nudge(_) | :start | :seek(_) | :check(_) => limit
  }
}

// The turn of `knob` that's as large as the move of the first `count` knobs from `from` to `to`.
spec fn size_on(knob: Knob, knobs: [Knob], from: [Value], to: [Value], count: Int) -> Int {
  require 0 <= count <= min(knobs.size, min(from.size, to.size))

  claim result >= 0
    and every k in 0..count { scaled(gap(from[k], to[k]), knobs[k], knob) <= result }

  if count == 0 { return 0 }
  k = count - 1
  max(scaled(gap(from[k], to[k]), knobs[k], knob), size_on(knob, knobs, from, to, k))
}

spec fn next_move_is_within(calibration: Calibrator, k: Size, limit: Int) -> Bool {
  :waiting(next) = calibration.status else return true
  if next.purpose is not :move { return true }
  best = calibration.best else return false
  k < calibration.knobs.size and gap(best.setting[k], next.setting[k]) <= limit
}

// Whatever came before a trial and whatever comes after it, no report names targets that it met.
pub fn met_targets_are_never_named(
  edit calibration: Calibrator,
  readings: [F64],
  later: [List<F64>],
) {
  claim if succeeds and calibration.status is :finished(:stuck(report)) {
    every obstacle in report.obstacles {
      not obstacle.is_disproved_by(calibration.targets, readings)
    }
  }

  calibration.record(readings)
  for later_readings in later {
    calibration.record(later_readings) catch _ { continue }
  }
}

// Stands for any equipment: it may give different readings each time, or none.
pub port Meter {
  read(setting: [Value]) -> List<F64>?
}

pub data MeterFailed {}

// `run`'s own claims are about its helper. These are about what reaches the equipment itself.
pub fn run_on_any_meter(edit calibration: Calibrator) -> Outcome {
  spec was = old calibration

  claim if succeeds and was.status is :waiting(_) {
    last Meter.read(setting) returned some(readings) and match result {
      :calibrated(found) => setting == found.setting
        and identical(readings, found.readings)
        and is_on_target(was.targets, readings)
      :stuck(_) => not is_on_target(was.targets, readings)
    }
  }

  claim before Meter.read(setting) { allows_all(was.knobs, setting) }
  claim before Meter.read {
    every Meter.read returned answer {
      if answer is some(readings) { not is_on_target(was.targets, readings) }
    }
  }

  claim if was.status is :finished(_) { Meter.read never called }

  calibration.run(setting => Meter.read(setting) else fail MeterFailed {})
}
