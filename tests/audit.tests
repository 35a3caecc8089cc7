// Runs a calibration, and checks every trial against the spec's rules with its own arithmetic.

import calibrator { Calibrator, Knob, Obstacle, Outcome, Report, Target, Value }

// Far more than any test needs, so a calibration that gets this far isn't going to end.
const too_many_trials = 1000

pub data Run { outcome: Outcome, trial_count: Int }

pub fn audited(knobs: [Knob], targets: [Target], measure: fn([F64]) -> List<F64>) -> Run {
  var calibration = Calibrator(knobs, targets), largest_next_move = 1.0
  var limits = knobs.map(_ => 1.0)  // the share of its range that the next move may turn each knob
  var history = List<List<F64>>()
  loop {
    trial = copy match calibration.status {
      :waiting(waiting) => waiting
      :finished(outcome) => {
        if outcome is :stuck(report) { audit_report(calibration, report, history) }
        return Run { outcome, trial_count: calibration.trial_count }
      }
    }

    expect calibration.trial_count < too_many_trials and trial.setting.size == knobs.size
    for k, value in trial.setting {
      expect knobs[k].low <= value <= knobs[k].high
      expect (value - knobs[k].low) % knobs[k].increment == 0
    }

    before = copy calibration.best
    expect (trial.purpose is :start) == (before is none)
    expect before is not none or trial.setting == knobs.map(knob => knob.start)
    readings = measure(trial.setting.map(value => F64(value)))
    calibration.record(readings)
    history.push(readings)
    best = calibration.best else panic("a trial has been recorded")
    error = error_of(targets, readings)
    expect (calibration.status is :finished(:calibrated(_))) == (error == 0.0)

    is_better = before is none or (before is some(b) and error < error_of(targets, b.readings))
    if is_better {
      expect best.setting == trial.setting and best.readings == readings and best.error == error

      // However the error is worked out, a trial that brings no reading closer can't be better.
      expect before is none or (before is some(b) and is_any_closer(targets, readings, b.readings))
    } else {
      expect before == best
    }

    if before is some(from) {
      size = size_of(knobs, from.setting, trial.setting)
      expect size > 0.0
      if trial.purpose is :nudge(nudged) {
        for k, value in trial.setting { expect k == nudged or value == from.setting[k] }
        if not is_better {
          least = min(limits[nudged], share_of(knobs[nudged], knobs[nudged].increment))
          limits[nudged] = max(limits[nudged] * 0.875, least)
        }
      }

      if trial.purpose is :move {
        expect size <= largest_next_move * (1.0 + 1e-12)
        largest_next_move = if is_better { 1.0 } else { size / 2.0 }
        for k, edit limit in limits {
          expect share_of(knobs[k], trial.setting[k] - from.setting[k]) <= limit * (1.0 + 1e-12)
          earned = max(min(2.0 * size, 1.0), share_of(knobs[k], knobs[k].increment))
          limit = if is_better { max(limit, earned) } else { min(limit, size / 2.0) }
        }
      }
    }
  }
}

fn audit_report(calibration: Calibrator, report: Report, history: [List<F64>]) {
  expect calibration.best == report.best and not report.obstacles.is_empty()
  var missed = List<Text>(), limits = List<Text>()
  for t, target in calibration.targets {
    if (report.best.readings[t] - target.value).abs() > target.tolerance {
      missed.push(target.name)
    }
  }

  for k, knob in calibration.knobs {
    value = report.best.setting[k]
    if value == knob.low { limits.push("{knob.name} low") }
    if knob.high - value < knob.increment { limits.push("{knob.name} high") }
  }

  expect report.missed == missed and not missed.is_empty()
  expect report.limits.map(limit => "{limit.knob} {limit.end.name}") == limits
  for names in named_by(report) {
    expect not history.any(readings => meets(calibration.targets, names, readings))
  }
}

// Returns each group of targets that a report says can't be met.
pub fn named_by(report: Report) -> List<List<Text>> { report.obstacles.filter_map(names_in) }

fn names_in(obstacle: Obstacle) -> List<Text>? {
  match obstacle {
    :out_of_reach(name) => [name]
    :conflict(names) => names
    :coarse_increments | :unpredictable => none
  }
}

fn meets(targets: [Target], names: [Text], readings: [F64]) -> Bool {
  for t, target in targets {
    if names.has(target.name) and (readings[t] - target.value).abs() > target.tolerance {
      return false
    }
  }

  true
}

pub fn error_of(targets: [Target], readings: [F64]) -> F64 {
  var error = 0.0
  for t, target in targets {
    tolerances = (readings[t] - target.value).abs() / target.tolerance
    if tolerances > 1.0 { error += (tolerances - 1.0) * (tolerances - 1.0) }
  }

  error
}

fn is_any_closer(targets: [Target], readings: [F64], earlier: [F64]) -> Bool {
  for t, target in targets {
    if (readings[t] - target.value).abs() < (earlier[t] - target.value).abs() { return true }
  }

  false
}

fn size_of(knobs: [Knob], from: [Value], to: [Value]) -> F64 {
  var size = 0.0
  for k, knob in knobs { size = max(size, share_of(knob, to[k] - from[k])) }
  size
}

fn share_of(knob: Knob, turn: Value) -> F64 {
  if turn == 0 { 0.0 } else { F64(turn).abs() / F64(knob.high - knob.low) }
}
