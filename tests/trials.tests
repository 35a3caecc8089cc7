// The exchange of trials and readings, as a caller sees it.

import calibrator {
  BadKnob, BadReadings, BadSetup, BadTarget, Calibrator, Knob, Target, Trial, Value,
}

fn taps() -> Calibrator {
  knobs = [Knob("hot", 0, 16, 0.1), Knob("cold", 0, 16, 0.1)]
  Calibrator(knobs, [Target("flow", 12.0, 0.05), Target("heat", 520.0, 2.0)])
}

fn flow_and_heat(setting: [Value]) -> List<F64> {
  hot = F64(setting[0])
  cold = F64(setting[1])
  [hot + cold, 60.0 * hot + 10.0 * cold]
}

test "it tries the start, nudges each knob, and then moves them together" {
  var calibration = taps(), trials = List<Trial>()
  while calibration.status is :waiting(trial) {
    trials.push(trial)
    calibration.record(flow_and_heat(trial.setting))
  }

  expect trials == [
    Trial { setting: [8, 8], purpose: :start },
    Trial { setting: [9, 8], purpose: :nudge(0) },
    Trial { setting: [8, 9], purpose: :nudge(1) },
    Trial { setting: [8, 4], purpose: :move },
  ]

  :finished(:calibrated(found)) = calibration.status else panic("it should have succeeded")
  expect found.setting == [8, 4] and found.readings == [12.0, 520.0]
  expect calibration.best == found and calibration.trial_count == 4
}

test "the first trial has each knob at the start that it was given" {
  knobs = [
    Knob("low", -1, 1, 0.5, start: -1),
    Knob("top", 0, 10.5, 1, start: 10),
    Knob("middle", 2, 9, 1),
  ]
  calibration = Calibrator(knobs, [Target("level", 0.0, 1.0)])
  expect calibration.status == :waiting(Trial { setting: [-1, 10, 5], purpose: :start })
}

test "a start or a nudge that happens to meet the targets ends it at once" {
  var calibration = taps()
  for _ in 0..each(0..3) { calibration.record([50.0, 50.0]) }
  :waiting(trial) = calibration.status else panic("it should want another trial")
  setting = copy trial.setting
  calibration.record([12.0, 522.0])
  expect calibration.status is :finished(:calibrated(found)) and found.setting == setting
}

test "a move that the model expects to succeed isn't a success until it's measured" {
  var calibration = taps()
  for setting in [[Value(8), 8], [9, 8], [8, 9]] { calibration.record(flow_and_heat(setting)) }
  expect calibration.status == :waiting(Trial { setting: [8, 4], purpose: :move })
  calibration.record([12.0, 522.001])
  expect calibration.status is not :finished(:calibrated(_))
}

test "a move that's worse or no better keeps the best, and halves the next move" {
  var calibration = taps()
  for setting in [[Value(8), 8], [9, 8], [8, 9]] { calibration.record(flow_and_heat(setting)) }
  calibration.record([each(16.0, 17.0), 560.0])
  expect calibration.best is some(best) and best.setting == [8, 8]
  :waiting(next) = calibration.status else panic("it should want another trial")
  expect next.purpose == :move and next.setting.all(value => 6 <= value <= 10)
}

test "a nudge that's worse takes an eighth off that knob's next move" {
  // All three have to go right up, but turning `left` or `right` alone opens a gap.
  knobs = [
    Knob("left", 0, 160, 1, start: 0),
    Knob("right", 0, 160, 1, start: 0),
    Knob("free", 0, 160, 1, start: 0),
  ]
  targets = [Target("gap", 0.0, 0.1), Target("sum", 320.0, 10.0), Target("level", 160.0, 0.1)]
  var calibration = Calibrator(knobs, targets)
  while calibration.status is :waiting(trial) and trial.purpose is not :move {
    s = trial.setting.map(value => F64(value))
    calibration.record([s[0] - s[1], s[0] + s[1], s[2]])
  }

  expect calibration.status == :waiting(Trial { setting: [140, 140, 160], purpose: :move })
}

test "readings that are refused change nothing" {
  var calibration = taps()
  expect calibration.record([1.0]) fails :wrong_count
  expect calibration.record([1.0, 2.0, 3.0]) fails :wrong_count
  expect calibration.record([12.0, each(F64.nan(), F64.infinity(), 1e200)]) fails :unusable("heat")
  expect calibration.status == taps().status and calibration.trial_count == 0
  expect calibration.run(flow_and_heat) is :calibrated(_)
  expect calibration.record([12.0, 520.0]) fails :already_finished
}

test "a run measures each trial once, and succeeds with the last setting and its readings" {
  var calibration = taps(), by_hand = taps(), last = List<F64>(), drift = 0.0
  outcome = calibration.run(setting => {
    expect by_hand.status is :waiting(trial) and trial.setting == setting

    // The meter drifts, so no two calls give the same readings.
    drift += 0.001
    last = flow_and_heat(setting).map(reading => reading + drift)
    by_hand.record(last)
    last
  })

  expect outcome is :calibrated(found) and found.setting == [8, 4] and found.readings == last
  expect by_hand.status == :finished(outcome)
  expect calibration.run(_ => panic("a finished run measures nothing")) == outcome
}

test "a run stops at readings that are refused, and the trial still waits" {
  var calibration = taps()
  expect calibration.run(_ => [12.0]) fails :wrong_count
  expect calibration.run(_ => [12.0, F64.nan()]) fails :unusable("heat")
  expect calibration.status == taps().status and calibration.best is none
}

data MeterUnplugged {}

test "a run can be resumed after its measuring fails" {
  var calibration = taps()
  expect calibration.run(setting => {
    if setting[1] == 9 { fail MeterUnplugged {} }
    flow_and_heat(setting)
  }) fails MeterUnplugged {}

  expect calibration.run(flow_and_heat) is :calibrated(_)
  expect calibration.trial_count == 4
}

test "a setup needs knobs and targets, with names of their own" {
  knob = Knob("a", 0, 1, 1)
  target = Target("a", 0.0, 1.0)
  expect Calibrator([], [target]) fails :no_knobs
  expect Calibrator([knob], []) fails :no_targets
  expect Calibrator([knob, knob], [target]) fails :repeated_knob("a")
  expect Calibrator([knob], [target, target]) fails :repeated_target("a")
}

test "a refusal says what was wrong, and names the knob or the target" {
  expect "{BadKnob { name: "hot", reason: :range_reversed }}"
    == "the knob hot has its low end above its high end"
  expect "{BadTarget { name: "flow", reason: :bad_value }}"
    == "the target flow needs a finite value"
  expect "{BadSetup.repeated_knob("hot")}" == "two knobs are named hot"
  expect "{BadReadings.unusable("flow")}".starts_with("the reading for flow isn't a number")
  expect "{BadSetup.no_knobs}" == "there are no knobs to turn"
  expect "{BadSetup.no_targets}" == "there are no targets to meet"
  expect "{BadSetup.repeated_target("flow")}" == "two targets are named flow"
  expect "{BadKnob { name: "hot", reason: :increment_not_positive }}"
    == "the knob hot needs an increment above zero"
  expect "{BadTarget { name: "flow", reason: :bad_tolerance }}"
    == "the target flow needs a finite tolerance above zero"
  expect "{BadReadings.wrong_count}" == "there has to be exactly one reading for each target"
  expect "{BadReadings.already_finished}"
    == "the calibration has finished, so no trial is waiting for readings"
}
