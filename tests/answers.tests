// Whole calibrations with their exact trials and text, which a user's program may depend on.

import calibrator { Calibrator, CheckStep, Knob, Purpose, Report, Step, Target, Trial, Value }

data Transcript { trials: List<Trial>, report: Report }

// With `is_fumbled`, each trial is first given readings that have to be refused.
fn transcript(
  knobs: [Knob],
  targets: [Target],
  measure: fn([F64]) -> List<F64>,
  is_fumbled: Bool = false,
) -> Transcript {
  var calibration = Calibrator(knobs, targets), trials = List<Trial>()
  while calibration.status is :waiting(trial) {
    trials.push(trial)
    readings = measure(trial.setting.map(value => F64(value)))
    if is_fumbled {
      expect calibration.record(readings[1..]) fails :wrong_count
      expect calibration.record(readings.map(_ => F64.nan())) fails :unusable(_)
    }

    calibration.record(readings)
  }

  :finished(:stuck(report)) = calibration.status else panic("the targets can't be met")
  Transcript { trials, report }
}

fn check_of(targets: [Int], step: Step) -> Purpose { :check(CheckStep { targets, step }) }

fn locked_and_free() -> List<Knob> { [Knob("locked", 3, 3, 1), Knob("a", 0, 10, 1)] }

test "the increments of the only knob that turns are blamed, and a locked one is at both limits" {
  run = transcript(locked_and_free(), [Target("sum", 5.4, 0.1)], s => [s[0] + s[1]])
  expect run.trials.map(trial => trial.setting[1]) == [5, 6, 2, 3]
  expect run.report.best.setting == [3, 2]
  expect "{run.report}"
    == "missed sum; the increments are too coarse for the tolerances; "
      + "locked is at its low limit; locked is at its high limit"
}

test "a reading that jumps over its target looks like coarse increments" {
  run = transcript([Knob("a", 0, 10, 0.01)], [Target("level", 5.0, 0.1)], s => {
    [if s[0] < 4.0 { s[0] } else { s[0] + 2.0 }]
  })

  expect run.report.best.setting == [4] and run.report.obstacles == [:coarse_increments]
}

test "the search, seeking and checks come in that order, and refused readings change none of them" {
  knobs = [Knob("supply", 0, 10, 1)]
  targets = [Target("volts", 7.5, 0.1), Target("amps", 0.2, 0.01, rank: 2)]
  run = transcript(knobs, targets, s => [s[0], s[0] / 10.0], is_fumbled: each(false, true))
  expect run.trials == [
    Trial { setting: [5], purpose: :start },
    Trial { setting: [6], purpose: :nudge(0) },
    Trial { setting: [4], purpose: :nudge(0) },
    Trial { setting: [7], purpose: :seek(:move) },
    Trial { setting: [8], purpose: :seek(:nudge(0)) },
    Trial { setting: [7], purpose: check_of([0], :move) },
    Trial { setting: [8], purpose: check_of([0], :nudge(0)) },
  ]

  expect run.report.best.setting == [5] and run.report.best.error == 1417.0
  expect run.report.compromise.setting == [7]
  expect "{run.report}"
    == "missed volts, amps; these targets conflict: volts, amps; "
      + "the increments are too coarse for the tolerances; the compromise misses volts, amps"
}

test "a target that trials have passed over is unpredictable, beside one that's out of reach" {
  targets = [Target("flag", 0.5, 0.1), Target("far", 50.0, 1.0)]
  run = transcript([Knob("a", 0, 10, 1)], targets, s => [if s[0] < 8.0 { 0.0 } else { 1.0 }, s[0]])
  expect run.report.obstacles == [:unpredictable, :out_of_reach("far")]
  expect "{run.report}"
    == "missed flag, far; the readings didn't respond as the nudges predicted; "
      + "far is out of the knobs' reach; a is at its high limit, and needs more room"
}

test "a trial that only ties with the best can be the compromise, and each has its own limits" {
  targets = [Target("p", 2.0, 0.5, rank: 2), Target("q", 20.0, 0.5)]
  run = transcript(locked_and_free(), targets, s => [s[1], s[0] + s[1]])
  expect run.report.best.setting == [3, 9] and run.report.best.error == 394.0
  expect run.report.compromise.setting == [3, 10]
  expect "{run.report}"
    == "missed p, q; q is out of the knobs' reach; "
      + "locked is at its low limit; locked is at its high limit; the compromise misses p, q; "
      + "the compromise has locked at its low limit; the compromise has locked at its high limit; "
      + "the compromise has a at its high limit"
}

test "the suspects are checked in turn, and then the targets that remain" {
  knobs = [Knob("a", 0, 10, 1), Knob("b", 0, 10, 1)]
  targets = [Target("p", 2.4, 0.1), Target("q", 8.0, 0.5, rank: 2), Target("r", 20.0, 0.5, rank: 2)]
  run = transcript(knobs, targets, s => [s[0], s[0], s[1]])
  expect run.report.obstacles == [:conflict(["p", "q"]), :out_of_reach("r"), :coarse_increments]
  expect run.report.best.setting == [3, 10] and run.report.best.error == 467.0
  expect run.report.compromise.setting == [2, 10]

  purposes = run.trials.map(trial => trial.purpose)
  expect purposes[..6].all(purpose => purpose is :start | :nudge(_) | :move)
  expect purposes[6..8].all(purpose => purpose is :seek(_))
  var aims = purposes.filter_map(purpose => if purpose is :check(aim) { aim.targets } else { none })
  expect aims.size == 14 and purposes.size == 22
  aims.dedup()
  expect aims == [[0, 1], [2], [0]]
}

test "README.md's taps are calibrated in five trials" {
  knobs = [Knob("hot", 0, 10, 0.1), Knob("cold", 0, 10, 0.1, start: 2)]
  var calibration = Calibrator(knobs, [Target("flow", 9.0, 0.2), Target("temperature", 38.0, 0.5)])
  var settings = List<List<Value>>()
  outcome = calibration.run(setting => {
    settings.push(setting)
    (hot, cold) = (F64(setting[0]), F64(setting[1]))
    [hot + cold, (60.0 * hot + 10.0 * cold) / max(hot + cold, 0.1)]
  })

  expect settings == [[5, 2], [5.7, 2], [5, 2.7], [5.2, 3.8], [5, 4]]
  expect outcome is :calibrated(found) and found.setting == [5, 4]
}
