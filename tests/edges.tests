// Readings at the very edge of a tolerance, where rounding could decide whether they meet it.

import calibrator { Calibrator, Knob, Target }
import random
import ./audit { audited, named_by }
import ./linear { sums }

fn to_one_decimal(reading: F64) -> F64 { (reading * 10.0).round() / 10.0 }

fn is_success_at_once(value: F64, tolerance: F64, reading: F64) -> Bool {
  var calibration = Calibrator([Knob("a", 0, 10, 1)], [Target("level", value, tolerance)])
  calibration.record([reading])
  is_success = calibration.status is :finished(:calibrated(_))
  expect calibration.best is some(best) and (best.error == 0.0) == is_success
  is_success
}

test "a meter of one decimal that reads 38.1 has met 38.0 ± 0.1" {
  targets = [Target("temp", 38.0, 0.1)]
  run = audited([Knob("a", 0, 100, 1)], targets, s => [to_one_decimal(30.1 + 0.2 * s[0])])
  :calibrated(found) = run.outcome else panic("a trial met the target")
  expect found.setting == [40] and found.readings == [38.1] and found.error == 0.0
  expect run.trial_count == 3
}

test "a reading that's one tolerance from its target is a success" {
  expect is_success_at_once(38.0, 0.1, reading: 37.9)
  expect is_success_at_once(1.0, 0.1, reading: 1.1)
  expect is_success_at_once(-18.0, 0.1, reading: -18.1)
  expect is_success_at_once(0.3127, 0.002, reading: each(0.3147, 0.3107))
  expect is_success_at_once(10_000_000.0, 0.001, reading: 10_000_000.001)
}

test "a reading that's beyond the allowance for rounding isn't a success" {
  expect not is_success_at_once(38.0, 0.1, reading: 38.100000001)
  expect not is_success_at_once(1e15, 0.1, reading: 1e15 + 0.125)
}

test "a target that's met at its edge is neither missed nor an obstacle" {
  targets = [Target("temp", 38.0, 0.1), Target("flow", 9.0, 0.2)]
  run = audited([Knob("locked", 3, 3, 1)], targets, _ => [38.1, 9.6])
  :stuck(report) = run.outcome else panic("the flow can't be met")
  expect report.missed == ["flow"] and report.obstacles == [:out_of_reach("flow")]
}

test "a target is calibrated if only the end of a range, or one increment, reaches its edge" {
  at_the_end = audited([Knob("a", 0, 10, 0.000001)], [Target("level", 10.3, 0.3)], s => [s[0]])
  expect at_the_end.outcome is :calibrated(found) and found.setting == [10]

  coarse = audited([Knob("a", 0, 10, 1)], [Target("level", 2.1, 0.1)], s => [s[0]])
  expect coarse.outcome is :calibrated(nearest) and nearest.setting == [2]
}

fn written(digits: Int, exponent: Int) -> F64 {
  "{digits}e{exponent}".to_float() else panic("it's a number in range")
}

test "at any scale, an edge that's written in decimal is met, and the next digit isn't" {
  var rng = random.new(each(0..20))
  for _ in 0..500 {
    most = Int(10).pow(rng.between(0, 12))
    value = rng.between(-most, most)
    tolerance = rng.between(1, Int(10).pow(rng.between(0, 12)))
    exponent = rng.between(-290, 290)
    for offset in [-tolerance - 1, -tolerance, tolerance, tolerance + 1] {
      reading = written(value + offset, exponent)
      expect is_success_at_once(written(value, exponent), written(tolerance, exponent), reading)
        == (offset.abs() == tolerance)
    }
  }
}

// What each trial met is worked out in whole tenths, so no rounding comes into it.
test "with a meter of one decimal, successes and reports go by the readings as they're written" {
  var stuck = 0
  for seed in 0..1000 {
    var rng = random.new(seed)
    knobs = List.filled_by(3, k => Knob("{k}", 0, 10, 0.1))
    weights = knobs.map(_ => knobs.map(_ => rng.normal()))
    wanted = tenths_at(weights, [5.0; 3]).map(middle => middle + rng.between(-40, 40))
    targets = List.filled_by(3, t => Target("{t}", written(wanted[t], -1), 0.1))
    var met = List<List<Text>>()
    run = audited(knobs, targets, setting => {
      expect met.all(names => names.size < 3)
      tenths = tenths_at(weights, setting)
      met.push([0, 1, 2].filter(t => (tenths[t] - wanted[t]).abs() <= 1).map(t => "{t}"))
      tenths.map(digits => written(digits, -1))
    })

    expect (run.outcome is :calibrated(_)) == met.any(names => names.size == 3)
    :stuck(report) = run.outcome else continue
    stuck += 1
    expect not named_by(report).any(named => met.any(names => named.all(name => names.has(name))))
    for t, at_best in tenths_at(weights, report.best.setting.map(value => F64(value))) {
      expect report.missed.has("{t}") == ((at_best - wanted[t]).abs() > 1)
    }
  }

  expect 200 < stuck < 800
}

fn tenths_at(weights: [List<F64>], setting: [F64]) -> List<Int> {
  sums(weights, setting).map(reading => {
    (10.0 * reading).round().to_int() else panic("the rig's readings are small")
  })
}
