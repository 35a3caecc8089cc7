import calibrator { Obstacle, Outcome, Trial }
import random
import system { FakeLog, FakeStdout }
import /tests/audit { audited, named_by }
import /tests/bands { Band, can_all_hold }

test "the lamp reaches 500 lux of white, and runs out of red before 950" {
  var stdout = FakeStdout.new()
  code = with Console = edit stdout, Log = FakeLog.new() { main() }
  printed = stdout.out.utf8_lossy()
  expect code == 0 and printed.count("Calibrated:") == 1
  expect printed.contains("Compromise:   255 236 224  x 0.3109  y 0.3299  865 lux\n")
  expect printed.ends_with(
    "these targets conflict: x, y, lux; red is at its high limit, and needs more room; "
      + "the compromise misses lux; the compromise has red at its high limit\n"
  )
}

// From 0, 0, 0, a move of one increment is often worse, and that mustn't leave the run stuck.
test "the lamp reaches a drawn color from the middle and from every corner" {
  targets = reachable_targets(each(0..100))
  corners = List.filled_by(8, n => [n % 2, n / 2 % 2, n / 4].map(bit => 255 * bit))
  for starts in corners + [List.filled(3, 127)] {
    knobs = List.filled_by(3, k => Knob("knob {k}", 0, 255, 1, Value(starts[k])))
    run = audited(knobs, targets, read_lamp)
    expect run.outcome is :calibrated(_)
      and run.trial_count <= if starts[0] == 127 { 15 } else { 30 }
  }
}

fn lamp_knobs() -> List<Knob> { ["red", "green", "blue"].map(name => Knob(name, 0, 255, 1)) }

fn lamp_targets(x: F64, y: F64, lux: F64, lux_tolerance: F64 = 5.0) -> List<Target> {
  [Target("x", x, 0.002), Target("y", y, 0.002), Target("lux", lux, lux_tolerance)]
}

// Returns what the warm lamp reads at a drawn setting.
fn reachable_targets(seed: Int) -> List<Target> {
  var rng = random.new(seed)
  wanted = measure(List.filled_by(3, _ => Value(rng.between(51, 255))))
  lamp_targets(wanted[0], wanted[1], wanted[2], wanted[2] / 100.0)
}

fn read_lamp(setting: [F64]) -> List<F64> {
  measure(setting.map(value => Value(value.to_int_clamped(0, 255))))
}

// The lamp starts out brighter by the share `extra`, which falls by a factor of e in `trials`.
fn while_warming(targets: [Target], extra: F64, trials: F64) -> Outcome {
  var n = 0.0
  audited(lamp_knobs(), targets, setting => {
    var readings = read_lamp(setting)
    readings[2] *= 1.0 + extra * (-n / trials).exp()
    n += 1.0
    readings
  }).outcome
}

test "a lamp that dims as it warms up is calibrated to 400 lux of white" {
  targets = lamp_targets(0.3127, 0.329, 400.0, 4.0)
  expect while_warming(targets, extra: 0.1, trials: 6.0) is :calibrated(_)
}

test "a drifting lamp is nearly always calibrated, whichever way and however fast it settles" {
  (extra, trials) = each((0.1, 6.0), (-0.1, 6.0), (0.2, 3.0), (0.1, 20.0))
  outcomes = List.filled_by(1000, seed => while_warming(reachable_targets(seed), extra, trials))
  expect outcomes.count(outcome => outcome is :calibrated(_)) >= 950
}

fn obstacles_to(x: F64, y: F64, lux: F64) -> List<Obstacle> {
  run = audited(lamp_knobs(), lamp_targets(x, y, lux), read_lamp)
  :stuck(report) = run.outcome else panic("no setting meets these targets")
  report.obstacles
}

// What the lamp can meet was found by trying every setting.
test "a red that's too bright is a conflict of x and lux, and nothing is out of reach" {
  (y, lux) = each((0.295, 820.0), (0.33, 780.0))
  expect obstacles_to(0.59, y, lux) is [:conflict(names)] and names.has("x") and names.has("lux")
}

test "a green that's too bright is a conflict of all three, since each pair can be met" {
  expect obstacles_to(0.2, 0.56, 800.0) == [:conflict(["x", "y", "lux"])]
}

test "more light than the lamp has is out of reach, once a check has tried for it" {
  run = audited(lamp_knobs(), lamp_targets(0.3127, 0.329, 1100.0), read_lamp)
  expect run.outcome is :stuck(report) and report.obstacles == [:out_of_reach("lux")]
  expect run.check_count > 0
}

test "no check is made for a success, or for a conflict of all the targets" {
  for lux in [500.0, 950.0] {
    run = audited(lamp_knobs(), lamp_targets(0.3127, 0.329, lux), read_lamp)
    expect run.check_count == 0 and (run.outcome is :calibrated(_)) == (lux == 500.0)
  }
}

// Whether the lamp can meet the named targets, if its knobs may stop between increments. Its light
// is linear in each channel's level, and so is the condition that a ratio is above or below a
// bound.
fn lamp_can_meet(targets: [Target], names: [Text]) -> Bool {
  axes: List<List<F64>> = [[1.0, 0.0, 0.0], [0.0, 1.0, 0.0], [0.0, 0.0, 1.0]]
  var bands = axes.map(weights => Band { weights, center: 0.5, radius: 0.5 })
  for t, target in targets {
    if not names.has(target.name) { continue }
    for side in [-1.0, 1.0] {
      bound = target.value + side * target.tolerance
      dark = light_over(bound, t, [0.0; 3])
      weights = axes.map(axis => light_over(bound, t, axis.map(level => 255.0 * level)) - dark)

      // The band's far edge is beyond any light that the lamp can give.
      bands.push(Band { weights, center: -side * 1e4 - dark, radius: 1e4 })
    }
  }

  can_all_hold(bands, 3)
}

// Returns how far reading `t` is over `bound`. For x and y, that's multiplied by their divisor.
fn light_over(bound: F64, t: Int, setting: [F64]) -> F64 {
  readings = read_lamp(setting)
  (readings[t] - bound) * if t == 2 { 1.0 } else { readings[2] / readings[1] }
}

expect lamp_can_meet(lamp_targets(0.59, 0.295, 820.0), ["y", "lux"])
expect not lamp_can_meet(lamp_targets(0.59, 0.295, 820.0), ["x", "lux"])

test "at drawn colors and brightnesses, the targets that are named can't be met" {
  var named = 0, false_ones = 0
  for seed in 0..1000 {
    var rng = random.new(seed)
    color = measure(List.filled_by(3, _ => Value(rng.between(0, 255))))
    targets = lamp_targets(color[0], color[1], 300.0 + 650.0 * rng.float())
    run = audited(lamp_knobs(), targets, read_lamp)
    :stuck(report) = run.outcome else continue
    expect run.check_count <= 20
    named += named_by(report).size
    false_ones += named_by(report).count(names => lamp_can_meet(targets, names))
  }

  expect named > 500 and false_ones == 0
}

fn color_first(x: F64, y: F64, lux: F64) -> List<Target> {
  [Target("x", x, 0.002), Target("y", y, 0.002), Target("lux", lux, 5.0, rank: 2)]
}

test "with color ranked first, the compromise has the color and nearly all the light there is" {
  (x, y, lux, least) = each((0.3127, 0.329, 950.0, 822.0), (0.59, 0.295, 820.0, 263.0))
  run = audited(lamp_knobs(), color_first(x, y, lux), read_lamp)
  :stuck(report) = run.outcome else panic("no setting meets these targets")
  expect report.compromise.missed == ["lux"] and report.compromise.readings[2] >= least
}

// Returns the trials that come before any seeking or check.
fn search_trials(targets: [Target]) -> List<Trial> {
  var calibration = Calibrator(lamp_knobs(), targets), trials = List<Trial>()
  while calibration.status is :waiting(trial) and trial.purpose is not :seek(_) | :check(_) {
    trials.push(trial)
    calibration.record(measure(trial.setting))
  }

  trials
}

test "ranks change no trial of the search" {
  lux = each(500.0, 950.0, 1100.0)
  expect search_trials(color_first(0.3127, 0.329, lux))
    == search_trials(lamp_targets(0.3127, 0.329, lux))
}

test "a success is the compromise too" {
  run = audited(lamp_knobs(), color_first(0.3127, 0.329, 500.0), read_lamp)
  expect run.outcome is :calibrated(found) and found == run.compromise
  expect run.compromise.setting == [200, 183, 175] and run.trial_count == 7
}

// The most light is found as if knobs could stop between increments, so it's never too little.
test "at drawn colors, 98% of compromises have the color and 95% of the light, in few trials" {
  set_time_limit(120s)
  var stuck = 0, good = 0, seek_count = 0
  for seed in 0..1000 {
    var rng = random.new(seed)
    color = measure(List.filled_by(3, _ => Value(rng.between(0, 255))))
    run = audited(
      lamp_knobs(),
      color_first(color[0], color[1], 300.0 + 650.0 * rng.float()),
      read_lamp,
    )
    :stuck(report) = run.outcome else continue
    stuck += 1
    seek_count += run.seek_count

    // This is any light from a twentieth more than the compromise has, upward.
    too_much =
      lamp_targets(color[0], color[1], report.compromise.readings[2] / 0.95 + 1000.0, 1000.0)
    if report.compromise.missed == ["lux"] and not lamp_can_meet(too_much, ["x", "y", "lux"]) {
      good += 1
    }
  }

  expect stuck > 500 and 100 * good >= 98 * stuck and seek_count <= 25 * stuck
}

test "through a noisy meter, seeking still ends soon, and nearly always with the color" {
  var rng = random.new(0), colored = 0
  for _ in 0..200 {
    targets = color_first(0.3127, 0.329, 950.0)
    run = audited(lamp_knobs(), targets, setting => {
      readings = read_lamp(setting)
      List.filled_by(3, t => readings[t] + 0.3 * targets[t].tolerance * rng.normal())
    })

    expect run.seek_count <= 40
    if run.outcome is :stuck(report) and report.compromise.missed == ["lux"] { colored += 1 }
  }

  expect colored >= 190
}
