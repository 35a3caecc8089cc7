// When a report blames the increments.

import calibrator { Knob, Obstacle, Target, Value }
import random
import ./audit { Run, audited, error_of, meets, named_by, remaining_of }
import ./drawn { Rig, stuck_rigs }
import ./linear { any_setting, can_meet, sums }

// A success has none.
fn obstacles_in(run: Run) -> List<Obstacle> {
  if run.outcome is :stuck(report) { report.obstacles } else { [] }
}

fn diode_amps(volts: F64) -> F64 { 1e-9 * ((volts / 0.026).exp() - 1.0) }

test "a diode is calibrated on fine increments, and coarse ones are blamed, beside another knob too" {
  count = each(1, 2)
  (increment, obstacles) = each((Value(0.0001), List<Obstacle>()), (0.05, [:coarse_increments]))
  knobs = [Knob("volts", 0, 0.8, increment, start: 0), Knob("other", 0, 10, 0.1)]
  targets = [Target("amps", 1.0, 0.1), Target("level", 3.0, 0.2)]
  run = audited(knobs[..count], targets[..count], s => [diode_amps(s[0])] + s[1..])
  expect obstacles_in(run) == obstacles
}

test "fine increments aren't blamed anywhere up a steep curve" {
  var successes = 0
  for n in 1..=65 {
    wanted = [1.0, 2.0, 5.0][n % 3] * F64(10).powi(n / 3)
    targets = [Target("population", wanted, wanted / 10.0)]
    run = audited([Knob("rate", 0, 10, 0.001, start: 0)], targets, s => [(5.0 * s[0]).exp()])
    if run.outcome is :calibrated(_) {
      successes += 1
    } else {
      expect obstacles_in(run) == [:unpredictable]
    }
  }

  expect successes >= 38
}

// A reading that rises or falls all the way as its knob goes from 0 to 1, and may do so steeply.
data Curve { shape: Int, bend: F64 }

fn drawn_curve(edit rng: random.Rng) -> Curve {
  Curve { shape: rng.below(3), bend: (1.0 + 39.0 * rng.float()).copysign(rng.normal()) }
}

fn Curve.at(self, x: F64) -> F64 {
  match @shape {
    0 => (@bend * x).exp()
    1 => (x + 0.01).pow(@bend / 5.0)
    else => 1.0 / (1.0 + (@bend * (x - 0.5)).exp())
  }
}

// The target is what the curve reads at `x`, give or take 10%, 1% or 0.1%.
fn Curve.target(self, edit rng: random.Rng, name: Str, x: F64) -> Target {
  Target(name, @at(x), @at(x) * F64(10).powi(-rng.between(1, 3)))
}

fn Curve.has_setting_for(self, target: Target, span: Int) -> Bool {
  any_setting(1, span, s => error_of([target], [@at(s[0] / F64(span))]) == 0.0)
}

fn drawn_knob(edit rng: random.Rng, span: Int) -> Knob {
  Knob("drive", 0, 1, Value.units(1_000_000_000 / span), Value(0.5) * rng.below(3))
}

// The second knob has a target of its own, which it can meet. MEASUREMENTS.md gives these rates.
test "on a curve, the increments are blamed if no setting would do, and not if one would" {
  set_time_limit(120s)
  (knob_count, percent_found) = each((1, 100), (2, 99))
  var coarse = 0, found = 0, false_ones = 0
  for seed in 0..2000 {
    var rng = random.new(seed)
    span = [10, 100, 1000][rng.below(3)]
    curve = drawn_curve(edit rng)
    knobs = [drawn_knob(edit rng, span), Knob("other", 0, 10, 0.1)]
    targets = [curve.target(edit rng, "curve", rng.float()), Target("level", 3.0, 0.2)]
    run = audited(knobs[..knob_count], targets[..knob_count], s => [curve.at(s[0])] + s[1..])
    is_blamed = obstacles_in(run).has(:coarse_increments)
    if curve.has_setting_for(targets[0], span) {
      if is_blamed { false_ones += 1 }
    } else {
      coarse += 1
      if is_blamed { found += 1 }
    }
  }

  expect coarse > 500 and 100 * found >= percent_found * coarse and false_ones == 0
}

// A supply across 10 ohms.
fn supply_obstacles(volts: F64, amps: F64, volts_rank: Int = 1) -> List<Obstacle> {
  targets = [Target("volts", volts, 0.1, volts_rank), Target("amps", amps, 0.01)]
  obstacles_in(audited([Knob("supply", 0, 10, 1)], targets, s => [s[0], s[0] / 10.0]))
}

test "the increments are blamed after the other obstacles, if they keep the rest from being met" {
  expect supply_obstacles(7.5, 0.2) == [:conflict(["volts", "amps"]), :coarse_increments]
  expect supply_obstacles(7.5, 2.0) == [:out_of_reach("amps"), :coarse_increments]
}

test "the increments aren't blamed for a target that's to be given up" {
  expect supply_obstacles(7.0, 0.2) == [:conflict(["volts", "amps"])]
  expect supply_obstacles(7.5, 0.2, volts_rank: 2) == [:conflict(["amps", "volts"])]
}

// Each reading is a weighted sum of the knobs, after each has been bent by a power.
fn bent_sums(weights: [List<F64>], power: F64, setting: [F64]) -> List<F64> {
  sums(weights, setting.map(value => 10.0 * (value / 10.0).pow(power)))
}

// A conflict or a target out of reach mustn't hide coarse increments. MEASUREMENTS.md gives these
// rates.
test "after other obstacles, the increments are blamed just when no setting meets the rest" {
  set_time_limit(120s)
  (most_knobs, power, percent_right) = each((3, 1.0, 99), (1, 2.2, 99), (3, 1.5, 90))
  var reports = 0, coarse = 0, missing = 0, false_ones = 0
  for seed in 0..1000 {
    var rng = random.new(seed)
    knobs = List.filled_by(rng.between(1, most_knobs), k => Knob("{k}", 0, 10, 1))

    // Whole weights and values put many settings right on the edge of a tolerance.
    places = [0, 9][seed % 2]
    weights = List.filled_by(rng.between(2, 4), _ => knobs.map(_ => rng.normal().round_to(places)))
    targets = List.filled_by(weights.size, t => {
      value = bent_sums(weights, power, knobs.map(_ => 12.0 * rng.float()))[t].round_to(places + 1)
      Target("{t}", value, [0.05, 0.2, 1.0][rng.below(3)], rank: 1 + rng.below(1 + seed % 3))
    })

    run = audited(knobs, targets, setting => bent_sums(weights, power, setting))
    :stuck(report) = run.outcome else continue
    if named_by(report).is_empty() { continue }
    remaining = remaining_of(targets, report)
    has_setting = any_setting(knobs.size, 10, setting => {
      meets(targets, remaining, bent_sums(weights, power, setting))
    })

    // On a curve the rest may still conflict, and that's not the increments' fault.
    is_coarse = not has_setting and (power == 1.0 or can_meet(weights, 10.0, targets, remaining))
    is_blamed = report.obstacles.has(:coarse_increments)
    reports += 1
    if is_coarse { coarse += 1 }
    if is_coarse and not is_blamed { missing += 1 }
    if is_blamed and not is_coarse { false_ones += 1 }
  }

  expect reports > 600 and coarse > 200
  expect 100 * (reports - missing - false_ones) >= percent_right * reports
}

fn Rig.has_setting_on_target(self, span: Int) -> Bool {
  any_setting(@knobs.size, span, setting => {
    levels = setting.map(value => (value / F64(span)).pow(@power))
    error_of(@targets, sums(@weights, levels)) == 0.0
  })
}

test "on a linear rig, the increments are blamed exactly when no setting on them would do" {
  span = each(1, 4)
  var early = 0
  for (rig, report) in stuck_rigs(span, stray: 0.0) {
    if rig.has_setting_on_target(span) {
      // Worse nudges can rule out the only move that would do. reports.tests has an example.
      expect report.obstacles == [:unpredictable]
      early += 1
    } else {
      expect report.obstacles == [:coarse_increments]
    }
  }

  expect early <= 3
}

test "the increments aren't blamed for a range or a conflict, however narrow the miss" {
  var rng = random.new(each(0..200))
  knobs = List.filled_by(rng.between(1, 4), k => Knob("{k}", 0, 1, 0.000000001))
  weights = knobs.map(_ => 1.0 + rng.float())
  beyond = 0.1 * (1.0 + F64(10).powi(-rng.between(1, 6)))
  middle = weights.sum() * rng.float()
  values: List<F64> = if each(true, false) {
    [weights.sum() + beyond]
  } else {
    [middle - beyond, middle + beyond]
  }

  targets = List.filled_by(values.size, t => Target("{t}", values[t], 0.1))
  run = audited(knobs, targets, setting => sums(targets.map(_ => weights), setting))
  expect run.outcome is :stuck(report) and not report.obstacles.has(:coarse_increments)
}

test "on a curved rig, the increments are seldom blamed when a setting on them would do" {
  stuck = stuck_rigs(4, stray: 0.0, power: 1.5)
  blamed = stuck.filter(((_, report)) => report.obstacles == [:coarse_increments])
  expect blamed.size > 1000
  expect 100 * blamed.count(((rig, _)) => rig.has_setting_on_target(4)) <= 4 * blamed.size
}
