// Whole calibrations of simulated equipment.

import calibrator { Knob, Target, Value }
import random
import ./audit { Run, audited }
import ./linear { sums }

// Each reading is a weighted sum of the knobs, after each has been raised to a power.
data Rig { weights: List<List<F64>>, powers: List<F64> }

fn Rig.read(self, setting: [F64]) -> List<F64> {
  sums(@weights, List.filled_by(setting.size, k => setting[k].pow(@powers[k])))
}

// Every channel leaks into every reading, and responds along a curve.
fn lamp(edit rng: random.Rng, size: Size) -> Rig {
  weights = List.filled_by(size, t => {
    List.filled_by(size, k => (if t == k { 0.7 } else { 0.0 }) + 0.2 + 0.2 * rng.float())
  })

  Rig { weights, powers: List.filled_by(size, _ => 1.0 + 1.2 * rng.float()) }
}

fn unit_knobs(increments: [Value]) -> List<Knob> {
  List.filled_by(increments.size, k => Knob("knob {k}", 0, 1, increments[k]))
}

type Ends = low | high | mixed

fn knobs_at(edit rng: random.Rng, ends: Ends, increments: [Value]) -> List<Knob> {
  List.filled_by(increments.size, k => {
    start = match ends {
      :low => 0
      :high => 1
      :mixed => rng.below(2)
    }

    Knob("knob {k}", 0, 1, increments[k], Value(start))
  })
}

// Returns targets that some setting of the knobs meets.
fn reachable(edit rng: random.Rng, rig: Rig, knobs: [Knob], tolerance: F64) -> List<Target> {
  setting = knobs.map(knob => {
    F64(knob.increment * rng.between(0, knob.high.units / knob.increment.units))
  })

  readings = rig.read(setting)
  List.filled_by(readings.size, t => Target("target {t}", readings[t], tolerance))
}

fn Run.succeeded_within(self, trials: Int) -> Bool {
  @outcome is :calibrated(_) and @trial_count <= trials
}

test "a linear rig takes a nudge for each knob, and a move or two" {
  var rng = random.new(each(0..60))
  size = rng.between(1, 5)
  weights = List.filled_by(size, _ => List.filled_by(size, _ => rng.normal()))
  rig = Rig { weights, powers: List.filled(size, 1.0) }
  knobs = unit_knobs(List.filled(size, Value(0.001)))
  run = audited(knobs, reachable(edit rng, rig, knobs, 1e-4), setting => rig.read(setting))
  expect run.succeeded_within(1 + size + 2)
}

test "spare knobs on coarse increments are combined to land on the targets" {
  var rng = random.new(each(0..60))
  weights = List.filled_by(2, _ => List.filled_by(4, _ => rng.normal()))
  rig = Rig { weights, powers: List.filled(4, 1.0) }
  knobs = unit_knobs([0.1, 0.1, 0.1, 0.1])
  run = audited(knobs, reachable(edit rng, rig, knobs, 1e-3), setting => rig.read(setting))
  expect run.succeeded_within(7)
}

test "a curved lamp is calibrated, even with one very coarse knob" {
  var rng = random.new(each(0..60))
  rig = lamp(edit rng, 3)
  knobs = unit_knobs([each(Value(0.0001), 0.25), 0.0001, 0.0001])
  run = audited(knobs, reachable(edit rng, rig, knobs, 1e-3), setting => rig.read(setting))
  expect run.succeeded_within(25)
}

test "a lamp is calibrated through a noisy meter" {
  var rng = random.new(each(0..60))
  rig = lamp(edit rng, 3)
  knobs = unit_knobs([0.001, 0.001, 0.001])
  targets = reachable(edit rng, rig, knobs, 0.003)
  run = audited(knobs, targets, setting => rig.read(setting).map(x => x + 0.001 * rng.normal()))
  expect run.succeeded_within(25)
}

test "a linear rig is calibrated from the ends of its ranges" {
  var rng = random.new(each(0..60))
  size = rng.between(1, 5)
  weights = List.filled_by(size, _ => List.filled_by(size, _ => rng.normal()))
  rig = Rig { weights, powers: List.filled(size, 1.0) }
  knobs = knobs_at(edit rng, each(Ends.all), List.filled(size, Value(0.001)))
  run = audited(knobs, reachable(edit rng, rig, knobs, 1e-4), setting => rig.read(setting))
  expect run.succeeded_within(1 + size + 2)
}

test "a curved lamp is calibrated from the ends of its ranges" {
  var rng = random.new(each(0..100))
  rig = lamp(edit rng, 3)
  (increment, tolerance) = each((Value(0.0001), 0.001), (Value(0.01), 0.003))
  knobs = knobs_at(edit rng, each(Ends.all), List.filled(3, increment))
  run = audited(knobs, reachable(edit rng, rig, knobs, tolerance), setting => rig.read(setting))
  expect run.succeeded_within(25)
}

// Of 300 lamps whose targets can be met, returns how many end stuck when they start at their ends.
fn stuck_count(increments: [Value], target_count: Size, tolerance: F64, noise: F64 = 0.0) -> Int {
  var stuck = 0
  for seed in 0..300 {
    var rng = random.new(seed)
    var rig = lamp(edit rng, increments.size)
    rig.weights.truncate(target_count)
    knobs = knobs_at(edit rng, Ends.all[seed % 3], increments)
    targets = reachable(edit rng, rig, knobs, tolerance)
    run = audited(knobs, targets, setting => rig.read(setting).map(x => x + noise * rng.normal()))
    expect run.trial_count <= 50
    if run.outcome is :stuck(_) { stuck += 1 }
  }

  stuck
}

// The search is local, so it doesn't solve all of these. MEASUREMENTS.md gives the same rates.
test "few hard lamps end stuck from the ends of their ranges" {
  expect stuck_count([0.25, 0.0001, 0.0001], 3, 0.001) <= 3
  expect stuck_count([0.1, 0.1, 0.1], 3, 0.01) <= 3
  expect stuck_count(List.filled(6, Value(0.01)), 6, 0.005) <= 3
  expect stuck_count([0.001, 0.001, 0.001], 3, 0.003, noise: 0.001) <= 6
  expect stuck_count(List.filled(5, Value(0.05)), 2, 0.005) <= 45
}

test "forty coupled knobs take few trials beyond their nudges" {
  var rng = random.new(1)
  rig = lamp(edit rng, 40)
  knobs = unit_knobs(List.filled(40, Value(0.001)))
  run = audited(knobs, reachable(edit rng, rig, knobs, 0.01), setting => rig.read(setting))
  expect run.succeeded_within(100)
}

test "it follows Rosenbrock's curved valley" {
  knobs = [Knob("x", -2, 2, 0.0001, each(Value(-1.2), -2, 0, 2)), Knob("y", -2, 2, 0.0001, 1)]
  targets = [Target("floor", 0.0, 0.01), Target("along", 1.0, 0.01)]
  expect audited(knobs, targets, s => [10.0 * (s[1] - s[0] * s[0]), s[0]]).succeeded_within(60)
}

test "it recovers from a move that sends a reading through the roof" {
  targets = [Target("population", 5000.0, 10.0)]
  run = audited([Knob("rate", 0, 10, 0.0001, start: 0)], targets, s => [(5.0 * s[0]).exp()])
  expect run.succeeded_within(60)
}

test "a target far up a steep curve is reached, though the first slopes promise little" {
  targets = [Target("population", 10_000_000.0, 10.0)]
  run = audited([Knob("rate", 0, 10, 0.0000001, start: 0)], targets, s => [(5.0 * s[0]).exp()])
  expect run.succeeded_within(60)
}

test "wider nudges get out of a dead zone, on either side" {
  knobs = [Knob("drive", 0, 100, 1)]
  targets = [Target("light", 10.0, 0.1)]
  expect audited(knobs, targets, s => [max(s[0] - 85.0, 0.0)]).succeeded_within(15)
  expect audited(knobs, targets, s => [max(15.0 - s[0], 0.0)]).succeeded_within(15)
}

// Here the nudge that leaves the dead zone overshoots, so the best setting stays inside it. Every
// move from there is a tie, and ties have to shrink.
test "it gives up if the only way out of a dead zone is worse" {
  knobs = [Knob("drive", 0, 100, 1)]
  run = audited(knobs, [Target("light", 5.0, 0.1)], s => [max(s[0] - 85.0, 0.0)])
  expect run.outcome is :stuck(report) and report.obstacles == [:unpredictable]
  expect run.trial_count <= 15
}

test "wider nudges show through a meter with few digits" {
  knobs = [Knob("drive", 0, 100, 1)]
  targets = [Target("bars", each(0.0, 1.0, 3.0), 0.5)]
  expect audited(knobs, targets, s => [(s[0] / 25.0).floor()]).succeeded_within(15)
}

test "a knob with one value is left alone" {
  knobs = [Knob("locked", 3, 3, 1), Knob("free", 0, 10, 1)]
  expect audited(knobs, [Target("sum", 11.0, 0.1)], s => [s[0] + s[1]]).succeeded_within(3)
  expect audited(knobs[..1], [Target("sum", 11.0, 0.1)], s => [s[0]]).trial_count == 1
}

fn shaped(shape: Int, x: F64) -> F64 {
  match shape {
    0 => x
    1 => x.sin()
    2 => x.exp()
    3 => x.abs()
    4 => x.tanh()
    else => (x * 10.0).round() / 10.0
  }
}

// The last two seeds offer thousands of moves that are each a tiny bit better, and it mustn't creep
// along those.
test "a hopeless rig with kinks, steps and waves is given up on in good time" {
  var rng = random.new(each(List.filled_by(60, seed => seed) + [13439, 16743]))
  is_ranked = each(false, true)
  knob_count = rng.between(1, 5)
  target_count = rng.between(1, 5)
  increments: List<Value> = [0.000000001, 0.0001, 0.01, 0.25, 1]
  knobs = unit_knobs(List.filled_by(knob_count, _ => increments[rng.below(5)]))
  weights = List.filled_by(target_count, _ => knobs.map(_ => 3.0 * rng.normal()))
  rig = Rig { weights, powers: knobs.map(_ => 1.0) }
  shapes = weights.map(_ => rng.below(6))
  targets = List.filled_by(target_count, t => {
    Target(
      "target {t}",
      rng.normal(),
      F64(10).powi(-rng.between(1, 9)),
      if is_ranked { 1 + t } else { 1 },
    )
  })

  run = audited(knobs, targets, setting => {
    straight = rig.read(setting)
    List.filled_by(target_count, t => shaped(shapes[t], straight[t]))
  })

  expect run.search_count() <= 150 and run.seek_count <= 250 and run.check_count <= 250
}

fn drawn_rank(edit rng: random.Rng, is_ranked: Bool) -> Int {
  if is_ranked { [1, 2, 5, Int.max_value()][rng.below(4)] } else { 1 }
}

test "the rules hold for any knobs and any readings" (
  ranges: List<(Value, Value, Value)>,
  seed: u16,
  is_ranked: Bool,
) {
  var knobs: List<Knob> = [Knob("plain", 0, 100, 1)], rng = random.new(seed)
  for k, (a, b, increment) in ranges.first_items(4) {
    knobs.push(Knob("knob {k}", min(a, b), max(a, b), increment) catch _ { continue })
  }

  targets = List.filled_by(
    rng.between(1, 4),
    t => Target("target {t}", 0.0, 1.0, drawn_rank(edit rng, is_ranked)),
  )
  scales = [0.0, 1e-300, 3.0, 3.0, 100.0, 1e9, 1e99]
  _ = audited(knobs, targets, _ => {
    targets.map(_ => 2.0 + scales[rng.below(scales.size)] * (rng.float() - 0.5))
  })
}

// Readings that tend to improve put many better moves among the worse ones.
test "the rules hold from any start, as wild readings die down" (seed: u32, is_ranked: Bool) {
  var rng = random.new(seed)
  for _ in 0..10 {
    knobs = List.filled_by(rng.between(1, 4), k => {
      span = [0, 1, 2, 3, 255, Int(10).pow(9), Int(10).pow(18)][rng.below(7)]
      step = rng.between(1, 9)
      start = [0, span, rng.between(0, span)][rng.below(3)]
      high = Value.units(span * step + rng.below(step))
      Knob("knob {k}", 0, high, Value.units(step), Value.units(start * step))
    })

    tolerance = [1e-200, 1.0, 1e200][rng.below(3)]
    targets = List.filled_by(
      rng.between(1, 4),
      t => Target("target {t}", 0.0, tolerance, drawn_rank(edit rng, is_ranked)),
    )
    var scale = [30.0, 1e9, 1e99][rng.below(3)]
    _ = audited(knobs, targets, _ => {
      scale *= rng.float()
      targets.map(
        _ => tolerance * scale * [0.0, 1e-9, 1.0, 1.0][rng.below(4)] * (rng.float() - 0.5)
      )
    })
  }
}
