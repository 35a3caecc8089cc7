// Sets what reports estimate beside the truth, on drawn rigs of many shapes.

import calibrator { Knob, Limit, Report, Target, Value }
import random
import ./audit { Run, audited, error_at, error_of, named_by, names_in }
import ./linear { any_setting, can_meet, sums }

// Targets that can be brought within this many tolerances may count as no obstacle (NOTES.md).
const nearly = 1.001

// A span with so many increments that they don't matter.
const fine = 1_000_000

// Each reading is a weighted sum of the knobs' *levels*. A level is the share of its range that a
// knob is at, raised to `power`. So whatever the power, the same readings are within reach.
data Rig { knobs: List<Knob>, targets: List<Target>, weights: List<List<F64>>, power: F64 }

// Knobs differ in range and start, and targets in tolerance. Some knobs miss some readings. Each
// knob has `span` increments, and the targets are up to about `stray` from readings in reach.
fn drawn_rig(seed: Int, span: Int, stray: F64, power: F64 = 1.0) -> Rig {
  var rng = random.new(seed)
  knobs = List.filled_by(rng.between(1, 4), k => {
    low = Value(rng.between(-50, 50))
    increment = Value.units(Int(10).pow(rng.between(0, 9)))
    start = [0, span, rng.between(0, span)][rng.below(3)]
    Knob("{k}", low, low + increment * span, increment, low + increment * start)
  })

  weights = List.filled_by(rng.between(1, 5), _ => {
    knobs.map(_ => if rng.below(5) == 0 { 0.0 } else { rng.normal() })
  })

  readings = sums(weights, knobs.map(_ => rng.float()))
  targets = List.filled_by(weights.size, t => {
    Target("{t}", readings[t] + stray * rng.normal(), 0.01 + 0.09 * rng.float())
  })

  Rig { knobs, targets, weights, power }
}

fn Rig.levels(self, setting: [F64]) -> List<F64> {
  List.filled_by(setting.size, k => {
    knob = @knobs[k]
    ((setting[k] - F64(knob.low)) / F64(knob.high - knob.low)).pow(@power)
  })
}

fn Rig.run(self) -> Run {
  audited(@knobs, @targets, setting => sums(@weights, @levels(setting)))
}

// Whether some setting in range meets the named targets, if knobs may stop between increments.
// Each tolerance is multiplied by `stretch`.
fn Rig.can_meet(self, names: [Text], stretch: F64 = 1.0) -> Bool {
  can_meet(@weights, 1.0, @targets, names, stretch)
}

// Whether each obstacle means what README.md says, and giving up their last names is enough.
fn Rig.bears_out(self, report: Report) -> Bool {
  var rest = @targets.map(target => target.name)
  for obstacle in report.obstacles {
    if obstacle is :unpredictable and report.obstacles.size > 1 { return false }
    names = names_in(obstacle) else continue
    if obstacle is :conflict(_) and names.size < 2 { return false }
    if @can_meet(names) or not names.is_sorted() { return false }
    if not names.all(spared => @can_meet(names.filter(name => name != spared), nearly)) {
      return false
    }

    rest.retain(name => name != names[names.size - 1])
  }

  @can_meet(rest, nearly)
}

// Whether going a little past a limit would lower the error.
fn Rig.gains_past(self, limit: Limit, report: Report) -> Bool {
  k = @knobs.find_where(knob => knob.name == limit.knob) else panic("a limit names a knob")
  var levels = @levels(report.best.setting.map(value => F64(value)))
  levels[k] += if limit.end is :high { 1e-7 } else { -1e-7 }
  error_of(@targets, sums(@weights, levels)) < error_of(@targets, report.best.readings)
}

fn Rig.has_setting_on_target(self, span: Int) -> Bool {
  any_setting(@knobs.size, span, setting => {
    levels = setting.map(value => (value / F64(span)).pow(@power))
    error_of(@targets, sums(@weights, levels)) == 0.0
  })
}

// Returns the rigs that end stuck, out of 2,000, with their reports.
fn stuck_rigs(span: Int, stray: F64, power: F64 = 1.0) -> List<(Rig, Report)> {
  var stuck = List<(Rig, Report)>()
  for seed in 0..2000 {
    rig = drawn_rig(seed, span, stray, power)
    if rig.run().outcome is :stuck(report) { stuck.push((rig, report)) }
  }

  expect 1000 < stuck.size < 1900
  stuck
}

test "on a linear rig, every conflict and every target out of reach is real" {
  span = each(fine, 6)
  for (rig, report) in stuck_rigs(span, stray: 0.5) {
    expect rig.bears_out(report)
    expect span != fine or not rig.can_meet(rig.targets.map(target => target.name))
    expect span != fine or not report.obstacles.has(:coarse_increments)
  }
}

test "a knob is pressing exactly when going past its limit would help" {
  var pressing = 0, resting = 0
  (span, power) = each((fine, 1.0), (fine, 2.2), (4, 1.5))
  for (rig, report) in stuck_rigs(span, stray: 0.5, power: power) {
    for limit in report.limits {
      expect limit.is_pressing == rig.gains_past(limit, report)
      if limit.is_pressing { pressing += 1 } else { resting += 1 }
    }
  }

  expect pressing > 1000 and resting > 50
}

test "on a linear rig, the increments are blamed exactly when no setting on them would do" {
  span = each(1, 4)
  var early = 0
  for (rig, report) in stuck_rigs(span, stray: 0.0) {
    if rig.has_setting_on_target(span) {
      // Worse nudges can rule out the only move that would do. reports.tests has an example.
      expect report.obstacles == [:unpredictable]
      early += 1
    } else {
      expect report.obstacles == [:coarse_increments]
    }
  }

  expect early <= 3
}

test "the increments aren't blamed for a range or a conflict, however narrow the miss" {
  var rng = random.new(each(0..200))
  knobs = List.filled_by(rng.between(1, 4), k => Knob("{k}", 0, 1, 0.000000001))
  weights = knobs.map(_ => 1.0 + rng.float())
  beyond = 0.1 * (1.0 + F64(10).powi(-rng.between(1, 6)))
  middle = weights.sum() * rng.float()
  values: List<F64> = if each(true, false) {
    [weights.sum() + beyond]
  } else {
    [middle - beyond, middle + beyond]
  }

  targets = List.filled_by(values.size, t => Target("{t}", values[t], 0.1))
  run = audited(knobs, targets, setting => sums(targets.map(_ => weights), setting))
  expect run.outcome is :stuck(report) and not report.obstacles.has(:coarse_increments)
}

// The rest have a target to spare, or an obstacle missing. README.md gives these rates.
test "on a curved rig with fine increments, it's right to give up, and most reports say why" {
  (power, percent_right) = each((1.5, 87), (2.2, 81))
  stuck = stuck_rigs(fine, stray: 0.5, power: power)
  expect stuck.all(((rig, _)) => not rig.can_meet(rig.targets.map(target => target.name)))
  expect 100 * stuck.count(((rig, report)) => rig.bears_out(report)) >= percent_right * stuck.size
}

test "on a curved rig, targets are hardly ever named if some setting meets them" {
  var named = 0, false_ones = 0
  for (rig, report) in stuck_rigs(fine, stray: 0.5, power: each(1.5, 2.2)) {
    named += named_by(report).size
    false_ones += named_by(report).count(names => rig.can_meet(names))
  }

  expect named > 2000 and 1000 * false_ones <= named
}

test "on a curved rig, the increments are seldom blamed when a setting on them would do" {
  stuck = stuck_rigs(4, stray: 0.0, power: 1.5)
  blamed = stuck.filter(((_, report)) => report.obstacles == [:coarse_increments])
  expect blamed.size > 1000
  expect 100 * blamed.count(((rig, _)) => rig.has_setting_on_target(4)) <= 4 * blamed.size
}

// With a second target to hold the knob at its start, it's a check that has to climb the curve.
test "a target on a steep curve is never out of reach, however tight its tolerance" {
  is_held = each(false, true)
  for seed in 0..500 {
    var rng = random.new(seed)
    knob = Knob("rate", 0, 1, 0.000000001, Value(0.5) * rng.below(3))
    growth = 80.0 * rng.float() - 40.0
    wanted = (growth * rng.float()).exp()
    targets = [
      Target("rate", F64(knob.start), if is_held { 1e-9 } else { 1.0 }),
      Target("population", wanted, wanted * F64(10).powi(-rng.between(2, 6))),
    ]

    run = audited([knob], targets, s => [s[0], (growth * s[0]).exp()])
    :stuck(report) = run.outcome else continue
    expect not report.obstacles.has(:out_of_reach("population"))
  }
}

test "on a linear rig, a target that's any distance out of reach has every knob pressing" {
  var rng = random.new(each(0..200))
  knobs = List.filled_by(rng.between(1, 4), k => Knob("{k}", 0, 1, 0.001))
  weights = knobs.map(_ => (1.0 + rng.float()).copysign(rng.normal()))
  far = Target("far", F64(10).powi(rng.between(1, 9)).copysign(rng.normal()), 0.01)
  run = audited(knobs, [far], setting => sums([weights], setting))
  expect run.outcome is :stuck(report)
    and report.limits.count(limit => limit.is_pressing) == knobs.size
}

// Returns the drawn rigs whose ranks differ and that end stuck, out of 2,000, with their runs.
fn ranked_rigs(span: Int, power: F64) -> List<(Rig, Run)> {
  var stuck = List<(Rig, Run)>(), rng = random.new(1)
  for seed in 0..2000 {
    var rig = drawn_rig(seed, span, stray: 0.5, power: power)
    rig.targets = rig.targets.map(t => Target(t.name, t.value, t.tolerance, rng.between(1, 4)))
    run = rig.run()
    if run.outcome is :stuck(report) and report.ranks_differ { stuck.push((rig, run)) }
  }

  expect stuck.size > 1000
  stuck
}

// Returns the targets down to the last rank that can be met with half of each tolerance to spare.
fn Rig.easy_targets(self) -> List<Text> {
  var easy = List<Text>()
  for rank in 1..=4 {
    names = @targets.filter(target => target.rank <= rank).map(target => target.name)
    if @can_meet(names, stretch: 0.5) { easy = names }
  }

  easy
}

// Whether some setting brings each missed target of a rank `gain` tolerances closer, and takes no
// other target of that rank or an earlier one further out than it's allowed or already is. Seeking
// may leave the last thousandth of a tolerance unused.
fn Rig.can_improve_on(self, readings: [F64], rank: Int, gain: F64) -> Bool {
  var eased = copy self, has_missed = false
  for t, edit target in eased.targets {
    distance = (readings[t] - target.value).abs()
    is_to_gain = target.rank == rank and distance > (1.0 + gain) * target.tolerance
    allowed = if is_to_gain { distance - gain * target.tolerance } else { distance }
    target = Target(target.name, target.value, max(allowed, 0.999 * target.tolerance), target.rank)
    if is_to_gain { has_missed = true }
  }

  has_missed
    and eased.can_meet(@targets.filter(target => target.rank <= rank).map(target => target.name))
}

// README.md gives these rates. The ticket asks for 99% of the first count, on linear rigs.
test "a compromise meets the first ranks that can be met, and leaves little to gain on any other" {
  set_time_limit(120s)
  (power, percent_loose) = each((1.0, 0), (2.2, 1))
  rigs = ranked_rigs(fine, power)
  var easy = 0, kept = 0, loose = 0
  for (rig, run) in rigs {
    :stuck(report) = run.outcome else panic("these are the stuck ones")
    names = rig.easy_targets()
    if not names.is_empty() {
      easy += 1
      if not names.any(name => report.compromise.missed.has(name)) { kept += 1 }
    }

    readings = report.compromise.readings
    if [1, 2, 3, 4].any(rank => rig.can_improve_on(readings, rank, gain: 0.1)) { loose += 1 }
  }

  expect easy > 500 and 100 * kept >= 99 * easy
  expect 100 * loose <= percent_loose * rigs.size
}

// The extra target is about 4 or 10,000 tolerances off, and the knobs move it by at most 0.0003 of
// one. It has a rank of its own, or shares the first with others.
test "a first rank that the knobs barely move doesn't hold back the others" {
  set_time_limit(120s)
  (value, rank) = each((5.0, 1), (5.0, 2), (10_001.0, 2))
  var easy = 0, kept = 0, rng = random.new(2)
  for seed in 0..1000 {
    var rig = drawn_rig(seed, fine, stray: 0.5)
    rig.targets = rig.targets.map(t => Target(t.name, t.value, t.tolerance, rng.between(2, 4)))
    names = rig.easy_targets()

    // With only one rank, the exact error decides, and the extra target may cost another a hair.
    if names.is_empty() or rig.targets.all(target => target.rank <= rank) { continue }
    rig.targets.push(Target("faint", value, 1.0, rank))
    rig.weights.push(rig.knobs.map(_ => 0.00015 * (rng.float() - 0.5)))
    :stuck(report) = rig.run().outcome else panic("the faint target is out of reach")
    easy += 1
    if not names.any(name => report.compromise.missed.has(name)) { kept += 1 }
  }

  expect easy > 400 and 100 * kept >= 99 * easy
}

// Each rig is made from a setting that meets its first ranks, and one or more others pull against
// those. The tolerances go down to about a billionth of what the knobs can do.
test "a compromise meets the first ranks that can be met, however their tolerances compare" {
  var rng = random.new(each(0..300))
  weakest = each(0, 3)  // some knobs may move a reading this many powers of ten less than others
  knobs = List.filled_by(rng.between(2, 3), k => Knob("{k}", 0, 10, 0.000000001))
  weights = List.filled_by(knobs.size + 1, _ => {
    knobs.map(_ => rng.normal() * F64(10).powi(-rng.between(0, weakest)))
  })

  known = sums(weights, knobs.map(_ => F64(rng.between(1000, 9000)) / 1000.0))
  easy = rng.between(2, knobs.size)
  targets = List.filled_by(known.size, t => {
    stray = if t < easy { 0.0 } else { 10.0 * rng.normal() }
    Target("{t}", known[t] + stray, F64(10).powi(-rng.between(1, 8)), rank: 1 + t)
  })

  run = audited(knobs, targets, setting => sums(weights, setting))
  for rank in 1..=easy {
    expect error_at(rank, targets, run.compromise.readings) == 0.0
  }
}
