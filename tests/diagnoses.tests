// Sets what reports estimate beside the truth, on drawn rigs of many shapes.

import calibrator { Knob, Limit, Report, Target, Value }
import random
import ./audit { audited, error_of, named_by, names_in }
import ./drawn { Rig, fine, stuck_rigs }
import ./linear { sums }

// Targets that can be brought within this many tolerances may count as no obstacle (NOTES.md).
const nearly = 1.001

// Whether each obstacle means what README.md and NOTES.md say, and giving up their last names is
// enough.
fn Rig.bears_out(self, report: Report) -> Bool {
  var rest = @targets.map(target => target.name)
  for obstacle in report.obstacles {
    if obstacle is :unpredictable and report.obstacles.size > 1 { return false }
    names = names_in(obstacle) else continue
    if obstacle is :conflict(_) and names.size < 2 { return false }
    if @can_meet(names) or not names.is_sorted() { return false }
    if not names.all(spared => @can_meet(names.filter(name => name != spared), nearly)) {
      return false
    }

    rest.retain(name => name != names[names.size - 1])
  }

  @can_meet(rest, nearly)
}

// Whether going a little past a limit would lower the error.
fn Rig.gains_past(self, limit: Limit, report: Report) -> Bool {
  k = @knobs.find_where(knob => knob.name == limit.knob) else panic("a limit names a knob")
  var levels = @levels(report.best.setting.map(value => F64(value)))
  levels[k] += if limit.end is :high { 1e-7 } else { -1e-7 }
  error_of(@targets, sums(@weights, levels)) < error_of(@targets, report.best.readings)
}

test "on a linear rig, every conflict and every target out of reach is real" {
  span = each(fine, 6)
  for (rig, report) in stuck_rigs(span, stray: 0.5) {
    expect rig.bears_out(report)
    expect span != fine or not rig.can_meet(rig.targets.map(target => target.name))
    expect span != fine or not report.obstacles.has(:coarse_increments)
  }
}

test "a knob is pressing exactly when going past its limit would help" {
  var pressing = 0, resting = 0
  (span, power) = each((fine, 1.0), (fine, 2.2), (4, 1.5))
  for (rig, report) in stuck_rigs(span, stray: 0.5, power: power) {
    for limit in report.limits {
      expect limit.is_pressing == rig.gains_past(limit, report)
      if limit.is_pressing { pressing += 1 } else { resting += 1 }
    }
  }

  expect pressing > 1000 and resting > 50
}

// The rest have a target to spare, or an obstacle missing. MEASUREMENTS.md gives these rates.
test "on a curved rig with fine increments, it's right to give up, and most reports say why" {
  (power, percent_right) = each((1.5, 87), (2.2, 81))
  stuck = stuck_rigs(fine, stray: 0.5, power: power)
  expect stuck.all(((rig, _)) => not rig.can_meet(rig.targets.map(target => target.name)))
  expect 100 * stuck.count(((rig, report)) => rig.bears_out(report)) >= percent_right * stuck.size
}

test "on a curved rig, targets are hardly ever named if some setting meets them" {
  var named = 0, false_ones = 0
  for (rig, report) in stuck_rigs(fine, stray: 0.5, power: each(1.5, 2.2)) {
    named += named_by(report).size
    false_ones += named_by(report).count(names => rig.can_meet(names))
  }

  expect named > 2000 and 1000 * false_ones <= named
}

// With a second target to hold the knob at its start, it's a check that has to climb the curve.
test "a target on a steep curve is never out of reach, however tight its tolerance" {
  is_held = each(false, true)
  for seed in 0..500 {
    var rng = random.new(seed)
    knob = Knob("rate", 0, 1, 0.000000001, Value(0.5) * rng.below(3))
    growth = 80.0 * rng.float() - 40.0
    wanted = (growth * rng.float()).exp()
    targets = [
      Target("rate", F64(knob.start), if is_held { 1e-9 } else { 1.0 }),
      Target("population", wanted, wanted * F64(10).powi(-rng.between(2, 6))),
    ]

    run = audited([knob], targets, s => [s[0], (growth * s[0]).exp()])
    :stuck(report) = run.outcome else continue
    expect not report.obstacles.has(:out_of_reach("population"))
  }
}

test "on a linear rig, a target that's any distance out of reach has every knob pressing" {
  var rng = random.new(each(0..200))
  knobs = List.filled_by(rng.between(1, 4), k => Knob("{k}", 0, 1, 0.001))
  weights = knobs.map(_ => (1.0 + rng.float()).copysign(rng.normal()))
  far = Target("far", F64(10).powi(rng.between(1, 9)).copysign(rng.normal()), 0.01)
  run = audited(knobs, [far], setting => sums([weights], setting))
  expect run.outcome is :stuck(report)
    and report.limits.count(limit => limit.is_pressing) == knobs.size
}
