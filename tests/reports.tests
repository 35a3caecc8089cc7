// What's reported when the targets can't all be met.

import calibrator { Knob, Limit, Outcome, Target }
import random
import ./audit { audited, names_in, report_of }
import ./linear { sums }

fn two_knobs() -> List<Knob> { [Knob("a", 0, 10, 0.01), Knob("b", 0, 10, 0.01)] }

test "a target beyond a knob's range names that knob, and doesn't spoil the other target" {
  targets = [Target("far", each(15.0, 1e6), 0.1), Target("near", 13.0, 0.1)]
  report = report_of(two_knobs(), targets, s => [s[0], s[0] + s[1]])
  expect report.best.setting == [10, 3] and report.missed == ["far"]
  expect report.obstacles == [:out_of_reach("far")]
  expect report.limits == [Limit { knob: "a", end: :high, is_pressing: true }]
  expect "{report}"
    == "missed far; far is out of the knobs' reach; a is at its high limit, and needs more room"
}

test "a knob is taken to its limit and named, even for a lone target that's very far off" {
  report = report_of([Knob("a", 0, 10, 0.01)], [Target("far", 1e6, 0.1)], s => [s[0]])
  expect report.limits == [Limit { knob: "a", end: :high, is_pressing: true }]
}

test "targets that contradict each other are named, and a bystander isn't" {
  targets = [Target("sum", 8.0, 0.1), Target("gap", 1.0, 0.1), Target("double", 20.0, 0.2)]
  report = report_of(two_knobs(), targets, s => [s[0] + s[1], s[0] - s[1], 2.0 * (s[0] + s[1])])
  expect report.obstacles == [:conflict(["sum", "double"])]
  expect report.missed == ["sum", "double"] and report.limits.is_empty()
  expect report.best.readings[0].is_near(9.0, 0.02)
}

test "three targets can conflict though any two can be met" {
  targets = [Target("x", 2.0, 0.1), Target("y", 2.0, 0.1), Target("product", 9.0, 0.1)]
  report = report_of(two_knobs(), targets, s => [s[0], s[1], s[0] * s[1]])
  expect report.obstacles == [:conflict(["x", "y", "product"])]
}

test "separate conflicts are reported separately" {
  targets = [
    Target("a low", 2.0, 0.1),
    Target("b low", 2.0, 0.1),
    Target("a high", 7.0, 0.1),
    Target("b high", 7.0, 0.1),
  ]

  report = report_of(two_knobs(), targets, s => [s[0], s[1], s[0], s[1]])
  expect report.obstacles == [:conflict(["a low", "a high"]), :conflict(["b low", "b high"])]
}

test "targets can conflict only because a knob has run out" {
  targets = [Target("sum", 4.0, 0.1), Target("gap", 8.0, 0.1)]
  report = report_of(two_knobs(), targets, s => [s[0] + s[1], s[0] - s[1]])
  expect report.obstacles == [:conflict(["sum", "gap"])]
  expect report.limits == [Limit { knob: "b", end: :low, is_pressing: true }]
}

test "a knob that just happens to be at its limit isn't pressing" {
  knobs = [Knob("main", 0, 10.5, 1), Knob("idle", 0, 10, 1, start: 0)]
  report = report_of(knobs, [Target("level", 20.0, 0.1)], s => [s[0]])
  expect report.limits == [
    Limit { knob: "main", end: :high, is_pressing: true },
    Limit { knob: "idle", end: :low, is_pressing: false },
  ]
}

test "a target between two increments blames the increments" {
  report = report_of([Knob("a", 0, 10, 1)], [Target("level", 2.4, 0.1)], s => [s[0]])
  expect report.best.setting == [2] and report.obstacles == [:coarse_increments]
  expect "{report}" == "missed level; the increments are too coarse for the tolerances"
}

test "a target that's missed by a hair blames the increments only if finer ones would meet it" {
  (too_high, off_increment) = each((10.3001, 2.1001), (10.3000000000001, 2.1000000000001))
  fine = Knob("a", 0, 10, 0.000001)
  past_the_end = report_of([fine], [Target("level", too_high, 0.3)], s => [s[0]])
  expect past_the_end.obstacles == [:unpredictable]
  expect past_the_end.limits == [Limit { knob: "a", end: :high, is_pressing: true }]

  between = report_of([Knob("a", 0, 10, 1)], [Target("level", off_increment, 0.1)], s => [s[0]])
  expect between.obstacles == [:coarse_increments]
}

test "a setting that worse nudges have put out of a move's reach isn't blamed on the increments" {
  // Only a = 4 and b = 1 will do, and a nudge of either one alone is worse.
  knobs = [Knob("a", 0, 4, 1, start: 0), Knob("b", 0, 4, 1, start: 0)]
  targets = [Target("gap", 0.0, 0.001), Target("level", 4.0, 0.5)]
  report = report_of(knobs, targets, s => [s[0] - 4.0 * s[1], s[0]])
  expect report.best.setting == [0, 0] and report.obstacles == [:unpredictable]
}

test "a knob with one value is at both limits, and nothing is known to press it" {
  report = report_of([Knob("locked", 3, 3, 1)], [Target("level", 9.0, 0.1)], s => [s[0]])
  expect "{report}"
    == "missed level; level is out of the knobs' reach; "
      + "locked is at its low limit; locked is at its high limit"
}

test "a target that no knob affects is out of reach" {
  report = report_of(two_knobs(), [Target("level", 1.0, 0.1)], _ => [0.0])
  expect report.best.setting == [5, 5] and report.obstacles == [:out_of_reach("level")]
}

test "a target above a peak ends near the peak" {
  report = report_of([Knob("a", 0, 10, 0.01)], [Target("level", 5.0, 0.1)], s => {
    [-(s[0] - 3.0).powi(2)]
  })

  expect report.best.readings[0] > -0.1 and report.missed == ["level"]
}

test "a target that nearby slopes don't reach, but a far setting does, isn't out of reach" {
  targets = [Target("side", 10.0, 0.1), Target("area", 8100.0, 100.0)]
  report = report_of([Knob("a", 0, 100, 1)], targets, s => [s[0], s[0] * s[0]])
  expect report.best.setting == [10] and report.missed == ["area"]
  expect report.obstacles == [:conflict(["side", "area"])]
}

test "a target that checks have read above and below isn't out of reach" {
  targets = [Target("rate", 0.0, 1e-9), Target("population", 1e12, 1e9)]
  knobs = [Knob("rate", 0, 1, 0.000000001, start: 0)]
  report = report_of(knobs, targets, s => [s[0], (36.0 * s[0]).exp()])
  expect report.missed == ["population"] and report.obstacles == [:unpredictable]
}

// Calibrates a linear rig to just the chosen targets, which are named by their rows of `weights`.
fn linear_outcome(weights: Map<Text, List<F64>>, chosen: [Target]) -> Outcome {
  knobs = ["a", "b", "c"].map(name => Knob(name, -1, 1, 0.000001))
  rows = chosen.map(target => weights[target.name])
  audited(knobs, chosen, setting => sums(rows, setting)).outcome
}

test "a report's obstacles are borne out by calibrating to fewer targets" {
  var rng = random.new(each(0..60))
  targets = List.filled_by(5, t => Target("target {t}", 1.5 * rng.normal(), 0.05))
  weights = Map.of(targets, target => (target.name, List.filled_by(3, _ => rng.normal())))
  :stuck(report) = linear_outcome(weights, targets) else panic("five are too many for three knobs")
  var rest = copy targets
  for obstacle in report.obstacles {
    names = names_in(obstacle) else panic("the rig is linear, and its increments are fine")
    group = targets.filter(target => names.has(target.name))
    expect linear_outcome(weights, group) is :stuck(_)
    for spared in names {
      others = group.filter(target => target.name != spared)
      expect others.is_empty() or linear_outcome(weights, others) is :calibrated(_)
    }

    rest.retain(target => target.name != names[names.size - 1])
  }

  expect rest.is_empty() or linear_outcome(weights, rest) is :calibrated(_)
}
