// Ranked targets, and the compromise that keeps the important ones.

import calibrator { Calibrator, Compromise, Knob, KnobAtEnd, Limit, Target, Trial, Value }
import random
import ./audit { Run, audited, error_at, report_of }
import ./drawn { Rig, drawn_rig, fine }
import ./linear { sums }

fn dials(names: [Str]) -> List<Knob> { names.map(name => Knob(name, 0, 10, 1)) }

fn rivals(p_rank: Int, q_rank: Int) -> List<Target> {
  [Target("p", 2.0, 0.5, p_rank), Target("q", 8.0, 0.5, q_rank)]
}

test "a conflict names its targets by rank, and the best takes no notice of ranks" {
  (p_rank, q_rank, names) = each((1, 2, "p, q"), (2, 1, "q, p"), (3, 3, "p, q"))
  report = report_of(dials(["a"]), rivals(p_rank, q_rank), s => [s[0], s[0]])
  expect report.obstacles is [:conflict(named)] and named.join(", ") == names
  expect report.best.setting == [5] and report.best.error == 50.0 and report.missed == ["p", "q"]
}

test "obstacles come by rank and then as declared, and missed targets just as declared" {
  targets = [
    Target("far", 20.0, 0.5, rank: 9),
    Target("low", 2.0, 0.5, rank: 4),
    Target("high", 8.0, 0.5, rank: 2),
    Target("further", 30.0, 0.5, rank: 4),
  ]

  report = report_of(dials(["a", "b"]), targets, s => [s[1], s[0], s[0], s[1]])
  expect report.obstacles
    == [:conflict(["high", "low"]), :out_of_reach("further"), :out_of_reach("far")]
  expect report.missed == ["far", "low", "high", "further"]
}

test "the compromise is the earliest trial that's ahead of the others, and can be read at any time" {
  knobs = ["a", "b", "c"].map(name => Knob(name, 0, 100, 1))
  var calibration =
    Calibrator(knobs, [Target("p", 0.0, 1.0, rank: 1), Target("q", 0.0, 1.0, rank: 2)])
  expect calibration.compromise is none

  answers = [[3.0, 0.0], [1.0, 50.0], [0.0, 50.0], [-1.0, 49.0]]
  var settings = List<List<Value>>()
  for n, ahead in [0, 1, 1, 3] {
    :waiting(trial) = calibration.status else panic("it should want another trial")
    settings.push(trial.setting)
    calibration.record(answers[n])
    expect calibration.compromise is some(compromise)
      and compromise.setting == settings[ahead]
      and compromise.readings == answers[ahead]
    expect calibration.best is some(best) and best.setting == settings[0]
  }
}

test "a report's text adds the compromise's misses and limits, but only if ranks differ" {
  (rank, ending) =
    each((1, ""), (2, "; the compromise misses far; the compromise has a at its high limit"))

  targets = [Target("far", 20.0, 0.5), Target("near", 3.0, 0.5, rank)]
  report = report_of(dials(["a", "b"]), targets, s => [s[0], s[1]])
  expect report.compromise.setting == [10, 3] and report.compromise.readings == [10.0, 3.0]
  expect "{report}"
    == "missed far; far is out of the knobs' reach; a is at its high limit, and needs more room"
      + ending
}

// Returns the trials that a knob is given for the rivals, and the finished calibration.
fn trials_for_rivals(p_rank: Int, q_rank: Int) -> (List<Trial>, Calibrator) {
  var calibration = Calibrator([Knob("a", 0, 10, 1)], rivals(p_rank, q_rank))
  var trials = List<Trial>()
  while calibration.status is :waiting(trial) {
    trials.push(trial)
    calibration.record(List.filled(2, F64(trial.setting[0])))
  }

  (trials, calibration)
}

test "equal ranks give the same trials and text as no ranks, and the compromise is the best" {
  (trials, calibration) = trials_for_rivals(3, 3)
  expect trials == trials_for_rivals(1, 1).0
  expect trials.map(trial => trial.setting[0]) == [5, 6, 6]
  expect calibration.compromise == calibration.best
  expect calibration.status is :finished(:stuck(report))
    and "{report}" == "missed p, q; these targets conflict: p, q"
}

test "the compromise meets whichever rival ranks first" {
  (p_rank, q_rank, value, missed) = each((1, 2, Value(2), "q"), (2, 1, Value(8), "p"))
  compromise = report_of(dials(["a"]), rivals(p_rank, q_rank), s => [s[0], s[0]]).compromise
  expect compromise.setting == [value] and compromise.missed == [missed]
}

test "rivals that share a rank are balanced, whatever a later rank wants" {
  targets = rivals(1, 1) + [Target("r", 9.0, 0.5, rank: 2)]
  report = report_of(dials(["a"]), targets, s => [s[0], s[0], s[0]])
  expect report.compromise.setting == [5] and report.compromise.missed == ["p", "q", "r"]
  expect report.best.setting == [6] and report.best.error == 83.0
}

test "a rank that can't be met is brought as close as earlier ranks allow" {
  targets = [Target("p", 12.0, 0.5, 1), Target("q", 10.0, 0.5, 2), Target("r", 9.0, 0.5, 5)]
  report = report_of(dials(["a", "b"]), targets, s => [s[0] + s[1], s[0] - s[1], s[1]])
  expect report.compromise.setting == [10, 2] and report.compromise.missed == ["q", "r"]
  expect report.compromise.limits == [KnobAtEnd { knob: "a", end: :high }]
  expect report.best.setting == [10, 4]
}

test "later ranks are still worked on behind one that's out of reach" {
  targets = [Target("p", 20.0, 1.0, 1), Target("q", 13.0, 0.5, 2), Target("r", 9.0, 0.5, 3)]
  report = report_of(dials(["a", "b"]), targets, s => [s[0], s[0] + s[1], s[1]])
  expect report.obstacles.has(:out_of_reach("p"))
  expect report.compromise.setting == [10, 3] and report.compromise.missed == ["p", "r"]
}

// Returns the compromise of README.md's taps, with the temperature ranked first.
fn taps_compromise(flow: F64, temperature: F64, noise: F64 = 0.0) -> Compromise {
  var rng = random.new(flow.bits())
  knobs = [Knob("hot", 0, 10, 0.1), Knob("cold", 0, 10, 0.1, start: 2)]
  targets = [Target("flow", flow, 0.2, rank: 2), Target("temperature", temperature, 0.5, rank: 1)]
  run = audited(knobs, targets, s => {
    [
      s[0] + s[1],
      (60.0 * s[0] + 10.0 * s[1]) / max(s[0] + s[1], 0.1) + noise * (2.0 * rng.float() - 1.0),
    ]
  })

  :stuck(report) = run.outcome else panic("the water isn't hot enough for that")
  report.compromise
}

test "the taps give the right temperature, with nearly all the flow that it allows" {
  compromise = taps_compromise(19.5, 45.0)
  expect compromise.missed == ["flow"] and compromise.readings[0] >= 14.0
}

// At some flows the hot tap alone reads 60.00000000000001, which mustn't outweigh the flow.
test "taps that can't get hot enough still give any flow" {
  compromise = taps_compromise(F64(each(10..100)) / 10.0, 65.0)
  expect compromise.setting[1] == 0 and compromise.missed == ["temperature"]
}

test "nor does a thermometer's noise cost the flow, at a ten-thousandth of its tolerance" {
  compromise = taps_compromise(F64(each(10..100)) / 10.0, 65.0, noise: 0.00005)
  expect compromise.setting[1] == 0 and compromise.missed == ["temperature"]
}

test "a target that can be met isn't lost by a hair because another of its rank can't be" {
  knobs = ["a", "b"].map(name => Knob(name, 0, 10, 0.000000001))
  targets = [Target("p", 2.0, 0.5, 1), Target("far", 20.0, 0.5, 1), Target("q", 8.0, 0.5, 2)]
  :stuck(report) =
    audited(knobs, targets, s => [s[0], s[1], s[0]]).outcome else panic("p and q conflict")
  expect report.compromise.missed == ["far", "q"]
  expect report.compromise.setting[0] >= 2.499 and report.compromise.setting[1] == 10
}

test "the first seeking move may go anywhere in range, and can be a success" {
  // Only a = 4 and b = 1 will do, and the search's worse nudges have ruled out a move that large.
  knobs = [Knob("a", 0, 4, 1, start: 0), Knob("b", 0, 4, 1, start: 0)]
  targets = [Target("gap", 0.0, 0.001), Target("level", 4.0, 0.5, rank: 2)]
  run = audited(knobs, targets, s => [s[0] - 4.0 * s[1], s[0]])
  expect run.outcome is :calibrated(found) and found.setting == [4, 1] and run.seek_count == 1
}

test "a seeking move that isn't ahead halves the next, even if it's the best" {
  var calibration =
    Calibrator([Knob("a", 0, 100, 1)], [Target("p", 10.0, 0.5, 1), Target("q", 90.0, 0.5, 2)])
  while calibration.status is :waiting(trial) and trial.purpose is not :seek(_) {
    calibration.record(List.filled(2, F64(trial.setting[0])))
  }

  before = calibration.compromise else panic("there have been readings")
  expect calibration.status == :waiting(Trial { setting: [10], purpose: :seek(:move) })
  calibration.record([60.0, 90.0])
  expect calibration.compromise == before
    and calibration.best is some(best)
    and best.setting == [10]

  while calibration.status is :waiting(trial) and trial.purpose is :seek(:nudge(_)) {
    calibration.record([60.0, 0.0])
  }

  :waiting(next) = calibration.status else panic("it should want another trial")
  expect next.purpose == :seek(:move)
  expect 2 * (next.setting[0] - before.setting[0]).abs() <= (before.setting[0] - 10).abs()
}

test "a seeking trial that becomes the best earns a nudge inward, which says what's pressing" {
  targets = [Target("line", -20.0, 1.0, rank: 1), Target("curve", 30.0, 1.0, rank: 2)]
  run = audited([Knob("a", 0, 10, 0.1)], targets, s => [4.0 * s[0], s[0] * s[0] - 4.0 * s[0]])
  :stuck(report) = run.outcome else panic("the line never goes below zero")
  expect report.best.setting == [0] and not run.is_best_a_check
  expect report.limits == [Limit { knob: "a", end: :low, is_pressing: true }]
}

test "a seeking trial can rule out an obstacle" {
  // The flash only shows at 2, where seeking goes for p.
  targets = rivals(1, 2) + [Target("flash", 1.0, 0.1, rank: 3)]
  report = report_of(dials(["a"]), targets, s => [s[0], s[0], if s[0] == 2.0 { 1.0 } else { 0.0 }])
  expect report.obstacles == [:conflict(["p", "q"])] and report.compromise.missed == ["q"]
}

test "a seeking move that's behind by too little to matter is judged by the next rank" {
  (loss, is_ahead) = each((0.0004, true), (0.0006, false))
  targets = [Target("flat", 0.0, 1.0, 1), Target("p", 10.0, 0.5, 2), Target("q", 90.0, 0.5, 3)]
  var calibration = Calibrator([Knob("a", 0, 100, 1)], targets)
  while calibration.status is :waiting(trial) and trial.purpose is not :seek(_) {
    calibration.record([5.0, F64(trial.setting[0]), F64(trial.setting[0])])
  }

  expect calibration.status == :waiting(Trial { setting: [10], purpose: :seek(:move) })
  calibration.record([5.0 + loss, 10.0, 10.0])
  expect calibration.compromise is some(kept) and (kept.setting == [10]) == is_ahead
}

test "behind a tight beat, two oscillators keep the carrier and give up only the last rank" {
  knobs = ["a", "b"].map(name => Knob(name, 0, 1_000_000_000, 1))
  targets = [
    Target("beat", 100e6, each(1.0, 10.0, 100.0), rank: 1),
    Target("carrier", 10e6 * F64(each(20..100)), 1e6, rank: 2),
    Target("low", 0.0, 0.1e6, rank: 3),
  ]

  run = audited(knobs, targets, s => [s[0] - s[1], s[0], s[1]])
  expect run.outcome is :stuck(report) and report.compromise.missed == ["low"]
}

test "a met target isn't given up for a later rank, though a far one of its own rank hides it" {
  knobs = ["a", "b"].map(name => Knob(name, 0, 10, 0.1))
  targets = [Target("far", 1010.0, 0.1), Target("p", 5.0, 1.0), Target("q", 10.0, 1.0, rank: 2)]
  run = audited(knobs, targets, s => [s[0], s[1], s[1]])
  :stuck(report) = run.outcome else panic("one target is out of reach")
  expect report.compromise.setting == [10, 6] and report.compromise.missed == ["far", "q"]
}

test "behind a rank that's missed, seeking doesn't lose the next by a hair" {
  knobs = [Knob("a", 0, 10, 1), Knob("b", 0, 10, 0.001)]
  targets = [Target("p", 20.0, 1.0, 1), Target("q", 1.9, 1.0, 2), Target("r", 8.0, 1.0, 3)]
  run = audited(knobs, targets, s => [s[0], s[1] * s[1], s[1]])
  :stuck(report) = run.outcome else panic("p is out of reach")
  expect report.compromise.setting[0] == 10 and 1.69 <= report.compromise.setting[1] <= 1.702
  expect report.compromise.missed == ["p", "r"]
}

test "where a far target hides that two of its rank conflict, seeking meets one of them" {
  knobs = ["a", "b", "c"].map(name => Knob(name, 0, 10, 0.01))
  targets = [
    Target("far", 1010.0, 0.1),
    Target("p", 4.0, 1.0),
    Target("q", 7.0, 1.0),
    Target("r", 9.0, 0.1, rank: 2),
  ]

  run = audited(knobs, targets, s => [s[0], s[1], s[1], s[2]])
  :stuck(report) = run.outcome else panic("one target is out of reach")
  expect report.compromise.missed == ["far", "q"] or report.compromise.missed == ["far", "p"]
}

// Returns the drawn rigs whose ranks differ and that end stuck, out of 2,000, with their runs.
fn ranked_rigs(span: Int, power: F64) -> List<(Rig, Run)> {
  var stuck = List<(Rig, Run)>(), rng = random.new(1)
  for seed in 0..2000 {
    var rig = drawn_rig(seed, span, stray: 0.5, power: power)
    rig.targets = rig.targets.map(t => Target(t.name, t.value, t.tolerance, rng.between(1, 4)))
    run = rig.run()
    if run.outcome is :stuck(report) and report.ranks_differ { stuck.push((rig, run)) }
  }

  expect stuck.size > 1000
  stuck
}

// Returns the targets down to the last rank that can be met with half of each tolerance to spare.
fn Rig.easy_targets(self) -> List<Text> {
  var easy = List<Text>()
  for rank in 1..=4 {
    names = @targets.filter(target => target.rank <= rank).map(target => target.name)
    if @can_meet(names, stretch: 0.5) { easy = names }
  }

  easy
}

// Whether some setting brings each missed target of a rank `gain` tolerances closer, and takes no
// other target of that rank or an earlier one further out than it's allowed or already is. Seeking
// may leave the last thousandth of a tolerance unused.
fn Rig.can_improve_on(self, readings: [F64], rank: Int, gain: F64) -> Bool {
  var eased = copy self, has_missed = false
  for t, edit target in eased.targets {
    distance = (readings[t] - target.value).abs()
    is_to_gain = target.rank == rank and distance > (1.0 + gain) * target.tolerance
    allowed = if is_to_gain { distance - gain * target.tolerance } else { distance }
    target = Target(target.name, target.value, max(allowed, 0.999 * target.tolerance), target.rank)
    if is_to_gain { has_missed = true }
  }

  has_missed
    and eased.can_meet(@targets.filter(target => target.rank <= rank).map(target => target.name))
}

// Seeking mustn't stop while a rank could still be met or brought closer. MEASUREMENTS.md gives the
// rates.
test "a compromise meets the first ranks that can be met, and leaves little to gain on any other" {
  set_time_limit(120s)
  (power, percent_loose) = each((1.0, 0), (2.2, 1))
  rigs = ranked_rigs(fine, power)
  var easy = 0, kept = 0, loose = 0
  for (rig, run) in rigs {
    :stuck(report) = run.outcome else panic("these are the stuck ones")
    names = rig.easy_targets()
    if not names.is_empty() {
      easy += 1
      if not names.any(name => report.compromise.missed.has(name)) { kept += 1 }
    }

    readings = report.compromise.readings
    if [1, 2, 3, 4].any(rank => rig.can_improve_on(readings, rank, gain: 0.1)) { loose += 1 }
  }

  expect easy > 500 and 100 * kept >= 99 * easy
  expect 100 * loose <= percent_loose * rigs.size
}

// The extra target is about 4 or 10,000 tolerances off, and the knobs move it by at most 0.0003 of
// one. It has a rank of its own, or shares the first with others.
test "a first rank that the knobs barely move doesn't hold back the others" {
  set_time_limit(120s)
  (value, rank) = each((5.0, 1), (5.0, 2), (10_001.0, 2))
  var easy = 0, kept = 0, rng = random.new(2)
  for seed in 0..1000 {
    var rig = drawn_rig(seed, fine, stray: 0.5)
    rig.targets = rig.targets.map(t => Target(t.name, t.value, t.tolerance, rng.between(2, 4)))
    names = rig.easy_targets()

    // With only one rank, the exact error decides, and the extra target may cost another a hair.
    if names.is_empty() or rig.targets.all(target => target.rank <= rank) { continue }
    rig.targets.push(Target("faint", value, 1.0, rank))
    rig.weights.push(rig.knobs.map(_ => 0.00015 * (rng.float() - 0.5)))
    :stuck(report) = rig.run().outcome else panic("the faint target is out of reach")
    easy += 1
    if not names.any(name => report.compromise.missed.has(name)) { kept += 1 }
  }

  expect easy > 400 and 100 * kept >= 99 * easy
}

// Each rig is made from a setting that meets its first ranks, and one or more others pull against
// those. The tolerances go down to about a billionth of what the knobs can do.
test "a compromise meets the first ranks that can be met, however their tolerances compare" {
  var rng = random.new(each(0..300))
  weakest = each(0, 3)  // some knobs may move a reading this many powers of ten less than others
  knobs = List.filled_by(rng.between(2, 3), k => Knob("{k}", 0, 10, 0.000000001))
  weights = List.filled_by(knobs.size + 1, _ => {
    knobs.map(_ => rng.normal() * F64(10).powi(-rng.between(0, weakest)))
  })

  known = sums(weights, knobs.map(_ => F64(rng.between(1000, 9000)) / 1000.0))
  easy = rng.between(2, knobs.size)
  targets = List.filled_by(known.size, t => {
    stray = if t < easy { 0.0 } else { 10.0 * rng.normal() }
    Target("{t}", known[t] + stray, F64(10).powi(-rng.between(1, 8)), rank: 1 + t)
  })

  run = audited(knobs, targets, setting => sums(weights, setting))
  for rank in 1..=easy {
    expect error_at(rank, targets, run.compromise.readings) == 0.0
  }
}
