// Which trial is ahead, when some differences are too small to matter.

import calibrator { Calibrator, Knob, Target, Value }
import random
import ./audit { audited }

fn three_knobs() -> List<Knob> { ["a", "b", "c"].map(name => Knob(name, 0, 100, 1)) }

// Each target is 0 ± 1.
fn ranked(ranks: [Int]) -> List<Target> {
  List.filled_by(ranks.size, t => Target("target {t}", 0.0, 1.0, ranks[t]))
}

// Which trial, counting from 1, is the compromise after each one, and which is the best at the end.
data Leaders { compromises: List<Int>, best: Int }

fn leaders(targets: [Target], answers: [List<F64>]) -> Leaders {
  var calibration = Calibrator(three_knobs(), targets), compromises = List<Int>()
  var trials = List<(List<Value>, List<F64>)>()
  for readings in answers {
    :waiting(trial) = calibration.status else panic("it should want another trial")
    trials.push((trial.setting, readings))
    calibration.record(readings)
    kept = calibration.compromise else panic("there have been readings")
    compromises.push(1 + (trials.find((kept.setting, kept.readings)) else panic("it's a trial")))
  }

  best = calibration.best else panic("there have been readings")
  at = trials.find((best.setting, best.readings)) else panic("it's a trial")
  Leaders { compromises, best: 1 + at }
}

fn compromises(ranks: [Int], answers: [List<F64>]) -> List<Int> {
  leaders(ranked(ranks), answers).compromises
}

test "the next rank decides between distances that round alike, and the best takes no notice" {
  expect leaders(ranked([1, 2]), [[5.0001, 40.0], [5.0004, 20.0], [5.0006, 0.0], [4.9996, 30.0]])
    == Leaders { compromises: [1, 2, 2, 2], best: 3 }
}

test "small losses don't add up" {
  expect compromises([1, 2], [[5.0, 40.0], [5.0004, 30.0], [5.0008, 20.0], [4.9994, 90.0]])
    == [1, 2, 2, 4]
}

test "the last rank goes by its exact error, and the earlier trial keeps a tie" {
  expect compromises([1, 2], [[5.0, 9.0], [5.0002, 8.9999], [4.9999, 8.9999]]) == [1, 2, 2]
}

test "a distance is over all of a rank's targets, in their own tolerances" {
  targets = [Target("wide", 0.0, 10.0)] + ranked([1, 2])
  expect leaders(targets, [[40.0, 5.0, 9.0], [60.003, 0.0, 3.0]]).compromises == [1, 2]
}

test "a middle rank is rounded too, and a half rounds up" {
  expect compromises([1, 4, 9], [[0.5, 5.0625, 9.0], [-0.9, 5.063, 3.0], [0.0, 5.062, 50.0]])
    == [1, 2, 3]
}

test "distances on either side of a half differ, however close they are" {
  expect compromises([1, 2], [[5.0625, 0.0], [F64(5.0625).nextafter(0.0), 50.0]]) == [1, 2]
}

test "huge distances are told apart" {
  expect compromises([1, 2], [[1e90, 0.0], [1e80, 50.0], [1e85, 0.0]]) == [1, 2, 2]
}

test "huge distances are told apart even from the very next F64" {
  var near = 1.1 * F64(2).powi(each(43, 47, 52, 54, 300))
  for _ in 0..100 {
    next = near.nextafter(F64.infinity())
    expect compromises([1, 2], [[near, 50.0], [next, 0.0]]) == [1, 1]
    near = next
  }
}

test "with one rank nothing is rounded, so the compromise is the best" {
  expect leaders(ranked([3, 3]), [[5.0, 9.0], [4.9999, 9.0]])
    == Leaders { compromises: [1, 2], best: 2 }
}

test "first ranks that are met aren't given up for a miss that rounds to nothing" {
  expect compromises([1, 2], [[1.0001, 5.0], [1.0, 50.0], [1.0001, 0.0]]) == [1, 2, 2]
  expect compromises([1, 2, 3], [[0.0, 1.0, 50.0], [0.0, 1.0001, 0.0]]) == [1, 1]
}

test "behind a rank that's missed, one that's met isn't given up for such a miss either" {
  first = each(5.0, 1.0001)
  expect compromises([1, 2, 3], [[first, 1.0, 50.0], [first, 1.0001, 9.0], [first, 0.0, 9.0]])
    == [1, 1, 3]
}

// The audit checks each trial. These readings crowd around the halves and the tolerances' edges.
test "the rules hold for readings that differ by about a thousandth" (seed: u32) {
  var rng = random.new(seed)
  targets = ranked(List.filled_by(rng.between(2, 4), _ => rng.between(1, 3)))
  levels = targets.map(_ => [1.0, 1.0005, 5.0, 5.0625, 1e12][rng.below(5)])
  _ = audited(three_knobs(), targets, _ => levels.map(level => level + 0.0005 * rng.normal()))
}

test "where distances round alike, the trial that meets more of that rank's targets is ahead" {
  answers: List<List<F64>> = [
    [10001.0, 0.0, 40.0],
    [10001.0, 3.0, 0.0],
    [10001.0, 1.0, 30.0],
    [10000.0, 3.0, 90.0],
  ]
  expect compromises([1, 1, 2], answers) == [1, 1, 3, 4]
}

test "meeting a rank beats a miss that rounds to nothing, behind a missed rank too" {
  expect compromises([1, 2, 3], [[5.0, 1.0004, 3.0], [5.0, 0.0, 9.0], [5.0, 1.0001, 0.0]])
    == [1, 2, 2]
}

test "at the last rank, meeting more targets doesn't break a tie" {
  expect compromises([1, 2, 2], [[0.0, 4.0, 5.0], [0.0, 6.0, 0.0]]) == [1, 1]
}
