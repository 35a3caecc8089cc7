import random
import ./model { Model }

fn planned(model: Model, misses: [F64], limit: F64) -> Plan {
  bounds = model.slopes[0].map(_ => Bounds { low: -limit, high: limit })
  plan(Problem(model, misses, bounds.map(_ => 2.0 * limit)), bounds)
}

test "a move aims for the middle of the tolerance" {
  expect planned(Model { slopes: [[0.1]] }, [-5.0], 100.0).turns == [50.0]
}

test "a move finds a narrow overlap of tolerances" {
  model = Model { slopes: [[0.01], [0.01], [0.01]] }
  expect planned(model, [-9.02, -9.02, -10.98], 2000.0).error == 0.0
}

test "a fine knob makes up for where a coarse one lands" {
  // The exact answer is (2.4, 0), and rounding that misses the first target by 40.
  found = planned(Model { slopes: [[100.0, 1.0], [0.0, 0.02]] }, [-240.0, 0.0], 100.0)
  expect found.turns[0] == 2.0 and found.error == 0.0
}

test "there's no move when every increment overshoots" {
  expect planned(Model { slopes: [[10.0]] }, [4.0], 100.0).turns == [0.0]
}

test "it meets the targets whenever trying every move would, and otherwise comes close" {
  var rng = random.new(each(0..200))
  slopes = List.filled_by(rng.between(1, 4), _ => List.filled_by(3, _ => 3.0 * rng.normal()))
  model = Model { slopes }
  misses = slopes.map(_ => 8.0 * rng.normal())
  var least = F64.infinity()
  for n in 0..9 * 9 * 9 {
    turns = [n % 9, n / 9 % 9, n / 81].map(digit => F64(digit - 4))
    least = min(least, error_of(model.predict(misses, turns)))
  }

  found = planned(model, misses, 4.0)
  expect found.turns.all(turn => turn == turn.round() and turn.abs() <= 4.0)
  expect found.error * 0.9 <= least
}

test "past its limit on work, it settles for a move that halves the error" {
  var settled = 0
  for seed in 0..300 {
    var rng = random.new(seed)
    model = Model { slopes: List.filled_by(2, _ => List.filled_by(4, _ => 9.0 * rng.normal())) }
    problem = Problem(model, [20.0 * rng.normal(), 20.0 * rng.normal()], [8.0; 4])
    bounds = [Bounds { low: -4.0, high: 4.0 }; 4]
    hasty = plan(problem, bounds, work_limit: 0.0)
    if hasty != plan(problem, bounds) {
      expect hasty.error <= error_of(problem.misses) / 2.0
      settled += 1
    }
  }

  expect settled > 100
}

test "past its limit on work, if no move can halve the error, it settles within 1% of the best" {
  var settled = 0
  for seed in 0..600 {
    var rng = random.new(seed)
    var model = Model.blank(3, 4)
    for t in 0..2 { model.slopes[t] = List.filled_by(4, _ => 9.0 * rng.normal()) }
    problem = Problem(model, [20.0 * rng.float(), 20.0 * rng.float(), 40.0], [8.0; 4])
    bounds = [Bounds { low: -4.0, high: 4.0 }; 4]
    hasty = plan(problem, bounds, work_limit: 0.0)
    thorough = plan(problem, bounds)
    expect hasty.error <= 1.01 * thorough.error
    if hasty != thorough { settled += 1 }
  }

  expect settled > 100
}

test "for a check, it still meets the targets whenever it could, but doesn't polish a miss" {
  var met = 0, rough = 0
  for seed in 0..1000 {
    var rng = random.new(seed)
    model = Model { slopes: List.filled_by(2, _ => List.filled_by(3, _ => 3.0 * rng.normal())) }
    problem = Problem(model, [15.0 * rng.normal(), 15.0 * rng.normal()], [8.0; 3])
    bounds = [Bounds { low: -4.0, high: 4.0 }; 3]
    least = plan(problem, bounds).error
    found = plan(problem, bounds, goal: :meet_targets).error
    expect (found == 0.0) == (least == 0.0)
    if found == 0.0 { met += 1 } else if found > least { rough += 1 }
  }

  expect met > 50 and rough > 10
}

test "a small gain is progress only if it matters to some target" {
  expect is_progress([5.0, 5.0], [4.9, 5.0], 0.001)
  expect is_progress([1e4, 3.0], [1e4, 1.5], 0.001)
  expect not is_progress([1e4, 3.0], [9999.0, 3.0], 0.001)
  expect not is_progress([3.0, 3.0], [0.0, 9.0], 0.001)
}
