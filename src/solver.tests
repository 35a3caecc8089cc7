import random

const wide = Bounds { low: -100.0, high: 100.0 }

fn solved(model: Model, misses: [F64], bounds: [Bounds], slack: F64) -> List<F64> {
  problem = Problem(model, misses, bounds.map(_ => 200.0))
  problem.solve(bounds, slack, bounds.map(_ => 0.0)).map(turn => turn.round_to(4))
}

test "coupled equations are solved together" {
  model = Model { slopes: [[2.0, 1.0], [1.0, 3.0]] }
  expect solved(model, [-4.0, 3.0], [wide, wide], 0.0) == [3.0, -2.0]
}

test "when one knob meets its bound, the other makes up for it" {
  model = Model { slopes: [[1.0, 1.0]] }
  expect solved(model, [-10.0], [wide, wide], 0.0) == [5.0, 5.0]
  expect solved(model, [-10.0], [Bounds { low: 0.0, high: 2.0 }, wide], 0.0) == [2.0, 8.0]
}

test "a knob that does nothing isn't turned" {
  expect solved(Model { slopes: [[0.0, 1.0]] }, [-10.0], [wide, wide], 0.0) == [0.0, 10.0]
}

test "slack finds the turn that meets every target, where plain least squares doesn't" {
  model = Model { slopes: [[1.0], [1.0], [1.0]] }
  expect solved(model, [-9.1, -9.1, -10.9], [wide], 0.0) == [9.7]
  expect solved(model, [-9.1, -9.1, -10.9], [wide], 1.0) == [9.9]
}

fn cost(problem: Problem, turns: [F64], slack: F64) -> F64 {
  problem.predict(turns).sum(miss => max(miss.abs() - slack, 0.0).powi(2))
}

// The cost is convex and smooth, so a point that no single knob can improve is the best of all.
test "no knob can improve on the answer, from any guess" {
  var rng = random.new(each(0..300))
  knob_count = rng.between(1, 6)
  target_count = rng.between(1, 6)

  // Small whole slopes often make knobs or targets that are exact copies of each other.
  slopes =
    List.filled_by(target_count, _ => { List.filled_by(knob_count, _ => F64(rng.between(-2, 2))) })

  misses = List.filled_by(target_count, _ => 10.0 * rng.normal())
  bounds =
    List.filled_by(knob_count, _ => { Bounds { low: -F64(rng.below(9)), high: F64(rng.below(9)) } })

  slack = F64(rng.below(2))
  problem = Problem(Model { slopes }, misses, bounds.map(_ => 20.0))
  turns = problem.solve(bounds, slack, bounds.map(_ => 5.0 * rng.normal()))
  for k, turn in turns {
    expect bounds[k].low <= turn <= bounds[k].high
    for step in [-0.01, 0.01] {
      var other = copy turns
      other[k] = bounds[k].nearest(turn + step)
      expect cost(problem, other, slack) >= cost(problem, turns, slack) - 1e-8
    }
  }
}
