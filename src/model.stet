// What has been learned of how each knob moves each reading.

import ./target { excess }

// `slopes[t][k]` is how far target t's miss moves when knob k goes up one increment.
pub data Model { slopes: List<List<F64>> }

// Returns a model in which no knob does anything.
pub fn Model.blank(target_count: Size, knob_count: Size) -> Model {
  Model { slopes: List.filled(target_count, List.filled(knob_count, 0.0)) }
}

// Returns the model of just the targets at these positions.
pub fn Model.narrowed(self, chosen: [Int]) -> Model {
  Model { slopes: chosen.map(t => @slopes[t]) }
}

// Returns what `misses` should become once each knob is turned by its number of increments.
pub fn Model.predict(self, misses: [F64], turns: [F64]) -> List<F64> {
  List.filled_by(misses.size, t => misses[t] + dot(@slopes[t], turns))
}

// Returns how many tolerances one increment of a knob moves the readings, taken together.
pub fn Model.strength(self, knob: Int) -> F64 {
  var length = 0.0
  for row in @slopes { length = length.hypot(row[knob]) }
  length
}

// Returns how many tolerances a target's reading can be moved through by the knobs' whole ranges.
pub fn Model.sweep(self, target: Int, spans: [F64]) -> F64 {
  dot(@slopes[target].map(slope => slope.abs()), spans)
}

// Returns a number that's positive if turning a knob up from `misses` should raise the error, and
// negative if it should lower it.
pub fn Model.error_slope(self, misses: [F64], knob: Int) -> F64 {
  dot(@slopes.map(row => row[knob]), misses.map(miss => excess(miss).copysign(miss)))
}

// Broyden's update: makes the least change to the slopes that explains how `turns` took the misses
// from `before` to `after`. "Least" is measured against `spans`, the number of increments in each
// knob's range, so that a knob isn't blamed more for having finer increments.
pub fn Model.learn(edit self, turns: [F64], spans: [F64], before: [F64], after: [F64]) {
  require turns.any(turn => turn != 0.0)

  blame = List.filled_by(turns.size, k => {
    if turns[k] == 0.0 { 0.0 } else { turns[k] / (spans[k] * spans[k]) }
  })

  total = dot(blame, turns)
  is_one_knob = turns.count(turn => turn != 0.0) == 1
  for t, edit row in @slopes {
    change = after[t] - before[t]
    surprise = change - dot(row, turns)
    for k, edit slope in row {
      if turns[k] == 0.0 { continue }

      // The two are equal on paper, but the first keeps no rounding error from a wild old slope.
      slope = if is_one_knob { change / turns[k] } else { slope + surprise * (blame[k] / total) }
    }
  }
}

pub fn dot(a: [F64], b: [F64]) -> F64 {
  var sum = 0.0
  for i, x in a { sum += x * b[i] }
  sum
}
