// Finds the best turns by the model, as if knobs could stop between their increments.
//
// This is least squares with bounds, solved by the active set method. Besides a turn for each knob,
// there's an unknown for each target, its *slack*, which is the part of its miss that's forgiven.
// An unknown is either free, or pinned at one of its bounds.

import ./model { Model, dot }
import ./target { error_of }

// Turning a knob through its whole range costs as much as a miss of this many tolerances. That
// picks the shortest move when several would do, and is too little to matter otherwise.
const turn_cost = 1e-4

// A knob's damping is at least this share of its strength, so that rounding can't drown it.
const least_damping = 1e-12

// A pinned unknown that's pulled by less than this many tolerances is left where it is.
const least_pull = 1e-10

pub data Bounds { low: F64, high: F64 }

pub type Problem {
  pub readonly model: Model,
  pub readonly misses: List<F64>,
  pub readonly strengths: List<F64>,
  damping: List<F64>,
}

type Unknown { value: F64, bounds: Bounds, is_free: Bool }

// `spans` has the number of increments in each knob's range.
pub fn Problem.new(take model: Model, misses: [F64], spans: [F64]) -> Problem {
  strengths = List.filled_by(spans.size, k => model.strength(k))
  damping = List.filled_by(spans.size, k => {
    max(turn_cost / max(spans[k], 1.0), least_damping * strengths[k])
  })

  Problem { model, misses, strengths, damping }
}

pub fn Problem.predict(self, turns: [F64]) -> List<F64> { @model.predict(@misses, turns) }

// Returns the turns, within `bounds`, that leave the least sum of squares once each miss has been
// forgiven up to `slack` tolerances. The search is quicker if `guess` is near the answer.
pub fn Problem.solve(self, bounds: [Bounds], slack: F64, guess: [F64]) -> List<F64> {
  @solve_each(bounds, @misses.map(_ => slack), guess)
}

// The same, with a slack for each target.
pub fn Problem.solve_each(self, bounds: [Bounds], slacks: [F64], guess: [F64]) -> List<F64> {
  var unknowns = List.filled_by(bounds.size, k => Unknown.near(guess[k], bounds[k]))
  for t, miss in @predict(@turns(unknowns)) {
    unknowns.push(Unknown.near(miss, Bounds { low: -slacks[t], high: slacks[t] }))
  }

  @descend(edit unknowns)

  // Exact arithmetic would end by itself, but rounding can free and pin the same unknown forever.
  for _ in 0..4 * unknowns.size {
    pulled = @most_pulled(unknowns) else break
    unknowns[pulled].is_free = true
    @descend(edit unknowns)
  }

  @turns(unknowns)
}

// Returns the least error that any turns within `bounds` leave, whole or not.
pub fn Problem.least_error(self, bounds: [Bounds], guess: [F64]) -> F64 {
  error_of(@predict(@solve(bounds, 1.0, guess)))
}

// A knob that hasn't been turned yet starts free even at a bound, since `turn_cost` alone pulls too
// weakly to free it, and it would never take its share of a move.
fn Unknown.near(value: F64, bounds: Bounds) -> Unknown {
  is_free = bounds.low < value < bounds.high or (value == 0.0 and bounds.low < bounds.high)
  Unknown { value: bounds.nearest(value), bounds, is_free }
}

pub fn Bounds.nearest(self, value: F64) -> F64 { value.clamp(@low, @high) }

fn Problem.turns(self, unknowns: [Unknown]) -> List<F64> {
  unknowns[..@strengths.size].map(unknown => unknown.value)
}

// Moves the free unknowns to their best values, and pins any that meets a bound on the way.
fn Problem.descend(self, edit unknowns: [Unknown]) {
  loop {
    ideal = @ideal_values(unknowns)
    var share = 1.0, blocked: Int? = none
    for i, unknown in unknowns {
      stop = unknown.bounds.nearest(ideal[i])
      if not unknown.is_free or stop == ideal[i] { continue }
      share_to_stop = (stop - unknown.value) / (ideal[i] - unknown.value)
      if share_to_stop <= share {
        share = share_to_stop
        blocked = i
      }
    }

    for i, edit unknown in unknowns {
      unknown.value = unknown.bounds.nearest(unknown.value + share * (ideal[i] - unknown.value))
    }

    i = blocked else return
    unknowns[i].value = unknowns[i].bounds.nearest(ideal[i])
    unknowns[i].is_free = false
  }
}

// Returns the best value of each unknown if the pinned ones stay put and the rest have no bounds.
fn Problem.ideal_values(self, unknowns: [Unknown]) -> List<F64> {
  knob_count = @strengths.size
  var free = List<Int>(), turns = @turns(unknowns)
  for k in 0..knob_count {
    if unknowns[k].is_free {
      free.push(k)
      turns[k] = 0.0
    }
  }

  // A free slack absorbs any miss, so its target has no equation.
  var equations = Triangle.diagonal(free.map(k => @damping[k]))
  for t, miss in @predict(turns) {
    slack = unknowns[knob_count + t]
    if not slack.is_free {
      equations.add(free.map(k => @model.slopes[t][k]) + [slack.value - miss])
    }
  }

  for i, turn in equations.solution() { turns[free[i]] = turn }
  misses = @predict(turns)
  turns + List.filled_by(misses.size, t => {
    slack = unknowns[knob_count + t]
    if slack.is_free { misses[t] } else { slack.value }
  })
}

// Returns the pinned unknown that would gain the most by leaving its bound, if any would.
fn Problem.most_pulled(self, unknowns: [Unknown]) -> Int? {
  knob_count = @strengths.size
  var unforgiven = @predict(@turns(unknowns))
  for t, edit miss in unforgiven {
    slack = unknowns[knob_count + t]
    miss = if slack.is_free { 0.0 } else { miss - slack.value }
  }

  var strongest = least_pull, pulled: Int? = none
  for i, unknown in unknowns {
    if unknown.is_free or unknown.bounds.low == unknown.bounds.high { continue }
    upward = if i >= knob_count {
      unforgiven[i - knob_count]
    } else {
      gradient = dot(@model.slopes.map(row => row[i]), unforgiven)
      -(gradient + @damping[i] * @damping[i] * unknown.value) / @strengths[i].hypot(@damping[i])
    }

    inward = if unknown.value == unknown.bounds.low { upward } else { -upward }
    if inward > strongest {
      strongest = inward
      pulled = i
    }
  }

  pulled
}

// Equations for least squares, kept in upper triangular form by Givens rotations. Unlike the normal
// equations, that keeps its precision when two knobs do nearly the same thing. Each row has a
// coefficient for each unknown, and then its right-hand side.
type Triangle { rows: List<List<F64>> }

// Returns equations that pull each unknown toward zero, with the given weights.
fn Triangle.diagonal(weights: [F64]) -> Triangle {
  var rows = List.filled(weights.size, List.filled(weights.size + 1, 0.0))
  for i, weight in weights { rows[i][i] = weight }
  Triangle { rows }
}

fn Triangle.add(edit self, take equation: List<F64>) {
  for i, edit row in @rows {
    length = row[i].hypot(equation[i])
    cosine = row[i] / length
    sine = equation[i] / length
    for j in i..row.size {
      rotated = cosine * row[j] + sine * equation[j]
      equation[j] = cosine * equation[j] - sine * row[j]
      row[j] = rotated
    }
  }
}

fn Triangle.solution(self) -> List<F64> {
  size = @rows.size
  var values = List.filled(size, 0.0)
  for i in reverse 0..size {
    row = @rows[i]
    values[i] = (row[size] - dot(row[i + 1..size], values[i + 1..])) / row[i]
  }

  values
}
