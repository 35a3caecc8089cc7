// Finds the best turns by rank, as if knobs could stop between their increments.
//
// Each stage in turn is brought as close as it can be, while the earlier ones are held to what they
// reached.

import ./model { Model }
import ./planner { Branch }
import ./ranking { is_further }
import ./ranks { to_thousandths }
import ./solver { Bounds, Problem }
import ./target { error_of, excess }

// A target is held by a weight that makes it this many times as strong as the rank that pulls on
// it. Much more, and the solver's damping, which grows with it, would drown that rank's weaker
// targets. The limit on weights keeps the solver's products from overflowing.
const hold_strength = 1e5
const max_weight = 1e12

// A hold still gives way, and the more so the tighter its tolerance. If that's by more than `leak`
// tolerances, it's stiffened and the rank is solved again, up to `max_solves` times in all. So a
// target that can be met is aimed within this share of its tolerance.
pub const leak = 1e-5
const max_solves = 4
const inside_edge = 0.999

// A rank that can't be met has *leeway*: it can be this far above the thousandth that it rounds to,
// at no cost.
const leeway = 0.0004

// Each stage has the positions of some targets. They're a ranking's groups, unless some targets are
// put first in their ranks.
pub type Stages = List<List<Int>>

// A stage that's missed is held to just what it reached, or eased by its leeway.
pub type Holding = strict | eased

pub data RankedSolver { stages: Stages, holding: Holding, spans: List<F64> }

// A target, and how many tolerances it may be left from its value.
data Hold { target: Int, width: F64 }

// Returns the best turns within a branch's bounds.
pub fn RankedSolver.solve(self, problem: Problem, branch: Branch) -> List<F64> {
  var turns = List.filled_by(@spans.size, k => branch.bounds[k].nearest(branch.guess[k]))
  var misses = problem.predict(turns), holds = List<Hold>()
  for group in @stages {
    if group.any(t => misses[t].abs() > inside_edge + leak) {
      aims = group.map(t => Hold { target: t, width: inside_edge })
      turns = solve_held(problem, holds, aims, branch.bounds, turns, @spans)
      misses = problem.predict(turns)

      // Targets that stay missed are balanced by their real errors, which begin at the very edge.
      if group.any(t => excess(misses[t]) > 0.0) {
        edges = group.map(t => {
          Hold { target: t, width: if excess(misses[t]) > 0.0 { 1.0 } else { inside_edge } }
        })

        turns = solve_held(problem, holds, edges, branch.bounds, turns, @spans)
        misses = problem.predict(turns)
      }
    }

    spare = match @holding {
      :strict => 0.0
      :eased => spare_share(group.map(t => misses[t]))
    }

    for t in group {
      width = max(misses[t].abs() + spare * excess(misses[t]), inside_edge)
      holds.push(Hold { target: t, width })
    }
  }

  turns
}

// Returns the turns that bring the `aims` closest to their widths, without loosening the `holds`.
fn solve_held(
  problem: Problem,
  holds: [Hold],
  aims: [Hold],
  bounds: [Bounds],
  guess: [F64],
  spans: [F64],
) -> List<F64> {
  group = aims.map(aim => aim.target)
  chosen = holds.map(hold => hold.target) + group
  var weights = holding_weights(problem, holds, group, spans), turns = copy guess
  for _ in 0..max_solves {
    stage = weighted(problem, chosen, copy weights + aims.map(_ => 1.0), spans)
    held = List.filled_by(holds.size, i => weights[i] * holds[i].width)
    turns = stage.solve_each(bounds, held + aims.map(aim => aim.width), turns)
    misses = problem.predict(turns)
    var is_firm = true
    for i, hold in holds {
      give = misses[hold.target].abs() - hold.width
      rounding = F64.epsilon() * (hold.width + problem.model.sweep(hold.target, spans))
      if give <= leak + rounding or weights[i] == max_weight { continue }

      // The give falls with the square of the weight.
      weights[i] = min(weights[i] * 2.0 * (give / leak).sqrt(), max_weight)
      is_firm = false
    }

    if is_firm { break }
  }

  turns
}

// Returns the share of itself that a rank's distance can grow by within its leeway.
fn spare_share(misses: [F64]) -> F64 {
  distance = error_of(misses).sqrt()
  if not is_further(distance, 0.0) { return 0.0 }
  max(to_thousandths(distance) - distance + leeway, 0.0) / distance
}

// Returns a weight for each hold that the targets in `group` can seldom pull against.
fn holding_weights(problem: Problem, holds: [Hold], group: [Int], spans: [F64]) -> List<F64> {
  var pull = 1.0
  for t in group {
    pull = max(pull, problem.misses[t].abs() + problem.model.sweep(t, spans))
  }

  holds.map(hold => {
    min(hold_strength * pull / max(problem.model.sweep(hold.target, spans), 1.0), max_weight)
  })
}

// Returns the problem of just the chosen targets, with each one's misses multiplied by its weight.
pub fn weighted(problem: Problem, chosen: [Int], weights: [F64], spans: [F64]) -> Problem {
  slopes = List.filled_by(chosen.size, i => {
    problem.model.slopes[chosen[i]].map(slope => weights[i] * slope)
  })

  misses = List.filled_by(chosen.size, i => weights[i] * problem.misses[chosen[i]])
  Problem(Model { slopes }, misses, spans)
}
