// Chooses a move toward a better compromise, in whole increments.
//
// Each rank in turn is brought as close as it can be, while the earlier ones are held to what they
// reached. As in the planner, branch and bound then settles the knobs on their increments.

import ./model { Model }
import ./planner { Branch, Plan, ample_work, is_progress, least_edge, max_branches, rounded, split }
import ./ranks { ranks_of }
import ./solver { Bounds, Problem }
import ./target { Target, error_of, excess }

// Later ranks pull the earlier ones to the edges of their tolerances, where the model's least
// mistake loses them. So a move keeps to the smallest of these shares of those tolerances that
// still gives `fair_gain` of what the whole would.
const margins: [F64; 3] = [0.5, 0.8, 0.95]
const fair_gain = 0.5

// A target that can be met is aimed within this share of its tolerance, since holding it isn't
// exact. For the same reason, a rank that can't be is held this many tolerances closer than it got.
const inside_edge = 0.999
const pressure = 1e-5

// A target is held by giving it this many times the weight that the later rank pulls with. The
// limit keeps the solver's products from overflowing.
const hold_strength = 1e3
const max_weight = 1e12

// Distances that differ by less than this many tolerances, and this share of themselves, may differ
// only by rounding in the slopes.
const least_difference = 1e-9
const least_share = 1e-12

// Each group has the positions of one rank's targets, and the first matters most.
pub type Ranking { groups: List<List<Int>> }

pub fn Ranking.new(targets: [Target]) -> Ranking {
  positions = List.filled_by(targets.size, t => t)
  Ranking { groups: ranks_of(targets).map(rank => positions.filter(t => targets[t].rank == rank)) }
}

// Returns the square root of each rank's error, which is in tolerances.
fn Ranking.distances(self, misses: [F64]) -> List<F64> {
  @groups.map(group => error_of(group.map(t => misses[t])).sqrt())
}

// Whether the misses `after` should be ahead of those `before`, whatever the rounding.
pub fn Ranking.is_gain(self, before: [F64], after: [F64]) -> Bool {
  first_gain(@distances(before), @distances(after)) is not none
}

// Returns the first rank where two lists of distances differ, if `after` is the closer there.
fn first_gain(before: [F64], after: [F64]) -> Int? {
  for r, distance in before {
    if is_further(distance, after[r]) { return r }
    if is_further(after[r], distance) { return none }
  }

  none
}

fn is_further(a: F64, b: F64) -> Bool { a - b > least_difference + least_share * b }

// Whether some rank makes progress, and no earlier one loses any.
pub fn Ranking.is_progress(self, before: [F64], after: [F64], least_gain: F64) -> Bool {
  for group in @groups {
    (was, now) = (group.map(t => before[t]), group.map(t => after[t]))
    if is_progress(was, now, least_gain) { return true }
    if error_of(now) > error_of(was) { return false }
  }

  false
}

// Returns the best move that it finds within `bounds`, which may be no move at all.
pub fn Ranking.plan(self, problem: Problem, bounds: [Bounds], spans: [F64]) -> Plan {
  bold = rounded(problem, @best_turns(problem, bounds, spans))
  (at_rest, at_best) = (@distances(problem.misses), @distances(bold.misses))
  gaining = first_gain(at_rest, at_best) else return bold
  var met = List<Int>()
  for r, group in @groups {
    if not is_further(at_best[r], 0.0) { met.extend(group) }
  }

  fair = at_rest[gaining] - fair_gain * (at_rest[gaining] - at_best[gaining])
  for margin in margins {
    if met.all(t => bold.misses[t].abs() <= margin) { break }
    weights = List.filled_by(bold.misses.size, t => if met.has(t) { 1.0 / margin } else { 1.0 })
    narrowed = weighted(problem, List.filled_by(weights.size, t => t), weights, spans)
    careful = rounded(problem, @best_turns(narrowed, bounds, spans))
    distances = @distances(careful.misses)
    if first_gain(at_rest, distances) == gaining and distances[gaining] <= fair { return careful }
  }

  bold
}

fn Ranking.best_turns(self, problem: Problem, bounds: [Bounds], spans: [F64]) -> List<F64> {
  at_rest = @distances(problem.misses)
  var best = bounds.map(_ => 0.0), at_best = copy at_rest
  var branches: List<Branch> = [Branch { bounds, guess: best }]
  branch_work = F64(bounds.size).powi(2) * F64(problem.misses.size) * F64(@groups.size)
  for searched in 0..max_branches {
    if F64(searched) * branch_work > ample_work { break }
    branch = branches.pop() else break
    turns = @solve(problem, branch, spans)
    candidate = rounded(problem, turns)
    distances = @distances(candidate.misses)
    if first_gain(at_best, distances) is not none {
      best = candidate.turns
      at_best = distances
    }

    if may_beat(@distances(problem.predict(turns)), at_best, at_rest) {
      branches.append(split(problem, branch.bounds, turns))
    }
  }

  best
}

// Whether a branch that could leave the distances `least` is worth searching. Each rank has to gain
// a share of what the best move does, or else it counts as a tie and the next rank decides.
fn may_beat(least: [F64], at_best: [F64], at_rest: [F64]) -> Bool {
  for r, best in at_best {
    edge = least_edge * min(best, (at_rest[r] - best).abs() + 0.01)
    if is_further(best - edge, least[r]) { return true }
    if is_further(least[r], best + pressure) { return false }
  }

  false
}

// Returns the best turns in a branch, as if knobs could stop between their increments.
fn Ranking.solve(self, problem: Problem, branch: Branch, spans: [F64]) -> List<F64> {
  var turns = List.filled_by(spans.size, k => branch.bounds[k].nearest(branch.guess[k]))
  var misses = problem.predict(turns)
  var held = List<Int>(), widths = List<F64>()  // each held target, and how far it may miss by
  for group in @groups {
    if group.any(t => misses[t].abs() > inside_edge + pressure) {
      weight = holding_weight(problem, group, spans)
      weights = held.map(_ => weight) + group.map(_ => 1.0)
      stage = weighted(problem, copy held + group, weights, spans)
      for slack in [inside_edge, 1.0] {
        slacks = widths.map(width => weight * width) + group.map(_ => slack)
        turns = stage.solve_each(branch.bounds, slacks, turns)
        misses = problem.predict(turns)
        if group.all(t => excess(misses[t]) == 0.0) { break }
      }
    }

    // The pressure is shared in proportion to the excesses, so that it leaves their balance alone.
    distance = max(error_of(group.map(t => misses[t])).sqrt(), pressure)
    held.extend(group)
    for t in group {
      widths.push(max(misses[t].abs() - pressure * excess(misses[t]) / distance, inside_edge))
    }
  }

  turns
}

// Returns a weight for the held targets that the targets in `group` can't noticeably pull against.
fn holding_weight(problem: Problem, group: [Int], spans: [F64]) -> F64 {
  var pull = 1.0
  for t in group {
    pull = max(pull, problem.misses[t].abs() + problem.model.sweep(t, spans))
  }

  min(hold_strength * pull, max_weight)
}

// Returns the problem of just the chosen targets, with each one's misses multiplied by its weight.
fn weighted(problem: Problem, chosen: [Int], weights: [F64], spans: [F64]) -> Problem {
  slopes = List.filled_by(chosen.size, i => {
    problem.model.slopes[chosen[i]].map(slope => weights[i] * slope)
  })

  misses = List.filled_by(chosen.size, i => weights[i] * problem.misses[chosen[i]])
  Problem(Model { slopes }, misses, spans)
}
