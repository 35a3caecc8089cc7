// Settles the knobs on their increments by branch and bound, as the planner does, but by rank.

import ./planner { Branch, Plan, least_edge, max_branches, rounded, split }
import ./ranked_solver { RankedSolver, leak }
import ./ranking { Ranking, Standing, is_further }
import ./solver { Bounds, Problem }

// A branch's work is the planner's for each rank, and a move is searched for at every margin. So
// this is far less than the planner's limit. With many knobs, the margins make up for plain
// rounding.
const ample_work = 1e7

// Branches are solved for the problem that's `aimed` at, and judged by the real one.
pub fn best_move(
  ranking: Ranking,
  solver: RankedSolver,
  problem: Problem,
  aimed: Problem,
  bounds: [Bounds],
) -> Plan {
  var best = rounded(problem, bounds.map(_ => 0.0))
  at_rest = ranking.standing(best.misses)
  var branches: List<Branch> = [Branch { bounds, guess: best.turns }]
  branch_work = F64(bounds.size).powi(2) * F64(problem.misses.size) * F64(solver.stages.size)
  for searched in 0..max_branches {
    if F64(searched) * branch_work > ample_work { break }
    branch = branches.pop() else break
    turns = solver.solve(aimed, branch)
    candidate = rounded(problem, turns)
    if ranking.is_gain(best.misses, candidate.misses) { best = candidate }

    // The leak comes off before rounding, which could make a whole thousandth of it.
    least = ranking.standing(problem.predict(turns), give: leak)
    if may_beat(least, ranking.standing(best.misses), at_rest) {
      branches.append(split(problem, branch.bounds, turns))
    }
  }

  best
}

// Whether a branch that could leave the standing `least` is worth searching. Each rank has to gain
// a share of what the best move does, or else it counts as a tie and the next rank decides.
fn may_beat(least: Standing, best: Standing, at_rest: Standing) -> Bool {
  for r in 0..best.rank_count() {
    distance = best.distance(r)
    edge = least_edge * min(distance, (at_rest.distance(r) - distance).abs() + 0.01)
    if is_further(distance - edge, least.distance(r)) { return true }
    if is_further(least.distance(r), distance) or least.misses_more(best, r) { return false }
    if best.misses_more(least, r) { return true }
  }

  false
}
