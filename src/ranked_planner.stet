// Chooses a move toward a better compromise, in whole increments. It decides what to aim for: which
// targets come first, whether to use leeway, and how much margin to keep.

import ./planner { Branch, Plan, rounded }
import ./ranked_branches { best_move }
import ./ranked_solver { RankedSolver, Stages, weighted }
import ./ranking { Ranking, Score, Standing, first_gain, is_further }
import ./solver { Bounds, Problem }
import ./target { error_of, excess }

// Later ranks pull the earlier ones to the edges of their tolerances, where the model's least
// mistake loses them. So a move keeps to the smallest of these shares of those tolerances that
// still gives `fair_gain` of what the whole would, if knobs could stop between increments.
const margins: [F64; 4] = [0.5, 0.8, 0.95, 1.0]
const fair_gain = 0.5

// Leeway goes close to rounding up, where a curve soon spoils a move. So it's only used if it lets
// some later rank be met, or brings it this many tolerances closer.
const worth_leeway = 0.1

// Returns a move within `bounds` that should be ahead, or no move at all if it finds none.
pub fn plan_by_rank(ranking: Ranking, problem: Problem, bounds: [Bounds], spans: [F64]) -> Plan {
  closest = plan_by_stages(ranking, ranking.groups, problem, bounds, spans)
  if ranking.is_gain(problem.misses, closest.misses) { return closest }

  // Where a rank is closest, it may miss a target that it could meet at the same rounded distance.
  for favored in worth_favoring(ranking, problem.misses) {
    stages = stages_favoring(ranking, favored)
    if stages == ranking.groups { continue }
    found = plan_by_stages(ranking, stages, problem, bounds, spans)
    if ranking.is_gain(problem.misses, found.misses) { return found }
  }

  closest
}

// Returns the stages that solve for the `favored` targets before the others of their ranks.
fn stages_favoring(ranking: Ranking, favored: [Int]) -> Stages {
  stages = ranking.groups.flat_map(group => [
    group.filter(t => favored.has(t)),
    group.filter(t => not favored.has(t)),
  ])
  stages.filter(stage => not stage.is_empty())
}

// Returns the targets that are met before the last rank, with each other one in turn whose miss is
// small enough for rounding to hide, and then by themselves.
fn worth_favoring(ranking: Ranking, misses: [F64]) -> List<List<Int>> {
  var met = List<Int>(), hidden = List<Int>()
  for group in ranking.groups[..ranking.groups.size - 1] {
    distance = error_of(group.map(t => misses[t])).sqrt()
    for t in group {
      beyond = excess(misses[t])
      if not is_further(beyond, 0.0) {
        met.push(t)
      } else if can_rounding_hide(beyond, distance) {
        hidden.push(t)
      }
    }
  }

  hidden.map(t => met + [t]) + [met]
}

// Whether a target that's `beyond` its tolerance might be met, with its rank's distance still
// rounding as the least one does.
//
// A distance d can grow by about 0.001 and round the same, so its square, the error, can grow by
// 0.002d. For that much error, a target can go up to √(0.002d) either way from where the error is
// least. From one extreme to the other is twice that, which is √(0.008d).
fn can_rounding_hide(beyond: F64, distance: F64) -> Bool { beyond * beyond <= 0.008 * distance }

// Returns the move with the most margin that still gains its fair share, or else the best of them.
fn plan_by_stages(
  ranking: Ranking,
  stages: Stages,
  problem: Problem,
  bounds: [Bounds],
  spans: [F64],
) -> Plan {
  stay = rounded(problem, bounds.map(_ => 0.0))
  at_rest = ranking.standing(stay.misses)
  strict = RankedSolver { stages, holding: :strict, spans }
  (solver, ideal) = eased_if_worth_it(strict, ranking, problem, bounds, at_rest)
  at_ideal = ranking.standing(ideal)

  met = stages.filter(stage => stage.all(t => excess(ideal[t]) == 0.0)).flat_map(stage => stage)
  positions = List.filled_by(stay.misses.size, t => t)
  var best = copy stay
  for margin in margins {
    weights = positions.map(t => if met.has(t) { 1.0 / margin } else { 1.0 })
    aimed = weighted(problem, positions, weights, spans)
    found = best_move(ranking, solver, problem, aimed, bounds)
    if is_fair(ranking.standing(found.misses), at_ideal, at_rest) { return found }
    if ranking.is_gain(best.misses, found.misses) { best = found }
  }

  best
}

// Returns the solver to plan with, and the misses that it would leave if knobs could stop between
// increments.
fn eased_if_worth_it(
  take strict: RankedSolver,
  ranking: Ranking,
  problem: Problem,
  bounds: [Bounds],
  at_rest: Standing,
) -> (RankedSolver, List<F64>) {
  whole = Branch { bounds, guess: bounds.map(_ => 0.0) }
  strict_misses = problem.predict(strict.solve(problem, whole))
  if is_stalled(at_rest, ranking.standing(strict_misses)) {
    eased = RankedSolver { ..strict, holding: :eased }
    eased_misses = problem.predict(eased.solve(problem, whole))
    if is_worth_leeway(ranking.scores(strict_misses), ranking.scores(eased_misses)) {
      return (eased, eased_misses)
    }
  }

  (strict, strict_misses)
}

// Whether the first rank that's missed can come no closer, and has later ones waiting on it.
fn is_stalled(at_rest: Standing, ideal: Standing) -> Bool {
  r = at_rest.first_missed_before_last() else return false
  not at_rest.is_behind(ideal, r)
}

fn is_worth_leeway(strict: [Score], eased: [Score]) -> Bool {
  for r, score in strict {
    if score.distance - eased[r].distance >= worth_leeway { return true }
    if eased[r].missed < score.missed and (r < strict.size - 1 or eased[r].missed == 0) {
      return true
    }
  }

  false
}

// Whether a move gains its fair share at the first rank where the ideal one gains.
fn is_fair(found: Standing, ideal: Standing, at_rest: Standing) -> Bool {
  r = first_gain(at_rest, ideal) else return false
  from = at_rest.distance(r)
  first_gain(at_rest, found) == r
    and from - found.distance(r) >= fair_gain * (from - ideal.distance(r))
}
