// Chooses a move toward a better compromise, in whole increments.
//
// Each rank in turn is brought as close as it can be, while the earlier ones are held to what they
// reached. As in the planner, branch and bound then settles the knobs on their increments.

import ./model { Model }
import ./planner { Branch, Plan, least_edge, max_branches, rounded, split }
import ./ranking { Ranking, Score, Standing, first_gain, is_further }
import ./ranks { to_thousandths }
import ./solver { Bounds, Problem }
import ./target { error_of, excess }

// Later ranks pull the earlier ones to the edges of their tolerances, where the model's least
// mistake loses them. So a move keeps to the smallest of these shares of those tolerances that
// still gives `fair_gain` of what the whole would, if knobs could stop between increments.
const margins: [F64; 4] = [0.5, 0.8, 0.95, 1.0]
const fair_gain = 0.5

// A target is held by a weight that makes it this many times as strong as the rank that pulls on
// it. Much more, and the solver's damping, which grows with it, would drown that rank's weaker
// targets. The limit on weights keeps the solver's products from overflowing.
const hold_strength = 1e5
const max_weight = 1e12

// A hold still gives way, and the more so the tighter its tolerance. If that's by more than `leak`
// tolerances, it's stiffened and the rank is solved again, up to `max_solves` times in all. So a
// target that can be met is aimed within this share of its tolerance.
const leak = 1e-5
const max_solves = 4
const inside_edge = 0.999

// A rank that can't be met has *leeway*: it can be this far above the thousandth that it rounds to,
// at no cost. That's close to rounding up, where a curve soon spoils a move. So it's only used if
// it lets some later rank be met, or brings it `worth_leeway` tolerances closer.
const leeway = 0.0004
const worth_leeway = 0.1

// A thousandth of a distance is 0.002 of it in error. Between settings that are both that near the
// least error, no target's excess differs by more than the root of this share of the distance.
const hiding = 0.008

// A branch's work is the planner's for each rank, and a move is searched for at every margin. So
// this is far less than the planner's limit. With many knobs, the margins make up for plain
// rounding.
const ample_work = 1e7

// The stages are what's solved for in turn. They're the ranking's groups, unless some targets are
// put first in their ranks.
type Stages = List<List<Int>>

// A target, and how many tolerances it may be left from its value.
data Hold { target: Int, width: F64 }

// Returns a move within `bounds` that should be ahead, or no move at all if it finds none.
pub fn plan_by_rank(ranking: Ranking, problem: Problem, bounds: [Bounds], spans: [F64]) -> Plan {
  closest = plan_by_stages(ranking, ranking.groups, problem, bounds, spans)
  if ranking.is_gain(problem.misses, closest.misses) { return closest }

  // Where a rank is closest, it may miss a target that it could meet at the same rounded distance.
  for favored in worth_favoring(ranking, problem.misses) {
    stages = stages_favoring(ranking, favored)
    if stages == ranking.groups { continue }
    found = plan_by_stages(ranking, stages, problem, bounds, spans)
    if ranking.is_gain(problem.misses, found.misses) { return found }
  }

  closest
}

// Returns the stages that solve for the `favored` targets before the others of their ranks.
fn stages_favoring(ranking: Ranking, favored: [Int]) -> Stages {
  stages = ranking.groups.flat_map(group => [
    group.filter(t => favored.has(t)),
    group.filter(t => not favored.has(t)),
  ])
  stages.filter(stage => not stage.is_empty())
}

// Returns the targets that are met before the last rank, with each other one in turn whose miss is
// small enough for rounding to hide, and then by themselves.
fn worth_favoring(ranking: Ranking, misses: [F64]) -> List<List<Int>> {
  var met = List<Int>(), hidden = List<Int>()
  for group in ranking.groups[..ranking.groups.size - 1] {
    distance = error_of(group.map(t => misses[t])).sqrt()
    for t in group {
      beyond = excess(misses[t])
      if not is_further(beyond, 0.0) {
        met.push(t)
      } else if beyond * beyond <= hiding * distance {
        hidden.push(t)
      }
    }
  }

  hidden.map(t => met + [t]) + [met]
}

fn plan_by_stages(
  ranking: Ranking,
  stages: Stages,
  problem: Problem,
  bounds: [Bounds],
  spans: [F64],
) -> Plan {
  stay = rounded(problem, bounds.map(_ => 0.0))
  at_rest = ranking.standing(stay.misses)
  whole = Branch { bounds, guess: stay.turns }
  var ideal = problem.predict(solve(stages, problem, whole, spans, uses_leeway: false))
  var uses_leeway = false
  if is_stalled(at_rest, ranking.standing(ideal)) {
    eased = problem.predict(solve(stages, problem, whole, spans, uses_leeway: true))
    uses_leeway = is_worth_leeway(ranking.scores(ideal), ranking.scores(eased))
    if uses_leeway { ideal = eased }
  }

  met = stages.filter(stage => stage.all(t => excess(ideal[t]) == 0.0)).flat_map(stage => stage)
  positions = List.filled_by(stay.misses.size, t => t)
  at_ideal = ranking.standing(ideal)
  var best = copy stay
  for margin in margins {
    weights = positions.map(t => if met.has(t) { 1.0 / margin } else { 1.0 })
    aimed = weighted(problem, positions, weights, spans)
    found = best_move(ranking, stages, problem, aimed, bounds, spans, uses_leeway)
    if is_fair(ranking.standing(found.misses), at_ideal, at_rest) { return found }
    if ranking.is_gain(best.misses, found.misses) { best = found }
  }

  best
}

// Whether the first rank that's missed can come no closer, and has later ones waiting on it.
fn is_stalled(at_rest: Standing, ideal: Standing) -> Bool {
  r = at_rest.first_missed_before_last() else return false
  not at_rest.is_behind(ideal, r)
}

fn is_worth_leeway(strict: [Score], eased: [Score]) -> Bool {
  for r, score in strict {
    if score.distance - eased[r].distance >= worth_leeway { return true }
    if eased[r].missed < score.missed and (r < strict.size - 1 or eased[r].missed == 0) {
      return true
    }
  }

  false
}

// Whether a move gains its fair share at the first rank where the ideal one gains.
fn is_fair(found: Standing, ideal: Standing, at_rest: Standing) -> Bool {
  r = first_gain(at_rest, ideal) else return false
  from = at_rest.distance(r)
  first_gain(at_rest, found) == r
    and from - found.distance(r) >= fair_gain * (from - ideal.distance(r))
}

// Branches are solved for the problem that's `aimed` at, and judged by the real one.
fn best_move(
  ranking: Ranking,
  stages: Stages,
  problem: Problem,
  aimed: Problem,
  bounds: [Bounds],
  spans: [F64],
  uses_leeway: Bool,
) -> Plan {
  var best = rounded(problem, bounds.map(_ => 0.0))
  at_rest = ranking.standing(best.misses)
  var branches: List<Branch> = [Branch { bounds, guess: best.turns }]
  branch_work = F64(bounds.size).powi(2) * F64(problem.misses.size) * F64(stages.size)
  for searched in 0..max_branches {
    if F64(searched) * branch_work > ample_work { break }
    branch = branches.pop() else break
    turns = solve(stages, aimed, branch, spans, uses_leeway)
    candidate = rounded(problem, turns)
    if ranking.is_gain(best.misses, candidate.misses) { best = candidate }

    // The leak comes off before rounding, which could make a whole thousandth of it.
    least = ranking.standing(problem.predict(turns), give: leak)
    if may_beat(least, ranking.standing(best.misses), at_rest) {
      branches.append(split(problem, branch.bounds, turns))
    }
  }

  best
}

// Whether a branch that could leave the standing `least` is worth searching. Each rank has to gain
// a share of what the best move does, or else it counts as a tie and the next rank decides.
fn may_beat(least: Standing, best: Standing, at_rest: Standing) -> Bool {
  for r in 0..best.rank_count() {
    distance = best.distance(r)
    edge = least_edge * min(distance, (at_rest.distance(r) - distance).abs() + 0.01)
    if is_further(distance - edge, least.distance(r)) { return true }
    if is_further(least.distance(r), distance) or least.misses_more(best, r) { return false }
    if best.misses_more(least, r) { return true }
  }

  false
}

// Returns the best turns in a branch, as if knobs could stop between their increments.
fn solve(
  stages: Stages,
  problem: Problem,
  branch: Branch,
  spans: [F64],
  uses_leeway: Bool,
) -> List<F64> {
  var turns = List.filled_by(spans.size, k => branch.bounds[k].nearest(branch.guess[k]))
  var misses = problem.predict(turns), holds = List<Hold>()
  for group in stages {
    if group.any(t => misses[t].abs() > inside_edge + leak) {
      aims = group.map(t => Hold { target: t, width: inside_edge })
      turns = solve_held(problem, holds, aims, branch.bounds, turns, spans)
      misses = problem.predict(turns)

      // Targets that stay missed are balanced by their real errors, which begin at the very edge.
      if group.any(t => excess(misses[t]) > 0.0) {
        edges = group.map(t => {
          Hold { target: t, width: if excess(misses[t]) > 0.0 { 1.0 } else { inside_edge } }
        })

        turns = solve_held(problem, holds, edges, branch.bounds, turns, spans)
        misses = problem.predict(turns)
      }
    }

    spare = if uses_leeway { spare_share(group.map(t => misses[t])) } else { 0.0 }
    for t in group {
      width = max(misses[t].abs() + spare * excess(misses[t]), inside_edge)
      holds.push(Hold { target: t, width })
    }
  }

  turns
}

// Returns the turns that bring the `aims` closest to their widths, without loosening the `holds`.
fn solve_held(
  problem: Problem,
  holds: [Hold],
  aims: [Hold],
  bounds: [Bounds],
  guess: [F64],
  spans: [F64],
) -> List<F64> {
  group = aims.map(aim => aim.target)
  chosen = holds.map(hold => hold.target) + group
  var weights = holding_weights(problem, holds, group, spans), turns = copy guess
  for _ in 0..max_solves {
    stage = weighted(problem, chosen, copy weights + aims.map(_ => 1.0), spans)
    held = List.filled_by(holds.size, i => weights[i] * holds[i].width)
    turns = stage.solve_each(bounds, held + aims.map(aim => aim.width), turns)
    misses = problem.predict(turns)
    var is_firm = true
    for i, hold in holds {
      give = misses[hold.target].abs() - hold.width
      rounding = F64.epsilon() * (hold.width + problem.model.sweep(hold.target, spans))
      if give <= leak + rounding or weights[i] == max_weight { continue }

      // The give falls with the square of the weight.
      weights[i] = min(weights[i] * 2.0 * (give / leak).sqrt(), max_weight)
      is_firm = false
    }

    if is_firm { break }
  }

  turns
}

// Returns the share of itself that a rank's distance can grow by within its leeway.
fn spare_share(misses: [F64]) -> F64 {
  distance = error_of(misses).sqrt()
  if not is_further(distance, 0.0) { return 0.0 }
  max(to_thousandths(distance) - distance + leeway, 0.0) / distance
}

// Returns a weight for each hold that the targets in `group` can seldom pull against.
fn holding_weights(problem: Problem, holds: [Hold], group: [Int], spans: [F64]) -> List<F64> {
  var pull = 1.0
  for t in group {
    pull = max(pull, problem.misses[t].abs() + problem.model.sweep(t, spans))
  }

  holds.map(hold => {
    min(hold_strength * pull / max(problem.model.sweep(hold.target, spans), 1.0), max_weight)
  })
}

// Returns the problem of just the chosen targets, with each one's misses multiplied by its weight.
fn weighted(problem: Problem, chosen: [Int], weights: [F64], spans: [F64]) -> Problem {
  slopes = List.filled_by(chosen.size, i => {
    problem.model.slopes[chosen[i]].map(slope => weights[i] * slope)
  })

  misses = List.filled_by(chosen.size, i => weights[i] * problem.misses[chosen[i]])
  Problem(Model { slopes }, misses, spans)
}
