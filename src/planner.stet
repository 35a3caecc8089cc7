// Chooses a move in whole increments.
//
// Rounding each knob by itself can be far off when knobs are coupled, since a fine knob often has
// to make up for where a coarse one lands. So this searches by branch and bound.

import ./solver { Bounds, Problem }
import ./target { error_of, excess }

// A move aims for the middle of every tolerance, which leaves the most room for the model to be
// wrong. If that can't meet every target, it aims nearer and nearer to their edges.
const slacks: [F64; 5] = [0.0, 0.5, 0.8, 0.95, 0.999]

// The search is exponential at worst, so after this many branches it settles for the best so far.
pub const max_branches = 2000

// A branch's work is about knobs × knobs × targets, so with hundreds of each, those branches take
// minutes. After this much work, which is all of them for fifty of each, it settles for a move that
// promises to halve the error, or to come within `near_least` of the least that any could leave.
const ample_work = 2.5e8
const near_least = 0.01

// A branch is only searched if it might beat the best move so far by this share.
pub const least_edge = 0.1

// The solver's damping leaves a trace of error even where every target can be met.
pub const negligible_error = 1e-6

// Nearly all the work on targets that can't be met goes into the last bit of error. A check has no
// use for that, so it only searches branches that might meet them.
pub type Goal = least_error | meet_targets

// `turns` are whole numbers of increments, and `misses` are what the model expects of them.
pub data Plan { turns: List<F64>, misses: List<F64>, error: F64 }

// `guess` is the answer for the bounds that this branch was split from.
pub data Branch { bounds: List<Bounds>, guess: List<F64> }

// Returns the best move that it finds within `bounds`, which are whole numbers and include zero.
// That may be no move at all.
pub fn plan(
  problem: Problem,
  bounds: [Bounds],
  work_limit: F64 = ample_work,
  goal: Goal = :least_error,
) -> Plan {
  var guess = bounds.map(_ => 0.0)
  stay = rounded(problem, guess)
  var best = copy stay
  for slack in slacks {
    guess = problem.solve(bounds, slack, guess)
    candidate = rounded(problem, guess)
    if candidate.error < best.error { best = candidate }
    if best.error == 0.0 { return best }
  }

  var branches: List<Branch> = [Branch { bounds, guess }]
  branch_work = F64(bounds.size).powi(2) * F64(problem.misses.size)
  least = problem.least_error(bounds, guess)
  good_enough = max(stay.error / 2.0, least * (1.0 + near_least))
  for searched in 0..max_branches {
    if F64(searched) * branch_work > work_limit and best.error <= good_enough { break }
    branch = branches.pop() else break
    turns = problem.solve(branch.bounds, 1.0, branch.guess)
    candidate = rounded(problem, turns)
    if candidate.error < best.error { best = candidate }
    if best.error == 0.0 { break }

    to_beat = match goal {
      :least_error => best.error - least_edge * min(best.error, stay.error - best.error)
      :meet_targets => negligible_error
    }

    if error_of(problem.predict(turns)) < to_beat {
      branches.append(split(problem, branch.bounds, turns))
    }
  }

  best
}

pub fn rounded(problem: Problem, turns: [F64]) -> Plan {
  whole = turns.map(turn => turn.round())
  misses = problem.predict(whole)
  error = error_of(misses)
  Plan { turns: whole, misses, error }
}

// Splits the bounds at the strongest knob that's between increments, so that the weaker ones can
// make up for it. The nearer side comes last, to be searched first.
pub fn split(problem: Problem, bounds: [Bounds], turns: [F64]) -> List<Branch> {
  var between = List<Int>()
  for k, turn in turns {
    if turn != turn.round() { between.push(k) }
  }

  k = between.max_by(each_knob => problem.strengths[each_knob]) else return []
  var below = Branch { bounds, guess: turns }, above = Branch { bounds, guess: turns }
  below.bounds[k].high = turns[k].floor()
  above.bounds[k].low = turns[k].ceil()
  if turns[k].round() < turns[k] { [above, below] } else { [below, above] }
}

// Whether going from one set of misses to another takes `least_gain` of the error off, or halves a
// target's excess. Without the latter, one hopeless target would hide the gains on all the others.
pub fn is_progress(before: [F64], after: [F64], least_gain: F64) -> Bool {
  gain = error_of(before) - error_of(after)
  if gain <= 0.0 { return false }
  if gain >= least_gain * error_of(before) { return true }
  for t, miss in before {
    if excess(after[t]) < excess(miss) / 2.0 { return true }
  }

  false
}
