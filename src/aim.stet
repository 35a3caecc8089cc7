// What a strategy is after, which decides how it plans a move and what counts as a gain.

import ./nudges { faint_effect, nudges_per_range }
import ./planner { Goal, Plan, is_progress, plan }
import ./ranked_planner { plan_by_rank }
import ./ranking { Ranking }
import ./solver { Bounds, Problem }
import ./target { error_of }

// A move has to promise to take this share off the error, unless it's a long shot.
pub const least_move_gain = 0.001

// The search and the checks go by the error over their targets. Seeking goes rank by rank.
pub type Aim = by_error(Goal) | by_rank(Ranking)

pub fn Aim.plan(self, problem: Problem, bounds: [Bounds], spans: [F64]) -> Plan {
  match self {
    :by_error(goal) => plan(problem, bounds, goal: goal)
    :by_rank(ranking) => plan_by_rank(ranking, problem, bounds, spans)
  }
}

pub fn Aim.is_progress(self, before: [F64], after: [F64], least_gain: F64) -> Bool {
  match self {
    :by_error(_) => is_progress(before, after, least_gain)
    :by_rank(ranking) => ranking.is_progress(before, after, least_gain)
  }
}

pub fn Aim.is_no_worse(self, misses: [F64], other: [F64]) -> Bool {
  match self {
    :by_error(_) => error_of(misses) <= error_of(other)
    :by_rank(ranking) => not ranking.is_gain(misses, other)
  }
}

// Whether a move from `misses` is worth a trial. By rank any gain will do, since a move that gains
// little on one rank may also be the only way to work on later ones.
pub fn Aim.is_promising(self, planned: Plan, misses: [F64], spans: [F64]) -> Bool {
  match self {
    :by_error(_) =>
      is_progress(misses, planned.misses, least_move_gain) or is_long_shot(planned, misses, spans)
    :by_rank(ranking) => ranking.is_gain(misses, planned.misses)
  }
}

// Whether a move goes further than a first nudge, for a gain that would show on the meter. That's
// worth a trial however far off the targets are, since the slopes may be much steeper out there.
fn is_long_shot(planned: Plan, misses: [F64], spans: [F64]) -> Bool {
  if error_of(misses).sqrt() - planned.error.sqrt() < faint_effect { return false }
  for k, turn in planned.turns {
    if turn.abs() > spans[k] / nudges_per_range { return true }
  }

  false
}
