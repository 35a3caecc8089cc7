// Decides what to try next: a nudge of one knob, a move of them all, or nothing more.
//
// Everything here is a matter of using few trials. The package's guarantees don't depend on it.

import ./knob { Knob, Value }
import ./model { Model }
import ./planner { is_progress, plan }
import ./reach { Reach }
import ./solver { Bounds, Problem }
import ./target { error_of }

// A knob's first nudge is its range divided by this.
const nudges_per_range = 16

// Later nudges are only large enough to move the readings by this many tolerances. That stands
// clear of noise, and is small enough to measure the slope nearby.
const clear_effect = 8.0

// After this many bad moves in a row, the knobs are nudged again before the reach shrinks further.
const max_failures = 2

// Why a trial is asked for. A nudge turns only the knob at that position, to learn its effects.
pub type Purpose = start | nudge(Int) | move

// `turns` are counted in increments from the best setting.
pub data Proposal { purpose: Purpose, turns: List<F64> }

// A setting that was measured, and its misses.
pub data Point { setting: [Value], misses: [F64] }

pub type Strategy {
  spans: List<F64>,  // how many increments each knob's range has
  model: Model,
  round: Round,
  failures: Int = 0,  // how many moves in a row have done no good
}

// A round of nudges, which measures each knob's effects in turn.
type Round {
  to_nudge: List<Int>,   // the knobs that are left, with the next one last
  model: Model,          // the model as the nudges left it
  began_at: List<F64>?,  // the best misses when it began, unless it's the first round
}

pub fn Strategy.new(knobs: [Knob], target_count: Size) -> Strategy {
  spans = knobs.map(knob => F64(knob.increments_in(knob.width())))
  model = Model.blank(target_count, knobs.size)
  Strategy { spans, model, round: Round { to_nudge: turnable(spans), model, began_at: none } }
}

// Revises the model by a trial. `best` is from before that trial.
pub fn Strategy.learn(edit self, knobs: [Knob], best: Point, tried: Point, purpose: Purpose) {
  if purpose is :move {
    @failures = if error_of(tried.misses) < error_of(best.misses) { 0 } else { @failures + 1 }

    // Moves that overshot say little about the slopes nearby, so they mustn't pile up on nudges
    // that measured those. Only the latest one counts.
    if @round.is_fresh(best) { @model = @round.model }
  }

  turns = List.filled_by(knobs.size, k => {
    F64(knobs[k].increments_in(tried.setting[k] - best.setting[k]))
  })

  @model.learn(turns, @spans, best.misses, tried.misses)
  if purpose is :nudge(_) { @round.model = @model }
}

// Returns none if no trial seems worth making, even by fresh nudges around the best setting.
pub fn Strategy.propose(edit self, knobs: [Knob], best: Point, reach: Reach) -> Proposal? {
  if @round.to_nudge.is_empty() {
    bounds = bounds_of(reach, knobs, best.setting)
    if @round.is_fresh(best) {
      return @move_by(@model, best, bounds) else @move_by(@round.model, best, bounds)
    }

    if @failures < max_failures and @move_by(@model, best, bounds) is some(move) { return move }
    @round = Round { to_nudge: turnable(@spans), model: @model, began_at: best.misses }
    @failures = 0
  }

  k = try @round.to_nudge.pop()
  @nudge(knobs, best, k)
}

// Whether the round measured the slopes near `best`. The first one's nudges are too wide for that.
fn Round.is_fresh(self, best: Point) -> Bool {
  @began_at is some(misses) and not is_progress(misses, best.misses)
}

fn Strategy.move_by(self, model: Model, best: Point, bounds: [Bounds]) -> Proposal? {
  planned = plan(Problem(model, best.misses, @spans), bounds)
  if not is_progress(best.misses, planned.misses) { return none }
  Proposal { purpose: :move, turns: planned.turns }
}

// Goes whichever way looks better, if there's room.
fn Strategy.nudge(self, knobs: [Knob], best: Point, k: Int) -> Proposal {
  size = max(min(@spans[k] / nudges_per_range, clear_effect / @model.strength(k)).ceil(), 1.0)
  up = @turning(k, size)
  down = @turning(k, -size)
  goes_up = if F64(knobs[k].room(best.setting[k], :high)) < size {
    false
  } else if F64(knobs[k].room(best.setting[k], :low)) < size {
    true
  } else {
    error_of(@model.predict(best.misses, up)) <= error_of(@model.predict(best.misses, down))
  }

  Proposal { purpose: :nudge(k), turns: if goes_up { up } else { down } }
}

fn Strategy.turning(self, k: Int, turn: F64) -> List<F64> {
  List.filled_by(@spans.size, other => if other == k { turn } else { 0.0 })
}

// Returns the knobs that have more than one value, last first.
fn turnable(spans: [F64]) -> List<Int> {
  var positions = List<Int>()
  for k, span in reverse spans {
    if span > 0.0 { positions.push(k) }
  }

  positions
}

fn bounds_of(reach: Reach, knobs: [Knob], from: [Value]) -> List<Bounds> {
  List.filled_by(knobs.size, k => {
    turns = reach.turns(knobs, from, k)
    Bounds { low: F64(turns.least), high: F64(turns.most) }
  })
}
