// Decides what to try next: a nudge of one knob, a move of them all, or nothing more.
//
// Everything here is a matter of using few trials. The package's guarantees don't depend on it.

import ./aim { Aim, least_move_gain }
import ./knob { End, Knob, Value, spans_of, turns_between }
import ./model { Model }
import ./nudges { clear_effect, faint_effect, nudges_per_range }
import ./planner { Plan }
import ./reach { Reach }
import ./solver { Bounds, Problem }

// A nudge with a faint effect is repeated, this many times as wide.
const widening = 4.0

// After this many bad moves in a row, the knobs are nudged again before the reach shrinks further.
const max_failures = 2

// A round of nudges has to lead to this much of a gain, within this many better moves. Otherwise a
// hopeless calibration could creep along for thousands of trials.
const least_round_gain = 0.03
const max_small_gains = 6

// A nudge turns only the knob at that position, to learn its effects.
pub type Step = nudge(Int) | move

// `turns` are counted in increments from the best setting.
pub data Proposal { step: Step, turns: List<F64> }

// A setting that was measured, and its misses.
pub data Point { setting: [Value], misses: [F64] }

pub type Strategy {
  aim: Aim,
  spans: List<F64>,  // how many increments each knob's range has
  model: Model,
  round: Round,
  failures: Int = 0,  // how many moves in a row have done little or no good
}

// A round of nudges, which measures each knob's effects in turn.
type Round {
  to_nudge: List<Nudge>,  // those that are left, with the next one last
  model: Model,           // the model as the nudges left it
  began_at: List<F64>?,   // the best misses when it began, unless it's the first round
  has_moved: Bool = false,
  better_moves: Int = 0,
  drift: Drift = :unknown,
}

// Readings may drift while a round goes on. Once that's measured, this has the misses that the best
// setting should give now, and they hold for the next trial.
type Drift = unknown | being_measured | measured(List<F64>)

// `size` is in increments. Without `toward`, the direction is chosen when the nudge is made.
type Nudge { knob: Int, size: F64, toward: End? = none }

pub fn Strategy.new(knobs: [Knob], target_count: Size) -> Strategy {
  spans = spans_of(knobs)
  model = Model.blank(target_count, knobs.size)
  round = Round { to_nudge: nudges_for(model, spans), model, began_at: none }
  Strategy { aim: :by_error(:least_error), spans, model, round }
}

// Takes an earlier strategy's slopes for its first round, so it can move at once, but it won't give
// up without nudges of its own.
pub fn Strategy.from_slopes(knobs: [Knob], take model: Model, take aim: Aim) -> Strategy {
  round = Round { to_nudge: [], model, began_at: none }
  Strategy { aim, spans: spans_of(knobs), model, round }
}

// Revises the model by a trial. `best` is from before that trial.
pub fn Strategy.learn(
  edit self,
  knobs: [Knob],
  best: Point,
  tried: Point,
  step: Step,
  is_better: Bool,
) {
  if step is :move {
    @round.has_moved = true
    has_helped = @aim.is_progress(best.misses, tried.misses, least_round_gain)
    @failures = if has_helped { 0 } else { @failures + 1 }
    if is_better { @round.better_moves += 1 }

    // Moves that overshot say little about the slopes nearby, so they mustn't pile up on nudges
    // that measured those. Only the latest one counts.
    if @is_fresh(best) { @model = @round.model }
  }

  turns = turns_between(knobs, best.setting, tried.setting)
  drift = replace(edit @round.drift, :unknown)
  if drift is :being_measured {
    turned_back = turns.map(turn => if is_better { 0.0 } else { -turn })
    @round.drift = :measured(@model.predict(tried.misses, turned_back))
    return
  }

  before: [F64] = if drift is :measured(misses) { misses } else { best.misses }
  @model.learn(turns, @spans, before, tried.misses)
  if step is :nudge(k) {
    @round.model = @model
    nudge = @round.to_nudge.pop() else panic("a nudge stays in its round until it's learned from")
    if is_faint(best, tried) and @widened(nudge, turns[k], knobs[k], best) is some(wider) {
      @round.to_nudge.push(wider)
    }
  }
}

fn is_faint(best: Point, tried: Point) -> Bool {
  for t, miss in tried.misses {
    if (miss - best.misses[t]).abs() >= faint_effect { return false }
  }

  true
}

// Returns the nudge to try after a faint one that came out as `turn`. They widen as far as one end
// of the range, and then the last one goes to the other end.
fn Strategy.widened(self, nudge: Nudge, turn: F64, knob: Knob, best: Point) -> Nudge? {
  if nudge.toward is not none { return none }
  k = nudge.knob
  (ahead, behind) = if turn > 0.0 { (End.high, End.low) } else { (End.low, End.high) }
  if turn.abs() < F64(knob.room(best.setting[k], ahead)) {
    Nudge { knob: k, size: nudge.size * widening }
  } else if knob.room(best.setting[k], behind) > 0 {
    Nudge { knob: k, size: @spans[k], toward: behind }
  } else {
    none
  }
}

// Returns none if no trial seems worth making, even by fresh nudges around the best setting.
pub fn Strategy.propose(edit self, knobs: [Knob], best: Point, reach: Reach) -> Proposal? {
  if @round.to_nudge.is_empty() {
    bounds = reach.bounds(knobs, best.setting)
    if @is_fresh(best) {
      if @round.better_moves >= max_small_gains { return none }
      return @fresh_move(best, bounds)
    }

    if @failures < max_failures and @move_by(@model, best, bounds) is some(move) {
      // If a move that can't be halved is worse, no other can follow it. So it's only risked on
      // slopes that have just been measured.
      if not @round.has_moved or @can_divide(move, 2.0) { return move }
    }

    @round = Round { to_nudge: nudges_for(@model, @spans), model: @model, began_at: best.misses }
    @failures = 0
  }

  nudge = try @round.to_nudge.last()
  Proposal { step: :nudge(nudge.knob), turns: @turns_of(nudge, knobs, best) }
}

// Returns the slopes that the last nudges measured.
pub fn Strategy.slopes(self) -> read Model { @round.model }

// Whether the round measured the slopes near `best`. The first one's nudges are too wide for that.
fn Strategy.is_fresh(self, best: Point) -> Bool {
  @round.began_at is some(misses) and not @aim.is_progress(misses, best.misses, least_round_gain)
}

fn Strategy.plan(self, model: Model, misses: [F64], bounds: [Bounds]) -> Plan {
  @aim.plan(Problem(model, misses, @spans), bounds, @spans)
}

// Proposes a move on slopes that were measured nearby. That took a round of trials, so the best
// setting's readings are old, and a small move has few chances to correct for that. So one more
// nudge comes first. It's of a single increment, so that any surprise is drift and not slope.
fn Strategy.fresh_move(edit self, best: Point, bounds: [Bounds]) -> Proposal? {
  if @round.drift is :measured(misses) {
    planned = @plan(@model, misses, bounds)
    is_move = planned.turns.any(turn => turn != 0.0)
    if is_move and @aim.is_progress(best.misses, planned.misses, least_move_gain) {
      return Proposal { step: :move, turns: planned.turns }
    }
  }

  move = try (@move_by(@model, best, bounds) else @move_by(@round.model, best, bounds))
  if @round.drift is :measured(_) or @can_divide(move, 4.0) { return move }

  k = move.turns.find_where(turn => turn != 0.0) else panic("a move turns some knob")
  @round.drift = :being_measured
  Proposal { step: :nudge(k), turns: @turning(k, F64(1).copysign(move.turns[k])) }
}

fn Strategy.move_by(self, model: Model, best: Point, bounds: [Bounds]) -> Proposal? {
  planned = @plan(model, best.misses, bounds)
  if not @aim.is_promising(planned, best.misses, @spans) { return none }
  Proposal { step: :move, turns: planned.turns }
}

// Whether a move that's `divisor` times smaller than this one could still turn the finest knob.
fn Strategy.can_divide(self, move: Proposal, divisor: F64) -> Bool {
  finest = @spans.max() else return false
  for k, turn in move.turns {
    if turn != 0.0 and turn.abs() * finest >= divisor * @spans[k] { return true }
  }

  false
}

// Goes whichever way looks better, if there's room for that.
fn Strategy.turns_of(self, nudge: Nudge, knobs: [Knob], best: Point) -> List<F64> {
  k = nudge.knob
  above = F64(knobs[k].room(best.setting[k], :high))
  below = F64(knobs[k].room(best.setting[k], :low))
  up = @turning(k, min(nudge.size, above))
  down = @turning(k, -min(nudge.size, below))
  goes_up = if nudge.toward is some(end) {
    end == :high
  } else if min(above, below) < nudge.size {
    above >= below
  } else {
    @aim.is_no_worse(@model.predict(best.misses, up), @model.predict(best.misses, down))
  }

  if goes_up { up } else { down }
}

fn Strategy.turning(self, k: Int, turn: F64) -> List<F64> {
  List.filled_by(@spans.size, other => if other == k { turn } else { 0.0 })
}

// Returns a nudge for each knob that has more than one value, last knob first.
fn nudges_for(model: Model, spans: [F64]) -> List<Nudge> {
  var nudges = List<Nudge>()
  for k, span in reverse spans {
    size = min(span / nudges_per_range, clear_effect / model.strength(k))
    if span > 0.0 { nudges.push(Nudge { knob: k, size: max(size.ceil(), 1.0) }) }
  }

  nudges
}
