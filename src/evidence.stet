// What the model guesses is keeping the targets from being met. Trials have to bear a guess
// out before a report gives it.

import ./knob { Knob, spans_of }
import ./measurement { Measurement, misses_of }
import ./model { Model }
import ./planner { negligible_error, plan }
import ./reach { Reach }
import ./solver { Bounds, Problem }
import ./target { Target }

// `problem` is the model around the best setting, and `bounds` are the knobs' whole ranges.
pub type Evidence { problem: Problem, bounds: List<Bounds>, spans: List<F64> }

pub fn Evidence.new(model: Model, knobs: [Knob], targets: [Target], best: Measurement) -> Evidence {
  spans = spans_of(knobs)
  problem = Problem(model, misses_of(targets, best.readings), spans)
  Evidence { problem, bounds: Reach.whole(knobs).bounds(knobs, best.setting), spans }
}

pub fn Evidence.model(self) -> read Model { @problem.model }

// Returns the fewest targets that the model can't meet together, out of `kept` and then `target`.
// It's none if the model can meet them all.
pub fn Evidence.suspects(self, target: Int, kept: [Int]) -> List<Int>? {
  if not @can_meet([target]) { return [target] }
  if @can_meet(kept + [target]) { none } else { @rivals_of(target, kept) + [target] }
}

// Whether the model can meet its targets only between increments. A negligible error may be left
// even there, so they're only suspected if most of the error is theirs.
pub fn Evidence.suspects_increments(self) -> Bool {
  planned = plan(@problem, @bounds)
  least = @problem.least_error(@bounds, planned.turns)
  least <= negligible_error and planned.error > 2.0 * least
}

// Returns the turns that come closest to the targets, if knobs may stop between increments.
pub fn Evidence.ideal_turns(self) -> List<F64> {
  @problem.solve(@bounds, 1.0, @spans.map(_ => 0.0))
}

// Cuts `others` down to a set that still rules out the target, and has no member to spare.
fn Evidence.rivals_of(self, target: Int, others: [Int]) -> List<Int> {
  var rivals = copy others
  for other in others {
    without = rivals.filter(rival => rival != other)
    if not @can_meet(without + [target]) { rivals = without }
  }

  rivals
}

// Whether the model can meet these targets together, if knobs may stop between increments.
fn Evidence.can_meet(self, chosen: [Int]) -> Bool {
  problem = Problem(@problem.model.narrowed(chosen), chosen.map(t => @problem.misses[t]), @spans)
  problem.least_error(@bounds, @spans.map(_ => 0.0)) <= negligible_error
}
