// A search for a setting that meets some targets. Its strategy proposes trials, and its reach
// holds them back.

import ./aim { Aim }
import ./knob { Knob, Value, allows_all }
import ./measurement { Measurement, misses_of }
import ./model { Model }
import ./reach { Reach, is_half_or_less, trimmed }
import ./strategy { Point, Step, Strategy }
import ./target { Target }

pub type Search { pub readonly reach: Reach, strategy: Strategy }

pub data Attempt { setting: List<Value>, step: Step }

pub fn Search.new(knobs: [Knob], target_count: Size) -> Search {
  Search { reach: Reach.whole(knobs), strategy: Strategy(knobs, target_count) }
}

// Returns a search that begins with an earlier one's slopes, and with the knobs' whole ranges.
pub fn Search.from_slopes(knobs: [Knob], take slopes: Model, take aim: Aim) -> Search {
  Search { reach: Reach.whole(knobs), strategy: Strategy.from_slopes(knobs, slopes, aim) }
}

// Returns none when it gives up.
pub fn Search.propose(edit self, knobs: [Knob], targets: [Target], best: Measurement) -> Attempt? {
  require @reach.distances.size == knobs.size

  claim identical(@reach, old @reach)
  claim if result is some(attempt) and allows_all(knobs, best.setting) {
    allows_all(knobs, attempt.setting)
      and (attempt.step is not :move or @reach.covers(best.setting, attempt.setting))
  }

  point = Point { setting: best.setting, misses: misses_of(targets, best.readings) }
  proposal = try @strategy.propose(knobs, point, @reach)

  // The reach says how far the model is trusted, and a nudge doesn't rely on the model.
  limit = if proposal.step is :move { copy @reach } else { Reach.whole(knobs) }
  Attempt { setting: limit.apply(knobs, best.setting, proposal.turns), step: proposal.step }
}

// Revises the model and the reach by a trial. `best` is from before that trial, and `is_better`
// says whether the trial replaces it.
pub fn Search.learn(
  edit self,
  knobs: [Knob],
  targets: [Target],
  best: Measurement,
  tried: Measurement,
  step: Step,
  is_better: Bool,
) {
  require @reach.distances.size == knobs.size
  require best.setting.size == knobs.size, tried.setting.size == knobs.size

  claim @follows(old self, knobs, best.setting, tried.setting, step, is_better)

  from = Point { setting: best.setting, misses: misses_of(targets, best.readings) }
  to = Point { setting: tried.setting, misses: misses_of(targets, tried.readings) }
  @strategy.learn(knobs, from, to, step, is_better)
  match step {
    :move if is_better => @reach.grow(knobs, best.setting, tried.setting)
    :move => @reach.halve(knobs, best.setting, tried.setting)
    :nudge(k) if not is_better => @reach.trim(knobs, k)
    :nudge(_) => {}
  }
}

// Returns the slopes that its last nudges measured.
pub fn Search.slopes(self) -> read Model { @strategy.slopes() }

// The claims are written in these terms.

// A step that's no better shrinks the reach, and only a better move ever widens it.
pub spec fn Search.follows(
  self,
  was: Search,
  knobs: [Knob],
  from: [Value],
  to: [Value],
  step: Step,
  is_better: Bool,
) -> Bool {
  @reach.distances.size == knobs.size and was.reach.distances.size == knobs.size and match step {
    :move if is_better => @reach.is_grown_from(was.reach, knobs, from, to)
    :move => @reaches_no_further(was) and every k, knob in knobs {
      is_half_or_less(@reach.distances[k].units, knob, knobs, from, to)
    }
    :nudge(k) if not is_better => @reaches_no_further(was)
      and 0 <= k < knobs.size
      and @reach.distances[k].units <= trimmed(was.reach.distances[k].units, knobs[k])
    :nudge(_) => @reaches_no_further(was)
  }
}

pub spec fn Search.reaches_no_further(self, was: Search) -> Bool {
  @reach.distances.size == was.reach.distances.size
    and every k, distance in @reach.distances { distance <= was.reach.distances[k] }
}
