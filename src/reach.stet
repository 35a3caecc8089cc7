// How far the next move may turn each knob. This is the calibration's trust region.
//
// Knobs have different units, so a move's *size* is the largest share of its range that any one
// knob is turned.

import ./knob { Knob, Value, allows_all }
import ./solver { Bounds }

pub type Distance = Value where it >= 0

pub type Reach { pub readonly distances: List<Distance> }

// Returns a reach that only the knobs' ranges limit.
pub fn Reach.whole(knobs: [Knob]) -> Reach {
  claim result.distances.size == knobs.size

  Reach { distances: knobs.map(knob => Distance(knob.width())) }
}

// Allows moves of up to twice the size of the one from `from` to `to`, and frees any knob whose
// increment had become too large to fit.
pub fn Reach.grow(edit self, knobs: [Knob], from: [Value], to: [Value]) {
  require @distances.size == knobs.size, from.size == knobs.size, to.size == knobs.size

  claim @is_grown_from(old self, knobs, from, to)

  longest = longest_turn(knobs, from, to)
  for k, knob in knobs {
    same_size = longest.scaled_to(knob)
    doubled = same_size + min(same_size, knob.width() - same_size)
    @distances[k] = max(@distances[k], max(doubled, knob.increment))
  }
}

// Allows no move of more than half the size of the one from `from` to `to`.
pub fn Reach.halve(edit self, knobs: [Knob], from: [Value], to: [Value]) {
  require @distances.size == knobs.size, from.size == knobs.size, to.size == knobs.size

  claim @distances.size == knobs.size
  claim every k, distance in @distances { distance <= (old @distances)[k] }
  claim every k, knob in knobs { is_half_or_less(@distances[k].units, knob, knobs, from, to) }

  longest = longest_turn(knobs, from, to)
  for k, knob in knobs {
    @distances[k] = min(@distances[k], half(longest.scaled_to(knob)))
  }
}

// Takes an eighth off one knob's reach. It stops at one increment, because a nudge that goes the
// wrong way is no reason to stop turning that knob.
pub fn Reach.trim(edit self, knobs: [Knob], k: Int) {
  require 0 <= k < @distances.size

  claim @distances.size == old @distances.size
  claim every i, distance in @distances { distance <= (old @distances)[i] }
  claim @distances[k] < (old @distances)[k] or @distances[k] <= knobs[k].increment
  claim @distances[k].units == trimmed((old @distances)[k].units, knobs[k])

  distance = @distances[k]
  if distance > knobs[k].increment {
    @distances[k] = max(distance - Value.units(distance.units.ceil_div(8)), knobs[k].increment)
  }
}

// The fewest and the most increments that a knob may be turned by. Down is negative.
pub data Turns { least: Int, most: Int }

pub fn Reach.turns(self, knobs: [Knob], from: [Value], k: Int) -> Turns {
  knob = knobs[k]
  limit = knob.increments_in(@distances[k])
  Turns {
    least: -min(limit, knob.room(from[k], :low)),
    most: min(limit, knob.room(from[k], :high)),
  }
}

// Returns every knob's turns, as the solver takes them.
pub fn Reach.bounds(self, knobs: [Knob], from: [Value]) -> List<Bounds> {
  List.filled_by(knobs.size, k => {
    turns = @turns(knobs, from, k)
    Bounds { low: F64(turns.least), high: F64(turns.most) }
  })
}

// Returns the setting that whole `turns` lead to. Every trial but the first comes from here, so
// nothing that the floating-point code gets wrong can take a knob out of its range or its reach.
pub fn Reach.apply(self, knobs: [Knob], from: [Value], turns: [F64]) -> List<Value> {
  claim if allows_all(knobs, from) { allows_all(knobs, result) }
  claim if from.size == knobs.size and @distances.size == knobs.size { @covers(from, result) }

  var setting = List<Value>()
  for k, knob in knobs {
    allowed = @turns(knobs, from, k)
    setting.push(knob.turned(from[k], turns[k].to_int_clamped(allowed.least, allowed.most)))
  }

  setting
}

// A turn as an exact fraction of its knob's range.
type Share { distance: Int, width: Int } where 0 <= distance <= width and width > 0

fn longest_turn(knobs: [Knob], from: [Value], to: [Value]) -> Share {
  require from.size == knobs.size, to.size == knobs.size

  claim result.distance == 0 or any k, knob in knobs {
    result.distance == gap(from[k], to[k]) and result.width == width_of(knob)
  }

  var longest = Share { distance: 0, width: 1 }
  for k, knob in knobs {
    distance = (to[k] - from[k]).abs().units
    width = knob.width().units
    if i128(distance) * longest.width > i128(longest.distance) * width {
      longest = Share { distance, width }
    }
  }

  longest
}

// Returns the same share of another knob's range, rounded down.
fn Share.scaled_to(self, knob: Knob) -> Value {
  claim 0 <= result.units and result.units * @width <= @distance * width_of(knob)
  claim result.units == @distance * width_of(knob) / @width

  Value.units(Int(i128(@distance) * knob.width().units / @width))
}

fn half(distance: Value) -> Value { Value.units(distance.units / 2) }

// The claims are written in these terms. Distances are counts of a Value's smallest unit.

pub spec fn gap(a: Value, b: Value) -> Int { max(a.units - b.units, b.units - a.units) }

pub spec fn width_of(knob: Knob) -> Int { knob.high.units - knob.low.units }

pub spec fn Reach.covers(self, from: [Value], to: [Value]) -> Bool {
  from.size == @distances.size
    and to.size == @distances.size
    and every k, distance in @distances { gap(from[k], to[k]) <= distance.units }
}

// Whether turning `knob` by `distance` is at most half the size of the move from `from` to `to`.
// The shares of the two ranges are compared by cross-multiplying.
pub spec fn is_half_or_less(
  distance: Int,
  knob: Knob,
  knobs: [Knob],
  from: [Value],
  to: [Value],
) -> Bool {
  from.size == knobs.size
    and to.size == knobs.size
    and (distance == 0 or any k, other in knobs {
      width_of(other) > 0 and 2 * distance * width_of(other) <= gap(from[k], to[k]) * width_of(knob)
    })
}

// Seven eighths of a distance, but no less than one increment unless it was less already.
pub spec fn trimmed(distance: Int, knob: Knob) -> Int {
  max(distance * 7 / 8, min(distance, knob.increment.units))
}

// Whether no knob has gained more reach than the move from `from` to `to` earns.
pub spec fn Reach.is_grown_from(
  self,
  was: Reach,
  knobs: [Knob],
  from: [Value],
  to: [Value],
) -> Bool {
  @distances.size == knobs.size and was.distances.size == knobs.size and every k, knob in knobs {
    @distances[k] <= max(was.distances[k], knob.increment)
      or (@distances[k].units <= width_of(knob)
        and is_twice_or_less(@distances[k].units, knob, knobs, from, to))
  }
}

spec fn is_twice_or_less(
  distance: Int,
  knob: Knob,
  knobs: [Knob],
  from: [Value],
  to: [Value],
) -> Bool {
  from.size == knobs.size
    and to.size == knobs.size
    and any k, other in knobs { distance <= 2 * scaled(gap(from[k], to[k]), other, knob) }
}

// The same share of `onto`'s range as `distance` is of `knob`'s, rounded down.
pub spec fn scaled(distance: Int, knob: Knob, onto: Knob) -> Int {
  if width_of(knob) > 0 { distance * width_of(onto) / width_of(knob) } else { 0 }
}
