// How far the next move may turn each knob. This is the calibration's trust region.
//
// Knobs have different units, so a move's *size* is the largest share of its range that any one
// knob is turned.

import ./knob { Knob, Value }

pub type Distance = Value where it >= 0

pub type Reach { pub readonly distances: List<Distance> }

// Returns a reach that only the knobs' ranges limit.
pub fn Reach.whole(knobs: [Knob]) -> Reach {
  Reach { distances: knobs.map(knob => Distance(knob.width())) }
}

// Allows moves of up to twice the size of the one from `from` to `to`, and frees any knob whose
// increment had become too large to fit.
pub fn Reach.grow(edit self, knobs: [Knob], from: [Value], to: [Value]) {
  longest = longest_turn(knobs, from, to)
  for k, knob in knobs {
    same_size = longest.scaled_to(knob)
    doubled = same_size + min(same_size, knob.width() - same_size)
    @distances[k] = max(@distances[k], max(doubled, knob.increment))
  }
}

// Allows no move of more than half the size of the one from `from` to `to`.
pub fn Reach.halve(edit self, knobs: [Knob], from: [Value], to: [Value]) {
  longest = longest_turn(knobs, from, to)
  for k, knob in knobs {
    @distances[k] = min(@distances[k], half(longest.scaled_to(knob)))
  }
}

// Takes an eighth off one knob's reach. It stops at one increment, because a nudge that goes the
// wrong way is no reason to stop turning that knob.
pub fn Reach.trim(edit self, knobs: [Knob], k: Int) {
  distance = @distances[k]
  if distance > knobs[k].increment {
    @distances[k] = max(distance - Value.units(distance.units.ceil_div(8)), knobs[k].increment)
  }
}

// The fewest and the most increments that a knob may be turned by. Down is negative.
pub data Turns { least: Int, most: Int }

pub fn Reach.turns(self, knobs: [Knob], from: [Value], k: Int) -> Turns {
  knob = knobs[k]
  limit = knob.increments_in(@distances[k])
  Turns {
    least: -min(limit, knob.room(from[k], :low)),
    most: min(limit, knob.room(from[k], :high)),
  }
}

// Returns the setting that whole `turns` lead to. Every trial but the first comes from here, so
// nothing that the floating-point code gets wrong can take a knob out of its range or its reach.
pub fn Reach.apply(self, knobs: [Knob], from: [Value], turns: [F64]) -> List<Value> {
  var setting = List<Value>()
  for k, knob in knobs {
    allowed = @turns(knobs, from, k)
    setting.push(knob.turned(from[k], turns[k].to_int_clamped(allowed.least, allowed.most)))
  }

  setting
}

// A turn as an exact fraction of its knob's range.
type Share { distance: Int, width: Int } where 0 <= distance <= width and width > 0

fn longest_turn(knobs: [Knob], from: [Value], to: [Value]) -> Share {
  var longest = Share { distance: 0, width: 1 }
  for k, knob in knobs {
    distance = (to[k] - from[k]).abs().units
    width = knob.width().units
    if i128(distance) * longest.width > i128(longest.distance) * width {
      longest = Share { distance, width }
    }
  }

  longest
}

// Returns the same share of another knob's range, rounded down.
fn Share.scaled_to(self, knob: Knob) -> Value {
  Value.units(Int(i128(@distance) * knob.width().units / @width))
}

fn half(distance: Value) -> Value { Value.units(distance.units / 2) }
