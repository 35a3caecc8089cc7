// A knob, and the values that it can be set to.

// A knob's value. It's an exact decimal, so that three increments of 0.1 are exactly 0.3.
pub type Value = Decimal(9)

pub type End = low | high

// A knob can be set to `low`, and to every `increment` above that as far as `high`.
pub type Knob {
  pub readonly name: Text,
  pub readonly low: Value,
  pub readonly high: Value,
  pub readonly increment: Value,
  pub readonly start: Value,
} where increment > 0 and low <= start <= high and high.units - low.units <= Int.max_value()
  claim @allows(@start)

pub data BadKnob { name: Text, reason: KnobFault }

pub table KnobFault      | message: Str {
  increment_not_positive | "needs an increment above zero"
  range_reversed         | "has its low end above its high end"
  range_too_wide         | "has a range wider than a Value can hold"
  start_not_allowed      | "has a start that's outside its range or between its increments"
}

pub BadKnob is Shown {
  fn text(self) -> Text { "the knob {@name} {@reason.message}" }
}

// The first trial sets the knob to `start`, or else to the middle of its range.
pub fn Knob.new(name: Str, low: Value, high: Value, increment: Value, start: Value? = none) -> Knob
    fails BadKnob {
  claim succeeds
    == (increment > 0 and 0 <= high.units - low.units <= Int.max_value() and match start {
      some(given) => low <= given <= high and (given.units - low.units) % increment.units == 0
      none => true
    })

  claim if succeeds {
    result.name == name
      and result.low == low
      and result.high == high
      and result.increment == increment
  }

  claim if succeeds {
    match start {
      some(given) => result.start == given
      none => result.is_middle(result.start)
    }
  }

  if increment <= 0 { fail BadKnob { name, reason: :increment_not_positive } }
  if low > high { fail BadKnob { name, reason: :range_reversed } }
  width = high.checked_sub(low) else fail BadKnob { name, reason: :range_too_wide }
  first = start else (low + increment * (width.units / increment.units / 2))
  if not (low <= first <= high) or (first - low) % increment != 0 {
    fail BadKnob { name, reason: :start_not_allowed }
  }

  Knob { name, low, high, increment, start: first }
}

pub spec fn Knob.allows(self, value: Value) -> Bool {
  @low <= value <= @high and (value.units - @low.units) % @increment.units == 0
}

// Whether a value is at the middle of the range, or less than an increment below it.
spec fn Knob.is_middle(self, value: Value) -> Bool {
  2 * value.units <= @low.units + @high.units < 2 * (value.units + @increment.units)
}

pub spec fn allows_all(knobs: [Knob], setting: [Value]) -> Bool {
  setting.size == knobs.size and every k, knob in knobs { knob.allows(setting[k]) }
}

internal fn Knob.width(self) -> Value { @high - @low }

// Returns how many whole increments fit in a distance.
internal fn Knob.increments_in(self, distance: Value) -> Int { distance.units / @increment.units }

// Returns how many increments the knob can be turned from `value` toward one end.
internal fn Knob.room(self, value: Value, toward: End) -> Int {
  @increments_in(match toward {
    :low => value - @low
    :high => @high - value
  })
}

// Returns the value that's `turn` increments above `value`, or below it if `turn` is negative.
internal fn Knob.turned(self, value: Value, turn: Int) -> Value {
  require -@room(value, :low) <= turn <= @room(value, :high)

  claim if @allows(value) { @allows(result) }

  value + @increment * turn
}

// Returns how many increments each knob's range has.
internal fn spans_of(knobs: [Knob]) -> List<F64> {
  knobs.map(knob => F64(knob.increments_in(knob.width())))
}

// Returns how many increments each knob is turned by between two settings.
internal fn turns_between(knobs: [Knob], from: [Value], to: [Value]) -> List<F64> {
  List.filled_by(knobs.size, k => F64(knobs[k].increments_in(to[k] - from[k])))
}
