test "a knob starts in the middle, on an increment, unless it's given a start" {
  expect Knob("gain", 0, 1, 0.1).start == 0.5
  expect Knob("gain", -1, 1, 0.3).start == -0.1
  expect Knob("gain", 0, 1, 0.1, start: 0.3).start == 0.3
  expect Knob("locked", 7, 7, 1).start == 7
}

test "increments count from the low end, and stop short of a high end that's between them" {
  knob = Knob("gain", low: 0.05, high: 1, increment: 0.1)
  expect knob.room(0.25, :low) == 2 and knob.room(0.25, :high) == 7
  expect knob.turned(0.25, -2) == 0.05 and knob.turned(0.25, 7) == 0.95
}

test "a knob that makes no sense is refused" {
  expect Knob("a", 0, 1, each(0, -1)) fails BadKnob { name: "a", reason: :increment_not_positive }
  expect Knob("a", 1, 0, 1) fails BadKnob { name: "a", reason: :range_reversed }
  expect Knob("a", -9e9, 9e9, 1) fails BadKnob { name: "a", reason: :range_too_wide }
  expect Knob("a", 0, 1, 0.1, start: each(-0.1, 0.25, 1.1)) fails BadKnob {
    name: "a",
    reason: :start_not_allowed,
  }
}

test "any knob can be turned to both ends" (low: Value, high: Value, increment: Value) {
  knob = Knob("a", low, high, increment) catch _ { return }
  top = knob.turned(knob.start, knob.room(knob.start, :high))
  expect knob.turned(knob.start, -knob.room(knob.start, :low)) == low
  expect top <= high and high - top < increment
}
