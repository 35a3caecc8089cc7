fn three_knobs() -> List<Knob> {
  [Knob("fine", 0, 1000, 1), Knob("small", 0, 1, 0.01), Knob("switch", 0, 1, 1)]
}

test "a worse move holds every knob to half of its largest share" {
  knobs = three_knobs()
  var reach = Reach.whole(knobs)
  expect reach.distances == [1000, 1, 1]
  reach.halve(knobs, [500, 0.5, 0], [600, 0.3, 0])
  expect reach.distances == [100, 0.1, 0.1]
}

test "a better move allows twice its size, and at least an increment of every knob" {
  knobs = three_knobs()
  var reach = Reach { distances: [100, 0.1, 0.1] }
  reach.grow(knobs, [500, 0.5, 0], [420, 0.5, 0])
  expect reach.distances == [160, 0.16, 1]
  reach.grow(knobs, [0, 0.5, 0], [900, 0.5, 0])
  expect reach.distances == [1000, 1, 1]
}

test "a worse nudge trims its own knob, as far as one increment" {
  knobs = three_knobs()
  var reach = Reach { distances: [80, 0.011, 0.1] }
  reach.trim(knobs, 0)
  expect reach.distances == [70, 0.011, 0.1]
  reach.trim(knobs, 1)
  reach.trim(knobs, 2)
  expect reach.distances == [70, 0.01, 0.1]
}

test "a turn stops at the end of the range or the reach, whichever is nearer" {
  knobs = three_knobs()
  reach = Reach { distances: [100, 0.105, 0.1] }
  expect reach.apply(knobs, [950, 0.5, 0], [-3.0, 2.0, 0.0]) == [947, 0.52, 0]
  expect reach.apply(knobs, [950, 0.5, 0], [1e300, -1e300, 1.0]) == [1000, 0.4, 0]
}

test "the widest and finest knob doesn't overflow" {
  top = Value.units(Int.max_value())
  knobs = [Knob("vast", 0, top, Value.units(1))]
  var reach = Reach { distances: [1] }
  reach.grow(knobs, [0], [top])
  expect reach.apply(knobs, [0], [1e19]) == [top]
  reach.halve(knobs, [top], [0])
  expect reach.distances == [Value.units(Int.max_value() / 2)]
}
