test "a target is met up to its tolerance on either side" {
  target = Target("lux", 100.0, tolerance: 2.0)
  expect target.is_met_by(each(98.0, 100.0, 102.0))
  expect not target.is_met_by(each(97.999, 102.001, F64.nan(), F64.infinity()))
}

test "the allowance is 1e-15 of the value and the tolerance, up to a thousandth of the tolerance" {
  side = each(-1.0, 1.0)
  (value, tolerance, last_met) =
    each((100.0, 2.0, 102.0 + 1e-13), (0.0, 1.0, 1.0 + 9e-16), (1e15, 200.0, 1e15 + 200.125))

  target = Target("a", side * value, tolerance)
  expect target.is_met_by(side * last_met) and target.miss(side * last_met) == side

  next = side * last_met.nextafter(F64.infinity())
  expect not target.is_met_by(next) and target.miss(next) == (next - side * value) / tolerance
}

test "the allowance doesn't overflow for the largest targets" {
  target = Target("a", 1.5e308, 1e308)
  expect target.is_met_by(0.5e308) and not target.is_met_by(0.499999e308)
  expect not Target("a", 0.0, F64.max_value()).is_met_by(F64.infinity())
}

test "the error counts only what's beyond each tolerance" {
  expect Target("lux", 100.0, 2.0).miss(94.0) == -3.0
  expect error_of([-3.0, 0.5, 4.0]) == 13.0
  expect error_of([1.0, -1.0, 0.0]) == 0.0
}

test "the error is zero exactly when the target is met" (value: F64, tolerance: F64, reading: F64) {
  target = Target("a", value, tolerance) catch _ { return }
  expect (error_of([target.miss(reading)]) == 0.0) == target.is_met_by(reading)
}

test "a target that makes no sense is refused" {
  expect Target("a", each(F64.nan(), F64.infinity()), 1.0) fails BadTarget {
    name: "a",
    reason: :bad_value,
  }

  expect Target("a", 1.0, each(0.0, -1.0, F64.nan(), F64.infinity())) fails BadTarget {
    name: "a",
    reason: :bad_tolerance,
  }
}

test "a rank is 1 unless it's given, and one below 1 is refused by the target's name" {
  expect Target("a", 0.0, 1.0).rank == 1 and Target("a", 0.0, 1.0, rank: 7).rank == 7
  refusal = BadTarget { name: "lux", reason: :bad_rank }
  expect Target("lux", 0.0, 1.0, rank: each(0, -1)) fails BadTarget {
    name: "lux",
    reason: :bad_rank,
  }

  expect "{refusal}" == "the target lux needs a rank of 1 or more"
}

test "a reading can't be used if its error would overflow" {
  target = Target("a", 0.0, 1.0)
  expect target.can_use(-1e100)
  expect not target.can_use(each(1e101, F64.nan(), -F64.infinity()))
}
