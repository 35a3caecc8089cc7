// A target, and how far a reading is from it.
//
// Distances are counted in tolerances, so that readings in different units can be compared. A
// reading's *miss* is its signed distance from the target, and its *excess* is the part of that
// which lies beyond the tolerance.

// Misses get squared and multiplied, so one that's much larger than this would overflow an F64.
const max_miss = 1e100

// As F64s, 38.1 is a little more than 0.1 from 38.0. Rounding can put a reading beyond the edge by
// less than this share of the numbers' size, and that's forgiven.
const rounding_share = 1e-15

// A tolerance may be nearly as fine as the F64s themselves, so no more than one of this many parts
// of it is forgiven.
const tolerance_parts = 1000.0

pub type Target {
  pub readonly name: Text,
  pub readonly value: F64,
  pub readonly tolerance: F64,
  pub readonly rank: Int,
}
  claim @value.is_finite() and @tolerance.is_finite() and @tolerance > 0.0 and @rank >= 1

pub data BadTarget { name: Text, reason: TargetFault }

pub table TargetFault | message: Str {
  bad_value           | "needs a finite value"
  bad_tolerance       | "needs a finite tolerance above zero"
  bad_rank            | "needs a rank of 1 or more"
}

pub BadTarget is Shown {
  fn text(self) -> Text { "the target {@name} {@reason.message}" }
}

// A reading meets the target if it's no further than `tolerance` from `value`, on either side,
// allowing for rounding. If the targets can't all be met, those of rank 1 matter most.
pub fn Target.new(name: Str, value: F64, tolerance: F64, rank: Int = 1) -> Target fails BadTarget {
  claim succeeds == (value.is_finite() and tolerance.is_finite() and tolerance > 0.0 and rank >= 1)
  claim if succeeds {
    result.name == name
      and identical(result.value, value)
      and identical(result.tolerance, tolerance)
      and result.rank == rank
  }

  if not value.is_finite() { fail BadTarget { name, reason: :bad_value } }
  if not tolerance.is_finite() or tolerance <= 0.0 {
    fail BadTarget { name, reason: :bad_tolerance }
  }

  if rank < 1 { fail BadTarget { name, reason: :bad_rank } }

  Target { name, value, tolerance, rank }
}

pub fn Target.is_met_by(self, reading: F64) -> Bool {
  (reading - @value).abs() - @tolerance <= @allowance()
}

// The value and the tolerance are scaled before they're added, since their sum could overflow.
fn Target.allowance(self) -> F64 {
  min(rounding_share * @value.abs() + rounding_share * @tolerance, @tolerance / tolerance_parts)
}

// A reading that's only met by the allowance counts as right on the edge, so it has no excess.
internal fn Target.miss(self, reading: F64) -> F64 {
  claim if @is_met_by(reading) { excess(result) == 0.0 }

  tolerances = (reading - @value) / @tolerance
  if @is_met_by(reading) { tolerances.clamp(-1.0, 1.0) } else { tolerances }
}

// This is false for a NaN or an infinity too.
internal fn Target.can_use(self, reading: F64) -> Bool { @miss(reading).abs() <= max_miss }

internal fn excess(miss: F64) -> F64 { max(miss.abs() - 1.0, 0.0) }

// Returns the number that a calibration brings down. It leaves out whatever is within tolerance,
// since the plain sum of squared misses can be least at a setting that fails a target, even though
// another setting meets them all.
internal fn error_of(misses: [F64]) -> F64 {
  claim if misses.all(miss => excess(miss) == 0.0) { result == 0.0 }
  claim if misses.all(miss => miss.abs() <= max_miss) { result >= 0.0 }

  var error = 0.0
  for miss in misses { error += excess(miss) * excess(miss) }
  error
}
