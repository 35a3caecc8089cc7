// Rigs whose readings are weighted sums, and slow ways to find what they can meet.

import calibrator { Target }
import ./bands { Band, can_all_hold }

// `weights` has a row for each reading, and `levels` has what each knob puts in.
pub fn sums(weights: [List<F64>], levels: [F64]) -> List<F64> {
  weights.map(row => List.filled_by(row.size, k => row[k] * levels[k]).sum())
}

// Whether some levels from 0 to `top` meet the named targets, if they may be anywhere in between.
// Each tolerance is multiplied by `stretch`.
pub fn can_meet(
  weights: [List<F64>],
  top: F64,
  targets: [Target],
  names: [Text],
  stretch: F64 = 1.0,
) -> Bool {
  count = weights[0].size
  var bands = List.filled_by(count, k => {
    one_knob = List.filled_by(count, other => if other == k { 1.0 } else { 0.0 })
    Band { weights: one_knob, center: top / 2.0, radius: top / 2.0 }
  })

  for t, target in targets {
    if not names.has(target.name) { continue }
    radius = stretch * target.tolerance
    bands.push(Band { weights: weights[t], center: target.value, radius })
  }

  can_all_hold(bands, count)
}

// Whether `is_good` holds for some setting of knobs that each go from 0 to `span` by 1.
pub fn any_setting(knob_count: Size, span: Int, is_good: fn([F64]) -> Bool) -> Bool {
  values = span + 1
  for n in 0..values.pow(knob_count) {
    if is_good(List.filled_by(knob_count, k => F64(n / values.pow(k) % values))) { return true }
  }

  false
}

test "any_setting tries each setting once" {
  var tried = List<List<F64>>()
  expect not any_setting(2, 1, setting => {
    tried.push(setting)
    false
  })

  expect tried == [[0.0, 0.0], [1.0, 0.0], [0.0, 1.0], [1.0, 1.0]]
}
