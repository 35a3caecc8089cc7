// Decides whether linear conditions can all hold, by Fourier-Motzkin elimination. It's slow, and
// shares nothing with the package's solver.

// The condition that a weighted sum of the unknowns is within `radius` of `center`.
pub data Band { weights: List<F64>, center: F64, radius: F64 }

pub fn can_all_hold(bands: [Band], unknown_count: Int) -> Bool {
  var rest = copy bands
  for k in 1..unknown_count { rest = without_unknown(rest, k) }

  var low = -F64.infinity(), high = F64.infinity()
  for band in rest {
    weight = band.weights[0]
    if weight != 0.0 {
      low = max(low, band.center / weight - band.radius / weight.abs())
      high = min(high, band.center / weight + band.radius / weight.abs())
    } else if band.center.abs() > band.radius {
      return false
    }
  }

  low <= high
}

// Each band that has unknown k holds it to an interval, and those overlap if every pair does.
fn without_unknown(bands: [Band], k: Int) -> List<Band> {
  var rest = bands.filter(band => band.weights[k] == 0.0)
  holding = bands.filter(band => band.weights[k] != 0.0)
  for i, p in holding {
    for q in holding[..i] {
      (a, b) = (q.weights[k], p.weights[k])
      rest.push(Band {
        weights: List.filled_by(p.weights.size, j => a * p.weights[j] - b * q.weights[j]),
        center: a * p.center - b * q.center,
        radius: a.abs() * p.radius + b.abs() * q.radius,
      })
    }
  }

  rest
}

test "a sum of two unknowns from 0 to 2 can be 4, and no more" {
  x = Band { weights: [1.0, 0.0], center: 1.0, radius: 1.0 }
  y = Band { weights: [0.0, -1.0], center: -1.0, radius: 1.0 }
  expect can_all_hold([x, y, Band { weights: [1.0, 1.0], center: 4.5, radius: 0.5 }], 2)
  expect not can_all_hold([x, y, Band { weights: [1.0, 1.0], center: 4.5, radius: 0.4 }], 2)
  expect not can_all_hold([x, y, Band { weights: [0.0, 1.0], center: 3.0, radius: 0.5 }], 2)
}
