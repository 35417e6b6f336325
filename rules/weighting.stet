// One pixel's slope, as a function of its kept rises and its noise alone. None of this is built.
//
// It rounds just as core/slopes does, so it follows the same steps. That they give the best weights
// is only tested.

import ../core/block { PixelNoise }
import ./outliers { mean }

pub spec data Line { rise: F64, variance: F64 }

pub spec fn line_through(ramp: [F64], noise: PixelNoise) -> Line {
  line_expecting(line_expecting(mean(ramp), ramp, noise).rise, ramp, noise)
}

pub spec fn line_expecting(expected: F64, ramp: [F64], noise: PixelNoise) -> Line {
  sums = eliminate(ramp, 2.0 + noise.photons(expected) / noise.read_variance)
  Line { rise: sums.total / sums.weight, variance: noise.read_variance / sums.weight }
}

pub spec data Sums { carry: F64, ones: F64, values: F64, weight: F64, total: F64 }

pub spec fn eliminate(ramp: [F64], diagonal: F64) -> Sums {
  rise = ramp.last()
    else return Sums { carry: 0.0, ones: 0.0, values: 0.0, weight: 0.0, total: 0.0 }
  above = eliminate(ramp[..ramp.size - 1], diagonal)
  ones = 1.0 + above.carry * above.ones
  values = if rise.is_nan() { 0.0 } else { rise + above.carry * above.values }
  carry = if rise.is_nan() { 0.0 } else { 1.0 / (diagonal - above.carry) }
  Sums {
    carry,
    ones,
    values,
    weight: above.weight + carry * ones * ones,
    total: above.total + carry * ones * values,
  }
}
