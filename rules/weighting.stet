// One pixel's slope, as a function of its kept rises and its noise alone. None of this is built.
//
// It rounds just as core/slopes does, so it follows the same steps. That they give the best weights
// is only tested.

import ../core/block { PixelNoise }
import ./outliers { length_at, time, total }

pub spec data Line { rise: F64, variance: F64 }

pub spec fn line_through(ramp: [F64], lengths: [F64], noise: PixelNoise) -> Line {
  first = line_expecting(total(ramp) / time(ramp, lengths), ramp, lengths, noise)
  line_expecting(first.rise, ramp, lengths, noise)
}

pub spec fn line_expecting(expected: F64, ramp: [F64], lengths: [F64], noise: PixelNoise) -> Line {
  sums = eliminate(ramp, lengths, noise.photons(expected) / noise.read_variance)
  Line { rise: sums.total / sums.weight, variance: noise.read_variance / sums.weight }
}

pub spec data Sums { carry: F64, times: F64, values: F64, weight: F64, total: F64 }

// `photons` is the variance that a frame's light adds, in units of the read variance.
pub spec fn eliminate(ramp: [F64], lengths: [F64], photons: F64) -> Sums {
  rise = ramp.last()
    else return Sums { carry: 0.0, times: 0.0, values: 0.0, weight: 0.0, total: 0.0 }
  eliminate(ramp[..ramp.size - 1], lengths, photons)
    .after(rise, length_at(lengths, ramp.size - 1), photons)
}

pub spec fn Sums.after(self, rise: F64, length: F64, photons: F64) -> Sums {
  if length.is_nan() { return self }
  if rise.is_nan() { return Sums { ..self, carry: 0.0, values: 0.0 } }

  times = length + @carry * @times
  values = rise + @carry * @values
  carry = 1.0 / (2.0 + photons * length - @carry)
  Sums {
    carry,
    times,
    values,
    weight: @weight + carry * times * times,
    total: @total + carry * times * values,
  }
}
