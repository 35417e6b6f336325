// Fits one slope to all the clean segments of a ramp, by generalized least squares on its rises.
//
// Two rises in a row share a reading, so their covariance matrix is tridiagonal, and one pass down
// the ramp both factors and solves it. A blank rise cuts that link, which gives each segment an
// offset of its own. See Brandt (2024), "Optimal Fitting and Debiasing for Detectors Read Out
// Up-the-Ramp".

import ./block { Noise, Numbers, lanes, photon_variance, ramp_of }
import ../rules/outliers
import ../rules/weighting { Line, Sums, eliminate, line_expecting, line_through }

// A slope in counts per frame, and its variance. The slope is NaN if every rise is blank.
pub data Slopes { rise: Numbers, variance: Numbers }

pub spec fn Slopes.of_lane(self, lane: Int) -> Line {
  require 0 <= lane < lanes

  Line { rise: @rise[lane], variance: @variance[lane] }
}

// The best weights depend on the slope itself. Taking them from the plain mean would bias faint
// pixels, because its noise is correlated with the fit's, so the fit is made twice.
pub simd fn fit(rises: [Numbers], noise: Noise) -> Slopes {
  claim every lane in 0..lanes {
    identical(result.of_lane(lane), line_through(ramp_of(rises, lane), noise.of_lane(lane)))
  }

  first = fit_expecting(mean(rises), rises, noise)
  fit_expecting(first.rise, rises, noise)
}

inline fn mean(rises: [Numbers]) -> Numbers {
  claim every lane in 0..lanes { identical(result[lane], outliers.mean(ramp_of(rises, lane))) }

  var total = [0.0; lanes], count = [0.0; lanes]
  for done, rise in rises {
    invariant every lane in 0..lanes {
      ramp = ramp_of(rises, lane)[..done]
      identical(total[lane], outliers.total(ramp)) and identical(count[lane], outliers.kept(ramp))
    }

    for lane in 0..lanes {
      total[lane] += if rise[lane].is_nan() { 0.0 } else { rise[lane] }
      count[lane] += if rise[lane].is_nan() { 0.0 } else { 1.0 }
    }
  }

  for lane in 0..lanes { total[lane] /= count[lane] }
  total
}

// Fits with the weights that suit the `expected` rise. In units of the read variance, the matrix
// has `diagonal` on its diagonal and -1 beside it.
inline fn fit_expecting(expected: Numbers, rises: [Numbers], noise: Noise) -> Slopes {
  claim every lane in 0..lanes {
    identical(
      result.of_lane(lane),
      line_expecting(expected[lane], ramp_of(rises, lane), noise.of_lane(lane)),
    )
  }

  var diagonal = [0.0; lanes]
  for lane in 0..lanes {
    photons = photon_variance(expected[lane], noise.counts_per_electron[lane])
    diagonal[lane] = 2.0 + photons / noise.read_variance[lane]
  }

  // Forward elimination is applied to a column of ones and to the column of rises. `carry` is one
  // over the last pivot, which is how much of the last row goes into this one.
  var carry = [0.0; lanes], ones = [0.0; lanes], values = [0.0; lanes]
  var weight = [0.0; lanes], total = [0.0; lanes]
  for done, rise in rises {
    invariant every lane in 0..lanes {
      identical(eliminate(ramp_of(rises, lane)[..done], diagonal[lane]), Sums {
        carry: carry[lane],
        ones: ones[lane],
        values: values[lane],
        weight: weight[lane],
        total: total[lane],
      })
    }

    for lane in 0..lanes {
      is_blank = rise[lane].is_nan()
      ones[lane] = 1.0 + carry[lane] * ones[lane]
      values[lane] = if is_blank { 0.0 } else { rise[lane] + carry[lane] * values[lane] }
      carry[lane] = if is_blank { 0.0 } else { 1.0 / (diagonal[lane] - carry[lane]) }
      share = carry[lane] * ones[lane]
      weight[lane] += share * ones[lane]
      total[lane] += share * values[lane]
    }
  }

  var slopes = Slopes { rise: [0.0; lanes], variance: [0.0; lanes] }
  for lane in 0..lanes {
    slopes.rise[lane] = total[lane] / weight[lane]
    slopes.variance[lane] = noise.read_variance[lane] / weight[lane]
  }

  slopes
}
