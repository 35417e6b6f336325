// Fits one slope to all the clean segments of a ramp, by generalized least squares on its rises.
//
// Two rises in a row share a reading, so their covariance matrix is tridiagonal, and one pass down
// the ramp both factors and solves it. A rise that was cut breaks that link, which gives each
// segment an offset of its own. A gap doesn't, since the rise across it is just longer. See Brandt
// (2024), "Optimal Fitting and Debiasing for Detectors Read Out Up-the-Ramp".

import ./block { Noise, Numbers, lanes, photon_variance, ramp_of }
import ./gaps { Gaps }
import ../rules/outliers
import ../rules/weighting { Line, Sums, eliminate, line_expecting, line_through }

// A slope in counts per frame, and its variance. The slope is NaN if every rise is blank.
pub data Slopes { rise: Numbers, variance: Numbers }

pub spec fn Slopes.of_lane(self, lane: Int) -> Line {
  require 0 <= lane < lanes

  Line { rise: @rise[lane], variance: @variance[lane] }
}

pub inline fn fit(rises: [Numbers], gaps: Gaps, noise: Noise) -> Slopes {
  proved require gaps.frames == rises.size
  claim every lane in 0..lanes {
    identical(
      result.of_lane(lane),
      line_through(ramp_of(rises, lane), gaps.of_lane(lane), noise.of_lane(lane)),
    )
  }

  if gaps.has_any {
    fit_twice(rises, gaps, true, noise)
  } else {
    fit_twice(rises, gaps, false, noise)
  }
}

// The best weights depend on the slope itself. Taking them from the plain mean would bias faint
// pixels, because its noise is correlated with the fit's, so the fit is made twice.
inline fn fit_twice(rises: [Numbers], gaps: Gaps, has_gaps: Bool, noise: Noise) -> Slopes {
  proved require gaps.frames == rises.size and has_gaps == gaps.has_any

  first = fit_expecting(mean(rises, gaps, has_gaps), rises, gaps, has_gaps, noise)
  fit_expecting(first.rise, rises, gaps, has_gaps, noise)
}

// The mean rise per frame.
inline fn mean(rises: [Numbers], gaps: Gaps, has_gaps: Bool) -> Numbers {
  proved require gaps.frames == rises.size and has_gaps == gaps.has_any
  claim every lane in 0..lanes {
    ramp = ramp_of(rises, lane)
    identical(result[lane], outliers.total(ramp) / outliers.time(ramp, gaps.of_lane(lane)))
  }

  var total = [0.0; lanes], time = [0.0; lanes]
  for done, rise in rises {
    invariant every lane in 0..lanes {
      ramp = ramp_of(rises, lane)[..done]
      identical(total[lane], outliers.total(ramp))
        and identical(time[lane], outliers.time(ramp, gaps.of_lane(lane)))
    }

    length = gaps.at(done, has_gaps)
    for lane in 0..lanes {
      total[lane] += if rise[lane].is_nan() { 0.0 } else { rise[lane] }
      time[lane] += if rise[lane].is_nan() { 0.0 } else { length[lane] }
    }
  }

  for lane in 0..lanes { total[lane] /= time[lane] }
  total
}

// Fits with the weights that suit the `expected` rise per frame. In units of the read variance, the
// matrix has 2 on its diagonal, plus `photons` for each frame of a rise, and -1 beside it.
inline fn fit_expecting(
  expected: Numbers,
  rises: [Numbers],
  gaps: Gaps,
  has_gaps: Bool,
  noise: Noise,
) -> Slopes {
  proved require gaps.frames == rises.size and has_gaps == gaps.has_any
  claim every lane in 0..lanes {
    identical(
      result.of_lane(lane),
      line_expecting(expected[lane], ramp_of(rises, lane), gaps.of_lane(lane), noise.of_lane(lane)),
    )
  }

  var photons = [0.0; lanes]
  for lane in 0..lanes {
    photons[lane] =
      photon_variance(expected[lane], noise.counts_per_electron[lane]) / noise.read_variance[lane]
  }

  // Forward elimination is applied to the column of lengths and to the column of rises. `carry` is
  // one over the last pivot, which is how much of the last row goes into this one.
  var carry = [0.0; lanes], times = [0.0; lanes], values = [0.0; lanes]
  var weight = [0.0; lanes], total = [0.0; lanes]
  for done, rise in rises {
    invariant every lane in 0..lanes {
      identical(eliminate(ramp_of(rises, lane)[..done], gaps.of_lane(lane), photons[lane]), Sums {
        carry: carry[lane],
        times: times[lane],
        values: values[lane],
        weight: weight[lane],
        total: total[lane],
      })
    }

    length = gaps.at(done, has_gaps)
    for lane in 0..lanes {
      is_row = not length[lane].is_nan()
      is_kept = is_row & (not rise[lane].is_nan())
      time = length[lane] + carry[lane] * times[lane]
      value = rise[lane] + carry[lane] * values[lane]
      inverse = 1.0 / (2.0 + photons[lane] * length[lane] - carry[lane])
      times[lane] = if is_kept { time } else { times[lane] }
      values[lane] = if is_kept { value } else if is_row { 0.0 } else { values[lane] }
      carry[lane] = if is_kept { inverse } else if is_row { 0.0 } else { carry[lane] }
      weight[lane] = if is_kept { weight[lane] + inverse * time * time } else { weight[lane] }
      total[lane] = if is_kept { total[lane] + inverse * time * value } else { total[lane] }
    }
  }

  var slopes = Slopes { rise: [0.0; lanes], variance: [0.0; lanes] }
  for lane in 0..lanes {
    slopes.rise[lane] = total[lane] / weight[lane]
    slopes.variance[lane] = noise.read_variance[lane] / weight[lane]
  }

  slopes
}
