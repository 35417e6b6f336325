// Loads a block's noise from the calibration. The fit and the border's search differ in what they
// do where that's bad.

import ../rules/answer { has_gain_and_noise, noise_of }
import ../rules/references { border_noise }
import ./block { Noise, Span, lanes, widen }
import ./inputs { Calibration, is_positive }
import ./read_noise { ReadNoise }

// A pixel with a bad gain or read noise gets a read variance of NaN, so that it has no jumps. With
// a noise of zero, its whole block would go through a round of the search for each frame.
pub inline fn noise_for_fit(calibration: Calibration, span: Span) -> Noise {
  proved require span.first + span.size <= min(calibration.gain.size, calibration.read_noise.size)
  claim every lane in 0..span.size {
    identical(result.of_lane(lane), noise_of(calibration, span.first + lane))
      and result.read_variance[lane].is_nan() != has_gain_and_noise(calibration, span.first + lane)
  }

  gain = widen(span.load(calibration.gain))
  read_noise = widen(span.load(calibration.read_noise))
  var noise = Noise { read_variance: [0.0; lanes], counts_per_electron: [0.0; lanes] }
  for lane in 0..lanes {
    is_good = is_positive(gain[lane]) & is_positive(read_noise[lane])
    noise.read_variance[lane] = if is_good {
      read_noise[lane] * read_noise[lane]
    } else {
      F64.nan()
    }

    noise.counts_per_electron[lane] = 1.0 / gain[lane]
  }

  noise
}

// A border pixel measures drift even with no calibration, so its jumps still have to be found. It
// sees no light, so it can do without a gain. The block starts at row `y`'s border pixel number
// `at`.
pub inline fn noise_for_border_search(
  calibration: Calibration,
  span: Span,
  read_noise: ReadNoise,
  y: Size,
  at: Size,
) -> Noise {
  proved require span.first + span.size <= min(calibration.gain.size, calibration.read_noise.size)
  proved require identical(read_noise.own, calibration.read_noise)
  proved require if read_noise.shown is some(shown) {
    y < shown.size and at + span.size <= shown[y].size
  }

  claim every lane in 0..span.size {
    pixel = span.first + lane
    fallback_noise = read_noise.shown?.get(y)?.get(at + lane) else read_noise.usual
    identical(result.of_lane(lane), border_noise(calibration, pixel, fallback_noise))
  }

  gain = widen(span.load(calibration.gain))
  var noise = Noise { read_variance: [0.0; lanes], counts_per_electron: [0.0; lanes] }
  for lane in 0..lanes {
    used = min(lane, span.size - 1)
    own = read_noise.of(span.first + used, y, at + used)
    noise.read_variance[lane] = own * own
    noise.counts_per_electron[lane] = if is_positive(gain[lane]) { 1.0 / gain[lane] } else { 0.0 }
  }

  noise
}
