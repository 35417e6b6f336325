// One pixel's corrected rises, as terms for claims. None of this is built.

import ../core/block { blank }
import ../core/inputs { Calibration, Exposure }
import ../core/usable { is_usable }

pub spec fn item(image: [F32], at: Int) -> F64 { F64(image.get(at) else F32.nan()) }

// A pixel's polynomial. `terms` has the coefficients of the square, the cube and so on.
pub spec data Curve { bias: F64, terms: List<F64> }

pub spec fn curve_of(calibration: Calibration, pixel: Int) -> Curve {
  pixels = max(calibration.gain.size, 1)
  terms = range_list(0, calibration.nonlinearity.size / pixels)
    .map(term => item(calibration.nonlinearity, term * pixels + pixel))
  Curve { bias: if terms.is_empty() { 0.0 } else { item(calibration.bias, pixel) }, terms }
}

// The curve with a zero for each number that isn't finite.
pub spec fn Curve.known_part(self) -> Curve {
  Curve { bias: known(@bias), terms: @terms.map(term => known(term)) }
}

pub spec fn known(number: F64) -> F64 {
  if number.is_finite() { number } else { 0.0 }
}

pub spec fn Curve.correct(self, level: F64) -> F64 {
  signal = level - @bias
  signal * (1.0 + excess(@terms, signal))
}

// c2 * s + c3 * s^2 + ...
pub spec fn excess(terms: [F64], signal: F64) -> F64 {
  first = terms.first() else return 0.0
  (excess(terms[1..], signal) + first) * signal
}

pub spec fn reading_of(exposure: Exposure, pixel: Int, frame: Int) -> u16 {
  exposure.readings.get(frame * (exposure.width * exposure.height) + pixel) else 0
}

// `offsets` has the pixel's drift since the first frame, which comes off before it's corrected.
pub spec fn level_of(
  exposure: Exposure,
  curve: Curve,
  offsets: [F64],
  pixel: Int,
  frame: Int,
) -> F64 {
  curve.correct(F64(reading_of(exposure, pixel, frame)) - (offsets.get(frame) else 0.0))
}

// What the pixel gained in each frame. It's blank in the first, and from saturation onward.
pub spec fn rises_of(
  exposure: Exposure,
  calibration: Calibration,
  curve: Curve,
  offsets: [F64],
  pixel: Int,
) -> [F64] {
  opaque

  claim result.size == max(exposure.frames, 0)
  claim every frame in 0..result.size {
    identical(result[frame], rise_of(exposure, calibration, curve, offsets, pixel, frame))
  }

  range_list(0, exposure.frames)
    .map(frame => rise_of(exposure, calibration, curve, offsets, pixel, frame))
}

pub spec fn rise_of(
  exposure: Exposure,
  calibration: Calibration,
  curve: Curve,
  offsets: [F64],
  pixel: Int,
  frame: Int,
) -> F64 {
  if frame == 0 or not is_usable(exposure, calibration, pixel, frame) { return blank }

  level_of(exposure, curve, offsets, pixel, frame)
    - level_of(exposure, curve, offsets, pixel, frame - 1)
}
