// One pixel's corrected rises, as terms for claims. None of this is built.

import ../core/block { blank }
import ../core/inputs { Calibration, Stack }
import ../core/usable { ends_rise, is_reading_ruled_out, last_present }

pub spec fn item(image: [F32], at: Int) -> F64 { F64(image.get(at) else F32.nan()) }

// A pixel's polynomial. `terms` has the coefficients of the square, the cube and so on.
pub spec data Curve { bias: F64, terms: List<F64> }

pub spec fn curve_of(calibration: Calibration, pixel: Int) -> Curve {
  pixels = max(calibration.gain.size, 1)
  terms = range_list(0, calibration.nonlinearity.size / pixels)
    .map(term => item(calibration.nonlinearity, term * pixels + pixel))
  Curve { bias: if terms.is_empty() { 0.0 } else { item(calibration.bias, pixel) }, terms }
}

// The curve with a zero for each number that isn't finite.
pub spec fn Curve.known_part(self) -> Curve {
  Curve { bias: known(@bias), terms: @terms.map(term => known(term)) }
}

pub spec fn known(number: F64) -> F64 {
  if number.is_finite() { number } else { 0.0 }
}

pub spec fn Curve.correct(self, level: F64) -> F64 {
  signal = level - @bias
  signal * (1.0 + excess(@terms, signal))
}

// c2 * s + c3 * s^2 + ...
pub spec fn excess(terms: [F64], signal: F64) -> F64 {
  first = terms.first() else return 0.0
  (excess(terms[1..], signal) + first) * signal
}

pub spec fn reading_of(stack: Stack, pixel: Int, frame: Int) -> u16 {
  stack.readings.get(frame * (stack.layout.width * stack.layout.height) + pixel) else 0
}

// `offsets` has the pixel's drift since the first frame, which comes off before it's corrected.
pub spec fn level_of(stack: Stack, curve: Curve, offsets: [F64], pixel: Int, frame: Int) -> F64 {
  curve.correct(F64(reading_of(stack, pixel, frame)) - (offsets.get(frame) else 0.0))
}

// What the pixel gained since its last usable reading, in each frame that ends a rise.
pub spec fn rises_of(
  stack: Stack,
  calibration: Calibration,
  curve: Curve,
  offsets: [F64],
  pixel: Int,
) -> [F64] {
  opaque

  claim result.size == max(stack.frames, 0)
  claim every frame in 0..result.size {
    identical(result[frame], rise_of(stack, calibration, curve, offsets, pixel, frame))
  }

  range_list(0, stack.frames)
    .map(frame => rise_of(stack, calibration, curve, offsets, pixel, frame))
}

pub spec fn rise_of(
  stack: Stack,
  calibration: Calibration,
  curve: Curve,
  offsets: [F64],
  pixel: Int,
  frame: Int,
) -> F64 {
  if not ends_rise(stack, calibration, pixel, frame) { return blank }

  level_of(stack, curve, offsets, pixel, frame)
    - level_of(stack, curve, offsets, pixel, last_present(stack, pixel, frame))
}

// How many frames the rise that ends in each frame took, if the pixel hasn't saturated. No rise
// ends in the first frame, so that has a 1, as every frame does if there are no gaps.
pub spec fn lengths_of(stack: Stack, pixel: Int) -> [F64] {
  opaque

  claim result.size == max(stack.frames, 0)
  claim every frame in 0..result.size { identical(result[frame], length_of(stack, pixel, frame)) }

  range_list(0, stack.frames).map(frame => length_of(stack, pixel, frame))
}

pub spec fn length_of(stack: Stack, pixel: Int, frame: Int) -> F64 {
  if frame == 0 { return 1.0 }
  if is_reading_ruled_out(stack, pixel, frame) { blank } else { frames_since(stack, pixel, frame) }
}

// How many frames ago the pixel last had a reading that isn't ruled out. It's blank if it had none.
pub spec fn frames_since(stack: Stack, pixel: Int, frame: Int) -> F64 {
  claim result.is_nan() == (last_present(stack, pixel, frame) < 0)

  if frame <= 0 { return blank }
  if is_reading_ruled_out(stack, pixel, frame - 1) {
    frames_since(stack, pixel, frame - 1) + 1.0
  } else {
    1.0
  }
}
