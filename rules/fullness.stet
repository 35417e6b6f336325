// How full one pixel got, as terms for claims. None of this is built.

import ../core/inputs { Calibration, Stack }
import ../core/usable { is_reading_ruled_out, saturates }
import ./levels { item, reading_of }

// A pixel's highest reading before frame `end` that isn't ruled out, or -1 if it has none.
pub spec fn peak_before(stack: Stack, pixel: Int, end: Int) -> Int {
  claim -1 <= result <= 65_535
  claim every frame in 0..end {
    is_reading_ruled_out(stack, pixel, frame) or reading_of(stack, pixel, frame) <= result
  }

  claim result == -1 or any frame in 0..end {
    not is_reading_ruled_out(stack, pixel, frame) and reading_of(stack, pixel, frame) == result
  }

  if end <= 0 { return -1 }

  earlier = peak_before(stack, pixel, end - 1)
  if is_reading_ruled_out(stack, pixel, end - 1) { return earlier }
  max(earlier, Int(reading_of(stack, pixel, end - 1)))
}

// What a pixel reads when it's empty, and when it's full.
pub spec fn well_of(calibration: Calibration, pixel: Int) -> (F64, F64) {
  (item(calibration.bias, pixel), F64(calibration.saturation.get(pixel) else 0))
}

pub spec fn has_well(calibration: Calibration, pixel: Int) -> Bool {
  (bias, saturation) = well_of(calibration, pixel)
  bias.is_finite() and bias < saturation
}

pub spec fn fullness_at(stack: Stack, calibration: Calibration, pixel: Int) -> F32 {
  opaque

  if not has_well(calibration, pixel) { return F32.nan() }
  if saturates(stack, calibration, pixel) { return 1.0 }

  (bias, saturation) = well_of(calibration, pixel)
  peak = peak_before(stack, pixel, stack.frames)
  if peak < 0 { F32.nan() } else { F32((F64(peak) - bias) / (saturation - bias)) }
}

// The harm would be a pixel that glows but isn't masked. If any of its readings was past half of
// its well, its fullness is at least a half, but for rounding.
pub proof fn half_full_pixel_shows(
  stack: Stack,
  calibration: Calibration,
  pixel: Size,
  frame: Size,
) {
  spec bias = well_of(calibration, pixel).0
  spec saturation = well_of(calibration, pixel).1

  require frame < stack.frames, not is_reading_ruled_out(stack, pixel, frame)
  require -65_535.0 <= bias <= saturation - 1.0
  require F64(reading_of(stack, pixel, frame)) >= (bias + saturation) / 2.0

  claim fullness_at(stack, calibration, pixel) >= 0.499999
}
