// The spec's words about saturation, as terms for claims. None of this is built.

import ./inputs { Calibration, Exposure }

pub spec fn is_saturated(
  exposure: Exposure,
  calibration: Calibration,
  pixel: Int,
  frame: Int,
) -> Bool {
  exposure.readings.get(frame * (exposure.width * exposure.height) + pixel) is some(reading)
    and calibration.saturation.get(pixel) is some(level)
    and reading >= level
}

pub spec fn saturates(exposure: Exposure, calibration: Calibration, pixel: Int) -> Bool {
  any frame in 0..exposure.frames { is_saturated(exposure, calibration, pixel, frame) }
}

// A reading is usable if it comes before the pixel's first saturated one.
pub spec fn is_usable(
  exposure: Exposure,
  calibration: Calibration,
  pixel: Int,
  frame: Int,
) -> Bool {
  0 <= frame < exposure.frames
    and every earlier in 0..frame + 1 { not is_saturated(exposure, calibration, pixel, earlier) }
}

// Whether a pixel's usable readings are exactly its first `count`.
pub spec fn has_usable(
  exposure: Exposure,
  calibration: Calibration,
  pixel: Int,
  count: Int,
) -> Bool {
  0 <= count <= exposure.frames
    and every frame in 0..count { not is_saturated(exposure, calibration, pixel, frame) }
    and (count == exposure.frames or is_saturated(exposure, calibration, pixel, count))
}

pub spec fn has_usable_pair(exposure: Exposure, calibration: Calibration, pixel: Int) -> Bool {
  any frame in 1..exposure.frames {
    is_usable(exposure, calibration, pixel, frame - 1)
      and is_usable(exposure, calibration, pixel, frame)
  }
}

pub proof fn pair_by_count(exposure: Exposure, calibration: Calibration, pixel: Int, count: Int) {
  require has_usable(exposure, calibration, pixel, count)
  claim has_usable_pair(exposure, calibration, pixel) == (count >= 2)
  claim saturates(exposure, calibration, pixel) == (count < exposure.frames)
}
