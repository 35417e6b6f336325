// Turns a block's raw readings into rises, as far as each pixel's first saturated reading.

import ./block { Numbers, Span, blank, lanes }
import ./inputs { Calibration, Exposure }
import ./linearity { Curves }

// Sets `rises[frame]` to what each pixel gained since the frame before. The first frame has no
// rise, so that's blank. Returns how many usable readings each pixel has.
//
// A saturated pixel can read low again later, so it's the first saturated reading that ends a ramp.
pub simd fn read_into(
  edit rises: [Numbers],
  exposure: Exposure,
  calibration: Calibration,
  curves: Curves,
  drift: [F64],
  span: Span,
) -> [Int; lanes] {
  require rises.size == exposure.frames, drift.size == exposure.frames

  saturation = span.load(calibration.saturation)
  var usable = [0; lanes], previous = [blank; lanes]
  for frame in 0..rises.size {
    readings = span.load(exposure.frame(frame))
    var raw = [0.0; lanes]
    for lane in 0..lanes { raw[lane] = F64(readings[lane]) - drift[frame] }
    levels = curves.correct(raw)

    for lane in 0..lanes {
      is_usable = (usable[lane] == frame) & (readings[lane] < saturation[lane])
      usable[lane] = if is_usable { frame + 1 } else { usable[lane] }
      rises[frame][lane] = if is_usable { levels[lane] - previous[lane] } else { blank }
    }

    previous = levels
  }

  usable
}
