// Turns a block's raw readings into rises, as far as each pixel's first saturated reading.

import ./block { Numbers, Span, blank, lanes, ramp_of }
import ../rules/levels { level_of, reading_of, rise_of, rises_of }
import ./inputs { Calibration, Exposure }
import ./linearity { Curves }
import ./usable { has_usable, is_saturated, is_usable }

// Sets `rises[frame]` to what each pixel gained since the frame before. The first frame has no
// rise, so that's blank. Returns how many usable readings each pixel has.
//
// A saturated pixel can read low again later, so it's the first saturated reading that ends a ramp.
pub simd fn read_into(
  edit rises: [Numbers],
  exposure: Exposure,
  calibration: Calibration,
  curves: Curves,
  drift: [F64],
  span: Span,
) -> [Int; lanes] {
  require rises.size == exposure.frames, drift.size == exposure.frames
  proved require exposure.is_valid() and span.first + span.size <= exposure.area()
  proved require calibration.saturation.size == exposure.area()
  claim every lane in 0..span.size {
    has_usable(exposure, calibration, span.first + lane, result[lane])
  }

  // Nothing from the first saturated reading onward gets into a rise.
  claim every lane in 0..span.size {
    every frame in 0..rises.size {
      is_usable(exposure, calibration, span.first + lane, frame) or rises[frame][lane].is_nan()
    }
  }

  claim every lane in 0..span.size {
    identical(
      ramp_of(rises, lane),
      rises_of(exposure, calibration, curves.of_lane(lane), drift, span.first + lane),
    )
  }

  saturation = span.load(calibration.saturation)
  var counts = [0; lanes], previous = [blank; lanes]
  for frame in 0..rises.size {
    invariant every lane in 0..span.size {
      0 <= counts[lane] <= frame
        and every earlier in 0..counts[lane] {
          not is_saturated(exposure, calibration, span.first + lane, earlier)
        }
        and (counts[lane] == frame
          or is_saturated(exposure, calibration, span.first + lane, counts[lane]))
        and every later in counts[lane]..frame { rises[later][lane].is_nan() }
    }

    invariant every lane in 0..span.size {
      level = level_of(exposure, curves.of_lane(lane), drift, span.first + lane, frame - 1)
      identical(previous[lane], if frame == 0 { blank } else { level })
    }

    invariant every lane in 0..span.size {
      wanted = rises_of(exposure, calibration, curves.of_lane(lane), drift, span.first + lane)
      every done in 0..frame { identical(rises[done][lane], wanted[done]) }
    }

    readings = span.load(exposure.frame(frame))
    var raw = [0.0; lanes]
    for lane in 0..lanes { raw[lane] = F64(readings[lane]) - drift[frame] }
    levels = curves.correct(raw)
    prove every lane in 0..span.size {
      readings[lane] == reading_of(exposure, span.first + lane, frame)
    }

    prove every lane in 0..span.size {
      is_usable(exposure, calibration, span.first + lane, frame)
        == (counts[lane] == frame and readings[lane] < saturation[lane])
    }

    spec counted = counts
    for lane in 0..lanes {
      is_good = (counts[lane] == frame) & (readings[lane] < saturation[lane])
      counts[lane] = if is_good { frame + 1 } else { counts[lane] }
      rises[frame][lane] = if is_good { levels[lane] - previous[lane] } else { blank }
    }

    prove every lane in 0..lanes {
      is_good = counted[lane] == frame and readings[lane] < saturation[lane]
      identical(rises[frame][lane], if is_good { levels[lane] - previous[lane] } else { blank })
    }

    // This is what leaves the first frame blank.
    prove every lane in 0..lanes { (levels[lane] - blank).is_nan() }

    previous = levels
  }

  counts
}
