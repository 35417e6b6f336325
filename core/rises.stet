// Turns a block's raw readings into rises, as far as each pixel's first saturated reading.

import ../rules/levels { level_of, reading_of, rises_of }
import ./block { Numbers, Span, blank, lanes, ramp_of }
import ./gaps { Gaps, present_in }
import ./inputs { Calibration, Stack }
import ./linearity { Curves }
import ./usable { ends_at, is_saturated, is_usable, is_whole, last_present }

// Sets `rises[frame]` to what each pixel gained since its last usable reading. Returns the frame
// of each pixel's first saturated reading, or the number of frames if it has none.
//
// A saturated pixel can read low again later, so it's the first saturated reading that ends a ramp.
pub simd fn read_into(
  edit rises: [Numbers],
  stack: Stack,
  calibration: Calibration,
  curves: Curves,
  drift: [F64],
  span: Span,
  gaps: Gaps,
) -> [Int; lanes] {
  require rises.size == stack.frames, drift.size == stack.frames
  proved require stack.is_valid() and span.first + span.size <= stack.area()
  proved require calibration.saturation.size == stack.area() and gaps.are_of(stack, span)
  claim are_read(rises, result, stack, calibration, curves, drift, span)

  if gaps.has_any {
    read(edit rises, stack, calibration, curves, drift, span, true)
  } else {
    read(edit rises, stack, calibration, curves, drift, span, false)
  }
}

pub spec fn are_read(
  rises: [Numbers],
  ends: [Int; lanes],
  stack: Stack,
  calibration: Calibration,
  curves: Curves,
  drift: [F64],
  span: Span,
) -> Bool {
  every lane in 0..span.size {
    pixel = span.first + lane
    ends_at(stack, calibration, pixel, ends[lane])
      and identical(
        ramp_of(rises, lane),
        rises_of(stack, calibration, curves.of_lane(lane), drift, pixel),
      )
      // No rise ends at a reading that's ruled out, or from the first saturated one onward.
      and every frame in 0..rises.size {
        is_usable(stack, calibration, pixel, frame) or rises[frame][lane].is_nan()
      }
  }
}

inline fn read(
  edit rises: [Numbers],
  stack: Stack,
  calibration: Calibration,
  curves: Curves,
  drift: [F64],
  span: Span,
  has_gaps: Bool,
) -> [Int; lanes] {
  require rises.size == stack.frames, drift.size == stack.frames
  proved require stack.is_valid() and span.first + span.size <= stack.area()
  proved require calibration.saturation.size == stack.area()
  proved require has_gaps or every lane in 0..span.size { is_whole(stack, span.first + lane) }

  claim are_read(rises, result, stack, calibration, curves, drift, span)

  saturation = span.load(calibration.saturation)
  var ends = [0; lanes], previous = [blank; lanes]
  for frame in 0..rises.size {
    invariant every lane in 0..span.size {
      0 <= ends[lane] <= frame
        and every earlier in 0..ends[lane] {
          not is_saturated(stack, calibration, span.first + lane, earlier)
        }
        and (ends[lane] == frame or is_saturated(stack, calibration, span.first + lane, ends[lane]))
    }

    invariant every lane in 0..span.size {
      last = last_present(stack, span.first + lane, frame)
      level = level_of(stack, curves.of_lane(lane), drift, span.first + lane, last)
      identical(previous[lane], if last < 0 { blank } else { level })
    }

    invariant every lane in 0..span.size {
      wanted = rises_of(stack, calibration, curves.of_lane(lane), drift, span.first + lane)
      every done in 0..frame { identical(rises[done][lane], wanted[done]) }
    }

    readings = span.load(stack.frame(frame))
    is_present = if has_gaps { present_in(stack, span, frame) } else { [true; lanes] }
    var raw = [0.0; lanes]
    for lane in 0..lanes { raw[lane] = F64(readings[lane]) - drift[frame] }
    levels = curves.correct(raw)
    prove every lane in 0..span.size {
      readings[lane] == reading_of(stack, span.first + lane, frame)
    }

    prove every lane in 0..span.size {
      is_usable(stack, calibration, span.first + lane, frame)
        == (ends[lane] == frame and is_present[lane] and readings[lane] < saturation[lane])
    }

    spec (counted, earlier_levels) = (ends, previous)
    for lane in 0..lanes {
      is_absent = has_gaps and not is_present[lane]
      goes_on = (ends[lane] == frame) & (is_absent | (readings[lane] < saturation[lane]))
      ends[lane] = if goes_on { frame + 1 } else { ends[lane] }
      rises[frame][lane] = if goes_on & (not is_absent) {
        levels[lane] - previous[lane]
      } else {
        blank
      }

      previous[lane] = if is_absent { previous[lane] } else { levels[lane] }
    }

    prove every lane in 0..lanes {
      is_good = counted[lane] == frame and is_present[lane] and readings[lane] < saturation[lane]
      identical(
        rises[frame][lane],
        if is_good { levels[lane] - earlier_levels[lane] } else { blank },
      )
    }

    // This is what leaves the first reading's rise blank.
    prove every lane in 0..lanes { (levels[lane] - blank).is_nan() }
  }

  ends
}
