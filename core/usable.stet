// The spec's words about which readings count, as terms for claims. None of this is built.

import ./inputs { Calibration, Stack }
import ./quality { flag_do_not_use, has }

// Whether the caller ruled a reading out, by either means.
pub spec fn is_reading_ruled_out(stack: Stack, pixel: Int, frame: Int) -> Bool {
  stack.lost_frames.get(frame) == true
    or (stack.reading_flags.get(frame * (stack.layout.width * stack.layout.height) + pixel)
        is some(flags)
      and has(u32(flags), flag_do_not_use))
}

// Whether none of a pixel's readings is ruled out.
pub spec fn is_whole(stack: Stack, pixel: Int) -> Bool {
  every frame in 0..stack.frames { not is_reading_ruled_out(stack, pixel, frame) }
}

// Whether all of a frame's readings are ruled out.
pub spec fn skips(stack: Stack, frame: Int) -> Bool {
  every pixel in 0..stack.layout.width * stack.layout.height {
    is_reading_ruled_out(stack, pixel, frame)
  }
}

pub spec fn is_saturated(stack: Stack, calibration: Calibration, pixel: Int, frame: Int) -> Bool {
  not is_reading_ruled_out(stack, pixel, frame)
    and stack.readings.get(frame * (stack.layout.width * stack.layout.height) + pixel)
      is some(reading)
    and calibration.saturation.get(pixel) is some(level)
    and reading >= level
}

pub spec fn saturates(stack: Stack, calibration: Calibration, pixel: Int) -> Bool {
  any frame in 0..stack.frames { is_saturated(stack, calibration, pixel, frame) }
}

// Whether this reading or an earlier one is saturated.
pub spec fn has_saturated(stack: Stack, calibration: Calibration, pixel: Int, frame: Int) -> Bool {
  any first in 0..frame + 1 { is_saturated(stack, calibration, pixel, first) }
}

// A reading is usable if it isn't ruled out, and comes before the pixel's first saturated one.
pub spec fn is_usable(stack: Stack, calibration: Calibration, pixel: Int, frame: Int) -> Bool {
  0 <= frame < stack.frames
    and not is_reading_ruled_out(stack, pixel, frame)
    and every earlier in 0..frame + 1 { not is_saturated(stack, calibration, pixel, earlier) }
}

// Whether `end` is the frame of a pixel's first saturated reading, or is past the last if none is.
pub spec fn ends_at(stack: Stack, calibration: Calibration, pixel: Int, end: Int) -> Bool {
  0 <= end <= stack.frames
    and every frame in 0..end { not is_saturated(stack, calibration, pixel, frame) }
    and (end == stack.frames or is_saturated(stack, calibration, pixel, end))
}

pub spec fn has_usable_pair(stack: Stack, calibration: Calibration, pixel: Int) -> Bool {
  any frame in 1..stack.frames {
    is_usable(stack, calibration, pixel, frame - 1) and is_usable(stack, calibration, pixel, frame)
  }
}

// Whether `frame` is the first in which neither a pixel's reading nor the one before is ruled out.
// If there's none, it's past the last.
pub spec fn is_first_pair(stack: Stack, pixel: Int, frame: Int) -> Bool {
  frame >= 1
    and every earlier in 1..frame {
      is_reading_ruled_out(stack, pixel, earlier - 1) or is_reading_ruled_out(stack, pixel, earlier)
    }
    and (frame >= stack.frames
      or not (is_reading_ruled_out(stack, pixel, frame - 1)
        or is_reading_ruled_out(stack, pixel, frame)))
}

// The frame of a pixel's last reading before this frame that isn't ruled out, or -1 if it has none.
pub spec fn last_present(stack: Stack, pixel: Int, frame: Int) -> Int {
  claim result == -1 or (0 <= result < frame and not is_reading_ruled_out(stack, pixel, result))
  claim every later in result + 1..frame { is_reading_ruled_out(stack, pixel, later) }

  if frame <= 0 { return -1 }
  if not is_reading_ruled_out(stack, pixel, frame - 1) { return frame - 1 }
  last_present(stack, pixel, frame - 1)
}

// Every usable reading but a pixel's first ends a rise.
pub spec fn ends_rise(stack: Stack, calibration: Calibration, pixel: Int, frame: Int) -> Bool {
  is_usable(stack, calibration, pixel, frame) and last_present(stack, pixel, frame) >= 0
}
