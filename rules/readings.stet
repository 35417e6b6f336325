// What a call has to add to one reading's flags. None of this is built.

import ../core/border { jumps_at }
import ../core/drift { Drift }
import ../core/inputs { Calibration, Options, Stack }
import ../core/marks { Mark }
import ../core/quality { flag_jump, flag_saturated, has }
import ../core/usable { ends_rise, has_saturated }
import ./answer { Kept, answer_at, finding, is_listed, kept_of }
import ./levels { curve_of, rises_of }
import ./offsets { channel_at, offsets_of }

pub spec fn mark_at(
  stack: Stack,
  calibration: Calibration,
  options: Options,
  drift: Drift,
  x: Int,
  y: Int,
  frame: Int,
) -> Mark {
  opaque

  pixel = y * stack.layout.width + x
  offsets = offsets_of(drift.steps, channel_at(stack.layout, x), y, stack.frames)
  listed = jumps_at(drift.references, stack.layout, x, y)
  kept = kept_of(stack, calibration, options, pixel, offsets, listed)
  mark_of(stack, calibration, pixel, kept, listed, frame)
}

// `listed` has a border pixel's jumps. A lit pixel's are the rises that it had, and didn't keep.
pub spec fn mark_of(
  stack: Stack,
  calibration: Calibration,
  pixel: Int,
  kept: Kept,
  listed: List<Size>?,
  frame: Int,
) -> Mark {
  opaque

  was_cut = if listed is some(jumps) {
    is_listed(jumps, frame)
  } else {
    ends_rise(stack, calibration, pixel, frame)
      and kept.rises.get(frame) is some(rise)
      and rise.is_nan()
  }

  Mark {
    is_saturated: has_saturated(stack, calibration, pixel, frame),
    is_cut: was_cut and has(finding(stack, calibration, pixel, kept).flags, flag_jump),
  }
}

// A pixel is given either flag exactly when one of its readings is.
pub proof fn marks_agree_with_flags(
  stack: Stack,
  calibration: Calibration,
  options: Options,
  drift: Drift,
  x: Size,
  y: Size,
  given: u32,
) {
  require stack.is_valid(), drift.covers(stack), x < stack.layout.width, y < stack.layout.height

  spec flags = answer_at(stack, calibration, options, drift, x, y, given).flags

  claim has(flags, flag_saturated)
    == (has(given, flag_saturated) or any frame in 0..stack.frames {
      mark_at(stack, calibration, options, drift, x, y, frame).is_saturated
    })

  claim has(flags, flag_jump)
    == (has(given, flag_jump) or any frame in 0..stack.frames {
      mark_at(stack, calibration, options, drift, x, y, frame).is_cut
    })

  pixel = y * stack.layout.width + x
  offsets = offsets_of(drift.steps, channel_at(stack.layout, x), y, stack.frames)
  listed = jumps_at(drift.references, stack.layout, x, y)
  kept = kept_of(stack, calibration, options, pixel, offsets, listed)
  prove every frame in 0..stack.frames {
    mark_at(stack, calibration, options, drift, x, y, frame)
      == mark_of(stack, calibration, pixel, kept, listed, frame)
  }

  found = finding(stack, calibration, pixel, kept)
  prove has(flags, flag_jump) == (has(given, flag_jump) or has(found.flags, flag_jump))
  jump_is_marked(stack, calibration, options, pixel, offsets, listed)
}

proof fn jump_is_marked(
  stack: Stack,
  calibration: Calibration,
  options: Options,
  pixel: Int,
  offsets: [F64],
  listed: List<Size>?,
) {
  require if listed is some(jumps) {
    every frame in jumps { frame < stack.frames }
  }

  spec kept = kept_of(stack, calibration, options, pixel, offsets, listed)
  spec is_flagged = has(finding(stack, calibration, pixel, kept).flags, flag_jump)

  claim is_flagged == any frame in 0..stack.frames {
    mark_of(stack, calibration, pixel, kept, listed, frame).is_cut
  }

  if not is_flagged { return }

  if listed is some(jumps) {
    prove mark_of(stack, calibration, pixel, kept, listed, jumps[0]).is_cut
  } else {
    rises = rises_of(stack, calibration, curve_of(calibration, pixel), offsets, pixel)
    prove every frame, rise in rises {
      rise.is_nan()
        or not kept.rises[frame].is_nan()
        or mark_of(stack, calibration, pixel, kept, listed, frame).is_cut
    }
  }
}
