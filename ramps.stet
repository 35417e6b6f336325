// Turns a stack of infrared detector readings into a brightness for each pixel.

must not panic

import parallel

import ./core/drift { measure_drift }
import ./core/fullness { measure_fullness }
import ./core/inputs { Calibration, Options, Problem, Stack }
import ./core/layout { Border, Layout }
import ./core/marks { Marks }
import ./core/quality { flag_jump, flag_saturated, has, is_marked_unknown }
import ./core/rows
import ./core/usable { has_usable_pair }
import ./rules/answer { Answer, answer_at }
import ./rules/flags as flag_rules { is_flagged_rightly }
import ./rules/fullness as fullness_rules { fullness_at }
import ./rules/readings { mark_at }

// A stack of frames from one exposure.
pub data Exposure {
  // The size of a frame, including its border.
  width: Int,
  height: Int,
  frames: Int,
  // The time from one frame to the next.
  frame_seconds: F64,
  // Raw counts. A pixel's reading is at (frame * height + y) * width + x.
  readings: [u16],
  border: Border = Border {},
  // How many amplifiers read the frame. Each has an equal strip of its columns.
  channels: Int = 1,
}

// The stages have their own record, since a new field in C's could break a caller that fills it in
// by position, or a field at a time.
fn Exposure.stack(self, lost_frames: [Bool], reading_flags: [u8]) -> Stack {
  Exposure { width, height, frames, frame_seconds, readings, border, channels } = self
  layout = Layout { width, height, border, channels }
  Stack { layout, frames, frame_seconds, readings, lost_frames, reading_flags }
}

// Fits every pixel's ramp. `slope` and `uncertainty`, which is one standard deviation, are
// overwritten, in counts per second. `flags` is read and added to, so it has to be initialized. A
// call that fails changes nothing.
export fn fit(
  exposure: Exposure,
  calibration: Calibration,
  options: Options,
  edit slope: [F32],
  edit uncertainty: [F32],
  edit flags: [u32],
) fails Problem {
  spec given = exposure.stack([], [])
  spec area = given.area()
  spec is_valid = given.is_valid()
    and calibration.is_valid(area)
    and options.is_valid()
    and (old slope).size == area
    and (old uncertainty).size == area
    and (old flags).size == area

  claim terminates

  // A call is refused only for a mistake in its arguments, and then it changes nothing.
  claim succeeds == is_valid
  claim if fails {
    identical(slope, old slope) and identical(uncertainty, old uncertainty) and flags == old flags
  }

  // No flag is ever cleared.
  claim every pixel in 0..flags.size { has(flags[pixel], (old flags)[pixel]) }

  // A pixel without two consecutive usable readings is unknown.
  claim if succeeds {
    every pixel in 0..flags.size {
      has_usable_pair(given, calibration, pixel)
        or is_marked_unknown(slope[pixel], uncertainty[pixel], flags[pixel])
    }
  }

  // An infinity or a NaN never reaches the caller without that flag.
  claim if succeeds {
    every pixel in 0..flags.size {
      is_marked_unknown(slope[pixel], uncertainty[pixel], flags[pixel])
        or (slope[pixel].is_finite() and uncertainty[pixel].is_finite())
    }
  }

  // A pixel is flagged as saturated exactly if it saturated. It's unknown if it's ruled out or has
  // no calibration, and never without a reason.
  claim if succeeds {
    every pixel in 0..flags.size {
      written = Answer { slope: slope[pixel], uncertainty: uncertainty[pixel], flags: flags[pixel] }
      is_flagged_rightly(given, calibration, pixel, (old flags)[pixel], written)
    }
  }

  // Each pixel gets the line through just the rises that are left once those from saturation
  // onward, and its jumps, are erased.
  claim if is_valid {
    measured = measure_drift(given, calibration, options, old flags)
    every pixel in 0..flags.size {
      (x, y) = (pixel % exposure.width, pixel / exposure.width)
      identical(
        Answer { slope: slope[pixel], uncertainty: uncertainty[pixel], flags: flags[pixel] },
        answer_at(given, calibration, options, measured, x, y, (old flags)[pixel]),
      )
    }
  }

  var no_flags = List<u8>()
  fit_readings(
    exposure,
    calibration,
    options,
    [],
    edit no_flags,
    edit slope,
    edit uncertainty,
    edit flags,
  )
}

// The same as `fit`, but single readings can be ruled out, and then nothing that they hold matters.
// Either of these may be left empty:
// - `lost_frames` has an item for each frame. True rules out all of that frame's readings.
// - `reading_flags` is laid out like the readings, and `flag_do_not_use` rules one out. It has to
//   be initialized, and mustn't overlap another argument. `flag_saturated` is added to a pixel's
//   first saturated reading and all later ones, and `flag_jump` to the reading that ends each rise
//   that was cut.
export fn fit_readings(
  exposure: Exposure,
  calibration: Calibration,
  options: Options,
  lost_frames: [Bool],
  edit reading_flags: [u8],
  edit slope: [F32],
  edit uncertainty: [F32],
  edit flags: [u32],
) fails Problem {
  spec given = exposure.stack(lost_frames, old reading_flags)
  spec area = given.area()
  spec is_valid = given.is_valid()
    and calibration.is_valid(area)
    and options.is_valid()
    and (old slope).size == area
    and (old uncertainty).size == area
    and (old flags).size == area

  claim terminates

  // A call is refused only for a mistake in its arguments, and then it changes nothing.
  claim succeeds == is_valid
  claim if fails {
    identical(slope, old slope)
      and identical(uncertainty, old uncertainty)
      and flags == old flags
      and reading_flags == old reading_flags
  }

  // No flag is ever cleared.
  claim every pixel in 0..flags.size { has(flags[pixel], (old flags)[pixel]) }

  // The images are as `fit` describes them.
  claim if succeeds {
    every pixel in 0..flags.size {
      has_usable_pair(given, calibration, pixel)
        or is_marked_unknown(slope[pixel], uncertainty[pixel], flags[pixel])
    }
  }

  claim if succeeds {
    every pixel in 0..flags.size {
      is_marked_unknown(slope[pixel], uncertainty[pixel], flags[pixel])
        or (slope[pixel].is_finite() and uncertainty[pixel].is_finite())
    }
  }

  claim if succeeds {
    every pixel in 0..flags.size {
      written = Answer { slope: slope[pixel], uncertainty: uncertainty[pixel], flags: flags[pixel] }
      is_flagged_rightly(given, calibration, pixel, (old flags)[pixel], written)
    }
  }

  claim if is_valid {
    measured = measure_drift(given, calibration, options, old flags)
    every pixel in 0..flags.size {
      (x, y) = (pixel % exposure.width, pixel / exposure.width)
      identical(
        Answer { slope: slope[pixel], uncertainty: uncertainty[pixel], flags: flags[pixel] },
        answer_at(given, calibration, options, measured, x, y, (old flags)[pixel]),
      )
    }
  }

  // No bit of a reading's flags is cleared, and only those two are added.
  claim every at in 0..reading_flags.size {
    (before, after) = (u32((old reading_flags)[at]), u32(reading_flags[at]))
    has(after, before) and has(before | flag_saturated | flag_jump, after)
  }

  claim if is_valid {
    measured = measure_drift(given, calibration, options, old flags)
    every at in 0..reading_flags.size {
      (x, line) = (at % exposure.width, at / exposure.width)
      (y, frame) = (line % exposure.height, line / exposure.height)
      mark = mark_at(given, calibration, options, measured, x, y, frame)
      reading_flags[at] == ((old reading_flags)[at] | mark.flags())
    }
  }

  stack = exposure.stack(lost_frames, reading_flags)
  pixels = stack.check()
  calibration.check(pixels)
  options.check()
  if slope.size != pixels or uncertainty.size != pixels or flags.size != pixels {
    fail :bad_image_size
  }

  drift = measure_drift(stack, calibration, options, flags)
  width = exposure.width
  var marked = List.filled(exposure.height, Marks.new(width, 0))
  parallel.each_index(exposure.height, y => {
    invariant every pixel in 0..y * width {
      identical(
        Answer { slope: slope[pixel], uncertainty: uncertainty[pixel], flags: flags[pixel] },
        answer_at(
          stack,
          calibration,
          options,
          drift,
          pixel % width,
          pixel / width,
          (old flags)[pixel],
        ),
      )
    }

    invariant every done in 0..y {
      every x in 0..width {
        every frame in 0..marked[done].frames {
          marked[done].at(x, frame) == mark_at(stack, calibration, options, drift, x, done, frame)
        }
      }
    }

    marked[y] = rows.fit(
      stack,
      calibration,
      options,
      drift,
      y,
      edit slope.chunk(y, width),
      edit uncertainty.chunk(y, width),
      edit flags.chunk(y, width),
    )
  })

  if not reading_flags.is_empty() {
    prove every at in 0..reading_flags.size {
      (x, line) = (at % width, at / width)
      (y, frame) = (line % exposure.height, line / exposure.height)
      marked[y].at(x, frame) == mark_at(stack, calibration, options, drift, x, y, frame)
    }

    marks.write(marked, width, exposure.frames, edit reading_flags)
  }
}

// The same as `fit_readings`, but it also overwrites `fullness`, which mustn't overlap another
// argument. That needs a bias for each pixel.
//
// A pixel's fullness is its highest raw reading that isn't ruled out, less its bias, as a share of
// the range from its bias to its saturation level. It's exactly 1 if the pixel saturated. It's NaN
// if there's no such reading, or if the bias isn't finite or isn't below the saturation level.
export fn fit_with_fullness(
  exposure: Exposure,
  calibration: Calibration,
  options: Options,
  lost_frames: [Bool],
  edit reading_flags: [u8],
  edit slope: [F32],
  edit uncertainty: [F32],
  edit flags: [u32],
  edit fullness: [F32],
) fails Problem {
  spec given = exposure.stack(lost_frames, old reading_flags)
  spec area = given.area()
  spec is_valid = given.is_valid()
    and calibration.is_valid(area)
    and calibration.bias.size == area
    and options.is_valid()
    and (old slope).size == area
    and (old uncertainty).size == area
    and (old flags).size == area
    and (old fullness).size == area

  claim terminates

  // A call is refused only for a mistake in its arguments, and then it changes nothing.
  claim succeeds == is_valid
  claim if fails {
    identical(slope, old slope)
      and identical(uncertainty, old uncertainty)
      and flags == old flags
      and reading_flags == old reading_flags
      and identical(fullness, old fullness)
  }

  claim if succeeds {
    every pixel in 0..fullness.size {
      identical(fullness[pixel], fullness_at(given, calibration, pixel))
    }
  }

  pixels = exposure.stack(lost_frames, reading_flags).check()
  if calibration.bias.size != pixels { fail :bad_bias_size }
  if fullness.size != pixels { fail :bad_fullness_size }

  // The fit can still refuse the call, so it goes first. It rules no more readings out.
  fit_readings(
    exposure,
    calibration,
    options,
    lost_frames,
    edit reading_flags,
    edit slope,
    edit uncertainty,
    edit flags,
  )
  measure_fullness(exposure.stack(lost_frames, reading_flags), calibration, edit fullness)
}

export fn default_options() -> Options { Options {} }

// Says what was wrong with a call, in English. The text isn't followed by a zero byte.
export fn explain(problem: Problem) -> Str { problem.message }
