// What a call has to write for one pixel, given what the border says of it. None of this is built.

import ../core/block { PixelNoise, blank }
import ../core/border { jumps_at }
import ../core/drift { Drift }
import ../core/inputs { Calibration, Options, Stack }
import ../core/quality {
  flag_bad_calibration, flag_do_not_use, flag_drift_unmeasured, flag_jump, flag_saturated,
  flag_unknown, has,
}
import ../core/usable { has_usable_pair, saturates }
import ./levels { curve_of, item, lengths_of, rises_of }
import ./offsets { channel_at, is_all_measured, offsets_of }
import ./outliers { has_jump, without_jumps }
import ./weighting { line_through }

// A pixel's item in each of the three images.
pub spec data Answer { slope: F32, uncertainty: F32, flags: u32 }

// `given` is the flags that the caller passed in.
pub spec fn answer_at(
  stack: Stack,
  calibration: Calibration,
  options: Options,
  drift: Drift,
  x: Int,
  y: Int,
  given: u32,
) -> Answer {
  opaque

  (pixel, channel) = (y * stack.layout.width + x, channel_at(stack.layout, x))
  offsets = offsets_of(drift.steps, channel, y, stack.frames)
  listed = jumps_at(drift.references, stack.layout, x, y)
  kept = kept_of(stack, calibration, options, pixel, offsets, listed)
  finding(stack, calibration, pixel, kept).reported(given, is_all_measured(drift.steps, channel, y))
}

// A pixel's rises once its jumps are erased, and whether it had any.
pub spec data Kept { rises: List<F64>, had_jump: Bool }

// `listed` has a border pixel's jumps, and is none for a lit pixel, which is searched for its own.
pub spec fn kept_of(
  stack: Stack,
  calibration: Calibration,
  options: Options,
  pixel: Int,
  offsets: [F64],
  listed: List<Size>?,
) -> Kept {
  opaque

  rises = rises_of(stack, calibration, curve_of(calibration, pixel), offsets, pixel)
  if listed is some(jumps) {
    return Kept { rises: without_frames(rises, jumps), had_jump: jumps.size > 0 }
  }

  (lengths, noise) = (lengths_of(stack, pixel), noise_of(calibration, pixel))
  Kept {
    rises: without_jumps(rises, lengths, noise, options.jump_threshold),
    had_jump: has_jump(rises, lengths, noise, options.jump_threshold),
  }
}

pub spec fn without_frames(rises: [F64], frames: [Size]) -> [F64] {
  opaque

  claim result.size == rises.size
  claim every frame, rise in rises {
    identical(result[frame], if is_listed(frames, frame) { blank } else { rise })
  }

  range_list(0, rises.size)
    .map(frame => if 0 <= frame < rises.size and not is_listed(frames, frame) {
      rises[frame]
    } else {
      blank
    })
}

pub spec fn is_listed(frames: [Size], frame: Int) -> Bool {
  any listed in frames { listed == frame }
}

pub spec fn has_gain_and_noise(calibration: Calibration, pixel: Int) -> Bool {
  0.0 < item(calibration.gain, pixel) < F64.infinity()
    and 0.0 < item(calibration.read_noise, pixel) < F64.infinity()
}

pub spec fn noise_of(calibration: Calibration, pixel: Int) -> PixelNoise {
  read_noise = item(calibration.read_noise, pixel)
  PixelNoise {
    read_variance: if has_gain_and_noise(calibration, pixel) {
      read_noise * read_noise
    } else {
      F64.nan()
    },
    counts_per_electron: 1.0 / item(calibration.gain, pixel),
  }
}

// What the pixel's own ramp shows. Its numbers come from no reading except by way of `kept`.
pub spec fn finding(stack: Stack, calibration: Calibration, pixel: Int, kept: Kept) -> Answer {
  opaque

  claim (result.flags & ~(flag_saturated | flag_jump | flag_unknown | flag_bad_calibration)) == 0
  claim has(result.flags, flag_saturated) == saturates(stack, calibration, pixel)
  claim has(result.flags, flag_jump)
    == (kept.had_jump and not has(result.flags, flag_bad_calibration))
  claim has(result.flags, flag_unknown)
    == (has(result.flags, flag_bad_calibration) or not has_usable_pair(stack, calibration, pixel))
  claim has(result.flags, flag_bad_calibration) or has_gain_and_noise(calibration, pixel)
  claim has(result.flags, flag_unknown)
    or (result.slope.is_finite() and result.uncertainty.is_finite())

  line = line_through(kept.rises, lengths_of(stack, pixel), noise_of(calibration, pixel))
  slope = F32(line.rise / stack.frame_seconds)
  uncertainty = F32(line.variance.sqrt() / stack.frame_seconds)
  has_pair = has_usable_pair(stack, calibration, pixel)
  is_bad = not has_gain_and_noise(calibration, pixel)
    or (has_pair and not (slope.is_finite() and uncertainty.is_finite()))
  flags = bit(saturates(stack, calibration, pixel), flag_saturated)
    | bit(kept.had_jump and not is_bad, flag_jump)
    | bit(not has_pair, flag_unknown)
    | bit(is_bad, flag_bad_calibration | flag_unknown)
  Answer { slope, uncertainty, flags }
}

// Adds the flags that the caller gave, and withholds the numbers of a pixel that's unknown.
pub spec fn Answer.reported(self, given: u32, is_drift_measured: Bool) -> Answer {
  claim has(result.flags, flag_saturated)
    == (has(given, flag_saturated) or has(@flags, flag_saturated))
  claim has(result.flags, flag_bad_calibration)
    == (has(given, flag_bad_calibration) or has(@flags, flag_bad_calibration))
  claim has(result.flags, flag_unknown)
    == (has(given, flag_unknown) or has(@flags, flag_unknown) or has(given, flag_do_not_use))

  is_unknown = has(@flags, flag_unknown) or has(given, flag_do_not_use)
  added = @flags
    | bit(has(given, flag_do_not_use), flag_unknown)
    | bit(not is_drift_measured, flag_drift_unmeasured)
  Answer {
    slope: if is_unknown { F32.nan() } else { @slope },
    uncertainty: if is_unknown { F32.nan() } else { @uncertainty },
    flags: given | added,
  }
}

spec fn bit(condition: Bool, flag: u32) -> u32 {
  if condition { flag } else { 0 }
}
