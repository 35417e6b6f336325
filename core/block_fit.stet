// Takes a block of pixels from their readings to their slopes, without their jumps.

import ../rules/answer { Answer, Kept, finding, kept_of }
import ./block { Span, lanes, ramp_of }
import ./block_noise { noise_for_fit }
import ./border { Reference }
import ./border_jumps { cut_known_jumps, lacks_jumps }
import ./inputs { Calibration, Options, Stack }
import ./jumps
import ./quality { flag_bad_calibration, flag_if, flag_jump, flag_saturated, flag_unknown, has }
import ./scratch { Scratch }
import ./slopes
import ./usable { ends_at, has_usable_pair, is_usable, saturates }

// What was found for each pixel of a block.
pub data Findings {
  slope: [F32; lanes],
  uncertainty: [F32; lanes],
  flags: [u32; lanes],
  ends: [Int; lanes],
}

pub spec fn Findings.of_lane(self, lane: Int) -> Answer {
  require 0 <= lane < lanes

  Answer { slope: @slope[lane], uncertainty: @uncertainty[lane], flags: @flags[lane] }
}

pub spec fn listed_jumps(references: [Reference], lane: Int) -> List<Size>? {
  references.get(lane)?.jumps
}

// Whether a block's findings, and the rises and gaps that are left in `scratch`, are its pixels'.
pub spec fn Findings.fits(
  self,
  scratch: Scratch,
  stack: Stack,
  calibration: Calibration,
  options: Options,
  span: Span,
  references: [Reference],
) -> Bool {
  opaque

  scratch.gaps.are_of(stack, span) and every lane in 0..span.size {
    pixel = span.first + lane
    kept =
      kept_of(stack, calibration, options, pixel, scratch.offsets, listed_jumps(references, lane))
    identical(@of_lane(lane), finding(stack, calibration, pixel, kept))
      and identical(ramp_of(scratch.ramps, lane), kept.rises)
      and ends_at(stack, calibration, pixel, @ends[lane])
  }
}

// `references` has an item for each pixel of a block in the border, and none for a lit block.
pub simd fn fit_block(
  stack: Stack,
  calibration: Calibration,
  options: Options,
  span: Span,
  references: [Reference],
  edit scratch: Scratch,
) -> Findings {
  proved require stack.is_valid() and calibration.is_valid(stack.area())
  proved require span.first + span.size <= stack.area() and scratch.suits(stack, calibration)
  proved require references.is_empty() or references.size == span.size
  proved require every lane in 0..references.size {
    references[lane].is_in(stack) and references[lane].pixel == span.first + lane
  }

  claim scratch.suits(stack, calibration) and identical(scratch.offsets, old scratch.offsets)
  claim every lane in 0..span.size { 0 <= result.ends[lane] <= stack.frames }
  claim result.fits(scratch, stack, calibration, options, span, references)

  // A lit pixel's slope is fitted to rises with no jump left in them. A border pixel loses the
  // jumps that the drift was measured without, and no search can find it another.
  claim before slopes.fit(ramps, block_gaps, noise) {
    if references.is_empty() {
      jumps.is_clean(ramps, block_gaps, noise, options.jump_threshold)
    } else {
      lacks_jumps(ramps, references)
    }
  }

  claim if not references.is_empty() { jumps.cut never called }

  // No slope is fitted to a rise that ends at an unusable reading.
  claim before slopes.fit(ramps, _, _) {
    every lane in 0..span.size {
      every frame in 0..ramps.size {
        is_usable(stack, calibration, span.first + lane, frame) or ramps[frame][lane].is_nan()
      }
    }
  }

  claim every lane in 0..span.size {
    has_usable_pair(stack, calibration, span.first + lane) or has(result.flags[lane], flag_unknown)
  }

  claim every lane in 0..lanes {
    has(result.flags[lane], flag_unknown)
      or (result.slope[lane].is_finite() and result.uncertainty[lane].is_finite())
  }

  noise = noise_for_fit(calibration, span)
  scratch.load(stack, calibration, span)
  ends = scratch.read_rises(stack, calibration, span)
  prove every lane in 0..span.size {
    has_usable_pair(stack, calibration, span.first + lane)
        == (scratch.gaps.first_pairs[lane] < ends[lane])
      and saturates(stack, calibration, span.first + lane) == (ends[lane] < stack.frames)
  }

  // The border isn't searched again, since a jump that was found now would already be in the drift.
  has_jump = if references.is_empty() {
    jumps.cut(edit scratch.ramps, scratch.gaps, noise, options.jump_threshold)
  } else {
    cut_known_jumps(edit scratch.ramps, references)
  }

  prove every lane in 0..span.size {
    identical(
      Kept { rises: ramp_of(scratch.ramps, lane), had_jump: has_jump[lane] },
      kept_of(
        stack,
        calibration,
        options,
        span.first + lane,
        scratch.offsets,
        listed_jumps(references, lane),
      ),
    )
  }

  fitted = slopes.fit(scratch.ramps, scratch.gaps, noise)

  var slope = [F32(0); lanes], uncertainty = [F32(0); lanes], flags = [u32(0); lanes]
  for lane in 0..lanes {
    slope[lane] = F32(fitted.rise[lane] / stack.frame_seconds)
    uncertainty[lane] = F32(fitted.variance[lane].sqrt() / stack.frame_seconds)
  }

  for lane in 0..lanes {
    is_short = ends[lane] <= scratch.gaps.first_pairs[lane]

    // A bias or a coefficient that isn't finite shows up here too.
    is_in_range = is_short | (slope[lane].is_finite() & uncertainty[lane].is_finite())
    is_calibrated = is_in_range & (not noise.read_variance[lane].is_nan())
    flags[lane] = flag_if(ends[lane] < stack.frames, flag_saturated)
      | flag_if(has_jump[lane] & is_calibrated, flag_jump)
      | flag_if(is_short, flag_unknown)
      | flag_if(not is_calibrated, flag_bad_calibration | flag_unknown)
  }

  Findings { slope, uncertainty, flags, ends }
}
