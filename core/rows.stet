// Takes a row of pixels through each stage of the fit, a block at a time.

import ../rules/answer { Answer, Kept, answer_at, finding, is_listed, kept_of, without_frames }
import ../rules/flags as flag_rules { answer_is_flagged_rightly, is_flagged_rightly }
import ../rules/offsets { channel_at, is_all_measured, offsets_of }
import ../rules/readings { mark_at, mark_of }
import ./block { Numbers, Span, blank, lanes, ramp_of }
import ./block_noise { noise_for_fit }
import ./border { Reference, jumps_at }
import ./drift { Drift }
import ./inputs { Calibration, Exposure, Options, references_before }
import ./jumps
import ./marks { Mark, Marks }
import ./quality {
  flag_bad_calibration, flag_do_not_use, flag_drift_unmeasured, flag_if, flag_jump, flag_saturated,
  flag_unknown, has, is_marked_unknown,
}
import ./scratch { Scratch }
import ./slopes
import ./usable { ends_at, has_usable_pair, is_usable, saturates }

// Fits row `y`. The last three arguments are that row of each image. Returns what to add to the
// row's reading flags, if there are any.
pub fn fit(
  exposure: Exposure,
  calibration: Calibration,
  options: Options,
  drift: Drift,
  y: Size,
  edit slope: [F32],
  edit uncertainty: [F32],
  edit flags: [u32],
) -> Marks {
  require slope.size == exposure.width,
    uncertainty.size == exposure.width,
    flags.size == exposure.width
  proved require exposure.is_valid() and calibration.is_valid(exposure.area())
  proved require drift.covers(exposure) and y < exposure.height

  // Only lit pixels are fitted without their references.
  claim before fit_block(span: block, references: known) {
    every x in block.first - y * exposure.width..block.first + block.size - y * exposure.width {
      exposure.is_lit(x, y) == known.is_empty()
    }
  }

  claim every x in 0..flags.size { has(flags[x], (old flags)[x]) }
  claim every x in 0..flags.size {
    has_usable_pair(exposure, calibration, y * exposure.width + x)
      or is_marked_unknown(slope[x], uncertainty[x], flags[x])
  }

  claim every x in 0..flags.size {
    is_marked_unknown(slope[x], uncertainty[x], flags[x])
      or (slope[x].is_finite() and uncertainty[x].is_finite())
  }

  claim every x in 0..flags.size {
    identical(
      Answer { slope: slope[x], uncertainty: uncertainty[x], flags: flags[x] },
      answer_at(exposure, calibration, options, drift, x, y, (old flags)[x]),
    )
  }

  claim every x in 0..flags.size {
    written = Answer { slope: slope[x], uncertainty: uncertainty[x], flags: flags[x] }
    is_flagged_rightly(exposure, calibration, y * exposure.width + x, (old flags)[x], written)
  } by {
    answer_is_flagged_rightly(exposure, calibration, options, drift, x, y, (old flags)[x])
  }

  claim result.width == exposure.width
  claim result.frames == if exposure.reading_flags.is_empty() { 0 } else { exposure.frames }
  claim every x in 0..exposure.width {
    every frame in 0..result.frames {
      result.at(x, frame) == mark_at(exposure, calibration, options, drift, x, y, frame)
    }
  }

  has_flags = not exposure.reading_flags.is_empty()
  var marked = Marks.new(exposure.width, if has_flags { exposure.frames } else { 0 })
  var scratch = Scratch.new(exposure, calibration)
  (lit_start, lit_end) = exposure.lit_columns(y)
  var x = 0, channel = -1, is_drift_measured = true
  while x < exposure.width {
    // The pixels to the left have their answers, and `scratch` has the last channel's drift.
    invariant every done in 0..x {
      identical(
        Answer { slope: slope[done], uncertainty: uncertainty[done], flags: flags[done] },
        answer_at(exposure, calibration, options, drift, done, y, (old flags)[done]),
      )
    }

    invariant if channel >= 0 {
      identical(scratch.offsets, offsets_of(drift.steps, channel, y, exposure.frames))
        and is_drift_measured == is_all_measured(drift.steps, channel, y)
    }

    // Just those pixels' readings are marked.
    invariant every done in 0..exposure.width {
      every frame in 0..marked.frames {
        marked.at(done, frame)
          == if done < x {
            mark_at(exposure, calibration, options, drift, done, y, frame)
          } else {
            Mark {}
          }
      }
    }

    if exposure.channel_of(x) != channel {
      channel = exposure.channel_of(x)
      is_drift_measured = drift.offsets_into(edit scratch.offsets, channel, y)
    }

    end = exposure.block_end(x, y)
    span = Span { first: y * exposure.width + x, size: end - x }
    references = drift.references[y][
      references_before(x, lit_start, lit_end)..references_before(end, lit_start, lit_end)
    ]
    prove every lane in 0..span.size { channel_at(exposure, x + lane) == channel }
    prove every lane in 0..span.size {
      listed_jumps(references, lane) == jumps_at(drift.references, exposure, x + lane, y)
    }

    found = fit_block(exposure, calibration, options, span, references, edit scratch)
    prove every at in x..end {
      identical(
        found.of_lane(at - x).reported(flags[at], is_drift_measured),
        answer_at(exposure, calibration, options, drift, at, y, flags[at]),
      )
    }

    write(
      found,
      is_drift_measured,
      edit slope[x..end],
      edit uncertainty[x..end],
      edit flags[x..end],
    )
    prove every at in x..end {
      every frame in 0..exposure.frames {
        found.mark(scratch, references, at - x, frame)
          == mark_at(exposure, calibration, options, drift, at, y, frame)
      }
    } by {
      block_is_marked_rightly(
        found,
        scratch,
        exposure,
        calibration,
        options,
        span,
        references,
        at - x,
        frame,
      )
    }

    if has_flags {
      mark_block(found, scratch, references, x, span.size, edit marked)
    }

    x = end
  }

  marked
}

// What was found for each pixel of a block.
data Findings {
  slope: [F32; lanes],
  uncertainty: [F32; lanes],
  flags: [u32; lanes],
  ends: [Int; lanes],
}

spec fn Findings.of_lane(self, lane: Int) -> Answer {
  require 0 <= lane < lanes

  Answer { slope: @slope[lane], uncertainty: @uncertainty[lane], flags: @flags[lane] }
}

spec fn listed_jumps(references: [Reference], lane: Int) -> List<Size>? {
  references.get(lane)?.jumps
}

// Whether a block's findings, and the rises and gaps that are left in `scratch`, are its pixels'.
spec fn Findings.fits(
  self,
  scratch: Scratch,
  exposure: Exposure,
  calibration: Calibration,
  options: Options,
  span: Span,
  references: [Reference],
) -> Bool {
  opaque

  scratch.gaps.are_of(exposure, span) and every lane in 0..span.size {
    pixel = span.first + lane
    kept = kept_of(
      exposure,
      calibration,
      options,
      pixel,
      scratch.offsets,
      listed_jumps(references, lane),
    )
    identical(@of_lane(lane), finding(exposure, calibration, pixel, kept))
      and identical(ramp_of(scratch.ramps, lane), kept.rises)
      and ends_at(exposure, calibration, pixel, @ends[lane])
  }
}

// `references` has an item for each pixel of a block in the border, and none for a lit block.
simd fn fit_block(
  exposure: Exposure,
  calibration: Calibration,
  options: Options,
  span: Span,
  references: [Reference],
  edit scratch: Scratch,
) -> Findings {
  proved require exposure.is_valid() and calibration.is_valid(exposure.area())
  proved require span.first + span.size <= exposure.area() and scratch.suits(exposure, calibration)
  proved require references.is_empty() or references.size == span.size
  proved require every lane in 0..references.size {
    references[lane].is_in(exposure) and references[lane].pixel == span.first + lane
  }

  claim scratch.suits(exposure, calibration) and identical(scratch.offsets, old scratch.offsets)
  claim every lane in 0..span.size {
    pixel = span.first + lane
    kept = kept_of(
      exposure,
      calibration,
      options,
      pixel,
      scratch.offsets,
      listed_jumps(references, lane),
    )
    identical(result.of_lane(lane), finding(exposure, calibration, pixel, kept))
  }

  claim every lane in 0..span.size { 0 <= result.ends[lane] <= exposure.frames }
  claim result.fits(scratch, exposure, calibration, options, span, references)

  // A lit pixel's slope is fitted to rises with no jump left in them. A border pixel loses the
  // jumps that the drift was measured without, and no search can find it another.
  claim before slopes.fit(ramps, block_gaps, noise) {
    if references.is_empty() {
      jumps.is_clean(ramps, block_gaps, noise, options.jump_threshold)
    } else {
      lacks_jumps(ramps, references)
    }
  }

  claim if not references.is_empty() { jumps.cut never called }

  // No slope is fitted to a rise that ends at an unusable reading.
  claim before slopes.fit(ramps, _, _) {
    every lane in 0..span.size {
      every frame in 0..ramps.size {
        is_usable(exposure, calibration, span.first + lane, frame) or ramps[frame][lane].is_nan()
      }
    }
  }

  claim every lane in 0..span.size {
    has_usable_pair(exposure, calibration, span.first + lane)
      or has(result.flags[lane], flag_unknown)
  }

  claim every lane in 0..lanes {
    has(result.flags[lane], flag_unknown)
      or (result.slope[lane].is_finite() and result.uncertainty[lane].is_finite())
  }

  noise = noise_for_fit(calibration, span)
  scratch.load(exposure, calibration, span)
  ends = scratch.read_rises(exposure, calibration, span)
  prove every lane in 0..span.size {
    has_usable_pair(exposure, calibration, span.first + lane)
        == (scratch.gaps.first_pairs[lane] < ends[lane])
      and saturates(exposure, calibration, span.first + lane) == (ends[lane] < exposure.frames)
  }

  // The border isn't searched again, since a jump that was found now would already be in the drift.
  has_jump = if references.is_empty() {
    jumps.cut(edit scratch.ramps, scratch.gaps, noise, options.jump_threshold)
  } else {
    cut_known_jumps(edit scratch.ramps, references)
  }

  prove every lane in 0..span.size {
    identical(
      Kept { rises: ramp_of(scratch.ramps, lane), had_jump: has_jump[lane] },
      kept_of(
        exposure,
        calibration,
        options,
        span.first + lane,
        scratch.offsets,
        listed_jumps(references, lane),
      ),
    )
  }

  fitted = slopes.fit(scratch.ramps, scratch.gaps, noise)

  var slope = [F32(0); lanes], uncertainty = [F32(0); lanes], flags = [u32(0); lanes]
  for lane in 0..lanes {
    slope[lane] = F32(fitted.rise[lane] / exposure.frame_seconds)
    uncertainty[lane] = F32(fitted.variance[lane].sqrt() / exposure.frame_seconds)
  }

  for lane in 0..lanes {
    is_short = ends[lane] <= scratch.gaps.first_pairs[lane]

    // A bias or a coefficient that isn't finite shows up here too.
    is_in_range = is_short | (slope[lane].is_finite() & uncertainty[lane].is_finite())
    is_calibrated = is_in_range & (not noise.read_variance[lane].is_nan())
    flags[lane] = flag_if(ends[lane] < exposure.frames, flag_saturated)
      | flag_if(has_jump[lane] & is_calibrated, flag_jump)
      | flag_if(is_short, flag_unknown)
      | flag_if(not is_calibrated, flag_bad_calibration | flag_unknown)
  }

  Findings { slope, uncertainty, flags, ends }
}

// What's added to the flags of one of a block's readings.
spec fn Findings.mark(
  self,
  scratch: Scratch,
  references: [Reference],
  lane: Int,
  frame: Int,
) -> Mark {
  require 0 <= lane < lanes,
    0 <= frame < scratch.ramps.size,
    scratch.gaps.frames == scratch.ramps.size

  was_cut = if listed_jumps(references, lane) is some(listed) {
    is_listed(listed, frame)
  } else {
    1 <= frame < @ends[lane]
      and scratch.ramps[frame][lane].is_nan()
      and not scratch.gaps.of_lane(lane)[frame].is_nan()
  }

  Mark { is_saturated: @ends[lane] <= frame, is_cut: was_cut and has(@flags[lane], flag_jump) }
}

// Lists the readings to flag in the `size` pixels from column `x`, whose rises are still in
// `scratch`.
fn mark_block(
  found: Findings,
  scratch: Scratch,
  references: [Reference],
  x: Size,
  size: Size,
  edit marked: Marks,
) {
  proved require size <= lanes and x + size <= marked.width
  proved require scratch.ramps.size == marked.frames and scratch.gaps.frames == marked.frames
  proved require every lane in 0..size { 0 <= found.ends[lane] <= marked.frames }
  proved require references.is_empty() or references.size == size
  proved require every reference in references {
    every frame in reference.jumps { frame < marked.frames }
  }

  proved require every column in x..x + size {
    every frame in 0..marked.frames { marked.at(column, frame) == Mark {} }
  }

  claim marked.width == (old marked).width and marked.frames == (old marked).frames
  claim every column in 0..marked.width {
    every frame in 0..marked.frames {
      marked.at(column, frame)
        == if x <= column < x + size {
          found.mark(scratch, references, column - x, frame)
        } else {
          (old marked).at(column, frame)
        }
    }
  }

  for lane in 0..size {
    end = found.ends[lane]
    if (found.flags[lane] & flag_jump) == 0 {
      if end < marked.frames { marked.add(x + lane, end, []) }
    } else if references.is_empty() {
      marked.add(x + lane, end, jumps.cut_frames(scratch.ramps, scratch.gaps, lane, end))
    } else {
      marked.add(x + lane, end, references[lane].jumps)
    }
  }
}

proof fn block_is_marked_rightly(
  found: Findings,
  scratch: Scratch,
  exposure: Exposure,
  calibration: Calibration,
  options: Options,
  span: Span,
  references: [Reference],
  lane: Int,
  frame: Int,
) {
  require scratch.suits(exposure, calibration), 0 <= lane < span.size, 0 <= frame < exposure.frames
  require found.fits(scratch, exposure, calibration, options, span, references)

  spec pixel = span.first + lane
  spec listed = listed_jumps(references, lane)
  spec kept = kept_of(exposure, calibration, options, pixel, scratch.offsets, listed)

  claim found.mark(scratch, references, lane, frame)
    == mark_of(exposure, calibration, pixel, kept, listed, frame)

  prove ends_at(exposure, calibration, pixel, found.ends[lane])
}

spec fn lacks_jumps(ramps: [Numbers], references: [Reference]) -> Bool {
  references.size <= lanes and every lane in 0..references.size {
    every frame in references[lane].jumps { frame < ramps.size and ramps[frame][lane].is_nan() }
  }
}

// Returns which pixels had any.
fn cut_known_jumps(edit ramps: [Numbers], references: [Reference]) -> [Bool; lanes] {
  proved require references.size <= lanes
  proved require every reference in references {
    every frame in reference.jumps { frame < ramps.size }
  }

  claim lacks_jumps(ramps, references) and jumps.only_blanked(old ramps, ramps)
  claim every lane in 0..references.size {
    identical(
      ramp_of(ramps, lane),
      without_frames(ramp_of(old ramps, lane), references[lane].jumps),
    )
  }

  claim every lane in 0..references.size { result[lane] == (references[lane].jumps.size > 0) }

  var has_jump = [false; lanes]
  for lane, reference in references {
    for done, jump in reference.jumps {
      invariant every frame in 0..ramps.size {
        every other in 0..lanes {
          is_cut = (other < lane and references[other].jumps.has(frame))
            or (other == lane and reference.jumps[..done].has(frame))
          identical(ramps[frame][other], if is_cut { blank } else { (old ramps)[frame][other] })
        }
      }

      ramps[jump][lane] = blank
    }

    has_jump[lane] = not reference.jumps.is_empty()
  }

  has_jump
}

fn write(
  found: Findings,
  is_drift_measured: Bool,
  edit slope: [F32],
  edit uncertainty: [F32],
  edit flags: [u32],
) {
  require flags.size <= lanes, slope.size == flags.size, uncertainty.size == flags.size
  claim every lane in 0..flags.size { has(flags[lane], (old flags)[lane]) }
  claim every lane in 0..flags.size {
    if has(found.flags[lane], flag_unknown) or has((old flags)[lane], flag_do_not_use) {
      is_marked_unknown(slope[lane], uncertainty[lane], flags[lane])
    } else {
      identical(slope[lane], found.slope[lane])
        and identical(uncertainty[lane], found.uncertainty[lane])
    }
  }

  claim every lane in 0..flags.size {
    identical(
      Answer { slope: slope[lane], uncertainty: uncertainty[lane], flags: flags[lane] },
      found.of_lane(lane).reported((old flags)[lane], is_drift_measured),
    )
  }

  for lane in 0..flags.size {
    added = found.flags[lane]
      | flag_if((flags[lane] & flag_do_not_use) != 0, flag_unknown)
      | flag_if(not is_drift_measured, flag_drift_unmeasured)
    is_unknown = (added & flag_unknown) != 0
    slope[lane] = if is_unknown { F32.nan() } else { found.slope[lane] }
    uncertainty[lane] = if is_unknown { F32.nan() } else { found.uncertainty[lane] }
    flags[lane] |= added
  }
}
