// Walks along a row of pixels, and has each block of it fitted, written and marked.

import ../rules/answer { Answer, answer_at }
import ../rules/flags as flag_rules { answer_is_flagged_rightly, is_flagged_rightly }
import ../rules/offsets { channel_at, is_all_measured, offsets_of }
import ../rules/readings { mark_at }
import ./block { Span }
import ./block_fit { fit_block, listed_jumps }
import ./block_marks { block_is_marked_rightly, mark_block, mark_found }
import ./border { jumps_at }
import ./drift { Drift }
import ./images
import ./inputs { Calibration, Options, Stack }
import ./layout { references_before }
import ./marks { Mark, Marks }
import ./quality { has, is_marked_unknown }
import ./scratch { Scratch }
import ./usable { has_usable_pair }

// Fits row `y`. The last three arguments are that row of each image. Returns what to add to the
// row's reading flags, if there are any.
pub fn fit(
  stack: Stack,
  calibration: Calibration,
  options: Options,
  drift: Drift,
  y: Size,
  edit slope: [F32],
  edit uncertainty: [F32],
  edit flags: [u32],
) -> Marks {
  require slope.size == stack.layout.width,
    uncertainty.size == stack.layout.width,
    flags.size == stack.layout.width
  proved require stack.is_valid() and calibration.is_valid(stack.area())
  proved require drift.covers(stack) and y < stack.layout.height

  // Only lit pixels are fitted without their references.
  claim before fit_block(span: block, references: known) {
    every x in block.first - y * stack.layout.width
        ..block.first + block.size - y * stack.layout.width {
      stack.layout.is_lit(x, y) == known.is_empty()
    }
  }

  claim every x in 0..flags.size { has(flags[x], (old flags)[x]) }
  claim every x in 0..flags.size {
    has_usable_pair(stack, calibration, y * stack.layout.width + x)
      or is_marked_unknown(slope[x], uncertainty[x], flags[x])
  }

  claim every x in 0..flags.size {
    is_marked_unknown(slope[x], uncertainty[x], flags[x])
      or (slope[x].is_finite() and uncertainty[x].is_finite())
  }

  claim every x in 0..flags.size {
    identical(
      Answer { slope: slope[x], uncertainty: uncertainty[x], flags: flags[x] },
      answer_at(stack, calibration, options, drift, x, y, (old flags)[x]),
    )
  }

  claim every x in 0..flags.size {
    written = Answer { slope: slope[x], uncertainty: uncertainty[x], flags: flags[x] }
    is_flagged_rightly(stack, calibration, y * stack.layout.width + x, (old flags)[x], written)
  } by {
    answer_is_flagged_rightly(stack, calibration, options, drift, x, y, (old flags)[x])
  }

  claim result.width == stack.layout.width
  claim result.frames == if stack.reading_flags.is_empty() { 0 } else { stack.frames }
  claim every x in 0..stack.layout.width {
    every frame in 0..result.frames {
      result.at(x, frame) == mark_at(stack, calibration, options, drift, x, y, frame)
    }
  }

  has_flags = not stack.reading_flags.is_empty()
  var marked = Marks.new(stack.layout.width, if has_flags { stack.frames } else { 0 })
  var scratch = Scratch.new(stack, calibration)
  (lit_start, lit_end) = stack.layout.lit_columns(y)
  var x = 0, channel = -1, is_drift_measured = true
  while x < stack.layout.width {
    // The pixels to the left have their answers, and `scratch` has the last channel's drift.
    invariant every done in 0..x {
      identical(
        Answer { slope: slope[done], uncertainty: uncertainty[done], flags: flags[done] },
        answer_at(stack, calibration, options, drift, done, y, (old flags)[done]),
      )
    }

    invariant if channel >= 0 {
      identical(scratch.offsets, offsets_of(drift.steps, channel, y, stack.frames))
        and is_drift_measured == is_all_measured(drift.steps, channel, y)
    }

    // Just those pixels' readings are marked.
    invariant every done in 0..stack.layout.width {
      every frame in 0..marked.frames {
        marked.at(done, frame)
          == if done < x {
            mark_at(stack, calibration, options, drift, done, y, frame)
          } else {
            Mark {}
          }
      }
    }

    if stack.layout.channel_of(x) != channel {
      channel = stack.layout.channel_of(x)
      is_drift_measured = drift.offsets_into(edit scratch.offsets, channel, y)
    }

    end = stack.layout.block_end(x, y)
    span = Span { first: y * stack.layout.width + x, size: end - x }
    references = drift.references[y][
      references_before(x, lit_start, lit_end)..references_before(end, lit_start, lit_end)
    ]
    prove every lane in 0..span.size { channel_at(stack.layout, x + lane) == channel }
    prove every lane in 0..span.size {
      listed_jumps(references, lane) == jumps_at(drift.references, stack.layout, x + lane, y)
    }

    found = fit_block(stack, calibration, options, span, references, edit scratch)
    prove every at in x..end {
      identical(
        found.of_lane(at - x).reported(flags[at], is_drift_measured),
        answer_at(stack, calibration, options, drift, at, y, flags[at]),
      )
    }

    images.write(
      found,
      is_drift_measured,
      edit slope[x..end],
      edit uncertainty[x..end],
      edit flags[x..end],
    )
    prove every at in x..end {
      every frame in 0..stack.frames {
        mark_found(found, scratch, references, at - x, frame)
          == mark_at(stack, calibration, options, drift, at, y, frame)
      }
    } by {
      block_is_marked_rightly(
        found,
        scratch,
        stack,
        calibration,
        options,
        span,
        references,
        at - x,
        frame,
      )
    }

    if has_flags {
      mark_block(found, scratch, references, x, span.size, edit marked)
    }

    x = end
  }

  marked
}
