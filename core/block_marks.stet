// Works out which of a fitted block's readings get a flag.

import ../rules/answer { is_listed, kept_of }
import ../rules/readings { mark_of }
import ./block { Span, lanes }
import ./block_fit { Findings, listed_jumps }
import ./border { Reference }
import ./inputs { Calibration, Options, Stack }
import ./jumps
import ./marks { Mark, Marks }
import ./quality { flag_jump, has }
import ./scratch { Scratch }
import ./usable { ends_at }

// What's added to the flags of one of a block's readings.
pub spec fn mark_found(
  found: Findings,
  scratch: Scratch,
  references: [Reference],
  lane: Int,
  frame: Int,
) -> Mark {
  require 0 <= lane < lanes,
    0 <= frame < scratch.ramps.size,
    scratch.gaps.frames == scratch.ramps.size

  was_cut = if listed_jumps(references, lane) is some(listed) {
    is_listed(listed, frame)
  } else {
    1 <= frame < found.ends[lane]
      and scratch.ramps[frame][lane].is_nan()
      and not scratch.gaps.of_lane(lane)[frame].is_nan()
  }

  Mark {
    is_saturated: found.ends[lane] <= frame,
    is_cut: was_cut and has(found.flags[lane], flag_jump),
  }
}

// Lists the readings to flag in the `size` pixels from column `x`, whose rises are still in
// `scratch`.
pub fn mark_block(
  found: Findings,
  scratch: Scratch,
  references: [Reference],
  x: Size,
  size: Size,
  edit marked: Marks,
) {
  proved require size <= lanes and x + size <= marked.width
  proved require scratch.ramps.size == marked.frames and scratch.gaps.frames == marked.frames
  proved require every lane in 0..size { 0 <= found.ends[lane] <= marked.frames }
  proved require references.is_empty() or references.size == size
  proved require every reference in references {
    every frame in reference.jumps { frame < marked.frames }
  }

  proved require every column in x..x + size {
    every frame in 0..marked.frames { marked.at(column, frame) == Mark {} }
  }

  claim marked.width == (old marked).width and marked.frames == (old marked).frames
  claim every column in 0..marked.width {
    every frame in 0..marked.frames {
      marked.at(column, frame)
        == if x <= column < x + size {
          mark_found(found, scratch, references, column - x, frame)
        } else {
          (old marked).at(column, frame)
        }
    }
  }

  for lane in 0..size {
    end = found.ends[lane]
    if (found.flags[lane] & flag_jump) == 0 {
      if end < marked.frames { marked.add(x + lane, end, []) }
    } else if references.is_empty() {
      marked.add(x + lane, end, jumps.cut_frames(scratch.ramps, scratch.gaps, lane, end))
    } else {
      marked.add(x + lane, end, references[lane].jumps)
    }
  }
}

pub proof fn block_is_marked_rightly(
  found: Findings,
  scratch: Scratch,
  stack: Stack,
  calibration: Calibration,
  options: Options,
  span: Span,
  references: [Reference],
  lane: Int,
  frame: Int,
) {
  require scratch.suits(stack, calibration), 0 <= lane < span.size, 0 <= frame < stack.frames
  require found.fits(scratch, stack, calibration, options, span, references)

  spec pixel = span.first + lane
  spec listed = listed_jumps(references, lane)
  spec kept = kept_of(stack, calibration, options, pixel, scratch.offsets, listed)

  claim mark_found(found, scratch, references, lane, frame)
    == mark_of(stack, calibration, pixel, kept, listed, frame)

  prove ends_at(stack, calibration, pixel, found.ends[lane])
}
