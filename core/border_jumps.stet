// Searches the border for jumps before the final drift is measured, so that none gets into it.
// The fit then cuts just those jumps from the border's own ramps.

import parallel

import ../rules/answer { without_frames }
import ../rules/offsets { channel_at }
import ../rules/references { Search }
import ./block { Numbers, Span, blank, lanes, ramp_of }
import ./block_noise { noise_for_border_search }
import ./border { Reference, References, column_of, covers, covers_row }
import ./drift { Drift }
import ./inputs { Calibration, Options, Stack }
import ./jumps
import ./read_noise { ReadNoise }
import ./scratch { Scratch }
import ./usable { ends_rise }

pub spec fn lists_jumps(
  border: References,
  stack: Stack,
  calibration: Calibration,
  method: Search,
) -> Bool {
  opaque

  every y, row in border {
    every at, reference in row {
      method.finds(stack, calibration, column_of(stack.layout, y, at), y, reference.jumps)
    }
  }
}

spec fn are_same_pixels(before: [Reference], after: [Reference]) -> Bool {
  before.size == after.size and every at in 0..after.size {
    after[at].pixel == before[at].pixel and after[at].end == before[at].end
  }
}

// Returns the border pixels, each with just the jumps that it shows when `drift` is subtracted.
pub fn search(
  stack: Stack,
  calibration: Calibration,
  options: Options,
  drift: Drift,
  noise: ReadNoise,
) -> References {
  proved require stack.is_valid() and calibration.is_valid(stack.area())
  proved require drift.covers(stack)
  proved require noise.suits(stack.layout) and identical(noise.own, calibration.read_noise)
  claim covers(result, stack)
  claim every y, row in result { are_same_pixels(drift.references[y], row) }
  claim lists_jumps(result, stack, calibration, Search {
    estimate: drift.steps,
    usual_noise: noise.usual,
    shown_noise: noise.shown,
    threshold: options.jump_threshold,
  })

  parallel.filled_by(
    stack.layout.height,
    y => search_row(stack, calibration, options, drift, noise, y),
  )
}

fn search_row(
  stack: Stack,
  calibration: Calibration,
  options: Options,
  drift: Drift,
  read_noise: ReadNoise,
  y: Size,
) -> List<Reference> {
  spec method = Search {
    estimate: drift.steps,
    usual_noise: read_noise.usual,
    shown_noise: read_noise.shown,
    threshold: options.jump_threshold,
  }

  proved require stack.is_valid() and calibration.is_valid(stack.area())
  proved require drift.covers(stack) and y < stack.layout.height
  proved require read_noise.suits(stack.layout)
    and identical(read_noise.own, calibration.read_noise)
  claim covers_row(result, stack, y) and are_same_pixels(drift.references[y], result)
  claim every at, reference in result {
    method.finds(stack, calibration, column_of(stack.layout, y, at), y, reference.jumps)
  }

  var row = copy drift.references[y], scratch = Scratch.new(stack, calibration), at = 0
  while at < row.size {
    // The pixels to the left have their new lists of jumps.
    invariant 0 <= at <= row.size and every done in 0..at {
      method.finds(stack, calibration, column_of(stack.layout, y, done), y, row[done].jumps)
    }

    x = stack.layout.border_column(y, at)
    span = Span { first: y * stack.layout.width + x, size: stack.layout.block_end(x, y) - x }
    _ = drift.offsets_into(edit scratch.offsets, stack.layout.channel_of(x), y)
    scratch.load(stack, calibration, span)
    scratch.curves.drop_unknown_terms()
    ends = scratch.read_rises(stack, calibration, span)
    prove every lane in 0..span.size { column_of(stack.layout, y, at + lane) == x + lane }
    prove every lane in 0..span.size {
      channel_at(stack.layout, x + lane) == stack.layout.channel_of(x)
    }

    prove every lane in 0..span.size {
      identical(ramp_of(scratch.ramps, lane), method.rises(stack, calibration, x + lane, y))
    }

    prove every lane in 0..span.size {
      every frame in 0..scratch.ramps.size {
        ends_rise(stack, calibration, span.first + lane, frame)
          == (1 <= frame < ends[lane] and not scratch.gaps.of_lane(lane)[frame].is_nan())
      }
    }

    noise = noise_for_border_search(calibration, span, read_noise, y, at)
    prove every lane in 0..span.size {
      identical(noise.of_lane(lane), method.noise(stack, calibration, x + lane, y))
    }

    has_jump = jumps.cut(edit scratch.ramps, scratch.gaps, noise, options.jump_threshold)
    for lane in 0..span.size {
      cut = if has_jump[lane] {
        jumps.cut_frames(scratch.ramps, scratch.gaps, lane, ends[lane])
      } else {
        []
      }

      prove method.finds(stack, calibration, x + lane, y, cut)

      row[at + lane].jumps = cut
    }

    at += span.size
  }

  row
}

pub spec fn lacks_jumps(ramps: [Numbers], references: [Reference]) -> Bool {
  references.size <= lanes and every lane in 0..references.size {
    every frame in references[lane].jumps { frame < ramps.size and ramps[frame][lane].is_nan() }
  }
}

// Blanks the jumps that a search listed for a block's pixels. Returns which had any.
pub fn cut_known_jumps(edit ramps: [Numbers], references: [Reference]) -> [Bool; lanes] {
  proved require references.size <= lanes
  proved require every reference in references {
    every frame in reference.jumps { frame < ramps.size }
  }

  claim lacks_jumps(ramps, references) and jumps.only_blanked(old ramps, ramps)
  claim every lane in 0..references.size {
    identical(
      ramp_of(ramps, lane),
      without_frames(ramp_of(old ramps, lane), references[lane].jumps),
    )
  }

  claim every lane in 0..references.size { result[lane] == (references[lane].jumps.size > 0) }

  var has_jump = [false; lanes]
  for lane, reference in references {
    for done, jump in reference.jumps {
      invariant every frame in 0..ramps.size {
        every other in 0..lanes {
          is_cut = (other < lane and references[other].jumps.has(frame))
            or (other == lane and reference.jumps[..done].has(frame))
          identical(ramps[frame][other], if is_cut { blank } else { (old ramps)[frame][other] })
        }
      }

      ramps[jump][lane] = blank
    }

    has_jump[lane] = not reference.jumps.is_empty()
  }

  has_jump
}
