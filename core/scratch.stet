// Space that each block of a row uses in turn, whether it's being fitted or searched for the
// border's jumps.

import ./block { Numbers, Span, lanes }
import ./gaps { Gaps }
import ./inputs { Calibration, Stack }
import ./linearity { Curves }
import ./rises

// The lists have an item for each frame. `offsets` has the drift, which a channel's blocks share.
pub data Scratch { ramps: List<Numbers>, offsets: List<F64>, gaps: Gaps, curves: Curves }

pub spec fn Scratch.suits(self, stack: Stack, calibration: Calibration) -> Bool {
  @ramps.size == stack.frames
    and @offsets.size == stack.frames
    and @gaps.frames == stack.frames
    and @curves.suit(calibration, stack.area())
}

pub fn Scratch.new(stack: Stack, calibration: Calibration) -> Scratch {
  proved require stack.is_valid() and calibration.is_valid(stack.area())
  claim result.suits(stack, calibration)

  Scratch {
    ramps: List.filled(stack.frames, [0.0; lanes]),
    offsets: List.filled(stack.frames, 0.0),
    gaps: Gaps { frames: stack.frames },
    curves: Curves.new(calibration, calibration.gain.size),
  }
}

// Loads a block's curves and gaps.
pub inline fn Scratch.load(edit self, stack: Stack, calibration: Calibration, span: Span) {
  proved require stack.is_valid() and calibration.is_valid(stack.area())
  proved require span.first + span.size <= stack.area() and @suits(stack, calibration)

  @curves.load(calibration, calibration.gain.size, span)
  @gaps.load(stack, span)
}

// Fills `ramps` with the rises of the block that was loaded. Returns where each pixel's ramp ends.
pub inline fn Scratch.read_rises(
  edit self,
  stack: Stack,
  calibration: Calibration,
  span: Span,
) -> [Int; lanes] {
  proved require stack.is_valid() and calibration.is_valid(stack.area())
  proved require span.first + span.size <= stack.area() and @suits(stack, calibration)
  proved require @gaps.are_of(stack, span)

  rises.read_into(edit @ramps, stack, calibration, @curves, @offsets, span, @gaps)
}
