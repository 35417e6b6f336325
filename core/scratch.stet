// Space that each block of a row uses in turn, whether it's being fitted or searched for the
// border's jumps.

import ./block { Numbers, Span, lanes }
import ./gaps { Gaps }
import ./inputs { Calibration, Exposure }
import ./linearity { Curves }
import ./rises

// The lists have an item for each frame. `offsets` has the drift, which a channel's blocks share.
pub data Scratch { ramps: List<Numbers>, offsets: List<F64>, gaps: Gaps, curves: Curves }

pub spec fn Scratch.suits(self, exposure: Exposure, calibration: Calibration) -> Bool {
  @ramps.size == exposure.frames
    and @offsets.size == exposure.frames
    and @gaps.frames == exposure.frames
    and @curves.suit(calibration, exposure.area())
}

pub fn Scratch.new(exposure: Exposure, calibration: Calibration) -> Scratch {
  proved require exposure.is_valid() and calibration.is_valid(exposure.area())
  claim result.suits(exposure, calibration)

  Scratch {
    ramps: List.filled(exposure.frames, [0.0; lanes]),
    offsets: List.filled(exposure.frames, 0.0),
    gaps: Gaps { frames: exposure.frames },
    curves: Curves.new(calibration, calibration.gain.size),
  }
}

// Loads a block's curves and gaps.
pub inline fn Scratch.load(edit self, exposure: Exposure, calibration: Calibration, span: Span) {
  proved require exposure.is_valid() and calibration.is_valid(exposure.area())
  proved require span.first + span.size <= exposure.area() and @suits(exposure, calibration)

  @curves.load(calibration, calibration.gain.size, span)
  @gaps.load(exposure, span)
}

// Fills `ramps` with the rises of the block that was loaded. Returns where each pixel's ramp ends.
pub inline fn Scratch.read_rises(
  edit self,
  exposure: Exposure,
  calibration: Calibration,
  span: Span,
) -> [Int; lanes] {
  proved require exposure.is_valid() and calibration.is_valid(exposure.area())
  proved require span.first + span.size <= exposure.area() and @suits(exposure, calibration)
  proved require @gaps.are_of(exposure, span)

  rises.read_into(edit @ramps, exposure, calibration, @curves, @offsets, span, @gaps)
}
