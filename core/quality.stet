// The bits of the flags image. The library only ever sets them, and bits 6 to 31 are the caller's.
// A reading's own flags share the first three, and the rest of its byte is the caller's.

// Set by the caller, to rule out a pixel, which is then unknown, or a single reading.
export const flag_do_not_use: u32 = 1

// A reading was saturated, so it and all the later ones were left out.
export const flag_saturated: u32 = 2

// A jump was found, and left out of the slope.
export const flag_jump: u32 = 4

// The pixel has no slope. Its slope and uncertainty are NaN.
export const flag_unknown: u32 = 8

// The pixel's calibration makes no sense, or gives a result that a float can't hold. The pixel is
// then unknown.
export const flag_bad_calibration: u32 = 16

// For at least one frame, the border had no usable rise to show the drift of this pixel's channel
// or row. The pixel is still fitted, with that part of the drift left in. With side columns but no
// top or bottom border, that includes every channel that has no side columns of its own, and a
// channel that wasn't measured takes the mean drift of those that were.
export const flag_drift_unmeasured: u32 = 32

// Whether every bit of `wanted` is set in `flags`.
pub spec fn has(flags: u32, wanted: u32) -> Bool { (flags & wanted) == wanted }

pub spec fn is_marked_unknown(slope: F32, uncertainty: F32, flags: u32) -> Bool {
  has(flags, flag_unknown) and slope.is_nan() and uncertainty.is_nan()
}

pub inline fn flag_if(condition: Bool, flag: u32) -> u32 {
  if condition { flag } else { 0 }
}
