// Writes what was found for a block into the caller's images.

import ../rules/answer { Answer }
import ./block { lanes }
import ./block_fit { Findings }
import ./quality {
  flag_do_not_use, flag_drift_unmeasured, flag_if, flag_unknown, has, is_marked_unknown,
}

// The last three arguments are the block's part of each image. A pixel that's unknown gets no
// numbers.
pub fn write(
  found: Findings,
  is_drift_measured: Bool,
  edit slope: [F32],
  edit uncertainty: [F32],
  edit flags: [u32],
) {
  require flags.size <= lanes, slope.size == flags.size, uncertainty.size == flags.size
  claim every lane in 0..flags.size { has(flags[lane], (old flags)[lane]) }
  claim every lane in 0..flags.size {
    if has(found.flags[lane], flag_unknown) or has((old flags)[lane], flag_do_not_use) {
      is_marked_unknown(slope[lane], uncertainty[lane], flags[lane])
    } else {
      identical(slope[lane], found.slope[lane])
        and identical(uncertainty[lane], found.uncertainty[lane])
    }
  }

  claim every lane in 0..flags.size {
    identical(
      Answer { slope: slope[lane], uncertainty: uncertainty[lane], flags: flags[lane] },
      found.of_lane(lane).reported((old flags)[lane], is_drift_measured),
    )
  }

  for lane in 0..flags.size {
    added = found.flags[lane]
      | flag_if((flags[lane] & flag_do_not_use) != 0, flag_unknown)
      | flag_if(not is_drift_measured, flag_drift_unmeasured)
    is_unknown = (added & flag_unknown) != 0
    slope[lane] = if is_unknown { F32.nan() } else { found.slope[lane] }
    uncertainty[lane] = if is_unknown { F32.nan() } else { found.uncertainty[lane] }
    flags[lane] |= added
  }
}
