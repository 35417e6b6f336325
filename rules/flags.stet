// What each flag means to the caller, said without the fit's arithmetic. None of this is built.

import ../core/drift { Drift }
import ../core/inputs { Calibration, Options, Stack }
import ../core/quality {
  flag_bad_calibration, flag_do_not_use, flag_saturated, flag_unknown, has, is_marked_unknown,
}
import ../core/usable { has_usable_pair, saturates }
import ./answer { Answer, answer_at, has_gain_and_noise }

// `do_not_use`, and bits 6 to 31.
const callers_bits: u32 = 0xffff_ffc1

// `given` is the flags that the caller passed in.
pub spec fn is_flagged_rightly(
  stack: Stack,
  calibration: Calibration,
  pixel: Int,
  given: u32,
  answer: Answer,
) -> Bool {
  opaque

  Answer { slope, uncertainty, flags } = answer
  is_calibrated = has_gain_and_noise(calibration, pixel)
  can_be_fitted =
    is_calibrated and has_usable_pair(stack, calibration, pixel) and not has(given, flag_do_not_use)
  is_fitted = slope.is_finite()
    and uncertainty.is_finite()
    and has(flags, flag_unknown) == has(given, flag_unknown)
    and has(flags, flag_bad_calibration) == has(given, flag_bad_calibration)

  (flags & callers_bits) == (given & callers_bits)
    and has(flags, flag_saturated)
      == (has(given, flag_saturated) or saturates(stack, calibration, pixel))
    and (is_calibrated or has(flags, flag_bad_calibration))
    and if can_be_fitted {
      // `finding` allows that flag here only if the result isn't a finite float.
      is_fitted or has(flags, flag_bad_calibration)
    } else {
      is_marked_unknown(slope, uncertainty, flags)
    }
}

pub proof fn answer_is_flagged_rightly(
  stack: Stack,
  calibration: Calibration,
  options: Options,
  drift: Drift,
  x: Int,
  y: Int,
  given: u32,
) {
  claim is_flagged_rightly(
    stack,
    calibration,
    y * stack.layout.width + x,
    given,
    answer_at(stack, calibration, options, drift, x, y, given),
  )
}
