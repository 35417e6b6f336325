// Laws about `fit`'s answers. Most compare two calls, to show which readings can't affect a pixel.
// None of this is built.

part proofs/two_calls

import ./core/border {
  Reference, References, are_counted, column_of, covers, find_references, have_same_rises,
  is_pixel_ruled_out, is_unseen, jumps_at, lit_width, rises_at,
}
import ./core/border_jumps { lists_jumps, search }
import ./core/drift { Drift, estimate_drift, mean_drift, measure_drift }
import ./core/gaps { frame_before, frames_left }
import ./core/inputs { Calibration, Options, Stack }
import ./core/pass { Pass }
import ./core/quality { flag_drift_unmeasured, has }
import ./core/read_noise { ReadNoise, same_noise }
import ./core/step
import ./core/usable {
  ends_rise, has_saturated, has_usable_pair, is_reading_ruled_out, is_usable, last_present,
  saturates, skips,
}
import ./ramps
import ./rules/answer { answer_at, finding, is_listed, kept_of }
import ./rules/fullness { fullness_at }
import ./rules/levels { Curve, curve_of, lengths_of, reading_of, rises_of }
import ./rules/offsets { channel_at, is_all_measured, offsets_of }
import ./rules/readings { mark_at }
import ./rules/references { Search }

// Whether two exposures differ in nothing but their readings, and how the same ones are ruled out.
pub spec fn are_alike(a: Stack, b: Stack) -> Bool {
  a.is_valid()
    and b.is_valid()
    and (a.layout, a.frames) == (b.layout, b.frames)
    and identical(a.frame_seconds, b.frame_seconds)
    and have_same_gaps(a, b)
}

pub spec fn have_same_gaps(a: Stack, b: Stack) -> Bool {
  opaque

  every pixel in 0..a.area() { have_same_gaps_at(a, b, pixel) }
}

pub spec fn have_same_gaps_at(a: Stack, b: Stack, pixel: Int) -> Bool {
  every frame in 0..a.frames {
    is_reading_ruled_out(a, pixel, frame) == is_reading_ruled_out(b, pixel, frame)
  }
}

// Whether a pixel has the same gaps and usable readings in both, and so first saturates in the same
// frame.
pub spec fn agree_at(a: Stack, b: Stack, calibration: Calibration, pixel: Int) -> Bool {
  opaque

  have_same_gaps_at(a, b, pixel) and every frame in 0..a.frames {
    is_usable(a, calibration, pixel, frame) == is_usable(b, calibration, pixel, frame)
      and (not is_usable(a, calibration, pixel, frame)
        or reading_of(a, pixel, frame) == reading_of(b, pixel, frame))
  }
}

pub spec fn borders_agree(a: Stack, b: Stack, calibration: Calibration, flags: [u32]) -> Bool {
  opaque

  every y in 0..a.layout.height {
    every x in 0..a.layout.width {
      a.layout.is_lit(x, y)
        or is_pixel_ruled_out(flags, y * a.layout.width + x)
        or agree_at(a, b, calibration, y * a.layout.width + x)
    }
  }
}

// A pixel's answer depends only on its own usable readings, and on those of the border
// pixels that aren't ruled out. So nothing from saturation onward, or in a reading that's ruled
// out, changes a bit of any image, and no hit on a lit or ruled-out pixel changes a bit of
// another's.
pub proof fn other_readings_are_ignored(
  a: Stack,
  b: Stack,
  calibration: Calibration,
  options: Options,
  flags: [u32],
  x: Size,
  y: Size,
  given: u32,
) {
  require are_alike(a, b),
    calibration.is_valid(a.area()),
    options.is_valid(),
    flags.size == a.area()
  require x < a.layout.width, y < a.layout.height
  require borders_agree(a, b, calibration, flags),
    agree_at(a, b, calibration, y * a.layout.width + x)
  claim identical(
    answer_at(a, calibration, options, measure_drift(a, calibration, options, flags), x, y, given),
    answer_at(b, calibration, options, measure_drift(b, calibration, options, flags), x, y, given),
  )

  claim every frame in 0..a.frames {
    mark_at(a, calibration, options, measure_drift(a, calibration, options, flags), x, y, frame)
      == mark_at(
        b,
        calibration,
        options,
        measure_drift(b, calibration, options, flags),
        x,
        y,
        frame,
      )
  }

  noise = ReadNoise.given(a.layout, calibration, flags)
  same_estimate(a, b, calibration, options, flags, noise)
  estimate = estimate_drift(a, calibration, options, flags, noise)
  first = measure_drift(a, calibration, options, flags)
  second = measure_drift(b, calibration, options, flags)
  method = Search {
    estimate: estimate.steps,
    usual_noise: noise.usual,
    shown_noise: estimate.noise.shown,
    threshold: options.jump_threshold,
  }

  same_after_search(a, b, calibration, flags, method, first.references, second.references)
  same_mean_drift(a, b, options, noise, first.references, second.references)
  same_lists(a, b, calibration, method, first.references, second.references, x, y)
  same_answer(a, b, calibration, options, first, second, x, y, given)
}

// What a ruled-out reading holds changes nothing that's written for any pixel. Nor does it matter
// which means ruled it out, or what other bits a reading's flags have.
pub proof fn ruled_out_readings_are_ignored(
  a: Stack,
  b: Stack,
  calibration: Calibration,
  options: Options,
  flags: [u32],
  x: Size,
  y: Size,
  given: u32,
) {
  require are_alike(a, b),
    calibration.is_valid(a.area()),
    options.is_valid(),
    flags.size == a.area()
  require x < a.layout.width, y < a.layout.height
  require every pixel in 0..a.area() { reads_alike(a, b, pixel) }
  claim identical(
    answer_at(a, calibration, options, measure_drift(a, calibration, options, flags), x, y, given),
    answer_at(b, calibration, options, measure_drift(b, calibration, options, flags), x, y, given),
  )

  claim every frame in 0..a.frames {
    mark_at(a, calibration, options, measure_drift(a, calibration, options, flags), x, y, frame)
      == mark_at(
        b,
        calibration,
        options,
        measure_drift(b, calibration, options, flags),
        x,
        y,
        frame,
      )
  }

  prove every pixel in 0..a.area() { agree_at(a, b, calibration, pixel) } by {
    alike_readings_agree(a, b, calibration, pixel)
  }

  other_readings_are_ignored(a, b, calibration, options, flags, x, y, given)
}

// Whether a pixel reads the same in both, wherever it isn't ruled out.
pub spec fn reads_alike(a: Stack, b: Stack, pixel: Int) -> Bool {
  every frame in 0..a.frames {
    is_reading_ruled_out(a, pixel, frame)
      or reading_of(a, pixel, frame) == reading_of(b, pixel, frame)
  }
}

// A pixel's fullness depends only on its own usable readings, and on whether it saturated. So
// neither another pixel's readings, nor what it holds where it's ruled out or from saturation
// onward, can change a bit of it.
pub proof fn fullness_ignores_other_readings(
  a: Stack,
  b: Stack,
  calibration: Calibration,
  pixel: Size,
) {
  require a.frames == b.frames, agree_at(a, b, calibration, pixel)
  claim identical(fullness_at(a, calibration, pixel), fullness_at(b, calibration, pixel))

  same_saturation(a, b, calibration, pixel)
}

// What a call writes, apart from fullness.
pub data Written {
  reading_flags: List<u8>,
  slope: List<F32>,
  uncertainty: List<F32>,
  flags: List<u32>,
}

// Asking for fullness changes nothing else that's written.
pub fn fullness_changes_nothing_else(
  exposure: ramps.Exposure,
  calibration: Calibration,
  options: Options,
  lost_frames: [Bool],
  before: Written,
  edit fullness: [F32],
) -> ProofOnly<Bool> {
  claim result

  var asked = copy before, unasked = copy before
  ramps.fit_with_fullness(
    exposure,
    calibration,
    options,
    lost_frames,
    edit asked.reading_flags,
    edit asked.slope,
    edit asked.uncertainty,
    edit asked.flags,
    edit fullness,
  ) catch _ {
    return proof_only(identical(asked, before))
  }

  ramps.fit_readings(
    exposure,
    calibration,
    options,
    lost_frames,
    edit unasked.reading_flags,
    edit unasked.slope,
    edit unasked.uncertainty,
    edit unasked.flags,
  ) catch _ {
    return proof_only(false)
  }

  proof_only(identical(asked, unasked))
}

pub spec fn give_same_rises(a: Stack, b: Stack, first: References, second: References) -> Bool {
  opaque

  are_alike(a, b) and covers(first, a) and covers(second, b) and every y, row in first {
    every at, reference in row { have_same_rises(a, b, reference, second[y][at]) }
  }
}

// The drift depends on the readings only by way of `Reference.rise`, which a listed jump never is.
pub proof fn same_steps(
  a: Stack,
  b: Stack,
  options: Options,
  noise: ReadNoise,
  first: References,
  second: References,
  pass: Pass,
) {
  require are_alike(a, b), options.is_valid(), covers(first, a), covers(second, b)
  require noise.suits(a.layout), give_same_rises(a, b, first, second)
  claim identical(
    Drift.measure(a, options, noise, first, pass).steps,
    Drift.measure(b, options, noise, second, pass).steps,
  )

  same_frames(a, b)
  prove every frame in 0..a.frames {
    every earlier in 0..frame {
      identical(rises_at(first, a, earlier, frame), rises_at(second, b, earlier, frame))
    }
  }
}

// So does the noise that they show, and with it the whole of a mean drift.
pub proof fn same_mean_drift(
  a: Stack,
  b: Stack,
  options: Options,
  given: ReadNoise,
  first: References,
  second: References,
) {
  require are_alike(a, b), options.is_valid(), covers(first, a), covers(second, b)
  require given.suits(a.layout), give_same_rises(a, b, first, second)
  claim identical(
    mean_drift(a, options, given, first).steps,
    mean_drift(b, options, given, second).steps,
  )

  claim identical(
    mean_drift(a, options, given, first).noise,
    mean_drift(b, options, given, second).noise,
  )

  same_frames(a, b)
  pass = Pass.after_search(frames_left(a))
  same_steps(a, b, options, given, first, second, pass)
  drift = Drift.measure(a, options, given, first, pass)
  same_noise(a, b, given, drift, Drift.measure(b, options, given, second, pass))
  same_steps(a, b, options, given.measured(a, drift), first, second, pass)
}

// Whether a pixel is in the border, and has a rise from the `earlier` frame to this one that's
// usable and wasn't cut.
pub spec fn shows_drift(
  stack: Stack,
  calibration: Calibration,
  flags: [u32],
  references: References,
  x: Int,
  y: Int,
  earlier: Int,
  frame: Int,
) -> Bool {
  jumps_at(references, stack.layout, x, y) is some(jumps)
    and not is_listed(jumps, frame)
    and not is_pixel_ruled_out(flags, y * stack.layout.width + x)
    and is_usable(stack, calibration, y * stack.layout.width + x, earlier)
    and is_usable(stack, calibration, y * stack.layout.width + x, frame)
}

// With side columns but no top or bottom border, a pixel is flagged if there are any two frames,
// with only skipped ones between them, whose drift no pixel of its channel shows.
pub proof fn unseen_drift_is_flagged(
  stack: Stack,
  calibration: Calibration,
  options: Options,
  flags: [u32],
  x: Size,
  y: Size,
  earlier: Size,
  frame: Size,
  given: u32,
) {
  require stack.is_valid(),
    calibration.is_valid(stack.area()),
    options.is_valid(),
    flags.size == stack.area()
  require stack.layout.border.top + stack.layout.border.bottom == 0,
    stack.layout.border.left + stack.layout.border.right > 0
  require x < stack.layout.width, y < stack.layout.height, earlier < frame < stack.frames
  require not skips(stack, earlier), not skips(stack, frame)
  require every between in earlier + 1..frame { skips(stack, between) }

  spec drift = measure_drift(stack, calibration, options, flags)

  require every row in 0..stack.layout.height {
    every column in 0..stack.layout.width {
      channel_at(stack.layout, column) != channel_at(stack.layout, x)
        or not shows_drift(stack, calibration, flags, drift.references, column, row, earlier, frame)
    }
  }

  claim has(answer_at(stack, calibration, options, drift, x, y, given).flags, flag_drift_unmeasured)

  channel = channel_at(stack.layout, x)
  prove frame_before(stack, frame) == earlier
  rises = rises_at(drift.references, stack, earlier, frame)
  prove every row, line in rises {
    every at, rise in line {
      rise is none or channel_at(stack.layout, column_of(stack.layout, row, at)) != channel
    }
  } by {
    rise_shows_drift(stack, calibration, flags, drift.references, row, at, earlier, frame)
  }

  prove is_unseen(rises, stack.layout, channel)
  step = drift.steps[frame - 1]
  noise = ReadNoise.given(stack.layout, calibration, flags)
  prove identical(drift, mean_drift(stack, options, noise, drift.references))
  prove step.shows_no_more_than(rises, stack.layout)
  unmeasured_is_flagged(stack, calibration, options, drift, x, y, given)
}

proof fn rise_shows_drift(
  stack: Stack,
  calibration: Calibration,
  flags: [u32],
  references: References,
  y: Size,
  at: Size,
  earlier: Size,
  frame: Size,
) {
  require stack.is_valid(),
    covers(references, stack),
    are_counted(references, stack, calibration, flags)
  require y < references.size, at < references[y].size, earlier < frame
  claim 0 <= column_of(stack.layout, y, at) < stack.layout.width
  claim references[y][at].rise(stack, earlier, frame) is none
    or shows_drift(
      stack,
      calibration,
      flags,
      references,
      column_of(stack.layout, y, at),
      y,
      earlier,
      frame,
    )
}

proof fn unmeasured_is_flagged(
  stack: Stack,
  calibration: Calibration,
  options: Options,
  drift: Drift,
  x: Size,
  y: Size,
  given: u32,
) {
  require not is_all_measured(drift.steps, channel_at(stack.layout, x), y)
  claim has(answer_at(stack, calibration, options, drift, x, y, given).flags, flag_drift_unmeasured)
}
