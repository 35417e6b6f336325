// Finds the border's jumps before the drift is measured, so that none of them gets into it.

import parallel

import ../rules/answer { is_listed }
import ../rules/offsets { channel_at }
import ../rules/outliers { without_jumps }
import ../rules/references { Search, border_noise }
import ./block { Noise, Span, lanes, ramp_of, widen }
import ./border {
  Reference, References, are_counted, column_of, covers, covers_row, find_references, rises_at,
}
import ./drift { Drift }
import ./gaps { Gaps, frame_before, frames_left }
import ./inputs { Calibration, Exposure, Options, is_positive }
import ./jumps
import ./linearity { Curves }
import ./pass { Pass }
import ./read_noise { ReadNoise }
import ./rises
import ./usable { ends_rise }

// A jump only shows once the drift is gone, so the search starts from the median, which hits on
// under half of a pool can't move far. They do move it to the edge of the noise, where unharmed
// pixels can look hit, so the search is made afresh with the mean of what the first one kept.
//
// That second search is final. If it were repeated until nothing changed, then under a drift that
// bends sharply, each row that was cut would skew the next one's pool, all the way down the
// frame.
pub fn measure_drift(
  exposure: Exposure,
  calibration: Calibration,
  options: Options,
  flags: [u32],
) -> Drift {
  from calibration
  proved require exposure.is_valid() and calibration.is_valid(exposure.area())
  proved require options.is_valid() and flags.size == exposure.area()

  spec calibrated = ReadNoise.given(exposure.layout(), calibration, flags)
  spec estimated = estimate_drift(exposure, calibration, options, flags, calibrated)

  claim result.covers(exposure) and are_counted(result.references, exposure, calibration, flags)

  // The references list just the jumps that show against the estimate, and the drift is made from
  // the rises that they have left.
  claim lists_jumps(result.references, exposure, calibration, Search {
    estimate: estimated.steps,
    usual_noise: calibrated.usual,
    shown_noise: estimated.noise.shown,
    threshold: options.jump_threshold,
  })

  claim identical(result, mean_drift(exposure, options, calibrated, result.references))

  // If the second search changed nothing, the estimate is the final drift, so no jump shows against
  // that either.
  claim result.references != estimated.references or identical(result.steps, estimated.steps)

  given = ReadNoise.given(exposure.layout(), calibration, flags)
  estimate = estimate_drift(exposure, calibration, options, flags, given)
  references = search(exposure, calibration, options, estimate, estimate.noise)
  mean_drift(exposure, options, given, references)
}

// The drift that the border's jumps are settled against.
pub fn estimate_drift(
  exposure: Exposure,
  calibration: Calibration,
  options: Options,
  flags: [u32],
  given: ReadNoise,
) -> Drift {
  from given
  proved require exposure.is_valid() and calibration.is_valid(exposure.area())
  proved require options.is_valid() and flags.size == exposure.area()
  proved require given.suits(exposure) and identical(given.own, calibration.read_noise)
  claim result.covers(exposure) and are_counted(result.references, exposure, calibration, flags)
  claim identical(result.noise.own, given.own) and identical(result.noise.usual, given.usual)
  claim identical(result, mean_drift(exposure, options, given, result.references))

  uncut = find_references(exposure, calibration, flags)
  rough = Drift.measure(exposure, options, given, uncut, :first_look)
  references = search(exposure, calibration, options, rough, given.measured(exposure, rough))
  mean_drift(exposure, options, given, references)
}

// The read noise that wasn't given is measured afresh from just these references' rises, or a jump
// that was cut from them could reach the drift through the pools' weights.
pub fn mean_drift(
  exposure: Exposure,
  options: Options,
  take given: ReadNoise,
  references: References,
) -> Drift {
  from given
  proved require exposure.is_valid() and options.is_valid() and covers(references, exposure)
  proved require given.suits(exposure)
  claim result.covers(exposure) and result.references == references
  claim identical(result.noise.own, given.own) and identical(result.noise.usual, given.usual)
  claim every before, step in result.steps {
    if exposure.has_only_sides() and frame_before(exposure, before + 1) is some(earlier) {
      step.shows_no_more_than(
        rises_at(references, exposure, earlier, before + 1),
        exposure.layout(),
      )
    }
  }

  pass = Pass.after_search(frames_left(exposure))
  first = Drift.measure(exposure, options, given, references, pass)
  noise = given.measured(exposure, first)
  if noise.shown is none { return first }

  Drift.measure(exposure, options, noise, references, pass)
}

pub spec fn lists_jumps(
  border: References,
  exposure: Exposure,
  calibration: Calibration,
  method: Search,
) -> Bool {
  opaque

  every y, row in border {
    every at, reference in row {
      method.finds(exposure, calibration, column_of(exposure, y, at), y, reference.jumps)
    }
  }
}

spec fn are_same_pixels(before: [Reference], after: [Reference]) -> Bool {
  before.size == after.size and every at in 0..after.size {
    after[at].pixel == before[at].pixel and after[at].end == before[at].end
  }
}

// Returns the border pixels, each with just the jumps that it shows when `drift` is subtracted.
pub fn search(
  exposure: Exposure,
  calibration: Calibration,
  options: Options,
  drift: Drift,
  noise: ReadNoise,
) -> References {
  proved require exposure.is_valid() and calibration.is_valid(exposure.area())
  proved require drift.covers(exposure)
  proved require noise.suits(exposure) and identical(noise.own, calibration.read_noise)
  claim covers(result, exposure)
  claim every y, row in result { are_same_pixels(drift.references[y], row) }
  claim lists_jumps(result, exposure, calibration, Search {
    estimate: drift.steps,
    usual_noise: noise.usual,
    shown_noise: noise.shown,
    threshold: options.jump_threshold,
  })

  parallel.filled_by(
    exposure.height,
    y => search_row(exposure, calibration, options, drift, noise, y),
  )
}

fn search_row(
  exposure: Exposure,
  calibration: Calibration,
  options: Options,
  drift: Drift,
  read_noise: ReadNoise,
  y: Size,
) -> List<Reference> {
  spec method = Search {
    estimate: drift.steps,
    usual_noise: read_noise.usual,
    shown_noise: read_noise.shown,
    threshold: options.jump_threshold,
  }

  proved require exposure.is_valid() and calibration.is_valid(exposure.area())
  proved require drift.covers(exposure) and y < exposure.height
  proved require read_noise.suits(exposure) and identical(read_noise.own, calibration.read_noise)
  claim covers_row(result, exposure, y) and are_same_pixels(drift.references[y], result)
  claim every at, reference in result {
    method.finds(exposure, calibration, column_of(exposure, y, at), y, reference.jumps)
  }

  var row = copy drift.references[y]
  var ramps = List.filled(exposure.frames, [0.0; lanes])
  var offsets = List.filled(exposure.frames, 0.0)
  var gaps = Gaps { frames: exposure.frames }
  var curves = Curves.new(calibration, calibration.gain.size)
  var at = 0
  while at < row.size {
    // The pixels to the left have their new lists of jumps.
    invariant 0 <= at <= row.size and every done in 0..at {
      method.finds(exposure, calibration, column_of(exposure, y, done), y, row[done].jumps)
    }

    x = exposure.border_column(y, at)
    span = Span { first: y * exposure.width + x, size: exposure.block_end(x, y) - x }
    _ = drift.offsets_into(edit offsets, exposure.channel_of(x), y)
    curves.load(calibration, calibration.gain.size, span)
    curves.drop_unknown_terms()
    gaps.load(exposure, span)
    ends = rises.read_into(edit ramps, exposure, calibration, curves, offsets, span, gaps)
    prove every lane in 0..span.size { column_of(exposure, y, at + lane) == x + lane }
    prove every lane in 0..span.size { channel_at(exposure, x + lane) == exposure.channel_of(x) }
    prove every lane in 0..span.size {
      identical(ramp_of(ramps, lane), method.rises(exposure, calibration, x + lane, y))
    }

    prove every lane in 0..span.size {
      every frame in 0..ramps.size {
        ends_rise(exposure, calibration, span.first + lane, frame)
          == (1 <= frame < ends[lane] and not gaps.of_lane(lane)[frame].is_nan())
      }
    }

    noise = load_noise(calibration, span, read_noise, y, at)
    prove every lane in 0..span.size {
      identical(noise.of_lane(lane), method.noise(exposure, calibration, x + lane, y))
    }

    has_jump = jumps.cut(edit ramps, gaps, noise, options.jump_threshold)
    for lane in 0..span.size {
      cut = if has_jump[lane] { jumps.cut_frames(ramps, gaps, lane, ends[lane]) } else { [] }
      prove method.finds(exposure, calibration, x + lane, y, cut)

      row[at + lane].jumps = cut
    }

    at += span.size
  }

  row
}

// A border pixel measures drift even with no calibration, so its jumps still have to be found. It
// sees no light, so it can do without a gain. The block starts at row `y`'s border pixel number
// `at`.
inline fn load_noise(
  calibration: Calibration,
  span: Span,
  read_noise: ReadNoise,
  y: Size,
  at: Size,
) -> Noise {
  proved require span.first + span.size <= min(calibration.gain.size, calibration.read_noise.size)
  proved require identical(read_noise.own, calibration.read_noise)
  proved require if read_noise.shown is some(shown) {
    y < shown.size and at + span.size <= shown[y].size
  }

  claim every lane in 0..span.size {
    pixel = span.first + lane
    stand_in = read_noise.shown?.get(y)?.get(at + lane) else read_noise.usual
    identical(result.of_lane(lane), border_noise(calibration, pixel, stand_in))
  }

  gain = widen(span.load(calibration.gain))
  var noise = Noise { read_variance: [0.0; lanes], counts_per_electron: [0.0; lanes] }
  for lane in 0..lanes {
    used = min(lane, span.size - 1)
    own = read_noise.of(span.first + used, y, at + used)
    noise.read_variance[lane] = own * own
    noise.counts_per_electron[lane] = if is_positive(gain[lane]) { 1.0 / gain[lane] } else { 0.0 }
  }

  noise
}
