// Searches the border for jumps before the final drift is measured, so that none gets into it.

import parallel

import ../rules/offsets { channel_at }
import ../rules/references { Search, border_noise }
import ./block { Noise, Span, lanes, ramp_of, widen }
import ./border { Reference, References, column_of, covers, covers_row }
import ./drift { Drift }
import ./gaps { Gaps }
import ./inputs { Calibration, Exposure, Options, is_positive }
import ./jumps
import ./linearity { Curves }
import ./read_noise { ReadNoise }
import ./rises
import ./usable { ends_rise }

pub spec fn lists_jumps(
  border: References,
  exposure: Exposure,
  calibration: Calibration,
  method: Search,
) -> Bool {
  opaque

  every y, row in border {
    every at, reference in row {
      method.finds(exposure, calibration, column_of(exposure, y, at), y, reference.jumps)
    }
  }
}

spec fn are_same_pixels(before: [Reference], after: [Reference]) -> Bool {
  before.size == after.size and every at in 0..after.size {
    after[at].pixel == before[at].pixel and after[at].end == before[at].end
  }
}

// Returns the border pixels, each with just the jumps that it shows when `drift` is subtracted.
pub fn search(
  exposure: Exposure,
  calibration: Calibration,
  options: Options,
  drift: Drift,
  noise: ReadNoise,
) -> References {
  proved require exposure.is_valid() and calibration.is_valid(exposure.area())
  proved require drift.covers(exposure)
  proved require noise.suits(exposure) and identical(noise.own, calibration.read_noise)
  claim covers(result, exposure)
  claim every y, row in result { are_same_pixels(drift.references[y], row) }
  claim lists_jumps(result, exposure, calibration, Search {
    estimate: drift.steps,
    usual_noise: noise.usual,
    shown_noise: noise.shown,
    threshold: options.jump_threshold,
  })

  parallel.filled_by(
    exposure.height,
    y => search_row(exposure, calibration, options, drift, noise, y),
  )
}

fn search_row(
  exposure: Exposure,
  calibration: Calibration,
  options: Options,
  drift: Drift,
  read_noise: ReadNoise,
  y: Size,
) -> List<Reference> {
  spec method = Search {
    estimate: drift.steps,
    usual_noise: read_noise.usual,
    shown_noise: read_noise.shown,
    threshold: options.jump_threshold,
  }

  proved require exposure.is_valid() and calibration.is_valid(exposure.area())
  proved require drift.covers(exposure) and y < exposure.height
  proved require read_noise.suits(exposure) and identical(read_noise.own, calibration.read_noise)
  claim covers_row(result, exposure, y) and are_same_pixels(drift.references[y], result)
  claim every at, reference in result {
    method.finds(exposure, calibration, column_of(exposure, y, at), y, reference.jumps)
  }

  var row = copy drift.references[y]
  var ramps = List.filled(exposure.frames, [0.0; lanes])
  var offsets = List.filled(exposure.frames, 0.0)
  var gaps = Gaps { frames: exposure.frames }
  var curves = Curves.new(calibration, calibration.gain.size)
  var at = 0
  while at < row.size {
    // The pixels to the left have their new lists of jumps.
    invariant 0 <= at <= row.size and every done in 0..at {
      method.finds(exposure, calibration, column_of(exposure, y, done), y, row[done].jumps)
    }

    x = exposure.border_column(y, at)
    span = Span { first: y * exposure.width + x, size: exposure.block_end(x, y) - x }
    _ = drift.offsets_into(edit offsets, exposure.channel_of(x), y)
    curves.load(calibration, calibration.gain.size, span)
    curves.drop_unknown_terms()
    gaps.load(exposure, span)
    ends = rises.read_into(edit ramps, exposure, calibration, curves, offsets, span, gaps)
    prove every lane in 0..span.size { column_of(exposure, y, at + lane) == x + lane }
    prove every lane in 0..span.size { channel_at(exposure, x + lane) == exposure.channel_of(x) }
    prove every lane in 0..span.size {
      identical(ramp_of(ramps, lane), method.rises(exposure, calibration, x + lane, y))
    }

    prove every lane in 0..span.size {
      every frame in 0..ramps.size {
        ends_rise(exposure, calibration, span.first + lane, frame)
          == (1 <= frame < ends[lane] and not gaps.of_lane(lane)[frame].is_nan())
      }
    }

    noise = load_noise(calibration, span, read_noise, y, at)
    prove every lane in 0..span.size {
      identical(noise.of_lane(lane), method.noise(exposure, calibration, x + lane, y))
    }

    has_jump = jumps.cut(edit ramps, gaps, noise, options.jump_threshold)
    for lane in 0..span.size {
      cut = if has_jump[lane] { jumps.cut_frames(ramps, gaps, lane, ends[lane]) } else { [] }
      prove method.finds(exposure, calibration, x + lane, y, cut)

      row[at + lane].jumps = cut
    }

    at += span.size
  }

  row
}

// A border pixel measures drift even with no calibration, so its jumps still have to be found. It
// sees no light, so it can do without a gain. The block starts at row `y`'s border pixel number
// `at`.
inline fn load_noise(
  calibration: Calibration,
  span: Span,
  read_noise: ReadNoise,
  y: Size,
  at: Size,
) -> Noise {
  proved require span.first + span.size <= min(calibration.gain.size, calibration.read_noise.size)
  proved require identical(read_noise.own, calibration.read_noise)
  proved require if read_noise.shown is some(shown) {
    y < shown.size and at + span.size <= shown[y].size
  }

  claim every lane in 0..span.size {
    pixel = span.first + lane
    stand_in = read_noise.shown?.get(y)?.get(at + lane) else read_noise.usual
    identical(result.of_lane(lane), border_noise(calibration, pixel, stand_in))
  }

  gain = widen(span.load(calibration.gain))
  var noise = Noise { read_variance: [0.0; lanes], counts_per_electron: [0.0; lanes] }
  for lane in 0..lanes {
    used = min(lane, span.size - 1)
    own = read_noise.of(span.first + used, y, at + used)
    noise.read_variance[lane] = own * own
    noise.counts_per_electron[lane] = if is_positive(gain[lane]) { 1.0 / gain[lane] } else { 0.0 }
  }

  noise
}
