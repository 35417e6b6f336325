// Which of a border pixel's rises count toward the drift, as terms for claims. None of this is
// built.

import ../core/block { PixelNoise }
import ../core/border { lit_width }
import ../core/inputs { Calibration, Stack }
import ../core/step { Step }
import ../core/usable { ends_rise }
import ./answer { is_listed, without_frames }
import ./levels { curve_of, item, lengths_of, rises_of }
import ./offsets { channel_at, offsets_of }
import ./outliers { has_jump, without_jumps }

// What the border is searched with. A pixel that has no read noise takes its item in `shown_noise`,
// or `usual_noise` if that's none.
pub spec data Search {
  estimate: List<Step>,
  usual_noise: F64,
  shown_noise: List<List<F64>>?,
  threshold: F64,
}

pub spec fn Search.noise(
  self,
  stack: Stack,
  calibration: Calibration,
  x: Int,
  y: Int,
) -> PixelNoise {
  at = if x < stack.layout.border.left { x } else { x - lit_width(stack.layout, y) }
  border_noise(
    calibration,
    y * stack.layout.width + x,
    @shown_noise?.get(y)?.get(at) else @usual_noise,
  )
}

pub spec fn Search.rises(self, stack: Stack, calibration: Calibration, x: Int, y: Int) -> [F64] {
  pixel = y * stack.layout.width + x
  offsets = offsets_of(@estimate, channel_at(stack.layout, x), y, stack.frames)
  rises_of(stack, calibration, curve_of(calibration, pixel).known_part(), offsets, pixel)
}

pub spec fn border_noise(calibration: Calibration, pixel: Int, fallback_noise: F64) -> PixelNoise {
  (gain, own) = (item(calibration.gain, pixel), item(calibration.read_noise, pixel))
  read_noise = if 0.0 < own < F64.infinity() { own } else { fallback_noise }
  PixelNoise {
    read_variance: read_noise * read_noise,
    counts_per_electron: if 0.0 < gain < F64.infinity() { 1.0 / gain } else { 0.0 },
  }
}

// Whether `jumps` has exactly the frames whose rises are usable, and are erased by this search.
pub spec fn Search.finds(
  self,
  stack: Stack,
  calibration: Calibration,
  x: Int,
  y: Int,
  jumps: [Size],
) -> Bool {
  opaque

  pixel = y * stack.layout.width + x
  noise = @noise(stack, calibration, x, y)
  (rises, lengths) = (@rises(stack, calibration, x, y), lengths_of(stack, pixel))
  every frame, rise in without_jumps(rises, lengths, noise, @threshold) {
    is_listed(jumps, frame)
      == (has_jump(rises, lengths, noise, @threshold)
        and ends_rise(stack, calibration, pixel, frame)
        and rise.is_nan())
  }
}

// With the estimate of the drift taken off, there's no jump in the rises that a border pixel keeps.
pub proof fn kept_rises_have_no_jump(
  search: Search,
  stack: Stack,
  calibration: Calibration,
  x: Int,
  y: Int,
  jumps: [Size],
) {
  require search.finds(stack, calibration, x, y, jumps)
  claim not has_jump(
    without_frames(search.rises(stack, calibration, x, y), jumps),
    lengths_of(stack, y * stack.layout.width + x),
    search.noise(stack, calibration, x, y),
    search.threshold,
  )

  rises = search.rises(stack, calibration, x, y)
  lengths = lengths_of(stack, y * stack.layout.width + x)
  noise = search.noise(stack, calibration, x, y)
  prove identical(
    without_frames(rises, jumps),
    without_jumps(rises, lengths, noise, search.threshold),
  )
}
