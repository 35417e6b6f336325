// Draws stripes that lose some of their side pixels, and compares the fit with what was put in.

import random

import ../core/layout { Border, Layout }
import ../core/quality { flag_drift_unmeasured }
import ./drawing { light, lit_scene }
import ./scene { Scene }

// A side may be missing, or span several channels. Nothing drifts yet, and there's no noise.
fn still_stripe(edit rng: random.Rng) -> Scene {
  channels = rng.between(2, 6)
  (width, height, frames) = (channels * rng.between(2, 4), rng.between(1, 40), rng.between(2, 6))
  sides = rng.between(1, min(width - 1, 10))
  left = rng.between(0, sides)
  border = Border { left, right: sides - left }
  lit_scene(Layout { width, height, border, channels }, frames)
}

// Pixels are ruled out or saturate. A channel may lose all of its pool at once. Until then it keeps
// one row that all channels share, and that may be the only one. Returns the first frame in which
// each pixel has no rise to give, which is 0 if it's lit.
fn lose_side_pixels(edit scene: Scene, edit rng: random.Rng) -> List<Int> {
  (frames, whole) = (scene.frames, rng.below(scene.height))
  var ends = List.filled(scene.flags.size, 0)
  for channel in 0..scene.channels {
    last = if rng.chance(0.2) { rng.below(frames) } else { frames }
    (above, below) = (rng.between(0, 2), rng.between(0, 2))
    for pixel in 0..ends.size {
      (x, y) = (pixel % scene.width, pixel / scene.width)
      if scene.is_lit(x, y) or scene.channel_of(x) != channel { continue }

      is_lost = y != whole and rng.below(2) < if y < whole { above } else { below }
      end = if is_lost { rng.between(0, max(last - 1, 0)) } else { last }
      ends[pixel] = end
      if end == 0 {
        scene.lose(pixel, :pixel_ruled_out)
      } else if end < frames {
        scene.lose(pixel, :saturated(end))
      }
    }
  }

  ends
}

fn expect_true_slopes(seed: u64) {
  var rng = random.new(seed)
  var scene = still_stripe(edit rng)
  (width, frames, channels) = (scene.width, scene.frames, scene.channels)

  // Any mean of the channels' drifts is a whole number. Rows only drift if they aren't smoothed.
  by_channel = List.filled_by(frames, _ => List.filled_by(channels, _ => 60 * rng.between(-15, 15)))
  scene.options.row_smoothing = if rng.chance(0.7) { 0 } else { rng.between(1, 5) }
  (tilt, most) = if scene.options.row_smoothing == 0 { (rng.between(0, 8), 6) } else { (0, 0) }
  by_row = List.filled_by(frames, frame => {
    List.filled_by(scene.height, y => tilt * y * frame + rng.between(-most, most))
  })

  scene.add((frame, x, y) => by_channel[frame][x * channels / width] + by_row[frame][y])
  ends = lose_side_pixels(edit scene, edit rng)
  shown = List.filled_by(frames, frame => {
    List.filled_by(ends.size, pixel => pixel).filter(pixel => frame < ends[pixel])
  })

  // What each channel's lit pixels should read, once all that can be known is taken off.
  var ramps = List.filled(channels, List.filled(1, 30_000))
  var is_measured = List.filled(channels, true)
  for frame in 1..frames {
    measured = Set.of(shown[frame].map(pixel => scene.channel_of(pixel % width))).keys()
    steps = List.filled_by(channels, at => by_channel[frame][at] - by_channel[frame - 1][at])
    mean = measured.sum(at => steps[at]) / max(measured.size, 1)
    for channel, step in steps {
      if not measured.has(channel) { is_measured[channel] = false }
      left_in = if measured.has(channel) { 0 } else { step - mean }
      ramps[channel].push(ramps[channel][frame - 1] + light + left_in)
    }
  }

  // What's left in is no jump to a pixel this noisy, so no tie decides which rise is cut.
  for pixel in 0..ends.size {
    (x, y) = (pixel % width, pixel / width)
    if scene.is_lit(x, y) and not is_measured[scene.channel_of(x)] { scene.read_noise[pixel] = 1e4 }
  }

  slopes = ramps.map(ramp => Scene { ..Scene.of_ramp(ramp), read_noise: [1e4] }.fit().slope[0])
  images = scene.fit()
  for y in 0..scene.height {
    is_row_measured =
      shown[frames - 1].any(pixel => (pixel / width - y).abs() <= scene.options.row_smoothing)
    for x in 0..width {
      (pixel, channel) = (y * width + x, scene.channel_of(x))
      expect ((images.flags[pixel] & flag_drift_unmeasured) == 0)
        == (is_row_measured and is_measured[channel])
      if is_row_measured and scene.is_lit(x, y) {
        expect (images.flags[pixel] & ~flag_drift_unmeasured) == 0
        expect images.slope[pixel].is_near(slopes[channel], 0.001)
      }
    }
  }
}

test "a stripe's channel has the true slope, or else is flagged and takes the others' mean" (
  seed: u64,
) {
  set_time_limit(120s)
  expect_true_slopes(seed)
}

test "under a steep tilt, the only row that all channels share isn't cut as a jump" {
  expect_true_slopes(14871005605407486763)
}
