// Draws noise in the border, and checks that it doesn't add up in the drift.

import random

import ../core/inputs { Border }
import ./scene { Scene }

const light = 100

// In each row, one pixel in every eight may be far noisier than the rest. Lit pixels have so low a
// gain that their rises count equally, so only the drift in the last frame can move their slopes.
fn uneven_detector(edit rng: random.Rng) -> Scene {
  channels = rng.between(1, 3)
  var scene = Scene.new(16 * channels, rng.between(6, 10), rng.between(3, 20), (_, _, _) => 0)
  scene.border = Border { top: rng.between(1, 2), bottom: rng.between(0, 2), left: 4, right: 4 }
  scene.channels = channels
  scene.options.row_smoothing = if rng.chance(0.5) { 0 } else { 5 }

  noisy_columns = List.filled_by(scene.height, _ => rng.between(0, 11))
  for pixel in 0..scene.flags.size {
    (x, y) = (pixel % scene.width, pixel / scene.width)
    if scene.is_lit(x, y) {
      scene.gain[pixel] = 1e-9
    } else if x % 8 == noisy_columns[y] {
      scene.read_noise[pixel] = F32(rng.between(20, 300))
    }
  }

  scene
}

test "noise that the border's calibration allows for cancels from one frame to the next" (
  seed: u64,
) {
  set_time_limit(120s)
  var rng = random.new(seed)
  var scene = uneven_detector(edit rng)
  for frame in 0..scene.frames {
    by_channel = List.filled_by(scene.channels, _ => rng.between(-1000, 1000))
    for y in 0..scene.height {
      by_row = if scene.options.row_smoothing == 0 { rng.between(-10, 10) } else { 0 }
      for x in 0..scene.width {
        is_noisy = 0 < frame < scene.frames - 1 and not scene.is_lit(x, y)
        most = if is_noisy { F64(scene.read_noise[y * scene.width + x]) } else { 0.0 }
        signal = if scene.is_lit(x, y) { light * frame } else { 0 }
        level = F64(5000 + signal + by_channel[x / 16] + by_row) + most * (2.0 * rng.float() - 1.0)
        scene.set(frame, x, y, u16(level.to_int_clamped(0, 65_535)))
      }
    }
  }

  images = scene.fit()
  for pixel, slope in images.slope {
    expect images.flags[pixel] == 0
    if scene.is_lit(pixel % scene.width, pixel / scene.width) {
      expect F64(slope).is_near(F64(light) / scene.frame_seconds, 0.001)
    }
  }
}
