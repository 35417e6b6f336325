// Border pixels whose calibration gives no read noise.

import random

import ../core/inputs { Border }
import ../core/quality { flag_bad_calibration, flag_jump, flag_unknown }
import ./scene { Scene }

// A dark exposure whose lit pixels have a noise of 10. The border has 20, and is given as 0.
fn noisy_border(seed: u64) -> Scene {
  var rng = random.new(seed), scene = Scene.new(128, 128, 100, (_, _, _) => 0)
  scene.border = Border { top: 4, bottom: 4, left: 4, right: 4 }
  scene.channels = 4
  scene.frame_seconds = 1.0
  for pixel in 0..128 * 128 {
    is_lit = scene.is_lit(pixel % 128, pixel / 128)
    if not is_lit { scene.read_noise[pixel] = 0.0 }
    for at in pixel..scene.readings.size by 128 * 128 {
      reading = 5000.0 + rng.normal() * if is_lit { 10.0 } else { 20.0 }
      scene.readings[at] = u16(reading.round().to_int_clamped(0, 65_535))
    }
  }

  scene
}

test "a border that's noisier than the lit pixels doesn't spoil them, with a hit or without" {
  set_time_limit(120s)
  hit = each(0, 3000)
  var lit = 0.0, squares = 0.0, jumps = 0.0
  for seed in [u64(1), 2, 3] {
    var scene = noisy_border(seed)
    scene.add((frame, x, y) => if frame >= 50 and x < 4 and 60 <= y <= 62 { hit } else { 0 })
    images = scene.fit()
    for pixel, flags in images.flags {
      if not scene.is_lit(pixel % 128, pixel / 128) {
        expect flags == (flag_bad_calibration | flag_unknown)
        continue
      }

      lit += 1.0
      squares += F64(images.slope[pixel] / images.uncertainty[pixel]).powi(2)
      if (flags & flag_jump) != 0 { jumps += 1.0 }
    }
  }

  expect (squares / lit).sqrt() <= 1.1
  expect jumps / lit < 0.01
}
