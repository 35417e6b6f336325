// Border pixels whose calibration gives no read noise.

import random

import ../core/layout { Border }
import ../core/quality { flag_bad_calibration, flag_jump, flag_unknown }
import ./scene { Scene, all_round }

// A dark exposure whose lit pixels have a noise of 10. The border has 20, and is given as 0.
fn noisy_border(seed: u64) -> Scene {
  var rng = random.new(seed), scene = Scene.new(128, 128, 100, (_, _, _) => 0)
  scene.border = all_round
  scene.channels = 4
  scene.frame_seconds = 1.0
  for pixel in 0..128 * 128 {
    is_lit = scene.is_lit(pixel % 128, pixel / 128)
    if not is_lit { scene.read_noise[pixel] = 0.0 }
    for at in pixel..scene.readings.size by 128 * 128 {
      reading = 5000.0 + rng.normal() * if is_lit { 10.0 } else { 20.0 }
      scene.readings[at] = u16(reading.round().to_int_clamped(0, 65_535))
    }
  }

  scene
}

test "a border that's noisier than the lit pixels doesn't spoil them, with a hit or without" {
  set_time_limit(120s)
  hit = each(0, 3000)
  var lit = 0.0, squares = 0.0, jumps = 0.0
  for seed in [u64(1), 2, 3] {
    var scene = noisy_border(seed)
    scene.add((frame, x, y) => if frame >= 50 and x < 4 and 60 <= y <= 62 { hit } else { 0 })
    images = scene.fit()
    for pixel, flags in images.flags {
      if not scene.is_lit(pixel % 128, pixel / 128) {
        expect flags == (flag_bad_calibration | flag_unknown)
        continue
      }

      lit += 1.0
      squares += F64(images.slope[pixel] / images.uncertainty[pixel]).powi(2)
      if (flags & flag_jump) != 0 { jumps += 1.0 }
    }
  }

  expect (squares / lit).sqrt() <= 1.1
  expect jumps / lit < 0.01
}

// Eight rows with two columns on each side, whose pools are too small to tell an outlier by. The
// border has a noise of 30, which is given as `given`.
fn small(frames: Size, given: F32) -> Scene {
  var rng = random.new(7)
  noise = List.filled_by(48 * frames, _ => (30.0 * rng.normal()).to_int_clamped(-999, 999))
  var scene = Scene.new(6, 8, frames, (frame, x, y) => {
    5000 + if 2 <= x < 4 { 0 } else { noise[48 * frame + 6 * y + x] }
  })

  scene.border = Border { left: 2, right: 2 }
  scene.options.row_smoothing = 0
  for pixel in 0..48 {
    if not scene.is_lit(pixel % 6, pixel / 6) { scene.read_noise[pixel] = given }
  }

  scene
}

fn lit_slopes(scene: Scene) -> List<F32> {
  slopes = scene.fit().slope
  List.filled_by(16, at => slopes[at / 2 * 6 + 2 + at % 2])
}

fn struck(take scene: Scene, counts: Int) -> Scene {
  scene.add((frame, x, y) => if frame >= 9 and (x, y) == (0, 3) { counts } else { 0 })
  scene
}

test "a clear hit on such a border is left out of the drift, and of the noise that it shows" {
  slopes = lit_slopes(struck(small(20, 0.0), 400))
  expect slopes == lit_slopes(struck(small(20, 0.0), 30_000))
  for at, unhit in lit_slopes(small(20, 0.0)) { expect slopes[at].is_near(unhit, 1.0) }
}

test "a read noise that's given is trusted, though the readings show more" {
  flags = small(20, 10.0).fit().flags
  expect List.filled_by(8, y => flags[6 * y]).count(own => (own & flag_jump) != 0) >= 6
}

// README.md gives this limit.
test "with three frames, the border takes the usual read noise, and with four, its own" {
  (frames, is_usual) = each((3, true), (4, false))
  expect (lit_slopes(small(frames, 0.0)) == lit_slopes(small(frames, 10.0))) == is_usual
}
