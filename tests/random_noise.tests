// Draws noise in the border, and checks that it doesn't add up in the drift.

import random

import ../core/layout { Border }
import ./drawing { light }
import ./scene { Scene }

// In each row, one pixel in every eight may be far noisier than the rest. Lit pixels have so low a
// gain that their rises count equally, so only the drift in the last frame can move their slopes.
fn uneven_detector(edit rng: random.Rng) -> Scene {
  channels = rng.between(1, 3)
  var scene = Scene.new(16 * channels, rng.between(6, 10), rng.between(3, 20), (_, _, _) => 0)
  scene.border = Border { top: rng.between(1, 2), bottom: rng.between(0, 2), left: 4, right: 4 }
  scene.channels = channels
  scene.options.row_smoothing = if rng.chance(0.5) { 0 } else { 5 }

  noisy_columns = List.filled_by(scene.height, _ => rng.between(0, 11))
  for pixel in 0..scene.flags.size {
    (x, y) = (pixel % scene.width, pixel / scene.width)
    if scene.is_lit(x, y) {
      scene.gain[pixel] = 1e-9
    } else if x % 8 == noisy_columns[y] {
      scene.read_noise[pixel] = F32(rng.between(20, 300))
    }
  }

  scene
}

test "noise that the border's calibration allows for cancels from one frame to the next" (
  seed: u64,
) {
  set_time_limit(120s)
  var rng = random.new(seed)
  var scene = uneven_detector(edit rng)
  for frame in 0..scene.frames {
    by_channel = List.filled_by(scene.channels, _ => rng.between(-1000, 1000))
    for y in 0..scene.height {
      by_row = if scene.options.row_smoothing == 0 { rng.between(-10, 10) } else { 0 }
      for x in 0..scene.width {
        is_noisy = 0 < frame < scene.frames - 1 and not scene.is_lit(x, y)
        most = if is_noisy { F64(scene.read_noise[y * scene.width + x]) } else { 0.0 }
        signal = if scene.is_lit(x, y) { light * frame } else { 0 }
        level = F64(5000 + signal + by_channel[x / 16] + by_row) + most * (2.0 * rng.float() - 1.0)
        scene.set(frame, x, y, u16(level.to_int_clamped(0, 65_535)))
      }
    }
  }

  images = scene.fit()
  for pixel, slope in images.slope {
    expect images.flags[pixel] == 0
    if scene.is_lit(pixel % scene.width, pixel / scene.width) {
      expect F64(slope).is_near(F64(light) / scene.frame_seconds, 0.001)
    }
  }
}

// Which of the border's pixels are noisier than the lit ones.
type Noisy = every_one | sides | ends | one_channel | a_few | each_its_own

// A dark exposure whose read noise is all given truly. Its channels drift, and one reading in a
// thousand is clearly hit.
fn noisy_dark(noisy: Noisy, frames: Size, edit rng: random.Rng) -> Scene {
  var scene = Scene.new(24, 32, frames, (_, _, _) => 0)
  scene.border = Border { top: rng.between(2, 4), bottom: rng.between(0, 4), left: 4, right: 4 }
  scene.channels = 2
  drift = List.filled_by(2 * frames, _ => 100.0 * rng.normal())
  most = 15.0 + 25.0 * rng.float()
  for pixel in 0..scene.flags.size {
    (x, y) = (pixel % 24, pixel / 24)
    noise = match noisy {
      _ if scene.is_lit(x, y) => 10.0
      :every_one => most
      :sides => if scene.is_lit(4, y) { most } else { 10.0 }
      :ends => if scene.is_lit(4, y) { 10.0 } else { most }
      :one_channel => if x < 12 { most } else { 10.0 }
      :a_few => if rng.chance(0.05) { 4.0 * most } else { 10.0 }
      :each_its_own => 5.0 + most * rng.float()
    }

    scene.read_noise[pixel] = F32(noise)
    var level = 5000.0
    for frame in 0..frames {
      if rng.chance(0.001) { level += 3000.0 }
      reading = level + drift[2 * frame + x / 12] + noise * rng.normal()
      scene.set(frame, x, y, u16(reading.round().to_int_clamped(0, 65_535)))
    }
  }

  scene
}

// The sum of the lit pixels' squared errors, in uncertainties.
fn squared_errors(scene: Scene) -> F64 {
  images = scene.fit()
  var total = 0.0
  for pixel, slope in images.slope {
    if scene.is_lit(pixel % scene.width, pixel / scene.width) {
      total += F64(slope / images.uncertainty[pixel]).powi(2)
    }
  }

  total
}

// One exposure can be unlucky either way, so this adds up many.
test "lit slopes are about as good without the border's read noise as with it" {
  set_time_limit(120s)
  (noisy, frames) = (each(Noisy.all), each(10, 60))
  var rng = random.new(1), given = 0.0, withheld = 0.0
  for _ in 0..30 {
    var scene = noisy_dark(noisy, frames, edit rng)
    given += squared_errors(scene)

    filler = rng.choice([F32(0), -1.0, F32.nan(), F32.infinity()]) else panic("there are four")
    share = if rng.chance(0.7) { 1.0 } else { 0.5 }
    for pixel in 0..scene.flags.size {
      if not scene.is_lit(pixel % 24, pixel / 24) and rng.chance(share) {
        scene.read_noise[pixel] = filler
      }
    }

    withheld += squared_errors(scene)
  }

  expect (withheld / given).sqrt() < 1.05
}
