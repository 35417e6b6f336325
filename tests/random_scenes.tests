// Tries the whole fit on small exposures that have some of everything.

import random

import ../core/quality { flag_do_not_use }
import ./checks { bits, expect_plain_answers, expect_same_images }
import ./drawing { FrameKind, random_scene }
import ./scene { Scene }

test "the fit agrees with the plain version" (seed: u64) {
  set_time_limit(120s)
  expect_plain_answers(random_scene(each(FrameKind.all), seed))
}

// In some of this scene's frames, each channel has one top or bottom rise, and so no scatter.
test "rounding doesn't decide whether the rows' drift is taken off" {
  expect_plain_answers(random_scene(:lopsided, 7885337487766543167))
}

test "rounding doesn't decide whether a side pixel's rise is a far outlier" {
  expect_plain_answers(random_scene(:usual, 13447379931038286466))
}

test "rewriting all that follows saturation changes no bit of any image" (seed: u64) {
  set_time_limit(120s)
  scene = random_scene(each(FrameKind.all), seed)
  var rewritten = copy scene, rng = random.new(seed)
  for pixel, level in scene.saturation {
    var has_saturated = false
    for frame in 0..scene.frames {
      at = frame * scene.saturation.size + pixel
      if has_saturated {
        rewritten.readings[at] = u16(rng.between(0, 65_535))
      } else if scene.readings[at] >= level {
        rewritten.readings[at] = u16(rng.between(level, 65_535))
        has_saturated = true
      }
    }
  }

  expect_same_images(scene.fit(), rewritten.fit())
}

test "rewriting a pixel that the caller ruled out changes no bit of any other" (seed: u64) {
  set_time_limit(120s)
  scene = random_scene(each(FrameKind.all), seed)
  var rewritten = copy scene, rng = random.new(seed)
  is_ruled_out = scene.flags.map(flags => (flags & flag_do_not_use) != 0)
  for at in 0..scene.readings.size {
    if is_ruled_out[at % scene.flags.size] { rewritten.readings[at] = u16(rng.between(0, 25_000)) }
  }

  // A pipeline's calibration often holds a placeholder for a bad pixel.
  filler = rng.choice([F32(0), 0.01, 9999.0, F32.nan()]) else panic("there are four")
  for pixel in 0..scene.flags.size {
    if not is_ruled_out[pixel] { continue }
    rewritten.saturation[pixel] = u16(rng.between(0, 65_535))
    rewritten.gain[pixel] = filler
    rewritten.read_noise[pixel] = filler
    rewritten.bias[pixel] = filler
  }

  for at in 0..scene.nonlinearity.size {
    if is_ruled_out[at % scene.flags.size] { rewritten.nonlinearity[at] = filler }
  }

  (before, after) = (scene.fit(), rewritten.fit())
  expect bits(before.slope) == bits(after.slope)
  expect bits(before.uncertainty) == bits(after.uncertainty)
  for pixel, flags in after.flags { expect is_ruled_out[pixel] or flags == before.flags[pixel] }
}

test "making a jump larger changes no bit of the slope" (seed: u64) {
  var rng = random.new(seed)
  (frames, rise) = (rng.between(3, 30), rng.between(0, 500))
  ramp = List.filled_by(frames, frame => 1000 + rise * frame + rng.between(-10, 10))
  hit_at = rng.between(1, frames - 1)
  [small, large] = [500, rng.between(501, 40_000)].map(hit => {
    Scene.of_ramp(
      List.filled_by(frames, frame => ramp[frame] + if frame >= hit_at { hit } else { 0 })
    ).fit()
  }) else panic("there are two")

  expect small.flags == [4]
  expect small == large
}
