// Asks for fullness in drawn exposures, with gaps and without.

import random

import ./checks { bits, expect_same_images }
import ./drawing { FrameKind, random_scene, scene_with_gaps }
import ./plain
import ./scene { Scene }

// Some of its pixels have any float at all for a bias, or a bias or a saturation level that's odd.
fn drawn_scene(seed: u64) -> Scene {
  var rng = random.new(seed +% 1)
  kind = FrameKind.all[rng.below(FrameKind.all.size)]
  var scene = if rng.chance(0.7) { scene_with_gaps(kind, seed) } else { random_scene(kind, seed) }

  if rng.chance(0.5) { scene.nonlinearity = [] }

  for pixel in 0..scene.bias.size {
    match rng.below(30) {
      0 => scene.bias[pixel] = F32.from_bits(u32.wrap(rng.next()))
      1 => scene.bias[pixel] = [F32.nan(), F32.infinity(), -F32.infinity()][rng.below(3)]
      2 => scene.bias[pixel] = F32(Int(scene.saturation[pixel]) + rng.between(-1, 1))
      3 => scene.saturation[pixel] = [u16(0), 5100, 65_535][rng.below(3)]
      else => {}
    }
  }

  scene
}

test "fullness agrees with the plain version" (seed: u64) {
  set_time_limit(120s)
  scene = drawn_scene(seed)
  for pixel, fullness in scene.fit_with_fullness().1 {
    if plain.fullness(scene, pixel) is some(expected) {
      expect fullness == F32(expected)
    } else {
      expect fullness.is_nan()
    }
  }
}

test "asking for fullness changes no other bit that's written" (seed: u64) {
  set_time_limit(120s)
  scene = drawn_scene(seed)
  (asked, unasked) = (scene.fit_with_fullness().0, scene.fit())
  expect_same_images(asked, unasked)
  expect asked.reading_flags == unasked.reading_flags
}

test "only a pixel's own usable readings change its fullness" (seed: u64) {
  set_time_limit(120s)
  scene = drawn_scene(seed)
  var rewritten = copy scene, rng = random.new(seed)
  is_watched = scene.flags.map(_ => rng.chance(0.5))
  for pixel, level in scene.saturation {
    var has_saturated = false
    for frame in 0..scene.frames {
      at = frame * scene.flags.size + pixel
      if not is_watched[pixel] or has_saturated or plain.is_reading_ruled_out(scene, pixel, frame) {
        rewritten.readings[at] = u16.wrap(rng.next())
      } else if scene.readings[at] >= level {
        rewritten.readings[at] = u16(rng.between(level, 65_535))
        has_saturated = true
      }
    }
  }

  (before, after) = (bits(scene.fit_with_fullness().1), bits(rewritten.fit_with_fullness().1))
  for pixel in 0..before.size {
    expect not is_watched[pixel] or before[pixel] == after[pixel]
  }
}
