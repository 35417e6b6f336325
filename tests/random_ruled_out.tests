// Draws lost frames, lost packets of rows and stray readings, in exposures that have some of
// everything.

import random

import ./checks { expect_plain_answers, expect_same_images }
import ./drawing { FrameKind, random_scene, scene_with_gaps }
import ./scene { Scene }

test "across gaps, the fit and the reading flags agree with the plain version" (seed: u64) {
  set_time_limit(120s)
  expect_plain_answers(scene_with_gaps(each(FrameKind.all), seed))
}

// One of this scene's pixels has rises of 72 and -111 that are equally far from its trend.
test "rounding doesn't decide which rise is blamed" {
  expect_plain_answers(scene_with_gaps(:stripe, 16_169))
}

test "rewriting what's ruled out, or calling again, changes no bit that's written" (seed: u64) {
  set_time_limit(120s)
  scene = scene_with_gaps(each(FrameKind.all), seed)
  var rewritten = copy scene, rng = random.new(seed)
  for at in 0..scene.readings.size {
    is_lost = scene.lost_frames.get(at / scene.flags.size) else false
    if is_lost or (scene.reading_flags.get(at) else 0) % 2 == 1 {
      rewritten.readings[at] = u16.wrap(rng.next())
    }
  }

  first = scene.fit()
  var images = rewritten.unfitted()
  for _ in 0..2 {
    rewritten.fit_into(edit images)
    expect_same_images(images, first)
    expect images.reading_flags == first.reading_flags
  }
}

test "ruling out the first and last frames gives the images of a stack without them" (seed: u64) {
  set_time_limit(120s)
  var rng = random.new(seed)
  kind = each(FrameKind.all)
  var inner = if rng.chance(0.5) { scene_with_gaps(kind, seed) } else { random_scene(kind, seed) }

  // Two frames have their own rule for drift.
  pixels = inner.flags.size
  if rng.chance(0.3) { inner.frames = min(inner.frames, 2) }
  inner.readings.truncate(inner.frames * pixels)
  inner.reading_flags.truncate(inner.frames * pixels)
  inner.lost_frames.truncate(inner.frames)

  (before, after) = (rng.between(0, 3), rng.between(0, 3))
  var outer = Scene { ..inner, frames: before + inner.frames + after }
  outer.readings = List.filled(before * pixels, u16(0)) + inner.readings
  outer.readings.grow_to(outer.frames * pixels, 65_535)
  outer.reading_flags = List.filled(before * pixels, u8(0)) + inner.reading_flags
  outer.reading_flags.grow_to(outer.frames * pixels, 0)
  outer.lost_frames = List.filled(before, false) + inner.lost_frames
  outer.lost_frames.grow_to(outer.frames, false)
  for added in 0..outer.frames {
    if before <= added < before + inner.frames { continue }
    if rng.chance(0.5) {
      outer.lost_frames[added] = true
    } else {
      outer.rule_out(5000, (frame, _, _) => frame == added)
    }
  }

  expect_same_images(outer.fit(), inner.fit())
}
