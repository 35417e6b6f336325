// Tries the whole fit on small exposures that have some of everything.

import random

import ../core/layout { Border }
import ../core/quality { flag_do_not_use }
import ./plain
import ./scene { Scene }

// A frame of a few rows, whose pools are often tiny or empty.
fn cramped_frame(edit rng: random.Rng) -> Scene {
  channels = rng.between(1, 3)
  (width, height) = (channels * rng.between(1, 35 / channels), rng.between(1, 5))
  var scene = Scene.new(width, height, rng.between(0, 9), (_, _, _) => 0)
  (top, left) = (rng.between(0, 1), rng.between(0, min(width, 2)))
  (bottom, right) = (rng.between(0, min(height - top, 1)), rng.between(0, min(width - left, 2)))
  scene.border = Border { top, bottom, left, right }
  scene.channels = channels
  scene.options.row_smoothing = rng.between(0, 3)
  scene.options.jump_threshold = 2.0 + 4.0 * rng.float()
  scene
}

// A real detector in small, with the default options, and more rows than those smooth over.
pub fn usual_frame(edit rng: random.Rng) -> Scene {
  channels = rng.between(2, 4)
  (width, height) = (channels * rng.between(6, 48 / channels), rng.between(14, 26))
  scene = Scene.new(width, height, rng.between(3, 12), (_, _, _) => 0)
  Scene { ..scene, channels, border: Border { top: 4, bottom: 4, left: 4, right: 4 } }
}

// A side of the border may be wider than a block or a channel, or leave no pixel lit.
fn lopsided_frame(edit rng: random.Rng) -> Scene {
  channels = rng.between(1, 8)
  (width, height) = (channels * rng.between(1, 40 / channels), rng.between(2, 16))
  var scene = Scene.new(width, height, rng.between(2, 16), (_, _, _) => 0)
  (ends, sides) = (rng.between(0, height), rng.between(0, width))
  (top, left) = (rng.between(0, ends), rng.between(0, sides))
  scene.border = Border { top, bottom: ends - top, left, right: sides - left }
  scene.channels = channels
  scene.options.row_smoothing = rng.between(0, 8)
  scene.options.jump_threshold = 2.0 + 4.0 * rng.float()
  scene
}

// A lopsided frame with no top or bottom border.
fn stripe_frame(edit rng: random.Rng) -> Scene {
  scene = lopsided_frame(edit rng)
  Scene { ..scene, border: Border { left: scene.border.left, right: scene.border.right } }
}

pub type Layout = cramped | usual | lopsided | stripe

pub fn random_scene(layout: Layout, seed: u64) -> Scene {
  var rng = random.new(seed)
  var scene = match layout {
    :cramped => cramped_frame(edit rng)
    :usual => usual_frame(edit rng)
    :lopsided => lopsided_frame(edit rng)
    :stripe => stripe_frame(edit rng)
  }

  scene.frame_seconds = 0.1 + 10.0 * rng.float()
  (width, height, channels) = (scene.width, scene.height, scene.channels)
  pixels = width * height
  for _ in 0..pixels { scene.bias.push(F32(rng.between(4900, 5100))) }
  for term in 0..rng.between(0, 3) {
    for _ in 0..pixels {
      scene.nonlinearity.push(F32(0.1 * rng.float() / 30_000.0.powi(term + 1)))
    }
  }

  drift = List.filled_by(scene.frames * channels, _ => 100.0 * rng.normal())
  row_noise = if rng.chance(0.5) { 0.0 } else { 60.0 }
  row_drift = List.filled_by(scene.frames * height, _ => row_noise * rng.normal())
  for pixel in 0..pixels {
    (x, y) = (pixel % width, pixel / width)
    scene.saturation[pixel] = u16(rng.between(20_000, 65_535))
    scene.gain[pixel] = if rng.chance(0.05) { 0.0 } else { F32(0.5 + 3.0 * rng.float()) }
    scene.read_noise[pixel] = if rng.chance(0.05) { 0.0 } else { F32(5.0 + 10.0 * rng.float()) }
    scene.flags[pixel] = if rng.chance(0.2) { u32.wrap(rng.next()) } else { 0 }

    rise = if scene.is_lit(x, y) { 20_000.0 * rng.float().powi(6) } else { 0.0 }
    var level = 5000.0
    for frame in 0..scene.frames {
      if rng.chance(0.08) { level += 3000.0 * rng.float() - 300.0 }
      level += rise + rise.sqrt() * rng.normal()
      offset = drift[frame * channels + x * channels / width] + row_drift[frame * height + y]
      reading = level + offset + 10.0 * rng.normal()
      scene.set(
        frame,
        x,
        y,
        if rng.chance(0.03) { 65_535 } else { u16(reading.to_int_clamped(0, 65_535)) },
      )
    }
  }

  scene
}

pub fn expect_plain_answers(scene: Scene) {
  images = scene.fit()
  for pixel, expected in plain.answers(scene) {
    expect images.flags[pixel] == expected.flags
    for at in pixel..images.reading_flags.size by images.flags.size {
      expect images.reading_flags[at]
        == (scene.reading_flags[at] | expected.added[at / images.flags.size])
    }

    if expected.fit is some((slope, uncertainty)) {
      expect F64(images.slope[pixel]).is_near(slope, 1e-6 * (slope.abs() + uncertainty))
      expect F64(images.uncertainty[pixel]).is_near(uncertainty, 1e-6 * uncertainty)
    } else {
      expect images.has_no_number(pixel)
    }
  }
}

test "the fit agrees with the plain version" (seed: u64) {
  set_time_limit(120s)
  expect_plain_answers(random_scene(each(Layout.all), seed))
}

// In some of this scene's frames, each channel has one top or bottom rise, and so no scatter.
test "rounding doesn't decide whether the rows' drift is taken off" {
  expect_plain_answers(random_scene(:lopsided, 7885337487766543167))
}

test "rounding doesn't decide whether a side pixel's rise is a far outlier" {
  expect_plain_answers(random_scene(:usual, 13447379931038286466))
}

pub fn bits(image: [F32]) -> List<u32> { image.map(value => value.bits()) }

test "rewriting all that follows saturation changes no bit of any image" (seed: u64) {
  set_time_limit(120s)
  scene = random_scene(each(Layout.all), seed)
  var rewritten = copy scene, rng = random.new(seed)
  for pixel, level in scene.saturation {
    var has_saturated = false
    for frame in 0..scene.frames {
      at = frame * scene.saturation.size + pixel
      if has_saturated {
        rewritten.readings[at] = u16(rng.between(0, 65_535))
      } else if scene.readings[at] >= level {
        rewritten.readings[at] = u16(rng.between(level, 65_535))
        has_saturated = true
      }
    }
  }

  (before, after) = (scene.fit(), rewritten.fit())
  expect bits(before.slope) == bits(after.slope)
  expect bits(before.uncertainty) == bits(after.uncertainty)
  expect before.flags == after.flags
}

test "rewriting a pixel that the caller ruled out changes no bit of any other" (seed: u64) {
  set_time_limit(120s)
  scene = random_scene(each(Layout.all), seed)
  var rewritten = copy scene, rng = random.new(seed)
  is_ruled_out = scene.flags.map(flags => (flags & flag_do_not_use) != 0)
  for at in 0..scene.readings.size {
    if is_ruled_out[at % scene.flags.size] { rewritten.readings[at] = u16(rng.between(0, 25_000)) }
  }

  // A pipeline's calibration often holds a placeholder for a bad pixel.
  filler = rng.choice([F32(0), 0.01, 9999.0, F32.nan()]) else panic("there are four")
  for pixel in 0..scene.flags.size {
    if not is_ruled_out[pixel] { continue }
    rewritten.saturation[pixel] = u16(rng.between(0, 65_535))
    rewritten.gain[pixel] = filler
    rewritten.read_noise[pixel] = filler
    rewritten.bias[pixel] = filler
  }

  for at in 0..scene.nonlinearity.size {
    if is_ruled_out[at % scene.flags.size] { rewritten.nonlinearity[at] = filler }
  }

  (before, after) = (scene.fit(), rewritten.fit())
  expect bits(before.slope) == bits(after.slope)
  expect bits(before.uncertainty) == bits(after.uncertainty)
  for pixel, flags in after.flags { expect is_ruled_out[pixel] or flags == before.flags[pixel] }
}

test "making a jump larger changes no bit of the slope" (seed: u64) {
  var rng = random.new(seed)
  (frames, rise) = (rng.between(3, 30), rng.between(0, 500))
  ramp = List.filled_by(frames, frame => 1000 + rise * frame + rng.between(-10, 10))
  hit_at = rng.between(1, frames - 1)
  [small, large] = [500, rng.between(501, 40_000)].map(hit => {
    Scene.of_ramp(
      List.filled_by(frames, frame => ramp[frame] + if frame >= hit_at { hit } else { 0 })
    ).fit()
  }) else panic("there are two")

  expect small.flags == [4]
  expect small == large
}
