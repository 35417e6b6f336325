// Draws exposures at random, for the tests to share. Some tests pin a seed, so a change in what's
// drawn here, or in its order, takes away the exposure that they were written for.

import random

import ../core/layout { Border, Layout }
import ./scene { Scene, all_round }

// The counts that a lit pixel of `lit_scene` gains in each frame.
pub const light = 100

// What a test that knows the true slopes starts from, before it draws its own drift, noise or hits.
// Frames are two seconds apart, so that a slope can't be mistaken for a rise.
pub fn lit_scene(layout: Layout, frames: Size, start: Int = 5000) -> Scene {
  Scene { ..Scene.steady(layout, frames, light, start), frame_seconds: 2.0 }
}

pub fn true_slope(scene: Scene, pixel: Int) -> F64 {
  is_lit = scene.is_lit(pixel % scene.width, pixel / scene.width)
  if is_lit { F64(light) / scene.frame_seconds } else { 0.0 }
}

// A frame of a few rows, whose pools are often tiny or empty.
fn cramped_frame(edit rng: random.Rng) -> Scene {
  channels = rng.between(1, 3)
  (width, height) = (channels * rng.between(1, 35 / channels), rng.between(1, 5))
  var scene = Scene.new(width, height, rng.between(0, 9), (_, _, _) => 0)
  (top, left) = (rng.between(0, 1), rng.between(0, min(width, 2)))
  (bottom, right) = (rng.between(0, min(height - top, 1)), rng.between(0, min(width - left, 2)))
  scene.border = Border { top, bottom, left, right }
  scene.channels = channels
  scene.options.row_smoothing = rng.between(0, 3)
  scene.options.jump_threshold = 2.0 + 4.0 * rng.float()
  scene
}

// A real detector in small, with the default options, and more rows than those smooth over.
pub fn usual_frame(edit rng: random.Rng) -> Scene {
  channels = rng.between(2, 4)
  (width, height) = (channels * rng.between(6, 48 / channels), rng.between(14, 26))
  scene = Scene.new(width, height, rng.between(3, 12), (_, _, _) => 0)
  Scene { ..scene, channels, border: all_round }
}

// A side of the border may be wider than a block or a channel, or leave no pixel lit.
fn lopsided_frame(edit rng: random.Rng) -> Scene {
  channels = rng.between(1, 8)
  (width, height) = (channels * rng.between(1, 40 / channels), rng.between(2, 16))
  var scene = Scene.new(width, height, rng.between(2, 16), (_, _, _) => 0)
  (ends, sides) = (rng.between(0, height), rng.between(0, width))
  (top, left) = (rng.between(0, ends), rng.between(0, sides))
  scene.border = Border { top, bottom: ends - top, left, right: sides - left }
  scene.channels = channels
  scene.options.row_smoothing = rng.between(0, 8)
  scene.options.jump_threshold = 2.0 + 4.0 * rng.float()
  scene
}

// A lopsided frame with no top or bottom border.
fn stripe_frame(edit rng: random.Rng) -> Scene {
  scene = lopsided_frame(edit rng)
  Scene { ..scene, border: Border { left: scene.border.left, right: scene.border.right } }
}

pub type FrameKind = cramped | usual | lopsided | stripe

// A small exposure that has some of everything but gaps.
pub fn random_scene(kind: FrameKind, seed: u64) -> Scene {
  var rng = random.new(seed)
  var scene = match kind {
    :cramped => cramped_frame(edit rng)
    :usual => usual_frame(edit rng)
    :lopsided => lopsided_frame(edit rng)
    :stripe => stripe_frame(edit rng)
  }

  scene.frame_seconds = 0.1 + 10.0 * rng.float()
  (width, height, channels) = (scene.width, scene.height, scene.channels)
  pixels = width * height
  for _ in 0..pixels { scene.bias.push(F32(rng.between(4900, 5100))) }
  for term in 0..rng.between(0, 3) {
    for _ in 0..pixels {
      scene.nonlinearity.push(F32(0.1 * rng.float() / 30_000.0.powi(term + 1)))
    }
  }

  drift = List.filled_by(scene.frames * channels, _ => 100.0 * rng.normal())
  row_noise = if rng.chance(0.5) { 0.0 } else { 60.0 }
  row_drift = List.filled_by(scene.frames * height, _ => row_noise * rng.normal())
  for pixel in 0..pixels {
    (x, y) = (pixel % width, pixel / width)
    scene.saturation[pixel] = u16(rng.between(20_000, 65_535))
    scene.gain[pixel] = if rng.chance(0.05) { 0.0 } else { F32(0.5 + 3.0 * rng.float()) }
    scene.read_noise[pixel] = if rng.chance(0.05) { 0.0 } else { F32(5.0 + 10.0 * rng.float()) }
    scene.flags[pixel] = if rng.chance(0.2) { u32.wrap(rng.next()) } else { 0 }

    rise = if scene.is_lit(x, y) { 20_000.0 * rng.float().powi(6) } else { 0.0 }
    var level = 5000.0
    for frame in 0..scene.frames {
      if rng.chance(0.08) { level += 3000.0 * rng.float() - 300.0 }
      level += rise + rise.sqrt() * rng.normal()
      offset = drift[frame * channels + x * channels / width] + row_drift[frame * height + y]
      reading = level + offset + 10.0 * rng.normal()
      scene.set(
        frame,
        x,
        y,
        if rng.chance(0.03) { 65_535 } else { u16(reading.to_int_clamped(0, 65_535)) },
      )
    }
  }

  scene
}

// The same, with lost frames, lost packets of rows and stray readings that are ruled out.
pub fn scene_with_gaps(kind: FrameKind, seed: u64) -> Scene {
  var scene = random_scene(kind, seed), rng = random.new(~seed)
  if rng.chance(0.7) {
    share = 0.6 * rng.float()
    scene.lost_frames = List.filled_by(scene.frames, _ => rng.chance(share))
  }

  if rng.chance(0.2) { return scene }

  strays = 0.5 * rng.float().powi(4)
  scene.reading_flags = scene.readings.map(_ => {
    (if rng.chance(0.2) { u8.wrap(rng.next()) & 0xfe } else { 0 })
      | if rng.chance(strays) { 1 } else { 0 }
  })

  for lost in 0..scene.frames {
    (first, end) = match rng.below(8) {
      0 => (0, scene.height)
      1 => (rng.between(0, scene.height), rng.between(0, scene.height))
      else => continue
    }

    scene.rule_out(u16.wrap(rng.next()), (frame, _, y) => frame == lost and first <= y < end)
  }

  scene
}
