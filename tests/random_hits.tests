// Draws cosmic rays in the border, and checks that no other pixel suffers for them.

import random

import ../core/layout { Border, Layout }
import ../core/quality { flag_drift_unmeasured, flag_jump, flag_saturated }
import ./drawing { lit_scene, true_slope }
import ./scene { Images, Scene }

// The drift is sudden, and differs by channel. One that has no pool follows the mean of the others.
// The noise is too small to be taken for a jump, even in the drift.
fn quiet_scene(frames: Size, edit rng: random.Rng) -> Scene {
  channels = rng.between(1, 3)
  (width, height) = (channels * rng.between(7, 36 / channels), rng.between(5, 12))
  (top, bottom) = (rng.between(0, 2), rng.between(0, 2))
  (left, right) = (rng.between(if top + bottom == 0 { 1 } else { 0 }, 3), rng.between(0, 3))
  border = Border { top, bottom, left, right }
  var scene = lit_scene(Layout { width, height, border, channels }, frames)
  scene.options.row_smoothing = rng.between(0, 5)

  for frame in 0..frames {
    own = List.filled_by(channels, _ => rng.between(-1000, 1000))
    pooled = List.filled_by(channels, at => at).filter(at => has_pool(scene, at))
    mean = pooled.sum(at => own[at]) / pooled.size
    drift = List.filled_by(channels, at => if pooled.has(at) { own[at] } else { mean })
    scene.add_in(frame, (x, _) => drift[x * channels / width] + rng.between(-5, 5))
  }

  scene
}

fn has_pool(scene: Scene, channel: Int) -> Bool {
  width = scene.width / scene.channels
  scene.border.top + scene.border.bottom > 0
    or channel * width < scene.border.left
    or (channel + 1) * width > scene.width - scene.border.right
}

// The flags of a pixel that wasn't struck.
fn unharmed_flags(scene: Scene, pixel: Int) -> u32 {
  channel = scene.channel_of(pixel % scene.width)
  if has_pool(scene, channel) { 0 } else { flag_drift_unmeasured }
}

// The pixels that measure each channel's drift, and each row's.
fn pools(scene: Scene) -> List<List<Int>> {
  (width, border) = (scene.width, scene.border)
  pixels = List.filled_by(width * scene.height, pixel => pixel)
  ends = pixels.filter(pixel => not (border.top <= pixel / width < scene.height - border.bottom))
  sides = pixels.filter(pixel => not (border.left <= pixel % width < width - border.right))
  for_channels = if ends.is_empty() and scene.channels > 1 { sides } else { ends }
  List.filled_by(
    scene.channels,
    channel => for_channels.filter(pixel => scene.channel_of(pixel % width) == channel),
  )
    + List.filled_by(
      scene.height,
      y => sides.filter(pixel => (pixel / width - y).abs() <= scene.options.row_smoothing),
    )
}

// Returns the frame at which each pixel is struck, if it is. One frame gets as many hits as it can
// without reaching half of any pool, and then another does, if there's room for both.
fn minority(scene: Scene, edit rng: random.Rng) -> List<Int?> {
  all_pools = pools(scene)
  var struck = List<Int?>.filled(scene.flags.size, none)
  frames = List.filled_by(scene.frames - 1, at => at + 1)
  for frame in rng.sample(frames, if frames.size > 2 { 2 } else { 1 }) {
    var pixels = List.filled_by(struck.size, pixel => pixel)
    rng.shuffle(edit pixels)
    for pixel in pixels {
      if struck[pixel] is not none or scene.is_lit(pixel % scene.width, pixel / scene.width) {
        continue
      }

      struck[pixel] = frame
      for at, pool in all_pools {
        // With two frames, README.md's limit for a channel is a quarter.
        parts = if at < scene.channels and scene.frames == 2 { 4 } else { 2 }
        hits = pool.count(other => struck[other] == frame)
        if parts * hits >= max(pool.size, 1) { struck[pixel] = none }
      }
    }
  }

  struck
}

fn with_hits(take scene: Scene, struck: [Int?], edit rng: random.Rng) -> Scene {
  (width, largest) = (scene.width, if rng.chance(0.5) { 300 } else { 30_000 })
  sizes = struck.map(_ => rng.between(250, largest))
  scene.add((frame, x, y) => {
    if struck[y * width + x] is some(at) and frame >= at { sizes[y * width + x] } else { 0 }
  })

  scene
}

fn is_near_the_truth(scene: Scene, images: Images, pixel: Int) -> Bool {
  error = F64(images.slope[pixel]) - true_slope(scene, pixel)
  error.abs() < 3.0 * F64(images.uncertainty[pixel])
}

test "hits on under half of a pool flag no other pixel, and their sizes change nothing" (
  seed: u64,
) {
  set_time_limit(120s)
  var rng = random.new(seed)
  scene = quiet_scene(rng.between(4, 7), edit rng)
  struck = minority(scene, edit rng)
  images = with_hits(scene, struck, edit rng).fit()
  for pixel, flags in images.flags {
    expect flags == if struck[pixel] is none { unharmed_flags(scene, pixel) } else { flag_jump }
    expect is_near_the_truth(scene, images, pixel)
  }

  resized = with_hits(scene, struck, edit rng).fit()
  expect resized.flags == images.flags
  for pixel, frame in struck {
    // A struck pixel's later readings are higher, so they round differently once drift is taken
    // off.
    rounding: F32 = if frame is none { 0.0 } else { 1e-6 }
    expect (resized.slope[pixel] - images.slope[pixel]).abs() <= rounding
    expect (resized.uncertainty[pixel] - images.uncertainty[pixel]).abs() <= rounding
  }
}

test "however short the exposure, hits on under half of a row's pool spoil no other pixel" (
  seed: u64,
) {
  set_time_limit(120s)
  var rng = random.new(seed)
  scene = quiet_scene(each(2, 3), edit rng)
  struck = minority(scene, edit rng)
  images = with_hits(scene, struck, edit rng).fit()
  for pixel, frame in struck {
    if frame is not none { continue }
    expect images.flags[pixel] == unharmed_flags(scene, pixel)
    expect is_near_the_truth(scene, images, pixel)
  }
}

test "in a stripe whose rows drift too, clear hits on under half of a pool flag no other pixel" (
  seed: u64,
) {
  set_time_limit(120s)
  var rng = random.new(seed)
  (height, frames) = (rng.between(3, 12), rng.between(4, 6))
  border = Border { left: rng.between(1, 4), right: rng.between(1, 4) }
  var scene = lit_scene(Layout { width: 16, height, border, channels: 2 }, frames)
  scene.options.row_smoothing = 0
  by_channel = List.filled_by(scene.frames, _ => [rng.between(-999, 999), rng.between(-999, 999)])
  by_row =
    List.filled_by(scene.frames, _ => List.filled_by(scene.height, _ => rng.between(-60, 60)))
  struck = minority(scene, edit rng)
  sizes = struck.map(_ => rng.between(3000, 30_000))
  scene.add((frame, x, y) => {
    hit = if struck[y * 16 + x] is some(at) and frame >= at { sizes[y * 16 + x] } else { 0 }
    hit + by_channel[frame][x / 8] + by_row[frame][y]
  })

  images = scene.fit()
  for pixel, flags in images.flags {
    expect flags == if struck[pixel] is none { 0 } else { flag_jump }
    expect is_near_the_truth(scene, images, pixel)
  }
}

// The hits here may be faint, go down, or strike the whole border. They come in the last frame, so
// that saturating a pixel there takes away the same rise.
test "a border pixel that's flagged for a jump might as well have saturated there" (seed: u64) {
  set_time_limit(120s)
  var rng = random.new(seed)
  var scene = quiet_scene(rng.between(4, 7), edit rng)
  (width, last, share) = (scene.width, scene.frames - 1, rng.float())
  largest = rng.choice([100, 300, 3000]) else panic("there are three")
  var sizes = List.filled(scene.flags.size, 0)
  for pixel in 0..sizes.size {
    if scene.is_lit(pixel % width, pixel / width) {
      scene.read_noise[pixel] = 1e4  // So that it keeps every rise, whatever the drift.
    } else if rng.chance(share) {
      sizes[pixel] = rng.between(-largest / 4, largest)
    }
  }

  scene.add((frame, x, y) => if frame == last { sizes[y * width + x] } else { 0 })
  images = scene.fit()

  scene.options.jump_threshold = F64.infinity()
  for pixel, flags in images.flags {
    if (flags & flag_jump) != 0 { scene.set(last, pixel % width, pixel / width, 65_535) }
  }

  saturated = scene.fit()
  for pixel in 0..sizes.size {
    expect images.slope[pixel].is_near(saturated.slope[pixel], 1e-3)
    expect (images.flags[pixel] & ~flag_jump) == (saturated.flags[pixel] & ~flag_saturated)
  }
}
